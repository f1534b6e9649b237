// What a stream has held so far.
pub data Stats {
  numbers: Int,
  in_sweeps: Int,
  // This includes the latest strays, and candidates that are still too short, so it can fall.
  strays: Int,
  // The next values that sweeps predicted, and that came while they were still predicted. One
  // that's outside the range is counted neither here nor as wasted.
  hits: Int,
  // Those that hadn't come when their sweep stopped, skipped them, was finished or became a row of
  // a block.
  wasted: Int,
}

// The share of the numbers that looked random, from 0 to 1. It's none for an empty stream.
pub fn Stats.random_share(self) -> F64? {
  claim never panics
  claim (result is none) == (@numbers == 0)
  claim if result is some(share) and 0 <= @strays <= @numbers { 0.0 <= share <= 1.0 }

  share(F64(@strays), F64(@numbers))
}

// The share of predictions that came true, from 0 to 1. It leaves out those that still may, and is
// none until one has been settled.
pub fn Stats.hit_rate(self) -> F64? {
  claim never panics
  claim if @hits >= 0 and @wasted >= 0 {
    match result {
      some(rate) => @hits + @wasted > 0 and 0.0 <= rate <= 1.0
      none => @hits + @wasted == 0
    }
  }

  share(F64(@hits), F64(@hits) + F64(@wasted))
}

fn share(part: F64, whole: F64) -> F64? {
  if whole == 0.0 { none } else { part / whole }
}
