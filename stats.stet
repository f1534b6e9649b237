// What a stream has held so far.
pub data Stats {
  numbers: Int,
  in_sweeps: Int,
  // This includes the latest strays, and candidates that are still too short, so it can fall.
  strays: Int,
  // The next values that sweeps predicted, and that came while they were still predicted.
  hits: Int,
  // Those that hadn't come when their sweep stopped or was finished.
  wasted: Int,
}

// The share of the numbers that looked random, from 0 to 1. It's none for an empty stream.
pub fn Stats.random_share(self) -> F64? { share(@strays, @numbers) }

// The share of predictions that came true, from 0 to 1. It leaves out those that still may, and is
// none until one has been settled.
pub fn Stats.hit_rate(self) -> F64? { share(@hits, @hits + @wasted) }

fn share(part: Int, whole: Int) -> F64? {
  if whole == 0 { none } else { F64(part) / F64(whole) }
}
