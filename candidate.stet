// A progression that's being followed, and the rules for how far to trust it.
//
// Here `now` is how many numbers the stream has had. Misses are worked out from it, so a candidate
// only changes when it gets a number.

import ./line { Entry }
import ./options { Options }
import ./sweep { Sweep, starting_size }

pub type Candidate {
  pub readonly sweep: Sweep,
  // This is none if the next number wouldn't fit in an Int.
  pub readonly expected: Int?,
}

pub fn Candidate.new(take sweep: Sweep) -> Candidate {
  expected = sweep.pattern.at(sweep.pattern.size)
  Candidate { sweep, expected }
}

// Takes the number that was expected.
pub fn Candidate.confirm(edit self, entry: Entry) {
  @sweep.add(entry)
  @expected = @sweep.pattern.at(@sweep.pattern.size)
}

pub fn Candidate.id(self) -> Size { @sweep.first_position }

pub fn Candidate.size(self) -> Size { @sweep.pattern.size }

// Whether it's too long to be put down to chance. Until then, its numbers count as strays.
pub fn Candidate.is_sweep(self, options: Options) -> Bool {
  @size() - starting_size >= options.confirmations
}

// How many numbers have gone by since its last one.
pub fn Candidate.wait(self, now: Size) -> Int { now - @sweep.last_position - 1 }

// Whether a new candidate may have its place. If one that hasn't missed could lose it, too many
// sweeps at once would push each other out, and none would be followed.
pub fn Candidate.may_be_replaced(self, now: Size, options: Options) -> Bool {
  @wait(now) >= options.patience
}
