// A progression that's being followed, and the rules for how far to trust it.
//
// Here `now` is how many numbers the stream has had. Misses are worked out from it, so a candidate
// only changes when it gets a number.

import ./line { Entry }
import ./options { Options }
import ./sweep { Sweep, starting_size }

pub type Candidate {
  pub readonly sweep: Sweep,
  // This is none if the next number wouldn't fit in an Int.
  pub readonly expected: Int?,
  // The expected numbers that have come since it started, or last stopped.
  pub readonly confirmations: Size,
}
  claim @expected == Int.of(@sweep.pattern.exact_at(@sweep.pattern.size))
  // Each confirmation is a real number of the stream, beyond the three that it started with.
  claim @confirmations <= @sweep.members.size - starting_size

pub fn Candidate.new(take sweep: Sweep, confirmations: Size) -> Candidate {
  proved require confirmations <= sweep.members.size - starting_size

  expected = sweep.pattern.at(sweep.pattern.size)
  Candidate { sweep, expected, confirmations }
}

// Takes the number that was expected.
pub fn Candidate.confirm(edit self, entry: Entry, options: Options) {
  proved require entry.position > @sweep.last_position and @expected == entry.number
  claim @sweep.members == old @sweep.members + [entry]

  // What confirmed it before it stopped no longer counts.
  spec had_stopped = (old self).misses(entry.position, options) >= options.max_misses
  claim @confirmations == if had_stopped { 1 } else { old @confirmations + 1 }

  @confirmations = if @has_stopped(entry.position, options) { 1 } else { @confirmations + 1 }
  @sweep.add(entry)
  @expected = @sweep.pattern.at(@sweep.pattern.size)
}

pub fn Candidate.id(self) -> Size { @sweep.first_position }

pub fn Candidate.size(self) -> Size { @sweep.pattern.size }

// Whether it's too long to be put down to chance. Until then, its numbers count as strays.
pub fn Candidate.is_sweep(self, options: Options) -> Bool {
  @size() - starting_size >= options.confirmations
}

// How many numbers have gone by since its last one.
pub fn Candidate.wait(self, now: Size) -> Int { now - @sweep.last_position - 1 }

spec fn Candidate.misses(self, now: Int, options: Options) -> Int {
  (now - 1 - @sweep.last_position) / options.patience
}

// Whether it has missed too many times in a row.
pub fn Candidate.has_stopped(self, now: Size, options: Options) -> Bool {
  @wait(now) >= i128(options.patience) * options.max_misses
}

pub fn Candidate.is_predicting(self, now: Size, options: Options) -> Bool {
  spec is_trusted =
    @confirmations >= options.confirmations and @misses(now, options) < options.max_misses
  claim result == (is_trusted and @expected is not none)

  // It never predicts from too few numbers.
  claim if result { @sweep.members.size >= 3 + options.confirmations }

  @confirmations >= options.confirmations
    and not @has_stopped(now, options)
    and @expected is not none
}

// The number that it predicts will come after `step` others of its own.
pub fn Candidate.prediction(self, step: Size, now: Size, options: Options) -> Int? {
  if @is_predicting(now, options) { @sweep.pattern.at(@size() + step) } else { none }
}

// Whether a new candidate may have its place. If one that's doing well could lose it, too many
// sweeps at once would push each other out, and none would be followed.
pub fn Candidate.may_be_replaced(self, now: Size, options: Options) -> Bool {
  @wait(now) >= options.patience and not @is_predicting(now, options)
}

// If several candidates expect a number, the highest takes it. One that predicts comes first, so
// that a chance candidate can't break a sweep, and then the one that had a number most recently.
pub fn Candidate.priority(self, now: Size, options: Options) -> (Bool, Size) {
  (@is_predicting(now, options), @sweep.last_position)
}
