// A progression that's being followed, and the rules for how far to trust it.
//
// Here `now` is how many numbers the stream has had. Misses are worked out from it, so a candidate
// only changes when it gets a number.

import ./line { Entry }
import ./options { Options }
import ./sweep { Sweep, starting_size }

pub type Candidate {
  pub readonly sweep: Sweep,
  // This is none if the next number wouldn't fit in an Int.
  pub readonly expected: Int?,
  // How many of its numbers have come since it last stopped.
  pub readonly streak: Size,
}
  claim @expected == Int.of(@sweep.pattern.exact_at(@sweep.pattern.size))
  claim @streak <= @sweep.pattern.size

// Whether a sweep has missed too often, between its number at one position and a later position.
pub spec fn stops_between(earlier: Int, later: Int, options: Options) -> Bool {
  (later - earlier - 1) / options.patience >= options.max_misses
}

// How many of a sweep's numbers have come since it last stopped. A pause counts even if it was
// before the sweep was recognized, in its first three numbers or in a block's first three rows.
pub spec fn streak_of(members: [Entry], options: Options) -> Int {
  claim min(1, members.size) <= result <= members.size
  claim every index in members.size - result + 1..members.size {
    not stops_between(members[index - 1].position, members[index].position, options)
  }

  if members.size <= 1 { return members.size }
  last = members.size - 1
  if stops_between(members[last - 1].position, members[last].position, options) { return 1 }
  streak_of(members[..last], options) + 1
}

// Whether the streak is what the positions of its numbers say that it is.
pub spec fn Candidate.has_true_streak(self, options: Options) -> Bool {
  @streak == streak_of(@sweep.members, options)
}

proof fn streak_of_joined(earlier: [Entry], later: [Entry], options: Options) {
  require earlier.size > 0, later.size > 0

  spec is_unbroken = streak_of(later, options) == later.size
    and not stops_between(earlier[earlier.size - 1].position, later[0].position, options)
  claim streak_of(earlier + later, options)
    == streak_of(later, options) + if is_unbroken { streak_of(earlier, options) } else { 0 }

  if later.size > 1 { streak_of_joined(earlier, later[..later.size - 1], options) }
}

fn is_stop(earlier: Size, later: Size, options: Options) -> Bool {
  claim result == stops_between(earlier, later, options)

  later - earlier - 1 >= i128(options.patience) * options.max_misses
}

fn Candidate.new(take sweep: Sweep, streak: Size) -> Candidate {
  proved require streak <= sweep.pattern.size

  expected = sweep.pattern.at(sweep.pattern.size)
  Candidate { sweep, expected, streak }
}

// Starts to follow three evenly spaced numbers.
pub fn Candidate.start(first: Entry, second: Entry, third: Entry, options: Options) -> Candidate {
  proved require first.position < second.position < third.position < Size.largest()
  proved require second.number - first.number == third.number - second.number
  claim result.sweep.members == [first, second, third] and result.has_true_streak(options)

  var streak: Size = 3
  if is_stop(first.position, second.position, options) { streak = 2 }
  if is_stop(second.position, third.position, options) { streak = 1 }

  Candidate(Sweep.start(first, second, third), streak)
}

// Starts to follow a block, in place of its three rows.
pub fn Candidate.of_block(
  take block: Sweep,
  first: Candidate,
  second: Candidate,
  third: Candidate,
  options: Options,
) -> Candidate {
  proved require block.is_made_of(first.sweep, second.sweep, third.sweep)
  proved require first.has_true_streak(options)
    and second.has_true_streak(options)
    and third.has_true_streak(options)
  claim identical(result.sweep, old block) and result.has_true_streak(options)

  proof streak_of_joined(first.sweep.members, second.sweep.members, options)
  proof streak_of_joined(first.sweep.members + second.sweep.members, third.sweep.members, options)

  var streak = third.streak
  if third.carries_on_from(second, options) {
    streak += second.streak
    if second.carries_on_from(first, options) { streak += first.streak }
  }

  Candidate(block, streak)
}

// Whether there was no stop from the end of an earlier row to the end of this one.
fn Candidate.carries_on_from(self, earlier: Candidate, options: Options) -> Bool {
  @streak == @size() and not earlier.has_stopped(@sweep.first_position, options)
}

// Takes the number that was expected.
pub fn Candidate.confirm(edit self, entry: Entry, options: Options) {
  proved require @sweep.last_position < entry.position < Size.largest()
    and @expected == entry.number
  proved require @has_true_streak(options)
  claim @sweep.members == old @sweep.members + [entry] and @has_true_streak(options)

  // What confirmed it before it stopped no longer counts.
  spec had_stopped = stops_between(old @sweep.last_position, entry.position, options)
  claim @confirmations() == if had_stopped { 1 } else { (old self).confirmations() + 1 }

  @streak = if @has_stopped(entry.position, options) { 1 } else { @streak + 1 }
  @sweep.add(entry)
  @expected = @sweep.pattern.at(@sweep.pattern.size)
}

pub fn Candidate.id(self) -> Size { @sweep.first_position }

pub fn Candidate.size(self) -> Size { @sweep.pattern.size }

// Whether it's too long to be put down to chance. Until then, its numbers count as strays.
pub fn Candidate.is_sweep(self, options: Options) -> Bool {
  claim result == (@sweep.members.size >= 3 + options.confirmations)

  @size() - starting_size >= options.confirmations
}

// How many numbers have gone by since its last one.
pub fn Candidate.wait(self, now: Size) -> Int { now - @sweep.last_position - 1 }

// The numbers that have come since it last stopped, leaving out those that set its pattern.
pub fn Candidate.confirmations(self) -> Int {
  spec size = @sweep.members.size
  claim match @sweep.pattern.nesting.last() {
    none => result == min(@streak, size - 3)
    some(rows) => result == min(@streak, size - 2 * rows.size)
  }

  min(@streak, @size() - @sweep.defining_size())
}

// Whether it has missed too many times in a row.
pub fn Candidate.has_stopped(self, now: Size, options: Options) -> Bool {
  is_stop(@sweep.last_position, now, options)
}

pub fn Candidate.is_predicting(self, now: Size, options: Options) -> Bool {
  spec is_trusted = @confirmations() >= options.confirmations
    and not stops_between(@sweep.last_position, now, options)
  claim result == (is_trusted and @expected is not none)

  // It never predicts from too few numbers, or from ones that came before a stop.
  spec members = @sweep.members
  claim if result { members.size >= 3 + options.confirmations }
  claim if result and @has_true_streak(options) {
    every index in members.size - options.confirmations + 1..members.size {
      not stops_between(members[index - 1].position, members[index].position, options)
    }
  }

  @confirmations() >= options.confirmations
    and not @has_stopped(now, options)
    and @expected is not none
}

// Whether it predicts that a number will come after `step` others of its own.
pub spec fn Candidate.predicts_at(
  self,
  number: Int,
  step: Int,
  now: Size,
  options: Options,
) -> Bool {
  @is_predicting(now, options)
    and @sweep.pattern.goes_on_for(step)
    and number == @sweep.pattern.exact_at(@size() + step)
}

// Whether it has missed, and has stopped or has nothing that it's trusted to predict.
pub spec fn Candidate.is_idle(self, now: Int, options: Options) -> Bool {
  (now - @sweep.last_position - 1) / options.patience >= 1
    and (stops_between(@sweep.last_position, now, options)
      or @confirmations() < options.confirmations
      or @expected is none)
}

// Whether a new candidate may have its place. If one that's doing well could lose it, too many
// sweeps at once would push each other out, and none would be followed.
pub fn Candidate.may_be_replaced(self, now: Size, options: Options) -> Bool {
  claim result == @is_idle(now, options)

  @wait(now) >= options.patience and not @is_predicting(now, options)
}

// Whether it has waited too long to be kept as a block's first row. Two more rows, and the pauses
// before them, would have gone by with time for another.
pub fn Candidate.is_abandoned(self, now: Size, options: Options) -> Bool {
  span = @sweep.last_position - @sweep.first_position + 1
  @wait(now) >= 3 * (span + options.row_pause)
}

// If several candidates expect a number, the highest takes it. One that predicts comes first, so
// that a chance candidate can't break a sweep, and then the one that had a number most recently.
pub fn Candidate.priority(self, now: Size, options: Options) -> (Bool, Size) {
  (@is_predicting(now, options), @sweep.last_position)
}
