// A progression that's being followed, and the rules for how far to trust it.
//
// Here `now` is how many numbers the stream has had. Misses from waiting are worked out from it, so
// a candidate only changes when it gets a number.

import ./gaps { GapSize }
import ./line { Entry }
import ./options { NonNegative, Options }
import ./sweep { Arrival, Sweep, count_unskipped, starting_size }

pub type Candidate {
  pub readonly sweep: Sweep,
  // This is none if the next number wouldn't fit in an Int.
  pub readonly expected: Int?,
  // How many of its numbers have come since it last stopped, apart from those that it skipped to.
  pub readonly streak: Size,
  // How many misses in a row it had once it had taken its last number. Only a skip leaves any.
  pub readonly misses: NonNegative,
}
  claim @expected == Int.of(@sweep.pattern.exact_at(@sweep.pattern.size))
  claim @streak <= @sweep.pattern.size

// How often a sweep misses by waiting, between its number at one position and a later position.
pub spec fn misses_between(earlier: Int, later: Int, options: Options) -> Int {
  (later - earlier - 1).floor_div(options.patience)
}

// How many misses in a row a sweep has, just after its last number.
pub spec fn misses_of(arrivals: [Arrival], options: Options) -> Int {
  if arrivals.size <= 1 { return 0 }
  last = arrivals.size - 1
  if not arrivals[last].is_skip { return 0 }
  waiting = misses_between(arrivals[last - 1].position, arrivals[last].position, options)
  misses_of(arrivals[..last], options) + waiting + 1
}

// Whether a sweep has missed too often, by the time that a later position comes.
pub spec fn stops_before(arrivals: [Arrival], later: Int, options: Options) -> Bool {
  last = arrivals.last() else return false
  misses_of(arrivals, options) + misses_between(last.position, later, options) >= options.max_misses
}

// How many of a sweep's numbers have come since it last stopped, apart from those that it skipped
// to. A pause counts even if it was before the sweep was recognized, in its first three numbers or
// in a block's first three rows.
pub spec fn streak_of(arrivals: [Arrival], options: Options) -> Int {
  claim 0 <= result <= count_unskipped(arrivals) <= arrivals.size
  claim if arrivals.last() is some(last) and not last.is_skip { result >= 1 }
  claim every index in arrivals.size - result + 1..arrivals.size {
    not stops_before(arrivals[..index], arrivals[index].position, options)
  }

  last = arrivals.last() else return 0
  earlier = arrivals[..arrivals.size - 1]
  if last.is_skip {
    if misses_of(arrivals, options) >= options.max_misses { 0 } else { streak_of(earlier, options) }
  } else if stops_before(earlier, last.position, options) {
    1
  } else {
    streak_of(earlier, options) + 1
  }
}

// Whether the streak and the misses are what the way that its numbers came says that they are.
pub spec fn Candidate.has_true_streak(self, options: Options) -> Bool {
  @streak == streak_of(@sweep.arrivals, options) and @misses == misses_of(@sweep.arrivals, options)
}

proof fn skips_are_misses(arrivals: [Arrival], options: Options) {
  require arrivals.size > 0, not arrivals[0].is_skip
  require every index in 1..arrivals.size {
    arrivals[index - 1].position < arrivals[index].position
  }

  spec misses = misses_of(arrivals, options)
  claim any index in max(0, arrivals.size - 1 - misses)..arrivals.size {
    not arrivals[index].is_skip
  }

  if arrivals[arrivals.size - 1].is_skip {
    skips_are_misses(arrivals[..arrivals.size - 1], options)
  }
}

proof fn streak_of_joined(earlier: [Arrival], later: [Arrival], options: Options) {
  require later.size > 0, not later[0].is_skip

  spec is_unbroken = streak_of(later, options) == count_unskipped(later)
    and not stops_before(earlier, later[0].position, options)
  claim misses_of(earlier + later, options) == misses_of(later, options)
  claim streak_of(earlier + later, options)
    == streak_of(later, options) + if is_unbroken { streak_of(earlier, options) } else { 0 }

  if later.size > 1 { streak_of_joined(earlier, later[..later.size - 1], options) }
}

// Whether a sweep that already has some misses stops by waiting from one position to another.
fn is_stop(misses: NonNegative, earlier: Size, later: Size, options: Options) -> Bool {
  claim result == (misses + misses_between(earlier, later, options) >= options.max_misses)

  later - earlier - 1 >= i128(options.patience) * (options.max_misses - misses)
}

fn Candidate.new(take sweep: Sweep, streak: Size, misses: NonNegative) -> Candidate {
  proved require streak <= sweep.pattern.size

  expected = sweep.ahead(0)
  Candidate { sweep, expected, streak, misses }
}

// Starts to follow three evenly spaced numbers.
pub fn Candidate.start(first: Entry, second: Entry, third: Entry, options: Options) -> Candidate {
  proved require first.position < second.position < third.position < Size.largest()
  proved require second.number - first.number == third.number - second.number
  claim result.sweep.members == [first, second, third] and result.has_true_streak(options)
  claim result.sweep.is_within(options)

  var streak: Size = 3
  if is_stop(0, first.position, second.position, options) { streak = 2 }
  if is_stop(0, second.position, third.position, options) { streak = 1 }

  Candidate(Sweep.start(first, second, third), streak, misses: 0)
}

// Starts to follow a block, in place of its three rows.
pub fn Candidate.of_block(
  take block: Sweep,
  first: Candidate,
  second: Candidate,
  third: Candidate,
  options: Options,
) -> Candidate {
  proved require block.is_made_of(first.sweep, second.sweep, third.sweep)
  proved require first.has_true_streak(options)
    and second.has_true_streak(options)
    and third.has_true_streak(options)
  claim identical(result.sweep, old block) and result.has_true_streak(options)

  proof streak_of_joined(first.sweep.arrivals, second.sweep.arrivals, options)
  proof streak_of_joined(
    first.sweep.arrivals + second.sweep.arrivals,
    third.sweep.arrivals,
    options,
  )

  var streak = third.streak
  if third.carries_on_from(second, options) {
    streak += second.streak
    if second.carries_on_from(first, options) { streak += first.streak }
  }

  Candidate(block, streak, third.misses)
}

// Whether there was no stop from the end of an earlier row to the end of this one.
fn Candidate.carries_on_from(self, earlier: Candidate, options: Options) -> Bool {
  @streak == @sweep.unskipped_size() and not earlier.has_stopped(@sweep.first_position, options)
}

// Takes the number that was expected.
pub fn Candidate.confirm(edit self, entry: Entry, options: Options) {
  proved require @sweep.last_position < entry.position < Size.largest()
    and @expected == entry.number
  proved require @has_true_streak(options)
  claim @sweep.members == old @sweep.members + [entry] and @has_true_streak(options)
  claim @sweep.pattern.gaps == old @sweep.pattern.gaps and @misses == 0

  // What confirmed it before it stopped no longer counts.
  spec had_stopped = stops_before(old @sweep.arrivals, entry.position, options)
  claim @confirmations() == if had_stopped { 1 } else { (old self).confirmations() + 1 }

  @streak = if @has_stopped(entry.position, options) { 1 } else { @streak + 1 }
  @misses = 0
  @sweep.add(entry, skipped: 0)
  @expected = @sweep.ahead(0)
}

// Whether it may reach a number by passing over this many values.
pub spec fn Candidate.may_skip(
  self,
  skipped: Int,
  number: Int,
  now: Size,
  options: Options,
) -> Bool {
  1 <= skipped <= options.max_skip
    and @sweep.gap_count() < options.max_gaps
    and @predicts_at(number, skipped, now, options)
}

// Returns the fewest values that it may pass over to reach a number.
pub fn Candidate.shortest_skip(self, number: Int, now: Size, options: Options) -> GapSize? {
  claim if result is some(skipped) { @may_skip(skipped, number, now, options) }
  claim every skipped: Int {
    if @may_skip(skipped, number, now, options) { result is some(fewest) and fewest <= skipped }
  }

  if @sweep.gap_count() >= options.max_gaps or not @is_predicting(now, options) { return none }

  for skipped in 1..options.max_skip + 1 {
    invariant every fewer in 1..skipped { not @may_skip(fewer, number, now, options) }

    // It can't pass over a value that doesn't fit in an Int.
    value = try @sweep.ahead(skipped)
    if value == number { return skipped }
  }

  none
}

// Takes a number that's further on than the one that was expected. That's a miss.
pub fn Candidate.skip(edit self, entry: Entry, skipped: GapSize, options: Options) {
  proved require @sweep.last_position < entry.position < Size.largest()
    and @may_skip(skipped, entry.number, entry.position, options)
  proved require @has_true_streak(options)
  claim @sweep.members == old @sweep.members + [entry] and @has_true_streak(options)
  claim if (old @sweep).is_within(options) { @sweep.is_within(options) }

  // It's one miss on top of the others, and no confirmation.
  claim @misses == (old self).misses_by(entry.position, options) + 1
  claim @confirmations()
    == if @misses < options.max_misses { (old self).confirmations() } else { 0 }

  @misses += @wait(entry.position) / options.patience + 1
  if @misses >= options.max_misses { @streak = 0 }
  @sweep.add(entry, skipped)
  @expected = @sweep.ahead(0)
}

pub fn Candidate.id(self) -> Size { @sweep.first_position }

pub fn Candidate.size(self) -> Size { @sweep.pattern.size }

pub fn Candidate.is_run_by(self, stride: Int) -> Bool {
  @sweep.pattern.stride == stride and @sweep.pattern.nesting.is_empty()
}

pub fn Candidate.began_during(self, other: Candidate) -> Bool {
  other.sweep.first_position < @sweep.first_position < other.sweep.last_position
}

// Whether it's too long to be put down to chance. Until then, its numbers count as strays.
pub fn Candidate.is_sweep(self, options: Options) -> Bool {
  claim result == (@sweep.members.size >= 3 + options.confirmations)

  @size() - starting_size >= options.confirmations
}

// How many numbers have gone by since its last one.
pub fn Candidate.wait(self, now: Size) -> Int { now - @sweep.last_position - 1 }

// The numbers that have come as expected since it last stopped, leaving out those that set its
// pattern.
pub fn Candidate.confirmations(self) -> Int {
  claim result == min(@streak, count_unskipped(@sweep.arrivals[@sweep.defining_size..]))

  min(@streak, @sweep.confirmed)
}

// How many times in a row it has missed.
pub spec fn Candidate.misses_by(self, now: Int, options: Options) -> Int {
  @misses + misses_between(@sweep.last_position, now, options)
}

// Whether it has missed too many times in a row.
pub fn Candidate.has_stopped(self, now: Size, options: Options) -> Bool {
  is_stop(@misses, @sweep.last_position, now, options)
}

// Whether it's trusted to say what comes next. The range has no part in this, since this also
// decides where numbers go.
pub inline fn Candidate.is_predicting(self, now: Size, options: Options) -> Bool {
  spec is_trusted =
    @confirmations() >= options.confirmations and @misses_by(now, options) < options.max_misses
  claim result == (is_trusted and @expected is not none)

  // It never predicts from too few numbers, or from ones that came before a stop.
  spec members = @sweep.members
  claim if result { members.size >= 3 + options.confirmations }
  claim if result and @has_true_streak(options) {
    every index in members.size - options.confirmations + 1..members.size {
      not stops_before(@sweep.arrivals[..index], members[index].position, options)
    }
  }

  // Nor does it live on skips: one of its last `max_misses` numbers was the one that it expected.
  claim if result and @has_true_streak(options) and @sweep.last_position < now {
    any index in max(0, members.size - options.max_misses)..members.size {
      not @sweep.arrivals[index].is_skip
    }
  } by {
    skips_are_misses(@sweep.arrivals, options)
  }

  @confirmations() >= options.confirmations
    and not @has_stopped(now, options)
    and @expected is not none
}

// Whether its next value is among the predictions. Only such a value can be a hit, or be wasted.
pub inline fn Candidate.lists_next(self, now: Size, options: Options) -> Bool {
  @is_predicting(now, options) and @expected is some(value) and options.is_in_range(value)
}

// Whether it predicts that a number will come after `step` others of its own.
pub spec fn Candidate.predicts_at(
  self,
  number: Int,
  step: Int,
  now: Size,
  options: Options,
) -> Bool {
  @is_predicting(now, options)
    and @sweep.pattern.goes_on_for(step)
    and number == @sweep.pattern.exact_at(@size() + step)
}

// Whether it has missed, and has stopped or has nothing that it's trusted to predict.
pub spec fn Candidate.is_idle(self, now: Int, options: Options) -> Bool {
  (@misses >= 1 or misses_between(@sweep.last_position, now, options) >= 1)
    and (@misses_by(now, options) >= options.max_misses
      or @confirmations() < options.confirmations
      or @expected is none)
}

// Whether a new candidate may have its place. If one that's doing well could lose it, too many
// sweeps at once would push each other out, and none would be followed.
pub fn Candidate.may_be_replaced(self, now: Size, options: Options) -> Bool {
  claim result == @is_idle(now, options)

  (@misses > 0 or @wait(now) >= options.patience) and not @is_predicting(now, options)
}

// Whether it has waited too long to be kept as a block's first row. Two more rows, and the pauses
// before them, would have gone by with time for another.
pub fn Candidate.is_abandoned(self, now: Size, options: Options) -> Bool {
  span = @sweep.last_position - @sweep.first_position + 1
  @wait(now) >= 3 * (span + options.row_pause)
}

// If several candidates expect a number, the highest takes it. One that predicts comes first, so
// that a chance candidate can't break a sweep, and then the one that had a number most recently.
pub fn Candidate.priority(self, now: Size, options: Options) -> (Bool, Size) {
  (@is_predicting(now, options), @sweep.last_position)
}

// The range has no say in whether a candidate is a sweep, is trusted, may skip or keeps its place.
pub proof fn range_is_ignored(each: Candidate, now: Size, options: Options) {
  spec unbounded = Options { ..options, min_prediction: none, max_prediction: none }

  claim each.is_sweep(options) == each.is_sweep(unbounded)
  claim each.is_predicting(now, options) == each.is_predicting(now, unbounded)
  claim each.priority(now, options) == each.priority(now, unbounded)
  claim each.may_be_replaced(now, options) == each.may_be_replaced(now, unbounded)
  claim each.is_abandoned(now, options) == each.is_abandoned(now, unbounded)
  claim every number: Int {
    each.shortest_skip(number, now, options) == each.shortest_skip(number, now, unbounded)
  }
}
