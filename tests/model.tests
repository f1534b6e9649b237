// Compares the tracker with a slow model, which keeps every number and counts misses as they
// happen.

import random
import strides { Gap, Options, Stats, Sweep, Tracker }
import ./helpers { interleave }
import ./streams { any_options, any_stream, any_turns, with_any_range }

// A number, and the values that were passed over to reach it.
data Seen { position: Int, number: Int, skipped: List<Int> = [] }

// What a description should say.
data Contents { numbers: List<Int>, skipped: List<Int>, gaps: List<Gap> }

fn contents_of(sweep: Sweep) -> Contents {
  Contents { numbers: sweep.expand(), skipped: sweep.skipped_values(), gaps: sweep.pattern.gaps }
}

data Group {
  members: List<Seen>,
  // Its numbers and its skipped values together.
  values: List<Int>,
  // The size of a row at each level. A plain run has rows of 1.
  row_sizes: List<Int> = [1],
  confirmations: Int = 0,
  misses: Int = 0,
  waited: Int = 0,
}

fn Group.gap_count(self) -> Int { @members.count(seen => not seen.skipped.is_empty()) }

fn Group.contents(self) -> Contents {
  var gaps = List<Gap>()
  for after, seen in @members {
    if not seen.skipped.is_empty() { gaps.push(Gap { after, skipped: seen.skipped.size }) }
  }

  numbers = @members.map(seen => seen.number)
  Contents { numbers, skipped: @members.flat_map(seen => seen.skipped), gaps }
}

fn Group.last_position(self) -> Int { @members[@members.size - 1].position }

fn Group.stride(self) -> i128 { i128(@values[1]) - @values[0] }

// The next number is the one a row back, moved as far as the second row is from the first.
fn Group.next(self) -> Int? {
  row = @row_sizes[@row_sizes.size - 1]
  Int.of(i128(@values[@values.size - row]) + @values[row] - @values[0])
}

// Returns the values that it would pass over to reach a number, if it may.
fn Group.skip_to(self, number: Int, options: Options) -> List<Int>? {
  if not predicts(self, options) or @gap_count() >= options.max_gaps { return none }
  var future = self, skipped = List<Int>()
  while skipped.size < options.max_skip {
    value = try future.next()
    skipped.push(value)
    future.values.push(value)
    if future.next() == number { return skipped }
  }

  none
}

fn are_rows(a: Group, b: Group, c: Group) -> Bool {
  if a.values.size != b.values.size or b.values.size != c.values.size { return false }
  offset = i128(b.members[0].number) - a.members[0].number
  [(a, b), (b, c)].all(((above, below)) => {
    above.row_sizes == below.row_sizes
      and above.last_position() < below.members[0].position
      and above.values.map(number => number + offset) == below.values.map(number => i128(number))
  })
}

// A number that no sweep took. If it made or continued a line, this has three values of that.
data Remembered { number: Int, line: List<i128> = [] }

fn on_line(number: Int, stride: i128) -> Remembered {
  Remembered { number, line: [number - 2 * stride, number - stride, i128(number)] }
}

data Model {
  options: Options,
  groups: List<Group> = [],
  strays: List<Seen> = [],
  remembered: List<Remembered> = [],
  finished: List<Contents> = [],
  count: Int = 0,
  hits: Int = 0,
  wasted: Int = 0,
}

fn is_sweep(group: Group, options: Options) -> Bool {
  group.members.size >= 3 + options.confirmations
}

fn predicts(group: Group, options: Options) -> Bool {
  group.confirmations >= options.confirmations
    and group.misses < options.max_misses
    and group.next() is not none
}

fn is_outside(number: Int, options: Options) -> Bool {
  number < (options.min_prediction else number) or number > (options.max_prediction else number)
}

// Whether a caller is told to prepare for its next value.
fn is_listed(group: Group, options: Options) -> Bool {
  predicts(group, options) and group.next() is some(number) and not is_outside(number, options)
}

fn is_abandoned(group: Group, options: Options) -> Bool {
  lasted = group.last_position() - group.members[0].position + 1
  group.waited / 3 - lasted >= options.row_pause
}

// Returns how many values were skipped.
fn Model.push(edit self, number: Int) -> Int {
  seen = Seen { position: @count, number }
  @count += 1
  taker = @groups
    .filter(group => group.next() == number)
    .max_by(group => (predicts(group, @options), group.last_position()))

  skipper = @groups
    .filter(group => taker is none and group.skip_to(number, @options) is not none)
    .min_by(group => ((group.skip_to(number, @options) else []).size, group.waited))
  skipped = skipper?.skip_to(number, @options) else []

  if taker is some(group) and not is_sweep(group, @options) {
    @remember(on_line(number, group.stride()))
  }

  for edit group in @groups {
    was_listed = is_listed(group, @options)
    if taker == group {
      if was_listed { @hits += 1 }
      group.members.push(seen)
      group.values.push(number)
      (group.confirmations, group.misses, group.waited) = (group.confirmations + 1, 0, 0)
      continue
    }

    if skipper == group {
      if was_listed { @wasted += 1 }
      group.members.push(Seen { ..seen, skipped })
      group.values += skipped + [number]
      (group.misses, group.waited) = (group.misses + 1, 0)
      if group.misses >= @options.max_misses { group.confirmations = 0 }
      continue
    }

    group.waited += 1
    if group.waited % @options.patience == 0 { group.misses += 1 }
    if group.misses >= @options.max_misses { group.confirmations = 0 }
    if was_listed and not predicts(group, @options) { @wasted += 1 }
  }

  if taker is none and skipper is none and not @start(seen) { @strays.push(seen) }
  if @strays.size > @options.recent_strays { _ = @strays.remove(0) }
  while @join(seen.position) {}
  skipped.size
}

fn Model.remember(edit self, remembered: Remembered) {
  @remembered.push(remembered)
  if @remembered.size > 2 * @options.recent_strays { _ = @remembered.remove(0) }
}

// The last of four remembered numbers that are evenly spaced with a new one, and how many others
// came between each two of the five.
data Footprints { last: Int, pauses: List<Int> }

fn Model.trail_before(self, number: Int) -> Footprints? {
  numbers = @remembered.map(each => each.number).reversed()
  reach = @options.recent_strays / 2
  var trails = List<Footprints>()
  for age, last in numbers.first_items(reach) {
    var pauses: List<Int> = [age], passed = 0
    for earlier in numbers[age + 1..] {
      if pauses.size == 4 or passed == reach { break }
      if earlier == last - pauses.size * (i128(number) - last) {
        pauses.push(passed)
        passed = 0
      } else {
        passed += 1
      }
    }

    if pauses.size == 4 { trails.push(Footprints { last, pauses }) }
  }

  trails.min_by(trail => (i128(number) - trail.last).abs())
}

// Whether a line may be a row or a scan, though its third number continues a trail.
fn Model.keeps_line(self, line: [Int], began: Int, trail: Footprints) -> Bool {
  stride = i128(line[1]) - line[0]
  step = i128(line[2]) - trail.last
  is_between =
    [0, 1, 2, 3].any(k => k * step < stride < (k + 1) * step or k * step > stride > (k + 1) * step)
  if is_between and trail.pauses.min() != trail.pauses.max() { return true }

  in_rows = @remembered
    .filter(each => each.line is [a, b, _] and b - a == stride)
    .flat_map(each => copy each.line)

  runs = @groups.filter(group => group.row_sizes == [1] and group.stride() == stride)
  in_rows.has(i128(trail.last)) and not runs.any(above => runs.any(below => {
    (not is_sweep(below, @options) or below.last_position() > began)
      and in_rows.has(i128(below.values[0]))
      and i128(below.values[0]) - above.values[0] == step
      and above.members[0].position < below.members[0].position < above.last_position()
  }))
}

// Returns whether the number lined up with two strays, whether or not they got a place.
fn Model.start(edit self, third: Seen) -> Bool {
  var pairs = List<(Seen, Seen)>()
  for index, second in @strays {
    for first in @strays[..index] {
      if i128(first.number) + third.number == 2 * i128(second.number) {
        pairs.push((first, second))
      }
    }
  }

  var pair = pairs.last()
  if pair is some((first, second)) and @trail_before(third.number) is some(trail) {
    line = [first.number, second.number, third.number]
    if not @keeps_line(line, first.position, trail) {
      pair = pairs.last_where(((_, middle)) => middle.number == trail.last)
    }
  }

  (first, second) = pair else {
    @remember(Remembered { number: third.number })
    return false
  }

  @remember(on_line(third.number, i128(second.number) - first.number))
  @strays.retain(stray => stray != first and stray != second)
  if @groups.size == @options.max_candidates and not @make_room() {
    @strays.retain(stray => stray.position > first.position)
    return true
  }

  @groups.push(Group {
    members: [first, second, third],
    values: [first.number, second.number, third.number],
  })

  true
}

fn Model.make_room(edit self) -> Bool {
  idle = @groups.filter(group => group.misses > 0 and not predicts(group, @options))
  spare = idle.filter(group => not is_sweep(group, @options) or is_abandoned(group, @options))
  short_count = @groups.count(group => not is_sweep(group, @options))
  choices = if short_count > @groups.size / 2 and not spare.is_empty() { spare } else { idle }
  loser = choices.max_by(group => group.waited) else return false
  if is_sweep(loser, @options) { @finished.push(loser.contents()) }
  @groups.retain(group => group != loser)
  true
}

fn Model.join(edit self, position: Int) -> Bool {
  c = @groups.first_where(group => group.last_position() == position) else return false
  var pair: (Group, Group)? = none
  for b in @groups {
    for a in @groups {
      gap_count = a.gap_count() + b.gap_count() + c.gap_count()
      if are_rows(a, b, c) and gap_count <= @options.max_gaps { pair = (a, b) }
    }
  }

  (a, b) = pair else return false

  // The third row's next value isn't wasted, since no caller could have seen it.
  @wasted += [a, b].count(group => is_listed(group, @options))
  @groups.retain(group => group != a and group != b and group != c)

  // The third row confirms the block, as if the block had been there to take its numbers.
  var confirmations = 0, misses = 0, previous = b.last_position()
  for seen in c.members {
    misses += (seen.position - previous - 1) / @options.patience + Int(not seen.skipped.is_empty())
    if misses >= @options.max_misses { confirmations = 0 }
    if seen.skipped.is_empty() { (confirmations, misses) = (confirmations + 1, 0) }
    previous = seen.position
  }

  @groups.push(Group {
    members: a.members + b.members + c.members,
    values: a.values + b.values + c.values,
    row_sizes: c.row_sizes + [c.values.size],
    confirmations,
    misses: c.misses,
  })

  true
}

// Plays each sweep forward, a number at a time.
fn Model.predictions(self, ahead: Size) -> List<Int> {
  var groups = @groups.filter(group => predicts(group, @options)), numbers = List<Int>()
  for _ in 0..ahead {
    for edit group in groups {
      number = group.next() else continue
      numbers.push_unique(number)
      group.values.push(number)
    }
  }

  numbers.filter(number => not is_outside(number, @options))
}

fn Model.open_sweeps(self) -> List<Contents> {
  @groups
    .filter(group => is_sweep(group, @options))
    .sorted_by(group => group.members[0].position)
    .map(group => group.contents())
}

fn Model.stats(self) -> Stats {
  in_sweeps = (@finished + @open_sweeps()).sum(sweep => sweep.numbers.size)
  Stats { numbers: @count, in_sweeps, strays: @count - in_sweeps, hits: @hits, wasted: @wasted }
}

fn expect_agreement(numbers: [Int], options: Options) {
  var tracker = Tracker(options), model = Model { options }, finished = List<Contents>()
  for number in numbers {
    outcome = tracker.push(number)
    if outcome.finished is some(sweep) { finished.push(contents_of(sweep)) }
    expect outcome.skipped == model.push(number)
    expect finished == model.finished
    expect tracker.open_sweeps().map(contents_of) == model.open_sweeps()
    expect tracker.predictions() == model.predictions(1)
    expect tracker.predictions(5) == model.predictions(5)
    expect tracker.stats() == model.stats()
  }

  expect tracker.finish().map(contents_of) == model.open_sweeps()
  expect tracker.stats().wasted
    == model.wasted + model.groups.count(group => is_listed(group, options))
}

test "the tracker agrees with the model after every number" (seed: u64) {
  var rng = random.new(seed)
  options = any_options(edit rng)
  expect_agreement(any_stream(edit rng), options)
}

test "the tracker agrees with the model when it has a range" (seed: u64) {
  var rng = random.new(seed)
  options = any_options(edit rng)
  numbers = any_stream(edit rng)
  expect_agreement(numbers, with_any_range(edit rng, options, numbers))
}

test "the tracker agrees with the model on runs whose turns line up" (seed: u64) {
  var rng = random.new(seed)
  options = Options { ..any_options(edit rng), recent_strays: 4 + rng.below(20) }
  expect_agreement(interleave(any_turns(edit rng, 30)), options)
}
