// Checks the package's rules from outside, using only what a caller can see.

import random
import strides { Options, Outcome, Pattern, Sweep, Tracker, untangle }
import ./streams { any_options, any_stream, with_any_range }

test "each sweep expands to the numbers assigned to it, and the rest are the strays" (seed: u64) {
  var rng = random.new(seed)
  options = any_options(edit rng)
  numbers = any_stream(edit rng)
  report = untangle(numbers, options)

  var assigned = report.sweeps.map(_ => List<Int>()), strays = 0
  for position, number in numbers {
    if report.assignments[position] is some(index) {
      assigned[index].push(number)
    } else {
      strays += 1
    }
  }

  expect report.sweeps.map(sweep => sweep.expand()) == assigned
  expect report.stats.numbers == numbers.size and report.stats.strays == strays
  expect report.stats.in_sweeps == numbers.size - strays
  for index, sweep in report.sweeps {
    expect report.assignments.find(index) == sweep.first_position
    expect report.assignments.find_last_where(each => each == index) == sweep.last_position
  }
}

test "the outcomes say what each sweep holds, even if the stream is ended along the way" (
  seed: u64,
) {
  var rng = random.new(seed)
  var tracker = Tracker(any_options(edit rng)), finished = List<Sweep>()

  // Each number so far, with the id that the outcomes have given it.
  var told = List<(Size, Int)>()
  for position, number in any_stream(edit rng) {
    outcome = tracker.push(number)
    id = outcome.candidate else position
    told = told.map(((had, earlier)) => (if outcome.absorbed.has(had) { id } else { had }, earlier))
    told.push((id, number))
    if outcome.finished is some(sweep) { finished.push(sweep) }
    if rng.below(100) == 0 {
      open = tracker.open_sweeps()
      expect tracker.finish() == open
      finished.append(open)
    }

    sweeps = finished + tracker.open_sweeps()
    expect sweeps.sum(sweep => sweep.pattern.size) == tracker.stats().in_sweeps
    if sweeps.is_empty() { continue }
    sweep = sweeps[rng.below(sweeps.size)]
    expect sweep.expand() == told.filter(each => each.0 == sweep.first_position).map(each => each.1)
  }
}

test "any integers at all are accounted for" (numbers: List<Int>, seed: u64) {
  var rng = random.new(seed)
  report = untangle(numbers, any_options(edit rng))
  expect report.sweeps.sum(sweep => sweep.expand().size) + report.stats.strays == numbers.size
}

test "the hits are the numbers that were among the predictions" (seed: u64) {
  var rng = random.new(seed)
  var tracker = Tracker(any_options(edit rng)), hits = 0
  for number in any_stream(edit rng) {
    was_predicted = tracker.predictions().has(number)
    expect tracker.push(number).is_hit == was_predicted
    hits += Int(was_predicted)
    expect tracker.stats().hits == hits
    if tracker.stats().hit_rate() is some(rate) { expect 0.0 <= rate <= 1.0 }
  }
}

test "a sweep's numbers and skipped values are its whole pattern, within the limits" (seed: u64) {
  var rng = random.new(seed)
  options = any_options(edit rng)
  for sweep in untangle(any_stream(edit rng), options).sweeps {
    gaps = sweep.pattern.gaps
    expect gaps.size <= options.max_gaps
    expect gaps.all(gap => gap.skipped <= options.max_skip and 0 < gap.after < sweep.pattern.size)

    var values = List<Int>(), skipped = sweep.skipped_values()
    for index, number in sweep.expand() {
      if gaps.first_where(gap => gap.after == index) is some(gap) {
        for _ in 0..gap.skipped { values.push(skipped.remove(0)) }
      }

      values.push(number)
    }

    expect skipped.is_empty()
    expect values == Pattern { ..sweep.pattern, size: values.size, gaps: [] }.expand()
  }
}

test "a range takes values out of the predictions, and moves no number" (seed: u64) {
  var rng = random.new(seed)
  options = any_options(edit rng)
  numbers = any_stream(edit rng)
  ranged = with_any_range(edit rng, options, numbers)
  lowest = ranged.min_prediction else Int.min_value()
  highest = ranged.max_prediction else Int.max_value()

  var bounded = Tracker(ranged), unbounded = Tracker(options)
  for number in numbers {
    was_listed = bounded.predictions().has(number)
    expect bounded.push(number) == Outcome { ..unbounded.push(number), is_hit: was_listed }
    expect bounded.stats().strays == unbounded.stats().strays

    ahead = rng.below(80)
    expect bounded.predictions(ahead)
      == unbounded.predictions(ahead).filter(value => lowest <= value <= highest)
  }

  expect bounded.finish() == unbounded.finish()
}

test "a range that holds no value has no hits and wastes nothing" (seed: u64) {
  var rng = random.new(seed)
  options = Options { ..any_options(edit rng), min_prediction: 1, max_prediction: 0 }
  stats = untangle(any_stream(edit rng), options).stats
  expect stats.hits == 0 and stats.wasted == 0
}
