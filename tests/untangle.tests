// What `untangle` reports about a whole stream.

import random
import strides { Options, Stats, Tracker, untangle }
import ./helpers { push_all, repeat, run }
import ./streams { any_options, any_stream }

test "a report says which sweep each number is in" {
  report = untangle([10, 500, 20, 499, 30, 7777, 498, 40, 497, 50, 496, 60])
  expect report.sweeps.map(sweep => sweep.expand()) == [run(10, 10, 6), run(500, -1, 5)]
  expect report.assignments == [0, 1, 0, 1, 0, none, 1, 0, 1, 0, 1, 0]
  expect report.stats == Stats { numbers: 12, in_sweeps: 11, strays: 1, hits: 1, wasted: 2 }
}

test "the rows of a block are all assigned to it" {
  report = untangle(repeat(repeat(run(0, 1, 3), 100, 3), 7000, 3))
  expect report.assignments.size == 27 and report.assignments.all(index => index == 0)
}

test "a candidate that was never confirmed is left as strays" {
  expect untangle([1, 2, 3, 4]).assignments == [none, none, none, none]
}

test "sweeps are reported in the order that they began, and not as they were finished" {
  options = Options { max_candidates: 2, patience: 1, max_misses: 1 }
  numbers = run(0, 1, 5) + run(700, 3, 5) + run(5, 1, 5) + run(-900, -7, 5)
  expect untangle(numbers, options).sweeps.map(sweep => sweep.pattern.start) == [0, 700, -900]
}

test "an empty stream has an empty report" {
  report = untangle([])
  expect report.sweeps.is_empty() and report.assignments.is_empty()
}

test "a report has the sweeps and counts of a tracker with the same options" (seed: u64) {
  var rng = random.new(seed)
  options = any_options(edit rng)
  numbers = any_stream(edit rng)
  var tracker = Tracker(options)
  finished = push_all(edit tracker, numbers)
  sweeps = finished + tracker.finish()

  report = untangle(numbers, options)
  expect report.sweeps == sweeps.sorted_by(sweep => sweep.first_position)
  expect report.stats == tracker.stats()
}
