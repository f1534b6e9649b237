// Worked cases of when a run skips, and what that does to its trust.

import random
import strides { Gap, Options, Outcome, Tracker, untangle }
import ./helpers { noise, patterns_in, push_all, repeat, run, skipping, tracker_after, without }

fn after(numbers: [Int]) -> Tracker { tracker_after(numbers, skipping) }

fn outcome_of(numbers: [Int], number: Int, options: Options = skipping) -> Outcome {
  var tracker = tracker_after(numbers, options)
  tracker.push(number)
}

test "a sweep carries on past a hole, and says where it was" {
  var tracker = after(run(0, 1, 10))
  expect tracker.push(12) == Outcome { candidate: 0, skipped: 2 }
  expect tracker.predictions() == [13]

  _ = push_all(edit tracker, run(13, 1, 7))
  [sweep] = tracker.open_sweeps() else panic("there's one sweep")
  expect "{sweep}" == "18 numbers from 0 by 1, with 2 values skipped"
  expect sweep.pattern.gaps == [Gap { after: 10, skipped: 2 }]
  expect sweep.skipped_values() == [10, 11] and sweep.pattern.at(10) == 12

  stats = tracker.stats()
  expect stats.hits == 12 and stats.wasted == 1 and stats.strays == 0 and stats.in_sweeps == 18
}

test "by default, a hole ends its sweep" {
  expect patterns_in(run(0, 1, 10) + run(12, 1, 8)).map(pattern => pattern.size) == [10, 8]
}

test "the stretches between a scan's holes are found, though the numbers left over line up" {
  var rng = random.new(1)
  numbers = run(0, 1, 100_000).filter(_ => rng.below(10) > 0)
  stats = untangle(numbers).stats
  expect stats.strays < 10_000 and stats.hits > 50_000
}

test "a sweep skips no more than max_skip values" {
  expect outcome_of(run(0, 1, 5), 9) == Outcome { candidate: 0, skipped: 4 }
  expect outcome_of(run(0, 1, 5), 10) == Outcome {}
  expect after(run(0, 1, 5) + [10]).predictions() == [5]
  expect outcome_of(run(0, 1, 5), 105, Options { max_skip: 100 }).skipped == 100
}

test "a candidate that isn't predicting doesn't skip" {
  expect outcome_of(run(0, 1, 4), 5) == Outcome {}
  expect outcome_of(run(0, 1, 5) + noise(71), 6).skipped == 1
  expect outcome_of(run(0, 1, 5) + noise(72), 6) == Outcome {}
}

test "a sweep skips only to a value of its pattern" {
  var tracker = after(run(100, -10, 5))
  expect tracker.push(35) == Outcome {}
  expect tracker.push(30) == Outcome { candidate: 0, skipped: 2 }
  expect tracker.finish().map(sweep => sweep.skipped_values()) == [[50, 40]]
}

test "a sweep may skip to the largest Int, and doesn't wrap around" {
  numbers = run(Int.max_value() - 6, 1, 5)
  expect outcome_of(numbers, Int.max_value()) == Outcome { candidate: 0, skipped: 1 }
  expect after(numbers + [Int.max_value()]).predictions().is_empty()
  expect outcome_of(numbers, Int.min_value()) == Outcome {}
}

test "a block can't skip a value that doesn't fit, even to one that does" {
  // The fifth row would be most + 1, most, most - 1.
  most = Int.max_value()
  numbers = repeat(run(most - 39, -1, 3), 10, 4)
  expect outcome_of(numbers[..each(11, 12)], most) == Outcome {}
}

test "skips in a row stop a sweep, which has to be confirmed again" {
  var tracker = after(run(0, 1, 5) + [6, 8])
  expect tracker.predictions() == [9]
  expect tracker.push(10).candidate == 0
  expect tracker.predictions().is_empty() and tracker.stats().wasted == 3
  expect tracker.push(13) == Outcome {}
  expect tracker.push(11).candidate == 0 and tracker.predictions().is_empty()
  expect tracker.push(12).candidate == 0 and tracker.predictions() == [13]
  expect tracker.stats().hits == 0
}

test "the very number that's expected ends a row of misses" {
  expect after(run(0, 1, 5) + [6, 8, 9, 11, 13]).predictions() == [14]
}

test "a skip is a miss on top of those from waiting" {
  expect after(run(0, 1, 5) + noise(47) + [6]).predictions() == [7]

  var tracker = after(run(0, 1, 5) + noise(48))
  expect tracker.push(6) == Outcome { candidate: 0, skipped: 1 }
  expect tracker.predictions().is_empty()
}

test "the wait starts again at a skip, whose miss stays" {
  expect after(run(0, 1, 5) + [6] + noise(47)).predictions() == [7]
  expect after(run(0, 1, 5) + [6] + noise(48)).predictions().is_empty()
  expect after(run(0, 1, 5) + noise(23) + [6] + noise(70)[23..]).predictions() == [7]
}

test "a skip stops a sweep even if it needs no confirmations" {
  var tracker = tracker_after([0, 1, 2, 4], Options { ..skipping, confirmations: 0, max_misses: 1 })
  expect tracker.predictions().is_empty()
  expect not tracker.push(5).is_hit and tracker.predictions() == [6]
}

test "a value that comes late never fills its gap" {
  var tracker = after(run(0, 1, 5) + [6])
  expect tracker.push(5) == Outcome {} and tracker.push(7).is_hit
  [sweep] = tracker.finish() else panic("there's one sweep")
  expect sweep.expand() == [0, 1, 2, 3, 4, 6, 7] and sweep.skipped_values() == [5]
}

test "the shortest skip wins, and then the sweep that had a number most recently" {
  numbers = run(0, 1, 5) + run(14, -1, 5)
  expect outcome_of(numbers, 6) == Outcome { candidate: 0, skipped: 1 }
  expect outcome_of(numbers, 7) == Outcome { candidate: 5, skipped: 2 }
  expect outcome_of(numbers, 5) == Outcome { candidate: 0, is_hit: true }
  expect outcome_of(run(-1, 1, 5) + run(14, -1, 5) + [4], 7) == Outcome { candidate: 0, skipped: 2 }
}

test "a skip comes after any candidate that expects the number, and before the strays" {
  expect outcome_of(run(0, 1, 5) + [306, 206, 106], 6) == Outcome { candidate: 5 }
  expect outcome_of(run(0, 1, 5) + [206, 106], 6) == Outcome { candidate: 0, skipped: 1 }
}

test "a sweep with max_gaps gaps skips no more" {
  report = untangle(run(0, 1, 5) + [6, 7] + run(9, 1, 5), Options { ..skipping, max_gaps: 1 })
  expect report.sweeps.map(sweep => "{sweep}")
    == ["7 numbers from 0 by 1, with 1 value skipped", "5 numbers from 9 by 1"]
  expect report.stats.strays == 0
  expect outcome_of(run(0, 1, 5), 6, Options { ..skipping, max_gaps: 0 }) == Outcome {}
}

test "a long scan with many holes is one sweep" {
  squares = run(3, 1, 97).map(root => root * root)
  report = untangle(without(run(0, 1, 10_000), squares), skipping)
  [sweep] = report.sweeps else panic("there's one sweep")
  expect sweep.pattern.size == 9903 and sweep.pattern.gaps.size == 97
  expect sweep.skipped_values() == squares and report.stats.hits == 9801
}

test "the largest options don't overflow when a sweep skips" {
  most = Int.max_value()
  options = Options { patience: most, max_misses: most, max_skip: 100, max_gaps: most }
  expect tracker_after(run(0, 1, 5) + run(105, 101, 300), options).predictions() == [30_305]
}
