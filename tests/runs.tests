// Worked cases of how plain runs are found, and of what a tracker reports about them.

import random
import strides { Options, Outcome, Pattern, Stats, Tracker }
import ./helpers {
  finish_as_text, hits_and_wasted, interleave, noise, patterns_in, run, tracker_after,
}

test "an empty stream has no sweeps and no random share" {
  var tracker = Tracker()
  expect tracker.stats().random_share() is none
  expect tracker.finish().is_empty()
}

test "interleaved runs are told apart from each other, and from noise" {
  numbers = interleave([run(4096, 512, 20), run(900, -7, 10), noise(10), run(-3, 0, 10)])
  expect patterns_in(numbers) == [
    Pattern { start: 4096, stride: 512, size: 20 },
    Pattern { start: 900, stride: -7, size: 10 },
    Pattern { start: -3, stride: 0, size: 10 },
  ]

  expect tracker_after(numbers).stats().random_share() == 0.2
}

test "each outcome says where the number went" {
  var tracker = tracker_after([77, 10, 500])
  expect tracker.push(20) == Outcome {}
  expect tracker.push(30) == Outcome { candidate: 1, absorbed: [3] }
  expect tracker.push(40).candidate == 1
}

test "a candidate's numbers are strays until it's confirmed" {
  var tracker = tracker_after([1, 2, 3, 4])
  expect tracker.stats().strays == 4 and tracker.open_sweeps().is_empty()
  _ = tracker.push(5)
  expect tracker.stats().strays == 0 and tracker.stats().in_sweeps == 5
  expect tracker.open_sweeps().map(sweep => sweep.expand()) == [run(1, 1, 5)]
  expect patterns_in([1, 2, 3, 4]).is_empty()
  expect patterns_in([1, 2, 3], Options { confirmations: 0 }).size == 1
}

test "only recent strays start a progression" {
  options = Options { recent_strays: 4, confirmations: 0 }
  expect patterns_in([1, 2] + noise(2) + [3], options).size == 1
  expect patterns_in([1, 2] + noise(3) + [3], options).is_empty()
}

test "a sweep resumes after a long pause" {
  expect patterns_in(run(0, 1, 10) + noise(500) + run(10, 1, 10))
    == [Pattern { start: 0, stride: 1, size: 20 }]
}

test "a sweep ends at the largest Int" {
  numbers = run(Int.max_value() - 5, 1, 6) + [Int.min_value()]
  expect patterns_in(numbers) == [Pattern { start: Int.max_value() - 5, stride: 1, size: 6 }]
}

test "nothing carries over from a finished stream but the counts" {
  var tracker = tracker_after(run(0, 1, 5) + [100, 110])
  expect tracker.finish().size == 1
  expect tracker.push(5) == Outcome {} and tracker.push(120) == Outcome {}
  expect tracker.stats() == Stats { numbers: 9, in_sweeps: 5, strays: 4, hits: 0, wasted: 1 }
}

test "sweeps are equal only if both their numbers and their positions are" {
  sweeps = tracker_after(run(0, 1, 5)).open_sweeps()
  expect sweeps == tracker_after(run(0, 1, 5)).open_sweeps()
  other = each(run(1, 1, 5), [77] + run(0, 1, 5), [0, 1, 2, 3, 77, 4])
  expect tracker_after(other).open_sweeps() is [found] and [copy found] != sweeps
}

test "noise with few distinct values leaves almost no strays" {
  var rng = random.new(1)
  stats = tracker_after(List.filled_by(10_000, _ => rng.below(4))).stats()
  expect stats.strays < 100
}

test "noise uses up recent_strays too" {
  (between, recent_strays, is_found) =
    each((31, 64, true), (32, 64, false), (32, 65, false), (32, 66, true))
  cubes = noise(20 * between)
  numbers = run(0, 1, 20).flat_map(page => [page] + cubes[page * between..][..between])
  var tracker = tracker_after(numbers, Options { recent_strays })
  if is_found {
    expect finish_as_text(edit tracker) == ["20 numbers from 0 by 1"] and tracker.stats().hits == 15
  } else {
    expect tracker.finish().is_empty() and tracker.stats().strays == 660
  }
}

test "a scan that reads each page twice is two sweeps" {
  var tracker = tracker_after(interleave([run(0, 1, 10), run(0, 1, 10)]))
  expect finish_as_text(edit tracker) == ["10 numbers from 0 by 1", "10 numbers from 0 by 1"]
  expect tracker.stats().strays == 0 and hits_and_wasted(tracker) == (10, 2)
}
