// Worked cases of when a sweep predicts, what it lists, and how hits and waste are counted.

import strides { Options, Outcome, Pattern, Tracker }
import ./helpers {
  finish_as_text, hits_and_wasted, interleave, noise, patterns_in, push_all, repeat, run,
  tracker_after,
}

const strict = Options { confirmations: 3, patience: 4, max_misses: 2 }

test "a sweep predicts only after enough confirmations" {
  expect tracker_after(run(0, 10, each(0..=5)), strict).predictions().is_empty()
  expect tracker_after(run(0, 10, 6), strict).predictions() == [60]
}

test "a sweep stops after repeated misses, and stays open" {
  (options, size, pause) = each((strict, 6, 2 * 4), (Options {}, 5, 3 * 24))
  numbers = run(0, 10, size)
  expect tracker_after(numbers + noise(pause - 1), options).predictions() == [10 * size]

  stopped = tracker_after(numbers + noise(pause), options)
  expect stopped.predictions().is_empty() and stopped.stats().wasted == 1
  expect stopped.open_sweeps().map(sweep => sweep.expand()) == [numbers]
}

test "misses only count if they're in a row" {
  tracker = tracker_after(run(0, 10, 6) + noise(7) + [60] + noise(14)[7..], strict)
  expect tracker.predictions() == [70]
}

test "a sweep that has stopped has to be confirmed again" {
  (options, size, pause, needed) = each((strict, 20, 2 * 4, 3), (Options {}, 5, 3 * 24, 2))
  var tracker = tracker_after(run(0, 10, size) + noise(pause), options)
  for number in run(10 * size, 10, needed) {
    expect tracker.predictions().is_empty()
    expect tracker.push(number) == Outcome { candidate: 0, is_hit: false }
  }

  next = 10 * (size + needed)
  expect tracker.predictions() == [next] and tracker.push(next).is_hit
}

test "the nearest predictions come first, and none comes twice" {
  tracker = tracker_after(interleave([run(0, 1, 5), run(900, -10, 5), run(77, 0, 5)]))
  expect tracker.predictions(3) == [5, 850, 77, 6, 840, 7, 830]
  expect tracker.predictions(0).is_empty()
}

test "predictions end at the largest Int" {
  var tracker = tracker_after(run(Int.max_value() - 5, 1, 5))
  expect tracker.predictions(4) == [Int.max_value()]
  expect tracker.push(Int.max_value()).is_hit and tracker.predictions(4).is_empty()
  expect tracker.stats().hit_rate() == 1.0
}

test "a block predicts nothing after a value that doesn't fit, even if later ones do" {
  // The fifth row would be most + 1, most, most - 1.
  most = Int.max_value()
  numbers = repeat(run(most - 39, -1, 3), 10, 4)
  expect tracker_after(numbers[..10]).predictions(9) == numbers[10..]
}

test "the hit rate counts a prediction once it has come true or been given up" {
  var tracker = tracker_after(run(0, 10, 6), strict)
  expect tracker.stats().hit_rate() is none
  _ = push_all(edit tracker, [60, 70, 80] + noise(7))
  expect tracker.stats().hit_rate() == 1.0
  _ = tracker.push(-1)
  expect tracker.stats().hit_rate() == 0.75

  // It's too late to be a hit.
  _ = tracker.push(90)
  expect tracker.stats().hit_rate() == 0.75
}

test "the hit rate leaves out a prediction that may still come, until the stream ends" {
  var tracker = tracker_after(run(0, 1, 10))
  open = tracker.stats()
  expect open.hits == 5 and open.wasted == 0 and open.hit_rate() == 1.0

  _ = tracker.finish()
  ended = tracker.stats()
  expect ended.hits == 5 and ended.wasted == 1 and ended.hit_rate() == 5.0 / 6.0
}

test "a chance candidate doesn't take a number that was predicted" {
  expect patterns_in(run(0, 10, 6) + [57, 58, 59] + run(60, 10, 2))
    == [Pattern { start: 0, stride: 10, size: 8 }]
}

test "the largest options don't overflow" {
  most = Int.max_value()
  options = Options { max_candidates: most, recent_strays: most, patience: most, max_misses: most }
  var tracker = Tracker(options)
  _ = push_all(edit tracker, run(0, 1, 5) + noise(100))
  expect tracker.predictions() == [5]
}

test "of two sweeps that predict a number, the later has the hit and the other's is wasted" {
  var tracker = tracker_after(run(0, 1, 5) + run(0, 1, 5), Options { max_prediction: 5 })
  expect tracker.push(5) == Outcome { candidate: 5, is_hit: true }
  expect finish_as_text(edit tracker) == ["5 numbers from 0 by 1", "6 numbers from 0 by 1"]
  expect hits_and_wasted(tracker) == (1, 1)
}
