// Worked cases of what `min_prediction` and `max_prediction` leave out, and what they leave alone.

import strides { Options, Outcome }
import ./helpers {
  file, finish_as_text, hits_and_wasted, interleave, noise, push_all, repeat, run, skipping,
  tracker_after,
}

test "nothing is predicted past the end of a file, or wasted there" {
  var tracker = tracker_after(run(0, 1, 97), file)
  expect tracker.predictions(8) == [97, 98, 99]
  _ = push_all(edit tracker, [97, 98, 99])
  expect tracker.predictions(8).is_empty()
  expect finish_as_text(edit tracker) == ["100 numbers from 0 by 1"]
  expect hits_and_wasted(tracker) == (95, 0)
}

test "by default, there's no bound" {
  var tracker = tracker_after(run(0, 1, 100))
  expect tracker.predictions(8) == run(100, 1, 8)
  _ = tracker.finish()
  expect hits_and_wasted(tracker) == (95, 1)
}

test "a backward scan's predictions end at the lowest value" {
  var tracker = tracker_after(run(9, -1, 8), Options { min_prediction: 0 })
  expect tracker.predictions(4) == [1, 0]
  _ = tracker.finish()
  expect hits_and_wasted(tracker) == (3, 1)
}

test "the values that are left keep their order" {
  tracker = tracker_after(interleave([run(90, 1, 8), run(10, -1, 8)]), file)
  expect tracker.predictions(4) == [98, 2, 99, 1, 0]
}

test "a sweep outside the range lists its later values inside, but looks no further for them" {
  var tracker = tracker_after(run(0, 1, 5), Options { min_prediction: 10 })
  expect tracker.open_sweeps().map(sweep => sweep.pattern.size) == [5]
  expect tracker.stats().strays == 0
  expect tracker.predictions(1).is_empty() and tracker.predictions(8) == [10, 11, 12]
  _ = tracker.finish()
  expect tracker.stats().wasted == 0
}

test "a block's rows may each run out of the range" {
  numbers = repeat(run(0, 100, 5), 1, 3)
  tracker = tracker_after(numbers, Options { max_prediction: 350 })
  expect tracker.open_sweeps().map(sweep => "{sweep}")
    == ["15 numbers from 0 by 100, in rows of 5 that start 1 apart"]
  expect tracker.predictions(6) == [3, 103, 203, 303, 4]
  expect tracker.stats().wasted == 0 and tracker_after(numbers).stats().wasted == 2
}

const skipping_from_7 = Options { ..skipping, min_prediction: 7, max_prediction: 99 }

test "a skip to the last value wastes only the prediction that it passed over" {
  var tracker = tracker_after(run(90, 1, 8), skipping_from_7)
  expect tracker.push(99) == Outcome { candidate: 0, skipped: 1 }
  expect tracker.predictions(8).is_empty()
  _ = tracker.finish()
  expect hits_and_wasted(tracker) == (3, 1)
}

test "a sweep whose next value is outside may skip, and that wastes nothing" {
  var tracker = tracker_after(run(0, 1, 5), skipping_from_7)
  expect tracker.push(8) == Outcome { candidate: 0, skipped: 3 }
  expect tracker.predictions() == [9] and tracker.stats().wasted == 0
}

test "a range may hold one value" {
  var tracker = tracker_after(run(7, 0, 5), Options { min_prediction: 7, max_prediction: 7 })
  expect tracker.predictions() == [7] and tracker.push(7).is_hit
}

test "a range may hold no value" {
  var tracker = tracker_after(run(0, 1, 5), Options { min_prediction: 1, max_prediction: 0 })
  expect tracker.predictions(each(1, 8)).is_empty()
  expect finish_as_text(edit tracker) == ["5 numbers from 0 by 1"]
  expect tracker.stats().wasted == 0
}

test "a bound may be at either end of Int's range" {
  (least, most) = (Int.min_value(), Int.max_value())
  ends = interleave([run(least + 6, -1, 5), run(most - 6, 1, 5)])
  expect tracker_after(ends, Options { min_prediction: most }).predictions(8) == [most]
  expect tracker_after(ends, Options { max_prediction: least }).predictions(8) == [least]
}

test "a number that was left out is no hit, but joins its sweep" {
  var tracker = tracker_after(run(95, 1, 5), file)
  expect tracker.push(100) == Outcome { candidate: 0 }
  expect tracker.stats().hit_rate() is none
}

test "a sweep that stops outside the range wastes nothing" {
  expect tracker_after(run(95, 1, 5) + noise(72), file).stats().wasted == 0
}

test "a chance candidate doesn't take a sweep's number that's outside the range" {
  var tracker = tracker_after(run(50, 10, 5) + [97, 98, 99], file)
  expect tracker.push(100).candidate == 0
}

test "a sweep may skip out of the range, and has no hits there" {
  var tracker = tracker_after(run(90, 1, 8), Options { ..file, max_skip: 4 })
  expect tracker.push(101) == Outcome { candidate: 0, skipped: 3 }
  expect tracker.push(102) == Outcome { candidate: 0 }
  expect finish_as_text(edit tracker) == ["10 numbers from 90 by 1, with 3 values skipped"]
  expect hits_and_wasted(tracker) == (3, 1)
}
