// Worked cases of when a sweep misses, is finished and is confirmed, and of the hit rate, with the
// default patience and confirmations.

import strides { Options, Pattern, Tracker }
import ./helpers { noise, push_all, repeat, run, tracker_after }

test "a sweep stops on its third miss, stays open, and predicts again once it's confirmed" {
  var tracker = tracker_after(run(0, 1, 5) + noise(71))
  expect tracker.predictions() == [5]

  _ = tracker.push(noise(72)[71])
  expect tracker.predictions().is_empty() and tracker.stats().wasted == 1
  expect tracker.open_sweeps().map(sweep => sweep.expand()) == [run(0, 1, 5)]

  late = tracker.push(5)
  expect late.candidate == 0 and not late.is_hit
  expect tracker.predictions().is_empty()

  _ = tracker.push(6)
  expect tracker.predictions() == [7]
}

test "a sweep that has stopped isn't handed over until its place is needed" {
  var tracker = Tracker(Options { max_candidates: 1 })
  expect push_all(edit tracker, run(0, 1, 5) + noise(72) + [500, 510]).is_empty()
  expect tracker.push(520).finished?.pattern == Pattern { start: 0, stride: 1, size: 5 }
}

test "a new block is confirmed by its third row, since that row last stopped" {
  expect tracker_after(repeat(run(0, 1, 4), 100, 3)).predictions() == [300]

  var tracker = tracker_after(run(0, 1, 6) + run(100, 1, 6) + run(200, 1, 5) + noise(72) + [205])
  expect tracker.predictions().is_empty()
  _ = tracker.push(300)
  expect tracker.predictions() == [301]
}

test "the hit rate leaves out a prediction that may still come, until the stream ends" {
  var tracker = tracker_after(run(0, 1, 10))
  open = tracker.stats()
  expect open.hits == 5 and open.wasted == 0 and open.hit_rate() == 1.0

  _ = tracker.finish()
  ended = tracker.stats()
  expect ended.hits == 5 and ended.wasted == 1 and ended.hit_rate() == 5.0 / 6.0
}
