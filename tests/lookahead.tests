// A huge `ahead` answers at once, when no sweep has anything new to list.

import random
import strides { Options, Tracker }
import ./helpers { file, interleave, repeat, run, skipping, tracker_after }
import ./streams { any_options, any_stream }

const far = Size.largest()

test "looking any distance ahead is quick once no sweep goes on" {
  expect Tracker().predictions(far).is_empty()
  expect tracker_after([1, 2, 3]).predictions(far).is_empty()
  expect tracker_after(run(Int.max_value() - 5, 1, 5)).predictions(far) == [Int.max_value()]
}

test "a value that repeats is listed at once with no range" {
  expect tracker_after(run(7, 0, 5)).predictions(far) == [7]
}

test "a block that goes round and round lists each of its values once, however far ahead" {
  tracker = tracker_after(repeat(repeat(run(0, 1, 3), 100, 3), 0, 3) + [0, 1])
  expect tracker.predictions(far) == [2, 100, 101, 102, 200, 201, 202, 0, 1]
}

test "a repeated row that has skipped still lists each of its values once" {
  var tracker = tracker_after(repeat(run(0, 1, 8), 0, 3) + [0, 1], skipping)
  expect tracker.push(4).skipped == 2
  expect tracker.predictions(30) == [5, 6, 7, 0, 1, 2, 3, 4]
}

test "sweeps that only repeat cost nothing more while another is looked far into" {
  (count, ahead) = (500, 2_000_000)
  var rng = random.new(1)
  repeats = List.filled_by(count, _ => run(-1 - rng.below(1 << 60), 0, 5))
  options = Options { max_candidates: count + 1, recent_strays: 20, patience: Int.max_value() }
  tracker = tracker_after(repeats.chunks(10).map(interleave).flatten() + run(0, 1, 5), options)
  expect tracker.predictions(ahead).size == count + ahead
}

test "an empty range answers at once" {
  empty = Options { min_prediction: 0, max_prediction: -1 }
  expect tracker_after(run(1 << 40, -1, 7), empty).predictions(far).is_empty()
}

test "looking any distance ahead is quick once every sweep has left the range for good" {
  both_ways = interleave([run(90, 1, 8), run(10, -1, 8)])
  expect tracker_after(both_ways, file).predictions(far) == [98, 2, 99, 1, 0]
  expect tracker_after(run(-20, 1, 5), file).predictions(far) == run(0, 1, 100)
  expect tracker_after(run(each(-1, 100), 0, 5), file).predictions(far).is_empty()

  // These rows go round and round, and jump over the range each time.
  expect tracker_after(repeat(run(-100, 300, 3), 0, 3), file).predictions(far).is_empty()
}

test "all that's left of a file that's read over and over comes at once" {
  numbers = repeat(run(0, 1, 100), 0, 3) + run(0, 1, 40)
  expect tracker_after(numbers, file).predictions(far) == run(40, 1, 60) + run(0, 1, 40)
}

test "a value that repeats doesn't keep other sweeps looking ahead" {
  numbers = interleave([run(7, 0, 7), run(90, 1, 7)])
  expect tracker_after(numbers, file).predictions(far) == [7, 97, 98, 99]
}

test "a block is followed for as long as a later row may come back into the range" {
  columns = tracker_after(repeat(run(0, 100, 5), 1, 3), file)
  expect columns.predictions(far) == run(3, 1, 97)

  // Each row runs away from the range, but the rows move toward it.
  falling = tracker_after(repeat(run(1050, 1, 3), -100, 3), file)
  expect falling.predictions(far) == [50, 51, 52]
}

test "all that's left of a small file comes at once, whatever its sweeps do" (seed: u64) {
  var rng = random.new(seed)
  numbers = any_stream(edit rng).map(number => number.floor_mod(64))
  options = Options {
    ..any_options(edit rng),
    min_prediction: rng.below(40),
    max_prediction: rng.below(64),
  }

  var tracker = Tracker(options)
  for number in numbers {
    _ = tracker.push(number)

    // By then, each sweep has either left the file or been through all of its values.
    expect tracker.predictions(far) == tracker.predictions(128 * numbers.size)
  }
}
