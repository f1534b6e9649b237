// Passes three million numbers through a tracker: a run, a block of blocks, and noise. Then asks
// for all that's left of two blocks with rows of a million, and passes in three long arrays.

import random
import strides { Options, Pattern, Rows, Tracker }

const each_size = 1_000_000

// Every row ends far outside the range, and the last one that starts inside is the fifth.
fn lists_the_rest() -> Bool {
  var tracker = Tracker(Options { min_prediction: 0, max_prediction: 4 })
  for row in 0..3 {
    for column in 0..each_size { _ = tracker.push(row + column * 100) }
  }

  tracker.predictions(Size.largest()) == [3, 4]
}

fn lists_a_repeated_row_once() -> Bool {
  var tracker = Tracker()
  for position in 0..3 * each_size { _ = tracker.push(position % each_size) }
  tracker.predictions(Size.largest()) == List.filled_by(each_size, page => page)
}

fn finds_arrays() -> Bool {
  var tracker = Tracker()
  for index in 0..each_size {
    for array in 1..=3 { _ = tracker.push(array * ((1 << 30) + 4 * index)) }
  }

  tracker.finish().size == 3 and tracker.stats().strays <= 100
}

fn main() -> u8 {
  if not (lists_the_rest() and lists_a_repeated_row_once() and finds_arrays()) { return 1 }

  var tracker = Tracker(), rng = random.new(7)
  for step in 0..each_size {
    volume = step / 5000 * 1_000_003 + step % 5000 / 100 * 4096 + step % 100 * 8
    for number in [-1 - step * 512, volume, (1 << 50) + rng.below(1 << 50)] {
      _ = tracker.push(number)
    }
  }

  nesting = [Rows { size: 100, offset: 4096 }, Rows { size: 5000, offset: 1_000_003 }]
  expected = [
    Pattern { start: -1, stride: -512, size: each_size },
    Pattern { start: 0, stride: 8, size: each_size, nesting },
  ]

  found = tracker.finish().map(sweep => sweep.pattern)
  stats = tracker.stats()
  Console.print("{found}\n{stats}")
  if found == expected and stats.strays == each_size and stats.hits * 100 > stats.in_sweeps * 99 {
    0
  } else {
    1
  }
}
