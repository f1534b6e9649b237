// Asks for all that's left of blocks whose rows have a million numbers.

import strides { Options, Tracker }

const row_size = 1_000_000

fn expect_listed(name: Str, tracker: Tracker, expected: [Int]) {
  listed = tracker.predictions(Size.largest())
  if listed != expected {
    panic("{name}: the wrong values were listed, {listed.size} from {listed.first_items(5)} on")
  }
}

fn main() {
  // Every row ends far outside the range, and the last one that starts inside is the fifth.
  var leaving = Tracker(Options { min_prediction: 0, max_prediction: 4 })
  for row in 0..3 {
    for column in 0..row_size { _ = leaving.push(row + column * 100) }
  }

  expect_listed("rows that leave the range", leaving, [3, 4])

  var repeating = Tracker()
  for position in 0..3 * row_size { _ = repeating.push(position % row_size) }
  expect_listed("a row that repeats", repeating, List.filled_by(row_size, page => page))
}
