// Worked cases of when rows become a block, and of what a new block predicts.

import strides { Options, Outcome, Pattern, Rows }
import ./helpers {
  finish_as_text, hits_and_wasted, interleave, noise, patterns_in, push_all, repeat, run,
  tracker_after,
}

test "equal runs at a steady offset are one block" {
  width = each(3, 4, 5, 40)
  offset = each(1000, -1000, 0)
  numbers = repeat(run(64, 8, width), offset, 7)
  expect patterns_in(numbers)
    == [Pattern { start: 64, stride: 8, size: 7 * width, nesting: [Rows { size: width, offset }] }]
}

test "a block is found among other sweeps and noise, and may end within a row" {
  block = repeat(run(0, 1, 6), 100, 5)[..27]
  patterns = patterns_in(interleave([copy block, noise(30), run(-5000, -3, 30)]))
  expect patterns.map(pattern => pattern.expand()) == [copy block, run(-5000, -3, 30)]
}

test "a block predicts the jump to its next row" {
  tracker = tracker_after(repeat(run(0, 1, 4), 100, 3))
  expect tracker.predictions() == [300] and tracker.predictions(5) == [300, 301, 302, 303, 400]
}

test "equal blocks at a steady offset nest again" {
  numbers = repeat(repeat(run(0, 1, 4), 100, 5), 7000, 4)
  nesting = [Rows { size: 4, offset: 100 }, Rows { size: 20, offset: 7000 }]
  expect patterns_in(numbers) == [Pattern { start: 0, stride: 1, size: 80, nesting }]
}

test "one number can complete a row, a block and a block of blocks" {
  numbers = repeat(repeat(run(0, 1, 3), 100, 3), 7000, 3)
  var tracker = tracker_after(numbers[..26])
  expect tracker.push(numbers[26]) == Outcome { candidate: 0, absorbed: [25, 21, 24, 9, 18] }
  expect tracker.finish().map(sweep => sweep.expand()) == [numbers]
}

// Three of everything. A plain run is 1 deep, and no two levels line up by chance.
fn nested(depth: Size) -> List<Int> {
  var numbers = run(0, 1, 3)
  for level in 1..depth { numbers = repeat(numbers, 10.pow(level), 3) }
  numbers
}

test "each level of nesting takes two more places" {
  depth = each(2..=7)
  numbers = nested(depth)
  enough = patterns_in(numbers, Options { max_candidates: 2 * depth - 1 })
  expect enough.map(pattern => (pattern.size, pattern.nesting.size)) == [(numbers.size, depth - 1)]

  too_few = patterns_in(numbers, Options { max_candidates: 2 * depth - 2 })
  expect too_few.all(pattern => pattern.nesting.size < depth - 1)
}

test "runs stay apart if they're too few, unequal or unevenly spaced" {
  two = run(0, 1, 6) + run(100, 1, 6)
  expect patterns_in(two).size == 2
  expect patterns_in(two + each(run(201, 1, 6), run(200, 1, 5), run(200, 2, 6))).size == 3
}

test "runs that overlap in time aren't rows" {
  numbers = run(0, 1, 5) + [100, 5] + run(101, 1, 5) + run(200, 1, 6)
  expect patterns_in(numbers).map(pattern => pattern.start) == [0, 100, 200]
}

test "a block needs its confirmations too" {
  options = Options { confirmations: 5 }
  numbers = repeat(run(0, 1, 3), 100, 4)
  expect tracker_after(numbers[..10], options).predictions().is_empty()
  expect tracker_after(numbers[..11], options).predictions() == [302]
}

test "a block whose third row had stopped has to be confirmed again" {
  pause = noise(each(72, 100))
  var tracker = tracker_after(run(0, 1, 6) + run(100, 1, 6) + run(200, 1, 5) + pause + [205])
  expect tracker.open_sweeps().map(sweep => sweep.pattern.size) == [18]
  expect tracker.predictions().is_empty()
  expect not tracker.push(300).is_hit
  expect tracker.predictions() == [301]
}

test "a new block is confirmed by what came after a pause, wherever in its third row that was" {
  numbers = repeat(repeat(run(0, 1, 3), 100, 3), 7000, 3)
  since = each(1..=12)
  confirmations = each(1..=10)
  options = Options { confirmations, patience: 2, max_misses: 2 }
  var tracker = tracker_after(numbers[..27 - since] + noise(4), options)
  _ = push_all(edit tracker, numbers[27 - since..])
  expect tracker.open_sweeps().map(sweep => sweep.expand()) == [numbers]
  expect tracker.predictions().has(21_000) == (min(since, 9) >= confirmations)
}

test "a block may span the Ints" {
  most = Int.max_value()
  numbers = run(-most - 1, 1, 3) + run(-2, 1, 3) + run(most - 3, 1, 3)
  tracker = tracker_after(numbers)
  expect tracker.open_sweeps().map(sweep => sweep.expand()) == [numbers]
  expect tracker.predictions(3).is_empty()
}

test "overlapping rows come out as runs, if the first row takes the second's numbers" {
  expect patterns_in(repeat(run(0, 1, 8), 4, 10)).map(pattern => pattern.expand())
    == [run(0, 1, 44), run(4, 1, 36)]
}

test "evenly spaced runs that take strict turns are one block" {
  numbers = interleave([run(0, 1, 9), run(1000, 1, 9), run(2000, 1, 9)])
  expect patterns_in(numbers)
    == [Pattern { start: 0, stride: 1000, size: 27, nesting: [Rows { size: 3, offset: 1 }] }]
}

test "a block's rows may lie so close that numbers of different rows line up" {
  width = each(3..=6)
  row_gap = each(1..=3)
  block_gap = each(4..=6)
  rows = repeat(run(0, 1, width), width + row_gap, each(3, 4))
  numbers = repeat(rows, rows.size / width * (width + row_gap) + block_gap, 5)
  expect patterns_in(numbers).map(pattern => pattern.expand()) == [numbers]
}

test "rows of two come out as two runs" {
  var tracker = tracker_after(repeat([0, 1], 100, 10))
  expect finish_as_text(edit tracker) == ["10 numbers from 0 by 100", "10 numbers from 1 by 100"]
  expect tracker.stats().strays == 0 and hits_and_wasted(tracker) == (10, 2)
}

test "a block that's begun within a row leaves that row as a sweep of its own" {
  var tracker = tracker_after(repeat(run(0, 1, 8), 100, 5)[3..])
  expect finish_as_text(edit tracker)
    == ["5 numbers from 3 by 1", "32 numbers from 100 by 1, in rows of 8 that start 100 apart"]
  expect tracker.stats().strays == 0 and hits_and_wasted(tracker) == (17, 4)
}
