// Worked cases of blocks whose rows have gaps.

import strides { Options, Outcome, Rows, untangle }
import ./helpers { noise, patterns_in, push_all, repeat, run, skipping, tracker_after, without }

const three_rows = repeat(run(0, 1, 8), 100, 3)

test "rows that cover equally many values are a block, which may skip across a row's end" {
  var tracker = tracker_after(without(three_rows, [5, 206]), skipping)
  expect tracker.open_sweeps().map(sweep => "{sweep}")
    == ["22 numbers from 0 by 1, in rows of 8 that start 100 apart, with 2 values skipped"]
  expect tracker.predictions() == [300]

  _ = push_all(edit tracker, run(300, 1, 6))
  expect tracker.push(401) == Outcome { candidate: 0, skipped: 3 }
  expect tracker.predictions() == [402]

  [sweep] = tracker.open_sweeps() else panic("there's one sweep")
  expect sweep.pattern.size == 29 and sweep.skipped_values() == [5, 206, 306, 307, 400]
  expect sweep.pattern.gaps.map(gap => gap.after) == [5, 21, 28]
}

test "the skip that ends a third row says both what it passed over and what it joined" {
  var tracker = tracker_after(three_rows[..22], skipping)
  expect tracker.push(207) == Outcome { candidate: 0, absorbed: [8, 16], skipped: 1 }
}

test "rows with equally many numbers aren't a block if they cover different counts of values" {
  expect patterns_in(three_rows[..23] + [208], skipping).size == 3
}

test "rows join only if they have at most max_gaps gaps in all" {
  numbers = without(three_rows, [5, 206])
  expect patterns_in(numbers, Options { ..skipping, max_gaps: 1 }).map(row => row.size) == [7, 8, 7]

  var tracker = tracker_after(numbers, Options { ..skipping, max_gaps: 2 })
  expect tracker.open_sweeps().size == 1 and tracker.push(301) == Outcome {}
}

test "a block keeps its third row's misses, and no others" {
  missed = without(three_rows, [206])
  expect tracker_after(missed + noise(47), skipping).predictions() == [300]
  expect tracker_after(missed + noise(48), skipping).predictions().is_empty()
  expect tracker_after(without(three_rows, [6, 106]) + noise(71), skipping).predictions() == [300]
}

test "a block whose third row was stopped by its last skip has to be confirmed again" {
  var tracker = tracker_after(without(repeat(run(0, 1, 11), 100, 3), [205, 207, 209]), skipping)
  expect tracker.open_sweeps().map(sweep => sweep.pattern.size) == [30]
  for number in [300, 301] {
    expect tracker.predictions().is_empty()
    expect tracker.push(number) == Outcome { candidate: 0 }
  }

  expect tracker.predictions() == [302]
}

test "blocks with gaps nest again" {
  holes: List<Int> = [5, 207, 300, 7106, 14_005, 14_306]
  numbers = without(repeat(repeat(run(0, 1, 9), 100, 4), 7000, 3), holes)
  [sweep] = untangle(numbers, skipping).sweeps else panic("there's one sweep")
  expect sweep.pattern.nesting == [Rows { size: 9, offset: 100 }, Rows { size: 36, offset: 7000 }]
  expect sweep.expand() == numbers and sweep.skipped_values() == holes
}

test "rows so close that the first can skip to the second are one run with gaps" {
  expect patterns_in(repeat(run(0, 1, 8), 12, 3), skipping).map(pattern => "{pattern}")
    == ["24 numbers from 0 by 1, with 8 values skipped"]
  expect patterns_in(repeat(run(0, 1, 8), 13, 3), skipping).map(pattern => "{pattern}")
    == ["24 numbers from 0 by 1, in rows of 8 that start 13 apart"]
}

test "close rows that are too short to predict are still a block" {
  expect patterns_in(repeat(run(0, 1, 4), 6, 3), skipping).map(pattern => "{pattern}")
    == ["12 numbers from 0 by 1, in rows of 4 that start 6 apart"]
}
