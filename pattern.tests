import ./gaps { Gap, GapSize }

const tiles = Pattern {
  start: 0,
  stride: 1,
  size: 7,
  nesting: [Rows { size: 2, offset: 10 }, Rows { size: 4, offset: -100 }],
}

test "a run may rise, fall, stand still or be empty" {
  expect Pattern { start: 8, stride: 4, size: 3 }.expand() == [8, 12, 16]
  expect Pattern { start: 1, stride: -2, size: 3 }.expand() == [1, -1, -3]
  expect Pattern { start: 7, stride: 0, size: 2 }.expand() == [7, 7]
  expect Pattern { start: 7, stride: 1, size: 0 }.expand().is_empty()
}

test "rows nest, and the last one may be short" {
  expect tiles.expand() == [0, 1, 10, 11, -100, -99, -90]
}

test "a pattern goes on past its end" { expect tiles.at(7) == -89 and tiles.at(8) == -200 }

test "a pattern may span the Ints, and doesn't wrap around" {
  wide = Pattern { start: Int.min_value(), stride: Int.max_value(), size: 3 }
  expect wide.expand() == [Int.min_value(), -1, Int.max_value() - 1]
  expect wide.at(3) is none
}

test "two levels of rows expand as three nested loops do" (
  start: i32,
  stride: i32,
  row_offset: i32,
  block_offset: i32,
) {
  var numbers = List<Int>()
  for block in 0..2 {
    for row in 0..3 {
      for column in 0..4 {
        numbers.push(start + block * block_offset + row * row_offset + column * stride)
      }
    }
  }

  nesting = [Rows { size: 4, offset: row_offset }, Rows { size: 12, offset: block_offset }]
  expect Pattern { start, stride, size: 24, nesting }.expand() == numbers
}

test "a pattern reads as a phrase" {
  expect "{Pattern { start: 8, stride: 4, size: 3 }}" == "3 numbers from 8 by 4"
  expect "{tiles}"
    == "7 numbers from 0 by 1, in rows of 2 that start 10 apart, "
      + "in blocks of 4 that start -100 apart"
}

const holed = Pattern {
  start: 0,
  stride: 1,
  size: 6,
  nesting: [Rows { size: 4, offset: 100 }],
  gaps: [Gap { after: 1, skipped: 1 }, Gap { after: 2, skipped: 2 }],
}

test "skipped values count toward a row's size, and aren't among the numbers" {
  expect holed.expand() == [0, 2, 101, 102, 103, 200]
  expect holed.skipped_values() == [1, 3, 100]
  expect holed.at(2) == 101 and holed.at(6) == 201
  expect tiles.skipped_values().is_empty()
}

test "the numbers and the skipped values share out the whole pattern" (skips: List<GapSize?>) {
  whole = Pattern { ..tiles, size: 101 * skips.size }.expand()
  var gaps = List<Gap>(), numbers = List<Int>(), left_out = List<Int>()
  for after, skip in skips {
    if skip is some(skipped) {
      gaps.push(Gap { after, skipped })
      left_out.extend(whole[after + left_out.size..][..skipped])
    }

    numbers.push(whole[after + left_out.size])
  }

  pattern = Pattern { ..tiles, size: skips.size, gaps }
  expect pattern.expand() == numbers and pattern.skipped_values() == left_out
  for index, number in numbers { expect pattern.at(index) == number }
}

test "a gap may put the largest index's slot beyond Int's range" {
  gaps: Gaps = [Gap { after: 1, skipped: 100 }]
  expect Pattern { start: -100, stride: 1, size: 3, gaps }.at(Int.max_value()) == Int.max_value()
  expect Pattern { start: -99, stride: 1, size: 3, gaps }.at(Int.max_value()) is none
}

test "a pattern's phrase ends with how many values were skipped" {
  expect "{holed}"
    == "6 numbers from 0 by 1, in rows of 4 that start 100 apart, with 3 values skipped"
  expect "{Pattern { start: 8, stride: 4, size: 3, gaps: [Gap { after: 2, skipped: 1 }] }}"
    == "3 numbers from 8 by 4, with 1 value skipped"
}
