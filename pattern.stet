// The compact description of a sweep's numbers, and how to get them back from it.

import bytes { Bytes }
import json { Json }

pub type Positive = Int where it >= 1

// One level of nesting. After every `size` numbers the pattern starts over, `offset` further on.
pub data Rows { size: Positive, offset: Int }

// Describes `size` numbers, which begin at `start` and are `stride` apart within a row. `nesting`
// is empty for a plain run, and otherwise has the innermost rows first. The last row may be short.
pub data Pattern { start: Int, stride: Int, size: Size, nesting: List<Rows> = [] }

// A type that's Shown needs this line even inside a caller's record, and a caller can't add it.
Pattern is Json, Bytes

// How far the number at an index is from the start. This is what a pattern means.
pub spec fn distance(stride: Int, nesting: [Rows], index: Int) -> Int {
  rows = nesting.last() else return index * stride
  inner = nesting[..nesting.size - 1]
  (index / rows.size) * rows.offset + distance(stride, inner, index % rows.size)
}

pub spec fn Pattern.exact_at(self, index: Int) -> Int {
  @start + distance(@stride, @nesting, index)
}

pub spec fn Pattern.fits_at(self, index: Int) -> Bool {
  Int.min_value() <= @exact_at(index) <= Int.max_value()
}

// Whether it can go on for this many more numbers, without reaching one that doesn't fit in an Int.
pub spec fn Pattern.goes_on_for(self, count: Int) -> Bool {
  every index in @size..@size + count { @fits_at(index) }
}

// Returns the number at an index. Past the end, that's the number which would come if the pattern
// went on. It's none if the number doesn't fit in an Int.
pub fn Pattern.at(self, index: Int) -> Int? {
  require index >= 0
  claim never panics
  claim match result {
    some(number) => number == @exact_at(index)
    none => not @fits_at(index)
  }

  // Two Ints can be further apart than an Int can say, so the sum is wider.
  var number = i128(@start), rest = index
  for level, rows in reverse @nesting {
    invariant 0 <= rest <= index
    invariant -(index - rest) * (1 << 63) <= number - @start <= (index - rest) * (1 << 63)
    invariant number + distance(@stride, @nesting[..level], rest) == @exact_at(index)

    number += i128(rest / rows.size) * rows.offset
    rest %= rows.size
  }

  Int.of(number + i128(rest) * @stride)
}

// Returns all the numbers, in order. It panics on a pattern that you've made yourself if one of
// them doesn't fit in an Int.
pub fn Pattern.expand(self) -> List<Int> {
  claim result.size == @size
  claim every index, number in result { number == @exact_at(index) }

  List.filled_by(@size, index => @at(index) else panic("the pattern's numbers don't fit in an Int"))
}

Pattern is Shown {
  fn text(self) -> Text {
    var text = "{@size.with_noun("number", "numbers")} from {@start} by {@stride}"
    for level, rows in @nesting {
      noun = if level == 0 { "rows" } else { "blocks" }
      text.add(", in {noun} of {rows.size} that start {rows.offset} apart")
    }

    text
  }
}
