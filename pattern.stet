// The compact description of a sweep's numbers, and how to get them back from it.

import bytes { Bytes }
import json { Json }
import ./gaps {
  Gaps, longest_gap, skipped_before, skipped_before_split, skipped_in, skipped_slots, slots_of_gap,
  splits_at,
}

pub type Positive = Int where it >= 1

// One level of nesting. After every `size` values, counting skipped ones, the pattern starts over,
// `offset` further on.
pub data Rows { size: Positive, offset: Int }

// Describes `size` numbers, which begin at `start` and are `stride` apart within a row. `nesting`
// is empty for a plain run, and otherwise has the innermost rows first. The last row may be short.
// The values in `gaps` aren't among those numbers, and no gap comes after more numbers than it has.
pub data Pattern { start: Int, stride: Int, size: Size, nesting: List<Rows> = [], gaps: Gaps = [] }
  where gaps.is_empty() or gaps[gaps.size - 1].after <= size

// A type that's Shown needs this line even inside a caller's record, and a caller can't add it.
Pattern is Json, Bytes

// How far the value in a slot is from the start. This is what a pattern means.
pub spec fn distance(stride: Int, nesting: [Rows], slot: Int) -> Int {
  rows = nesting.last() else return slot * stride
  inner = nesting[..nesting.size - 1]
  (slot / rows.size) * rows.offset + distance(stride, inner, slot % rows.size)
}

pub spec fn Pattern.exact_value(self, slot: Int) -> Int {
  @start + distance(@stride, @nesting, slot)
}

pub spec fn Pattern.slot_of(self, index: Int) -> Int { index + skipped_before(@gaps, index) }

pub spec fn Pattern.exact_at(self, index: Int) -> Int { @exact_value(@slot_of(index)) }

pub spec fn Pattern.follows_gap(self, index: Int) -> Bool {
  @slot_of(index) > @slot_of(index - 1) + 1
}

pub spec fn Pattern.value_fits(self, slot: Int) -> Bool {
  Int.min_value() <= @exact_value(slot) <= Int.max_value()
}

pub spec fn Pattern.fits_before(self, end: Int) -> Bool {
  every slot in 0..end { @value_fits(slot) }
}

pub spec fn Pattern.fits_at(self, index: Int) -> Bool { @value_fits(@slot_of(index)) }

// Whether it can go on for this many more numbers, without reaching one that doesn't fit in an Int.
pub spec fn Pattern.goes_on_for(self, count: Int) -> Bool {
  every index in @size..@size + count { @fits_at(index) }
}

// The rows that it goes on repeating. A plain run has rows of one value.
internal fn Pattern.outer_rows(self) -> Rows {
  @nesting.last() else Rows { size: 1, offset: @stride }
}

// Returns the value in a slot, or none if it doesn't fit in an Int. The gaps can put the slot of a
// large index beyond Int's range.
internal fn Pattern.value(self, slot: u64) -> Int? {
  proved require slot <= Int.max_value() + longest_gap * Size.largest()
  claim result == Int.of(@exact_value(slot))

  // Two Ints can be further apart than an Int can say, so the sum is wider.
  var number = i128(@start), rest = slot
  for level, rows in reverse @nesting {
    invariant -(slot - rest) * (1 << 63) <= number - @start <= (slot - rest) * (1 << 63)
    invariant number + distance(@stride, @nesting[..level], rest) == @exact_value(slot)

    number += i128(rest / u64(rows.size)) * rows.offset
    rest %= u64(rows.size)
  }

  Int.of(number + i128(rest) * @stride)
}

// Returns the number at an index, which leaves out skipped values. Past the end, that's the number
// which would come if the pattern went on. It's none if the number doesn't fit in an Int.
pub fn Pattern.at(self, index: Int) -> Int? {
  require index >= 0
  claim never panics
  claim match result {
    some(number) => number == @exact_at(index)
    none => not @fits_at(index)
  }

  skipped = @gaps.sum(gap => if gap.after <= index { gap.skipped } else { 0 })
  @value(u64(index) + u64(skipped))
}

// Returns all the numbers, in order. It panics on a pattern that you've made yourself if one of
// them doesn't fit in an Int.
pub fn Pattern.expand(self) -> List<Int> {
  claim result.size == @size
  claim every index, number in result { number == @exact_at(index) }

  var numbers = List<Int>(), passed = 0, skipped = 0
  numbers.reserve(@size)
  for index in 0..@size {
    invariant splits_at(@gaps, passed, index - 1) and skipped == skipped_in(@gaps[..passed])

    if @gaps.get(passed) is some(gap) and gap.after == index {
      skipped += gap.skipped
      passed += 1
    }

    proof skipped_before_split(@gaps, passed, index)
    number = @value(u64(index + skipped)) else panic("the pattern's numbers don't fit in an Int")
    numbers.push(number)
  }

  numbers
}

// Returns the values in the gaps, in order. It panics on a pattern that you've made yourself if one
// of them doesn't fit in an Int.
pub fn Pattern.skipped_values(self) -> List<Int> {
  claim result.size == skipped_slots(@gaps).size
  claim every index, value in result { value == @exact_value(skipped_slots(@gaps)[index]) }

  var values = List<Int>()
  for done, gap in @gaps {
    invariant values.size == skipped_in(@gaps[..done])
    invariant every index, value in values { value == @exact_value(skipped_slots(@gaps)[index]) }

    proof slots_of_gap(@gaps, done)
    for passed in 0..gap.skipped {
      invariant values.size == skipped_in(@gaps[..done]) + passed

      slot = u64(gap.after + values.size)
      values.push(@value(slot) else panic("the pattern's skipped values don't fit in an Int"))
    }
  }

  values
}

Pattern is Shown {
  fn text(self) -> Text {
    var text = "{@size.with_noun("number", "numbers")} from {@start} by {@stride}"
    for level, rows in @nesting {
      noun = if level == 0 { "rows" } else { "blocks" }
      text.add(", in {noun} of {rows.size} that start {rows.offset} apart")
    }

    skipped = @gaps.sum(gap => Int(gap.skipped))
    if skipped > 0 {
      text.add(", with {skipped.with_noun("value", "values")} skipped")
    }

    text
  }
}
