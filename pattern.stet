// The compact description of a sweep's numbers, and how to get them back from it.

import bytes { Bytes }
import json { Json }
import ./gaps {
  Gaps, add_row_gaps, all_in_order, longest_gap, skipped_before, skipped_before_bounds,
  skipped_before_rises, skipped_before_split, skipped_in, skipped_slots, slots_of_gap, splits_at,
}

pub type Positive = Int where it >= 1

// One level of nesting. After every `size` values, counting skipped ones, the pattern starts over,
// `offset` further on.
pub data Rows { size: Positive, offset: Int }

// Describes `size` numbers, which begin at `start` and are `stride` apart within a row. `nesting`
// is empty for a plain run, and otherwise has the innermost rows first. The last row may be short.
// The values in `gaps` aren't among those numbers.
pub data Pattern { start: Int, stride: Int, size: Size, nesting: List<Rows> = [], gaps: Gaps = [] }

// A type that's Shown needs this line even inside a caller's record, and a caller can't add it.
Pattern is Json, Bytes

// How far the value in a slot is from the start. This is what a pattern means.
pub spec fn distance(stride: Int, nesting: [Rows], slot: Int) -> Int {
  rows = nesting.last() else return slot * stride
  inner = nesting[..nesting.size - 1]
  (slot / rows.size) * rows.offset + distance(stride, inner, slot % rows.size)
}

pub spec fn Pattern.exact_value(self, slot: Int) -> Int {
  @start + distance(@stride, @nesting, slot)
}

pub spec fn Pattern.slot_of(self, index: Int) -> Int { index + skipped_before(@gaps, index) }

pub spec fn Pattern.exact_at(self, index: Int) -> Int { @exact_value(@slot_of(index)) }

pub spec fn Pattern.follows_gap(self, index: Int) -> Bool {
  @slot_of(index) > @slot_of(index - 1) + 1
}

pub spec fn Pattern.value_fits(self, slot: Int) -> Bool {
  Int.min_value() <= @exact_value(slot) <= Int.max_value()
}

pub spec fn Pattern.fits_before(self, end: Int) -> Bool {
  every slot in 0..end { @value_fits(slot) }
}

pub spec fn Pattern.fits_at(self, index: Int) -> Bool { @value_fits(@slot_of(index)) }

// Whether it can go on for this many more numbers, without reaching one that doesn't fit in an Int.
pub spec fn Pattern.goes_on_for(self, count: Int) -> Bool {
  every index in @size..@size + count { @fits_at(index) }
}

// Whether a block has a row's gaps, once it has had `count` numbers in `shift` slots.
pub spec fn Pattern.has_gaps_of(self, row: Pattern, count: Int, shift: Int) -> Bool {
  every index in count - 1..count + row.size {
    @slot_of(index) == shift + row.slot_of(index - count)
  }
}

// A block repeats each of its rows, with its gaps. `which` counts the rows from 0.
pub proof fn row_is_in_block(block: Pattern, row: Pattern, rows: Rows, which: Int, count: Int) {
  spec shift = which * rows.size

  require which >= 0, rows.size == row.size + skipped_in(row.gaps)
  require block.nesting == row.nesting + [rows], block.stride == row.stride
  require row.start == block.start + which * rows.offset, block.has_gaps_of(row, count, shift)
  require row.fits_before(rows.size)

  claim every slot in shift..shift + rows.size { block.value_fits(slot) }
  claim every index in count..count + row.size {
    block.exact_at(index) == row.exact_at(index - count)
      and block.follows_gap(index) == row.follows_gap(index - count)
  }

  prove every slot in shift..shift + rows.size {
    block.exact_value(slot) == row.exact_value(slot - shift)
  }
}

// Whether it covers this many values, which all fit in an Int, and has no gap at either end.
pub spec fn Pattern.covers(self, length: Int) -> Bool {
  length == @size + skipped_in(@gaps)
    and @fits_before(length)
    and every gap in @gaps { 0 < gap.after < @size }
}

// Whether a block has a row's numbers, and its gaps between them, after `count` others.
pub spec fn Pattern.has_row(self, row: Pattern, count: Int) -> Bool {
  every index in count..count + row.size {
    @exact_at(index) == row.exact_at(index - count)
      and @follows_gap(index) == row.follows_gap(index - count)
  }
}

// Describes three rows as one block.
pub fn block_pattern(first: Pattern, second: Pattern, third: Pattern, rows: Rows) -> Pattern {
  proved require first.covers(rows.size) and second.covers(rows.size) and third.covers(rows.size)
  proved require first.stride == second.stride == third.stride
    and first.nesting == second.nesting == third.nesting
  proved require second.start - first.start == rows.offset == third.start - second.start
  proved require first.size + second.size + third.size <= Size.largest()
    and first.size > 0
    and second.size > 0
    and third.size > 0
  claim result.size == first.size + second.size + third.size and result.covers(3 * rows.size)
  claim result.nesting == first.nesting + [rows]
  claim result.has_row(first, 0)
    and result.has_row(second, first.size)
    and result.has_row(third, first.size + second.size)
  claim result.slot_of(first.size + second.size) == 2 * rows.size
  claim result.gaps.size == first.gaps.size + second.gaps.size + third.gaps.size
  claim every gap in result.gaps {
    any each in first.gaps + second.gaps + third.gaps { each.skipped == gap.skipped }
  }

  two_rows = first.size + second.size
  var gaps: Gaps = first.gaps
  add_row_gaps(edit gaps, second.gaps, first.size)
  add_row_gaps(edit gaps, third.gaps, two_rows)
  block = Pattern { ..first, size: two_rows + third.size, nesting: first.nesting + [rows], gaps }

  prove every index in -1..block.size {
    block.slot_of(index)
        == if index < first.size {
          first.slot_of(index)
        } else if index < two_rows {
          rows.size + second.slot_of(index - first.size)
        } else {
          2 * rows.size + third.slot_of(index - two_rows)
        }
      and (index != first.size - 1 or block.slot_of(index) == rows.size + second.slot_of(-1))
      and (index != two_rows - 1 or block.slot_of(index) == 2 * rows.size + third.slot_of(-1))
  } by {
    skipped_before_bounds(second.gaps, index - first.size)
    skipped_before_bounds(third.gaps, index - two_rows)
  }

  proof skipped_before_bounds(third.gaps, 0)
  proof row_is_in_block(block, first, rows, 0, 0)
  proof row_is_in_block(block, second, rows, 1, first.size)
  proof row_is_in_block(block, third, rows, 2, two_rows)
  block
}

// Returns the value in a slot, or none if it doesn't fit in an Int. The gaps can put the slot of a
// large index beyond Int's range.
internal fn Pattern.value(self, slot: u64) -> Int? {
  proved require slot <= Int.max_value() + longest_gap * Size.largest()
  claim result == Int.of(@exact_value(slot))

  // Two Ints can be further apart than an Int can say, so the sum is wider.
  var number = i128(@start), rest = slot
  for level, rows in reverse @nesting {
    invariant -(slot - rest) * (1 << 63) <= number - @start <= (slot - rest) * (1 << 63)
    invariant number + distance(@stride, @nesting[..level], rest) == @exact_value(slot)

    number += i128(rest / u64(rows.size)) * rows.offset
    rest %= u64(rows.size)
  }

  Int.of(number + i128(rest) * @stride)
}

// Returns the number at an index, which leaves out skipped values. Past the end, that's the number
// which would come if the pattern went on. It's none if the number doesn't fit in an Int.
pub fn Pattern.at(self, index: Int) -> Int? {
  require index >= 0
  claim never panics
  claim match result {
    some(number) => number == @exact_at(index)
    none => not @fits_at(index)
  }

  skipped = @gaps.sum(gap => if gap.after <= index { gap.skipped } else { 0 })
  @value(u64(index) + u64(skipped))
}

// Returns all the numbers, in order. It panics on a pattern that you've made yourself if one of
// them doesn't fit in an Int.
pub fn Pattern.expand(self) -> List<Int> {
  claim result.size == @size
  claim every index, number in result { number == @exact_at(index) }

  var numbers = List<Int>(), passed = 0, skipped = 0
  numbers.reserve(@size)
  for index in 0..@size {
    invariant splits_at(@gaps, passed, index - 1) and skipped == skipped_in(@gaps[..passed])
    invariant numbers.size == index and every at, done in numbers { done == @exact_at(at) }

    if @gaps.get(passed) is some(gap) and gap.after == index {
      skipped += gap.skipped
      passed += 1
    }

    proof skipped_before_split(@gaps, passed, index)
    number = @value(u64(index + skipped)) else panic("the pattern's numbers don't fit in an Int")
    numbers.push(number)
  }

  numbers
}

// Returns the values in the gaps, in order. It panics on a pattern that you've made yourself if one
// of them doesn't fit in an Int.
pub fn Pattern.skipped_values(self) -> List<Int> {
  claim result.size == skipped_slots(@gaps).size
  claim every index, value in result { value == @exact_value(skipped_slots(@gaps)[index]) }

  var values = List<Int>()
  for done, gap in @gaps {
    invariant values.size == skipped_in(@gaps[..done])
    invariant every index, value in values { value == @exact_value(skipped_slots(@gaps)[index]) }

    proof slots_of_gap(@gaps, done)
    for passed in 0..gap.skipped {
      invariant values.size == skipped_in(@gaps[..done]) + passed

      slot = u64(gap.after + values.size)
      values.push(@value(slot) else panic("the pattern's skipped values don't fit in an Int"))
    }
  }

  values
}

Pattern is Shown {
  fn text(self) -> Text {
    var text = "{@size.with_noun("number", "numbers")} from {@start} by {@stride}"
    for level, rows in @nesting {
      noun = if level == 0 { "rows" } else { "blocks" }
      text.add(", in {noun} of {rows.size} that start {rows.offset} apart")
    }

    skipped = @gaps.sum(gap => Int(gap.skipped))
    if skipped > 0 {
      text.add(", with {skipped.with_noun("value", "values")} skipped")
    }

    text
  }
}
