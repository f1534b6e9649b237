// Joins the patterns of three rows, with their gaps, into that of a block.

import ./gaps { Gaps, add_row_gaps, skipped_before_bounds, skipped_in }
import ./pattern { Pattern, Rows }

// Whether a pattern covers this many values, which all fit in an Int, and has no gap at either end.
spec fn covers(pattern: Pattern, length: Int) -> Bool {
  length == pattern.size + skipped_in(pattern.gaps)
    and pattern.fits_before(length)
    and every gap in pattern.gaps { 0 < gap.after < pattern.size }
}

// Whether a block has a row's numbers, and its gaps between them, after `count` others.
spec fn has_row(block: Pattern, row: Pattern, count: Int) -> Bool {
  every index in count..count + row.size {
    block.exact_at(index) == row.exact_at(index - count)
      and block.follows_gap(index) == row.follows_gap(index - count)
  }
}

// Describes three rows as one block.
pub fn block_pattern(first: Pattern, second: Pattern, third: Pattern, rows: Rows) -> Pattern {
  proved require covers(first, rows.size) and covers(second, rows.size) and covers(third, rows.size)
  proved require first.stride == second.stride == third.stride
    and first.nesting == second.nesting == third.nesting
  proved require second.start - first.start == rows.offset == third.start - second.start
  proved require first.size + second.size + third.size <= Size.largest()
    and first.size > 0
    and second.size > 0
    and third.size > 0
  claim result.size == first.size + second.size + third.size and covers(result, 3 * rows.size)
  claim result.nesting == first.nesting + [rows]
  claim has_row(result, first, 0)
    and has_row(result, second, first.size)
    and has_row(result, third, first.size + second.size)
  claim result.slot_of(first.size + second.size) == 2 * rows.size
  claim result.gaps.size == first.gaps.size + second.gaps.size + third.gaps.size
  claim every gap in result.gaps {
    any each in first.gaps + second.gaps + third.gaps { each.skipped == gap.skipped }
  }

  two_rows = first.size + second.size
  var gaps: Gaps = first.gaps
  add_row_gaps(edit gaps, second.gaps, first.size)
  add_row_gaps(edit gaps, third.gaps, two_rows)
  block = Pattern { ..first, size: two_rows + third.size, nesting: first.nesting + [rows], gaps }

  prove every index in -1..block.size {
    block.slot_of(index)
        == if index < first.size {
          first.slot_of(index)
        } else if index < two_rows {
          rows.size + second.slot_of(index - first.size)
        } else {
          2 * rows.size + third.slot_of(index - two_rows)
        }
      and (index != first.size - 1 or block.slot_of(index) == rows.size + second.slot_of(-1))
      and (index != two_rows - 1 or block.slot_of(index) == 2 * rows.size + third.slot_of(-1))
  } by {
    skipped_before_bounds(second.gaps, index - first.size)
    skipped_before_bounds(third.gaps, index - two_rows)
  }

  proof skipped_before_bounds(third.gaps, 0)
  proof row_is_in_block(block, first, rows, 0, 0)
  proof row_is_in_block(block, second, rows, 1, first.size)
  proof row_is_in_block(block, third, rows, 2, two_rows)
  block
}

// Whether a block has a row's gaps, once it has had `count` numbers in `shift` slots.
spec fn has_gaps_of(block: Pattern, row: Pattern, count: Int, shift: Int) -> Bool {
  every index in count - 1..count + row.size {
    block.slot_of(index) == shift + row.slot_of(index - count)
  }
}

// A block repeats each of its rows, with its gaps. `which` counts the rows from 0.
proof fn row_is_in_block(block: Pattern, row: Pattern, rows: Rows, which: Int, count: Int) {
  spec shift = which * rows.size

  require which >= 0, rows.size == row.size + skipped_in(row.gaps)
  require block.nesting == row.nesting + [rows], block.stride == row.stride
  require row.start == block.start + which * rows.offset, has_gaps_of(block, row, count, shift)
  require row.fits_before(rows.size)

  claim every slot in shift..shift + rows.size { block.value_fits(slot) }
  claim has_row(block, row, count)

  prove every slot in shift..shift + rows.size {
    block.exact_value(slot) == row.exact_value(slot - shift)
  }
}
