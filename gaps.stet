// The values of a pattern that a sweep passed over.
//
// An index counts only a sweep's numbers. A slot counts its skipped values too.

// The most that `max_skip` may be.
pub const longest_gap = 100

pub type GapSize = Int where 1 <= it <= longest_gap

// Values in a row that were skipped, after a certain count of the sweep's numbers.
pub data Gap { after: Size, skipped: GapSize }

pub type Gaps = List<Gap> where every index in 1..it.size { it[index - 1].after < it[index].after }

// How many values were skipped before the number at an index.
pub spec fn skipped_before(gaps: [Gap], index: Int) -> Int {
  gaps.sum(gap => if gap.after <= index { gap.skipped } else { 0 })
}

// Requiring this of just the last gap saves testing the order of the whole list.
pub fn add_gap(edit gaps: Gaps, gap: Gap) {
  require gaps.is_empty() or gaps[gaps.size - 1].after < gap.after

  gaps.push(gap)
}

// Adds a row's gaps to those of a block that has `count` numbers before that row.
pub fn add_row_gaps(edit gaps: Gaps, row: Gaps, count: Size) {
  proved require every gap in gaps { gap.after < count }
  proved require every gap in row { gap.after + count <= Size.largest() }

  for gap in row { add_gap(edit gaps, Gap { ..gap, after: gap.after + count }) }
}
