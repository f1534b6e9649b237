// The values of a pattern that a sweep passed over.
//
// An index counts only a sweep's numbers. A slot counts its skipped values too.

// The most that `max_skip` may be.
pub const longest_gap = 100

pub type GapSize = Int where 1 <= it <= longest_gap

// Values in a row that were skipped, after a certain count of the sweep's numbers.
pub data Gap { after: Size, skipped: GapSize }

pub type Gaps = List<Gap> where every index in 1..it.size { it[index - 1].after < it[index].after }

// How many values were skipped before the number at an index.
pub spec fn skipped_before(gaps: [Gap], index: Int) -> Int {
  gaps.sum(gap => if gap.after <= index { gap.skipped } else { 0 })
}

// Returns a row's gaps as they are in a block that has some numbers before that row.
pub fn moved_on(gaps: [Gap], count: Size) -> List<Gap> {
  proved require every gap in gaps { gap.after + count <= Size.largest() }

  gaps.map(gap => Gap { ..gap, after: gap.after + count })
}
