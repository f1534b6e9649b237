// The values of a pattern that a sweep passed over.
//
// An index counts only a sweep's numbers. A slot counts its skipped values too.

// The most that `max_skip` may be.
pub const longest_gap = 100

pub type GapSize = Int where 1 <= it <= longest_gap

// How many of a sweep's numbers came before a skip, and how many values it passed over.
pub data Gap { after: Size, skipped: GapSize }

// They're in order, so a pattern expands in one pass.
pub type Gaps = List<Gap> where every index in 1..it.size { it[index - 1].after < it[index].after }

// How many values were skipped before the number at an index.
pub spec fn skipped_before(gaps: [Gap], index: Int) -> Int {
  gaps.sum(gap => if gap.after <= index { gap.skipped } else { 0 })
}

pub spec fn skipped_in(gaps: [Gap]) -> Int { gaps.sum(gap => gap.skipped) }

// Whether there are no more gaps, and none is longer, than some limits.
pub spec fn are_within(gaps: [Gap], max_skip: Int, max_gaps: Int) -> Bool {
  gaps.size <= max_gaps and every gap in gaps { gap.skipped <= max_skip }
}

pub proof fn skipped_before_bounds(gaps: [Gap], index: Int) {
  claim 0 <= skipped_before(gaps, index) <= skipped_in(gaps) <= longest_gap * gaps.size
  claim if (every gap in gaps { gap.after <= index }) {
    skipped_before(gaps, index) == skipped_in(gaps)
  }

  claim if (every gap in gaps { gap.after > index }) { skipped_before(gaps, index) == 0 }
}

// Whether the first `count` gaps are just those before the number at an index.
pub spec fn splits_at(gaps: [Gap], count: Int, index: Int) -> Bool {
  0 <= count <= gaps.size and every at, gap in gaps { (gap.after <= index) == (at < count) }
}

pub proof fn skipped_before_split(gaps: [Gap], count: Int, index: Int) {
  require splits_at(gaps, count, index)
  claim skipped_before(gaps, index) == skipped_in(gaps[..count])
}

// Requiring this of just the last gap saves testing the order of the whole list.
pub fn add_gap(edit gaps: Gaps, gap: Gap) {
  require gaps.is_empty() or gaps[gaps.size - 1].after < gap.after
  claim gaps == old gaps + [gap]

  gaps.push(gap)
}

// Adds a row's gaps to those of a block that has `count` numbers before that row.
pub fn add_row_gaps(edit gaps: Gaps, row: Gaps, count: Size) {
  proved require every gap in gaps { gap.after < count }
  proved require every gap in row { gap.after + count <= Size.largest() }
  claim gaps.size == old gaps.size + row.size
    and skipped_in(gaps) == skipped_in(old gaps) + skipped_in(row)
  claim every at, each in gaps {
    if at < old gaps.size {
      each == (old gaps)[at]
    } else {
      each.skipped == row[at - old gaps.size].skipped
        and each.after == row[at - old gaps.size].after + count
    }
  }

  claim every index: Int {
    skipped_before(gaps, index)
      == skipped_before(old gaps, index) + skipped_before(row, index - count)
  }

  for gap in row { add_gap(edit gaps, Gap { ..gap, after: gap.after + count }) }
}

// The slots that the gaps cover, in order.
pub spec fn skipped_slots(gaps: [Gap]) -> [Int] {
  claim result.size == skipped_in(gaps)

  last = gaps.last() else return []
  earlier = skipped_slots(gaps[..gaps.size - 1])
  earlier + range_list(last.after + earlier.size, last.after + earlier.size + last.skipped)
}

pub proof fn slots_of_gap(gaps: [Gap], which: Int) {
  require 0 <= which < gaps.size

  spec before = skipped_in(gaps[..which])
  claim 0 <= before and before + gaps[which].skipped <= skipped_in(gaps)
  claim every index in before..before + gaps[which].skipped {
    skipped_slots(gaps)[index] == gaps[which].after + index
  }

  if which < gaps.size - 1 { slots_of_gap(gaps[..gaps.size - 1], which) }
}

// Whether a slot holds one of the first `size` numbers.
pub spec fn is_taken(slot: Int, gaps: [Gap], size: Int) -> Bool {
  any index in 0..size { index + skipped_before(gaps, index) == slot }
}

// The gaps cover just the slots that the numbers leave, in order.
pub proof fn gaps_fill_the_rest(gaps: [Gap], size: Int) {
  require size >= 0, every gap in gaps { gap.after <= size }
  require every later in 0..gaps.size {
    every earlier in 0..later { gaps[earlier].after < gaps[later].after }
  }

  spec slots = skipped_slots(gaps)
  claim every slot in slots { 0 <= slot < size + skipped_in(gaps) }
  claim slots.strictly_sorted((a, b) => a < b)
  claim every slot in 0..size + skipped_in(gaps) { slots.has(slot) != is_taken(slot, gaps, size) }

  if gaps.last() is some(last) {
    earlier = gaps[..gaps.size - 1]
    before = skipped_in(earlier)
    gaps_fill_the_rest(earlier, last.after)

    prove every slot in last.after + before..last.after + before + last.skipped {
      slots.has(slot) and not is_taken(slot, gaps, size)
    } by {
      prove slots[slot - last.after] == slot
    }

    prove every slot in last.after + before + last.skipped..size + skipped_in(gaps) {
      is_taken(slot, gaps, size)
    } by {
      prove skipped_before(gaps, slot - skipped_in(gaps)) == skipped_in(gaps)
    }
  }
}
