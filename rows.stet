// Finds three candidates that are the rows of a block.

import ./candidate { Candidate }
import ./options { Options }
import ./sweep { Sweep }

// The indexes of three such candidates, and the block that they make.
pub data RowMatch { first: Size, second: Size, third: Size, block: Sweep }

pub spec fn RowMatch.is_among(self, candidates: [Candidate]) -> Bool {
  max(@first, max(@second, @third)) < candidates.size
    and @block.is_made_of(
      candidates[@first].sweep,
      candidates[@second].sweep,
      candidates[@third].sweep,
    )
}

// Looks for two earlier rows that make a block with the one at an index. It prefers the newest.
pub fn match_rows(candidates: [Candidate], third: Size, options: Options) -> RowMatch? {
  require third < candidates.size
  proved require every each in candidates { each.sweep.is_within(options) }
  claim if result is some(rows) { rows.third == third and rows.is_among(candidates) }
  claim if result is some(rows) { rows.block.is_within(options) }

  last_row = candidates[third].sweep
  for second, middle in reverse candidates {
    if not last_row.repeats(middle.sweep) { continue }
    for first, top in reverse candidates {
      if Sweep.of_rows(top.sweep, middle.sweep, last_row, options) is some(block) {
        return RowMatch { first, second, third, block }
      }
    }
  }

  none
}
