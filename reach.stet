// Why a sweep has nothing more to list, once a whole row of it is out of the range's reach.

import ./options { Options }
import ./pattern { Pattern }

// Whether the value that comes after `step` more is beyond a bound, with rows that don't move back.
pub spec fn is_away(pattern: Pattern, step: Int, options: Options) -> Bool {
  value = pattern.exact_at(pattern.size + step)
  offset = pattern.outer_rows().offset
  (offset <= 0 and options.min_prediction is some(lowest) and value < lowest)
    or (offset >= 0 and options.max_prediction is some(highest) and value > highest)
}

pub spec fn is_away_during(pattern: Pattern, from: Int, to: Int, options: Options) -> Bool {
  every step in from..to { is_away(pattern, step, options) }
}

pub spec fn is_away_for_good(pattern: Pattern, from: Int, options: Options) -> Bool {
  every step: Int {
    if step >= from { is_away(pattern, step, options) }
  }
}

pub proof fn a_row_away_is_for_good(pattern: Pattern, from: Int, to: Int, options: Options) {
  require from >= 0, every gap in pattern.gaps { gap.after <= pattern.size }
  require to - from >= pattern.outer_rows().size, is_away_during(pattern, from, to, options)
  claim is_away_for_good(pattern, from, options)

  prove every step: Int {
    if step >= from { is_away(pattern, step, options) }
  } by {
    stays_away(pattern, from, step, options)
  }
}

// Each value is the one a row back, moved by the offset.
proof fn stays_away(pattern: Pattern, from: Int, step: Int, options: Options) {
  spec rows = pattern.outer_rows()

  require from >= 0, every gap in pattern.gaps { gap.after <= pattern.size }
  require is_away_during(pattern, from, from + rows.size, options)

  claim if step >= from { is_away(pattern, step, options) }

  if step >= from + rows.size { stays_away(pattern, from, step - rows.size, options) }
}
