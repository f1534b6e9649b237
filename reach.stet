// Looks ahead in a sweep until it has nothing new to list: it ends, it only repeats itself, or a
// whole row of it is out of the range's reach.

import ./candidate { Candidate }
import ./options { Options }
import ./pattern { Pattern }

// How far the look into the candidate at an index has got.
pub data Lookout {
  index: Size,
  // From this step on, every value has been outside the range, and its row isn't moving toward it.
  outside_from: Size = 0,
  is_done: Bool = false,
}

// Whether all that a candidate predicts in the range is among its first `count` values.
pub spec fn is_spent(each: Candidate, count: Int, now: Size, options: Options) -> Bool {
  every number: Int {
    every step: Int {
      if step >= 0
          and each.predicts_at(number, step, now, options)
          and options.is_in_range(number) {
        any earlier in 0..count { each.predicts_at(number, earlier, now, options) }
      }
    }
  }
}

// Whether it's true of a candidate that predicts, once `count` values have been looked at.
pub spec fn Lookout.is_right(
  self,
  each: Candidate,
  count: Int,
  now: Size,
  options: Options,
) -> Bool {
  if @is_done { return is_spent(each, count, now, options) }
  each.is_predicting(now, options)
    and each.sweep.pattern.goes_on_for(count)
    and @outside_from <= count
    and is_away_during(each.sweep.pattern, @outside_from, count, options)
}

// Returns the value that comes after `step` others, if it's in the range.
pub inline fn Lookout.look(
  edit self,
  each: Candidate,
  step: Size,
  now: Size,
  options: Options,
) -> Int? {
  proved require step < Size.largest() and not @is_done and @is_right(each, step, now, options)
  claim @index == old @index and @is_right(each, step + 1, now, options)
  claim every number: Int {
    (result == number)
      == (each.predicts_at(number, step, now, options) and options.is_in_range(number))
  }

  // Not even a skip takes a sweep past a value that doesn't fit in an Int, so it ends there.
  value = if step == 0 { each.expected } else { each.sweep.ahead(step) }
  number = value else {
    @is_done = true
    return none
  }

  rows = each.sweep.pattern.outer_rows()
  if not options.is_out_of_reach(number, rows.offset) { @outside_from = step + 1 }
  if step + 1 - @outside_from >= rows.size {
    proof a_row_away_is_for_good(each.sweep.pattern, @outside_from, step + 1, options)
    @is_done = true
  } else if rows.offset == 0 and step + 1 >= rows.size {
    proof a_row_is_all_there_is(each, step + 1, now, options)
    @is_done = true
  }

  if options.is_in_range(number) { number } else { none }
}

proof fn a_row_is_all_there_is(each: Candidate, count: Int, now: Size, options: Options) {
  spec pattern = each.sweep.pattern
  spec rows = pattern.outer_rows()

  require rows.offset == 0, count >= rows.size

  claim is_spent(each, count, now, options)

  prove every step: Int {
    if step >= 0 {
      pattern.exact_at(pattern.size + step) == pattern.exact_at(pattern.size + step % rows.size)
    }
  } by {
    repeats(pattern, step)
  }
}

// With no offset, each value is the one a row back.
proof fn repeats(pattern: Pattern, step: Int) {
  spec rows = pattern.outer_rows()

  require rows.offset == 0, every gap in pattern.gaps { gap.after <= pattern.size }

  claim if step >= 0 {
    pattern.exact_at(pattern.size + step) == pattern.exact_at(pattern.size + step % rows.size)
  }

  if step >= rows.size { repeats(pattern, step - rows.size) }
}

// Whether the value that comes after `step` more is beyond a bound, with rows that don't move back.
spec fn is_away(pattern: Pattern, step: Int, options: Options) -> Bool {
  value = pattern.exact_at(pattern.size + step)
  offset = pattern.outer_rows().offset
  (offset <= 0 and options.min_prediction is some(lowest) and value < lowest)
    or (offset >= 0 and options.max_prediction is some(highest) and value > highest)
}

spec fn is_away_during(pattern: Pattern, from: Int, to: Int, options: Options) -> Bool {
  every step in from..to { is_away(pattern, step, options) }
}

spec fn is_away_for_good(pattern: Pattern, from: Int, options: Options) -> Bool {
  every step: Int {
    if step >= from { is_away(pattern, step, options) }
  }
}

proof fn a_row_away_is_for_good(pattern: Pattern, from: Int, to: Int, options: Options) {
  require from >= 0, every gap in pattern.gaps { gap.after <= pattern.size }
  require to - from >= pattern.outer_rows().size, is_away_during(pattern, from, to, options)
  claim is_away_for_good(pattern, from, options)

  prove every step: Int {
    if step >= from { is_away(pattern, step, options) }
  } by {
    stays_away(pattern, from, step, options)
  }
}

// Each value is the one a row back, moved by the offset.
proof fn stays_away(pattern: Pattern, from: Int, step: Int, options: Options) {
  spec rows = pattern.outer_rows()

  require from >= 0, every gap in pattern.gaps { gap.after <= pattern.size }
  require is_away_during(pattern, from, from + rows.size, options)

  claim if step >= from { is_away(pattern, step, options) }

  if step >= from + rows.size { stays_away(pattern, from, step - rows.size, options) }
}
