// Lists the values that sweeps predict. It looks ahead in each until that has nothing new to list:
// it ends, it only repeats itself, or a whole row of it is out of the range's reach.

import ./candidate { Candidate }
import ./options { Options }
import ./pattern { Pattern }

// Returns the next `ahead` values of each candidate that predicts, without those outside the range.
pub fn look_ahead(candidates: [Candidate], ahead: Size, now: Size, options: Options) -> List<Int> {
  claim every number: Int {
    result.has(number)
      == (predicts_within(candidates, number, ahead, now, options) and options.is_in_range(number))
  }

  claim is_nearest_first(result, candidates, now, options) and result.all_distinct(number => number)

  if options.has_empty_range() { return [] }

  // Only the sweeps that may still have something new keep their lookouts.
  var lookouts = lookouts_for(candidates, now, options), numbers = Set<Int>()
  for step in 0..ahead {
    invariant every lookout in lookouts {
      lookout.is_right(candidates, step, now, options) and not lookout.is_done
    }

    invariant every at, each in candidates {
      is_spent(each, step, now, options) or any lookout in lookouts { lookout.index == at }
    }

    invariant every number: Int {
      numbers.has(number)
        == (predicts_within(candidates, number, step, now, options) and options.is_in_range(number))
    }

    invariant is_nearest_first(numbers.keys(), candidates, now, options)

    if lookouts.is_empty() { break }

    spec before = lookouts
    for turn in 0..lookouts.size {
      invariant lookouts.size == before.size
      invariant every at, lookout in lookouts {
        lookout.index == before[at].index
          and lookout.is_right(candidates, step + Int(at < turn), now, options)
          and (at < turn or not lookout.is_done)
      }

      invariant every number: Int {
        numbers.has(number)
          == (options.is_in_range(number)
            and (predicts_within(candidates, number, step, now, options) or any at in 0..turn {
              candidates[before[at].index].predicts_at(number, step, now, options)
            }))
      }

      invariant is_nearest_first(numbers.keys(), candidates, now, options)

      number = lookouts[turn].look(candidates, step, now, options) else continue
      proof newest_is_furthest(numbers.keys(), number, step, candidates, now, options)
      numbers.add(number)
    }

    lookouts.retain(lookout => not lookout.is_done)
  }

  numbers.keys()
}

// Whether a number is one of the next `ahead` of a sweep that predicts.
pub spec fn predicts_within(
  candidates: [Candidate],
  number: Int,
  ahead: Int,
  now: Size,
  options: Options,
) -> Bool {
  any each in candidates {
    any step in 0..ahead { each.predicts_at(number, step, now, options) }
  }
}

// Whether no number is listed after one that's further off.
pub spec fn is_nearest_first(
  numbers: [Int],
  candidates: [Candidate],
  now: Size,
  options: Options,
) -> Bool {
  every later in 0..numbers.size {
    every earlier in 0..later {
      every ahead: Size {
        if predicts_within(candidates, numbers[later], ahead, now, options) {
          predicts_within(candidates, numbers[earlier], ahead, now, options)
        }
      }
    }
  }
}

// How far the look into the candidate at an index has got.
data Lookout {
  index: Size,
  // From this step on, every value has been outside the range, and its row isn't moving toward it.
  outside_from: Size = 0,
  is_done: Bool = false,
}

// Returns a lookout for each candidate that predicts.
fn lookouts_for(candidates: [Candidate], now: Size, options: Options) -> List<Lookout> {
  claim every lookout in result {
    lookout.is_right(candidates, 0, now, options) and not lookout.is_done
  }

  claim every at, each in candidates {
    not each.is_predicting(now, options) or any lookout in result { lookout.index == at }
  }

  var lookouts = List<Lookout>()
  lookouts.reserve(candidates.size)
  for index, each in candidates {
    if each.is_predicting(now, options) { lookouts.push(Lookout { index }) }
  }

  lookouts
}

// Whether all that a candidate predicts in the range is among its first `count` values.
spec fn is_spent(each: Candidate, count: Int, now: Size, options: Options) -> Bool {
  every number: Int {
    every step: Int {
      if step >= 0
          and each.predicts_at(number, step, now, options)
          and options.is_in_range(number) {
        any earlier in 0..count { each.predicts_at(number, earlier, now, options) }
      }
    }
  }
}

// Whether it's true of its candidate, once `count` values have been looked at.
spec fn Lookout.is_right(
  self,
  candidates: [Candidate],
  count: Int,
  now: Size,
  options: Options,
) -> Bool {
  each = candidates.get(@index) else return false
  if @is_done { return is_spent(each, count, now, options) }
  each.is_predicting(now, options)
    and each.sweep.pattern.goes_on_for(count)
    and @outside_from <= count
    and is_away_during(each.sweep.pattern, @outside_from, count, options)
}

// Returns the value that comes after `step` others, if it's in the range.
inline fn Lookout.look(
  edit self,
  candidates: [Candidate],
  step: Size,
  now: Size,
  options: Options,
) -> Int? {
  proved require step < Size.largest()
    and not @is_done
    and @is_right(candidates, step, now, options)
  claim @index == old @index and @is_right(candidates, step + 1, now, options)
  claim every number: Int {
    (result == number)
      == (candidates[@index].predicts_at(number, step, now, options)
        and options.is_in_range(number))
  }

  each = candidates[@index]

  // Not even a skip takes a sweep past a value that doesn't fit in an Int, so it ends there.
  value = if step == 0 { each.expected } else { each.sweep.ahead(step) }
  number = value else {
    @is_done = true
    return none
  }

  rows = each.sweep.pattern.outer_rows()
  if not options.is_out_of_reach(number, rows.offset) { @outside_from = step + 1 }
  if step + 1 - @outside_from >= rows.size {
    proof a_row_away_is_for_good(each.sweep.pattern, @outside_from, step + 1, options)
    @is_done = true
  } else if rows.offset == 0 and step + 1 >= rows.size {
    proof a_row_is_all_there_is(each, step + 1, now, options)
    @is_done = true
  }

  if options.is_in_range(number) { number } else { none }
}

// A number that no earlier step listed is at least as far off as any that's listed by this one.
proof fn newest_is_furthest(
  numbers: [Int],
  number: Int,
  step: Size,
  candidates: [Candidate],
  now: Size,
  options: Options,
) {
  require is_nearest_first(numbers, candidates, now, options)
  require every listed in numbers { predicts_within(candidates, listed, step + 1, now, options) }
  claim predicts_within(candidates, number, step, now, options)
    or is_nearest_first(numbers + [number], candidates, now, options)
}

proof fn a_row_is_all_there_is(each: Candidate, count: Int, now: Size, options: Options) {
  spec pattern = each.sweep.pattern
  spec rows = pattern.outer_rows()

  require rows.offset == 0, count >= rows.size

  claim is_spent(each, count, now, options)

  prove every step: Int {
    if step >= 0 {
      pattern.exact_at(pattern.size + step) == pattern.exact_at(pattern.size + step % rows.size)
    }
  } by {
    values_come_round(pattern, step)
  }
}

// With no offset, each value is the one a row back.
proof fn values_come_round(pattern: Pattern, step: Int) {
  spec rows = pattern.outer_rows()

  require rows.offset == 0

  claim if step >= 0 {
    pattern.exact_at(pattern.size + step) == pattern.exact_at(pattern.size + step % rows.size)
  }

  if step >= rows.size { values_come_round(pattern, step - rows.size) }
}

// Whether the value that comes after `step` more is beyond a bound, with rows that don't move back.
spec fn is_away(pattern: Pattern, step: Int, options: Options) -> Bool {
  value = pattern.exact_at(pattern.size + step)
  offset = pattern.outer_rows().offset
  (offset <= 0 and options.min_prediction is some(lowest) and value < lowest)
    or (offset >= 0 and options.max_prediction is some(highest) and value > highest)
}

spec fn is_away_during(pattern: Pattern, from: Int, to: Int, options: Options) -> Bool {
  every step in from..to { is_away(pattern, step, options) }
}

spec fn is_away_for_good(pattern: Pattern, from: Int, options: Options) -> Bool {
  every step: Int {
    if step >= from { is_away(pattern, step, options) }
  }
}

proof fn a_row_away_is_for_good(pattern: Pattern, from: Int, to: Int, options: Options) {
  require from >= 0
  require to - from >= pattern.outer_rows().size, is_away_during(pattern, from, to, options)
  claim is_away_for_good(pattern, from, options)

  prove every step: Int {
    if step >= from { is_away(pattern, step, options) }
  } by {
    stays_away(pattern, from, step, options)
  }
}

// Each value is the one a row back, moved by the offset.
proof fn stays_away(pattern: Pattern, from: Int, step: Int, options: Options) {
  spec rows = pattern.outer_rows()

  require from >= 0
  require is_away_during(pattern, from, from + rows.size, options)

  claim if step >= from { is_away(pattern, step, options) }

  if step >= from + rows.size { stays_away(pattern, from, step - rows.size, options) }
}
