// Chooses the candidate that gives up its place, when a new one needs it and all are taken.

import ./candidate { Candidate }
import ./options { Options }

// Of the candidates that may be replaced, returns the index of the one that has waited longest.
//
// Short ones go first while they hold most of the places, or those that noise starts would push out
// a block's first rows. They don't always go first, and never ahead of an older sweep that's
// abandoned, since old sweeps would then leave no room for narrow rows.
pub fn find_replaceable(candidates: [Candidate], now: Size, options: Options) -> Size? {
  claim (result is not none) == any each in candidates { each.is_idle(now, options) }
  claim if result is some(index) {
    index < candidates.size and candidates[index].is_idle(now, options)
  }

  is_crowded = 2 * candidates.count(each => not each.is_sweep(options)) > candidates.size
  index = try candidates.find_max_by(each => {
    goes_first = is_crowded and (not each.is_sweep(options) or each.is_abandoned(now, options))
    (each.may_be_replaced(now, options), goes_first, each.wait(now))
  })

  if candidates[index].may_be_replaced(now, options) { index } else { none }
}
