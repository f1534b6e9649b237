// Chooses the candidate that takes a number: one that expects it, or else one that may skip to it.

import ./candidate { Candidate }
import ./gaps { GapSize }
import ./options { Options }

// The index of a candidate that may skip to a number, and how many values that passes over.
pub data Skip { index: Size, skipped: GapSize }

// Returns the index of the candidate with the highest priority, of those that expect a number.
pub fn find_expecting(candidates: [Candidate], number: Int, now: Size, options: Options) -> Size? {
  claim if result is some(index) {
    index < candidates.size and candidates[index].expected == number
  }

  claim if candidates.any(each => each.expected == number) { result is not none }

  // A number that was predicted goes to a sweep that predicted it.
  claim if (any each in candidates {
    each.is_predicting(now, options) and each.expected == number
  }) {
    result is some(index) and candidates[index].is_predicting(now, options)
  }

  var best: Size? = none
  for index, each in candidates {
    if each.expected != number { continue }
    if best is some(rival)
        and candidates[rival].priority(now, options) > each.priority(now, options) {
      continue
    }

    best = index
  }

  best
}

// Looks for the shortest skip to a number, and then the sweep that had a number most recently.
pub fn find_skip(candidates: [Candidate], number: Int, now: Size, options: Options) -> Skip? {
  claim if result is some(skip) {
    skip.index < candidates.size
      and candidates[skip.index].may_skip(skip.skipped, number, now, options)
  }

  claim every skipped: Int {
    if (any each in candidates { each.may_skip(skipped, number, now, options) }) {
      result is some(skip) and skip.skipped <= skipped
    }
  }

  if options.max_skip == 0 { return none }

  var best: Skip? = none
  for index, each in candidates {
    skipped = each.shortest_skip(number, now, options) else continue
    if best is some(rival)
        and (rival.skipped, candidates[rival.index].wait(now)) < (skipped, each.wait(now)) {
      continue
    }

    best = Skip { index, skipped }
  }

  best
}
