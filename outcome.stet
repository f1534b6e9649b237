// What a caller is told about each number, and what the ids in it mean.

import ./options { SkipCount }
import ./sweep { Sweep }

// What happened to a number. A stray's id is its position in the stream, and a candidate's id is
// the position of its first number.
pub data Outcome {
  // The candidate that took the number, or none if it's a stray for now.
  candidate: Size? = none,
  // The ids of what else has just become part of that candidate.
  absorbed: List<Size> = [],
  // Whether it was one of the tracker's predictions.
  is_hit: Bool = false,
  // A sweep that was finished to make room. The tracker doesn't keep it.
  finished: Sweep? = none,
  // How many values the candidate passed over to reach the number.
  skipped: SkipCount = 0,
}

// How a caller who keeps an id for each position goes from one list of them to the next.
pub spec fn Outcome.updates(self, before: [Size], after: [Size]) -> Bool {
  match @candidate {
    some(id) => id < before.size and gives_id(before, after, id, @absorbed)
    none => @absorbed.size == 0 and gives_id(before, after, before.size, @absorbed)
  }
}

// Whether a new number has got an id, along with all those whose ids were absorbed, and no others.
// Each of those ids was in use, unless it's the new number's own.
pub spec fn gives_id(before: [Size], after: [Size], id: Int, absorbed: [Size]) -> Bool {
  if after.size != before.size + 1 or after[before.size] != id { return false }
  if id != before.size and not is_in_use(id, before) { return false }

  absorbed.all(gone => gone > id and is_in_use(gone, before)) and every position, had in before {
    after[position] == if absorbed.has(had) { id } else { had }
  }
}

spec fn is_in_use(id: Int, ids: [Size]) -> Bool { 0 <= id < ids.size and ids[id] == id }

// Whether each id is the position of the first number that has it.
pub spec fn are_first_positions(ids: [Size]) -> Bool {
  every position, id in ids { id <= position and ids[id] == id }
}
