// Works out which sweep each number of a whole stream ended up in.
//
// A position's parent is the id of what it became part of. That's an earlier position, or else its
// own.

import ./sweep { Sweep, in_starting_order, matching_is_as_told, positions_with }

// Whether following the parents back from each position ends at its id.
pub spec fn lead_to(parents: [Size], ids: [Size]) -> Bool {
  parents.size == ids.size and every position, parent in parents {
    parent <= position
      and ids[parent] == ids[position]
      and (parent == position) == (ids[position] == position)
  }
}

// Returns the index of each position's sweep, or none for a stray.
pub fn assign(sweeps: [Sweep], parents: [Size], ids: ProofOnly<List<Size>>) -> List<Size?> {
  proved require lead_to(parents, ids) and in_starting_order(sweeps)
  proved require every each in sweeps {
    each.first_position < ids.size and ids[each.first_position] == each.first_position
  }

  claim result.size == parents.size
  claim every position, assigned in result { is_index_of(assigned, ids[position], sweeps) }

  var assignments = List<Size?>.filled(parents.size, none)
  for index, each in sweeps { assignments[each.first_position] = index }

  for position, parent in parents {
    invariant every at, assigned in assignments {
      is_index_of(assigned, if at < position { ids[at] } else { at }, sweeps)
    }

    assignments[position] = assignments[parent]
  }

  assignments
}

spec fn is_index_of(assigned: Size?, id: Int, sweeps: [Sweep]) -> Bool {
  match assigned {
    some(index) => index < sweeps.size and sweeps[index].first_position == id
    none => every each in sweeps { each.first_position != id }
  }
}

// The positions that are assigned to a sweep, in order.
pub spec fn positions_in(index: Int, assignments: [Size?]) -> [Int] {
  range_list(0, assignments.size).filter(position => {
    0 <= position < assignments.size
      and assignments[position] is some(assigned)
      and assigned == index
  })
}

// Whether each number is in one of the sweeps or in none, and each sweep describes just its own.
pub spec fn are_exact(assignments: [Size?], sweeps: [Sweep], stream: [Int]) -> Bool {
  assignments.size == stream.size
    and (every assigned in assignments {
      if assigned is some(index) { index < sweeps.size }
    })
    and every index, each in sweeps { each.describes(stream, positions_in(index, assignments)) }
}

pub proof fn assigning_by_id_is_exact(
  assignments: [Size?],
  sweeps: [Sweep],
  stream: [Int],
  ids: [Size],
) {
  require assignments.size == ids.size and ids.size == stream.size and in_starting_order(sweeps)
  require every each in sweeps { each.matches_ids(stream, ids) }
  require every position, assigned in assignments { is_index_of(assigned, ids[position], sweeps) }
  claim are_exact(assignments, sweeps, stream)

  prove every index, each in sweeps {
    each.describes(stream, positions_in(index, assignments))
  } by {
    matching_is_as_told(each, stream, ids)
    prove every position, assigned in assignments {
      (assigned is some(it) and it == index) == (ids[position] == each.first_position)
    }
  }
}
