// A pattern, tied to the part of the stream that it describes.

import ./line { Entry, in_stream_order, steady_step }
import ./pattern { Pattern, Rows }

// Two numbers always make a progression, so it takes three to start one.
pub const starting_size = 3

// The numbers that were assigned to one progression. Positions count from 0, and `first_position`
// also serves as the sweep's id.
pub type Sweep {
  pub readonly pattern: Pattern,
  pub readonly first_position: Size,
  pub readonly last_position: Size,
  // The numbers themselves, which only proofs keep.
  internal readonly members: ProofOnly<List<Entry>>,
}
  // The pattern gives exactly the members, in the order that they came.
  claim @members.size == @pattern.size and @pattern.size >= starting_size
  claim every index, member in @members { member.number == @pattern.exact_at(index) }
  claim in_stream_order(@members)
  claim @members[0].position == @first_position
  claim @members[@members.size - 1].position == @last_position
  // A block has three rows or more, each of which could have been a sweep.
  claim if @pattern.nesting.last() is some(rows) {
    rows.size >= starting_size and @pattern.size >= 3 * rows.size
  }

internal fn Sweep.start(first: Entry, second: Entry, third: Entry) -> Sweep {
  proved require first.position < second.position < third.position
  claim result.members == [first, second, third]

  stride = steady_step(first.number, second.number, third.number)
    else panic("a sweep starts with evenly spaced numbers")

  Sweep {
    pattern: Pattern { start: first.number, stride, size: starting_size },
    first_position: first.position,
    last_position: third.position,
    members: proof_only([first, second, third]),
  }
}

// Adds the number that the pattern goes on to.
internal fn Sweep.add(edit self, entry: Entry) {
  proved require entry.position > @last_position
    and entry.number == @pattern.exact_at(@pattern.size)
  claim @members == old @members + [entry]

  @members = proof_only(@members + [entry])
  @pattern.size += 1
  @last_position = entry.position
}

// How many numbers it took to set the pattern: a run's first three, or a block's first two rows.
internal fn Sweep.defining_size(self) -> Int {
  claim starting_size <= result <= @pattern.size

  if @pattern.nesting.last() is some(rows) { 2 * rows.size } else { starting_size }
}

// Whether this could be the row after another: it has the same shape, and began after that ended.
internal fn Sweep.repeats(self, earlier: Sweep) -> Bool {
  @pattern.size == earlier.pattern.size
    and earlier.last_position < @first_position
    and @pattern.stride == earlier.pattern.stride
    and @pattern.nesting == earlier.pattern.nesting
}

// Whether this has just the members of three rows that came one after another.
internal spec fn Sweep.is_made_of(self, first: Sweep, second: Sweep, third: Sweep) -> Bool {
  @members == first.members + second.members + third.members
    and first.last_position < second.first_position
    and second.last_position < third.first_position
}

// Joins three rows into a block, if each repeats the last at a steady offset. The rows may be
// blocks themselves.
internal fn Sweep.of_rows(first: Sweep, second: Sweep, third: Sweep) -> Sweep? {
  claim if result is some(block) { block.is_made_of(first, second, third) }

  if not (second.repeats(first) and third.repeats(second)) { return none }
  offset = try steady_step(first.pattern.start, second.pattern.start, third.pattern.start)

  row = first.pattern
  nesting = row.nesting + [Rows { size: row.size, offset }]
  Sweep {
    pattern: Pattern { start: row.start, stride: row.stride, size: 3 * row.size, nesting },
    first_position: first.first_position,
    last_position: third.last_position,
    members: proof_only(first.members + second.members + third.members),
  }
}

// Returns the numbers that were assigned to this sweep, in the order that they came.
pub fn Sweep.expand(self) -> List<Int> {
  claim result == @members.map(member => member.number)

  @pattern.expand()
}

Sweep is Equal {
  fn equals(self, other: Sweep) -> Bool {
    (@first_position, @last_position) == (other.first_position, other.last_position)
      and @pattern == other.pattern
  }
}

Sweep is Shown {
  fn text(self) -> Text { "{@pattern}" }
}
