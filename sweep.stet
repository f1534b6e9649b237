// A pattern, tied to the part of the stream that it describes.

import ./gaps { Gap, Gaps, add_gap, add_row_gaps }
import ./line { Entry, in_stream_order, steady_step }
import ./options { SkipCount }
import ./pattern { Pattern, Rows }

// Two numbers always make a progression, so it takes three to start one.
pub const starting_size = 3

// When one of a sweep's numbers came, and whether the sweep skipped to it.
pub data Arrival { position: Size, is_skip: Bool }

// The numbers that were assigned to one progression. Positions count from 0, and `first_position`
// also serves as the sweep's id.
pub type Sweep {
  pub readonly pattern: Pattern,
  pub readonly first_position: Size,
  pub readonly last_position: Size,
  // How many values it covers, counting skipped ones.
  internal readonly length: Int,
  // How many of its numbers came as expected, after those that set its pattern. Those are a run's
  // first three, or a block's first two rows.
  internal readonly confirmed: Size,
  // Only proofs keep these: the numbers themselves, how each came, and how many set the pattern.
  internal readonly members: ProofOnly<List<Entry>>,
  internal readonly arrivals: ProofOnly<List<Arrival>>,
  defining_size: ProofOnly<Size>,
}
  // The pattern gives exactly the members, in the order that they came.
  claim @members.size == @pattern.size and @pattern.size >= starting_size
  claim every index, member in @members { member.number == @pattern.exact_at(index) }
  claim in_stream_order(@members)
  claim @members[0].position == @first_position
  claim @members[@members.size - 1].position == @last_position
  // So its size can't overflow while there are positions left.
  claim @pattern.size <= @last_position - @first_position + 1 and @last_position < Size.largest()
  // Each level of nesting takes three times the numbers, so a description stays small.
  claim @pattern.size >= 3.power(@pattern.nesting.size + 1) and @pattern.nesting.size <= 34
  // A block has three rows or more, each of which could have been a sweep.
  claim if @pattern.nesting.last() is some(rows) {
    rows.size >= starting_size and @length >= 3 * rows.size
  }

internal fn Sweep.start(first: Entry, second: Entry, third: Entry) -> Sweep {
  proved require first.position < second.position < third.position < Size.largest()
  proved require second.number - first.number == third.number - second.number
  claim result.members == [first, second, third]

  stride = steady_step(first.number, second.number, third.number) else never

  Sweep {
    pattern: Pattern { start: first.number, stride, size: starting_size },
    first_position: first.position,
    last_position: third.position,
    length: starting_size,
    confirmed: 0,
    members: proof_only([first, second, third]),
    arrivals: proof_only(
      [first, second, third].map(each => Arrival { position: each.position, is_skip: false })
    ),
    defining_size: proof_only(starting_size),
  }
}

// Returns the value that would come after `step` others, if the pattern went on. Unlike
// `pattern.at`, it takes no longer for a sweep with many gaps.
internal fn Sweep.ahead(self, step: Size) -> Int? {
  claim result == Int.of(@pattern.exact_at(@pattern.size + step))

  @pattern.value(u64(@length + step))
}

// Adds the number that the pattern goes on to, after passing over some values or none.
internal inline fn Sweep.add(edit self, entry: Entry, skipped: SkipCount) {
  proved require @last_position < entry.position < Size.largest()
    and entry.number == @pattern.exact_at(@pattern.size + skipped)
  claim @members == old @members + [entry]
  claim @arrivals == old @arrivals + [Arrival { position: entry.position, is_skip: skipped > 0 }]

  @members = proof_only(@members + [entry])
  @arrivals = proof_only(@arrivals + [Arrival { position: entry.position, is_skip: skipped > 0 }])
  if skipped > 0 {
    add_gap(edit @pattern.gaps, Gap { after: @pattern.size, skipped })
  } else {
    @confirmed += 1
  }

  @pattern.size += 1
  @length += skipped + 1
  @last_position = entry.position
}

internal fn Sweep.gap_count(self) -> Size { @pattern.gaps.size }

// How many of its numbers it didn't skip to.
internal fn Sweep.unskipped_size(self) -> Size { @pattern.size - @gap_count() }

// Whether it has just those numbers of a stream whose positions have its id.
internal spec fn Sweep.matches_ids(self, stream: [Int], ids: [Size]) -> Bool {
  stream.size == ids.size
    and (every member in @members {
      member.position < ids.size
        and ids[member.position] == @first_position
        and stream[member.position] == member.number
    })
    and every position, id in ids {
      if id == @first_position {
        any member in @members { member.position == position }
      }
    }
}

// Whether it describes the numbers at these positions of a stream, and no others.
internal spec fn Sweep.describes(self, stream: [Int], positions: [Int]) -> Bool {
  positions.size == @pattern.size
    and positions.first() == @first_position
    and positions.last() == @last_position
    and every index, position in positions {
      0 <= position < stream.size and stream[position] == @pattern.exact_at(index)
    }
}

// The positions that have an id, in order.
pub spec fn positions_with(id: Int, ids: [Size]) -> [Int] {
  claim every position in result { 0 <= position < ids.size and ids[position] == id }
  claim every position, each in ids {
    if each == id { result.has(position) }
  } by {
    prove range_list(0, ids.size)[position] == position
  }

  range_list(0, ids.size).filter(position => ids.get(position) == id)
}

// Whether it describes the numbers that a caller was told have its id.
internal spec fn Sweep.is_as_told(self, stream: [Int], ids: [Size]) -> Bool {
  @describes(stream, positions_with(@first_position, ids))
}

pub proof fn matching_is_as_told(sweep: Sweep, stream: [Int], ids: [Size]) {
  require sweep.matches_ids(stream, ids)
  claim sweep.is_as_told(stream, ids)

  spec positions = sweep.members.map(member => Int(member.position))
  spec told = positions_with(sweep.first_position, ids)
  same_members_sorted(positions, told, (a, b) => a < b)
}

// Whether they're in the order that they began, with no id twice.
pub spec fn in_starting_order(sweeps: [Sweep]) -> Bool {
  every later in 0..sweeps.size {
    every earlier in 0..later {
      sweeps[earlier].first_position < sweeps[later].first_position
    }
  }
}

// Whether this could be the row after another: it has the same shape, wherever their gaps are, and
// began after that ended.
internal fn Sweep.repeats(self, earlier: Sweep) -> Bool {
  @length == earlier.length
    and earlier.last_position < @first_position
    and @pattern.stride == earlier.pattern.stride
    and @pattern.nesting == earlier.pattern.nesting
}

// Whether this has just the members of three rows that came one after another.
internal spec fn Sweep.is_made_of(self, first: Sweep, second: Sweep, third: Sweep) -> Bool {
  @members == first.members + second.members + third.members
    and @arrivals == first.arrivals + second.arrivals + third.arrivals
    and first.last_position < second.first_position
    and second.last_position < third.first_position
}

// Joins three rows into a block, if each repeats the last at a steady offset, and they don't have
// too many gaps in all. The rows may be blocks themselves.
internal fn Sweep.of_rows(first: Sweep, second: Sweep, third: Sweep, max_gaps: Int) -> Sweep? {
  claim if result is some(block) { block.is_made_of(first, second, third) }

  if not (second.repeats(first) and third.repeats(second)) { return none }
  offset = try steady_step(first.pattern.start, second.pattern.start, third.pattern.start)
  if first.gap_count() + second.gap_count() + third.gap_count() > max_gaps { return none }

  row = first.pattern
  nesting = row.nesting + [Rows { size: first.length, offset }]
  two_rows = row.size + second.pattern.size
  var gaps: Gaps = row.gaps
  add_row_gaps(edit gaps, second.pattern.gaps, row.size)
  add_row_gaps(edit gaps, third.pattern.gaps, two_rows)
  Sweep {
    pattern: Pattern { ..row, size: two_rows + third.pattern.size, nesting, gaps },
    first_position: first.first_position,
    last_position: third.last_position,
    length: 3 * first.length,
    confirmed: third.unskipped_size(),
    members: proof_only(first.members + second.members + third.members),
    arrivals: proof_only(first.arrivals + second.arrivals + third.arrivals),
    defining_size: proof_only(two_rows),
  }
}

// Returns the numbers that were assigned to this sweep, in the order that they came.
pub fn Sweep.expand(self) -> List<Int> {
  claim never panics
  claim terminates
  claim result == @members.map(member => member.number)

  @pattern.expand()
}

// Returns the values that this sweep passed over, in order.
pub fn Sweep.skipped_values(self) -> List<Int> { @pattern.skipped_values() }

Sweep is Equal {
  fn equals(self, other: Sweep) -> Bool {
    (@first_position, @last_position) == (other.first_position, other.last_position)
      and @pattern == other.pattern
  }
}

Sweep is Shown {
  fn text(self) -> Text { "{@pattern}" }
}
