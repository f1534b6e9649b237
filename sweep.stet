// A pattern, tied to the part of the stream that it describes.

import ./block { block_pattern }
import ./gaps {
  Gap, add_gap, are_within, gaps_fill_the_rest, is_taken, longest_gap, skipped_before,
  skipped_before_bounds, skipped_in, skipped_slots,
}
import ./line { Entry, in_stream_order, steady_step }
import ./options { Options, SkipCount }
import ./pattern { Pattern, Rows }

// Two numbers always make a progression, so it takes three to start one.
pub const starting_size = 3

// When one of a sweep's numbers came, and whether the sweep skipped to it.
pub data Arrival { position: Size, is_skip: Bool }

pub spec fn count_unskipped(arrivals: [Arrival]) -> Int { arrivals.count(each => not each.is_skip) }

// The numbers that were assigned to one progression. Positions count from 0, and `first_position`
// also serves as the sweep's id.
pub type Sweep {
  pub readonly pattern: Pattern,
  pub readonly first_position: Size,
  pub readonly last_position: Size,
  // How many values it covers, counting skipped ones.
  internal readonly length: Int,
  // How many of its numbers came as expected, after those that set its pattern. Those are a run's
  // first three, or a block's first two rows.
  internal readonly confirmed: Size,
  // Only proofs keep these: the numbers themselves, how each came, and how many set the pattern.
  internal readonly members: ProofOnly<List<Entry>>,
  internal readonly arrivals: ProofOnly<List<Arrival>>,
  internal readonly defining_size: ProofOnly<Size>,
}
  // The pattern gives exactly the members, in the order that they came.
  claim @members.size == @pattern.size and @pattern.size >= starting_size
  claim every index, member in @members { member.number == @pattern.exact_at(index) }
  claim in_stream_order(@members)
  claim @members[0].position == @first_position
  claim @members[@members.size - 1].position == @last_position
  // So its size can't overflow while there are positions left.
  claim @pattern.size <= @last_position - @first_position + 1 and @last_position < Size.largest()
  // Its gaps lie between its numbers, and every value that it covers fits in an Int.
  claim every gap in @pattern.gaps { 0 < gap.after < @pattern.size }
  claim @length == @pattern.size + skipped_in(@pattern.gaps)
  claim @pattern.size <= @length <= (1 + longest_gap) * @pattern.size
  claim @pattern.fits_before(@length)
  // It skipped to just the numbers that follow a gap.
  claim @arrivals.size == @members.size and not @arrivals[0].is_skip
  claim every index, arrival in @arrivals { arrival.position == @members[index].position }
  claim every index, arrival in @arrivals { arrival.is_skip == @pattern.follows_gap(index) }
  claim count_unskipped(@arrivals) == @pattern.size - @pattern.gaps.size
  // Its confirmations start after a run's first three numbers, or at a block's third row.
  claim starting_size <= @defining_size <= @pattern.size
  claim match @pattern.nesting.last() {
    none => @defining_size == starting_size
    some(rows) =>
      @defining_size < @pattern.size and @pattern.slot_of(@defining_size) == 2 * rows.size
  }
  claim @confirmed == count_unskipped(@arrivals[@defining_size..])
    and @confirmed <= @pattern.size - @defining_size
  // Each level of nesting takes three times the numbers, so a description stays small.
  claim @pattern.size >= 3.power(@pattern.nesting.size + 1) and @pattern.nesting.size <= 34
  // A block has three rows or more, each of which could have been a sweep.
  claim if @pattern.nesting.last() is some(rows) {
    rows.size >= starting_size and @length >= 3 * rows.size
  }

internal fn Sweep.start(first: Entry, second: Entry, third: Entry) -> Sweep {
  proved require first.position < second.position < third.position < Size.largest()
  proved require second.number - first.number == third.number - second.number
  claim result.members == [first, second, third] and result.pattern.gaps.is_empty()
  claim every arrival in result.arrivals { not arrival.is_skip }

  stride = steady_step(first.number, second.number, third.number) else never

  Sweep {
    pattern: Pattern { start: first.number, stride, size: starting_size },
    first_position: first.position,
    last_position: third.position,
    length: starting_size,
    confirmed: 0,
    members: proof_only([first, second, third]),
    arrivals: proof_only(
      [first, second, third].map(each => Arrival { position: each.position, is_skip: false })
    ),
    defining_size: proof_only(starting_size),
  }
}

// Returns the value that would come after `step` others, if the pattern went on. Unlike
// `pattern.at`, it takes no longer for a sweep with many gaps.
internal fn Sweep.ahead(self, step: Size) -> Int? {
  claim result == Int.of(@pattern.exact_at(@pattern.size + step))

  @pattern.value(u64(@length + step))
}

// Adds the number that the pattern goes on to, after passing over some values or none.
internal inline fn Sweep.add(edit self, entry: Entry, skipped: SkipCount) {
  proved require @last_position < entry.position < Size.largest()
    and entry.number == @pattern.exact_at(@pattern.size + skipped)
  proved require @pattern.goes_on_for(skipped)
  claim @confirmed == old @confirmed + Int(skipped == 0)
  claim @pattern.gaps
    == if skipped == 0 {
      old @pattern.gaps
    } else {
      old @pattern.gaps + [Gap { after: old @pattern.size, skipped }]
    }

  claim @members == old @members + [entry]
  claim @arrivals == old @arrivals + [Arrival { position: entry.position, is_skip: skipped > 0 }]

  spec before = @pattern
  prove every index in @pattern.size - 1..=@pattern.size + skipped {
    skipped_before(@pattern.gaps, index) == skipped_in(@pattern.gaps)
  }

  prove every slot in @length..=@length + skipped { @pattern.value_fits(slot) } by {
    prove @pattern.slot_of(slot - skipped_in(@pattern.gaps)) == slot
  }

  @members = proof_only(@members + [entry])
  @arrivals = proof_only(@arrivals + [Arrival { position: entry.position, is_skip: skipped > 0 }])
  if skipped > 0 {
    add_gap(edit @pattern.gaps, Gap { after: @pattern.size, skipped })
  } else {
    @confirmed += 1
  }

  @pattern.size += 1
  @length += skipped + 1
  @last_position = entry.position
  prove every index in -1..before.size { @pattern.slot_of(index) == before.slot_of(index) }
  prove @pattern.slot_of(before.size) == before.slot_of(before.size) + skipped
}

internal fn Sweep.gap_count(self) -> Size { @pattern.gaps.size }

// Whether it has no more gaps, and none longer, than the options allow.
internal spec fn Sweep.is_within(self, options: Options) -> Bool {
  are_within(@pattern.gaps, options.max_skip, options.max_gaps)
}

// How many of its numbers it didn't skip to.
internal fn Sweep.unskipped_size(self) -> Size { @pattern.size - @gap_count() }

// Whether it has just those numbers of a stream whose positions have its id.
internal spec fn Sweep.matches_ids(self, stream: [Int], ids: [Size]) -> Bool {
  stream.size == ids.size
    and (every member in @members {
      member.position < ids.size
        and ids[member.position] == @first_position
        and stream[member.position] == member.number
    })
    and every position, id in ids {
      if id == @first_position {
        any member in @members { member.position == position }
      }
    }
}

// Whether it describes the numbers at these positions of a stream, and no others.
internal spec fn Sweep.describes(self, stream: [Int], positions: [Int]) -> Bool {
  positions.size == @pattern.size
    and positions.first() == @first_position
    and positions.last() == @last_position
    and every index, position in positions {
      0 <= position < stream.size and stream[position] == @pattern.exact_at(index)
    }
}

// The positions that have an id, in order.
pub spec fn positions_with(id: Int, ids: [Size]) -> [Int] {
  claim every position in result { 0 <= position < ids.size and ids[position] == id }
  claim every position, each in ids {
    if each == id { result.has(position) }
  } by {
    prove range_list(0, ids.size)[position] == position
  }

  range_list(0, ids.size).filter(position => ids.get(position) == id)
}

// Whether it describes the numbers that a caller was told have its id.
internal spec fn Sweep.is_as_told(self, stream: [Int], ids: [Size]) -> Bool {
  @describes(stream, positions_with(@first_position, ids))
}

pub proof fn matching_is_as_told(sweep: Sweep, stream: [Int], ids: [Size]) {
  require sweep.matches_ids(stream, ids)
  claim sweep.is_as_told(stream, ids)

  spec positions = sweep.members.map(member => Int(member.position))
  spec told = positions_with(sweep.first_position, ids)
  same_members_sorted(positions, told, (a, b) => a < b)
}

// Whether they're in the order that they began, with no id twice.
pub spec fn in_starting_order(sweeps: [Sweep]) -> Bool {
  every later in 0..sweeps.size {
    every earlier in 0..later {
      sweeps[earlier].first_position < sweeps[later].first_position
    }
  }
}

// Whether this could be the row after another: it has the same shape, wherever their gaps are, and
// began after that ended.
internal fn Sweep.repeats(self, earlier: Sweep) -> Bool {
  @length == earlier.length
    and earlier.last_position < @first_position
    and @pattern.stride == earlier.pattern.stride
    and @pattern.nesting == earlier.pattern.nesting
}

// Whether this has just the members of three rows that came one after another.
internal spec fn Sweep.is_made_of(self, first: Sweep, second: Sweep, third: Sweep) -> Bool {
  @members == first.members + second.members + third.members
    and @arrivals == first.arrivals + second.arrivals + third.arrivals
    and @confirmed == count_unskipped(third.arrivals)
    and first.last_position < second.first_position
    and second.last_position < third.first_position
}

proof fn depth_is_limited(size: Size, depth: Size) {
  claim if size >= 3.power(depth + 1) { depth <= 34 }
}

// Joins three rows into a block, if each repeats the last at a steady offset, and they don't have
// too many gaps in all. The rows may be blocks themselves.
internal fn Sweep.of_rows(first: Sweep, second: Sweep, third: Sweep, options: Options) -> Sweep? {
  claim if result is some(block) { block.is_made_of(first, second, third) }
  claim if result is some(block)
      and first.is_within(options)
      and second.is_within(options)
      and third.is_within(options) {
    block.is_within(options)
  }

  if not (second.repeats(first) and third.repeats(second)) { return none }
  offset = try steady_step(first.pattern.start, second.pattern.start, third.pattern.start)
  if first.gap_count() + second.gap_count() + third.gap_count() > options.max_gaps { return none }

  rows = Rows { size: first.length, offset }
  pattern = block_pattern(first.pattern, second.pattern, third.pattern, rows)

  spec members = first.members + second.members + third.members
  spec arrivals = first.arrivals + second.arrivals + third.arrivals
  proof depth_is_limited(pattern.size, pattern.nesting.size)
  prove in_stream_order(members)
  prove every index, member in members { member.number == pattern.exact_at(index) }
  prove every index, arrival in arrivals { arrival.is_skip == pattern.follows_gap(index) }
  prove arrivals[first.pattern.size + second.pattern.size..] == third.arrivals

  Sweep {
    pattern,
    first_position: first.first_position,
    last_position: third.last_position,
    length: 3 * first.length,
    confirmed: third.unskipped_size(),
    members: proof_only(members),
    arrivals: proof_only(arrivals),
    defining_size: proof_only(first.pattern.size + second.pattern.size),
  }
}

// Returns the numbers that were assigned to this sweep, in the order that they came.
pub fn Sweep.expand(self) -> List<Int> {
  claim never panics
  claim terminates
  claim result == @members.map(member => member.number)

  @pattern.expand()
}

// Returns the values that this sweep passed over, in order.
pub fn Sweep.skipped_values(self) -> List<Int> {
  claim never panics
  claim terminates

  // They're all the values of its pattern, from its first number to its last, that aren't in the
  // slot of one of its numbers.
  spec last = @pattern.slot_of(@pattern.size - 1)
  spec rest =
    range_list(0, last + 1).filter(slot => not is_taken(slot, @pattern.gaps, @pattern.size))
  claim @pattern.slot_of(0) == 0 and @pattern.size + result.size == last + 1
  claim result.size == rest.size
    and every index, value in result { value == @pattern.exact_value(rest[index]) }

  proof skipped_before_bounds(@pattern.gaps, @pattern.size - 1)
  proof gaps_fill_the_rest(@pattern.gaps, @pattern.size)
  prove every slot in skipped_slots(@pattern.gaps) { rest.has(slot) } by {
    prove range_list(0, last + 1)[slot] == slot
  }

  proof same_members_sorted(skipped_slots(@pattern.gaps), rest, (a, b) => a < b)
  @pattern.skipped_values()
}

Sweep is Equal {
  fn equals(self, other: Sweep) -> Bool {
    (@first_position, @last_position) == (other.first_position, other.last_position)
      and @pattern == other.pattern
  }
}

Sweep is Shown {
  fn text(self) -> Text { "{@pattern}" }
}
