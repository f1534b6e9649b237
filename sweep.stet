// A pattern, tied to the part of the stream that it describes.

import ./line { Entry, steady_step }
import ./pattern { Pattern, Rows }

// Two numbers always make a progression, so it takes three to start one.
pub const starting_size = 3

// The numbers that were assigned to one progression. Positions count from 0, and `first_position`
// also serves as the sweep's id.
pub type Sweep {
  pub readonly pattern: Pattern,
  pub readonly first_position: Size,
  pub readonly last_position: Size,
}

internal fn Sweep.start(first: Entry, second: Entry, third: Entry) -> Sweep {
  stride = steady_step(first.number, second.number, third.number)
    else panic("a sweep starts with evenly spaced numbers")

  Sweep {
    pattern: Pattern { start: first.number, stride, size: starting_size },
    first_position: first.position,
    last_position: third.position,
  }
}

// Adds the number that the pattern goes on to.
internal fn Sweep.add(edit self, entry: Entry) {
  @pattern.size += 1
  @last_position = entry.position
}

// Whether this could be the row after another: it has the same shape, and began after that ended.
internal fn Sweep.repeats(self, earlier: Sweep) -> Bool {
  @pattern.size == earlier.pattern.size
    and earlier.last_position < @first_position
    and @pattern.stride == earlier.pattern.stride
    and @pattern.nesting == earlier.pattern.nesting
}

// Joins three rows into a block, if each repeats the last at a steady offset. The rows may be
// blocks themselves.
internal fn Sweep.of_rows(first: Sweep, second: Sweep, third: Sweep) -> Sweep? {
  if not (second.repeats(first) and third.repeats(second)) { return none }
  offset = try steady_step(first.pattern.start, second.pattern.start, third.pattern.start)

  row = first.pattern
  nesting = row.nesting + [Rows { size: row.size, offset }]
  Sweep {
    pattern: Pattern { start: row.start, stride: row.stride, size: 3 * row.size, nesting },
    first_position: first.first_position,
    last_position: third.last_position,
  }
}

// Returns the numbers that were assigned to this sweep, in the order that they came.
pub fn Sweep.expand(self) -> List<Int> { @pattern.expand() }

Sweep is Equal

Sweep is Shown {
  fn text(self) -> Text { "{@pattern}" }
}
