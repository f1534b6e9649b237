// Remembers the numbers that no sweep took, to notice a run whose numbers keep going elsewhere.
//
// If runs take turns from evenly spaced starts, each turn can line up and start a candidate that
// comes to nothing. No run then has two strays left to start from, but each leaves a trail here.

import ./marks { BitMarks }
import ./options { Options }

// A number, and the stride of the line that it was the third or a later number of, if any.
pub data Trace { number: Int, stride: Int? }

pub type Memory {
  // The oldest is first. Those that no longer count are removed many at a time, which is quicker.
  pub readonly traces: List<Trace> = [],
  // As in `find_line`, a table of their numbers rules out most trails at a look.
  marks: BitMarks = BitMarks {},
}

pub fn Memory.new() -> Memory { Memory {} }

// The traces that count. They're twice as many as the strays, since a number follows four on a
// trail and two on a line.
fn Memory.latest(self, options: Options) -> [Trace] {
  @traces.last_items(2 * min(options.recent_strays, @traces.size))
}

pub fn Memory.add(edit self, trace: Trace, options: Options) {
  claim @traces.size <= max(old @traces.size, 4 * options.recent_strays)

  if @traces.size / 4 >= options.recent_strays {
    @traces.remove_range(0, 2 * options.recent_strays)
    @marks = BitMarks {}
    for kept in @traces { @marks.add(kept.number) }
  }

  @traces.push(trace)
  @marks.add(trace.number)
}

// Whether a number is evenly spaced with four that are remembered, in the order that they came.
pub spec fn Memory.has_trail_to(self, number: Int, options: Options) -> Bool {
  any last in 0..@latest(options).size { ends_trail(@latest(options), last, number) }
}

spec fn ends_trail(traces: [Trace], last: Int, number: Int) -> Bool {
  step = number - traces[last].number
  any third in 0..last {
    traces[third].number == number - 2 * step and any second in 0..third {
      traces[second].number == number - 3 * step
        and any first in 0..second { traces[first].number == number - 4 * step }
    }
  }
}

// Two Ints can be further apart than an Int can say.
pub type Step = i128 where -(1 << 64) < it < 1 << 64

// The last number on a trail, the step from that to the new one, and whether all five came at a
// steady pace.
pub data Trail { last: Int, step: Step, is_steady: Bool }

// Whether it may be chance, among the numbers of a scan with holes that a line is a part of too.
// Such a line runs over the same values, but a line of just the trail's own numbers doesn't count.
pub fn Trail.may_be_chance(self, stride: Int) -> Bool {
  is_alongside = (stride > 0) == (@step > 0) and i128(stride).abs() < 4 * @step.abs()
  not @is_steady and is_alongside and stride % @step != 0
}

// Looks for a trail that a number continues. Each of its numbers has to follow the one before
// within half of `recent_strays`, as a run's do if the strays can hold two turns. The smallest step
// wins, since many runs can leave trails across each other too, and then the newest.
pub fn Memory.find_trail(self, number: Int, options: Options) -> Trail? {
  claim if result is not none { @has_trail_to(number, options) }

  traces = @latest(options)
  reach = options.recent_strays / 2
  var best: Trail? = none
  for last in reverse max(0, traces.size - reach)..traces.size {
    // If this wraps, there's no such trail, and the exact test below finds none. Counting the marks
    // saves two branches that dense noise would make hard to guess.
    rough_step = number -% traces[last].number
    if [2, 3, 4].count(back => @marks.may_have(number -% back *% rough_step)) < 3 { continue }

    step = i128(number) - traces[last].number
    if best is some(rival) and rival.step.abs() <= step.abs() { continue }

    third = find_before(traces, last, number - 2 * step, reach) else continue
    second = find_before(traces, third, number - 3 * step, reach) else continue
    first = find_before(traces, second, number - 4 * step, reach) else continue
    is_steady = traces.size - last == last - third == third - second == second - first
    best = Trail { last: traces[last].number, step, is_steady }
  }

  best
}

fn find_before(traces: [Trace], end: Size, wanted: i128, reach: Int) -> Size? {
  require end <= traces.size and reach >= 0
  claim if result is some(index) { index < end and traces[index].number == wanted }

  number = try Int.of(wanted)
  for index in reverse max(0, end - reach)..end {
    if traces[index].number == number { return index }
  }

  none
}

// Whether a number is on a line with this stride, at most two steps before a remembered one.
pub fn Memory.has_in_line(self, number: Int, stride: Int, options: Options) -> Bool {
  @latest(options).any(trace => {
    trace.stride == stride and [0, 1, 2].any(back => trace.number - back * i128(stride) == number)
  })
}
