// Chooses the line that a number starts a candidate with, so that runs which take turns are found.
//
// If runs take turns from evenly spaced starts, each turn can line up and start a candidate that
// comes to nothing. No run then has two strays left to start from. But each leaves a trail: four
// remembered numbers that are evenly spaced with its next one.

import ./candidate { Candidate }
import ./line { Entry, Line, find_line, find_line_through }
import ./memory { Memory, Remembered }
import ./options { Options }

// How many steps there are from a trail's first number to the new one.
const trail_steps = 4

// Two Ints can be further apart than an Int can say.
type Step = i128 where -(1 << 64) < it < 1 << 64

// The last number on a trail, the step from that to the new one, and whether all five came at a
// steady pace.
data Trail { last: Int, step: Step, is_steady: Bool }

// Looks for the two strays that a number should start a candidate with. One that continues a trail
// is kept for that run, and waits as a stray until the run has two. But scans with holes and blocks
// leave trails too, and their numbers start their lines as usual.
pub fn choose_line(
  strays: [Entry],
  number: Int,
  memory: Memory,
  candidates: [Candidate],
  options: Options,
) -> Line? {
  claim if result is some(line) { line.leads_to(strays, number) }
  claim every line: Line {
    if line.leads_to(strays, number) { result is not none or has_trail(memory, number, options) }
  }

  line = try find_line(strays, number)
  trail = find_trail(memory, number, options) else return line
  stride = line.stride(strays, number)
  if trail.may_be_chance(stride) { return line }

  // If the trail's last number was in a line like this one, the two may be rows of a block, and the
  // trail just one of its columns.
  if memory.has_in_line(trail.last, stride, options) {
    began = strays[line.first].position
    if not trail.has_overlapping_rows(stride, began, memory, candidates, options) { return line }
  }

  find_line_through(strays, trail.last, number)
}

// Whether it may have come about by chance, in a scan with holes that the new line is a part of.
// The five numbers then come at an uneven pace, and the line's middle one lies between two of them.
// With a stride of `trail_steps` steps or more, the line would pass over the whole trail.
fn Trail.may_be_chance(self, stride: Int) -> Bool {
  is_within = (stride > 0) == (@step > 0) and i128(stride).abs() < trail_steps * @step.abs()
  not @is_steady and is_within and stride % @step != 0
}

// Whether lines of this stride have shown that they aren't the rows of a block, with the trail as
// its column. Such rows would start one step of the trail apart, and each would end before the next
// began. So this looks for two candidates that start like that, but overlap in time.
//
// The two have to be recent, since candidates are kept for as long as there's room. The later one's
// start must still be remembered, and it mustn't be a sweep that ended before the new line `began`.
fn Trail.has_overlapping_rows(
  self,
  stride: Int,
  began: Size,
  memory: Memory,
  candidates: [Candidate],
  options: Options,
) -> Bool {
  candidates.any(later => {
    has_ended = later.is_sweep(options) and later.sweep.last_position < began
    not has_ended
      and later.is_run_by(stride)
      and candidates.any(earlier => {
        i128(later.sweep.pattern.start) - earlier.sweep.pattern.start == @step
          and earlier.is_run_by(stride)
          and later.began_during(earlier)
      })
      and memory.has_in_line(later.sweep.pattern.start, stride, options)
  })
}

// Whether a number is evenly spaced with four that are remembered, in the order that they came.
pub spec fn has_trail(memory: Memory, number: Int, options: Options) -> Bool {
  any last in 0..memory.latest(options).size { ends_trail(memory.latest(options), last, number) }
}

spec fn ends_trail(items: [Remembered], last: Int, number: Int) -> Bool {
  step = number - items[last].number
  any third in 0..last {
    items[third].number == number - 2 * step and any second in 0..third {
      items[second].number == number - 3 * step
        and any first in 0..second { items[first].number == number - 4 * step }
    }
  }
}

// Looks for a trail that a number continues. The smallest step wins, since many runs can leave
// trails across each other too, and then the newest.
fn find_trail(memory: Memory, number: Int, options: Options) -> Trail? {
  claim if result is not none { has_trail(memory, number, options) }

  // A run has a number in each turn, and is only found if the strays can hold two turns.
  longest_turn = options.recent_strays / 2
  items = memory.latest(options)
  var best: Trail? = none
  for last in reverse max(0, items.size - longest_turn)..items.size {
    // If this wraps, there's no such trail, and the exact test below finds none. Counting the marks
    // saves two branches that dense noise would make hard to guess.
    rough_step = number -% items[last].number
    if [2, 3, 4].count(back => memory.marks.may_have(number -% back *% rough_step)) < 3 { continue }

    step = i128(number) - items[last].number
    if best is some(rival) and rival.step.abs() <= step.abs() { continue }

    third = find_before(items, last, number - 2 * step, longest_turn) else continue
    second = find_before(items, third, number - 3 * step, longest_turn) else continue
    first = find_before(items, second, number - 4 * step, longest_turn) else continue
    is_steady = items.size - last == last - third == third - second == second - first
    best = Trail { last: items[last].number, step, is_steady }
  }

  best
}

// Looks for a number among the `count` that came just before the one at `end`, newest first.
fn find_before(items: [Remembered], end: Size, wanted: i128, count: Int) -> Size? {
  require end <= items.size and count >= 0
  claim if result is some(index) { index < end and items[index].number == wanted }

  number = try Int.of(wanted)
  for index in reverse max(0, end - count)..end {
    if items[index].number == number { return index }
  }

  none
}
