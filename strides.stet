// Untangles interleaved arithmetic progressions in a stream of integers.

pub module

import ./options
import ./outcome
import ./pattern
import ./stats
import ./sweep
import ./tracker

pub type Tracker = tracker.Tracker
pub type Options = options.Options
pub type Outcome = outcome.Outcome
pub type Stats = stats.Stats
pub type Sweep = sweep.Sweep
pub type Pattern = pattern.Pattern
pub type Rows = pattern.Rows

// The ranges of some fields.
pub type Positive = pattern.Positive
pub type StrayCount = options.StrayCount

// What a whole stream held.
pub data Report {
  // In the order that they began.
  sweeps: List<Sweep>,
  // For each number, the index of its sweep in `sweeps`, or none if it's a stray.
  assignments: List<Size?>,
  stats: Stats,
}

// Sorts a whole stream into sweeps and strays. For a stream that's still arriving, or is too long
// to hold, use a Tracker.
pub fn untangle(numbers: [Int], options: Options = Options {}) -> Report {
  var follower = Tracker(options), sweeps = List<Sweep>()

  // For each position, the id of what it became part of. That's an earlier position, or else its
  // own.
  var parents = List<Size>()
  for position, number in numbers {
    taken = follower.push(number)
    parent = taken.candidate else position
    parents.push(parent)
    for id in taken.absorbed { parents[id] = parent }
    if taken.finished is some(finished) { sweeps.push(finished) }
  }

  sweeps.append(follower.finish())
  sweeps.sort_by(each => each.first_position)

  var assignments = List<Size?>.filled(numbers.size, none)
  for index, each in sweeps { assignments[each.first_position] = index }
  for position, parent in parents { assignments[position] = assignments[parent] }
  Report { sweeps, assignments, stats: follower.stats() }
}
