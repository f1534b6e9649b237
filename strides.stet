// Untangles interleaved arithmetic progressions in a stream of integers.

pub module

// This covers the modules below too, so code that's added later can't rest on a run-time guard.
must only panic explicitly

import ./assignments { are_exact, assign, assigning_by_id_is_exact, lead_to }
import ./gaps
import ./options
import ./outcome
import ./pattern
import ./stats
import ./sweep { in_starting_order }
import ./tracker

pub type Tracker = tracker.Tracker
pub type Options = options.Options
pub type Outcome = outcome.Outcome
pub type Stats = stats.Stats
pub type Sweep = sweep.Sweep
pub type Pattern = pattern.Pattern
pub type Rows = pattern.Rows
pub type Gap = gaps.Gap

// The ranges of some fields.
pub type Positive = pattern.Positive
pub type Gaps = gaps.Gaps
pub type GapSize = gaps.GapSize
pub type StrayCount = options.StrayCount
pub type SkipCount = options.SkipCount
pub type NonNegative = options.NonNegative

// What a whole stream held.
pub data Report {
  // In the order that they began.
  sweeps: List<Sweep>,
  // For each number, the index of its sweep in `sweeps`, or none if it's a stray.
  assignments: List<Size?>,
  stats: Stats,
}

// Sorts a whole stream into sweeps and strays. For a stream that's still arriving, or is too long
// to hold, use a Tracker.
pub fn untangle(numbers: [Int], options: Options = Options {}) -> Report {
  // No list is long enough for that one.
  claim never panics except [tracker.Tracker.out_of_positions]
  claim terminates

  // Each number is assigned to one of the sweeps or to none, and each sweep describes just its own.
  claim are_exact(result.assignments, result.sweeps, numbers) and in_starting_order(result.sweeps)

  // None of them is too short, by the caller's options.
  claim every each in result.sweeps { each.pattern.size >= 3 + options.confirmations }

  // Nor does any have more gaps, or a longer one, than those allow.
  claim every each in result.sweeps { each.is_within(options) }

  // The counts agree with that.
  claim result.stats.numbers == numbers.size
  claim result.stats.in_sweeps == result.sweeps.sum(each => each.pattern.size)
  claim result.stats.strays == numbers.size - result.stats.in_sweeps

  var follower = Tracker(options), sweeps = List<Sweep>(), parents = List<Size>()
  for position, number in numbers {
    invariant follower.stream.numbers == numbers[..position]
      and identical(sweeps, follower.finished)
    invariant lead_to(parents, follower.stream.ids)

    taken = follower.push(number)
    parent = taken.candidate else position
    parents.push(parent)
    spec before = parents
    for done, id in taken.absorbed {
      invariant every at, each in parents {
        each == if taken.absorbed[..done].has(at) { parent } else { before[at] }
      }

      parents[id] = parent
    }

    if taken.finished is some(finished) { sweeps.push(finished) }
  }

  sweeps.append(follower.finish())
  sweeps.sort_by(each => each.first_position)
  prove is_permutation(sweeps, follower.finished)
  prove sweeps.all_distinct(each => each.first_position) by {
    permutation_distinct(sweeps, follower.finished, each => each.first_position)
  }

  prove every each in sweeps { each.matches_ids(numbers, follower.stream.ids) }

  assigned = assign(sweeps, parents, follower.stream.ids)
  proof assigning_by_id_is_exact(assigned, sweeps, numbers, follower.stream.ids)
  Report { sweeps, assignments: assigned, stats: follower.stats() }
}
