// Untangles interleaved arithmetic progressions in a stream of integers.

pub module

import ./options
import ./pattern
import ./stats
import ./sweep
import ./tracker

pub type Tracker = tracker.Tracker
pub type Options = options.Options
pub type Outcome = tracker.Outcome
pub type Stats = stats.Stats
pub type Sweep = sweep.Sweep
pub type Pattern = pattern.Pattern
pub type Rows = pattern.Rows

// The ranges of some fields.
pub type Positive = pattern.Positive
pub type StrayCount = options.StrayCount
