// Untangles interleaved arithmetic progressions in a stream of integers.

pub module

import ./pattern

pub type Positive = pattern.Positive

pub type Pattern = pattern.Pattern
pub type Rows = pattern.Rows
