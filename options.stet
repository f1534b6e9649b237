import ./gaps { longest_gap }
import ./pattern { Positive }

// It takes two strays and a new number to start a progression.
pub type StrayCount = Int where it >= 2

pub type SkipCount = Int where 0 <= it <= longest_gap
pub type NonNegative = Int where it >= 0

// How a tracker behaves. The defaults suit 16 plain runs at a time, 5 blocks, or one that's 8 deep.
pub data Options {
  // How many progressions are followed at once. This also limits nesting: counting a plain run as 1
  // deep, it takes 2d - 1 places to find a block that's d deep.
  max_candidates: Positive = 16,
  // How many of the latest strays may start a progression. Noise uses them up too, so to find n
  // sweeps that take turns, with k random numbers in each turn, this has to be at least 2(n + k).
  recent_strays: StrayCount = 64,
  // How many expected numbers have to follow a candidate's first three before it counts as a sweep
  // and predicts. A sweep that has stopped needs this many again.
  confirmations: Size = 2,
  // A candidate misses each time that this many numbers go by without the one that it expects. For
  // n sweeps that take turns, use at least n.
  patience: Positive = 24,
  // A sweep stops predicting after this many misses in a row.
  max_misses: Positive = 3,
  // How many numbers may go by between a block's first rows, when short candidates want their
  // places. It only protects rows of at least 3 + `confirmations` numbers. The higher it is, the
  // longer a sweep that has really ended can keep those candidates out.
  row_pause: Size = 1000,
  // The most values that a sweep may pass over at once. With 0, a hole ends its sweep.
  max_skip: SkipCount = 0,
  // The most gaps that one sweep may have.
  max_gaps: NonNegative = 256,
  // The lowest and the highest value worth preparing for. Others are left out of the predictions,
  // but are followed like any number. One that's none sets no bound.
  min_prediction: Int? = none,
  max_prediction: Int? = none,
}

// Whether a value may be listed as a prediction.
internal fn Options.is_in_range(self, value: Int) -> Bool {
  claim result
    == ((@min_prediction else Int.min_value()) <= value <= (@max_prediction else Int.max_value()))

  if @min_prediction is some(lowest) and value < lowest { return false }
  if @max_prediction is some(highest) and value > highest { return false }
  true
}

internal fn Options.has_empty_range(self) -> Bool {
  @min_prediction is some(lowest) and @max_prediction is some(highest) and lowest > highest
}

// Whether a value is outside the range, and stays there however often it's moved by an offset.
internal fn Options.is_out_of_reach(self, value: Int, offset: Int) -> Bool {
  if offset <= 0 and @min_prediction is some(lowest) and value < lowest { return true }
  offset >= 0 and @max_prediction is some(highest) and value > highest
}
