# Notes

## Open questions about the spec
- **What is a miss?** In an interleaved stream most numbers belong to some other sweep, so one
  number that doesn't match says little. Here a sweep misses each time that `patience` numbers go by
  without the one it expects. `patience: 1` makes every other number a miss.
- **When is a sweep finished?** When its place is needed for a new candidate, or the caller ends the
  stream. A sweep that has stopped predicting stays open until then, since it may resume, or turn
  out to be a row of a block.
- **What does the hit rate measure?** Of the next values that sweeps predicted, the share that came
  while they were still predicted. It isn't the share of the stream that was predicted.

## Rules that must always hold
1. Every number that I pass in is counted once: in one sweep, or as a stray.
2. Expanding a description gives exactly the numbers that were assigned to it, in the order that I
   passed them in.
3. A sweep makes no prediction until it has been confirmed often enough.
4. A sweep that keeps missing stops predicting.
5. A hit is counted only for a number that was predicted before it came.
6. No integer crashes the tracker or wraps around, and a longer stream takes no more memory.
