# Notes

## Open questions about the spec
- **What is a miss?** In an interleaved stream most numbers belong to some other sweep, so one
  number that doesn't match says little. Here a sweep misses each time that `patience` numbers go by
  without the one it expects. `patience: 1` makes every other number a miss.
- **When is a sweep finished?** When its place is needed for a new candidate, or the caller ends the
  stream. A sweep that has stopped predicting stays open until then, since it may resume, or turn
  out to be a row of a block.
- **What confirms a new block?** Its first two rows set the pattern, so here it's the numbers of its
  third row, and it usually predicts at once. If that row paused for long enough to stop a sweep,
  only the numbers since then count, as for any other sweep.
- **What does the hit rate measure?** Of the next values that sweeps predicted, the share that came
  while they were still predicted. It isn't the share of the stream that was predicted.

## Rules that must always hold
1. Every number that I pass in is counted once: in one sweep, or as a stray.
2. Expanding a description gives exactly the numbers that were assigned to it, in the order that I
   passed them in.
3. A sweep makes no prediction until it has been confirmed often enough since it last stopped.
4. A sweep that keeps missing stops predicting.
5. A hit is counted only for a number that was predicted before it came.
6. No integer crashes the tracker or wraps around, and a longer stream takes no more memory.

## Other rules
- Assignment is greedy. Three numbers that line up by chance start a candidate, even if each was the
  first of its own sweep. Those sweeps then begin one number late, and the three stay strays.
- If several candidates expect a number, one that predicts gets it, and then the one that had a
  number most recently.
- A new candidate only replaces one that has missed and isn't predicting. If there's none, its
  numbers stay strays. The one that has waited longest goes, but those that are too short to be
  sweeps go first while they hold more than half of the places.
- A sweep never skips a value. After a gap, the rest is a new sweep.
- Two equal runs stay two sweeps, and rows of two numbers come out as two interleaved runs.
- A block's last row may be short.
- A sweep ends at either end of Int's range, and predicts nothing beyond it.
- After `finish`, a tracker takes a new stream, whose positions and counts carry on.
