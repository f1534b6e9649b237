# Notes

## Open questions about the spec
1. Should rows that overlap be a block? 0 to 7, 4 to 11, 8 to 15 and so on are equal runs at a
   steady offset, but come out as two interleaved runs, because the first row expects the 8. The
   runs are exact, and are predicted about as well. To get a block, the tracker would have to take
   numbers back from a sweep after `push` has said where they went.
2. Should noise with few distinct values look random? Random digits come out as 0% random with a hit
   rate near 100%, since each digit is a sweep of stride 0 and all ten are predicted. Refusing a
   stride of 0 would also lose a page that really is read over and over.
3. Should too many sweeps at once still give a partial answer? By default, 33 runs or 8 blocks with
   rows of 4 that take turns come out as 100% random, though 32 runs give 16 sweeps, and 7 blocks
   are all found. Larger options find them. The alternative is to keep or replace strays and
   candidates at random, so that some get through.
4. Is 1,000 the right default for `row_pause`? Sweeps that have ended can hold up to half of the
   places for 3 times as long as they lasted plus 3,000 numbers, and many narrow blocks may be
   missed until then. A lower one would split blocks whose rows come far apart among dense noise.
5. Do windows of over a few hundred strays or candidates matter? The spec says "a few", so both are
   searched plainly, at the cost that README.md gives. An index would cost more state and proof.
6. Should the package suit a program that says `must not panic`? Then `push` would have to fail
   after 2^56 numbers, and `expand` for a pattern that doesn't fit, and callers would handle both.

## Rules that must always hold
1. Every number that I pass in is counted once: in one sweep, or as a stray.
2. Expanding a description gives exactly the numbers that were assigned to it, in the order that I
   passed them in.
3. A sweep makes no prediction until it has been confirmed often enough since it last stopped.
4. A sweep that keeps missing stops predicting.
5. A hit is counted only for a number that was predicted before it came.
6. No integer crashes the tracker or wraps around, and a longer stream takes no more memory.
7. I can add the package to a new project as README.md says, with no error.

## Other rules
- A sweep misses each time that `patience` numbers go by without the one that it expects.
- A sweep is finished when its place is needed, or when the caller ends the stream. One that has
  stopped predicting stays open until then, since it may resume, or turn out to be a row of a block.
- A new block is confirmed by the numbers of its third row since that row last stopped.
- The hit rate is the share of predicted next values that came while they were still predicted,
  leaving out those that still may.
- Assignment is greedy. Three numbers that line up by chance start a candidate, even if each was the
  first of its own sweep. Those sweeps then begin one number late, and the three stay strays.
  But runs that have one stride, start evenly spaced and take strict turns come out as one block.
- If several candidates expect a number, one that predicts gets it, and then the one that had a
  number most recently.
- A new candidate only replaces one that has missed and isn't predicting. If there's none, its
  numbers stay strays. The one that has waited longest goes, but those that are too short to be
  sweeps go first while they hold more than half of the places.
- A sweep is abandoned once it has waited 3 times as long as it lasted, plus 3 times `row_pause`.
  Short candidates then no longer go before it.
- A sweep never skips a value. After a gap, the rest is a new sweep.
- Two equal runs stay two sweeps, and rows of two numbers come out as two interleaved runs.
- A block's last row may be short.
- A sweep ends at either end of Int's range, and predicts nothing beyond it.
- After `finish`, a tracker takes a new stream, whose positions and counts carry on.
