# Notes

## Rules that must always hold
1. Every number that I pass in is counted once: in one sweep, or as a stray.
2. Expanding a description gives exactly the numbers that were assigned to it, in the order that I
   passed them in.
3. A sweep makes no prediction until it has been confirmed often enough since it last stopped.
4. A sweep that keeps missing stops predicting.
5. A hit is counted only for a number that was predicted before it came.
6. No integer crashes the tracker or wraps around, and a longer stream takes no more memory.
7. I can add the package to a new project as README.md says, with no error.
8. A sweep's numbers and its skipped values together are exactly its pattern, from its first number
   to its last. No gap is longer than `max_skip`, and no sweep has more than `max_gaps`.
9. No value outside the range, `min_prediction` to `max_prediction`, is ever listed as a prediction,
   however far ahead I ask.
10. The range never changes which sweep a number is in, or whether it's a stray.
11. Runs that take turns don't stay strays because their starts are round, given options that have
    room for them and the spare places that README.md advises.
12. Sweeps that have ended never keep later ones from being found for good, given the spare places
    that README.md advises.

## Other rules
These are the rules that neither SPEC.md nor README.md gives.

### Which candidate gets a number
- If several candidates expect a number, one that predicts gets it, and then the one that had a
  number most recently.
- A skip can't pass over a value that doesn't fit in an Int. A sweep's wait for its next miss starts
  again at a skip.

### Which strays start a candidate
- Assignment is greedy. Three numbers that line up by chance start a candidate, even if each was the
  first of its own sweep. Those sweeps then begin late, and the three stay strays. But runs that
  have one stride, start evenly spaced and take strict turns come out as one block.
- If a number lines up with several pairs of strays, the newest second one wins, and then the newest
  first one.
- A tracker remembers the last 2 × `recent_strays` numbers that no sweep took. A number continues a
  *trail* if it's evenly spaced with four of them, in order, and each of the five is at most
  `recent_strays` / 2 remembered numbers after the one before. Of several trails, the one with the
  smallest step counts, and then the one that ends newest.
- A number that continues a trail starts a candidate only by the trail's step, and is a stray until
  two such strays are held. But it starts its line as usual in two cases:
  - As in a scan with holes: the trail's numbers came at an uneven pace, and the line's stride is
    in the same direction, under four of the trail's steps, and no whole number of them.
  - As in a block: the trail's last number was in a line of the same stride. That doesn't count if
    two plain runs of that stride overlap in time and start one step of the trail apart. The
    later one's start has to be in a remembered line, and it has to be too short to be a sweep, or
    have had a number since the new line's first.

### Which candidate loses its place
- A new candidate only replaces one that's idle, so a sweep that predicts never loses its place. One
  that a skip has stopped may lose it to the very next number.
- The one that has waited longest goes. But while candidates that are too short to be sweeps hold
  more than half of the places, they go first, along with any abandoned sweep. A sweep is abandoned
  once it has waited 3 times as long as it lasted, plus 3 times `row_pause`.
- If no candidate can be replaced, the three numbers stay strays for good, and start nothing later.
  Nor do the strays that came before the first of them.

### What a caller is told
- A description's count has commas, as in "30,000 numbers".
- After `finish`, a tracker takes a new stream, whose positions and counts carry on. It holds and
  remembers no number from the last one.
