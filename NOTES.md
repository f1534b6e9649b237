# Notes

## Rules that must always hold
1. Every number that I pass in is counted once: in one sweep, or as a stray.
2. Expanding a description gives exactly the numbers that were assigned to it, in the order that I
   passed them in.
3. A sweep makes no prediction until it has been confirmed often enough since it last stopped.
4. A sweep that keeps missing stops predicting.
5. A hit is counted only for a number that was predicted before it came.
6. No integer crashes the tracker or wraps around, and a longer stream takes no more memory.
7. I can add the package to a new project as README.md says, with no error.
8. A sweep's numbers and its skipped values together are exactly its pattern, from its first number
   to its last. No gap is longer than `max_skip`, and no sweep has more than `max_gaps`.
9. No value outside the range, `min_prediction` to `max_prediction`, is ever listed as a prediction,
   however far ahead I ask.
10. The range never changes which sweep a number is in, or whether it's a stray.
11. Runs that take turns don't stay strays because their starts are round, given options that have
    room for them and the spare places that README.md advises.
12. Sweeps that have ended never keep later ones from being found for good, given the spare places
    that README.md advises.

## Other rules
- A sweep misses each time that `patience` numbers go by without the one that it expects.
- A skip is no hit and no confirmation, and wastes any prediction that was waiting. It's one miss,
  on top of those from waiting. The wait starts again at the skip, but misses stay in a row until
  the sweep gets the very number that it expects.
- A skip that makes `max_misses` in a row keeps its number, but stops the sweep.
- A sweep is finished when its place is needed, or when the caller ends the stream. One that has
  stopped predicting stays open until then, since it may resume, or turn out to be a row of a block.
- A new block is confirmed by the numbers of its third row since that row last stopped, apart from
  those that it skipped to. It keeps the gaps of all three rows, and its third row's misses.
- Rows are equally long if they cover equally many values, counting skipped ones. Three rows become
  a block only if they have at most `max_gaps` gaps in all.
- The hit rate is the share of predicted next values that came while they were still predicted,
  leaving out those that still may.
- The range includes both its ends. A bound that's left out sets no limit, and if the lowest is
  above the highest, nothing is listed.
- A value outside the range is left out of the predictions, and the rest keep their order. A sweep
  looks no further ahead to make up for it, but its later values that lie inside are still listed.
- A next value that was left out is never wasted, and is no hit if it comes, by rule 5. It still
  confirms its sweep.
- A sweep whose next value is outside the range still counts as predicting in the rules below, so it
  keeps its place, comes first for a number that it expects, and may skip.
- Assignment is greedy. Three numbers that line up by chance start a candidate, even if each was the
  first of its own sweep. Those sweeps then begin late, and the three stay strays. But runs that
  have one stride, start evenly spaced and take strict turns come out as one block.
- If a number lines up with several pairs of strays, the newest second one wins, and then the newest
  first one.
- A tracker remembers the last 2 × `recent_strays` numbers that no sweep took, until `finish`. A
  number continues a *trail* if it's evenly spaced with four of them, in order, and each of the five
  is at most `recent_strays` / 2 remembered numbers after the one before. Of several trails, the one
  with the smallest step counts, and then the one that ends newest.
- A number that continues a trail starts a candidate only by the trail's step, and is a stray until
  two such strays are held. But it starts its line as usual in two cases:
  - As in a scan with holes: the trail's numbers came at an uneven pace, and the line's stride is
    in the same direction, under four of the trail's steps, and no whole number of them.
  - As in a block: the trail's last number was in a line of the same stride. That doesn't count if
    two plain runs of that stride overlap in time and start one step of the trail apart. The
    later one's start has to be in a remembered line, and it has to be too short to be a sweep, or
    have had a number since the new line's first.
- If several candidates expect a number, one that predicts gets it, and then the one that had a
  number most recently.
- A new candidate only replaces one that has missed and isn't predicting. The one that has waited
  longest goes, but those that are too short to be sweeps go first while they hold more than half of
  the places. A skip is a miss here too, so a sweep that a skip has stopped may lose its place to
  the very next number.
- If no candidate can be replaced, the three numbers stay strays for good, and start nothing later.
  Nor do the strays that came before the first of them.
- A sweep is abandoned once it has waited 3 times as long as it lasted, plus 3 times `row_pause`.
  Short candidates then no longer go before it.
- If no candidate expects a number, a sweep may skip to it, before it's tried against the strays.
  That sweep must be predicting, have fewer than `max_gaps` gaps, and pass over 1 to `max_skip`
  values of its pattern, all within Int's range. A block may skip across a row's end. The shortest
  skip wins, and then the sweep that had a number most recently.
- The values that one skip passes over are one gap, and one that comes late never fills it.
- Rows so close that the first can skip to the second become one run with gaps.
- A description's row sizes count skipped values. Its size, its expansion, its number at an index
  and the stream's counts leave them out.
- Two equal runs stay two sweeps, and rows of two numbers come out as two interleaved runs.
- A block's last row may be short.
- A sweep that predicts never loses its place.
- A description's count has commas, as in "30,000 numbers".
- A sweep ends at either end of Int's range, and predicts nothing beyond it.
- After `finish`, a tracker takes a new stream, whose positions and counts carry on.
