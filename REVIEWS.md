# Reviews

## 2027-01-09, at 7f051d6
I called the package from programs of my own, with the default options unless others are given.
- From known answers: 2 to 16 runs in turn, with random, round and close starts; 15,000 blocks that
  are 3 deep; 1 to 8 blocks in turn; transposes, matrix products, stencils and repeated scans.
- 20,000 streams with holes, each with and without a range. The sweeps, the order of predictions,
  the hits, `untangle`'s stats, and patterns read back from JSON and bytes all agreed.
- Numbers and options at Int's ends, a block with 1.6 million gaps, aligned offsets, a large
  `ahead`, large options, and README.md's figures for a scan with a tenth missing.

### Bug: three plain runs that take turns can be called 100% random
**Input.** Three arrays of 4-, 8- and 12-byte items, a million bytes apart, are read side by side:
```stet
var numbers = List<Int>()
for i in 0..10_000 { numbers.extend([4 * i, 1_000_000 + 8 * i, 2_000_000 + 12 * i]) }
report = untangle(numbers)
```
**The right answer** is three sweeps of about 10,000 numbers, by 4, 8 and 12, with almost no strays.
Untangling such runs is what SPEC.md asks for, and three are well within README.md's advice on
options. NOTES.md says that sweeps whose first numbers line up by chance "then begin one number
late". With the third array at 2,000,001, the package does give three sweeps and 29,985 hits.

**What it did.** It found no sweep and 30,000 strays, so the random share is 1. A `Tracker` lists no
prediction at any point. It's the same with a `max_skip` of 4, or with 256 `max_candidates` and 256
`recent_strays`. Other inputs, of 10,000 turns each:
- A walk from both ends around a fixed middle, `[i, 50_000, 100_000 - i]`, is all strays too.
- So are four runs that start a million apart, by 1, 2, 3 and 4.
- Five, by 1 to 5, come out as 10,000 sweeps of 5 numbers, with no hit and 10,000 wasted.

It isn't rare with round starts. I drew strides from 4, 8, 12 and 16 for runs of 1,000 numbers that
start a million apart. Over 500 numbers were strays in 25 of 300 streams with 3 runs, and in 139 of
300 with 8. With starts drawn at random below 2^40, that never happened.

### For the owner to decide
These follow from what README.md or the types say, so I don't count them as bugs.
1. **A huge `ahead` can hang even with a range.** With a range of 0 to 99, read 0 to 99 three times.
   `predictions(1_000_000_000)` takes 19 s to list 100 values, so the largest `ahead` would take
   decades. It takes 11 s after five 7s, and 11 s with the empty range 0 to -1 and a scan down from
   2^40. README.md both offers a huge `ahead` and warns of this, but the stream decides which applies.
2. **`predictions(Int.max_value())` panics,** as does `predictions(-1)`, since `ahead` has to be from
   0 to 2^56. A caller may well write the first for "all that's left".
3. **A value that came can count as wasted.** With a `max_prediction` of 5, pass in 0 to 4 twice, then
   5, and finish. Only 5 was ever listed, and it came, but the hit rate is 50%, since two sweeps
   predicted it.
4. **Too many sweeps at once lose them all.** Seven blocks with rows of 4 that take turns are all
   found, and eight are 100% random, with nothing to tell that from noise.
5. **Large options are slow.** 20,000 numbers in scattered runs of 5 take 0.7 s with 256
   `max_candidates`, 10 s with 1,024 and 28 s with 2,048.

## 2027-01-09, at 35b0b35
The code is as the review above saw it, so I looked at what that left out: streams that change part
way, and use from another program. The options are the defaults unless others are given.
- One kind of work after another: scans, blocks or dense noise, and then 1 to 5 blocks. Also plain
  runs after more scans than there are places.
- Blocks that begin mid-row, take random turns, pause between rows, or have a number dropped,
  repeated or swapped, and 15,000 single blocks whose rows overlap or lie close.
- 1 to 16 scans with holes, blocks with holes, pages that are read several times each, a slow scan
  beside a fast one, and noise over 30 to 10,000 values.
- As an added package: a million numbers in a caller's test and development build, a caller that
  says `must only panic explicitly`, a copied tracker, an empty stream, `finish` twice, stored
  options that are invalid or huge, and stored patterns that are cut short or edited.

### Bug: after some short scans have ended, regular blocks can be called random for good
**Input.** Sixteen scans of 10 pages take turns, and end. Then four blocks with rows of 4 take turns:
```stet
var numbers = List<Int>()
for i in 0..10 { for scan in 1..=16 { numbers.push(1_000_000 * scan.pow(3) + i) } }
for row in 0..62_500 {
  for i in 0..4 {
    for block in 1..=4 { numbers.push(10.pow(12) * block.pow(3) + 100 * row + i) }
  }
}
report = untangle(numbers)
```
**The right answer** is the 16 scans and then 4 blocks, with a few thousand strays at most. The
blocks need 12 of the 16 places by README.md's 2d - 1, and options.stet says that the defaults suit
5. README.md says that a sweep which has ended can keep short candidates out "for 3 times as long as
it lasted, plus 3 times" `row_pause`, which is under 3,500 numbers here. Without the scans, the
package does give 4 sweeps, no strays and 999,952 hits.

**What it did.** All 1,000,000 numbers of the blocks were strays, and none was a hit. A `Tracker`
lists no prediction after position 230. On the first 6,250 rows, it's the same with a `row_pause` of
0, a `max_skip` of 4 or 256 `recent_strays`. With 100 random numbers between the scans and the
blocks, the blocks are found.

The same code with other counts gives these. Without the scans, each has one sweep for each block,
and no strays.

| Scans | Blocks | Row size | Rows | What came of the blocks |
|-|-|-|-|-|
| 10 | 3 | 3 | 100,000 | All 900,000 numbers are strays. |
| 16 | 2 | 5 | 100,000 | 466,682 of 1,000,000 are strays, at a steady rate to the end. |
| 16 | 1 | 5 | 200,000 | 91,720 of 1,000,000 are strays, at a steady rate to the end. |
| 16 | 3 | 5 | 60,000 | They're 30,007 sweeps. |

I drew 300 streams of 9 to 16 such scans, and then 40,000 numbers in 1 to 5 blocks with rows of 3 to
8. In 54 of them, over a tenth of the last 10,000 numbers were strays. With random turns that was so
in 3, and without the scans in none. All starts were random and far apart, so unlike the first
review's bug, this doesn't need round starts.

### For the owner to decide
These follow from what NOTES.md or README.md says, so I don't count them as bugs.
1. **`row_pause` doesn't protect rows of 4.** Pass in 100 rows of 4, from 1,000,000 and 100
   apart, with 100 random pages below 1,000 after each. Every row was strays in 50 of 50 streams,
   though the pause is a tenth of `row_pause`. With rows of 5, none was. NOTES.md lets such short rows
   go first, but README.md's line on `row_pause` names no least size.
2. **A thin scan is never found.** With 31 random numbers after each of its 500, a scan has 495 hits,
   and with 32 it's all strays. README.md sizes `recent_strays` only by the count of sweeps, and
   doesn't say that noise uses it up too.
3. **An edited pattern can report values that it never skipped.** The JSON
   `{"start":0,"stride":1,"size":3,"gaps":[{"after":10,"skipped":2}]}` is accepted. It expands to 0, 1
   and 2, and gives 10 and 11 as skipped. Gaps that are out of order are refused.
