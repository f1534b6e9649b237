# Reviews

## 2027-01-09, at 7f051d6
I called the package from programs of my own, with the default options unless others are given.
- From known answers: 2 to 16 runs in turn, with random, round and close starts; 15,000 blocks that
  are 3 deep; 1 to 8 blocks in turn; transposes, matrix products, stencils and repeated scans.
- 20,000 streams with holes, each with and without a range. The sweeps, the order of predictions,
  the hits, `untangle`'s stats, and patterns read back from JSON and bytes all agreed.
- Numbers and options at Int's ends, a block with 1.6 million gaps, aligned offsets, a large
  `ahead`, large options, and README.md's figures for a scan with a tenth missing.

### Bug: three plain runs that take turns can be called 100% random
**Input.** Three arrays of 4-, 8- and 12-byte items, a million bytes apart, are read side by side:
```stet
var numbers = List<Int>()
for i in 0..10_000 { numbers.extend([4 * i, 1_000_000 + 8 * i, 2_000_000 + 12 * i]) }
report = untangle(numbers)
```
**The right answer** is three sweeps of about 10,000 numbers, by 4, 8 and 12, with almost no strays.
Untangling such runs is what SPEC.md asks for, and three are well within README.md's advice on
options. NOTES.md says that sweeps whose first numbers line up by chance "then begin one number
late". With the third array at 2,000,001, the package does give three sweeps and 29,985 hits.

**What it did.** It found no sweep and 30,000 strays, so the random share is 1. A `Tracker` lists no
prediction at any point. It's the same with a `max_skip` of 4, or with 256 `max_candidates` and 256
`recent_strays`. Other inputs, of 10,000 turns each:
- A walk from both ends around a fixed middle, `[i, 50_000, 100_000 - i]`, is all strays too.
- So are four runs that start a million apart, by 1, 2, 3 and 4.
- Five, by 1 to 5, come out as 10,000 sweeps of 5 numbers, with no hit and 10,000 wasted.

It isn't rare with round starts. I drew strides from 4, 8, 12 and 16 for runs of 1,000 numbers that
start a million apart. Over 500 numbers were strays in 25 of 300 streams with 3 runs, and in 139 of
300 with 8. With starts drawn at random below 2^40, that never happened.

### For the owner to decide
These follow from what README.md or the types say, so I don't count them as bugs.
1. **A huge `ahead` can hang even with a range.** With a range of 0 to 99, read 0 to 99 three times.
   `predictions(1_000_000_000)` takes 19 s to list 100 values, so the largest `ahead` would take
   decades. It takes 11 s after five 7s, and 11 s with the empty range 0 to -1 and a scan down from
   2^40. README.md both offers a huge `ahead` and warns of this, but the stream decides which applies.
2. **`predictions(Int.max_value())` panics,** as does `predictions(-1)`, since `ahead` has to be from
   0 to 2^56. A caller may well write the first for "all that's left".
3. **A value that came can count as wasted.** With a `max_prediction` of 5, pass in 0 to 4 twice, then
   5, and finish. Only 5 was ever listed, and it came, but the hit rate is 50%, since two sweeps
   predicted it.
4. **Too many sweeps at once lose them all.** Seven blocks with rows of 4 that take turns are all
   found, and eight are 100% random, with nothing to tell that from noise.
5. **Large options are slow.** 20,000 numbers in scattered runs of 5 take 0.7 s with 256
   `max_candidates`, 10 s with 1,024 and 28 s with 2,048.
