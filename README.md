# strides
Untangles the orderly sweeps that are mixed together in a stream of integers, such as file offsets
or page numbers. It describes each sweep in a few numbers, says what share looked random, and
predicts what comes next.

Add it to a Stet program with `stet add DIR local/strides`, where DIR is this folder.

```stet
import local/strides { Options, Tracker, untangle }

fn main() {
  // A stream that's still arriving: rows of 4 pages, 100 apart.
  var tracker = Tracker()
  for page in [0, 1, 2, 3, 100, 101, 102, 103, 200, 201, 202, 203, 300] {
    if tracker.push(page).finished is some(sweep) { Console.print("{sweep}") }
  }

  Console.print("{tracker.predictions(ahead: 4)}")  // [301, 302, 303, 400]
  for sweep in tracker.finish() {
    Console.print("{sweep}")  // 13 numbers from 0 by 1, in rows of 4 that start 100 apart
  }

  // A stream that you have all of: two runs and a stray.
  report = untangle([10, 500, 20, 499, 30, 7777, 498, 40, 497, 50, 496])
  Console.print("{report.sweeps[1].expand()}")  // [500, 499, 498, 497, 496]
  Console.print("{report.stats.strays} of {report.stats.numbers}")  // 1 of 11

  // A scan with holes, which may pass over up to 4 values at once.
  scan = untangle([0, 1, 2, 3, 4, 5, 8, 9, 11], Options { max_skip: 4 }).sweeps[0]
  Console.print("{scan}")  // 9 numbers from 0 by 1, with 3 values skipped
  Console.print("{scan.skipped_values()}")  // [6, 7, 10]
  Console.print("{scan.pattern.gaps[0]}")  // Gap { after: 6, skipped: 2 }

  // A file of 100 pages, with nothing to prepare past either end.
  var reader = Tracker(Options { min_prediction: 0, max_prediction: 99 })
  for page in 0..=96 { _ = reader.push(page) }
  Console.print("{reader.predictions(ahead: 8)}")  // [97, 98, 99]
}
```

demo/main.stet is a longer example.

| Call | What it does |
|-|-|
| `Tracker(options)` | Starts a stream. The options can be left out. |
| `tracker.push(number)` | Returns which candidate took the number, whether it was a hit, how many values were `skipped` to reach it, and any sweep that was finished to make room. The tracker doesn't keep that sweep. |
| `tracker.predictions(ahead)` | The next `ahead` values of each sweep that predicts, nearest first, without those outside the range. The default is 1. |
| `tracker.stats()` | The counts so far, with `random_share()` and `hit_rate()`. Each is none until there's something to measure. |
| `tracker.open_sweeps()` | The sweeps that aren't finished yet. |
| `tracker.finish()` | Ends the stream, and returns those sweeps. |
| `untangle(numbers, options)` | Does a whole stream at once, and also says which sweep each number is in. |
| `sweep.expand()` | The sweep's numbers, in order. |
| `sweep.skipped_values()` | The values that it passed over, in order. |
| `sweep.pattern` | Its description, as plain data that you can rebuild, or store as JSON or bytes: `start`, `stride`, `size`, `nesting` and `gaps`. It has `expand()` and `skipped_values()` too, and `at(index)` for an index of 0 or more. |

## How it decides
- A number goes to a candidate that expects it, or else to a sweep that may skip to it. Otherwise,
  if it's evenly spaced with two recent strays, the three start a candidate. Otherwise it's a stray.
  A stride may be negative or 0. Three that find no place stay strays, and start nothing later.
- Runs that take turns from round starts can line up with each other, as 4, 1008 and 2012 do after
  0, 1000 and 2000. So a number that's evenly spaced with four recent ones that no sweep took is
  kept for that run, unless its other line looks like a block's next row or a scan with holes. Such
  runs begin about four turns late. Where a turn is long enough to be a sweep, as with five runs by
  1 to 5, those first turns come out as sweeps of their own. Runs with one stride may come out as a
  block, which needs three places, so leave a few to spare. With none, some may stay strays.
- A candidate counts as a sweep once it has 3 + `confirmations` numbers. Until then its numbers
  count as strays, and they stay strays if it never does. It predicts once it has been confirmed
  since it last stopped.
- Three equal runs, one after another at a steady offset, become the rows of a block. Three equal
  blocks nest in the same way. A row needs at least three numbers. Rows that overlap, such as 0 to 7
  and then 4 to 11, often come out as interleaved runs instead, since the first row expects the 8.
- `max_candidates` limits the depth, since two rows of each level hold places while they wait for a
  third. Counting a plain run as 1 deep, a block that's d deep needs 2d - 1 places, beside those
  that other sweeps hold. So the default reaches 8 deep. A deeper one comes out as several sweeps:
  one that's 12 deep, with three of everything, as 81 that are 8 deep. With 23 places it's one.
- A block that follows other sweeps may lose numbers until those give up their places. If you lower
  `max_candidates`, leave two places to spare, or its rows can go on keeping each other out.
- A new block is confirmed by the numbers of its third row, apart from any that came before that
  row last stopped, and any that it skipped to.
- The hit rate is the share of predicted next values that came before their sweep stopped,
  skipped them, was finished or became a row of a block. It leaves out those that still may,
  values further ahead and values outside the range.
- `random_share()` is the share of strays. Noise with very few distinct values has almost none,
  since each value makes a sweep of stride 0. And with more sweeps at once than the options allow
  for, it can be 1, as it is by default for 8 blocks with rows of 4 that take turns.

| Option | Default | Meaning |
|-|-|-|
| `max_candidates` | 16 | How many progressions are followed at once. For blocks that are d deep, use at least 2d - 1. |
| `recent_strays` | 64 | How many of the latest strays may start one. For n sweeps that take turns, use at least 2n. |
| `confirmations` | 2 | How many expected numbers have to follow the first three. A sweep that has stopped needs this many again. |
| `patience` | 24 | A sweep misses each time that this many numbers go by without the one it expects. For n sweeps that take turns, use at least n. |
| `max_misses` | 3 | It stops predicting after this many misses in a row. |
| `row_pause` | 1000 | How many numbers may go by between a block's first rows, when short candidates want their places. It only protects rows of at least 3 + `confirmations` numbers, which is 5 by default. A shorter row is a short candidate itself, and can lose its place after a pause of `patience`. The higher it is, the longer a sweep that has really ended can keep short ones out: for 3 times as long as it lasted, plus 3 times this. |
| `max_skip` | 0 | The most values that a sweep may pass over at once, from 0 to 100. With 0, a hole ends its sweep. |
| `max_gaps` | 256 | The most gaps that one sweep may have. Each takes 16 bytes. |
| `min_prediction` | none | The lowest value worth preparing for. It may be any Int, and none sets no bound. |
| `max_prediction` | none | The highest value worth preparing for, in the same way. |

With the defaults, a number takes about 10 to 35 ns in a long sweep, and 170 ns if it's
random. bench/main.stet measures that. Noise with only about a hundred distinct values takes twice
as long. Large options cost much more: a random number takes about 2 µs with 256 `recent_strays` and
100 µs with 1,024, and short runs of equal size take about 17 µs a number with 256 `max_candidates`.

## The range
The range is `min_prediction` to `max_prediction`, with both included. If the lowest is above the
highest, nothing is listed.
- `predictions` gives the list that it would with no range, in the same order, without the values
  outside. A sweep looks no further ahead to make up for those, but its later values that lie inside
  are still listed.
- A value that was left out is never wasted, and is no hit if it comes.
- The range doesn't filter the stream. A sweep whose next value is outside still counts as one that
  predicts, so it keeps its place and its trust, and may skip.
- `predictions` stops looking into a sweep once it has left the range for good, or can only repeat
  its values, and an empty range answers at once. So a huge `ahead` gives all that's left of a file.
  It still takes time for each value until then, so keep `ahead` small if a sweep may be far from
  the range and moving toward it.
- Options that earlier releases stored read back with no bounds. But those releases refuse options
  in this release's bytes, even with no bounds, and ignore the bounds in its JSON.

## Skipping
With a `max_skip`, a sweep carries on past holes. A scan of 10,000 pages with a tenth missing is
about 600 sweeps by default, and 57% of it is predicted. With a `max_skip` of 4, it's usually 4 to 9
sweeps, and 89% is predicted.
- A sweep may skip if it's predicting, has fewer than `max_gaps` gaps, and reaches the number by
  passing over 1 to `max_skip` values of its pattern, all within Int's range. A block may skip
  across a row's end. The shortest skip wins, and then the sweep that had a number most recently.
- Those values are one gap, and one that comes late never fills it. A `Gap` says how many of the
  sweep's numbers came before it (`after`), and how many values were `skipped`. A pattern's `size`,
  `expand` and `at` leave them out, as the stats do. Its row sizes count them.
- A skip is no hit and no confirmation. It's one miss, on top of those from waiting, and misses stay
  in a row until the sweep gets the very number that it expects. A skip that makes `max_misses`
  keeps its number, but stops the sweep.
- Rows are equal if they cover equally many values, wherever their gaps are. Three become a block
  only if they have at most `max_gaps` gaps in all. The block keeps its third row's misses.

Its limits:
- Rows so close that the first can skip to the second become one run with gaps, and not a block.
  With a `max_skip` of 4, that goes for rows of 8 that start 12 apart, but not 13 apart. Each new
  row then costs a gap and a miss, so keep `max_skip` below the count of values between rows.
- Only a sweep that predicts can skip, so a hole among a run's first 3 + `confirmations` numbers
  still ends it. Until a block is found, a row that lacks its first or last value doesn't match.
- Where a scan starts among holes, it can be taken for interleaved runs of a larger stride, such as
  its odd and its even pages. They skip too, so they last. They're exact and are predicted about as
  well, but a long scan gets more of these chances each time that a sweep ends. Two million pages
  with a tenth missing came out as 3,603 sweeps, and as 23 with a `max_gaps` of a million and a
  `max_misses` of 8.
- A pattern whose gaps are out of order, or that has one after more numbers than its `size`, is
  refused when it's read from JSON or bytes, and panics if you build it. The package never made one,
  so all that it stored reads back, even if `stet check` asks you to give up `Pattern`'s old data.
- What releases without skipping stored reads back, with no gaps. But they refuse this release's
  bytes, and ignore the gaps in its JSON, which gives them the wrong numbers.

A number that's expected takes no longer with skipping. Any other is compared with up to `max_skip`
values of each sweep that predicts, at about 1 to 2 ns each, and more for a block. Among 16 runs, a
random number takes about 140 ns with a `max_skip` of 0, 250 ns with 4, and 2 µs with 100.
`at` takes time for each gap, so use `expand` to get many numbers.

## What's proved
With any numbers and any valid options:
- Each number is in exactly one place: a sweep, a candidate or the strays. The counts of numbers in
  sweeps and of strays add up to the numbers passed in, and each finished sweep is handed to you.
  The count in sweeps never falls.
- Expanding a sweep gives exactly the numbers that it took, in the order that they came. Those are
  just the numbers that `push` told you have its id, once you've followed what was `absorbed`.
- A sweep's numbers and its `skipped_values()` together are exactly its pattern, from its first
  number to its last. No gap is longer than `max_skip`, and no sweep has more than `max_gaps`.
- `open_sweeps` and `finish` return every unfinished sweep once, in the order that they began.
- `untangle` assigns each number to one sweep or to none. Each sweep expands to exactly the numbers
  assigned to it, in order, and the report's counts of numbers and strays agree with its sweeps.
  Each has at least 3 + `confirmations` numbers.
- A sweep predicts exactly when it has had enough confirmations since it last stopped, has missed
  fewer than `max_misses` times in a row, and its next value fits in an Int. That goes for a new
  block too. Each skip counts as one miss and as no confirmation, so a sweep never predicts after
  `max_misses` skips in a row.
- `predictions` lists exactly the next `ahead` values of those sweeps that lie in the range, nearest
  first and none twice. So it never lists a value outside, however far ahead you ask. A sweep's
  values end before the first one that doesn't fit in an Int.
- The range has no say in whether a candidate is a sweep, is trusted to predict, may skip to a
  number or may lose its place.
- A number counts as a hit exactly when `predictions()` listed it just before it came.
- One prediction is counted each time that a sweep takes a number and then predicts a next value in
  the range. It's wasted if it's no longer waiting and wasn't a hit. So if two sweeps predict the
  same value and it comes once, only one has a hit, and the other's may be wasted.
- The wasted count never falls. No count in a tracker's stats is negative, and both shares are from
  0 to 1.
- A number goes to a candidate if one expects it, or if a sweep may skip to it.
- So does a number that lines up with two strays that the tracker still holds, if a place is free or
  some candidate is idle, unless it's also evenly spaced with four numbers that the tracker
  remembers. An idle candidate has missed and isn't predicting. The new number counts toward its
  wait.
- An outcome reports a skip exactly when no candidate expects the number and some sweep may skip to
  it. Its `skipped` is then the shortest skip that's allowed.
- `push` finishes a sweep only when every place is taken, and only one that's idle.
- A tracker holds no more candidates and strays than the options allow, and remembers at most 4
  times `recent_strays` numbers besides. No description has more than 34 levels of `nesting`.
- `push`, `predictions`, `stats`, `open_sweeps`, `finish`, `untangle` and a sweep's `expand` and
  `skipped_values` always end, and no number in the stream makes them panic.

The proofs stop at these limits:
- They don't say that any sweep is found, so a stray may not be random.
- `ahead` has to be from 0 to 2^56, which is `Size.largest()`. Any other, such as `Int.max_value()`,
  panics at your call. So does an option that its type doesn't allow, such as a `patience` of 0.
- A tracker takes 2^56 numbers in all, which is over 20 years' worth, and `push` then panics. So
  a program that says `must not panic` can't use a tracker. `must only panic explicitly` works.
- They don't cover running out of memory or time. What `expand` and `predictions` take grows with
  the sweep's size and with `ahead`.
- Expanding a pattern that you've built or read yourself panics if its numbers don't fit in an Int.
  So does `skipped_values`, if those don't. `at` returns none instead.

## What's only tested
- That whole sweeps and blocks are found, and how deep they nest with a given `max_candidates`. The
  search for hidden sweeps uses starts that are random and far apart, and for plain runs round ones
  too.
- Which of several candidates gets a number, which strays are held and which of them start one,
  which numbers are remembered, and which are kept for a run.
- That the range never changes which sweep a number is in, or whether it's a stray, over a whole
  stream. Trackers with and without one are compared after every number.
- That `predictions` stops looking into a sweep soon after it has left the range or begun to repeat,
  and at once if the range is empty.
- That an outcome's `skipped` is the size of the gap that its sweep records.
- Which candidate loses its place, and that sweeps which have ended don't keep new ones out.
- The order of predictions that are equally far ahead, and that a range keeps it.
- That each share is the right fraction, and the hits and wasted predictions in `untangle`'s report.
- The text of a description, that patterns and options read back as stored, that damaged patterns
  don't, and `==` on sweeps.
- That a new program can add the package with no error, and that the example above prints what it
  shows. `stet test --scripts` checks both. That takes seconds, or about a minute the first time on
  a machine, since adding the package proves it. `sh slow/install.sh` always starts with an empty
  cache, and also releases the program, so run that by hand before you ship.

The tests include a comparison with a slow model on generated streams, and a search for sweeps that
were hidden in one.
