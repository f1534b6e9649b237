# strides
File offsets, page numbers and record ids often hide several orderly sweeps that are mixed together.
This package untangles them. You pass in integers, and it describes each sweep in a few numbers,
says what share looked random, and predicts the values that are worth preparing for.

- A **sweep** is a **run** of evenly spaced numbers, such as 10, 20, 30, 40, 50, or a **block**,
  whose rows are equal runs at a steady offset. Its **stride** is the step within a run.
- A **stray** is a number that's in no sweep.
- A **candidate** is a possible sweep that's being followed. It counts as a sweep once enough
  numbers have **confirmed** it, by coming as it expected.
- A tracker follows only a few candidates at once, and each of them holds one **place**.
- A sweep **misses** when its next number is long in coming. After several misses it **stops**
  predicting, though it may resume. It's **finished** when it loses its place or the stream ends.
- A predicted next value is a **hit** if it comes in time, and is **wasted** if it doesn't.

## Using it
Add it to a Stet program with `stet add DIR local/strides`, where DIR is this folder. Put this
example in src/main.stet, and `stet run` prints what its comments show.

```stet
import local/strides { Options, Tracker, untangle }

fn main() {
  // A stream that's still arriving: rows of 4 pages, 100 apart.
  var tracker = Tracker()
  for page in [0, 1, 2, 3, 100, 101, 102, 103, 200, 201, 202, 203, 300] {
    if tracker.push(page).finished is some(sweep) { Console.print("{sweep}") }
  }

  Console.print("{tracker.predictions(ahead: 4)}")  // [301, 302, 303, 400]
  for sweep in tracker.finish() {
    Console.print("{sweep}")  // 13 numbers from 0 by 1, in rows of 4 that start 100 apart
  }

  // A stream that you have all of: two runs and a stray.
  report = untangle([10, 500, 20, 499, 30, 7777, 498, 40, 497, 50, 496])
  Console.print("{report.sweeps[1].expand()}")  // [500, 499, 498, 497, 496]
  Console.print("{report.stats.strays} of {report.stats.numbers}")  // 1 of 11

  // A scan with holes, which may pass over up to 4 values at once.
  scan = untangle([0, 1, 2, 3, 4, 5, 8, 9, 11], Options { max_skip: 4 }).sweeps[0]
  Console.print("{scan}")  // 9 numbers from 0 by 1, with 3 values skipped
  Console.print("{scan.skipped_values()}")  // [6, 7, 10]
  Console.print("{scan.pattern.gaps[0]}")  // Gap { after: 6, skipped: 2 }

  // A file of 100 pages, with nothing to prepare past either end.
  var reader = Tracker(Options { min_prediction: 0, max_prediction: 99 })
  for page in 0..=96 { _ = reader.push(page) }
  Console.print("{reader.predictions(ahead: 8)}")  // [97, 98, 99]
}
```

For a longer example, run `stet run demo/main.stet` in this folder.

| Call | What it does |
|-|-|
| `tracker.push(number)` | Says which candidate took the number and whether it was a hit. It also hands you any sweep that it finished, which the tracker doesn't keep. |
| `tracker.predictions(ahead)` | Lists the next `ahead` values of each sweep that predicts, or just one by default. |
| `tracker.stats()` | Returns the counts so far. Their `random_share()` and `hit_rate()` are none until there's something to measure. |
| `tracker.open_sweeps()` | Returns the sweeps that aren't finished yet. |
| `tracker.finish()` | Ends the stream, and returns those sweeps. |
| `untangle(numbers, options)` | Does a whole stream at once, and says which sweep each number is in. |
| `sweep.pattern` | Is the sweep's description, as plain data: `start`, `stride`, `size`, `nesting` and `gaps`. Like the sweep, it has `expand()` and `skipped_values()`. It also has `at(index)`, for an index of 0 or more. |

## What's proved
These hold for any numbers and any valid options.
- Every number is counted once, in a sweep or as a stray, and the count in sweeps never falls.
- You are given every sweep, and each has at least 3 + `confirmations` numbers. `open_sweeps`,
  `finish` and `untangle` list them in the order that they began.
- A sweep expands to exactly the numbers that `untangle` assigned to it, in order, or that `push`
  gave its id, once you've followed what was `absorbed`. Those and its skipped values make up its
  whole pattern, with no more or longer gaps than the options allow.
- A sweep predicts exactly when it has had enough confirmations since it last stopped, has missed
  fewer than `max_misses` times in a row, and its next value fits in an Int. A skip counts as one
  miss, and as no confirmation.
- `predictions` lists exactly the next `ahead` values of those sweeps that lie in your range,
  nearest first and none twice. A sweep's values end before the first that doesn't fit in an Int.
- A number is a hit exactly when `predictions()` listed it just before it came. Every other next
  value that was predicted in the range is still waiting or is wasted. Both shares are from 0 to 1.
- A number goes to a candidate if one expects it. Otherwise, if any sweep may skip to it, it goes to
  a candidate, and the outcome reports the shortest such skip.
- A number that's evenly spaced with two strays that are still held goes to a candidate too, if a
  place is free or its holder is idle, unless it's also evenly spaced with four remembered numbers.
  An idle candidate is one that has missed and isn't predicting.
- `push` finishes a sweep only when every place is taken, and only one that's idle by then.
- The range has no say in whether a candidate is a sweep, predicts, may skip or may lose its place.
- A tracker holds no more candidates and strays than the options allow, and remembers at most 4
  times `recent_strays` other numbers.
- A tracker's calls, `untangle`, and a sweep's `expand` and `skipped_values` always end, and no
  number in the stream makes them panic.

## What's only tested
**It isn't proved that any sweep is found,** so a stray may not be random. The tests hide sweeps in
generated streams and look for them, and compare the tracker with a slow model. They also cover:
- which candidate gets a number or loses its place, and which strays are held or start a candidate
- how deep blocks nest, and that sweeps which have ended don't keep new ones out
- that the range never changes which sweep a number is in, over a whole stream
- the order of predictions that are equally far ahead, and that a huge `ahead` answers promptly
- that each share is the right fraction, that an outcome's `skipped` matches its sweep's gap, and
  the hits and waste in `untangle`'s report
- the text of a description, `==` on sweeps, and stored data
- that a new program can add the package, and that the example prints what it shows

`stet prove` checks the proofs, and `stet test --scripts` runs the tests. Before you ship, run
`sh slow/install.sh` too, which takes a few minutes to release the example from an empty cache.

## Options
| Option | Default | Meaning |
|-|-|-|
| `max_candidates` | 16 | This is the number of places. See Limits for how many you need. |
| `recent_strays` | 64 | This many of the latest strays may start a candidate. Noise uses them up too, so use at least twice the count of sweeps and noise in one turn. With 32 random numbers after each of its own, a scan needs 66. |
| `confirmations` | 2 | This many expected numbers have to follow a candidate's first three. A sweep that has stopped needs this many again. |
| `patience` | 24 | A candidate misses each time that this many numbers go by without the one it expects. For n sweeps that take turns, use at least n. |
| `max_misses` | 3 | A sweep stops after this many misses in a row. |
| `row_pause` | 1000 | This many numbers may go by between a block's first rows, while short candidates want their places. A sweep that has ended can keep those out for 3 times this, plus 3 times as long as it lasted. |
| `max_skip` | 0 | A sweep may pass over this many values at once, up to 100. With 0, a hole ends its sweep. |
| `max_gaps` | 256 | One sweep may have this many gaps, at 16 bytes each. |
| `min_prediction`, `max_prediction` | none | These are the lowest and highest values worth preparing for, which make up the **range**. |

## The finer rules
**Runs.** A number goes to a candidate that expects it, or else to a sweep that may skip to it.
Otherwise it starts a candidate if it's evenly spaced with two recent strays, by any stride,
including 0. A candidate's numbers count as strays until it has 3 + `confirmations` of them.

Runs that take turns from round starts can line up with each other, as 0, 1000 and 2000 do. So a
number that's evenly spaced with four recent ones that no sweep took is usually kept for that run.
Such runs begin about four turns late, and a long first turn may come out as a sweep itself.

**Blocks.** Three equal runs, one after another at a steady offset, become a block, and three equal
blocks nest in the same way. A new block is confirmed by the numbers of its third row since that row
last stopped, apart from any that it skipped to. Its last row may be short.

**Skipping.** With a tenth of its pages missing, a scan of 10,000 is about 600 sweeps. With a
`max_skip` of 4 it's a handful, and about 90% of it is predicted.
- A sweep may skip while it predicts and has fewer than `max_gaps` gaps, even across a row's end.
  The shortest skip wins, and then the sweep that had a number most recently.
- The values that it passes over are one gap, which comes `after` a count of its numbers. One that
  comes late never fills it. Row sizes count them, but `size`, `expand`, `at` and the stats don't.
- A skip is no hit and no confirmation. It's one more miss, and misses stay in a row until the sweep
  gets the very number that it expects. A skip that stops a sweep still keeps its number.
- Rows are equal if they cover equally many values, and join only if they have at most `max_gaps`
  gaps in all. The block keeps its third row's misses.

**The range.** Values outside it are left out of `predictions`, and the rest keep their order. A
sweep looks no further ahead to make up for them, and they're never hits or wasted. The range
doesn't filter the stream, so a sweep outside it carries on as usual. If the lowest value is above
the highest, nothing is listed.

**The hit rate.** It's the share of predicted next values that came before their sweep stopped,
skipped them, was finished or became a row. It leaves out those that still may come. If two sweeps
predict a value that comes once, only one has a hit.

## Limits
**Places**
- A run needs one place, and a block that's d deep needs 2d - 1, counting a run as 1 deep. So the
  default suits 16 runs, 5 plain blocks, or one block that's 8 deep. A deeper one comes out in
  pieces, and no description has more than 34 levels of `nesting`.
- Leave two places to spare for blocks that follow other sweeps, and four for runs that take turns
  from round starts. With fewer, some of their numbers can stay strays for good.
- With too many sweeps at once, everything can look random, as 8 blocks with rows of 4 do by
  default. Noise with very few distinct values looks orderly, since each makes a run of stride 0.

**Shapes**
- Two equal runs stay two sweeps, and rows of two numbers come out as two runs. Rows that overlap,
  such as 0 to 7 and then 4 to 11, often come out as runs too.
- `row_pause` only protects rows of at least 3 + `confirmations` numbers. A shorter row can lose its
  place after a pause of `patience`.
- Rows so close that one can skip to the next become a run with gaps, so keep `max_skip` below the
  count of values between rows.
- A hole among a run's first 3 + `confirmations` numbers still ends it. Until a block is found, a
  row that lacks its first or last value doesn't match.
- A scan that starts among holes can be taken for several runs, such as its odd and even pages. With
  a `max_skip` of 4, two million pages with a tenth missing come out as several thousand sweeps, or
  about twenty with a `max_gaps` of a million and a `max_misses` of 8.

**Time and memory,** which the proofs don't cover
- A number takes tens of nanoseconds in a long sweep, and a few hundred if it's random, as
  bench/main.stet measures. Large options cost far more: a few microseconds with a `max_skip` of 100
  or 256 `recent_strays`, tens with 256 `max_candidates`, and over 100 with 1,024 `recent_strays`.
- `predictions` stops looking into a sweep once it has left the range for good or only repeats, so a
  huge `ahead` gives all that's left of a file. Until then each value takes time, so keep `ahead`
  small if a sweep may be far from the range and moving toward it.
- `at` takes time for each gap, so use `expand` to get many numbers.

**Panics**
- Your call panics if `ahead` isn't from 0 to 2^56, which is `Size.largest()`, or if an option is
  invalid, such as a `patience` of 0.
- `push` panics after 2^56 numbers, which is over 20 years' worth. So a program that uses a tracker
  can say `must only panic explicitly`, but not `must not panic`.
- A pattern that you've built or read yourself panics in `expand` or `skipped_values` if those
  values don't fit in an Int. `at` returns none instead.

## Stored data
You can store a `Pattern` as JSON or bytes, and `Options` and `Stats` inside a record of your own.
- All that earlier releases stored reads back, even if `stet check` asks you to give up `Pattern`'s
  old data. Older patterns have no gaps, and older options have no range.
- Releases from before skipping refuse today's bytes, and ignore the gaps in today's JSON, which
  gives them the wrong numbers. Those from before the range refuse today's options as bytes, and
  ignore their bounds in JSON.
- A pattern is refused when it's read if its gaps are out of order, or if one comes after more
  numbers than its `size`. Building such a pattern panics.
