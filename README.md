# strides
Untangles the orderly sweeps that are mixed together in a stream of integers, such as file offsets
or page numbers. It describes each sweep in a few numbers, says what share looked random, and
predicts what comes next.

Add it to a Stet program with `stet add DIR local/strides`, where DIR is this folder.

```stet
import local/strides { Tracker, untangle }

fn main() {
  // A stream that's still arriving: rows of 4 pages, 100 apart.
  var tracker = Tracker()
  for page in [0, 1, 2, 3, 100, 101, 102, 103, 200, 201, 202, 203, 300] {
    if tracker.push(page).finished is some(sweep) { Console.print("{sweep}") }
  }

  Console.print("{tracker.predictions(ahead: 4)}")  // [301, 302, 303, 400]
  for sweep in tracker.finish() {
    Console.print("{sweep}")  // 13 numbers from 0 by 1, in rows of 4 that start 100 apart
  }

  // A stream that you have all of: two runs and a stray.
  report = untangle([10, 500, 20, 499, 30, 7777, 498, 40, 497, 50, 496])
  Console.print("{report.sweeps[1].expand()}")  // [500, 499, 498, 497, 496]
  Console.print("{report.stats.strays} of {report.stats.numbers}")  // 1 of 11
}
```

demo/main.stet is a longer example.

| Call | What it does |
|-|-|
| `Tracker(options)` | Starts a stream. The options can be left out. |
| `tracker.push(number)` | Returns which candidate took the number, whether it was a hit, and any sweep that was finished to make room. The tracker doesn't keep that sweep. |
| `tracker.predictions(ahead)` | The next `ahead` values of each sweep that predicts, nearest first. The default is 1. |
| `tracker.stats()` | The counts so far, with `random_share()` and `hit_rate()`. Each is none until there's something to measure. |
| `tracker.open_sweeps()` | The sweeps that aren't finished yet. |
| `tracker.finish()` | Ends the stream, and returns those sweeps. |
| `untangle(numbers, options)` | Does a whole stream at once, and also says which sweep each number is in. |
| `sweep.expand()` | The sweep's numbers, in order. |
| `sweep.pattern` | Its description, as plain data that you can rebuild, or store as JSON or bytes: `start`, `stride`, `size` and `nesting`. It has `expand()` too, and `at(index)` for an index of 0 or more. |

## How it decides
- A number goes to a candidate that expects it. Otherwise, if it's evenly spaced with two recent
  strays, the three start a candidate. Otherwise it's a stray. A stride may be negative or 0.
- A candidate counts as a sweep once it has 3 + `confirmations` numbers. Until then its numbers
  count as strays, and they stay strays if it never does. It predicts once it has been confirmed
  since it last stopped.
- Three equal runs, one after another at a steady offset, become the rows of a block. Three equal
  blocks nest in the same way. A row needs at least three numbers. Rows that overlap, such as 0 to 7
  and then 4 to 11, often come out as interleaved runs instead, since the first row expects the 8.
- `max_candidates` limits the depth, since two rows of each level hold places while they wait for a
  third. Counting a plain run as 1 deep, a block that's d deep needs 2d - 1 places, beside those
  that other sweeps hold. So the default reaches 8 deep. A deeper one comes out as several sweeps:
  one that's 12 deep, with three of everything, as 81 that are 8 deep. With 23 places it's one.
- A new block is confirmed by the numbers of its third row, apart from any that came before that
  row last stopped.
- The hit rate is the share of predicted next values that came before their sweep stopped, was
  finished or became a row of a block. It leaves out those that still may, and values further ahead.
- `random_share()` is the share of strays. Noise with very few distinct values has almost none,
  since each value makes a sweep of stride 0. And with more sweeps at once than the options allow
  for, it can be 1, as it is by default for 8 blocks with rows of 4 that take turns.

| Option | Default | Meaning |
|-|-|-|
| `max_candidates` | 16 | How many progressions are followed at once. For blocks that are d deep, use at least 2d - 1. |
| `recent_strays` | 64 | How many of the latest strays may start one. For n sweeps that take turns, use at least 2n. |
| `confirmations` | 2 | How many expected numbers have to follow the first three. A sweep that has stopped needs this many again. |
| `patience` | 24 | A sweep misses each time that this many numbers go by without the one it expects. For n sweeps that take turns, use at least n. |
| `max_misses` | 3 | It stops predicting after this many misses in a row. |
| `row_pause` | 1000 | How many numbers may go by between a block's first rows, when short candidates want their places. The higher it is, the longer a sweep that has really ended can keep those out. |

With the defaults, a number takes about 10 to 35 ns in a long sweep, and 170 ns if it's
random. bench/main.stet measures that. Large options cost much more: a random number takes about
2 µs with 256 `recent_strays` and 100 µs with 1,024, and short runs of equal size take about 17 µs a
number with 256 `max_candidates`.

## What's proved
With any numbers and options:
- Each number is in exactly one place: a sweep, a candidate or the strays. The counts of numbers in
  sweeps and of strays add up to the numbers passed in, and each finished sweep is handed to you.
  The count in sweeps never falls.
- Expanding a sweep gives exactly the numbers that it took, in the order that they came. Those are
  just the numbers that `push` told you have its id, once you've followed what was `absorbed`.
- `open_sweeps` and `finish` return every unfinished sweep once, in the order that they began.
- `untangle` assigns each number to one sweep or to none. Each sweep expands to exactly the numbers
  assigned to it, in order, and the report's counts of numbers and strays agree with its sweeps.
  Each has at least 3 + `confirmations` numbers.
- A sweep predicts exactly when it has had enough confirmations since it last stopped, has missed
  fewer than `max_misses` times in a row, and its next value fits in an Int. That goes for a new
  block too.
- `predictions` lists exactly the next `ahead` values of those sweeps, nearest first and none twice.
  A sweep's values end before the first one that doesn't fit in an Int.
- A number counts as a hit exactly when `predictions()` listed it just before it came.
- A prediction is counted whenever the sweep that took a number goes on to predict. The wasted ones
  are those that neither came true nor are still waiting, and their count never falls. No count in
  a tracker's stats is negative, and both shares are from 0 to 1.
- A number that a candidate expects always goes to a candidate. So does one that lines up with two
  strays that the tracker still holds, if a place is free or some candidate is idle. That's one
  that has missed and isn't predicting, once the new number has gone by too.
- `push` finishes a sweep only when every place is taken, and only one that's idle.
- A tracker holds no more candidates and strays than the options allow, and no description has more
  than 34 levels of `nesting`.
- `push`, `predictions`, `stats`, `open_sweeps`, `finish`, `untangle` and a sweep's `expand` always
  end, and no integer makes them panic.

The proofs stop at these limits:
- A tracker takes 2^56 numbers in all, which is over 20 years' worth, and `push` then panics. So
  a program that says `must not panic` can't use a tracker. `must only panic explicitly` works.
- They don't cover running out of memory or time. What `expand` and `predictions` take grows with
  the sweep's size and with `ahead`, even for a sweep that only repeats the same values.
- Expanding a pattern that you've built or read yourself panics if its numbers don't fit in an Int.
  `at` returns none instead.

## What's only tested
- That whole sweeps and blocks are found, and how deep they nest with a given `max_candidates`.
- Which of several candidates gets a number, which strays are held and which of them start one.
- Which candidate loses its place, and that sweeps which ended long ago don't keep new ones out.
- The order of predictions that are equally far ahead.
- That each share is the right fraction, and the hits and wasted predictions in `untangle`'s report.
- The text of a description, that a pattern reads back as it was stored, and `==` on sweeps.
- That a new program can add the package with no error, and that the example above prints what it
  shows.

The tests include a comparison with a slow model on generated streams, and a search for sweeps that
were hidden in one.
