// A caller can't give the package's types a format, so these use only what the package offers.

import bytes { Bytes }
import json { Json }
import strides { Options, Pattern, Stats, untangle }
import ./helpers { repeat, run }

data Trace { name: Text, patterns: List<Pattern> }
Trace is Json

test "a caller's own record can keep a description as JSON" {
  numbers = repeat(run(0, 1, 4), 100, 3)
  trace = Trace { name: "tile", patterns: untangle(numbers).sweeps.map(sweep => sweep.pattern) }
  expect json.decode<Trace>(json.encode(trace)).patterns.map(each => each.expand()) == [numbers]
}

data Kept { pattern: Pattern, options: Options, stats: Stats }
Kept is Json, Bytes

test "all the plain data reads back as it was written" (kept: Kept) {
  expect json.decode<Kept>(json.encode(kept)) == kept
  expect bytes.try_decode<Kept>(bytes.encode(kept)) == kept
}

test "a pattern is written as its parts, and rows of no numbers aren't read" {
  pattern = untangle(repeat(run(0, 1, 4), 100, 3)).sweeps[0].pattern
  text = json.encode(pattern)
  expect text == `{"start":0,"stride":1,"size":12,"nesting":[{"size":4,"offset":100}]}`
  expect json.try_decode<Pattern>(text.replace(`"size":4`, `"size":0`)) is none
}
