// A caller can't give the package's types a format, so these use only what the package offers.

import bytes { Bytes }
import codec
import json { Json }
import random
import strides { Gap, Options, Pattern, Rows, Stats, untangle }
import ./helpers { repeat, run, without }

data Trace { name: Text, patterns: List<Pattern> }
Trace is Json

test "a caller's own record can keep a description as JSON" {
  numbers = repeat(run(0, 1, 4), 100, 3)
  trace = Trace { name: "tile", patterns: untangle(numbers).sweeps.map(sweep => sweep.pattern) }
  expect json.decode<Trace>(json.encode(trace)).patterns.map(each => each.expand()) == [numbers]
}

data Kept { pattern: Pattern, options: Options, stats: Stats }
Kept is Json, Bytes

test "all the plain data reads back as it was written" (kept: Kept) {
  expect json.decode<Kept>(json.encode(kept)) == kept
  expect bytes.try_decode<Kept>(bytes.encode(kept)) == kept
}

test "a pattern is written as its parts, and rows of no numbers aren't read" {
  pattern = untangle(repeat(run(0, 1, 4), 100, 3)).sweeps[0].pattern
  text = json.encode(pattern)
  expect text == `{"start":0,"stride":1,"size":12,"nesting":[{"size":4,"offset":100}],"gaps":[]}`
  expect json.try_decode<Pattern>(text.replace(`"size":4`, `"size":0`)) is none
}

test "a description is stored with its gaps" {
  holes: List<Int> = [5, 206, 306, 307, 400]
  numbers = without(repeat(run(0, 1, 8), 100, 5)[..34], holes)
  pattern = untangle(numbers, Options { max_skip: 4 }).sweeps[0].pattern
  stored = each(
    json.try_decode<Pattern>(json.encode(pattern)),
    bytes.try_decode<Pattern>(bytes.encode(pattern)),
  )

  expect stored?.expand() == numbers and stored?.skipped_values() == holes
}

test "gaps that are empty or out of order aren't read" {
  text = `{"start":0,"stride":1,"size":4,"gaps":[{"after":2,"skipped":1},{"after":3,"skipped":5}]}`
  expect json.decode<Pattern>(text).expand() == [0, 1, 3, 9]
  (good, bad) = each((`:5`, `:0`), (`:5`, `:101`), (`:3`, `:2`), (`:3`, `:1`))
  expect json.try_decode<Pattern>(text.replace(good, bad)) is none
}

fn with_gap_after(count: Size) -> Text {
  `{"start":0,"stride":1,"size":3,"gaps":[{"after":` + "{count}" + `,"skipped":2}]}`
}

test "a gap that comes after more numbers than the pattern has isn't read" {
  expect json.try_decode<Pattern>(with_gap_after(each(10, 4))) is none
}

test "a gap may come before a pattern's last number, or just after it" {
  inside = json.decode<Pattern>(with_gap_after(2))
  expect inside.expand() == [0, 1, 4] and inside.skipped_values() == [2, 3]

  at_end = json.decode<Pattern>(with_gap_after(3))
  expect at_end.expand() == [0, 1, 2] and at_end.skipped_values() == [3, 4]
}

// A pattern's parts, with no rule between them. It's stored just as a pattern is.
data Loose { start: Int, stride: Int, size: Size, nesting: List<Rows> = [], gaps: List<Gap> = [] }
Loose is Json, Bytes

test "a pattern is read just when its numbers and skipped values leave no value out" (seed: u64) {
  var rng = random.new(seed)
  gaps = List.filled_by(rng.below(4), _ => Gap { after: rng.below(9), skipped: 1 + rng.below(3) })
  loose = Loose { start: 0, stride: 1, size: rng.below(8), gaps }
  stored = each(
    json.try_decode<Pattern>(json.encode(loose)),
    bytes.try_decode<Pattern>(bytes.encode(loose)),
  )

  if stored is some(pattern) {
    values = pattern.expand() + pattern.skipped_values()
    expect values.sorted() == run(0, 1, values.size)
  }

  places = gaps.map(gap => gap.after)
  expect (stored is not none) == (places == run(0, 1, loose.size + 1).filter(at => places.has(at)))
}

// These were written by the package before it had gaps.
const first_json = `{"start":0,"stride":1,"size":12,"nesting":[{"size":4,"offset":100}]}`
const first_bytes = "84f46121730482fcfa0001a10202c7fcfa1864040c"
const first_option_bytes = "818d83868d647c655c6de3889d9886a819e803100207184003"

fn from_hex(text: Str) -> List<u8> { codec.from_hex(text) else panic("it's hex") }

test "a description that the first release stored reads back" {
  stored =
    each(json.try_decode<Pattern>(first_json), bytes.try_decode<Pattern>(from_hex(first_bytes)))
  pattern = stored else panic("it reads back")
  expect pattern.expand() == run(0, 1, 4) + run(100, 1, 4) + run(200, 1, 4)
  expect pattern.gaps.is_empty()
}

// These were written by the package before it refused gaps past a pattern's end.
const holed_json = `{"start":0,"stride":1,"size":9,"nesting":[],`
  + `"gaps":[{"after":6,"skipped":2},{"after":8,"skipped":1}]}`

const holed_bytes = "859e22f46121730482fcfaa202a76699cb0602080100016009"

test "a description with gaps that an earlier release stored reads back" {
  stored =
    each(json.try_decode<Pattern>(holed_json), bytes.try_decode<Pattern>(from_hex(holed_bytes)))
  expect stored?.expand() == run(0, 1, 6) + [8, 9, 11]
}

data Setup { options: Options }
Setup is Json, Bytes

test "options that the first release stored read back" {
  expect bytes.try_decode<Setup>(from_hex(first_option_bytes))?.options == Options { patience: 7 }
}

test "options are stored with their range" {
  setup = Setup { options: Options { min_prediction: -5, max_prediction: 99 } }
  expect json.try_decode<Setup>(json.encode(setup)) == setup
  expect bytes.try_decode<Setup>(bytes.encode(setup)) == setup
}

// These were written by the package before it had a range.
const unbounded_json = `{"options":{"max_candidates":16,"recent_strays":64,"confirmations":2,`
  + `"patience":24,"max_misses":3,"row_pause":1000,"max_skip":4,"max_gaps":256}}`

const unbounded_bytes = "818d8388e9378d647c655c6de3885c919d9886a819000119e8031002181804184003"

test "options that were stored before there was a range read back with no bounds" {
  stored =
    each(json.try_decode<Setup>(unbounded_json), bytes.try_decode<Setup>(from_hex(unbounded_bytes)))
  expect stored?.options == Options { max_skip: 4, min_prediction: none, max_prediction: none }
}
