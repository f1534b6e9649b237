// A caller can't give the package's types a format, so these use only what the package offers.

import json { Json }
import strides { Pattern, untangle }
import ./helpers { repeat, run }

data Trace { name: Text, patterns: List<Pattern> }
Trace is Json

test "a caller's own record can keep a description as JSON" {
  numbers = repeat(run(0, 1, 4), 100, 3)
  trace = Trace { name: "tile", patterns: untangle(numbers).sweeps.map(sweep => sweep.pattern) }
  expect json.decode<Trace>(json.encode(trace)).patterns.map(each => each.expand()) == [numbers]
}
