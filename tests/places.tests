// Which candidates keep their places, when there aren't enough for all.

import random
import strides { untangle }
import ./helpers { interleave, noise, repeat, run }
import ./streams { any_options, any_stream }

test "sweeps that ended long ago don't keep narrow blocks from being found" {
  old_sweeps = noise(16).flat_map(start => run(-start, 1, 6))
  blocks = noise(5).map(start => repeat(run(1000 * start, 1, 4), 1000, 50))
  report = untangle(old_sweeps + noise(4000) + interleave(blocks))
  expect report.stats.strays == 4000
  expect report.sweeps[16..].map(sweep => sweep.expand()) == blocks
}

test "what came long ago makes no difference to what's found now" (seed: u64) {
  var rng = random.new(seed)
  options = any_options(edit rng)

  // The past is moved well away from the present's numbers, so that none of its sweeps resumes.
  past = any_stream(edit rng).map(number => number +% (1 << 45))
  present = noise(4000) + any_stream(edit rng)

  fresh = untangle(present, options)
  used = untangle(past + present, options)
  found = used.sweeps.filter(sweep => sweep.last_position >= past.size)
  expect found.map(sweep => sweep.pattern) == fresh.sweeps.map(sweep => sweep.pattern)
  expect used.stats.hits == untangle(past, options).stats.hits + fresh.stats.hits
}
