// Which candidates keep their places, when there aren't enough for all.

import strides { untangle }
import ./helpers { interleave, noise, repeat, run }

test "sweeps that ended long ago don't keep narrow blocks from being found" {
  old_sweeps = noise(16).flat_map(start => run(-start, 1, 6))
  blocks = noise(5).map(start => repeat(run(1000 * start, 1, 4), 1000, 50))
  report = untangle(old_sweeps + noise(4000) + interleave(blocks))
  expect report.stats.strays == 4000
  expect report.sweeps[16..].map(sweep => sweep.expand()) == blocks
}
