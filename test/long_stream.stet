// Passes three million numbers through a tracker: a run, a block of blocks, and noise.

import random
import strides { Pattern, Rows, Tracker }

const each_size = 1_000_000

fn main() {
  var tracker = Tracker(), rng = random.new(7)
  for step in 0..each_size {
    volume = step / 5000 * 1_000_003 + step % 5000 / 100 * 4096 + step % 100 * 8
    for number in [-1 - step * 512, volume, (1 << 50) + rng.below(1 << 50)] {
      _ = tracker.push(number)
    }
  }

  nesting = [Rows { size: 100, offset: 4096 }, Rows { size: 5000, offset: 1_000_003 }]
  expected = [
    Pattern { start: -1, stride: -512, size: each_size },
    Pattern { start: 0, stride: 8, size: each_size, nesting },
  ]

  found = tracker.finish().map(sweep => sweep.pattern)
  stats = tracker.stats()
  if found != expected { panic("expected {expected}, but found {found}") }
  if stats.strays != each_size { panic("expected just the noise to be strays: {stats}") }
  if stats.hits * 100 <= stats.in_sweeps * 99 { panic("expected over 99% hits: {stats}") }
}
