// Generates busy streams, in which sweeps collide, pause and reach the ends of Int's range.

import random
import strides { Options }
import ./helpers { repeat, run }

pub fn any_options(edit rng: random.Rng) -> Options {
  if rng.below(4) == 0 { return Options {} }
  Options {
    max_candidates: 1 + rng.below(7),
    recent_strays: 2 + rng.below(10),
    confirmations: rng.below(5),
    patience: 1 + rng.below(5),
    max_misses: 1 + rng.below(3),
    row_pause: [0, 3, 20, 1000][rng.below(4)],
  }
}

pub fn any_stream(edit rng: random.Rng) -> List<Int> {
  range = [8, 60, 100_000][rng.below(3)]
  var sources = List.filled_by(1 + rng.below(3), _ => List<Int>()), numbers = List<Int>()
  var current = 0
  switch_odds = 1 + rng.below(12)
  noise_odds = 2 + rng.below(30)
  for _ in 0..300 {
    if rng.below(switch_odds) == 0 { current = rng.below(sources.size) }
    if sources[current].is_empty() { sources[current] = any_sweep(edit rng, range) }
    numbers.push(
      if rng.below(noise_odds) == 0 { rng.below(range) } else { sources[current].remove(0) }
    )
  }

  // Wrapping is meant here: it makes numbers that would line up if the tracker wrapped too.
  scale = [1, 1, 1, 1 << 58][rng.below(4)]
  shift = [0, 0, Int.max_value() - range / 2][rng.below(3)]
  numbers.map(number => number *% scale +% shift)
}

fn any_sweep(edit rng: random.Rng, range: Int) -> List<Int> {
  var numbers = run(rng.below(range), rng.below(7) - 3, 2 + rng.below(6))
  for _ in 0..rng.below(3) {
    numbers = repeat(numbers, rng.below(range) - range / 2, 2 + rng.below(3))
  }

  numbers
}
