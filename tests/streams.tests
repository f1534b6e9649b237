// Draws options, sweeps and streams for the tests that generate their inputs.

import random
import strides { Options }
import ./helpers { repeat, run }

pub fn any_options(edit rng: random.Rng) -> Options {
  max_skip = [0, 0, 1, 2, 4, 100][rng.below(6)]
  if rng.below(4) == 0 { return Options { max_skip } }
  Options {
    max_candidates: 1 + rng.below(7),
    recent_strays: 2 + rng.below(10),
    confirmations: rng.below(5),
    patience: 1 + rng.below(5),
    max_misses: 1 + rng.below(3),
    row_pause: [0, 3, 20, 1000][rng.below(4)],
    max_skip,
    max_gaps: [0, 1, 2, 3, 256, 256][rng.below(6)],
  }
}

// The bounds are at or beside the stream's own numbers, so that its sweeps cross them. Either may
// be left out, and now and then the lowest is above the highest.
pub fn with_any_range(edit rng: random.Rng, options: Options, numbers: [Int]) -> Options {
  var bounds = List.filled_by(2, _ => numbers[rng.below(numbers.size)] +% (rng.below(3) - 1))
  if rng.below(8) > 0 { bounds.sort() }
  Options {
    ..options,
    min_prediction: if rng.below(4) > 0 { bounds[0] } else { none },
    max_prediction: if rng.below(4) > 0 { bounds[1] } else { none },
  }
}

// A busy stream, in which sweeps collide, pause, have holes and reach the ends of Int's range.
pub fn any_stream(edit rng: random.Rng) -> List<Int> {
  range = [8, 60, 100_000][rng.below(3)]
  var sources = List.filled_by(1 + rng.below(3), _ => List<Int>()), numbers = List<Int>()
  var current = 0
  switch_odds = 1 + rng.below(12)
  noise_odds = 2 + rng.below(30)
  has_holes = rng.below(2) == 0
  for _ in 0..300 {
    if rng.below(switch_odds) == 0 { current = rng.below(sources.size) }
    if sources[current].is_empty() {
      sources[current] = any_colliding_sweep(edit rng, range, has_holes)
    }

    numbers.push(
      if rng.below(noise_odds) == 0 { rng.below(range) } else { sources[current].remove(0) }
    )
  }

  // Wrapping is meant here: it makes numbers that would line up if the tracker wrapped too.
  scale = [1, 1, 1, 1 << 58][rng.below(4)]
  shift = [0, 0, Int.max_value() - range / 2][rng.below(3)]
  numbers.map(number => number *% scale +% shift)
}

// A short run or block that starts below `range`, where it's likely to cross others and itself.
fn any_colliding_sweep(edit rng: random.Rng, range: Int, has_holes: Bool) -> List<Int> {
  // A row has to be wider to skip before it's in a block.
  width = 2 + rng.below(if has_holes { 12 } else { 6 })
  var numbers = run(rng.below(range), rng.below(7) - 3, width)
  for _ in 0..rng.below(3) {
    numbers = repeat(numbers, rng.below(range) - range / 2, 2 + rng.below(3))
  }

  if not has_holes { return numbers }

  // Holes that avoid a row's first numbers and its last are likelier to leave a block.
  is_gentle = rng.below(2) == 0
  hole_odds = 2 + rng.below(8)
  var kept = List<Int>()
  for index, number in numbers {
    may_go = if is_gentle { 5 <= index % width < width - 1 } else { index > 0 }
    if not (may_go and rng.below(hole_odds) == 0) { kept.push(number) }
  }

  kept
}

// Numbers that are this far apart don't line up by chance.
pub fn far_off(edit rng: random.Rng) -> Int { rng.below(1 << 50) - (1 << 49) }

// A run or a block of a certain depth, whose rows are far from each other and from everything else.
pub fn any_isolated_sweep(edit rng: random.Rng, depth: Size) -> List<Int> {
  // A plain run needs its confirmations, and a row doesn't.
  width = if depth == 1 { 5 + rng.below(60) } else { 3 + rng.below(5) }
  var numbers = run(far_off(edit rng), rng.below(19) - 9, width)
  for _ in 1..depth {
    numbers = repeat(numbers, far_off(edit rng), 3 + rng.below(3))
  }

  numbers
}

// A block of a certain width and size, in one of five everyday layouts. Its rows may run either way
// or stand still, repeat one place, or be a matrix's columns.
pub fn any_everyday_block(edit rng: random.Rng, width: Size, size: Size) -> List<Int> {
  (stride, offset) = [(1, 100), (-2, 77), (0, 64), (8, 0), (10_000, 1)][rng.below(5)]
  repeat(run(rng.below(1 << 60), stride, width), offset, size / width + 1)[..size]
}

// Up to eight runs from round starts, whose numbers line up with each other's if they take turns.
pub fn any_turns(edit rng: random.Rng, size: Size) -> List<List<Int>> {
  var bases = run(0, 1_000_000, 3 + rng.below(6))
  if rng.below(2) == 0 { rng.shuffle(edit bases) }

  // A start that's a few strides past a round one lines up with numbers of other turns.
  (stride_count, shift_count) = (1 + rng.below(5), 1 + rng.below(4))
  bases.map(base => run(base + 8 * rng.below(shift_count), 8 - 8 * rng.below(stride_count), size))
}
