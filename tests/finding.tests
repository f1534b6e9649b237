// Hides known sweeps in a stream, and checks that README.md's advice on options finds them. The
// slow model can't show that, since it follows the same rules as the tracker.

import random
import strides { Options, untangle }
import ./helpers { interleave, repeat, run }
import ./streams { any_isolated_sweep, far_off }

test "every block is found whole, given the places that its depth needs" (seed: u64) {
  var rng = random.new(seed)
  depths = List.filled_by(1 + rng.below(6), _ => Size(1 + rng.below(3)))
  blocks = depths.map(depth => any_isolated_sweep(edit rng, depth))
  strays = List.filled_by(rng.below(100), _ => far_off(edit rng))
  options = Options {
    max_candidates: depths.sum(depth => 2 * depth - 1),
    recent_strays: 2 * (blocks.size + 1),
  }

  report = untangle(interleave(blocks + [copy strays]), options)
  expect report.sweeps.map(sweep => sweep.expand()) == blocks
  expect report.stats.strays == strays.size
}

test "a block with holes is found whole, if each row has its first five and its last" (seed: u64) {
  var rng = random.new(seed)
  width = 8 + rng.below(20)
  whole =
    repeat(run(far_off(edit rng), 1 + rng.below(9), width), far_off(edit rng), 3 + rng.below(9))

  // No gap is longer than 3, and there are never three skips in a row.
  var numbers = List<Int>(), holes = List<Int>()
  for index, number in whole {
    is_hole = 5 <= index % width < width - 1 and index % 5 < 3 and rng.below(2) == 0
    if is_hole { holes.push(number) } else { numbers.push(number) }
  }

  strays = List.filled_by(rng.below(100), _ => far_off(edit rng))
  report = untangle(interleave([copy numbers, strays]), Options { max_skip: 3 })
  expect report.sweeps.map(sweep => (sweep.expand(), sweep.skipped_values())) == [(numbers, holes)]
}

test "of more runs than there are places, those that have one are followed to the end" (seed: u64) {
  var rng = random.new(seed)
  count = 1 + rng.below(100)
  places = 1 + rng.below(count)
  runs = List.filled_by(count, _ => run(far_off(edit rng), 8, 12))
  options = Options { max_candidates: places, recent_strays: 2 * count, patience: count }

  report = untangle(interleave(runs), options)
  expect report.sweeps.map(sweep => sweep.expand()) == runs[..places]
  expect report.stats.hits == 7 * places
}
