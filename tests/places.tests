// Which candidates keep their places, when there aren't enough for all.

import random
import strides { Options, untangle }
import ./helpers { interleave, noise, repeat, run, tracker_after }
import ./streams { any_options, any_stream }

test "sweeps that ended long ago don't keep narrow blocks from being found" {
  old_sweeps = noise(16).flat_map(start => run(-start, 1, 6))
  blocks = noise(5).map(start => repeat(run(1000 * start, 1, 4), 1000, 50))
  report = untangle(old_sweeps + noise(4000) + interleave(blocks))
  expect report.stats.strays == 4000
  expect report.sweeps[16..].map(sweep => sweep.expand()) == blocks
}

test "what came long ago makes no difference to what's found now" (seed: u64) {
  var rng = random.new(seed)
  options = any_options(edit rng)

  // The past is moved well away from the present's numbers, so that none of its sweeps resumes.
  past = any_stream(edit rng).map(number => number +% (1 << 45))
  present = noise(4000) + any_stream(edit rng)

  fresh = untangle(present, options)
  used = untangle(past + present, options)
  found = used.sweeps.filter(sweep => sweep.last_position >= past.size)
  expect found.map(sweep => sweep.pattern) == fresh.sweeps.map(sweep => sweep.pattern)
  expect used.stats.hits == untangle(past, options).stats.hits + fresh.stats.hits
}

test "narrow blocks that take turns are all strays if there are too few places for them" {
  numbers = interleave(noise(8).map(start => repeat(run(1000 * start, 1, 4), 1000, 50)))
  expect untangle(numbers).stats.random_share() == 1.0
  expect untangle(numbers, Options { max_candidates: 24 }).stats.random_share() == 0.0
}

test "short candidates go before a sweep until it's abandoned" {
  // The run lasts for 6 numbers, so it's abandoned once 3 * (6 + 20) have gone by.
  (row_pause, waited, is_finished) =
    each((20, 77, false), (20, 78, true), (Size.largest(), 78, false))
  triples = run(-100, 1, 3) + run(-900, 7, 3)
  numbers = run(0, 1, 6) + triples + noise(waited - 9) + [-5000, -5003]
  var tracker = tracker_after(numbers, Options { max_candidates: 3, row_pause })
  outcome = tracker.push(-5006)
  expect outcome.candidate is not none and (outcome.finished is not none) == is_finished
}

test "rows that come in bursts outlast the candidates that start between them" {
  triples = noise(666).flat_map(start => run(-start, 7, 3))
  block = repeat(run(0, 1, 8), 1000, 3)
  numbers = block[..8] + triples[..999] + block[8..16] + triples[999..] + block[16..]
  expect untangle(numbers).sweeps.map(sweep => sweep.expand()) == [block]
}
