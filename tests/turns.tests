// Runs that take turns from round starts, so that the numbers of one turn line up too.

import random
import strides { Options, untangle }
import ./helpers {
  finish_as_text, hits_and_wasted, interleave, push_all, repeat, run, tracker_after,
}
import ./streams { any_turns }

// Runs that start a million apart.
fn arrays(strides: [Int], turns: Size) -> List<Int> {
  interleave(List.filled_by(strides.size, index => run(index * 1_000_000, strides[index], turns)))
}

fn expect_runs(numbers: [Int], strides: [Int]) {
  report = untangle(numbers)
  expect report.sweeps.map(sweep => sweep.pattern.stride).sorted() == strides
  expect report.stats.strays <= 100 and report.stats.hits >= numbers.size - 200
}

test "three arrays that are read side by side are three sweeps" {
  expect_runs(arrays([4, 8, 12], 10_000), [4, 8, 12])
}

test "a walk from both ends around a fixed middle is three sweeps" {
  walk = interleave([run(0, 1, 10_000), run(50_000, 0, 10_000), run(100_000, -1, 10_000)])
  expect_runs(walk, [-1, 0, 1])
}

test "four runs whose every turn is evenly spaced are four sweeps" {
  expect_runs(arrays([1, 2, 3, 4], 10_000), [1, 2, 3, 4])
}

test "turns that repeat one row are a block, and not a run for each column" {
  expect untangle(arrays([8, 8, 8], 10_000)).sweeps.map(sweep => "{sweep}")
    == ["30,000 numbers from 0 by 1000000, in rows of 3 that start 8 apart"]
  expect untangle(repeat(run(0, 1, 3), 100, 3)).sweeps.map(sweep => "{sweep}")
    == ["9 numbers from 0 by 1, in rows of 3 that start 100 apart"]
}

test "nine tenths of up to eight arrays are predicted, whatever their items' sizes" (seed: u64) {
  var rng = random.new(seed)
  numbers = arrays(List.filled_by(3 + rng.below(6), _ => 4 + 4 * rng.below(4)), 1000)
  expect 10 * untangle(numbers).stats.hits >= 9 * numbers.size
}

test "runs that take turns don't stay strays, however their starts and strides line up" (
  seed: u64,
) {
  var rng = random.new(seed)
  runs = any_turns(edit rng, 300)
  var numbers = List<Int>(), noise_count = 0
  is_noisy = rng.below(2) == 0
  for number in interleave(runs) {
    numbers.push(number)
    if is_noisy and rng.below(3) == 0 {
      numbers.push(rng.below(1 << 60))
      noise_count += 1
    }
  }

  expect untangle(numbers).stats.strays - noise_count <= 30 * runs.size
}

test "with few places, four to spare are enough for runs from round starts" (seed: u64) {
  var rng = random.new(seed)
  runs = any_turns(edit rng, 300)
  options = Options { max_candidates: runs.size + 4 }
  expect untangle(interleave(runs), options).stats.strays <= 30 * runs.size
}

test "runs whose turns line up are found with the least options that README.md advises" {
  count = each(3..=16)
  group_size = each(3, 4)
  strides =
    List.filled_by(count, index => 1 + index % group_size + 20 * (index / group_size).pow(3))
  options = Options { max_candidates: count, recent_strays: 2 * count, patience: count }
  report = untangle(arrays(strides, 200), options)
  long = report.sweeps.filter(sweep => sweep.pattern.size >= 180)
  expect long.map(sweep => sweep.pattern.stride).sorted() == strides
}

test "runs whose lines overlap in time, and so make no block, are found in few places" {
  // The first run lines up with the next turn's numbers of the others.
  count = each(3, 4)
  runs = List.filled_by(count, index => run(index * 1_000_000 + 8 * max(index - 1, 0), 8, 200))
  report = untangle(interleave(runs), Options { max_candidates: count, patience: count })
  expect report.sweeps.map(sweep => sweep.pattern.stride) == List.filled(count, 8)
  expect report.stats.strays <= 10 * count
}

test "runs are found though their numbers also leave long trails across them" {
  starts: List<Int> = each(
    [4_000_000, 1_000_008, 5_000_000, 3_000_000, 7_000_008, 6_000_008, 2_000_008, 8],
    [0, 6_000_008, 2_000_024, 3_000_024, 1_000_016, 5_000_016, 4_000_024],
  )
  expect untangle(interleave(starts.map(start => run(start, 8, 300)))).stats.strays <= 100
}

test "five runs are found, though their first turns are sweeps too" {
  sweeps = untangle(arrays([1, 2, 3, 4, 5], 10_000)).sweeps
  (long, short) = (
    sweeps.filter(sweep => sweep.pattern.size > 5),
    sweeps.filter(sweep => sweep.pattern.size == 5),
  )
  expect long.map(sweep => sweep.pattern.stride).sorted() == [1, 2, 3, 4, 5]
  expect short.size == 4
}

test "a finished stream leaves no trail for the next" {
  var tracker = tracker_after(arrays([4, 8, 12], 4))
  _ = tracker.finish()
  _ = push_all(edit tracker, [16, 1_000_032])
  expect tracker.push(2_000_048).candidate == 12
}

test "runs whose first turns line up begin four turns late" {
  var tracker = tracker_after(interleave([run(0, 4, 20), run(1000, 8, 20), run(2000, 12, 20)]))
  expect tracker.predictions(2) == [80, 1160, 2240, 84, 1168, 2252]
  expect finish_as_text(edit tracker)
    == ["16 numbers from 16 by 4", "16 numbers from 1032 by 8", "16 numbers from 2048 by 12"]
  expect tracker.stats().strays == 12 and hits_and_wasted(tracker) == (33, 3)
}
