// Runs that take turns from round starts, so that the numbers of one turn line up too.

import strides { untangle }
import ./helpers { interleave, repeat, run }

// Runs that start a million apart.
fn arrays(strides: [Int], turns: Size) -> List<Int> {
  interleave(List.filled_by(strides.size, index => run(index * 1_000_000, strides[index], turns)))
}

fn expect_runs(numbers: [Int], strides: [Int]) {
  report = untangle(numbers)
  expect report.sweeps.map(sweep => sweep.pattern.stride).sorted() == strides
  expect report.stats.strays <= 100 and report.stats.hits >= numbers.size - 200
}

test "three arrays that are read side by side are three sweeps" {
  expect_runs(arrays([4, 8, 12], 10_000), [4, 8, 12])
}

test "a walk from both ends around a fixed middle is three sweeps" {
  walk = interleave([run(0, 1, 10_000), run(50_000, 0, 10_000), run(100_000, -1, 10_000)])
  expect_runs(walk, [-1, 0, 1])
}

test "four runs whose every turn is evenly spaced are four sweeps" {
  expect_runs(arrays([1, 2, 3, 4], 10_000), [1, 2, 3, 4])
}

test "turns that repeat one row are a block, and not a run for each column" {
  expect untangle(arrays([8, 8, 8], 10_000)).sweeps.map(sweep => "{sweep}")
    == ["30,000 numbers from 0 by 1000000, in rows of 3 that start 8 apart"]
  expect untangle(repeat(run(0, 1, 3), 100, 3)).sweeps.map(sweep => "{sweep}")
    == ["9 numbers from 0 by 1, in rows of 3 that start 100 apart"]
}
