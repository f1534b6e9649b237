test "the shares are of the numbers, and of the settled predictions" {
  stats = Stats { numbers: 40, in_sweeps: 30, strays: 10, hits: 7, wasted: 1 }
  expect stats.random_share() == 0.25 and stats.hit_rate() == 0.875
}

test "the hit rate doesn't overflow on counts that a caller has added up" {
  most = Int.max_value()
  stats = Stats { numbers: most, in_sweeps: most, strays: 0, hits: most, wasted: most }
  expect stats.hit_rate() == 0.5
}
