// Which candidates keep their places, when there aren't enough for all.

import random
import strides { Options, Outcome, Pattern, Tracker, untangle }
import ./helpers {
  file, interleave, noise, patterns_in, push_all, repeat, run, skipping, tracker_after,
}
import ./streams { any_everyday_block, any_options, any_stream }

test "a sweep is finished when its place is needed" {
  var tracker = Tracker(Options { max_candidates: 1, patience: 1, max_misses: 2 })
  [sweep] = push_all(edit tracker, run(0, 1, 6) + run(1000, 5, 3)) else panic("one is finished")
  expect sweep.expand() == run(0, 1, 6)
  expect sweep.first_position == 0 and sweep.last_position == 5
}

test "a sweep that has stopped isn't handed over until its place is needed" {
  var tracker = Tracker(Options { max_candidates: 1 })
  expect push_all(edit tracker, run(0, 1, 5) + noise(72) + [500, 510]).is_empty()
  expect tracker.push(520).finished?.pattern == Pattern { start: 0, stride: 1, size: 5 }
}

test "a sweep that hasn't missed keeps its place" {
  numbers = interleave([run(0, 1, 30), run(5000, 3, 30)])
  expect patterns_in(numbers, Options { max_candidates: 1 })
    == [Pattern { start: 0, stride: 1, size: 30 }]
}

test "a sweep that predicts keeps its place, even after a miss" {
  options = Options { confirmations: 3, patience: 4, max_misses: 2, max_candidates: 1 }
  expect tracker_after(run(0, 10, 6) + run(500, 1, 7), options).predictions() == [60]
}

test "a sweep whose next value is outside the range keeps its place, even after a miss" {
  options = Options { ..file, max_candidates: 1 }
  var tracker = tracker_after(run(95, 1, 5) + noise(30), options)
  expect push_all(edit tracker, run(10, 3, 5)).is_empty()
  expect tracker.push(100).candidate == 0
}

test "a sweep that a skip has stopped may lose its place at once" {
  options = Options { ..skipping, max_candidates: 1 }
  var predicting = tracker_after(run(0, 1, 5) + [6, 8, 500, 510], options)
  expect predicting.push(520) == Outcome {}

  var stopped = tracker_after(run(0, 1, 5) + [6, 8, 500, 510, 10], options)
  expect stopped.push(520).finished?.pattern.size == 8
}

test "numbers that line up but find no place aren't held for later" {
  var tracker = Tracker(Options { max_candidates: 1, patience: 4, max_misses: 1 })
  _ = push_all(edit tracker, run(0, 1, 5) + [500, 510, 520] + noise(4))
  expect tracker.push(530) == Outcome {} and tracker.push(540) == Outcome {}
  expect tracker.push(550).candidate == 12
}

test "narrow blocks that take turns are all strays if there are too few places for them" {
  numbers = interleave(noise(8).map(start => repeat(run(1000 * start, 1, 4), 1000, 50)))
  expect untangle(numbers).stats.random_share() == 1.0
  expect untangle(numbers, Options { max_candidates: 24 }).stats.random_share() == 0.0
}

test "wide rows outlast the candidates that noise starts" {
  triples = noise(200).flat_map(start => run(start, 7, 3))
  block = repeat(run(0, 1, 200), 1000, 3)
  expect patterns_in(interleave([copy block, triples])).map(pattern => pattern.expand()) == [block]
}

test "rows that come in bursts outlast the candidates that start between them" {
  triples = noise(666).flat_map(start => run(-start, 7, 3))
  block = repeat(run(0, 1, 8), 1000, 3)
  numbers = block[..8] + triples[..999] + block[8..16] + triples[999..] + block[16..]
  expect untangle(numbers).sweeps.map(sweep => sweep.expand()) == [block]
}

test "a pause full of noise spares only rows that are long enough to be sweeps" {
  (width, confirmations, is_found) = each((4, 2, false), (5, 2, true), (4, 1, true), (5, 3, false))
  var rng = random.new(1)
  numbers = run(1_000_000, 100, 100)
    .flat_map(start => run(start, 1, width) + List.filled_by(100, _ => rng.below(1000)))
  assignments = untangle(numbers, Options { confirmations }).assignments
  in_sweeps =
    run(0, 1, numbers.size).count(at => numbers[at] >= 1000 and assignments[at] is not none)
  expect in_sweeps == if is_found { 100 * width } else { 0 }
}

test "short candidates go before a sweep until it's abandoned" {
  // The run lasts for 6 numbers, so it's abandoned once 3 * (6 + 20) have gone by.
  (row_pause, waited, is_finished) =
    each((20, 77, false), (20, 78, true), (Size.largest(), 78, false))
  triples = run(-100, 1, 3) + run(-900, 7, 3)
  numbers = run(0, 1, 6) + triples + noise(waited - 9) + [-5000, -5003]
  var tracker = tracker_after(numbers, Options { max_candidates: 3, row_pause })
  outcome = tracker.push(-5006)
  expect outcome.candidate is not none and (outcome.finished is not none) == is_finished
}

test "old sweeps make room for narrow rows that come slowly" {
  old_sweeps = noise(16).flat_map(start => run(-start, 1, 6))
  block = repeat(run(0, 1, 3), 1000, 3)
  slowly = block[..3] + noise(100) + block[3..6] + noise(200)[100..] + block[6..]
  expect patterns_in(old_sweeps + slowly).last()?.expand() == block
}

test "sweeps that ended long ago don't keep narrow blocks from being found" {
  old_sweeps = noise(16).flat_map(start => run(-start, 1, 6))
  blocks = noise(5).map(start => repeat(run(1000 * start, 1, 4), 1000, 50))
  report = untangle(old_sweeps + noise(4000) + interleave(blocks))
  expect report.stats.strays == 4000
  expect report.sweeps[16..].map(sweep => sweep.expand()) == blocks
}

// Scans of 10 pages take turns and end, and then blocks with rows that start 100 apart do.
fn blocks_after_scans(scans: [Int], blocks: [Int], width: Size, rows: Size) -> List<Int> {
  interleave(scans.map(start => run(start, 1, 10)))
    + interleave(blocks.map(start => repeat(run(start, 1, width), 100, rows)))
}

fn hits_in_last(count: Size, numbers: [Int], options: Options = Options {}) -> Int {
  var tracker = tracker_after(numbers[..numbers.size - count], options)
  earlier = tracker.stats().hits
  _ = push_all(edit tracker, numbers.last_items(count))
  tracker.stats().hits - earlier
}

test "blocks are found right after short scans have taken the places" {
  (scan_count, block_count, width, rows) = each(
    (16, 4, 4, 6250),
    (10, 3, 3, 10_000),
    (16, 1, 5, 10_000),
    (16, 2, 5, 10_000),
    (16, 3, 5, 10_000),
    (13, 4, 5, 2000),
    (16, 5, 6, 2000),
  )
  scans = run(1, 1, scan_count).map(k => 10.pow(6) * k.pow(3))
  blocks = run(1, 1, block_count).map(k => 10.pow(12) * k.pow(3))
  numbers = blocks_after_scans(scans, blocks, width, rows)

  report = untangle(numbers)
  expect report.stats.strays <= 4000 and report.sweeps.size <= 50
  expect report.sweeps[..scan_count].map(sweep => sweep.expand())
    == scans.map(start => run(start, 1, 10))
  expect hits_in_last(10_000, numbers) == 10_000
}

test "up to five blocks are predicted in the end, after 9 to 16 scans" {
  set_time_limit(120s)
  (scan_count, block_count, width) = (each(9..=16), each(1..=5), each(3..=8))
  var rng = random.new(u64(100 * scan_count + 10 * block_count + width))
  scans = List.filled_by(scan_count, _ => rng.below(1 << 40))
  blocks = List.filled_by(block_count, _ => rng.below(1 << 40))
  numbers = blocks_after_scans(scans, blocks, width, 40_000 / block_count / width)
  expect hits_in_last(10_000, numbers) >= 9000
}

test "with few places, two to spare are enough for blocks that follow scans" {
  (scan_count, block_count, width) = (each(1..=8), each(1, 2), each(3..=10))
  scans = noise(scan_count).map(start => -start)
  numbers = blocks_after_scans(scans, noise(block_count).map(start => 1000 * start), width, 1500)
  expect hits_in_last(1000, numbers, Options { max_candidates: 3 * block_count + 2 }) == 1000
}

test "rows that repeat one value are found after scans, and not their columns" {
  scans = noise(12).map(start => run(-start, 1, 5))
  blocks = noise(4).map(start => repeat(run(1000 * start, 0, 5), 64, 400))
  expect hits_in_last(1000, interleave(scans) + interleave(blocks)) == 1000
}

test "sweeps that have just ended don't keep blocks from being predicted" (seed: u64) {
  var rng = random.new(seed)
  (past_size, past_width) = (5 + rng.below(30), 3 + rng.below(40))
  past = List.filled_by(1 + rng.below(24), _ => any_everyday_block(edit rng, past_width, past_size))

  (count, width) = (1 + rng.below(5), 3 + rng.below(8))
  present =
    interleave(List.filled_by(count, _ => any_everyday_block(edit rng, width, 8000 / count)))
  expect hits_in_last(1000, interleave(past) + present) == 1000
}

fn expect_no_trace_of_past(seed: u64) {
  var rng = random.new(seed)
  options = any_options(edit rng)

  // The past is moved well away from the present's numbers, so that none of its sweeps resumes.
  past = any_stream(edit rng).map(number => number +% (1 << 45))
  present = noise(4000) + any_stream(edit rng)

  fresh = untangle(present, options)
  used = untangle(past + present, options)
  found = used.sweeps.filter(sweep => sweep.last_position >= past.size)
  expect found.map(sweep => sweep.pattern) == fresh.sweeps.map(sweep => sweep.pattern)
  expect used.stats.hits == untangle(past, options).stats.hits + fresh.stats.hits
}

test "what came long ago makes no difference to what's found now" (seed: u64) {
  expect_no_trace_of_past(seed)
}

test "short runs that overlapped long ago make no difference either" {
  expect_no_trace_of_past(5809406095658511146)
}
