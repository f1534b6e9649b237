// Times the tracker on several kinds of stream, and shows how much of each it explains.

import random
import strides { Options, Tracker }

const stream_size = 2_000_000

fn runs(edit rng: random.Rng, count: Size, take_turns: Bool) -> List<Int> {
  var next = List.filled_by(count, _ => rng.below(1 << 40))
  List.filled_by(stream_size, position => {
    which = if take_turns { position % count } else { rng.below(count) }
    next[which] += 8 * (which + 1)
    next[which]
  })
}

fn bursts(edit rng: random.Rng, length: Size) -> List<Int> {
  starts = List.filled_by(stream_size / length + 1, _ => rng.below(1 << 40))
  List.filled_by(stream_size, position => starts[position / length] + position % length)
}

fn block(width: Size) -> List<Int> {
  List.filled_by(stream_size, position => position / width * 100_003 + position % width)
}

// Scatters random numbers through a stream, and keeps its size by leaving off its end.
fn with_noise(edit rng: random.Rng, numbers: [Int], share: F64, range: Size) -> List<Int> {
  var mixed = List<Int>(), used = 0
  while mixed.size < numbers.size {
    if rng.float() < share {
      mixed.push(rng.below(range))
    } else {
      mixed.push(numbers[used])
      used += 1
    }
  }

  mixed
}

fn with_holes(edit rng: random.Rng, numbers: [Int], share: F64) -> List<Int> {
  var kept = List<Int>()
  for number in numbers {
    if rng.float() >= share { kept.push(number) }
  }

  kept
}

fn percent(share: F64?) -> Text {
  if share is some(known) { "{(100.0 * known).to_fixed(1)}%" } else { "-" }
}

fn measure(name: Str, numbers: [Int], options: Options = Options {}) {
  var tracker = Tracker(options), sweeps = 0
  start = Clock.monotonic()
  for number in numbers {
    if tracker.push(number).finished is not none { sweeps += 1 }
  }

  nanoseconds = (Clock.monotonic() - start).micros() * 1000 / numbers.size
  sweeps += tracker.finish().size
  stats = tracker.stats()
  columns = ["{nanoseconds}", "{sweeps}", percent(stats.random_share()), percent(stats.hit_rate())]
  print_row(name, columns)
}

fn print_row(name: Str, columns: [Text]) {
  Console.print(name.pad_end(36) + columns.map(column => column.pad_start(10)).join(""))
}

fn main() {
  var rng = random.new(1)
  print_row("stream", ["ns each", "sweeps", "random", "hit rate"])
  for count in [1, 4, 16, 24] {
    measure("runs in turn: {count}", runs(edit rng, count, true))
    measure("runs in random order: {count}", runs(edit rng, count, false))
  }

  for length in [5, 50] {
    measure("scattered runs of {length}", bursts(edit rng, length))
  }

  for range in [1000, 10_000, 1 << 40] {
    measure("noise below {range}", with_noise(edit rng, block(1), 1.0, range))
  }

  for width in [3, 64, 4096] {
    measure("rows of {width}", block(width))
    for range in [1000, 10_000, 1 << 40] {
      measure("  half noise below {range}", with_noise(edit rng, block(width), 0.5, range))
    }
  }

  scan = with_holes(edit rng, block(stream_size), 0.1)
  crowd = with_noise(edit rng, runs(edit rng, 16, true), 0.5, 1 << 40)
  for max_skip in [0, 4, 100] {
    options = Options { max_skip }
    measure("max_skip {max_skip}: one run", block(stream_size), options)
    measure("  a tenth missing", scan, options)
    measure("  16 runs, half noise", crowd, options)
  }
}
