// Builds streams and runs trackers, for the other tests.

import strides { Options, Pattern, Sweep, Tracker }

pub const skipping = Options { max_skip: 4 }

// The range of a file with 100 pages.
pub const file = Options { min_prediction: 0, max_prediction: 99 }

pub fn run(start: Int, stride: Int, size: Size) -> List<Int> {
  List.filled_by(size, index => start + index * stride)
}

// Repeats some numbers, each time `offset` further on.
pub fn repeat(row: [Int], offset: Int, count: Size) -> List<Int> {
  run(0, offset, count).flat_map(shift => row.map(number => number + shift))
}

pub fn without(numbers: [Int], holes: [Int]) -> List<Int> {
  numbers.filter(number => not holes.has(number))
}

// Takes one number from each stream in turn, until they've all run out.
pub fn interleave(streams: [List<Int>]) -> List<Int> {
  longest = streams.map(stream => stream.size).max() else 0
  var numbers = List<Int>()
  for index in 0..longest {
    numbers.append(streams.filter_map(stream => stream.get(index)))
  }

  numbers
}

// Returns the sweeps that were finished along the way.
pub fn push_all(edit tracker: Tracker, numbers: [Int]) -> List<Sweep> {
  var finished = List<Sweep>()
  for number in numbers {
    if tracker.push(number).finished is some(sweep) { finished.push(sweep) }
  }

  finished
}

pub fn tracker_after(numbers: [Int], options: Options = Options {}) -> Tracker {
  var tracker = Tracker(options)
  _ = push_all(edit tracker, numbers)
  tracker
}

// Returns the patterns of a whole stream's sweeps, in the order that they were finished.
pub fn patterns_in(numbers: [Int], options: Options = Options {}) -> List<Pattern> {
  var tracker = Tracker(options)
  finished = push_all(edit tracker, numbers)
  (finished + tracker.finish()).map(sweep => sweep.pattern)
}

// Three cubes are never evenly spaced, so these stay strays.
pub fn noise(size: Size) -> List<Int> { List.filled_by(size, index => (1009 + index).pow(3)) }

// Ends the stream, and returns the descriptions of the sweeps that were still open.
pub fn finish_as_text(edit tracker: Tracker) -> List<Text> {
  tracker.finish().map(sweep => "{sweep}")
}

pub fn hits_and_wasted(tracker: Tracker) -> (Int, Int) {
  (tracker.stats().hits, tracker.stats().wasted)
}
