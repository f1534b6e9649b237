// Passes in a stream that's nested 12 deep, with three of everything, to check what the README says
// about depth.

import strides { Options, untangle }

// Whether the stream comes out whole, as this many sweeps of this depth.
fn splits_into(numbers: [Int], options: Options, count: Int, depth: Int) -> Bool {
  sweeps = untangle(numbers, options).sweeps
  depths = Set.of(sweeps.map(sweep => sweep.pattern.nesting.size + 1)).keys()
  Console.print("{options.max_candidates} places: {sweeps.size} sweeps, of depth {depths}")
  sweeps.size == count and depths == [depth] and sweeps.flat_map(sweep => sweep.expand()) == numbers
}

fn main() -> u8 {
  var numbers: List<Int> = [0]
  for level in 0..12 {
    offset = 10.pow(level)
    numbers = [0, offset, 2 * offset].flat_map(shift => numbers.map(number => number + shift))
  }

  is_split = splits_into(numbers, Options {}, count: 81, depth: 8)
  is_whole = splits_into(numbers, Options { max_candidates: 23 }, count: 1, depth: 12)
  if is_split and is_whole { 0 } else { 1 }
}
