// Finds evenly spaced numbers among the strays, which is how a progression starts.

// A number of the stream, and how many numbers came before it.
pub data Entry { position: Size, number: Int }

// Returns the step from each number to the next, if the three are evenly spaced.
pub fn steady_step(first: Int, second: Int, third: Int) -> Int? {
  claim (result is not none) == (second - first == third - second)
  claim if result is some(step) { step == second - first }

  step = i128(second) - first
  if i128(third) - second == step { Int(step) } else { none }
}

// Two strays, by their indexes, that a new number continues.
pub data Line { first: Size, second: Size, stride: Int }

// Looks for two strays that are evenly spaced with a number that came after them. It prefers the
// newest second one, and then the newest first one.
pub fn find_line(strays: [Entry], number: Int) -> Line? {
  for second in reverse 0..strays.size {
    for first in reverse 0..second {
      if steady_step(strays[first].number, strays[second].number, number) is some(stride) {
        return Line { first, second, stride }
      }
    }
  }

  none
}
