// Finds evenly spaced numbers among the strays, which is how a progression starts.

import ./marks { ByteMarks }

// A number of the stream, and how many numbers came before it.
pub data Entry { position: Size, number: Int }

pub spec fn in_stream_order(entries: [Entry]) -> Bool {
  every later in 0..entries.size {
    every earlier in 0..later { entries[earlier].position < entries[later].position }
  }
}

// Returns the step from each number to the next, if the three are evenly spaced.
pub fn steady_step(first: Int, second: Int, third: Int) -> Int? {
  claim (result is not none) == (second - first == third - second)
  claim if result is some(step) { step == second - first }

  step = i128(second) - first
  if i128(third) - second == step { Int(step) } else { none }
}

// Two strays, by their indexes, that a new number continues.
pub data Line { first: Size, second: Size }

pub spec fn Line.leads_to(self, strays: [Entry], number: Int) -> Bool {
  @first < @second < strays.size
    and strays[@second].number - strays[@first].number == number - strays[@second].number
}

pub fn Line.stride(self, strays: [Entry], number: Int) -> Int {
  proved require @leads_to(strays, number)

  steady_step(strays[@first].number, strays[@second].number, number) else never
}

// Looks for two strays that are evenly spaced with a number that came after them. It prefers the
// newest second one, and then the newest first one.
pub fn find_line(strays: [Entry], number: Int) -> Line? {
  claim if result is some(line) { line.leads_to(strays, number) }
  claim every line: Line {
    if line.leads_to(strays, number) { result is not none }
  }

  // Most random numbers line up with nothing. Marking the strays in a table rules out most of the
  // second ones at one look each, where trying every pair would take ten times as long.
  var marks = ByteMarks {}
  for index, stray in strays {
    invariant every done in 0..index { marks.may_have(strays[done].number) }

    marks.add(stray.number)
  }

  for second in reverse 0..strays.size {
    invariant every line: Line {
      if line.leads_to(strays, number) { line.second < second }
    }

    // If this wraps, no first number exists, and the exact test below finds none.
    wanted = strays[second].number *% 2 -% number
    if not marks.may_have(wanted) { continue }

    for first in reverse 0..second {
      if steady_step(strays[first].number, strays[second].number, number) is not none {
        return Line { first, second }
      }
    }
  }

  none
}

// Looks for such a line whose second stray is a certain number.
pub fn find_line_through(strays: [Entry], middle: Int, number: Int) -> Line? {
  claim if result is some(line) { line.leads_to(strays, number) }

  second = try strays.find_last_where(stray => stray.number == middle)
  first = try strays[..second].find_last_where(stray => {
    steady_step(stray.number, middle, number) is not none
  })

  Line { first, second }
}
