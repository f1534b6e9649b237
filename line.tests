fn entries(numbers: [Int]) -> List<Entry> {
  List.filled_by(numbers.size, position => Entry { position, number: numbers[position] })
}

test steady_step {
  1, 4, 7                              => 3
  5, 5, 5                              => 0
  1, 4, 8                              => none
  Int.max_value(), 0, -Int.max_value() => -0x7fff_ffff_ffff_ffff
  // These would be evenly spaced if the sum wrapped around.
  0, Int.min_value(), 0                => none
  Int.max_value() - 1, Int.max_value(), Int.min_value() => none
}

test "a line is found among other strays" {
  expect find_line(entries([10, 99, 13, -5]), 16) == Line { first: 0, second: 2 }
}

test "a line has to be in the order that its numbers came" {
  expect find_line(entries([13, 10]), 16) is none
  expect find_line(entries([5]), 5) is none
  expect find_line(entries([]), 5) is none
}

test "the newest line wins" {
  expect find_line(entries([0, 2, 2, 3, 4]), 4) == Line { first: 2, second: 3 }
}

fn plain_find_line(strays: [Entry], number: Int) -> Line? {
  var found: Line? = none
  for second, middle in strays {
    for first, start in strays[..second] {
      if i128(start.number) + number == 2 * i128(middle.number) { found = Line { first, second } }
    }
  }

  found
}

test "the search agrees with trying every pair" (numbers: List<i8>, last: i8) {
  // The largest scale reaches both ends of Int's range.
  scale = each(1, 4096, 1 << 56)
  strays = entries(numbers.map(number => number * scale))
  expect find_line(strays, last * scale) == plain_find_line(strays, last * scale)
}
