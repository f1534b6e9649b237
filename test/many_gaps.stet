// Passes in a block of two million numbers with half a million gaps, each as long as a gap may be.
// This would take hours if a number cost more for each gap that came before it.

import bytes
import strides { Options, Pattern, Rows, untangle }

const row_count = 5
const gaps_in_row = 100_000
const offset = 1 << 40

fn main() {
  var numbers = List<Int>()
  for row in 0..row_count {
    var next = row * offset
    for index in 0..5 + 4 * gaps_in_row {
      if index >= 5 and index % 4 == 1 { next += 100 }
      numbers.push(next)
      next += 1
    }
  }

  report = untangle(numbers, Options { max_skip: 100, max_gaps: Int.max_value() })
  [sweep] = report.sweeps else panic("expected one sweep, but found {report.sweeps.size}")
  if sweep.pattern.nesting != [Rows { size: 5 + 104 * gaps_in_row, offset }] {
    panic("the rows are wrong: {sweep}")
  }

  if sweep.expand() != numbers { panic("it doesn't expand to the numbers: {sweep}") }
  if sweep.skipped_values().size != 100 * row_count * gaps_in_row {
    panic("the count of skipped values is wrong: {sweep}")
  }

  if bytes.try_decode<Pattern>(bytes.encode(sweep.pattern)) != sweep.pattern {
    panic("it doesn't read back from bytes: {sweep}")
  }
}
