// The latest numbers that no sweep took, whether they're strays or went to short candidates. This
// is where trail.stet looks for trails.

import ./marks { BitMarks }
import ./options { Options }

// A number, and the stride of the line that it was the third or a later number of, if any.
pub data Remembered { number: Int, stride: Int? }

pub type Memory {
  // The oldest is first. Those that no longer count are removed many at a time, which is quicker.
  pub readonly items: List<Remembered> = [],
  pub readonly marks: BitMarks = BitMarks {},
}

pub fn Memory.new() -> Memory { Memory {} }

// The numbers that count. They're twice as many as the strays, since a number follows four on a
// trail and two on a line.
pub fn Memory.latest(self, options: Options) -> [Remembered] {
  @items.last_items(2 * min(options.recent_strays, @items.size))
}

pub fn Memory.add(edit self, number: Int, stride: Int?, options: Options) {
  claim @items.size <= max(old @items.size, 4 * options.recent_strays)

  if @items.size / 4 >= options.recent_strays {
    @items.remove_range(0, 2 * options.recent_strays)
    @marks = BitMarks {}
    for kept in @items { @marks.add(kept.number) }
  }

  @items.push(Remembered { number, stride })
  @marks.add(number)
}

// Whether a number was in a line with this stride. A line's first two numbers came before it had a
// stride, so those are found by going back from its third.
pub fn Memory.has_in_line(self, number: Int, stride: Int, options: Options) -> Bool {
  @latest(options).any(item => {
    item.stride == stride and [0, 1, 2].any(back => item.number - back * i128(stride) == number)
  })
}
