// Reads three arrays of a million items side by side, from round starts, so that each turn lines
// up.

import strides { Tracker }

fn main() {
  var tracker = Tracker()
  for index in 0..1_000_000 {
    for array in 1..=3 { _ = tracker.push(array * ((1 << 30) + 4 * index)) }
  }

  sweeps = tracker.finish()
  strays = tracker.stats().strays
  if sweeps.size != 3 { panic("expected a sweep for each array, but found {sweeps}") }
  if strays > 100 { panic("expected at most 100 strays, but found {strays}") }
}
