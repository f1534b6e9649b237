// Reads ahead for a disk that's serving a log, an image tile and some scattered lookups at once.

import strides { Tracker }

// The pages that are read, in order. The tile is 6 pages wide, in an image that's 500 wide.
fn page_reads() -> List<Int> {
  lookups = [71_203, 15_877, 98_411, 44_029, 60_562, 23_948]
  var pages = List<Int>()
  for step in 0..60 {
    pages.push(1000 + step)
    pages.push(20_000 + step / 6 * 500 + step % 6)
    if step % 10 == 5 { pages.push(lookups[step / 10]) }
  }

  pages
}

fn percent(share: F64?) -> Text {
  if share is some(known) { "{(100.0 * known).to_fixed(0)}%" } else { "unknown" }
}

fn main() {
  var tracker = Tracker()
  for page in page_reads() {
    // A long stream finishes sweeps along the way.
    if tracker.push(page).finished is some(sweep) { Console.print("finished: {sweep}") }
  }

  Console.print("worth fetching: {tracker.predictions(ahead: 2)}")
  for sweep in tracker.finish() { Console.print("finished: {sweep}") }

  stats = tracker.stats()
  Console.print("random: {percent(stats.random_share())}, hit rate: {percent(stats.hit_rate())}")
}
