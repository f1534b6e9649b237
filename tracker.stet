// Assigns each number of a stream to one of a few candidates, or leaves it as a stray.

import ./candidate { Candidate }
import ./line { Entry, find_line }
import ./options { Options }
import ./stats { Stats }
import ./sweep { Sweep }

// What happened to a number. A stray's id is its position in the stream, and a candidate's id is
// the position of its first number.
pub data Outcome {
  // The candidate that took the number, or none if it's a stray for now.
  candidate: Size? = none,
  // The ids of what else has just become part of that candidate.
  absorbed: List<Size> = [],
  // A sweep that was finished to make room. The tracker doesn't keep it.
  finished: Sweep? = none,
}

pub type Tracker {
  options: Options,
  now: Size = 0,
  // Both lists have the oldest first.
  candidates: List<Candidate> = [],
  strays: List<Entry> = [],
  // How many numbers the tracker has let go of, in finished sweeps and as strays.
  finished_count: Size = 0,
  dropped_count: Size = 0,
}

pub fn Tracker.new(options: Options = Options {}) -> Tracker { Tracker { options } }

// Passes in the stream's next number.
pub fn Tracker.push(edit self, number: Int) -> Outcome {
  if @find_expecting(number) is some(index) { return @extend(index, number) }

  @add_stray(number)
  outcome = @start_candidate() else Outcome {}
  if @strays.size > @options.recent_strays { @drop_oldest_stray() }
  outcome
}

// Ends the stream, and returns the sweeps that were still open, in the order that they began. The
// tracker can then take another stream, whose positions and counts carry on from this one's.
pub fn Tracker.finish(edit self) -> List<Sweep> {
  var sweeps = List<Sweep>()
  while not @candidates.is_empty() {
    if @close(@candidates.size - 1) is some(sweep) { sweeps.push(sweep) }
  }

  @dropped_count += @strays.size
  @strays.clear()
  sweeps.sort_by(sweep => sweep.first_position)
  sweeps
}

// Returns the sweeps that aren't finished yet, in the order that they began.
pub fn Tracker.open_sweeps(self) -> List<Sweep> {
  @candidates
    .filter(each => each.is_sweep(@options))
    .map(each => each.sweep)
    .sorted_by(sweep => sweep.first_position)
}

pub fn Tracker.stats(self) -> Stats {
  var in_sweeps = Int(@finished_count), strays = @dropped_count + @strays.size
  for each in @candidates {
    if each.is_sweep(@options) { in_sweeps += each.size() } else { strays += each.size() }
  }

  Stats { numbers: @now, in_sweeps, strays }
}

// If several candidates expect a number, it goes to the one that had a number most recently.
fn Tracker.find_expecting(self, number: Int) -> Size? {
  var best: Size? = none
  for index, each in @candidates {
    if each.expected != number { continue }
    if best is some(rival) and @candidates[rival].wait(@now) < each.wait(@now) { continue }
    best = index
  }

  best
}

fn Tracker.extend(edit self, index: Size, number: Int) -> Outcome {
  @candidates[index].confirm(Entry { position: @now, number })
  @now += 1
  Outcome { candidate: @candidates[index].id() }
}

fn Tracker.add_stray(edit self, number: Int) {
  @strays.push(Entry { position: @now, number })
  @now += 1
}

fn Tracker.drop_oldest_stray(edit self) {
  _ = @strays.remove(0)
  @dropped_count += 1
}

// Starts a candidate that ends with the newest stray, if two others line up with it and there's
// room.
fn Tracker.start_candidate(edit self) -> Outcome? {
  newest = @strays.size - 1
  line = try find_line(@strays[..newest], @strays[newest].number)
  finished = if @candidates.size < @options.max_candidates {
    none
  } else {
    @close(try @find_replaceable())
  }

  third = @strays.remove(newest)
  second = @strays.remove(line.second)
  first = @strays.remove(line.first)
  @candidates.push(Candidate(Sweep.start(first, second, third)))
  Outcome { candidate: first.position, absorbed: [second.position], finished }
}

// Of the candidates that may be replaced, finds the one that has waited longest.
fn Tracker.find_replaceable(self) -> Size? {
  var best: Size? = none
  for index, each in @candidates {
    if not each.may_be_replaced(@now, @options) { continue }
    if best is some(rival) and @candidates[rival].wait(@now) >= each.wait(@now) { continue }
    best = index
  }

  best
}

// Stops following a candidate. If it's too short to be a sweep, its numbers stay strays for good.
fn Tracker.close(edit self, index: Size) -> Sweep? {
  closed = @candidates.remove(index)
  if not closed.is_sweep(@options) {
    @dropped_count += closed.size()
    return none
  }

  @finished_count += closed.size()
  closed.sweep
}
