// Assigns each number of a stream to one of a few candidates, or leaves it as a stray.

import ./candidate { Candidate }
import ./line { Entry, Line, find_line, in_stream_order }
import ./options { Options }
import ./stats { Stats }
import ./sweep { Sweep }

// What happened to a number. A stray's id is its position in the stream, and a candidate's id is
// the position of its first number.
pub data Outcome {
  // The candidate that took the number, or none if it's a stray for now.
  candidate: Size? = none,
  // The ids of what else has just become part of that candidate.
  absorbed: List<Size> = [],
  // Whether it was one of the tracker's predictions.
  is_hit: Bool = false,
  // A sweep that was finished to make room. The tracker doesn't keep it.
  finished: Sweep? = none,
}

pub type Tracker {
  options: Options,
  now: Size = 0,
  // Both lists have the oldest first.
  candidates: List<Candidate> = [],
  strays: List<Entry> = [],
  // How many numbers the tracker has let go of, in finished sweeps and as strays.
  finished_count: Size = 0,
  dropped_count: Size = 0,
  // How many next values have been predicted, and how many of those came in time.
  prediction_count: Size = 0,
  hit_count: Size = 0,
}
  claim in_stream_order(@strays) and every stray in @strays { stray.position < @now }
  claim every each in @candidates { each.sweep.last_position < @now }

// A block, and the indexes of the candidates that are its rows.
data Block { sweep: Sweep, first: Size, second: Size, third: Size }

spec fn Block.is_among(self, candidates: [Candidate]) -> Bool {
  max(@first, max(@second, @third)) < candidates.size
    and @sweep.is_made_of(
      candidates[@first].sweep,
      candidates[@second].sweep,
      candidates[@third].sweep,
    )
}

pub fn Tracker.new(options: Options = Options {}) -> Tracker { Tracker { options } }

// Passes in the stream's next number.
pub fn Tracker.push(edit self, number: Int) -> Outcome {
  if @find_expecting(number) is some(index) {
    is_hit = @extend(index, number)
    return @settle(index, Outcome { is_hit })
  }

  if find_line(@strays, number) is some(line) {
    finished = @make_room()
    if @candidates.size < @options.max_candidates {
      absorbed: List<Size> = [@strays[line.second].position]
      @start(line, number)
      return @settle(@candidates.size - 1, Outcome { absorbed, finished })
    }
  }

  @add_stray(number)
  Outcome {}
}

// Returns the values that are worth preparing for: the next `ahead` of each sweep that predicts.
// All the nearest ones come first, and none is listed twice.
pub fn Tracker.predictions(self, ahead: Size = 1) -> List<Int> {
  var numbers = Set<Int>()
  for step in 0..ahead {
    for each in @candidates {
      if each.prediction(step, @now, @options) is some(number) { numbers.add(number) }
    }
  }

  numbers.keys()
}

// Ends the stream, and returns the sweeps that were still open, in the order that they began. The
// tracker can then take another stream, whose positions and counts carry on from this one's.
pub fn Tracker.finish(edit self) -> List<Sweep> {
  var sweeps = List<Sweep>()
  while not @candidates.is_empty() {
    if @close(@candidates.size - 1) is some(sweep) { sweeps.push(sweep) }
  }

  @dropped_count += @strays.size
  @strays.clear()
  sweeps.sort_by(sweep => sweep.first_position)
  sweeps
}

// Returns the sweeps that aren't finished yet, in the order that they began.
pub fn Tracker.open_sweeps(self) -> List<Sweep> {
  @candidates
    .filter(each => each.is_sweep(@options))
    .map(each => each.sweep)
    .sorted_by(sweep => sweep.first_position)
}

pub fn Tracker.stats(self) -> Stats {
  var in_sweeps = Int(@finished_count), strays = @dropped_count + @strays.size
  for each in @candidates {
    if each.is_sweep(@options) { in_sweeps += each.size() } else { strays += each.size() }
  }

  pending = @candidates.count(each => each.is_predicting(@now, @options))
  wasted = @prediction_count - @hit_count - pending
  Stats { numbers: @now, in_sweeps, strays, hits: @hit_count, wasted }
}

fn Tracker.find_expecting(self, number: Int) -> Size? {
  claim if result is some(index) {
    index < @candidates.size and @candidates[index].expected == number
  }

  var best: Size? = none
  for index, each in @candidates {
    if each.expected != number { continue }
    if best is some(rival)
        and @candidates[rival].priority(@now, @options) > each.priority(@now, @options) {
      continue
    }

    best = index
  }

  best
}

// Gives a candidate the number that it expects, and returns whether that was a hit.
fn Tracker.extend(edit self, index: Size, number: Int) -> Bool {
  proved require index < @candidates.size and @candidates[index].expected == number

  edit chosen = @candidates[index]
  is_hit = chosen.is_predicting(@now, @options)
  chosen.confirm(Entry { position: @now, number }, @options)
  @now += 1
  if is_hit { @hit_count += 1 }
  is_hit
}

// Starts a candidate from two strays, and the new number that continues them.
fn Tracker.start(edit self, line: Line, number: Int) {
  proved require line.leads_to(@strays, number)

  second = @strays.remove(line.second)
  first = @strays.remove(line.first)
  @candidates.push(Candidate(Sweep.start(first, second, Entry { position: @now, number }), 0))
  @now += 1
}

fn Tracker.add_stray(edit self, number: Int) {
  if @strays.size == @options.recent_strays {
    _ = @strays.remove(0)
    @dropped_count += 1
  }

  @strays.push(Entry { position: @now, number })
  @now += 1
}

// Completes the outcome for a candidate that has just taken a number. The number may have ended a
// block's third row, and that block may be the third of its own kind.
fn Tracker.settle(edit self, taker: Size, take outcome: Outcome) -> Outcome {
  var index = taker
  while @find_block(index) is some(block) {
    outcome.absorbed.extend([@candidates[block.second].id(), @candidates[index].id()])
    @join_rows(block)
    index = @candidates.size - 1
  }

  if @candidates[index].is_predicting(@now, @options) { @prediction_count += 1 }
  outcome.candidate = @candidates[index].id()
  outcome
}

// If every place is taken, frees one if it can. Returns the sweep that this finished, if any.
//
// Of the candidates that may be replaced, it picks the one that has waited longest. Short ones go
// first while they hold most of the places, or those that noise starts would push out a block's
// first rows. They don't always go first, since old sweeps would then leave no room for narrow
// rows.
fn Tracker.make_room(edit self) -> Sweep? {
  if @candidates.size < @options.max_candidates { return none }

  // The number that needs the room has gone by too.
  now = @now + 1
  is_crowded = 2 * @candidates.count(each => not each.is_sweep(@options)) > @candidates.size
  index = try @candidates.find_max_by(each => {
    goes_first = is_crowded and not each.is_sweep(@options)
    (each.may_be_replaced(now, @options), goes_first, each.wait(now))
  })

  if @candidates[index].may_be_replaced(now, @options) { @close(index) } else { none }
}

// Looks for two earlier rows that make a block with this one. It prefers the newest.
fn Tracker.find_block(self, third: Size) -> Block? {
  require third < @candidates.size
  claim if result is some(block) { block.third == third and block.is_among(@candidates) }

  last_row = @candidates[third].sweep
  for second, middle in reverse @candidates {
    if not last_row.repeats(middle.sweep) { continue }
    for first, top in reverse @candidates {
      if Sweep.of_rows(top.sweep, middle.sweep, last_row) is some(sweep) {
        return Block { sweep, first, second, third }
      }
    }
  }

  none
}

// Replaces three rows with their block, which becomes the newest candidate.
fn Tracker.join_rows(edit self, block: Block) {
  proved require block.is_among(@candidates)

  // The first two rows set the pattern, so each number of the third confirmed it.
  joined = Candidate(block.sweep, @candidates[block.third].size())
  var indexes = [block.first, block.second, block.third]
  indexes.sort()
  _ = @candidates.remove(indexes[2])
  _ = @candidates.remove(indexes[1])
  _ = @candidates.remove(indexes[0])
  @candidates.push(joined)
}

// Stops following a candidate. If it's too short to be a sweep, its numbers stay strays for good.
fn Tracker.close(edit self, index: Size) -> Sweep? {
  closed = @candidates.remove(index)
  if not closed.is_sweep(@options) {
    @dropped_count += closed.size()
    return none
  }

  @finished_count += closed.size()
  closed.sweep
}
