// Assigns each number of a stream to one of a few candidates, or leaves it as a stray.
//
// This file has the tracker's state, its calls and what's claimed of them, and accounts.stet has
// the steps that change that state. Each choice is made by a module that changes nothing:
// - taker.stet: which candidate takes a number
// - trail.stet: which strays start a new candidate
// - places.stet: which candidate gives up its place to that
// - rows.stet: which candidates become a block
// - lookahead.stet: which values are predicted

part accounts

import ./candidate { Candidate }
import ./line { Entry, Line, in_stream_order }
import ./lookahead { is_nearest_first, look_ahead, predicts_within }
import ./memory { Memory }
import ./options { Options, SkipCount }
import ./outcome { Outcome, gives_id }
import ./places { find_replaceable }
import ./rows { RowMatch, match_rows }
import ./stats { Stats }
import ./stream { Stream }
import ./sweep { Sweep, in_starting_order, matching_is_as_told }
import ./taker { Skip, find_expecting, find_skip }
import ./trail { choose_line, has_trail }

pub type Tracker {
  options: Options,
  internal readonly stream: Stream = Stream(),
  // Both lists have the oldest first.
  candidates: List<Candidate> = [],
  strays: List<Entry> = [],
  memory: Memory = Memory(),
  // How many numbers the tracker has let go of, in finished sweeps and as strays.
  finished_count: Size = 0,
  dropped_count: Size = 0,
  // How many next values have been listed, and how many of those came in time.
  prediction_count: Size = 0,
  hit_count: Size = 0,
  // Only proofs keep these: the sweeps and strays that were let go of.
  internal readonly finished: ProofOnly<List<Sweep>> = proof_only([]),
  dropped: ProofOnly<List<Entry>> = proof_only([]),
}
  // Each number of the stream is in exactly one place, and nothing else is in any.
  claim every entry: Entry {
    @candidates.sum(each => each.sweep.members.count_of(entry))
        + @finished.sum(sweep => sweep.members.count_of(entry))
        + @strays.count_of(entry)
        + @dropped.count_of(entry)
      == Int(
        entry.position < @stream.numbers.size and @stream.numbers[entry.position] == entry.number
      )
  }
  // The ids say the same: each sweep or candidate has just the numbers with its own id, and a
  // recent stray shares its id with nothing.
  claim every each in @candidates { each.sweep.matches_ids(@stream.numbers, @stream.ids) }
  claim every sweep in @finished { sweep.matches_ids(@stream.numbers, @stream.ids) }
  claim every stray in @strays {
    stray.position < @stream.numbers.size
      and @stream.numbers[stray.position] == stray.number
      and every position, id in @stream.ids {
        (id == stray.position) == (position == stray.position)
      }
  }
  claim @candidates.all_distinct(each => each.id())
  claim @finished.all_distinct(sweep => sweep.first_position)
  claim every each in @candidates {
    every sweep in @finished { each.id() != sweep.first_position }
  }
  // The counts agree too.
  claim @finished_count == @finished.sum(sweep => sweep.pattern.size)
  claim @dropped_count == @dropped.size
  claim @stream.now
    == @candidates.sum(each => each.size()) + @finished_count + @strays.size + @dropped_count
  // A prediction is a hit, is still waiting or was wasted, and each number makes one at most.
  claim @hit_count + @candidates.count(each => each.lists_next(@stream.now, @options))
    <= @prediction_count
  claim @prediction_count <= @stream.now
  // Memory doesn't grow with the stream.
  claim @candidates.size <= @options.max_candidates and @strays.size <= @options.recent_strays
  claim @memory.items.size <= 4 * @options.recent_strays
  // No sweep has more gaps, or a longer one, than the options allow.
  claim every each in @candidates { each.sweep.is_within(@options) }
  claim every sweep in @finished { sweep.is_within(@options) }
  // What's held came before the next number, so adding that keeps a sweep in order.
  claim in_stream_order(@strays) and every stray in @strays { stray.position < @stream.now }
  claim every each in @candidates { each.sweep.last_position < @stream.now }
  // No candidate is credited with numbers that came before it last stopped, even a new block.
  claim every each in @candidates { each.has_true_streak(@options) }
  // Only a candidate that was long enough is ever handed over as a sweep.
  claim every sweep in @finished { sweep.pattern.size >= 3 + @options.confirmations }
  // All of that is by the caller's options, and a prediction that was wasted stays wasted.
  claim every method {
    @options == old @options and @wasted() >= (old self).wasted()
  }
  // A sweep's numbers are never written off as strays.
  claim every method { @in_sweeps() >= (old self).in_sweeps() }

pub fn Tracker.new(options: Options = Options {}) -> Tracker {
  claim never panics
  claim result.stream.numbers.size == 0 and result.finished.size == 0
  claim result.options == options and result.prediction_count == 0

  Tracker { options }
}

// At 10 ns a number, this would take over 20 years. If `push` required it instead, every caller
// that has its own guards proved would have to count its calls.
internal fn Tracker.out_of_positions(self) -> never {
  proved require @stream.numbers.size == 1 << 56

  panic("a tracker takes at most 2^56 numbers")
}

// Passes in the stream's next number.
pub fn Tracker.push(edit self, number: Int) -> Outcome {
  claim never panics except [Tracker.out_of_positions]
  claim terminates
  claim @stream.numbers == old @stream.numbers + [number]

  // The outcome says where the number went, and all that moved with it.
  claim result.updates(old @stream.ids, @stream.ids)

  // A number that a candidate expects is never left as a stray.
  spec is_expected = (old @candidates).any(each => each.expected == number)
  claim if is_expected { result.candidate is not none and result.skipped == 0 }

  // Nor is one that a sweep may skip to. The skip is one that's allowed, and none is shorter.
  claim every skipped: Int {
    if not is_expected and (old self).may_skip(skipped, number) { 0 < result.skipped <= skipped }
  }

  claim if result.skipped > 0 {
    result.candidate is not none and (old self).may_skip(result.skipped, number)
  }

  // Nor is one that lines up with two recent strays, if there's a place for the three, unless
  // it may belong to a longer run.
  claim every line: Line {
    if line.leads_to(old @strays, number) and (old self).has_room() {
      result.candidate is not none or has_trail(old @memory, number, @options)
    }
  }

  // A sweep is only finished when its place is needed, and only if it's idle by then.
  claim if result.finished is some(sweep) {
    result.candidate is not none and (old self).may_finish(sweep)
  }

  // The caller gets each sweep that's finished.
  claim @has_finished(old self, result.finished)
  claim if result.finished is some(sweep) { sweep.is_as_told(@stream.numbers, @stream.ids) } by {
    if result.finished is some(sweep) {
      // It's the newest of the finished sweeps, which all match their ids.
      prove @finished.size > 0 and identical(@finished[@finished.size - 1], sweep)
      matching_is_as_told(sweep, @stream.numbers, @stream.ids)
    }
  }

  claim if result.finished is some(sweep) { sweep.is_within(@options) }

  // The hits are just the numbers that were predicted.
  claim result.is_hit == ((old self).predicts_next(number) and @options.is_in_range(number))
  claim @hit_count == old @hit_count + Int(result.is_hit)

  // Each prediction is counted as it's made.
  claim @prediction_count == old @prediction_count + Int(@has_new_prediction())

  if @stream.now == Size.largest() { @out_of_positions() }

  // The number goes to the first that will have it: a candidate that expects it, a sweep that skips
  // to it, a new candidate, or the strays. It's remembered too, unless a sweep takes it.
  ids_before = @stream.ids
  if find_expecting(@candidates, number, @stream.now, @options) is some(index) {
    taker = @candidates[index]
    if not taker.is_sweep(@options) { @memory.add(number, taker.sweep.pattern.stride, @options) }
    is_hit = @extend(index, number, skipped: 0)
    return @settle(index, Outcome { is_hit }, ids_before)
  }

  if find_skip(@candidates, number, @stream.now, @options) is some(Skip { index, skipped }) {
    _ = @extend(index, number, skipped)
    return @settle(index, Outcome { skipped }, ids_before)
  }

  chosen = choose_line(@strays, number, @memory, @candidates, @options)
  @memory.add(number, chosen?.stride(@strays, number), @options)
  line = chosen else {
    @add_stray(number)
    return Outcome {}
  }

  finished = @make_room()
  if @candidates.size == @options.max_candidates {
    @drop_line(line, number)
    return Outcome {}
  }

  absorbed: List<Size> = [@strays[line.second].position]
  @start(line, number)
  @settle(@candidates.size - 1, Outcome { absorbed, finished }, ids_before)
}

// Returns the values that are worth preparing for: the next `ahead` of each sweep that predicts,
// without those outside the range. All the nearest ones come first, and none is listed twice.
pub fn Tracker.predictions(self, ahead: Size = 1) -> List<Int> {
  claim never panics
  claim terminates
  claim every number: Int {
    result.has(number)
      == (predicts_within(@candidates, number, ahead, @stream.now, @options)
        and @options.is_in_range(number))
  }

  claim is_nearest_first(result, @candidates, @stream.now, @options)
    and result.all_distinct(number => number)

  // The caller is never told to prepare for a value beyond either bound.
  claim if @options.min_prediction is some(lowest) {
    every number in result { number >= lowest }
  }

  claim if @options.max_prediction is some(highest) {
    every number in result { number <= highest }
  }

  // By default, they're just the numbers that would count as hits.
  claim every number: Int {
    if ahead == 1 {
      result.has(number) == (@predicts_next(number) and @options.is_in_range(number))
    }
  }

  look_ahead(@candidates, ahead, @stream.now, @options)
}

// Ends the stream, and returns the sweeps that were still open, in the order that they began. The
// tracker can then take another stream, whose positions and counts carry on from this one's.
pub fn Tracker.finish(edit self) -> List<Sweep> {
  claim never panics
  claim terminates
  claim @stream.numbers == old @stream.numbers and @candidates.is_empty() and @strays.is_empty()
  claim is_permutation(@finished, old @finished + result)
  claim is_permutation(result, (old self).unfinished()) and in_starting_order(result)
  claim @stream.ids == old @stream.ids and every sweep in result { sweep.is_within(@options) }
  claim every sweep in result { sweep.is_as_told(@stream.numbers, @stream.ids) } by {
    matching_is_as_told(sweep, @stream.numbers, @stream.ids)
  }

  claim @hit_count == old @hit_count and @prediction_count == old @prediction_count

  var sweeps = @close_all()
  @drop_strays(0, count: @strays.size)
  @memory = Memory()
  sweeps.sort_by(sweep => sweep.first_position)
  sweeps
}

// Returns the sweeps that aren't finished yet, in the order that they began.
pub fn Tracker.open_sweeps(self) -> List<Sweep> {
  claim never panics
  claim terminates
  claim is_permutation(result, @unfinished()) and in_starting_order(result)
  claim every sweep in result { sweep.is_within(@options) }
  claim every sweep in result { sweep.is_as_told(@stream.numbers, @stream.ids) } by {
    matching_is_as_told(sweep, @stream.numbers, @stream.ids)
  }

  @candidates
    .filter(each => each.is_sweep(@options))
    .map(each => each.sweep)
    .sorted_by(sweep => sweep.first_position)
}

pub fn Tracker.stats(self) -> Stats {
  claim never panics
  claim terminates
  claim result.numbers == @stream.numbers.size
    and result.in_sweeps + result.strays == result.numbers
  claim result.in_sweeps == @in_sweeps()
  claim result.hits == @hit_count and result.wasted == @wasted()
  claim result.in_sweeps >= 0 and result.strays >= 0
  claim result.hits >= 0 and result.wasted >= 0 and result.hits + result.wasted <= result.numbers

  // So both shares are from 0 to 1.
  claim if result.random_share() is some(share) { 0.0 <= share <= 1.0 }
  claim if result.hit_rate() is some(rate) { 0.0 <= rate <= 1.0 }
  claim result.in_sweeps
    == @finished.sum(sweep => sweep.pattern.size) + @unfinished().sum(sweep => sweep.pattern.size)

  var open = 0, unconfirmed = 0
  for index, each in @candidates {
    invariant open >= 0 and unconfirmed >= 0
    invariant open
      == @candidates[..index].sum(done => if done.is_sweep(@options) { done.size() } else { 0 })
    invariant open + unconfirmed + @candidates[index..].sum(left => left.size())
      == @candidates.sum(one => one.size())

    if each.is_sweep(@options) { open += each.size() } else { unconfirmed += each.size() }
  }

  in_sweeps = @finished_count + open
  strays = @dropped_count + @strays.size + unconfirmed
  pending = @candidates.count(each => each.lists_next(@stream.now, @options))
  wasted = @prediction_count - @hit_count - pending
  Stats { numbers: @stream.now, in_sweeps, strays, hits: @hit_count, wasted }
}

// The rest are the terms that the claims above use.

// The sweeps that are still being followed.
spec fn Tracker.unfinished(self) -> [Sweep] {
  @candidates.filter(each => each.is_sweep(@options)).map(each => each.sweep)
}

// How many numbers are in sweeps, whether or not those are finished.
spec fn Tracker.in_sweeps(self) -> Int {
  @finished_count + @candidates.sum(each => if each.is_sweep(@options) { each.size() } else { 0 })
}

// How many predictions neither came true nor are still waiting.
spec fn Tracker.wasted(self) -> Int {
  @prediction_count - @hit_count - @candidates.count(each => each.lists_next(@stream.now, @options))
}

// Whether the candidate that took the latest number lists another.
spec fn Tracker.has_new_prediction(self) -> Bool {
  any each in @candidates {
    each.sweep.last_position == @stream.now - 1 and each.lists_next(@stream.now, @options)
  }
}

// Whether this is the only sweep that has been finished since an earlier state.
spec fn Tracker.has_finished(self, earlier: Tracker, sweep: Sweep?) -> Bool {
  identical(@finished, if sweep is some(one) { earlier.finished + [one] } else { earlier.finished })
}

// Whether the next number could start a candidate, in a free place or in another's.
spec fn Tracker.has_room(self) -> Bool {
  @candidates.size < @options.max_candidates
    or any each in @candidates { each.is_idle(@stream.now + 1, @options) }
}

// Whether every place is taken, and a sweep is idle once the next number has gone by.
spec fn Tracker.may_finish(self, sweep: Sweep) -> Bool {
  @candidates.size == @options.max_candidates and any each in @candidates {
    each.id() == sweep.first_position and each.is_idle(@stream.now + 1, @options)
  }
}

// Whether a number is the next one of a sweep that predicts.
spec fn Tracker.predicts_next(self, number: Int) -> Bool {
  any each in @candidates {
    each.is_predicting(@stream.now, @options) and each.expected == number
  }
}

// Whether some sweep may reach a number by passing over this many values.
spec fn Tracker.may_skip(self, skipped: Int, number: Int) -> Bool {
  any each in @candidates { each.may_skip(skipped, number, @stream.now, @options) }
}
