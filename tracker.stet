// Assigns each number of a stream to one of a few candidates, or leaves it as a stray.

import ./candidate { Candidate }
import ./line { Entry, Line, in_stream_order }
import ./lookahead { is_nearest_first, look_ahead, predicts_within }
import ./memory { Memory }
import ./options { Options, SkipCount }
import ./outcome { Outcome, gives_id }
import ./places { find_replaceable }
import ./rows { RowMatch, match_rows }
import ./stats { Stats }
import ./stream { Stream }
import ./sweep { Sweep, in_starting_order, matching_is_as_told }
import ./taker { Skip, find_expecting, find_skip }
import ./trail { choose_line, has_trail }

pub type Tracker {
  options: Options,
  internal readonly stream: Stream = Stream(),
  // Both lists have the oldest first.
  candidates: List<Candidate> = [],
  strays: List<Entry> = [],
  memory: Memory = Memory(),
  // How many numbers the tracker has let go of, in finished sweeps and as strays.
  finished_count: Size = 0,
  dropped_count: Size = 0,
  // How many next values have been listed, and how many of those came in time.
  prediction_count: Size = 0,
  hit_count: Size = 0,
  // Only proofs keep these: the sweeps and strays that were let go of.
  internal readonly finished: ProofOnly<List<Sweep>> = proof_only([]),
  dropped: ProofOnly<List<Entry>> = proof_only([]),
}
  // Each number of the stream is in exactly one place, and nothing else is in any.
  claim every entry: Entry {
    @candidates.sum(each => each.sweep.members.count_of(entry))
        + @finished.sum(sweep => sweep.members.count_of(entry))
        + @strays.count_of(entry)
        + @dropped.count_of(entry)
      == Int(
        entry.position < @stream.numbers.size and @stream.numbers[entry.position] == entry.number
      )
  }
  // The ids say the same: each sweep or candidate has just the numbers with its own id, and a
  // recent stray shares its id with nothing.
  claim every each in @candidates { each.sweep.matches_ids(@stream.numbers, @stream.ids) }
  claim every sweep in @finished { sweep.matches_ids(@stream.numbers, @stream.ids) }
  claim every stray in @strays {
    stray.position < @stream.numbers.size
      and @stream.numbers[stray.position] == stray.number
      and every position, id in @stream.ids {
        (id == stray.position) == (position == stray.position)
      }
  }
  claim @candidates.all_distinct(each => each.id())
  claim @finished.all_distinct(sweep => sweep.first_position)
  claim every each in @candidates {
    every sweep in @finished { each.id() != sweep.first_position }
  }
  // The counts agree too.
  claim @finished_count == @finished.sum(sweep => sweep.pattern.size)
  claim @dropped_count == @dropped.size
  claim @stream.now
    == @candidates.sum(each => each.size()) + @finished_count + @strays.size + @dropped_count
  // A prediction is a hit, is still waiting or was wasted, and each number makes one at most.
  claim @hit_count + @candidates.count(each => each.lists_next(@stream.now, @options))
    <= @prediction_count
  claim @prediction_count <= @stream.now
  // Memory doesn't grow with the stream.
  claim @candidates.size <= @options.max_candidates and @strays.size <= @options.recent_strays
  claim @memory.items.size <= 4 * @options.recent_strays
  // No sweep has more gaps, or a longer one, than the options allow.
  claim every each in @candidates { each.sweep.is_within(@options) }
  claim every sweep in @finished { sweep.is_within(@options) }
  // What's held came before the next number, so adding that keeps a sweep in order.
  claim in_stream_order(@strays) and every stray in @strays { stray.position < @stream.now }
  claim every each in @candidates { each.sweep.last_position < @stream.now }
  // No candidate is credited with numbers that came before it last stopped, even a new block.
  claim every each in @candidates { each.has_true_streak(@options) }
  // Only a candidate that was long enough is ever handed over as a sweep.
  claim every sweep in @finished { sweep.pattern.size >= 3 + @options.confirmations }
  // All of that is by the caller's options, and a prediction that was wasted stays wasted.
  claim every method {
    @options == old @options and @wasted() >= (old self).wasted()
  }
  // A sweep's numbers are never written off as strays.
  claim every method { @in_sweeps() >= (old self).in_sweeps() }

// The sweeps that are still being followed.
spec fn Tracker.unfinished(self) -> [Sweep] {
  @candidates.filter(each => each.is_sweep(@options)).map(each => each.sweep)
}

// How many numbers are in sweeps, whether or not those are finished.
spec fn Tracker.in_sweeps(self) -> Int {
  @finished_count + @candidates.sum(each => if each.is_sweep(@options) { each.size() } else { 0 })
}

// How many predictions neither came true nor are still waiting.
spec fn Tracker.wasted(self) -> Int {
  @prediction_count - @hit_count - @candidates.count(each => each.lists_next(@stream.now, @options))
}

// Whether a candidate is the one that took the latest number.
spec fn Tracker.took_latest(self, taker: Size) -> Bool {
  taker < @candidates.size and every index, each in @candidates {
    (each.sweep.last_position == @stream.now - 1) == (index == taker)
  }
}

// How many predictions were made before the latest number, which a certain candidate took.
spec fn Tracker.earlier_predictions(self, taker: Size) -> Int {
  @prediction_count
    - Int(taker < @candidates.size and @candidates[taker].lists_next(@stream.now, @options))
}

// Whether the candidate that took the latest number lists another.
spec fn Tracker.has_new_prediction(self) -> Bool {
  any each in @candidates {
    each.sweep.last_position == @stream.now - 1 and each.lists_next(@stream.now, @options)
  }
}

// Whether this is the only sweep that has been finished since an earlier state.
spec fn Tracker.has_finished(self, earlier: Tracker, sweep: Sweep?) -> Bool {
  identical(@finished, if sweep is some(one) { earlier.finished + [one] } else { earlier.finished })
}

// Whether the next number could start a candidate, in a free place or in another's.
spec fn Tracker.has_room(self) -> Bool {
  @candidates.size < @options.max_candidates
    or any each in @candidates { each.is_idle(@stream.now + 1, @options) }
}

// Whether every place is taken, and a sweep is idle once the next number has gone by.
spec fn Tracker.may_finish(self, sweep: Sweep) -> Bool {
  @candidates.size == @options.max_candidates and any each in @candidates {
    each.id() == sweep.first_position and each.is_idle(@stream.now + 1, @options)
  }
}

// Whether this has had one more number than an earlier state, and has finished no more sweeps.
spec fn Tracker.has_taken(self, earlier: Tracker, number: Int, is_hit: Bool) -> Bool {
  @stream.numbers == earlier.stream.numbers + [number]
    and @hit_count == earlier.hit_count + Int(is_hit)
    and identical(@finished, earlier.finished)
}

// Whether this has had the same numbers and hits as an earlier state.
spec fn Tracker.has_same_stream(self, earlier: Tracker) -> Bool {
  @stream.numbers == earlier.stream.numbers and @hit_count == earlier.hit_count
}

// Whether a number is the next one of a sweep that predicts.
spec fn Tracker.predicts_next(self, number: Int) -> Bool {
  any each in @candidates {
    each.is_predicting(@stream.now, @options) and each.expected == number
  }
}

// Whether some sweep may reach a number by passing over this many values.
spec fn Tracker.may_skip(self, skipped: Int, number: Int) -> Bool {
  any each in @candidates { each.may_skip(skipped, number, @stream.now, @options) }
}

pub fn Tracker.new(options: Options = Options {}) -> Tracker {
  claim never panics
  claim result.stream.numbers.size == 0 and result.finished.size == 0
  claim result.options == options and result.prediction_count == 0

  Tracker { options }
}

// At 10 ns a number, this would take over 20 years. If `push` required it instead, every caller
// that has its own guards proved would have to count its calls.
internal fn Tracker.out_of_positions(self) -> never {
  proved require @stream.numbers.size == 1 << 56

  panic("a tracker takes at most 2^56 numbers")
}

// Passes in the stream's next number.
pub fn Tracker.push(edit self, number: Int) -> Outcome {
  claim never panics except [Tracker.out_of_positions]
  claim terminates
  claim @stream.numbers == old @stream.numbers + [number]

  // The outcome says where the number went, and all that moved with it.
  claim result.updates(old @stream.ids, @stream.ids)

  // A number that a candidate expects is never left as a stray.
  spec is_expected = (old @candidates).any(each => each.expected == number)
  claim if is_expected { result.candidate is not none and result.skipped == 0 }

  // Nor is one that a sweep may skip to. The skip is one that's allowed, and none is shorter.
  claim every skipped: Int {
    if not is_expected and (old self).may_skip(skipped, number) { 0 < result.skipped <= skipped }
  }

  claim if result.skipped > 0 {
    result.candidate is not none and (old self).may_skip(result.skipped, number)
  }

  // Nor is one that lines up with two recent strays, if there's a place for the three, unless
  // it may belong to a longer run.
  claim every line: Line {
    if line.leads_to(old @strays, number) and (old self).has_room() {
      result.candidate is not none or has_trail(old @memory, number, @options)
    }
  }

  // A sweep is only finished when its place is needed, and only if it's idle by then.
  claim if result.finished is some(sweep) {
    result.candidate is not none and (old self).may_finish(sweep)
  }

  // The caller gets each sweep that's finished.
  claim @has_finished(old self, result.finished)
  claim if result.finished is some(sweep) { sweep.is_as_told(@stream.numbers, @stream.ids) } by {
    if result.finished is some(sweep) {
      // It's the newest of the finished sweeps, which all match their ids.
      prove @finished.size > 0 and identical(@finished[@finished.size - 1], sweep)
      matching_is_as_told(sweep, @stream.numbers, @stream.ids)
    }
  }

  claim if result.finished is some(sweep) { sweep.is_within(@options) }

  // The hits are just the numbers that were predicted.
  claim result.is_hit == ((old self).predicts_next(number) and @options.is_in_range(number))
  claim @hit_count == old @hit_count + Int(result.is_hit)

  // Each prediction is counted as it's made.
  claim @prediction_count == old @prediction_count + Int(@has_new_prediction())

  if @stream.now == Size.largest() { @out_of_positions() }

  // The number goes to the first that will have it: a candidate that expects it, a sweep that skips
  // to it, a new candidate, or the strays. It's remembered too, unless a sweep takes it.
  ids_before = @stream.ids
  if find_expecting(@candidates, number, @stream.now, @options) is some(index) {
    taker = @candidates[index]
    if not taker.is_sweep(@options) { @memory.add(number, taker.sweep.pattern.stride, @options) }
    is_hit = @extend(index, number, skipped: 0)
    return @settle(index, Outcome { is_hit }, ids_before)
  }

  if find_skip(@candidates, number, @stream.now, @options) is some(Skip { index, skipped }) {
    _ = @extend(index, number, skipped)
    return @settle(index, Outcome { skipped }, ids_before)
  }

  chosen = choose_line(@strays, number, @memory, @candidates, @options)
  @memory.add(number, chosen?.stride(@strays, number), @options)
  line = chosen else {
    @add_stray(number)
    return Outcome {}
  }

  finished = @make_room()
  if @candidates.size == @options.max_candidates {
    @drop_line(line, number)
    return Outcome {}
  }

  absorbed: List<Size> = [@strays[line.second].position]
  @start(line, number)
  @settle(@candidates.size - 1, Outcome { absorbed, finished }, ids_before)
}

// Returns the values that are worth preparing for: the next `ahead` of each sweep that predicts,
// without those outside the range. All the nearest ones come first, and none is listed twice.
pub fn Tracker.predictions(self, ahead: Size = 1) -> List<Int> {
  claim never panics
  claim terminates
  claim every number: Int {
    result.has(number)
      == (predicts_within(@candidates, number, ahead, @stream.now, @options)
        and @options.is_in_range(number))
  }

  claim is_nearest_first(result, @candidates, @stream.now, @options)
    and result.all_distinct(number => number)

  // The caller is never told to prepare for a value beyond either bound.
  claim if @options.min_prediction is some(lowest) {
    every number in result { number >= lowest }
  }

  claim if @options.max_prediction is some(highest) {
    every number in result { number <= highest }
  }

  // By default, they're just the numbers that would count as hits.
  claim every number: Int {
    if ahead == 1 {
      result.has(number) == (@predicts_next(number) and @options.is_in_range(number))
    }
  }

  look_ahead(@candidates, ahead, @stream.now, @options)
}

// Ends the stream, and returns the sweeps that were still open, in the order that they began. The
// tracker can then take another stream, whose positions and counts carry on from this one's.
pub fn Tracker.finish(edit self) -> List<Sweep> {
  claim never panics
  claim terminates
  claim @stream.numbers == old @stream.numbers and @candidates.is_empty() and @strays.is_empty()
  claim is_permutation(@finished, old @finished + result)
  claim is_permutation(result, (old self).unfinished()) and in_starting_order(result)
  claim @stream.ids == old @stream.ids and every sweep in result { sweep.is_within(@options) }
  claim every sweep in result { sweep.is_as_told(@stream.numbers, @stream.ids) } by {
    matching_is_as_told(sweep, @stream.numbers, @stream.ids)
  }

  claim @hit_count == old @hit_count and @prediction_count == old @prediction_count

  var sweeps = @close_all()
  @drop_strays(0, count: @strays.size)
  @memory = Memory()
  sweeps.sort_by(sweep => sweep.first_position)
  sweeps
}

// Returns the sweeps that aren't finished yet, in the order that they began.
pub fn Tracker.open_sweeps(self) -> List<Sweep> {
  claim never panics
  claim terminates
  claim is_permutation(result, @unfinished()) and in_starting_order(result)
  claim every sweep in result { sweep.is_within(@options) }
  claim every sweep in result { sweep.is_as_told(@stream.numbers, @stream.ids) } by {
    matching_is_as_told(sweep, @stream.numbers, @stream.ids)
  }

  @candidates
    .filter(each => each.is_sweep(@options))
    .map(each => each.sweep)
    .sorted_by(sweep => sweep.first_position)
}

pub fn Tracker.stats(self) -> Stats {
  claim never panics
  claim terminates
  claim result.numbers == @stream.numbers.size
    and result.in_sweeps + result.strays == result.numbers
  claim result.in_sweeps == @in_sweeps()
  claim result.hits == @hit_count and result.wasted == @wasted()
  claim result.in_sweeps >= 0 and result.strays >= 0
  claim result.hits >= 0 and result.wasted >= 0 and result.hits + result.wasted <= result.numbers

  // So both shares are from 0 to 1.
  claim if result.random_share() is some(share) { 0.0 <= share <= 1.0 }
  claim if result.hit_rate() is some(rate) { 0.0 <= rate <= 1.0 }
  claim result.in_sweeps
    == @finished.sum(sweep => sweep.pattern.size) + @unfinished().sum(sweep => sweep.pattern.size)

  var open = 0, unconfirmed = 0
  for index, each in @candidates {
    invariant open >= 0 and unconfirmed >= 0
    invariant open
      == @candidates[..index].sum(done => if done.is_sweep(@options) { done.size() } else { 0 })
    invariant open + unconfirmed + @candidates[index..].sum(left => left.size())
      == @candidates.sum(one => one.size())

    if each.is_sweep(@options) { open += each.size() } else { unconfirmed += each.size() }
  }

  in_sweeps = @finished_count + open
  strays = @dropped_count + @strays.size + unconfirmed
  pending = @candidates.count(each => each.lists_next(@stream.now, @options))
  wasted = @prediction_count - @hit_count - pending
  Stats { numbers: @stream.now, in_sweeps, strays, hits: @hit_count, wasted }
}

// Gives a candidate a number that it expects or may skip to, and returns whether that was a hit.
// It's inline so that an expected number pays nothing for skipping.
inline fn Tracker.extend(edit self, index: Size, number: Int, skipped: SkipCount) -> Bool {
  proved require @stream.now < Size.largest()
  proved require index < @candidates.size
    and if skipped == 0 {
      @candidates[index].expected == number
    } else {
      @candidates[index].may_skip(skipped, number, @stream.now, @options)
    }

  claim @has_taken(old self, number, result)
  claim result
    == (skipped == 0 and (old @candidates)[index].lists_next(old @stream.now, old @options))
  claim @took_latest(index) and @earlier_predictions(index) == old @prediction_count
  claim gives_id(old @stream.ids, @stream.ids, @candidates[index].id(), [])

  // No candidate starts to predict just because a number goes by.
  spec waiting = @candidates.count(each => each.lists_next(@stream.now + 1, @options))
    - Int(@candidates[index].lists_next(@stream.now + 1, @options))
  prove waiting + Int(@candidates[index].lists_next(@stream.now, @options))
    <= @candidates.count(each => each.lists_next(@stream.now, @options))

  edit chosen = @candidates[index]
  is_hit = skipped == 0 and chosen.lists_next(@stream.now, @options)
  if is_hit { @hit_count += 1 }
  entry = @stream.advance(number, chosen.id())
  if skipped == 0 { chosen.confirm(entry, @options) } else { chosen.skip(entry, skipped, @options) }

  prove @candidates.count(each => each.lists_next(@stream.now, @options))
    == waiting + Int(@candidates[index].lists_next(@stream.now, @options))
  if @candidates[index].lists_next(@stream.now, @options) { @prediction_count += 1 }
  is_hit
}

// Starts a candidate from two strays, and the new number that continues them.
fn Tracker.start(edit self, line: Line, number: Int) {
  proved require @stream.now < Size.largest()
  proved require line.leads_to(@strays, number) and @candidates.size < @options.max_candidates

  spec absorbed = [(old @strays)[line.second].position]
  claim @has_taken(old self, number, false)
  claim @candidates.size > 0 and @took_latest(@candidates.size - 1)
  claim @earlier_predictions(@candidates.size - 1) == old @prediction_count
  claim gives_id(old @stream.ids, @stream.ids, @candidates[@candidates.size - 1].id(), absorbed)

  second = @strays.remove(line.second)
  first = @strays.remove(line.first)
  third = @stream.advance(number, id: @stream.now)
  @stream.join(first.position, second.position, third.position)
  started = Candidate.start(first, second, third, @options)
  if started.lists_next(@stream.now, @options) { @prediction_count += 1 }
  @candidates.push(started)
}

// Lets go of three numbers that line up but have no place, and of the strays before them. If those
// were held, a block's rows would pile up, and lines across them would break each new row, even
// once there's room.
fn Tracker.drop_line(edit self, line: Line, number: Int) {
  proved require @stream.now < Size.largest() and line.leads_to(@strays, number)
  claim @has_taken(old self, number, false)
    and gives_id(old @stream.ids, @stream.ids, old @stream.now, [])
  claim @prediction_count == old @prediction_count and not @has_new_prediction()

  @drop_strays(line.second, count: 1)
  @drop_strays(0, count: line.first + 1)
  @add_stray(number)
  @drop_strays(@strays.size - 1, count: 1)
}

// Holds a number as the newest stray. It's inline since this is all that most noise needs.
inline fn Tracker.add_stray(edit self, number: Int) {
  proved require @stream.now < Size.largest()
  claim @has_taken(old self, number, false)
    and gives_id(old @stream.ids, @stream.ids, old @stream.now, [])
  claim @prediction_count == old @prediction_count and not @has_new_prediction()

  if @strays.size == @options.recent_strays { @drop_strays(0, count: 1) }
  @strays.push(@stream.advance(number, id: @stream.now))
}

// Lets go of some recent strays, which stay strays for good.
inline fn Tracker.drop_strays(edit self, from: Size, count: Size) {
  proved require from + count <= @strays.size

  @dropped = proof_only(@dropped + @strays[from..from + count])
  @dropped_count += count
  @strays.remove_range(from, from + count)
}

// Completes the outcome for a candidate that has just taken a number. The number may have ended a
// block's third row, and that block may be the third of its own kind. It's inline since copying the
// outcome would take a fifth of a number's time.
inline fn Tracker.settle(
  edit self,
  taker: Size,
  take outcome: Outcome,
  ids_before: ProofOnly<List<Size>>,
) -> Outcome {
  proved require @took_latest(taker) and @earlier_predictions(taker) < @stream.now
  proved require gives_id(ids_before, @stream.ids, @candidates[taker].id(), outcome.absorbed)
  claim result.candidate is not none and result.updates(ids_before, @stream.ids)
  claim result.skipped == old outcome.skipped
  claim result.is_hit == old outcome.is_hit and identical(result.finished, old outcome.finished)
  claim @has_same_stream(old self) and identical(@finished, old @finished)
  claim @prediction_count == (old self).earlier_predictions(taker) + Int(@has_new_prediction())

  var index = taker
  while match_rows(@candidates, index, @options) is some(rows) {
    decreases @candidates.size
    invariant @earlier_predictions(index) == (old self).earlier_predictions(taker)
    invariant gives_id(ids_before, @stream.ids, @candidates[index].id(), outcome.absorbed)

    outcome.absorbed.extend([@candidates[rows.second].id(), @candidates[index].id()])
    @join_rows(rows)
    index = @candidates.size - 1
  }

  outcome.candidate = @candidates[index].id()
  outcome
}

// If every place is taken, frees one if it can. Returns the sweep that this finished, if any.
fn Tracker.make_room(edit self) -> Sweep? {
  proved require @stream.now < Size.largest()
  claim @has_same_stream(old self) and @has_finished(old self, result)
  claim @stream.ids == old @stream.ids
    and @strays == old @strays
    and @prediction_count == old @prediction_count
  claim result is none or @candidates.size < @options.max_candidates
  claim (@candidates.size < @options.max_candidates) == (old self).has_room()
  claim if result is some(sweep) { (old self).may_finish(sweep) }

  if @candidates.size < @options.max_candidates { return none }

  // The number that needs the room has gone by too.
  @close(try find_replaceable(@candidates, @stream.now + 1, @options))
}

// Replaces three rows with their block, which becomes the newest candidate.
fn Tracker.join_rows(edit self, rows: RowMatch) {
  proved require rows.is_among(@candidates) and rows.block.is_within(@options)
  proved require @took_latest(rows.third) and @earlier_predictions(rows.third) < @stream.now
  claim @candidates.size == old @candidates.size - 2 and @took_latest(@candidates.size - 1)
  claim @earlier_predictions(@candidates.size - 1) == (old self).earlier_predictions(rows.third)
  claim @has_same_stream(old self) and identical(@finished, old @finished)

  spec first = (old @candidates)[rows.first].id()
  spec second = (old @candidates)[rows.second].id()
  spec third = (old @candidates)[rows.third].id()
  claim @candidates[@candidates.size - 1].id() == first and first < second < third < @stream.now - 1
  claim (old @stream.ids)[second] == second and (old @stream.ids)[third] == third
  claim @stream.ids
    == (old @stream.ids).map(id => if id == second or id == third { first } else { id })

  // The block's prediction takes the place of the third row's, which no caller has seen.
  if @candidates[rows.third].lists_next(@stream.now, @options) { @prediction_count -= 1 }
  joined = Candidate.of_block(
    rows.block,
    @candidates[rows.first],
    @candidates[rows.second],
    @candidates[rows.third],
    @options,
  )

  if joined.lists_next(@stream.now, @options) { @prediction_count += 1 }
  @stream.join(joined.id(), @candidates[rows.second].id(), @candidates[rows.third].id())

  var indexes = [rows.first, rows.second, rows.third]
  indexes.sort()
  _ = @candidates.remove(indexes[2])
  _ = @candidates.remove(indexes[1])
  _ = @candidates.remove(indexes[0])

  // Only the third row had the latest number.
  prove every each in @candidates { each.sweep.last_position != @stream.now - 1 }
  @candidates.push(joined)
}

// Stops following a candidate. If it's too short to be a sweep, its numbers stay strays for good.
fn Tracker.close(edit self, index: Size) -> Sweep? {
  require index < @candidates.size

  // A sweep is never written off as strays.
  claim (result is not none) == (old @candidates)[index].is_sweep(@options)

  closed = @candidates.remove(index)
  if not closed.is_sweep(@options) {
    @dropped_count += closed.size()
    @dropped = proof_only(@dropped + closed.sweep.members)
    return none
  }

  @finished_count += closed.size()
  @finished = proof_only(@finished + [closed.sweep])
  closed.sweep
}

// Stops following every candidate, and returns those that are sweeps.
fn Tracker.close_all(edit self) -> List<Sweep> {
  claim @candidates.is_empty() and @has_same_stream(old self)
  claim identical(@finished, old @finished + result)
  claim is_permutation(result, (old self).unfinished())

  var sweeps = List<Sweep>()
  while not @candidates.is_empty() {
    invariant @stream.numbers == old @stream.numbers
      and identical(@finished, old @finished + sweeps)
    invariant is_permutation(@unfinished() + sweeps, (old self).unfinished())

    spec before = @candidates
    spec all = @unfinished() + sweeps
    if @close(@candidates.size - 1) is some(sweep) { sweeps.push(sweep) }

    // Without these, the invariant's proof is easily lost to an edit elsewhere.
    prove identical(before, @candidates + [before[before.size - 1]])
    prove is_permutation(@unfinished() + sweeps, all)
  }

  sweeps
}
