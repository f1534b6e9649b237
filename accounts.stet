// The steps that move numbers between the strays, the candidates and the finished sweeps. Each
// keeps the tracker's counts, and the claims on its type, true.

part of tracker

// Gives a candidate a number that it expects or may skip to, and returns whether that was a hit.
// It's inline so that an expected number pays nothing for skipping.
inline fn Tracker.extend(edit self, index: Size, number: Int, skipped: SkipCount) -> Bool {
  proved require @stream.now < Size.largest()
  proved require index < @candidates.size
    and if skipped == 0 {
      @candidates[index].expected == number
    } else {
      @candidates[index].may_skip(skipped, number, @stream.now, @options)
    }

  claim @has_taken(old self, number, result)
  claim result
    == (skipped == 0 and (old @candidates)[index].lists_next(old @stream.now, old @options))
  claim @took_latest(index) and @earlier_predictions(index) == old @prediction_count
  claim gives_id(old @stream.ids, @stream.ids, @candidates[index].id(), [])

  // No candidate starts to predict just because a number goes by.
  spec waiting = @candidates.count(each => each.lists_next(@stream.now + 1, @options))
    - Int(@candidates[index].lists_next(@stream.now + 1, @options))
  prove waiting + Int(@candidates[index].lists_next(@stream.now, @options))
    <= @candidates.count(each => each.lists_next(@stream.now, @options))

  edit chosen = @candidates[index]
  is_hit = skipped == 0 and chosen.lists_next(@stream.now, @options)
  if is_hit { @hit_count += 1 }
  entry = @stream.advance(number, chosen.id())
  if skipped == 0 { chosen.confirm(entry, @options) } else { chosen.skip(entry, skipped, @options) }

  prove @candidates.count(each => each.lists_next(@stream.now, @options))
    == waiting + Int(@candidates[index].lists_next(@stream.now, @options))
  if @candidates[index].lists_next(@stream.now, @options) { @prediction_count += 1 }
  is_hit
}

// Starts a candidate from two strays, and the new number that continues them.
fn Tracker.start(edit self, line: Line, number: Int) {
  proved require @stream.now < Size.largest()
  proved require line.leads_to(@strays, number) and @candidates.size < @options.max_candidates

  spec absorbed = [(old @strays)[line.second].position]
  claim @has_taken(old self, number, false)
  claim @candidates.size > 0 and @took_latest(@candidates.size - 1)
  claim @earlier_predictions(@candidates.size - 1) == old @prediction_count
  claim gives_id(old @stream.ids, @stream.ids, @candidates[@candidates.size - 1].id(), absorbed)

  second = @strays.remove(line.second)
  first = @strays.remove(line.first)
  third = @stream.advance(number, id: @stream.now)
  @stream.join(first.position, second.position, third.position)
  started = Candidate.start(first, second, third, @options)
  if started.lists_next(@stream.now, @options) { @prediction_count += 1 }
  @candidates.push(started)
}

// Completes the outcome for a candidate that has just taken a number. The number may have ended a
// block's third row, and that block may be the third of its own kind. It's inline since copying the
// outcome would take a fifth of a number's time.
inline fn Tracker.settle(
  edit self,
  taker: Size,
  take outcome: Outcome,
  ids_before: ProofOnly<List<Size>>,
) -> Outcome {
  proved require @took_latest(taker) and @earlier_predictions(taker) < @stream.now
  proved require gives_id(ids_before, @stream.ids, @candidates[taker].id(), outcome.absorbed)
  claim result.candidate is not none and result.updates(ids_before, @stream.ids)
  claim result.skipped == old outcome.skipped
  claim result.is_hit == old outcome.is_hit and identical(result.finished, old outcome.finished)
  claim @has_same_stream(old self) and identical(@finished, old @finished)
  claim @prediction_count == (old self).earlier_predictions(taker) + Int(@has_new_prediction())

  var index = taker
  while match_rows(@candidates, index, @options) is some(rows) {
    decreases @candidates.size
    invariant @earlier_predictions(index) == (old self).earlier_predictions(taker)
    invariant gives_id(ids_before, @stream.ids, @candidates[index].id(), outcome.absorbed)

    outcome.absorbed.extend([@candidates[rows.second].id(), @candidates[index].id()])
    @join_rows(rows)
    index = @candidates.size - 1
  }

  outcome.candidate = @candidates[index].id()
  outcome
}

// Replaces three rows with their block, which becomes the newest candidate.
fn Tracker.join_rows(edit self, rows: RowMatch) {
  proved require rows.is_among(@candidates) and rows.block.is_within(@options)
  proved require @took_latest(rows.third) and @earlier_predictions(rows.third) < @stream.now
  claim @candidates.size == old @candidates.size - 2 and @took_latest(@candidates.size - 1)
  claim @earlier_predictions(@candidates.size - 1) == (old self).earlier_predictions(rows.third)
  claim @has_same_stream(old self) and identical(@finished, old @finished)

  spec first = (old @candidates)[rows.first].id()
  spec second = (old @candidates)[rows.second].id()
  spec third = (old @candidates)[rows.third].id()
  claim @candidates[@candidates.size - 1].id() == first and first < second < third < @stream.now - 1
  claim (old @stream.ids)[second] == second and (old @stream.ids)[third] == third
  claim @stream.ids
    == (old @stream.ids).map(id => if id == second or id == third { first } else { id })

  // The block's prediction takes the place of the third row's, which no caller has seen.
  if @candidates[rows.third].lists_next(@stream.now, @options) { @prediction_count -= 1 }
  joined = Candidate.of_block(
    rows.block,
    @candidates[rows.first],
    @candidates[rows.second],
    @candidates[rows.third],
    @options,
  )

  if joined.lists_next(@stream.now, @options) { @prediction_count += 1 }
  @stream.join(joined.id(), @candidates[rows.second].id(), @candidates[rows.third].id())

  var indexes = [rows.first, rows.second, rows.third]
  indexes.sort()
  _ = @candidates.remove(indexes[2])
  _ = @candidates.remove(indexes[1])
  _ = @candidates.remove(indexes[0])

  // Only the third row had the latest number.
  prove every each in @candidates { each.sweep.last_position != @stream.now - 1 }
  @candidates.push(joined)
}

// Holds a number as the newest stray. It's inline since this is all that most noise needs.
inline fn Tracker.add_stray(edit self, number: Int) {
  proved require @stream.now < Size.largest()
  claim @has_taken(old self, number, false)
    and gives_id(old @stream.ids, @stream.ids, old @stream.now, [])
  claim @prediction_count == old @prediction_count and not @has_new_prediction()

  if @strays.size == @options.recent_strays { @drop_strays(0, count: 1) }
  @strays.push(@stream.advance(number, id: @stream.now))
}

// Lets go of three numbers that line up but have no place, and of the strays before them. If those
// were held, a block's rows would pile up, and lines across them would break each new row, even
// once there's room.
fn Tracker.drop_line(edit self, line: Line, number: Int) {
  proved require @stream.now < Size.largest() and line.leads_to(@strays, number)
  claim @has_taken(old self, number, false)
    and gives_id(old @stream.ids, @stream.ids, old @stream.now, [])
  claim @prediction_count == old @prediction_count and not @has_new_prediction()

  @drop_strays(line.second, count: 1)
  @drop_strays(0, count: line.first + 1)
  @add_stray(number)
  @drop_strays(@strays.size - 1, count: 1)
}

// Lets go of some recent strays, which stay strays for good.
inline fn Tracker.drop_strays(edit self, from: Size, count: Size) {
  proved require from + count <= @strays.size

  @dropped = proof_only(@dropped + @strays[from..from + count])
  @dropped_count += count
  @strays.remove_range(from, from + count)
}

// If every place is taken, frees one if it can. Returns the sweep that this finished, if any.
fn Tracker.make_room(edit self) -> Sweep? {
  proved require @stream.now < Size.largest()
  claim @has_same_stream(old self) and @has_finished(old self, result)
  claim @stream.ids == old @stream.ids
    and @strays == old @strays
    and @prediction_count == old @prediction_count
  claim result is none or @candidates.size < @options.max_candidates
  claim (@candidates.size < @options.max_candidates) == (old self).has_room()
  claim if result is some(sweep) { (old self).may_finish(sweep) }

  if @candidates.size < @options.max_candidates { return none }

  // The number that needs the room has gone by too.
  @close(try find_replaceable(@candidates, @stream.now + 1, @options))
}

// Stops following a candidate. If it's too short to be a sweep, its numbers stay strays for good.
fn Tracker.close(edit self, index: Size) -> Sweep? {
  require index < @candidates.size

  // A sweep is never written off as strays.
  claim (result is not none) == (old @candidates)[index].is_sweep(@options)

  closed = @candidates.remove(index)
  if not closed.is_sweep(@options) {
    @dropped_count += closed.size()
    @dropped = proof_only(@dropped + closed.sweep.members)
    return none
  }

  @finished_count += closed.size()
  @finished = proof_only(@finished + [closed.sweep])
  closed.sweep
}

// Stops following every candidate, and returns those that are sweeps.
fn Tracker.close_all(edit self) -> List<Sweep> {
  claim @candidates.is_empty() and @has_same_stream(old self)
  claim identical(@finished, old @finished + result)
  claim is_permutation(result, (old self).unfinished())

  var sweeps = List<Sweep>()
  while not @candidates.is_empty() {
    invariant @stream.numbers == old @stream.numbers
      and identical(@finished, old @finished + sweeps)
    invariant is_permutation(@unfinished() + sweeps, (old self).unfinished())

    spec before = @candidates
    spec all = @unfinished() + sweeps
    if @close(@candidates.size - 1) is some(sweep) { sweeps.push(sweep) }

    // Without these, the invariant's proof is easily lost to an edit elsewhere.
    prove identical(before, @candidates + [before[before.size - 1]])
    prove is_permutation(@unfinished() + sweeps, all)
  }

  sweeps
}

// The rest are the terms that only these steps' claims use.

// Whether this has had one more number than an earlier state, and has finished no more sweeps.
spec fn Tracker.has_taken(self, earlier: Tracker, number: Int, is_hit: Bool) -> Bool {
  @stream.numbers == earlier.stream.numbers + [number]
    and @hit_count == earlier.hit_count + Int(is_hit)
    and identical(@finished, earlier.finished)
}

// Whether this has had the same numbers and hits as an earlier state.
spec fn Tracker.has_same_stream(self, earlier: Tracker) -> Bool {
  @stream.numbers == earlier.stream.numbers and @hit_count == earlier.hit_count
}

// Whether a candidate is the one that took the latest number.
spec fn Tracker.took_latest(self, taker: Size) -> Bool {
  taker < @candidates.size and every index, each in @candidates {
    (each.sweep.last_position == @stream.now - 1) == (index == taker)
  }
}

// How many predictions were made before the latest number, which a certain candidate took.
spec fn Tracker.earlier_predictions(self, taker: Size) -> Int {
  @prediction_count
    - Int(taker < @candidates.size and @candidates[taker].lists_next(@stream.now, @options))
}
