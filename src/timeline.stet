// The standings at every moment, and the entry that each key had in them.

part proofs/take_back, proofs/timeline

import ./period { Period }
import ./rules { Order, Rank, Ties }
import ./series { Series }
import ./standings { Entry, EntryData, Id, Positions, Standings, same_rows_have_same_top }

// A key arrived, left or changed its score. The rows outside `disturbed` stayed exactly as they
// were.
pub data Move<S: Owned + Copy + Ordered> {
  time: Moment,
  removed: Entry<S>?,
  added: Entry<S>?,
  disturbed: Positions,
}

fn Move.id(self) -> Id? { @removed?.id else @added?.id }

pub type Timeline<S: Owned + Copy + Ordered> {
  versions: Series<Standings<S>>,
  // For each id, its entry over time, which is none while the key is absent.
  pub readonly careers: List<Series<Entry<S>?>>,
  // Oldest first. They let a query skip what two versions have in common.
  moves: List<Move<S>> = [],
  // The moment of each batch, oldest first. One that changed nothing has no version or move.
  pub readonly batch_times: List<Moment> = [],
  // Counts the latest moment's moves, beyond the one that each changed entry needs.
  pub readonly overridden: Size = 0,
}
  // At every moment, the standings have the entries that were in force, and no others.
  claim every time: Moment {
    every entry: Entry<S> {
      @versions.at(time).entries.items().has(entry)
        == (entry.id < @careers.size and @careers[entry.id].at(time) == entry)
    }
  }
  claim every time: Moment {
    @versions.at(time).has_rules(@versions.initial.order, @versions.initial.ties)
  }
  claim every career in @careers { career.initial is none }
  claim every time: Moment {
    every id, career in @careers {
      if career.at(time) is some(entry) { entry.id == id }
    }
  }
  // An entry has been in force ever since its `since`, and just before that the score was another.
  claim every career in @careers { is_truly_dated(career) }
  claim every time: Moment {
    if is_open(@batch_times.last(), time) {
      @versions.is_settled_by(time) and every career in @careers { career.is_settled_by(time) }
    }
  }
  claim every move in @moves { @batch_times.last() is some(latest) and move.time <= latest }
  claim every j in 0..@moves.size {
    every i in 0..j { @moves[i].time <= @moves[j].time }
  }
  // A row changes only at a move that says that it disturbs it, so the others are safe to skip.
  claim account_for_rows(@moves, @versions)
  // Replaying the moves up to a moment gives each key the entry that it had then.
  claim every id: Id { is_chain(@moves, id, none) }
  claim replay_to(@moves, @careers)
  claim @overridden <= 2 * @moves.size
  // The moves lead to every career that a batch changed, so taking it back can skip the others.
  claim account_for_steps(@moves, @careers) and come_from_batches(@moves, @versions, @batch_times)

pub fn Timeline.new(order: Order, ties: Ties) -> Timeline<S> {
  Timeline { versions: Series.new(Standings.new(order, ties)), careers: [] }
}

// Returns the moment of the latest batch. Nothing earlier can be recorded.
pub fn Timeline.latest(self) -> Moment? { @batch_times.last() }

pub fn Timeline.move_count(self) -> Size { @moves.size }

pub spec fn Timeline.order(self) -> Order { @versions.initial.order }

pub fn Timeline.standings_at(self, time: Moment) -> read Standings<S> { @versions.at(time) }

pub fn Timeline.entry_at(self, id: Id, time: Moment) -> Entry<S>? { @careers[id].at(time) }

pub fn Timeline.score_at(self, id: Id, time: Moment) -> S? { @entry_at(id, time)?.score }

pub fn Timeline.has_arrived_before(self, id: Id, now: Moment) -> Bool {
  arrival(@careers[id]) is some(time) and time < now
}

// A key's entry at a moment. Unlike `entry_at`, this takes any id.
pub spec fn Timeline.entry_if_any(self, id: Int, time: Moment) -> Entry<S>? {
  entry_in(@careers, id, time)
}

// The rank that the tie rule gives a key at a moment, or none if it was absent.
pub spec fn Timeline.counted_rank(self, id: Int, time: Moment) -> Int? {
  @standings_at(time).counted_rank(try @entry_if_any(id, time))
}

pub spec fn Timeline.is_in_top(self, id: Int, time: Moment, top: Int) -> Bool {
  @counted_rank(id, time) is some(rank) and rank <= top
}

// Counts the moments, which are a microsecond apart, at which a key was in the top.
pub spec fn Timeline.micros_in_top(self, id: Int, from: Moment, until: Moment, top: Int) -> Int {
  decreases max(0, (until - from).micros())
  claim 0 <= result <= max(0, (until - from).micros())
  claim if id >= @careers.size { result == 0 }
  claim result == 0 or any time: Moment { @entry_if_any(id, time) is not none }

  if until <= from { return 0 }
  @micros_in_top(id, from, until - 1us, top) + Int(@is_in_top(id, until - 1us, top))
}

pub fn Timeline.rank_at(self, id: Id, time: Moment) -> Int? {
  claim result == @counted_rank(id, time)

  @standings_at(time).rank_of(try @entry_at(id, time))
}

// Returns the moves that turned the standings at one moment into those at a later one.
internal fn Timeline.moves_between(self, earlier: Moment, later: Moment) -> [Move<S>] {
  proved require earlier <= later
  claim every id: Id {
    is_chain(result, id, @entry_if_any(id, earlier))
      and replayed(result, id, @entry_if_any(id, earlier)) == @entry_if_any(id, later)
  }

  (first, end) = (@count_moves_by(earlier), @count_moves_by(later))
  prove every id: Id {
    is_chain(@moves[first..end], id, @entry_if_any(id, earlier))
      and replayed(@moves[first..end], id, @entry_if_any(id, earlier)) == @entry_if_any(id, later)
  } by {
    chain_splits(@moves, first, end, id, @entry_if_any(id, earlier))
  }

  @moves[first..end]
}

// Returns the moment and the id of each move that was made at a moment or later, oldest first.
pub fn Timeline.movers_from(self, from: Moment) -> List<(Moment, Id)> {
  claim every (time, id) in result {
    id < @careers.size and from <= time and @batch_times.has(time)
  }

  claim every id, career in @careers {
    every step in career.steps { step.since < from or result.has((step.since, id)) }
  }

  @moves[@count_moves_before(from)..].map(
    move => (move.time, move.id() else panic("a move adds or removes an entry"))
  )
}

// Returns the ids whose scores changed at the latest moment, in the order of their last moves.
pub fn Timeline.changed_at(self, latest: Moment) -> List<Id> {
  claim result.all_distinct(id => id) and every id in result { id < @careers.size }
  claim every id: Id {
    result.has(id) == (id < @careers.size and @has_changed_at(id, latest))
  }

  claim never panics

  movers = @movers_from(latest)
  var ids = Set<Id>()
  for left, (_, id) in reverse movers {
    invariant every other: Id {
      ids.has(other)
        == ((any (_, moved) in movers[left..] { moved == other })
          and @has_changed_at(other, latest))
    }

    prove id < @careers.size
    if @has_changed_at(id, latest) { ids.add(id) }
  }

  ids.keys().reversed()
}

pub fn Timeline.has_changed_at(self, id: Id, time: Moment) -> Bool {
  @score_at(id, time) != @careers[id].just_before(time)?.score
}

// A moment that's still getting batches may keep this many overridden moves for each needed one. So
// recording the needed ones again adds only a fraction to the work that the overridden ones took.
const overridden_per_needed_move = 8

// It may keep this many more, so that a moment with few needed moves isn't recorded again at almost
// every batch.
const overridden_allowance = 100

// Whether the latest moment's overridden moves should go before a batch at `now`. That means
// recording the needed ones again, so a batch at the same moment waits until those are far fewer.
pub fn Timeline.should_drop_overridden(self, now: Moment) -> Bool {
  if @overridden == 0 { return false }
  if @latest() != now { return true }

  needed = @moves.size - @count_moves_before(now) - @overridden
  @overridden > overridden_allowance + overridden_per_needed_move * needed
}

pub fn Timeline.batch_times_from(self, from: Moment) -> [Moment] {
  claim every time: Moment {
    result.has(time) == (from <= time and @batch_times.has(time))
  }

  @batch_times[@batch_times.partition_point(time => time < from)..]
}

// Returns the start of a period, up to the first move that may have changed one of the watched
// rows.
pub fn Timeline.quiet_start(self, period: Period, watched: Positions) -> Period {
  claim result.from == period.from and result.until <= period.until
  claim result.is_empty() == period.is_empty()
  claim every time: Moment {
    every position: Int {
      if result.has(time) and watched.has(position) {
        @standings_at(time).row_at(position) == @standings_at(period.from).row_at(position)
      }
    }
  }

  // It skips every move that's wholly above or below those rows.
  claim result.until == period.until or any move in @moves {
    move.time == result.until
      and move.disturbed.first < watched.end
      and watched.first < move.disturbed.end
  }

  for move in @moves[@count_moves_by(period.from)..] {
    if move.time >= period.until { break }
    if move.disturbed.overlaps(watched) { return Period { ..period, until: move.time } }
  }

  period
}

// Returns the start of a period, up to the first move that may have changed who is in the top. With
// it come the standings at its start, and the number of entries in the top.
pub fn Timeline.steady_top(self, period: Period, top: Rank) -> (Period, read Standings<S>, Size) {
  claim result.0.from == period.from and result.0.until <= period.until
  claim result.0.is_empty() == period.is_empty()
  claim every time: Moment {
    every id: Id {
      if result.0.has(time) {
        @is_in_top(id, time, top) == @is_in_top(id, period.from, top)
      }
    }
  }

  claim identical(result.1, @standings_at(period.from)) and result.1.is_edge(result.2, top)

  standings = @standings_at(period.from)
  edge = standings.count_in_top(top)

  // The first row outside the top is watched too, since nobody can join unless it or one above
  // changes.
  span = @quiet_start(period, Positions { first: 0, end: edge + 1 })
  prove every time: Moment {
    if span.has(time) { standings.has_same_top(@standings_at(time), top) }
  } by {
    same_rows_have_same_top(standings, @standings_at(time), edge, top)
  }

  (span, standings, edge)
}

// Returns the rest of a period from the first moment at which a key is present, and its entry at
// that moment. Returns none if it's absent throughout.
internal fn Timeline.skip_absence(self, id: Id, period: Period) -> (Period, read Entry<S>)? {
  proved require id < @careers.size
  claim if result is some((rest, entry)) {
    period.from <= rest.from < rest.until == period.until and @entry_at(id, rest.from) == entry
  }

  claim every time: Moment {
    if period.has(time) and @entry_at(id, time) is not none {
      result is some((rest, _)) and rest.has(time)
    }
  }

  if period.is_empty() { return none }

  career = @careers[id]
  count = career.steps_by(period.from)
  if career.after_steps(count) is some(entry) { return (period, entry) }

  back = try career.steps[count..].first_where(step => step.value is not none)
  if back.since >= period.until { return none }
  (Period { ..period, from: back.since }, try back.value)
}

// Scanning this many moves takes about as long as looking up the standings again.
const moves_per_lookup = 256

// Returns the start of a period, up to a few moves after a key next leaves. It doesn't stop at the
// very moment, so that a scan needn't start again after each brief absence.
internal fn Timeline.until_soon_after_leaving(self, id: Id, period: Period) -> Period {
  proved require id < @careers.size and not period.is_empty()
  claim result.from == period.from < result.until <= period.until

  career = @careers[id]
  for step in career.steps[career.steps_by(period.from)..] {
    if step.since >= period.until { break }
    if step.value is none {
      later = @moves.get(@count_moves_before(step.since) + moves_per_lookup) else break
      return Period { ..period, until: min(later.time, period.until) }
    }
  }

  period
}

fn Timeline.count_moves_before(self, time: Moment) -> Size {
  claim are_first_before(@moves, result, time)

  @moves.partition_point(move => move.time < time)
}

fn Timeline.count_moves_by(self, time: Moment) -> Int {
  claim 0 <= result <= @moves.size
  claim are_first_by(@moves, result, time)

  @moves.partition_point(move => move.time <= time)
}

// Returns an id for a new key, which has always been absent so far.
pub fn Timeline.add_id(edit self) -> Id {
  @careers.push(Series.new(none))
  @careers.size - 1
}

// Forgets the newest ids, back to the last one that has had a move.
pub fn Timeline.drop_unused_ids(edit self) {
  last_used = @careers.find_last_where(career => not career.steps.is_empty()) else -1
  @careers.truncate(last_used + 1)
}

// Frees the room that was taken up by moves which are gone. It copies those that remain.
pub fn Timeline.free_spare_room(edit self) {
  claim identical(self, old self)

  @versions.free_spare_room()
  @moves.shrink_to_fit()
  @careers.shrink_to_fit()
  for edit career in @careers { career.free_spare_room() }
}

pub fn Timeline.advance_to(edit self, now: Moment) {
  require (@latest() else now) <= now

  if @latest() != now { @batch_times.push(now) }
}

// Gives a key a score from now on, or removes it if the score is none. All the changes at one
// moment go into a single version, so no state between two of them is kept.
pub fn Timeline.set_score(edit self, id: Id, now: Moment, score: S?) {
  require id < @careers.size and @latest() == now and score == score
  claim @batch_times == old @batch_times and @careers.size == old @careers.size
  claim every time: Moment {
    every other in 0..@careers.size {
      @score_at(other, time)
        == if other == id and time >= now { score } else { (old self).score_at(other, time) }
    }
  }

  claim @continues(old self, now)

  entry = score.map(value => @entry_for(id, now, value))
  previous = @entry_at(id, now)
  if entry == previous { return }

  var standings = copy @standings_at(now)
  if previous is some(leaving) { standings.remove(leaving) }
  if entry is some(arriving) { standings.add(arriving) }

  from = previous else entry else panic("the two differ, so one is present")
  disturbed = standings.disturbed_since(@standings_at(now), from.score, (entry else from).score)
  @moves.push(Move { time: now, removed: previous, added: entry, disturbed })
  @versions.set(now, standings)
  @careers[id].set(now, entry)

  // This overrides the key's last move at this moment, and isn't needed either if it undoes that.
  earlier = @careers[id].just_before(now)
  if previous != earlier {
    @overridden += if entry == earlier { 2 } else { 1 }
  }

  // The prover can't find this from scratch, as an importer's release would have to.
  proof replay_follows_move(old @moves, @moves[@moves.size - 1], old @careers, @careers, id)
  proof steps_follow_move(old @moves, @moves[@moves.size - 1], old @careers, @careers, id)
}

// Removes the batches at a moment or later. It only visits the careers that they changed.
pub fn Timeline.take_back(edit self, from: Moment) {
  claim @versions.is_cut_from(old @versions, from) and are_cut_from(@careers, old @careers, from)
  claim every time: Moment {
    @batch_times.has(time) == (time < from and (old @batch_times).has(time))
  }

  claim (old self).continues(self, from)
  claim every time: Moment {
    every id in 0..@careers.size {
      @entry_at(id, time)
        == if @latest() is some(latest) { (old self).entry_at(id, min(time, latest)) } else { none }
    }
  }

  kept = @count_moves_before(from)
  if kept < @moves.size { @overridden = 0 }
  cut_careers(edit @careers, @moves, kept, from)
  @moves.truncate(kept)
  @versions.take_back(from)
  @batch_times.truncate(@batch_times.partition_point(time => time < from))

  proof cut_keeps_entries(old self, @versions, @careers, from)
  proof cut_keeps_steps(old @moves, kept, old @careers, @careers, from)
  proof cut_keeps_replay(old @moves, kept, old @careers, @careers, from)
  proof cut_keeps_rows(old @moves, kept, old @versions, @versions, from)
}

// Takes back the careers of the keys that moved, apart from in the first `kept` moves.
fn cut_careers<S: Owned + Copy + Ordered>(
  edit careers: List<Series<Entry<S>?>>,
  moves: [Move<S>],
  kept: Size,
  from: Moment,
) {
  proved require are_first_before(moves, kept, from) and account_for_steps(moves, careers)
  claim are_cut_from(careers, old careers, from)

  for done in kept..moves.size {
    invariant every id, career in careers {
      career.is_cut_from((old careers)[id], from)
        or (identical(career, (old careers)[id]) and every i in kept..done { moves[i].id() != id })
    }

    if moves[done].id() is some(id) { careers[id].take_back(from) }
  }
}

// A key that ends a batch with the score that it had before keeps its place among its equals,
// whatever happened to it partway through.
fn Timeline.entry_for(self, id: Id, now: Moment, score: S) -> Entry<S> {
  proved require score == score
  claim result.id == id and result.score == score

  if @careers[id].just_before(now) is some(earlier) and earlier.score == score { return earlier }
  Frozen.of(EntryData { id, score, since: now })
}

// Returns the first moment at which a key had a score, or none if it never did.
pub fn arrival<S: Owned + Copy + Ordered>(career: Series<Entry<S>?>) -> Moment? {
  require career.initial is none
  claim if result is some(first) { career.at(first) is not none }
  claim every time: Moment {
    if career.at(time) is not none { result is some(first) and first <= time }
  }

  career.steps.first_where(step => step.value is not none)?.since
}

pub spec fn are_in_order_of_arrival<S: Owned + Copy + Ordered>(
  careers: [Series<Entry<S>?>],
) -> Bool {
  (every career in careers { career.initial is none }) and every j in 0..careers.size {
    every i in 0..j {
      if arrival(careers[i]) is some(first) and arrival(careers[j]) is some(next) { first <= next }
    }
  }
}

// Whether something may still be recorded at this time.
pub spec fn is_open(latest: Moment?, time: Moment) -> Bool { (latest else time) <= time }

// Whether this timeline has an earlier one's rules, and agrees with it about every moment before
// now.
pub spec fn Timeline.continues(self, earlier: Timeline<S>, now: Moment) -> Bool {
  every time: Moment {
    before = earlier.standings_at(time)
    if time >= now {
      @standings_at(time).has_rules(before.order, before.ties)
    } else {
      identical(@standings_at(time), before) and every id in 0..@careers.size {
        @entry_at(id, time)
          == if id < earlier.careers.size { earlier.entry_at(id, time) } else { none }
      }
    }
  }
}
