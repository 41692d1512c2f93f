// Keeps every past state of a scored ranking, and says who stood where at any moment, and who
// stayed near the top during a period.
//
// This file has the public types and calls. src/terms.stet says what their claims' terms mean, and
// src/ids.stet has the rules for ids, which settle ties.

pub module

part src/batches, src/changes, src/corrections, src/ids, src/rewriting, src/terms
part src/proofs/batches, src/proofs/corrections, src/proofs/rankings, src/proofs/rewriting

import ./src/history
import ./src/overlaps { Layer }
import ./src/period as periods { covers, has_any_time, moments_of, total_length, without_overlaps }
import ./src/rules
import ./src/sequence
import ./src/series { Series }
import ./src/standings { Id }
import ./src/timeline { Timeline, are_in_order_of_arrival, arrival }
import ./src/totals

pub type Order = rules.Order
pub type Period = periods.Period
pub type Rank = rules.Rank
pub type Stint<S = Int> = history.Stint<S>
pub type Ties = rules.Ties

// `set` gives a key a new score, and brings it in if it's absent. `remove` takes it out.
pub type Change<K, S = Int> = set(K, S) | remove(K)

// Says that throughout a period a key had a score, or was absent, whatever was recorded for it.
pub data Correction<K, S = Int> { period: Period, change: Change<K, S> }

// A line of the ranking at some moment.
pub data Row<K, S = Int> { rank: Int, key: K, score: S }

// The total time that a key spent in the top during a period, or a list of them.
pub data Tenure<K> { key: K, time: Duration }

// Why a batch was refused.
pub type Refusal =
  | earlier_than(Moment)  // The moment of the latest batch.
  | not_a_number(Int)     // The index of the first change whose score is or contains a NaN.

pub Refusal is Shown {
  fn text(self) -> LogLine {
    match self {
      :earlier_than(latest) => "a batch can't be earlier than the latest one, at {latest}"
      :not_a_number(index) => "the score at index {index} of the batch is not a number"
    }
  }
}

// Why a list of corrections was refused, with the index of the first one that's at fault.
pub type CorrectionRefusal =
  | too_late(Int)      // It starts after the latest batch, or there is no batch.
  | not_a_number(Int)  // Its score is or contains a NaN.

pub CorrectionRefusal is Shown {
  fn text(self) -> LogLine {
    match self {
      :too_late(index) => "the correction at index {index} starts later than any batch"
      :not_a_number(index) => "the score of the correction at index {index} is not a number"
    }
  }
}

// A ranking of keys K by scores S, with all of its past. A score is anything that has `<`, such as
// an Int, a float, a Duration, or a tuple of points and goal difference.
pub type Ranking<K: Key + Owned + Copy, S: Owned + Copy + Ordered = Int> {
  // The key that each id was given to. An id may be abandoned if its first score is overridden,
  // and is then freed along with the overridden moves.
  keys: List<K>,
  ids: Map<K, Id>,
  timeline: Timeline<S>,
}
  claim @keys.size == @timeline.careers.size
  // A key goes by the last id that it was given, or by none if that was taken back. Its earlier
  // ones never had a score.
  claim every id, key in @keys {
    if @ids.get(key) is some(current) { id <= current }
  }
  claim every id, key in @keys {
    @ids.get(key) == id or every time: Moment { @timeline.careers[id].at(time) is none }
  }
  claim every key, id in @ids { id < @keys.size and @keys[id] == key }
  // Ids settle a tie that nothing else does, so only a score that took effect earns an early one.
  claim are_in_order_of_arrival(@timeline.careers)

pub fn Ranking.new(ties: Ties, order: Order = :highest_first) -> Ranking<K, S> {
  claim every key: K {
    every time: Moment { result.score_at(key, time) is none }
  }

  claim every time: Moment { result.timeline.standings_at(time).has_rules(order, ties) }
  claim result.latest() is none and result.keys.is_empty()

  Ranking { keys: [], ids: Map(), timeline: Timeline.new(order, ties) }
}

// Records changes that all take effect at `now`, and hold until they're changed again. If several
// name one key, the last counts. A batch at the same moment as the latest one becomes part of it.
pub fn Ranking.record(edit self, now: Moment, changes: [Change<K, S>]) fails Refusal {
  claim fails == (now < ((old self).latest() else now) or changes.any(has_nan))
  claim if (old self).latest() is some(latest) and now < latest { fails :earlier_than(latest) }
  claim if fails { identical(self, old self) } else { @latest() == now }
  claim if succeeds { @has_scores_after(changes, old self, now) }
  claim if succeeds { @has_seniority_after(changes, old self, now) }
  claim if succeeds {
    every time: Moment {
      @has_batch_at(time) == (time == now or (old self).has_batch_at(time))
    }
  }

  claim every time: Moment {
    @has_rules_of(old self, time) and (now <= time or @lists_alike(old self, time))
  }

  claim terminates

  // `joined` adds up a tree's size, which could only overflow with more keys than fit in memory.
  claim never panics except ["deep recursion", sequence.joined]

  if @latest() is some(latest) and now < latest { fail :earlier_than(latest) }
  if changes.find_where(has_nan) is some(index) { fail :not_a_number(index) }

  if @timeline.should_drop_overridden(now) { @drop_overridden() }
  spec before = self
  @add_batch(now, changes)

  proof renumbering_keeps_outcome(old self, before, self, changes, now)
  prove every time: Moment { now <= time or @lists_alike(old self, time) } by {
    if time < now { same_past_lists_alike(self, old self, time) }
  }
}

// Removes every batch that's dated `from` or later, as if it had never been recorded.
pub fn Ranking.take_back(edit self, from: Moment) {
  claim every time: Moment {
    @has_batch_at(time) == (time < from and (old self).has_batch_at(time))
  }

  // The scores that the remaining batches left go on holding.
  claim every key: K {
    every time: Moment {
      @score_at(key, time)
        == if @latest() is some(latest) {
          (old self).score_at(key, min(time, latest))
        } else {
          none
        }
    }
  }

  claim (old self).continues(self, from)
  claim terminates
  claim never panics

  @timeline.take_back(from)
  proof timeline.cut_keeps_arrivals(old @timeline.careers, @timeline.careers, from)
  @drop_unused_ids()
}

// Rewrites the past as if the corrected scores had been recorded in the first place. At a period's
// end, its key goes back to what it had then, but a period that ends after the latest batch has no
// end. The corrections take effect together, and if several cover one key at one moment, the last
// counts. This takes about as long as recording the changes from the earliest start onward.
pub fn Ranking.correct(edit self, corrections: [Correction<K, S>]) fails CorrectionRefusal {
  spec fault = corrections.find_where(correction => {
    not (old self).has_reached(correction.period.from) or has_nan(correction.change)
  })

  claim fails == (fault is not none)
  claim if fault is some(index) {
    if (old self).has_reached(corrections[index].period.from) {
      fails :not_a_number(index)
    } else {
      fails :too_late(index)
    }
  }

  claim if fails { identical(self, old self) }
  claim @latest() == (old self).latest()
  claim if succeeds {
    every key: K {
      every time: Moment {
        @score_at(key, time) == (old self).corrected_score(corrections, key, time)
      }
    }
  }

  claim if succeeds {
    every time: Moment {
      @has_batch_at(time)
        == ((old self).has_batch_at(time) or (old self).has_edge_at(corrections, time))
    }
  }

  claim every time: Moment {
    if every correction in corrections {
      correction.period.is_empty() or time < correction.period.from
    } {
      @agrees_at(old self, time)
    }
  }

  claim every time: Moment { @has_rules_of(old self, time) }
  claim terminates
  claim never panics except ["deep recursion", sequence.joined]

  for index, correction in corrections {
    invariant @accepts(corrections[..index])

    if @is_too_late(correction) { fail :too_late(index) }
    if has_nan(correction.change) { fail :not_a_number(index) }
  }

  edges = @edges_of(corrections)
  start = edges.map(edge => edge.time).min() else return

  marks = @marks_of_moves_from(start) + edges
  rewrites = @rewrites_at(marks, corrections)
  moments = sorted_without_repeats(@timeline.batch_times_from(start) + edges.map(edge => edge.time))

  // Without this, the search is long.
  proof rewrites_are_batches(self, corrections, marks, moments, rewrites)
  @rewrite_from(start, moments, rewrites)

  proof edges_become_batches(old self, self, corrections, edges, start, moments)
  prove every key: K {
    every time: Moment {
      @score_at(key, time) == (old self).corrected_score(corrections, key, time)
    }
  } by {
    rewrites_give_corrected_score(old self, corrections, start, marks, rewrites, key, time)
  }
}

// Returns the moment of the latest batch, or none if there hasn't been one.
pub fn Ranking.latest(self) -> Moment? {
  claim if result is some(latest) { @has_batch_at(latest) }
  claim every time: Moment {
    if @has_batch_at(time) { result is some(latest) and time <= latest }
  }

  @timeline.latest()
}

// Returns the score in force at a moment, or none if the key was absent.
pub fn Ranking.score_at(self, key: K, time: Moment) -> S? {
  claim terminates
  claim never panics

  @timeline.score_at(try @ids.get(key), time)
}

// Returns a key's rank at a moment, where 1 is best, or none if the key was absent.
pub fn Ranking.rank_at(self, key: K, time: Moment) -> Int? {
  claim terminates
  claim never panics except ["deep recursion"]
  claim (result is none) == (@score_at(key, time) is none)
  claim result == @counted_rank(key, time)

  @timeline.rank_at(try @ids.get(key), time)
}

// Counts the keys that were present at a moment.
pub fn Ranking.size_at(self, time: Moment) -> Size {
  claim terminates
  claim never panics
  claim result == @timeline.standings_at(time).entries.items().size

  @timeline.standings_at(time).entries.size()
}

// Returns at most `limit` rows of the ranking at a moment, best first, after skipping `offset`
// rows.
pub fn Ranking.page_at(self, time: Moment, offset: Int, limit: Int) -> List<Row<K, S>> {
  require offset >= 0, limit >= 0
  claim terminates
  claim never panics except ["deep recursion"]
  claim result.size == max(0, min(limit, @size_at(time) - offset))
  claim every i, row in result { @is_row(time, offset + i, row) }

  standings = @timeline.standings_at(time)
  remaining = standings.entries.size() - offset
  if remaining <= 0 { return [] }

  entries = standings.entries.slice(offset, offset + min(limit, remaining))
  entries.map(entry => Row {
    rank: standings.rank_of(entry),
    key: @keys[entry.id],
    score: entry.score,
  })
}

// Returns every row whose rank was `top` or better. Ties can make that more or fewer than `top`
// rows.
pub fn Ranking.top_at(self, time: Moment, top: Rank = 10) -> List<Row<K, S>> {
  spec standings = @timeline.standings_at(time)
  claim terminates
  claim never panics except ["deep recursion"]
  claim every i, row in result { @is_row(time, i, row) }
  claim every i, entry in standings.entries.items() {
    (i < result.size) == (standings.counted_rank(entry) <= top)
  }

  @page_at(time, 0, @timeline.standings_at(time).count_in_top(top))
}

// Returns a key's ranks and scores during a period, oldest first. A new stint begins whenever
// either changes, even if only other keys moved. Time when the key was absent is in no stint.
pub fn Ranking.history(self, key: K, period: Period) -> List<Stint<S>> {
  claim terminates
  claim never panics except ["deep recursion"]
  claim every time: Moment {
    (any stint in result { stint.period.has(time) })
      == (period.has(time) and @score_at(key, time) is not none)
  }

  claim every stint in result {
    every time: Moment {
      if stint.period.has(time) {
        @counted_rank(key, time) == stint.rank and @score_at(key, time) == stint.score
      }
    }
  }

  claim history.are_separate(result) and every stint in result { not stint.period.is_empty() }

  id = @ids.get(key) else return []
  history.stints(@timeline, id, period)
}

// Returns each unbroken stay at rank `top` or better, oldest first, and cut to fit the period.
pub fn Ranking.stays(self, key: K, period: Period, top: Rank = 10) -> List<Period> {
  claim terminates
  claim never panics except ["deep recursion"]
  claim periods.are_apart(result)
  claim every time: Moment {
    covers(result, time) == (period.has(time) and @is_in_top(key, time, top))
  }

  id = @ids.get(key) else return []
  history.stays(@timeline, id, period, top)
}

// Returns the longest of a key's stays, and the earliest of those if several are as long.
pub fn Ranking.longest_stay(self, key: K, period: Period, top: Rank = 10) -> Period? {
  spec all = @stays(key, period, top)
  claim terminates
  claim never panics except ["deep recursion"]
  claim (result is none) == all.is_empty()
  claim if result is some(longest) {
    all.has(longest) and every stay in all {
      stay.length() < longest.length()
        or (stay.length() == longest.length() and longest.from <= stay.from)
    }
  }

  @stays(key, period, top).max_by(stay => stay.length())
}

// Returns every key that was at rank `top` or better during a period, with the most time there
// first.
pub fn Ranking.ever_in_top(self, period: Period, top: Rank = 10) -> List<Tenure<K>> {
  claim terminates
  claim never panics except ["deep recursion"]
  claim every key: K {
    (any tenure in result { tenure.key == key }) == @is_ever_in_top(key, period, top)
  }

  claim @are_tenures(result, period, top)

  proof time_counts_every_moment(self, period, top)
  @tenures([period], top)
}

// Returns those that were there for more than half of the period, in one stay or in several.
pub fn Ranking.mostly_in_top(self, period: Period, top: Rank = 10) -> List<Tenure<K>> {
  claim terminates
  claim never panics except ["deep recursion"]
  claim every key: K {
    (any tenure in result { tenure.key == key })
      == (2 * @micros_in_top(key, period, top) > period.length().micros())
  }

  claim @are_tenures(result, period, top)

  proof time_counts_every_moment(self, period, top)
  @ever_in_top(period, top).filter(tenure => tenure.time > period.length() - tenure.time)
}

// Returns those that were there for the whole period.
pub fn Ranking.always_in_top(self, period: Period, top: Rank = 10) -> List<K> {
  claim terminates
  claim never panics except ["deep recursion"]
  claim every key: K {
    result.has(key) == (not period.is_empty() and @is_always_in_top(key, period, top))
  }

  claim every j, key in result {
    every i in 0..j { @scored_before(result[i], key) }
  }

  proof time_counts_every_moment(self, period, top)
  @ever_in_top(period, top)
    .filter(tenure => tenure.time == period.length())
    .map(tenure => tenure.key)
}

// Returns every key that was at rank `top` or better during any of the periods, with the most time
// there first. The periods may be in any order, and a moment that's in several counts once.
pub fn Ranking.ever_in_top_during(self, periods: [Period], top: Rank = 10) -> List<Tenure<K>> {
  claim terminates
  claim never panics except ["deep recursion"]
  claim every key: K {
    (any tenure in result { tenure.key == key }) == @is_ever_in_top_during(key, periods, top)
  }

  claim @are_tenures_during(result, periods, top)

  parts = without_overlaps(periods)
  proof parts_count_every_moment(self, periods, parts, top)
  @tenures(parts, top)
}

// Returns those that were there for more than half of the time that the periods cover.
pub fn Ranking.mostly_in_top_during(self, periods: [Period], top: Rank = 10) -> List<Tenure<K>> {
  claim terminates
  claim never panics except ["deep recursion"]
  claim every key: K {
    (any tenure in result { tenure.key == key })
      == (2 * @micros_in_top_during(key, periods, top) > moments_of(periods).size)
  }

  claim @are_tenures_during(result, periods, top)

  parts = without_overlaps(periods)
  proof parts_count_every_moment(self, periods, parts, top)
  whole = total_length(parts)
  @tenures(parts, top).filter(tenure => tenure.time > whole - tenure.time)
}

// Returns those that were there for all of that time.
pub fn Ranking.always_in_top_during(self, periods: [Period], top: Rank = 10) -> List<K> {
  claim terminates
  claim never panics except ["deep recursion"]
  claim every key: K {
    result.has(key) == (has_any_time(periods) and @is_always_in_top_during(key, periods, top))
  }

  claim every j, key in result {
    every i in 0..j { @scored_before(result[i], key) }
  }

  parts = without_overlaps(periods)
  proof parts_count_every_moment(self, periods, parts, top)
  whole = total_length(parts)
  @tenures(parts, top).filter(tenure => tenure.time == whole).map(tenure => tenure.key)
}

fn Ranking.tenures(self, parts: [Period], top: Rank) -> List<Tenure<K>> {
  claim every key: K {
    (any tenure in result { tenure.key == key }) == (@total_micros(key, parts, top) > 0)
  }

  claim every tenure in result {
    tenure.time.micros() == @total_micros(tenure.key, parts, top)
  }

  claim @are_longest_first(result)

  totals.times_in_top(@timeline, parts, top).map(((id, time)) => Tenure { key: @keys[id], time })
}
