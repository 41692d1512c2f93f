// What the terms in the public calls' claims mean, by subject. Those about periods alone, such as
// `covers` and `moments_of`, are in period.stet. Keep them apart from the code that they judge,
// even where the two look alike, or one slip would change both.

part of rankings

// ---- Ranks and rows at a moment

// A key's score at a moment, with its id and the moment since which it has held that score.
spec fn Ranking.entry_at(self, key: K, time: Moment) -> standings.Entry<S>? {
  @timeline.entry_if_any(try @ids.get(key), time)
}

// The rank that the tie rule gives a key among the scores in force at a moment, or none if it was
// absent. `Standings.counted_rank` says what each tie rule means.
spec fn Ranking.counted_rank(self, key: K, time: Moment) -> Int? {
  @timeline.counted_rank(try @ids.get(key), time)
}

// Whether this row belongs at this position among the sorted scores that were in force at a moment.
spec fn Ranking.is_row(self, time: Moment, position: Int, row: Row<K, S>) -> Bool {
  standings = @timeline.standings_at(time)
  standings.entries.items().get(position) is some(entry)
    and @keys.get(entry.id) == row.key
    and @score_at(row.key, time) == row.score
    and row.rank == standings.counted_rank(entry)
}

spec fn Ranking.key_at(self, time: Moment, position: Int) -> K? {
  @keys.get((try @timeline.standings_at(time).entries.items().get(position)).id)
}

pub spec fn Ranking.ties_at(self, time: Moment) -> Ties { @timeline.standings_at(time).ties }

// Whether a key has a score, and the other has a worse one or none.
pub spec fn Ranking.is_ahead(self, key: K, other: K, time: Moment) -> Bool {
  ours = @entry_at(key, time) else return false
  theirs = @entry_at(other, time) else return true
  match @timeline.order() {
    :highest_first => ours.score > theirs.score
    :lowest_first => ours.score < theirs.score
  }
}

pub spec fn Ranking.is_ahead_of_all(self, key: K, time: Moment) -> Bool {
  @entry_at(key, time) is not none
    and every other: K { other == key or @is_ahead(key, other, time) }
}

// ---- What an edit leaves alone

// Whether two rankings have the same tie rule, and agree on which scores are best.
spec fn Ranking.has_rules_of(self, other: Ranking<K, S>, time: Moment) -> Bool {
  theirs = other.timeline.standings_at(time)
  @timeline.standings_at(time).has_rules(theirs.order, theirs.ties)
}

// Whether two rankings list the same keys in the same order at a moment, with the same scores and
// ranks. Their ids may differ.
spec fn Ranking.lists_alike(self, other: Ranking<K, S>, time: Moment) -> Bool {
  @size_at(time) == other.size_at(time)
    and (every position in 0..@size_at(time) {
      @key_at(time, position) == other.key_at(time, position)
    })
    and every key: K {
      @score_at(key, time) == other.score_at(key, time)
        and @counted_rank(key, time) == other.counted_rank(key, time)
    }
}

// Whether two rankings have the very same order at a moment, down to its ids.
spec fn Ranking.agrees_at(self, other: Ranking<K, S>, time: Moment) -> Bool {
  identical(@timeline.standings_at(time), other.timeline.standings_at(time))
    and every key: K { @entry_at(key, time) == other.entry_at(key, time) }
}

// Whether this ranking has an earlier one's rules, and agrees with it about all that came before
// now.
spec fn Ranking.continues(self, earlier: Ranking<K, S>, now: Moment) -> Bool {
  @timeline.continues(earlier.timeline, now) and earlier.keys.is_prefix_of(@keys)
}

// ---- Batches, and the scores that they give

spec fn Ranking.has_batch_at(self, time: Moment) -> Bool { @timeline.batch_times.has(time) }

// Whether there's a batch at this moment or later.
spec fn Ranking.has_reached(self, time: Moment) -> Bool {
  @latest() is some(latest) and time <= latest
}

// Whether, from now on, each key has the score that some changes to an earlier ranking left it
// with, and until now the one that it had there.
spec fn Ranking.has_scores_after(
  self,
  changes: [Change<K, S>],
  earlier: Ranking<K, S>,
  now: Moment,
) -> Bool {
  every key: K {
    every time: Moment {
      before = earlier.score_at(key, time)
      @score_at(key, time) == if time >= now { score_after(changes, key, before) } else { before }
    }
  }
}

// A key's score after some changes, given the one that it had before them.
spec fn score_after<K: Key, S: Copy>(changes: [Change<K, S>], key: K, before: S?) -> S? {
  last = changes.last() else return before
  last.outcome(key, score_after(changes[..changes.size - 1], key, before))
}

spec fn Change.outcome<K: Key, S: Copy>(self, key: K, before: S?) -> S? {
  match self {
    :set(changed, score) if changed == key => score
    :remove(changed) if changed == key => none
    else => before
  }
}

spec fn Change.score<K, S: Copy>(self) -> S? {
  if self is :set(_, score) { score } else { none }
}

// ---- Seniority, which is the order in which keys first got a score

spec fn Ranking.has_scored(self, key: K) -> Bool {
  any time: Moment { @score_at(key, time) is not none }
}

// Whether a key had no score at any moment before now.
spec fn Ranking.is_newcomer(self, key: K, now: Moment) -> Bool {
  every time: Moment {
    if time < now { @score_at(key, time) is none }
  }
}

// Whether one key got its first score before another did.
spec fn Ranking.scored_before(self, key: K, other: K) -> Bool {
  @ids.get(key) is some(id) and @ids.get(other) is some(later_id) and id < later_id
}

// Whether the keys that have had a score are in the order that some changes to an earlier ranking
// left them in. That order settles a tie that nothing else does.
spec fn Ranking.has_seniority_after(
  self,
  changes: [Change<K, S>],
  earlier: Ranking<K, S>,
  now: Moment,
) -> Bool {
  every key: K {
    every other: K {
      if @has_scored(key) and @has_scored(other) {
        @scored_before(key, other)
          == (earlier.seniority_after(changes, now, key)
            < earlier.seniority_after(changes, now, other))
      }
    }
  }
}

// A number that gives a key its place in that order. A newcomer goes to the end whenever its score
// changes, and any other key stays where it is.
spec fn Ranking.seniority_after(self, changes: [Change<K, S>], now: Moment, key: K) -> Int {
  if @is_newcomer(key, now) and turn_of(changes, key, @score_at(key, now)) is some(turn) {
    @keys.size + turn
  } else {
    @ids.get(key) else -1
  }
}

// A key's turn is the index of the last change that alters its score, given the one that it had
// before them.
spec fn turn_of<K: Key + Owned + Copy, S: Owned + Copy + Ordered>(
  changes: [Change<K, S>],
  key: K,
  before: S?,
) -> Int? {
  claim if result is some(turn) { 0 <= turn < changes.size and changes[turn].key() == key }

  last = changes.last() else return none
  rest = changes[..changes.size - 1]
  if last.key() == key and last.score() != score_after(rest, key, before) { return rest.size }
  turn_of(rest, key, before)
}

// ---- Corrections

// A key's score at a moment, which the last correction that covers it decides if there is one.
spec fn Ranking.corrected_score(self, corrections: [Correction<K, S>], key: K, time: Moment) -> S? {
  last = corrections.find_last_where(
    listed => listed.change.key() == key and @is_in_force(listed.period, time)
  )
  if last is some(index) {
    corrections[index].change.outcome(key, none)
  } else {
    @score_at(key, time)
  }
}

// Whether a correction with this period is in force at a moment. A period that ends after the
// latest batch has no end.
spec fn Ranking.is_in_force(self, period: Period, time: Moment) -> Bool {
  period.from <= time and (time < period.until or not @has_reached(period.until))
}

// Whether a period that isn't empty starts or ends at this moment, and not after the latest batch.
spec fn Ranking.has_edge_at(self, corrections: [Correction<K, S>], time: Moment) -> Bool {
  @has_reached(time) and any correction in corrections {
    period = correction.period
    period.from < period.until and (time == period.from or time == period.until)
  }
}

// ---- Time in the top during a period

spec fn Ranking.is_in_top(self, key: K, time: Moment, top: Int) -> Bool {
  @counted_rank(key, time) is some(rank) and rank <= top
}

spec fn Ranking.is_ever_in_top(self, key: K, period: Period, top: Int) -> Bool {
  any time: Moment { period.has(time) and @is_in_top(key, time, top) }
}

spec fn Ranking.is_always_in_top(self, key: K, period: Period, top: Int) -> Bool {
  every time: Moment {
    if period.has(time) { @is_in_top(key, time, top) }
  }
}

// Counts the moments of a period, which are a microsecond apart, at which a key was in the top.
spec fn Ranking.micros_in_top(self, key: K, period: Period, top: Int) -> Int {
  id = @ids.get(key) else return 0
  @timeline.micros_in_top(id, period.from, period.until, top)
}

// Whether each of these has its key's time in the top, and they're listed longest first.
spec fn Ranking.are_tenures(self, tenures: [Tenure<K>], period: Period, top: Int) -> Bool {
  (every tenure in tenures {
    tenure.time.micros() == @micros_in_top(tenure.key, period, top)
  }) and @are_longest_first(tenures)
}

spec fn Ranking.are_longest_first(self, tenures: [Tenure<K>]) -> Bool {
  every j, tenure in tenures {
    every i in 0..j {
      above = tenures[i]
      above.time > tenure.time
        or (above.time == tenure.time and @scored_before(above.key, tenure.key))
    }
  }
}

// ---- Time in the top during a list of periods

spec fn Ranking.is_ever_in_top_during(self, key: K, periods: [Period], top: Int) -> Bool {
  any time: Moment { covers(periods, time) and @is_in_top(key, time, top) }
}

spec fn Ranking.is_always_in_top_during(self, key: K, periods: [Period], top: Int) -> Bool {
  every time: Moment {
    if covers(periods, time) { @is_in_top(key, time, top) }
  }
}

// Counts the moments that any of the periods covers, and at which a key was in the top.
spec fn Ranking.micros_in_top_during(self, key: K, periods: [Period], top: Int) -> Int {
  moments_of(periods).count(time => @is_in_top(key, time, top))
}

spec fn Ranking.are_tenures_during(
  self,
  tenures: [Tenure<K>],
  periods: [Period],
  top: Int,
) -> Bool {
  (every tenure in tenures {
    tenure.time.micros() == @micros_in_top_during(tenure.key, periods, top)
  }) and @are_longest_first(tenures)
}
