// Laws about a ranking's answers, whose proofs need to see inside it.

part of rankings

// Under `:first_to_score`, a key that has held a score without a break since some moment ranks
// above a rival that has that score now, but didn't then.
pub proof fn first_to_score_wins_a_tie(
  ranking: Ranking<Text>,
  holder: Text,
  rival: Text,
  since: Moment,
  now: Moment,
) {
  require ranking.ties_at(now) == :first_to_score, since <= now
  require every time: Moment {
    if since <= time <= now {
      ranking.score_at(holder, time) == ranking.score_at(rival, now)
    }
  }

  require ranking.score_at(rival, since) != ranking.score_at(rival, now)
  claim if ranking.rank_at(rival, now) is some(lower) {
    ranking.rank_at(holder, now) is some(higher) and higher < lower
  }

  if ranking.entry_at(holder, now) is some(first) and ranking.entry_at(rival, now) is some(second) {
    prove first.score == second.score
    prove first.since <= since
    prove since < second.since
    standings.longer_hold_ranks_higher(ranking.timeline.standings_at(now), first, second)
  }
}

// If two keys reach a score at the same moment, the one that was in the ranking before the other
// had ever been ranks higher. This goes by `score_at`, so a score that existed only partway through
// a batch can't decide it.
pub proof fn first_to_arrive_wins_a_dead_heat(
  ranking: Ranking<Text>,
  veteran: Text,
  rival: Text,
  earlier: Moment,
  now: Moment,
) {
  require ranking.ties_at(now) == :first_to_score, ranking.score_at(veteran, earlier) is not none
  require every time: Moment {
    if time <= earlier { ranking.score_at(rival, time) is none }
  }

  score = ranking.score_at(rival, now)

  require ranking.score_at(veteran, now) == score
  require ranking.score_at(veteran, now - 1us) != score, ranking.score_at(rival, now - 1us) != score

  claim if ranking.rank_at(rival, now) is some(lower) {
    ranking.rank_at(veteran, now) is some(higher) and higher < lower
  }

  if ranking.entry_at(veteran, now) is some(first)
      and ranking.entry_at(rival, now) is some(second) {
    prove first.since == now and second.since == now
    prove timeline.arrival(ranking.timeline.careers[first.id]) is some(time) and time <= earlier
    prove timeline.arrival(ranking.timeline.careers[second.id]) is some(time) and earlier < time
    prove first.id < second.id
    standings.longer_hold_ranks_higher(ranking.timeline.standings_at(now), first, second)
  }
}

// A key that's behind some other throughout a period is never credited with the lead,
// whatever happened partway through one.
pub proof fn trailing_key_never_leads(ranking: Ranking<Text>, key: Text, period: Period) {
  require every time: Moment {
    if period.has(time) {
      any rival: Text { ranking.is_ahead(rival, key, time) }
    }
  }

  claim ranking.stays(key, period, top: 1).is_empty()
  claim every tenure in ranking.ever_in_top(period, top: 1) { tenure.key != key }
  claim every stint in ranking.history(key, period) { stint.rank > 1 }

  prove every time: Moment {
    every rival: Text {
      if ranking.is_ahead(rival, key, time) { not ranking.is_in_top(key, time, 1) }
    }
  } by {
    behind_is_not_first(ranking, rival, key, time)
  }

  prove every stay in ranking.stays(key, period, top: 1) { stay.has(stay.from) }
}

// A key that's ahead of all the others throughout a period has one unbroken stay in the lead.
pub proof fn leading_key_keeps_its_stay(ranking: Ranking<Text>, key: Text, period: Period) {
  require not period.is_empty()
  require every time: Moment {
    if period.has(time) { ranking.is_ahead_of_all(key, time) }
  }

  claim ranking.stays(key, period, top: 1) == [period]
  claim ranking.always_in_top(period, top: 1).has(key)

  prove every time: Moment {
    if period.has(time) { ranking.is_in_top(key, time, 1) }
  } by {
    ahead_of_all_ranks_first(ranking, key, time)
  }

  periods.one_covers_all(ranking.stays(key, period, top: 1), period)
}

// If a key was in the top of two rankings at the same listed moments, they both say the same of it,
// whatever happened at other times.
pub proof fn unlisted_time_is_ignored(
  ours: Ranking<Text>,
  theirs: Ranking<Text>,
  key: Text,
  listed: [Period],
  top: Rank,
) {
  require every time: Moment {
    if covers(listed, time) {
      ours.is_in_top(key, time, top) == theirs.is_in_top(key, time, top)
    }
  }

  claim every tenure in ours.ever_in_top_during(listed, top) {
    if tenure.key == key { theirs.ever_in_top_during(listed, top).has(tenure) }
  }

  claim every tenure in ours.mostly_in_top_during(listed, top) {
    if tenure.key == key { theirs.mostly_in_top_during(listed, top).has(tenure) }
  }

  claim ours.always_in_top_during(listed, top).has(key)
    == theirs.always_in_top_during(listed, top).has(key)

  count_same(
    moments_of(listed),
    time => ours.is_in_top(key, time, top),
    time => theirs.is_in_top(key, time, top),
  )
}

// A list of one period gets the same answers as that period does.
pub proof fn one_listed_period_agrees(ranking: Ranking<Text>, period: Period, top: Rank) {
  claim ranking.ever_in_top_during([period], top) == ranking.ever_in_top(period, top)
  claim ranking.mostly_in_top_during([period], top) == ranking.mostly_in_top(period, top)
  claim ranking.always_in_top_during([period], top) == ranking.always_in_top(period, top)
}

spec fn Ranking.total_micros(self, key: K, parts: [Period], top: Int) -> Int {
  id = @ids.get(key) else return 0
  totals.total_micros(@timeline, id, parts, top)
}

proof fn time_counts_every_moment<K: Key + Owned + Copy, S: Owned + Copy + Ordered>(
  ranking: Ranking<K, S>,
  period: Period,
  top: Int,
) {
  decreases period.length().micros()
  claim every key: K {
    micros = ranking.micros_in_top(key, period, top)
    ranking.is_ever_in_top(key, period, top) == (micros > 0)
      and ranking.is_always_in_top(key, period, top) == (micros == period.length().micros())
  }

  if not period.is_empty() {
    time_counts_every_moment(ranking, Period { ..period, until: period.until - 1us }, top)
  }
}

proof fn parts_count_every_moment<K: Key + Owned + Copy, S: Owned + Copy + Ordered>(
  ranking: Ranking<K, S>,
  listed: [Period],
  parts: [Period],
  top: Int,
) {
  require periods.are_parts_of(parts, listed)
  claim parts.sum(period => period.length().micros()) == moments_of(listed).size
  claim every key: K {
    ranking.total_micros(key, parts, top) == ranking.micros_in_top_during(key, listed, top)
  }

  claim has_any_time(listed) == (moments_of(listed).size > 0)
  claim every key: K {
    micros = ranking.total_micros(key, parts, top)
    ranking.is_ever_in_top_during(key, listed, top) == (micros > 0)
      and ranking.is_always_in_top_during(key, listed, top) == (micros == moments_of(listed).size)
  }

  parts_add_up(ranking, listed, parts, periods.end_of_time, top)
  prove every period in listed { period.is_empty() or moments_of(listed).has(period.from) }
  prove every time in moments_of(listed) { covers(listed, time) }
}

// This takes a microsecond at a time off the end of the last part.
proof fn parts_add_up<K: Key + Owned + Copy, S: Owned + Copy + Ordered>(
  ranking: Ranking<K, S>,
  listed: [Period],
  parts: [Period],
  end: Moment,
  top: Int,
) {
  decreases (periods.micros_before(end), parts.size)
  require periods.are_disjoint(parts), every period in parts { period.until <= end }
  require every time: Moment {
    if time < end { covers(parts, time) == covers(listed, time) }
  }

  spec moments = periods.moments_before(listed, end)
  claim parts.sum(period => period.length().micros()) == moments.size
  claim every key: K {
    ranking.total_micros(key, parts, top)
      == moments.count(time => ranking.is_in_top(key, time, top))
  }

  if parts.last() is some(last) {
    rest = parts[..parts.size - 1]
    if last.is_empty() {
      parts_add_up(ranking, listed, rest, end, top)
    } else if last.until == end {
      parts_add_up(ranking, listed, rest + [Period { ..last, until: end - 1us }], end - 1us, top)
    } else {
      parts_add_up(ranking, listed, parts, end - 1us, top)
    }
  }
}

proof fn behind_is_not_first(ranking: Ranking<Text>, key: Text, other: Text, time: Moment) {
  require ranking.is_ahead(key, other, time)
  claim not ranking.is_in_top(other, time, 1)

  if ranking.entry_at(key, time) is some(ours) and ranking.entry_at(other, time) is some(theirs) {
    (high, low) = if ours.score > theirs.score { (ours, theirs) } else { (theirs, ours) }
    standings.better_score_ranks_higher(ranking.timeline.standings_at(time), high, low)
  }
}

proof fn ahead_of_all_ranks_first(ranking: Ranking<Text>, key: Text, time: Moment) {
  require ranking.is_ahead_of_all(key, time)
  claim ranking.counted_rank(key, time) == 1

  listed = ranking.timeline.standings_at(time)
  if ranking.entry_at(key, time) is some(best) {
    prove every entry in listed.entries.items() {
      entry == best or ranking.is_ahead(key, ranking.keys[entry.id], time)
    }

    standings.best_score_ranks_first(listed, best)
  }
}
