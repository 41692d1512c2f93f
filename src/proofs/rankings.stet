// Laws about a ranking's answers, whose proofs need to see inside it.

part of rankings

// Under `:first_to_score`, a key that has held a score without a break since some moment ranks
// above a rival that has that score now, but didn't then.
pub proof fn first_to_score_wins_a_tie(
  ranking: Ranking<Text>,
  holder: Text,
  rival: Text,
  since: Moment,
  now: Moment,
) {
  require ranking.ties_at(now) == :first_to_score, since <= now
  require every time: Moment {
    if since <= time <= now {
      ranking.score_at(holder, time) == ranking.score_at(rival, now)
    }
  }

  require ranking.score_at(rival, since) != ranking.score_at(rival, now)
  claim if ranking.rank_at(rival, now) is some(lower) {
    ranking.rank_at(holder, now) is some(higher) and higher < lower
  }

  if ranking.entry_at(holder, now) is some(first) and ranking.entry_at(rival, now) is some(second) {
    prove first.score == second.score
    prove first.since <= since
    prove since < second.since
    standings.longer_hold_ranks_higher(ranking.timeline.standings_at(now), first, second)
  }
}

pub spec fn Ranking.ties_at(self, time: Moment) -> Ties { @timeline.standings_at(time).ties }

spec fn Ranking.entry_at(self, key: K, time: Moment) -> standings.Entry<S>? {
  @timeline.entry_at(try @ids.get(key), time)
}

proof fn time_counts_every_moment<K: Key + Owned + Copy, S: Owned + Copy + Ordered>(
  ranking: Ranking<K, S>,
  period: Period,
  top: Int,
) {
  decreases period.length().micros()
  claim every key: K {
    micros = ranking.micros_in_top(key, period, top)
    ranking.is_ever_in_top(key, period, top) == (micros > 0)
      and ranking.is_always_in_top(key, period, top) == (micros == period.length().micros())
  }

  if not period.is_empty() {
    time_counts_every_moment(ranking, Period { ..period, until: period.until - 1us }, top)
  }
}
