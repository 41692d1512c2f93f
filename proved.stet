// Laws about several calls, in a user's terms. This file is only here for its proofs.
import ./rankings { Change, Period, Ranking }

// Whatever a batch holds, and whether or not it's accepted, an earlier rank stays as it was.
pub fn rank_after_recording(
  edit ranking: Ranking<Text>,
  now: Moment,
  changes: [Change<Text>],
  key: Text,
  time: Moment,
) -> Int? {
  claim if time < now { result == (old ranking).rank_at(key, time) }
  claim if time < now {
    ranking.score_at(key, time) == (old ranking).score_at(key, time)
  }

  ranking.record(now, changes) catch _ {}
  ranking.rank_at(key, time)
}

// No Int is mistaken for a NaN, so only lateness gets a batch of them refused.
pub fn record_ints(edit ranking: Ranking<Text>, now: Moment, changes: [Change<Text>]) {
  claim fails == ((old ranking).latest() is some(latest) and now < latest)

  ranking.record(now, changes)
}

// A generic call is only proved for the types that the package gives it. Nothing else makes these
// calls with Text keys.
pub fn call_with_text_keys(ranking: Ranking<Text>, key: Text, period: Period) {
  _ = Ranking<Text>.new(:competition)
  _ = ranking.size_at(period.from)
  _ = ranking.top_at(period.from)
  _ = ranking.longest_stay(key, period)
  _ = ranking.mostly_in_top(period)
}
