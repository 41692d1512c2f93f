// Laws about several calls, in a user's terms. This file is only here for its proofs.
import ./rankings { Change, Period, Ranking }

// Whatever a batch holds, and whether or not it's accepted, an earlier rank stays as it was.
pub fn rank_after_recording(
  edit ranking: Ranking<Text>,
  now: Moment,
  changes: [Change<Text>],
  key: Text,
  time: Moment,
) -> Int? {
  claim if time < now { result == (old ranking).rank_at(key, time) }
  claim if time < now {
    ranking.score_at(key, time) == (old ranking).score_at(key, time)
  }

  ranking.record(now, changes) catch _ {}
  ranking.rank_at(key, time)
}

// Taking batches back leaves an earlier moment alone.
pub fn rank_after_taking_back(
  edit ranking: Ranking<Text>,
  from: Moment,
  key: Text,
  time: Moment,
) -> Int? {
  claim if time < from { result == (old ranking).rank_at(key, time) }
  claim if time < from {
    ranking.score_at(key, time) == (old ranking).score_at(key, time)
  }

  ranking.take_back(from)
  ranking.rank_at(key, time)
}

// However far ahead a batch was dated, taking it back restores the latest moment and every score.
pub fn undo_misdated_batch(edit ranking: Ranking<Text>, wrong: Moment, changes: [Change<Text>]) {
  require if ranking.latest() is some(latest) { latest < wrong }
  claim ranking.latest() == (old ranking).latest()
  claim every key: Text {
    every time: Moment {
      ranking.score_at(key, time) == (old ranking).score_at(key, time)
    }
  }

  ranking.record(wrong, changes) catch _ {}
  ranking.take_back(wrong)
}

// No Int is mistaken for a NaN, so only lateness gets a batch of them refused.
pub fn record_ints(edit ranking: Ranking<Text>, now: Moment, changes: [Change<Text>]) {
  claim fails == ((old ranking).latest() is some(latest) and now < latest)

  ranking.record(now, changes)
}

// A generic call is only proved for the types that the package gives it. Nothing else makes these
// calls with Text keys.
pub fn call_with_text_keys(ranking: Ranking<Text>, key: Text, period: Period) {
  _ = Ranking<Text>.new(:competition)
  _ = ranking.size_at(period.from)
  _ = ranking.top_at(period.from)
  _ = ranking.longest_stay(key, period)
  _ = ranking.mostly_in_top(period)
}

// Floats have a NaN, which has no order, and two zeros, which are equal but not identical. An
// importer's claims need the package's to hold for those too.
pub fn record_floats(edit ranking: Ranking<Text, F64>, now: Moment, changes: [Change<Text, F64>]) {
  claim fails
    == (((old ranking).latest() is some(latest) and now < latest)
      or any change in changes { change is :set(_, score) and score.is_nan() })

  ranking.record(now, changes)
}

pub fn take_back_floats(edit ranking: Ranking<Text, F64>, from: Moment) { ranking.take_back(from) }

pub fn call_with_float_scores(ranking: Ranking<Text, F64>, key: Text, period: Period) {
  _ = Ranking<Text, F64>.new(:competition)
  _ = ranking.rank_at(key, period.from)
  _ = ranking.size_at(period.from)
  _ = ranking.top_at(period.from)
  _ = ranking.history(key, period)
  _ = ranking.longest_stay(key, period)
  _ = ranking.mostly_in_top(period)
  _ = ranking.always_in_top(period)
}
