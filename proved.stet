// Laws about several calls, in a user's terms. This file is only here for its proofs.
import ./rankings { Change, Correction, Period, Ranking }

// Whatever a batch holds, and whether or not it's accepted, an earlier rank stays as it was.
pub fn rank_after_recording(
  edit ranking: Ranking<Text>,
  now: Moment,
  changes: [Change<Text>],
  key: Text,
  time: Moment,
) -> Int? {
  claim if time < now { result == (old ranking).rank_at(key, time) }
  claim if time < now {
    ranking.score_at(key, time) == (old ranking).score_at(key, time)
  }

  ranking.record(now, changes) catch _ {}
  ranking.rank_at(key, time)
}

// Taking batches back leaves an earlier moment alone.
pub fn rank_after_taking_back(
  edit ranking: Ranking<Text>,
  from: Moment,
  key: Text,
  time: Moment,
) -> Int? {
  claim if time < from { result == (old ranking).rank_at(key, time) }
  claim if time < from {
    ranking.score_at(key, time) == (old ranking).score_at(key, time)
  }

  ranking.take_back(from)
  ranking.rank_at(key, time)
}

// However far ahead a batch was dated, taking it back restores the latest moment and every score.
pub fn undo_misdated_batch(edit ranking: Ranking<Text>, wrong: Moment, changes: [Change<Text>]) {
  require if ranking.latest() is some(latest) { latest < wrong }
  claim ranking.latest() == (old ranking).latest()
  claim every key: Text {
    every time: Moment {
      ranking.score_at(key, time) == (old ranking).score_at(key, time)
    }
  }

  ranking.record(wrong, changes) catch _ {}
  prove every key: Text {
    every time: Moment {
      wrong <= time or ranking.score_at(key, time) == (old ranking).score_at(key, time)
    }
  }

  ranking.take_back(wrong)
}

// A correction leaves alone the other keys' scores, its own key's outside its period, and every
// rank before it starts.
pub fn rank_after_correcting(
  edit ranking: Ranking<Text>,
  correction: Correction<Text>,
  key: Text,
  time: Moment,
) -> Int? {
  spec period = correction.period
  spec is_named = match correction.change {
    :set(named, _) | :remove(named) => named == key
  }

  spec has_ended = (old ranking).latest() is some(latest) and period.until <= min(time, latest)
  claim if time < period.from { result == (old ranking).rank_at(key, time) }
  claim if not is_named or time < period.from or has_ended {
    ranking.score_at(key, time) == (old ranking).score_at(key, time)
  }

  ranking.correct([correction]) catch _ {}
  ranking.rank_at(key, time)
}

// Whatever came before it in the list, the last correction holds throughout its period.
pub fn disqualify(
  edit ranking: Ranking<Text>,
  corrections: [Correction<Text>],
  key: Text,
  period: Period,
) {
  require corrections.last() == Correction { period, change: Change<Text>.remove(key) }
  claim if succeeds {
    every time: Moment {
      if period.has(time) { ranking.score_at(key, time) is none }
    }
  }

  ranking.correct(corrections)
}

// No Int is mistaken for a NaN, so only lateness gets a batch of them refused.
pub fn record_ints(edit ranking: Ranking<Text>, now: Moment, changes: [Change<Text>]) {
  claim fails == ((old ranking).latest() is some(latest) and now < latest)

  ranking.record(now, changes)
}

// A generic call is only proved for the types that the package gives it. Nothing else makes these
// calls with Text keys.
pub fn call_with_text_keys(ranking: Ranking<Text>, key: Text, period: Period, periods: [Period]) {
  _ = Ranking<Text>.new(:competition)
  _ = ranking.size_at(period.from)
  _ = ranking.top_at(period.from)
  _ = ranking.longest_stay(key, period)
  _ = ranking.mostly_in_top(period)
  _ = ranking.ever_in_top_during(periods)
  _ = ranking.mostly_in_top_during(periods)
  _ = ranking.always_in_top_during(periods)
}

// Floats have a NaN, which has no order, and two zeros, which are equal but not identical. An
// importer's claims need the package's to hold for those too.
pub fn record_floats(edit ranking: Ranking<Text, F64>, now: Moment, changes: [Change<Text, F64>]) {
  claim fails
    == (((old ranking).latest() is some(latest) and now < latest)
      or any change in changes { change is :set(_, score) and score.is_nan() })

  ranking.record(now, changes)
}

pub fn take_back_floats(edit ranking: Ranking<Text, F64>, from: Moment) { ranking.take_back(from) }

pub fn correct_floats(edit ranking: Ranking<Text, F64>, corrections: [Correction<Text, F64>]) {
  claim fails == any correction in corrections {
    ((old ranking).latest() is none
        or ((old ranking).latest() is some(latest) and latest < correction.period.from))
      or (correction.change is :set(_, score) and score.is_nan())
  }

  ranking.correct(corrections)
}

pub fn call_with_float_scores(
  ranking: Ranking<Text, F64>,
  key: Text,
  period: Period,
  periods: [Period],
) {
  _ = Ranking<Text, F64>.new(:competition)
  _ = ranking.rank_at(key, period.from)
  _ = ranking.size_at(period.from)
  _ = ranking.top_at(period.from)
  _ = ranking.history(key, period)
  _ = ranking.longest_stay(key, period)
  _ = ranking.mostly_in_top(period)
  _ = ranking.always_in_top(period)
  _ = ranking.ever_in_top_during(periods)
  _ = ranking.mostly_in_top_during(periods)
  _ = ranking.always_in_top_during(periods)
}
