// The terms and lemmas that the proofs about batches and about corrections share: what taking back
// leaves, and what a batch then gives each key.

part of rankings

// A key's score at a moment, if the batches from `start` on were taken back.
spec fn Ranking.score_left(self, start: Moment, key: K, time: Moment) -> S? {
  if time < start {
    @score_at(key, time)
  } else if start - 1us < start {
    @score_at(key, start - 1us)
  } else {
    none
  }
}

// Whether this is another ranking without its batches from a moment on.
spec fn Ranking.is_cut_from(self, whole: Ranking<K, S>, start: Moment) -> Bool {
  every key: K {
    every time: Moment { @score_at(key, time) == whole.score_left(start, key, time) }
  }
}

// When a key last moved, by some moment.
spec fn Ranking.last_move_by(self, key: K, time: Moment) -> Moment? {
  @timeline.careers[try @ids.get(key)].last_step_by(time)
}

proof fn cut_leaves_score<K: Key + Owned + Copy, S: Owned + Copy + Ordered>(
  whole: Ranking<K, S>,
  cut: Ranking<K, S>,
  start: Moment,
  key: K,
  time: Moment,
) {
  require every at: Moment {
    cut.has_batch_at(at) == (at < start and whole.has_batch_at(at))
  }

  require cut.score_at(key, time)
    == if cut.latest() is some(latest) { whole.score_at(key, min(time, latest)) } else { none }
  claim cut.score_at(key, time) == whole.score_left(start, key, time)

  at = min(time, start - 1us)
  score_holds_since_last_move(whole, key, min(at, cut.latest() else at), at)
}

proof fn score_holds_since_last_move<K: Key + Owned + Copy, S: Owned + Copy + Ordered>(
  ranking: Ranking<K, S>,
  key: K,
  earlier: Moment,
  time: Moment,
) {
  require earlier <= time
  claim if ranking.last_move_by(key, time) is some(since) {
    since <= time
      and ranking.has_batch_at(since)
      and (earlier < since or ranking.score_at(key, earlier) == ranking.score_at(key, time))
  } else {
    ranking.score_at(key, earlier) is none and ranking.score_at(key, time) is none
  }
}

proof fn last_change_counts<K: Key + Owned + Copy, S: Owned + Copy + Ordered>(
  changes: [Change<K, S>],
  key: K,
  before: S?,
) {
  claim if changes.find_last_where(change => change.key() == key) is some(index) {
    identical(score_after(changes, key, before), changes[index].score())
  } else {
    identical(score_after(changes, key, before), before)
  }

  if not changes.is_empty() { last_change_counts(changes[..changes.size - 1], key, before) }
}
