// Why taking back and replaying gives each key its corrected score. That score only changes at a
// mark, and each mark has a rewrite that sets it.

part of rankings

spec fn Ranking.accepts(self, corrections: [Correction<K, S>]) -> Bool {
  every correction in corrections {
    @has_reached(correction.period.from) and not has_nan(correction.change)
  }
}

spec fn Ranking.has_edges(self, marks: [Mark<K>], corrections: [Correction<K, S>]) -> Bool {
  every correction in corrections {
    (period, key) = (correction.period, correction.change.key())
    period.is_empty()
      or (marks.has(Mark { time: period.from, key })
        and (not @has_reached(period.until) or marks.has(Mark { time: period.until, key })))
  }
}

spec fn Ranking.are_edges(self, marks: [Mark<K>], corrections: [Correction<K, S>]) -> Bool {
  @has_edges(marks, corrections) and every mark in marks { @has_edge_at(corrections, mark.time) }
}

spec fn Ranking.has_marks_of_moves(self, marks: [Mark<K>], start: Moment) -> Bool {
  opaque

  every key: K {
    every time: Moment {
      if @last_move_by(key, time) is some(since) and start <= since {
        marks.has(Mark { time: since, key })
      }
    }
  }
}

spec fn Rewrite.mark<K: Key + Owned + Copy, S>(self) -> Mark<K> {
  Mark { time: @time, key: @change.key() }
}

spec fn Ranking.is_corrected(
  self,
  rewrite: Rewrite<K, S>,
  corrections: [Correction<K, S>],
) -> Bool {
  rewrite.change.score() == @corrected_score(corrections, rewrite.change.key(), rewrite.time)
}

spec fn Ranking.are_rewrites_at(
  self,
  rewrites: [Rewrite<K, S>],
  marks: [Mark<K>],
  corrections: [Correction<K, S>],
) -> Bool {
  opaque

  (every rewrite in rewrites {
    marks.has(rewrite.mark()) and @is_corrected(rewrite, corrections)
  })
    and every mark in marks {
      any rewrite in rewrites { rewrite.mark() == mark }
    }
}

spec fn are_ascending(moments: [Moment]) -> Bool {
  every j in 0..moments.size {
    every i in 0..j { moments[i] < moments[j] }
  }
}

spec fn are_oldest_first<K: Key + Owned + Copy, S: Owned + Copy + Ordered>(
  rewrites: [Rewrite<K, S>],
) -> Bool {
  every j in 0..rewrites.size {
    every i in 0..j { rewrites[i].time <= rewrites[j].time }
  }
}

// Whether the rewrites for one key and moment all give it the same score, which isn't a NaN.
spec fn are_consistent<K: Key + Owned + Copy, S: Owned + Copy + Ordered>(
  rewrites: [Rewrite<K, S>],
) -> Bool {
  every a in rewrites {
    every b in rewrites {
      if a.mark() == b.mark() { a.change.score() == b.change.score() }
    }
  }
}

spec fn are_batches<K: Key + Owned + Copy, S: Owned + Copy + Ordered>(
  moments: [Moment],
  rewrites: [Rewrite<K, S>],
) -> Bool {
  opaque

  are_ascending(moments)
    and are_oldest_first(rewrites)
    and are_consistent(rewrites)
    and every rewrite in rewrites { moments.has(rewrite.time) }
}

spec fn are_changes_of<K: Key + Owned + Copy, S: Owned + Copy + Ordered>(
  changes: [Change<K, S>],
  batch: [Rewrite<K, S>],
) -> Bool {
  (every change in changes {
    any rewrite in batch { identical(rewrite.change, change) }
  })
    and every rewrite in batch {
      any change in changes { identical(rewrite.change, change) }
    }
}

spec fn are_layers_of<K: Key + Owned + Copy, S: Owned + Copy + Ordered>(
  found: Map<K, List<Layer>>,
  corrections: [Correction<K, S>],
) -> Bool {
  (every key, layers in found {
    every layer in layers {
      layer.index < corrections.size
        and corrections[layer.index].change.key() == key
        and corrections[layer.index].period == layer.period
    }
  })
    and every index, correction in corrections {
      found.get(correction.change.key()) is some(layers)
        and layers.has(Layer { index, period: correction.period })
    }
}

spec fn is_patch_of<K: Key + Owned + Copy, S: Owned + Copy + Ordered>(
  patch: Patch,
  corrections: [Correction<K, S>],
  key: K,
) -> Bool {
  every time: Moment {
    patch.counted.at(time) == corrections.find_last_where(
      listed => listed.change.key() == key and listed.period.has(time)
    )
  }
}

spec fn are_patches_of<K: Key + Owned + Copy, S: Owned + Copy + Ordered>(
  patches: Map<K, Patch>,
  corrections: [Correction<K, S>],
) -> Bool {
  (every key, patch in patches { is_patch_of(patch, corrections, key) })
    and every correction in corrections { patches.has(correction.change.key()) }
}

// A key's score at a moment after some rewrites, given the one that it had then before them.
spec fn rewritten<K: Key + Owned + Copy, S: Owned + Copy + Ordered>(
  rewrites: [Rewrite<K, S>],
  key: K,
  time: Moment,
  before: S?,
) -> S? {
  last = rewrites.find_last_where(rewrite => rewrite.change.key() == key and rewrite.time <= time)
  if last is some(index) { rewrites[index].change.score() } else { before }
}

// Whether this is an earlier ranking after batches at these moments.
spec fn Ranking.is_replay(
  self,
  earlier: Ranking<K, S>,
  moments: [Moment],
  rewrites: [Rewrite<K, S>],
) -> Bool {
  every time: Moment {
    @has_batch_at(time) == (moments.has(time) or earlier.has_batch_at(time))
      and @has_rules_of(earlier, time)
      and ((moments.first() is some(start) and start <= time) or @agrees_at(earlier, time))
      and every key: K {
        @score_at(key, time) == rewritten(rewrites, key, time, earlier.score_at(key, time))
      }
  }
}

proof fn continuing_agrees<K: Key + Owned + Copy, S: Owned + Copy + Ordered>(
  later: Ranking<K, S>,
  earlier: Ranking<K, S>,
  now: Moment,
) {
  require later.continues(earlier, now)
  claim every time: Moment {
    later.has_rules_of(earlier, time) and (now <= time or later.agrees_at(earlier, time))
  }
}

// The rewrites from `next` on are one batch, and the order of its changes makes no difference.
proof fn batch_continues_rewrites<K: Key + Owned + Copy, S: Owned + Copy + Ordered>(
  rewrites: [Rewrite<K, S>],
  next: Int,
  changes: [Change<K, S>],
  now: Moment,
  key: K,
  time: Moment,
  first: S?,
  before: S?,
) {
  require 0 <= next <= rewrites.size,
    are_consistent(rewrites),
    are_changes_of(changes, rewrites[next..])
  require every rewrite in rewrites[next..] { rewrite.time == now }
  require before == rewritten(rewrites[..next], key, time, first)
  claim rewritten(rewrites, key, time, first)
    == if time >= now { score_after(changes, key, before) } else { before }

  last_change_counts(changes, key, before)
}

proof fn rewrites_give_corrected_score<K: Key + Owned + Copy, S: Owned + Copy + Ordered>(
  ranking: Ranking<K, S>,
  corrections: [Correction<K, S>],
  start: Moment,
  marks: [Mark<K>],
  rewrites: [Rewrite<K, S>],
  key: K,
  time: Moment,
) {
  require ranking.accepts(corrections),
    ranking.has_edges(marks, corrections),
    ranking.has_marks_of_moves(marks, start)
  require every mark in marks { start <= mark.time }
  require ranking.are_rewrites_at(rewrites, marks, corrections), are_oldest_first(rewrites)
  claim rewritten(rewrites, key, time, ranking.score_left(start, key, time))
    == ranking.corrected_score(corrections, key, time)

  if rewrites.find_last_where(rewrite => rewrite.change.key() == key and rewrite.time <= time)
      is some(index) {
    since = rewrites[index].time
    prove every mark in marks { mark.key != key or mark.time <= since or time < mark.time }
    score_holds_since_last_move(ranking, key, since, time)
    prove every listed in corrections {
      if listed.change.key() == key {
        ranking.is_in_force(listed.period, since) == ranking.is_in_force(listed.period, time)
      }
    }
  } else {
    prove every mark in marks { mark.key != key or time < mark.time }

    // The key hasn't moved since the start, so it has the score that taking back left it.
    score_holds_since_last_move(ranking, key, min(time, start - 1us), time)
    prove every listed in corrections {
      listed.change.key() != key or not ranking.is_in_force(listed.period, time)
    }
  }
}

proof fn edges_become_batches<K: Key + Owned + Copy, S: Owned + Copy + Ordered>(
  before: Ranking<K, S>,
  after: Ranking<K, S>,
  corrections: [Correction<K, S>],
  edges: [Mark<K>],
  start: Moment,
  moments: [Moment],
) {
  require before.accepts(corrections), before.are_edges(edges, corrections)
  require every time: Moment {
    moments.has(time)
      == ((start <= time and before.has_batch_at(time)) or any edge in edges { edge.time == time })
  }

  require every time: Moment {
    after.has_batch_at(time) == (moments.has(time) or (time < start and before.has_batch_at(time)))
  }

  claim every time: Moment {
    after.has_batch_at(time) == (before.has_batch_at(time) or before.has_edge_at(corrections, time))
  }

  claim after.latest() == before.latest()
}

proof fn rewrites_are_batches<K: Key + Owned + Copy, S: Owned + Copy + Ordered>(
  ranking: Ranking<K, S>,
  corrections: [Correction<K, S>],
  marks: [Mark<K>],
  moments: [Moment],
  rewrites: [Rewrite<K, S>],
) {
  require ranking.are_rewrites_at(rewrites, marks, corrections), are_oldest_first(rewrites)
  require are_ascending(moments), every mark in marks { moments.has(mark.time) }
  claim are_batches(moments, rewrites)
}
