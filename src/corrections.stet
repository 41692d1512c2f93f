// Works out the corrected past, so that `correct` can record it in place of the one that it takes
// back. Nothing here visits a batch before the earliest correction, or a key that hasn't moved
// since.

part of rankings

// A moment at which a key's corrected score may change.
data Mark<K> { time: Moment, key: K }

// A change in the corrected past. Keys that first appear together do so in order of
// `seniority`, lowest first.
data Rewrite<K, S> { time: Moment, change: Change<K, S>, seniority: Int }

// What a list of corrections says about one key, by their indexes in that list.
data Patch {
  counted: Series<Size?>,  // The one that counts at each moment.
  debut: Size?,            // The one that first gives the key a score.
}

fn Ranking.is_too_late(self, correction: Correction<K, S>) -> Bool {
  latest = @latest() else return true
  correction.period.from > latest
}

// Returns the start and the end of each period that isn't empty, apart from an end that's after the
// latest batch.
fn Ranking.edges_of(self, corrections: [Correction<K, S>]) -> List<Mark<K>> {
  proved require @accepts(corrections)
  claim @are_edges(result, corrections)

  var edges = List<Mark<K>>()
  for correction in corrections {
    period = correction.period
    if period.is_empty() { continue }

    edges.push(Mark { time: period.from, key: correction.change.key() })
    if @latest() is some(latest) and period.until <= latest {
      edges.push(Mark { time: period.until, key: correction.change.key() })
    }
  }

  edges
}

fn Ranking.marks_of_moves_from(self, start: Moment) -> List<Mark<K>> {
  claim every mark in result { start <= mark.time and @has_batch_at(mark.time) }
  claim @has_marks_of_moves(result, start)

  @timeline.movers_from(start).map(((time, id)) => Mark { time, key: @keys[id] })
}

// Returns a change for each mark, oldest first, that gives its key the corrected score.
fn Ranking.rewrites_at(
  self,
  marks: [Mark<K>],
  corrections: [Correction<K, S>],
) -> List<Rewrite<K, S>> {
  proved require @accepts(corrections) and every mark in marks { @has_reached(mark.time) }
  claim @are_rewrites_at(result, marks, corrections) and are_oldest_first(result)

  patches = patches_of(corrections)
  marks.map(mark => @rewrite_at(mark, corrections, patches)).sorted_by(rewrite => rewrite.time)
}

fn Ranking.rewrite_at(
  self,
  mark: Mark<K>,
  corrections: [Correction<K, S>],
  patches: Map<K, Patch>,
) -> Rewrite<K, S> {
  proved require @accepts(corrections) and @has_reached(mark.time)
  proved require are_patches_of(patches, corrections)
  claim result.mark() == mark and @is_corrected(result, corrections)

  patch = patches.get(mark.key)
  change = if patch is some(found) and found.counted.at(mark.time) is some(index) {
    corrections[index].change
  } else {
    change_to(mark.key, @score_at(mark.key, mark.time))
  }

  seniority = @corrected_seniority(mark.key, mark.time, patch?.debut else corrections.size)
  Rewrite { time: mark.time, change, seniority }
}

fn patches_of<K: Key + Owned + Copy, S: Owned + Copy + Ordered>(
  corrections: [Correction<K, S>],
) -> Map<K, Patch> {
  claim are_patches_of(result, corrections)

  var patches = Map<K, Patch>()
  for key, layers in layers_by_key(corrections) {
    invariant every done, patch in patches { is_patch_of(patch, corrections, done) }

    counted = overlaps.uppermost(layers)
    debut = debut_of(corrections, layers, counted)
    patches[key] = Patch { counted, debut }
  }

  patches
}

fn layers_by_key<K: Key + Owned + Copy, S: Owned + Copy + Ordered>(
  corrections: [Correction<K, S>],
) -> Map<K, List<Layer>> {
  claim are_layers_of(result, corrections)

  var found = Map<K, List<Layer>>()
  for index, correction in corrections {
    invariant are_layers_of(found, corrections[..index])

    layer = Layer { index, period: correction.period }
    found.get_or_insert(correction.change.key(), []).push(layer)
  }

  found
}

// Finds the correction that first gives a key a score. As in a batch, one that's overridden doesn't
// count, and one that only repeats a score does nothing.
fn debut_of<K: Key + Owned + Copy, S: Owned + Copy + Ordered>(
  corrections: [Correction<K, S>],
  layers: [Layer],
  counted: Series<Size?>,
) -> Size? {
  proved require every layer in layers { layer.index < corrections.size }
  proved require every time: Moment { overlaps.is_uppermost(counted.at(time), layers, time) }
  claim never panics

  first = try counted.first_step_where(value => {
    value is some(index) and corrections[index].change is :set(_, _)
  })

  var debut = try first.value
  for layer in reverse layers {
    if not (layer.period.from <= first.since < layer.period.until) { continue }
    if corrections[layer.index].change != corrections[debut].change { break }
    debut = layer.index
  }

  debut
}

fn sorted_without_repeats(take moments: List<Moment>) -> List<Moment> {
  claim are_ascending(result) and every time: Moment { result.has(time) == (old moments).has(time) }

  moments.sort()
  moments.dedup()
  moments
}

// Replaces the batches from a moment on.
fn Ranking.rewrite_from(edit self, start: Moment, moments: [Moment], rewrites: [Rewrite<K, S>]) {
  proved require are_batches(moments, rewrites) and every now in moments { start <= now }
  claim every time: Moment {
    @has_batch_at(time) == (moments.has(time) or (time < start and (old self).has_batch_at(time)))
  }

  claim every key: K {
    every time: Moment {
      @score_at(key, time)
        == rewritten(rewrites, key, time, (old self).score_left(start, key, time))
    }
  }

  claim every time: Moment {
    @has_rules_of(old self, time) and (start <= time or @agrees_at(old self, time))
  }

  @clear_from(start, count: rewrites.size + moments.size)  // The corrected past may be far smaller.
  proof continuing_agrees(old self, self, start)
  @replay(moments, rewrites)
}

// Records a batch at each moment, even if nothing changes there.
fn Ranking.replay(edit self, moments: [Moment], rewrites: [Rewrite<K, S>]) {
  proved require are_batches(moments, rewrites)
  proved require every now in moments { timeline.is_open(@latest(), now) }
  claim @is_replay(old self, moments, rewrites)
  claim never panics except ["deep recursion", sequence.joined]

  var next = 0
  for done, now in moments {
    invariant every i, rewrite in rewrites {
      (i < next) == (done > 0 and rewrite.time <= moments[done - 1])
    }

    invariant @is_replay(old self, moments[..done], rewrites[..next])

    end = rewrites.partition_point(rewrite => rewrite.time <= now)
    prove every i, rewrite in rewrites { (i < end) == (rewrite.time <= now) }
    prove next <= end and every rewrite in rewrites[next..end] { rewrite.time == now }
    changes = @changes_of(rewrites[next..end], now)
    spec before = self
    @add_batch(now, changes)

    proof continuing_agrees(self, before, now)
    prove every key: K {
      every time: Moment {
        @score_at(key, time)
          == rewritten(rewrites[..end], key, time, (old self).score_at(key, time))
      }
    } by {
      batch_continues_rewrites(
        rewrites[..end],
        next,
        changes,
        now,
        key,
        time,
        (old self).score_at(key, time),
        before.score_at(key, time),
      )
    }

    next = end
  }

  prove next == rewrites.size and identical(rewrites[..next], rewrites)
}

// Returns the changes of one moment's rewrites, in the order in which to record them.
fn Ranking.changes_of(self, batch: [Rewrite<K, S>], now: Moment) -> List<Change<K, S>> {
  claim are_changes_of(result, batch)

  ordered = newcomers_last(
    batch,
    is_newcomer: rewrite => not @has_arrived_before(rewrite.change.key(), now),
    seniority_of: rewrite => rewrite.seniority,
  )

  ordered.map(rewrite => rewrite.change)
}
