// Works out the corrected past, so that `correct` can record it in place of the one that it takes
// back. Nothing here visits a batch before the earliest correction, or a key that hasn't moved
// since.

part of rankings

// A moment at which a key's corrected score may change.
data Mark<K> { time: Moment, key: K }

// A change in the corrected past. Keys that first appear together do so in the order of their
// turns.
data Rewrite<K, S> { time: Moment, change: Change<K, S>, turn: Int }

// What a list of corrections says about one key, by their indexes in that list.
data Patch {
  counted: Series<Size?>,  // The one that counts at each moment.
  debut: Size?,            // The one that first gives the key a score.
}

fn Ranking.is_too_late(self, correction: Correction<K, S>) -> Bool {
  latest = @latest() else return true
  correction.period.from > latest
}

// Returns the start and the end of each period that isn't empty, apart from an end that's after the
// latest batch.
fn Ranking.edges_of(self, corrections: [Correction<K, S>]) -> List<Mark<K>> {
  var edges = List<Mark<K>>()
  for correction in corrections {
    period = correction.period
    if period.is_empty() { continue }

    edges.push(Mark { time: period.from, key: correction.change.key() })
    if @latest() is some(latest) and period.until <= latest {
      edges.push(Mark { time: period.until, key: correction.change.key() })
    }
  }

  edges
}

fn Ranking.moves_from(self, start: Moment) -> List<Mark<K>> {
  @timeline.movers_from(start).map(((time, id)) => Mark { time, key: @keys[id] })
}

// Returns a change for each mark, oldest first, that gives its key the corrected score.
fn Ranking.rewrites_at(
  self,
  marks: [Mark<K>],
  corrections: [Correction<K, S>],
) -> List<Rewrite<K, S>> {
  patches = patches_of(corrections)
  marks.map(mark => @rewrite_at(mark, corrections, patches)).sorted_by(rewrite => rewrite.time)
}

fn Ranking.rewrite_at(
  self,
  mark: Mark<K>,
  corrections: [Correction<K, S>],
  patches: Map<K, Patch>,
) -> Rewrite<K, S> {
  patch = patches.get(mark.key)
  change = if patch is some(found) and found.counted.at(mark.time) is some(index) {
    corrections[index].change
  } else if @score_at(mark.key, mark.time) is some(score) {
    Change<K, S>.set(mark.key, score)
  } else {
    Change<K, S>.remove(mark.key)
  }

  // The keys that had already appeared keep their order, and the others follow in the list's.
  turn = @id_by(mark.key, mark.time) else (@keys.size + (patch?.debut else corrections.size))
  Rewrite { time: mark.time, change, turn }
}

// Returns a key's id, if it had appeared by a moment.
fn Ranking.id_by(self, key: K, time: Moment) -> Id? {
  id = try @ids.get(key)
  if (try arrival(@timeline.careers[id])) <= time { id } else { none }
}

fn patches_of<K: Key + Owned + Copy, S: Owned + Copy + Ordered>(
  corrections: [Correction<K, S>],
) -> Map<K, Patch> {
  var layers_by_key = Map<K, List<Layer>>()
  for index, correction in corrections {
    layer = Layer { index, period: correction.period }
    layers_by_key.get_or_insert(correction.change.key(), []).push(layer)
  }

  var patches = Map<K, Patch>()
  for key, layers in layers_by_key {
    counted = overlaps.uppermost(layers)
    debut = debut_of(corrections, layers, counted)
    patches[key] = Patch { counted, debut }
  }

  patches
}

// Finds the correction that first gives a key a score. As in a batch, one that's overridden doesn't
// count, and one that only repeats a score does nothing.
fn debut_of<K: Key + Owned + Copy, S: Owned + Copy + Ordered>(
  corrections: [Correction<K, S>],
  layers: [Layer],
  counted: Series<Size?>,
) -> Size? {
  first = try counted.first_step_where(value => {
    value is some(index) and corrections[index].change is :set(_, _)
  })

  var debut = try first.value
  for layer in reverse layers {
    if not (layer.period.from <= first.since < layer.period.until) { continue }
    if corrections[layer.index].change != corrections[debut].change { break }
    debut = layer.index
  }

  debut
}

fn in_order(take moments: List<Moment>) -> List<Moment> {
  moments.sort()
  moments.dedup()
  moments
}

// Records a batch at each moment, even if nothing changes there.
fn Ranking.replay(edit self, moments: [Moment], rewrites: [Rewrite<K, S>]) {
  var next = 0
  for now in moments {
    end = rewrites.partition_point(rewrite => rewrite.time <= now)
    @record(now, @in_turn(rewrites[next..end], now)) catch _ {
      panic("the moments are in order, and no score is a NaN")
    }

    next = end
  }
}

// Puts a batch's newcomers last, by their turns. The other changes stay in the order in which they
// were recorded, since that decides which rows their moves disturb.
fn Ranking.in_turn(self, batch: [Rewrite<K, S>], now: Moment) -> List<Change<K, S>> {
  batch
    .sorted_by(rewrite => if @has_arrived_before(rewrite.change.key(), now) {
      -1
    } else {
      rewrite.turn
    })
    .map(rewrite => rewrite.change)
}

fn Change.key<K: Copy, S>(self) -> K {
  match self {
    :set(key, _) | :remove(key) => key
  }
}
