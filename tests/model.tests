// A slow, plain ranking. It keeps only the batches, and replays and sorts them for every question.
// It shares only types with the package.

import rankings { Change, Correction, Order, Period, Row, Stint, Tenure, Ties }

pub data Batch<K: Owned, S: Owned> { time: Moment, changes: List<Change<K, S>> }

pub data Model<K: Key + Owned + Copy, S: Owned + Copy + Ordered> {
  ties: Ties,
  order: Order,
  batches: List<Batch<K, S>> = [],
}

pub fn Model.latest(self) -> Moment? { @batches.last()?.time }

pub fn Model.take_back(edit self, from: Moment) { @batches.retain(batch => batch.time < from) }

// Replaces all the batches with ones that give every key its corrected score.
pub fn Model.correct(edit self, corrections: [Correction<K, S>]) {
  latest = @latest() else return
  var times = @batches.map(batch => batch.time)
  for correction in corrections {
    period = correction.period
    if period.from < period.until { times.extend([period.from, period.until]) }
  }

  times.retain(time => time <= latest)
  times.sort()
  times.dedup()

  var keys = @keys()
  for correction in corrections { _ = keys.push_unique(key_of(correction.change)) }

  @batches = times.map(time => {
    covering = corrections.filter(listed => listed.period.from <= time < listed.period.until)
    Batch { time, changes: @corrected_batch(time, covering.map(listed => listed.change), keys) }
  })
}

// The keys that had already appeared come first, in their order, and then the list's other changes.
fn Model.corrected_batch(
  self,
  time: Moment,
  listed: [Change<K, S>],
  keys: [K],
) -> List<Change<K, S>> {
  appeared = keys.filter(key => {
    @batches.any(batch => batch.time <= time and @score_at(key, batch.time) is not none)
  })

  var changes = List<Change<K, S>>()
  for key in appeared {
    changes.push(
      listed.last_where(change => key_of(change) == key) else change_to(key, @score_at(key, time))
    )
  }

  // Any other key is absent, unless the list gives it a score.
  for key in keys {
    if not appeared.has(key) { changes.push(:remove(key)) }
  }

  changes + listed.filter(change => not appeared.has(key_of(change)))
}

pub fn change_to<K: Copy, S: Copy>(key: K, score: S?) -> Change<K, S> {
  if score is some(value) { :set(key, value) } else { :remove(key) }
}

pub fn Model.score_at(self, key: K, time: Moment) -> S? {
  var found: S? = none
  for batch in @batches {
    if batch.time > time { break }
    for change in batch.changes {
      match change {
        :set(named, score) => if named == key { found = score }
        :remove(named) => if named == key { found = none }
      }
    }
  }

  found
}

// Every key, in the order of their first scores that took effect, and then those that had none.
pub fn Model.keys(self) -> List<K> {
  var keys = List<K>()
  for together in @batches.chunks_by(batch => batch.time) {
    changes = together.flat_map(batch => batch.changes)
    for i, change in changes {
      :set(key, _) = change else continue
      is_overridden = changes[i..].any(later => key_of(later) == key and later != change)
      if not is_overridden { _ = keys.push_unique(key) }
    }
  }

  for batch in @batches {
    for change in batch.changes { _ = keys.push_unique(key_of(change)) }
  }

  keys
}

fn key_of<K: Copy, S>(change: Change<K, S>) -> K {
  match change {
    :set(key, _) | :remove(key) => key
  }
}

pub fn Model.rows_at(self, time: Moment) -> List<Row<K, S>> {
  var rows = @keys().filter_map(key => some(Row { rank: 0, key, score: try @score_at(key, time) }))

  // The sorts are stable, so the first one settles the ties of the second.
  rows.sort_by(row => @held_since(row.key, time))
  rows.sort_with((a, b) => if @order == :highest_first {
    a.score > b.score
  } else {
    a.score < b.score
  })

  scores = rows.map(row => row.score)
  for i, score in scores {
    rows[i].rank = match @ties {
      :competition => 1 + scores[..i].count(other => other != score)
      :modified_competition => i + scores[i..].count(other => other == score)
      :dense => if i == 0 { 1 } else { rows[i - 1].rank + Int(scores[i - 1] != score) }
      :first_to_score => i + 1
    }
  }

  rows
}

fn Model.held_since(self, key: K, time: Moment) -> Moment {
  score = @score_at(key, time)
  var since = time
  for batch in reverse @batches {
    if batch.time > time { continue }
    if @score_at(key, batch.time) != score { break }
    since = batch.time
  }

  since
}

// The whole ranking in each part of a period, oldest first.
pub data Replay<K: Key + Owned + Copy, S: Owned + Copy + Ordered> {
  period: Period,
  parts: [(Period, List<Row<K, S>>)],
}

pub fn Replay.history(self, key: K) -> List<Stint<S>> {
  @runs(rows => rows.filter(row => row.key == key)).flat_map(((period, rows)) => {
    rows.map(row => Stint { period, rank: row.rank, score: row.score })
  })
}

pub fn Replay.stays(self, key: K, top: Int) -> List<Period> {
  @runs(rows => is_in_top(rows, key, top)).filter(run => run.1).map(run => run.0)
}

pub fn Replay.longest_stay(self, key: K, top: Int) -> Period? {
  @stays(key, top).sorted_by(stay => stay.from - stay.until).first()
}

// Returns the parts that are in any of the periods. No period may start or end inside a part.
pub fn Replay.parts_during(self, periods: [Period]) -> List<(Period, List<Row<K, S>>)> {
  @parts.filter(((part, _)) => periods.any(period => period.from <= part.from < period.until))
}

// Returns the keys that were ever in the top, with the most time first.
pub fn Replay.tenures(self, keys: [K], top: Int) -> List<Tenure<K>> {
  var found = List<Tenure<K>>()
  for key in keys {
    var time = 0s
    for (part, rows) in @parts {
      if is_in_top(rows, key, top) { time += part.until - part.from }
    }

    if time > 0s { found.push(Tenure { key, time }) }
  }

  found.sorted_by(tenure => -tenure.time)
}

fn is_in_top<K: Equal, S>(rows: [Row<K, S>], key: K, top: Int) -> Bool {
  rows.any(row => row.key == key and row.rank <= top)
}

// Splits the period wherever the answer to a question changes.
fn Replay.runs<K: Key + Owned + Copy, S: Owned + Copy + Ordered, A: Equal + Owned + Copy>(
  self,
  ask: fn(List<Row<K, S>>) -> A,
) -> List<(Period, A)> {
  answers = @parts.map(((part, rows)) => (part, ask(rows)))
  var runs = List<(Period, A)>()
  for run in answers.chunks_by(((_, answer)) => answer) {
    (first, answer) = run[0]
    (last, _) = run[run.size - 1]
    runs.push((Period { from: first.from, until: last.until }, answer))
  }

  runs
}
