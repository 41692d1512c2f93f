// A slow, plain ranking. It keeps only the batches, and replays and sorts them for every question.
// Its times are whole hours. It shares only types with the package.

import rankings { Change, Order, Period, Row, Stint, Tenure, Ties }

pub data Batch { hour: Int, changes: List<Change<Int>> }
pub data Model { ties: Ties, order: Order, batches: List<Batch> = [] }

pub fn Model.score_at(self, key: Int, hour: Int) -> Int? {
  var found: Int? = none
  for batch in @batches {
    if batch.hour > hour { break }
    for change in batch.changes {
      match change {
        :set(named, score) => if named == key { found = score }
        :remove(named) => if named == key { found = none }
      }
    }
  }

  found
}

// Every key, in the order that they first got a score.
pub fn Model.keys(self) -> List<Int> {
  var keys = List<Int>()
  for batch in @batches {
    for change in batch.changes {
      if change is :set(key, _) { _ = keys.push_unique(key) }
    }
  }

  keys
}

pub fn Model.rows_at(self, hour: Int) -> List<Row<Int>> {
  var rows = @keys().filter_map(key => some(Row { rank: 0, key, score: try @score_at(key, hour) }))
  sign = if @order == :highest_first { -1 } else { 1 }
  rows.sort_by(row => (sign * row.score, @first_hour_with_score(row.key, hour)))

  scores = rows.map(row => row.score)
  for i, score in scores {
    rows[i].rank = match @ties {
      :competition => 1 + scores[..i].count(other => other != score)
      :modified_competition => i + scores[i..].count(other => other == score)
      :dense => Set.of(scores[..i + 1]).size
      :first_to_score => i + 1
    }
  }

  rows
}

fn Model.first_hour_with_score(self, key: Int, hour: Int) -> Int {
  score = @score_at(key, hour)
  var first = hour
  while @score_at(key, first - 1) == score { first -= 1 }
  first
}

pub fn moment(hour: Int) -> Moment { Moment.epoch() + hour * 1h }

// The whole ranking in each hour of a period.
pub data Hourly { first_hour: Int, tables: List<List<Row<Int>>> }

pub fn Hourly.period(self) -> Period {
  Period { from: moment(@first_hour), until: moment(@first_hour + @tables.size) }
}

pub fn Hourly.history(self, key: Int) -> List<Stint> {
  @runs(rows => rows.filter(row => row.key == key)).flat_map(((period, rows)) => {
    rows.map(row => Stint { period, rank: row.rank, score: row.score })
  })
}

pub fn Hourly.stays(self, key: Int, top: Int) -> List<Period> {
  @runs(rows => is_in_top(rows, key, top)).filter(run => run.1).map(run => run.0)
}

pub fn Hourly.longest_stay(self, key: Int, top: Int) -> Period? {
  @stays(key, top).sorted_by(stay => stay.from - stay.until).first()
}

// Returns the keys whose hours in the top pass a test, with the most hours first.
pub fn Hourly.tenures(
  self,
  keys: [Int],
  top: Int,
  is_enough: fn(Int) -> Bool,
) -> List<Tenure<Int>> {
  var found = List<Tenure<Int>>()
  for key in keys {
    hours = @tables.count(rows => is_in_top(rows, key, top))
    if hours > 0 and is_enough(hours) { found.push(Tenure { key, time: hours * 1h }) }
  }

  found.sorted_by(held => -held.time)
}

fn is_in_top(rows: [Row<Int>], key: Int, top: Int) -> Bool {
  rows.any(row => row.key == key and row.rank <= top)
}

// Splits the period wherever the answer to a question changes.
fn Hourly.runs<A: Equal + Owned + Copy>(self, ask: fn(List<Row<Int>>) -> A) -> List<(Period, A)> {
  answers = @tables.map(rows => ask(rows))
  var runs = List<(Period, A)>(), hour = @first_hour
  for run in answers.chunks_by(answer => answer) {
    runs.push((Period { from: moment(hour), until: moment(hour + run.size) }, run[0]))
    hour += run.size
  }

  runs
}
