// Short ways to write what the examples record and expect.

import rankings { Change, Correction, Ranking, Stint, Tenure, Ties }
import ./times { hour, hours }

pub fn during<K: Owned, S: Owned>(
  from: Int,
  until: Int,
  take change: Change<K, S>,
) -> Correction<K, S> {
  Correction { period: hours(from, until), change }
}

pub fn stint<S: Owned>(from: Int, until: Int, rank: Int, take score: S) -> Stint<S> {
  Stint { period: hours(from, until), rank, score }
}

pub fn tenure(key: Str, time: Duration) -> Tenure<Text> { Tenure { key, time } }

// Writes the first ten rows, as in "1 ann 5, 2 bo 3".
pub fn page(chart: Ranking<Text>, time: Moment) -> Text {
  chart.page_at(time, 0, 10).map(row => "{row.rank} {row.key} {row.score}").join(", ")
}

pub fn tied_chart(ties: Ties) -> Ranking<Text> {
  var chart = Ranking<Text>.new(ties)
  chart.record(hour(0), [:set("ann", 9), :set("bo", 7), :set("cy", 7), :set("di", 5)])
  chart
}
