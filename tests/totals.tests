// Examples of everyone's time in the top during one period.

import rankings { Change, Period, Ranking, Stint, Tenure }
import ./helpers { stint, tenure }
import ./times { all_time, first_moment, hour, hours, last_moment }

test "most of a period means over half of its time, however many batches that is" {
  var chart = Ranking<Text>.new(:competition)
  chart.record(hour(0), [:set("ann", 5)])
  for n in 3..8 { chart.record(hour(n), [:set("bo", 10 + n)]) }
  chart.record(hour(8), [:remove("bo")])
  expect chart.mostly_in_top(hours(0, 10), top: 1).is_empty()

  longer = Period { from: hour(0), until: hour(10) + 1us }
  expect chart.mostly_in_top(longer, top: 1) == [Tenure { key: "ann", time: 5h + 1us }]
  expect chart.always_in_top(longer, top: 1).is_empty()
  expect chart.always_in_top(longer, top: 2) == ["ann"]
}

test "a period can cover all of time" {
  var chart = Ranking<Text>.new(:first_to_score)
  chart.record(first_moment, [:set("ann", Int.min_value())])
  chart.record(last_moment, [:set("bo", Int.max_value())])

  expect chart.mostly_in_top(all_time, top: 1)
    == [Tenure { key: "ann", time: last_moment - first_moment }]
  expect chart.longest_stay("ann", all_time, top: Int.max_value()) == all_time
  expect chart.rank_at("ann", last_moment) == 2
}

test "a large tie that keeps crossing the edge of the top is credited in full" {
  var load = Ranking<Int>.new(:competition)
  load.record(hour(0), List.filled_by(3000, key => Change<Int>.set(key, 0)))
  for n in 1..3000 { load.record(hour(n), [:set(0, n % 2)]) }

  tenures = load.ever_in_top(hours(0, 3000), top: 1)
  expect tenures.size == 3000 and tenures[0] == Tenure { key: 0, time: 3000h }
  expect tenures[1..].all(tied => tied.time == 1500h)
}

// test/far_changes.sh counts the work that these questions take.
test "a long run of changes at the bottom leaves the top as it was" {
  var chart = Ranking<Int>.new(:competition)
  chart.record(hour(0), List.filled_by(1000, i => Change<Int>.set(i + 1, i + 1)))
  for n in 1..=5000 { chart.record(hour(n), [:set(1, -n)]) }

  whole = hours(0, 5001)
  expect chart.history(1000, whole) == [Stint { period: whole, rank: 1, score: 1000 }]
  expect chart.stays(1000, whole) == [whole]
  expect chart.ever_in_top(whole) == List.filled_by(10, i => Tenure { key: 991 + i, time: 5001h })
}

test "a modified competition tie that grows can leave nobody in the top" {
  var chart = Ranking<Text>.new(:modified_competition)
  chart.record(hour(0), [:set("ann", 5), :set("bo", 3), :set("cy", 1)])
  chart.record(hour(2), [:set("bo", 5)])
  chart.record(hour(4), [:set("cy", 5)])
  chart.record(hour(7), [:remove("bo")])

  period = hours(0, 10)
  expect chart.history("ann", period)
    == [stint(0, 2, 1, 5), stint(2, 4, 2, 5), stint(4, 7, 3, 5), stint(7, 10, 2, 5)]
  expect chart.top_at(hour(4), top: 2).is_empty()
  expect chart.ever_in_top(period, top: 2)
    == [tenure("ann", 7h), tenure("bo", 4h), tenure("cy", 3h)]
  expect chart.mostly_in_top(period, top: 2) == [tenure("ann", 7h)]
  expect chart.always_in_top(period, top: 2).is_empty()
  expect chart.longest_stay("ann", period, top: 2) == hours(0, 4)
}
