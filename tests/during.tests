// Examples of asking about a list of periods.

import rankings { Change, Correction, Period, Ranking, Tenure, Ties }
import ./helpers { tenure }
import ./times { all_time, first_moment, hour, hours, last_moment }

fn shop() -> Ranking<Text> {
  var load = Ranking<Text>.new(:competition)
  load.record(hour(0), [:set("backup", 90), :set("web", 10)])
  load.record(hour(9), [:set("backup", 5), :set("web", 80)])
  load.record(hour(17), [:set("backup", 90), :set("web", 10)])
  load.record(hour(33), [:set("backup", 5), :set("web", 80)])
  load.record(hour(39), [:set("db", 85)])
  load.record(hour(41), [:set("backup", 90), :set("web", 10), :set("db", 1)])
  load
}

test "only the opening hours count" {
  load = shop()
  expect load.mostly_in_top(hours(0, 48), top: 1) == [tenure("backup", 32h)]

  open = [hours(9, 17), hours(33, 41)]
  expect load.ever_in_top_during(periods: open, top: 1) == [tenure("web", 14h), tenure("db", 2h)]
  expect load.mostly_in_top_during(periods: open, top: 1) == [tenure("web", 14h)]
  expect load.always_in_top_during(periods: open, top: 1).is_empty()

  expect load.ever_in_top_during(open, top: 2)
    == [tenure("web", 16h), tenure("backup", 14h), tenure("db", 2h)]
  expect load.mostly_in_top_during(open, top: 2) == [tenure("web", 16h), tenure("backup", 14h)]
  expect load.always_in_top_during(open, top: 2) == ["web"]
}

test "the answers follow a correction, and batches that are taken back" {
  var load = shop()
  open = [hours(9, 17), hours(33, 41)]
  load.correct([Correction { period: hours(10, 17), change: Change<Text>.set("db", 99) }])
  expect load.ever_in_top_during(open, top: 1) == [tenure("db", 9h), tenure("web", 7h)]
  expect load.mostly_in_top_during(open, top: 1) == [tenure("db", 9h)]

  load.take_back(hour(33))
  expect load.ever_in_top_during(open, top: 1)
    == [tenure("backup", 8h), tenure("db", 7h), tenure("web", 1h)]
  expect load.mostly_in_top_during(open, top: 1).is_empty()
}

fn overtaken_at_two() -> Ranking<Text> {
  var chart = Ranking<Text>.new(:competition)
  chart.record(hour(0), [:set("ann", 1), :set("bo", 2)])
  chart.record(hour(2), [:set("ann", 3)])
  chart
}

test "the periods may be in any order, and just half of their time isn't most of it" {
  chart = overtaken_at_two()
  even = each([hours(0, 2), hours(4, 6)], [hours(4, 6), hours(0, 2)])
  expect chart.ever_in_top_during(even, top: 1) == [tenure("ann", 2h), tenure("bo", 2h)]
  expect chart.mostly_in_top_during(even, top: 1).is_empty()

  uneven = [hours(4, 7), hours(0, 2)]
  expect chart.ever_in_top_during(uneven, top: 1) == [tenure("ann", 3h), tenure("bo", 2h)]
  expect chart.mostly_in_top_during(uneven, top: 1) == [tenure("ann", 3h)]
}

test "time that's listed more than once counts once" {
  chart = overtaken_at_two()
  listed = [hours(0, 2), hours(1, 5), hours(0, 2), hours(0, 1), hours(3, 4)]
  expect chart.ever_in_top_during(listed, top: 1) == [tenure("ann", 3h), tenure("bo", 2h)]
  expect chart.mostly_in_top_during(listed, top: 1) == [tenure("ann", 3h)]
  expect chart.always_in_top_during(listed, top: 2) == ["ann", "bo"]
}

test "an absence between the periods costs nothing" {
  var chart = Ranking<Text>.new(:competition)
  chart.record(hour(0), [:set("ann", 5), :set("bo", 3)])
  chart.record(hour(2), [:remove("ann")])
  chart.record(hour(4), [:set("ann", 5)])

  around = [hours(0, 2), hours(4, 6)]
  expect chart.ever_in_top_during(around, top: 1) == [tenure("ann", 4h)]
  expect chart.always_in_top_during(around, top: 1) == ["ann"]

  into = [hours(0, 2), hours(2, 3), hours(4, 6)]
  expect chart.ever_in_top_during(into, top: 1) == [tenure("ann", 4h), tenure("bo", 1h)]
  expect chart.always_in_top_during(into, top: 1).is_empty()
}

test "an empty period adds nothing, but time before the first batch counts toward the whole" {
  var chart = Ranking<Text>.new(:competition)
  chart.record(hour(2), [:set("ann", 5)])

  no_time = List.filled(each(0, 1), hours(3, 3))
  expect chart.ever_in_top_during(no_time, top: 1).is_empty()
  expect chart.mostly_in_top_during(no_time, top: 1).is_empty()
  expect chart.always_in_top_during(no_time, top: 1).is_empty()
  expect chart.always_in_top_during([hours(3, 3), hours(5, 6)], top: 1) == ["ann"]

  early = [hours(0, 2), hours(5, 7)]
  expect chart.ever_in_top_during(early, top: 1) == [tenure("ann", 2h)]
  expect chart.mostly_in_top_during(early, top: 1).is_empty()
  expect chart.always_in_top_during(early, top: 1).is_empty()
}

test "the tie rule decides who is in the top during each period" {
  ties = each(Ties.all)
  var chart = Ranking<Text>.new(ties)
  chart.record(hour(0), [:set("ann", 9), :set("bo", 7), :set("cy", 7), :set("dee", 5)])
  chart.record(hour(3), [:set("cy", 8)])

  expected: List<Tenure<Text>> = match ties {
    :competition | :dense => [tenure("ann", 3h), tenure("cy", 3h), tenure("bo", 1h)]
    :modified_competition => [tenure("ann", 3h), tenure("cy", 2h)]
    :first_to_score => [tenure("ann", 3h), tenure("cy", 2h), tenure("bo", 1h)]
  }

  listed = [hours(1, 2), hours(4, 6)]
  expect chart.ever_in_top_during(listed, top: 2) == expected
  expect chart.always_in_top_during(listed) == ["ann", "bo", "cy", "dee"]
}

test "the periods can cover all of time, more than once" {
  var chart = Ranking<Text>.new(:competition)
  chart.record(first_moment, [:set("ann", 2), :set("bo", 1)])
  chart.record(hour(0) - 1us, [:set("bo", 3)])

  listed = [all_time, Period { from: first_moment, until: hour(1) }, all_time]
  expect chart.mostly_in_top_during(listed, top: 1) == [tenure("bo", last_moment - hour(0) + 1us)]
  expect chart.always_in_top_during(listed, top: 1).is_empty()
  expect chart.always_in_top_during(listed, top: 2) == ["ann", "bo"]
}

// test/ties.sh counts the work that these questions take.
test "a huge tie is credited for each listed period in which it was in the top" {
  var load = Ranking<Int>.new(:competition)
  load.record(hour(0), List.filled_by(10_000, i => Change<Int>.set(i + 1, (i + 1) * Int(i < 9))))
  for n in 1..1000 {
    load.record(hour(n), [:set(1, 10 + n), :set(10, Int(n == 100)), :set(11, 0)])
    if n == 200 { load.record(hour(n) + 30m, [:set(11, 1)]) }
  }

  listed = List.filled_by(1000, n => Period { from: hour(n), until: hour(n) + 20m })
  tenures =
    List.filled_by(10_000, i => Tenure { key: i + 1, time: if i < 10 { 20_000m } else { 19_980m } })
  expect load.always_in_top_during(listed) == List.filled_by(10, i => i + 1)
  expect load.mostly_in_top_during(listed) == tenures
  expect load.ever_in_top_during(listed) == tenures
}
