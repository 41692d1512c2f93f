// Examples of who goes first among equal scores.

import rankings { Change, Ranking, Stint }
import ./helpers { during, page, stint }
import ./times { hour, hours }

test "a tie isn't lost by repeating a score, or by leaving it only partway through a batch" {
  var chart = Ranking<Text>.new(:first_to_score)
  chart.record(hour(1), [:set("bo", 1), :set("ann", 5)])
  chart.record(hour(2), [:set("bo", 5)])
  chart.record(hour(3), [:set("ann", 5)])
  chart.record(hour(4), [:remove("ann"), :set("ann", 9), :set("ann", 5)])
  expect chart.rank_at("ann", hour(each(1..=4))) == 1

  chart.record(hour(5), [:set("ann", 9)])
  chart.record(hour(6), [:set("ann", 5)])
  expect chart.rank_at("ann", hour(6)) == 2
}

test "a key that came and went within a batch doesn't win a later tie by it" {
  var chart = Ranking<Text>.new(:first_to_score)
  chart.record(hour(0), [:set("bo", 1), :remove("bo")])
  chart.record(hour(1), [:set("ann", 2)])
  chart.record(hour(2), [:set("ann", 5), :set("bo", 5)])
  expect chart.stays("ann", hours(1, 9), top: 1) == [hours(1, 9)]
  expect chart.rank_at("bo", hour(2)) == 2
}

test "newcomers who tie are listed by the changes that gave them the scores that they kept" {
  var chart = Ranking<Text>.new(:first_to_score)
  chart.record(hour(0), [:set("bo", 1), :set("ann", 5), :set("bo", 5)])
  expect chart.rank_at("ann", hour(0)) == 1

  chart.record(hour(0), [:set("ann", 5)])
  expect chart.rank_at("ann", hour(0)) == 1
}

test "overridden changes order the newcomers, but not the keys that had already appeared" {
  var chart = Ranking<Text>.new(:first_to_score)
  chart.record(hour(0), [
    :set("ann", 5),
    :set("bo", 5),
    :remove("ann"),
    :set("ann", 5),
    :set("cy", 5),
    :set("bo", 5),
  ])

  removals: List<Change<Text>> = [:remove("ann"), :remove("bo"), :remove("cy")]
  chart.record(hour(1), removals + [:set("cy", 5), :set("ann", 5), :set("bo", 5)])
  chart.record(hour(2), removals)
  chart.record(hour(2), [:set("cy", 5), :set("ann", 5), :set("bo", 6)])
  chart.record(hour(2), [:set("bo", 5)])
  chart.record(hour(3), [])
  expect chart.page_at(hour(each(0, 1, 3)), 0, 10).map(row => row.key) == ["bo", "ann", "cy"]
  expect chart.history("bo", hours(0, 10)) == [Stint { period: hours(0, 10), rank: 1, score: 5 }]
}

test "a dead heat goes to the key that first appeared, even if it has been away" {
  var chart = Ranking<Text>.new(:first_to_score)
  chart.record(hour(0), [:set("ann", 1)])
  chart.record(hour(1), [:set("bo", 2), :remove("ann")])
  chart.record(hour(5), [:set("cy", 7), :set("bo", 7), :set("ann", 7)])
  expect page(chart, hour(5)) == "1 ann 7, 2 bo 7, 3 cy 7"
  expect chart.page_at(hour(5), offset: 1, limit: 0).is_empty()
}

test "a tie isn't lost by the other zero, an overridden score or a refused batch" {
  var load = Ranking<Text, F64>.new(:first_to_score)
  load.record(hour(0), [:set("ann", 0.0)])
  load.record(hour(1), [:set("bo", 0.0)])
  load.record(hour(2), [:set("ann", -0.0)])
  load.record(hour(2), [:set("bo", 4.0)])
  expect load.record(hour(3), [:set("bo", 0.0 / 0.0)]) fails :not_a_number(0)

  load.record(hour(2), [:set("bo", -0.0)])
  load.record(hour(4), [])
  expect load.history("ann", hours(0, 10)) == [stint(0, 10, 1, 0.0)]
  expect load.history("bo", hours(0, 10)) == [stint(1, 10, 2, 0.0)]
}

test "newcomers keep their order when their moment is corrected and then gets another batch" {
  var chart = Ranking<Text>.new(:first_to_score)
  chart.record(hour(0), [:set("ann", 1)])
  chart.record(hour(3), [:set("bo", 4), :set("cy", 5)])
  chart.record(hour(3), [:set("bo", 5)])
  expect page(chart, hour(3)) == "1 cy 5, 2 bo 5, 3 ann 1"

  chart.correct([during(1, 9, :set("dee", 5))])
  chart.record(hour(3), [:set("ann", 5)])
  chart.record(hour(4), [])
  expect page(chart, hour(4)) == "1 dee 5, 2 ann 5, 3 cy 5, 4 bo 5"
}
