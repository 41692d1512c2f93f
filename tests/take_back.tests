// Examples of taking batches back.

import rankings { Ranking, Stint, Tenure }
import ./helpers { page }
import ./times { first_moment, hour, hours, last_moment }

test "taking back a misdated batch lets the real ones in" {
  var chart = Ranking<Text>.new(:competition)
  chart.record(hour(0), [:set("ann", 5), :set("bo", 3)])
  chart.record(hour(9000), [:set("bo", 9)])
  expect chart.record(hour(2), [:set("cy", 4)]) fails :earlier_than(hour(9000))

  chart.take_back(hour(9000))
  expect chart.latest() == hour(0)

  chart.record(hour(2), [:set("cy", 4)])
  expect page(chart, hour(9000)) == "1 ann 5, 2 cy 4, 3 bo 3"
}

test "a remaining batch is the latest, even if it changed nothing" {
  var chart = Ranking<Text>.new(:competition)
  chart.record(hour(0), [:set("ann", 5)])
  chart.record(hour(1), [])
  chart.record(hour(3), [:set("bo", 7)])
  chart.record(hour(3), [:remove("ann")])
  chart.take_back(hour(2))
  expect chart.latest() == hour(1)
  expect page(chart, hour(3)) == "1 ann 5"
  expect chart.history("bo", hours(0, 10)).is_empty()
  expect chart.record(hour(0), []) fails :earlier_than(hour(1))
}

test "taking back nothing changes nothing, and taking back everything keeps the rules" {
  var chart = Ranking<Text>.new(:dense, :lowest_first)
  chart.record(hour(4), [:set("ann", 5)])
  chart.take_back(hour(4) + 1us)
  expect chart.latest() == hour(4) and page(chart, hour(4)) == "1 ann 5"

  for _ in 0..2 {
    chart.take_back(hour(4))
    expect chart.latest() is none and chart.size_at(hour(4)) == 0
  }

  chart.record(hour(1), [:set("bo", 2), :set("cy", 2), :set("ann", 3)])
  expect page(chart, hour(4)) == "1 bo 2, 1 cy 2, 2 ann 3"
}

test "an arrival that was taken back doesn't win a later dead heat" {
  var chart = Ranking<Text>.new(:first_to_score)
  chart.record(hour(0), [:set("ann", 1)])
  chart.record(hour(1), [:set("bo", 2)])
  chart.take_back(hour(1))
  chart.record(hour(2), [:set("cy", 3)])
  chart.record(hour(3), [:set("bo", 7), :set("cy", 7)])
  expect page(chart, hour(3)) == "1 cy 7, 2 bo 7, 3 ann 1"
}

test "a key that came and went within a remaining batch is a newcomer again" {
  var chart = Ranking<Text>.new(:first_to_score)
  chart.record(hour(0), [:set("bo", 1), :remove("bo"), :set("ann", 1)])
  chart.record(hour(1), [:set("bo", 2)])
  chart.take_back(hour(1))
  chart.record(hour(0), [:set("bo", 1)])
  expect page(chart, hour(1)) == "1 ann 1, 2 bo 1"
}

test "a departure that was taken back neither loses a tie nor breaks a stay" {
  var chart = Ranking<Text>.new(:first_to_score)
  chart.record(hour(0), [:set("ann", 5)])
  chart.record(hour(1), [:set("bo", 5)])
  chart.record(hour(2), [:remove("ann")])
  chart.record(hour(3), [:set("ann", 5)])
  expect page(chart, hour(3)) == "1 bo 5, 2 ann 5"

  chart.take_back(hour(2))
  expect page(chart, hour(3)) == "1 ann 5, 2 bo 5"
  expect chart.longest_stay("ann", hours(0, 10), top: 1) == hours(0, 10)
  expect chart.ever_in_top(hours(0, 10), top: 1) == [Tenure { key: "ann", time: 10h }]
}

test "a new batch at the latest remaining moment becomes part of that batch" {
  var chart = Ranking<Text>.new(:first_to_score)
  chart.record(hour(0), [:set("ann", 5)])
  chart.record(hour(1), [:set("bo", 5)])
  chart.record(hour(2), [:set("ann", 6)])
  chart.record(hour(3), [:set("cy", 1)])
  chart.take_back(hour(3))
  chart.record(hour(2), [:set("ann", 5)])
  expect chart.history("ann", hours(0, 10)) == [Stint { period: hours(0, 10), rank: 1, score: 5 }]
}

test "batches at either end of time can be taken back" {
  var chart = Ranking<Text>.new(:competition)
  chart.record(first_moment, [:set("ann", 1)])
  chart.record(last_moment, [:set("ann", 2)])
  chart.take_back(last_moment)
  expect chart.latest() == first_moment and page(chart, last_moment) == "1 ann 1"

  chart.take_back(first_moment)
  expect chart.latest() is none and chart.size_at(first_moment) == 0
  expect chart.score_at("ann", first_moment) is none
}
