// Examples of recording batches, and of those that are refused.

import rankings { Change, Ranking, Refusal }
import ./helpers { during, page }
import ./times { hour }

test "a late batch is refused, even after one that changed nothing" {
  var chart = Ranking<Text>.new(:competition)
  chart.record(hour(2), [:remove("nobody")])
  expect chart.record(hour(1), [:set("ann", 5)]) fails :earlier_than(hour(2))
  expect chart.record(hour(2) - 1us, []) fails :earlier_than(hour(2))
  expect chart.latest() == hour(2) and chart.score_at("ann", hour(2)) is none
}

test "a refusal names the first NaN, unless the batch is late as well" {
  var load = Ranking<Text, F64>.new(:dense)
  load.record(hour(2), [:set("a", 1.0)])

  changes: List<Change<Text, F64>> = [:remove("a"), :set("b", 0.0 / 0.0), :set("c", 0.0 / 0.0)]
  expect load.record(hour(3), changes) fails :not_a_number(1)
  expect load.record(hour(1), changes) fails :earlier_than(hour(2))
  expect load.latest() == hour(2) and load.rank_at("a", hour(3)) == 1
}

test "a refusal's message says what was wrong" {
  expect "{Refusal.earlier_than(hour(2))}"
    == "a batch can't be earlier than the latest one, at 1970-01-01T02:00:00.000Z"
  expect "{Refusal.not_a_number(3)}" == "the score at index 3 of the batch is not a number"
}

test "a batch with a NaN is refused whole, and infinities and zeros are ranked" {
  var load = Ranking<Text, F64>.new(:dense)
  expect load.record(hour(1), [:set("a", 0.5), :set("b", 0.0 / 0.0)]) fails :not_a_number(1)
  expect load.latest() is none and load.score_at("a", hour(1)) is none

  load.record(hour(1), [:set("a", 0.0), :set("b", -0.0), :set("c", F64.infinity())])
  expect load.rank_at("a", hour(1)) == 2 and load.rank_at("b", hour(1)) == 2
}

test "a NaN inside a score is refused too" {
  var table = Ranking<Text, (Int, F64)>.new(:competition)
  expect table.record(hour(1), [:set("a", (3, 0.0 / 0.0))]) fails :not_a_number(0)
}

type Team = rovers | united | city

test "keys needn't have an order, and scores needn't be numbers" {
  var league = Ranking<Team, (Int, Int)>.new(:competition)
  league.record(hour(1), [:set(:rovers, (3, 1)), :set(:united, (3, 4)), :set(:city, (1, 9))])
  expect Team.all.filter_map(team => league.rank_at(team, hour(1))) == [2, 1, 3]

  var laps = Ranking<Int, Duration>.new(:competition, :lowest_first)
  laps.record(hour(1), [:set(44, 81s), :set(16, 80.5s)])
  expect laps.rank_at(16, hour(1)) == 1
}

test "copies of a ranking are recorded, corrected and taken back apart" {
  var chart = Ranking<Text>.new(:competition)
  chart.record(hour(0), [:set("ann", 5), :set("bo", 3)])
  chart.record(hour(2), [:set("bo", 9)])
  chart.record(hour(2), [:set("bo", 7)])

  var corrected = copy chart, taken_back = copy chart
  chart.record(hour(3), [:set("cy", 8)])
  corrected.correct([during(1, 9, :remove("ann"))])
  taken_back.take_back(hour(2))

  expect page(chart, hour(3)) == "1 cy 8, 2 bo 7, 3 ann 5"
  expect page(corrected, hour(3)) == "1 bo 7"
  expect page(taken_back, hour(3)) == "1 ann 5, 2 bo 3"

  expect page(chart, hour(1)) == "1 ann 5, 2 bo 3"
  expect page(corrected, hour(1)) == "1 bo 3"
  expect page(taken_back, hour(1)) == "1 ann 5, 2 bo 3"
}
