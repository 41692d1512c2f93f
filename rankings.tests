fn hour(n: Int) -> Moment { Moment.epoch() + n * 1h }

test "a rank holds from its batch until the next one" {
  var chart = Ranking<Text>.new(:competition)
  chart.record(hour(1), [:set("ann", 5), :set("bo", 3)])
  chart.record(hour(3), [:set("bo", 8)])
  chart.record(hour(5), [:remove("bo")])
  expect chart.rank_at("ann", hour(1) - 1us) is none
  expect chart.rank_at("ann", hour(1)) == 1
  expect chart.rank_at("ann", hour(3) - 1us) == 1
  expect chart.rank_at("ann", hour(3)) == 2
  expect chart.rank_at("ann", hour(1_000_000)) == 1
  expect chart.score_at("bo", hour(4)) == 8 and chart.score_at("bo", hour(5)) is none
  expect chart.rank_at("nobody", hour(3)) is none
}

test "a late batch is refused, even after one that changed nothing" {
  var chart = Ranking<Text>.new(:competition)
  chart.record(hour(2), [:remove("nobody")])
  expect chart.record(hour(1), [:set("ann", 5)]) fails :earlier_than(_)
  expect chart.latest() == hour(2) and chart.score_at("ann", hour(2)) is none
}

test "a batch with a NaN is refused whole, and infinities and zeros are ranked" {
  var load = Ranking<Text, F64>.new(:dense)
  expect load.record(hour(1), [:set("a", 0.5), :set("b", 0.0 / 0.0)]) fails :not_a_number(1)
  expect load.latest() is none and load.score_at("a", hour(1)) is none

  load.record(hour(1), [:set("a", 0.0), :set("b", -0.0), :set("c", F64.infinity())])
  expect load.rank_at("a", hour(1)) == 2 and load.rank_at("b", hour(1)) == 2
}

test "a NaN inside a score is refused too" {
  var table = Ranking<Text, (Int, F64)>.new(:competition)
  expect table.record(hour(1), [:set("a", (3, 0.0 / 0.0))]) fails :not_a_number(0)
}

type Team = rovers | united | city

test "keys needn't have an order, and scores needn't be numbers" {
  var league = Ranking<Team, (Int, Int)>.new(:competition)
  league.record(hour(1), [:set(:rovers, (3, 1)), :set(:united, (3, 4)), :set(:city, (1, 9))])
  expect Team.all.filter_map(team => league.rank_at(team, hour(1))) == [2, 1, 3]

  var laps = Ranking<Int, Duration>.new(:competition, :lowest_first)
  laps.record(hour(1), [:set(44, 81s), :set(16, 80.5s)])
  expect laps.rank_at(16, hour(1)) == 1
}

test "a tie isn't lost by repeating a score, or by leaving it only partway through a batch" {
  var chart = Ranking<Text>.new(:first_to_score)
  chart.record(hour(1), [:set("bo", 1), :set("ann", 5)])
  chart.record(hour(2), [:set("bo", 5)])
  chart.record(hour(3), [:set("ann", 5)])
  chart.record(hour(4), [:remove("ann"), :set("ann", 9), :set("ann", 5)])
  expect chart.rank_at("ann", hour(each(1..=4))) == 1

  chart.record(hour(5), [:set("ann", 9)])
  chart.record(hour(6), [:set("ann", 5)])
  expect chart.rank_at("ann", hour(6)) == 2
}
