// Examples of correcting the past.

import rankings { Change, Correction, CorrectionRefusal, Period, Ranking, Stint, Tenure }
import ./helpers { during, page, stint, tenure }
import ./times { all_time, first_moment, hour, hours, last_moment }

test "a correction holds throughout its period, and changes the others' ranks" {
  var chart = Ranking<Text>.new(:competition)
  chart.record(hour(0), [:set("ann", 5), :set("bo", 3)])
  chart.record(hour(2), [:set("bo", 4)])
  chart.record(hour(4), [:set("cy", 1)])
  chart.correct([during(1, 3, :set("bo", 9))])
  expect chart.history("bo", hours(0, 6))
    == [stint(0, 1, 2, 3), stint(1, 3, 1, 9), stint(3, 6, 2, 4)]
  expect chart.history("ann", hours(0, 6))
    == [stint(0, 1, 1, 5), stint(1, 3, 2, 5), stint(3, 6, 1, 5)]
  expect chart.latest() == hour(4)
  expect chart.record(hour(3), []) fails :earlier_than(hour(4))
}

fn adding(
  points: Int,
  league: Ranking<Text>,
  team: Text,
  period: Period,
) -> List<Correction<Text>> {
  league.history(team, period).map(earned => {
    Correction { period: earned.period, change: Change<Text>.set(team, earned.score + points) }
  })
}

test "an overturned result holds until each team's next change" {
  var league = Ranking<Text>.new(:competition)
  league.record(hour(1), [:set("ann", 3), :set("bo", 0), :set("cy", 1)])
  league.record(hour(2), [:set("ann", 4), :set("bo", 3)])
  league.record(hour(3), [:set("ann", 7), :set("cy", 5)])
  season = hours(1, 10)
  league.correct(adding(-3, league, "ann", season) + adding(3, league, "bo", season))
  expect page(league, hour(1)) == "1 bo 3, 2 cy 1, 3 ann 0"
  expect page(league, hour(2)) == "1 bo 6, 2 cy 1, 2 ann 1"
  expect page(league, hour(each(3, 20))) == "1 bo 6, 2 cy 5, 3 ann 4"
  expect league.ever_in_top(season, top: 1) == [Tenure { key: "bo", time: 9h }]

  league.record(hour(4), [:set("ann", 7)])
  expect league.rank_at("ann", hour(4)) == 1 and league.rank_at("ann", hour(20)) == 1
}

test "a key that's removed for a period gives up its dense rank, and its time in the top" {
  var chart = Ranking<Text>.new(:dense, :lowest_first)
  chart.record(hour(0), [:set("ann", 1), :set("bo", 2), :set("cy", 2), :set("dee", 3)])
  chart.record(hour(2), [:set("ann", 0)])
  chart.record(hour(6), [])
  chart.correct([during(0, 4, :remove("ann"))])
  expect page(chart, hour(3)) == "1 bo 2, 1 cy 2, 2 dee 3"
  expect page(chart, hour(4)) == "1 ann 0, 2 bo 2, 2 cy 2, 3 dee 3"
  expect chart.ever_in_top(hours(0, 6), top: 1) == [
    Tenure { key: "bo", time: 4h },
    Tenure { key: "cy", time: 4h },
    Tenure { key: "ann", time: 2h },
  ]
}

test "filling a gap joins two spells, and making one splits them" {
  var chart = Ranking<Text>.new(:first_to_score)
  chart.record(hour(0), [:set("ann", 5)])
  chart.record(hour(1), [:set("bo", 5)])
  chart.record(hour(2), [:set("ann", 6)])
  chart.record(hour(3), [:set("ann", 5)])
  expect chart.rank_at("bo", hour(3)) == 1

  chart.correct([during(2, 3, :set("ann", 5))])
  expect chart.history("ann", hours(0, 10)) == [stint(0, 10, 1, 5)]

  chart.correct([during(2, 3, :remove("ann")), during(2, 3, :set("ann", 5))])
  expect chart.history("ann", hours(0, 10)) == [stint(0, 10, 1, 5)]

  chart.correct([during(2, 3, :remove("ann"))])
  expect chart.stays("bo", hours(0, 10), top: 1) == [hours(2, 10)]
}

test "a correction changes which key first appeared" {
  var chart = Ranking<Text>.new(:first_to_score)
  chart.record(hour(0), [:set("ann", 1)])
  chart.record(hour(1), [:set("bo", 2)])
  chart.record(hour(2), [:set("cy", 3)])
  chart.correct([
    during(1, 2, :set("dee", 0)),
    during(1, 2, :set("cy", 2)),
    during(0, 1, :remove("ann")),
  ])
  expect chart.size_at(hour(0)) == 0
  expect page(chart, hour(1)) == "1 bo 2, 2 cy 2, 3 ann 1, 4 dee 0"

  chart.record(hour(5), [:set("cy", 9), :set("dee", 9), :set("bo", 9), :set("ann", 9)])
  expect page(chart, hour(5)) == "1 ann 9, 2 bo 9, 3 dee 9, 4 cy 9"
}

test "taking back cuts the corrected past, where each start and end is a batch" {
  var chart = Ranking<Text>.new(:competition)
  chart.record(hour(0), [:set("ann", 5)])
  chart.record(hour(8), [:set("bo", 1)])
  chart.correct([during(1, 6, :set("ann", 7)), during(2, 4, :remove("ann"))])
  expect chart.history("ann", hours(0, 10))
    == [stint(0, 1, 1, 5), stint(1, 2, 1, 7), stint(4, 6, 1, 7), stint(6, 10, 1, 5)]

  chart.take_back(hour(5))
  expect chart.latest() == hour(4)
  expect chart.history("ann", hours(0, 10)).last() == stint(4, 10, 1, 7)
  expect chart.record(hour(3), []) fails :earlier_than(hour(4))
}

fn sample(key: Text, load: F64, period: Period) -> Correction<Text, F64> {
  Correction { period, change: :set(key, load) }
}

test "a list with a late correction or a NaN is refused whole" {
  var load = Ranking<Text, F64>.new(:competition)
  first = sample("bo", 1.0, hours(0, 1))
  load.correct([])
  expect load.correct([first]) fails :too_late(0)

  load.record(hour(2), [:set("ann", 5.0)])
  expect load.correct([first, sample("ann", 6.0, hours(3, 4))]) fails :too_late(1)
  expect load.correct([first, sample("ann", 0.0 / 0.0, hours(1, 1))]) fails :not_a_number(1)
  expect load.history("bo", hours(0, 10)).is_empty()

  load.correct([first])
  expect load.history("bo", hours(0, 10)) == [Stint { period: hours(0, 1), rank: 1, score: 1.0 }]
}

test "a refusal names the first correction at fault, even if it's empty or overridden" {
  var load = Ranking<Text, F64>.new(:competition)
  load.record(hour(2), [:set("ann", 5.0)])

  (nan, late) = (sample("ann", 0.0 / 0.0, hours(0, 1)), sample("ann", 1.0, hours(3, 3)))
  expect load.correct([nan, sample("ann", 1.0, hours(0, 1)), late]) fails :not_a_number(0)
  expect load.correct([late, nan]) fails :too_late(0)
  expect load.correct([sample("ann", 0.0 / 0.0, hours(3, 4))]) fails :too_late(0)

  expect "{CorrectionRefusal.too_late(1)}"
    == "the correction at index 1 starts later than any batch"
  expect "{CorrectionRefusal.not_a_number(2)}"
    == "the score of the correction at index 2 is not a number"
}

test "newcomers who tie go by the corrections that cover their first moment, as in one batch" {
  var chart = Ranking<Text>.new(:first_to_score)
  chart.record(hour(9), [])
  chart.correct([
    during(1, 2, :set("dee", 5)),  // This is overridden.
    during(0, 2, :set("cy", 5)),   // So is this, but only until hour 1.
    during(0, 1, :remove("cy")),
    during(1, 3, :set("bo", 5)),
    during(1, 2, :set("ann", 5)),
    during(1, 2, :set("dee", 1)),
    during(1, 2, :set("dee", 5)),
    during(1, 2, :set("bo", 5)),  // This only repeats a score.
  ])
  expect page(chart, hour(1)) == "1 cy 5, 2 bo 5, 3 ann 5, 4 dee 5"
}

test "a key that's left with no score has never appeared" {
  var chart = Ranking<Text>.new(:first_to_score)
  chart.record(hour(0), [:set("ann", 1), :set("bo", 1)])
  chart.correct([during(0, 1, :remove("ann"))])
  chart.record(hour(2), [:set("ann", 5), :set("bo", 5)])
  expect page(chart, hour(2)) == "1 bo 5, 2 ann 5"
}

test "a period that ends at the latest batch has an end, and one that ends just after has none" {
  var chart = Ranking<Text>.new(:competition)
  chart.record(hour(2), [:set("ann", 5), :set("bo", 3)])
  chart.correct([
    during(1, 2, :set("ann", 6)),
    Correction { period: Period { from: hour(1), until: hour(2) + 1us }, change: :set("bo", 4) },
  ])
  expect page(chart, hour(each(2, 20))) == "1 ann 5, 2 bo 4"
  expect chart.latest() == hour(2)
}

test "a correction can cover all of time" {
  var chart = Ranking<Text>.new(:competition)
  chart.record(first_moment, [:set("ann", 1)])
  chart.record(last_moment, [:set("ann", 2)])
  chart.correct([Correction { period: all_time, change: :set("ann", 3) }])
  expect page(chart, first_moment) == "1 ann 3" and page(chart, last_moment - 1us) == "1 ann 3"
  expect page(chart, last_moment) == "1 ann 2"
}

// test/correct.sh counts the work that this takes.
test "a hundred corrections near the end of a long past take effect together" {
  var chart = Ranking<Int>.new(:competition)
  chart.record(hour(0), List.filled_by(1000, i => Change<Int>.set(i + 1, i + 1)))
  for n in 1..=5000 { chart.record(hour(n), [:set(1, -n)]) }

  chart.correct(List.filled_by(100, i => Correction {
    period: hours(4990, 4995),
    change: Change<Int>.set(i + 2, 2000),
  }))

  expect chart.history(1000, hours(0, 5001))
    == [stint(0, 4990, 1, 1000), stint(4990, 4995, 101, 1000), stint(4995, 5001, 1, 1000)]
}

test "a ban whose end was taken back lasts until the key's score is recorded" {
  var chart = Ranking<Text>.new(:competition)
  chart.record(hour(0), [:set("ann", 5), :set("bo", 3)])
  chart.record(hour(10), [:set("bo", 4)])
  chart.record(hour(366), [:set("bo", 9)])
  chart.correct([during(0, 30, :remove("ann"))])
  chart.take_back(hour(11))
  expect chart.latest() == hour(10) and chart.score_at("ann", hour(40)) is none

  chart.record(hour(30), [:set("ann", 5)])
  expect chart.history("ann", hours(0, 50)) == [stint(30, 50, 1, 5)]
}

test "a correction's end keeps real batches refused until it's taken back too" {
  var chart = Ranking<Text>.new(:competition)
  chart.record(hour(0), [:set("ann", 5), :set("bo", 3)])
  chart.record(hour(366), [:set("bo", 9)])
  chart.correct([during(0, 300, :set("ann", 2))])
  chart.take_back(hour(366))
  expect chart.record(hour(2), [:set("cy", 1)]) fails :earlier_than(hour(300))

  chart.take_back(hour(1))
  chart.record(hour(2), [:set("cy", 1)])
  expect page(chart, hour(400)) == "1 bo 3, 2 ann 2, 3 cy 1"
}

test "a corrected lap time changes who led for most of a race" {
  var laps = Ranking<Text, Duration>.new(:competition, :lowest_first)
  laps.record(hour(0), [:set("ann", 82s), :set("bo", 81s)])
  laps.record(hour(1), [:set("ann", 80s)])
  laps.record(hour(4), [:set("bo", 79s)])
  laps.record(hour(6), [])

  race = hours(0, 6)
  expect laps.ever_in_top(race, top: 1) == [tenure("ann", 3h), tenure("bo", 3h)]
  expect laps.mostly_in_top(race, top: 1).is_empty()

  laps.correct([during(1, 3, :set("ann", 82s))])
  expect laps.ever_in_top(race, top: 1) == [tenure("bo", 5h), tenure("ann", 1h)]
  expect laps.mostly_in_top(race, top: 1) == [tenure("bo", 5h)]
  expect laps.history("ann", race)
    == [stint(0, 3, 2, 82s), stint(3, 4, 1, 80s), stint(4, 6, 2, 80s)]
}
