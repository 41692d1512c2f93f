// Examples of one key's history and stays.

import rankings { Change, Correction, Ranking, Stint, Ties }
import ./helpers { stint }
import ./times { hour, hours }

test "a history shows changes that only others caused, and skips an absence" {
  var chart = Ranking<Text>.new(:competition)
  chart.record(hour(1), [:set("ann", 5)])
  chart.record(hour(2), [:set("bo", 8)])
  chart.record(hour(3), [:set("bo", 9)])
  chart.record(hour(4), [:remove("bo")])
  chart.record(hour(5), [:remove("ann")])
  chart.record(hour(6), [:set("ann", 5)])
  expect chart.history("ann", hours(0, 8)) == [
    Stint { period: hours(1, 2), rank: 1, score: 5 },
    Stint { period: hours(2, 4), rank: 2, score: 5 },
    Stint { period: hours(4, 5), rank: 1, score: 5 },
    Stint { period: hours(6, 8), rank: 1, score: 5 },
  ]

  expect chart.history("ann", hours(3, 3)).is_empty()
  expect chart.history("nobody", hours(0, 8)).is_empty()
}

test "a stay in the top ten survives moves within it, and ends when others push the key out" {
  var chart = Ranking<Int>.new(:competition)
  chart.record(hour(0), [:set(0, 0)])
  for rival in 1..=10 { chart.record(hour(rival), [:set(rival, rival)]) }
  chart.record(hour(20), [:remove(4)])
  expect chart.stays(0, hours(0, 25)) == [hours(0, 10), hours(20, 25)]
  expect chart.longest_stay(0, hours(0, 30)) == hours(0, 10)
  expect chart.longest_stay(0, hours(1, 30)) == hours(20, 30)
  expect chart.longest_stay(0, hours(10, 20)) is none
  expect chart.longest_stay(99, hours(0, 30)) is none
}

test "a lead that exists only partway through a batch neither counts nor breaks a stay" {
  var chart = Ranking<Text>.new(each(Ties.all))
  chart.record(hour(0), [:set("ann", 5), :set("bo", 3)])
  chart.record(hour(1), [:set("bo", 6), :set("ann", 8)])
  chart.record(hour(2), [:set("bo", 9)])
  chart.record(hour(2), [:set("ann", 11)])
  expect chart.stays("bo", hours(0, 3), top: 1).is_empty()
  expect chart.stays("ann", hours(0, 3), top: 1) == [hours(0, 3)]
  expect chart.history("bo", hours(0, 3)).map(stint => stint.rank) == [2, 2, 2]
}

// test/absences.sh counts the work that these questions take.
test "a key's stays are found in each of its spells, however far apart those are" {
  var chart = Ranking<Int>.new(:competition)
  for n in 0..3500 {
    var changes = List.filled_by(100, i => Change<Int>.set(10 * n + i, 10 * n + i))
    for key in 10 * n - 10..10 * n { changes.push(:remove(key)) }
    chart.record(hour(n), changes)
  }

  expect chart.longest_stay(20_000, hours(0, 3500)) == hours(1991, 1992)
  expect chart.longest_stay(20_000, hours(0, 3500), top: 100) == hours(1991, 2001)
  expect chart.longest_stay(0, hours(0, 3500)) is none

  chart.record(hour(3500), [:set(20_000, 99_999)])
  chart.correct([Correction { period: hours(5, 25), change: :set(20_000, 99_999) }])
  expect chart.stays(20_000, hours(0, 3510)) == [hours(5, 25), hours(1991, 1992), hours(3500, 3510)]
  expect chart.longest_stay(20_000, hours(0, 3510)) == hours(5, 25)
}

test "a dense rank changes only when a score above it appears or goes" {
  var chart = Ranking<Text>.new(:dense)
  chart.record(hour(0), [:set("ann", 9), :set("bo", 9), :set("cy", 5)])
  chart.record(hour(1), [:remove("ann")])
  chart.record(hour(2), [:set("ann", 7)])
  chart.record(hour(3), [:set("ann", 5)])
  chart.record(hour(4), [:remove("bo")])
  expect chart.history("cy", hours(0, 6))
    == [stint(0, 2, 2, 5), stint(2, 3, 3, 5), stint(3, 4, 2, 5), stint(4, 6, 1, 5)]
  expect chart.stays("cy", hours(0, 6), top: 2) == [hours(0, 2), hours(3, 6)]
}
