// Examples of the stays of keys that are mostly absent. test/absences.sh counts the work.

import rankings { Change, Correction, Period, Ranking }
import ./times { hour, hours }

test "a key's stays are found in each of its spells, however far apart those are" {
  var chart = Ranking<Int>.new(:competition)
  for n in 0..3500 {
    var changes = List.filled_by(100, i => Change<Int>.set(10 * n + i, 10 * n + i))
    for key in 10 * n - 10..10 * n { changes.push(:remove(key)) }
    chart.record(hour(n), changes)
  }

  expect chart.longest_stay(20_000, hours(0, 3500)) == hours(1991, 1992)
  expect chart.longest_stay(20_000, hours(0, 3500), top: 100) == hours(1991, 2001)
  expect chart.longest_stay(0, hours(0, 3500)) is none

  chart.record(hour(3500), [:set(20_000, 99_999)])
  chart.correct([Correction { period: hours(5, 25), change: :set(20_000, 99_999) }])
  expect chart.stays(20_000, hours(0, 3510)) == [hours(5, 25), hours(1991, 1992), hours(3500, 3510)]
  expect chart.longest_stay(20_000, hours(0, 3510)) == hours(5, 25)
}
