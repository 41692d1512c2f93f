import /tests/times { hour }

test "a value holds from its own moment until the next one" {
  var series = Series<Int>.new(0)
  series.set(hour(1), 10)
  series.set(hour(3), 30)
  expect List.filled_by(5, n => series.at(hour(n))) == [0, 10, 10, 30, 30]
  expect List.filled_by(5, n => series.just_before(hour(n))) == [0, 0, 10, 10, 30]
}

test "a value that's replaced at the same moment leaves no trace" {
  var series = Series<Int>.new(0)
  series.set(hour(1), 10)
  series.set(hour(1), 11)
  expect series.steps == [Step { since: hour(1), value: 11 }]
}

test "taking steps back leaves the value that came before them" {
  var series = Series<Int>.new(0)
  series.set(hour(1), 10)
  series.set(hour(3), 30)
  series.take_back(hour(each(2, 3)))
  expect List.filled_by(5, n => series.at(hour(n))) == [0, 10, 10, 10, 10]

  series.take_back(hour(1))
  expect series.at(hour(4)) == 0
}
