fn second(n: Int) -> Moment { Moment.from_seconds(n) }

test "a value holds from its own moment until the next one" {
  var series = Series<Int>.new(0)
  series.set(second(1), 10)
  series.set(second(3), 30)
  expect List.filled_by(5, n => series.at(second(n))) == [0, 10, 10, 30, 30]
  expect List.filled_by(5, n => series.just_before(second(n))) == [0, 0, 10, 10, 30]
}

test "a value that's replaced at the same moment leaves no trace" {
  var series = Series<Int>.new(0)
  series.set(second(1), 10)
  series.set(second(1), 11)
  expect series.steps == [Step { since: second(1), value: 11 }]
}

test "taking steps back leaves the value that came before them" {
  var series = Series<Int>.new(0)
  series.set(second(1), 10)
  series.set(second(3), 30)
  series.take_back(second(each(2, 3)))
  expect List.filled_by(5, n => series.at(second(n))) == [0, 10, 10, 10, 10]

  series.take_back(second(1))
  expect series.at(second(4)) == 0
}
