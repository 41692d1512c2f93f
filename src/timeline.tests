import /tests/times { hour }

test "each batch's moment is kept once, even if it changed nothing" {
  var timeline = Timeline<Int>.new(:highest_first, :competition)
  for n in [1, 1, 3] { timeline.advance_to(hour(n)) }

  expect timeline.batch_times == [hour(1), hour(3)] and timeline.latest() == hour(3)
}
