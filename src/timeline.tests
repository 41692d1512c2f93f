fn second(n: Int) -> Moment { Moment.from_seconds(n) }

test "each batch's moment is kept once, even if it changed nothing" {
  var timeline = Timeline<Int>.new(:highest_first, :competition)
  for n in [1, 1, 3] { timeline.advance_to(second(n)) }

  expect timeline.batch_times == [second(1), second(3)] and timeline.latest() == second(3)
}
