// The defaults that the calls share, and what a caller's mistake does.

import rankings { Ranking, Ties }
import sim
import tasks
import ./helpers { tied_chart }
import ./times { hour, hours }

test "the top is the best ten, unless the caller says otherwise" {
  var chart = Ranking<Int>.new(each(Ties.all))
  for place in 1..=12 { chart.record(hour(0), [:set(place, -place)]) }

  best_ten = List.filled_by(10, i => i + 1)
  period = hours(0, 1)
  expect chart.top_at(hour(0)).map(row => row.key) == best_ten
  expect chart.ever_in_top(period).map(tenure => tenure.key) == best_ten
  expect chart.mostly_in_top(period).map(tenure => tenure.key) == best_ten
  expect chart.always_in_top(period) == best_ten
  expect chart.ever_in_top_during([period]).map(tenure => tenure.key) == best_ten
  expect chart.mostly_in_top_during([period]).map(tenure => tenure.key) == best_ten
  expect chart.always_in_top_during([period]) == best_ten
  expect chart.stays(10, period) == [period] and chart.stays(11, period).is_empty()
  expect chart.longest_stay(10, period) == period and chart.longest_stay(11, period) is none
}

test "a caller's mistake panics, and doesn't get an empty answer" {
  chart = tied_chart(:competition)
  negative = each(-1, -1000)
  sim.allow_panics(4)
  expect tasks.isolated(
    () => chart.page_at(hour(0), offset: negative, limit: 10)
  ) fails tasks.StopReport { .. }
  expect tasks.isolated(
    () => chart.page_at(hour(0), offset: 9, limit: negative)
  ) fails tasks.StopReport { .. }
  expect tasks.isolated(
    () => chart.stays("nobody", hours(0, 1), top: negative + 1)
  ) fails tasks.StopReport { .. }
  expect tasks.isolated(() => chart.history("nobody", hours(0, negative))) fails tasks.StopReport {
    ..,
  }
}

test "a top below 1 panics, even if no period is listed" {
  chart = tied_chart(:competition)
  top = each(0, -1)
  sim.allow_panics(3)
  expect tasks.isolated(() => chart.ever_in_top_during([], top)) fails tasks.StopReport { .. }
  expect tasks.isolated(() => chart.mostly_in_top_during([], top)) fails tasks.StopReport { .. }
  expect tasks.isolated(() => chart.always_in_top_during([], top)) fails tasks.StopReport { .. }
}
