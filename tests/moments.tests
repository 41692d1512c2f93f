// Examples of ranks, pages and the top at a moment.

import rankings { Ranking, Row }
import ./helpers { tied_chart }
import ./times { hour }

test "a rank holds from its batch until the next one" {
  var chart = Ranking<Text>.new(:competition)
  chart.record(hour(1), [:set("ann", 5), :set("bo", 3)])
  chart.record(hour(3), [:set("bo", 8)])
  chart.record(hour(5), [:remove("bo")])
  expect chart.rank_at("ann", hour(1) - 1us) is none
  expect chart.rank_at("ann", hour(1)) == 1
  expect chart.rank_at("ann", hour(3) - 1us) == 1
  expect chart.rank_at("ann", hour(3)) == 2
  expect chart.rank_at("ann", hour(1_000_000)) == 1
  expect chart.score_at("bo", hour(4)) == 8 and chart.score_at("bo", hour(5)) is none
  expect chart.rank_at("nobody", hour(3)) is none
}

test "a page that starts inside a tie keeps its ranks, and one past the end is empty" {
  chart = tied_chart(:competition)
  expect chart.page_at(hour(0), offset: 2, limit: Int.max_value())
    == [Row { rank: 2, key: "cy", score: 7 }, Row { rank: 4, key: "di", score: 5 }]
  expect chart.page_at(hour(0), offset: each(4, Int.max_value()), limit: 10).is_empty()
  expect chart.page_at(hour(-1), offset: 0, limit: 10).is_empty()
}

test "the tie rule decides who is in the top when a tie crosses its edge" {
  expect tied_chart(:competition).top_at(hour(0), top: 2).size == 3
  expect tied_chart(:modified_competition).top_at(hour(0), top: 2).size == 1
  expect tied_chart(:dense).top_at(hour(0), top: 3).size == 4
  expect tied_chart(:first_to_score).top_at(hour(0), top: 2).size == 2
}
