// Gives the package and the model the same batches, and compares all their answers.

import random
import rankings { Change, Order, Ranking, Row, Ties }
import ./model { Batch, Hourly, Model, moment }

// With so few keys and scores, ties and repeated keys are common. A gap of 0 repeats a moment.
type FewKeys = Int where 0 <= it < 6
type FewScores = Int where -1 <= it <= 2
type Gap = Int where 0 <= it <= 2
data Step { gap: Gap, scores: List<(FewKeys, FewScores?)> } where scores.size <= 6
type Steps = List<Step> where it.size <= 10

test "small rankings agree with the model" (ties: Ties, order: Order, steps: Steps) {
  var model = Model { ties, order }, hour = 0
  for step in steps {
    hour += step.gap
    model.batches.push(Batch {
      hour,
      changes: step.scores.map(((key, score)) => change_to(key, score)),
    })
  }

  expect_agreement(model, tops: [1, 2, 3, 7])
}

// Here most batches are small and leave the top alone, and the tree has several levels.
test "a larger ranking agrees with the model" {
  var model = Model { ties: each(Ties.all), order: each(Order.all) }
  score_count = each(5, 40)
  var rng = random.new(score_count)
  model.batches.push(Batch {
    hour: 0,
    changes: List.filled_by(40, key => change_to(key, rng.below(score_count))),
  })

  for hour in 1..30 {
    changes = List.filled_by(rng.below(4), _ => {
      change_to(rng.below(45), if rng.below(4) == 0 { none } else { rng.below(score_count) })
    })

    model.batches.push(Batch { hour, changes })
  }

  expect_agreement(model, tops: [1, 3, 10, 25])
}

fn change_to(key: Int, score: Int?) -> Change<Int> {
  if score is some(value) { :set(key, value) } else { :remove(key) }
}

fn expect_agreement(model: Model, tops: [Int]) {
  var ranking = Ranking<Int>.new(model.ties, model.order)
  for batch in model.batches { ranking.record(moment(batch.hour), batch.changes) }

  end = (model.batches.last()?.hour else 0) + 2
  for hour in -1..end { expect_same_moment(ranking, model, hour, tops) }

  // Periods begin at every hour, and are empty, short, or run past the last batch.
  tables = List.filled_by(end + 1, i => model.rows_at(i - 1))
  for start in 0..tables.size {
    for length in [0, 1, 4, tables.size] {
      hourly = Hourly { first_hour: start - 1, tables: tables[start..].first_items(length) }
      expect_same_period(ranking, hourly, model.keys(), tops)
    }
  }
}

fn expect_same_moment(ranking: Ranking<Int>, model: Model, hour: Int, tops: [Int]) {
  rows = model.rows_at(hour)
  time = moment(hour)
  expect ranking.size_at(time) == rows.size
  for offset in 0..=rows.size {
    expect ranking.page_at(time, offset, 3) == rows[offset..].first_items(3)
  }

  for top in tops {
    expect ranking.top_at(time, top) == rows.filter(row => row.rank <= top)
  }

  for key in model.keys() {
    row = rows.first_where(listed => listed.key == key)
    expect ranking.rank_at(key, time) == row?.rank and ranking.score_at(key, time) == row?.score
  }
}

fn expect_same_period(ranking: Ranking<Int>, hourly: Hourly, keys: [Int], tops: [Int]) {
  period = hourly.period()
  for key in keys { expect ranking.history(key, period) == hourly.history(key) }

  length = hourly.tables.size
  for top in tops {
    expect ranking.ever_in_top(period, top) == hourly.tenures(keys, top, _ => true)
    expect ranking.mostly_in_top(period, top)
      == hourly.tenures(keys, top, hours => 2 * hours > length)
    expect ranking.always_in_top(period, top)
      == hourly.tenures(keys, top, hours => hours == length).map(held => held.key)
    for key in keys {
      expect ranking.stays(key, period, top) == hourly.stays(key, top)
      expect ranking.longest_stay(key, period, top) == hourly.longest_stay(key, top)
    }
  }
}
