// Gives the package and the model the same batches, and compares all their answers.

import random
import rankings { Correction, Order, Period, Ranking, Row, Ties }
import ./model { Batch, Model, Replay, change_to }
import ./times { first_moment, hour, last_moment }

// With so few keys and scores, ties and repeated keys are common.
type FewKeys = Int where 0 <= it < 6
type FewScores = Int where 0 <= it < 4
data Step { gap: Gap, scores: List<(FewKeys, FewScores?)> } where scores.size <= 6
type Steps = List<Step> where it.size <= 10

table Gap   | length: Duration {
  nothing   | 0s
  instant   | 1us
  uneven    | 1234567us
  hour      | 1h
  two_hours | 2h
}

// A Moment stops at the end of its range, so the late batches pile up at the last one.
table Start | moment: Moment {
  epoch     | hour(0)
  earliest  | first_moment
  late      | last_moment - 20_000s
}

data Story { ties: Ties, order: Order, start: Start, steps: Steps }

test "small rankings agree with the model" (story: Story) {
  expect_same_story(story, keys: [0, 1, 2, 3, 4, 5], scores: [-1, 0, 1, 2])
}

test "text keys and float scores agree with the model" (story: Story) {
  keys: List<Text> = ["", "a", "A", "ab", "é", "a "]
  expect_same_story(story, keys, scores: [-F64.infinity(), -0.0, 0.0, 0.1])
}

type Team = rovers | united | reserves(Int)

test "variant keys and tuple scores agree with the model" (story: Story) {
  keys: List<Team> = [:united, :rovers, :reserves(3), :reserves(2), :reserves(1), :reserves(0)]
  scores: List<(Int, Text)> = [(3, "b"), (Int.min_value(), "z"), (3, "ab"), (Int.max_value(), "")]
  expect_same_story(story, keys, scores)
}

// Here most batches are small and leave the top alone, and the tree has several levels.
test "a larger ranking agrees with the model" {
  var model = Model<Int, Int> { ties: each(Ties.all), order: each(Order.all) }
  score_count = each(5, 40)
  var rng = random.new(score_count)
  model.batches.push(Batch {
    time: hour(0),
    changes: List.filled_by(40, key => change_to(key, some(rng.below(score_count)))),
  })

  for n in 1..30 {
    changes = List.filled_by(rng.below(4), _ => {
      change_to<Int, Int>(
        rng.below(45),
        if rng.below(4) == 0 { none } else { rng.below(score_count) },
      )
    })

    model.batches.push(Batch { time: hour(n), changes })
  }

  expect_agreement(model, tops: [1, 3, 10, 25])
}

// Here so many changes are overridden that they're dropped while their moment still gets batches.
test "ties agree with the model when a moment has very many batches" {
  seed = each(0..8)
  var rng = random.new(seed)
  var model = Model<Int, Int> { ties: Ties.all[seed % 4], order: :lowest_first }
  var ranking = Ranking<Int>.new(model.ties, model.order)
  for n in 0..300 {
    time = hour(n / 100)
    changes = List.filled_by(rng.below(8), _ => {
      (key, score) = random_change(edit rng)
      change_to<Int, Int>(key + 3 * (n / 100), score)
    })

    ranking.record(time, changes)
    model.batches.push(Batch { time, changes })
    if n % 20 == 0 { expect ranking.page_at(time, 0, 20) == model.rows_at(time) }
  }

  expect_same_answers(ranking, model, moments_to_ask(model), [1, 3], [Int.max_value()])
}

// With so few moments, batches are often late or share one. They're a microsecond apart.
type FewMoments = Int where 0 <= it < 8
type Scores = List<(FewKeys, FewScores?)> where it.size <= 4
data Fix { from: FewMoments, length: FewMoments, key: FewKeys, score: FewScores? }
type Fixes = List<Fix> where it.size <= 6
type Call = record(FewMoments, Scores) | take_back(FewMoments) | correct(Fixes)
type Calls = List<Call> where it.size <= 16

test "rankings agree with the model after batches are taken back or corrected" (
  ties: Ties,
  order: Order,
  start: Start,
  calls: Calls,
) {
  first = start.moment
  expect_same_calls(ties, order, first, calls, keys: [0, 1, 2, 3, 4, 5], scores: [-1, 0, 1, 2])

  keys: List<Text> = ["", "a", "A", "ab", "é", "a "]
  expect_same_calls(ties, order, first, calls, keys, scores: [-F64.infinity(), -0.0, 0.0, 0.1])
}

// Here no batch is late, so many are recorded in the place of those that were taken back.
test "ties agree with the model when the past is often taken back and rewritten" (seed: u16) {
  var rng = random.new(seed), calls = List<Call>(), now = 0
  for _ in 0..30 {
    if now == 7 or rng.below(4) == 0 {
      from = rng.below(now + 1)
      calls.push(:take_back(from))
      now = max(from - 1, 0)
    }

    now += rng.below(2)
    calls.push(:record(now, List.filled_by(rng.below(4), _ => random_change(edit rng))))
  }

  keys = [0, 1, 2, 3, 4, 5]
  expect_same_calls(:first_to_score, :highest_first, hour(0), calls, keys, scores: [0, 1])
}

// Here no correction is late. They often overlap, and bring keys in together or leave them no
// score.
test "ties agree with the model when the past is often corrected" (seed: u16) {
  var rng = random.new(seed), now = 1 + rng.below(3)
  var calls: List<Call> = [:record(now, [])]
  for _ in 0..8 {
    fixes = List.filled_by(1 + rng.below(6), _ => Fix {
      from: rng.below(now + 1),
      length: rng.below(8),
      key: rng.below(6),
      score: if rng.below(3) == 0 { none } else { rng.below(2) },
    })

    calls.push(:correct(fixes))
    now = min(now + rng.below(2), 7)
    if rng.below(4) == 0 {
      now = rng.below(now + 1)
      calls.push(:take_back(now))
    }

    calls.push(:record(now, List.filled_by(rng.below(4), _ => random_change(edit rng))))
  }

  keys = [0, 1, 2, 3, 4, 5]
  expect_same_calls(:first_to_score, :highest_first, hour(0), calls, keys, scores: [0, 1])
}

fn random_change(edit rng: random.Rng) -> (FewKeys, FewScores?) {
  (rng.below(6), if rng.below(4) == 0 { none } else { rng.below(2) })
}

// After each call, this asks about every key and moment, including those that were taken back.
fn expect_same_calls<K: Key + Owned + Copy, S: Owned + Copy + Ordered>(
  ties: Ties,
  order: Order,
  first: Moment,
  calls: [Call],
  keys: [K],
  scores: [S],
) {
  var ranking = Ranking<K, S>.new(ties, order), model = Model<K, S> { ties, order }
  moments = List.filled_by(9, n => first + n * 1us)
  for call in calls {
    match call {
      :record(at, numbers) => {
        changes = numbers.map(((key, score)) => change_to(keys[key], score.map(i => scores[i])))
        if model.latest() is some(latest) and moments[at] < latest {
          expect ranking.record(moments[at], changes) fails :earlier_than(latest)
        } else {
          ranking.record(moments[at], changes)
          model.batches.push(Batch { time: moments[at], changes })
        }
      }
      :take_back(at) => {
        ranking.take_back(moments[at])
        model.take_back(moments[at])
      }
      :correct(fixes) => {
        corrections = fixes.map(fix => Correction {
          period: Period { from: moments[fix.from], until: moments[fix.from] + fix.length * 1us },
          change: change_to(keys[fix.key], fix.score.map(i => scores[i])),
        })

        is_late =
          corrections.map(listed => model.batches.all(batch => batch.time < listed.period.from))
        if is_late.find(true) is some(index) {
          expect ranking.correct(corrections) fails :too_late(index)
        } else {
          ranking.correct(corrections)
          model.correct(corrections)
        }
      }
    }

    expect ranking.latest() == model.latest()
    expect_same_answers(ranking, model, moments, [1, 3], [Int.max_value()], other_keys: keys)
  }
}

// Tells a story with these keys and scores in place of its numbers.
fn expect_same_story<K: Key + Owned + Copy, S: Owned + Copy + Ordered>(
  story: Story,
  keys: [K],
  scores: [S],
) {
  var model = Model<K, S> { ties: story.ties, order: story.order }
  var time = story.start.moment
  for step in story.steps {
    time += step.gap.length
    changes = step.scores.map(((key, score)) => change_to(keys[key], score.map(i => scores[i])))
    model.batches.push(Batch { time, changes })
  }

  expect_agreement(model, tops: [1, 2, 3, 7])
}

fn expect_agreement<K: Key + Owned + Copy, S: Owned + Copy + Ordered>(
  whole: Model<K, S>,
  tops: [Int],
) {
  var ranking = Ranking<K, S>.new(whole.ties, whole.order), model = Model { ..whole, batches: [] }
  for batch in whole.batches {
    previous = ranking.latest() else batch.time
    ranking.record(batch.time, batch.changes)
    model.batches.push(batch)

    // After each batch, ask about the time from the batch before it into the future.
    expect_same_answers(
      ranking,
      model,
      moments_to_ask(model).filter(time => time >= previous),
      tops,
      [Int.max_value()],
    )
  }

  // Periods are empty, short, or run past the last batch.
  expect_same_answers(ranking, model, moments_to_ask(model), tops, [0, 1, 3, 12, Int.max_value()])
}

// Returns the moment of each batch and those on either side of it, and an earlier and a later one.
fn moments_to_ask<K: Key + Owned + Copy, S: Owned + Copy + Ordered>(
  model: Model<K, S>,
) -> List<Moment> {
  first = model.batches.first()?.time else hour(0)
  last = model.batches.last()?.time else first
  var moments: List<Moment> = [first - 1h, last + 2h]
  for batch in model.batches {
    moments.extend([batch.time - 1us, batch.time, batch.time + 1us])
  }

  moments.sort()
  moments.dedup()
  moments
}

// Asks about each moment, and the periods that begin there and end `lengths` moments later, and
// some lists of periods. No batch may be between two of the moments.
fn expect_same_answers<K: Key + Owned + Copy, S: Owned + Copy + Ordered>(
  ranking: Ranking<K, S>,
  model: Model<K, S>,
  moments: [Moment],
  tops: [Int],
  lengths: [Int],
  other_keys: [K] = [],
) {
  var keys = model.keys()
  for key in other_keys { _ = keys.push_unique(key) }

  tables = moments.map(time => model.rows_at(time))
  parts = List.filled_by(
    moments.size - 1,
    i => (Period { from: moments[i], until: moments[i + 1] }, tables[i]),
  )
  for start, from in moments {
    expect_same_moment(ranking, from, tables[start], keys, tops)
    for length in lengths {
      covered = parts[start..].first_items(length)
      period = Period { from, until: moments[start + covered.size] }
      expect_same_period(ranking, Replay { period, parts: covered }, keys, tops)
    }
  }

  whole = Replay { period: Period { from: moments[0], until: moments[parts.size] }, parts }
  var rng = random.new(model.batches.sum(batch => 1 + 7 * batch.changes.size))
  for count in [0, 1, 2, 3, 6] {
    periods = List.filled_by(count, _ => random_period(edit rng, moments))
    expect_same_periods(ranking, whole, periods, keys, tops)
  }
}

// Short periods are the likeliest, so that a list often has gaps as well as overlaps.
fn random_period(edit rng: random.Rng, moments: [Moment]) -> Period {
  start = rng.below(moments.size)
  longest = 1 + rng.below(moments.size - start)
  Period { from: moments[start], until: moments[start + rng.below(longest)] }
}

fn expect_same_moment<K: Key + Owned + Copy, S: Owned + Copy + Ordered>(
  ranking: Ranking<K, S>,
  time: Moment,
  rows: [Row<K, S>],
  keys: [K],
  tops: [Int],
) {
  expect ranking.size_at(time) == rows.size
  for offset in 0..=rows.size {
    expect ranking.page_at(time, offset, 3) == rows[offset..].first_items(3)
  }

  for top in tops {
    expect ranking.top_at(time, top) == rows.filter(row => row.rank <= top)
  }

  for key in keys {
    row = rows.first_where(listed => listed.key == key)
    expect ranking.rank_at(key, time) == row?.rank and ranking.score_at(key, time) == row?.score
  }
}

fn expect_same_period<K: Key + Owned + Copy, S: Owned + Copy + Ordered>(
  ranking: Ranking<K, S>,
  replay: Replay<K, S>,
  keys: [K],
  tops: [Int],
) {
  period = replay.period
  for key in keys { expect ranking.history(key, period) == replay.history(key) }

  length = period.until - period.from
  for top in tops {
    tenures = replay.tenures(keys, top)
    expect ranking.ever_in_top(period, top) == tenures
    expect ranking.mostly_in_top(period, top) == tenures.filter(tenure => tenure.time * 2 > length)
    expect ranking.always_in_top(period, top)
      == tenures.filter(tenure => tenure.time == length).map(tenure => tenure.key)
    expect ranking.ever_in_top_during([period], top) == tenures
    expect ranking.mostly_in_top_during([period], top) == ranking.mostly_in_top(period, top)
    expect ranking.always_in_top_during([period], top) == ranking.always_in_top(period, top)
    for key in keys {
      expect ranking.stays(key, period, top) == replay.stays(key, top)
      expect ranking.longest_stay(key, period, top) == replay.longest_stay(key, top)
    }
  }
}

fn expect_same_periods<K: Key + Owned + Copy, S: Owned + Copy + Ordered>(
  ranking: Ranking<K, S>,
  whole: Replay<K, S>,
  periods: [Period],
  keys: [K],
  tops: [Int],
) {
  parts = whole.parts_during(periods)
  length = parts.sum(((part, _)) => part.until - part.from)
  for top in tops {
    tenures = Replay { period: whole.period, parts }.tenures(keys, top)
    expect ranking.ever_in_top_during(periods, top) == tenures
    expect ranking.mostly_in_top_during(periods, top)
      == tenures.filter(tenure => tenure.time * 2 > length)
    expect ranking.always_in_top_during(periods, top)
      == tenures.filter(tenure => tenure.time == length).map(tenure => tenure.key)
  }
}
