// Checks of what a ranking allocates and keeps. They're here because only this file can look inside
// one. The tests of its answers are in tests/.

import random
import sim
import ./tests/times { hour, hours }

// How many things of each kind a ranking keeps.
data Counts { keys: Size, ids: Size, batches: Size, moves: Size }

// Those counts, and the bytes in all of its lists and maps.
data Footprint { counts: Counts, bytes: Int }

fn counts(chart: Ranking<Int>) -> Counts {
  Counts {
    keys: chart.keys.size,
    ids: chart.ids.size,
    batches: chart.timeline.batch_times.size,
    moves: chart.timeline.move_count(),
  }
}

// This finds the bytes by copying the ranking. A copy shares the trees, which test/overridden.sh
// measures.
fn footprint(chart: Ranking<Int>) -> Footprint {
  var copies = List<Ranking<Int>>()
  Footprint { counts: counts(chart), bytes: sim.bytes_allocated(() => copies.push(chart)) }
}

// A copy of a map has as large a hash table as the original, which may once have held more keys.
// This leaves that room out of a footprint.
fn with_new_id_map(take chart: Ranking<Int>) -> Ranking<Int> {
  chart.ids = Map.of_pairs(chart.ids.into_list())
  chart
}

// Records 100 batches of one change each, and returns what each allocated on average.
fn bytes_for_each_batch(edit chart: Ranking<Int>, change_for: fn(Int) -> Change<Int>) -> Int {
  start = chart.latest() else hour(0)
  allocated = sim.bytes_allocated(() => {
    for n in 1..=100 { chart.record(start + n * 1h, [change_for(n)]) }
  })

  allocated / 100
}

test "a new score, an arrival or a departure in a large ranking takes only a little memory" {
  var chart = Ranking<Int>.new(each(Ties.all))
  chart.record(hour(0), List.filled_by(20_000, key => Change<Int>.set(key, key)))

  // A copy of the order would need 160,000 bytes for its pointers alone.
  expect 0 < bytes_for_each_batch(edit chart, n => :set(n * 150, 20_000 + n)) < 5000

  // Each of these shifts all the ranks below it. Keys leave, then come back, and then new ones
  // lead.
  expect 0 < bytes_for_each_batch(edit chart, n => :remove(n * 150 + 1)) < 5000
  expect 0 < bytes_for_each_batch(edit chart, n => :set(n * 150 + 1, n * 150)) < 5000
  expect 0 < bytes_for_each_batch(edit chart, n => :set(-n, 30_000 + n)) < 5000
}

test "several changes inside a large tie take only a little memory, even if some are overridden" {
  var chart = Ranking<Int>.new(each(Ties.all))
  chart.record(hour(0), List.filled_by(20_000, key => Change<Int>.set(key, key % 2)))

  changes: List<Change<Int>> = [:set(-1, 0), :set(2, 1), :remove(3), :set(-1, 1), :set(2, 0)]
  now = hour(each(0, 1))
  expect 0 < sim.bytes_allocated(() => chart.record(now, changes)) < 5000 * changes.size
}

test "a change doesn't copy a long past" {
  var chart = Ranking<Int>.new(each(Ties.all))
  for n in 0..5000 { chart.record(hour(n), [:set(0, n)]) }

  expect 0 < bytes_for_each_batch(edit chart, n => :set(0, -n)) < 1000
}

test "taking back a batch copies nothing" {
  var chart = Ranking<Int>.new(each(Ties.all))
  for n in 0..=1000 { chart.record(hour(n), [:set(0, n), :set(n, 0)]) }

  expect sim.bytes_allocated(() => chart.take_back(hour(1000))) == 0
  expect chart.score_at(0, hour(1000)) == 999
}

test "correcting the latest batch copies neither a long past nor the other keys" {
  var chart = Ranking<Int>.new(each(Ties.all))
  chart.record(hour(0), List.filled_by(5000, key => Change<Int>.set(key, key)))
  for n in 1..=5000 { chart.record(hour(n), [:set(0, -n)]) }

  corrections: List<Correction<Int>> = [
    Correction { period: hours(5000, 5001), change: :set(0, 1) },
  ]
  expect 0 < sim.bytes_allocated(() => chart.correct(corrections)) < 10_000
}

test "keys that only came in batches that were taken back aren't kept" {
  var chart = Ranking<Text>.new(:competition)
  chart.record(hour(0), [:set("ann", 1)])
  chart.record(hour(1), [
    :set("bo", 1),
    :set("cy", 1),
    :set("bo", 2),
    :remove("cy"),
    :remove("ann"),
  ])
  chart.take_back(hour(1))
  expect chart.keys == ["ann"] and chart.ids.keys() == ["ann"] and chart.timeline.careers.size == 1
}

test "however often it's corrected, a ranking keeps as much as one that was recorded correctly" {
  var wrong = Ranking<Int>.new(each(Ties.all)), right = copy wrong
  for n in 0..100 {
    wrong.record(hour(n), [:set(0, n), :set(1, n), :set(2, n)])
    right.record(hour(n), [:set(0, n), :set(1, 5), :set(3, 7)])
  }

  changes: List<Change<Int>> = [:set(1, 5), :remove(2), :set(3, 6), :set(3, 7)]
  for _ in 0..3 {
    wrong.correct(changes.map(change => Correction { period: hours(0, 100), change }))
    expect counts(wrong) == counts(right)
  }
}

test "a correction frees the room of the changes that it removes" {
  var chart = Ranking<Int>.new(:competition)
  for n in 0..5000 { chart.record(hour(n), [:set(0, n)]) }
  chart.correct([Correction { period: hours(1, 5000), change: :set(0, 0) }])

  // Kept room would spare it from growing its lists again.
  var right = Ranking<Int>.new(:competition)
  for n in 0..5000 { right.record(hour(n), [:set(0, 0)]) }
  expect bytes_for_each_batch(edit chart, n => :set(0, n))
    >= bytes_for_each_batch(edit right, n => :set(0, n))
}

test "replacing the whole chart keeps as much as recording just what changed" {
  var scores = List.filled_by(1000, i => Change<Int>.set(i + 1, i + 1))
  removals = List.filled_by(1000, i => Change<Int>.remove(i + 1))
  var chart = Ranking<Int>.new(:competition)
  chart.record(hour(0), scores)

  var lean = copy chart
  for n in 1..=100 {
    scores[n - 1] = :set(n, 2000 + n)
    chart.record(hour(n), removals + scores)
    lean.record(hour(n), [scores[n - 1]])
  }

  expect chart.page_at(hour(100), offset: 0, limit: 3).map(row => row.key) == [100, 99, 98]
  expect chart.rank_at(1000, hour(100)) == 101
  expect chart.longest_stay(1, hours(0, 101)) == hours(1, 11)
  expect footprint(chart) == footprint(lean)
}

test "a chart that's stamped with its day keeps as much as each day's last batch" {
  var chart = Ranking<Int>.new(:competition), lean = copy chart
  for day in 0..5 {
    for j in 1..=100 {
      scores = List.filled_by(1000, i => Change<Int>.set(i + 1, (i + 1) * j + day))
      chart.record(hour(24 * day), scores)
      if j == 100 { lean.record(hour(24 * day), scores) }
    }
  }

  chart.record(hour(120), [])
  lean.record(hour(120), [])
  expect chart.history(1000, hours(0, 120)) == List.filled_by(5, day => {
    Stint { period: hours(24 * day, 24 * day + 24), rank: 1, score: 100_000 + day }
  })

  expect footprint(chart) == footprint(lean)
}

// Records just the differences between one hour of a ranking and the next.
fn with_real_changes(chart: Ranking<Int>, ties: Ties, key_count: Int) -> Ranking<Int> {
  var lean = Ranking<Int>.new(ties)
  for now in chart.timeline.batch_times {
    changed = List
      .filled_by(key_count, key => key)
      .filter(key => { chart.score_at(key, now) != chart.score_at(key, now - 1h) })

    lean.record(now, changed.map(key => change_to(key, chart.score_at(key, now))))
  }

  lean
}

fn random_change(edit rng: random.Rng, key_count: Int) -> Change<Int> {
  change_to(rng.below(key_count), if rng.below(3) == 0 { none } else { rng.below(3) })
}

test "once there's a later batch, a ranking keeps only the changes that counted" (seed: u16) {
  var rng = random.new(seed), now = 0
  (ties, key_count) = (Ties.all[rng.below(4)], 1 + rng.below(30))
  var chart = Ranking<Int>.new(ties)
  for _ in 0..10 {
    for _ in 0..=rng.below(6) {
      chart.record(
        hour(now),
        List.filled_by(rng.below(12), _ => random_change(edit rng, key_count)),
      )
    }

    from = rng.below(now + 2)
    period = hours(min(from, now), from + rng.below(3))
    match rng.below(6) {
      0 => chart.take_back(hour(from))
      1 => chart.correct([Correction { period, change: random_change(edit rng, key_count) }])
      else => {}
    }

    // The later batch is sometimes taken back, so that the moment before it can get more.
    chart.record(hour(now + 1), [])
    lean = with_real_changes(chart, ties, key_count)
    expect footprint(with_new_id_map(chart)) == footprint(with_new_id_map(lean))
    if rng.below(3) == 0 { chart.take_back(hour(now + 1)) } else { now += 1 }
  }
}

test "keys that come and go at one moment leave no room behind" {
  var chart = Ranking<Int>.new(:competition)
  chart.record(hour(0), [:set(-1, 0)])

  var lean = copy chart
  chart.record(hour(1), List.filled_by(5000, key => Change<Int>.set(key, key)))
  chart.record(hour(1), List.filled_by(5000, key => Change<Int>.remove(key)))
  lean.record(hour(1), [])

  // Kept room would spare it from growing its lists again.
  expect bytes_for_each_batch(edit chart, n => :set(n, n))
    >= bytes_for_each_batch(edit lean, n => :set(n, n))
  expect footprint(chart) == footprint(lean)
}
