import random
import sim
import tasks
import ./tests/times { all_time, first_moment, hour, hours, last_moment }

test "a rank holds from its batch until the next one" {
  var chart = Ranking<Text>.new(:competition)
  chart.record(hour(1), [:set("ann", 5), :set("bo", 3)])
  chart.record(hour(3), [:set("bo", 8)])
  chart.record(hour(5), [:remove("bo")])
  expect chart.rank_at("ann", hour(1) - 1us) is none
  expect chart.rank_at("ann", hour(1)) == 1
  expect chart.rank_at("ann", hour(3) - 1us) == 1
  expect chart.rank_at("ann", hour(3)) == 2
  expect chart.rank_at("ann", hour(1_000_000)) == 1
  expect chart.score_at("bo", hour(4)) == 8 and chart.score_at("bo", hour(5)) is none
  expect chart.rank_at("nobody", hour(3)) is none
}

test "a late batch is refused, even after one that changed nothing" {
  var chart = Ranking<Text>.new(:competition)
  chart.record(hour(2), [:remove("nobody")])
  expect chart.record(hour(1), [:set("ann", 5)]) fails :earlier_than(hour(2))
  expect chart.record(hour(2) - 1us, []) fails :earlier_than(hour(2))
  expect chart.latest() == hour(2) and chart.score_at("ann", hour(2)) is none
}

test "a refusal names the first NaN, unless the batch is late as well" {
  var load = Ranking<Text, F64>.new(:dense)
  load.record(hour(2), [:set("a", 1.0)])

  changes: List<Change<Text, F64>> = [:remove("a"), :set("b", 0.0 / 0.0), :set("c", 0.0 / 0.0)]
  expect load.record(hour(3), changes) fails :not_a_number(1)
  expect load.record(hour(1), changes) fails :earlier_than(hour(2))
  expect load.latest() == hour(2) and load.rank_at("a", hour(3)) == 1
}

test "a refusal's message says what was wrong" {
  expect "{Refusal.earlier_than(hour(2))}"
    == "a batch can't be earlier than the latest one, at 1970-01-01T02:00:00.000Z"
  expect "{Refusal.not_a_number(3)}" == "the score at index 3 of the batch is not a number"
}

test "a batch with a NaN is refused whole, and infinities and zeros are ranked" {
  var load = Ranking<Text, F64>.new(:dense)
  expect load.record(hour(1), [:set("a", 0.5), :set("b", 0.0 / 0.0)]) fails :not_a_number(1)
  expect load.latest() is none and load.score_at("a", hour(1)) is none

  load.record(hour(1), [:set("a", 0.0), :set("b", -0.0), :set("c", F64.infinity())])
  expect load.rank_at("a", hour(1)) == 2 and load.rank_at("b", hour(1)) == 2
}

test "a NaN inside a score is refused too" {
  var table = Ranking<Text, (Int, F64)>.new(:competition)
  expect table.record(hour(1), [:set("a", (3, 0.0 / 0.0))]) fails :not_a_number(0)
}

type Team = rovers | united | city

test "keys needn't have an order, and scores needn't be numbers" {
  var league = Ranking<Team, (Int, Int)>.new(:competition)
  league.record(hour(1), [:set(:rovers, (3, 1)), :set(:united, (3, 4)), :set(:city, (1, 9))])
  expect Team.all.filter_map(team => league.rank_at(team, hour(1))) == [2, 1, 3]

  var laps = Ranking<Int, Duration>.new(:competition, :lowest_first)
  laps.record(hour(1), [:set(44, 81s), :set(16, 80.5s)])
  expect laps.rank_at(16, hour(1)) == 1
}

test "a tie isn't lost by repeating a score, or by leaving it only partway through a batch" {
  var chart = Ranking<Text>.new(:first_to_score)
  chart.record(hour(1), [:set("bo", 1), :set("ann", 5)])
  chart.record(hour(2), [:set("bo", 5)])
  chart.record(hour(3), [:set("ann", 5)])
  chart.record(hour(4), [:remove("ann"), :set("ann", 9), :set("ann", 5)])
  expect chart.rank_at("ann", hour(each(1..=4))) == 1

  chart.record(hour(5), [:set("ann", 9)])
  chart.record(hour(6), [:set("ann", 5)])
  expect chart.rank_at("ann", hour(6)) == 2
}

test "a key that came and went within a batch doesn't win a later tie by it" {
  var chart = Ranking<Text>.new(:first_to_score)
  chart.record(hour(0), [:set("bo", 1), :remove("bo")])
  chart.record(hour(1), [:set("ann", 2)])
  chart.record(hour(2), [:set("ann", 5), :set("bo", 5)])
  expect chart.stays("ann", hours(1, 9), top: 1) == [hours(1, 9)]
  expect chart.rank_at("bo", hour(2)) == 2
}

test "newcomers who tie are listed by the changes that gave them the scores that they kept" {
  var chart = Ranking<Text>.new(:first_to_score)
  chart.record(hour(0), [:set("bo", 1), :set("ann", 5), :set("bo", 5)])
  expect chart.rank_at("ann", hour(0)) == 1

  chart.record(hour(0), [:set("ann", 5)])
  expect chart.rank_at("ann", hour(0)) == 1
}

fn tied_chart(ties: Ties) -> Ranking<Text> {
  var chart = Ranking<Text>.new(ties)
  chart.record(hour(0), [:set("ann", 9), :set("bo", 7), :set("cy", 7), :set("di", 5)])
  chart
}

test "a page that starts inside a tie keeps its ranks, and one past the end is empty" {
  chart = tied_chart(:competition)
  expect chart.page_at(hour(0), offset: 2, limit: Int.max_value())
    == [Row { rank: 2, key: "cy", score: 7 }, Row { rank: 4, key: "di", score: 5 }]
  expect chart.page_at(hour(0), offset: each(4, Int.max_value()), limit: 10).is_empty()
  expect chart.page_at(hour(-1), offset: 0, limit: 10).is_empty()
}

test "a caller's mistake panics, and doesn't get an empty answer" {
  chart = tied_chart(:competition)
  negative = each(-1, -1000)
  sim.allow_panics(4)
  expect tasks.isolated(
    () => chart.page_at(hour(0), offset: negative, limit: 10)
  ) fails tasks.StopReport { .. }
  expect tasks.isolated(
    () => chart.page_at(hour(0), offset: 9, limit: negative)
  ) fails tasks.StopReport { .. }
  expect tasks.isolated(
    () => chart.stays("nobody", hours(0, 1), top: negative + 1)
  ) fails tasks.StopReport { .. }
  expect tasks.isolated(() => chart.history("nobody", hours(0, negative))) fails tasks.StopReport {
    ..,
  }
}

test "the tie rule decides who is in the top when a tie crosses its edge" {
  expect tied_chart(:competition).top_at(hour(0), top: 2).size == 3
  expect tied_chart(:modified_competition).top_at(hour(0), top: 2).size == 1
  expect tied_chart(:dense).top_at(hour(0), top: 3).size == 4
  expect tied_chart(:first_to_score).top_at(hour(0), top: 2).size == 2
}

test "the top is the best ten, unless the caller says otherwise" {
  var chart = Ranking<Int>.new(each(Ties.all))
  for place in 1..=12 { chart.record(hour(0), [:set(place, -place)]) }

  best_ten = List.filled_by(10, i => i + 1)
  period = hours(0, 1)
  expect chart.top_at(hour(0)).map(row => row.key) == best_ten
  expect chart.ever_in_top(period).map(held => held.key) == best_ten
  expect chart.mostly_in_top(period).map(held => held.key) == best_ten
  expect chart.always_in_top(period) == best_ten
  expect chart.ever_in_top_during([period]).map(held => held.key) == best_ten
  expect chart.mostly_in_top_during([period]).map(held => held.key) == best_ten
  expect chart.always_in_top_during([period]) == best_ten
  expect chart.stays(10, period) == [period] and chart.stays(11, period).is_empty()
  expect chart.longest_stay(10, period) == period and chart.longest_stay(11, period) is none
}

test "a history shows changes that only others caused, and skips an absence" {
  var chart = Ranking<Text>.new(:competition)
  chart.record(hour(1), [:set("ann", 5)])
  chart.record(hour(2), [:set("bo", 8)])
  chart.record(hour(3), [:set("bo", 9)])
  chart.record(hour(4), [:remove("bo")])
  chart.record(hour(5), [:remove("ann")])
  chart.record(hour(6), [:set("ann", 5)])
  expect chart.history("ann", hours(0, 8)) == [
    Stint { period: hours(1, 2), rank: 1, score: 5 },
    Stint { period: hours(2, 4), rank: 2, score: 5 },
    Stint { period: hours(4, 5), rank: 1, score: 5 },
    Stint { period: hours(6, 8), rank: 1, score: 5 },
  ]

  expect chart.history("ann", hours(3, 3)).is_empty()
  expect chart.history("nobody", hours(0, 8)).is_empty()
}

test "a stay in the top ten survives moves within it, and ends when others push the key out" {
  var chart = Ranking<Int>.new(:competition)
  chart.record(hour(0), [:set(0, 0)])
  for rival in 1..=10 { chart.record(hour(rival), [:set(rival, rival)]) }
  chart.record(hour(20), [:remove(4)])
  expect chart.stays(0, hours(0, 25)) == [hours(0, 10), hours(20, 25)]
  expect chart.longest_stay(0, hours(0, 30)) == hours(0, 10)
  expect chart.longest_stay(0, hours(1, 30)) == hours(20, 30)
  expect chart.longest_stay(0, hours(10, 20)) is none
  expect chart.longest_stay(99, hours(0, 30)) is none
}

test "a lead that exists only partway through a batch neither counts nor breaks a stay" {
  var chart = Ranking<Text>.new(each(Ties.all))
  chart.record(hour(0), [:set("ann", 5), :set("bo", 3)])
  chart.record(hour(1), [:set("bo", 6), :set("ann", 8)])
  chart.record(hour(2), [:set("bo", 9)])
  chart.record(hour(2), [:set("ann", 11)])
  expect chart.stays("bo", hours(0, 3), top: 1).is_empty()
  expect chart.stays("ann", hours(0, 3), top: 1) == [hours(0, 3)]
  expect chart.history("bo", hours(0, 3)).map(stint => stint.rank) == [2, 2, 2]
}

test "most of a period means over half of its time, however many batches that is" {
  var chart = Ranking<Text>.new(:competition)
  chart.record(hour(0), [:set("ann", 5)])
  for n in 3..8 { chart.record(hour(n), [:set("bo", 10 + n)]) }
  chart.record(hour(8), [:remove("bo")])
  expect chart.mostly_in_top(hours(0, 10), top: 1).is_empty()

  longer = Period { from: hour(0), until: hour(10) + 1us }
  expect chart.mostly_in_top(longer, top: 1) == [Tenure { key: "ann", time: 5h + 1us }]
  expect chart.always_in_top(longer, top: 1).is_empty()
  expect chart.always_in_top(longer, top: 2) == ["ann"]
}

test "a period can cover all of time" {
  var chart = Ranking<Text>.new(:first_to_score)
  chart.record(first_moment, [:set("ann", Int.min_value())])
  chart.record(last_moment, [:set("bo", Int.max_value())])

  expect chart.mostly_in_top(all_time, top: 1)
    == [Tenure { key: "ann", time: last_moment - first_moment }]
  expect chart.longest_stay("ann", all_time, top: Int.max_value()) == all_time
  expect chart.rank_at("ann", last_moment) == 2
}

test "a large tie that keeps crossing the edge of the top is credited in full" {
  var load = Ranking<Int>.new(:competition)
  load.record(hour(0), List.filled_by(3000, key => Change<Int>.set(key, 0)))
  for n in 1..3000 { load.record(hour(n), [:set(0, n % 2)]) }

  tenures = load.ever_in_top(hours(0, 3000), top: 1)
  expect tenures.size == 3000 and tenures[0] == Tenure { key: 0, time: 3000h }
  expect tenures[1..].all(held => held.time == 1500h)
}

// test/lookups.sh counts the work that these questions take.
test "a long run of changes at the bottom leaves the top as it was" {
  var chart = Ranking<Int>.new(:competition)
  chart.record(hour(0), List.filled_by(1000, i => Change<Int>.set(i + 1, i + 1)))
  for n in 1..=5000 { chart.record(hour(n), [:set(1, -n)]) }

  whole = hours(0, 5001)
  expect chart.history(1000, whole) == [Stint { period: whole, rank: 1, score: 1000 }]
  expect chart.stays(1000, whole) == [whole]
  expect chart.ever_in_top(whole) == List.filled_by(10, i => Tenure { key: 991 + i, time: 5001h })
}

fn bytes_for_each_batch(edit chart: Ranking<Int>, change_for: fn(Int) -> Change<Int>) -> Int {
  start = chart.latest() else hour(0)
  allocated = sim.bytes_allocated(() => {
    for n in 1..=100 { chart.record(start + n * 1h, [change_for(n)]) }
  })

  allocated / 100
}

test "a new score, an arrival or a departure in a large ranking takes only a little memory" {
  var chart = Ranking<Int>.new(each(Ties.all))
  chart.record(hour(0), List.filled_by(20_000, key => Change<Int>.set(key, key)))

  // A copy of the order would need 160,000 bytes for its pointers alone.
  expect 0 < bytes_for_each_batch(edit chart, n => :set(n * 150, 20_000 + n)) < 5000

  // Each of these shifts all the ranks below it. Keys leave, then come back, and then new ones
  // lead.
  expect 0 < bytes_for_each_batch(edit chart, n => :remove(n * 150 + 1)) < 5000
  expect 0 < bytes_for_each_batch(edit chart, n => :set(n * 150 + 1, n * 150)) < 5000
  expect 0 < bytes_for_each_batch(edit chart, n => :set(-n, 30_000 + n)) < 5000
}

test "several changes inside a large tie take only a little memory, even if some are overridden" {
  var chart = Ranking<Int>.new(each(Ties.all))
  chart.record(hour(0), List.filled_by(20_000, key => Change<Int>.set(key, key % 2)))

  changes: List<Change<Int>> = [:set(-1, 0), :set(2, 1), :remove(3), :set(-1, 1), :set(2, 0)]
  now = hour(each(0, 1))
  expect 0 < sim.bytes_allocated(() => chart.record(now, changes)) < 5000 * changes.size
}

test "a change doesn't copy a long past" {
  var chart = Ranking<Int>.new(each(Ties.all))
  for n in 0..5000 { chart.record(hour(n), [:set(0, n)]) }

  expect 0 < bytes_for_each_batch(edit chart, n => :set(0, -n)) < 1000
}

test "keys that only came in batches that were taken back aren't kept" {
  var chart = Ranking<Text>.new(:competition)
  chart.record(hour(0), [:set("ann", 1)])
  chart.record(hour(1), [
    :set("bo", 1),
    :set("cy", 1),
    :set("bo", 2),
    :remove("cy"),
    :remove("ann"),
  ])
  chart.take_back(hour(1))
  expect chart.keys == ["ann"] and chart.ids.keys() == ["ann"] and chart.timeline.careers.size == 1
}

fn sizes(chart: Ranking<Int>) -> List<Int> {
  timeline = chart.timeline
  [chart.keys.size, chart.ids.size, timeline.batch_times.size, timeline.move_count()]
}

test "however often it's corrected, a ranking keeps as much as one that was recorded correctly" {
  var wrong = Ranking<Int>.new(each(Ties.all)), right = copy wrong
  for n in 0..100 {
    wrong.record(hour(n), [:set(0, n), :set(1, n), :set(2, n)])
    right.record(hour(n), [:set(0, n), :set(1, 5), :set(3, 7)])
  }

  changes: List<Change<Int>> = [:set(1, 5), :remove(2), :set(3, 6), :set(3, 7)]
  for _ in 0..3 {
    wrong.correct(changes.map(change => Correction { period: hours(0, 100), change }))
    expect sizes(wrong) == sizes(right)
  }
}

test "a correction frees the room of the changes that it removes" {
  var chart = Ranking<Int>.new(:competition)
  for n in 0..5000 { chart.record(hour(n), [:set(0, n)]) }
  chart.correct([Correction { period: hours(1, 5000), change: :set(0, 0) }])

  // Kept room would spare it from growing its lists again.
  var right = Ranking<Int>.new(:competition)
  for n in 0..5000 { right.record(hour(n), [:set(0, 0)]) }
  expect bytes_for_each_batch(edit chart, n => :set(0, n))
    >= bytes_for_each_batch(edit right, n => :set(0, n))
}

// Measures all of a ranking's lists and maps, by copying them. A copy shares the trees, which
// test/overridden.sh measures.
fn kept(chart: Ranking<Int>) -> List<Int> {
  var copies = List<Ranking<Int>>()
  sizes(chart) + [sim.bytes_allocated(() => copies.push(chart))]
}

test "replacing the whole chart keeps as much as recording just what changed" {
  var scores = List.filled_by(1000, i => Change<Int>.set(i + 1, i + 1))
  removals = List.filled_by(1000, i => Change<Int>.remove(i + 1))
  var chart = Ranking<Int>.new(:competition)
  chart.record(hour(0), scores)

  var lean = copy chart
  for n in 1..=100 {
    scores[n - 1] = :set(n, 2000 + n)
    chart.record(hour(n), removals + scores)
    lean.record(hour(n), [scores[n - 1]])
  }

  expect chart.page_at(hour(100), offset: 0, limit: 3).map(row => row.key) == [100, 99, 98]
  expect chart.rank_at(1000, hour(100)) == 101
  expect chart.longest_stay(1, hours(0, 101)) == hours(1, 11)
  expect kept(chart) == kept(lean)
}

test "a chart that's stamped with its day keeps as much as each day's last batch" {
  var chart = Ranking<Int>.new(:competition), lean = copy chart
  for day in 0..5 {
    for j in 1..=100 {
      scores = List.filled_by(1000, i => Change<Int>.set(i + 1, (i + 1) * j + day))
      chart.record(hour(24 * day), scores)
      if j == 100 { lean.record(hour(24 * day), scores) }
    }
  }

  chart.record(hour(120), [])
  lean.record(hour(120), [])
  expect chart.history(1000, hours(0, 120)) == List.filled_by(5, day => {
    Stint { period: hours(24 * day, 24 * day + 24), rank: 1, score: 100_000 + day }
  })

  expect kept(chart) == kept(lean)
}

test "overridden changes order the newcomers, but not the keys that had already appeared" {
  var chart = Ranking<Text>.new(:first_to_score)
  chart.record(hour(0), [
    :set("ann", 5),
    :set("bo", 5),
    :remove("ann"),
    :set("ann", 5),
    :set("cy", 5),
    :set("bo", 5),
  ])

  removals: List<Change<Text>> = [:remove("ann"), :remove("bo"), :remove("cy")]
  chart.record(hour(1), removals + [:set("cy", 5), :set("ann", 5), :set("bo", 5)])
  chart.record(hour(2), removals)
  chart.record(hour(2), [:set("cy", 5), :set("ann", 5), :set("bo", 6)])
  chart.record(hour(2), [:set("bo", 5)])
  chart.record(hour(3), [])
  expect chart.page_at(hour(each(0, 1, 3)), 0, 10).map(row => row.key) == ["bo", "ann", "cy"]
  expect chart.history("bo", hours(0, 10)) == [Stint { period: hours(0, 10), rank: 1, score: 5 }]
}

// Records just the differences between one hour of a ranking and the next.
fn with_real_changes(chart: Ranking<Int>, ties: Ties, key_count: Int) -> Ranking<Int> {
  var lean = Ranking<Int>.new(ties)
  for now in chart.timeline.batch_times {
    changed = List
      .filled_by(key_count, key => key)
      .filter(key => { chart.score_at(key, now) != chart.score_at(key, now - 1h) })

    lean.record(now, changed.map(key => change_to(key, chart.score_at(key, now))))
  }

  lean
}

// A copy of a map has as large a hash table as the original, which may once have held more keys.
fn trimmed(take chart: Ranking<Int>) -> Ranking<Int> {
  chart.ids = Map.of_pairs(chart.ids.into_list())
  chart
}

fn random_change(edit rng: random.Rng, key_count: Int) -> Change<Int> {
  change_to(rng.below(key_count), if rng.below(3) == 0 { none } else { rng.below(3) })
}

test "once there's a later batch, a ranking keeps only the changes that counted" (seed: u16) {
  var rng = random.new(seed), now = 0
  (ties, key_count) = (Ties.all[rng.below(4)], 1 + rng.below(30))
  var chart = Ranking<Int>.new(ties)
  for _ in 0..10 {
    for _ in 0..=rng.below(6) {
      chart.record(
        hour(now),
        List.filled_by(rng.below(12), _ => random_change(edit rng, key_count)),
      )
    }

    from = rng.below(now + 2)
    period = hours(min(from, now), from + rng.below(3))
    match rng.below(6) {
      0 => chart.take_back(hour(from))
      1 => chart.correct([Correction { period, change: random_change(edit rng, key_count) }])
      else => {}
    }

    // The later batch is sometimes taken back, so that the moment before it can get more.
    chart.record(hour(now + 1), [])
    expect kept(trimmed(chart)) == kept(trimmed(with_real_changes(chart, ties, key_count)))
    if rng.below(3) == 0 { chart.take_back(hour(now + 1)) } else { now += 1 }
  }
}

test "keys that come and go at one moment leave no room behind" {
  var chart = Ranking<Int>.new(:competition)
  chart.record(hour(0), [:set(-1, 0)])

  var lean = copy chart
  chart.record(hour(1), List.filled_by(5000, key => Change<Int>.set(key, key)))
  chart.record(hour(1), List.filled_by(5000, key => Change<Int>.remove(key)))
  lean.record(hour(1), [])

  // Kept room would spare it from growing its lists again.
  expect bytes_for_each_batch(edit chart, n => :set(n, n))
    >= bytes_for_each_batch(edit lean, n => :set(n, n))
  expect kept(chart) == kept(lean)
}
