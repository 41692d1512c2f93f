// Times a large ranking. Each batch nudges one score, which is the case that shares the least.
import random
import rankings { Change, Correction, Period, Ranking, Ties }

const key_count = 100_000
const batch_count = 1_000_000
const lookup_count = 100_000

fn timed<E>(label: Str, work: fn() -> Int fails E) {
  start = Clock.monotonic()
  count = work()
  Console.print("{label}: {count} in {Clock.monotonic() - start}")
}

fn measure(ties: Ties, score_count: Int) {
  Console.print("\n{ties} ties, with about {score_count} possible scores")
  var rng = random.new(1), ranking = Ranking<Int>.new(ties)
  var scores = List.filled_by(key_count, _ => rng.below(score_count))
  ranking.record(
    Moment.epoch(),
    List.filled_by(key_count, key => Change<Int>.set(key, scores[key])),
  )

  start = Clock.monotonic()
  nudge = score_count / 100 + 1
  for second in 1..=batch_count {
    key = rng.below(key_count)
    scores[key] += rng.below(2 * nudge + 1) - nudge
    ranking.record(Moment.from_seconds(second), [:set(key, scores[key])])
  }

  Console.print("batches recorded: {batch_count} in {Clock.monotonic() - start}")

  times = List.filled_by(lookup_count, _ => Moment.from_seconds(rng.below(batch_count)))
  timed("past ranks", () => times.count(time => ranking.rank_at(rng.below(key_count), time) != 0))
  timed(
    "rows in pages of 10",
    () => times.sum(time => ranking.page_at(time, rng.below(key_count - 10), 10).size),
  )

  whole = Period { from: Moment.epoch(), until: Moment.from_seconds(batch_count + 1) }
  leader = ranking.page_at(whole.until, 0, 1)[0].key
  middling = ranking.page_at(whole.until, key_count / 2, 1)[0].key
  timed("stints of a middling key", () => ranking.history(middling, whole).size)
  timed("stays of the leader", () => ranking.stays(leader, whole).size)
  timed("keys ever in the top ten", () => ranking.ever_in_top(whole).size)
  for count in [30, 1000] { measure_listed_periods(ranking, count) }
  for count in [1000, 100_000] {
    recent = Period { ..whole, from: Moment.from_seconds(batch_count - count) }
    corrections =
      List.filled_by(1000, key => Correction { period: recent, change: Change<Int>.set(key, key) })
    timed("batches rewritten by 1,000 corrections", () => {
      ranking.correct(corrections)
      count
    })
  }

  timed("batches taken back one by one", () => {
    for n in 0..lookup_count { ranking.take_back(Moment.from_seconds(batch_count - n)) }
    lookup_count
  })

  timed("batches taken back at once", () => {
    ranking.take_back(Moment.epoch())
    batch_count - lookup_count + 1
  })
}

// The periods are evenly spaced, and cover a third of the batches.
fn measure_listed_periods(ranking: Ranking<Int>, count: Int) {
  step = batch_count / count * 1s
  periods = List.filled_by(count, n => {
    from = Moment.epoch() + n * step
    Period { from, until: from + step / 3 }
  })

  timed("keys in the top ten of {count} periods", () => ranking.ever_in_top_during(periods).size)
  timed(
    "their totals, asked separately",
    () => periods.sum(period => ranking.ever_in_top(period).size),
  )
}

// The idle servers share tenth place whenever only nine are busy, so they all keep crossing the
// edge.
fn measure_flickering_tie() {
  Console.print("\na tie of idle servers that enters and leaves the top 5,000 times")
  var load = Ranking<Int>.new(:competition)
  load.record(Moment.epoch(), List.filled_by(key_count, key => Change<Int>.set(key, Int(key < 9))))
  for second in 1..=10_000 {
    load.record(Moment.from_seconds(second), [:set(9, second % 2)])
  }

  whole = Period { from: Moment.epoch(), until: Moment.from_seconds(10_000) }
  timed("keys ever in the top ten", () => load.ever_in_top(whole).size)
}

// Each period lies inside the one before it, so they all overlap.
fn measure_nested_corrections() {
  Console.print("\none key's corrections, which all cover the same moment")
  var chart = Ranking<Int>.new(:competition)
  chart.record(Moment.from_seconds(batch_count), [])
  corrections = List.filled_by(batch_count / 2, n => Correction {
    period: Period { from: Moment.from_seconds(n), until: Moment.from_seconds(batch_count - n) },
    change: Change<Int>.set(0, n),
  })

  timed("corrections", () => {
    chart.correct(corrections)
    corrections.size
  })
}

// Each week the ten oldest of 100 songs leave, ten arrive, and all get a new score.
fn measure_weekly_chart() {
  Console.print("\na weekly chart of 100 songs, over 3,500 weeks")
  var rng = random.new(1), chart = Ranking<Int>.new(:competition)
  for week in 0..3500 {
    leaving = List.filled_by(10, i => Change<Int>.remove(10 * week - 10 + i))
    scores = List.filled_by(100, i => Change<Int>.set(10 * week + i, rng.below(1_000_000)))
    chart.record(Moment.from_seconds(week), leaving + scores)
  }

  whole = Period { from: Moment.epoch(), until: Moment.from_seconds(3500) }
  songs = List.filled_by(35_090, song => song)
  timed("longest stays", () => songs.filter_map(song => chart.longest_stay(song, whole)).size)
}

fn measure_replacing(removal_count: Int) {
  Console.print("\nbatches that remove {removal_count} keys, and set 10,000 to change one")
  var chart = Ranking<Int>.new(:competition)
  var changes = List.filled_by(removal_count, key => Change<Int>.remove(key))
    + List.filled_by(10_000, key => Change<Int>.set(key, key))
  timed("batches", () => {
    for n in 0..1000 {
      changes[removal_count + n] = :set(n, -n)
      chart.record(Moment.from_seconds(n), changes)
    }

    1000
  })
}

fn main() {
  measure(:competition, 1_000_000)
  measure(:dense, 1_000_000)
  measure(:dense, 10)
  measure_flickering_tie()
  measure_nested_corrections()
  measure_weekly_chart()
  for removal_count in [0, 10_000] { measure_replacing(removal_count) }
}
