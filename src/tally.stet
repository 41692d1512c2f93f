// Credits spans to the keys that were in the top during them.
//
// That takes a meter, which visits the whole top once, and every move from its first span to its
// last. So several periods share one where that's less work, and their spans wait for it in a run.

part of totals

type Tally<S: Owned + Copy + Ordered> {
  times: Map<Id, Duration> = Map(),       // What has been credited so far.
  runs: Map<Int, List<Span<S>>> = Map(),  // What's waiting, by `size_class`.
}

// Adds the spans of one period, which is later than those before it.
fn Tally.add(edit self, timeline: Timeline<S>, take spans: List<Span<S>>) {
  proved require are_in_order(spans) and every span in spans { @ends_by(span.period.from) }
  proved require @is_sound() and every id: Id {
    @micros(timeline, id) + micros_admitted(spans, timeline, id) <= longest_micros
  }

  claim @is_sound() and every id: Id {
    @micros(timeline, id)
      == (old self).micros(timeline, id) + micros_admitted(old spans, timeline, id)
  }

  claim every end: Moment {
    if (old self).ends_by(end) and every span in old spans { span.period.until <= end } {
      @ends_by(end)
    }
  }

  size = spans.max_by(span => span.size)?.size else return
  edit run = @runs.get_or_insert(size_class(size), [])
  if not is_worth_joining(timeline, run, spans, size) {
    add_up(edit @times, timeline, run)
    run.clear()
  }

  run.append(spans)
}

// Credits the runs that are still waiting, and returns each key's total.
fn Tally.finish(take self, timeline: Timeline<S>) -> Map<Id, Duration> {
  proved require @is_sound() and every id: Id { @micros(timeline, id) <= longest_micros }
  claim every id: Id { credited(result, id) == (old self).micros(timeline, id) }

  for _, run in @runs {
    invariant every id: Id {
      credited(@times, id) >= 0
        and credited(@times, id) + micros_waiting(_rest.entry_list(), timeline, id)
          == (old self).micros(timeline, id)
    }

    add_up(edit @times, timeline, run)
  }

  @times
}

// Periods only share a run if their tops are within a factor of two in size, so that one with a
// small top neither interrupts the run of a huge tie nor is slowed by it.
fn size_class(top_size: Size) -> Int { top_size.bit_width() }

// A period whose top is no larger than this never joins a run. Visiting its top takes about as long
// as counting the moves would, just to find out whether joining pays.
const small_top = 32

// At worst, crediting a move takes about as long as visiting this many entries of the top.
const entries_per_move = 4

// Whether following the moves from a run to the end of a period's spans is quicker than visiting
// that period's top, of `size` entries. Those inside the period count too, since the run's lower
// cutoffs may make them slower to credit.
fn is_worth_joining<S: Owned + Copy + Ordered>(
  timeline: Timeline<S>,
  run: [Span<S>],
  spans: [Span<S>],
  size: Size,
) -> Bool {
  proved require are_in_order(run + spans)

  if size <= small_top { return false }

  earlier = run.last()?.period.from else return false
  later = spans.last()?.period.from else return false
  timeline.moves_between(earlier, later).size <= size / entries_per_move
}

// Credits each key with the spans in which it was no lower than the cutoff.
//
// A tie can take any number of keys in and out of the top at each batch, so this doesn't follow
// their stays. It reads a meter when an entry is added and again when it's removed, and credits its
// key with the difference.
fn add_up<S: Owned + Copy + Ordered>(
  edit times: Map<Id, Duration>,
  timeline: Timeline<S>,
  spans: [Span<S>],
) {
  proved require are_in_order(spans)
  proved require every id: Id {
    0 <= credited(times, id) <= longest_micros - micros_admitted(spans, timeline, id)
  }

  claim every id: Id {
    credited(times, id) == credited(old times, id) + micros_admitted(spans, timeline, id)
  }

  start = spans.first()?.period.from else return
  var meter = Meter.new(timeline.standings_at(start).order, spans.map(span => span.cutoff))
  var now = start
  for done, span in spans {
    invariant meter.order == timeline.order()
      and every later in spans { meter.cutoffs.has(later.cutoff) }
    invariant every i in done..spans.size {
      now <= spans[i].period.from
        and meter.elapsed_micros() <= (spans[i].period.from - start).micros()
    }

    // A key's time so far is what it has been credited with, and the reading of its present entry.
    invariant every id: Id {
      credited(times, id) + meter.micros(timeline.entry_if_any(id, now))
        == credited(old times, id) + micros_admitted(spans[..done], timeline, id)
        <= credited(old times, id) + meter.elapsed_micros()
    }

    credit_moves(edit times, meter, timeline, now, span.period.from)
    meter.run(span.cutoff, span.period.length())
    now = span.period.from
  }

  credit_remaining(edit times, meter, timeline, now)
}

// Credits the entries that were removed between two moments, and debits those that were added.
fn credit_moves<S: Owned + Copy + Ordered>(
  edit times: Map<Id, Duration>,
  meter: Meter<S>,
  timeline: Timeline<S>,
  earlier: Moment,
  later: Moment,
) {
  proved require earlier <= later
  proved require every id: Id {
    0 <= credited(times, id) + meter.micros(timeline.entry_if_any(id, earlier)) <= longest_micros
  }

  claim every id: Id {
    credited(times, id) + meter.micros(timeline.entry_if_any(id, later))
      == credited(old times, id) + meter.micros(timeline.entry_if_any(id, earlier))
  }

  moves = timeline.moves_between(earlier, later)
  for done, move in moves {
    invariant every id: Id {
      before = timeline.entry_if_any(id, earlier)
      credited(times, id) + meter.micros(replayed(moves[..done], id, before))
        == credited(old times, id) + meter.micros(before)
    }

    if move.removed is some(entry) { credit(edit times, entry.id, meter.reading(entry)) }
    if move.added is some(entry) { credit(edit times, entry.id, -meter.reading(entry)) }
  }
}

// Credits the entries that are present at a moment. Those below the lowest cutoff have no time.
fn credit_remaining<S: Owned + Copy + Ordered>(
  edit times: Map<Id, Duration>,
  meter: Meter<S>,
  timeline: Timeline<S>,
  now: Moment,
) {
  proved require meter.order == timeline.order()
  proved require every id: Id {
    credited(times, id) + meter.micros(timeline.entry_if_any(id, now)) <= longest_micros
  }

  claim every id: Id {
    credited(times, id) == credited(old times, id) + meter.micros(timeline.entry_if_any(id, now))
  }

  lowest_cutoff = meter.cutoffs.first() else return
  standings = timeline.standings_at(now)
  entries = standings.entries.slice(0, standings.count_through(lowest_cutoff))
  for done, entry in entries {
    invariant every id: Id {
      credited(times, id)
        == credited(old times, id)
          + if timeline.entry_if_any(id, now) is some(present) and entries[..done].has(present) {
            meter.micros(present)
          } else {
            0
          }
    }

    credit(edit times, entry.id, meter.reading(entry))
  }
}

fn credit(edit times: Map<Id, Duration>, id: Id, time: Duration) {
  if time != 0s { times.get_or_insert(id, 0s) += time }
}
