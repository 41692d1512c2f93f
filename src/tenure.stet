// Works out who was in the top during a period, and for how long.

import ./period { Period }
import ./rules { Rank }
import ./standings { Id }
import ./timeline { Timeline }

// Returns a key's unbroken stays in the top, oldest first.
pub fn stays<S: Owned + Copy + Ordered>(
  timeline: Timeline<S>,
  id: Id,
  period: Period,
  top: Rank,
) -> List<Period> {
  var found = List<Period>()
  timeline.versions.each_during(period, (span, standings) => {
    entry = timeline.entry_at(id, span.from) else return
    if standings.rank_of(entry) <= top { add_stay(edit found, span) }
  })

  found
}

// Adds a stay, or lengthens the last one if this only continues it.
fn add_stay(edit found: List<Period>, next: Period) {
  if edit found.last() is some(last) and last.until == next.from {
    last.until = next.until
  } else {
    found.push(next)
  }
}
