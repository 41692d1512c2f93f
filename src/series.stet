// A value that changes over time, and can be read as it was at any moment.

// The value from `since` until the next step.
pub data Step<T: Owned> { since: Moment, value: T }

pub type Series<T: Owned> { pub readonly initial: T, internal readonly steps: List<Step<T>> }
  claim every j in 0..@steps.size {
    every i in 0..j { @steps[i].since < @steps[j].since }
  }

pub fn Series.new(take initial: T) -> Series<T> {
  claim result.steps.is_empty()
  claim every time: Moment { identical(result.at(time), old initial) }

  Series { initial, steps: [] }
}

// Counts the steps that have taken effect by a moment, including one at that very moment.
pub fn Series.steps_by(self, time: Moment) -> Size {
  claim result <= @steps.size
  claim every i, step in @steps { (i < result) == (step.since <= time) }

  if @is_settled_by(time) { return @steps.size }
  @steps.partition_point(step => step.since <= time)
}

// Whether there's no step after this moment.
pub fn Series.is_settled_by(self, time: Moment) -> Bool {
  last = @steps.last() else return true
  last.since <= time
}

pub fn Series.at(self, time: Moment) -> read T { @after_steps(@steps_by(time)) }

// Returns the value that held until this moment, whatever was set at it.
pub fn Series.just_before(self, time: Moment) -> read T {
  claim identical(result, if time - 1us < time { @at(time - 1us) } else { @initial })

  var count = @steps_by(time)
  if count > 0 and @steps[count - 1].since == time { count -= 1 }
  @after_steps(count)
}

pub fn Series.first_step_where(self, passes: pure fn(T) -> Bool) -> read Step<T>? {
  @steps.first_where(step => passes(step.value))
}

internal fn Series.after_steps(self, count: Int) -> read T {
  if count == 0 { @initial } else { @steps[count - 1].value }
}

// Sets the value from a moment on. A value that was set at that same moment leaves no trace.
internal fn Series.set(edit self, since: Moment, take value: T) {
  proved require @is_settled_by(since)
  claim @is_settled_by(since) and @adds_step_to(old self, since)
  claim every time: Moment {
    if time < since {
      identical(@at(time), (old self).at(time))
    } else {
      identical(@at(time), old value)
    }
  }

  if @steps.last()?.since == since { _ = @steps.pop() }
  @steps.push(Step { since, value })
}

// Removes the steps at a moment or later, so that the value before them goes on holding.
internal fn Series.take_back(edit self, from: Moment) {
  claim @is_cut_from(old self, from)

  @steps.truncate(@steps.partition_point(step => step.since < from))
}

internal fn Series.free_spare_room(edit self) {
  claim identical(self, old self)

  @steps.shrink_to_fit()
}

// The moment of the step that's in force, or none if there hasn't been one yet.
pub spec fn Series.last_step_by(self, time: Moment) -> Moment? {
  claim if result is some(since) {
    since <= time and any step in @steps { step.since == since }
  }

  @steps.get(@steps_by(time) - 1)?.since
}

// Whether this has a step, keeps the moments of another series' steps, and adds none but `since`.
pub spec fn Series.adds_step_to(self, earlier: Series<T>, since: Moment) -> Bool {
  @steps.size >= max(1, earlier.steps.size)
    and every i, step in @steps { step.since == (earlier.steps.get(i)?.since else since) }
}

// Whether this is another series without its steps from a moment on.
pub spec fn Series.is_cut_from(self, whole: Series<T>, from: Moment) -> Bool {
  identical(@initial, whole.initial)
    and @steps.size <= whole.steps.size
    and (every i, step in whole.steps { (i < @steps.size) == (step.since < from) })
    and (every i, step in @steps { step.since == whole.steps[i].since })
    and every time: Moment {
      identical(@at(time), if time < from { whole.at(time) } else { whole.just_before(from) })
    }
}
