// The steps of recording part of the past again, which both dropping overridden changes and
// correcting do. Each works out its batches, clears the old ones away, and adds the new ones with
// their newcomers last.

part of rankings

// Takes back the batches from a moment on, and frees the room of about `count` changes.
fn Ranking.clear_from(edit self, start: Moment, count: Int) {
  claim every time: Moment {
    @has_batch_at(time) == (time < start and (old self).has_batch_at(time))
  }

  claim @is_cut_from(old self, start) and (old self).continues(self, start)

  @take_back(start)
  prove every key: K {
    every time: Moment {
      @score_at(key, time) == (old self).score_left(start, key, time)
    }
  } by {
    cut_leaves_score(old self, self, start, key, time)
  }

  @free_room_of(count)
}

// Frees the room of so many changes that were taken back, unless that would copy a longer past.
fn Ranking.free_room_of(edit self, count: Int) {
  claim identical(@keys, old @keys) and identical(@timeline, old @timeline)
  claim every key: K { @ids.get(key) == (old @ids).get(key) }

  if @timeline.move_count() > count { return }

  @keys.shrink_to_fit()
  @ids.shrink_to_fit()
  @timeline.free_spare_room()
}

// Puts a batch's newcomers last, by seniority, since they get their ids in the order of the batch.
// The others stay in the order in which they were recorded, since that decides which rows their
// moves disturb.
fn newcomers_last<T: Copy>(
  batch: [T],
  is_newcomer: pure fn(T) -> Bool,
  seniority_of: pure fn(T) -> Int,
) -> List<T> {
  batch.sorted_by(item => if is_newcomer(item) { seniority_of(item) } else { -1 })
}
