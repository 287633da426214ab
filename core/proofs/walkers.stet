// Words for the invariants in walkers.stet.

part of walkers

spec fn Walks.are_at(self, batch: Batch, tick: Row, now: Places) -> Bool {
  opaque

  every k in 0..lanes {
    identical(now.get(k), @get(batch, k).locate(batch, tick[k] * batch.tick_time))
  }
}

spec fn Walks.have_bearings(self, batch: Batch, now: Places, bearings: Bearings) -> Bool {
  opaque

  every k in 0..lanes {
    identical(bearings.get(k), @get(batch, k).bearing(now.get(k)))
  }
}

spec fn Walks.have_approaches(
  self,
  batch: Batch,
  is_circle: Bool,
  tick: Row,
  approaches: Approaches,
) -> Bool {
  opaque

  every k in 0..lanes {
    identical(approaches.get(k), @get(batch, k).approach(batch, is_circle, tick[k]))
  }
}

// Each lane will finish where it would have from its first tick.
spec fn Walks.are_on_course(self, batch: Batch, is_circle: Bool, tick: Row) -> Bool {
  opaque

  every k in 0..lanes {
    walk = @get(batch, k)
    identical(walk.finish(batch, is_circle, tick[k]), walk.finish(batch, is_circle, @first_tick[k]))
  }
}

spec fn Walks.have_finished(
  self,
  batch: Batch,
  is_circle: Bool,
  tick: Row,
  approaches: Approaches,
) -> Bool {
  opaque

  @have_approaches(batch, is_circle, tick, approaches) and every k in 0..lanes {
    identical(@get(batch, k).finish(batch, is_circle, tick[k]), tick[k])
  }
}

// The busy rows that aren't `left` have new approaches, and the idle ones have kept theirs.
spec fn are_approached(
  batch: Batch,
  rows: [Walks],
  is_circle: Bool,
  tick: [Row; rows_at_once],
  approaches: [Approaches; rows_at_once],
  before: [Approaches; rows_at_once],
  busy: u64,
  left: Bits,
) -> Bool {
  rows.size <= rows_at_once and every at, walks in rows {
    if has_bit(busy, at) {
      left.has(at) or walks.have_approaches(batch, is_circle, tick[at], approaches[at])
    } else {
      not left.has(at) and identical(approaches[at], before[at])
    }
  }
}

// Ticks only grow, and there are only so many floats for them to grow through.
spec fn floats_left(tick: Row) -> Int {
  claim 0 <= result <= lanes << 64

  tick.sum(each => u64.max_value() - each.ordered_bits())
}

spec fn all_floats_left(ticks: [Row; rows_at_once]) -> Int {
  claim 0 <= result <= (rows_at_once * lanes) << 64

  ticks.sum(tick => floats_left(tick))
}
