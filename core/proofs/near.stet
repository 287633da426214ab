// Words for the invariants in near.stet.

part of near

spec fn is_near_in_row(batch: Batch, hazard: Hazard, side: Side, row: Int, near: u8) -> Bool {
  0 <= row < side.rows() and every k in 0..lanes {
    has_bit(near, k) == is_near(batch, side.way_at(batch, row, k), hazard)
  }
}

spec fn reach_in(batch: Batch, side: Side, row: Size, k: Lane) -> Reach {
  require row < side.rows()

  Reach(
    batch.azimuth,
    side.azimuth[row].get(batch.azimuth, k),
    side.checked[row].ticks[k] * batch.tick_time,
  )
}

spec fn Reach.is_within(self, low: F64, high: F64) -> Bool {
  not (@lowest < low or @highest > high)
}
