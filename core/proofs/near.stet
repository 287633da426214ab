// Words for the invariants in near.stet.

part of near

spec fn is_near_in_row(
  batch: Batch,
  hazard: Hazard,
  elevation: [Profiles],
  side: Side,
  row: Int,
  near: u8,
) -> Bool {
  elevation.size == side.azimuth.size and 0 <= row < elevation.size and every k in 0..lanes {
    has_bit(near, k) == is_near(batch, side.way_at(batch, elevation, row, k), hazard)
  }
}

spec fn reach_in(batch: Batch, side: Side, row: Size, k: Lane) -> Reach {
  require row < side.azimuth.size

  Reach(
    batch.azimuth,
    side.azimuth[row].get(batch.azimuth, k),
    side.ticks[row][k] * batch.tick_time,
  )
}

spec fn Reach.is_within(self, low: F64, high: F64) -> Bool {
  not (@lowest < low or @highest > high)
}
