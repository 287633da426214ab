// Words for the invariants in near.stet, and lemmas about ways that end in a zone.

part of near

spec fn is_near_in_row(batch: Batch, hazard: Hazard, side: Side, row: Int, near: u8) -> Bool {
  0 <= row < side.rows() and every k in 0..lanes {
    has_bit(near, k) == is_near(batch, side.way_at(batch, row, k), hazard)
  }
}

spec fn reach_in(batch: Batch, side: Side, row: Size, k: Lane) -> Reach {
  require row < side.rows()

  Reach(
    batch.azimuth,
    side.azimuth[row].get(batch.azimuth, k),
    side.checked[row].ticks[k] * batch.tick_time,
  )
}

spec fn Reach.is_within(self, low: F64, high: F64) -> Bool {
  not (@lowest < low or @highest > high)
}

pub proof fn ending_in_is_near(
  batch: Batch,
  way: Way,
  azimuth: F64,
  elevation: F64,
  hazard: Hazard,
) {
  require way.rests_on(batch, azimuth, elevation), hazard.zone.holds(azimuth, elevation)
  claim is_near(batch, way, hazard)

  end_time = way.ticks * batch.tick_time
  reach_holds_end(
    batch.azimuth, way.azimuth, azimuth, end_time, hazard.zone.azimuths, hazard.soonest,
  )
  reach_holds_end(
    batch.elevation, way.elevation, elevation, end_time, hazard.zone.elevations, hazard.soonest,
  )
}

proof fn reach_holds_end(
  from: Departure,
  profile: Profile,
  angle: F64,
  end_time: F64,
  range: Span,
  time: F64,
) {
  require from.is_usable(), profile.rests_on(angle), 0.0 <= end_time <= 1e23
  require range.lowest <= angle <= range.highest
  claim Reach(from, profile, end_time).may_be_in(range, time)

  resting_meets(from, profile, angle, end_time)
  reach = Reach(from, profile, end_time)
  prove reach.meeting == angle and reach.stray == 1e-6
  prove reach.meeting - reach.stray <= angle <= reach.meeting + reach.stray
  prove reach.lowest <= angle <= reach.highest
  reach_holds_meeting(reach, range, time)
}

proof fn reach_holds_meeting(reach: Reach, range: Span, time: F64) {
  require reach.meeting.abs() <= 3600.0, reach.stray >= 0.0
  require reach.lowest <= reach.meeting <= reach.highest
  require range.lowest <= reach.meeting <= range.highest
  claim reach.may_be_in(range, time)
}
