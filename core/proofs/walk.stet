// Lemmas for why a way that comes to rest in a zone is found in it. Its walk can't finish outside
// the zone before the first tick of the stop, and in the stop it's at that place of rest.

part of walk

pub proof fn finishes_inside(
  batch: Batch,
  way: Way,
  azimuth: F64,
  elevation: F64,
  hazard: Hazard,
  tick: F64,
) {
  require way.rests_on(batch, azimuth, elevation), hazard.zone.holds(azimuth, elevation)
  require 0.0 <= tick <= 1e16
  decreases u64.max_value() - tick.ordered_bits()

  spec walk = Walk(way, hazard).trimmed(batch)
  spec is_circle = hazard.zone.cone is not none
  claim walk.approach(batch, is_circle, walk.finish(batch, is_circle, tick)).is_inside()

  approach = walk.approach(batch, is_circle, tick)
  if tick > way.ticks {
    stop_is_inside(batch, way, azimuth, elevation, hazard, tick)
  } else if not approach.is_inside() {
    stop_is_not_trimmed(batch, way, azimuth, elevation, hazard)
    gap_is_a_number(batch, walk, is_circle, tick * batch.tick_time)
    steps_on(batch, walk, tick, approach)
    finishes_inside(batch, way, azimuth, elevation, hazard, walk.next_tick(batch, tick, approach))
  }
}

proof fn stop_is_inside(
  batch: Batch,
  way: Way,
  azimuth: F64,
  elevation: F64,
  hazard: Hazard,
  tick: F64,
) {
  require way.rests_on(batch, azimuth, elevation), hazard.zone.holds(azimuth, elevation)
  require way.ticks < tick <= 1e16

  spec walk = Walk(way, hazard).trimmed(batch)
  claim walk.approach(batch, hazard.zone.cone is not none, tick).is_inside()

  (end_time, time) = (way.ticks / batch.ticks_per_second, (tick - way.ticks) * batch.tick_time)
  prove 1e-7 <= batch.tick_time <= 2e6
  prove 0.0 <= time <= 1e23
  resting_stays(batch.azimuth.drive, way.azimuth, azimuth, end_time, time)
  resting_stays(batch.elevation.drive, way.elevation, elevation, end_time, time)
  zeros_are_alike(walk.cone, hazard.zone.azimuths.middle(), azimuth, elevation)
  stop = Walk {
    ..walk,
    azimuth: Track { ..walk.azimuth, profile: way.azimuth.stop(batch.azimuth.drive, end_time) },
    elevation: Track {
      ..walk.elevation,
      profile: way.elevation.stop(batch.elevation.drive, end_time),
    },
  }

  now = stop.locate(batch, time)
  prove now.azimuth.position == azimuth and now.elevation.position == elevation
  no_gap_inside(hazard.zone.azimuths, now.azimuth.position)
  no_gap_inside(hazard.zone.elevations, now.elevation.position)
  if hazard.zone.cone is none {
    prove stop.approach_rectangle(batch, time, now).is_inside()
  } else {
    bearing = stop.bearing(now)
    middle = hazard.zone.azimuths.middle()
    prove identical(stop.azimuth.range.middle(), middle)
    prove identical(now.azimuth.position, azimuth + 0.0)
      and identical(now.elevation.position, elevation + 0.0)
    prove identical(
      bearing.distance,
      walk.cone.bearing(azimuth + 0.0 - middle, elevation + 0.0).distance,
    )
    prove walk.cone.bearing(azimuth - middle, elevation).distance <= walk.cone.chord
    prove bearing.distance <= stop.cone.chord
    distance_is_not_negative(walk.cone, azimuth + 0.0 - middle, elevation + 0.0)
    circle_has_no_gap(batch, stop, time, now, bearing)
  }
}

proof fn no_gap_inside(range: Span, angle: F64) {
  require range.lowest <= angle <= range.highest, angle.abs() <= 3600.0
  claim range.gap(angle) <= 0.0
}

proof fn circle_has_no_gap(batch: Batch, walk: Walk, time: F64, now: Place, bearing: Bearing) {
  require 0.0 <= bearing.distance <= walk.cone.chord
  require walk.elevation.range.gap(now.elevation.position) <= 0.0
  claim walk.approach_circle(batch, time, now, bearing).is_inside()

  prove not ((bearing.distance - walk.cone.chord) * (180.0 / pi * bearing.distance) > 0.0)
}

proof fn stop_is_not_trimmed(batch: Batch, way: Way, azimuth: F64, elevation: F64, hazard: Hazard) {
  require way.rests_on(batch, azimuth, elevation), hazard.zone.holds(azimuth, elevation)
  claim Walk(way, hazard).trimmed(batch).last_tick >= way.ticks + 1.0

  walk = Walk(way, hazard)
  end_time = way.ticks * batch.tick_time
  prove 0.0 <= end_time <= 1e23
  is_never_gone(batch.azimuth, walk.azimuth, azimuth, end_time)
  is_never_gone(batch.elevation, walk.elevation, elevation, end_time)
  stop_time = greater(batch.azimuth.max_stop_time(0.0), batch.elevation.max_stop_time(0.0))
  prove 1e-21 <= batch.azimuth.max_stop_time(0.0) <= 1e18
  prove 1e-21 <= batch.elevation.max_stop_time(0.0) <= 1e18
  prove (stop_time * batch.ticks_per_second).ceil() >= 1.0
  prove way.ticks + (stop_time * batch.ticks_per_second).ceil() >= way.ticks + 1.0
  prove F64.infinity() * batch.ticks_per_second == F64.infinity()
}

proof fn is_never_gone(from: Departure, track: Track, angle: F64, end_time: F64) {
  require from.is_usable(), track.profile.rests_on(angle), 0.0 <= end_time <= 1e23
  require track.range.lowest <= angle <= track.range.highest
  claim identical(track.gone_by(from, end_time), F64.infinity())

  resting_meets(from, track.profile, angle, end_time)
  no_gap_inside(track.range, track.profile.meeting())
}

proof fn gap_is_a_number(batch: Batch, walk: Walk, is_circle: Bool, time: F64) {
  claim not walk.approach_at(batch, is_circle, time).gap.is_nan()
}

proof fn steps_on(batch: Batch, walk: Walk, tick: F64, approach: Approach) {
  require 0.0 <= tick <= walk.end_tick < F64(max_ticks), walk.last_tick >= walk.end_tick + 1.0
  require approach.gap > 0.0
  claim tick < walk.next_tick(batch, tick, approach) <= 1e16

  one_more_is_later(tick)
  step = greater((approach.gap * batch.ticks_per_second / approach.speed).ceil(), 1.0)
  prove tick + step >= tick + 1.0
}

proof fn one_more_is_later(tick: F64) {
  require 0.0 <= tick < F64(max_ticks)
  claim tick < tick + 1.0 <= 1e16

  n = tick.floor().to_int_clamped(0, max_ticks)
  prove F64(n) + 1.0 == F64(n + 1)
  prove tick + 1.0 >= F64(n) + 1.0
}
