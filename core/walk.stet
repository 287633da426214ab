// Steps along one way toward one hazard, to find the first tick at which it's inside. That may be
// a tick of the move or of the stop after it.
//
// A walk doesn't visit every tick. It measures its gap to the zone, and passes over the ticks in
// which it couldn't close that gap. That finds just what visiting them would.
//
// These functions are inlined into loops over lanes (walkers.stet), so each `if` in them only
// chooses between values. Ticks are whole numbers, kept as floats so that all rows have one width.

part proofs/walk

import math { pi }

import ./mount { max_ticks }
import ./near { Hazard }
import ./profile { Departure, Profile, Span, greater, lesser, resting_meets, resting_stays }
import ./sky { Bearing, Cone, distance_is_not_negative, zeros_are_alike }
import ./ways { Batch, Way }

// One axis's profile, and the zone's range on that axis.
pub data Track { profile: Profile, range: Span }

// A rectangle has no use for the cone. The move ends at `end_tick`, and the walk at `last_tick`.
pub data Walk { azimuth: Track, elevation: Track, cone: Cone, end_tick: F64, last_tick: F64 }

pub inline fn Walk.new(way: Way, hazard: Hazard) -> Walk {
  Walk {
    azimuth: Track { profile: way.azimuth, range: hazard.zone.azimuths },
    elevation: Track { profile: way.elevation, range: hazard.zone.elevations },
    cone: hazard.zone.cone else Cone { sin_elevation: 0.0, cos_elevation: 0.0, chord: 0.0 },
    end_tick: way.ticks,
    last_tick: F64.infinity(),
  }
}

// Leaves out the ticks after either axis has gone past the zone, or both are sure to be at rest.
pub inline fn Walk.trimmed(self, batch: Batch) -> Walk {
  end_time = @end_tick * batch.tick_time
  gone =
    lesser(@azimuth.gone_by(batch.azimuth, end_time), @elevation.gone_by(batch.elevation, end_time))
  stop_time = greater(
    batch.azimuth.max_stop_time(@azimuth.profile.target_speed),
    batch.elevation.max_stop_time(@elevation.profile.target_speed),
  )

  at_rest = @end_tick + (stop_time * batch.ticks_per_second).ceil()
  Walk { ..self, last_tick: lesser(gone * batch.ticks_per_second, at_rest) }
}

// After this time, the axis is too close to its meeting to be in the range.
inline fn Track.gone_by(self, from: Departure, end_time: F64) -> F64 {
  apart = @range.gap(@profile.meeting()) - @profile.stray_at_meeting(from, end_time)
  if apart > 0.0 { @profile.meeting_time() - apart * from.drive.per_speed } else { F64.infinity() }
}

// The tick at which a walk finishes: in its zone, or with no ticks left to look at.
pub spec fn Walk.finish(self, batch: Batch, is_circle: Bool, tick: F64) -> F64 {
  decreases u64.max_value() - tick.ordered_bits()
  claim identical(result, tick) or tick < result <= @last_tick

  // It never steps on from a tick that's inside.
  claim if @approach(batch, is_circle, tick).is_inside() { identical(result, tick) }

  next = @next_tick(batch, tick, @approach(batch, is_circle, tick))
  if next > tick { @finish(batch, is_circle, next) } else { tick }
}

// How the gap to the zone can close, from a tick to the end of the move or stop that it's in.
pub spec fn Walk.approach(self, batch: Batch, is_circle: Bool, tick: F64) -> Approach {
  opaque

  if @is_stopping(tick) { return @approach_in_stop(batch, is_circle, tick) }
  @approach_at(batch, is_circle, tick * batch.tick_time)
}

pub inline fn Walk.is_stopping(self, tick: F64) -> Bool { tick > @end_tick }

// The stop is walked like a move of its own.
pub inline fn Walk.approach_in_stop(self, batch: Batch, is_circle: Bool, tick: F64) -> Approach {
  end_time = @end_tick / batch.ticks_per_second
  var stop = self
  stop.azimuth.profile = @azimuth.profile.stop(batch.azimuth.drive, end_time)
  stop.elevation.profile = @elevation.profile.stop(batch.elevation.drive, end_time)
  stop.approach_at(batch, is_circle, (tick - @end_tick) * batch.tick_time)
}

pub inline fn Walk.approach_at(self, batch: Batch, is_circle: Bool, time: F64) -> Approach {
  now = @locate(batch, time)
  if is_circle {
    @approach_circle(batch, time, now, @bearing(now))
  } else {
    @approach_rectangle(batch, time, now)
  }
}

// Where an axis is, and how fast it's going.
pub data Motion { position: F64, speed: F64 }
pub data Place { azimuth: Motion, elevation: Motion }

pub inline fn Track.locate(self, from: Departure, time: F64) -> Motion {
  now = @profile.at(from.drive, time)
  Motion { position: now.position, speed: now.speed }
}

pub inline fn Walk.locate(self, batch: Batch, time: F64) -> Place {
  Place {
    azimuth: @azimuth.locate(batch.azimuth, time),
    elevation: @elevation.locate(batch.elevation, time),
  }
}

// A gap, and a bound on the mean speed at which it can close. They're kept apart so that choosing
// the one that lasts longer takes no division.
pub data Approach { gap: F64, speed: F64 }

// A speed is never taken as less than this, so that it can divide a gap.
const crawl = 1e-30

// The gap is closing at `speed` now, which can grow by `acceleration` but never past `top_speed`.
inline fn Approach.new(gap: F64, speed: F64, acceleration: F64, top_speed: F64) -> Approach {
  // The factor keeps rounding from canceling the mean, if the gap is opening.
  open = greater(gap, 0.0)
  arriving = (2.0 * acceleration).mul_add(open, speed * speed * (1.0 + 1e-14)).sqrt()
  Approach { gap: open, speed: greater(lesser(0.5 * (speed + arriving), top_speed), crawl) }
}

pub inline fn Approach.is_inside(self) -> Bool { @gap <= 0.0 }

// A walk that's finished stays where it is, so more steps make no difference to it.
pub inline fn Walk.next_tick(self, batch: Batch, tick: F64, approach: Approach) -> F64 {
  claim identical(result, tick) or tick < result <= @last_tick

  // What bounds the move doesn't bound its stop, so no step passes the stop's first tick.
  leap = tick + greater((approach.gap * batch.ticks_per_second / approach.speed).ceil(), 1.0)
  later = if @is_stopping(tick) { leap } else { lesser(@end_tick + 1.0, leap) }
  if (approach.gap > 0.0) & (later <= @last_tick) { later } else { tick }
}

// A way is only in a zone once both gaps have closed.
inline fn wait_for_both(a: Approach, b: Approach) -> Approach {
  is_first_longer = a.gap * b.speed > b.gap * a.speed
  Approach {
    gap: if is_first_longer { a.gap } else { b.gap },
    speed: if is_first_longer { a.speed } else { b.speed },
  }
}

pub inline fn Walk.approach_rectangle(self, batch: Batch, time: F64, now: Place) -> Approach {
  claim if @azimuth.range.holds(now.azimuth.position)
      and @elevation.range.holds(now.elevation.position) {
    result.is_inside()
  }

  wait_for_both(
    @azimuth.approach(batch.azimuth, time, now.azimuth),
    @elevation.approach(batch.elevation, time, now.elevation),
  )
}

inline fn Track.approach(self, from: Departure, time: F64, now: Motion) -> Approach {
  toward = if now.position < @range.lowest { 1.0 } else { -1.0 }
  peak = if time < @profile.cruise_start_time { @profile.peak_speed } else { now.speed }
  top_speed = greater(greater(toward * now.speed, toward * peak), toward * @profile.target_speed)
  Approach(@range.gap(now.position), toward * now.speed, from.drive.max_acceleration, top_speed)
}

pub inline fn Walk.bearing(self, now: Place) -> Bearing {
  @cone.bearing(now.azimuth.position - @azimuth.range.middle(), now.elevation.position)
}

// The distance to a circle's center is always at least its part along the present bearing, which
// changes smoothly. So a step lands very near the edge, as one of Newton's method would.
pub inline fn Walk.approach_circle(
  self,
  batch: Batch,
  time: F64,
  now: Place,
  bearing: Bearing,
) -> Approach {
  claim if 0.0 <= bearing.distance <= @cone.chord <= 3.0
      and @elevation.range.holds(now.elevation.position) {
    result.is_inside()
  }

  tilt_speed = @elevation.top_speed_after(time, now.elevation)
  top_speed = @azimuth.top_speed_after(time, now.azimuth) + tilt_speed
  curving = top_speed * top_speed * (pi / 180.0)
  pull = @azimuth.pull_after(batch.azimuth, time, bearing.by_azimuth)
    + @elevation.pull_after(batch.elevation, time, bearing.by_elevation)

  // Like the bearing's slopes, these four are all multiplied by the distance.
  to_edge = Approach(
    gap: (bearing.distance - @cone.chord) * (180.0 / pi * bearing.distance),
    speed: -bearing.by_azimuth.mul_add(
      now.azimuth.speed,
      bearing.by_elevation * now.elevation.speed,
    ),
    acceleration: curving.mul_add(bearing.distance, pull),
    top_speed: top_speed * bearing.distance,
  )

  // This lets a move along the edge of a circle around the zenith take long steps.
  to_level = Approach { gap: @elevation.range.gap(now.elevation.position), speed: tilt_speed }
  wait_for_both(to_level, to_edge)
}

// A bound on the axis's speed for the rest of its move.
inline fn Track.top_speed_after(self, time: F64, now: Motion) -> F64 {
  peak = if time < @profile.cruise_start_time { @profile.peak_speed.abs() } else { crawl }
  greater(greater(now.speed.abs(), @profile.target_speed.abs()), peak)
}

// The most that the axis's remaining ramps can speed up the closing of a gap, which grows by
// `slope` as the axis's angle does.
inline fn Track.pull_after(self, from: Departure, time: F64, slope: F64) -> F64 {
  by_last_ramp = @profile.direction * from.drive.max_acceleration * slope
  by_first_ramp = if time < @profile.cruise_start_time { -by_last_ramp } else { 0.0 }
  if time < @profile.meeting_time() { greater(by_last_ramp, by_first_ramp) } else { 0.0 }
}
