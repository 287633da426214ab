// One step along a row of moves, each toward its own zone.

import math { pi }

import ./lanes { Lane, Row, Slot, lanes, lanes_where, row_of }
import ./near { Near }
import ./profile { Departure, Profile, greater, lesser }
import ./sky { Cone, Range }
import ./solve { Profiles }
import ./ways { Batch, Side }

// A way, and the index of a zone that it's near.
pub data Pair { slot: Slot, near: Size }

// Ticks are whole numbers, kept as floats so that all rows have the same width.
pub data Walkers {
  azimuth: Profiles,
  elevation: Profiles,
  azimuths: Ranges,
  elevations: Ranges,
  sin_elevation: Row,
  cos_elevation: Row,
  chord: Row,
  tick: Row,
  last_tick: Row,
  inside: u8 = 0,
}

pub data Ranges { middle: Row, half_width: Row }

inline fn Ranges.get(self, k: Lane) -> Range {
  Range { middle: @middle[k], half_width: @half_width[k] }
}

pub inline fn Walkers.new(
  batch: Batch,
  elevation: [Profiles],
  side: Side,
  near: [Near],
  pairs: [Pair],
) -> Walkers {
  var turning = Profiles {}, tilting = Profiles {}
  var azimuths = Ranges { middle: [0.0; lanes], half_width: [0.0; lanes] }, elevations = azimuths
  var sin_elevation = [0.0; lanes], cos_elevation = [0.0; lanes], chord = [0.0; lanes]
  var tick = [0.0; lanes], last_tick = [0.0; lanes]
  for k in 0..lanes {
    // Spare lanes repeat the last pair.
    pair = pairs[min(k, pairs.size - 1)]
    (row, lane) = (pair.slot / lanes, pair.slot % lanes)
    turning.set(k, side.azimuth[row].get(batch.azimuth, lane))
    tilting.set(k, elevation[row].get(batch.elevation, lane))
    last_tick[k] = side.ticks[row][lane]
    tick[k] = near[pair.near].first_tick
    zone = near[pair.near].zone
    (azimuths.middle[k], azimuths.half_width[k]) = (zone.azimuths.middle, zone.azimuths.half_width)
    (elevations.middle[k], elevations.half_width[k]) =
      (zone.elevations.middle, zone.elevations.half_width)
    if zone.cone is some(cone) {
      (sin_elevation[k], cos_elevation[k], chord[k]) =
        (cone.sin_elevation, cone.cos_elevation, cone.chord)
    }
  }

  for k in 0..lanes {
    end_time = last_tick[k] * batch.tick_time
    gone = lesser(
      gone_by(batch.azimuth, turning.get(batch.azimuth, k), azimuths.get(k), end_time),
      gone_by(batch.elevation, tilting.get(batch.elevation, k), elevations.get(k), end_time),
    )
    tick[k] = lesser(tick[k], last_tick[k])
    last_tick[k] = lesser(last_tick[k], gone * batch.ticks_per_second)
  }

  Walkers {
    azimuth: turning,
    elevation: tilting,
    azimuths,
    elevations,
    sin_elevation,
    cos_elevation,
    chord,
    tick,
    last_tick,
  }
}

// After this time, an axis is too close to its meeting to be in the range.
inline fn gone_by(from: Departure, profile: Profile, range: Range, end_time: F64) -> F64 {
  apart = range.gap(profile.meeting) - profile.stray_at_meeting(end_time)
  if apart > 0.0 { profile.meeting_time() - apart * from.drive.per_speed } else { F64.infinity() }
}

// A gap, and a bound on the mean speed at which it can close. They're kept apart so that choosing
// the one that lasts longer takes no division.
data Approach { gap: F64, speed: F64 }

inline fn longer(a: Approach, b: Approach) -> Approach {
  is_first = a.gap * b.speed > b.gap * a.speed
  Approach {
    gap: if is_first { a.gap } else { b.gap },
    speed: if is_first { a.speed } else { b.speed },
  }
}

// A speed is never taken as less than this, so that it can divide a gap.
const crawl = 1e-30

// The gap is closing at `speed` now, which can grow by `acceleration` but never past `top_speed`.
inline fn Approach.new(gap: F64, speed: F64, acceleration: F64, top_speed: F64) -> Approach {
  // The factor keeps rounding from canceling the mean, if the gap is opening.
  open = greater(gap, 0.0)
  arriving = (acceleration * open).mul_add(2.0, speed * speed * (1.0 + 1e-14)).sqrt()
  Approach { gap: open, speed: greater(lesser(0.5 * (speed + arriving), top_speed), crawl) }
}

// Each returns true once every lane is in its zone, or has no ticks left to look at.
pub inline fn Walkers.step_to_rectangle(edit self, batch: Batch) -> Bool {
  var gap = [0.0; lanes], speed = [0.0; lanes]
  for k in 0..lanes {
    time = @tick[k] * batch.tick_time
    both = longer(
      approach_range(batch.azimuth, @azimuth.get(batch.azimuth, k), @azimuths.get(k), time),
      approach_range(batch.elevation, @elevation.get(batch.elevation, k), @elevations.get(k), time),
    )
    (gap[k], speed[k]) = (both.gap, both.speed)
  }

  @advance(batch, gap, speed)
}

inline fn approach_range(from: Departure, profile: Profile, range: Range, time: F64) -> Approach {
  now = profile.at(from.drive, time)
  toward = if now.position < range.middle { 1.0 } else { -1.0 }
  peak = if time < profile.cruise_start_time { profile.peak_speed } else { now.speed }
  top_speed = greater(greater(toward * now.speed, toward * peak), toward * profile.target_speed)
  Approach(range.gap(now.position), toward * now.speed, from.drive.max_acceleration, top_speed)
}

// The distance to a circle's center is at least what it measures along today's bearing, which
// changes smoothly. So a step lands very near the edge, as one of Newton's method would.
pub inline fn Walkers.step_to_circle(edit self, batch: Batch) -> Bool {
  var gap = [0.0; lanes], speed = [0.0; lanes]
  for k in 0..lanes {
    time = @tick[k] * batch.tick_time
    (turning, tilting) = (@azimuth.get(batch.azimuth, k), @elevation.get(batch.elevation, k))
    azimuth = turning.at(batch.azimuth.drive, time)
    elevation = tilting.at(batch.elevation.drive, time)
    cone = Cone {
      sin_elevation: @sin_elevation[k],
      cos_elevation: @cos_elevation[k],
      chord: @chord[k],
    }

    bearing = cone.bearing(azimuth.position - @azimuths.middle[k], elevation.position)

    // Like the bearing's slopes, these four are all multiplied by the distance.
    tilt_speed = top_speed_after(tilting, time, elevation.speed)
    top_speed = top_speed_after(turning, time, azimuth.speed) + tilt_speed
    curving = top_speed * top_speed * (pi / 180.0)
    pull = pull_after(turning, time, bearing.by_azimuth).mul_add(
      batch.azimuth.drive.max_acceleration,
      pull_after(tilting, time, bearing.by_elevation) * batch.elevation.drive.max_acceleration,
    )
    to_edge = Approach(
      gap: (bearing.distance - cone.chord) * (180.0 / pi) * bearing.distance,
      speed: -bearing.by_azimuth.mul_add(azimuth.speed, bearing.by_elevation * elevation.speed),
      acceleration: curving.mul_add(bearing.distance, pull),
      top_speed: top_speed * bearing.distance,
    )

    // This lets a move along the edge of a circle around the zenith take long steps.
    to_level = Approach { gap: @elevations.get(k).gap(elevation.position), speed: tilt_speed }
    both = longer(to_level, to_edge)
    (gap[k], speed[k]) = (both.gap, both.speed)
  }

  @advance(batch, gap, speed)
}

// A bound on an axis's speed for the rest of its move.
inline fn top_speed_after(profile: Profile, time: F64, speed: F64) -> F64 {
  peak = if time < profile.cruise_start_time { profile.peak_speed.abs() } else { crawl }
  greater(greater(speed.abs(), profile.target_speed.abs()), peak)
}

// The most that the ramps still to come can speed the closing of a gap, for each unit of the
// axis's acceleration. The gap grows by `slope` as the axis's angle does.
inline fn pull_after(profile: Profile, time: F64, slope: F64) -> F64 {
  by_last_ramp = profile.direction * slope
  by_first_ramp = if time < profile.cruise_start_time { -by_last_ramp } else { 0.0 }
  if time < profile.meeting_time() { greater(by_last_ramp, by_first_ramp) } else { 0.0 }
}

// A lane that's finished stays where it is, so more steps make no difference to it.
inline fn Walkers.advance(edit self, batch: Batch, gap: Row, speed: Row) -> Bool {
  next = row_of(k => @tick[k] + greater((gap[k] * batch.ticks_per_second / speed[k]).ceil(), 1.0))
  going = lanes_where(k => (gap[k] > 0.0) & (next[k] <= @last_tick[k]))
  @tick = row_of(k => if (gap[k] > 0.0) & (next[k] <= @last_tick[k]) { next[k] } else { @tick[k] })
  @inside = lanes_where(k => gap[k] <= 0.0)
  going == 0
}
