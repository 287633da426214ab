// One step along a row of moves, each toward its own zone.
//
// A step is a long chain of results that each wait for the last. So it's cut into stages, and
// several rows go through one stage before any starts the next.

import math { pi }

import ./lanes { Lane, Row, Slot, lanes, lanes_where, row_of }
import ./near { Hazard }
import ./profile { Departure, Profile, Span, greater, lesser }
import ./sky { Bearing, Cone }
import ./solve { Profiles }
import ./ways { Batch, Side }

// A way, and the index of a zone that it's near.
pub data Pair { slot: Slot, near: Size }

// Ticks are whole numbers, kept as floats so that all rows have the same width.
pub data Walkers {
  azimuth: Track = Track {},
  elevation: Track = Track {},
  sin_elevation: Row = [0.0; lanes],
  cos_elevation: Row = [0.0; lanes],
  chord: Row = [0.0; lanes],
  tick: Row = [0.0; lanes],
  last_tick: Row = [0.0; lanes],

  // The bearing from the circle's center, at this tick.
  distance: Row = [0.0; lanes],
  by_azimuth: Row = [0.0; lanes],
  by_elevation: Row = [0.0; lanes],

  // How the gap to the zone can close, from this tick on. It's 0 for a lane that's inside.
  gap: Row = [0.0; lanes],
  speed: Row = [0.0; lanes],
}

// One axis's profile, the zone's range on that axis, and the axis's state at this tick.
pub data Track {
  profiles: Profiles = Profiles {},
  lowest: Row = [0.0; lanes],
  highest: Row = [0.0; lanes],
  position: Row = [0.0; lanes],
  speed: Row = [0.0; lanes],
}

inline fn Track.range(self, k: Lane) -> Span { Span { lowest: @lowest[k], highest: @highest[k] } }

inline fn Track.load(edit self, k: Lane, profile: Profile, range: Span) {
  @profiles.set(k, profile)
  (@lowest[k], @highest[k]) = (range.lowest, range.highest)
}

pub inline fn Walkers.load(
  edit self,
  k: Lane,
  batch: Batch,
  elevation: [Profiles],
  side: Side,
  slot: Slot,
  near: Hazard,
) {
  (row, lane) = (slot / lanes, slot % lanes)
  @azimuth.load(k, side.azimuth[row].get(batch.azimuth, lane), near.zone.azimuths)
  @elevation.load(k, elevation[row].get(batch.elevation, lane), near.zone.elevations)
  (@tick[k], @last_tick[k]) = (near.soonest * batch.ticks_per_second, side.ticks[row][lane])
  if near.zone.cone is some(cone) {
    (@sin_elevation[k], @cos_elevation[k], @chord[k]) =
      (cone.sin_elevation, cone.cos_elevation, cone.chord)
  }
}

// Leaves out the ticks after either axis has gone past the zone. A spare lane gets no ticks.
pub inline fn Walkers.begin(edit self, batch: Batch, used: Int) {
  for k in 0..lanes {
    end_time = @last_tick[k] * batch.tick_time
    gone = lesser(
      @azimuth.gone_by(k, batch.azimuth, end_time),
      @elevation.gone_by(k, batch.elevation, end_time),
    )
    @tick[k] = lesser(@tick[k].floor(), @last_tick[k])
    @last_tick[k] = if k < used {
      lesser(@last_tick[k], gone * batch.ticks_per_second)
    } else {
      -1.0
    }
  }
}

// After this time, the axis is too close to its meeting to be in the range.
inline fn Track.gone_by(self, k: Lane, from: Departure, end_time: F64) -> F64 {
  profile = @profiles.get(from, k)
  apart = @range(k).gap(profile.meeting()) - profile.stray_at_meeting(end_time)
  if apart > 0.0 { profile.meeting_time() - apart * from.drive.per_speed } else { F64.infinity() }
}

pub inline fn Walkers.locate(edit self, batch: Batch) {
  time = row_of(k => @tick[k] * batch.tick_time)
  @azimuth.locate(batch.azimuth, time)
  @elevation.locate(batch.elevation, time)
}

inline fn Track.locate(edit self, from: Departure, time: Row) {
  for k in 0..lanes {
    now = @profiles.get(from, k).at(from.drive, time[k])
    (@position[k], @speed[k]) = (now.position, now.speed)
  }
}

// A gap, and a bound on the mean speed at which it can close. They're kept apart so that choosing
// the one that lasts longer takes no division.
data Approach { gap: F64, speed: F64 }

// A speed is never taken as less than this, so that it can divide a gap.
const crawl = 1e-30

// The gap is closing at `speed` now, which can grow by `acceleration` but never past `top_speed`.
inline fn Approach.new(gap: F64, speed: F64, acceleration: F64, top_speed: F64) -> Approach {
  // The factor keeps rounding from canceling the mean, if the gap is opening.
  open = greater(gap, 0.0)
  arriving = (2.0 * acceleration).mul_add(open, speed * speed * (1.0 + 1e-14)).sqrt()
  Approach { gap: open, speed: greater(lesser(0.5 * (speed + arriving), top_speed), crawl) }
}

// A lane is only in its zone once both gaps have closed.
inline fn Walkers.wait_for_both(edit self, k: Lane, a: Approach, b: Approach) {
  is_first_longer = a.gap * b.speed > b.gap * a.speed
  @gap[k] = if is_first_longer { a.gap } else { b.gap }
  @speed[k] = if is_first_longer { a.speed } else { b.speed }
}

pub inline fn Walkers.approach_rectangle(edit self, batch: Batch) {
  for k in 0..lanes {
    time = @tick[k] * batch.tick_time
    @wait_for_both(
      k,
      @azimuth.approach(k, batch.azimuth, time),
      @elevation.approach(k, batch.elevation, time),
    )
  }
}

inline fn Track.approach(self, k: Lane, from: Departure, time: F64) -> Approach {
  profile = @profiles.get(from, k)
  toward = if @position[k] < @lowest[k] { 1.0 } else { -1.0 }
  peak = if time < profile.cruise_start_time { profile.peak_speed } else { @speed[k] }
  top_speed = greater(greater(toward * @speed[k], toward * peak), toward * profile.target_speed)
  Approach(@range(k).gap(@position[k]), toward * @speed[k], from.drive.max_acceleration, top_speed)
}

pub inline fn Walkers.take_bearing(edit self) {
  for k in 0..lanes {
    cone = Cone {
      sin_elevation: @sin_elevation[k],
      cos_elevation: @cos_elevation[k],
      chord: @chord[k],
    }

    bearing =
      cone.bearing(@azimuth.position[k] - @azimuth.range(k).middle(), @elevation.position[k])
    (@distance[k], @by_azimuth[k], @by_elevation[k]) =
      (bearing.distance, bearing.by_azimuth, bearing.by_elevation)
  }
}

// The distance to a circle's center is always at least its part along the present bearing, which
// changes smoothly. So a step lands very near the edge, as one of Newton's method would.
pub inline fn Walkers.approach_circle(edit self, batch: Batch) {
  for k in 0..lanes {
    time = @tick[k] * batch.tick_time
    tilt_speed = @elevation.top_speed_after(k, time)
    top_speed = @azimuth.top_speed_after(k, time) + tilt_speed
    curving = top_speed * top_speed * (pi / 180.0)
    pull = @azimuth.pull_after(k, batch.azimuth, time, @by_azimuth[k])
      + @elevation.pull_after(k, batch.elevation, time, @by_elevation[k])

    // Like the bearing's slopes, these four are all multiplied by the distance.
    to_edge = Approach(
      gap: (@distance[k] - @chord[k]) * (180.0 / pi * @distance[k]),
      speed: -@by_azimuth[k].mul_add(@azimuth.speed[k], @by_elevation[k] * @elevation.speed[k]),
      acceleration: curving.mul_add(@distance[k], pull),
      top_speed: top_speed * @distance[k],
    )

    // This lets a move along the edge of a circle around the zenith take long steps.
    to_level = Approach { gap: @elevation.range(k).gap(@elevation.position[k]), speed: tilt_speed }
    @wait_for_both(k, to_level, to_edge)
  }
}

// A bound on the axis's speed for the rest of its move.
inline fn Track.top_speed_after(self, k: Lane, time: F64) -> F64 {
  peak = if time < @profiles.cruise_start_time[k] { @profiles.peak_speed[k].abs() } else { crawl }
  greater(greater(@speed[k].abs(), @profiles.target_speed[k].abs()), peak)
}

// The most that the axis's remaining ramps can speed up the closing of a gap, which grows by
// `slope` as the axis's angle does.
inline fn Track.pull_after(self, k: Lane, from: Departure, time: F64, slope: F64) -> F64 {
  profile = @profiles.get(from, k)
  by_last_ramp = profile.direction * from.drive.max_acceleration * slope
  by_first_ramp = if time < profile.cruise_start_time { -by_last_ramp } else { 0.0 }
  if time < profile.meeting_time() { greater(by_last_ramp, by_first_ramp) } else { 0.0 }
}

// Returns false once every lane is in its zone, or has no ticks left to look at. A lane that's
// finished stays where it is, so more steps make no difference to it.
pub inline fn Walkers.advance(edit self, batch: Batch) -> Bool {
  next = row_of(k => {
    later = @tick[k] + greater((@gap[k] * batch.ticks_per_second / @speed[k]).ceil(), 1.0)
    if (@gap[k] > 0.0) & (later <= @last_tick[k]) { later } else { @tick[k] }
  })

  moved = lanes_where(k => next[k] > @tick[k])
  @tick = next
  moved != 0
}

pub inline fn Walkers.inside(self) -> u8 { lanes_where(k => @gap[k] <= 0.0) }
