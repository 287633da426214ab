// The motion of one axis during a move. It ramps from its starting speed to a peak, cruises if
// that peak is the speed limit, ramps to the target's speed, and then follows the target. There
// has to be room after the move for a stop, which is a ramp from the target's speed to rest.
//
// A ramp is the quickest change of speed that starts and ends with no acceleration: full jerk,
// then full acceleration if there's time to reach it, then full jerk the other way.
//
// The methods of Drive and Profile are inlined into loops over lanes, so each `if` in them only
// chooses between values.

part proofs/profile

import ./mount { Axis, rounding_margin }

// What a rough bound on a position allows for rounding, in degrees. It's far more than is needed.
pub const slack = 1e-6

pub data AxisState { position: F64, speed: F64, acceleration: F64 }

// An axis's limits, with the quotients that every ramp needs.
pub data Drive {
  max_speed: F64,
  max_acceleration: F64,
  max_jerk: F64,
  per_speed: F64,
  per_acceleration: F64,
  per_jerk: F64,

  // How long full jerk takes to reach full acceleration.
  jerk_time: F64,
}

// These ranges follow from those of a mount that's been checked.
pub spec fn Drive.is_usable(self) -> Bool {
  1e-6 <= @max_speed <= 1e9
    and 1e-6 <= @max_acceleration <= 1e9
    and 1e-6 <= @max_jerk <= 1e9
    and 1e-10 <= @per_speed <= 2e6
    and 1e-10 <= @per_acceleration <= 2e6
    and 1e-10 <= @per_jerk <= 2e6
    and 1e-16 <= @jerk_time <= 2e15
}

pub fn Drive.new(axis: Axis) -> Drive {
  claim if axis.is_usable(3600.0) { result.is_usable() }

  Drive {
    max_speed: axis.max_speed,
    max_acceleration: axis.max_acceleration,
    max_jerk: axis.max_jerk,
    per_speed: 1.0 / axis.max_speed,
    per_acceleration: 1.0 / axis.max_acceleration,
    per_jerk: 1.0 / axis.max_jerk,
    jerk_time: axis.max_acceleration / axis.max_jerk,
  }
}

// A range of angles, with its ends.
pub data Span { lowest: F64, highest: F64 }

pub inline fn Span.middle(self) -> F64 { 0.5 * (@lowest + @highest) }

// How far an angle is outside a span. It's positive only outside.
pub inline fn Span.gap(self, angle: F64) -> F64 { greater(@lowest - angle, angle - @highest) }

pub spec fn Span.holds(self, angle: F64) -> Bool { -1e6 <= @lowest <= angle <= @highest <= 1e6 }

// Whether an angle is inside a span by at least `depth`.
pub inline fn Span.covers(self, angle: F64, depth: F64) -> Bool {
  @lowest - angle <= -depth and angle - @highest <= -depth
}

pub inline fn Span.is_apart_from(self, other: Span) -> Bool {
  @lowest > other.highest or @highest < other.lowest
}

// An axis as a batch's moves begin.
pub data Departure {
  low: F64,
  high: F64,
  drive: Drive,
  start: F64,
  start_speed: F64,

  // No profile takes longer than this to meet a target inside the limits.
  longest_time: F64,

  // How long it takes to stop from full speed.
  longest_stop: F64,
}

pub spec fn Departure.is_usable(self) -> Bool {
  @drive.is_usable()
    and -3600.0 <= @low <= @start <= @high <= 3600.0
    and @start_speed.abs() <= @drive.max_speed
    and 0.0 <= @longest_time <= 1e21
    and 1e-20 <= @longest_stop <= 1e17
    and @bounds_every_stop()
}

pub spec fn Departure.bounds_every_stop(self) -> Bool {
  opaque

  every speed: F64 {
    if speed.abs() <= @drive.max_speed {
      braking_distance(@drive, speed).abs() <= @max_stop_distance(speed) <= 1e27
    }
  }
}

pub fn Departure.new(axis: Axis, start: F64, start_speed: F64) -> Departure {
  claim if axis.is_usable(3600.0)
      and axis.low <= start <= axis.high
      and start_speed.abs() <= axis.max_speed {
    result.is_usable()
  } by {
    stops_are_bounded(axis, result)
  }

  // A cruise covers at most the axis's travel, and what two of the longest ramps may have lost.
  drive = Drive(axis)
  longest_time =
    (axis.high - axis.low) * drive.per_speed + 4.0 * drive.ramp_time(2.0 * axis.max_speed)
  longest_stop = drive.ramp_time(axis.max_speed)
  Departure {
    low: axis.low,
    high: axis.high,
    drive,
    start,
    start_speed,
    longest_time,
    longest_stop,
  }
}

// A stop from this speed takes no longer, even with rounding. The exact time takes a square root.
pub inline fn Departure.max_stop_time(self, speed: F64) -> F64 {
  1.01 * lesser(@drive.long_ramp_time(speed.abs()), @longest_stop)
}

pub inline fn Departure.max_stop_distance(self, speed: F64) -> F64 {
  (0.5 * speed * @max_stop_time(speed)).abs()
}

// If this is false, the target stays outside the limits until after the axis would meet it.
pub inline fn Departure.may_reach(self, position: F64, speed: F64) -> Bool {
  claim if @is_usable() and position.abs() <= 3600.0 and speed.abs() <= 1e9 and not result {
    every time: F64 {
      if 0.0 <= time <= @longest_time { not (@low <= position + speed * time <= @high) }
    }
  }

  greater(@low - position, position - @high) <= speed.abs() * @longest_time + slack
}

// No move gets the axis into a range of angles sooner than this.
pub inline fn Departure.soonest_in(self, range: Span) -> F64 {
  distance = range.gap(@start) - slack
  if distance <= 0.0 { return 0.0 }

  speed = if range.lowest > @start { @start_speed } else { -@start_speed }
  ramp_time = @drive.ramp_time(@drive.max_speed - speed)
  ramp = 0.5 * (speed + @drive.max_speed) * ramp_time
  if distance >= ramp { return ramp_time + (distance - ramp) * @drive.per_speed }

  ahead = greater(speed, 0.0)
  arriving = (ahead * ahead + 2.0 * @drive.max_acceleration * distance).sqrt()
  distance / lesser(0.5 * (ahead + arriving), @drive.max_speed)
}

// The first ramp starts at time 0.
pub data Profile {
  // This is 1 if the first ramp raises the speed and the second lowers it, or else -1.
  direction: F64,

  start: F64,
  start_speed: F64,
  cruise_start_time: F64,
  peak_speed: F64,
  cruise_end_time: F64,
  last_ramp_time: F64,

  // Where the target is at time 0.
  target: F64,
  target_speed: F64,
}

// Its phases are in order, and its peak is within the speed limit.
pub spec fn Profile.is_sound(self, drive: Drive) -> Bool {
  0.0 <= @cruise_start_time <= @cruise_end_time
    and @last_ramp_time >= 0.0
    and @peak_speed.abs() <= drive.max_speed
    and @direction.abs() == 1.0
}

// It comes to rest on this angle, in a finite time.
pub spec fn Profile.rests_on(self, angle: F64) -> Bool {
  identical(@target, angle)
    and identical(@target_speed, 0.0)
    and angle.abs() <= 3600.0
    and 0.0 <= @cruise_end_time <= 1e24
    and 0.0 <= @meeting_time() <= 1e24
}

pub inline fn Profile.meeting_time(self) -> F64 { @cruise_end_time + @last_ramp_time }

pub inline fn Profile.target_at(self, time: F64) -> F64 { @target + @target_speed * time }

pub inline fn Profile.meeting(self) -> F64 { @target_at(@meeting_time()) }

// A position that's measured from a move's start or its meeting. Rounding it and then stepping from
// it would round twice, which could take a tiny move past the limit that it starts or ends on.
pub data Mark { base: F64, offset: F64 = 0.0 }

pub inline fn Mark.position(self) -> F64 { @base + @offset }

pub inline fn Mark.plus(self, step: F64) -> F64 { @base + (@offset + step) }

pub inline fn Profile.cruise_start(self) -> Mark {
  Mark { base: @start, offset: 0.5 * (@start_speed + @peak_speed) * @cruise_start_time }
}

// A move that only brakes ends its cruise at the start, or very nearly. Working back to there from
// the meeting could round to the far side of a limit that it starts on.
pub inline fn Profile.cruise_end(self) -> Mark {
  from_start = @cruise_start().offset + @peak_speed * (@cruise_end_time - @cruise_start_time)
  from_meeting = -0.5 * (@peak_speed + @target_speed) * @last_ramp_time
  only_brakes = @cruise_end_time < 1e-6 * @last_ramp_time
  Mark {
    base: if only_brakes { @start } else { @meeting() },
    offset: if only_brakes { from_start } else { from_meeting },
  }
}

// Unlike `min` and `max`, these are one instruction each, since they take no care over a NaN.
pub inline fn lesser(a: F64, b: F64) -> F64 {
  if a < b { a } else { b }
}

pub inline fn greater(a: F64, b: F64) -> F64 {
  if a > b { a } else { b }
}

// How long a ramp takes to change the speed by `change`.
pub inline fn Drive.ramp_time(self, change: F64) -> F64 {
  claim if @is_usable() and change >= 0.0 { result >= 0.0 }
  claim if @is_usable() and 0.0 <= change <= 1e10 { result <= 1e17 }
  claim if @is_usable() and 0.0 <= change <= 3e26 { result <= 1e33 }

  by_jerk_alone = 2.0 * (change * @per_jerk).sqrt()
  with_full_acceleration = @long_ramp_time(change)
  if @is_short_ramp(change) { by_jerk_alone } else { with_full_acceleration }
}

// A short ramp doesn't reach full acceleration.
pub inline fn Drive.is_short_ramp(self, change: F64) -> Bool {
  change < @max_acceleration * @jerk_time
}

pub inline fn Drive.long_ramp_time(self, change: F64) -> F64 {
  change * @per_acceleration + @jerk_time
}

// How much an axis gains on its target while it ramps straight to the target's speed.
pub inline fn braking_distance(drive: Drive, relative_speed: F64) -> F64 {
  claim if drive.is_usable() and relative_speed.abs() <= 3e9 { result.abs() <= 1e27 }

  0.5 * relative_speed * drive.ramp_time(relative_speed.abs())
}

// The limits that shape a ramp.
pub data Thrust { max_acceleration: F64, max_jerk: F64, jerk_time: F64 }

pub inline fn Thrust.new(max_acceleration: F64, max_jerk: F64) -> Thrust {
  Thrust { max_acceleration, max_jerk, jerk_time: max_acceleration / max_jerk }
}

pub inline fn Drive.gain(self, time: F64) -> AxisState {
  claim if @is_usable() and 0.0 <= time <= 6e16 { 0.0 <= result.speed <= 1e26 }

  Thrust { max_acceleration: @max_acceleration, max_jerk: @max_jerk, jerk_time: @jerk_time }.gain(
    time
  )
}

// What an axis at rest has gained `time` into the first half of a ramp.
pub inline fn Thrust.gain(self, time: F64) -> AxisState {
  rising = lesser(time, @jerk_time)
  holding = time - rising
  acceleration = lesser(@max_jerk * rising, @max_acceleration)
  squares = rising * rising * (1.0 / 6.0) + 0.5 * holding * time
  AxisState {
    position: acceleration * squares,
    speed: acceleration * (0.5 * rising + holding),
    acceleration,
  }
}

// Works from whichever of the four instants is nearest, forward or backward. So the ends are
// exact, and rounding doesn't carry the axis past a limit that a ramp starts or ends on.
pub inline fn Profile.at(self, drive: Drive, time: F64) -> AxisState {
  is_late = 2.0 * time >= @cruise_start_time + @cruise_end_time
  ramp_start = if is_late { @cruise_end_time } else { 0.0 }
  ramp_end = if is_late { @meeting_time() } else { @cruise_start_time }
  mark_before = if is_late { @cruise_end() } else { Mark { base: @start } }
  mark_after = if is_late { Mark { base: @meeting() } } else { @cruise_start() }
  speed_before = if is_late { @peak_speed } else { @start_speed }
  speed_after = if is_late { @target_speed } else { @peak_speed }
  push = if is_late { -@direction } else { @direction }

  since_start = time - ramp_start
  until_end = ramp_end - time
  is_backward = until_end <= since_start
  mark = if is_backward { mark_after } else { mark_before }
  speed = if is_backward { speed_after } else { speed_before }
  elapsed = if is_backward { -until_end } else { since_start }
  gained = drive.gain(greater(lesser(since_start, until_end), 0.0))
  moved = mark.plus(speed * elapsed + push * gained.position)

  AxisState {
    position: if time >= @meeting_time() { @target_at(time) } else { moved },
    speed: speed + gained.speed * if is_backward { -push } else { push },
    acceleration: push * gained.acceleration,
  }
}

// How far the axis may go outside the stretch from its start to the meeting. It can only do that
// before its cruise or after it, and no faster than it starts or the target drifts.
pub inline fn Profile.stray_at_start(self) -> F64 {
  @start_speed.abs().mul_add(@cruise_start_time, slack)
}

// This includes the stop that begins at `end_time`.
pub inline fn Profile.stray_at_meeting(self, from: Departure, end_time: F64) -> F64 {
  @target_speed.abs().mul_add(end_time - @cruise_end_time, slack)
    + from.max_stop_distance(@target_speed)
}

// Where the axis comes to rest, if it follows the target until `end_time` and then stops.
pub inline fn Profile.rest(self, drive: Drive, end_time: F64) -> F64 {
  @target_at(end_time) + braking_distance(drive, @target_speed)
}

// That stop, as a profile that only brakes. Its time 0 is `end_time`.
pub inline fn Profile.stop(self, drive: Drive, end_time: F64) -> Profile {
  Profile {
    direction: if @target_speed >= 0.0 { 1.0 } else { -1.0 },
    start: @target_at(end_time),
    start_speed: @target_speed,
    cruise_start_time: 0.0,
    peak_speed: @target_speed,
    cruise_end_time: 0.0,
    last_ramp_time: drive.ramp_time(@target_speed.abs()),
    target: @rest(drive, end_time),
    target_speed: 0.0,
  }
}

// Everywhere that the axis goes, between ticks as well as on them, if it stops from `end_time`.
pub inline fn Profile.span(self, drive: Drive, end_time: F64) -> Span {
  (end, rest) = (@target_at(end_time), @rest(drive, end_time))
  first = ramp_span(drive, @start, @start_speed, @cruise_start().position(), @peak_speed)
  second = ramp_span(drive, @cruise_end().position(), @peak_speed, @meeting(), @target_speed)
  Span {
    lowest: lesser(lesser(first.lowest, second.lowest), lesser(end, rest)),
    highest: greater(greater(first.highest, second.highest), greater(end, rest)),
  }
}

// A ramp stays between its ends unless the axis reverses in it. That happens in the half with the
// slower end, so the distance to the turning point is measured from there.
inline fn ramp_span(drive: Drive, from: F64, from_speed: F64, to: F64, to_speed: F64) -> Span {
  slower = lesser(from_speed.abs(), to_speed.abs())
  time = 0.5 * drive.ramp_time(2.0 * slower)
  overrun = slower * time - drive.gain(time).position + rounding_margin
  nearer_end = if from_speed.abs() < to_speed.abs() { from } else { to }
  dips = (from_speed < 0.0) & (to_speed > 0.0)
  crests = (from_speed > 0.0) & (to_speed < 0.0)
  Span {
    lowest: lesser(lesser(from, to), if dips { nearer_end - overrun } else { from }),
    highest: greater(greater(from, to), if crests { nearer_end + overrun } else { from }),
  }
}
