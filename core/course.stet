// One axis of a move that's been returned: a profile and its drive, in as few bytes as still let
// a tick be read quickly.

import ./profile { AxisState, Drive, Mark, Profile, Thrust }

pub type Course {
  start: F64,
  start_speed: F64,
  cruise_start_time: F64,
  peak_speed: F64,
  cruise_end_time: F64,
  last_ramp_time: F64,
  target: F64,
  target_speed: F64,
  max_acceleration: F64,

  // The jerk limit, with the sign of the profile's direction.
  first_jerk: F64,
}

pub Course is Equal

pub inline fn Course.new(profile: Profile, drive: Drive) -> Course {
  Course {
    start: profile.start,
    start_speed: profile.start_speed,
    cruise_start_time: profile.cruise_start_time,
    peak_speed: profile.peak_speed,
    cruise_end_time: profile.cruise_end_time,
    last_ramp_time: profile.last_ramp_time,
    target: profile.target,
    target_speed: profile.target_speed,
    max_acceleration: drive.max_acceleration,
    first_jerk: profile.direction * drive.max_jerk,
  }
}

inline fn Course.profile(self) -> Profile {
  Profile {
    direction: if @first_jerk > 0.0 { 1.0 } else { -1.0 },
    start: @start,
    start_speed: @start_speed,
    cruise_start_time: @cruise_start_time,
    peak_speed: @peak_speed,
    cruise_end_time: @cruise_end_time,
    last_ramp_time: @last_ramp_time,
    target: @target,
    target_speed: @target_speed,
  }
}

// This gives the same numbers as `Profile.at`. It branches where that chooses between values, since
// a controller reads ticks in order, and most of them are at a steady speed.
pub inline fn Course.at(self, time: F64) -> AxisState {
  // These come before any branch, so that a loop over ticks works them out only once.
  profile = @profile()
  (cruise_start, cruise_end) = (profile.cruise_start(), profile.cruise_end())
  (meeting, meeting_time) = (Mark { base: profile.meeting() }, profile.meeting_time())
  middle = 0.5 * (@cruise_start_time + @cruise_end_time)
  push = profile.direction
  thrust = Thrust(@max_acceleration, @first_jerk.abs())

  if time >= meeting_time {
    AxisState { position: profile.target_at(time), speed: @target_speed, acceleration: 0.0 }
  } else if time >= middle {
    if time <= @cruise_end_time {
      steady(cruise_end, @peak_speed, time - @cruise_end_time)
    } else if meeting_time - time <= time - @cruise_end_time {
      before_ramp_end(meeting, @target_speed, -push, thrust, meeting_time - time)
    } else {
      after_ramp_start(cruise_end, @peak_speed, -push, thrust, time - @cruise_end_time)
    }
  } else if time >= @cruise_start_time {
    steady(cruise_start, @peak_speed, time - @cruise_start_time)
  } else if @cruise_start_time - time <= time {
    before_ramp_end(cruise_start, @peak_speed, push, thrust, @cruise_start_time - time)
  } else {
    after_ramp_start(Mark { base: @start }, @start_speed, push, thrust, time)
  }
}

inline fn steady(mark: Mark, speed: F64, elapsed: F64) -> AxisState {
  AxisState { position: mark.plus(speed * elapsed), speed, acceleration: 0.0 }
}

inline fn after_ramp_start(
  mark: Mark,
  speed: F64,
  push: F64,
  thrust: Thrust,
  time: F64,
) -> AxisState {
  gained = thrust.gain(time)
  AxisState {
    position: mark.plus(speed * time + push * gained.position),
    speed: speed + push * gained.speed,
    acceleration: push * gained.acceleration,
  }
}

inline fn before_ramp_end(
  mark: Mark,
  speed: F64,
  push: F64,
  thrust: Thrust,
  time: F64,
) -> AxisState {
  gained = thrust.gain(time)
  AxisState {
    position: mark.plus(push * gained.position - speed * time),
    speed: speed - push * gained.speed,
    acceleration: push * gained.acceleration,
  }
}

// Once it has met its target, it's on it and moves with it.
pub proof fn follows_after_meeting(profile: Profile, drive: Drive, time: F64) {
  require time >= profile.meeting_time()
  claim identical(Course(profile, drive).at(time), AxisState {
    position: profile.target + profile.target_speed * time,
    speed: profile.target_speed,
    acceleration: 0.0,
  })
}

pub proof fn keeps_to_acceleration(profile: Profile, drive: Drive, time: F64) {
  require drive.is_usable(), time >= 0.0, profile.is_sound(drive)
  claim Course(profile, drive).at(time).acceleration.abs() <= drive.max_acceleration

  prove profile.direction == 1.0 or profile.direction == -1.0

  thrust = Thrust(drive.max_acceleration, (profile.direction * drive.max_jerk).abs())
  prove 1e-7 <= thrust.max_jerk <= 2e9
  prove thrust.jerk_time >= 0.0
  pushes_within_limit(thrust, time)
  pushes_within_limit(thrust, profile.cruise_start_time - time)
  pushes_within_limit(thrust, time - profile.cruise_end_time)
  pushes_within_limit(thrust, profile.meeting_time() - time)
}

proof fn pushes_within_limit(thrust: Thrust, time: F64) {
  require 0.0 <= thrust.max_acceleration <= 1e9,
    1e-7 <= thrust.max_jerk <= 2e9,
    thrust.jerk_time >= 0.0

  spec gained = thrust.gain(time).acceleration
  claim if not (time < 0.0) { 0.0 <= gained <= thrust.max_acceleration }
  claim identical(1.0 * gained, gained) and identical(-1.0 * gained, -gained)
}
