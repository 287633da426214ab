// Lemmas for profile.stet: why the rough bound on a stop holds, and where an axis at rest stays.

part of profile

proof fn stops_are_bounded(axis: Axis, from: Departure) {
  require axis.is_usable(3600.0), identical(from.drive, Drive(axis))
  require identical(from.longest_stop, from.drive.ramp_time(axis.max_speed))
  claim from.bounds_every_stop()

  prove every speed: F64 {
    if speed.abs() <= from.drive.max_speed {
      braking_distance(from.drive, speed).abs() <= from.max_stop_distance(speed) <= 1e27
    }
  } by {
    ramp_is_bounded(axis, speed.abs())
    distance_grows_with_time(speed, from.drive.ramp_time(speed.abs()), from.max_stop_time(speed))
  }
}

proof fn ramp_is_bounded(axis: Axis, change: F64) {
  require axis.is_usable(3600.0), 0.0 <= change <= axis.max_speed

  spec drive = Drive(axis)
  claim drive.ramp_time(change) <= 1.01 * drive.long_ramp_time(change)
  claim drive.ramp_time(change) <= 1.01 * drive.ramp_time(axis.max_speed)

  short_ramp_is_quicker(change, axis.max_acceleration, axis.max_jerk)
  prove drive.is_usable()
  prove 0.0 <= drive.long_ramp_time(change) <= drive.long_ramp_time(axis.max_speed) <= 1e17
  short_ramps_are_in_order(change, axis.max_speed, drive.per_jerk)
}

proof fn short_ramps_are_in_order(change: F64, larger: F64, per_jerk: F64) {
  require 0.0 <= change <= larger <= 1e9, larger >= 1e-6, 1e-10 <= per_jerk <= 2e6
  claim 2.0 * (change * per_jerk).sqrt() <= 1.01 * (2.0 * (larger * per_jerk).sqrt())
}

proof fn short_ramp_is_quicker(change: F64, acceleration: F64, jerk: F64) {
  require 0.0 <= change <= 1e9, 1e-6 <= acceleration <= 1e9, 1e-6 <= jerk <= 1e9
  claim 2.0 * (change * (1.0 / jerk)).sqrt()
    <= 1.01 * (change * (1.0 / acceleration) + acceleration / jerk)
}

proof fn distance_grows_with_time(speed: F64, time: F64, longer: F64) {
  require speed.abs() <= 1e9, 0.0 <= time <= longer <= 2e17
  claim (0.5 * speed * time).abs() <= (0.5 * speed * longer).abs() <= 1e27
}

pub proof fn resting_meets(from: Departure, profile: Profile, angle: F64, end_time: F64) {
  require from.is_usable(), profile.rests_on(angle), 0.0 <= end_time <= 1e23
  claim profile.meeting() == angle
  claim profile.stray_at_meeting(from, end_time) == slack

  prove 0.0 <= from.max_stop_distance(0.0) <= 1e27
  prove from.max_stop_distance(0.0) == 0.0
  prove (end_time - profile.cruise_end_time).abs() <= 1e25
}

// Adding 0 only turns -0 into 0.
pub proof fn resting_stays(drive: Drive, profile: Profile, angle: F64, end_time: F64, time: F64) {
  require drive.is_usable(), profile.rests_on(angle), 0.0 <= end_time <= 1e23, 0.0 <= time <= 1e23
  require not identical(time, -0.0)
  claim identical(profile.stop(drive, end_time).at(drive, time).position, angle + 0.0)

  stop = profile.stop(drive, end_time)
  prove drive.max_acceleration * drive.jerk_time > 0.0
  prove 0.0 * drive.per_jerk == 0.0
  prove drive.ramp_time(0.0) == 0.0
  prove stop.meeting_time() == 0.0
  prove braking_distance(drive, 0.0) == 0.0
  prove profile.target_at(end_time) == angle
  prove stop.target == angle
  prove identical(0.0 * time, 0.0)
  prove identical(stop.target_at(time), angle + 0.0)
}
