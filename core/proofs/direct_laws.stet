// Lemmas behind laws.stet, about a direct move. A detour's last leg is one too.

part of planner

// A direct move is made from an open way, which leads to its target.
proof fn move_is_from_way(batch: Batch, sky: [Zone], target: Pointing) {
  require batch.is_usable()

  claim if outcome_for(batch, sky, target) is :move(move) {
    way = way_to(batch, move.turn, target)
    batch.screen(target) is none
      and way.is_open
      and way.leads_to(batch, target)
      and identical(move, move_for(batch, move.turn, way))
  }
}

spec fn is_gentle(mount: Mount, azimuth: Course, elevation: Course, time: F64) -> Bool {
  azimuth.at(time).acceleration.abs() <= mount.azimuth.max_acceleration
    and elevation.at(time).acceleration.abs() <= mount.elevation.max_acceleration
}

proof fn way_is_gentle(mount: Mount, from: Pointing, way: Way, tick: Size) {
  spec batch = Batch(mount, from)

  require batch.is_usable(),
    way.azimuth.is_sound(batch.azimuth.drive),
    way.elevation.is_sound(batch.elevation.drive)

  claim is_gentle(
    mount,
    Course(way.azimuth, batch.azimuth.drive),
    Course(way.elevation, batch.elevation.drive),
    F64(tick) / mount.ticks_per_second,
  )

  course.keeps_to_acceleration(way.azimuth, batch.azimuth.drive, F64(tick) / mount.ticks_per_second)
  course.keeps_to_acceleration(
    way.elevation,
    batch.elevation.drive,
    F64(tick) / mount.ticks_per_second,
  )
}

// It ends its settling ticks after its meeting tick, and on its target.
spec fn ends_right(batch: Batch, target: Pointing, move: Move) -> Bool {
  way = way_to(batch, move.turn, target)
  is_meeting_tick(way, move.ticks - batch.settling_ticks, batch.ticks_per_second)
    and is_on_end_of(way, move.at(move.ticks), target, move.seconds())
}

proof fn last_tick_is_right(batch: Batch, turn: Turn, way: Way, target: Pointing) {
  require batch.is_usable(), batch.screen(target) is none, way.leads_to(batch, target)

  spec move = move_for(batch, turn, way)
  spec meeting = max(way.azimuth.meeting_time(), way.elevation.meeting_time())
  claim if is_covered(move) {
    F64(move.ticks) == way.ticks
      and meeting <= move.seconds()
      and is_first_tick_by(meeting, move.ticks - batch.settling_ticks, batch.ticks_per_second)
  }

  claim if is_covered(move) {
    last = move.at(move.ticks)
    is_following(last.azimuth, way.azimuth.target, target.azimuth_speed, move.seconds())
      and is_following(last.elevation, target.elevation, target.elevation_speed, move.seconds())
  }

  if not is_covered(move) { return }
  prove way.azimuth.meeting_time() >= 0.0 and way.elevation.meeting_time() >= 0.0
  short_ways_convert(way.ticks, batch.ticks_per_second)
  prove not (way.ticks / batch.ticks_per_second > 9e7)
  prove is_settled_after(
    batch,
    way.ticks,
    greater(way.azimuth.meeting_time(), way.elevation.meeting_time()),
  )
  part_is_shorter(move.ticks - batch.settling_ticks, move.ticks, batch.ticks_per_second)
  prove way.azimuth.meeting_time() <= move.seconds()
    and way.elevation.meeting_time() <= move.seconds()
  prove identical(
    move.at(move.ticks).azimuth,
    Course(way.azimuth, batch.azimuth.drive).at(move.seconds()),
  )
  prove identical(
    move.at(move.ticks).elevation,
    Course(way.elevation, batch.elevation.drive).at(move.seconds()),
  )
  prove way.azimuth.target == way.azimuth.target
  axis_follows(
    way.azimuth,
    batch.azimuth.drive,
    way.azimuth.target,
    target.azimuth_speed,
    move.seconds(),
  )
  axis_follows(
    way.elevation,
    batch.elevation.drive,
    target.elevation,
    target.elevation_speed,
    move.seconds(),
  )
}

proof fn way_settles(batch: Batch, turn: Turn, way: Way, target: Pointing, before_end: Size) {
  require batch.is_usable(), batch.screen(target) is none, way.leads_to(batch, target)
  require before_end <= batch.settling_ticks

  spec move = move_for(batch, turn, way)
  spec tick = move.ticks - before_end
  spec seconds = F64(tick) / batch.ticks_per_second
  claim if is_covered(move) { tick >= 0 and is_tracking(move.at(tick), target, seconds) }

  if not is_covered(move) { return }
  last_tick_is_right(batch, turn, way, target)
  part_is_shorter(move.ticks - batch.settling_ticks, tick, batch.ticks_per_second)
  part_is_shorter(tick, move.ticks, batch.ticks_per_second)
  axis_follows(way.azimuth, batch.azimuth.drive, way.azimuth.target, target.azimuth_speed, seconds)

  // The same goes for the other axis.
  axis_follows(
    way.elevation, batch.elevation.drive, target.elevation, target.elevation_speed, seconds,
  )
}

proof fn axis_follows(profile: Profile, drive: Drive, position: F64, speed: F64, seconds: F64) {
  require profile.target == position, profile.target_speed == speed, speed.abs() <= 1e9
  require 0.0 <= seconds <= 1e8, profile.meeting_time() <= seconds
  claim is_following(Course(profile, drive).at(seconds), position, speed, seconds)

  prove (speed * seconds).is_finite() and profile.target_speed * seconds == speed * seconds
}

proof fn short_ways_convert(ticks: F64, rate: F64) {
  require 1e-6 <= rate <= 1e6
  claim if ticks / rate > 9e7 { F64(ticks.to_int_clamped(0, max_ticks)) / rate > 8e7 }
}

// A stop from this state begins and ends inside the limits.
spec fn stops_inside(from: Departure, state: AxisState) -> Bool {
  from.low <= state.position <= from.high
    and from.low <= state.position + braking_distance(from.drive, state.speed) <= from.high
}

proof fn last_tick_is_inside(batch: Batch, turn: Turn, way: Way, target: Pointing) {
  require batch.is_usable(), batch.screen(target) is none, way.leads_to(batch, target), way.is_open

  spec move = move_for(batch, turn, way)
  claim if is_covered(move) and target.azimuth_speed.abs() * move.seconds() <= 1e6 {
    stops_inside(batch.azimuth, move.at(move.ticks).azimuth)
  }

  claim if is_covered(move) and target.elevation_speed.abs() * move.seconds() <= 1e6 {
    stops_inside(batch.elevation, move.at(move.ticks).elevation)
  }

  if not is_covered(move) { return }
  last_tick_is_right(batch, turn, way, target)
  axis_ends_inside(
    batch,
    batch.azimuth,
    way.azimuth,
    way.ticks,
    move.seconds(),
    way.azimuth.target,
    target.azimuth_speed,
  )
  axis_ends_inside(
    batch,
    batch.elevation,
    way.elevation,
    way.ticks,
    move.seconds(),
    target.elevation,
    target.elevation_speed,
  )
}

proof fn axis_ends_inside(
  batch: Batch,
  from: Departure,
  profile: Profile,
  ticks: F64,
  seconds: F64,
  position: F64,
  speed: F64,
) {
  require batch.is_usable(),
    from.is_usable(),
    profile.is_sound(from.drive),
    ends_inside(batch, from, profile, ticks)
  require ticks >= 0.0,
    ticks / batch.ticks_per_second == seconds,
    profile.meeting_time() <= seconds <= 9e7
  require profile.target == position,
    position.abs() <= 1e30,
    profile.target_speed == speed,
    speed.abs() <= from.drive.max_speed
  claim if speed.abs() * seconds <= 1e6 {
    stops_inside(from, Course(profile, from.drive).at(seconds))
  }

  prove seconds >= 0.0
  prove profile.target_speed.abs() * (ticks / batch.ticks_per_second) == speed.abs() * seconds
  prove profile.target_speed * (ticks / batch.ticks_per_second) == speed * seconds

  course.follows_after_meeting(profile, from.drive, seconds)
  prove profile.target_at(ticks / batch.ticks_per_second) == profile.target_at(seconds)
  prove braking_distance(from.drive, profile.target_speed).abs() <= 1e27
  prove profile.target_at(seconds).abs() <= 2e30
  sums_agree(
    profile.target_at(ticks / batch.ticks_per_second),
    profile.target_at(seconds),
    braking_distance(from.drive, profile.target_speed),
  )
}

proof fn sums_agree(end: F64, same_end: F64, braking: F64) {
  require end == same_end, same_end.abs() <= 2e30, braking.abs() <= 1e27
  claim end + braking == same_end + braking
}

proof fn part_is_shorter(part: Size, all: Size, rate: F64) {
  require part <= all, 1e-6 <= rate <= 1e6
  claim 0.0 <= F64(part) / rate <= F64(all) / rate
}
