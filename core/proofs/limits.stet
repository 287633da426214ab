// Lemmas for limits.stet and legs.stet: that ticks are rounded up exactly, that an open way ends
// inside the limits, and that a leg comes to rest in a finite time.

part of ways

spec fn has_time(batch: Batch, azimuth: Profile, elevation: Profile) -> Bool {
  1e-6 <= batch.ticks_per_second <= 1e6 and duration(azimuth, elevation) >= 0.0
}

proof fn neighbors_are_exact(n: Int) {
  require 0 <= n <= 1 << 52
  claim F64(n) + 1.0 == F64(n + 1) and F64(n) - 1.0 == F64(n - 1)
  claim F64(n).to_int(0, max_ticks) == n and F64(n + 1).to_int(0, max_ticks) == n + 1
}

proof fn time_of_tick(seconds: F64, rate: F64, tick: F64) {
  require 1e-6 <= rate <= 1e6, 0.0 <= seconds <= 1e8, -1.0 <= tick <= 2e14
  claim if tick > seconds * rate { tick / rate >= seconds }
  claim if seconds * rate - tick > 1e-15 * (seconds * rate + 1.0) { tick / rate < seconds }
}

proof fn nearest_is_within_a_tick(seconds: F64, rate: F64) {
  require 1e-6 <= rate <= 1e6, 0.0 <= seconds <= 1e8

  spec nearest = (seconds * rate + 0.5).floor()
  claim is_rounded_up(if nearest / rate < seconds { nearest + 1.0 } else { nearest }, seconds, rate)

  n = nearest.to_int_clamped(0, 1 << 52)
  prove F64(n) == nearest
  neighbors_are_exact(n)
  prove F64(n + 1) > seconds * rate
  time_of_tick(seconds, rate, F64(n + 1))
  time_of_tick(seconds, rate, F64(n - 1))
  prove F64(n - 1) / rate < seconds
  prove (nearest + 1.0).to_int(0, max_ticks) == n + 1
  prove nearest.to_int(0, max_ticks) == n
}

proof fn ceiling_is_rounded_up(seconds: F64, rate: F64) {
  require 1e-6 <= rate <= 1e6, seconds >= 0.0, not is_near_tick(seconds * rate)

  spec ticks = (seconds * rate).ceil()
  claim if seconds <= 1e8 { is_rounded_up(ticks, seconds, rate) } else { ticks / rate > 9e7 }

  if seconds <= 1e8 {
    n = ticks.to_int_clamped(0, 1 << 52)
    prove F64(n) == ticks
    neighbors_are_exact(n)
    time_of_tick(seconds, rate, ticks)
    time_of_tick(seconds, rate, ticks - 1.0)
    prove ticks.to_int(0, max_ticks) == n
  } else {
    prove seconds * rate >= 1e8 * rate
    prove ticks / rate >= 1e8 * rate / rate
  }
}

// Adding the settling ticks rounds nothing, in a way that's short enough for the proof to cover.
proof fn settling_is_exact(batch: Batch, met: F64, seconds: F64) {
  spec rate = batch.ticks_per_second

  require 1e-6 <= rate <= 1e6, met / rate > 9e7 or is_rounded_up(met, seconds, rate)

  claim batch.settled(met) / rate > 9e7 or is_settled_after(batch, batch.settled(met), seconds)

  if met / rate > 9e7 {
    prove batch.settled(met) >= met
  } else {
    sum_is_exact(met.to_int_clamped(0, max_ticks), batch.settling_ticks, rate)
  }
}

proof fn sum_is_exact(a: Tick, b: Tick, rate: F64) {
  require 1e-6 <= rate <= 1e6

  spec sum = F64(a) + F64(b)
  claim sum / rate > 9e7 or (sum.to_int(0, max_ticks) == a + b and F64(a + b) == sum)
}

proof fn rough_verdict_ends_inside(batch: Batch, azimuth: Profile, elevation: Profile) {
  require not is_close_call(batch, azimuth, elevation)
  claim rough_verdict(batch, azimuth, elevation).is_safe_at_end(batch, azimuth, elevation)

  ticks = rough_verdict(batch, azimuth, elevation).ticks
  far_axis_ends_inside(batch, batch.azimuth, azimuth, ticks)
  far_axis_ends_inside(batch, batch.elevation, elevation, ticks)
}

// The stray that's allowed for at the meeting is at least the drift until the last tick, and the
// stop after it.
proof fn far_axis_ends_inside(batch: Batch, from: Departure, profile: Profile, ticks: F64) {
  require not is_near_limit(from, profile, ticks * batch.tick_time)
  claim profile.meeting() < from.low
    or profile.meeting() > from.high
    or ends_inside(batch, from, profile, ticks)

  (end, rough_end) = (ticks / batch.ticks_per_second, ticks * batch.tick_time)
  (speed, meeting) = (profile.target_speed, profile.meeting_time())
  if not (batch.is_usable()
      and from.is_usable()
      and profile.is_sound(from.drive)
      and ticks >= 0.0) {
    return
  }

  if not (meeting <= end <= 9e7
      and speed.abs() <= from.drive.max_speed
      and speed.abs() * end <= 1e6
      and profile.target.abs() <= 1e30) {
    return
  }

  if profile.meeting() < from.low or profile.meeting() > from.high { return }

  prove 0.0 <= profile.cruise_end_time <= meeting
  end_times_agree(ticks, batch.ticks_per_second, batch.tick_time)
  drift_is_within_stray(speed.abs(), profile.cruise_end_time, meeting, end, rough_end)
  drift_has_either_sign(speed, meeting, end)
  prove (profile.target + speed * meeting).abs() <= 2e30
  prove from.low <= profile.meeting() <= from.high
  prove braking_distance(from.drive, speed).abs() <= from.max_stop_distance(speed) <= 1e27
  meeting_is_far_from_both(from, profile, rough_end)
  stray_stays_inside(
    profile.target,
    speed * meeting,
    speed * end,
    braking_distance(from.drive, speed),
    speed.abs().mul_add(rough_end - profile.cruise_end_time, 1e-6),
    from.max_stop_distance(speed),
    from.low,
    from.high,
  )
}

proof fn meeting_is_far_from_both(from: Departure, profile: Profile, end_time: F64) {
  require not is_near_limit(from, profile, end_time),
    profile.stray_at_meeting(from, end_time) <= 1e28
  require -3600.0 <= from.low <= profile.meeting() <= from.high <= 3600.0
  claim (profile.meeting() - from.low).abs() > profile.stray_at_meeting(from, end_time)
  claim (profile.meeting() - from.high).abs() > profile.stray_at_meeting(from, end_time)

  nearer_is_far(profile.meeting(), from.low, from.high, profile.stray_at_meeting(from, end_time))
}

proof fn nearer_is_far(meeting: F64, low: F64, high: F64, stray: F64) {
  require -3600.0 <= low <= meeting <= high <= 3600.0, stray <= 1e28
  require not (lesser((meeting - low).abs(), (meeting - high).abs()) <= stray)
  claim (meeting - low).abs() > stray and (meeting - high).abs() > stray
}

proof fn end_times_agree(ticks: F64, rate: F64, tick_time: F64) {
  require 1e-6 <= rate <= 1e6, tick_time == 1.0 / rate, ticks >= 0.0, ticks / rate <= 9e7
  claim (ticks * tick_time - ticks / rate).abs() <= 1e-14 * (ticks / rate) + 1e-30
  claim 0.0 <= ticks * tick_time <= 2e8

  prove ticks <= 2e14
}

proof fn drift_is_within_stray(
  speed: F64,
  cruise_end: F64,
  meeting: F64,
  end: F64,
  rough_end: F64,
) {
  require 0.0 <= cruise_end <= meeting <= end <= 1e8, 0.0 <= speed <= 1e9, speed * end <= 1e6
  require (rough_end - end).abs() <= 1e-14 * end + 1e-30, 0.0 <= rough_end <= 2e8
  claim speed * end - speed * meeting + 5e-7 <= speed.mul_add(rough_end - cruise_end, 1e-6) <= 1e18
}

proof fn drift_has_either_sign(speed: F64, meeting: F64, end: F64) {
  require speed.abs() <= 1e9, 0.0 <= meeting <= end <= 1e8, speed.abs() * end <= 1e6
  claim (speed * meeting).abs() <= 2e6 and (speed * end).abs() <= 2e6
  claim (speed * end - speed * meeting).abs() <= speed.abs() * end - speed.abs() * meeting + 1e-7
}

proof fn stray_stays_inside(
  target: F64,
  met: F64,
  ended: F64,
  braking: F64,
  max_drift: F64,
  max_braking: F64,
  low: F64,
  high: F64,
) {
  spec stray = max_drift + max_braking

  require met.abs() <= 2e6, ended.abs() <= 2e6, (ended - met).abs() + 3e-7 <= max_drift <= 1e18
  require braking.abs() <= max_braking <= 1e27
  require -3600.0 <= low <= target + met <= high <= 3600.0
  require (target + met - low).abs() > stray, (target + met - high).abs() > stray

  claim low <= target + ended <= high and low <= target + ended + braking <= high
}

proof fn span_ends_inside(batch: Batch, from: Departure, profile: Profile, ticks: F64) {
  spec seconds = ticks / batch.ticks_per_second
  spec span = profile.span(from.drive, seconds)
  claim span.lowest < from.low
    or span.highest > from.high
    or ends_inside(batch, from, profile, ticks)

  if not (from.is_usable()
      and 0.0 <= seconds <= 9e7
      and profile.target_speed.abs() <= from.drive.max_speed
      and profile.target.abs() <= 1e30) {
    return
  }

  (end, rest) = (profile.target_at(seconds), profile.rest(from.drive, seconds))
  prove end.abs() <= 2e30
  prove rest.abs() <= 3e30
}

pub proof fn leg_rests(batch: Batch, corner: Corner) {
  spec way = leg_to(batch, corner)

  require batch.is_usable(), corner.azimuth.abs() <= 3600.0, corner.elevation.abs() <= 3600.0
  require way.ticks.to_int_clamped(0, max_ticks) < max_ticks

  claim way.rests_on(batch, corner.azimuth, corner.elevation)

  prove way.azimuth.meeting_time() >= way.azimuth.cruise_end_time >= 0.0
  prove way.elevation.meeting_time() >= way.elevation.cruise_end_time >= 0.0
  ticks_bound_duration(batch, way.azimuth, way.elevation)
  prove 0.0 <= way.ticks < F64(max_ticks)
}

proof fn ticks_bound_duration(batch: Batch, azimuth: Profile, elevation: Profile) {
  require has_time(batch, azimuth, elevation)

  spec ticks = verdict_on(batch, azimuth, elevation).ticks
  claim ticks >= 0.0
  claim ticks > 1e16 or duration(azimuth, elevation) <= 1e24

  (seconds, rate) = (duration(azimuth, elevation), batch.ticks_per_second)
  prove seconds * rate >= 0.0
  prove (seconds * rate).ceil() >= 0.0 and ticks_for(seconds, rate) >= 0.0
  if seconds > 1e24 {
    prove seconds * rate >= 1e24 * rate >= 1e17
    prove (seconds * rate).ceil() >= 1e17 and ticks_for(seconds, rate) >= 1e17
  }
}
