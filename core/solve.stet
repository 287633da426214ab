// Finds the quickest profile that meets a drifting target, for a row of lanes at once.
//
// Seen from the target, the axis has to cover a fixed gap and come to rest. One ramp straight to
// the target's speed covers the braking distance. To cover more, the peak speed has to exceed both
// the starting speed and the target's, and to cover less it has to be below both. The second case
// is the mirror image of the first, so only the first is solved.
//
// The unknown is the time of the shorter ramp. The distance covered is convex and increasing in
// it, so Newton's method falls steadily to the answer from any guess that's too long.

import ./lanes { Lane, Row, lanes }
import ./profile { Departure, Drive, Profile, greater, lesser }

// A lane stops once its error in distance is this fraction of the distances involved.
const tolerance = 1e-15

// Real mounts take about six rounds, and the tests' most extreme ones a few dozen.
const max_rounds = 200

// Where each lane's target is at time 0, and how fast it drifts.
pub data Goals { position: Row, speed: Row }

// A profile for each lane, stored by field, without the start that they share.
pub data Profiles {
  direction: Row = [0.0; lanes],
  cruise_start_time: Row = [0.0; lanes],
  peak_speed: Row = [0.0; lanes],
  cruise_end_time: Row = [0.0; lanes],
  last_ramp_time: Row = [0.0; lanes],
  meeting: Row = [0.0; lanes],
  target_speed: Row = [0.0; lanes],
}

pub inline fn Profiles.get(self, from: Departure, k: Lane) -> Profile {
  Profile {
    direction: @direction[k],
    start: from.start,
    start_speed: from.start_speed,
    cruise_start_time: @cruise_start_time[k],
    peak_speed: @peak_speed[k],
    cruise_end_time: @cruise_end_time[k],
    last_ramp_time: @last_ramp_time[k],
    meeting: @meeting[k],
    target_speed: @target_speed[k],
  }
}

pub inline fn Profiles.set(edit self, k: Lane, profile: Profile) {
  @direction[k] = profile.direction
  @cruise_start_time[k] = profile.cruise_start_time
  @peak_speed[k] = profile.peak_speed
  @cruise_end_time[k] = profile.cruise_end_time
  @last_ramp_time[k] = profile.last_ramp_time
  @meeting[k] = profile.meeting
  @target_speed[k] = profile.target_speed
}

// How much an axis gains on its target while it ramps straight to the target's speed.
pub inline fn braking_distance(drive: Drive, relative_speed: F64) -> F64 {
  0.5 * relative_speed * drive.ramp_time(relative_speed.abs())
}

// Each target has to be slower than the axis's speed limit, and the start no faster than it.
pub simd fn solve(from: Departure, goals: Goals) -> Profiles {
  (drive, start, start_speed) = (from.drive, from.start, from.start_speed)
  (target, target_speed) = (goals.position, goals.speed)
  var direction = [0.0; lanes], gap = [0.0; lanes], closing = [0.0; lanes], slack = [0.0; lanes]
  var longest = [0.0; lanes], short_ramp = [0.0; lanes]
  for k in 0..lanes {
    braking = braking_distance(drive, start_speed - target_speed[k])
    ahead = target[k] - start
    sign = if ahead >= braking { 1.0 } else { -1.0 }
    direction[k] = sign
    gap[k] = sign * ahead
    closing[k] = sign * (start_speed - target_speed[k])
    slack[k] = tolerance * (ahead.abs() + braking.abs())
    longest[k] =
      drive.ramp_time(drive.max_speed - greater(sign * start_speed, sign * target_speed[k]))
    short_ramp[k] = lesser(longest[k], first_guess(drive, (ahead - braking).abs()))
  }

  // A lane that has stopped is left exactly as it is, however long the others take.
  var rounds = 0
  loop {
    var moved: u64 = 0
    for k in 0..lanes {
      ramps = ramps_for(drive, closing[k], short_ramp[k])
      excess = ramps.distance - gap[k]
      next = greater(short_ramp[k] - excess / ramps.slope, 0.0)
      is_better = (excess > slack[k]) & (next < short_ramp[k])
      short_ramp[k] = if is_better { next } else { short_ramp[k] }
      moved |= if is_better { 1 } else { 0 }
    }

    if moved == 0 { break }
    rounds += 1
    if rounds > max_rounds { panic("Newton's method converges on a convex function") }
  }

  var profiles = Profiles {}
  for k in 0..lanes {
    sign = direction[k]
    ramps = ramps_for(drive, closing[k], short_ramp[k])
    is_flat_out = short_ramp[k] >= longest[k]
    unlimited = greater(sign * start_speed, sign * target_speed[k]) + ramps.boost
    peak = sign * if is_flat_out { drive.max_speed } else { lesser(unlimited, drive.max_speed) }
    shortfall = if is_flat_out { greater(gap[k] - ramps.distance, 0.0) } else { 0.0 }
    cruise = shortfall / (drive.max_speed - sign * target_speed[k])
    first = if closing[k] >= 0.0 { short_ramp[k] } else { ramps.long_ramp }
    second = if closing[k] >= 0.0 { ramps.long_ramp } else { short_ramp[k] }
    meeting_time = first + cruise + second
    meeting = target[k] + target_speed[k] * meeting_time

    profiles.set(k, Profile {
      direction: sign,
      start,
      start_speed,
      cruise_start_time: first,
      peak_speed: peak,
      cruise_end_time: first + cruise,
      last_ramp_time: second,
      meeting,
      target_speed: target_speed[k],
    })
  }

  profiles
}

// A time for the shorter ramp that's enough to cover `extra` beyond the braking distance. It's
// about what a move from rest to rest would need for twice that, with the cube root that jerk
// calls for replaced by a power of 5/16, which is a little larger and only takes square roots.
inline fn first_guess(drive: Drive, extra: F64) -> F64 {
  size = extra * (drive.per_acceleration / (drive.jerk_time * drive.jerk_time))
  square_root = size.sqrt()
  fourth_root = square_root.sqrt()
  2.0 * drive.jerk_time
    * if size < 1.0 { fourth_root * fourth_root.sqrt().sqrt() } else { square_root }
}

// `boost` is the change of speed in the shorter ramp. `distance` is what both ramps gain on the
// target, and `slope` is its derivative by the shorter ramp's time.
data Ramps { boost: F64, long_ramp: F64, distance: F64, slope: F64 }

inline fn ramps_for(drive: Drive, closing: F64, short_ramp: F64) -> Ramps {
  half = drive.gain(0.5 * short_ramp)
  boost = 2.0 * half.speed
  long_ramp = drive.ramp_time(boost + closing.abs())
  short_mean = greater(closing, 0.0) + 0.5 * boost
  long_mean = 0.5 * (closing + boost)

  // A ramp's change of speed grows with its time at the rate of its highest acceleration.
  long_acceleration = lesser(0.5 * drive.max_jerk * long_ramp, drive.max_acceleration)
  by_boost = 0.5 * (short_ramp + long_ramp) + long_mean / long_acceleration

  Ramps {
    boost,
    long_ramp,
    distance: short_mean * short_ramp + long_mean * long_ramp,
    slope: short_mean + half.acceleration * by_boost,
  }
}
