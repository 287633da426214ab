import random

import ./course { Course }
import ./mount { Axis }

const axis = Axis { low: -270.0, high: 270.0, max_speed: 4.0, max_acceleration: 2.0, max_jerk: 2.0 }

fn solve_one(drive: Drive, start_speed: F64, target: F64, target_speed: F64) -> Profile {
  from = Departure { ..Departure(axis, 0.0, start_speed), drive }
  solve(from, [Goals { position: [target; lanes], speed: [target_speed; lanes] }])[0].get(from, 0)
}

test "meeting times agree with cases worked out by hand" {
  (start_speed, target, target_speed, seconds) = each(
    (0.0, 0.0, 0.0, 0.0),
    (1.0, 0.0, 1.0, 0.0),   // It's already tracking.
    (0.0, 0.5, 0.0, 2.0),   // Four phases of jerk, of half a second each.
    (0.0, 4.0, 0.0, 4.0),   // It just touches full acceleration.
    (0.0, 7.5, 0.0, 5.0),   // It holds full acceleration for half a second, and peaks at 3.
    (0.0, 12.0, 0.0, 6.0),  // It just touches full speed.
    (0.0, 100.0, 0.0, 28.0),
    (4.0, 6.0, 0.0, 3.0),                  // It only has to brake.
    (2.0, -2.0, 0.0, 5.0),                 // It overshoots, and comes back at a peak of -2.
    (0.0, 100.0, 2.0, 54.0),               // The ramps take 5 s and gain 2 degrees.
    (0.0, 100.0, -2.0, 7.0 + 76.0 / 6.0),  // The ramps take 7 s and gain 24 degrees.
  )

  mirror = each(1.0, -1.0)
  found = solve_one(Drive(axis), mirror * start_speed, mirror * target, mirror * target_speed)
  expect found.meeting_time().is_near(seconds, 1e-12)
}

fn log_uniform(edit rng: random.Rng, low: F64, high: F64) -> F64 {
  low * (high / low).pow(rng.float())
}

// Favors a standstill, a crawl and the limit.
fn any_speed(edit rng: random.Rng, limit: F64) -> F64 {
  fractions = [0.0, rng.float(), log_uniform(edit rng, 1e-12, 1.0), 1.0]
  limit * fractions[rng.below(4)] * if rng.chance(0.5) { 1.0 } else { -1.0 }
}

test "on any axis that's allowed, the pieces of a profile join up and keep to the limits" (
  seed: u32,
) {
  var rng = random.new(seed)
  for _ in 0..100 {
    drive = Drive(Axis {
      ..axis,
      max_speed: log_uniform(edit rng, 1e-6, 1e9),
      max_acceleration: log_uniform(edit rng, 1e-6, 1e9),
      max_jerk: log_uniform(edit rng, 1e-6, 1e9),
    })

    start_speed = any_speed(edit rng, drive.max_speed)
    target_speed = 0.999 * any_speed(edit rng, drive.max_speed)
    target = any_speed(edit rng, 360.0)
    found = solve_one(drive, start_speed, target, target_speed)

    expect 0.0 <= found.cruise_start_time <= found.cruise_end_time <= found.meeting_time()
    expect found.peak_speed.abs() <= drive.max_speed

    cruised = found.peak_speed * (found.cruise_end_time - found.cruise_start_time)
    travel = greater(found.peak_speed.abs(), greater(start_speed.abs(), target_speed.abs()))
      * found.meeting_time()
    expect (found.cruise_start().plus(cruised) - found.cruise_end().position()).abs()
      <= 1e-13 * travel

    first = found.at(drive, 0.0)
    expect first == profile.AxisState { position: 0.0, speed: start_speed, acceleration: 0.0 }
    last = found.at(drive, found.meeting_time())
    expect last == profile.AxisState {
      position: target + target_speed * found.meeting_time(),
      speed: target_speed,
      acceleration: 0.0,
    }

    for step in 0..20 {
      state = found.at(drive, found.meeting_time() * F64(step) / 20.0)
      expect Course(found, drive).at(found.meeting_time() * F64(step) / 20.0) == state
      expect state.speed.abs() <= drive.max_speed
      expect state.acceleration.abs() <= drive.max_acceleration
    }
  }
}

test "position, speed and acceleration are each other's integrals" (seed: u32) {
  var rng = random.new(seed)
  drive = Drive(Axis { ..axis, max_jerk: log_uniform(edit rng, 0.2, 20.0) })
  start_speed = any_speed(edit rng, 4.0)
  found = solve_one(drive, start_speed, any_speed(edit rng, 30.0), any_speed(edit rng, 2.0))

  // These bounds on the trapezoid rule's error follow from the limit on jerk.
  step = 0.01
  var before = found.at(drive, 0.0), time = 0.0
  while time <= found.meeting_time() + 0.1 {
    time += step
    now = found.at(drive, time)
    expect Course(found, drive).at(time) == now
    kick = drive.max_jerk * step
    moved = 0.5 * (now.speed + before.speed) * step
    sped = 0.5 * (now.acceleration + before.acceleration) * step
    expect (now.acceleration - before.acceleration).abs() <= kick + 1e-11
    expect (now.speed - before.speed - sped).abs() <= kick * step / 4.0 + 1e-11
    expect (now.position - before.position - moved).abs() <= kick * step * step / 12.0 + 1e-11
    before = now
  }
}
