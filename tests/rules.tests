// The rules in NOTES.md, checked on the moves that come back, without any other planner.

import random { Rng }
import slew { Axis, AxisState, Mount, Move, Planner, Pointing, Setpoint }

import ./plain { Scene, Stop, can_stop, is_in }
import ./round { round_clearance, round_scene, round_settling_time, round_targets }
import ./scenes {
  any_clearance, any_scene, any_settling_time, any_targets, between, blocked_scene, cramped_scene,
  fast_targets, log_between, planner_for,
}

// These allow nothing for rounding.
fn expect_within(axis: Axis, state: AxisState) {
  expect axis.low <= state.position <= axis.high
  expect state.speed.abs() <= axis.max_speed
  expect state.acceleration.abs() <= axis.max_acceleration
}

fn expect_safe(scene: Scene, move: Move, tick: Int) {
  now = move.at(tick)
  expect_within(scene.mount.azimuth, now.azimuth)
  expect_within(scene.mount.elevation, now.elevation)
  expect_clear(scene, now)
}

fn expect_clear(scene: Scene, now: Setpoint) {
  expect not scene.forbidden.any(
    patch => is_in(patch, now.azimuth.position, now.elevation.position)
  )
}

fn expect_ends(start: Pointing, target: Pointing, move: Move) {
  first = move.at(0)
  expect first.azimuth
    == AxisState { position: start.azimuth, speed: start.azimuth_speed, acceleration: 0.0 }
  expect first.elevation
    == AxisState { position: start.elevation, speed: start.elevation_speed, acceleration: 0.0 }

  last = move.at(move.ticks)
  turns = (last.azimuth.position - target.azimuth - target.azimuth_speed * move.seconds()) / 360.0

  // A target may go round thousands of times during a detour, and no F64 holds that to 1e-13 turns.
  drift = if move.waypoints().is_empty() { 0.0 } else { turns.abs() }
  expect turns.is_near(turns.round(), max(1e-13, 4.0 * F64.epsilon() * drift))
  expect last.elevation.position.is_near(
    target.elevation + target.elevation_speed * move.seconds(),
    1e-11,
  )
  expect (last.azimuth.speed, last.azimuth.acceleration) == (target.azimuth_speed, 0.0)
  expect (last.elevation.speed, last.elevation.acceleration) == (target.elevation_speed, 0.0)
}

// Samples the ticks of the last settling time, whose last `expect_ends` finds on the target.
fn expect_settled(scene: Scene, target: Pointing, move: Move) {
  rate = scene.mount.ticks_per_second
  var ticks = (scene.settling_time * rate).floor().to_int() else panic("it's finite")
  while F64(ticks) / rate < scene.settling_time { ticks += 1 }
  expect ticks <= move.ticks

  for shift in 0..30 {
    now = move.at(move.ticks - (ticks >> shift))
    expect (now.azimuth.speed, now.azimuth.acceleration) == (target.azimuth_speed, 0.0)
    expect (now.elevation.speed, now.elevation.acceleration) == (target.elevation_speed, 0.0)

    (end, before) = (move.end(), F64(ticks >> shift) / rate)
    expect now.azimuth.position.is_near(end.azimuth - target.azimuth_speed * before, 1e-9)
    expect now.elevation.position.is_near(end.elevation - target.elevation_speed * before, 1e-9)
  }
}

fn expect_room_to_stop(scene: Scene, move: Move) {
  last = move.at(move.ticks)
  expect can_stop(scene.mount.azimuth, last.azimuth)
  expect can_stop(scene.mount.elevation, last.elevation)
}

// A controller that's only given positions sees these differences.
fn expect_smooth(axis: Axis, step: F64, p: [F64]) {
  expect (p[1] - p[0]).abs() <= axis.max_speed * step + 1e-11
  expect (p[2] - 2.0 * p[1] + p[0]).abs() <= axis.max_acceleration * step * step + 1e-11
  expect (p[3] - 3.0 * p[2] + 3.0 * p[1] - p[0]).abs() <= axis.max_jerk * step * step * step + 1e-11
}

// It's exactly on each waypoint at that tick, and at rest.
fn expect_waypoints(move: Move) {
  expect move.waypoints().map(waypoint => waypoint.tick).is_sorted()
  for waypoint in move.waypoints() {
    now = move.at(waypoint.tick)
    expect now.azimuth == AxisState { position: waypoint.azimuth, speed: 0.0, acceleration: 0.0 }
    expect now.elevation
      == AxisState { position: waypoint.elevation, speed: 0.0, acceleration: 0.0 }
  }
}

fn expect_every_tick(scene: Scene, targets: [Pointing], clearance: F64? = none) {
  planner = planner_for(scene, clearance)
  for index, outcome in planner.plan(scene.start, targets) {
    :move(move) = outcome else continue
    expect_ends(scene.start, targets[index], move)
    expect_settled(scene, targets[index], move)
    expect_waypoints(move)
    expect_room_to_stop(scene, move)
    for tick in 0..=move.ticks { expect_safe(scene, move, tick) }

    stop = Stop(scene.mount, move.at(move.ticks))
    for tick in 1..=stop.ticks { expect_clear(scene, stop.at(tick)) }

    step = 1.0 / scene.mount.ticks_per_second
    azimuths = List.filled_by(move.ticks + 1, tick => move.at(tick).azimuth.position)
    elevations = List.filled_by(move.ticks + 1, tick => move.at(tick).elevation.position)
    for tick in 3..=move.ticks {
      expect_smooth(scene.mount.azimuth, step, azimuths[tick - 3..])
      expect_smooth(scene.mount.elevation, step, elevations[tick - 3..])
    }
  }
}

test "every tick of a move is smooth, inside the limits and in clear sky, with room to stop" (
  seed: u32,
) {
  var rng = random.new(seed)
  scene = any_scene(edit rng)
  expect_every_tick(scene, any_targets(edit rng, scene, 12))
}

test "every tick of a move is smooth and safe in scenes of round numbers" (seed: u32) {
  var rng = random.new(seed)
  scene = round_scene(edit rng)
  expect_every_tick(scene, round_targets(edit rng, scene, 20))
}

test "every tick of a move is smooth and safe for fast targets near limits and patches" (
  seed: u32,
) {
  var rng = random.new(seed)
  scene = cramped_scene(edit rng)
  expect_every_tick(scene, fast_targets(edit rng, scene, 12))
}

test "every tick of a detour is smooth and safe, including where its legs join" (seed: u32) {
  var rng = random.new(seed)
  var scene = blocked_scene(edit rng)
  scene.mount.ticks_per_second = log_between(edit rng, 0.5, 30.0)
  expect_every_tick(scene, any_targets(edit rng, scene, 12), any_clearance(edit rng))

  round = round_scene(edit rng)
  expect_every_tick(round, round_targets(edit rng, round, 20), round_clearance(edit rng))

  cramped = cramped_scene(edit rng)
  expect_every_tick(cramped, fast_targets(edit rng, cramped, 12), any_clearance(edit rng))
}

test "a move that settles is smooth and safe at every tick, and ends on its target" (seed: u32) {
  set_time_limit(120s)
  var rng = random.new(seed)
  scene = Scene { ..blocked_scene(edit rng), settling_time: any_settling_time(edit rng) }
  expect_every_tick(scene, any_targets(edit rng, scene, 8), any_clearance(edit rng))

  round = Scene { ..round_scene(edit rng), settling_time: round_settling_time(edit rng) }
  expect_every_tick(round, round_targets(edit rng, round, 10), round_clearance(edit rng))

  cramped = Scene { ..cramped_scene(edit rng), settling_time: any_settling_time(edit rng) }
  expect_every_tick(cramped, fast_targets(edit rng, cramped, 8))
}

fn expect_no_worse(scene: Scene, targets: [Pointing], clearance: F64) {
  steered = planner_for(scene, clearance).plan(scene.start, targets)
  for index, direct in planner_for(scene).plan(scene.start, targets) {
    if steered[index] is :move(detour) and not detour.waypoints().is_empty() {
      expect direct is not :move(move) or detour.ticks < move.ticks
    } else {
      expect steered[index] == direct
    }
  }
}

test "asking for detours changes an outcome only to a detour that's better" (seed: u32) {
  var rng = random.new(seed)
  scene = blocked_scene(edit rng)
  expect_no_worse(scene, any_targets(edit rng, scene, 50), any_clearance(edit rng))

  round = round_scene(edit rng)
  expect_no_worse(round, round_targets(edit rng, round, 50), round_clearance(edit rng))

  settling = Scene { ..scene, settling_time: any_settling_time(edit rng) }
  expect_no_worse(settling, any_targets(edit rng, scene, 50), any_clearance(edit rng))
}

test "a move of one ramp starts from the mount's state, and may start on a limit" (seed: u32) {
  var rng = random.new(seed)
  var scene = Scene { ..any_scene(edit rng), forbidden: [] }

  // The mount heads away from the limit throughout. That's near 0, where rounding is finest.
  (limit, side) = (between(edit rng, -10.0, 10.0), [1.0, -1.0][rng.below(2)])
  (low, high) = if side > 0.0 { (limit, 3600.0) } else { (-3600.0, limit) }
  cables = Axis { ..scene.mount.azimuth, low, high }
  speeds = [0.0; 2].map(_ => side * between(edit rng, 0.01, 0.99) * cables.max_speed)
  scene.mount.azimuth = cables
  scene.start = Pointing { azimuth: limit, elevation: 45.0, azimuth_speed: speeds[0] }

  // One ramp between the speeds ends on these targets, give or take rounding.
  seconds = plain.ramp_seconds(cables, speeds[0] - speeds[1])
  gained = 0.5 * (speeds[0] - speeds[1]) * seconds
  targets = List.filled_by(5, nudge => Pointing {
    azimuth: limit + gained * (1.0 + F64(nudge - 2) * F64.epsilon()),
    elevation: 45.0,
    azimuth_speed: speeds[1],
  })

  for outcome in Planner(scene.mount).plan(scene.start, targets) {
    expect outcome is :move(move)
      and F64(move.ticks - 1) / scene.mount.ticks_per_second < seconds + 1e-4
  }

  expect_every_tick(scene, targets)
}

test "moves of a few F64 steps to or from a limit stay inside it" (seed: u32) {
  var rng = random.new(seed)
  var scene = Scene { ..any_scene(edit rng), forbidden: [] }

  // At a power of two, the steps are finer on one side than on the other.
  limit = [1.0, -1.0, 1.5][rng.below(3)] * F64(1 << rng.below(12))
  side = [1.0, -1.0][rng.below(2)]
  (low, high) = if side > 0.0 { (limit, limit + 1.0) } else { (limit - 1.0, limit) }
  step = side * limit.abs() * F64.epsilon()
  scene.mount.azimuth = Axis { ..scene.mount.azimuth, low, high }
  scene.mount.ticks_per_second = 1e5
  scene.start = Pointing { azimuth: limit + step * F64(rng.below(3)), elevation: 45.0 }

  var targets = List<Pointing>()
  for steps in 0..4 {
    for azimuth_speed in [0.0, step * log_between(edit rng, 1e2, 1e6)] {
      targets.push(Pointing { azimuth: limit + step * F64(steps), elevation: 45.0, azimuth_speed })
    }
  }

  // A target that stands still is never out of reach.
  for index, outcome in Planner(scene.mount).plan(scene.start, targets) {
    if targets[index].azimuth_speed == 0.0 { expect outcome is :move(move) and move.ticks < 1000 }
  }

  expect_every_tick(scene, targets)
}

fn extreme_rate(edit rng: Rng, highest: F64) -> F64 {
  [1e-6, highest, log_between(edit rng, 1e-6, highest), log_between(edit rng, 0.1, 10.0)][rng.below(
    4
  )]
}

fn extreme_axis(edit rng: Rng, reach: F64) -> Axis {
  Axis {
    low: if rng.chance(0.5) { -reach } else { between(edit rng, -reach, 0.0) },
    high: if rng.chance(0.5) { reach } else { between(edit rng, 0.0, reach) },
    max_speed: extreme_rate(edit rng, 1e9),
    max_acceleration: extreme_rate(edit rng, 1e9),
    max_jerk: extreme_rate(edit rng, 1e9),
  }
}

fn extreme_position(edit rng: Rng, axis: Axis) -> F64 {
  inset = if rng.chance(0.5) {
    0.0
  } else {
    log_between(edit rng, 1e-16, 0.9) * (axis.high - axis.low)
  }

  if rng.chance(0.5) { axis.low + inset } else { axis.high - inset }
}

fn extreme_speed(edit rng: Rng, axis: Axis) -> F64 {
  fractions = [0.0, 0.0, 0.0, 1e-300, log_between(edit rng, 1e-20, 1.0), 1.0 - 1e-15, 1.0]
  axis.max_speed * fractions[rng.below(7)] * if rng.chance(0.5) { 1.0 } else { -1.0 }
}

fn extreme_pointing(edit rng: Rng, mount: Mount) -> Pointing {
  Pointing {
    azimuth: extreme_position(edit rng, mount.azimuth),
    elevation: extreme_position(edit rng, mount.elevation),
    azimuth_speed: extreme_speed(edit rng, mount.azimuth),
    elevation_speed: extreme_speed(edit rng, mount.elevation),
  }
}

test "the rules hold for the most extreme mounts, on moves that start or end on a limit" (
  seed: u32,
) {
  expect_extreme(seed)
}

test "the rules hold for a detour of nine months, in which its target goes round 6,067 times" {
  expect_extreme(51392)
}

fn expect_extreme(seed: u32) {
  var rng = random.new(seed)
  mount = Mount {
    azimuth: extreme_axis(edit rng, 3600.0),
    elevation: extreme_axis(edit rng, 90.0),
    ticks_per_second: extreme_rate(edit rng, 1e6),
  }

  scene = Scene {
    mount,
    forbidden: any_scene(edit rng).forbidden,
    start: extreme_pointing(edit rng, mount),
  }

  var targets = List<Pointing>()
  for _ in 0..30 { targets.push(extreme_pointing(edit rng, mount)) }

  expect_at_samples(scene, targets, none)
  expect_at_samples(scene, targets, any_clearance(edit rng))

  settling_time = [1e-300, any_settling_time(edit rng), 600.0][rng.below(3)]
  expect_at_samples(Scene { ..scene, settling_time }, targets, any_clearance(edit rng))
}

fn expect_at_samples(scene: Scene, targets: [Pointing], clearance: F64?) {
  mount = scene.mount
  for index, outcome in planner_for(scene, clearance).plan(scene.start, targets) {
    :move(move) = outcome else continue
    expect_ends(scene.start, targets[index], move)
    expect_settled(scene, targets[index], move)
    expect_waypoints(move)
    expect_room_to_stop(scene, move)
    stop = Stop(mount, move.at(move.ticks))
    for shift in 0..54 {
      expect_safe(scene, move, move.ticks >> shift)
      expect_safe(scene, move, move.ticks - (move.ticks >> shift))
      expect_clear(scene, stop.at(stop.ticks >> shift))
      expect_clear(scene, stop.at(stop.ticks - (stop.ticks >> shift)))
    }
  }
}

fn expect_independent(seed: u32, count: Size) {
  var rng = random.new(seed)
  scene = any_scene(edit rng)
  expect_same_alone(edit rng, scene, any_targets(edit rng, scene, count))

  round = round_scene(edit rng)
  expect_same_alone(edit rng, round, round_targets(edit rng, round, count))

  cramped = cramped_scene(edit rng)
  expect_same_alone(edit rng, cramped, fast_targets(edit rng, cramped, count))

  blocked = blocked_scene(edit rng)
  clearance = any_clearance(edit rng)
  expect_same_alone(edit rng, blocked, any_targets(edit rng, blocked, count), clearance)

  settling = Scene { ..blocked, settling_time: any_settling_time(edit rng) }
  expect_same_alone(edit rng, settling, any_targets(edit rng, blocked, count), clearance)
}

fn expect_same_alone(
  edit rng: Rng,
  scene: Scene,
  take good: List<Pointing>,
  clearance: F64? = none,
) {
  planner = planner_for(scene, clearance)
  var targets = good
  for edit target in targets {
    if rng.chance(0.05) { target.azimuth = F64.nan() }
    if rng.chance(0.05) { target.elevation_speed = 1e300 }
  }

  alone = targets.flat_map(target => planner.plan(scene.start, [target]))
  expect alone.size == targets.size
  expect planner.plan(scene.start, targets) == alone
  expect planner.plan(scene.start, targets.reversed()) == alone.reversed()
}

test "a target gets exactly the same result alone as in a batch" (seed: u32, count: u8) {
  expect_independent(seed, count)
}

test "a target gets exactly the same result alone as in a batch of thousands" {
  expect_independent(each(1, 2, 3), 2049)
}
