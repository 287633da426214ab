// The planner rules out patches that aren't near a move, and passes over ticks. These tests plant a
// patch that one tick of a move or its stop only just touches, and expect it to be found. That
// takes no plain planner, so it works for moves of millions of ticks.

import random { Rng }
import slew { Axis, Circle, Mount, Move, Obstacle, Outcome, Patch, Pointing, Rectangle, Setpoint }

import ./helpers
import ./plain { Scene, Stop, is_in }
import ./round { round_scene, round_targets }
import ./scenes {
  any_scene, any_settling_time, any_targets, between, cramped_scene, fast_targets, log_between,
  planner_for,
}

// Favors the ends, where a move's ramps are.
fn any_tick(edit rng: Rng, ticks: Int) -> Int {
  part = [0.0, rng.float(), rng.float(), log_between(edit rng, 1e-4, 1.0)][rng.below(4)]
  steps = (part * F64(ticks)).to_int() else panic("it's finite")
  if rng.chance(0.5) { steps } else { ticks - steps }
}

// It's often 0, so that a patch is too thin for any other tick to be in it.
fn any_size(edit rng: Rng) -> F64 {
  if rng.chance(0.3) { 0.0 } else { log_between(edit rng, 1e-5, 60.0) }
}

fn rectangle_touching(edit rng: Rng, azimuth: F64, elevation: F64) -> Patch {
  (left, right) = (any_size(edit rng), any_size(edit rng))
  :rectangle(Rectangle {
    from_azimuth: azimuth - left,
    to_azimuth: azimuth + right,
    low: max(elevation - any_size(edit rng), -90.0),
    high: min(elevation + any_size(edit rng), 90.0),
  })
}

// Half of these lie to one side of the move, so that it grazes them.
fn circle_touching(edit rng: Rng, now: Setpoint) -> Patch {
  (azimuth, elevation) = (now.azimuth, now.elevation)
  (sin, cos) = (elevation.position.to_radians().sin(), elevation.position.to_radians().cos())
  heading = (azimuth.speed * cos).atan2(elevation.speed).to_degrees()
  side = if rng.chance(0.5) { between(edit rng, 0.0, 360.0) } else { [90.0, -90.0][rng.below(2)] }
  bearing = (heading + side).to_radians()
  radius = any_size(edit rng)

  // The center, as a unit vector.
  (along, across) = (radius.to_radians().cos(), radius.to_radians().sin())
  outward = along * cos - across * bearing.cos() * sin
  sideways = across * bearing.sin()
  up = along * sin + across * bearing.cos() * cos
  :circle(Circle {
    azimuth: azimuth.position + sideways.atan2(outward).to_degrees(),
    elevation: up.atan2(outward.hypot(sideways)).to_degrees(),
    radius,
  })
}

fn obstacle_in(found: Outcome, move: Move) -> Obstacle? {
  :refused(:obstructed(by)) = found else return none
  if move.turn is :clockwise { by.clockwise } else { by.counterclockwise }
}

fn expect_found(edit rng: Rng, scene: Scene, target: Pointing) {
  :move(move) =
    planner_for(Scene { ..scene, forbidden: [] }).plan(scene.start, [target])[0] else return
  stop = Stop(scene.mount, move.at(move.ticks))
  for draw in 0..15 {
    tick = if draw < 10 {
      any_tick(edit rng, move.ticks)
    } else {
      move.ticks + any_tick(edit rng, stop.ticks)
    }

    now = if tick <= move.ticks { move.at(tick) } else { stop.at(tick - move.ticks) }
    patch = if rng.chance(0.5) {
      circle_touching(edit rng, now)
    } else {
      rectangle_touching(edit rng, now.azimuth.position, now.elevation.position)
    }

    expect is_in(patch, now.azimuth.position, now.elevation.position)
    found = planner_for(Scene { ..scene, forbidden: [patch] }).plan(scene.start, [target])[0]
    if found is :move(other) {
      expect other.turn != move.turn
    } else {
      expect obstacle_in(found, move) is some(:forbidden_sky(at)) and at.tick <= tick
    }
  }
}

test "a patch that one tick touches is found, at up to a million ticks a second" (seed: u32) {
  var rng = random.new(seed)
  var scene = any_scene(edit rng)
  scene.mount.ticks_per_second = log_between(edit rng, 1.0, 1e6)
  for target in any_targets(edit rng, scene, 10) { expect_found(edit rng, scene, target) }
}

test "a touched patch is found on moves from or to a limit, or with one axis still" (seed: u32) {
  var rng = random.new(seed)
  var scene = round_scene(edit rng)
  scene.mount.ticks_per_second = [10.0, 1000.0, 1e6][rng.below(3)]
  for target in round_targets(edit rng, scene, 10) { expect_found(edit rng, scene, target) }
}

test "a touched patch is found on short moves to fast targets, and their long stops" (seed: u32) {
  var rng = random.new(seed)
  var scene = cramped_scene(edit rng)
  scene.mount.ticks_per_second = log_between(edit rng, 1.0, 1e6)
  for target in fast_targets(edit rng, scene, 10) { expect_found(edit rng, scene, target) }
}

test "a touched patch is found on moves that settle, for up to ten minutes" (seed: u32) {
  var rng = random.new(seed)
  var scene = Scene { ..any_scene(edit rng), settling_time: any_settling_time(edit rng) }
  scene.mount.ticks_per_second = log_between(edit rng, 1.0, 1e6)
  targets = any_targets(edit rng, scene, 6) + fast_targets(edit rng, scene, 4)
  for target in targets { expect_found(edit rng, scene, target) }
}

// With no ramp to allow for, only the curve of the sky brings such a move toward a circle sooner.
test "a touched patch is found on moves that spin round the sky at a steady speed" (seed: u32) {
  var rng = random.new(seed)
  scene = Scene {
    mount: Mount {
      azimuth: Axis { ..helpers.azimuth, low: -3600.0, high: 3600.0, max_speed: 100.0 },
      elevation: Axis { ..helpers.elevation, low: -90.0, max_speed: 0.1, max_acceleration: 0.01 },
      ticks_per_second: log_between(edit rng, 1.0, 1e6),
    },
    forbidden: [],
    start: Pointing {
      azimuth: 0.0,
      elevation: between(edit rng, -89.0, 89.0),
      azimuth_speed: between(edit rng, -90.0, 90.0),
    },
  }

  tilted = scene.start.elevation + between(edit rng, -0.5, 0.5)
  expect_found(edit rng, scene, Pointing { ..scene.start, elevation: tilted })
}
