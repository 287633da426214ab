// Random mounts, skies and targets. Their numbers are continuous, so none lands on a tie.
// round.tests has scenes that do.

import random { Rng }
import slew { Axis, Circle, Mount, Patch, Planner, Pointing, Rectangle }

import ./plain { Scene }

pub fn planner_for(scene: Scene, clearance: F64? = none) -> Planner {
  Planner(scene.mount, scene.forbidden, clearance, scene.settling_time)
}

pub fn between(edit rng: Rng, low: F64, high: F64) -> F64 { low + (high - low) * rng.float() }

pub fn log_between(edit rng: Rng, low: F64, high: F64) -> F64 {
  low * (high / low).pow(rng.float())
}

fn any_axis(edit rng: Rng, low: F64, high: F64) -> Axis {
  Axis {
    low,
    high,
    max_speed: log_between(edit rng, 2.0, 30.0),
    max_acceleration: log_between(edit rng, 0.5, 30.0),
    max_jerk: log_between(edit rng, 0.2, 100.0),
  }
}

// A standstill, a star's drift or a satellite's.
fn any_speed(edit rng: Rng, axis: Axis) -> F64 {
  scales = [0.0, 0.01, 0.01, 0.9 * axis.max_speed]
  scales[rng.below(4)] * between(edit rng, -1.0, 1.0)
}

fn any_position(edit rng: Rng, axis: Axis) -> F64 {
  match rng.below(8) {
    0 => axis.low + log_between(edit rng, 0.001, 5.0)
    1 => axis.high - log_between(edit rng, 0.001, 5.0)
    else => between(edit rng, axis.low, axis.high)
  }
}

pub fn any_patch(edit rng: Rng) -> Patch {
  (azimuth, elevation) = (between(edit rng, -360.0, 360.0), between(edit rng, 0.0, 90.0))
  size = log_between(edit rng, 0.05, 40.0)
  if rng.chance(0.5) { return :circle(Circle { azimuth, elevation, radius: size }) }

  to_azimuth = if rng.chance(0.05) { azimuth + 361.0 } else { (azimuth + size).floor_mod(360.0) }
  :rectangle(Rectangle {
    from_azimuth: azimuth,
    to_azimuth,
    low: elevation - log_between(edit rng, 0.05, 60.0),
    high: elevation,
  })
}

pub fn any_scene(edit rng: Rng) -> Scene {
  azimuth = any_axis(edit rng, between(edit rng, -450.0, -100.0), between(edit rng, 100.0, 450.0))
  elevation = any_axis(edit rng, between(edit rng, -5.0, 20.0), between(edit rng, 85.0, 90.0))
  var forbidden = List<Patch>()
  for _ in 0..rng.below(7) { forbidden.push(any_patch(edit rng)) }

  Scene {
    mount: Mount { azimuth, elevation, ticks_per_second: log_between(edit rng, 0.5, 30.0) },
    forbidden,
    start: Pointing {
      azimuth: any_position(edit rng, azimuth),
      elevation: any_position(edit rng, elevation),
      azimuth_speed: any_speed(edit rng, azimuth),
      elevation_speed: any_speed(edit rng, elevation),
    },
  }
}

// Some targets are close by, some are near a limit and some are past it.
pub fn any_targets(edit rng: Rng, scene: Scene, count: Size) -> List<Pointing> {
  var targets = List<Pointing>()
  for _ in 0..count {
    targets.push(Pointing {
      azimuth: any_aim(edit rng, scene.mount.azimuth, scene.start.azimuth)
        + 360.0 * F64(rng.below(3) - 1),
      elevation: any_aim(edit rng, scene.mount.elevation, scene.start.elevation),
      azimuth_speed: any_speed(edit rng, scene.mount.azimuth),
      elevation_speed: any_speed(edit rng, scene.mount.elevation),
    })
  }

  targets
}

fn any_aim(edit rng: Rng, axis: Axis, start: F64) -> F64 {
  base = if rng.chance(0.25) { start } else { any_position(edit rng, axis) }
  base + log_between(edit rng, 0.001, 10.0) * if rng.chance(0.5) { 1.0 } else { -1.0 }
}

// The mount is a few stops' lengths from a limit on each axis, and from some patches.
pub fn cramped_scene(edit rng: Rng) -> Scene {
  mount = any_scene(edit rng).mount
  start = Pointing {
    azimuth: near_limit(edit rng, mount.azimuth),
    elevation: near_limit(edit rng, mount.elevation),
    azimuth_speed: fast_speed(edit rng, mount.azimuth),
    elevation_speed: fast_speed(edit rng, mount.elevation),
  }

  var forbidden = List<Patch>()
  for _ in 0..rng.below(6) { forbidden.push(nearby_patch(edit rng, mount, start)) }
  forbidden.retain(patch => not plain.is_in(patch, start.azimuth, start.elevation))
  Scene { mount, forbidden, start }
}

fn nearby_patch(edit rng: Rng, mount: Mount, start: Pointing) -> Patch {
  (across, up) = (stop_length(mount.azimuth), stop_length(mount.elevation))
  azimuth = start.azimuth + between(edit rng, -4.0, 4.0) * across
  elevation = (start.elevation + between(edit rng, -3.0, 3.0) * up).clamp(-60.0, 90.0)
  size = log_between(edit rng, 0.05, 1.5)
  if rng.chance(0.5) {
    return :circle(Circle { azimuth, elevation, radius: size * up })
  }

  :rectangle(Rectangle {
    from_azimuth: azimuth,
    to_azimuth: azimuth + size * across,
    low: elevation - log_between(edit rng, 0.05, 1.5) * up,
    high: elevation,
  })
}

// They're close to the start, and some are already being tracked.
pub fn fast_targets(edit rng: Rng, scene: Scene, count: Size) -> List<Pointing> {
  (mount, start) = (scene.mount, scene.start)
  var targets = List<Pointing>()
  for _ in 0..count {
    var target = start
    if rng.chance(0.8) {
      target.azimuth += between(edit rng, -1.0, 1.0) * stop_length(mount.azimuth)
      target.azimuth_speed = fast_speed(edit rng, mount.azimuth)
    }

    if rng.chance(0.6) {
      target.elevation += between(edit rng, -1.0, 1.0) * stop_length(mount.elevation)
      target.elevation_speed = fast_speed(edit rng, mount.elevation)
    }

    targets.push(target)
  }

  targets
}

// How far a stop from half speed goes, or a fifth of the axis's travel if that's less.
fn stop_length(axis: Axis) -> F64 {
  speed = 0.5 * axis.max_speed
  min(0.5 * speed * plain.ramp_seconds(axis, speed), 0.2 * (axis.high - axis.low))
}

fn near_limit(edit rng: Rng, axis: Axis) -> F64 {
  inset = between(edit rng, 0.0, 4.0) * stop_length(axis)
  if rng.chance(0.5) { axis.low + inset } else { axis.high - inset }
}

fn fast_speed(edit rng: Rng, axis: Axis) -> F64 {
  if rng.chance(0.2) { 0.0 } else { between(edit rng, -0.5, 0.5) * axis.max_speed }
}

pub fn any_clearance(edit rng: Rng) -> F64 {
  if rng.chance(0.5) { between(edit rng, 0.2, 5.0) } else { log_between(edit rng, 0.001, 30.0) }
}

// Most are a few seconds, some are less than a tick, and some are minutes.
pub fn any_settling_time(edit rng: Rng) -> F64 {
  if rng.chance(0.5) { between(edit rng, 0.0, 10.0) } else { log_between(edit rng, 0.01, 600.0) }
}

// Large patches stand to one side of the mount, so that many moves are blocked. Walls rise from
// below or hang from above, and a detour may have to weave between them.
pub fn blocked_scene(edit rng: Rng) -> Scene {
  var scene = Scene { ..any_scene(edit rng), forbidden: [] }
  scene.mount.ticks_per_second = log_between(edit rng, 0.5, 5.0)
  side = if scene.start.azimuth < 0.0 { 1.0 } else { -1.0 }
  for _ in 0..1 + rng.below(5) {
    azimuth = scene.start.azimuth + side * between(edit rng, -30.0, 150.0)
    (elevation, width) = (between(edit rng, 15.0, 80.0), between(edit rng, 5.0, 40.0))
    wall = Rectangle { from_azimuth: azimuth, to_azimuth: azimuth + width, low: -90.0, high: 90.0 }
    patch: Patch = match rng.below(3) {
      0 => :circle(Circle { azimuth, elevation, radius: width })
      1 => :rectangle(Rectangle { ..wall, high: elevation })
      else => :rectangle(Rectangle { ..wall, low: elevation })
    }

    if not plain.is_in(patch, scene.start.azimuth, scene.start.elevation) {
      scene.forbidden.push(patch)
    }
  }

  scene
}

// A stretch of skyline or a track of circles stands to one side of the mount. The patches touch or
// overlap, so they hide each other's corners, and one that closes a leg closes many others.
pub fn crowded_scene(edit rng: Rng) -> Scene {
  var scene = Scene { ..any_scene(edit rng), forbidden: [] }
  scene.mount.ticks_per_second = log_between(edit rng, 0.5, 2.0)
  side = if scene.start.azimuth < 0.0 { 1.0 } else { -1.0 }
  var azimuth = scene.start.azimuth + side * between(edit rng, 10.0, 40.0)
  var elevation = between(edit rng, 25.0, 65.0)
  (step, radius) = (log_between(edit rng, 0.5, 5.0), between(edit rng, 5.0, 20.0))
  circles = [0.0, 0.5, 1.0][rng.below(3)]
  for _ in 0..8 + rng.below(10) {
    wall = Rectangle {
      from_azimuth: azimuth,
      to_azimuth: azimuth + step,
      low: -90.0,
      high: elevation,
    }

    scene.forbidden.push(
      if rng.chance(circles) {
        :circle(Circle { azimuth, elevation, radius })
      } else {
        :rectangle(wall)
      }
    )

    azimuth += side * step
    elevation = (elevation + between(edit rng, -1.0, 1.0) * step).clamp(0.0, 85.0)
  }

  start = scene.start
  scene.forbidden.retain(patch => not plain.is_in(patch, start.azimuth, start.elevation))
  scene
}
