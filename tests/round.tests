// Random scenes of round numbers. In these a duration is often exactly a whole number of ticks, the
// two ways often tie, and a move often starts or ends on a limit or on a patch's edge.

import random { Rng }
import slew { Axis, Circle, Mount, Patch, Pointing, Rectangle }

import ./plain { Scene }

fn one_of(edit rng: Rng, numbers: [F64]) -> F64 { numbers[rng.below(numbers.size)] }

fn round_axis(edit rng: Rng, lows: [F64], highs: [F64]) -> Axis {
  Axis {
    low: one_of(edit rng, lows),
    high: one_of(edit rng, highs),
    max_speed: one_of(edit rng, [2.0, 3.0, 4.0, 5.0, 8.0, 10.0]),
    max_acceleration: one_of(edit rng, [0.5, 1.0, 2.0, 3.0, 4.0]),
    max_jerk: one_of(edit rng, [0.5, 1.0, 2.0, 4.0, 10.0]),
  }
}

// One of the landmarks, or a few round steps from it.
fn round_angle(edit rng: Rng, landmarks: [F64]) -> F64 {
  steps = if rng.chance(0.5) { 0 } else { rng.below(13) - 6 }
  one_of(edit rng, landmarks) + F64(steps) * one_of(edit rng, [0.5, 1.0, 2.0, 10.0])
}

fn round_speed(edit rng: Rng, largest: F64) -> F64 {
  if rng.chance(0.6) { return 0.0 }
  one_of(edit rng, [0.25, 0.5, 1.0, largest]) * one_of(edit rng, [1.0, -1.0])
}

fn round_position(edit rng: Rng, axis: Axis) -> F64 {
  round_angle(edit rng, [axis.low, 30.0, 45.0, axis.high]).clamp(axis.low, axis.high)
}

fn round_patch(edit rng: Rng) -> Patch {
  (azimuth, elevation) = (10.0 * F64(rng.below(36)), 5.0 * F64(rng.below(19)))
  size = one_of(edit rng, [0.0, 1.0, 5.0, 20.0])
  if rng.chance(0.5) { return :circle(Circle { azimuth, elevation, radius: size }) }

  :rectangle(Rectangle {
    from_azimuth: azimuth,
    to_azimuth: (azimuth + size).floor_mod(360.0),
    low: elevation - size,
    high: elevation,
  })
}

pub fn round_scene(edit rng: Rng) -> Scene {
  azimuth = round_axis(edit rng, [-90.0, -180.0, -270.0, -360.0], [90.0, 180.0, 270.0, 360.0])
  elevation = round_axis(edit rng, [0.0, 15.0], [85.0, 90.0])
  var forbidden = List<Patch>()
  for _ in 0..rng.below(4) { forbidden.push(round_patch(edit rng)) }

  Scene {
    mount: Mount { azimuth, elevation, ticks_per_second: one_of(edit rng, [1.0, 2.0, 4.0, 10.0]) },
    forbidden,
    start: Pointing {
      azimuth: round_position(edit rng, azimuth),
      elevation: round_position(edit rng, elevation),
      azimuth_speed: round_speed(edit rng, azimuth.max_speed),
      elevation_speed: round_speed(edit rng, elevation.max_speed),
    },
  }
}

pub fn round_clearance(edit rng: Rng) -> F64 { one_of(edit rng, [0.5, 1.0, 5.0, 10.0, 30.0]) }

pub fn round_settling_time(edit rng: Rng) -> F64 {
  one_of(edit rng, [0.25, 1.0, 2.5, 4.0, 10.0, 60.0])
}

// They're aimed at the limits, the start, the far side of the sky and the patches' edges.
pub fn round_targets(edit rng: Rng, scene: Scene, count: Size) -> List<Pointing> {
  (cables, tilt, start) = (scene.mount.azimuth, scene.mount.elevation, scene.start)
  var azimuths: List<F64> = [cables.low, cables.high, start.azimuth, start.azimuth + 180.0]
  var elevations: List<F64> = [tilt.low, tilt.high, start.elevation]
  for patch in scene.forbidden {
    match patch {
      :circle(c) => {
        azimuths.push(c.azimuth)
        elevations.extend([c.elevation - c.radius, c.elevation + c.radius])
      }
      :rectangle(r) => {
        azimuths.extend([r.from_azimuth, r.to_azimuth])
        elevations.extend([r.low, r.high])
      }
    }
  }

  var targets = List<Pointing>()
  for _ in 0..count {
    targets.push(Pointing {
      azimuth: round_angle(edit rng, azimuths),
      elevation: round_angle(edit rng, elevations),
      azimuth_speed: round_speed(edit rng, 1.0),
      elevation_speed: round_speed(edit rng, 1.0),
    })
  }

  targets
}
