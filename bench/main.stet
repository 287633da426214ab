// Times batches of stars that are spread over the sky, for a mount with 1,000 ticks a second.

import random
import slew { Axis, Circle, Mount, Patch, Planner, Pointing, Rectangle }

const mount = Mount {
  azimuth: Axis { low: -270.0, high: 270.0, max_speed: 4.0, max_acceleration: 2.0, max_jerk: 2.0 },
  elevation: Axis { low: 15.0, high: 89.0, max_speed: 2.0, max_acceleration: 1.0, max_jerk: 2.0 },
  ticks_per_second: 1000.0,
}

const start = Pointing {
  azimuth: 30.0,
  elevation: 55.0,
  azimuth_speed: 0.005,
  elevation_speed: 0.002,
}

fn stars(count: Size) -> List<Pointing> {
  var rng = random.new(1), found = List<Pointing>()
  for _ in 0..count {
    found.push(Pointing {
      azimuth: 360.0 * rng.float(),
      elevation: (0.25 + 0.75 * rng.float()).asin().to_degrees(),
      azimuth_speed: 0.02 * (rng.float() - 0.5),
      elevation_speed: 0.008 * (rng.float() - 0.5),
    })
  }

  found
}

// Half are small circles, and half are buildings on the horizon.
fn patches(count: Size) -> List<Patch> {
  var rng = random.new(2), found = List<Patch>()
  for index in 0..count {
    (azimuth, elevation) = (360.0 * rng.float(), 20.0 + 60.0 * rng.float())
    found.push(
      if index % 2 == 0 {
        :circle(Circle { azimuth, elevation, radius: 16.0 / F64(count).sqrt() })
      } else {
        :rectangle(Rectangle {
          from_azimuth: azimuth,
          to_azimuth: azimuth + 10.0,
          low: 0.0,
          high: 0.4 * elevation,
        })
      }
    )
  }

  found
}

fn time_batch(target_count: Size, patch_count: Size) {
  planner = Planner(mount, patches(patch_count))
  targets = stars(target_count)
  var best = 1h, moves = 0, ticks = 0
  for _ in 0..max(3, 1_000_000 / target_count) {
    began = Clock.monotonic()
    outcomes = planner.plan(start, targets)
    best = min(best, Clock.monotonic() - began)
    moves = outcomes.count(outcome => outcome is :move(_))
    ticks = outcomes.sum(outcome => if outcome is :move(move) { move.ticks } else { 0 })
  }

  Console.print(
    "{target_count} targets, {patch_count} patches: {best} for {moves} moves of {ticks} ticks in all"
  )
}

fn main() {
  for patch_count in [0, 8, 64] { time_batch(10_000, patch_count) }
  time_batch(1_000_000, 8)
}
