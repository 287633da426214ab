// Times batches of stars that are spread over the sky, for a mount with 1,000 ticks a second.

import random
import slew { Axis, Circle, Mount, Patch, Planner, Pointing, Rectangle }

const mount = Mount {
  azimuth: Axis { low: -270.0, high: 270.0, max_speed: 4.0, max_acceleration: 2.0, max_jerk: 2.0 },
  elevation: Axis { low: 15.0, high: 89.0, max_speed: 2.0, max_acceleration: 1.0, max_jerk: 2.0 },
  ticks_per_second: 1000.0,
}

const start = Pointing {
  azimuth: 30.0,
  elevation: 55.0,
  azimuth_speed: 0.005,
  elevation_speed: 0.002,
}

fn stars(count: Size) -> List<Pointing> {
  var rng = random.new(1), found = List<Pointing>()
  for _ in 0..count {
    found.push(Pointing {
      azimuth: 360.0 * rng.float(),
      elevation: (0.25 + 0.75 * rng.float()).asin().to_degrees(),
      azimuth_speed: 0.02 * (rng.float() - 0.5),
      elevation_speed: 0.008 * (rng.float() - 0.5),
    })
  }

  found
}

// Half are small circles, and half are buildings on the horizon.
fn patches(count: Size) -> List<Patch> {
  var rng = random.new(2), found = List<Patch>()
  for index in 0..count {
    (azimuth, elevation) = (360.0 * rng.float(), 20.0 + 60.0 * rng.float())
    found.push(
      if index % 2 == 0 {
        :circle(Circle { azimuth, elevation, radius: 16.0 / F64(count).sqrt() })
      } else {
        :rectangle(Rectangle {
          from_azimuth: azimuth,
          to_azimuth: azimuth + 10.0,
          low: 0.0,
          high: 0.4 * elevation,
        })
      }
    )
  }

  found
}

fn time_batch(
  sky: Str,
  forbidden: [Patch],
  from: Pointing,
  targets: [Pointing],
  clearance: F64? = none,
  settling_time: F64 = 0.0,
) {
  planner = Planner(mount, forbidden, clearance, settling_time)
  var best = 1h, moves = 0, ticks = 0
  for _ in 0..max(3, 200_000 / targets.size) {
    began = Clock.monotonic()
    outcomes = planner.plan(from, targets)
    best = min(best, Clock.monotonic() - began)
    moves = outcomes.count(outcome => outcome is :move(_))
    ticks = outcomes.sum(outcome => if outcome is :move(move) { move.ticks } else { 0 })
  }

  Console.print("{targets.size} targets, {sky}: {best} for {moves} moves of {ticks} ticks in all")
}

// A call this short has to be timed over many.
fn time_small_batches(size: Size) {
  planner = Planner(mount, patches(8))
  targets = stars(100_000)
  began = Clock.monotonic()
  var moves = 0
  for batch in targets.chunks(size) {
    moves += planner.plan(start, batch).count(outcome => outcome is :move(_))
  }

  Console.print("100000 targets, {size} at a time: {Clock.monotonic() - began} for {moves} moves")
}

fn main() {
  for size in [1, 10, 100] { time_small_batches(size) }
  for count in [0, 8, 64, 1000] {
    time_batch("{count} patches", patches(count), start, stars(10_000))
  }

  time_batch("8 patches", patches(8), start, stars(1_000_000))

  for (count, size) in [(8, 10_000), (64, 10_000), (8, 1_000_000)] {
    time_batch("{count} patches, with detours", patches(count), start, stars(size), 1.0)
  }

  for seconds in [2.5, 600.0] {
    sky = "8 patches, settling for {seconds} s"
    time_batch(sky, patches(8), start, stars(10_000), none, seconds)
    time_batch("{sky}, with detours", patches(8), start, stars(10_000), 1.0, seconds)
  }

  // A satellite's drift is too fast for the planner's rough bounds to decide much.
  satellites = stars(10_000).map(star => {
    Pointing {
      ..star,
      azimuth_speed: 200.0 * star.azimuth_speed,
      elevation_speed: 200.0 * star.elevation_speed,
    }
  })

  time_batch("satellites", patches(8), start, satellites)

  // Few ticks can be passed over by distance alone when every move runs along a patch's edge.
  zenith: Patch = :circle(Circle { azimuth: 0.0, elevation: 90.0, radius: 5.0 })
  rim = stars(10_000).map(star => Pointing { azimuth: star.azimuth, elevation: 84.999 })
  time_batch("skimming the zenith", [zenith], Pointing { azimuth: 0.0, elevation: 84.999 }, rim)
}
