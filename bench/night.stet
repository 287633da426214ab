// Times a survey night's scheduling: 1,000 batches of 10,000 stars, one after another. What it
// prints on standard output doesn't depend on speed, so two builds can be compared by it. Give it
// a clearance, as in `night 1`, to plan with detours.

import random
import slew { Axis, Circle, Mount, Move, Obstacle, Outcome, Patch, Planner, Pointing, Rectangle }

const batches = 1000
const star_count = 10_000
const latitude = -30.2
const turn_per_batch = 0.15  // How far the sky turns, in degrees, which makes a night of ten hours.

const mount = Mount {
  azimuth: Axis { low: -270.0, high: 270.0, max_speed: 4.0, max_acceleration: 2.0, max_jerk: 2.0 },
  elevation: Axis { low: 15.0, high: 86.5, max_speed: 2.0, max_acceleration: 1.0, max_jerk: 2.0 },
  ticks_per_second: 1000.0,
}

const forbidden: List<Patch> = [
  :circle(Circle { azimuth: 20.0, elevation: 45.0, radius: 20.0 }),  // The Moon.
  :circle(Circle { azimuth: 85.0, elevation: 30.0, radius: 2.0 }),
  :circle(Circle { azimuth: 130.0, elevation: 62.0, radius: 3.0 }),
  :circle(Circle { azimuth: 195.0, elevation: 40.0, radius: 5.0 }),
  :circle(Circle { azimuth: 250.0, elevation: 70.0, radius: 2.5 }),
  :circle(Circle { azimuth: 300.0, elevation: 35.0, radius: 4.0 }),
  :rectangle(Rectangle { from_azimuth: 350.0, to_azimuth: 5.0, low: 0.0, high: 19.0 }),
  :rectangle(Rectangle { from_azimuth: 55.0, to_azimuth: 70.0, low: 0.0, high: 24.0 }),
  :rectangle(Rectangle { from_azimuth: 110.0, to_azimuth: 135.0, low: 0.0, high: 21.0 }),
  :rectangle(Rectangle { from_azimuth: 160.0, to_azimuth: 168.0, low: 0.0, high: 30.0 }),
  :rectangle(Rectangle { from_azimuth: 215.0, to_azimuth: 235.0, low: 0.0, high: 18.0 }),
  :rectangle(Rectangle { from_azimuth: 270.0, to_azimuth: 282.0, low: 0.0, high: 26.0 }),
]

// A star is above the horizon while its hour angle is within `setting` of 0.
data Star { declination: F64, hour_angle: F64, setting: F64 }

fn stars_above_horizon() -> List<Star> {
  var rng = random.new(1), stars = List<Star>()
  stars.reserve(star_count)
  while stars.size < star_count {
    declination = (2.0 * rng.float() - 1.0).asin()
    hour_angle = 360.0 * rng.float() - 180.0
    setting =
      (-latitude.to_radians().tan() * declination.tan()).clamp(-1.0, 1.0).acos().to_degrees()
    if hour_angle.abs() < setting {
      stars.push(Star { declination: declination.to_degrees(), hour_angle, setting })
    }
  }

  stars
}

// As each star sets, another rises in its place.
fn turn_sky(edit stars: [Star]) {
  for edit star in stars {
    star.hour_angle += turn_per_batch
    if star.hour_angle > star.setting { star.hour_angle -= 2.0 * star.setting }
  }
}

data Totals {
  moves: Int = 0,
  ticks: Int = 0,
  out_of_reach: Int = 0,
  obstructed: Int = 0,
  obstacles: Int = 0,
  ticks_read: Int = 0,
  setpoints: F64 = 0.0,
}

fn checksum(obstacle: Obstacle) -> Int {
  match obstacle {
    :elevation_limit => 1
    :cable_limit => 2
    :forbidden_sky(at) => 3 + at.patch + at.tick
  }
}

fn Totals.read_outcomes(edit self, outcomes: [Outcome]) {
  for outcome in outcomes {
    match outcome {
      :move(move) => {
        @moves += 1
        @ticks += move.ticks
      }
      :refused(:obstructed(by)) => {
        @obstructed += 1
        @obstacles += checksum(by.clockwise) + 2 * checksum(by.counterclockwise)
      }
      :refused(_) => @out_of_reach += 1
    }
  }
}

fn Totals.follow(edit self, move: Move) {
  var sum = 0.0
  for tick in 0..=move.ticks {
    (azimuth, elevation) = (move.at(tick).azimuth, move.at(tick).elevation)
    sum += (azimuth.position + azimuth.speed + azimuth.acceleration)
      + (elevation.position + elevation.speed + elevation.acceleration)
  }

  @ticks_read += move.ticks + 1
  @setpoints += sum
}

// The first move from a place in the list on, going round at its end.
fn pick(outcomes: [Outcome], from: Size) -> Move {
  for step in 0..outcomes.size {
    if outcomes[(from + step) % outcomes.size] is :move(move) { return move }
  }

  panic("some star can be reached")
}

fn main() {
  clearance = Env.args().first().map(arg => arg.to_float() else panic("a clearance is a number"))
  planner = Planner(mount, forbidden, clearance)
  var stars = stars_above_horizon(), start = Pointing { azimuth: 150.0, elevation: 50.0 }
  var rng = random.new(2), totals = Totals {}
  var converting = 0s, planning = 0s, reading = 0s, following = 0s, slowest = 0s
  for _ in 0..batches {
    began = Clock.monotonic()
    turn_sky(edit stars)
    targets = stars.map(star => {
      slew.star_target(latitude, star.declination, star.hour_angle) else panic("it's a real star")
    })

    converted = Clock.monotonic()
    outcomes = planner.plan(start, targets)
    planned = Clock.monotonic()
    totals.read_outcomes(outcomes)
    read = Clock.monotonic()
    move = pick(outcomes, rng.below(star_count))
    totals.follow(move)
    start = move.end()

    converting += converted - began
    planning += planned - converted
    slowest = max(slowest, planned - converted)
    reading += read - planned
    following += Clock.monotonic() - read
  }

  Console.print("{totals.moves} moves of {totals.ticks} ticks, {totals.out_of_reach} out of reach")
  Console.print("{totals.obstructed} obstructed, with checksum {totals.obstacles}")
  Console.print("{totals.ticks_read} ticks read, with checksum {totals.setpoints.to_fixed(1)}")
  Log.line(
    "{(converting + planning + reading + following).ms()} ms: targets {converting.ms()}, plans {planning.ms()}, outcomes {reading.ms()}, ticks {following.ms()}"
  )
  Log.line("the slowest plan took {slowest}")
}
