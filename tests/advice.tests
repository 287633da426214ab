// What README.md tells a builder to do about the planner's limits. These cases use its mount.

import slew { Axis, Mount, Move, Outcome, Planner, Pointing, Turn }

import ./helpers { circle, fixed, move_of, north, outcome, readme_mount, star, sun }
import ./plain { is_in }

fn settled(radius: F64, target: Pointing) -> Outcome {
  outcome(Planner(readme_mount, [circle(50.0, 45.0, radius)], settling_time: 600.0), north, target)
}

// At latitude -30, this Sun starts at (50, 45).
fn ends_near_real_sun(move: Move) -> Bool {
  real = slew.star_target(-30.0, 2.2966, -32.8277 + move.seconds() / 240.0) else panic("it's real")
  is_in(circle(real.azimuth, real.elevation, 10.0), move.end().azimuth, move.end().elevation)
}

test "a patch stays still, so a long move may end inside the real Sun's radius" {
  move = move_of(settled(10.0, fixed(50.0, 55.5)))
  expect move.ticks == 615500 and ends_near_real_sun(move)
}

test "a quarter of a degree more for each minute keeps a move out of the real Sun" {
  expect settled(13.0, fixed(50.0, 55.5)) is :refused(why)
    and "{why}"
      == "clockwise enters forbidden patch 0 at tick 10978, and counterclockwise overwinds the cables"

  move = move_of(settled(13.0, fixed(50.0, 58.5)))
  expect (move.turn, move.ticks) == (Turn.clockwise, 615500)

  for across in 20..80 {
    for up in 30..65 {
      if settled(13.0, fixed(F64(across), F64(up))) is :move(other) {
        expect other.seconds() <= 720.0 and not ends_near_real_sun(other)
      }
    }
  }
}

fn next_steady_tick(move: Move, from: Int) -> Int {
  for tick in from..move.ticks {
    now = move.at(tick)
    if now.azimuth.acceleration == 0.0 and now.elevation.acceleration == 0.0 { return tick }
  }

  move.ticks
}

test "a move that's broken off where neither axis is accelerating runs smoothly into the next" {
  planner = Planner(readme_mount, [sun])
  move = move_of(planner.plan(north, [star])[0])
  expect move.at(1000).azimuth.acceleration == -2.0
  expect next_steady_tick(move, 1000) == 3000

  now = move.at(3000)
  start = Pointing {
    azimuth: now.azimuth.position,
    elevation: now.elevation.position,
    azimuth_speed: now.azimuth.speed,
    elevation_speed: now.elevation.speed,
  }

  expect start == Pointing { ..fixed(-6.0, 48.5), azimuth_speed: -4.0, elevation_speed: 2.0 }
  next = move_of(planner.plan(start, [fixed(0.0, 70.0)])[0])
  expect (next.turn, next.ticks) == (Turn.clockwise, 12000)
  expect next.at(0) == now
}

test "a mount that's just past a limit, or sinking from one, gets no move" {
  planner = Planner(readme_mount, [sun])
  expect planner.plan(fixed(0.0, 14.9999), [north]) fails :outside_limits(:elevation)
  expect "{slew.StartError.outside_limits(:elevation)}"
    == "the mount starts outside its elevation limits"

  sinking = Pointing { ..fixed(0.0, 15.0), elevation_speed: -0.0001 }
  expect planner.plan(sinking, [north]) == [:refused(:elevation_limit)]
}

const wider = Mount { ..readme_mount, elevation: Axis { ..readme_mount.elevation, low: 14.0 } }

expect move_of(Planner(wider, [sun]).plan(fixed(0.0, 14.9999), [north])[0]).ticks == 17501

test "a planner with a wider limit brings a mount back, and takes it no further out than it must" {
  start = each(fixed(0.0, 14.9999), Pointing { ..fixed(0.0, 15.0), elevation_speed: -0.0001 })
  back = move_of(Planner(wider, [sun]).plan(start, [north])[0])
  for tick in 0..=back.ticks {
    expect back.at(tick).elevation.position > start.elevation - 1e-6
  }

  expect Planner(readme_mount, [sun]).plan(back.end(), [fixed(320.0, 60.0)])[0] is :move(_)
}
