// A move follows its target while the mount settles. These cases use the mount in README.md.

import slew {
  Axis, AxisState, BadSettlingTime, Circle, Mount, Move, Outcome, Patch, Planner, Pointing,
  Rectangle, Turn,
}

import ./helpers { azimuth, fixed, move_of }

const mount = Mount {
  azimuth,
  elevation: Axis { low: 15.0, high: 89.0, max_speed: 2.0, max_acceleration: 1.0, max_jerk: 2.0 },
  ticks_per_second: 1000.0,
}

const sun: Patch = :circle(Circle { azimuth: 50.0, elevation: 45.0, radius: 10.0 })
const north = fixed(0.0, 45.0)
const star = Pointing { ..fixed(320.0, 60.0), azimuth_speed: 0.004, elevation_speed: -0.002 }

fn outcome(
  start: Pointing,
  target: Pointing,
  settling_time: F64 = 2.5,
  clearance: F64? = none,
  forbidden: [Patch] = [sun],
) -> Outcome {
  Planner(mount, forbidden, clearance, settling_time).plan(start, [target])[0]
}

fn refusal(found: Outcome) -> Text {
  :refused(why) = found else panic("it got a move")
  "{why}"
}

fn end_of(move: Move) -> (F64, F64) {
  (move.end().azimuth.round_to(3), move.end().elevation.round_to(3))
}

fn waypoints(move: Move) -> List<(F64, F64, Int)> {
  move.waypoints().map(at => (at.azimuth.round_to(3), at.elevation.round_to(3), Int(at.tick)))
}

test "a settling time has to be from 0 to 600 seconds, with a clearance or without" {
  clearance: F64? = each(none, 1.0)
  expect Planner(mount, [sun], clearance, settling_time: each(0.0, -0.0, 600.0)) succeeds

  bad = each(-1.0, -1e-300, 600.5, F64.nan(), F64.infinity())
  expect Planner(mount, [sun], clearance, settling_time: bad) fails BadSettlingTime {}
}

expect "{BadSettlingTime {}}" == "the settling time must be from 0 to 600 seconds"

test "a move meets its star as it would without settling, and then follows it" {
  move = move_of(outcome(north, star))
  expect (move.turn, move.ticks, move.seconds()) == (Turn.counterclockwise, 15490, 15.49)
  expect end_of(move) == (-39.938, 59.969)
  expect (move.end().azimuth_speed, move.end().elevation_speed) == (0.004, -0.002)

  unsettled = move_of(Planner(mount, [sun]).plan(north, [star])[0])
  for tick in 0..=12990 { expect move.at(tick) == unsettled.at(tick) }
}

test "the settling time is rounded up to whole ticks, by itself" {
  (ticks_per_second, settling_time, ticks) = each(
    (1000.0, 0.0, 12990),
    (1000.0, 0.0001, 12991),
    (1000.0, 2.5001, 15491),
    (10.0, 0.0, 130),
    (10.0, 0.25, 133),
    (1000.0, 1e-300, 12991),
    (100.0, 1.1, 1299 + 110),  // As F64s, 1.1 times 100 is just over 110.
  )

  planner = Planner(Mount { ..mount, ticks_per_second }, [sun], settling_time: settling_time)
  expect move_of(planner.plan(north, [star])[0]).ticks == ticks
}

test "a move settles on a target that the mount is already tracking" {
  move = move_of(outcome(Pointing { ..star, azimuth: -40.0 }, star))
  expect (move.ticks, end_of(move)) == (2500, (-39.99, 59.995))
}

test "the mount waits on a still target, for up to ten minutes" {
  move = move_of(outcome(north, fixed(100.0, 45.0), 600.0))
  expect (move.turn, move.ticks) == (Turn.counterclockwise, 668000)
  for tick in 68000..=668000 {
    expect move.at(tick).azimuth == AxisState { position: -260.0, speed: 0.0, acceleration: 0.0 }
    expect move.at(tick).elevation == AxisState { position: 45.0, speed: 0.0, acceleration: 0.0 }
  }
}

test "a detour settles once, on its target" {
  move = move_of(outcome(north, fixed(80.0, 50.0), clearance: 1.0))
  expect (move.turn, move.ticks) == (Turn.clockwise, 28501)
  expect waypoints(move) == [(65.216, 56.0, 19304)]

  mast: Patch = :rectangle(Rectangle { from_azimuth: 20.0, to_azimuth: 30.0, low: 0.0, high: 40.0 })
  over = move_of(outcome(fixed(0.0, 20.0), fixed(50.0, 20.0), clearance: 1.0, forbidden: [mast]))
  expect (over.ticks, waypoints(over)) == (34500, [(19.0, 41.0, 13000), (31.0, 41.0, 19000)])
}

test "a way that's closed before its meeting keeps its reason" {
  expect refusal(outcome(north, fixed(80.0, 50.0)))
    == "clockwise enters forbidden patch 0 at tick 10787, and counterclockwise overwinds the cables"
  expect refusal(outcome(north, fixed(100.0, 10.0))) == "the move passes an elevation limit"
}
