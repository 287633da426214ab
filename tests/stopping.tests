// A move has to leave the mount room to stop. These cases use the mount in README.md, whose azimuth
// takes 3.75 degrees to stop from 3 degrees a second.

import slew { Axis, Mount, Outcome, Planner, Pointing, Turn }

import ./helpers { azimuth, fixed, move_of, obstructed }

const mount = Mount {
  azimuth,
  elevation: Axis { low: 15.0, high: 89.0, max_speed: 2.0, max_acceleration: 1.0, max_jerk: 2.0 },
  ticks_per_second: 1000.0,
}

fn drifting(angle: F64, azimuth_speed: F64) -> Pointing {
  Pointing { ..fixed(angle, 45.0), azimuth_speed }
}

fn outcome(start: Pointing, target: Pointing) -> Outcome { Planner(mount).plan(start, [target])[0] }

fn expect_move(found: Outcome, turn: Turn, ticks: Int, end_azimuth: F64) {
  move = move_of(found)
  expect (move.turn, move.ticks) == (turn, ticks)
  expect move.end().azimuth.is_near(end_azimuth, 1e-9)
}

test "it goes the long way round if the short way leaves no room to stop" {
  start = fixed(200.0, 45.0)
  expect_move(outcome(start, drifting(212.0, 3.0)), :counterclockwise, 52822, 10.466)
  expect_move(outcome(start, drifting(211.0, 3.0)), :clockwise, 17708, 264.124)
}

test "a move of 0 ticks needs room to stop too, and its stop may end on a limit" {
  expect_move(outcome(drifting(266.25, 3.0), drifting(266.25, 3.0)), :clockwise, 0, 266.25)
  expect outcome(drifting(266.5, 3.0), drifting(266.5, 3.0)) is :refused(why)
    and "{why}" == "clockwise overwinds the cables, and counterclockwise overwinds the cables"
}

test "a way goes a turn further if its stop would pass the cable limit behind it" {
  // The nearest copy would be met at -266.749.
  expect_move(outcome(fixed(-263.0, 45.0), drifting(-259.0, -3.0)), :clockwise, 55108, -64.324)
  expect_move(outcome(fixed(263.0, 45.0), drifting(259.0, 3.0)), :counterclockwise, 55108, 64.324)
}

test "a target that would be met too low to stop is refused" {
  // The stop takes 0.75 degrees, and the first target would be met at 15.708.
  start = fixed(0.0, 20.0)
  expect outcome(start, Pointing { ..fixed(0.0, 19.5), elevation_speed: -1.0 }) is :refused(why)
    and "{why}" == "the move passes an elevation limit"

  move = move_of(outcome(start, Pointing { ..fixed(0.0, 19.6), elevation_speed: -1.0 }))
  expect move.ticks == 3703 and move.end().elevation.is_near(15.897, 1e-9)
}

test "a stop that passes an elevation limit is named before a move that overwinds the cables" {
  narrow = Mount { ..mount, azimuth: Axis { ..azimuth, low: -1.0, high: 1.0 } }

  // Clockwise takes 6 seconds, and ends at elevation 15.5.
  start = Pointing { ..fixed(0.0, 21.5), elevation_speed: -1.0 }
  expect Planner(narrow).plan(start, [Pointing { ..start, azimuth: 12.0 }])
    == [:refused(:elevation_limit)]

  higher = Pointing { ..start, elevation: 21.75 }
  expect Planner(narrow).plan(higher, [Pointing { ..higher, azimuth: 12.0 }])
    == [obstructed(:cable_limit, :elevation_limit)]
}

test "a still target may be on both limits, and a star needs no time for tracking" {
  start = fixed(200.0, 45.0)
  corner = move_of(outcome(start, fixed(270.0, 15.0)))
  expect (corner.turn, corner.ticks, corner.end()) == (Turn.clockwise, 20500, fixed(270.0, 15.0))

  expect_move(outcome(start, drifting(269.9, 0.004)), :clockwise, 20493, 269.981972)
}
