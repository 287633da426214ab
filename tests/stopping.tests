// A move has to leave the mount room to stop. These cases use the mount in README.md, whose azimuth
// takes 3.75 degrees to stop from 3 degrees a second.

import slew { Axis, Mount, Outcome, Patch, Planner, Pointing, Turn }

import ./helpers {
  azimuth, circle, enters, fixed, move_of, obstructed, outcome, readme_mount, rectangle, refusal,
  sun, wall,
}

const open_sky = Planner(readme_mount)

fn drifting(angle: F64, azimuth_speed: F64) -> Pointing {
  Pointing { ..fixed(angle, 45.0), azimuth_speed }
}

fn expect_move_to(found: Outcome, turn: Turn, ticks: Int, end_azimuth: F64) {
  move = move_of(found)
  expect (move.turn, move.ticks) == (turn, ticks)
  expect move.end().azimuth.is_near(end_azimuth, 1e-9)
}

test "a move goes the long way round if the short way leaves no room to stop" {
  start = fixed(200.0, 45.0)
  expect_move_to(outcome(open_sky, start, drifting(212.0, 3.0)), :counterclockwise, 52822, 10.466)
  expect_move_to(outcome(open_sky, start, drifting(211.0, 3.0)), :clockwise, 17708, 264.124)
}

test "a move of 0 ticks needs room to stop too, and its stop may end on a limit" {
  tracked = drifting(266.25, 3.0)
  expect_move_to(outcome(open_sky, tracked, tracked), :clockwise, 0, 266.25)
  expect refusal(outcome(open_sky, drifting(266.5, 3.0), drifting(266.5, 3.0)))
    == "clockwise overwinds the cables, and counterclockwise overwinds the cables"
}

test "a way goes a turn further if its stop would pass the cable limit behind it" {
  // The nearest copy would be met at -266.749.
  right = outcome(open_sky, fixed(-263.0, 45.0), drifting(-259.0, -3.0))
  expect_move_to(right, :clockwise, 55108, -64.324)

  left = outcome(open_sky, fixed(263.0, 45.0), drifting(259.0, 3.0))
  expect_move_to(left, :counterclockwise, 55108, 64.324)
}

test "a target that would be met too low to stop is refused" {
  // The stop takes 0.75 degrees, and the first target would be met at 15.708.
  start = fixed(0.0, 20.0)
  expect refusal(outcome(open_sky, start, Pointing { ..fixed(0.0, 19.5), elevation_speed: -1.0 }))
    == "the move passes an elevation limit"

  move = move_of(outcome(open_sky, start, Pointing { ..fixed(0.0, 19.6), elevation_speed: -1.0 }))
  expect move.ticks == 3703 and move.end().elevation.is_near(15.897, 1e-9)
}

test "a stop that passes an elevation limit is named before a move that overwinds the cables" {
  narrow = Mount { ..readme_mount, azimuth: Axis { ..azimuth, low: -1.0, high: 1.0 } }

  // Clockwise takes 6 seconds, and ends at elevation 15.5.
  start = Pointing { ..fixed(0.0, 21.5), elevation_speed: -1.0 }
  expect Planner(narrow).plan(start, [Pointing { ..start, azimuth: 12.0 }])
    == [:refused(:elevation_limit)]

  higher = Pointing { ..start, elevation: 21.75 }
  expect Planner(narrow).plan(higher, [Pointing { ..higher, azimuth: 12.0 }])
    == [obstructed(:cable_limit, :elevation_limit)]
}

test "a still target may be on both limits, and a star needs no time for tracking" {
  start = fixed(200.0, 45.0)
  corner = move_of(outcome(open_sky, start, fixed(270.0, 15.0)))
  expect (corner.turn, corner.ticks, corner.end()) == (Turn.clockwise, 20500, fixed(270.0, 15.0))

  expect_move_to(outcome(open_sky, start, drifting(269.9, 0.004)), :clockwise, 20493, 269.981972)
}

test "a move goes the long way round if the short way's stop would enter a patch" {
  (start, target) = (fixed(0.0, 45.0), drifting(3.3, 3.0))
  expect_move_to(outcome(open_sky, start, target), :clockwise, 10008, 33.324)

  long = outcome(Planner(readme_mount, [sun]), start, target)
  expect_move_to(long, :counterclockwise, 54065, -194.505)
}

test "a refusal may name a tick of the stop" {
  planner = Planner(Mount { ..readme_mount, azimuth: Axis { ..azimuth, low: -90.0 } }, [sun])
  expect planner.plan(fixed(0.0, 45.0), [drifting(3.3, 3.0)])[0] is :refused(why)
    and "{why}"
      == "clockwise enters forbidden patch 0 at tick 10936, and counterclockwise overwinds the cables"
}

// The mount is tracking its target, on cables that are too short to go the other way.
fn tracking(start: Pointing, ticks_per_second: F64, patch: Patch) -> Outcome {
  short = Mount {
    ..readme_mount,
    azimuth: Axis { ..azimuth, low: -90.0, high: 90.0 },
    ticks_per_second,
  }

  Planner(short, [patch]).plan(start, [start])[0]
}

test "a stop is checked at ticks, up to the first at which both axes are at rest" {
  // At a tick a second, the stop is at 2.667, 3.708 and then 3.75.
  start = drifting(0.0, 3.0)
  expect tracking(start, 1.0, wall(3.75, 10.0, 90.0)) == obstructed(enters(0, 3), :cable_limit)
  expect tracking(start, 1.0, wall(3.750001, 10.0, 90.0)) is :move(_)
  expect tracking(start, 1.0, wall(2.7, 3.7, 90.0)) is :move(_)
}

test "an axis that has stopped stays there while the other is still braking" {
  // The elevation rests at 44.25 after 1.5 seconds, and the azimuth passes 3.7 after 2.
  start = Pointing { ..drifting(0.0, 3.0), elevation_speed: -1.0 }
  ledge = rectangle(3.7, 10.0, 44.25, 44.25)
  expect tracking(start, 10.0, ledge) is :refused(:obstructed(by)) and by.clockwise == enters(0, 20)
  expect tracking(start, 10.0, wall(3.7, 10.0, 44.249999)) is :move(_)
}

test "a stop that overwinds the cables is named before a patch that the move enters" {
  tall = wall(220.0, 230.0, 90.0)
  planner = Planner(Mount { ..readme_mount, azimuth: Axis { ..azimuth, low: 90.0 } }, [tall])
  expect planner.plan(fixed(200.0, 45.0), [drifting(212.0, 3.0)])
    == [obstructed(:cable_limit, :cable_limit)]
}

test "a stop can swerve into a circle that the move was leaving" {
  // The azimuth stops almost at once, and the elevation carries on up toward the circle.
  nimble = Axis { ..azimuth, max_acceleration: 100.0, max_jerk: 1000.0 }
  behind = circle(-10.0, 52.0, 9.4)
  planner = Planner(Mount { ..readme_mount, azimuth: nimble, ticks_per_second: 1.0 }, [behind])
  start = Pointing { ..drifting(0.0, 3.0), elevation_speed: 1.0 }
  expect planner.plan(start, [start])[0] is :refused(:obstructed(by))
    and by.clockwise == enters(0, 1)
}
