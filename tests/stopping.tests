// A move has to leave the mount room to stop. These cases use the mount in README.md, whose azimuth
// takes 3.75 degrees to stop from 3 degrees a second.

import slew {
  Axis, Circle, Intrusion, Mount, Obstacle, Outcome, Patch, Planner, Pointing, Rectangle, Turn,
}

import ./helpers { azimuth, fixed, move_of, obstructed }

const mount = Mount {
  azimuth,
  elevation: Axis { low: 15.0, high: 89.0, max_speed: 2.0, max_acceleration: 1.0, max_jerk: 2.0 },
  ticks_per_second: 1000.0,
}

fn drifting(angle: F64, azimuth_speed: F64) -> Pointing {
  Pointing { ..fixed(angle, 45.0), azimuth_speed }
}

fn outcome(start: Pointing, target: Pointing) -> Outcome { Planner(mount).plan(start, [target])[0] }

fn expect_move(found: Outcome, turn: Turn, ticks: Int, end_azimuth: F64) {
  move = move_of(found)
  expect (move.turn, move.ticks) == (turn, ticks)
  expect move.end().azimuth.is_near(end_azimuth, 1e-9)
}

test "it goes the long way round if the short way leaves no room to stop" {
  start = fixed(200.0, 45.0)
  expect_move(outcome(start, drifting(212.0, 3.0)), :counterclockwise, 52822, 10.466)
  expect_move(outcome(start, drifting(211.0, 3.0)), :clockwise, 17708, 264.124)
}

test "a move of 0 ticks needs room to stop too, and its stop may end on a limit" {
  expect_move(outcome(drifting(266.25, 3.0), drifting(266.25, 3.0)), :clockwise, 0, 266.25)
  expect outcome(drifting(266.5, 3.0), drifting(266.5, 3.0)) is :refused(why)
    and "{why}" == "clockwise overwinds the cables, and counterclockwise overwinds the cables"
}

test "a way goes a turn further if its stop would pass the cable limit behind it" {
  // The nearest copy would be met at -266.749.
  expect_move(outcome(fixed(-263.0, 45.0), drifting(-259.0, -3.0)), :clockwise, 55108, -64.324)
  expect_move(outcome(fixed(263.0, 45.0), drifting(259.0, 3.0)), :counterclockwise, 55108, 64.324)
}

test "a target that would be met too low to stop is refused" {
  // The stop takes 0.75 degrees, and the first target would be met at 15.708.
  start = fixed(0.0, 20.0)
  expect outcome(start, Pointing { ..fixed(0.0, 19.5), elevation_speed: -1.0 }) is :refused(why)
    and "{why}" == "the move passes an elevation limit"

  move = move_of(outcome(start, Pointing { ..fixed(0.0, 19.6), elevation_speed: -1.0 }))
  expect move.ticks == 3703 and move.end().elevation.is_near(15.897, 1e-9)
}

test "a stop that passes an elevation limit is named before a move that overwinds the cables" {
  narrow = Mount { ..mount, azimuth: Axis { ..azimuth, low: -1.0, high: 1.0 } }

  // Clockwise takes 6 seconds, and ends at elevation 15.5.
  start = Pointing { ..fixed(0.0, 21.5), elevation_speed: -1.0 }
  expect Planner(narrow).plan(start, [Pointing { ..start, azimuth: 12.0 }])
    == [:refused(:elevation_limit)]

  higher = Pointing { ..start, elevation: 21.75 }
  expect Planner(narrow).plan(higher, [Pointing { ..higher, azimuth: 12.0 }])
    == [obstructed(:cable_limit, :elevation_limit)]
}

test "a still target may be on both limits, and a star needs no time for tracking" {
  start = fixed(200.0, 45.0)
  corner = move_of(outcome(start, fixed(270.0, 15.0)))
  expect (corner.turn, corner.ticks, corner.end()) == (Turn.clockwise, 20500, fixed(270.0, 15.0))

  expect_move(outcome(start, drifting(269.9, 0.004)), :clockwise, 20493, 269.981972)
}

const sun: Patch = :circle(Circle { azimuth: 50.0, elevation: 45.0, radius: 10.0 })

test "it goes the long way round if the short way's stop would enter a patch" {
  (start, target) = (fixed(0.0, 45.0), drifting(3.3, 3.0))
  expect_move(outcome(start, target), :clockwise, 10008, 33.324)
  expect_move(Planner(mount, [sun]).plan(start, [target])[0], :counterclockwise, 54065, -194.505)
}

test "a refusal may name a tick of the stop" {
  planner = Planner(Mount { ..mount, azimuth: Axis { ..azimuth, low: -90.0 } }, [sun])
  expect planner.plan(fixed(0.0, 45.0), [drifting(3.3, 3.0)])[0] is :refused(why)
    and "{why}"
      == "clockwise enters forbidden patch 0 at tick 10936, and counterclockwise overwinds the cables"
}

fn enters_at(tick: Size) -> Obstacle { :forbidden_sky(Intrusion { patch: 0, tick }) }

// The mount is tracking its target, on cables that are too short to go the other way.
fn tracking(start: Pointing, ticks_per_second: F64, patch: Rectangle) -> Outcome {
  short = Mount { ..mount, azimuth: Axis { ..azimuth, low: -90.0, high: 90.0 }, ticks_per_second }
  Planner(short, [:rectangle(patch)]).plan(start, [start])[0]
}

test "a stop is checked at ticks, up to the first at which both axes are at rest" {
  // At a tick a second, the stop is at 2.667, 3.708 and then 3.75.
  start = drifting(0.0, 3.0)
  wall = Rectangle { from_azimuth: 3.75, to_azimuth: 10.0, low: 0.0, high: 90.0 }
  expect tracking(start, 1.0, wall) == obstructed(enters_at(3), :cable_limit)
  expect tracking(start, 1.0, Rectangle { ..wall, from_azimuth: 3.750001 }) is :move(_)
  expect tracking(start, 1.0, Rectangle { ..wall, from_azimuth: 2.7, to_azimuth: 3.7 }) is :move(_)
}

test "an axis that has stopped stays there while the other is still braking" {
  // The elevation rests at 44.25 after 1.5 seconds, and the azimuth passes 3.7 after 2.
  start = Pointing { ..drifting(0.0, 3.0), elevation_speed: -1.0 }
  ledge = Rectangle { from_azimuth: 3.7, to_azimuth: 10.0, low: 44.25, high: 44.25 }
  expect tracking(start, 10.0, ledge) is :refused(:obstructed(by)) and by.clockwise == enters_at(20)
  expect tracking(start, 10.0, Rectangle { ..ledge, low: 0.0, high: 44.249999 }) is :move(_)
}

test "a stop that overwinds the cables is named before a patch that the move enters" {
  wall: Patch =
    :rectangle(Rectangle { from_azimuth: 220.0, to_azimuth: 230.0, low: 0.0, high: 90.0 })
  planner = Planner(Mount { ..mount, azimuth: Axis { ..azimuth, low: 90.0 } }, [wall])
  expect planner.plan(fixed(200.0, 45.0), [drifting(212.0, 3.0)])
    == [obstructed(:cable_limit, :cable_limit)]
}

test "a stop can swerve into a circle that the move was leaving" {
  // The azimuth stops almost at once, and the elevation carries on up toward the circle.
  nimble = Axis { ..azimuth, max_acceleration: 100.0, max_jerk: 1000.0 }
  behind: Patch = :circle(Circle { azimuth: -10.0, elevation: 52.0, radius: 9.4 })
  planner = Planner(Mount { ..mount, azimuth: nimble, ticks_per_second: 1.0 }, [behind])
  start = Pointing { ..drifting(0.0, 3.0), elevation_speed: 1.0 }
  expect planner.plan(start, [start])[0] is :refused(:obstructed(by))
    and by.clockwise == enters_at(1)
}
