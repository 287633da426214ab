// A move follows its target while the mount settles. These cases use the mount in README.md.

import slew { Axis, AxisState, BadSettlingTime, Mount, Move, Patch, Planner, Pointing, Turn }

import ./helpers {
  azimuth, circle, fixed, mast, move_of, north, outcome, readme_mount, refusal, star, sun, wall,
  waypoints,
}

fn settling(settling_time: F64, clearance: F64? = none, forbidden: [Patch] = [sun]) -> Planner {
  Planner(readme_mount, forbidden, clearance, settling_time)
}

fn end_of(move: Move) -> (F64, F64) {
  (move.end().azimuth.round_to(3), move.end().elevation.round_to(3))
}

test "a settling time has to be from 0 to 600 seconds, with a clearance or without" {
  clearance: F64? = each(none, 1.0)
  expect Planner(readme_mount, [sun], clearance, settling_time: each(0.0, -0.0, 600.0)) succeeds

  bad = each(-1.0, -1e-300, 600.5, F64.nan(), F64.infinity())
  expect Planner(readme_mount, [sun], clearance, settling_time: bad) fails BadSettlingTime {}
}

expect "{BadSettlingTime {}}" == "the settling time must be from 0 to 600 seconds"

test "a move meets its star as it would without settling, and then follows it" {
  move = move_of(outcome(settling(2.5), north, star))
  expect (move.turn, move.ticks, move.seconds()) == (Turn.counterclockwise, 15490, 15.49)
  expect end_of(move) == (-39.938, 59.969)
  expect (move.end().azimuth_speed, move.end().elevation_speed) == (0.004, -0.002)

  unsettled = move_of(Planner(readme_mount, [sun]).plan(north, [star])[0])
  for tick in 0..=12990 { expect move.at(tick) == unsettled.at(tick) }
}

test "the settling time is rounded up to whole ticks, by itself" {
  (ticks_per_second, settling_time, ticks) = each(
    (1000.0, 0.0, 12990),
    (1000.0, 0.0001, 12991),
    (1000.0, 2.5001, 15491),
    (10.0, 0.0, 130),
    (10.0, 0.25, 133),
    (1000.0, 1e-300, 12991),
    (100.0, 1.1, 1299 + 110),  // As F64s, 1.1 times 100 is just over 110.
  )

  planner = Planner(Mount { ..readme_mount, ticks_per_second }, [sun], settling_time: settling_time)
  expect move_of(planner.plan(north, [star])[0]).ticks == ticks
}

test "a move settles on a target that the mount is already tracking" {
  move = move_of(outcome(settling(2.5), Pointing { ..star, azimuth: -40.0 }, star))
  expect (move.ticks, end_of(move)) == (2500, (-39.99, 59.995))
}

test "the mount waits on a still target, for up to ten minutes" {
  move = move_of(outcome(settling(600.0), north, fixed(100.0, 45.0)))
  expect (move.turn, move.ticks) == (Turn.counterclockwise, 668000)
  for tick in 68000..=668000 {
    expect move.at(tick).azimuth == AxisState { position: -260.0, speed: 0.0, acceleration: 0.0 }
    expect move.at(tick).elevation == AxisState { position: 45.0, speed: 0.0, acceleration: 0.0 }
  }
}

test "a detour settles once, on its target" {
  move = move_of(outcome(settling(2.5, clearance: 1.0), north, fixed(80.0, 50.0)))
  expect (move.turn, move.ticks) == (Turn.clockwise, 28501)
  expect waypoints(move) == [(65.216, 56.0, 19304)]

  over = move_of(
    outcome(settling(2.5, clearance: 1.0, forbidden: [mast]), fixed(0.0, 20.0), fixed(50.0, 20.0))
  )
  expect (over.ticks, waypoints(over)) == (34500, [(19.0, 41.0, 13000), (31.0, 41.0, 19000)])
}

test "a way that's closed before its meeting keeps its reason" {
  expect refusal(outcome(settling(2.5), north, fixed(80.0, 50.0)))
    == "clockwise enters forbidden patch 0 at tick 10787, and counterclockwise overwinds the cables"
  expect refusal(outcome(settling(2.5), north, fixed(100.0, 10.0)))
    == "the move passes an elevation limit"
}

test "a move goes the long way round if the short way would overwind the cables as it settles" {
  // The short way meets it at 269.982, which leaves 4.5 seconds.
  (start, target) = (fixed(200.0, 45.0), Pointing { ..fixed(269.9, 45.0), azimuth_speed: 0.004 })
  short = move_of(outcome(settling(4.4, forbidden: []), start, target))
  expect (short.turn, short.ticks) == (Turn.clockwise, 20493 + 4400)

  long = move_of(outcome(settling(4.6, forbidden: []), start, target))
  expect long.turn == :counterclockwise and long.end().azimuth.is_near(-89.78, 0.01)
}

test "a way goes as many turns further as its settling needs" {
  // The target drifts back by 1,800 degrees as the mount settles.
  wide = Mount { ..readme_mount, azimuth: Axis { ..azimuth, low: 0.0, high: 3600.0 } }
  target = Pointing { ..fixed(100.0, 45.0), azimuth_speed: -3.0 }
  move = move_of(Planner(wide, settling_time: 600.0).plan(north, [target])[0])
  expect move.turn == :clockwise and 3.75 <= move.end().azimuth < 3.75 + 360.0 * 4.0 / 7.0
}

test "a target that would set while the mount settles or stops is refused" {
  // It's on the limit after 10 seconds, and the stop takes 0.0007 degrees.
  setting = Pointing { ..fixed(0.0, 15.1), elevation_speed: -0.01 }
  expect move_of(outcome(settling(9.9), setting, setting)).ticks == 9900
  expect outcome(settling(each(9.95, 11.0, 600.0)), setting, setting) == :refused(:elevation_limit)
}

test "a target that would drift into a patch, or right through it, is refused" {
  // It's at the wall after 10 seconds, and the stop takes 0.022 degrees.
  target = Pointing { ..fixed(39.0, 45.0), azimuth_speed: 0.1 }
  forbidden = [wall(40.0, 41.0, 90.0)]
  expect move_of(outcome(settling(9.7, forbidden: forbidden), target, target)).ticks == 9700

  (settling_time, tick) = each((9.9, 10004), (12.0, 10000), (600.0, 10000))
  expect refusal(outcome(settling(settling_time, each(none, 1.0), forbidden), target, target))
    == "clockwise enters forbidden patch 0 at tick {tick}, and counterclockwise overwinds the cables"
}

test "the stop starts when the settling ends, and no sooner" {
  // A stop from the start would swerve into the circle, which the target is leaving.
  nimble = Mount {
    ..readme_mount,
    azimuth: Axis { ..azimuth, max_acceleration: 100.0, max_jerk: 1000.0 },
  }

  behind = circle(-10.0, 52.0, 9.4)
  target = Pointing { ..north, azimuth_speed: 3.0, elevation_speed: 1.0 }
  expect Planner(nimble, [behind]).plan(target, [target])[0] is :refused(_)
  expect move_of(Planner(nimble, [behind], none, 2.5).plan(target, [target])[0]).ticks == 2500
}

test "a detour's last leg is held to the sky as it settles" {
  // The detour meets it at 85.212, and the wall is 4.8 degrees further on.
  target = Pointing { ..fixed(3.3, 45.0), azimuth_speed: 3.0 }
  forbidden = [sun, wall(90.0, 95.0, 90.0)]
  detour = move_of(outcome(settling(0.3, 1.0, forbidden), north, target))
  expect (detour.ticks, detour.waypoints().size) == (27304 + 300, 1)

  long = move_of(outcome(settling(0.4, 1.0, forbidden), north, target))
  expect (long.turn, long.ticks, waypoints(long)) == (Turn.counterclockwise, 54065 + 400, [])
}
