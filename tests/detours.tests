// Detours around forbidden sky. These cases use the mount in README.md.

import slew {
  Axis, BadClearance, Circle, Mount, Move, Outcome, Patch, Planner, Pointing, Rectangle, Turn,
}

import ./helpers { azimuth, fixed, move_of }

const mount = Mount {
  azimuth,
  elevation: Axis { low: 15.0, high: 89.0, max_speed: 2.0, max_acceleration: 1.0, max_jerk: 2.0 },
  ticks_per_second: 1000.0,
}

const sun: Patch = :circle(Circle { azimuth: 50.0, elevation: 45.0, radius: 10.0 })

test "a clearance has to be from 0.001 to 30 degrees, with patches or without" {
  forbidden: List<Patch> = each([sun], [])
  expect Planner(mount, forbidden, clearance: each(0.001, 30.0)) succeeds

  bad = each(0.0, 0.0009, -1.0, 30.001, 31.0, F64.nan(), F64.infinity())
  expect Planner(mount, forbidden, clearance: bad) fails BadClearance {}
}

expect "{BadClearance {}}" == "the clearance must be from 0.001 to 30 degrees"

fn circle(center_azimuth: F64, elevation: F64, radius: F64) -> Patch {
  :circle(Circle { azimuth: center_azimuth, elevation, radius })
}

fn wall(from_azimuth: F64, to_azimuth: F64, high: F64) -> Patch {
  :rectangle(Rectangle { from_azimuth, to_azimuth, low: 0.0, high })
}

fn outcome(
  forbidden: [Patch],
  start: Pointing,
  target: Pointing,
  clearance: F64? = 1.0,
) -> Outcome {
  Planner(mount, forbidden, clearance).plan(start, [target])[0]
}

fn refusal(found: Outcome) -> Text {
  :refused(why) = found else panic("it got a move")
  "{why}"
}

fn waypoints(move: Move) -> List<(F64, F64, Int)> {
  move.waypoints().map(at => (at.azimuth.round_to(3), at.elevation.round_to(3), Int(at.tick)))
}

fn expect_move(found: Outcome, turn: Turn, ticks: Int, by: List<(F64, F64, Int)>) {
  move = move_of(found)
  expect (move.turn, move.ticks, waypoints(move)) == (turn, ticks, by)
}

const north = fixed(0.0, 45.0)

test "it steers round the Sun, by as much as the clearance says" {
  target = fixed(80.0, 50.0)
  expect_move(outcome([sun], north, target), :clockwise, 26001, [(65.216, 56.0, 19304)])
  expect_move(outcome([sun], north, target, 5.0), :clockwise, 27804, [(69.216, 60.0, 20304)])
  expect refusal(outcome([sun], north, target, none))
    == "clockwise enters forbidden patch 0 at tick 10787, and counterclockwise overwinds the cables"
}

test "a detour replaces the long way round only if it's quicker" {
  expect_move(outcome([sun], north, fixed(170.0, 50.0), none), :counterclockwise, 50500, [])
  detour = move_of(outcome([sun], north, fixed(170.0, 50.0)))
  expect (detour.turn, detour.ticks, detour.waypoints().size) == (Turn.clockwise, 48501, 1)

  expect_move(outcome([sun], north, fixed(178.0, 50.0)), :counterclockwise, 48500, [])
  short = Mount { ..mount, azimuth: Axis { ..azimuth, low: -90.0 } }
  expect move_of(Planner(short, [sun], 1.0).plan(north, [fixed(178.0, 50.0)])[0]).ticks == 50501
}

test "a move that's clear is left as it is" {
  star = Pointing { ..fixed(320.0, 60.0), azimuth_speed: 0.004, elevation_speed: -0.002 }
  expect_move(outcome([sun], north, star), :counterclockwise, 12990, [])
  expect outcome([sun], north, star) == outcome([sun], north, star, none)
}

test "a detour starts from what the mount is doing, and meets a target that has drifted" {
  start = Pointing { ..north, azimuth_speed: -1.0, elevation_speed: 0.5 }
  target = Pointing { ..fixed(80.0, 40.0), azimuth_speed: 0.1, elevation_speed: -0.05 }
  found = outcome([sun], start, target)
  expect_move(found, :clockwise, 27309, [(65.216, 34.0, 19992)])

  move = move_of(found)
  expect (move.at(0).azimuth.speed, move.at(0).elevation.speed) == (-1.0, 0.5)
  expect move.seconds() == 27.309

  end = move.end()
  expect (end.azimuth.round_to(3), end.elevation.round_to(3)) == (82.731, 38.635)
  expect (end.azimuth_speed, end.elevation_speed) == (0.1, -0.05)
}

test "it climbs over a mast, unless that reaches the elevation limit" {
  (start, target) = (fixed(0.0, 20.0), fixed(50.0, 20.0))
  low = outcome([wall(20.0, 30.0, 40.0)], start, target)
  expect_move(low, :clockwise, 32000, [(19.0, 41.0, 13000), (31.0, 41.0, 19000)])

  tall = outcome([wall(20.0, 30.0, 88.5)], start, target)
  expect_move(tall, :clockwise, 80000, [(19.0, 89.0, 37000), (31.0, 89.0, 43000)])

  expect refusal(outcome([wall(20.0, 30.0, 89.0)], start, target))
    == "clockwise enters forbidden patch 0 at tick 6500, and counterclockwise overwinds the cables"
}

test "it goes round a large circle by as many corners as it needs" {
  found = outcome([circle(0.0, 40.0, 30.0)], fixed(-40.0, 20.0), fixed(40.0, 20.0))
  by: List<(F64, F64, Int)> = [(-41.746, 71.0, 28000), (41.746, 71.0, 51873), (41.746, 15.0, 82373)]
  expect_move(found, :clockwise, 87373, by)
}

test "it goes under a circle that covers the zenith" {
  found = outcome([circle(0.0, 70.0, 30.0)], fixed(-80.0, 55.0), fixed(80.0, 55.0))
  expect_move(found, :clockwise, 56250, [(91.0, 39.0, 45750)])
}

test "a detour's turn goes by its two ends, and not by its last leg" {
  found = outcome([circle(260.0, 45.0, 5.0)], fixed(-100.0, 30.0), fixed(261.0, 53.0))
  expect_move(found, :clockwise, 17894, [(-91.92, 51.0, 13000)])
  expect move_of(found).end().azimuth == -99.0
}

test "a detour needs room to stop" {
  target = Pointing { ..fixed(3.3, 45.0), azimuth_speed: 3.0 }
  detour = move_of(outcome([sun, wall(89.0, 95.0, 90.0)], north, target))
  expect (detour.ticks, detour.waypoints().size) == (27304, 1)
  expect detour.end().azimuth.round_to(3) == 85.212

  expect_move(outcome([sun, wall(88.0, 95.0, 90.0)], north, target), :counterclockwise, 54065, [])
}

test "with no clear detour, a refusal gives the reasons for the direct ways" {
  expect refusal(outcome([sun], north, fixed(50.0, 45.0)))
    == "clockwise enters forbidden patch 0 at tick 10460, and counterclockwise overwinds the cables"
  expect refusal(outcome([sun], north, fixed(100.0, 10.0))) == "the move passes an elevation limit"
  expect refusal(outcome([sun], fixed(50.0, 45.0), north))
    == "clockwise overwinds the cables, and counterclockwise enters forbidden patch 0 at tick 0"
}

const ledge: Patch =
  :rectangle(Rectangle { from_azimuth: 40.0, to_azimuth: 50.0, low: 44.0, high: 46.0 })

test "of two detours that tie, the one whose last waypoint is lower wins" {
  // Over and under are mirror images.
  expect_move(outcome([ledge], north, fixed(90.0, 45.0)), :clockwise, 28500, [(51.0, 43.0, 15750)])
}

test "a direct way wins a tie with a detour" {
  expect_move(outcome([ledge], north, fixed(174.0, 45.0)), :counterclockwise, 49500, [])
  expect_move(outcome([ledge], north, fixed(173.996, 45.0)), :clockwise, 49499, [
    (51.0, 43.0, 15750),
  ])
}

test "a target that would get no move with no patches gets no detour" {
  // It's too low when the mount could first meet it, though it has risen by the time of a detour.
  rising = Pointing { ..fixed(80.0, 5.0), elevation_speed: 0.3 }
  expect outcome([sun], north, rising) == :refused(:elevation_limit)
}

test "a target may drift past 3600 degrees before the last leg starts" {
  start = fixed(-20.0, 45.0)
  near = move_of(outcome([sun], start, Pointing { ..fixed(359.0, 45.0), azimuth_speed: 3.0 }))
  far = move_of(outcome([sun], start, Pointing { ..fixed(3599.0, 45.0), azimuth_speed: 3.0 }))
  expect near.waypoints().size == 1
  expect (far.ticks, far.waypoints()) == (near.ticks, near.waypoints())
}

test "a detour with too many ticks to count isn't offered, and spoils no other target" {
  // The gaps between the ledges are at alternate ends, and crossing takes 3e14 ticks.
  creeping = Mount {
    azimuth: Axis { ..azimuth, low: -160.0, high: 160.0, max_speed: 1e-6 },
    elevation: Axis { ..mount.elevation, low: 0.0, max_speed: 1e-6 },
    ticks_per_second: 1e6,
  }

  ledges = List.filled_by(260, at => {
    (low, shift) = (0.25 * F64(at + 1), if at % 2 == 0 { 10.0 } else { -10.0 })
    Patch.rectangle(Rectangle {
      from_azimuth: shift - 160.0,
      to_azimuth: shift + 160.0,
      low,
      high: low + 0.05,
    })
  })

  outcomes =
    Planner(creeping, ledges, 0.01).plan(fixed(0.0, 0.0), [fixed(0.0, 55.1), fixed(0.0, 70.0)])
  expect outcomes[0] is :move(move) and move.ticks > 1 << 55 and move.end() == fixed(0.0, 55.1)
  expect outcomes[1] is :refused(:obstructed(_))
}
