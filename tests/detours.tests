// Detours around forbidden sky. These cases use the mount in README.md.

import slew { Axis, BadClearance, Mount, Outcome, Patch, Planner, Pointing, Turn }

import ./helpers {
  azimuth, circle, fixed, mast, move_of, north, outcome, readme_mount, rectangle, refusal, star,
  sun, wall, waypoints,
}

test "a clearance has to be from 0.001 to 30 degrees, with patches or without" {
  forbidden: List<Patch> = each([sun], [])
  expect Planner(readme_mount, forbidden, clearance: each(0.001, 30.0)) succeeds

  bad = each(0.0, 0.0009, -1.0, 30.001, 31.0, F64.nan(), F64.infinity())
  expect Planner(readme_mount, forbidden, clearance: bad) fails BadClearance {}
}

expect "{BadClearance {}}" == "the clearance must be from 0.001 to 30 degrees"

fn steering(forbidden: [Patch], clearance: F64? = 1.0) -> Planner {
  Planner(readme_mount, forbidden, clearance)
}

const sunny = steering([sun])
const round_sun: List<(F64, F64, Int)> = [(65.216, 56.0, 19304)]
const over_mast: List<(F64, F64, Int)> = [(19.0, 41.0, 13000), (31.0, 41.0, 19000)]

fn expect_move_by(found: Outcome, turn: Turn, ticks: Int, by: List<(F64, F64, Int)>) {
  move = move_of(found)
  expect (move.turn, move.ticks, waypoints(move)) == (turn, ticks, by)
}

test "a detour steers round the Sun, by as much as the clearance says" {
  target = fixed(80.0, 50.0)
  expect_move_by(outcome(sunny, north, target), :clockwise, 26001, round_sun)
  wide = outcome(steering([sun], 5.0), north, target)
  expect_move_by(wide, :clockwise, 27804, [(69.216, 60.0, 20304)])

  expect refusal(outcome(steering([sun], none), north, target))
    == "clockwise enters forbidden patch 0 at tick 10787, and counterclockwise overwinds the cables"
}

test "a detour replaces the long way round only if it's quicker" {
  long = outcome(steering([sun], none), north, fixed(170.0, 50.0))
  expect_move_by(long, :counterclockwise, 50500, [])

  detour = move_of(outcome(sunny, north, fixed(170.0, 50.0)))
  expect (detour.turn, detour.ticks, detour.waypoints().size) == (Turn.clockwise, 48501, 1)

  expect_move_by(outcome(sunny, north, fixed(178.0, 50.0)), :counterclockwise, 48500, [])
  short = Mount { ..readme_mount, azimuth: Axis { ..azimuth, low: -90.0 } }
  expect move_of(Planner(short, [sun], 1.0).plan(north, [fixed(178.0, 50.0)])[0]).ticks == 50501
}

test "a move that's clear is left as it is" {
  expect_move_by(outcome(sunny, north, star), :counterclockwise, 12990, [])
  expect outcome(sunny, north, star) == outcome(steering([sun], none), north, star)
}

test "a detour starts from what the mount is doing, and meets a target that has drifted" {
  start = Pointing { ..north, azimuth_speed: -1.0, elevation_speed: 0.5 }
  target = Pointing { ..fixed(80.0, 40.0), azimuth_speed: 0.1, elevation_speed: -0.05 }
  found = outcome(sunny, start, target)
  expect_move_by(found, :clockwise, 27309, [(65.216, 34.0, 19992)])

  move = move_of(found)
  expect (move.at(0).azimuth.speed, move.at(0).elevation.speed) == (-1.0, 0.5)
  expect move.seconds() == 27.309

  end = move.end()
  expect (end.azimuth.round_to(3), end.elevation.round_to(3)) == (82.731, 38.635)
  expect (end.azimuth_speed, end.elevation_speed) == (0.1, -0.05)
}

test "a detour climbs over a mast, unless that reaches the elevation limit" {
  (start, target) = (fixed(0.0, 20.0), fixed(50.0, 20.0))
  low = outcome(steering([mast]), start, target)
  expect_move_by(low, :clockwise, 32000, over_mast)

  tall = outcome(steering([wall(20.0, 30.0, 88.5)]), start, target)
  expect_move_by(tall, :clockwise, 80000, [(19.0, 89.0, 37000), (31.0, 89.0, 43000)])

  expect refusal(outcome(steering([wall(20.0, 30.0, 89.0)]), start, target))
    == "clockwise enters forbidden patch 0 at tick 6500, and counterclockwise overwinds the cables"
}

test "a mount that's just clear of a mast gets a detour, and one on its edge doesn't" {
  (planner, target) = (steering([mast]), fixed(50.0, 20.0))
  expect_move_by(outcome(planner, fixed(19.9999995, 20.0), target), :clockwise, 32000, over_mast)
  expect refusal(outcome(planner, fixed(20.0, 20.0), target))
    == "clockwise enters forbidden patch 0 at tick 0, and counterclockwise overwinds the cables"
}

test "a corner that's just clear of a roof is a waypoint, and one on its edge isn't" {
  (start, target) = (fixed(0.0, 20.0), fixed(50.0, 20.0))
  clear = steering([mast, rectangle(0.0, 360.0, 41.0000005, 90.0)])
  expect_move_by(outcome(clear, start, target), :clockwise, 32000, over_mast)

  touching = steering([mast, rectangle(0.0, 360.0, 41.0, 90.0)])
  expect refusal(outcome(touching, start, target))
    == "clockwise enters forbidden patch 0 at tick 6500, and counterclockwise overwinds the cables"
}

test "a mount that's just clear of the Sun gets a detour, and one on its edge doesn't" {
  target = fixed(50.0, 30.0)
  clear = outcome(sunny, fixed(50.0, 55.0000005), target)
  expect_move_by(clear, :clockwise, 27108, [(34.784, 56.0, 6804), (34.784, 34.0, 20304)])
  expect refusal(outcome(sunny, fixed(50.0, 55.0), target))
    == "clockwise enters forbidden patch 0 at tick 0, and counterclockwise overwinds the cables"
}

test "a corner that's just clear of a circle is a waypoint, and one on its edge isn't" {
  (start, target) = (fixed(0.0, 20.0), fixed(50.0, 20.0))
  clear = steering([mast, circle(19.0, 46.0000005, 5.0)])
  expect_move_by(outcome(clear, start, target), :clockwise, 32000, over_mast)

  touching = steering([mast, circle(19.0, 46.0, 5.0)])
  expect outcome(touching, start, target) is not :move(move)
    or not move.waypoints().any(at => (at.azimuth, at.elevation) == (19.0, 41.0))
}

test "the Sun gives the same detour and refusal when it's given twelve times" {
  planner = steering(List.filled(12, sun))
  expect_move_by(outcome(planner, north, fixed(80.0, 50.0)), :clockwise, 26001, round_sun)
  expect refusal(outcome(planner, north, fixed(50.0, 45.0)))
    == "clockwise enters forbidden patch 0 at tick 10460, and counterclockwise overwinds the cables"
}

test "a band that goes all the way round has no waypoints, so only direct moves are offered" {
  planner = steering([rectangle(0.0, 360.0, 50.0, 55.0)])
  expect refusal(outcome(planner, north, fixed(20.0, 60.0)))
    == "clockwise enters forbidden patch 0 at tick 3750, and counterclockwise overwinds the cables"
  expect_move_by(outcome(planner, north, fixed(20.0, 30.0)), :clockwise, 10000, [])
}

test "each bad target is told its first fault, and a good one beside them gets its detour" {
  good = fixed(80.0, 50.0)
  outcomes = sunny.plan(north, [
    Pointing { ..good, azimuth_speed: 4.0, elevation_speed: 2.0 },
    Pointing { ..good, elevation_speed: -2.0 },
    Pointing { ..good, azimuth: 3601.0, azimuth_speed: 4.0 },
    good,
  ])

  expect outcomes[..3].map(refusal) == [
    "the target drifts too fast for the azimuth axis",
    "the target drifts too fast for the elevation axis",
    "the target's numbers must be finite, and its angles within 3600 degrees of 0",
  ]
  expect_move_by(outcomes[3], :clockwise, 26001, round_sun)
}

test "a detour goes round a large circle by as many corners as it needs" {
  found = outcome(steering([circle(0.0, 40.0, 30.0)]), fixed(-40.0, 20.0), fixed(40.0, 20.0))
  by: List<(F64, F64, Int)> = [(-41.746, 71.0, 28000), (41.746, 71.0, 51873), (41.746, 15.0, 82373)]
  expect_move_by(found, :clockwise, 87373, by)
}

test "a detour goes under a circle that covers the zenith" {
  found = outcome(steering([circle(0.0, 70.0, 30.0)]), fixed(-80.0, 55.0), fixed(80.0, 55.0))
  expect_move_by(found, :clockwise, 56250, [(91.0, 39.0, 45750)])
}

test "a detour's turn goes by its two ends, and not by its last leg" {
  found = outcome(steering([circle(260.0, 45.0, 5.0)]), fixed(-100.0, 30.0), fixed(261.0, 53.0))
  expect_move_by(found, :clockwise, 17894, [(-91.92, 51.0, 13000)])
  expect move_of(found).end().azimuth == -99.0
}

test "a detour needs room to stop" {
  target = Pointing { ..fixed(3.3, 45.0), azimuth_speed: 3.0 }
  detour = move_of(outcome(steering([sun, wall(89.0, 95.0, 90.0)]), north, target))
  expect (detour.ticks, detour.waypoints().size) == (27304, 1)
  expect detour.end().azimuth.round_to(3) == 85.212

  long = outcome(steering([sun, wall(88.0, 95.0, 90.0)]), north, target)
  expect_move_by(long, :counterclockwise, 54065, [])
}

test "with no clear detour, a refusal gives the reasons for the direct ways" {
  expect refusal(outcome(sunny, north, fixed(50.0, 45.0)))
    == "clockwise enters forbidden patch 0 at tick 10460, and counterclockwise overwinds the cables"
  expect refusal(outcome(sunny, north, fixed(100.0, 10.0))) == "the move passes an elevation limit"
  expect refusal(outcome(sunny, fixed(50.0, 45.0), north))
    == "clockwise overwinds the cables, and counterclockwise enters forbidden patch 0 at tick 0"
}

const ledge = rectangle(40.0, 50.0, 44.0, 46.0)

test "of two detours that tie, the one whose last waypoint is lower wins" {
  // Over and under are mirror images.
  lower = outcome(steering([ledge]), north, fixed(90.0, 45.0))
  expect_move_by(lower, :clockwise, 28500, [(51.0, 43.0, 15750)])
}

test "a direct way wins a tie with a detour" {
  direct = outcome(steering([ledge]), north, fixed(174.0, 45.0))
  expect_move_by(direct, :counterclockwise, 49500, [])

  quicker = outcome(steering([ledge]), north, fixed(173.996, 45.0))
  expect_move_by(quicker, :clockwise, 49499, [(51.0, 43.0, 15750)])
}

test "a target that would get no move with no patches gets no detour" {
  // It's too low when the mount could first meet it, though it has risen by the time of a detour.
  rising = Pointing { ..fixed(80.0, 5.0), elevation_speed: 0.3 }
  expect outcome(sunny, north, rising) == :refused(:elevation_limit)
}

test "a target may drift past 3600 degrees before the last leg starts" {
  start = fixed(-20.0, 45.0)
  near = move_of(outcome(sunny, start, Pointing { ..fixed(359.0, 45.0), azimuth_speed: 3.0 }))
  far = move_of(outcome(sunny, start, Pointing { ..fixed(3599.0, 45.0), azimuth_speed: 3.0 }))
  expect near.waypoints().size == 1
  expect (far.ticks, far.waypoints()) == (near.ticks, near.waypoints())
}

test "a detour with too many ticks to count isn't offered, and spoils no other target" {
  // The gaps between the ledges are at alternate ends, and crossing takes 3e14 ticks.
  creeping = Mount {
    azimuth: Axis { ..azimuth, low: -160.0, high: 160.0, max_speed: 1e-6 },
    elevation: Axis { ..readme_mount.elevation, low: 0.0, max_speed: 1e-6 },
    ticks_per_second: 1e6,
  }

  ledges = List.filled_by(260, at => {
    (low, shift) = (0.25 * F64(at + 1), if at % 2 == 0 { 10.0 } else { -10.0 })
    rectangle(shift - 160.0, shift + 160.0, low, low + 0.05)
  })

  outcomes =
    Planner(creeping, ledges, 0.01).plan(fixed(0.0, 0.0), [fixed(0.0, 55.1), fixed(0.0, 70.0)])
  expect outcomes[0] is :move(move) and move.ticks > 1 << 55 and move.end() == fixed(0.0, 55.1)
  expect outcomes[1] is :refused(:obstructed(_))
}
