// Which way the mount turns, how long it takes, and when its limits refuse a target.

import slew { Axis, Mount, Planner, Pointing, Turn }

import ./helpers { azimuth, elevation, fixed, mount, move_of, obstructed, outcome }

const open_sky = Planner(mount)

test "a move takes the short way round, unless that would overwind the cables" {
  (from, to, turn, end, ticks) = each(
    (0.0, 100.0, Turn.clockwise, 100.0, 2800),
    (0.0, 260.0, Turn.counterclockwise, -100.0, 2800),
    (0.0, 260.0 + 720.0, Turn.counterclockwise, -100.0, 2800),
    (0.0, 180.0, Turn.clockwise, 180.0, 4800),   // A tie goes clockwise.
    (250.0, 270.0, Turn.clockwise, 270.0, 800),  // It may stop right on the limit.
    (250.0, 290.0, Turn.counterclockwise, -70.0, 8300),
    (-250.0, 70.0, Turn.clockwise, 70.0, 8300),
    (270.0, 270.0, Turn.clockwise, 270.0, 0),
    (-270.0, 90.0, Turn.clockwise, -270.0, 0),
  )

  move = move_of(outcome(open_sky, fixed(from, 45.0), fixed(to, 45.0)))
  expect (move.turn, move.end(), move.ticks) == (turn, fixed(end, 45.0), ticks)
}

test "a duration is rounded up to a whole tick" {
  (to, ticks) = each((99.9999, 2800), (100.0, 2800), (100.0001, 2801), (100.039, 2801), (1e-12, 1))
  move = move_of(outcome(open_sky, fixed(0.0, 45.0), fixed(to, 45.0)))
  expect move.ticks == ticks
  expect move.seconds() == F64(ticks) / 100.0
}

test "a duration of exactly whole ticks gets no extra tick, if its arithmetic is exact" {
  targets = List.filled_by(169, step => fixed(12.0 + F64(step), 45.0))
  for step, found in open_sky.plan(fixed(0.0, 45.0), targets) {
    expect move_of(found).ticks == 600 + 25 * step
  }
}

test "a duration of exactly whole ticks may get one more, as in README.md" {
  axis = Axis { ..azimuth, max_speed: 3.0, max_acceleration: 1.0, max_jerk: 5.0 }
  planner = Planner(Mount { azimuth: axis, elevation, ticks_per_second: 1000.0 })
  expect move_of(planner.plan(fixed(0.0, 45.0), [fixed(30.0, 45.0)])[0]).ticks == 13201
}

test "a target that's past a limit only by rounding is past it" {
  planner = Planner(Mount { ..mount, azimuth: Axis { ..azimuth, low: -75.1 } })
  outcomes = planner.plan(fixed(0.0, 45.0), [fixed(-75.1, 45.0), fixed(284.9, 45.0)])
  expect outcomes[0] is :move(_) and outcomes[1] == obstructed(:cable_limit, :cable_limit)
}

test "the slower axis sets the time, and the azimuth still takes the shorter turn" {
  move = move_of(outcome(open_sky, fixed(0.0, 20.0), fixed(340.0, 80.0)))
  expect (move.turn, move.ticks) == (Turn.counterclockwise, 1800)

  slow = Mount { ..mount, elevation: Axis { ..elevation, max_speed: 0.5 } }
  tied = move_of(Planner(slow).plan(fixed(0.0, 20.0), [fixed(200.0, 80.0)])[0])
  expect (tied.turn, tied.ticks) == (Turn.counterclockwise, 12100)
}

test "a tie goes clockwise, though rounding makes the two ways' times differ" {
  nimble = Axis { low: -360.0, high: 360.0, max_speed: 10.0, max_acceleration: 0.5, max_jerk: 4.0 }
  start = Pointing { ..fixed(26.0, 45.0), azimuth_speed: 0.25 }
  target = Pointing { ..start, azimuth: 206.0 }
  expect move_of(Planner(Mount { ..mount, azimuth: nimble }).plan(start, [target])[0]).turn
    == :clockwise
}

test "the mount's speed and the target's drift can make the longer turn quicker" {
  turning = Pointing { ..fixed(0.0, 45.0), azimuth_speed: 4.0 }
  expect move_of(outcome(open_sky, turning, fixed(184.0, 45.0))).turn == :clockwise

  approaching = Pointing { ..fixed(200.0, 45.0), azimuth_speed: -1.0 }
  move = move_of(outcome(open_sky, fixed(0.0, 45.0), approaching))
  expect move.turn == :clockwise
  expect move.end().azimuth.is_near(200.0 - move.seconds(), 1e-12)
  expect move.end().azimuth_speed == -1.0
}

test "a target that drifts off the cable's end during the move is met a turn further on" {
  side = each(1.0, -1.0)
  target = Pointing { ..fixed(-269.98 * side, 80.0), azimuth_speed: -0.004 * side }
  move = move_of(outcome(open_sky, fixed(-269.99 * side, 20.0), target))
  expect move.end().azimuth.is_near((90.02 - 0.004 * move.seconds()) * side, 1e-12)
}

test "a fast target is met as many turns further on as it takes" {
  // Getting up to the target's speed takes 338 degrees, so the mount has to run up from the far end
  // of the cables. The target goes round nearly five times meanwhile. Stopping takes as far again,
  // which only the longer cables have room for.
  (side, low, high) = each((1.0, -480.0, 270.0), (-1.0, -270.0, 480.0))
  heavy = Axis { ..azimuth, max_speed: 30.0, max_acceleration: 1.0 }
  target = Pointing { ..fixed(-190.0 * side, 45.0), azimuth_speed: -26.0 * side }
  start = fixed(-200.0 * side, 45.0)
  expect Planner(Mount { ..mount, azimuth: heavy }).plan(start, [target])
    == [obstructed(:cable_limit, :cable_limit)]

  longer = Planner(Mount { ..mount, azimuth: Axis { ..heavy, low, high } })
  expect longer.plan(start, [target])[0] is :move(move)
    and move.ticks == 6706
    and move.end().azimuth.is_near(-133.56 * side, 1e-9)
}

test "a mount that's heading for the cable's end goes a turn further, if only that brakes in time" {
  // Easing into the near copy of the target takes the mount past -313.5, and braking for the far
  // one doesn't.
  cables = Axis {
    low: -313.5147,
    high: 171.5,
    max_speed: 2.52,
    max_acceleration: 5.23,
    max_jerk: 4.506,
  }

  start = Pointing { ..fixed(-313.0637, 45.0), azimuth_speed: -0.9964 }
  target = Pointing { ..fixed(46.548, 45.0), azimuth_speed: 0.005 }
  move = move_of(Planner(Mount { ..mount, azimuth: cables }).plan(start, [target])[0])
  expect move.end().azimuth.is_near(46.548 + 0.005 * move.seconds(), 1e-12)
}

test "overshooting a limit on the way is refused, though both ends are inside it" {
  // Stopping from full speed and turning back takes 5.917 degrees.
  side = each(1.0, -1.0)
  target = fixed(200.0 * side, 45.0)
  inside = Pointing { ..fixed(264.08 * side, 45.0), azimuth_speed: 4.0 * side }
  expect outcome(open_sky, inside, target) is :move(_)

  closer = Pointing { ..inside, azimuth: 264.09 * side }
  expect outcome(open_sky, closer, target) == obstructed(:cable_limit, :cable_limit)
}

test "running up to a drifting target can't dip under the elevation limit" {
  // The mount turns 1.9 degrees below where they meet, which from 20 degrees is at about 16.
  rising = Pointing { ..fixed(0.0, 5.0), elevation_speed: 2.0 }
  expect outcome(open_sky, fixed(0.0, 20.0), rising) == :refused(:elevation_limit)
  expect outcome(open_sky, fixed(0.0, 24.0), rising) is :move(_)
}

test "a target that sets while the azimuth is still turning is refused" {
  setting = Pointing { ..fixed(100.0, 15.1), elevation_speed: -0.004 }
  expect outcome(open_sky, fixed(90.0, 20.0), setting) is :move(_)
  expect outcome(open_sky, fixed(0.0, 20.0), setting) == :refused(:elevation_limit)
}

test "a move's stop may end on a limit that its target is drifting toward, but the move may not" {
  // The target sets to 15 at the last tick, long after the elevation has met it. The stop takes
  // half a degree.
  low = each(14.5, 14.500001, 15.0)
  planner = Planner(Mount {
    azimuth: Axis {
      low: -180.0,
      high: 90.0,
      max_speed: 3.0,
      max_acceleration: 1.0,
      max_jerk: 10.0,
    },
    elevation: Axis { ..elevation, low, max_speed: 2.0, max_acceleration: 4.0, max_jerk: 4.0 },
    ticks_per_second: 1.0,
  })

  start = Pointing { ..fixed(30.0, 40.0), elevation_speed: -0.25 }
  found = planner.plan(start, [Pointing { ..fixed(325.0, 40.0), elevation_speed: -1.0 }])[0]
  if low == 14.5 {
    expect found is :move(move) and (move.ticks, move.end().elevation) == (25, 15.0)
  } else {
    expect found == :refused(:elevation_limit)
  }
}

test "a mount that's leaving a limit may brake straight onto its target" {
  // Braking from full speed takes 6 degrees, and as F64s, 8.1 - 6.0 is less than 2.1.
  planner = Planner(Mount { ..mount, elevation: Axis { ..elevation, low: 2.1 } })
  start = Pointing { ..fixed(0.0, 2.1), elevation_speed: 4.0 }
  expect planner.plan(start, [fixed(0.0, 8.1)])[0] is :move(move)
    and move.at(0).elevation.position == 2.1
}

test "the smallest move onto a limit doesn't pass it" {
  // F64s are closer together below 16 than above it, so a smaller error shows there.
  tilt = Axis { ..elevation, low: 16.0 }
  planner = Planner(Mount { azimuth, elevation: tilt, ticks_per_second: 1e6 })
  move = move_of(planner.plan(fixed(0.0, 16.0.nextafter(90.0)), [fixed(0.0, 16.0)])[0])
  for tick in 0..=move.ticks { expect move.at(tick).elevation.position >= 16.0 }
}

test "a target that's below the limit is met if it rises in time" {
  // The elevation takes about 20 seconds to come down.
  rising = Pointing { ..fixed(0.0, 14.9), elevation_speed: 0.006 }
  expect outcome(open_sky, fixed(0.0, 85.0), rising) is :move(_)
  expect outcome(open_sky, fixed(0.0, 20.0), rising) == :refused(:elevation_limit)
}

test "cables of less than a turn leave some sky out of reach" {
  planner = Planner(Mount { ..mount, azimuth: Axis { ..azimuth, low: -100.0, high: 100.0 } })
  expect planner.plan(fixed(0.0, 45.0), [fixed(180.0, 45.0)])
    == [obstructed(:cable_limit, :cable_limit)]
}

test "a reason doesn't change when braking would take more turns than an F64 can count" {
  fast = Mount {
    azimuth: Axis {
      low: -1569.4837865800166,
      high: 3600.0,
      max_speed: 1e9,
      max_acceleration: 0.17440563655275867,
      max_jerk: 7.667989030610997,
    },
    elevation: Axis {
      low: -90.0,
      high: 90.0,
      max_speed: 2.5066283449137687,
      max_acceleration: 1e-6,
      max_jerk: 1e9,
    },
    ticks_per_second: 1e6,
  }

  target = Pointing {
    azimuth: 3600.0,
    elevation: -89.99354976064983,
    azimuth_speed: -999999999.999999,
    elevation_speed: 2.881070121931375e-8,
  }

  expect Planner(fast).plan(fixed(3600.0, -90.0), [target])
    == [obstructed(:cable_limit, :elevation_limit)]
}

test "a bad target gets its own refusal, in its place among the others" {
  good = fixed(100.0, 45.0)
  bad = each(F64.nan(), F64.infinity(), -F64.infinity())
  targets = [
    Pointing { ..good, azimuth: bad },
    Pointing { ..good, elevation: bad },
    Pointing { ..good, azimuth_speed: bad },
    Pointing { ..good, elevation_speed: bad },
    fixed(3601.0, 45.0),
    good,
    Pointing { ..good, azimuth_speed: -4.0 },
    Pointing { ..good, elevation_speed: 1e300 },
    fixed(100.0, 14.0),
  ]

  start = fixed(0.0, 45.0)
  outcomes = open_sky.plan(start, targets)
  expect outcomes[..5].all(found => found == :refused(:invalid_target))
  expect outcomes[5..] == [
    outcome(open_sky, start, good),
    :refused(:too_fast(:azimuth)),
    :refused(:too_fast(:elevation)),
    :refused(:elevation_limit),
  ]
}

expect open_sky.plan(fixed(0.0, 45.0), []).is_empty()
expect open_sky.plan(fixed(271.0, 45.0), []) fails :outside_limits(:azimuth)
expect Planner(Mount { ..mount, ticks_per_second: 0.0 }) fails :bad_tick_rate
