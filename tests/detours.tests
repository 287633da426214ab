// Detours around forbidden sky. These cases use the mount in README.md.

import slew { Axis, BadClearance, Circle, Mount, Patch, Planner }

import ./helpers { azimuth }

const mount = Mount {
  azimuth,
  elevation: Axis { low: 15.0, high: 89.0, max_speed: 2.0, max_acceleration: 1.0, max_jerk: 2.0 },
  ticks_per_second: 1000.0,
}

const sun: Patch = :circle(Circle { azimuth: 50.0, elevation: 45.0, radius: 10.0 })

test "a clearance has to be from 0.001 to 30 degrees, with patches or without" {
  forbidden: List<Patch> = each([sun], [])
  expect Planner(mount, forbidden, clearance: each(0.001, 30.0)) succeeds

  bad = each(0.0, 0.0009, -1.0, 30.001, 31.0, F64.nan(), F64.infinity())
  expect Planner(mount, forbidden, clearance: bad) fails BadClearance {}
}

expect "{BadClearance {}}" == "the clearance must be from 0.001 to 30 degrees"
