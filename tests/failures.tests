// Which fault a call names, if its input has several. These cases use the mount in README.md.

import slew { Axis, Mount, Patch, Planner, Pointing }

import ./helpers { circle, fixed, north, readme_mount, sun }

fn plan_failure(start: Pointing) -> Text {
  _ = Planner(readme_mount, [sun], 1.0).plan(start, [fixed(80.0, 50.0)]) catch e { return "{e}" }
  panic("it made a plan")
}

test "a start that's outside a limit is named before one that's too fast" {
  fast = Pointing { ..north, azimuth_speed: 4.5 }
  expect plan_failure(fast) == "the mount starts faster than its azimuth speed limit"
  expect plan_failure(Pointing { ..fast, elevation: 14.0 })
    == "the mount starts outside its elevation limits"
}

// Its clearance and its settling time are both out of range.
fn planner_failure(mount: Mount, forbidden: [Patch]) -> Text {
  _ = Planner(mount, forbidden, clearance: 31.0, settling_time: 601.0) catch e { return "{e}" }
  panic("it made a planner")
}

test "a planner names a bad mount first, then a bad patch, and then a bad settling time" {
  jerkless = Mount { ..readme_mount, elevation: Axis { ..readme_mount.elevation, max_jerk: 0.0 } }
  forbidden = [sun, circle(50.0, 45.0, -1.0)]
  expect planner_failure(jerkless, forbidden)
    == "the elevation's speed, acceleration and jerk must be from 1e-6 to 1e9"
  expect planner_failure(readme_mount, forbidden)
    == "patch 1 has an angle that's out of range or out of order"
  expect planner_failure(readme_mount, [sun]) == "the settling time must be from 0 to 600 seconds"
}
