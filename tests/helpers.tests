// The mounts, patches and shorthand that the tests share.

import slew {
  Axis, Circle, Intrusion, Mount, Move, Obstacle, Obstacles, Outcome, Patch, Planner, Pointing,
  Rectangle,
}

// From rest to rest, a turn of 12 degrees or more takes a second for every 4 degrees, and 3 seconds
// more.
pub const azimuth = Axis {
  low: -270.0,
  high: 270.0,
  max_speed: 4.0,
  max_acceleration: 2.0,
  max_jerk: 2.0,
}

// This mount's moves are easy to time by hand.
pub const elevation = Axis { ..azimuth, low: 15.0, high: 90.0 }
pub const mount = Mount { azimuth, elevation, ticks_per_second: 100.0 }

// The mount, the Sun, the start and the first target in README.md.
pub const readme_mount = Mount {
  azimuth,
  elevation: Axis { low: 15.0, high: 89.0, max_speed: 2.0, max_acceleration: 1.0, max_jerk: 2.0 },
  ticks_per_second: 1000.0,
}

pub const sun = circle(50.0, 45.0, 10.0)
pub const north = fixed(0.0, 45.0)
pub const star = Pointing { ..fixed(320.0, 60.0), azimuth_speed: 0.004, elevation_speed: -0.002 }

pub const mast = wall(20.0, 30.0, 40.0)

pub fn fixed(azimuth_angle: F64, elevation_angle: F64) -> Pointing {
  Pointing { azimuth: azimuth_angle, elevation: elevation_angle }
}

pub fn circle(center_azimuth: F64, center_elevation: F64, radius: F64) -> Patch {
  :circle(Circle { azimuth: center_azimuth, elevation: center_elevation, radius })
}

pub fn rectangle(from_azimuth: F64, to_azimuth: F64, low: F64, high: F64) -> Patch {
  :rectangle(Rectangle { from_azimuth, to_azimuth, low, high })
}

// It stands on the horizon.
pub fn wall(from_azimuth: F64, to_azimuth: F64, high: F64) -> Patch {
  rectangle(from_azimuth, to_azimuth, 0.0, high)
}

pub fn outcome(planner: Planner, start: Pointing, target: Pointing) -> Outcome {
  planner.plan(start, [target])[0]
}

pub fn move_of(found: Outcome) -> Move {
  match found {
    :move(move) => move
    :refused(why) => panic("refused: {why}")
  }
}

pub fn refusal(found: Outcome) -> Text {
  :refused(why) = found else panic("it got a move")
  "{why}"
}

// Each waypoint's place, to three decimals, and its tick.
pub fn waypoints(move: Move) -> List<(F64, F64, Int)> {
  move.waypoints().map(at => (at.azimuth.round_to(3), at.elevation.round_to(3), Int(at.tick)))
}

pub fn obstructed(clockwise: Obstacle, counterclockwise: Obstacle) -> Outcome {
  :refused(:obstructed(Obstacles { clockwise, counterclockwise }))
}

pub fn enters(patch: Size, tick: Size) -> Obstacle { :forbidden_sky(Intrusion { patch, tick }) }
