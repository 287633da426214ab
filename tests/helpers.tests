// A mount whose moves are easy to time by hand. From rest to rest, a turn of 12 degrees or more
// takes a second for every 4 degrees, and 3 seconds more.

import slew { Axis, Mount, Move, Obstacle, Obstacles, Outcome, Planner, Pointing }

pub const azimuth = Axis {
  low: -270.0,
  high: 270.0,
  max_speed: 4.0,
  max_acceleration: 2.0,
  max_jerk: 2.0,
}

pub const elevation = Axis { ..azimuth, low: 15.0, high: 90.0 }
pub const mount = Mount { azimuth, elevation, ticks_per_second: 100.0 }

pub fn fixed(azimuth_angle: F64, elevation_angle: F64) -> Pointing {
  Pointing { azimuth: azimuth_angle, elevation: elevation_angle }
}

pub fn outcome(start: Pointing, target: Pointing) -> Outcome {
  Planner(mount).plan(start, [target])[0]
}

pub fn move_of(found: Outcome) -> Move {
  match found {
    :move(move) => move
    :refused(why) => panic("refused: {why}")
  }
}

pub fn obstructed(clockwise: Obstacle, counterclockwise: Obstacle) -> Outcome {
  :refused(:obstructed(Obstacles { clockwise, counterclockwise }))
}
