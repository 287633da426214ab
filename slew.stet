// Plans smooth telescope moves to many drifting targets at once.

pub module

must only panic explicitly
must terminate

import ./core/corners
import ./core/mount
import ./core/move
import ./core/planner
import ./core/profile
import ./core/route
import ./core/settling
import ./core/sky
import ./core/stars

// What a builder supplies.
pub type Axis = mount.Axis
pub type Mount = mount.Mount
pub type Pointing = mount.Pointing
pub type Patch = sky.Patch
pub type Circle = sky.Circle
pub type Rectangle = sky.Rectangle

pub type Planner = planner.Planner

// What comes back for each target.
pub type Outcome = move.Outcome
pub type Move = move.Move
pub type Turn = move.Turn
pub type Waypoint = route.Waypoint
pub type Setpoint = move.Setpoint
pub type AxisState = profile.AxisState
pub type Refusal = move.Refusal
pub type Obstacles = move.Obstacles
pub type Obstacle = move.Obstacle
pub type Intrusion = move.Intrusion

// Why a whole call can fail.
pub type AxisName = mount.AxisName
pub type MountError = mount.MountError
pub type BadPatch = sky.BadPatch
pub type BadClearance = corners.BadClearance
pub type BadSettlingTime = settling.BadSettlingTime
pub type StartError = mount.StartError

// The target for a star whose hour angle, which grows westward, is given for the start of the move.
// Azimuths run from north through east. There's no refraction or other correction. It's none if
// the latitude or the declination is beyond 90 degrees, or a number isn't finite.
//
// A target drifts steadily but a star's path bends, so the two only agree at one instant, which is
// `exact_after` seconds from the start. To land on the star, plan again with the move's duration.
pub inline fn star_target(
  latitude: F64,
  declination: F64,
  hour_angle: F64,
  exact_after: F64 = 0.0,
) -> Pointing? {
  stars.target_for(latitude, declination, hour_angle, exact_after)
}
