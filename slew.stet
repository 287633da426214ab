// Plans smooth telescope moves to many drifting targets at once.

pub module

import ./core/mount
import ./core/move
import ./core/planner
import ./core/profile
import ./core/sky

// What a builder supplies.
pub type Axis = mount.Axis
pub type Mount = mount.Mount
pub type Pointing = mount.Pointing
pub type Patch = sky.Patch
pub type Circle = sky.Circle
pub type Rectangle = sky.Rectangle

pub type Planner = planner.Planner

// What comes back for each target.
pub type Outcome = move.Outcome
pub type Move = move.Move
pub type Turn = move.Turn
pub type Setpoint = move.Setpoint
pub type AxisState = profile.AxisState
pub type Refusal = move.Refusal
pub type Obstacles = move.Obstacles
pub type Obstacle = move.Obstacle
pub type Intrusion = move.Intrusion

// Why a whole call can fail.
pub type AxisName = mount.AxisName
pub type MountError = mount.MountError
pub type BadPatch = sky.BadPatch
pub type StartError = mount.StartError

const degrees_per_second = mount.full_turn / 86164.0905  // The Earth turns once in a sidereal day.

// The target for a star whose hour angle, which grows westward, is given for the start of the move.
// Azimuths run from north through east. There's no refraction or other correction. It's none if
// the latitude or the declination is beyond 90 degrees, or a number isn't finite.
//
// A target drifts steadily but a star's path bends, so the two only agree at one instant, which is
// `exact_after` seconds from the start. To land on the star, plan again with the move's duration.
pub fn star_target(
  latitude: F64,
  declination: F64,
  hour_angle: F64,
  exact_after: F64 = 0.0,
) -> Pointing? {
  angle = hour_angle + degrees_per_second * exact_after
  if not (latitude.abs() <= 90.0 and declination.abs() <= 90.0 and angle.is_finite()) {
    return none
  }

  (sin_latitude, cos_latitude) = sin_cos(latitude)
  (sin_declination, cos_declination) = sin_cos(declination)
  (sin_hour, cos_hour) = sin_cos(angle.floor_mod(mount.full_turn))
  east = -cos_declination * sin_hour
  north = sin_declination * cos_latitude - cos_declination * sin_latitude * cos_hour
  up = sin_declination * sin_latitude + cos_declination * cos_latitude * cos_hour

  azimuth = east.atan2(north)
  elevation = up.atan2(east.hypot(north))
  azimuth_speed =
    degrees_per_second * (sin_latitude - cos_latitude * azimuth.cos() * elevation.tan())
  elevation_speed = degrees_per_second * cos_latitude * azimuth.sin()

  Pointing {
    azimuth: (azimuth.to_degrees() - azimuth_speed * exact_after).floor_mod(mount.full_turn),
    elevation: elevation.to_degrees() - elevation_speed * exact_after,
    azimuth_speed,
    elevation_speed,
  }
}

fn sin_cos(degrees: F64) -> (F64, F64) { (degrees.to_radians().sin(), degrees.to_radians().cos()) }
