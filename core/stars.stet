// Turns a star's place into a target. A scheduler does that for every star in every batch, so the
// usual path is one that can be inlined into the caller's loop and vectorized there.

import ./angles { acute_angle, sin_cos, small_sin_cos }
import ./mount { Pointing, full_turn }

const degrees_per_second = full_turn / 86164.0905  // The Earth turns once in a sidereal day.

// Nearer to the meridian than this, rounding would show. It decides whether an azimuth is 0 or 360,
// and is magnified near the zenith. Those stars take the plain path, as do huge hour angles.
const least_east = 1e-4
const max_hour_angle = 1e12

pub inline fn target_for(
  latitude: F64,
  declination: F64,
  hour_angle: F64,
  exact_after: F64,
) -> Pointing? {
  angle = hour_angle + degrees_per_second * exact_after
  (sin_latitude, cos_latitude) = small_sin_cos(latitude)
  (sin_declination, cos_declination) = small_sin_cos(declination)
  (sin_hour, cos_hour) = sin_cos(angle)
  west = cos_declination * sin_hour
  outward = cos_declination * cos_hour
  north = outward.mul_add(-sin_latitude, sin_declination * cos_latitude)
  up = outward.mul_add(cos_latitude, sin_declination * sin_latitude)
  level = north.mul_add(north, west * west).sqrt()

  from_meridian = acute_angle(west.abs(), north.abs(), level)
  from_north = if north < 0.0 { 180.0 - from_meridian } else { from_meridian }
  azimuth = if west > 0.0 { full_turn - from_north } else { from_north }
  from_horizon = acute_angle(up.abs(), level, 1.0)
  elevation = if up < 0.0 { -from_horizon } else { from_horizon }

  per_level = 1.0 / level
  rate = per_level * (-degrees_per_second * cos_latitude)
  azimuth_speed = (north * up * per_level).mul_add(rate, degrees_per_second * sin_latitude)
  elevation_speed = rate * west

  is_usual = (latitude.abs() <= 90.0)
    & (declination.abs() <= 90.0)
    & (angle.abs() <= max_hour_angle)
    & (west.abs() >= least_east)
  if not is_usual {
    return plain_target_for(latitude, declination, hour_angle, exact_after)
  }

  if exact_after == 0.0 {
    return Pointing { azimuth, elevation, azimuth_speed, elevation_speed }
  }

  Pointing {
    azimuth: (azimuth - azimuth_speed * exact_after).floor_mod(full_turn),
    elevation: elevation - elevation_speed * exact_after,
    azimuth_speed,
    elevation_speed,
  }
}

// The same, by the standard functions.
fn plain_target_for(
  latitude: F64,
  declination: F64,
  hour_angle: F64,
  exact_after: F64,
) -> Pointing? {
  angle = hour_angle + degrees_per_second * exact_after
  if not (latitude.abs() <= 90.0 and declination.abs() <= 90.0 and angle.is_finite()) {
    return none
  }

  (sin_latitude, cos_latitude) = plain_sin_cos(latitude)
  (sin_declination, cos_declination) = plain_sin_cos(declination)
  (sin_hour, cos_hour) = plain_sin_cos(angle.floor_mod(full_turn))
  east = -cos_declination * sin_hour
  north = sin_declination * cos_latitude - cos_declination * sin_latitude * cos_hour
  up = sin_declination * sin_latitude + cos_declination * cos_latitude * cos_hour

  azimuth = east.atan2(north)
  elevation = up.atan2(east.hypot(north))
  azimuth_speed =
    degrees_per_second * (sin_latitude - cos_latitude * azimuth.cos() * elevation.tan())
  elevation_speed = degrees_per_second * cos_latitude * azimuth.sin()

  Pointing {
    azimuth: (azimuth.to_degrees() - azimuth_speed * exact_after).floor_mod(full_turn),
    elevation: elevation.to_degrees() - elevation_speed * exact_after,
    azimuth_speed,
    elevation_speed,
  }
}

fn plain_sin_cos(degrees: F64) -> (F64, F64) {
  (degrees.to_radians().sin(), degrees.to_radians().cos())
}
