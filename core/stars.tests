import random

// Both paths round, and either one's azimuth and speeds are less exact toward the zenith.
fn expect_plain(latitude: F64, declination: F64, hour_angle: F64, exact_after: F64) {
  found = target_for(latitude, declination, hour_angle, exact_after)
  plain = plain_target_for(latitude, declination, hour_angle, exact_after)
  expect (found is none) == (plain is none)
  a = found else return
  b = plain else return

  level = (b.elevation + b.elevation_speed * exact_after).to_radians().cos().abs()
  error = 3e-13 / level
  speed_error = 1e-4 * error / level
  expect a.azimuth.is_near(b.azimuth, error + speed_error * exact_after.abs())
  expect a.elevation.is_near(b.elevation, 3e-13 + speed_error * exact_after.abs())
  expect a.azimuth_speed.is_near(b.azimuth_speed, speed_error)
  expect a.elevation_speed.is_near(b.elevation_speed, 1e-4 * error)
}

test "a star gets the plain path's target, apart from rounding" (seed: u32) {
  var rng = random.new(seed)
  for _ in 0..200 {
    latitude = 180.0 * rng.float() - 90.0
    declination = if rng.chance(0.2) { latitude + rng.float() } else { 180.0 * rng.float() - 90.0 }
    hour_angle = (2.0 * rng.float() - 1.0) * [0.1, 180.0, 720.0, 1e12, 1e18][rng.below(5)]
    expect_plain(latitude, declination, hour_angle, [0.0, 100.0 * rng.float()][rng.below(2)])
  }
}

test "a star at a pole, on the meridian or at the zenith gets the plain path's target" {
  angles = [-90.0, -30.0, 0.0, 30.0, 90.0, 90.1, F64.nan()]
  for latitude in angles {
    for declination in angles {
      for hour_angle in [-180.0, -90.0, -1e-9, 0.0, 1e-9, 90.0, 180.0, 360.0, F64.infinity()] {
        expect_plain(latitude, declination, hour_angle, 0.0)
      }
    }
  }
}
