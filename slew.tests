fn place(latitude: F64, declination: F64, hour_angle: F64, exact_after: F64 = 0.0) -> Pointing {
  star_target(latitude, declination, hour_angle, exact_after) else panic("it's a real star")
}

test "stars are where an almanac puts them" {
  (latitude, declination, hour_angle, azimuth, elevation) = each(
    (50.0, 10.0, 0.0, 180.0, 50.0),
    (50.0, 0.0, -90.0, 90.0, 0.0),
    (-30.0, 0.0, 90.0, 270.0, 0.0),
    (-30.0, -90.0, 12.0, 180.0, 30.0),
    (38.921389, -6.719892, 64.352133, 248.0337, 15.1249),  // Meeus, Astronomical Algorithms, 13.b
  )

  found = place(latitude, declination, hour_angle)
  expect found.azimuth.is_near(azimuth, 1e-4) and found.elevation.is_near(elevation, 1e-4)
}

test "a target is on its star at the instant asked for, and moving with it" {
  (latitude, declination, hour_angle) = (each(50.0, -30.0), each(-20.0, 45.0), each(-70.0, 10.0))
  after = each(0.0, 60.0)
  target = place(latitude, declination, hour_angle, after)

  time = after + each(-0.01, 0.0, 0.01)
  real = place(latitude, declination, hour_angle + time * 360.0 / 86164.0905)
  expect real.azimuth.is_near(target.azimuth + target.azimuth_speed * time, 1e-9)
  expect real.elevation.is_near(target.elevation + target.elevation_speed * time, 1e-9)
}

expect star_target(91.0, 0.0, 0.0) is none and star_target(0.0, -91.0, 0.0) is none

expect star_target(0.0, 0.0, F64.nan()) is none
  and star_target(0.0, 0.0, 0.0, F64.infinity()) is none
