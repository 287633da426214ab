test "sines and cosines agree with the standard ones" {
  for step in -4000..=4000 {
    degrees = F64(step) * 0.045
    (sin, cos) = sin_cos(degrees)
    expect sin.is_near(degrees.to_radians().sin(), 2e-15)
    expect cos.is_near(degrees.to_radians().cos(), 2e-15)
  }
}

test "whole turns are taken off exactly" {
  expect within_half_turn(each(-1e9, -1.0, 0.0, 3.0, 1e9) * 360.0 - 179.25) == -179.25
}

test "an acute angle agrees with the standard arctangent" {
  size = each(1e-4, 1.0)
  for step in 0..=2000 {
    (opposite, adjacent) = (size * F64(step) / 2000.0, size * F64(2000 - step) / 2000.0)
    found = acute_angle(opposite, adjacent, opposite.hypot(adjacent))
    expect found.is_near(opposite.atan2(adjacent).to_degrees(), 5e-14)
  }
}
