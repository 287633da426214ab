// Lemmas about the distance from a cone's center, for sky.stet.

part of sky

pub proof fn distance_is_not_negative(cone: Cone, azimuth: F64, elevation: F64) {
  claim not (cone.bearing(azimuth, elevation).distance < 0.0)
}

// Adding 0 only turns -0 into 0, which is the same direction.
pub proof fn zeros_are_alike(cone: Cone, middle: F64, azimuth: F64, elevation: F64) {
  require azimuth.abs() <= 3600.0, elevation.abs() <= 3600.0
  claim identical(
    cone.bearing(azimuth + 0.0 - middle, elevation + 0.0).distance,
    cone.bearing(azimuth - middle, elevation).distance,
  )

  azimuth_zeros_are_alike(cone, elevation)
  elevation_zeros_are_alike(cone, azimuth + 0.0 - middle)
}

proof fn azimuth_zeros_are_alike(cone: Cone, elevation: F64) {
  claim identical(cone.bearing(0.0, elevation).distance, cone.bearing(-0.0, elevation).distance)
}

proof fn elevation_zeros_are_alike(cone: Cone, azimuth: F64) {
  claim identical(cone.bearing(azimuth, 0.0).distance, cone.bearing(azimuth, -0.0).distance)

  (z, other) = (0.0 - cone.sin_elevation, -0.0 - cone.sin_elevation)
  prove identical(z * z, other * other)
}
