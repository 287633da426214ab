// Forbidden patches of sky, and how far a direction is from each.

import math { pi }

import ./mount { full_turn, max_angle, rounding_margin }
import ./profile { greater }

// All the sky within `radius` degrees of a direction, such as the Sun's.
pub data Circle { azimuth: F64, elevation: F64, radius: F64 }

// The sky between two elevations, and clockwise from one azimuth to another, so 350 to 10 is the
// 20 degrees around north. Azimuths that are a turn or more apart mean all the way round.
pub data Rectangle { from_azimuth: F64, to_azimuth: F64, low: F64, high: F64 }

// A patch includes its edge.
pub type Patch = circle(Circle) | rectangle(Rectangle)

pub data BadPatch { index: Size }

BadPatch is Shown {
  fn text(self) -> Text {
    "patch {@index} has an angle that's out of range or out of order"
  }
}

// The patches, in the forms that are quickest to test. Each keeps its index in the builder's list,
// and has been grown by the rounding margin.
pub data Sky { cones: List<Cone> = [], bands: List<Band> = [] }
pub data Cone { index: F64, center: Direction, chord: F64, elevations: Elevations }
pub data Band { index: F64, azimuth: F64, half_width: F64, elevations: Elevations }
pub data Elevations { low: F64, high: F64 }

pub fn Sky.new(patches: [Patch]) -> Sky fails BadPatch {
  var sky = Sky {}
  for index, patch in patches {
    if not is_valid(patch) { fail BadPatch { index } }
    match patch {
      :circle(circle) => sky.cones.push(Cone(index, circle))
      :rectangle(rectangle) => sky.bands.push(Band(index, rectangle))
    }
  }

  sky
}

fn is_valid(patch: Patch) -> Bool {
  match patch {
    :circle(c) =>
      c.azimuth.abs() <= max_angle and c.elevation.abs() <= 90.0 and 0.0 <= c.radius <= 180.0
    :rectangle(r) => r.from_azimuth.abs() <= max_angle
      and r.to_azimuth.abs() <= max_angle
      and -90.0 <= r.low <= r.high <= 90.0
  }
}

fn Cone.new(index: Size, circle: Circle) -> Cone {
  Cone {
    index: F64(index),
    center: Direction(circle.azimuth, circle.elevation),
    chord: 2.0 * (0.5 * circle.radius).to_radians().sin() + rounding_margin.to_radians(),
    elevations: Elevations(circle.elevation - circle.radius, circle.elevation + circle.radius),
  }
}

fn Band.new(index: Size, rectangle: Rectangle) -> Band {
  apart = rectangle.to_azimuth - rectangle.from_azimuth
  width = if apart.abs() >= full_turn {
    full_turn
  } else if apart < 0.0 {
    apart + full_turn
  } else {
    apart
  }

  Band {
    index: F64(index),
    azimuth: rectangle.from_azimuth + 0.5 * width,
    half_width: 0.5 * width + rounding_margin,
    elevations: Elevations(rectangle.low, rectangle.high),
  }
}

fn Elevations.new(low: F64, high: F64) -> Elevations {
  Elevations { low: low - rounding_margin, high: high + rounding_margin }
}

// Each gap is in degrees, and is positive only outside the patch. This one can be less than the
// true angle but never more, since a chord grows no faster than its arc.
pub inline fn Cone.gap(self, to: Direction) -> F64 {
  (x, y, z) = (to.x - @center.x, to.y - @center.y, to.z - @center.z)
  ((x * x + y * y + z * z).sqrt() - @chord) * (180.0 / pi)
}

pub inline fn Band.azimuth_gap(self, azimuth: F64) -> F64 {
  offset = azimuth - @azimuth
  (offset - full_turn * (offset * (1.0 / full_turn)).round_half_even()).abs() - @half_width
}

pub inline fn Elevations.gap(self, elevation: F64) -> F64 {
  greater(@low - elevation, elevation - @high)
}

// A unit vector.
pub data Direction { x: F64, y: F64, z: F64 }

pub inline fn Direction.new(azimuth: F64, elevation: F64) -> Direction {
  half_turns = (azimuth * (1.0 / 180.0)).round_half_even()
  is_even = half_turns == 2.0 * (0.5 * half_turns).floor()
  (sin_azimuth, cos_azimuth) = sin_cos(azimuth - 180.0 * half_turns)
  (sin_elevation, cos_elevation) = sin_cos(elevation)
  across = if is_even { cos_elevation } else { -cos_elevation }
  Direction { x: across * cos_azimuth, y: across * sin_azimuth, z: sin_elevation }
}

// Taylor's series, which need no branches. From -90 to 90 degrees they're within 1e-13, which is
// less than a hundredth of the rounding margin.
inline fn sin_cos(degrees: F64) -> (F64, F64) {
  x = degrees * (pi / 180.0)
  square = x * x
  var sin = 0.0, cos = inverse_factorials[18]
  for n in 0..9 {
    sin = sin.mul_add(-square, inverse_factorials[17 - 2 * n])
    cos = cos.mul_add(-square, inverse_factorials[16 - 2 * n])
  }

  (x * sin, cos)
}

const inverse_factorials: [F64; 19] = list_inverse_factorials()

fn list_inverse_factorials() -> [F64; 19] {
  var terms = [1.0; 19]
  for n in 1..19 { terms[n] = terms[n - 1] / F64(n) }
  terms
}
