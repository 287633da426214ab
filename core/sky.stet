// Forbidden patches of sky, and the forms in which they're tested.

part proofs/sky

import ./angles { sin_cos, small_sin_cos }
import ./mount { full_turn, max_angle, rounding_margin }
import ./profile { Span, slack }

// All the sky within `radius` degrees of a direction, such as the Sun's.
pub data Circle { azimuth: F64, elevation: F64, radius: F64 }

// The sky between two elevations, and clockwise from one azimuth to another, so 350 to 10 is the
// 20 degrees around north. Azimuths that are a turn or more apart mean all the way round.
pub data Rectangle { from_azimuth: F64, to_azimuth: F64, low: F64, high: F64 }

// A patch includes its edge.
pub type Patch = circle(Circle) | rectangle(Rectangle)

pub data BadPatch { index: Size }

BadPatch is Shown {
  fn text(self) -> Text {
    "patch {@index} has an angle that's out of range or out of order"
  }
}

// A patch that's been grown by the rounding margin, with its index in the builder's list. It's all
// the sky in its ranges of azimuth and elevation, or for a circle the part that's in its cone.
pub data Zone { index: Size, azimuths: Span, elevations: Span, cone: Cone? = none }

// The directions within `chord` of a unit vector at the middle of a zone.
pub data Cone { sin_elevation: F64, cos_elevation: F64, chord: F64 }

pub fn zones_of(patches: [Patch]) -> List<Zone> fails BadPatch {
  claim succeeds == patches.all(patch => is_valid(patch))

  List.filled_by(patches.size, index => {
    if not is_valid(patches[index]) { fail BadPatch { index } }
    match patches[index] {
      :circle(circle) => circle_zone(index, circle)
      :rectangle(rectangle) => rectangle_zone(index, rectangle)
    }
  })
}

pub fn is_valid(patch: Patch) -> Bool {
  match patch {
    :circle(c) =>
      c.azimuth.abs() <= max_angle and c.elevation.abs() <= 90.0 and 0.0 <= c.radius <= 180.0
    :rectangle(r) => r.from_azimuth.abs() <= max_angle
      and r.to_azimuth.abs() <= max_angle
      and -90.0 <= r.low <= r.high <= 90.0
  }
}

fn circle_zone(index: Size, circle: Circle) -> Zone {
  (sin_elevation, cos_elevation) = small_sin_cos(circle.elevation)

  // The azimuths only have to hold the cone, so they're a little generous.
  radius = circle.radius + 1e-6
  half_width = if circle.elevation.abs() + radius >= 89.0 {
    0.5 * full_turn
  } else {
    (radius.to_radians().sin() / cos_elevation).asin().to_degrees()
  }

  chord = 2.0 * (0.5 * circle.radius).to_radians().sin() + rounding_margin.to_radians()
  Zone {
    index,
    azimuths: grown(circle.azimuth - half_width, circle.azimuth + half_width),
    elevations: grown(circle.elevation - circle.radius, circle.elevation + circle.radius),
    cone: Cone { sin_elevation, cos_elevation, chord },
  }
}

// Without the margin, rounding could turn a whole band into a line.
internal fn Rectangle.goes_all_the_way_round(self) -> Bool {
  (@to_azimuth - @from_azimuth).abs() >= full_turn - rounding_margin
}

fn rectangle_zone(index: Size, rectangle: Rectangle) -> Zone {
  apart = rectangle.to_azimuth - rectangle.from_azimuth
  width = if rectangle.goes_all_the_way_round() {
    full_turn
  } else if apart < 0.0 {
    apart + full_turn
  } else {
    apart
  }

  Zone {
    index,
    azimuths: grown(rectangle.from_azimuth, rectangle.from_azimuth + width),
    elevations: grown(rectangle.low, rectangle.high),
  }
}

fn grown(low: F64, high: F64) -> Span {
  Span { lowest: low - rounding_margin, highest: high + rounding_margin }
}

// The direction is in the zone, or on its edge.
pub spec fn Zone.holds(self, azimuth: F64, elevation: F64) -> Bool {
  @azimuths.lowest <= azimuth <= @azimuths.highest
    and @elevations.lowest <= elevation <= @elevations.highest
    and (@cone is not some(cone)
      or cone.bearing(azimuth - @azimuths.middle(), elevation).distance <= cone.chord)
}

// Whether a direction is in the zone by more than rounding, so that any way that starts or ends
// there is found in it. A patch's own edge is that far in.
pub inline fn Zone.buries(self, azimuth: F64, elevation: F64) -> Bool {
  claim if result and azimuth.abs() <= 3600.0 and elevation.abs() <= 3600.0 {
    @holds(azimuth, elevation)
  }

  depth = 0.5 * rounding_margin
  if not (@azimuths.covers(azimuth, depth) and @elevations.covers(elevation, depth)) {
    return false
  }

  cone = @cone else return true
  cone.bearing(azimuth - @azimuths.middle(), elevation).distance < cone.chord - depth.to_radians()
}

pub fn copies_between(zones: [Zone], low: F64, high: F64) -> List<Zone> {
  var found = List<Zone>()
  for zone in zones {
    zone.each_copy(Span { lowest: low, highest: high }, turned => found.push(turned))
  }

  found
}

// Visits the copies of a zone, a whole number of turns apart, whose azimuths may meet `wound`.
inline fn Zone.each_copy(self, wound: Span, visit: fn(Zone)) {
  first = ((wound.lowest - @azimuths.highest - slack) * (1.0 / full_turn)).ceil()
  last = ((wound.highest - @azimuths.lowest + slack) * (1.0 / full_turn)).floor()
  count = (last - first + 1.0).to_int() else panic("azimuths are finite")
  for step in 0..count {
    shift = full_turn * (first + F64(step))
    visit(Zone {
      ..self,
      azimuths: Span { lowest: @azimuths.lowest + shift, highest: @azimuths.highest + shift },
    })
  }
}

// The straight line from a cone's center to a direction: its length, and the length times how
// fast that grows as each axis turns, per radian.
pub data Bearing { distance: F64, by_azimuth: F64, by_elevation: F64 }

// The azimuth is measured from the cone's own.
pub inline fn Cone.bearing(self, azimuth: F64, elevation: F64) -> Bearing {
  (sin_azimuth, cos_azimuth) = sin_cos(azimuth)
  (sin_elevation, cos_elevation) = small_sin_cos(elevation)
  x = cos_elevation.mul_add(cos_azimuth, -@cos_elevation)
  y = cos_elevation * sin_azimuth
  z = sin_elevation - @sin_elevation
  Bearing {
    distance: x.mul_add(x, y.mul_add(y, z * z)).sqrt(),
    by_azimuth: @cos_elevation * y,
    by_elevation: (@cos_elevation * sin_elevation).mul_add(
      cos_azimuth,
      -@sin_elevation * cos_elevation,
    ),
  }
}
