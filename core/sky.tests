test "a rectangle runs clockwise, on every turn of the cables" {
  (from_azimuth, to_azimuth, azimuth, is_inside) = each(
    (350.0, 10.0, 0.0, true),
    (350.0, 10.0, 350.0, true),
    (350.0, 10.0, 10.0, true),
    (350.0, 10.0, 10.000001, false),
    (350.0, 10.0, 180.0, false),
    (10.0, 350.0, 0.0, false),
    (10.0, 350.0, 180.0, true),
    (-10.0, 10.0, 355.0, true),
    (0.0, 360.0, 0.0, true),
    (360.0, 0.0, 123.0, true),
    (20.0, 20.0, 20.0, true),
    (20.0, 20.0, 21.0, false),
  )

  zone = rectangle_zone(0, Rectangle { from_azimuth, to_azimuth, low: 0.0, high: 30.0 })
  wound = azimuth + each(-720.0, 0.0, 360.0)
  var is_found = false
  zone.each_copy(Span { lowest: wound, highest: wound }, turned => {
    is_found = is_found or turned.azimuths.gap(wound) <= 0.0
  })

  expect is_found == is_inside
}

fn gap_to(circle: Circle, azimuth: F64, elevation: F64) -> F64 {
  cone = circle_zone(0, circle).cone else panic("it's a circle")
  (cone.bearing(azimuth - circle.azimuth, elevation).distance - cone.chord).to_degrees()
}

test "a circle is measured on the sky, so it can reach over the zenith" {
  circle = Circle { azimuth: 30.0, elevation: 80.0, radius: 15.0 }
  expect gap_to(circle, 30.0, 65.0) <= 0.0 and gap_to(circle, 210.0, 85.0) <= 0.0
  expect gap_to(circle, 30.0, 64.999999) > 0.0 and gap_to(circle, 210.0, 84.999999) > 0.0
  expect 50.0 < gap_to(circle, 30.0, 5.0) <= 60.0
}

test "a bearing agrees with the standard sine and cosine" {
  cone = Cone { sin_elevation: 0.6, cos_elevation: 0.8, chord: 0.0 }
  for step in -500..=500 {
    (azimuth, elevation) = (F64(step) * 7.2, F64(step * 37 % 181) * 0.5)
    found = cone.bearing(azimuth, elevation)
    (a, e) = (azimuth.to_radians(), elevation.to_radians())
    distance = (e.cos() * a.cos() - 0.8).hypot(e.cos() * a.sin()).hypot(e.sin() - 0.6)
    expect found.distance.is_near(distance, 1e-13)
    expect found.by_azimuth.is_near(0.8 * e.cos() * a.sin(), 1e-13)
    expect found.by_elevation.is_near(0.8 * e.sin() * a.cos() - 0.6 * e.cos(), 1e-13)
  }
}

test "a circle's range of azimuths holds all of it" {
  circle = Circle {
    azimuth: 0.0,
    elevation: each(-60.0, 0.0, 45.0, 85.0),
    radius: each(0.0, 3.0, 29.0, 120.0),
  }

  half_width = circle_zone(0, circle).azimuths.highest
  for step in -900..=900 {
    expect half_width > 180.0 or gap_to(circle, half_width, F64(step) / 10.0) > 0.0
  }
}

test "a patch that makes no sense is refused, by its index" {
  circle = Circle { azimuth: 0.0, elevation: 0.0, radius: 1.0 }
  rectangle = Rectangle { from_azimuth: 0.0, to_azimuth: 1.0, low: 0.0, high: 1.0 }
  bad = each(F64.nan(), 3601.0, -3601.0)
  patch = each(
    Patch.circle(Circle { ..circle, azimuth: bad }),
    Patch.circle(Circle { ..circle, elevation: bad }),
    Patch.circle(Circle { ..circle, radius: bad }),
    Patch.rectangle(Rectangle { ..rectangle, from_azimuth: bad }),
    Patch.rectangle(Rectangle { ..rectangle, to_azimuth: bad }),
    Patch.rectangle(Rectangle { ..rectangle, low: bad }),
    Patch.rectangle(Rectangle { ..rectangle, high: bad }),
    Patch.rectangle(Rectangle { ..rectangle, low: 2.0 }),
  )

  expect zones_of([:circle(circle), :rectangle(rectangle), patch]) fails BadPatch { index: 2 }
}
