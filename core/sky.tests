test "a direction agrees with the standard sine and cosine" {
  for step in -500..=500 {
    (azimuth, elevation) = (F64(step) * 7.2, F64(step * 37 % 181) * 0.5)
    found = Direction(azimuth, elevation)
    (a, e) = (azimuth.to_radians(), elevation.to_radians())
    expect found.x.is_near(e.cos() * a.cos(), 1e-13)
    expect found.y.is_near(e.cos() * a.sin(), 1e-13)
    expect found.z.is_near(e.sin(), 1e-13)
  }
}

test "a rectangle runs clockwise, on every turn of the cables" {
  (from_azimuth, to_azimuth, azimuth, is_inside) = each(
    (350.0, 10.0, 0.0, true),
    (350.0, 10.0, 350.0, true),
    (350.0, 10.0, 10.0, true),
    (350.0, 10.0, 10.000001, false),
    (350.0, 10.0, 180.0, false),
    (10.0, 350.0, 0.0, false),
    (10.0, 350.0, 180.0, true),
    (-10.0, 10.0, 355.0, true),
    (0.0, 360.0, 0.0, true),
    (360.0, 0.0, 123.0, true),
    (20.0, 20.0, 20.0, true),
    (20.0, 20.0, 21.0, false),
  )

  band = Band(0, Rectangle { from_azimuth, to_azimuth, low: 0.0, high: 30.0 })
  expect (band.azimuth_gap(azimuth + each(-720.0, 0.0, 360.0)) <= 0.0) == is_inside
}

test "a circle is measured on the sky, so it can reach over the zenith" {
  cone = Cone(0, Circle { azimuth: 30.0, elevation: 80.0, radius: 15.0 })
  expect cone.gap(Direction(30.0, 65.0)) <= 0.0 and cone.gap(Direction(210.0, 85.0)) <= 0.0
  expect cone.gap(Direction(30.0, 64.999999)) > 0.0 and cone.gap(Direction(210.0, 84.999999)) > 0.0
  expect 50.0 < cone.gap(Direction(30.0, 5.0)) <= 60.0
}

test "a patch that makes no sense is refused, by its index" {
  circle = Circle { azimuth: 0.0, elevation: 0.0, radius: 1.0 }
  rectangle = Rectangle { from_azimuth: 0.0, to_azimuth: 1.0, low: 0.0, high: 1.0 }
  bad = each(F64.nan(), 3601.0, -3601.0)
  patch = each(
    Patch.circle(Circle { ..circle, azimuth: bad }),
    Patch.circle(Circle { ..circle, elevation: bad }),
    Patch.circle(Circle { ..circle, radius: bad }),
    Patch.rectangle(Rectangle { ..rectangle, from_azimuth: bad }),
    Patch.rectangle(Rectangle { ..rectangle, to_azimuth: bad }),
    Patch.rectangle(Rectangle { ..rectangle, low: bad }),
    Patch.rectangle(Rectangle { ..rectangle, high: bad }),
    Patch.rectangle(Rectangle { ..rectangle, low: 2.0 }),
  )

  expect Sky([:circle(circle), :rectangle(rectangle), patch]) fails BadPatch { index: 2 }
}
