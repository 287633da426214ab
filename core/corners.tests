import ../tests/helpers { azimuth, circle, readme_mount, rectangle }

const short = Mount { ..readme_mount, azimuth: Axis { ..azimuth, low: -180.0, high: 180.0 } }

fn places(mount: Mount, patch: Patch) -> List<(F64, F64)> {
  corners_of(mount, [patch], 1.0).map(corner => (corner.azimuth.round_to(3), corner.elevation))
}

test "a circle's box is the smallest that holds it" {
  expect places(short, circle(50.0, 45.0, 10.0))
    == [(34.784, 34.0), (34.784, 56.0), (65.216, 34.0), (65.216, 56.0)]
}

test "a circle that reaches the zenith or the nadir has 90 degrees to each side" {
  expect places(short, circle(0.0, 70.0, 30.0))
    == [(-91.0, 39.0), (-91.0, 89.0), (91.0, 39.0), (91.0, 89.0)]
  expect places(short, circle(0.0, -60.0, 100.0))
    == [(-91.0, 15.0), (-91.0, 41.0), (91.0, 15.0), (91.0, 41.0)]
}

test "a circle that all but reaches the zenith has nearly as much" {
  for step in 1..900 {
    level = F64(step) / 10.0
    radius = (90.0 - level).nextafter(0.0)
    expect half_width(Circle { azimuth: 0.0, elevation: level, radius }).is_near(90.0, 1e-4)
  }
}

test "a rectangle is its own box, and a corner beyond an elevation limit moves onto it" {
  expect places(short, rectangle(350.0, 10.0, 0.0, 88.5))
    == [(-11.0, 15.0), (-11.0, 89.0), (11.0, 15.0), (11.0, 89.0)]
  expect places(short, rectangle(20.0, 30.0, 0.0, 5.0)) == [(19.0, 15.0), (31.0, 15.0)]
}

test "a rectangle that goes all the way round has no box" {
  expect places(short, rectangle(0.1, each(360.1, -359.9, 400.0), 20.0, 30.0)) == []
}

test "a corner counts at every winding inside the cable limits, or on one" {
  mount = Mount { ..short, azimuth: Axis { ..azimuth, low: -341.0, high: 390.0 } }
  expect places(mount, rectangle(20.0, 30.0, 0.0, 5.0)).map(place => place.0)
    == [-341.0, -329.0, 19.0, 31.0, 379.0]

  longest = Mount { ..short, azimuth: Axis { ..azimuth, low: -3600.0, high: 3600.0 } }
  expect places(longest, circle(each(-3600.0, 3600.0), 70.0, 30.0)).size == 20 * 4
}
