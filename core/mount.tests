import ../tests/helpers { azimuth, elevation, mount }

expect check_mount(mount) succeeds

test "a rate that isn't a usable positive number is refused" {
  bad = each(0.0, -1.0, 1e-7, 2e9, F64.nan(), F64.infinity())
  axis = each(
    Axis { ..elevation, max_speed: bad },
    Axis { ..elevation, max_acceleration: bad },
    Axis { ..elevation, max_jerk: bad },
  )

  expect check_mount(Mount { ..mount, azimuth: axis }) fails :bad_rate(:azimuth)
  expect check_mount(Mount { ..mount, elevation: axis }) fails :bad_rate(:elevation)
  expect check_mount(Mount { ..mount, ticks_per_second: bad }) fails :bad_tick_rate
}

test "limits that are out of order or out of range are refused" {
  (low, high) = each((10.0, 9.0), (-3601.0, 0.0), (0.0, 3601.0), (F64.nan(), 0.0), (0.0, F64.nan()))
  axis = Axis { ..azimuth, low, high }
  expect check_mount(Mount { ..mount, azimuth: axis }) fails :bad_travel(:azimuth)
  expect check_mount(Mount { ..mount, elevation: axis }) fails :bad_travel(:elevation)
}

test "the elevation can't pass the zenith" {
  expect check_mount(Mount {
    ..mount,
    elevation: Axis { ..elevation, high: 90.1 },
  }) fails :bad_travel(:elevation)
}

test "a start may be on a limit, but not past it" {
  start = Pointing { azimuth: -270.0, elevation: 90.0, azimuth_speed: 4.0, elevation_speed: -4.0 }
  expect check_start(mount, start) succeeds

  bad = each(-270.1, 270.1, F64.nan())
  expect check_start(mount, Pointing { ..start, azimuth: bad }) fails :outside_limits(:azimuth)
  expect check_start(mount, Pointing { ..start, elevation: bad }) fails :outside_limits(:elevation)
  expect check_start(mount, Pointing { ..start, azimuth_speed: bad }) fails :too_fast(:azimuth)
  expect check_start(mount, Pointing { ..start, elevation_speed: bad }) fails :too_fast(:elevation)
}
