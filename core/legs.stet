// Works out the legs to a group of corners. Each ends at rest, at its corner's own winding.

part of ways

// The leg that one corner gets, whatever else is in its group.
pub spec fn leg_to(batch: Batch, corner: Corner) -> Way {
  opaque

  claim identical(result.azimuth.target, corner.azimuth)
    and identical(result.elevation.target, corner.elevation)
  claim result.azimuth.target_speed == 0.0 and result.elevation.target_speed == 0.0
  claim is_timed(batch, result.azimuth, result.elevation, result.ticks)
  claim if batch.is_usable()
      and corner.azimuth.abs() <= 3600.0
      and corner.elevation.abs() <= 3600.0 {
    result.azimuth.is_sound(batch.azimuth.drive)
      and result.elevation.is_sound(batch.elevation.drive)
  }

  azimuth = profile_for(batch.azimuth, corner.azimuth, 0.0)
  elevation = profile_for(batch.elevation, corner.elevation, 0.0)
  way_of(azimuth, elevation, verdict_on(batch, azimuth, elevation))
}

pub simd fn legs_to(batch: Batch, corners: [Corner]) -> Side {
  require corners.size <= group_size
  claim result.rows() == corners.size.ceil_div(lanes)
  claim every slot, corner in corners { identical(result.way(batch, slot), leg_to(batch, corner)) }

  azimuth = solve(batch.azimuth, at_rest(corners, corner => corner.azimuth))
  elevation = solve(batch.elevation, at_rest(corners, corner => corner.elevation))
  checked = List.filled_by(azimuth.size, row => check(batch, azimuth[row], elevation[row]))
  Side(azimuth, Frozen.of(elevation), checked, corners.size)
}

// Spare lanes repeat the last corner.
inline fn at_rest(corners: [Corner], position: fn(Corner) -> F64) -> List<Goals> {
  claim result.size == corners.size.ceil_div(lanes)
  claim every slot, corner in corners {
    identical(result[slot / lanes].position[slot % lanes], position(corner))
      and identical(result[slot / lanes].speed[slot % lanes], 0.0)
  }

  List.filled_by(corners.size.ceil_div(lanes), row => Goals {
    position: row_of(k => position(corners[min(row * lanes + k, corners.size - 1)])),
    speed: [0.0; lanes],
  })
}
