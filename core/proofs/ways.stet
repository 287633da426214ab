// Words for the invariants in ways.stet.

part of ways

spec fn is_aimed_at(batch: Batch, aims: Aims, elevation: Goals, k: Lane, target: Pointing) -> Bool {
  identical(aims.get(k), Aim(batch.azimuth, target.azimuth, target.azimuth_speed))
    and identical(elevation.position[k], target.elevation)
    and identical(elevation.speed[k], target.elevation_speed)
}

// The way that a lane should end up with.
spec fn way_in(batch: Batch, turn: Turn, aims: Aims, elevation: Profiles, k: Lane) -> Way {
  way_for(batch, turn, aims.get(k), elevation.get(batch.elevation, k))
}

// Each lane's profile goes to the nearest copy of its target.
spec fn is_nearest(batch: Batch, turn: Turn, aims: Aims, azimuth: Profiles) -> Bool {
  every k in 0..lanes {
    identical(
      azimuth.get(batch.azimuth, k),
      profile_for(batch.azimuth, aims.get(k).copy_at(turn, 0), aims.speed[k]),
    )
  }
}

spec fn is_row_of_ways(
  batch: Batch,
  turn: Turn,
  aims: Aims,
  elevation: Profiles,
  azimuth: Profiles,
  ticks: Row,
  open: u8,
  past_elevation_limit: u8,
) -> Bool {
  opaque

  every k in 0..lanes {
    way = Way {
      azimuth: azimuth.get(batch.azimuth, k),
      elevation: elevation.get(batch.elevation, k),
      ticks: ticks[k],
      is_open: has_bit(open, k),
      is_past_elevation_limit: has_bit(past_elevation_limit, k),
    }

    identical(way, way_in(batch, turn, aims, elevation, k))
  }
}

// The way that a lane has now.
spec fn lane_way(
  batch: Batch,
  azimuth: Profiles,
  elevation: Profiles,
  found: Checked,
  k: Lane,
) -> Way {
  way_of(azimuth.get(batch.azimuth, k), elevation.get(batch.elevation, k), found.get(k))
}

// The way that it will have, once the lanes that are waiting have tried `extra_turns` and more.
spec fn way_after(
  batch: Batch,
  turn: Turn,
  aims: Aims,
  elevation: Profiles,
  azimuth: Profiles,
  found: Checked,
  waiting: u8,
  extra_turns: Int,
  k: Lane,
) -> Way {
  now = lane_way(batch, azimuth, elevation, found, k)
  if not has_bit(waiting, k) { return now }
  further_way(batch, turn, aims.get(k), elevation.get(batch.elevation, k), extra_turns) else now
}
