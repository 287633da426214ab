// Words for the invariants in ways.stet.

part of ways

spec fn is_aimed_at(batch: Batch, aims: Aims, elevation: Goals, k: Lane, target: Pointing) -> Bool {
  identical(aims.get(k), Aim(batch.azimuth, target.azimuth, target.azimuth_speed))
    and identical(elevation.position[k], target.elevation)
    and identical(elevation.speed[k], target.elevation_speed)
}

// The way that a lane should end up with.
spec fn way_in(batch: Batch, turn: Turn, aims: Aims, elevation: Profiles, k: Lane) -> Way {
  way_for(batch, turn, aims.get(k), elevation.get(batch.elevation, k))
}

// Each lane's profile goes to the nearest copy of its target.
spec fn is_nearest(batch: Batch, turn: Turn, aims: Aims, azimuth: Profiles) -> Bool {
  every k in 0..lanes {
    identical(
      azimuth.get(batch.azimuth, k),
      profile_for(batch.azimuth, aims.get(k).copy_at(turn, 0), aims.speed[k]),
    )
  }
}

spec fn is_row_of_ways(
  batch: Batch,
  turn: Turn,
  aims: Aims,
  elevation: Profiles,
  azimuth: Profiles,
  ticks: Row,
  open: u8,
  past_elevation_limit: u8,
) -> Bool {
  opaque

  every k in 0..lanes {
    way = Way {
      azimuth: azimuth.get(batch.azimuth, k),
      elevation: elevation.get(batch.elevation, k),
      ticks: ticks[k],
      is_open: has_bit(open, k),
      is_past_elevation_limit: has_bit(past_elevation_limit, k),
    }

    identical(way, way_in(batch, turn, aims, elevation, k))
  }
}

// The way that a lane has now.
spec fn lane_way(
  batch: Batch,
  azimuth: Profiles,
  elevation: Profiles,
  found: Checked,
  k: Lane,
) -> Way {
  way_of(azimuth.get(batch.azimuth, k), elevation.get(batch.elevation, k), found.get(k))
}

// The way that it will have, once the lanes that are waiting have tried `extra_turns` and more.
spec fn way_after(
  batch: Batch,
  turn: Turn,
  aims: Aims,
  elevation: Profiles,
  azimuth: Profiles,
  found: Checked,
  waiting: u8,
  extra_turns: Int,
  k: Lane,
) -> Way {
  now = lane_way(batch, azimuth, elevation, found, k)
  if not has_bit(waiting, k) { return now }
  further_way(batch, turn, aims.get(k), elevation.get(batch.elevation, k), extra_turns) else now
}

spec fn has_time(batch: Batch, azimuth: Profile, elevation: Profile) -> Bool {
  1e-6 <= batch.ticks_per_second <= 1e6 and duration(azimuth, elevation) >= 0.0
}

proof fn neighbors_are_exact(n: Int) {
  require 0 <= n <= 1 << 52
  claim F64(n) + 1.0 == F64(n + 1) and F64(n) - 1.0 == F64(n - 1)
  claim F64(n).to_int(0, max_ticks) == n and F64(n + 1).to_int(0, max_ticks) == n + 1
}

proof fn time_of_tick(seconds: F64, rate: F64, tick: F64) {
  require 1e-6 <= rate <= 1e6, 0.0 <= seconds <= 1e8, -1.0 <= tick <= 2e14
  claim if tick > seconds * rate { tick / rate >= seconds }
  claim if seconds * rate - tick > 1e-15 * (seconds * rate + 1.0) { tick / rate < seconds }
}

proof fn nearest_is_within_a_tick(seconds: F64, rate: F64) {
  require 1e-6 <= rate <= 1e6, 0.0 <= seconds <= 1e8

  spec nearest = (seconds * rate + 0.5).floor()
  claim is_rounded_up(if nearest / rate < seconds { nearest + 1.0 } else { nearest }, seconds, rate)

  n = nearest.to_int_clamped(0, 1 << 52)
  prove F64(n) == nearest
  neighbors_are_exact(n)
  prove F64(n + 1) > seconds * rate
  time_of_tick(seconds, rate, F64(n + 1))
  time_of_tick(seconds, rate, F64(n - 1))
  prove F64(n - 1) / rate < seconds
  prove (nearest + 1.0).to_int(0, max_ticks) == n + 1
  prove nearest.to_int(0, max_ticks) == n
}

proof fn ceiling_is_rounded_up(seconds: F64, rate: F64) {
  require 1e-6 <= rate <= 1e6, seconds >= 0.0, not is_near_tick(seconds * rate)

  spec ticks = (seconds * rate).ceil()
  claim if seconds <= 1e8 { is_rounded_up(ticks, seconds, rate) } else { ticks / rate > 9e7 }

  if seconds <= 1e8 {
    n = ticks.to_int_clamped(0, 1 << 52)
    prove F64(n) == ticks
    neighbors_are_exact(n)
    time_of_tick(seconds, rate, ticks)
    time_of_tick(seconds, rate, ticks - 1.0)
    prove ticks.to_int(0, max_ticks) == n
  } else {
    prove seconds * rate >= 1e8 * rate
    prove ticks / rate >= 1e8 * rate / rate
  }
}
