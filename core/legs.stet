// Works out the legs to a group of corners. Each ends at rest, at its corner's own winding.

part of ways

pub data Legs { elevation: List<Profiles>, side: Side } where side.azimuth.size == elevation.size

pub simd fn Legs.new(batch: Batch, corners: [Corner]) -> Legs {
  require corners.size <= group_size
  claim result.elevation.size == corners.size.ceil_div(lanes)

  azimuth = solve(batch.azimuth, at_rest(corners.map(corner => corner.azimuth)))
  elevation = solve(batch.elevation, at_rest(corners.map(corner => corner.elevation)))
  var ticks = List<Row>(), open = Slots {}, past_elevation_limit = Slots {}
  for row in 0..azimuth.size {
    invariant ticks.size == row

    found = check(batch, azimuth[row], elevation[row])
    ticks.push(found.ticks)
    open.rows[row] = found.open()
    past_elevation_limit.rows[row] = found.past_elevation_limit
  }

  Legs { elevation, side: Side { azimuth, ticks, open, past_elevation_limit } }
}

pub inline fn Legs.way(self, batch: Batch, slot: Slot) -> Way {
  require slot < @elevation.size * lanes

  @side.way(batch, @elevation, slot)
}

// Spare lanes repeat the last position.
inline fn at_rest(positions: [F64]) -> List<Goals> {
  List.filled_by(positions.size.ceil_div(lanes), row => Goals {
    position: row_of(k => positions[min(row * lanes + k, positions.size - 1)]),
    speed: [0.0; lanes],
  })
}
