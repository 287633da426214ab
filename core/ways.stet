// Works out the two ways to each target in a group, one for each turning direction, and holds them
// to the mount's limits.

import ./lanes { Row, Slots, group_size, lanes, lanes_where, row_of }
import ./mount { Mount, Pointing, full_turn, max_angle }
import ./move { Refusal, Turn }
import ./profile { Departure, Profile, greater, lesser }
import ./solve { Goals, Profiles, braking_distance, solve }

// What all of a batch's moves have in common.
pub data Batch { azimuth: Departure, elevation: Departure, ticks_per_second: F64, tick_time: F64 }

pub fn Batch.new(mount: Mount, start: Pointing) -> Batch {
  Batch {
    azimuth: Departure(mount.azimuth, start.azimuth, start.azimuth_speed),
    elevation: Departure(mount.elevation, start.elevation, start.elevation_speed),
    ticks_per_second: mount.ticks_per_second,
    tick_time: 1.0 / mount.ticks_per_second,
  }
}

// Why a target isn't worth solving for.
pub inline fn Batch.screen(self, target: Pointing) -> Refusal? {
  has_angles = target.azimuth.abs() <= max_angle and target.elevation.abs() <= max_angle
  if has_angles
      and target.azimuth_speed.abs() < @azimuth.drive.max_speed
      and target.elevation_speed.abs() < @elevation.drive.max_speed {
    return none
  }

  has_speeds = target.azimuth_speed.is_finite() and target.elevation_speed.is_finite()
  if not (has_angles and has_speeds) { return :invalid_target }
  :too_fast(
    if target.azimuth_speed.abs() >= @azimuth.drive.max_speed { :azimuth } else { :elevation }
  )
}

// The ways to a group's targets in one turning direction. A way that isn't open passes an elevation
// limit, or else overwinds the cables.
pub data Side {
  turn: Turn,
  azimuth: List<Profiles>,
  ticks: List<Row> = [],
  open: Slots = Slots {},
  past_elevation_limit: Slots = Slots {},
}

// Both ways to a target have the same elevation profile.
pub data Ways { elevation: List<Profiles>, clockwise: Side, counterclockwise: Side }

// Gives a slot to the target at each of `places`, which has to have passed `screen`.
pub simd fn Ways.new(batch: Batch, targets: [Pointing], places: [u16]) -> Ways {
  require places.size <= group_size

  rows = places.size.ceil_div(lanes)
  var azimuths = List<Azimuths>(), elevations = List<Goals>()
  azimuths.reserve(rows)
  elevations.reserve(rows)
  for row in 0..rows {
    var azimuth = [0.0; lanes], azimuth_speed = [0.0; lanes]
    var elevation = [0.0; lanes], elevation_speed = [0.0; lanes]
    for k in 0..lanes {
      // Spare lanes repeat the last target, and their answers are dropped.
      target = targets[places[min(row * lanes + k, places.size - 1)]]
      (azimuth[k], azimuth_speed[k]) = (target.azimuth, target.azimuth_speed)
      (elevation[k], elevation_speed[k]) = (target.elevation, target.elevation_speed)
    }

    azimuths.push(Azimuths(batch.azimuth, azimuth, azimuth_speed))
    elevations.push(Goals { position: elevation, speed: elevation_speed })
  }

  elevation = solve(batch.elevation, elevations)
  used = Slots.first(places.size)
  Ways {
    clockwise: Side(batch, :clockwise, azimuths, elevation, used),
    counterclockwise: Side(batch, :counterclockwise, azimuths, elevation, used),
    elevation,
  }
}

// Arrivals that differ by less than this fraction of their times are a tie, which rounding blurs.
const tie = 1e-14

// The way with fewer ticks is the quicker, or else the one whose azimuth arrives first.
pub simd fn Ways.quicker_counterclockwise(self, batch: Batch) -> Slots {
  var found = Slots {}
  for row, right in @clockwise.azimuth {
    left = @counterclockwise.azimuth[row]
    (right_ticks, left_ticks) = (@clockwise.ticks[row], @counterclockwise.ticks[row])
    found.rows[row] = lanes_where(k => {
      arrives_first = left.get(batch.azimuth, k).meeting_time()
        < (1.0 - tie) * right.get(batch.azimuth, k).meeting_time()
      (left_ticks[k] < right_ticks[k]) | ((left_ticks[k] == right_ticks[k]) & arrives_first)
    })
  }

  found
}

// The quickest copies of a target are the two on either side of where braking would end up. Adding
// `turns` to its azimuth gives the clockwise one.
data Azimuths { position: Row, speed: Row, turns: Row }

inline fn Azimuths.new(from: Departure, position: Row, speed: Row) -> Azimuths {
  turns = row_of(k => {
    braking = braking_distance(from.drive, from.start_speed - speed[k])
    ((from.start + braking - position[k]) / full_turn).ceil()
  })

  Azimuths { position, speed, turns }
}

inline fn Azimuths.goals(self, turn: Turn, extra_turns: Int) -> Goals {
  offset = F64(if turn is :clockwise { extra_turns } else { -1 - extra_turns })
  Goals { position: row_of(k => @position[k] + full_turn * (@turns[k] + offset)), speed: @speed }
}

simd fn Side.new(
  batch: Batch,
  turn: Turn,
  azimuths: [Azimuths],
  elevation: [Profiles],
  used: Slots,
) -> Side {
  var side = Side { turn, azimuth: solve(batch.azimuth, azimuths.map(row => row.goals(turn, 0))) }
  side.ticks.reserve(azimuths.size)
  for row, edit azimuth in side.azimuth {
    var found = check(batch, turn, azimuth, elevation[row])
    if found.overwound_behind != 0 {
      try_further(batch, turn, azimuths[row], elevation[row], edit azimuth, edit found)
    }

    side.ticks.push(found.ticks)
    side.open.rows[row] = used.rows[row] & ~(found.overwound | found.past_elevation_limit)
    side.past_elevation_limit.rows[row] = used.rows[row] & found.past_elevation_limit
  }

  side
}

// A way that passes the cable limit behind it may fit if it goes whole turns further. Its target
// may have drifted off that end, or the mount may be heading there, and brakes harder for a longer
// turn. If no further copy of the target fits, the nearest one's obstacle stands.
simd fn try_further(
  batch: Batch,
  turn: Turn,
  targets: Azimuths,
  elevation: Profiles,
  edit azimuth: Profiles,
  edit found: Checked,
) {
  var waiting = found.overwound_behind, extra_turns = 0
  while waiting != 0 and F64(extra_turns) * full_turn <= batch.azimuth.high - batch.azimuth.low {
    extra_turns += 1
    further = solve(batch.azimuth, [targets.goals(turn, extra_turns)])[0]
    checked = check_exactly(batch, turn, further, elevation)
    fitting = waiting & ~checked.overwound
    for k in 0..lanes {
      if (fitting >> k) & 1 == 1 {
        azimuth.set(k, further.get(batch.azimuth, k))
        found.ticks[k] = checked.ticks[k]
      }
    }

    found.overwound &= ~fitting
    found.past_elevation_limit =
      (found.past_elevation_limit & ~fitting) | (checked.past_elevation_limit & fitting)
    waiting &= ~fitting
  }
}

// How long a row's moves take, and a bit for each lane that passes a limit. The cable limit that's
// behind is the one that the mount is turning away from.
data Checked { ticks: Row, overwound: u8, overwound_behind: u8, past_elevation_limit: u8 }

inline fn Checked.new(
  turn: Turn,
  ticks: Row,
  under: u8,
  over: u8,
  past_elevation_limit: u8,
) -> Checked {
  overwound_behind = if turn is :clockwise { under } else { over }
  Checked { ticks, overwound: under | over, overwound_behind, past_elevation_limit }
}

// Rough bounds settle nearly every row, without the divisions and square roots of the exact check.
inline fn check(batch: Batch, turn: Turn, azimuth: Profiles, elevation: Profiles) -> Checked {
  length = row_of(k => {
    greater(
      azimuth.get(batch.azimuth, k).meeting_time(),
      elevation.get(batch.elevation, k).meeting_time(),
    ) * batch.ticks_per_second
  })

  ticks = row_of(k => length[k].ceil())
  is_close = lanes_where(k => {
    end_time = ticks[k] * batch.tick_time
    ((length[k] - length[k].round_half_even()).abs() <= 1e-15 * length[k])
      | is_near_limit(batch.azimuth, azimuth.get(batch.azimuth, k), end_time)
      | is_near_limit(batch.elevation, elevation.get(batch.elevation, k), end_time)
  })

  if is_close != 0 { return check_exactly(batch, turn, azimuth, elevation) }

  wind = row_of(k => azimuth.get(batch.azimuth, k).meeting())
  tilt = row_of(k => elevation.get(batch.elevation, k).meeting())
  Checked(
    turn,
    ticks,
    under: lanes_where(k => wind[k] < batch.azimuth.low),
    over: lanes_where(k => wind[k] > batch.azimuth.high),
    past_elevation_limit: lanes_where(
      k => (tilt[k] < batch.elevation.low) | (tilt[k] > batch.elevation.high)
    ),
  )
}

// If this is false, the axis passes just the limit that its meeting is past, if any.
inline fn is_near_limit(from: Departure, profile: Profile, end_time: F64) -> Bool {
  at_meeting = lesser((profile.meeting() - from.low).abs(), (profile.meeting() - from.high).abs())
  (lesser(from.start - from.low, from.high - from.start) <= profile.stray_at_start())
    | (at_meeting <= profile.stray_at_meeting(end_time))
}

simd fn check_exactly(batch: Batch, turn: Turn, azimuth: Profiles, elevation: Profiles) -> Checked {
  var ticks = [0.0; lanes], lowest = [0.0; lanes], highest = [0.0; lanes], overrun = [0.0; lanes]
  for k in 0..lanes {
    (turning, tilting) = (azimuth.get(batch.azimuth, k), elevation.get(batch.elevation, k))
    ticks[k] =
      ticks_for(greater(turning.meeting_time(), tilting.meeting_time()), batch.ticks_per_second)
    end_time = ticks[k] / batch.ticks_per_second
    wound = turning.span(batch.azimuth.drive, end_time)
    (lowest[k], highest[k]) = (wound.lowest, wound.highest)
    tilted = tilting.span(batch.elevation.drive, end_time)
    overrun[k] = greater(batch.elevation.low - tilted.lowest, tilted.highest - batch.elevation.high)
  }

  Checked(
    turn,
    ticks,
    under: lanes_where(k => lowest[k] < batch.azimuth.low),
    over: lanes_where(k => highest[k] > batch.azimuth.high),
    past_elevation_limit: lanes_where(k => overrun[k] > 0.0),
  )
}

// The first tick whose time isn't before `seconds`. Multiplying and rounding up could be off by one
// either way, since the product is itself rounded.
inline fn ticks_for(seconds: F64, ticks_per_second: F64) -> F64 {
  nearest = (seconds * ticks_per_second).round_half_even()
  if nearest / ticks_per_second < seconds { nearest + 1.0 } else { nearest }
}
