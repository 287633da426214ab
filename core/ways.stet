// Works out the two ways to each target in a group, one for each turning direction, and holds them
// to the mount's limits.

part legs, limits, proofs/limits, proofs/ways

import ./corners { Corner }
import ./lanes { Lane, Row, Slot, Slots, first_lanes, group_size, lanes, lanes_where, row_of }
import ./mount { Mount, Pointing, Tick, full_turn, max_angle, max_ticks }
import ./move { Refusal, Turn }
import ./profile { Departure, Profile, braking_distance, greater, lesser }
import ./solve { Goals, Profiles, profile_for, solve }

// What all of a batch's moves have in common.
pub data Batch {
  azimuth: Departure,
  elevation: Departure,
  ticks_per_second: F64,
  tick_time: F64,

  // How long each follows its target once it has met it. A leg to a waypoint doesn't settle.
  settling_ticks: Tick,
}

// No copy of a target that's more turns than this past the nearest can fit the cables, which are at
// most 20 turns long. The axis gains their length on the target. The target's drift adds as much
// again in the cruise, and four times as much in each ramp, as can the braking distance.
const max_extra_turns = 20 * (1 + 1 + 3 * 4)
type Turns = Int where 0 <= it <= max_extra_turns

pub spec fn Batch.is_usable(self) -> Bool {
  @azimuth.is_usable()
    and @elevation.is_usable()
    and 1e-6 <= @ticks_per_second <= 1e6
    and @tick_time == 1.0 / @ticks_per_second
}

pub fn Batch.new(mount: Mount, start: Pointing, settling_ticks: Tick = 0) -> Batch {
  Batch {
    azimuth: Departure(mount.azimuth, start.azimuth, start.azimuth_speed),
    elevation: Departure(mount.elevation, start.elevation, start.elevation_speed),
    ticks_per_second: mount.ticks_per_second,
    tick_time: 1.0 / mount.ticks_per_second,
    settling_ticks,
  }
}

// Why a target isn't worth solving for.
pub inline fn Batch.screen(self, target: Pointing) -> Refusal? {
  has_angles = target.azimuth.abs() <= max_angle and target.elevation.abs() <= max_angle
  if has_angles
      and target.azimuth_speed.abs() < @azimuth.drive.max_speed
      and target.elevation_speed.abs() < @elevation.drive.max_speed {
    return none
  }

  has_speeds = target.azimuth_speed.is_finite() and target.elevation_speed.is_finite()
  if not (has_angles and has_speeds) { return :invalid_target }
  :too_fast(
    if target.azimuth_speed.abs() >= @azimuth.drive.max_speed { :azimuth } else { :elevation }
  )
}

// If this is false, the target stays outside the elevation limits until after they would meet.
pub inline fn Batch.may_reach(self, target: Pointing) -> Bool {
  @elevation.may_reach(target.elevation, target.elevation_speed)
}

// One way to one target, whose ticks include its settling. If it isn't open, its move or the stop
// after that passes an elevation limit or overwinds the cables.
pub data Way {
  azimuth: Profile,
  elevation: Profile,
  ticks: F64,
  is_open: Bool,
  is_past_elevation_limit: Bool,
}

// Both axes follow the target, the azimuth a whole number of turns from where it was given.
pub spec fn Way.leads_to(self, batch: Batch, target: Pointing) -> Bool {
  is_turns_from(@azimuth.target, target.azimuth)
    and @azimuth.target_speed == target.azimuth_speed
    and @elevation.target == target.elevation
    and @elevation.target_speed == target.elevation_speed
    and @azimuth.is_sound(batch.azimuth.drive)
    and @elevation.is_sound(batch.elevation.drive)
    and is_timed(batch, @azimuth, @elevation, @ticks)
    and @azimuth.target.abs() <= 1e30
    and (not @is_open or ends_inside(batch, batch.azimuth, @azimuth, @ticks))
    and (not @is_open or ends_inside(batch, batch.elevation, @elevation, @ticks))
}

// It comes to rest on this place, in few enough ticks for an F64 to count one more.
pub spec fn Way.rests_on(self, batch: Batch, azimuth: F64, elevation: F64) -> Bool {
  batch.is_usable()
    and @azimuth.rests_on(azimuth)
    and @elevation.rests_on(elevation)
    and 0.0 <= @ticks < F64(max_ticks)
}

pub spec fn is_turns_from(wound: F64, azimuth: F64) -> Bool {
  any turns: F64 {
    any more: Int { wound == azimuth + 360.0 * (turns.ceil() + F64(more)) }
  }
}

// The way that one target gets in a direction, whatever else is in its group.
pub spec fn way_to(batch: Batch, turn: Turn, target: Pointing) -> Way {
  opaque

  claim not (result.is_open and result.is_past_elevation_limit)
  claim if batch.is_usable() and batch.screen(target) is none { result.leads_to(batch, target) }

  aim = Aim(batch.azimuth, target.azimuth, target.azimuth_speed)
  way_for(batch, turn, aim, profile_for(batch.elevation, target.elevation, target.elevation_speed))
}

spec fn way_for(batch: Batch, turn: Turn, aim: Aim, elevation: Profile) -> Way {
  azimuth = profile_for(batch.azimuth, aim.copy_at(turn, 0), aim.speed)
  verdict = verdict_on(batch, azimuth, elevation)
  nearest = way_of(azimuth, elevation, verdict)
  if not verdict.is_behind(turn) { return nearest }
  further_way(batch, turn, aim, elevation, 1) else nearest
}

// The way to the first copy of a target that fits the cables, from `extra_turns` on. Once one
// passes the cable limit ahead, so do all the rest.
spec fn further_way(
  batch: Batch,
  turn: Turn,
  aim: Aim,
  elevation: Profile,
  extra_turns: Int,
) -> Way? {
  decreases max_extra_turns + 1 - extra_turns
  claim if result is some(way) { not (way.is_open and way.is_past_elevation_limit) }
  claim if result is some(way) {
    any turns in 0..max_extra_turns + 1 {
      azimuth = profile_for(batch.azimuth, aim.copy_at(turn, turns), aim.speed)
      identical(way, way_of(azimuth, elevation, exact_verdict(batch, azimuth, elevation)))
    }
  }

  if not (0 <= extra_turns <= max_extra_turns) { return none }
  azimuth = profile_for(batch.azimuth, aim.copy_at(turn, extra_turns), aim.speed)
  verdict = exact_verdict(batch, azimuth, elevation)
  if verdict.is_ahead(turn) { return none }
  if not verdict.is_behind(turn) { return way_of(azimuth, elevation, verdict) }
  further_way(batch, turn, aim, elevation, extra_turns + 1)
}

spec fn way_of(azimuth: Profile, elevation: Profile, verdict: Verdict) -> Way {
  Way {
    azimuth,
    elevation,
    ticks: verdict.ticks,
    is_open: not (verdict.is_under or verdict.is_over or verdict.is_past_elevation_limit),
    is_past_elevation_limit: verdict.is_past_elevation_limit,
  }
}

// The ways to a group's targets in one turning direction, or to a group's corners, stored by field.
// The two sides to the same targets share their elevation profiles.
pub data Side {
  azimuth: List<Profiles>,
  elevation: Frozen<List<Profiles>>,
  checked: List<Checked>,
  open: Slots,
  past_elevation_limit: Slots,
} where azimuth.size == elevation.value.size and azimuth.size == checked.size <= group_size / lanes

// Only the first `count` slots are in use, so no other is open.
inline fn Side.new(
  take azimuth: List<Profiles>,
  take elevation: Frozen<List<Profiles>>,
  take checked: List<Checked>,
  count: Size,
) -> Side {
  require azimuth.size == elevation.value.size, azimuth.size == checked.size <= group_size / lanes
  claim identical(result.azimuth, azimuth) and identical(result.elevation, elevation)
  claim identical(result.checked, checked)
  claim every slot in 0..min(count, result.slots()) {
    row = result.checked[slot / lanes]
    result.open.has(slot) == has_bit(row.open(), slot % lanes)
      and result.past_elevation_limit.has(slot) == has_bit(row.past_elevation_limit, slot % lanes)
  }

  var open = Slots {}, past_elevation_limit = Slots {}
  for row, found in checked {
    open.rows[row] = found.open() & first_lanes(count - row * lanes)
    past_elevation_limit.rows[row] = found.past_elevation_limit
  }

  Side { azimuth, elevation, checked, open, past_elevation_limit }
}

pub inline fn Side.rows(self) -> Size { @azimuth.size }

// This counts the spare lanes of the last row.
pub inline fn Side.slots(self) -> Size { @azimuth.size * lanes }

pub inline fn Side.way(self, batch: Batch, slot: Slot) -> Way {
  require slot < @slots()

  @way_at(batch, slot / lanes, slot % lanes)
}

pub inline fn Side.way_at(self, batch: Batch, row: Size, k: Lane) -> Way {
  require row < @rows()

  Way {
    azimuth: @azimuth[row].get(batch.azimuth, k),
    elevation: @elevation.value[row].get(batch.elevation, k),
    ticks: @checked[row].ticks[k],
    is_open: @open.has(row * lanes + k),
    is_past_elevation_limit: @past_elevation_limit.has(row * lanes + k),
  }
}

pub data Ways { clockwise: Side, counterclockwise: Side }
  where clockwise.azimuth.size == counterclockwise.azimuth.size

pub inline fn Ways.slots(self) -> Size { @clockwise.slots() }

pub inline fn Ways.side(self, turn: Turn) -> read Side {
  if turn is :clockwise { @clockwise } else { @counterclockwise }
}

// Gives a slot to the target at each of `places`, which has to have passed `screen`.
pub simd fn Ways.new(batch: Batch, targets: [Pointing], places: [u16]) -> Ways {
  require places.size <= group_size, places.all(place => place < targets.size)
  claim result.clockwise.rows() == places.size.ceil_div(lanes)
  claim every slot, place in places {
    identical(result.clockwise.way(batch, slot), way_to(batch, :clockwise, targets[place]))
  }

  claim every slot, place in places {
    identical(
      result.counterclockwise.way(batch, slot),
      way_to(batch, :counterclockwise, targets[place]),
    )
  }

  rows = places.size.ceil_div(lanes)
  var aims = List<Aims>(), elevations = List<Goals>()
  aims.reserve(rows)
  elevations.reserve(rows)
  for row in 0..rows {
    invariant aims.size == row and elevations.size == row
    invariant every slot in 0..min(row * lanes, places.size) {
      is_aimed_at(
        batch,
        aims[slot / lanes],
        elevations[slot / lanes],
        slot % lanes,
        targets[places[slot]],
      )
    }

    var azimuth = [0.0; lanes], azimuth_speed = [0.0; lanes]
    var elevation = [0.0; lanes], elevation_speed = [0.0; lanes]
    for k in 0..lanes {
      // Spare lanes repeat the last target, and their answers are dropped.
      target = targets[places[min(row * lanes + k, places.size - 1)]]
      (azimuth[k], azimuth_speed[k]) = (target.azimuth, target.azimuth_speed)
      (elevation[k], elevation_speed[k]) = (target.elevation, target.elevation_speed)
    }

    aims.push(Aims(batch.azimuth, azimuth, azimuth_speed))
    elevations.push(Goals { position: elevation, speed: elevation_speed })
  }

  elevation = Frozen.of(solve(batch.elevation, elevations))
  Ways {
    clockwise: Side.turning(batch, :clockwise, aims, elevation, places.size),
    counterclockwise: Side.turning(batch, :counterclockwise, aims, elevation, places.size),
  }
}

// Arrivals that differ by less than this fraction of their times are a tie, which rounding blurs.
const tie = 1e-14

// The way with fewer ticks is the quicker, or else the one whose azimuth arrives first.
pub inline fn Way.is_quicker_than(self, other: Way) -> Bool {
  arrives_first = @azimuth.meeting_time() < (1.0 - tie) * other.azimuth.meeting_time()
  (@ticks < other.ticks) | ((@ticks == other.ticks) & arrives_first)
}

pub simd fn Ways.quicker_counterclockwise(self, batch: Batch) -> Slots {
  claim every slot in 0..@slots() {
    result.has(slot)
      == @counterclockwise.way(batch, slot).is_quicker_than(@clockwise.way(batch, slot))
  }

  var found = Slots {}
  for row in 0..@clockwise.rows() {
    found.rows[row] = lanes_where(k => {
      left = @counterclockwise.way_at(batch, row, k)
      left.is_quicker_than(@clockwise.way_at(batch, row, k))
    })
  }

  found
}

// The quickest copies of a target are the two on either side of where braking would end up. Adding
// `turns` to its azimuth gives the clockwise one.
data Aim { position: F64, speed: F64, turns: F64 }

inline fn Aim.new(from: Departure, position: F64, speed: F64) -> Aim {
  claim if from.is_usable() and position.abs() <= 3600.0 and speed.abs() <= 1e9 {
    result.turns.abs() <= 1e25
  }

  braking = braking_distance(from.drive, from.start_speed - speed)
  Aim { position, speed, turns: ((from.start + braking - position) / full_turn).ceil() }
}

inline fn Aim.copy_at(self, turn: Turn, extra_turns: Turns) -> F64 {
  claim if @position.abs() <= 3600.0 and @turns.abs() <= 1e25 { result.abs() <= 1e30 }

  offset = F64(if turn is :clockwise { extra_turns } else { -1 - extra_turns })
  @position + full_turn * (@turns + offset)
}

data Aims { position: Row, speed: Row, turns: Row }

inline fn Aims.new(from: Departure, position: Row, speed: Row) -> Aims {
  Aims { position, speed, turns: row_of(k => Aim(from, position[k], speed[k]).turns) }
}

inline fn Aims.get(self, k: Lane) -> Aim {
  Aim { position: @position[k], speed: @speed[k], turns: @turns[k] }
}

inline fn Aims.goals(self, turn: Turn, extra_turns: Turns) -> Goals {
  claim every k in 0..lanes {
    identical(result.position[k], @get(k).copy_at(turn, extra_turns))
  }

  claim identical(result.speed, @speed)

  Goals { position: row_of(k => @get(k).copy_at(turn, extra_turns)), speed: @speed }
}

simd fn Side.turning(
  batch: Batch,
  turn: Turn,
  aims: [Aims],
  take elevation: Frozen<List<Profiles>>,
  count: Size,
) -> Side {
  require elevation.value.size == aims.size <= group_size / lanes
  claim result.rows() == aims.size
  claim every slot in 0..min(count, aims.size * lanes) {
    identical(
      result.way(batch, slot),
      way_in(batch, turn, aims[slot / lanes], elevation.value[slot / lanes], slot % lanes),
    )
  }

  var azimuth = solve(batch.azimuth, aims.map(row => row.goals(turn, 0)))
  var checked = List<Checked>()
  checked.reserve(aims.size)
  for row in 0..aims.size {
    checked.push(hold_to_limits(batch, turn, aims[row], elevation.value[row], edit azimuth[row]))
  }

  Side(azimuth, elevation, checked, count)
}

inline fn hold_to_limits(
  batch: Batch,
  turn: Turn,
  aims: Aims,
  elevation: Profiles,
  edit azimuth: Profiles,
) -> Checked {
  proved require is_nearest(batch, turn, aims, azimuth)
  claim is_row_of_ways(
    batch,
    turn,
    aims,
    elevation,
    azimuth,
    result.ticks,
    result.open(),
    result.past_elevation_limit,
  )

  var found = check(batch, azimuth, elevation)
  behind = found.behind(turn)
  if behind != 0 {
    try_further(batch, turn, aims, elevation, behind, edit azimuth, edit found)
  }

  found
}

// A way that passes the cable limit behind it may fit if it goes whole turns further. Its target
// may have drifted off that end or too near it to stop, or the mount may be heading there, and
// brakes harder for a longer turn. If no further copy fits, the nearest one's obstacle stands.
simd fn try_further(
  batch: Batch,
  turn: Turn,
  aims: Aims,
  elevation: Profiles,
  behind: u8,
  edit azimuth: Profiles,
  edit found: Checked,
) {
  claim every k in 0..lanes {
    identical(
      lane_way(batch, azimuth, elevation, found, k),
      way_after(batch, turn, aims, elevation, old azimuth, old found, behind, 1, k),
    )
  }

  var waiting = behind
  for extra_turns in 1..max_extra_turns + 1 {
    invariant every k in 0..lanes {
      identical(
        way_after(batch, turn, aims, elevation, azimuth, found, waiting, extra_turns, k),
        way_after(batch, turn, aims, elevation, old azimuth, old found, behind, 1, k),
      )
    }

    if waiting == 0 { return }
    further = solve(batch.azimuth, [aims.goals(turn, extra_turns)])[0]
    checked = check_exactly(batch, further, elevation)
    fitting = waiting & ~(checked.under | checked.over)
    still_waiting = waiting & checked.behind(turn) & ~checked.ahead(turn)
    (next_azimuth, next_found) =
      (azimuth.replaced(batch.azimuth, fitting, further), found.replaced(fitting, checked))
    prove every k in 0..lanes {
      identical(
        way_after(
          batch,
          turn,
          aims,
          elevation,
          next_azimuth,
          next_found,
          still_waiting,
          extra_turns + 1,
          k,
        ),
        way_after(batch, turn, aims, elevation, azimuth, found, waiting, extra_turns, k),
      )
    } by {
      prove identical(
        further.get(batch.azimuth, k),
        profile_for(batch.azimuth, aims.get(k).copy_at(turn, extra_turns), aims.speed[k]),
      )
      prove has_bit(fitting, k)
        == (has_bit(waiting, k) and not checked.get(k).is_under and not checked.get(k).is_over)
      prove has_bit(still_waiting, k)
        == (has_bit(waiting, k)
          and checked.get(k).is_behind(turn)
          and not checked.get(k).is_ahead(turn))
    }

    (azimuth, found) = (next_azimuth, next_found)
    waiting = still_waiting
  }
}
