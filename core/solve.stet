// Finds the quickest profile that meets a drifting target, for rows of lanes at once.
//
// Seen from the target, the axis has to cover a fixed gap and come to rest. One ramp straight to
// the target's speed covers the braking distance. To cover more, the peak speed has to exceed both
// the starting speed and the target's, and to cover less it has to be below both. The second case
// is the mirror image of the first, so only the first is solved.
//
// Most moves are long enough to cruise at the speed limit, and need no search. search.stet has the
// rest.

part search, proofs/solve, proofs/soundness

import ./lanes { Lane, Row, Slot, Slots, group_size, lanes, lanes_where, row_of }
import ./profile { Departure, Drive, Profile, braking_distance, greater, lesser }

// Where each lane's target is at time 0, and how fast it drifts.
pub data Goals { position: Row, speed: Row }

// A profile for each lane, stored by field, without the start that they share.
pub data Profiles {
  direction: Row = [0.0; lanes],
  cruise_start_time: Row = [0.0; lanes],
  peak_speed: Row = [0.0; lanes],
  cruise_end_time: Row = [0.0; lanes],
  last_ramp_time: Row = [0.0; lanes],
  target: Row = [0.0; lanes],
  target_speed: Row = [0.0; lanes],
}

pub inline fn Profiles.get(self, from: Departure, k: Lane) -> Profile {
  Profile {
    direction: @direction[k],
    start: from.start,
    start_speed: from.start_speed,
    cruise_start_time: @cruise_start_time[k],
    peak_speed: @peak_speed[k],
    cruise_end_time: @cruise_end_time[k],
    last_ramp_time: @last_ramp_time[k],
    target: @target[k],
    target_speed: @target_speed[k],
  }
}

pub inline fn Profiles.set(edit self, k: Lane, profile: Profile) {
  @direction[k] = profile.direction
  @cruise_start_time[k] = profile.cruise_start_time
  @peak_speed[k] = profile.peak_speed
  @cruise_end_time[k] = profile.cruise_end_time
  @last_ramp_time[k] = profile.last_ramp_time
  @target[k] = profile.target
  @target_speed[k] = profile.target_speed
}

// Takes the `chosen` lanes from another row.
pub inline fn Profiles.replaced(self, from: Departure, chosen: u8, other: Profiles) -> Profiles {
  claim every k in 0..lanes {
    identical(
      result.get(from, k),
      if has_bit(chosen, k) { other.get(from, k) } else { @get(from, k) },
    )
  }

  profiles_of(k => if (chosen >> k) & 1 == 1 { other.get(from, k) } else { @get(from, k) })
}

inline fn profiles_of(lane: fn(Lane) -> Profile) -> Profiles {
  var profiles = Profiles {}
  for k in 0..lanes { profiles.set(k, lane(k)) }
  profiles
}

pub spec fn is_solvable(from: Departure, position: F64, speed: F64) -> Bool {
  from.is_usable() and position.abs() <= 1e30 and speed.abs() < from.drive.max_speed
}

// The profile that one target gets, whatever is in the other lanes.
pub spec fn profile_for(from: Departure, position: F64, speed: F64) -> Profile {
  opaque

  claim identical(result.target, position) and identical(result.target_speed, speed)
  claim if is_solvable(from, position, speed) { result.is_sound(from.drive) } by {
    cruising_is_sound(from, position, speed)
    search_is_sound(from, position, speed)
  }

  cruising = cruising_shape(from, position, speed)
  if cruising.shortfall <= 0.0 {
    searched(from, Search(from, position, speed))
  } else {
    cruising.profile(from, position, speed)
  }
}

// Each target has to be slower than the axis's speed limit, and the start no faster than it.
pub simd fn solve(from: Departure, goals: [Goals]) -> List<Profiles> {
  require goals.size * lanes <= group_size
  claim result.size == goals.size
  claim every row in 0..goals.size {
    every k in 0..lanes {
      identical(
        result[row].get(from, k),
        profile_for(from, goals[row].position[k], goals[row].speed[k]),
      )
    }
  }

  var profiles = List<Profiles>(), short = Slots {}
  profiles.reserve(goals.size)
  for row, goal in goals {
    invariant profiles.size == row

    (cruising, too_short) = flat_out(from, goal)
    profiles.push(cruising)
    short.rows[row] = too_short
  }

  slots = short.list(goals.size * lanes)
  var searches = begin_searches(from, goals, slots)
  converge(from.drive, edit searches)

  finish_searches(from, proof_only(goals), searches, slots, edit profiles)
  prove every row in 0..goals.size {
    every k in 0..lanes { is_solved(from, goals, profiles, row * lanes + k) }
  }

  profiles
}

// Writes each search's profile in its slot.
inline fn finish_searches(
  from: Departure,
  goals: ProofOnly<List<Goals>>,
  searches: [Searches],
  slots: [Slot],
  edit profiles: [Profiles],
) {
  require slots.all(slot => slot < profiles.size * lanes),
    searches.size == slots.size.ceil_div(lanes)
  proved require goals.size == profiles.size <= group_size / lanes,
    every at, slot in slots {
      identical(searches[at / lanes].get(at % lanes).finish(from), answer_in(from, goals, slot))
    }

  claim are_solved(from, goals, old profiles, profiles, slots)

  for row, search in searches {
    found = search.finish(from)
    for k in 0..min(lanes, slots.size - row * lanes) {
      invariant are_solved(from, goals, old profiles, profiles, slots[..row * lanes + k])

      slot = slots[row * lanes + k]
      profiles[slot / lanes].set(slot % lanes, found.get(from, k))
    }
  }
}

// The shape of a move that cruises at the speed limit. It has a shortfall unless the gap is too
// short for that.
spec fn cruising_shape(from: Departure, position: F64, speed: F64) -> Shape {
  drive = from.drive
  sign = if position >= from.start { 1.0 } else { -1.0 }
  closing = sign * (from.start_speed - speed)
  short_ramp = drive.ramp_time(headroom(from, sign, speed))
  boost = 2.0 * drive.gain(0.5 * short_ramp).speed
  long_ramp = drive.ramp_time(boost + closing.abs())
  shortfall = sign * (position - from.start) - distance_of(closing, boost, short_ramp, long_ramp)
  Shape { sign, closing, short_ramp, long_ramp, peak: drive.max_speed, shortfall }
}

// The profiles that cruise at the speed limit, and a bit for each lane whose gap is too short to.
inline fn flat_out(from: Departure, goals: Goals) -> (Profiles, u8) {
  claim every k in 0..lanes {
    shape = cruising_shape(from, goals.position[k], goals.speed[k])
    identical(result.0.get(from, k), shape.profile(from, goals.position[k], goals.speed[k]))
      and has_bit(result.1, k) == (shape.shortfall <= 0.0)
  }

  drive = from.drive
  sign = row_of(k => if goals.position[k] >= from.start { 1.0 } else { -1.0 })
  closing = row_of(k => sign[k] * (from.start_speed - goals.speed[k]))
  short_ramp = ramp_times(drive, row_of(k => headroom(from, sign[k], goals.speed[k])))
  boost = row_of(k => 2.0 * drive.gain(0.5 * short_ramp[k]).speed)
  long_ramp = ramp_times(drive, row_of(k => boost[k] + closing[k].abs()))
  shortfall = row_of(k => {
    sign[k] * (goals.position[k] - from.start)
      - distance_of(closing[k], boost[k], short_ramp[k], long_ramp[k])
  })

  profiles = profiles_of(k => {
    shape = Shape {
      sign: sign[k],
      closing: closing[k],
      short_ramp: short_ramp[k],
      long_ramp: long_ramp[k],
      peak: drive.max_speed,
      shortfall: shortfall[k],
    }

    shape.profile(from, goals.position[k], goals.speed[k])
  })

  (profiles, lanes_where(k => shortfall[k] <= 0.0))
}

// This is `Drive.ramp_time`, but it skips the square roots if every ramp reaches full acceleration.
inline fn ramp_times(drive: Drive, change: Row) -> Row {
  claim every k in 0..lanes { identical(result[k], drive.ramp_time(change[k])) }

  if lanes_where(k => drive.is_short_ramp(change[k])) == 0 {
    row_of(k => drive.long_ramp_time(change[k]))
  } else {
    row_of(k => drive.ramp_time(change[k]))
  }
}

// How much the shorter ramp can add to the speed.
inline fn headroom(from: Departure, sign: F64, target_speed: F64) -> F64 {
  from.drive.max_speed - greater(sign * from.start_speed, sign * target_speed)
}

// A solution, mirrored by its `sign`. The shortfall is the part of the gap that's left to cruise.
data Shape { sign: F64, closing: F64, short_ramp: F64, long_ramp: F64, peak: F64, shortfall: F64 }

inline fn Shape.profile(self, from: Departure, target: F64, target_speed: F64) -> Profile {
  cruise = @shortfall / (from.drive.max_speed - @sign * target_speed)
  first = if @closing >= 0.0 { @short_ramp } else { @long_ramp }
  second = if @closing >= 0.0 { @long_ramp } else { @short_ramp }
  Profile {
    direction: @sign,
    start: from.start,
    start_speed: from.start_speed,
    cruise_start_time: first,
    peak_speed: @sign * @peak,
    cruise_end_time: first + cruise,
    last_ramp_time: second,
    target,
    target_speed,
  }
}

inline fn distance_of(closing: F64, boost: F64, short_ramp: F64, long_ramp: F64) -> F64 {
  claim if closing.abs() <= 3e9
      and 0.0 <= boost <= 2e26
      and 0.0 <= short_ramp <= 1e17
      and 0.0 <= long_ramp <= 1e33 {
    result.abs() <= 5e59
  }

  (greater(closing, 0.0) + 0.5 * boost) * short_ramp + 0.5 * (closing + boost) * long_ramp
}
