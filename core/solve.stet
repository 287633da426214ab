// Finds the quickest profile that meets a drifting target, for rows of lanes at once.
//
// Seen from the target, the axis has to cover a fixed gap and come to rest. One ramp straight to
// the target's speed covers the braking distance. To cover more, the peak speed has to exceed both
// the starting speed and the target's, and to cover less it has to be below both. The second case
// is the mirror image of the first, so only the first is solved.
//
// Most moves are long enough to cruise at the speed limit, and need no search. For the rest, the
// unknown is the time of the shorter ramp. The distance covered is convex and increasing in
// it, so Newton's method falls steadily to the answer from any guess that's too long.

import ./lanes { Lane, Row, Slots, group_size, lanes, lanes_where, row_of }
import ./profile { Departure, Drive, Profile, greater, lesser }

// A lane stops once its error in distance is this fraction of the distances involved.
const tolerance = 1e-15

// Real mounts take about six rounds, and the tests' most extreme ones a few dozen.
const max_rounds = 200

// Where each lane's target is at time 0, and how fast it drifts.
pub data Goals { position: Row, speed: Row }

// A profile for each lane, stored by field, without the start that they share.
pub data Profiles {
  direction: Row = [0.0; lanes],
  cruise_start_time: Row = [0.0; lanes],
  peak_speed: Row = [0.0; lanes],
  cruise_end_time: Row = [0.0; lanes],
  last_ramp_time: Row = [0.0; lanes],
  target: Row = [0.0; lanes],
  target_speed: Row = [0.0; lanes],
}

pub inline fn Profiles.get(self, from: Departure, k: Lane) -> Profile {
  Profile {
    direction: @direction[k],
    start: from.start,
    start_speed: from.start_speed,
    cruise_start_time: @cruise_start_time[k],
    peak_speed: @peak_speed[k],
    cruise_end_time: @cruise_end_time[k],
    last_ramp_time: @last_ramp_time[k],
    target: @target[k],
    target_speed: @target_speed[k],
  }
}

pub inline fn Profiles.set(edit self, k: Lane, profile: Profile) {
  @direction[k] = profile.direction
  @cruise_start_time[k] = profile.cruise_start_time
  @peak_speed[k] = profile.peak_speed
  @cruise_end_time[k] = profile.cruise_end_time
  @last_ramp_time[k] = profile.last_ramp_time
  @target[k] = profile.target
  @target_speed[k] = profile.target_speed
}

// How much an axis gains on its target while it ramps straight to the target's speed.
pub inline fn braking_distance(drive: Drive, relative_speed: F64) -> F64 {
  0.5 * relative_speed * drive.ramp_time(relative_speed.abs())
}

// Each target has to be slower than the axis's speed limit, and the start no faster than it.
pub simd fn solve(from: Departure, goals: [Goals]) -> List<Profiles> {
  require goals.size * lanes <= group_size

  var profiles = List<Profiles>(), short = Slots {}
  profiles.reserve(goals.size)
  for row, goal in goals {
    (cruising, too_short) = flat_out(from, goal)
    profiles.push(cruising)
    short.rows[row] = too_short
  }

  slots = short.list()
  var searches = List<Search>()
  searches.reserve(slots.size.ceil_div(lanes))
  for row in slots.chunks(lanes) {
    var position = [0.0; lanes], speed = [0.0; lanes]
    for k in 0..lanes {
      slot = row[min(k, row.size - 1)]  // Spare lanes repeat the last one.
      position[k] = goals[slot / lanes].position[slot % lanes]
      speed[k] = goals[slot / lanes].speed[slot % lanes]
    }

    searches.push(Search(from, Goals { position, speed }))
  }

  // Rows take their steps in turn, so that each can work while another waits for a result.
  for rounds in 0..=max_rounds {
    if rounds == max_rounds { panic("Newton's method converges on a convex function") }
    var moved: u8 = 0
    for edit search in searches { moved |= search.step(from.drive) }
    if moved == 0 { break }
  }

  for row, search in searches {
    found = search.finish(from)
    for k, slot in slots[row * lanes..].first_items(lanes) {
      profiles[slot / lanes].set(slot % lanes, found.get(from, k))
    }
  }

  profiles
}

// The profiles that cruise at the speed limit, and a bit for each lane whose gap is too short to.
inline fn flat_out(from: Departure, goals: Goals) -> (Profiles, u8) {
  drive = from.drive
  sign = row_of(k => if goals.position[k] >= from.start { 1.0 } else { -1.0 })
  closing = row_of(k => sign[k] * (from.start_speed - goals.speed[k]))
  short_ramp = ramp_times(drive, row_of(k => headroom(from, sign[k], goals.speed[k])))
  boost = row_of(k => 2.0 * drive.gain(0.5 * short_ramp[k]).speed)
  long_ramp = ramp_times(drive, row_of(k => boost[k] + closing[k].abs()))
  shortfall = row_of(k => {
    sign[k] * (goals.position[k] - from.start)
      - distance_of(closing[k], boost[k], short_ramp[k], long_ramp[k])
  })

  var profiles = Profiles {}
  for k in 0..lanes {
    shape = Shape {
      sign: sign[k],
      closing: closing[k],
      short_ramp: short_ramp[k],
      long_ramp: long_ramp[k],
      peak: drive.max_speed,
      shortfall: shortfall[k],
    }

    profiles.set(k, shape.profile(from, goals.position[k], goals.speed[k]))
  }

  (profiles, lanes_where(k => shortfall[k] <= 0.0))
}

// This is `Drive.ramp_time`, but it skips the square roots if every ramp reaches full acceleration.
inline fn ramp_times(drive: Drive, change: Row) -> Row {
  enough = 1.000001 * drive.max_acceleration * drive.jerk_time
  if lanes_where(k => change[k] < enough) == 0 {
    row_of(k => drive.long_ramp_time(change[k]))
  } else {
    row_of(k => drive.ramp_time(change[k]))
  }
}

// How much the shorter ramp can add to the speed.
inline fn headroom(from: Departure, sign: F64, target_speed: F64) -> F64 {
  from.drive.max_speed - greater(sign * from.start_speed, sign * target_speed)
}

// Newton's method on a row of lanes, each mirrored by its `sign`.
data Search {
  goals: Goals,
  sign: Row,
  gap: Row,
  closing: Row,
  slack: Row,
  longest: Row,
  short_ramp: Row,
}

inline fn Search.new(from: Departure, goals: Goals) -> Search {
  var sign = [0.0; lanes], gap = [0.0; lanes], closing = [0.0; lanes], slack = [0.0; lanes]
  var longest = [0.0; lanes], short_ramp = [0.0; lanes]
  for k in 0..lanes {
    braking = braking_distance(from.drive, from.start_speed - goals.speed[k])
    ahead = goals.position[k] - from.start
    sign[k] = if ahead >= braking { 1.0 } else { -1.0 }
    gap[k] = sign[k] * ahead
    closing[k] = sign[k] * (from.start_speed - goals.speed[k])
    slack[k] = tolerance * (ahead.abs() + braking.abs())
    longest[k] = from.drive.ramp_time(headroom(from, sign[k], goals.speed[k]))
    short_ramp[k] = lesser(longest[k], first_guess(from.drive, (ahead - braking).abs()))
  }

  Search { goals, sign, gap, closing, slack, longest, short_ramp }
}

// Returns the lanes that moved. One that has stopped is left exactly as it is, however long the
// others take.
inline fn Search.step(edit self, drive: Drive) -> u8 {
  next = row_of(k => {
    ramps = ramps_for(drive, @closing[k], @short_ramp[k])
    excess = ramps.distance - @gap[k]
    lower = lesser(greater(@short_ramp[k] - excess / ramps.slope, 0.0), @short_ramp[k])
    if excess > @slack[k] { lower } else { @short_ramp[k] }
  })

  moved = lanes_where(k => next[k] < @short_ramp[k])
  @short_ramp = next
  moved
}

inline fn Search.finish(self, from: Departure) -> Profiles {
  var profiles = Profiles {}
  for k in 0..lanes {
    (sign, speed, limit) = (@sign[k], @goals.speed[k], from.drive.max_speed)
    ramps = ramps_for(from.drive, @closing[k], @short_ramp[k])
    is_flat_out = @short_ramp[k] >= @longest[k]
    unlimited = greater(sign * from.start_speed, sign * speed) + ramps.boost
    shape = Shape {
      sign,
      closing: @closing[k],
      short_ramp: @short_ramp[k],
      long_ramp: ramps.long_ramp,
      peak: if is_flat_out { limit } else { lesser(unlimited, limit) },
      shortfall: if is_flat_out { greater(@gap[k] - ramps.distance, 0.0) } else { 0.0 },
    }

    profiles.set(k, shape.profile(from, @goals.position[k], speed))
  }

  profiles
}

// A solution, mirrored by its `sign`. The shortfall is the part of the gap that's left to cruise.
data Shape { sign: F64, closing: F64, short_ramp: F64, long_ramp: F64, peak: F64, shortfall: F64 }

inline fn Shape.profile(self, from: Departure, target: F64, target_speed: F64) -> Profile {
  cruise = @shortfall / (from.drive.max_speed - @sign * target_speed)
  first = if @closing >= 0.0 { @short_ramp } else { @long_ramp }
  second = if @closing >= 0.0 { @long_ramp } else { @short_ramp }
  Profile {
    direction: @sign,
    start: from.start,
    start_speed: from.start_speed,
    cruise_start_time: first,
    peak_speed: @sign * @peak,
    cruise_end_time: first + cruise,
    last_ramp_time: second,
    target,
    target_speed,
  }
}

// A time for the shorter ramp that's enough to cover `extra` beyond the braking distance. It's
// about what a move from rest to rest would need for twice that, with the cube root that jerk
// calls for replaced by a power of 5/16, which is a little larger and only takes square roots.
inline fn first_guess(drive: Drive, extra: F64) -> F64 {
  size = extra * (drive.per_acceleration / (drive.jerk_time * drive.jerk_time))
  square_root = size.sqrt()
  fourth_root = square_root.sqrt()
  2.0 * drive.jerk_time
    * if size < 1.0 { fourth_root * fourth_root.sqrt().sqrt() } else { square_root }
}

// `boost` is the change of speed in the shorter ramp. `distance` is what both ramps gain on the
// target, and `slope` is its derivative by the shorter ramp's time.
data Ramps { boost: F64, long_ramp: F64, distance: F64, slope: F64 }

inline fn ramps_for(drive: Drive, closing: F64, short_ramp: F64) -> Ramps {
  half = drive.gain(0.5 * short_ramp)
  boost = 2.0 * half.speed
  long_ramp = drive.ramp_time(boost + closing.abs())
  short_mean = greater(closing, 0.0) + 0.5 * boost
  long_mean = 0.5 * (closing + boost)

  // A ramp's change of speed grows with its time at the rate of its highest acceleration.
  long_acceleration = lesser(0.5 * drive.max_jerk * long_ramp, drive.max_acceleration)
  by_boost = 0.5 * (short_ramp + long_ramp) + long_mean / long_acceleration

  Ramps {
    boost,
    long_ramp,
    distance: distance_of(closing, boost, short_ramp, long_ramp),
    slope: short_mean + half.acceleration * by_boost,
  }
}

inline fn distance_of(closing: F64, boost: F64, short_ramp: F64, long_ramp: F64) -> F64 {
  (greater(closing, 0.0) + 0.5 * boost) * short_ramp + 0.5 * (closing + boost) * long_ramp
}
