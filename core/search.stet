// The search for a move that's too short to cruise. The unknown is the time of the shorter ramp.
// The distance covered is convex and increasing in it, so Newton's method falls steadily to the
// answer from any guess that's too long.

part of solve

// A lane stops once its error in distance is this fraction of the distances involved.
const tolerance = 1e-15

// Real mounts take about six rounds, and the tests' most extreme ones a few dozen.
const max_rounds = 200

// Newton's method for one target, mirrored by its `sign`.
data Search {
  position: F64,
  speed: F64,
  sign: F64,
  gap: F64,
  closing: F64,
  slack: F64,
  longest: F64,
  short_ramp: F64,
}

inline fn Search.new(from: Departure, position: F64, speed: F64) -> Search {
  braking = braking_distance(from.drive, from.start_speed - speed)
  ahead = position - from.start
  sign = if ahead >= braking { 1.0 } else { -1.0 }
  longest = from.drive.ramp_time(headroom(from, sign, speed))
  Search {
    position,
    speed,
    sign,
    gap: sign * ahead,
    closing: sign * (from.start_speed - speed),
    slack: tolerance * (ahead.abs() + braking.abs()),
    longest,
    short_ramp: lesser(longest, first_guess(from.drive, (ahead - braking).abs())),
  }
}

// The next time for the shorter ramp. A search that has stopped is left exactly as it is, however
// long the others take.
inline fn Search.next(self, drive: Drive) -> F64 {
  claim 0.0 <= result < @short_ramp or identical(result, @short_ramp)

  ramps = ramps_for(drive, @closing, @short_ramp)
  excess = ramps.distance - @gap
  lower = lesser(greater(@short_ramp - excess / ramps.slope, 0.0), @short_ramp)
  if excess > @slack { lower } else { @short_ramp }
}

inline fn Search.finish(self, from: Departure) -> Profile {
  @shape(from).profile(from, @position, @speed)
}

inline fn Search.shape(self, from: Departure) -> Shape {
  limit = from.drive.max_speed
  ramps = ramps_for(from.drive, @closing, @short_ramp)
  is_flat_out = @short_ramp >= @longest
  unlimited = greater(@sign * from.start_speed, @sign * @speed) + ramps.boost
  Shape {
    sign: @sign,
    closing: @closing,
    short_ramp: @short_ramp,
    long_ramp: ramps.long_ramp,
    peak: if is_flat_out { limit } else { lesser(unlimited, limit) },
    shortfall: if is_flat_out { greater(@gap - ramps.distance, 0.0) } else { 0.0 },
  }
}

// Where a search stops.
spec fn converged(drive: Drive, search: Search) -> Search {
  decreases search.short_ramp.ordered_bits()
  claim identical(result, Search { ..search, short_ramp: result.short_ramp })
  claim if search.short_ramp >= 0.0 { 0.0 <= result.short_ramp <= search.short_ramp }

  next = search.next(drive)
  if next < search.short_ramp {
    converged(drive, Search { ..search, short_ramp: next })
  } else {
    search
  }
}

spec fn searched(from: Departure, search: Search) -> Profile {
  converged(from.drive, search).finish(from)
}

// A search for each lane, stored by field.
data Searches {
  goals: Goals,
  sign: Row,
  gap: Row,
  closing: Row,
  slack: Row,
  longest: Row,
  short_ramp: Row,
}

inline fn Searches.get(self, k: Lane) -> Search {
  Search {
    position: @goals.position[k],
    speed: @goals.speed[k],
    sign: @sign[k],
    gap: @gap[k],
    closing: @closing[k],
    slack: @slack[k],
    longest: @longest[k],
    short_ramp: @short_ramp[k],
  }
}

inline fn Searches.new(from: Departure, goals: Goals) -> Searches {
  claim every k in 0..lanes {
    identical(result.get(k), Search(from, goals.position[k], goals.speed[k]))
  }

  var sign = [0.0; lanes], gap = [0.0; lanes], closing = [0.0; lanes], slack = [0.0; lanes]
  var longest = [0.0; lanes], short_ramp = [0.0; lanes]
  for k in 0..lanes {
    search = Search(from, goals.position[k], goals.speed[k])
    (sign[k], gap[k], closing[k]) = (search.sign, search.gap, search.closing)
    (slack[k], longest[k], short_ramp[k]) = (search.slack, search.longest, search.short_ramp)
  }

  Searches { goals, sign, gap, closing, slack, longest, short_ramp }
}

// Returns the lanes that moved.
inline fn Searches.step(edit self, drive: Drive) -> u8 {
  claim every k in 0..lanes {
    identical(converged(drive, @get(k)), converged(drive, (old self).get(k)))
  }

  claim if result == 0 {
    every k in 0..lanes { identical(converged(drive, @get(k)), @get(k)) }
  }

  next = row_of(k => @get(k).next(drive))
  moved = lanes_where(k => next[k] < @short_ramp[k])
  @short_ramp = next
  moved
}

inline fn Searches.finish(self, from: Departure) -> Profiles {
  claim every k in 0..lanes { identical(result.get(from, k), @get(k).finish(from)) }

  profiles_of(k => @get(k).finish(from))
}

// Gives a lane to the goal in each of these slots.
inline fn begin_searches(from: Departure, goals: [Goals], slots: [Slot]) -> List<Searches> {
  require slots.all(slot => slot < goals.size * lanes)
  claim result.size == slots.size.ceil_div(lanes)
  claim every at, slot in slots {
    is_search_for(from, goals, slot, result[at / lanes].get(at % lanes))
  }

  var searches = List<Searches>()
  searches.reserve(slots.size.ceil_div(lanes))
  for row in 0..slots.size.ceil_div(lanes) {
    invariant searches.size == row
    invariant every at in 0..min(row * lanes, slots.size) {
      is_search_for(from, goals, slots[at], searches[at / lanes].get(at % lanes))
    }

    var position = [0.0; lanes], speed = [0.0; lanes]
    for k in 0..lanes {
      slot = slots[min(row * lanes + k, slots.size - 1)]  // Spare lanes repeat the last one.
      position[k] = goals[slot / lanes].position[slot % lanes]
      speed[k] = goals[slot / lanes].speed[slot % lanes]
    }

    searches.push(Searches(from, Goals { position, speed }))
  }

  searches
}

// Rows take their steps in turn, so that each can work while another waits for a result.
inline fn converge(drive: Drive, edit searches: [Searches]) {
  claim every row in 0..searches.size {
    every k in 0..lanes {
      identical(searches[row].get(k), converged(drive, (old searches)[row].get(k)))
    }
  }

  for _ in 0..max_rounds {
    invariant are_on_course(drive, searches, old searches)

    var moved: u8 = 0
    for row in 0..searches.size {
      invariant if moved == 0 {
        every done in 0..row {
          every k in 0..lanes {
            identical(converged(drive, searches[done].get(k)), searches[done].get(k))
          }
        }
      }

      moved |= searches[row].step(drive)
    }

    if moved == 0 { return }
  }

  panic("Newton's method converges on a convex function")
}

// A time for the shorter ramp that's enough to cover `extra` beyond the braking distance. It's
// about what a move from rest to rest would need for twice that, with the cube root that jerk
// calls for replaced by a power of 5/16, which is a little larger and only takes square roots.
inline fn first_guess(drive: Drive, extra: F64) -> F64 {
  claim if drive.is_usable() and 0.0 <= extra <= 1e31 { result >= 0.0 }

  size = extra * (drive.per_acceleration / (drive.jerk_time * drive.jerk_time))
  square_root = size.sqrt()
  fourth_root = square_root.sqrt()
  2.0 * drive.jerk_time
    * if size < 1.0 { fourth_root * fourth_root.sqrt().sqrt() } else { square_root }
}

// `boost` is the change of speed in the shorter ramp. `distance` is what both ramps gain on the
// target, and `slope` is its derivative by the shorter ramp's time.
data Ramps { boost: F64, long_ramp: F64, distance: F64, slope: F64 }

inline fn ramps_for(drive: Drive, closing: F64, short_ramp: F64) -> Ramps {
  half = drive.gain(0.5 * short_ramp)
  boost = 2.0 * half.speed
  long_ramp = drive.ramp_time(boost + closing.abs())
  short_mean = greater(closing, 0.0) + 0.5 * boost
  long_mean = 0.5 * (closing + boost)

  // A ramp's change of speed grows with its time at the rate of its highest acceleration.
  long_acceleration = lesser(0.5 * drive.max_jerk * long_ramp, drive.max_acceleration)
  by_boost = 0.5 * (short_ramp + long_ramp) + long_mean / long_acceleration

  Ramps {
    boost,
    long_ramp,
    distance: distance_of(closing, boost, short_ramp, long_ramp),
    slope: short_mean + half.acceleration * by_boost,
  }
}
