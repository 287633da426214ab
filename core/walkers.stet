// Takes rows of walks to their finishes, a walk in each lane.
//
// A step is a long chain of results that each wait for the last. So it's cut into stages, and
// several rows go through one stage before any starts the next.

part proofs/walkers

import masks

import ./lanes { Bits, Lane, Row, each_bit, lanes, lanes_where, row_of }
import ./profile { Departure, Span }
import ./sky { Bearing, Cone }
import ./solve { Profiles }
import ./walk { Approach, Motion, Place, Track, Walk }
import ./ways { Batch }

pub const rows_at_once = 8

// A walk for each lane, stored by field, and the tick that it starts from.
pub data Walks {
  azimuth: Tracks = Tracks {},
  elevation: Tracks = Tracks {},
  sin_elevation: Row = [0.0; lanes],
  cos_elevation: Row = [0.0; lanes],
  chord: Row = [0.0; lanes],
  first_tick: Row = [0.0; lanes],
  end_tick: Row = [0.0; lanes],
  last_tick: Row = [0.0; lanes],
}

pub data Tracks {
  profiles: Profiles = Profiles {},
  lowest: Row = [0.0; lanes],
  highest: Row = [0.0; lanes],
}

inline fn Tracks.get(self, from: Departure, k: Lane) -> Track {
  Track {
    profile: @profiles.get(from, k),
    range: Span { lowest: @lowest[k], highest: @highest[k] },
  }
}

inline fn Tracks.set(edit self, k: Lane, track: Track) {
  @profiles.set(k, track.profile)
  (@lowest[k], @highest[k]) = (track.range.lowest, track.range.highest)
}

pub inline fn Walks.get(self, batch: Batch, k: Lane) -> Walk {
  Walk {
    azimuth: @azimuth.get(batch.azimuth, k),
    elevation: @elevation.get(batch.elevation, k),
    cone: Cone {
      sin_elevation: @sin_elevation[k],
      cos_elevation: @cos_elevation[k],
      chord: @chord[k],
    },
    end_tick: @end_tick[k],
    last_tick: @last_tick[k],
  }
}

pub inline fn Walks.set(edit self, k: Lane, walk: Walk, first_tick: F64) {
  @azimuth.set(k, walk.azimuth)
  @elevation.set(k, walk.elevation)
  (@sin_elevation[k], @cos_elevation[k]) = (walk.cone.sin_elevation, walk.cone.cos_elevation)
  @chord[k] = walk.cone.chord
  (@first_tick[k], @end_tick[k], @last_tick[k]) = (first_tick, walk.end_tick, walk.last_tick)
}

// Trims the walks in the first `used` lanes. A spare lane gets no ticks.
pub simd fn Walks.trim(edit self, batch: Batch, used: Int) {
  claim every k in 0..min(used, lanes) {
    identical(@get(batch, k), (old self).get(batch, k).trimmed(batch))
  }

  claim identical(@first_tick, old @first_tick)

  @last_tick = row_of(k => if k < used { @get(batch, k).trimmed(batch).last_tick } else { -1.0 })
}

// What each stage of a step works out, for a row.
data Motions { position: Row = [0.0; lanes], speed: Row = [0.0; lanes] }
data Places { azimuth: Motions = Motions {}, elevation: Motions = Motions {} }

data Bearings {
  distance: Row = [0.0; lanes],
  by_azimuth: Row = [0.0; lanes],
  by_elevation: Row = [0.0; lanes],
}

data Approaches { gap: Row = [0.0; lanes], speed: Row = [0.0; lanes] }

inline fn Motions.get(self, k: Lane) -> Motion {
  Motion { position: @position[k], speed: @speed[k] }
}

inline fn Places.get(self, k: Lane) -> Place {
  Place { azimuth: @azimuth.get(k), elevation: @elevation.get(k) }
}

inline fn Bearings.get(self, k: Lane) -> Bearing {
  Bearing { distance: @distance[k], by_azimuth: @by_azimuth[k], by_elevation: @by_elevation[k] }
}

inline fn Approaches.get(self, k: Lane) -> Approach { Approach { gap: @gap[k], speed: @speed[k] } }

inline fn Walks.locate(self, batch: Batch, tick: Row) -> Places {
  claim @are_at(batch, tick, result)

  time = row_of(k => tick[k] * batch.tick_time)
  Places {
    azimuth: @azimuth.locate(batch.azimuth, time),
    elevation: @elevation.locate(batch.elevation, time),
  }
}

inline fn Tracks.locate(self, from: Departure, time: Row) -> Motions {
  claim every k in 0..lanes {
    identical(result.get(k), @get(from, k).locate(from, time[k]))
  }

  var found = Motions {}
  for k in 0..lanes {
    now = @get(from, k).locate(from, time[k])
    (found.position[k], found.speed[k]) = (now.position, now.speed)
  }

  found
}

inline fn Walks.bearings(self, batch: Batch, now: Places) -> Bearings {
  claim @have_bearings(batch, now, result)

  var found = Bearings {}
  for k in 0..lanes {
    bearing = @get(batch, k).bearing(now.get(k))
    (found.distance[k], found.by_azimuth[k], found.by_elevation[k]) =
      (bearing.distance, bearing.by_azimuth, bearing.by_elevation)
  }

  found
}

inline fn Walks.approach_circles(
  self,
  batch: Batch,
  tick: Row,
  now: Places,
  bearings: Bearings,
) -> Approaches {
  proved require @are_at(batch, tick, now), @have_bearings(batch, now, bearings)
  claim @have_approaches(batch, true, tick, result)

  moving = approaches_of(
    k => @get(batch, k)
      .approach_circle(batch, tick[k] * batch.tick_time, now.get(k), bearings.get(k))
  )

  @with_stops(batch, true, tick, moving)
}

inline fn Walks.approach_rectangles(self, batch: Batch, tick: Row, now: Places) -> Approaches {
  proved require @are_at(batch, tick, now)
  claim @have_approaches(batch, false, tick, result)

  moving = approaches_of(
    k => @get(batch, k).approach_rectangle(batch, tick[k] * batch.tick_time, now.get(k))
  )

  @with_stops(batch, false, tick, moving)
}

// Replaces the approach in each lane that's past the end of its move. Few rows have one, since it
// takes a target that's close to the zone and a move that wasn't blocked.
inline fn Walks.with_stops(
  self,
  batch: Batch,
  is_circle: Bool,
  tick: Row,
  moving: Approaches,
) -> Approaches {
  claim every k in 0..lanes {
    walk = @get(batch, k)
    identical(
      result.get(k),
      if walk.is_stopping(tick[k]) {
        walk.approach_in_stop(batch, is_circle, tick[k])
      } else {
        moving.get(k)
      },
    )
  }

  if lanes_where(k => @get(batch, k).is_stopping(tick[k])) == 0 { return moving }
  approaches_of(k => {
    walk = @get(batch, k)
    stopping = walk.approach_in_stop(batch, is_circle, tick[k])
    if walk.is_stopping(tick[k]) { stopping } else { moving.get(k) }
  })
}

inline fn approaches_of(lane: fn(Lane) -> Approach) -> Approaches {
  claim every k in 0..lanes { identical(result.get(k), lane(k)) }

  var found = Approaches {}
  for k in 0..lanes {
    approach = lane(k)
    (found.gap[k], found.speed[k]) = (approach.gap, approach.speed)
  }

  found
}

// Returns false once every lane has finished.
inline fn Walks.advance(
  self,
  batch: Batch,
  is_circle: Bool,
  approaches: Approaches,
  edit tick: Row,
) -> Bool {
  proved require @have_approaches(batch, is_circle, tick, approaches),
    @are_on_course(batch, is_circle, tick)
  claim @are_on_course(batch, is_circle, tick)
  claim result or @have_finished(batch, is_circle, tick, approaches)
  claim floats_left(tick) <= floats_left(old tick) - if result { 1 } else { 0 }

  next = row_of(k => @get(batch, k).next_tick(batch, tick[k], approaches.get(k)))
  moved = lanes_where(k => next[k] > tick[k])
  tick = next
  moved != 0
}

// Where each lane of each row finished, and a bit for each that's in its zone there.
pub data Finishes { tick: [Row; rows_at_once], inside: u64 }

// The zones are all circles, or else all rectangles.
pub simd fn walk_rows(batch: Batch, rows: [Walks], is_circle: Bool) -> Finishes {
  require rows.size <= rows_at_once
  claim every at in 0..rows.size * lanes {
    (row, k) = (at / lanes, at % lanes)
    walk = rows[row].get(batch, k)
    finish = walk.finish(batch, is_circle, rows[row].first_tick[k])
    identical(result.tick[row][k], finish)
      and has_bit(result.inside, at) == walk.approach(batch, is_circle, finish).is_inside()
  }

  var tick = [[0.0; lanes]; rows_at_once], approaches = [Approaches {}; rows_at_once]
  var places = [Places {}; rows_at_once], bearings = [Bearings {}; rows_at_once]
  for row, walks in rows { tick[row] = walks.first_tick }

  // `busy` has a bit for each row in which a lane is still moving. `rounds_left` is proved never
  // to run out. It lets a user's `stet add` see that the loop ends, without that proof.
  var busy = ~u64(0), rounds_left = i128(1) << 71
  while busy != 0 and rounds_left > 0 {
    invariant busy == 0 or rounds_left > all_floats_left(tick)
    invariant every row, walks in rows {
      walks.are_on_course(batch, is_circle, tick[row])
        and (has_bit(busy, row)
          or walks.have_finished(batch, is_circle, tick[row], approaches[row]))
    }

    spec before = approaches
    for row in each_bit(busy, rows.size) {
      invariant every at, walks in rows {
        _rest.has(at) or not has_bit(busy, at) or walks.are_at(batch, tick[at], places[at])
      }

      places[row] = rows[row].locate(batch, tick[row])
    }

    if is_circle {
      for row in each_bit(busy, rows.size) {
        invariant every at, walks in rows {
          _rest.has(at)
            or not has_bit(busy, at)
            or walks.have_bearings(batch, places[at], bearings[at])
        }

        bearings[row] = rows[row].bearings(batch, places[row])
      }

      for row in each_bit(busy, rows.size) {
        invariant are_approached(batch, rows, is_circle, tick, approaches, before, busy, _rest)

        approaches[row] = rows[row].approach_circles(batch, tick[row], places[row], bearings[row])
      }
    } else {
      for row in each_bit(busy, rows.size) {
        invariant are_approached(batch, rows, is_circle, tick, approaches, before, busy, _rest)

        approaches[row] = rows[row].approach_rectangles(batch, tick[row], places[row])
      }
    }

    var moved: u64 = 0
    spec left = all_floats_left(tick)
    for row in each_bit(busy, rows.size) {
      invariant all_floats_left(tick) <= left - if moved == 0 { 0 } else { 1 }
      invariant every at, walks in rows {
        walks.are_on_course(batch, is_circle, tick[at])
          and if _rest.has(at) {
            walks.have_approaches(batch, is_circle, tick[at], approaches[at])
          } else {
            has_bit(moved, at) or walks.have_finished(batch, is_circle, tick[at], approaches[at])
          }
      }

      has_moved = rows[row].advance(batch, is_circle, approaches[row], edit tick[row])
      moved |= if has_moved { u64(1) << row } else { 0 }
    }

    busy = moved
    rounds_left -= 1
  }

  Finishes {
    tick,
    inside: masks.bitmask_x64(at => approaches[at / lanes].get(at % lanes).is_inside()),
  }
}
