// Finds which ways come near each forbidden zone, so that only those have to be stepped along.
//
// No way can be in a zone until both axes have had time to get there. A way is near the zone if,
// from then on, each of its axes might still be in the zone's range.

import ./lanes { Lane, Row, Slots, lanes, lanes_where, row_of }
import ./mount { max_ticks }
import ./profile { Departure, Span, greater, lesser }
import ./sky { Zone }
import ./solve { Profiles }
import ./ways { Batch, Side }

// The zone is the copy that's on the right turn of the cables. No way is in it before `soonest`
// seconds, and so none is before `first_tick`.
pub data Near { zone: Zone, soonest: F64, first_tick: Size, slots: Slots = Slots {} }

// Lists the zones that any of a side's open ways are near, by their first ticks and then by index.
pub simd fn find_near(batch: Batch, sky: [Zone], elevation: [Profiles], side: Side) -> List<Near> {
  var found = List<Near>()
  if sky.is_empty() { return found }

  found.reserve(sky.size)
  wound = covered(batch.azimuth, side.azimuth, side.ticks, batch.tick_time)
  for zone in sky {
    tilted = batch.elevation.soonest_in(zone.elevations)
    zone.each_copy(wound, turned => {
      soonest = greater(tilted, batch.azimuth.soonest_in(turned.azimuths))

      // A zone that's further off than the longest move can't be reached.
      if (soonest * batch.ticks_per_second).to_int(0, max_ticks) is some(first_tick) {
        found.push(Near { zone: turned, soonest, first_tick })
      }
    })
  }

  for row, ticks in side.ticks {
    end_time = row_of(k => ticks[k] * batch.tick_time)
    turning = Reach(batch.azimuth, side.azimuth[row], end_time)
    tilting = Reach(batch.elevation, elevation[row], end_time)
    open = side.open.rows[row]
    for edit near in found {
      near.slots.rows[row] = open & lanes_where(k => {
        turning.may_be_in(k, near.zone.azimuths, near.soonest)
          & tilting.may_be_in(k, near.zone.elevations, near.soonest)
      })
    }
  }

  found.retain(near => not near.slots.is_empty())
  found.sort_by(near => near.first_tick)
  found
}

// Everywhere inside its limits that an axis may go, in any of these ways.
inline fn covered(from: Departure, profiles: [Profiles], ticks: [Row], tick_time: F64) -> Span {
  var lowest = [from.start; lanes], highest = lowest
  for row, each_ticks in ticks {
    reach = Reach(from, profiles[row], row_of(k => each_ticks[k] * tick_time))
    lowest = row_of(k => lesser(lowest[k], reach.lowest[k]))
    highest = row_of(k => greater(highest[k], reach.highest[k]))
  }

  var low = from.start, high = from.start
  for k in 0..lanes {
    (low, high) = (lesser(low, lowest[k]), greater(high, highest[k]))
  }

  Span { lowest: greater(low, from.low), highest: lesser(high, from.high) }
}

// Bounds on where one axis can be, for a row of ways. It's always from `lowest` to `highest`. Its
// distance from the meeting is at most the greatest of `stray` and two lines that fall with time:
// one at the axis's top speed, and one at half that for the last ramp.
data Reach { lowest: Row, highest: Row, meeting: Row, stray: Row, cruise: Lines, ramp: Lines }
data Lines { at_start: Row, slope: Row }

inline fn Reach.new(from: Departure, profiles: Profiles, end_time: Row) -> Reach {
  meeting = row_of(k => profiles.get(from, k).meeting())
  stray = row_of(k => profiles.get(from, k).stray_at_meeting(end_time[k]))
  at_start = row_of(k => profiles.get(from, k).stray_at_start())
  speed = row_of(k => greater(from.start_speed.abs(), profiles.peak_speed[k].abs()))
  ramp = Lines {
    at_start: row_of(k => (0.5 * speed[k]).mul_add(profiles.get(from, k).meeting_time(), stray[k])),
    slope: row_of(k => -0.5 * speed[k]),
  }

  Reach {
    lowest: row_of(k => lesser(from.start - at_start[k], meeting[k] - stray[k])),
    highest: row_of(k => greater(from.start + at_start[k], meeting[k] + stray[k])),
    meeting,
    stray,
    cruise: Lines {
      at_start: row_of(
        k => (0.5 * speed[k]).mul_add(profiles.cruise_end_time[k], ramp.at_start[k])
      ),
      slope: row_of(k => -speed[k]),
    },
    ramp,
  }
}

inline fn Lines.at(self, k: Lane, time: F64) -> F64 { @slope[k].mul_add(time, @at_start[k]) }

inline fn Reach.may_be_in(self, k: Lane, range: Span, from_time: F64) -> Bool {
  left = greater(greater(@cruise.at(k, from_time), @ramp.at(k, from_time)), @stray[k])
  (greater(@lowest[k], @meeting[k] - left) <= range.highest)
    & (lesser(@highest[k], @meeting[k] + left) >= range.lowest)
}
