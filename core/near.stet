// Finds which ways come near each forbidden zone, so that only those have to be stepped along.
//
// No way can be in a zone until both axes have had time to get there. A way is near the zone if,
// from then on, each of its axes might still be in the zone's range.

import ./lanes { Lane, Row, Slots, lanes, lanes_where, row_of }
import ./profile { Departure, greater, lesser }
import ./sky { Range, Zone }
import ./solve { Profiles }
import ./ways { Batch, Side }

// The zone is the copy that's on the right turn of the cables.
pub data Near { zone: Zone, first_tick: F64, slots: Slots }

// Lists the zones that any of a side's open ways are near.
pub simd fn find_near(batch: Batch, sky: [Zone], elevation: [Profiles], side: Side) -> List<Near> {
  var found = List<Near>()
  if sky.is_empty() { return found }

  var reaches = List<Reaches>(), lowest = [batch.azimuth.start; lanes], highest = lowest
  reaches.reserve(elevation.size)
  for row, ticks in side.ticks {
    end_time = row_of(k => ticks[k] * batch.tick_time)
    azimuth = Reach(batch.azimuth, side.azimuth[row], end_time)
    lowest = row_of(k => lesser(lowest[k], azimuth.lowest[k]))
    highest = row_of(k => greater(highest[k], azimuth.highest[k]))
    reaches.push(Reaches { azimuth, elevation: Reach(batch.elevation, elevation[row], end_time) })
  }

  var low = lowest[0], high = highest[0]
  for k in 1..lanes {
    (low, high) = (lesser(low, lowest[k]), greater(high, highest[k]))
  }

  (low, high) = (greater(low, batch.azimuth.low), lesser(high, batch.azimuth.high))

  for zone in sky {
    tilted = batch.elevation.soonest_in(zone.elevations)
    zone.azimuths.each_copy(low, high, azimuths => {
      soonest = greater(tilted, batch.azimuth.soonest_in(azimuths))
      var slots = Slots {}
      for row, reach in reaches {
        slots.rows[row] = lanes_where(k => {
          reach.azimuth.may_be_in(k, azimuths, soonest)
            & reach.elevation.may_be_in(k, zone.elevations, soonest)
        })
      }

      slots = slots.among(side.open)
      if not slots.is_empty() {
        first_tick = (soonest * batch.ticks_per_second).floor()
        found.push(Near { zone: Zone { ..zone, azimuths }, first_tick, slots })
      }
    })
  }

  found
}

data Reaches { azimuth: Reach, elevation: Reach }

// Bounds on where one axis can be, for a row of ways. It's always from `lowest` to `highest`. Its
// distance from the meeting is at most the greatest of `stray` and two lines that fall with time:
// one at the axis's top speed, and one at half that for the last ramp.
data Reach {
  lowest: Row,
  highest: Row,
  meeting: Row,
  stray: Row,
  half_speed: Row,
  by_cruise: Row,
  by_ramp: Row,
}

inline fn Reach.new(from: Departure, profiles: Profiles, end_time: Row) -> Reach {
  var lowest = [0.0; lanes], highest = [0.0; lanes], stray = [0.0; lanes]
  var half_speed = [0.0; lanes], by_cruise = [0.0; lanes], by_ramp = [0.0; lanes]
  for k in 0..lanes {
    profile = profiles.get(from, k)
    stray[k] = profile.stray_at_meeting(end_time[k])
    lowest[k] = lesser(from.start - profile.stray_at_start(), profile.meeting - stray[k])
    highest[k] = greater(from.start + profile.stray_at_start(), profile.meeting + stray[k])
    half_speed[k] = 0.5 * greater(from.start_speed.abs(), profile.peak_speed.abs())
    by_ramp[k] = half_speed[k].mul_add(profile.meeting_time(), stray[k])
    by_cruise[k] = half_speed[k].mul_add(profile.cruise_end_time, by_ramp[k])
  }

  Reach { lowest, highest, meeting: profiles.meeting, stray, half_speed, by_cruise, by_ramp }
}

inline fn Reach.may_be_in(self, k: Lane, range: Range, from_time: F64) -> Bool {
  cruising = @half_speed[k].mul_add(-2.0 * from_time, @by_cruise[k])
  ramping = @half_speed[k].mul_add(-from_time, @by_ramp[k])
  (range.gap(@meeting[k]) <= greater(greater(cruising, ramping), @stray[k]))
    & (@lowest[k] <= range.middle + range.half_width)
    & (@highest[k] >= range.middle - range.half_width)
}
