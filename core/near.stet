// Finds which ways come near each forbidden zone, so that only those have to be stepped along.
//
// No way can be in a zone until both axes have had time to get there. A way is near the zone if,
// from then on, each of its axes might still be in the zone's range, in the move or its stop.

part proofs/near

import ./lanes { Lane, Row, Slots, group_size, lanes, lanes_where, row_of }
import ./mount { Tick, max_ticks }
import ./profile { Departure, Profile, Span, greater, lesser, resting_meets }
import ./sky { Zone }
import ./solve { Profiles }
import ./ways { Batch, Side, Way }

// No way is in the zone before `soonest` seconds, and so none is before `first_tick`.
pub data Hazard { zone: Zone, soonest: F64, first_tick: Tick }

pub inline fn Hazard.new(batch: Batch, zone: Zone) -> Hazard {
  soonest =
    greater(batch.elevation.soonest_in(zone.elevations), batch.azimuth.soonest_in(zone.azimuths))
  Hazard {
    zone,
    soonest,
    first_tick: (soonest * batch.ticks_per_second).to_int_clamped(0, max_ticks),
  }
}

pub spec fn are_in_order(hazards: [Hazard]) -> Bool {
  every j in 0..hazards.size {
    every i in 0..j {
      (hazards[i].first_tick, hazards[i].zone.index)
        <= (hazards[j].first_tick, hazards[j].zone.index)
    }
  }
}

// Lists the hazards on the azimuths that a side's ways cover. No way is near the others.
pub simd fn hazards_along(batch: Batch, sky: [Zone], side: Side) -> List<Hazard> {
  claim are_in_order(result) and are_all_in(batch, sky, result)
  claim every slot in 0..side.slots() {
    every zone in sky {
      is_listed(batch, zone, result)
        or not is_near(batch, side.way(batch, slot), Hazard(batch, zone))
    }
  }

  if sky.is_empty() { return [] }
  hazards_in(batch, sky, covered(batch, side))
}

pub spec fn are_all_in(batch: Batch, sky: [Zone], hazards: [Hazard]) -> Bool {
  every hazard in hazards {
    any zone in sky { identical(hazard, Hazard(batch, zone)) }
  }
}

pub spec fn is_listed(batch: Batch, zone: Zone, hazards: [Hazard]) -> Bool {
  any hazard in hazards { identical(hazard, Hazard(batch, zone)) }
}

fn hazards_in(batch: Batch, sky: [Zone], wound: Span) -> List<Hazard> {
  claim are_in_order(result) and are_all_in(batch, sky, result)
  claim every zone in sky {
    wound.is_apart_from(zone.azimuths) or is_listed(batch, zone, result)
  }

  var found = List<Hazard>()
  found.reserve(sky.count(zone => not wound.is_apart_from(zone.azimuths)))
  for at, zone in sky {
    invariant are_all_in(batch, sky, found)
    invariant every done in 0..at {
      wound.is_apart_from(sky[done].azimuths) or is_listed(batch, sky[done], found)
    }

    if not wound.is_apart_from(zone.azimuths) { found.push(Hazard(batch, zone)) }
  }

  found.sort_by(hazard => (hazard.first_tick, hazard.zone.index))
  found
}

// Whether one way is near a hazard, whatever is in the other lanes.
pub spec fn is_near(batch: Batch, way: Way, hazard: Hazard) -> Bool {
  opaque

  end_time = way.ticks * batch.tick_time
  Reach(batch.azimuth, way.azimuth, end_time).may_be_in(hazard.zone.azimuths, hazard.soonest)
    and Reach(batch.elevation, way.elevation, end_time)
      .may_be_in(hazard.zone.elevations, hazard.soonest)
}

pub inline fn comes_near(batch: Batch, way: Way, hazard: Hazard) -> Bool {
  claim result == is_near(batch, way, hazard)

  (turning, tilting) = reaches_of(batch, way)
  turning.may_be_in(hazard.zone.azimuths, hazard.soonest)
    & tilting.may_be_in(hazard.zone.elevations, hazard.soonest)
}

inline fn reaches_of(batch: Batch, way: Way) -> (Reach, Reach) {
  end_time = way.ticks * batch.tick_time
  (Reach(batch.azimuth, way.azimuth, end_time), Reach(batch.elevation, way.elevation, end_time))
}

// Everywhere that some ways may go. None of them is near a zone that's outside it.
pub data Extent { azimuths: Span, elevations: Span }

pub fn Extent.new(batch: Batch, side: Side, wanted: Slots) -> Extent {
  claim every slot in 0..side.slots() {
    every hazard: Hazard {
      if wanted.has(slot) and result.misses(hazard.zone) {
        not is_near(batch, side.way(batch, slot), hazard)
      }
    }
  }

  var azimuths = nowhere, elevations = nowhere
  for slot in wanted.each(side.slots()) {
    invariant every done in 0..side.slots() {
      reaches = reaches_of(batch, side.way(batch, done))
      if wanted.has(done) and not _rest.has(done) {
        reaches.0.is_within(azimuths.lowest, azimuths.highest)
          and reaches.1.is_within(elevations.lowest, elevations.highest)
      }
    }

    (turning, tilting) = reaches_of(batch, side.way(batch, slot))
    (azimuths, elevations) = (turning.added_to(azimuths), tilting.added_to(elevations))
  }

  Extent { azimuths, elevations }
}

const nowhere = Span { lowest: F64.infinity(), highest: -F64.infinity() }

pub inline fn Extent.misses(self, zone: Zone) -> Bool {
  @azimuths.is_apart_from(zone.azimuths) or @elevations.is_apart_from(zone.elevations)
}

// Of every `step`th zone, the indexes of those that it doesn't miss.
pub fn Extent.zones_in(self, sky: [Zone], step: Size) -> List<Size> {
  require step > 0
  claim result.all(at => at < sky.size)
  claim every at, zone in sky { step != 1 or @misses(zone) or result.has(at) }

  var found = List<Size>()
  found.reserve(sky.size.ceil_div(step))
  for at in 0..sky.size by step {
    if not @misses(sky[at]) { found.push(at) }
  }

  found
}

// For each hazard, which of a side's wanted ways are near it. It may name others in their rows.
pub simd fn find_near(batch: Batch, hazards: [Hazard], side: Side, wanted: Slots) -> List<Slots> {
  claim result.size == hazards.size
  claim every at, hazard in hazards {
    every slot in 0..side.slots() {
      if wanted.has(slot) {
        result[at].has(slot) == is_near(batch, side.way(batch, slot), hazard)
      }
    }
  }

  var found = List.filled(hazards.size, Slots {})
  if hazards.is_empty() { return found }

  for row in 0..side.rows() {
    if wanted.rows[row] != 0 { mark_row(batch, hazards, side, row, edit found) }
  }

  found
}

// Tests a row against every hazard, while its bounds are in registers.
inline fn mark_row(batch: Batch, hazards: [Hazard], side: Side, row: Size, edit found: [Slots]) {
  require row < side.rows(), found.size == hazards.size
  claim every at in 0..hazards.size {
    every other in 0..group_size / lanes {
      if other == row {
        is_near_in_row(batch, hazards[at], side, row, found[at].rows[row])
      } else {
        found[at].rows[other] == (old found)[at].rows[other]
      }
    }
  }

  ticks = side.checked[row].ticks
  turning = Reaches(batch.azimuth, side.azimuth[row], ticks, batch.tick_time)
  tilting = Reaches(batch.elevation, side.elevation.value[row], ticks, batch.tick_time)
  for index, hazard in hazards {
    near = lanes_where(k => {
      turning.get(k).may_be_in(hazard.zone.azimuths, hazard.soonest)
        & tilting.get(k).may_be_in(hazard.zone.elevations, hazard.soonest)
    })

    prove is_near_in_row(batch, hazard, side, row, near)
    found[index].rows[row] = near
  }
}

// Everywhere that the azimuth may go, in any of a side's ways.
inline fn covered(batch: Batch, side: Side) -> Span {
  claim every row in 0..side.rows() {
    every k in 0..lanes {
      reach_in(batch, side, row, k).is_within(result.lowest, result.highest)
    }
  }

  var lowest = [F64.infinity(); lanes], highest = [-F64.infinity(); lanes]
  for row in 0..side.rows() {
    invariant every k in 0..lanes { not lowest[k].is_nan() and not highest[k].is_nan() }
    invariant every done in 0..row {
      every k in 0..lanes {
        reach_in(batch, side, done, k).is_within(lowest[k], highest[k])
      }
    }

    reach = Reaches(batch.azimuth, side.azimuth[row], side.checked[row].ticks, batch.tick_time)
    lowest = row_of(k => lesser(reach.lowest[k], lowest[k]))
    highest = row_of(k => greater(reach.highest[k], highest[k]))
  }

  hull(lowest, highest)
}

inline fn hull(lowest: Row, highest: Row) -> Span {
  claim every k in 0..lanes {
    not (lowest[k] < result.lowest or highest[k] > result.highest)
  }

  var low = F64.infinity(), high = -F64.infinity()
  for k in 0..lanes {
    (low, high) = (lesser(lowest[k], low), greater(highest[k], high))
  }

  Span { lowest: low, highest: high }
}

// Bounds on where one axis can be. It's always from `lowest` to `highest`. Its distance from the
// meeting is at most the greatest of `stray` and two lines that fall with time: one at the axis's
// top speed, and one at half that for the last ramp.
data Reach {
  lowest: F64,
  highest: F64,
  meeting: F64,
  stray: F64,
  speed: F64,
  cruise: F64,
  ramp: F64,
}

inline fn Reach.new(from: Departure, profile: Profile, end_time: F64) -> Reach {
  (meeting, stray) = (profile.meeting(), profile.stray_at_meeting(from, end_time))
  speed = greater(profile.start_speed.abs(), profile.peak_speed.abs())
  ramp = (0.5 * speed).mul_add(profile.meeting_time(), stray)
  Reach {
    lowest: lesser(profile.start - profile.stray_at_start(), meeting - stray),
    highest: greater(profile.start + profile.stray_at_start(), meeting + stray),
    meeting,
    stray,
    speed,
    cruise: (0.5 * speed).mul_add(profile.cruise_end_time, ramp),
    ramp,
  }
}

inline fn Reach.may_be_in(self, range: Span, from_time: F64) -> Bool {
  claim if result { @lowest <= range.highest and @highest >= range.lowest }

  lines = greater((-@speed).mul_add(from_time, @cruise), (-0.5 * @speed).mul_add(from_time, @ramp))
  left = greater(lines, @stray)
  (greater(@meeting - left, @lowest) <= range.highest)
    & (lesser(@meeting + left, @highest) >= range.lowest)
}

inline fn Reach.added_to(self, span: Span) -> Span {
  Span { lowest: lesser(@lowest, span.lowest), highest: greater(@highest, span.highest) }
}

// A reach for each lane, stored by field.
data Reaches {
  lowest: Row,
  highest: Row,
  meeting: Row,
  stray: Row,
  speed: Row,
  cruise: Row,
  ramp: Row,
}

inline fn Reaches.new(from: Departure, profiles: Profiles, ticks: Row, tick_time: F64) -> Reaches {
  claim every k in 0..lanes {
    identical(result.get(k), Reach(from, profiles.get(from, k), ticks[k] * tick_time))
  }

  var lowest = [0.0; lanes], highest = [0.0; lanes], meeting = [0.0; lanes], stray = [0.0; lanes]
  var speed = [0.0; lanes], cruise = [0.0; lanes], ramp = [0.0; lanes]
  for k in 0..lanes {
    reach = Reach(from, profiles.get(from, k), ticks[k] * tick_time)
    (lowest[k], highest[k]) = (reach.lowest, reach.highest)
    (meeting[k], stray[k]) = (reach.meeting, reach.stray)
    (speed[k], cruise[k], ramp[k]) = (reach.speed, reach.cruise, reach.ramp)
  }

  Reaches { lowest, highest, meeting, stray, speed, cruise, ramp }
}

inline fn Reaches.get(self, k: Lane) -> Reach {
  Reach {
    lowest: @lowest[k],
    highest: @highest[k],
    meeting: @meeting[k],
    stray: @stray[k],
    speed: @speed[k],
    cruise: @cruise[k],
    ramp: @ramp[k],
  }
}
