// Steps along moves to find the first tick at which each is in forbidden sky. A lane takes one way
// and one zone that it comes near.

import ./lanes { Slot, Slots, each_bit, lanes }
import ./mount { max_ticks }
import ./move { Intrusion }
import ./near { Hazard, find_near }
import ./solve { Profiles }
import ./walk { Walk }
import ./walkers { Walks, rows_at_once, walk_rows }
import ./ways { Batch, Side }

// Eight rows take their steps in turn, so that each can work while another waits for a result.
const pairs_at_once = rows_at_once * lanes

// A way, and the index of a hazard that it's near.
data Pair { slot: Slot, near: Size }

// What's been found in the sky along one side's ways.
pub type Sweep {
  batch: Batch,
  elevation: [Profiles],
  side: read Side,
  hazards: [Hazard],
  near: List<Slots>,
  pub readonly blocked: Slots = Slots {},

  // Where each blocked way first enters a zone.
  pub readonly intrusions: List<Intrusion>,
}

const no_intrusion = Intrusion { patch: 0, tick: max_ticks + 1 }

pub fn Sweep.new(batch: Batch, hazards: [Hazard], elevation: [Profiles], side: Side) -> Sweep {
  Sweep {
    batch,
    elevation,
    side,
    hazards,
    near: find_near(batch, hazards, elevation, side),
    intrusions: List.filled(elevation.size * lanes, no_intrusion),
  }
}

// Finds which of the `wanted` ways that are open enter forbidden sky, and where.
pub fn Sweep.walk(edit self, wanted: Slots) {
  var circles = List<Pair>(), rectangles = List<Pair>(), rows = List<Walks>()
  var unsettled = wanted.among(@side.open)
  for index in 0..@near.size {
    if @near[index].is_empty() { continue }
    is_circle = @hazards[index].zone.cone is not none
    edit pairs = if is_circle { circles } else { rectangles }
    soonest = Intrusion { patch: @hazards[index].zone.index, tick: @hazards[index].first_tick }
    for slot in @near[index].among(unsettled).each() {
      // The zones are in order, so a way that's blocked before this one needs no more of them.
      if is_before(@intrusions[slot], soonest) {
        unsettled.remove(slot)
      } else {
        pairs.push(Pair { slot, near: index })
      }
    }

    while pairs.size >= pairs_at_once {
      rest = pairs.size - pairs_at_once
      @walk_pairs(pairs[rest..], is_circle, edit rows)
      pairs.truncate(rest)
    }
  }

  if not circles.is_empty() { @walk_pairs(circles, true, edit rows) }
  if not rectangles.is_empty() { @walk_pairs(rectangles, false, edit rows) }
}

simd fn Sweep.walk_pairs(edit self, pairs: [Pair], is_circle: Bool, edit rows: List<Walks>) {
  require 1 <= pairs.size <= pairs_at_once

  count = pairs.size.ceil_div(lanes)
  rows.grow_to(count, Walks {})
  for at, pair in pairs {
    hazard = @hazards[pair.near]
    way = @side.way(@batch, @elevation, pair.slot)
    rows[at / lanes].set(at % lanes, Walk(way, hazard), F64(hazard.first_tick))
  }

  batch = @batch
  for row in 0..count { rows[row].trim(batch, used: pairs.size - row * lanes) }

  stops = walk_rows(batch, rows[..count], is_circle)
  for at in each_bit(stops.inside, pairs.size) {
    slot = pairs[at].slot
    found = Intrusion {
      patch: @hazards[pairs[at].near].zone.index,
      tick: whole(stops.tick[at / lanes][at % lanes]),
    }

    if is_before(found, @intrusions[slot]) { @intrusions[slot] = found }
    @blocked.add(slot)
  }
}

inline fn is_before(a: Intrusion, b: Intrusion) -> Bool { (a.tick, a.patch) < (b.tick, b.patch) }

pub inline fn whole(number: F64) -> Size {
  number.to_int(0, max_ticks) else panic("a mount's ranges bound a move inside its limits")
}
