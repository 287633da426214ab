// Steps along moves to find the first tick at which each is in forbidden sky. A lane takes one way
// and one zone that it comes near.
//
// A lane doesn't visit every tick. It measures its gap to the zone, and passes over the ticks in
// which it couldn't close that gap. That finds just what visiting them would.

import ./lanes { Slot, Slots, each_bit, lanes }
import ./mount { max_ticks }
import ./move { Intrusion }
import ./near { Hazard, find_near }
import ./solve { Profiles }
import ./walkers { Pair, Walkers }
import ./ways { Batch, Side }

// Eight rows take their steps in turn, so that each can work while another waits for a result.
const pairs_at_once = 8 * lanes

// What's been found in the sky along one side's ways.
pub type Sweep {
  batch: Batch,
  elevation: [Profiles],
  side: read Side,
  hazards: [Hazard],
  near: List<Slots>,
  pub readonly blocked: Slots = Slots {},

  // Where each blocked way first enters a zone.
  pub readonly intrusions: List<Intrusion>,
}

const no_intrusion = Intrusion { patch: 0, tick: max_ticks + 1 }

pub fn Sweep.new(batch: Batch, hazards: [Hazard], elevation: [Profiles], side: Side) -> Sweep {
  Sweep {
    batch,
    elevation,
    side,
    hazards,
    near: find_near(batch, hazards, elevation, side),
    intrusions: List.filled(elevation.size * lanes, no_intrusion),
  }
}

// Finds which of the `wanted` ways that are open enter forbidden sky, and where.
pub fn Sweep.walk(edit self, wanted: Slots) {
  var circles = List<Pair>(), rectangles = List<Pair>(), rows = List<Walkers>()
  var unsettled = wanted.among(@side.open)
  for index in 0..@near.size {
    if @near[index].is_empty() { continue }
    is_circle = @hazards[index].zone.cone is not none
    edit pairs = if is_circle { circles } else { rectangles }
    soonest = Intrusion { patch: @hazards[index].zone.index, tick: @hazards[index].first_tick }
    for slot in @near[index].among(unsettled).each() {
      // The zones are in order, so a way that's blocked before this one needs no more of them.
      if is_before(@intrusions[slot], soonest) {
        unsettled.remove(slot)
      } else {
        pairs.push(Pair { slot, near: index })
      }
    }

    while pairs.size >= pairs_at_once {
      rest = pairs.size - pairs_at_once
      @walk_pairs(pairs[rest..], is_circle, edit rows)
      pairs.truncate(rest)
    }
  }

  if not circles.is_empty() { @walk_pairs(circles, true, edit rows) }
  if not rectangles.is_empty() { @walk_pairs(rectangles, false, edit rows) }
}

simd fn Sweep.walk_pairs(edit self, pairs: [Pair], is_circle: Bool, edit rows: List<Walkers>) {
  require 1 <= pairs.size <= pairs_at_once

  count = pairs.size.ceil_div(lanes)
  rows.grow_to(count, Walkers {})
  for at, pair in pairs {
    rows[at / lanes].load(at % lanes, @batch, @elevation, @side, pair.slot, @hazards[pair.near])
  }

  for row in 0..count { rows[row].begin(@batch, used: pairs.size - row * lanes) }

  batch = @batch

  // `busy` has a bit for each row in which a lane is still moving.
  var busy = (u64(1) << count) - 1
  while busy != 0 {
    for row in each_bit(busy) { rows[row].locate(batch) }
    if is_circle {
      for row in each_bit(busy) { rows[row].take_bearing() }
      for row in each_bit(busy) { rows[row].approach_circle(batch) }
    } else {
      for row in each_bit(busy) { rows[row].approach_rectangle(batch) }
    }

    var moved: u64 = 0
    for row in each_bit(busy) { moved |= u64(rows[row].advance(batch)) << row }
    busy = moved
  }

  var inside: u64 = 0
  for row in 0..count { inside |= u64(rows[row].inside()) << (row * lanes) }
  for at in each_bit(inside & (~u64(0) >> (64 - pairs.size))) {
    slot = pairs[at].slot
    found = Intrusion {
      patch: @hazards[pairs[at].near].zone.index,
      tick: whole(rows[at / lanes].tick[at % lanes]),
    }

    if is_before(found, @intrusions[slot]) { @intrusions[slot] = found }
    @blocked.add(slot)
  }
}

inline fn is_before(a: Intrusion, b: Intrusion) -> Bool { (a.tick, a.patch) < (b.tick, b.patch) }

pub inline fn whole(number: F64) -> Size {
  number.to_int(0, max_ticks) else panic("a mount's ranges bound a move inside its limits")
}
