// Finds the first tick at which each of a side's ways is in forbidden sky, in its move or its stop.

part sieve, proofs/sieve, proofs/sweep

import ./corners { Corner }
import ./lanes { Slot, Slots, group_size }
import ./mount { max_ticks }
import ./move { Intrusion }
import ./near {
  Extent, Hazard, are_in_order, comes_near, ending_in_is_near, find_near, hazards_along, is_near,
}
import ./pairs { Entry, Pair, Pairing, Queue, entry_tick, pairs_at_once }
import ./sky { Zone }
import ./walk { finishes_inside }
import ./ways { Batch, Side, Way, leg_rests, leg_to }

// This comes after every real intrusion.
const no_intrusion = Intrusion { patch: 0, tick: max_ticks + 1 }

// Where one way is first found in forbidden sky, whatever else is in its group.
pub spec fn first_intrusion(batch: Batch, way: Way, sky: [Zone]) -> Intrusion? {
  first = earliest(batch, way, sky, sky.size)
  if first.tick <= max_ticks { first } else { none }
}

// A leg to a place that a zone holds is found to enter forbidden sky.
pub proof fn legs_into_zones_are_blocked(batch: Batch, sky: [Zone], corner: Corner, at: Size) {
  spec way = leg_to(batch, corner)

  require batch.is_usable(), corner.azimuth.abs() <= 3600.0, corner.elevation.abs() <= 3600.0
  require way.ticks.to_int_clamped(0, max_ticks) < max_ticks
  require at < sky.size, sky[at].holds(corner.azimuth, corner.elevation)

  claim first_intrusion(batch, way, sky) is not none

  hazard = Hazard(batch, sky[at])
  leg_rests(batch, corner)
  ending_in_is_near(batch, way, corner.azimuth, corner.elevation, hazard)
  finishes_inside(batch, way, corner.azimuth, corner.elevation, hazard, F64(hazard.first_tick))
  prove entry_tick(batch, way, hazard) is not none
}

// The earliest intrusion into the first `count` zones.
spec fn earliest(batch: Batch, way: Way, sky: [Zone], count: Int) -> Intrusion {
  require 0 <= count <= sky.size
  decreases count
  claim every at in 0..count {
    not is_before(intrusion_into(batch, way, Hazard(batch, sky[at])), result)
  }

  claim result == no_intrusion
    or any at in 0..count { result == intrusion_into(batch, way, Hazard(batch, sky[at])) }

  if count == 0 { return no_intrusion }
  (rest, last) = (
    earliest(batch, way, sky, count - 1),
    intrusion_into(batch, way, Hazard(batch, sky[count - 1])),
  )
  if is_before(last, rest) { last } else { rest }
}

spec fn intrusion_into(batch: Batch, way: Way, hazard: Hazard) -> Intrusion {
  opaque

  claim not is_before(result, soonest_into(hazard))
  claim result == no_intrusion or result.tick <= max_ticks

  tick = entry_tick(batch, way, hazard) else return no_intrusion
  Intrusion { patch: hazard.zone.index, tick }
}

inline fn soonest_into(hazard: Hazard) -> Intrusion {
  Intrusion { patch: hazard.zone.index, tick: hazard.first_tick }
}

inline fn is_before(a: Intrusion, b: Intrusion) -> Bool { (a.tick, a.patch) < (b.tick, b.patch) }

// A side's ways, and which of them are near each hazard.
pub type Sweep {
  pub readonly batch: Batch,
  pub readonly sky: [Zone],
  pub readonly side: read Side,
  hazards: List<Hazard>,
  near: List<Slots>,
} where near.size == hazards.size
  claim are_in_order(@hazards)
  claim every slot in 0..@side.slots() {
    stand_for(@batch, @side.way(@batch, slot), @hazards, @sky)
  }
  claim every at, hazard in @hazards {
    every slot in 0..@side.slots() {
      @near[at].has(slot) == is_near(@batch, @side.way(@batch, slot), hazard)
    }
  }

pub fn Sweep.new(batch: Batch, sky: [Zone], side: Side) -> Sweep {
  claim identical(result.batch, batch) and identical(result.sky, sky)
  claim identical(result.side, side)

  hazards = hazards_along(batch, sky, side)

  near = find_near(batch, hazards, side, Slots.all())
  Sweep { batch, sky, side, hazards, near }
}

// The earliest intrusion that's been found for each way.
pub type Found { pub readonly blocked: Slots, pub readonly intrusions: List<Intrusion> }
  where intrusions.size <= group_size
  claim every slot, at in @intrusions {
    @blocked.has(slot) == (at.tick <= max_ticks) and not is_before(no_intrusion, at)
  }

pub fn Sweep.begin(self) -> Found {
  claim result.intrusions.size == @side.slots() and @is_true(result)

  Found { blocked: Slots {}, intrusions: List.filled(@side.slots(), no_intrusion) }
}

// Nothing that's been found is earlier than a way's first intrusion.
pub spec fn Sweep.is_true(self, found: Found) -> Bool {
  found.intrusions.size == @side.slots()
    and every slot, at in found.intrusions { not is_before(at, @earliest_for(slot)) }
}

// A way's first intrusion has been found, if it has one.
pub spec fn Sweep.is_swept(self, found: Found, slot: Int) -> Bool {
  0 <= slot < found.intrusions.size == @side.slots()
    and found.intrusions[slot] == @earliest_for(slot)
}

spec fn Sweep.earliest_for(self, slot: Int) -> Intrusion {
  if not (0 <= slot < @side.slots()) { return no_intrusion }
  earliest(@batch, @side.way(@batch, slot), @sky, @sky.size)
}

// Finds which of the `wanted` ways enter forbidden sky, and where.
pub fn Sweep.walk(self, wanted: Slots, edit found: Found) {
  require found.intrusions.size == @side.slots()
  proved require @is_true(found)
  claim found.intrusions.size == old found.intrusions.size and @is_true(found)
  claim every slot in 0..found.intrusions.size {
    if wanted.has(slot) or @is_swept(old found, slot) { @is_swept(found, slot) }
  }

  if wanted.is_empty() { return }

  var queue = Queue(@batch, @side, @hazards), pending = wanted
  for at in 0..@hazards.size {
    invariant @has_improved(old found, found) and @is_own(queue)
    invariant every slot in 0..found.intrusions.size {
      every other in 0..@hazards.size {
        pair = Pair { slot, hazard: other }
        if wanted.has(slot) and (other < at or not pending.has(slot)) {
          @is_met(found, pair) or queue.has(pair)
        }
      }
    }

    if @near[at].is_empty() { continue }
    @pair_up(at, found, edit pending, edit queue)
    queue.walk_until(pairs_at_once - 1)
    @note(queue.entries, edit found)
  }

  queue.walk_until(0)
  @note(queue.entries, edit found)
  prove every slot in 0..found.intrusions.size {
    every other in 0..@hazards.size {
      if wanted.has(slot) { @is_met(found, Pair { slot, hazard: other }) }
    }
  }
}

// Adds a pair for each pending way that's near a hazard.
inline fn Sweep.pair_up(self, at: Size, found: Found, edit pending: Slots, edit queue: Queue) {
  require at < @hazards.size, found.intrusions.size == @side.slots()
  require queue.pairing.hazards.size == @hazards.size, queue.pairing.side.slots() == @side.slots()
  proved require @is_own(queue)
  claim identical(queue.pairing, old queue.pairing)
  claim every pair: Pair {
    if (old queue).has(pair) { queue.has(pair) }
  }

  claim every slot in 0..found.intrusions.size {
    if (old pending).has(slot) {
      pair = Pair { slot, hazard: at }
      if pending.has(slot) {
        queue.has(pair) or @is_met(found, pair)
      } else {
        every later in at..@hazards.size { @is_met(found, Pair { slot, hazard: later }) }
      }
    } else {
      not pending.has(slot)
    }
  }

  soonest = soonest_into(@hazards[at])
  for slot in @near[at].among(pending).each(found.intrusions.size) {
    invariant every other: Slot {
      if _rest.has(other) { other < found.intrusions.size and @near[at].has(other) }
    }

    invariant every other in 0..found.intrusions.size {
      if (old pending).has(other) {
        if pending.has(other) {
          _rest.has(other)
            or not @near[at].has(other)
            or queue.has(Pair { slot: other, hazard: at })
        } else {
          is_before(found.intrusions[other], soonest)
        }
      } else {
        not pending.has(other)
      }
    }

    // The hazards are in order, so a way that's blocked before this one needs no more of them.
    if is_before(found.intrusions[slot], soonest) {
      pending.remove(slot)
    } else {
      queue.add(Pair { slot, hazard: at })
    }
  }
}

inline fn Sweep.note(self, entries: [Entry], edit found: Found) {
  require found.intrusions.size == @side.slots()
  require entries.all(
    entry => entry.pair.slot < @side.slots() and entry.pair.hazard < @hazards.size
  )
  proved require @is_true(found), @pairing().are_true(entries)
  claim found.intrusions.size == old found.intrusions.size and @has_improved(old found, found)
  claim every pair: Pair {
    if pair.slot < @side.slots() and @pairing().is_reported(entries, pair) { @is_met(found, pair) }
  }

  for at, entry in entries {
    invariant @has_improved(old found, found)
    invariant every done in 0..at { @is_met(found, entries[done].pair) }

    patch = @hazards[entry.pair.hazard].zone.index
    found.note(entry.pair.slot, Intrusion { patch, tick: entry.tick })
  }
}

inline fn Found.note(edit self, slot: Slot, intrusion: Intrusion) {
  require slot < @intrusions.size
  proved require intrusion.tick <= max_ticks
  spec before = (old @intrusions)[slot]
  claim @intrusions == (old @intrusions).with_item_at(
    slot,
    if is_before(intrusion, before) { intrusion } else { before },
  )

  if is_before(intrusion, @intrusions[slot]) { @intrusions[slot] = intrusion }
  @blocked.add(slot)
}
