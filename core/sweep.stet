// Finds the first tick at which each of a side's ways is in forbidden sky, in its move or its stop.
// A lane takes one way and one hazard that it comes near.

part sieve, proofs/sieve, proofs/sweep

import ./lanes { Lane, Slot, Slots, each_bit, group_size, lanes }
import ./mount { max_ticks, to_tick }
import ./move { Intrusion }
import ./near {
  Extent, Hazard, are_in_order, are_all_in, comes_near, find_near, find_near_among, hazards_along,
  is_listed, is_near,
}
import ./sky { Zone }
import ./walk { Walk }
import ./walkers { Finishes, Walks, rows_at_once, walk_rows }
import ./ways { Batch, Side, Way }

// This comes after every real intrusion.
const no_intrusion = Intrusion { patch: 0, tick: max_ticks + 1 }

// Where one way is first found in forbidden sky, whatever else is in its group.
pub spec fn first_intrusion(batch: Batch, way: Way, sky: [Zone]) -> Intrusion? {
  first = earliest(batch, way, sky, sky.size)
  if first.tick <= max_ticks { first } else { none }
}

// The earliest intrusion into the first `count` zones.
spec fn earliest(batch: Batch, way: Way, sky: [Zone], count: Int) -> Intrusion {
  require 0 <= count <= sky.size
  decreases count
  claim every at in 0..count {
    not is_before(intrusion_into(batch, way, Hazard(batch, sky[at])), result)
  }

  claim result == no_intrusion
    or any at in 0..count { result == intrusion_into(batch, way, Hazard(batch, sky[at])) }

  if count == 0 { return no_intrusion }
  (rest, last) = (
    earliest(batch, way, sky, count - 1),
    intrusion_into(batch, way, Hazard(batch, sky[count - 1])),
  )
  if is_before(last, rest) { last } else { rest }
}

spec fn intrusion_into(batch: Batch, way: Way, hazard: Hazard) -> Intrusion {
  opaque

  claim not is_before(result, soonest_into(hazard))
  claim result == no_intrusion or result.tick <= max_ticks

  (walk, is_circle) = (Walk(way, hazard).trimmed(batch), hazard.zone.cone is not none)
  finish = walk.finish(batch, is_circle, F64(hazard.first_tick))
  if is_near(batch, way, hazard) and walk.approach(batch, is_circle, finish).is_inside() {
    Intrusion { patch: hazard.zone.index, tick: finish.to_int_clamped(0, max_ticks) }
  } else {
    no_intrusion
  }
}

inline fn soonest_into(hazard: Hazard) -> Intrusion {
  Intrusion { patch: hazard.zone.index, tick: hazard.first_tick }
}

inline fn is_before(a: Intrusion, b: Intrusion) -> Bool { (a.tick, a.patch) < (b.tick, b.patch) }

// A side's ways, and which of them are near each hazard.
pub type Sweep {
  pub readonly batch: Batch,
  pub readonly sky: [Zone],
  pub readonly side: read Side,
  hazards: List<Hazard>,
  near: List<Slots>,
} where near.size == hazards.size
  claim are_in_order(@hazards)
  claim every slot in 0..@side.slots() {
    stand_for(@batch, @side.way(@batch, slot), @hazards, @sky)
  }
  claim every at, hazard in @hazards {
    every slot in 0..@side.slots() {
      @near[at].has(slot) == is_near(@batch, @side.way(@batch, slot), hazard)
    }
  }

pub fn Sweep.new(batch: Batch, sky: [Zone], side: Side) -> Sweep {
  claim identical(result.batch, batch) and identical(result.sky, sky)
  claim identical(result.side, side)

  hazards = hazards_along(batch, sky, side)

  near = find_near(batch, hazards, side)
  Sweep { batch, sky, side, hazards, near }
}

// The earliest intrusion that's been found for each way.
pub type Found { pub readonly blocked: Slots, pub readonly intrusions: List<Intrusion> }
  where intrusions.size <= group_size
  claim every slot, at in @intrusions {
    @blocked.has(slot) == (at.tick <= max_ticks) and not is_before(no_intrusion, at)
  }

pub fn Sweep.begin(self) -> Found {
  claim result.intrusions.size == @side.slots() and @is_true(result)

  Found { blocked: Slots {}, intrusions: List.filled(@side.slots(), no_intrusion) }
}

// Nothing that's been found is earlier than a way's first intrusion.
pub spec fn Sweep.is_true(self, found: Found) -> Bool {
  found.intrusions.size == @side.slots()
    and every slot, at in found.intrusions { not is_before(at, @earliest_for(slot)) }
}

// A way's first intrusion has been found, if it has one.
pub spec fn Sweep.is_swept(self, found: Found, slot: Int) -> Bool {
  0 <= slot < found.intrusions.size == @side.slots()
    and found.intrusions[slot] == @earliest_for(slot)
}

spec fn Sweep.earliest_for(self, slot: Int) -> Intrusion {
  if not (0 <= slot < @side.slots()) { return no_intrusion }
  earliest(@batch, @side.way(@batch, slot), @sky, @sky.size)
}

// A way, and the index of a hazard that it's near.
data Pair { slot: Slot, hazard: Size }

inline fn Sweep.is_valid(self, pair: Pair) -> Bool {
  pair.slot < @side.slots() and pair.hazard < @hazards.size
}

const pairs_at_once = rows_at_once * lanes

// Finds which of the `wanted` ways enter forbidden sky, and where.
pub fn Sweep.walk(self, wanted: Slots, edit found: Found) {
  require found.intrusions.size == @side.slots()
  proved require @is_true(found)
  claim found.intrusions.size == old found.intrusions.size and @is_true(found)
  claim every slot in 0..found.intrusions.size {
    if wanted.has(slot) or @is_swept(old found, slot) { @is_swept(found, slot) }
  }

  var circles = List<Pair>(), rectangles = List<Pair>(), rows = List<Walks>()
  var pending = wanted
  for at, hazard in @hazards {
    invariant @has_improved(old found, found)
      and @are_near(circles, true)
      and @are_near(rectangles, false)
    invariant every slot in 0..found.intrusions.size {
      every other in 0..@hazards.size {
        pair = Pair { slot, hazard: other }
        if wanted.has(slot) and (other < at or not pending.has(slot)) {
          @is_met(found, pair) or circles.has(pair) or rectangles.has(pair)
        }
      }
    }

    if @near[at].is_empty() { continue }
    if hazard.zone.cone is none {
      @pair_up(at, found, edit pending, edit rectangles)
      @walk_until(pairs_at_once - 1, false, edit rectangles, edit rows, edit found)
    } else {
      @pair_up(at, found, edit pending, edit circles)
      @walk_until(pairs_at_once - 1, true, edit circles, edit rows, edit found)
    }
  }

  @walk_until(0, true, edit circles, edit rows, edit found)
  @walk_until(0, false, edit rectangles, edit rows, edit found)
  prove every slot in 0..found.intrusions.size {
    every other in 0..@hazards.size {
      if wanted.has(slot) { @is_met(found, Pair { slot, hazard: other }) }
    }
  }
}

// Adds a pair for each pending way that's near a hazard.
inline fn Sweep.pair_up(self, at: Size, found: Found, edit pending: Slots, edit pairs: List<Pair>) {
  require at < @hazards.size, found.intrusions.size == @side.slots()
  require pairs.all(pair => @is_valid(pair))
  spec is_circle = @hazards[at].zone.cone is not none
  proved require @are_near(pairs, is_circle)
  claim pairs.all(pair => @is_valid(pair))
  claim @are_near(pairs, is_circle)
  claim every pair in old pairs { pairs.has(pair) }
  claim every slot in 0..found.intrusions.size {
    if (old pending).has(slot) {
      pair = Pair { slot, hazard: at }
      if pending.has(slot) {
        pairs.has(pair) or @is_met(found, pair)
      } else {
        every later in at..@hazards.size { @is_met(found, Pair { slot, hazard: later }) }
      }
    } else {
      not pending.has(slot)
    }
  }

  soonest = soonest_into(@hazards[at])
  for slot in @near[at].among(pending).each(found.intrusions.size) {
    invariant pairs.all(pair => @is_valid(pair))
    invariant @are_near(pairs, is_circle)
    invariant every pair in old pairs { pairs.has(pair) }
    invariant every other: Slot {
      if _rest.has(other) { other < found.intrusions.size and @near[at].has(other) }
    }

    invariant every other in 0..found.intrusions.size {
      if (old pending).has(other) {
        if pending.has(other) {
          _rest.has(other)
            or not @near[at].has(other)
            or pairs.has(Pair { slot: other, hazard: at })
        } else {
          is_before(found.intrusions[other], soonest)
        }
      } else {
        not pending.has(other)
      }
    }

    // The hazards are in order, so a way that's blocked before this one needs no more of them.
    if is_before(found.intrusions[slot], soonest) {
      pending.remove(slot)
    } else {
      pairs.push(Pair { slot, hazard: at })
    }
  }
}

// Walks pairs from the end of the list, until there are no more than `most`.
inline fn Sweep.walk_until(
  self,
  most: Size,
  is_circle: Bool,
  edit pairs: List<Pair>,
  edit rows: List<Walks>,
  edit found: Found,
) {
  require found.intrusions.size == @side.slots()
  require pairs.all(pair => @is_valid(pair))
  proved require @is_true(found), @are_near(pairs, is_circle)
  claim pairs.all(pair => @is_valid(pair))
  claim pairs.size <= most and found.intrusions.size == old found.intrusions.size
  claim @has_improved(old found, found) and @are_near(pairs, is_circle)
  claim every pair in old pairs { pairs.has(pair) or @is_met(found, pair) }

  while pairs.size > most {
    invariant @has_improved(old found, found) and pairs.is_prefix_of(old pairs)

    rest = max(pairs.size - pairs_at_once, 0)
    @walk_pairs(pairs[rest..], is_circle, edit rows, edit found)
    pairs.truncate(rest)
  }
}

simd fn Sweep.walk_pairs(
  self,
  pairs: [Pair],
  is_circle: Bool,
  edit rows: List<Walks>,
  edit found: Found,
) {
  require pairs.size <= pairs_at_once, found.intrusions.size == @side.slots()
  require pairs.all(pair => @is_valid(pair))
  proved require @is_true(found), @are_near(pairs, is_circle)
  claim found.intrusions.size == old found.intrusions.size
  claim @has_improved(old found, found)
  claim every pair in pairs { @is_met(found, pair) }

  count = pairs.size.ceil_div(lanes)
  rows.grow_to(count, Walks {})
  @load(pairs, edit rows[..count])
  finishes = walk_rows(@batch, rows[..count], is_circle)
  @note_finishes(pairs, finishes, edit found)
}

fn Sweep.note_finishes(self, pairs: [Pair], finishes: Finishes, edit found: Found) {
  require pairs.size <= pairs_at_once, found.intrusions.size == @side.slots()
  require pairs.all(pair => @is_valid(pair))
  proved require @is_true(found), @are_finishes_of(pairs, finishes)
  claim found.intrusions.size == old found.intrusions.size
  claim @has_improved(old found, found)
  claim every pair in pairs { @is_met(found, pair) }

  for at in each_bit(finishes.inside, pairs.size) {
    invariant every other in 0..64 {
      if _rest.has(other) { other < pairs.size and has_bit(finishes.inside, other) }
    }

    invariant every other, pair in pairs { _rest.has(other) or @is_met(found, pair) }

    pair = pairs[at]
    tick = to_tick(finishes.tick[at / lanes][at % lanes])
    found.note(pair.slot, Intrusion { patch: @hazards[pair.hazard].zone.index, tick })
  }
}

// Gives a lane to each pair.
inline fn Sweep.load(self, pairs: [Pair], edit rows: [Walks]) {
  require pairs.size <= rows.size * lanes
  require pairs.all(pair => @is_valid(pair))
  claim every at, pair in pairs { @is_loaded(rows[at / lanes], at % lanes, pair, true) }

  batch = @batch
  for at, pair in pairs {
    invariant every done in 0..at {
      @is_loaded(rows[done / lanes], done % lanes, pairs[done], false)
    }

    hazard = @hazards[pair.hazard]
    walk = Walk(@side.way(batch, pair.slot), hazard)
    rows[at / lanes].set(at % lanes, walk, F64(hazard.first_tick))
  }

  for row in 0..rows.size {
    invariant every at, pair in pairs {
      @is_loaded(rows[at / lanes], at % lanes, pair, at / lanes < row)
    }

    rows[row].trim(batch, used: pairs.size - row * lanes)
  }
}

inline fn Found.note(edit self, slot: Slot, intrusion: Intrusion) {
  require slot < @intrusions.size
  proved require intrusion.tick <= max_ticks
  spec before = (old @intrusions)[slot]
  claim @intrusions == (old @intrusions).with_item_at(
    slot,
    if is_before(intrusion, before) { intrusion } else { before },
  )

  if is_before(intrusion, @intrusions[slot]) { @intrusions[slot] = intrusion }
  @blocked.add(slot)
}
