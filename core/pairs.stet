// Walks ways toward hazards, for the sweep and the sieve. They pair a way with each hazard that
// they want it held to, and a lane takes one pair.

part proofs/pairs

import ./lanes { Lane, Slot, each_bit, lanes }
import ./mount { Tick, max_ticks, to_tick }
import ./near { Hazard, is_near }
import ./walk { Walk }
import ./walkers { Finishes, Walks, rows_at_once, walk_rows }
import ./ways { Batch, Side, Way }

pub const pairs_at_once = rows_at_once * lanes

// The first tick at which one way is found in a hazard, whatever is in the other lanes.
pub spec fn entry_tick(batch: Batch, way: Way, hazard: Hazard) -> Tick? {
  opaque

  claim if result is some(tick) { tick >= hazard.first_tick and is_near(batch, way, hazard) }

  (walk, is_circle) = (Walk(way, hazard).trimmed(batch), hazard.zone.cone is not none)
  finish = walk.finish(batch, is_circle, F64(hazard.first_tick))
  if is_near(batch, way, hazard) and walk.approach(batch, is_circle, finish).is_inside() {
    finish.to_int_clamped(0, max_ticks)
  } else {
    none
  }
}

// A way's slot, and the index of a hazard that it's near.
pub data Pair { slot: Slot, hazard: Size }

// A pair whose way enters its hazard, and the tick at which it does.
pub data Entry { pair: Pair, tick: Tick }

// The ways and the hazards that pairs refer to.
pub data Pairing { batch: read Batch, side: read Side, hazards: [Hazard] }

pub inline fn Pairing.has(self, pair: Pair) -> Bool {
  pair.slot < @side.slots() and pair.hazard < @hazards.size
}

pub spec fn Pairing.is_near(self, pair: Pair) -> Bool {
  @has(pair) and is_near(@batch, @side.way(@batch, pair.slot), @hazards[pair.hazard])
}

pub spec fn Pairing.entry_tick(self, pair: Pair) -> Tick? {
  if not @has(pair) { return none }
  entry_tick(@batch, @side.way(@batch, pair.slot), @hazards[pair.hazard])
}

// If the pair has an entry, it's one of these.
pub spec fn Pairing.is_reported(self, entries: [Entry], pair: Pair) -> Bool {
  @entry_tick(pair) is not some(tick) or entries.has(Entry { pair, tick })
}

pub spec fn Pairing.are_true(self, entries: [Entry]) -> Bool {
  every entry in entries { @entry_tick(entry.pair) == entry.tick }
}

// Pairs that are waiting for lanes. Circles and rectangles are walked apart.
pub type Queue {
  pub readonly pairing: Pairing,
  circles: List<Pair> = [],
  rectangles: List<Pair> = [],
  rows: List<Walks> = [],

  // What the latest walk found.
  pub readonly entries: List<Entry> = [],
} where circles.all(pair => pairing.has(pair)) and rectangles.all(pair => pairing.has(pair))
  claim @pairing.are_near(@circles, true) and @pairing.are_near(@rectangles, false)

pub spec fn Queue.has(self, pair: Pair) -> Bool { @circles.has(pair) or @rectangles.has(pair) }

pub inline fn Queue.new(batch: Batch, side: Side, hazards: [Hazard]) -> Queue {
  claim identical(result.pairing, Pairing { batch, side, hazards })

  Queue { pairing: Pairing { batch, side, hazards } }
}

pub inline fn Queue.add(edit self, pair: Pair) {
  require @pairing.has(pair)
  proved require @pairing.is_near(pair)
  claim identical(@pairing, old @pairing)
  claim every other: Pair { @has(other) == (other == pair or (old self).has(other)) }

  if @pairing.hazards[pair.hazard].zone.cone is none {
    @rectangles.push(pair)
  } else {
    @circles.push(pair)
  }
}

// Walks pairs until no more than `most` of each kind are left.
pub inline fn Queue.walk_until(edit self, most: Size) {
  claim identical(@pairing, old @pairing)
  claim @entries.all(entry => @pairing.has(entry.pair))
  claim @pairing.are_true(@entries)
  claim every pair: Pair {
    if (old self).has(pair) {
      (most > 0 and @has(pair)) or @pairing.is_reported(@entries, pair)
    }
  }

  @entries.clear()
  @pairing.walk_kind(most, true, edit @circles, edit @rows, edit @entries)
  @pairing.walk_kind(most, false, edit @rectangles, edit @rows, edit @entries)
}

// Takes pairs from the end of the list.
inline fn Pairing.walk_kind(
  self,
  most: Size,
  is_circle: Bool,
  edit pairs: List<Pair>,
  edit rows: List<Walks>,
  edit entries: List<Entry>,
) {
  require pairs.all(pair => @has(pair)), entries.all(entry => @has(entry.pair))
  proved require @are_near(pairs, is_circle), @are_true(entries)
  claim pairs.all(pair => @has(pair))
  claim entries.all(entry => @has(entry.pair))
  claim pairs.size <= most and @are_near(pairs, is_circle)
  claim @have_grown(old entries, entries)
  claim every pair in old pairs { pairs.has(pair) or @is_reported(entries, pair) }

  while pairs.size > most {
    invariant @have_grown(old entries, entries) and pairs.is_prefix_of(old pairs)

    entries.reserve(pairs.size)
    rest = max(pairs.size - pairs_at_once, 0)
    @walk(pairs[rest..], is_circle, edit rows, edit entries)
    pairs.truncate(rest)
  }
}

simd fn Pairing.walk(
  self,
  pairs: [Pair],
  is_circle: Bool,
  edit rows: List<Walks>,
  edit entries: List<Entry>,
) {
  require pairs.size <= pairs_at_once
  require pairs.all(pair => @has(pair)), entries.all(entry => @has(entry.pair))
  proved require @are_near(pairs, is_circle), @are_true(entries)
  claim entries.all(entry => @has(entry.pair))
  claim @have_grown(old entries, entries)
  claim every pair in pairs { @is_reported(entries, pair) }

  count = pairs.size.ceil_div(lanes)
  rows.grow_to(count, Walks {})
  @load(pairs, edit rows[..count])
  finishes = walk_rows(@batch, rows[..count], is_circle)
  prove @are_finishes_of(pairs, finishes)

  for at in each_bit(finishes.inside, pairs.size) {
    invariant every other in 0..64 {
      if _rest.has(other) { other < pairs.size and has_bit(finishes.inside, other) }
    }

    invariant every other, pair in pairs { _rest.has(other) or @is_reported(entries, pair) }

    entries.push(Entry { pair: pairs[at], tick: to_tick(finishes.tick[at / lanes][at % lanes]) })
  }
}

// Gives a lane to each pair.
inline fn Pairing.load(self, pairs: [Pair], edit rows: [Walks]) {
  require pairs.size <= rows.size * lanes
  require pairs.all(pair => @has(pair))
  claim every at, pair in pairs { @is_loaded(rows[at / lanes], at % lanes, pair, true) }

  batch = @batch
  for at, pair in pairs {
    invariant every done in 0..at {
      @is_loaded(rows[done / lanes], done % lanes, pairs[done], false)
    }

    hazard = @hazards[pair.hazard]
    walk = Walk(@side.way(batch, pair.slot), hazard)
    rows[at / lanes].set(at % lanes, walk, F64(hazard.first_tick))
  }

  for row in 0..rows.size {
    invariant every at, pair in pairs {
      @is_loaded(rows[at / lanes], at % lanes, pair, at / lanes < row)
    }

    rows[row].trim(batch, used: pairs.size - row * lanes)
  }
}
