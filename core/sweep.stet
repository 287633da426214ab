// Steps along moves to find the first tick at which each is in forbidden sky. A lane takes one way
// and one zone that it comes near.
//
// A lane doesn't visit every tick. It measures its gap to the zone, and passes over the ticks in
// which it couldn't close that gap. That finds just what visiting them would.

import masks

import ./lanes { Slot, Slots, each_bit, lanes }
import ./move { Intrusion }
import ./near { Near, find_near }
import ./sky { Zone }
import ./solve { Profiles }
import ./walkers { Pair, Walkers }
import ./ways { Batch, Side }

// Rows take their steps in turn, so that each can work while another waits for a result.
const rows_at_once = 8

// What's been found in the sky along one side's ways.
pub type Sweep {
  batch: Batch,
  elevation: [Profiles],
  side: read Side,
  near: List<Near>,
  pub readonly blocked: Slots = Slots {},
  pub readonly intrusions: List<Intrusion>,
}

const no_intrusion = Intrusion { patch: 0, tick: 1 << 54 }

pub fn Sweep.new(batch: Batch, sky: [Zone], elevation: [Profiles], side: Side) -> Sweep {
  Sweep {
    batch,
    elevation,
    side,
    near: find_near(batch, sky, elevation, side),
    intrusions: List.filled(elevation.size * lanes, no_intrusion),
  }
}

// Finds which of the `wanted` ways enter forbidden sky, and where.
pub fn Sweep.walk(edit self, wanted: Slots) {
  var pairs = List<Pair>(), rows = List<Walkers>()
  pairs.reserve(@intrusions.size)
  for is_circle in [true, false] {
    pairs.clear()
    for index, near in @near {
      if (near.zone.cone is not none) == is_circle {
        near.slots.among(wanted).each(slot => pairs.push(Pair { slot, near: index }))
      }
    }

    for some_pairs in pairs.chunks(rows_at_once * lanes) {
      @walk_pairs(some_pairs, is_circle, edit rows)
    }
  }
}

simd fn Sweep.walk_pairs(edit self, pairs: [Pair], is_circle: Bool, edit rows: List<Walkers>) {
  count = pairs.size.ceil_div(lanes)
  rows.grow_to(count, Walkers {})
  for at, pair in pairs {
    rows[at / lanes].load(at % lanes, @batch, @elevation, @side, pair.slot, @near[pair.near])
  }

  for row in 0..count { rows[row].begin(@batch, used: pairs.size - row * lanes) }

  batch = @batch
  var busy = (u64(1) << count) - 1
  while busy != 0 {
    each_bit(busy, row => rows[row].locate(batch))
    if is_circle {
      each_bit(busy, row => rows[row].take_bearing())
      each_bit(busy, row => rows[row].approach_circle(batch))
    } else {
      each_bit(busy, row => rows[row].approach_rectangle(batch))
    }

    var moved: u64 = 0
    each_bit(busy, row => { moved |= u64(rows[row].advance(batch)) << row })
    busy = moved
  }

  var inside: u64 = 0
  for row in 0..count { inside |= u64(rows[row].inside()) << (row * lanes) }
  inside &= ~u64(0) >> (64 - pairs.size)
  while inside != 0 {
    at = masks.first_set_bit(inside)
    inside = masks.clear_first_set_bit(inside)
    @note(pairs[at].slot, Intrusion {
      patch: @near[pairs[at].near].zone.index,
      tick: whole(rows[at / lanes].tick[at % lanes]),
    })
  }
}

inline fn Sweep.note(edit self, slot: Slot, found: Intrusion) {
  known = @intrusions[slot]
  if (found.tick, found.patch) < (known.tick, known.patch) { @intrusions[slot] = found }
  @blocked.add(slot)
}

pub inline fn whole(number: F64) -> Size {
  number.to_int(0, 1 << 53) else panic("a mount's ranges bound a move inside its limits")
}
