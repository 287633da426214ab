// Steps along moves to find the first tick at which each is in forbidden sky. A lane takes one way
// and one zone that it comes near.
//
// A lane doesn't visit every tick. It measures its gap to the zone, and passes over the ticks in
// which it couldn't close that gap. That finds just what visiting them would.

import masks

import ./lanes { Slot, Slots, group_size, lanes }
import ./move { Intrusion }
import ./near { Near, find_near }
import ./sky { Zone }
import ./solve { Profiles }
import ./walkers { Pair, Walkers }
import ./ways { Batch, Side }

// Rows take their steps in turn, so that each can work while another waits for a result.
const rows_at_once = 8

// What's been found in the sky along one side's ways.
pub type Sweep {
  batch: Batch,
  elevation: [Profiles],
  side: read Side,
  near: List<Near>,
  pub readonly blocked: Slots = Slots {},
  pub readonly intrusions: List<Intrusion>,
}

const no_intrusion = Intrusion { patch: 0, tick: 1 << 54 }

pub fn Sweep.new(batch: Batch, sky: [Zone], elevation: [Profiles], side: Side) -> Sweep {
  Sweep {
    batch,
    elevation,
    side,
    near: find_near(batch, sky, elevation, side),
    intrusions: List.filled(elevation.size * lanes, no_intrusion),
  }
}

// Finds which of the `wanted` ways enter forbidden sky, and where.
pub fn Sweep.walk(edit self, wanted: Slots) {
  var pairs = List<Pair>(), rows = List<Walkers>()
  for is_circle in [true, false] {
    pairs.clear()
    for index, near in @near {
      if (near.zone.cone is not none) == is_circle {
        near.slots.among(wanted).each(slot => pairs.push(Pair { slot, near: index }))
      }
    }

    for some_pairs in pairs.chunks(rows_at_once * lanes) {
      @walk_pairs(some_pairs, is_circle, edit rows)
    }
  }
}

simd fn Sweep.walk_pairs(edit self, pairs: [Pair], is_circle: Bool, edit rows: List<Walkers>) {
  rows.clear()
  for row in pairs.chunks(lanes) { rows.push(Walkers(@batch, @elevation, @side, @near, row)) }

  var busy = (u64(1) << rows.size) - 1
  while busy != 0 {
    var waiting = busy
    while waiting != 0 {
      row = masks.first_set_bit(waiting)
      waiting = masks.clear_first_set_bit(waiting)
      is_done = if is_circle {
        rows[row].step_to_circle(@batch)
      } else {
        rows[row].step_to_rectangle(@batch)
      }

      busy &= ~(u64(is_done) << row)
    }
  }

  var inside: u64 = 0
  for row, walkers in rows { inside |= u64(walkers.inside) << (row * lanes) }
  inside &= ~u64(0) >> (64 - pairs.size)
  while inside != 0 {
    at = masks.first_set_bit(inside)
    inside = masks.clear_first_set_bit(inside)
    @note(pairs[at].slot, Intrusion {
      patch: @near[pairs[at].near].zone.index,
      tick: whole(rows[at / lanes].tick[at % lanes]),
    })
  }
}

inline fn Sweep.note(edit self, slot: Slot, found: Intrusion) {
  known = @intrusions[slot]
  if (found.tick, found.patch) < (known.tick, known.patch) { @intrusions[slot] = found }
  @blocked.add(slot)
}

pub inline fn whole(number: F64) -> Size {
  number.to_int(0, 1 << 53) else panic("a mount's ranges bound a move inside its limits")
}
