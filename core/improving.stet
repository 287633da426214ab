// Finds which legs from the end of a route are worth taking, whether to corners or to targets.

import ./lanes { Slot, Slots }
import ./mount { max_ticks, to_tick }
import ./route { Cost }
import ./sky { Zone }
import ./sweep { clear_among, first_intrusion }
import ./ways { Batch, Side, Way }

// The way is open, and with its ticks added to `so_far`, it costs less than the best.
pub spec fn improves(so_far: Cost, way: Way, best: Cost) -> Bool {
  way.is_open
    and (so_far.ticks + way.ticks.to_int_clamped(0, max_ticks), so_far.waypoints)
      < (best.ticks, best.waypoints)
}

pub spec fn is_countable(way: Way) -> Bool {
  not way.is_open or way.ticks.to_int(0, max_ticks) is not none
}

// Returns the slots whose ways are clear, and improve on the best cost for that slot. The cost is
// tested first, since it rules out most ways with no search of the sky. The places and their
// suspects are for the sieve.
pub fn improving(
  batch: Batch,
  sky: [Zone],
  side: Side,
  so_far: Cost,
  best: [Cost],
  places: [Size],
  edit suspects: [Size],
) -> Slots {
  require best.size == places.size <= side.slots(), places.all(place => place < suspects.size)
  require 0 <= so_far.ticks <= 1 << 56
  claim every slot in 0..places.size {
    way = side.way(batch, slot)
    result.has(slot)
      == (improves(so_far, way, best[slot]) and first_intrusion(batch, way, sky) is none)
  }

  claim every slot in 0..places.size { is_countable(side.way(batch, slot)) }

  var cheaper = Slots {}
  for slot in side.open.each(places.size) {
    invariant every other: Slot {
      not _rest.has(other) or (side.open.has(other) and other < places.size)
    }

    invariant every other in 0..places.size {
      way = side.way(batch, other)
      cheaper.has(other) == (not _rest.has(other) and improves(so_far, way, best[other]))
        and (_rest.has(other) or is_countable(way))
    }

    cost = Cost { ..so_far, ticks: so_far.ticks + to_tick(side.way(batch, slot).ticks) }
    if cost < best[slot] { cheaper.add(slot) }
  }

  if cheaper.is_empty() { return cheaper }
  clear_among(batch, sky, side, cheaper, places, edit suspects)
}
