// Words for the invariants in sieve.stet.

part of sweep

spec fn enters(batch: Batch, sky: [Zone], side: Side, slot: Int, zone: Int) -> Bool {
  0 <= slot < side.slots()
    and 0 <= zone < sky.size
    and entry_tick(batch, side.way(batch, slot), Hazard(batch, sky[zone])) is not none
}

spec fn is_blocked(batch: Batch, sky: [Zone], side: Side, slot: Int) -> Bool {
  opaque

  claim result == any zone in 0..sky.size { enters(batch, sky, side, slot, zone) }

  0 <= slot < side.slots() and first_intrusion(batch, side.way(batch, slot), sky) is not none
}

// No way has been added, only blocked ones have been taken out, and the rest is as it was.
spec fn Sieve.is_sifted_from(self, before: Sieve) -> Bool {
  identical(@batch, before.batch)
    and identical(@sky, before.sky)
    and identical(@side, before.side)
    and every slot: Slot {
      if @clear.has(slot) {
        before.clear.has(slot)
      } else {
        not before.clear.has(slot) or is_blocked(@batch, @sky, @side, slot)
      }
    }
}

// Holding this way to this zone would take nothing more out.
spec fn Sieve.is_met(self, slot: Slot, zone: Int) -> Bool {
  not (@clear.has(slot) and enters(@batch, @sky, @side, slot, zone))
}

// The queue is for the sieve's ways, and its hazards are these zones.
spec fn Sieve.is_own(self, pairing: Pairing, zones: [Size]) -> Bool {
  identical(pairing.batch, @batch)
    and identical(pairing.side, @side)
    and pairing.hazards.size == zones.size
    and every at, zone in zones {
      zone < @sky.size and identical(pairing.hazards[at], Hazard(@batch, @sky[zone]))
    }
}
