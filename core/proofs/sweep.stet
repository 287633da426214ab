// Words for the invariants in sweep.stet.

part of sweep

spec fn Sweep.pairing(self) -> Pairing { Pairing { batch: @batch, side: @side, hazards: @hazards } }

spec fn Sweep.is_own(self, queue: Queue) -> Bool { identical(queue.pairing, @pairing()) }

spec fn Sweep.intrusion_of(self, pair: Pair) -> Intrusion {
  if not @pairing().has(pair) { return no_intrusion }
  intrusion_into(@batch, @side.way(@batch, pair.slot), @hazards[pair.hazard])
}

// Walking this pair would find nothing earlier than what's been found.
spec fn Sweep.is_met(self, found: Found, pair: Pair) -> Bool {
  pair.slot < found.intrusions.size
    and not is_before(@intrusion_of(pair), found.intrusions[pair.slot])
}

spec fn Sweep.has_improved(self, before: Found, now: Found) -> Bool {
  @is_true(now)
    and before.intrusions.size == now.intrusions.size
    and every slot, at in now.intrusions { not is_before(before.intrusions[slot], at) }
}

// A way's earliest intrusion into these hazards is its earliest into the whole sky.
spec fn stand_for(batch: Batch, way: Way, hazards: [Hazard], sky: [Zone]) -> Bool {
  first = earliest(batch, way, sky, sky.size)
  (every hazard in hazards { not is_before(intrusion_into(batch, way, hazard), first) })
    and (first == no_intrusion
      or any hazard in hazards { intrusion_into(batch, way, hazard) == first })
}
