// Words for the invariants in sieve.stet.

part of sweep

spec fn Sieve.enters(self, slot: Int, zone: Int) -> Bool {
  0 <= slot < @side.slots()
    and 0 <= zone < @sky.size
    and intrusion_into(@batch, @side.way(@batch, slot), Hazard(@batch, @sky[zone])).tick
      <= max_ticks
}

spec fn Sieve.is_blocked(self, slot: Int) -> Bool {
  opaque

  claim result == any zone in 0..@sky.size { @enters(slot, zone) }

  0 <= slot < @side.slots() and first_intrusion(@batch, @side.way(@batch, slot), @sky) is not none
}

// No way has been added, and only blocked ones have been taken out.
spec fn Sieve.has_sifted(self, before: Slots, now: Slots) -> Bool {
  every slot: Slot {
    if now.has(slot) { before.has(slot) } else { not before.has(slot) or @is_blocked(slot) }
  }
}

// The trial would take nothing more out.
spec fn Sieve.is_met(self, clear: Slots, trial: Trial) -> Bool {
  not (clear.has(trial.slot) and @enters(trial.slot, trial.zone))
}

spec fn Sieve.is_loaded(self, walks: Walks, k: Lane, trial: Trial, is_trimmed: Bool) -> Bool {
  if not (trial.slot < @side.slots() and trial.zone < @sky.size) { return false }
  hazard = Hazard(@batch, @sky[trial.zone])
  walk = Walk(@side.way(@batch, trial.slot), hazard)
  identical(walks.get(@batch, k), if is_trimmed { walk.trimmed(@batch) } else { walk })
    and identical(walks.first_tick[k], F64(hazard.first_tick))
}

spec fn Sieve.is_near(self, trial: Trial) -> Bool {
  trial.slot < @side.slots()
    and trial.zone < @sky.size
    and is_near(@batch, @side.way(@batch, trial.slot), Hazard(@batch, @sky[trial.zone]))
}
