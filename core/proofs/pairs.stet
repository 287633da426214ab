// Words for the invariants in pairs.stet.

part of pairs

// Each pair's way is near its hazard, which is of the right kind.
spec fn Pairing.are_near(self, pairs: [Pair], is_circle: Bool) -> Bool {
  every pair in pairs {
    @is_near(pair) and (@hazards[pair.hazard].zone.cone is not none) == is_circle
  }
}

// No entry has been lost, and each is true.
spec fn Pairing.have_grown(self, before: [Entry], now: [Entry]) -> Bool {
  @are_true(now) and every entry in before { now.has(entry) }
}

spec fn Pairing.is_loaded(self, walks: Walks, k: Lane, pair: Pair, is_trimmed: Bool) -> Bool {
  if not @has(pair) { return false }
  walk = Walk(@side.way(@batch, pair.slot), @hazards[pair.hazard])
  identical(walks.get(@batch, k), if is_trimmed { walk.trimmed(@batch) } else { walk })
    and identical(walks.first_tick[k], F64(@hazards[pair.hazard].first_tick))
}

spec fn Pairing.are_finishes_of(self, pairs: [Pair], finishes: Finishes) -> Bool {
  pairs.size <= pairs_at_once and every at, pair in pairs {
    tick = finishes.tick[at / lanes][at % lanes].to_int_clamped(0, max_ticks)
    if has_bit(finishes.inside, at) { @entry_tick(pair) == tick } else { @entry_tick(pair) is none }
  }
}
