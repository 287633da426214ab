// Words for the invariants in sweep.stet.

part of sweep

spec fn Sweep.intrusion_of(self, pair: Pair) -> Intrusion {
  if not @is_valid(pair) { return no_intrusion }
  intrusion_into(@batch, @side.way(@batch, pair.slot), @hazards[pair.hazard])
}

// Walking this pair would find nothing earlier than what's been found.
spec fn Sweep.is_met(self, found: Found, pair: Pair) -> Bool {
  pair.slot < found.intrusions.size
    and not is_before(@intrusion_of(pair), found.intrusions[pair.slot])
}

spec fn Sweep.has_improved(self, before: Found, now: Found) -> Bool {
  @is_true(now)
    and before.intrusions.size == now.intrusions.size
    and every slot, at in now.intrusions { not is_before(before.intrusions[slot], at) }
}

// Each pair's way is near its hazard, which is of the right kind.
spec fn Sweep.are_near(self, pairs: [Pair], is_circle: Bool) -> Bool {
  every pair in pairs {
    @is_valid(pair)
      and @near[pair.hazard].has(pair.slot)
      and (@hazards[pair.hazard].zone.cone is not none) == is_circle
  }
}

spec fn Sweep.is_loaded(self, walks: Walks, k: Lane, pair: Pair, is_trimmed: Bool) -> Bool {
  if not @is_valid(pair) { return false }
  walk = Walk(@side.way(@batch, pair.slot), @hazards[pair.hazard])
  identical(walks.get(@batch, k), if is_trimmed { walk.trimmed(@batch) } else { walk })
    and identical(walks.first_tick[k], F64(@hazards[pair.hazard].first_tick))
}

spec fn Sweep.are_finishes_of(self, pairs: [Pair], finishes: Finishes) -> Bool {
  pairs.size <= pairs_at_once and every at, pair in pairs {
    tick = finishes.tick[at / lanes][at % lanes].to_int_clamped(0, max_ticks)
    @is_valid(pair)
      and @intrusion_of(pair)
        == if has_bit(finishes.inside, at) {
          Intrusion { patch: @hazards[pair.hazard].zone.index, tick }
        } else {
          no_intrusion
        }
  }
}

// A way's earliest intrusion into these hazards is its earliest into the whole sky.
spec fn stand_for(batch: Batch, way: Way, hazards: [Hazard], sky: [Zone]) -> Bool {
  first = earliest(batch, way, sky, sky.size)
  (every hazard in hazards { not is_before(intrusion_into(batch, way, hazard), first) })
    and (first == no_intrusion
      or any hazard in hazards { intrusion_into(batch, way, hazard) == first })
}
