// Words for the invariants in planner.stet.

part of planner

spec fn needs_slot(batch: Batch, target: Pointing) -> Bool {
  batch.screen(target) is none and batch.may_reach(target)
}

// The outcome that a slot's two ways call for.
spec fn outcome_in(ways: Ways, batch: Batch, hazards: [Hazard], slot: Slot) -> Outcome {
  require slot < ways.elevation.size * lanes

  better_of(
    batch,
    hazards,
    ways.clockwise.way(batch, ways.elevation, slot),
    ways.counterclockwise.way(batch, ways.elevation, slot),
  )
}

// The decision leads to that outcome.
spec fn Decision.is_right(self, batch: Batch, hazards: [Hazard], ways: Ways, slot: Slot) -> Bool {
  if not (slot < ways.elevation.size * lanes
      and slot < @right_sky.intrusions.size
      and slot < @left_sky.intrusions.size) {
    return false
  }

  right = ways.clockwise.way(batch, ways.elevation, slot)
  left = ways.counterclockwise.way(batch, ways.elevation, slot)
  if (right.is_open and right.is_past_elevation_limit)
      or (left.is_open and left.is_past_elevation_limit) {
    return true
  }

  answer = outcome_in(ways, batch, hazards, slot)
  (if @chosen.clockwise.has(slot) {
    identical(answer, :move(move_for(batch, :clockwise, right)))
  } else {
    true
  })
    and (if @chosen.counterclockwise.has(slot) {
      identical(answer, :move(move_for(batch, :counterclockwise, left)))
    } else {
      true
    })
    and if @obstructed(ways).has(slot) {
      identical(answer, :refused(:obstructed(@obstacles(ways, slot))))
    } else {
      @chosen.clockwise.has(slot)
        or @chosen.counterclockwise.has(slot)
        or answer is :refused(:elevation_limit)
    }
}

// Each outcome is as it was, or else is now right.
spec fn has_improved(before: [Outcome], now: [Outcome], answers: [Outcome]) -> Bool {
  before.size == now.size == answers.size and every place, outcome in now {
    identical(outcome, before[place]) or identical(outcome, answers[place])
  }
}

spec fn has_written(
  before: [Outcome],
  now: [Outcome],
  answers: [Outcome],
  places: [u16],
  chosen: Slots,
) -> Bool {
  has_improved(before, now, answers) and places.size <= group_size and every slot, place in places {
    place < now.size and (not chosen.has(slot) or identical(now[place], answers[place]))
  }
}

spec fn is_writing(
  before: [Outcome],
  now: [Outcome],
  answers: [Outcome],
  places: [u16],
  chosen: Slots,
  left: SlotsLeft,
) -> Bool {
  has_improved(before, now, answers) and every slot: Slot {
    if slot < places.size and chosen.has(slot) {
      places[slot] < now.size
        and (left.has(slot) or identical(now[places[slot]], answers[places[slot]]))
    } else {
      not left.has(slot)
    }
  }
}
