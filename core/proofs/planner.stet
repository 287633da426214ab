// Words for the invariants in planner.stet, and the lemma that `decide` chooses rightly.

part of planner

// The outcome that a slot's two ways call for.
spec fn outcome_in(ways: Ways, batch: Batch, sky: [Zone], slot: Slot) -> Outcome {
  require slot < ways.slots()

  better_of(batch, sky, ways.clockwise.way(batch, slot), ways.counterclockwise.way(batch, slot))
}

// The decision leads to that outcome.
spec fn Decision.is_right(self, batch: Batch, sky: [Zone], ways: Ways, slot: Slot) -> Bool {
  if not (slot < ways.slots()
      and slot < @right_sky.intrusions.size
      and slot < @left_sky.intrusions.size) {
    return false
  }

  right = ways.clockwise.way(batch, slot)
  left = ways.counterclockwise.way(batch, slot)
  if (right.is_open and right.is_past_elevation_limit)
      or (left.is_open and left.is_past_elevation_limit) {
    return true
  }

  answer = outcome_in(ways, batch, sky, slot)
  (if @chosen.clockwise.has(slot) {
    identical(answer, :move(move_for(batch, :clockwise, right)))
  } else {
    true
  })
    and (if @chosen.counterclockwise.has(slot) {
      identical(answer, :move(move_for(batch, :counterclockwise, left)))
    } else {
      true
    })
    and if @obstructed(ways).has(slot) {
      identical(answer, :refused(:obstructed(@obstacles(ways, slot))))
    } else {
      @chosen.clockwise.has(slot)
        or @chosen.counterclockwise.has(slot)
        or answer is :refused(:elevation_limit)
    }
}

// Each outcome is as it was, or else is now right.
spec fn has_improved(before: [Outcome], now: [Outcome], answers: [Outcome]) -> Bool {
  before.size == now.size == answers.size and every place, outcome in now {
    identical(outcome, before[place]) or identical(outcome, answers[place])
  }
}

spec fn has_written(
  before: [Outcome],
  now: [Outcome],
  answers: [Outcome],
  places: [u16],
  chosen: Slots,
) -> Bool {
  has_improved(before, now, answers) and places.size <= group_size and every slot, place in places {
    place < now.size and (not chosen.has(slot) or identical(now[place], answers[place]))
  }
}

spec fn is_writing(
  before: [Outcome],
  now: [Outcome],
  answers: [Outcome],
  places: [u16],
  chosen: Slots,
  left: SlotsLeft,
) -> Bool {
  has_improved(before, now, answers) and every slot: Slot {
    if slot < places.size and chosen.has(slot) {
      places[slot] < now.size
        and (left.has(slot) or identical(now[places[slot]], answers[places[slot]]))
    } else {
      not left.has(slot)
    }
  }
}

// A way that's been found blocked really is. If it's been swept, all that's known of it is right.
spec fn is_known(found: Found, slot: Slot, first: Intrusion?, is_swept: Bool) -> Bool {
  if slot >= found.intrusions.size { return false }
  if not found.blocked.has(slot) { return first is none or not is_swept }
  first is some(at) and (not is_swept or found.intrusions[slot] == at)
}

proof fn decision_is_right(decision: Decision, batch: Batch, sky: [Zone], ways: Ways, slot: Slot) {
  require slot < ways.slots()

  spec right = ways.clockwise.way(batch, slot)
  spec left = ways.counterclockwise.way(batch, slot)
  spec goes_right = decision.chosen.clockwise.has(slot)
  spec goes_left = decision.chosen.counterclockwise.has(slot)
  spec is_right_clear = right.is_open and not decision.right_sky.blocked.has(slot)
  spec is_left_clear = left.is_open and not decision.left_sky.blocked.has(slot)

  require is_known(
    decision.right_sky,
    slot,
    first_intrusion(batch, right, sky),
    right.is_open and not goes_left,
  )
  require is_known(
    decision.left_sky,
    slot,
    first_intrusion(batch, left, sky),
    left.is_open and not goes_right,
  )
  require goes_right == (is_right_clear and not (is_left_clear and left.is_quicker_than(right)))
  require goes_left == (is_left_clear and not goes_right)
  require decision.chosen.neither.has(slot) == not (goes_right or goes_left)

  claim decision.is_right(batch, sky, ways, slot)
}
