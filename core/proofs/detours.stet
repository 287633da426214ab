// Words for the invariants in detours.stet, and the lemma that it chooses last legs rightly.

part of planner

// This is `better_by`, given the last leg.
spec fn improved(route: Frozen<Route>, last_leg: Outcome, best: Outcome) -> Outcome {
  if last_leg is :move(leg) and leg.after(route) is some(detour) and detour.cost() < cost_of(best) {
    :move(detour)
  } else {
    best
  }
}

// The detour by a slot's chosen way, if there is one.
spec fn Choice.outcome(
  self,
  batch: Batch,
  route: Frozen<Route>,
  ways: Ways,
  slot: Slot,
  best: Outcome,
) -> Outcome {
  if slot >= ways.slots() or @neither.has(slot) { return best }
  way = ways.side(@turn(slot)).way(batch, slot)
  detour = move_for(batch, @turn(slot), way).after(route) else return best
  :move(detour)
}

// A way that's no improvement can't be quicker than one that is, so it needn't be swept.
proof fn choice_is_right(
  chosen: Choice,
  batch: Batch,
  sky: [Zone],
  route: Frozen<Route>,
  ways: Ways,
  slot: Slot,
  best: Outcome,
) {
  require slot < ways.slots()

  spec right = ways.clockwise.way(batch, slot)
  spec left = ways.counterclockwise.way(batch, slot)
  spec by_right =
    improves(route.cost(), right, cost_of(best)) and first_intrusion(batch, right, sky) is none
  spec by_left =
    improves(route.cost(), left, cost_of(best)) and first_intrusion(batch, left, sky) is none

  require not (right.is_open and right.is_past_elevation_limit),
    not (left.is_open and left.is_past_elevation_limit)
  require is_countable(right), is_countable(left)
  require chosen.neither.has(slot) == not (by_right or by_left)
  require chosen.clockwise.has(slot) == (by_right and not (by_left and left.is_quicker_than(right)))

  claim identical(
    improved(route, better_of(batch, sky, right, left), best),
    chosen.outcome(batch, route, ways, slot, best),
  )
}
