// Gives a detour to each target whose move is closed by forbidden sky, if that's an improvement.
// The routes to the waypoints are found once for a batch. Each group of targets then tries the
// routes in turn, with a last leg from the end of each, which is planned like any direct move.
//
// A target's place is its index in its group. Only some need a last leg from a given route, and
// each of those is given a slot, so `places` says whose way is in each slot.

part of planner

// Detours are tried for the target.
internal spec fn Planner.steers(self, start: Pointing, target: Pointing) -> Bool {
  batch = @batch_from(start)
  not @corners.is_empty()
    and is_blocked(outcome_for(batch, [], target), outcome_for(batch, @sky, target))
}

// The direct outcome from a waypoint, to where the target is when the mount gets there.
internal spec fn Planner.last_leg(self, from: Waypoint, target: Pointing) -> Outcome {
  seconds = F64(from.tick) / @mount.ticks_per_second
  outcome_for(@batch_from(from.pointing()), @sky, drifted(target, seconds))
}

internal spec fn Planner.detour_by(self, route: Frozen<Route>, target: Pointing) -> Move? {
  opaque

  claim if result is some(detour) {
    identical(detour.route, some(route)) and detour.ticks >= route.end.tick
  }

  :move(last_leg) = @last_leg(route.end, target) else return none
  last_leg.after(route)
}

// The first of least cost, of a direct outcome and the detours by the first `count` routes.
internal spec fn Planner.best_by(
  self,
  routes: [Frozen<Route>],
  count: Int,
  target: Pointing,
  direct: Outcome,
) -> Outcome {
  require 0 <= count <= routes.size
  decreases count
  claim identical(result, direct)
    or (result is :move(move)
      and move.cost() < cost_of(direct)
      and any at in 0..count { identical(@detour_by(routes[at], target), some(move)) })
  claim every at in 0..count {
    @detour_by(routes[at], target) is not some(detour) or cost_of(result) <= detour.cost()
  }

  if count == 0 { return direct }
  @better_by(routes[count - 1], target, @best_by(routes, count - 1, target, direct))
}

internal spec fn Planner.better_by(
  self,
  route: Frozen<Route>,
  target: Pointing,
  best: Outcome,
) -> Outcome {
  if @detour_by(route, target) is some(detour) and detour.cost() < cost_of(best) {
    :move(detour)
  } else {
    best
  }
}

// The quickest route to each waypoint that has one.
internal fn Planner.routes(self, start: Pointing) -> List<Frozen<Route>> {
  claim every route in result { is_route(@mount, @sky, start, route.value) }

  // No leg from forbidden sky is clear.
  if @sky.any(zone => zone.buries(start.azimuth, start.elevation)) { return [] }
  routes_from(@mount, @sky, start, unburied(@corners, @sky, start.azimuth))
}

// The outcomes start as the direct ones.
fn Planner.steer(self, start: Pointing, targets: [Pointing], edit outcomes: [Outcome]) {
  require targets.size == outcomes.size
  spec batch = @batch_from(start)
  proved require not @corners.is_empty(),
    every place, target in targets { identical(outcomes[place], outcome_for(batch, @sky, target)) }
  claim every place, target in targets { @is_outcome(start, target, outcomes[place]) }

  needs_detour = find_blocked(@batch_from(start), targets, outcomes)
  if not needs_detour.has(true) { return }

  routes = @routes(start)
  outcomes.parallel_chunks(group_size, (first, edit group) => {
    invariant every place, target in targets {
      direct = outcome_for(batch, @sky, target)
      identical(
        outcomes[place],
        if place < first and needs_detour[place] {
          @best_by(routes, routes.size, target, direct)
        } else {
          direct
        },
      )
    }

    end = first + group.size
    @steer_group(routes, targets[first..end], places_of(needs_detour[first..end]), edit group)
  })
}

// Returns a flag for each target, which says whether its move is blocked.
fn find_blocked(batch: Batch, targets: [Pointing], outcomes: [Outcome]) -> List<Bool> {
  require targets.size == outcomes.size
  claim result.size == targets.size
  claim every place, target in targets {
    result[place] == is_blocked(outcome_for(batch, [], target), outcomes[place])
  }

  var flags = List.filled(targets.size, false)
  flags.parallel_chunks(group_size, (first, edit group) => {
    in_open_sky = open_sky_outcomes(batch, targets[first..first + group.size])
    for at in 0..group.size {
      group[at] = is_blocked(in_open_sky[at], outcomes[first + at])
    }
  })

  flags
}

// Whether a target would get a move with no patches, and forbidden sky closes that move.
inline fn is_blocked(in_open_sky: Outcome, direct: Outcome) -> Bool {
  :move(wanted) = in_open_sky else return false
  direct is not :move(given) or given.turn != wanted.turn
}

fn open_sky_outcomes(batch: Batch, targets: [Pointing]) -> List<Outcome> {
  require targets.size <= group_size
  claim result.size == targets.size
  claim every place, target in targets { identical(result[place], outcome_for(batch, [], target)) }

  var outcomes = List.filled_by(targets.size, _ => Outcome.refused(:elevation_limit))
  plan_group(batch, [], targets, edit outcomes)
  outcomes
}

fn places_of(flags: [Bool]) -> List<Size> {
  claim result.size <= flags.size and result.all(place => place < flags.size)
  claim every place in 0..flags.size { result.has(place) == flags[place] }

  var places = List<Size>()
  for place in 0..flags.size {
    if flags[place] { places.push(place) }
  }

  places
}

// For each place in a group, the sieve's suspect in each turning direction.
data Suspects { clockwise: [Size; group_size], counterclockwise: [Size; group_size] }

// Tries every route for the targets at these places.
fn Planner.steer_group(
  self,
  routes: [Frozen<Route>],
  targets: [Pointing],
  places: [Size],
  edit outcomes: [Outcome],
) {
  require targets.size == outcomes.size <= group_size, places.size <= targets.size
  require places.all(place => place < targets.size)
  claim every place, target in targets {
    direct = (old outcomes)[place]
    identical(
      outcomes[place],
      if places.has(place) { @best_by(routes, routes.size, target, direct) } else { direct },
    )
  }

  if places.is_empty() { return }

  var suspects = Suspects { clockwise: [0; group_size], counterclockwise: [0; group_size] }
  for route in routes {
    @try_route(route, targets, places, edit suspects, edit outcomes)
  }
}

// Tries a last leg from the end of a route to the target at each of these places.
fn Planner.try_route(
  self,
  route: Frozen<Route>,
  targets: [Pointing],
  places: [Size],
  edit suspects: Suspects,
  edit outcomes: [Outcome],
) {
  require targets.size == outcomes.size <= group_size, places.size <= targets.size
  require places.all(place => place < targets.size)
  claim every place, target in targets {
    before = (old outcomes)[place]
    identical(
      outcomes[place],
      if places.has(place) { @better_by(route, target, before) } else { before },
    )
  }

  // A last leg can only help if the route costs less than the target's outcome so far.
  var hopeful = places.filter(place => route.cost() < cost_of(outcomes[place]))
  if hopeful.is_empty() { return }

  seconds = F64(route.end.tick) / @mount.ticks_per_second
  batch = @batch_from(route.end.pointing())
  hopeful.retain(place => needs_slot(batch, drifted(targets[place], seconds)))
  later = hopeful.map(place => drifted(targets[place], seconds))
  prove every place, target in targets {
    if places.has(place) and not hopeful.has(place) {
      identical(@better_by(route, target, outcomes[place]), outcomes[place])
    }
  }

  spec answers =
    range_list(0, targets.size).map(place => @better_by(route, targets[place], outcomes[place]))
  prove every slot, place in hopeful {
    identical(
      answers[place],
      improved(route, outcome_for(batch, @sky, later[slot]), outcomes[place]),
    )
  }

  @try_last_legs(batch, route, later, hopeful, proof_only(answers), edit suspects, edit outcomes)
}

// Each target is where it will be at the route's end, and has its outcome at one of the places.
fn Planner.try_last_legs(
  self,
  batch: Batch,
  route: Frozen<Route>,
  targets: [Pointing],
  places: [Size],
  answers: ProofOnly<List<Outcome>>,
  edit suspects: Suspects,
  edit outcomes: [Outcome],
) {
  require targets.size == places.size <= group_size, outcomes.size <= group_size
  require places.all(place => place < outcomes.size)
  proved require answers.size == outcomes.size,
    every target in targets { needs_slot(batch, target) },
    every slot, place in places {
      identical(
        answers[place],
        improved(route, outcome_for(batch, @sky, targets[slot]), outcomes[place]),
      )
    }

  claim every place, outcome in outcomes {
    identical(outcome, if places.has(place) { answers[place] } else { (old outcomes)[place] })
  }

  ways = Ways(batch, targets, List.filled_by(targets.size, slot => u16(slot)))
  (so_far, best) = (route.cost(), places.map(place => cost_of(outcomes[place])))
  right = improving(batch, @sky, ways.clockwise, so_far, best, places, edit suspects.clockwise)
  left = improving(
    batch,
    @sky,
    ways.counterclockwise,
    so_far,
    best,
    places,
    edit suspects.counterclockwise,
  )
  chosen = choose(right, left, ways.quicker_counterclockwise(batch))
  prove every slot, place in places {
    identical(answers[place], improved(route, outcome_in(ways, batch, @sky, slot), outcomes[place]))
  }

  prove every slot, place in places {
    identical(answers[place], chosen.outcome(batch, route, ways, slot, outcomes[place]))
  } by {
    choice_is_right(chosen, batch, @sky, route, ways, slot, outcomes[place])
  }

  for slot in Slots.first(places.size).without(chosen.neither).each(places.size) {
    invariant every place, outcome in outcomes {
      identical(outcome, (old outcomes)[place])
        or (places.has(place) and identical(outcome, answers[place]))
    }

    invariant every other: Slot {
      if _rest.has(other) { other < places.size and not chosen.neither.has(other) }
    }

    invariant every other, place in places {
      _rest.has(other) or identical(outcomes[place], answers[place])
    }

    turn = chosen.turn(slot)
    last_leg = move_of(batch, turn, ways.side(turn).way(batch, slot))
    if last_leg.after(route) is some(detour) { outcomes[places[slot]] = :move(detour) }
  }
}

inline fn Choice.turn(self, slot: Slot) -> Turn {
  if @clockwise.has(slot) { :clockwise } else { :counterclockwise }
}

inline fn cost_of(outcome: Outcome) -> Cost {
  if outcome is :move(move) { move.cost() } else { unreached }
}

// Where a target is after a time. An azimuth that has drifted out of a target's range is brought
// back by whole turns. An elevation that has is far past the limits, and heading away from them.
inline fn drifted(target: Pointing, seconds: F64) -> Pointing {
  spec unwrapped = target.azimuth + target.azimuth_speed * seconds
  claim if unwrapped.abs() <= 3600.0 { result.azimuth == unwrapped }
  claim identical(result.elevation, target.elevation + target.elevation_speed * seconds)
  claim identical(result.azimuth_speed, target.azimuth_speed)
    and identical(result.elevation_speed, target.elevation_speed)

  azimuth = target.azimuth + target.azimuth_speed * seconds
  Pointing {
    ..target,
    azimuth: if azimuth.abs() <= max_angle { azimuth } else { azimuth.floor_mod(full_turn) },
    elevation: target.elevation + target.elevation_speed * seconds,
  }
}
