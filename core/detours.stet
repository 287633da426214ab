// Gives a detour to each target whose move is closed by forbidden sky, if that's an improvement.
// A last leg is planned like any direct move, from the end of a route.

part of planner

// Detours are tried for the target.
internal spec fn Planner.steers(self, start: Pointing, target: Pointing) -> Bool {
  batch = @batch_from(start)
  not @corners.is_empty()
    and is_blocked(outcome_for(batch, [], target), outcome_for(batch, @sky, target))
}

// The direct outcome from a waypoint, to where the target is when the mount gets there.
internal spec fn Planner.last_leg(self, from: Waypoint, target: Pointing) -> Outcome {
  seconds = F64(from.tick) / @mount.ticks_per_second
  outcome_for(@batch_from(from.pointing()), @sky, drifted(target, seconds))
}

internal spec fn Planner.detour_by(self, route: Frozen<Route>, target: Pointing) -> Move? {
  opaque

  claim if result is some(detour) {
    identical(detour.route, some(route)) and detour.ticks >= route.end.tick
  }

  :move(last_leg) = @last_leg(route.end, target) else return none
  last_leg.after(route)
}

// The first of least cost, of a direct outcome and the detours by the first `count` routes.
internal spec fn Planner.best_by(
  self,
  routes: [Frozen<Route>],
  count: Int,
  target: Pointing,
  direct: Outcome,
) -> Outcome {
  require 0 <= count <= routes.size
  decreases count
  claim identical(result, direct)
    or (result is :move(move)
      and move.cost() < cost_of(direct)
      and any at in 0..count { identical(@detour_by(routes[at], target), some(move)) })
  claim every at in 0..count {
    @detour_by(routes[at], target) is not some(detour) or cost_of(result) <= detour.cost()
  }

  if count == 0 { return direct }
  @better_by(routes[count - 1], target, @best_by(routes, count - 1, target, direct))
}

internal spec fn Planner.better_by(
  self,
  route: Frozen<Route>,
  target: Pointing,
  best: Outcome,
) -> Outcome {
  if @detour_by(route, target) is some(detour) and detour.cost() < cost_of(best) {
    :move(detour)
  } else {
    best
  }
}

// The quickest route to each waypoint that has one.
internal fn Planner.routes(self, start: Pointing) -> List<Frozen<Route>> {
  claim every route in result { is_route(@mount, @sky, start, route.value) }

  routes_from(@mount, @sky, start, unburied(@corners, @sky, start.azimuth))
}

// The outcomes start as the direct ones.
fn Planner.steer(self, start: Pointing, targets: [Pointing], edit outcomes: [Outcome]) {
  require targets.size == outcomes.size
  spec batch = @batch_from(start)
  proved require not @corners.is_empty(),
    every place, target in targets { identical(outcomes[place], outcome_for(batch, @sky, target)) }
  claim every place, target in targets { @is_outcome(start, target, outcomes[place]) }

  blocked = find_blocked(@batch_from(start), targets, outcomes)
  if not blocked.has(true) { return }

  routes = @routes(start)
  outcomes.parallel_chunks(group_size, (first, edit group) => {
    invariant every place, target in targets {
      direct = outcome_for(batch, @sky, target)
      identical(
        outcomes[place],
        if place < first and blocked[place] {
          @best_by(routes, routes.size, target, direct)
        } else {
          direct
        },
      )
    }

    end = first + group.size
    @steer_group(routes, targets[first..end], blocked[first..end], edit group)
  })
}

fn Planner.steer_group(
  self,
  routes: [Frozen<Route>],
  targets: [Pointing],
  blocked: [Bool],
  edit outcomes: [Outcome],
) {
  require targets.size == outcomes.size <= group_size, blocked.size == targets.size
  claim every place, target in targets {
    direct = (old outcomes)[place]
    identical(
      outcomes[place],
      if blocked[place] { @best_by(routes, routes.size, target, direct) } else { direct },
    )
  }

  var suspects = Suspects {}
  for route in routes {
    @try_route(route, targets, blocked, edit suspects, edit outcomes)
  }
}

// For each place in a group, the zone that last blocked a leg to it in each direction.
data Suspects {
  clockwise: [Size; group_size] = [0; group_size],
  counterclockwise: [Size; group_size] = [0; group_size],
}

fn find_blocked(batch: Batch, targets: [Pointing], outcomes: [Outcome]) -> List<Bool> {
  require targets.size == outcomes.size
  claim result.size == targets.size
  claim every place, target in targets {
    result[place] == is_blocked(outcome_for(batch, [], target), outcomes[place])
  }

  var blocked = List.filled(targets.size, false)
  blocked.parallel_chunks(group_size, (first, edit group) => {
    in_open_sky = open_sky_outcomes(batch, targets[first..first + group.size])
    for at in 0..group.size {
      group[at] = is_blocked(in_open_sky[at], outcomes[first + at])
    }
  })

  blocked
}

// Whether a target would get a move with no patches, and forbidden sky closes that move.
inline fn is_blocked(in_open_sky: Outcome, direct: Outcome) -> Bool {
  :move(wanted) = in_open_sky else return false
  direct is not :move(given) or given.turn != wanted.turn
}

fn open_sky_outcomes(batch: Batch, targets: [Pointing]) -> List<Outcome> {
  require targets.size <= group_size
  claim result.size == targets.size
  claim every place, target in targets { identical(result[place], outcome_for(batch, [], target)) }

  var outcomes = List.filled_by(targets.size, _ => Outcome.refused(:elevation_limit))
  plan_group(batch, [], targets, edit outcomes)
  outcomes
}

// Tries a last leg from the end of a route to each of a group's blocked targets.
fn Planner.try_route(
  self,
  route: Frozen<Route>,
  targets: [Pointing],
  blocked: [Bool],
  edit suspects: Suspects,
  edit outcomes: [Outcome],
) {
  require targets.size == outcomes.size <= group_size, blocked.size == targets.size
  claim every place, target in targets {
    before = (old outcomes)[place]
    identical(
      outcomes[place],
      if blocked[place] { @better_by(route, target, before) } else { before },
    )
  }

  var places = places_to_try(route.cost(), blocked, outcomes)
  if places.is_empty() { return }

  seconds = F64(route.end.tick) / @mount.ticks_per_second
  batch = @batch_from(route.end.pointing())
  later = targets.map(target => drifted(target, seconds))
  places.retain(place => batch.screen(later[place]) is none and batch.may_reach(later[place]))

  ways = Ways(batch, later, places)
  costs = places.map(place => cost_of(outcomes[place]))
  chosen = choose(
    improving(
      batch,
      @sky,
      route,
      ways.elevation,
      ways.clockwise,
      places,
      costs,
      edit suspects.clockwise,
    ),
    improving(
      batch,
      @sky,
      route,
      ways.elevation,
      ways.counterclockwise,
      places,
      costs,
      edit suspects.counterclockwise,
    ),
    ways.quicker_counterclockwise(batch),
  )

  for slot, place in places {
    if chosen.neither.has(slot) { continue }
    last_leg = if chosen.clockwise.has(slot) {
      move_of(batch, :clockwise, ways.clockwise.way(batch, ways.elevation, slot))
    } else {
      move_of(batch, :counterclockwise, ways.counterclockwise.way(batch, ways.elevation, slot))
    }

    if last_leg.after(route) is some(detour) { outcomes[place] = :move(detour) }
  }
}

// The places of the blocked targets whose outcomes cost more than a route does by itself.
fn places_to_try(cost: Cost, blocked: [Bool], outcomes: [Outcome]) -> List<u16> {
  require blocked.size == outcomes.size <= group_size
  claim result.size <= outcomes.size and result.all(place => place < outcomes.size)
  claim every place, outcome in outcomes {
    result.has(u16(place)) == (blocked[place] and cost < cost_of(outcome))
  }

  var places = List<u16>()
  for place, outcome in outcomes {
    invariant places.size <= place and places.all(done => done < place)

    if blocked[place] and cost < cost_of(outcome) { places.push(u16(place)) }
  }

  places
}

// A side's clear ways that would make a detour of less than its slot's cost. The cost is tested
// first, since it rules out most ways, and takes no search of the sky.
fn improving(
  batch: Batch,
  sky: [Zone],
  route: Frozen<Route>,
  elevation: [Profiles],
  side: Side,
  places: [u16],
  costs: [Cost],
  edit suspects: [Size; group_size],
) -> Slots {
  var wanted = Slots {}
  for slot in side.open.each(places.size) {
    ticks = route.end.tick + whole(side.way(batch, elevation, slot).ticks)
    if (Cost { ticks, waypoints: route.legs.size }) < costs[slot] { wanted.add(slot) }
  }

  if wanted.is_empty() { return wanted }

  var by_slot = places.map(place => suspects[place])
  clear = clear_among(batch, sky, elevation, side, wanted, edit by_slot)
  for slot, place in places { suspects[place] = by_slot[slot] }
  clear
}

inline fn cost_of(outcome: Outcome) -> Cost {
  if outcome is :move(move) { move.cost() } else { unreached }
}

// Where a target is after a time. An azimuth that has drifted out of a target's range is brought
// back by whole turns. An elevation that has is far past the limits, and heading away from them.
inline fn drifted(target: Pointing, seconds: F64) -> Pointing {
  spec unwrapped = target.azimuth + target.azimuth_speed * seconds
  claim if unwrapped.abs() <= 3600.0 { result.azimuth == unwrapped }
  claim identical(result.elevation, target.elevation + target.elevation_speed * seconds)
  claim identical(result.azimuth_speed, target.azimuth_speed)
    and identical(result.elevation_speed, target.elevation_speed)

  azimuth = target.azimuth + target.azimuth_speed * seconds
  Pointing {
    ..target,
    azimuth: if azimuth.abs() <= max_angle { azimuth } else { azimuth.floor_mod(full_turn) },
    elevation: target.elevation + target.elevation_speed * seconds,
  }
}
