// Gives a detour to each target whose move is closed by forbidden sky, if that's an improvement.
// A last leg is planned like any direct move, from the end of a route.

part of planner

// The outcomes start as the direct ones.
fn Planner.steer(self, start: Pointing, targets: [Pointing], edit outcomes: [Outcome]) {
  require targets.size == outcomes.size
  claim outcomes.size == old outcomes.size

  blocked = find_blocked(Batch(@mount, start), targets, outcomes)
  if not blocked.has(true) { return }

  routes = routes_from(@mount, @sky, start, @corners)
  outcomes.parallel_chunks(group_size, (first, edit group) => {
    end = first + group.size
    for route in routes {
      @try_route(route, targets[first..end], blocked[first..end], edit group)
    }
  })
}

fn find_blocked(batch: Batch, targets: [Pointing], outcomes: [Outcome]) -> List<Bool> {
  require targets.size == outcomes.size
  claim result.size == targets.size

  var blocked = List.filled(targets.size, false)
  blocked.parallel_chunks(group_size, (first, edit group) => {
    in_open_sky = direct_outcomes(batch, [], targets[first..first + group.size])
    for at in 0..group.size {
      group[at] = is_blocked(in_open_sky[at], outcomes[first + at])
    }
  })

  blocked
}

// Whether a target would get a move with no patches, and forbidden sky closes that move.
inline fn is_blocked(in_open_sky: Outcome, direct: Outcome) -> Bool {
  :move(wanted) = in_open_sky else return false
  direct is not :move(given) or given.turn != wanted.turn
}

fn direct_outcomes(batch: Batch, sky: [Zone], targets: [Pointing]) -> List<Outcome> {
  require targets.size <= group_size
  claim result.size == targets.size

  var outcomes = List.filled_by(targets.size, _ => Outcome.refused(:elevation_limit))
  plan_group(batch, sky, targets, edit outcomes)
  outcomes
}

// Tries a last leg from the end of a route to each of a group's blocked targets.
fn Planner.try_route(
  self,
  route: Frozen<Route>,
  targets: [Pointing],
  blocked: [Bool],
  edit outcomes: [Outcome],
) {
  require targets.size == outcomes.size <= group_size, blocked.size == targets.size

  var places = List<Size>()
  for place in 0..targets.size {
    if blocked[place] and route.cost() < cost_of(outcomes[place]) { places.push(place) }
  }

  if places.is_empty() { return }

  seconds = F64(route.end.tick) / @mount.ticks_per_second
  last_legs = direct_outcomes(
    Batch(@mount, route.end.pointing()),
    @sky,
    places.map(place => drifted(targets[place], seconds)),
  )

  for at, place in places {
    :move(last_leg) = last_legs[at] else continue
    cost = Cost { ticks: route.end.tick + last_leg.ticks, waypoints: route.legs.size }
    if cost < cost_of(outcomes[place]) and last_leg.after(route) is some(detour) {
      outcomes[place] = :move(detour)
    }
  }
}

inline fn cost_of(outcome: Outcome) -> Cost {
  if outcome is :move(move) { move.cost() } else { unreached }
}

// Where a target is after a time. An azimuth that has drifted out of a target's range is brought
// back by whole turns. An elevation that has is far past the limits, and heading away from them.
inline fn drifted(target: Pointing, seconds: F64) -> Pointing {
  azimuth = target.azimuth + target.azimuth_speed * seconds
  Pointing {
    ..target,
    azimuth: if azimuth.abs() <= max_angle { azimuth } else { azimuth.floor_mod(full_turn) },
    elevation: target.elevation + target.elevation_speed * seconds,
  }
}
