// Finds the quickest clear route from the start to each corner, by Dijkstra's method. Patches stay
// still, so a leg is the same whenever it starts, and a batch's targets all share these routes.

part proofs/routes

import ./corners { Corner }
import ./course { Course }
import ./lanes { Slot, Slots, group_size, lanes }
import ./mount { Mount, Pointing, full_turn, max_ticks, to_tick }
import ./route { Cost, Leg, Route, Waypoint, unreached }
import ./sky { Zone }
import ./sweep { clear_among, first_intrusion }
import ./ways { Batch, Side, Way, leg_to, legs_to }

// Each leg goes to a place inside the limits by a way that isn't found closed, and starts where and
// when the last one ended.
pub spec fn is_clear(mount: Mount, sky: [Zone], route: Route) -> Bool {
  every at, leg in route.legs {
    is_clear_leg(mount, sky, route.state_after(at), route.tick_after(at), leg)
  }
}

pub spec fn is_clear_leg(
  mount: Mount,
  sky: [Zone],
  from: Pointing,
  first_tick: Int,
  leg: Leg,
) -> Bool {
  opaque

  claim if result { leg.end.corner().is_inside(mount) }

  batch = Batch(mount, from)
  way = leg_to(batch, leg.end.corner())
  leg.end.corner().is_inside(mount)
    and way.is_open
    and first_intrusion(batch, way, sky) is none
    and identical(leg.azimuth, Course(way.azimuth, batch.azimuth.drive))
    and identical(leg.elevation, Course(way.elevation, batch.elevation.drive))
    and leg.end.tick == first_tick + way.ticks.to_int_clamped(0, max_ticks)
}

pub spec fn is_route(mount: Mount, sky: [Zone], start: Pointing, route: Route) -> Bool {
  opaque

  identical(route.start, start) and not route.legs.is_empty() and is_clear(mount, sky, route)
}

// It's one of the corners, at a winding that's within 360 degrees of the start.
pub spec fn is_waypoint(corners: [Corner], start: Pointing, place: Corner) -> Bool {
  (any corner in corners { identical(corner, place) })
    and (place.azimuth - start.azimuth).abs() <= 360.0
}

// One of the routes ends at this place, and costs no more than this.
pub spec fn is_reached(routes: [Frozen<Route>], place: Corner, cost: Cost) -> Bool {
  any route in routes {
    identical(route.end.corner(), place) and route.cost() <= cost
  }
}

// No clear route through the waypoints gets to its end in fewer ticks than one that's returned, or
// in as many with fewer waypoints.
pub proof fn routes_are_quickest(
  mount: Mount,
  sky: [Zone],
  start: Pointing,
  corners: [Corner],
  other: Route,
) {
  require every corner in corners { corner.is_inside(mount) }
  require is_route(mount, sky, start, other),
    every leg in other.legs { is_waypoint(corners, start, leg.end.corner()) }
  claim if routes_from(mount, sky, start, corners) returns routes {
    is_reached(routes, other.end.corner(), other.cost())
  } by {
    if routes_from(mount, sky, start, corners) returns routes {
      keeps_up_with(mount, sky, start, corners, routes, other, other.legs.size)
    }
  }
}

// A corner, the best route to it that's been found so far, and the zone that last blocked a leg.
data Waiting { corner: Corner, route: Route? = none, suspect: Size = 0 }

fn Waiting.cost(self) -> Cost { @route?.cost() else unreached }

// Returns a route for each corner that can be reached, in order of cost and then of the corners.
pub fn routes_from(
  mount: Mount,
  sky: [Zone],
  start: Pointing,
  corners: [Corner],
) -> List<Frozen<Route>> {
  proved require every corner in corners { corner.is_inside(mount) }
  claim every route in result { is_route(mount, sky, start, route.value) }
  claim every route in result { is_waypoint(corners, start, route.end.corner()) }
  claim cannot_be_improved(mount, sky, start, corners, result)

  var waiting = corners
    .filter(corner => (corner.azimuth - start.azimuth).abs() <= full_turn)
    .map(corner => Waiting { corner })
  try_legs(mount, sky, Route(start), edit waiting)

  var routes = List<Frozen<Route>>()
  while waiting.find_min_by(next => next.cost()) is some(at) {
    decreases waiting.size
    invariant are_sound(mount, sky, start, waiting)
    invariant every route in routes { is_route(mount, sky, start, route.value) }
    invariant are_shared_out(corners, start, routes, waiting)
    invariant every route in routes {
      every next in waiting { route.cost() <= next.cost() }
    }

    invariant is_spent(mount, sky, Route(start), routes, waiting)
    invariant every from in routes { is_spent(mount, sky, from.value, routes, waiting) }

    spec (before, found) = (waiting, routes)
    proof if waiting[at].route is none {
      all_are_reached(mount, sky, start, corners, routes, waiting)
    }

    route = waiting.remove(at).route else return routes
    spec (cheapest, others) = (route, waiting)
    try_legs(mount, sky, route, edit waiting)
    routes.push(Frozen.of(route))
    proof one_more_route(
      mount, sky, start, corners, found, before, at, cheapest, others, routes, waiting,
    )
  }

  proof all_are_reached(mount, sky, start, corners, routes, waiting)

  routes
}

// Tries a leg to each corner from the end of a route.
fn try_legs(mount: Mount, sky: [Zone], route: Route, edit waiting: [Waiting]) {
  proved require is_clear(mount, sky, route), are_sound(mount, sky, route.start, waiting)
  claim are_sound(mount, sky, route.start, waiting)
  claim are_offered(mount, sky, route, old waiting, waiting, waiting.size)

  waiting.parallel_chunks(group_size, (first, edit group) => {
    // The groups so far have each been offered a leg from this route.
    invariant are_offered(mount, sky, route, old waiting, waiting, first)

    try_group(mount, sky, route, edit group)
  })
}

fn try_group(mount: Mount, sky: [Zone], route: Route, edit waiting: [Waiting]) {
  require waiting.size <= group_size
  proved require is_clear(mount, sky, route)
  spec was_sound = are_sound(mount, sky, route.start, old waiting)
  claim if was_sound { are_sound(mount, sky, route.start, waiting) }
  claim are_offered(mount, sky, route, old waiting, waiting, waiting.size)

  batch = Batch(mount, route.state_after(route.legs.size))
  legs = legs_to(batch, waiting.map(next => next.corner))
  wanted = improving(batch, route, legs, waiting)
  if wanted.is_empty() { return }

  var suspects = waiting.map(next => next.suspect)
  clear = clear_among(batch, sky, legs, wanted, edit suspects)
  for at, suspect in suspects { waiting[at].suspect = suspect }
  prove every at, next in waiting { identical(legs.way(batch, at), leg_to(batch, next.corner)) }

  for slot in clear.each(waiting.size) {
    invariant if was_sound { are_sound(mount, sky, route.start, waiting) }
    invariant every at, next in waiting {
      if clear.has(at) and not _rest.has(at) {
        next.cost() == least((old waiting)[at].cost(), offer(mount, sky, route, next.corner))
      } else {
        identical((next.corner, next.route), ((old waiting)[at].corner, (old waiting)[at].route))
      }
    }

    invariant every other: Slot {
      if _rest.has(other) { other < waiting.size and clear.has(other) }
    }

    leg = leg_after(route, batch, legs.way(batch, slot)) else continue
    prove identical(leg.end.corner(), waiting[slot].corner)
    longer = route.then(leg)
    proof if was_sound { one_more_leg(mount, sky, route, leg, longer) }
    waiting[slot].route = longer
  }
}

// The open legs that would be an improvement. Only those have to be swept.
fn improving(batch: Batch, route: Route, legs: Side, waiting: [Waiting]) -> Slots {
  require waiting.size <= legs.slots()
  require waiting.size <= group_size
  claim every slot, next in waiting {
    result.has(slot) == improves(route, legs.way(batch, slot), next)
  }

  var found = Slots {}
  for slot in legs.open.each(waiting.size) {
    invariant every other: Slot {
      not _rest.has(other) or (legs.open.has(other) and other < waiting.size)
    }

    invariant every other, next in waiting {
      found.has(other) == (not _rest.has(other) and improves(route, legs.way(batch, other), next))
    }

    ticks = route.end.tick + to_tick(legs.way(batch, slot).ticks)
    cost = Cost { ticks, waypoints: route.legs.size + 1 }
    if cost < waiting[slot].cost() { found.add(slot) }
  }

  found
}

// It's none if there would be too many ticks to count.
fn leg_after(route: Route, batch: Batch, way: Way) -> Leg? {
  Leg {
    azimuth: Course(way.azimuth, batch.azimuth.drive),
    elevation: Course(way.elevation, batch.elevation.drive),
    end: Waypoint {
      azimuth: way.azimuth.target,
      elevation: way.elevation.target,
      tick: try Size.of(route.end.tick + to_tick(way.ticks)),
    },
  }
}
