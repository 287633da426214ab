// Finds the quickest clear route from the start to each corner, by Dijkstra's method. Patches stay
// still, so a leg is the same whenever it starts, and a batch's targets all share these routes.

part proofs/routes

import parallel

import ./corners { Corner }
import ./course { Course }
import ./improving { improving }
import ./lanes { Slot, group_size }
import ./mount { Mount, Pointing, full_turn, max_ticks, to_tick }
import ./route { Cost, Leg, Route, Waypoint, unreached }
import ./sky { Zone }
import ./sweep { first_intrusion }
import ./ways { Batch, Way, leg_to, legs_to }

// Each leg goes to a place inside the limits by a way that isn't found closed, and starts where and
// when the last one ended.
pub spec fn is_clear(mount: Mount, sky: [Zone], route: Route) -> Bool {
  every at, leg in route.legs {
    is_clear_leg(mount, sky, route.state_after(at), route.tick_after(at), leg)
  }
}

pub spec fn is_clear_leg(
  mount: Mount,
  sky: [Zone],
  from: Pointing,
  first_tick: Int,
  leg: Leg,
) -> Bool {
  opaque

  claim if result { leg.end.corner().is_inside(mount) }

  batch = Batch(mount, from)
  way = leg_to(batch, leg.end.corner())
  leg.end.corner().is_inside(mount)
    and way.is_open
    and first_intrusion(batch, way, sky) is none
    and identical(leg.azimuth, Course(way.azimuth, batch.azimuth.drive))
    and identical(leg.elevation, Course(way.elevation, batch.elevation.drive))
    and leg.end.tick == first_tick + way.ticks.to_int_clamped(0, max_ticks)
}

pub spec fn is_route(mount: Mount, sky: [Zone], start: Pointing, route: Route) -> Bool {
  opaque

  identical(route.start, start) and not route.legs.is_empty() and is_clear(mount, sky, route)
}

// It's one of the corners, at a winding that's within 360 degrees of the start.
pub spec fn is_waypoint(corners: [Corner], start: Pointing, place: Corner) -> Bool {
  (any corner in corners { identical(corner, place) })
    and (place.azimuth - start.azimuth).abs() <= 360.0
}

// One of the routes ends at this place, and costs no more than this.
pub spec fn is_reached(routes: [Frozen<Route>], place: Corner, cost: Cost) -> Bool {
  any route in routes {
    identical(route.end.corner(), place) and route.cost() <= cost
  }
}

// No clear route through the waypoints gets to its end in fewer ticks than one that's returned, or
// in as many with fewer waypoints.
pub proof fn routes_are_quickest(
  mount: Mount,
  sky: [Zone],
  start: Pointing,
  corners: [Corner],
  other: Route,
) {
  require every corner in corners { corner.is_inside(mount) }
  require is_route(mount, sky, start, other),
    every leg in other.legs { is_waypoint(corners, start, leg.end.corner()) }
  claim if routes_from(mount, sky, start, corners) returns routes {
    is_reached(routes, other.end.corner(), other.cost())
  } by {
    if routes_from(mount, sky, start, corners) returns routes {
      keeps_up_with(mount, sky, start, corners, routes, other, other.legs.size)
    }
  }
}

// A corner, and the best route to it that's been found so far.
data Waiting { corner: Corner, route: Route? = none }

fn Waiting.cost(self) -> Cost { @route?.cost() else unreached }

// Returns a route for each corner that can be reached, in order of cost and then of the corners.
pub fn routes_from(
  mount: Mount,
  sky: [Zone],
  start: Pointing,
  corners: [Corner],
) -> List<Frozen<Route>> {
  proved require every corner in corners { corner.is_inside(mount) }
  claim every route in result { is_route(mount, sky, start, route.value) }
  claim every route in result { is_waypoint(corners, start, route.end.corner()) }
  claim cannot_be_improved(mount, sky, start, corners, result)

  var waiting = corners
    .filter(corner => (corner.azimuth - start.azimuth).abs() <= full_turn)
    .map(corner => Waiting { corner })
  var suspects = List.filled(waiting.size, Size(0))
  try_legs(mount, sky, Route(start), edit waiting, edit suspects)

  var routes = List<Frozen<Route>>()
  while waiting.find_min_by(next => next.cost()) is some(at) {
    decreases waiting.size
    invariant suspects.size == waiting.size
    invariant are_sound(mount, sky, start, waiting)
    invariant every route in routes { is_route(mount, sky, start, route.value) }
    invariant are_shared_out(corners, start, routes, waiting)
    invariant every route in routes {
      every next in waiting { route.cost() <= next.cost() }
    }

    invariant is_spent(mount, sky, Route(start), routes, waiting)
    invariant every from in routes { is_spent(mount, sky, from.value, routes, waiting) }

    spec (before, found) = (waiting, routes)
    proof if waiting[at].route is none {
      all_are_reached(mount, sky, start, corners, routes, waiting)
    }

    route = waiting.remove(at).route else return routes
    _ = suspects.remove(at)
    spec (cheapest, others) = (route, waiting)
    try_legs(mount, sky, route, edit waiting, edit suspects)
    routes.push(Frozen.of(route))
    proof one_more_route(
      mount, sky, start, corners, found, before, at, cheapest, others, routes, waiting,
    )
  }

  proof all_are_reached(mount, sky, start, corners, routes, waiting)

  routes
}

// Tries a leg to each corner from the end of a route. Each corner has a suspect for the sieve.
fn try_legs(
  mount: Mount,
  sky: [Zone],
  route: Route,
  edit waiting: [Waiting],
  edit suspects: [Size],
) {
  require suspects.size == waiting.size
  proved require is_clear(mount, sky, route), are_sound(mount, sky, route.start, waiting)
  claim are_sound(mount, sky, route.start, waiting)
  claim are_offered(mount, sky, route, old waiting, waiting, waiting.size)

  parallel.each_index(waiting.size.ceil_div(group_size), group => {
    // The groups so far have each been offered a leg from this route.
    invariant are_offered(mount, sky, route, old waiting, waiting, group * group_size)

    try_group(
      mount,
      sky,
      route,
      edit waiting.chunk_up_to(group, group_size),
      edit suspects.chunk_up_to(group, group_size),
    )
  })
}

fn try_group(
  mount: Mount,
  sky: [Zone],
  route: Route,
  edit waiting: [Waiting],
  edit suspects: [Size],
) {
  require suspects.size == waiting.size <= group_size
  proved require is_clear(mount, sky, route)
  spec was_sound = are_sound(mount, sky, route.start, old waiting)
  claim if was_sound { are_sound(mount, sky, route.start, waiting) }
  claim are_offered(mount, sky, route, old waiting, waiting, waiting.size)

  batch = Batch(mount, route.state_after(route.legs.size))
  legs = legs_to(batch, waiting.map(next => next.corner))
  so_far = Cost { ticks: route.end.tick, waypoints: route.legs.size + 1 }
  best = waiting.map(next => next.cost())
  places = List.filled_by(waiting.size, slot => Size(slot))
  better = improving(batch, sky, legs, so_far, best, places, edit suspects)
  prove every at, next in waiting { identical(legs.way(batch, at), leg_to(batch, next.corner)) }

  for slot in better.each(waiting.size) {
    invariant every at, next in waiting {
      if better.has(at) and not _rest.has(at) {
        next.cost() == least((old waiting)[at].cost(), offer(mount, sky, route, next.corner))
      } else {
        identical(next, (old waiting)[at])
      }
    }

    invariant every other: Slot {
      if _rest.has(other) { other < waiting.size and better.has(other) }
    }

    leg = leg_after(route, batch, legs.way(batch, slot)) else continue
    longer = route.then(leg)
    proof if was_sound { one_more_leg(mount, sky, route, leg, longer) }
    waiting[slot].route = longer
  }
}

// It's none if there would be too many ticks to count.
fn leg_after(route: Route, batch: Batch, way: Way) -> Leg? {
  Leg {
    azimuth: Course(way.azimuth, batch.azimuth.drive),
    elevation: Course(way.elevation, batch.elevation.drive),
    end: Waypoint {
      azimuth: way.azimuth.target,
      elevation: way.elevation.target,
      tick: try Size.of(route.end.tick + to_tick(way.ticks)),
    },
  }
}
