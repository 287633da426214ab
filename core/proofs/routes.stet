// Words for the invariants in routes.stet, and the lemmas that its search keeps them, and so finds
// the quickest routes.

part of routes

spec fn are_sound(mount: Mount, sky: [Zone], start: Pointing, waiting: [Waiting]) -> Bool {
  every next in waiting {
    next.corner.is_inside(mount)
      and (next.route is not some(route)
        or (is_route(mount, sky, start, route) and identical(route.end.corner(), next.corner)))
  }
}

proof fn one_more_leg(mount: Mount, sky: [Zone], route: Route, leg: Leg, longer: Route) {
  require is_clear(mount, sky, route),
    is_clear_leg(mount, sky, route.state_after(route.legs.size), route.end.tick, leg)
  require identical(longer.legs, route.legs + [leg]), identical(longer.start, route.start)
  claim is_route(mount, sky, route.start, longer)
}

// The cost of going on from a route to a corner, by one clear leg.
spec fn offer(mount: Mount, sky: [Zone], route: Route, corner: Corner) -> Cost {
  opaque

  claim route.cost() < result <= unreached

  batch = Batch(mount, route.state_after(route.legs.size))
  way = leg_to(batch, corner)
  ticks = route.end.tick + way.ticks.to_int_clamped(0, max_ticks)
  if way.is_open and first_intrusion(batch, way, sky) is none and ticks <= 1 << 56 {
    Cost { ticks, waypoints: route.legs.size + 1 }
  } else {
    unreached
  }
}

spec fn least(a: Cost, b: Cost) -> Cost {
  if b < a { b } else { a }
}

// The first `count` corners have taken a route's offer, if it was an improvement.
spec fn are_offered(
  mount: Mount,
  sky: [Zone],
  route: Route,
  before: [Waiting],
  now: [Waiting],
  count: Int,
) -> Bool {
  before.size == now.size and every at, next in now {
    identical(next.corner, before[at].corner)
      and next.cost()
        == if at < count {
          least(before[at].cost(), offer(mount, sky, route, next.corner))
        } else {
          before[at].cost()
        }
  }
}

// The waypoints are the corners that have a route or are waiting for one.
spec fn are_shared_out(
  corners: [Corner],
  start: Pointing,
  routes: [Frozen<Route>],
  waiting: [Waiting],
) -> Bool {
  (every route in routes { is_waypoint(corners, start, route.end.corner()) })
    and (every next in waiting { is_waypoint(corners, start, next.corner) })
    and every corner in corners {
      not ((corner.azimuth - start.azimuth).abs() <= 360.0)
        or (any route in routes { identical(route.end.corner(), corner) })
        or any next in waiting { identical(next.corner, corner) }
    }
}

// Going on from a route would improve on nothing.
spec fn is_spent(
  mount: Mount,
  sky: [Zone],
  from: Route,
  routes: [Frozen<Route>],
  waiting: [Waiting],
) -> Bool {
  (every route in routes { route.cost() <= offer(mount, sky, from, route.end.corner()) })
    and every next in waiting { next.cost() <= offer(mount, sky, from, next.corner) }
}

spec fn meets_offers(
  mount: Mount,
  sky: [Zone],
  corners: [Corner],
  start: Pointing,
  from: Route,
  routes: [Frozen<Route>],
) -> Bool {
  every corner in corners {
    cost = offer(mount, sky, from, corner)
    not ((corner.azimuth - start.azimuth).abs() <= 360.0)
      or cost == unreached
      or is_reached(routes, corner, cost)
  }
}

// No waypoint is reached more cheaply by one more leg, from the start or from any of the routes.
spec fn cannot_be_improved(
  mount: Mount,
  sky: [Zone],
  start: Pointing,
  corners: [Corner],
  routes: [Frozen<Route>],
) -> Bool {
  opaque

  meets_offers(mount, sky, corners, start, Route(start), routes)
    and every from in routes { meets_offers(mount, sky, corners, start, from.value, routes) }
}

// One round of the search: the cheapest corner's route is final, and is offered to the others.
proof fn one_more_route(
  mount: Mount,
  sky: [Zone],
  start: Pointing,
  corners: [Corner],
  found: [Frozen<Route>],
  before: [Waiting],
  at: Size,
  route: Route,
  others: [Waiting],
  routes: [Frozen<Route>],
  waiting: [Waiting],
) {
  require at < before.size,
    identical(before[at].route, some(route)),
    identical(route.end.corner(), before[at].corner)
  require every next in before { route.cost() <= next.cost() }
  require identical(others, before[..at] + before[at + 1..]),
    are_offered(mount, sky, route, others, waiting, waiting.size)
  require routes.size == found.size + 1,
    identical(routes[..found.size], found),
    identical(routes[found.size].value, route)
  require are_shared_out(corners, start, found, before)
  require every done in found {
    every next in before { done.cost() <= next.cost() }
  }

  require is_spent(mount, sky, Route(start), found, before)
  require every from in found { is_spent(mount, sky, from.value, found, before) }

  claim are_shared_out(corners, start, routes, waiting)
  claim every done in routes {
    every next in waiting { done.cost() <= next.cost() }
  }

  claim is_spent(mount, sky, Route(start), routes, waiting)
  claim every from in routes { is_spent(mount, sky, from.value, routes, waiting) }

  prove every k, next in waiting {
    was = before[if k < at { k } else { k + 1 }]
    identical(next.corner, was.corner) and route.cost() <= next.cost() <= was.cost()
  }

  prove every k, was in before {
    k == at or identical(waiting[if k < at { k } else { k - 1 }].corner, was.corner)
  }
}

proof fn all_are_reached(
  mount: Mount,
  sky: [Zone],
  start: Pointing,
  corners: [Corner],
  routes: [Frozen<Route>],
  waiting: [Waiting],
) {
  require are_shared_out(corners, start, routes, waiting),
    every next in waiting { next.cost() == unreached }
  require is_spent(mount, sky, Route(start), routes, waiting)
  require every from in routes { is_spent(mount, sky, from.value, routes, waiting) }
  claim cannot_be_improved(mount, sky, start, corners, routes)
}

// The routes reach each of another's waypoints at least as cheaply as it does.
proof fn keeps_up_with(
  mount: Mount,
  sky: [Zone],
  start: Pointing,
  corners: [Corner],
  routes: [Frozen<Route>],
  other: Route,
  count: Size,
) {
  require cannot_be_improved(mount, sky, start, corners, routes),
    every route in routes { is_route(mount, sky, start, route.value) }
  require is_route(mount, sky, start, other),
    every leg in other.legs { is_waypoint(corners, start, leg.end.corner()) }
  require 1 <= count <= other.legs.size
  decreases count

  spec end = other.legs[count - 1].end
  claim is_reached(routes, end.corner(), Cost { ticks: end.tick, waypoints: count })

  if count > 1 {
    keeps_up_with(mount, sky, start, corners, routes, other, count - 1)
    last = other.legs[count - 2].end
    prove every from in routes {
      if identical(from.end.corner(), last.corner())
          and from.cost() <= (Cost { ticks: last.tick, waypoints: count - 1 }) {
        is_reached(routes, end.corner(), Cost { ticks: end.tick, waypoints: count })
      }
    } by {
      one_leg_further(mount, sky, start, corners, routes, from.value, other, count - 1)
    }
  }
}

proof fn one_leg_further(
  mount: Mount,
  sky: [Zone],
  start: Pointing,
  corners: [Corner],
  routes: [Frozen<Route>],
  from: Route,
  other: Route,
  at: Size,
) {
  require at < other.legs.size,
    is_clear(mount, sky, other),
    is_waypoint(corners, start, other.legs[at].end.corner())
  require meets_offers(mount, sky, corners, start, from, routes)
  require identical(from.state_after(from.legs.size), other.state_after(at))
  require from.cost() <= (Cost { ticks: other.tick_after(at), waypoints: at })

  spec end = other.legs[at].end
  claim is_reached(routes, end.corner(), Cost { ticks: end.tick, waypoints: at + 1 })
}
