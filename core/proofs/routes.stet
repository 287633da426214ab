// Words for the invariants in routes.stet.

part of routes

spec fn are_sound(mount: Mount, sky: [Zone], start: Pointing, waiting: [Waiting]) -> Bool {
  every next in waiting {
    next.corner.is_inside(mount)
      and (next.route is not some(route) or is_route(mount, sky, start, route))
  }
}

proof fn one_more_leg(mount: Mount, sky: [Zone], route: Route, leg: Leg, longer: Route) {
  require is_clear(mount, sky, route),
    is_clear_leg(mount, sky, route.state_after(route.legs.size), route.end.tick, leg)
  require identical(longer.legs, route.legs + [leg]), identical(longer.start, route.start)
  claim is_route(mount, sky, route.start, longer)
}
