// Finds the quickest clear route from the start to each corner, by Dijkstra's method. Patches stay
// still, so a leg is the same whenever it starts, and a batch's targets all share these routes.

import ./corners { Corner }
import ./course { Course }
import ./lanes { Slots, group_size }
import ./mount { Mount, Pointing, full_turn }
import ./route { Cost, Leg, Route, Waypoint, unreached }
import ./sky { Zone }
import ./sweep { Sweep, whole }
import ./ways { Batch, Legs, Way }

// A corner, and the best route to it that's been found so far.
data Waiting { corner: Corner, route: Route? = none }

fn Waiting.cost(self) -> Cost { @route?.cost() else unreached }

// Returns a route for each corner that can be reached, in order of cost and then of the corners.
pub fn routes_from(
  mount: Mount,
  sky: [Zone],
  start: Pointing,
  corners: [Corner],
) -> List<Frozen<Route>> {
  var waiting = corners
    .filter(corner => (corner.azimuth - start.azimuth).abs() <= full_turn)
    .map(corner => Waiting { corner })
  try_legs(Batch(mount, start), sky, Route(start), edit waiting)

  var routes = List<Frozen<Route>>()
  while waiting.find_min_by(next => next.cost()) is some(at) {
    decreases waiting.size

    route = waiting.remove(at).route else break
    try_legs(Batch(mount, route.end.pointing()), sky, route, edit waiting)
    routes.push(Frozen.of(route))
  }

  routes
}

// Tries a leg to each corner from the end of a route, which is where `batch` starts.
fn try_legs(batch: Batch, sky: [Zone], route: Route, edit waiting: [Waiting]) {
  for group in 0..waiting.size.ceil_div(group_size) {
    first = group * group_size
    try_group(batch, sky, route, edit waiting[first..min(first + group_size, waiting.size)])
  }
}

fn try_group(batch: Batch, sky: [Zone], route: Route, edit waiting: [Waiting]) {
  require waiting.size <= group_size

  legs = Legs(batch, waiting.map(next => next.corner))

  // A leg is only swept if it would be an improvement.
  var wanted = Slots {}
  for slot in legs.side.open.each(waiting.size) {
    ticks = route.end.tick + whole(legs.way(batch, slot).ticks)
    cost = Cost { ticks, waypoints: route.legs.size + 1 }
    if cost < waiting[slot].cost() { wanted.add(slot) }
  }

  sweep = Sweep(batch, sky, legs.elevation, legs.side)
  var found = sweep.begin()
  sweep.walk(wanted, edit found)

  for slot in wanted.without(found.blocked).each(waiting.size) {
    leg = leg_after(route, batch, legs.way(batch, slot)) else continue
    waiting[slot].route = route.then(leg)
  }
}

// It's none if there would be too many ticks to count.
fn leg_after(route: Route, batch: Batch, way: Way) -> Leg? {
  Leg {
    azimuth: Course(way.azimuth, batch.azimuth.drive),
    elevation: Course(way.elevation, batch.elevation.drive),
    end: Waypoint {
      azimuth: way.azimuth.target,
      elevation: way.elevation.target,
      tick: try Size.of(route.end.tick + whole(way.ticks)),
    },
  }
}
