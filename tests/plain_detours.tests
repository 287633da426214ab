// Detours for the plain planner, from the words of their rules. It tries every leg between every
// two waypoints until none improves, and every last leg.

import slew { Mount, Patch, Pointing, Refusal, Setpoint, Turn, Waypoint }

import ./plain { PlainMove, Scene }

// The legs that end at its waypoints, one for each.
pub data PlainRoute { waypoints: List<Waypoint> = [], legs: List<PlainMove> = [] }

fn PlainRoute.ticks(self) -> Int { @legs.sum(leg => leg.ticks) }

// A direct move has an empty route.
pub data Trip { route: PlainRoute, last_leg: PlainMove, turn: Turn, ticks: Int }
pub type PlainTrip = trip(Trip) | refused(Refusal)

pub fn trip_at(mount: Mount, trip: Trip, tick: Int) -> Setpoint {
  var left = tick, leg = trip.last_leg
  for earlier in trip.route.legs {
    if left <= earlier.ticks {
      leg = earlier
      break
    }

    left -= earlier.ticks
  }

  time = F64(left) / mount.ticks_per_second
  Setpoint {
    azimuth: plain.state_at(leg.azimuth, time),
    elevation: plain.state_at(leg.elevation, time),
  }
}

// Its left and right azimuths, and its low and high elevations.
fn box_of(patch: Patch) -> (F64, F64, F64, F64)? {
  match patch {
    :rectangle(r) => {
      if (r.to_azimuth - r.from_azimuth).abs() >= 360.0 - 1e-9 { return none }
      (r.from_azimuth, r.to_azimuth, r.low, r.high)
    }
    :circle(c) => {
      // A meridian that touches the circle makes a right triangle with its center and the pole.
      (level, radius) = (c.elevation.to_radians(), c.radius.to_radians())
      across = if c.elevation + c.radius >= 90.0 or c.elevation - c.radius <= -90.0 {
        90.0
      } else {
        radius.sin().atan2(((level + radius).cos() * (level - radius).cos()).sqrt()).to_degrees()
      }

      (c.azimuth - across, c.azimuth + across, c.elevation - c.radius, c.elevation + c.radius)
    }
  }
}

fn places_of(scene: Scene, clearance: F64) -> List<Pointing> {
  (cables, tilt) = (scene.mount.azimuth, scene.mount.elevation)
  var places = List<Pointing>()
  for (left, right, low, high) in scene.forbidden.filter_map(box_of) {
    for turns in -30..=30 {
      for side in [left - clearance, right + clearance] {
        azimuth = side + 360.0 * F64(turns)
        if not (cables.low <= azimuth <= cables.high) { continue }
        if (azimuth - scene.start.azimuth).abs() > 360.0 { continue }
        for level in [low - clearance, high + clearance] {
          places.push(Pointing { azimuth, elevation: min(max(level, tilt.low), tilt.high) })
        }
      }
    }
  }

  places
}

// The same scene, with the mount at the end of a route.
fn after(scene: Scene, route: PlainRoute) -> Scene {
  last = route.waypoints.last() else return scene
  Scene { ..scene, start: Pointing { azimuth: last.azimuth, elevation: last.elevation } }
}

// Of the ways to go on from routes to one place, the one with the least of this wins.
fn rank(route: PlainRoute, leg: PlainMove) -> (Int, Int, Int, F64, F64) {
  last = route.waypoints.last() else Waypoint { azimuth: 0.0, elevation: 0.0, tick: 0 }
  (route.ticks() + leg.ticks, route.legs.size, last.tick, last.azimuth, last.elevation)
}

data Best { route: PlainRoute, leg: PlainMove }

// Equal ranks come from the same waypoint, and the later route to that is the better one.
fn is_better(route: PlainRoute, leg: PlainMove, best: Best?) -> Bool {
  best is not some(other) or rank(route, leg) <= rank(other.route, other.leg)
}

pub fn routes_of(scene: Scene, clearance: F64) -> List<PlainRoute> {
  places = places_of(scene, clearance)
  var best: List<Best?> = List.filled(places.size, none)
  var found: List<PlainRoute?> = List.filled(places.size, none)
  var changed: List<PlainRoute> = [PlainRoute {}]
  while not changed.is_empty() {
    route = changed.remove(0)
    from = Scene { ..after(scene, route), settling_time: 0.0 }
    for at, place in places {
      leg = plain.move_to(from, place, 0)
      if not is_better(route, leg, best[at]) or plain.obstacle_to(from, leg) is not none {
        continue
      }

      end = Waypoint {
        azimuth: place.azimuth,
        elevation: place.elevation,
        tick: route.ticks() + leg.ticks,
      }

      longer = PlainRoute { waypoints: route.waypoints + [end], legs: route.legs + [leg] }
      (best[at], found[at]) = (Best { route, leg }, longer)
      changed.push(longer)
    }
  }

  found.filter_map(route => route)
}

// Forbidden sky closes the move that the target would get with no patches.
fn is_blocked(scene: Scene, target: Pointing) -> Bool {
  plain.plan(Scene { ..scene, forbidden: [] }, target) is :move(move)
    and plain.obstacle_to(scene, move) is not none
}

pub fn plan(scene: Scene, routes: [PlainRoute], target: Pointing) -> PlainTrip {
  direct = plain.plan(scene, target)
  var best: Best? = if direct is :move(leg) { Best { route: PlainRoute {}, leg } } else { none }
  if is_blocked(scene, target) {
    for route in routes {
      seconds = F64(route.ticks()) / scene.mount.ticks_per_second
      later = Pointing {
        ..target,
        azimuth: target.azimuth + target.azimuth_speed * seconds,
        elevation: target.elevation + target.elevation_speed * seconds,
      }

      if plain.plan(after(scene, route), later) is :move(leg) and is_better(route, leg, best) {
        best = Best { route, leg }
      }
    }
  }

  match (best, direct) {
    (some(chosen), _) => :trip(trip_of(scene, chosen.route, chosen.leg))
    (none, :refused(why)) => :refused(why)
    (none, :move(_)) => panic("a direct move is a candidate")
  }
}

fn trip_of(scene: Scene, route: PlainRoute, last_leg: PlainMove) -> Trip {
  end = plain.state_at(last_leg.azimuth, F64(last_leg.ticks) / scene.mount.ticks_per_second)
  turn: Turn = if route.legs.is_empty() {
    last_leg.turn
  } else if end.position < scene.start.azimuth - plain.hair {
    :counterclockwise
  } else {
    :clockwise
  }

  Trip { route, last_leg, turn, ticks: route.ticks() + last_leg.ticks }
}
