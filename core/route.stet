// The legs that take the mount from its start to rest on a waypoint. A detour is a route, and then
// a last leg to its target.

import ./course { Course }
import ./mount { Pointing }

// A place where a detour comes to rest, and the tick at which it does. Its next leg starts then.
pub data Waypoint { azimuth: F64, elevation: F64, tick: Size }

internal inline fn Waypoint.pointing(self) -> Pointing {
  Pointing { azimuth: @azimuth, elevation: @elevation }
}

// Its courses' times count from the end of the leg before.
pub data Leg { azimuth: Course, elevation: Course, end: Waypoint }

// It ends where its last leg does. With no legs, that's the start, at tick 0.
pub data Route { start_azimuth: F64, legs: List<Leg>, end: Waypoint }

pub fn Route.new(start: Pointing) -> Route {
  Route {
    start_azimuth: start.azimuth,
    legs: [],
    end: Waypoint { azimuth: start.azimuth, elevation: start.elevation, tick: 0 },
  }
}

pub fn Route.then(self, leg: Leg) -> Route {
  Route { start_azimuth: @start_azimuth, legs: @legs + [leg], end: leg.end }
}

// Fewer ticks win, and then fewer waypoints.
pub data Cost { ticks: Int, waypoints: Int }

pub Cost is Ordered

// This is more than any route or move costs.
pub const unreached = Cost { ticks: Int.max_value(), waypoints: 0 }

pub inline fn Route.cost(self) -> Cost { Cost { ticks: @end.tick, waypoints: @legs.size } }
