// The legs that take the mount from its start to rest on a waypoint. A detour is a route, and then
// a last leg to its target.

import ./corners { Corner }
import ./course { Course }
import ./mount { Pointing }

// A place where a detour comes to rest, and the tick at which it does. Its next leg starts then.
pub data Waypoint { azimuth: F64, elevation: F64, tick: Size }

internal inline fn Waypoint.pointing(self) -> Pointing {
  Pointing { azimuth: @azimuth, elevation: @elevation }
}

internal spec fn Waypoint.corner(self) -> Corner {
  Corner { azimuth: @azimuth, elevation: @elevation }
}

// Its courses' times count from the end of the leg before.
pub data Leg { azimuth: Course, elevation: Course, end: Waypoint }

// It ends where its last leg does. With no legs, that's the start, at tick 0.
pub type Route {
  pub readonly start: Pointing,
  pub readonly legs: List<Leg>,
  pub readonly end: Waypoint,
}
  claim if @legs.is_empty() { @end.tick == 0 } else { identical(@end, @legs[@legs.size - 1].end) }
  claim every leg in @legs { leg.end.tick <= @end.tick }

pub Route is Equal

pub fn Route.new(start: Pointing) -> Route {
  Route {
    start,
    legs: [],
    end: Waypoint { azimuth: start.azimuth, elevation: start.elevation, tick: 0 },
  }
}

pub fn Route.then(self, leg: Leg) -> Route {
  proved require leg.end.tick >= @end.tick
  claim identical(result.legs, @legs + [leg]) and identical(result.start, @start)

  Route { start: @start, legs: @legs + [leg], end: leg.end }
}

// What the mount is doing after a number of legs.
pub fn Route.state_after(self, count: Size) -> Pointing {
  require count <= @legs.size

  if count == 0 { @start } else { @legs[count - 1].end.pointing() }
}

pub spec fn Route.tick_after(self, count: Int) -> Size {
  require 0 <= count <= @legs.size

  if count == 0 { 0 } else { @legs[count - 1].end.tick }
}

// Fewer ticks win, and then fewer waypoints.
pub data Cost { ticks: Int, waypoints: Int }

pub Cost is Ordered

// This is more than any route or move costs.
pub const unreached = Cost { ticks: Int.max_value(), waypoints: 0 }

pub inline fn Route.cost(self) -> Cost { Cost { ticks: @end.tick, waypoints: @legs.size } }
