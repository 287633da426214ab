// What the planner returns for a target: a move, or the reason there is none.

import ./course { Course }
import ./mount { AxisName, Pointing }
import ./profile { AxisState }
import ./route { Cost, Route, Waypoint }

// Seen from above, clockwise is toward greater azimuths.
pub type Turn = clockwise | counterclockwise

pub data Setpoint { azimuth: AxisState, elevation: AxisState }

pub type Move {
  // A detour follows its route, and then the courses below, which are its last leg. The targets
  // that go by one route share it. Every outcome that's replaced or dropped is tested for one,
  // which is quickest if it's the first field.
  internal route: Frozen<Route>? = none,

  // A detour's is counterclockwise only if it ends at a lesser azimuth than it began.
  pub readonly turn: Turn,

  // The first tick at which both axes are on the target, and moving with it, plus those in which
  // the mount settles.
  pub readonly ticks: Size,

  internal ticks_per_second: F64,
  internal azimuth: Course,
  internal elevation: Course,
}

pub Move is Equal

internal inline fn Move.new(
  turn: Turn,
  ticks: Size,
  ticks_per_second: F64,
  azimuth: Course,
  elevation: Course,
) -> Move {
  Move { turn, ticks, ticks_per_second, azimuth, elevation }
}

// The detour that follows a route and then makes this direct move. It's none if it would have too
// many ticks to count.
internal fn Move.after(self, route: Frozen<Route>) -> Move? {
  claim (result is not none) == (route.end.tick + @ticks <= 1 << 56)
  claim if result is some(detour) {
    detour.ticks == route.end.tick + @ticks
      and identical(detour, Move { ..self, route, turn: detour.turn, ticks: detour.ticks })
  }

  Move {
    ..self,
    turn: if @end().azimuth < route.start.azimuth { :counterclockwise } else { :clockwise },
    ticks: try Size.of(route.end.tick + @ticks),
    route,
  }
}

internal inline fn Move.cost(self) -> Cost {
  Cost { ticks: @ticks, waypoints: @route?.legs.size else 0 }
}

// Where a detour comes to rest on its way, in order. A direct move has none.
pub fn Move.waypoints(self) -> List<Waypoint> {
  route = @route else return []
  route.legs.map(leg => leg.end)
}

pub fn Move.seconds(self) -> F64 { F64(@ticks) / @ticks_per_second }

// What the controller should command at a tick. Tick 0 is the start.
pub inline fn Move.at(self, tick: Int) -> Setpoint {
  require 0 <= tick <= @ticks

  if @route is some(route) { return @detour_at(route.value, tick) }
  setpoint_at(@azimuth, @elevation, F64(tick) / @ticks_per_second)
}

fn Move.detour_at(self, route: Route, tick: Size) -> Setpoint {
  claim if tick >= route.end.tick {
    identical(
      result,
      setpoint_at(@azimuth, @elevation, F64(tick - route.end.tick) / @ticks_per_second),
    )
  } else {
    any at, leg in route.legs {
      began = route.tick_after(at)
      began <= tick < leg.end.tick
        and identical(
          result,
          setpoint_at(leg.azimuth, leg.elevation, F64(tick - began) / @ticks_per_second),
        )
    }
  }

  var began: Size = 0
  for at, leg in route.legs {
    invariant began <= tick and began == route.tick_after(at)

    if tick < leg.end.tick {
      return setpoint_at(leg.azimuth, leg.elevation, F64(tick - began) / @ticks_per_second)
    }

    began = leg.end.tick
  }

  setpoint_at(@azimuth, @elevation, F64(tick - began) / @ticks_per_second)
}

inline fn setpoint_at(azimuth: Course, elevation: Course, time: F64) -> Setpoint {
  Setpoint { azimuth: azimuth.at(time), elevation: elevation.at(time) }
}

// The mount's state at the last tick, from which another move can be planned.
pub fn Move.end(self) -> Pointing {
  last = @at(@ticks)
  Pointing {
    azimuth: last.azimuth.position,
    elevation: last.elevation.position,
    azimuth_speed: last.azimuth.speed,
    elevation_speed: last.elevation.speed,
  }
}

// The first tick at which a move would be in forbidden sky, and the index of the patch that it
// would be in. Where patches overlap, that's the lowest. The tick may be in the stop after the
// move, whose ticks count on from the move's.
pub data Intrusion { patch: Size, tick: Size }

// What rules out one turning direction, in its move or its stop. If several apply, it's the first
// of these.
pub type Obstacle = elevation_limit | cable_limit | forbidden_sky(Intrusion)

Obstacle is Shown {
  fn text(self) -> Text {
    match self {
      :elevation_limit => "passes an elevation limit"
      :cable_limit => "overwinds the cables"
      :forbidden_sky(at) => "enters forbidden patch {at.patch} at tick {at.tick}"
    }
  }
}

pub data Obstacles { clockwise: Obstacle, counterclockwise: Obstacle }

pub type Refusal =
  // One of the target's numbers isn't finite, or an angle is more than 3600 degrees from 0.
  | invalid_target
  // The target drifts at least as fast as this axis can go.
  | too_fast(AxisName)
  // Whichever way the mount turned, it would pass an elevation limit.
  | elevation_limit
  | obstructed(Obstacles)

Refusal is Shown {
  fn text(self) -> Text {
    match self {
      :invalid_target =>
        "the target's numbers must be finite, and its angles within 3600 degrees of 0"
      :too_fast(axis) => "the target drifts too fast for the {axis.name} axis"
      :elevation_limit => "the move passes an elevation limit"
      :obstructed(by) => "clockwise {by.clockwise}, and counterclockwise {by.counterclockwise}"
    }
  }
}

pub type Outcome = move(Move) | refused(Refusal)
