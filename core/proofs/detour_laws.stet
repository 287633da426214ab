// Lemmas behind laws.stet, about a detour and its legs.

part of planner

spec fn Planner.is_detour_to(self, start: Pointing, target: Pointing, move: Move) -> Bool {
  @batch_from(start).is_usable()
    and move.route is some(route)
    and is_route(@mount, @sky, start, route.value)
    and identical(@detour_by(route, target), some(move))
}

proof fn can_start_from(mount: Mount, waypoint: Waypoint) {
  require mount.is_usable(), waypoint.corner().is_inside(mount)
  claim Batch(mount, waypoint.pointing()).is_usable()
}

proof fn follows_last_leg(
  planner: Planner,
  start: Pointing,
  target: Pointing,
  move: Move,
  tick: Size,
) {
  require planner.is_detour_to(start, target, move)

  claim move.route is some(route)
    and planner.batch_from(route.end.pointing()).is_usable()
    and planner.last_leg(route.end, target) is :move(leg)
    and move.ticks == route.end.tick + leg.ticks
    and move.ticks_per_second == planner.mount.ticks_per_second
    and leg.ticks_per_second == planner.mount.ticks_per_second
    and (tick > leg.ticks or identical(move.at(route.end.tick + tick), leg.at(tick)))

  if move.route is some(route) {
    prove not route.legs.is_empty()
      and route.legs[route.legs.size - 1].end.corner().is_inside(planner.mount)
    can_start_from(planner.mount, route.end)
    move_is_from_way(
      planner.batch_from(route.end.pointing()),
      planner.sky,
      planner.target_at(route.end, target),
    )
  }
}

proof fn drifts_less(speed: F64, part: F64, all: F64) {
  require 0.0 <= part <= all <= 1e8, speed.abs() <= 1e9
  claim speed.abs() * part <= speed.abs() * all
}

spec fn Planner.last_leg_ends_right(self, from: Waypoint, target: Pointing, move: Move) -> Bool {
  @last_leg(from, target) is :move(leg)
    and move.ticks == from.tick + leg.ticks
    and identical(move.at(move.ticks), leg.at(leg.ticks))
    and ends_right(@batch_from(from.pointing()), @target_at(from, target), leg)
}

proof fn detour_ends_right(planner: Planner, start: Pointing, target: Pointing, move: Move) {
  require planner.is_detour_to(start, target, move)
  claim if move.route is some(route) and is_covered(move) {
    planner.last_leg_ends_right(route.end, target, move)
  }

  if move.route is some(route)
      and planner.last_leg(route.end, target) is :move(leg)
      and is_covered(move) {
    batch = planner.batch_from(route.end.pointing())
    later = planner.target_at(route.end, target)
    follows_last_leg(planner, start, target, move, leg.ticks)
    part_is_shorter(leg.ticks, move.ticks, planner.mount.ticks_per_second)
    prove is_covered(leg)
    last_tick_is_right(batch, leg.turn, way_to(batch, leg.turn, later), later)
  }
}

proof fn detour_settles(
  planner: Planner,
  start: Pointing,
  target: Pointing,
  move: Move,
  before_end: Size,
) {
  require planner.is_detour_to(start, target, move), before_end <= planner.settling_ticks
  claim if is_covered(move) {
    is_on_target(move, move.ticks - before_end, target, planner.mount.ticks_per_second)
  }

  if move.route is some(route)
      and planner.last_leg(route.end, target) is :move(leg)
      and is_covered(move) {
    batch = planner.batch_from(route.end.pointing())
    later = planner.target_at(route.end, target)
    follows_last_leg(planner, start, target, move, leg.ticks)
    part_is_shorter(leg.ticks, move.ticks, planner.mount.ticks_per_second)
    prove is_covered(leg)
    move_is_from_way(batch, planner.sky, later)
    way_settles(batch, leg.turn, way_to(batch, leg.turn, later), later, before_end)
    follows_last_leg(planner, start, target, move, leg.ticks - before_end)
  }
}

proof fn detour_ends_inside(planner: Planner, start: Pointing, target: Pointing, move: Move) {
  require planner.is_detour_to(start, target, move)

  spec first = planner.batch_from(start)
  claim if is_covered(move) and target.azimuth_speed.abs() * move.seconds() <= 1e6 {
    stops_inside(first.azimuth, move.at(move.ticks).azimuth)
  }

  claim if is_covered(move) and target.elevation_speed.abs() * move.seconds() <= 1e6 {
    stops_inside(first.elevation, move.at(move.ticks).elevation)
  }

  if move.route is some(route)
      and planner.last_leg(route.end, target) is :move(leg)
      and is_covered(move) {
    batch = planner.batch_from(route.end.pointing())
    later = planner.target_at(route.end, target)
    follows_last_leg(planner, start, target, move, leg.ticks)
    part_is_shorter(leg.ticks, move.ticks, planner.mount.ticks_per_second)
    move_is_from_way(batch, planner.sky, later)
    drifts_less(target.azimuth_speed, leg.seconds(), move.seconds())
    drifts_less(target.elevation_speed, leg.seconds(), move.seconds())
    last_tick_is_inside(batch, leg.turn, way_to(batch, leg.turn, later), later)
  }
}

proof fn leg_ends_right(mount: Mount, sky: [Zone], from: Pointing, first_tick: Size, leg: Leg) {
  spec batch = Batch(mount, from)

  require batch.is_usable(), is_clear_leg(mount, sky, from, first_tick, leg)

  spec way = leg_to(batch, leg.end.corner())
  spec ticks = leg.end.tick - first_tick
  spec seconds = F64(ticks) / mount.ticks_per_second
  claim if seconds <= year {
    is_meeting_tick(way, ticks, mount.ticks_per_second)
      and is_following(leg.azimuth.at(seconds), leg.end.azimuth, 0.0, seconds)
      and is_following(leg.elevation.at(seconds), leg.end.elevation, 0.0, seconds)
  }

  if not (seconds <= year) { return }
  prove leg.end.azimuth.abs() <= 3600.0 and leg.end.elevation.abs() <= 3600.0
  prove way.azimuth.meeting_time() >= 0.0 and way.elevation.meeting_time() >= 0.0
  short_ways_convert(way.ticks, mount.ticks_per_second)
  prove is_settled_after(
    batch,
    way.ticks,
    greater(way.azimuth.meeting_time(), way.elevation.meeting_time()),
  )
  prove way.ticks.to_int(0, max_ticks) == ticks
  axis_follows(way.azimuth, batch.azimuth.drive, leg.end.azimuth, 0.0, seconds)
  axis_follows(way.elevation, batch.elevation.drive, leg.end.elevation, 0.0, seconds)
}

proof fn leg_is_gentle(planner: Planner, start: Pointing, route: Route, at: Size, tick: Size) {
  require Batch(planner.mount, start).is_usable(),
    is_route(planner.mount, planner.sky, start, route),
    at < route.legs.size
  claim is_gentle(
    planner.mount,
    route.legs[at].azimuth,
    route.legs[at].elevation,
    F64(tick) / planner.mount.ticks_per_second,
  )

  from = route.state_after(at)
  leg_can_start(planner, start, route, at)
  way_is_gentle(
    planner.mount,
    from,
    leg_to(Batch(planner.mount, from), route.legs[at].end.corner()),
    tick,
  )
}

proof fn detour_keeps_to_acceleration(
  planner: Planner,
  start: Pointing,
  target: Pointing,
  move: Move,
  tick: Size,
) {
  require planner.is_detour_to(start, target, move)
  claim if tick <= move.ticks {
    move.at(tick).azimuth.acceleration.abs() <= planner.mount.azimuth.max_acceleration
      and move.at(tick).elevation.acceleration.abs() <= planner.mount.elevation.max_acceleration
  }

  follows_last_leg(planner, start, target, move, 0)
  if move.route is some(route) and planner.last_leg(route.end, target) is :move(leg) {
    if tick < route.end.tick {
      prove every at, earlier in route.legs {
        if route.tick_after(at) <= tick {
          is_gentle(
            planner.mount,
            earlier.azimuth,
            earlier.elevation,
            F64(tick - route.tick_after(at)) / planner.mount.ticks_per_second,
          )
        }
      } by {
        leg_is_gentle(planner, start, route.value, at, tick - route.tick_after(at))
      }
    } else {
      batch = planner.batch_from(route.end.pointing())
      later = planner.target_at(route.end, target)
      move_is_from_way(batch, planner.sky, later)
      way_is_gentle(
        planner.mount,
        route.end.pointing(),
        way_to(batch, leg.turn, later),
        tick - route.end.tick,
      )
    }
  }
}

spec fn Planner.is_buried(self, azimuth: F64, elevation: F64) -> Bool {
  any zone in @sky { zone.buries(azimuth, elevation) }
}

// The search only passes over a start or a corner that a zone buries.
proof fn unburied_routes_are_found(planner: Planner, start: Pointing, other: Route) {
  require is_route(planner.mount, planner.sky, start, other)
  require not planner.is_buried(start.azimuth, start.elevation)
  require every leg in other.legs {
    is_waypoint(planner.corners, start, leg.end.corner())
      and not planner.is_buried(leg.end.azimuth, leg.end.elevation)
  }

  claim if planner.routes(start) returns routes {
    is_reached(routes, other.end.corner(), other.cost())
  } by {
    if unburied(planner.corners, planner.sky, start.azimuth) returns corners {
      routes_are_quickest(planner.mount, planner.sky, start, corners, other)
    }
  }
}

// A leg to a buried corner is found blocked, so no clear route has one.
proof fn no_waypoint_is_buried(planner: Planner, start: Pointing, route: Route) {
  require Batch(planner.mount, start).is_usable(),
    is_route(planner.mount, planner.sky, start, route)
  require every at, leg in route.legs { leg.end.tick < route.tick_after(at) + max_ticks }
  claim every at, leg in route.legs {
    not planner.is_buried(leg.end.azimuth, leg.end.elevation)
  } by {
    leg_can_start(planner, start, route, at)
    clear_leg_is_unburied(planner, route.state_after(at), route.tick_after(at), leg)
  }
}

proof fn leg_can_start(planner: Planner, start: Pointing, route: Route, at: Size) {
  require Batch(planner.mount, start).is_usable(),
    is_route(planner.mount, planner.sky, start, route),
    at < route.legs.size

  spec from = route.state_after(at)
  claim Batch(planner.mount, from).is_usable()
  claim is_clear_leg(planner.mount, planner.sky, from, route.tick_after(at), route.legs[at])

  if at > 0 { can_start_from(planner.mount, route.legs[at - 1].end) }
}

proof fn clear_leg_is_unburied(planner: Planner, from: Pointing, first_tick: Size, leg: Leg) {
  spec batch = Batch(planner.mount, from)

  require batch.is_usable(), is_clear_leg(planner.mount, planner.sky, from, first_tick, leg)
  require leg.end.tick < first_tick + max_ticks

  claim not planner.is_buried(leg.end.azimuth, leg.end.elevation)

  prove every at, zone in planner.sky { not zone.holds(leg.end.azimuth, leg.end.elevation) } by {
    if zone.holds(leg.end.azimuth, leg.end.elevation) {
      legs_into_zones_are_blocked(batch, planner.sky, leg.end.corner(), at)
    }
  }
}
