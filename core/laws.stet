// What's proved of each rule in NOTES.md, in order, as it holds of what `plan` returns. Rule 3 is
// only tested. A law may end by citing lemmas, which are in proofs/.

part of planner

// Words that several rules use.

pub spec fn is_detour(outcome: Outcome) -> Bool {
  outcome is :move(move) and move.route is not none
}

// The proofs about a last tick cover moves and legs of up to this many seconds.
const year = 366.0 * 86400.0

pub spec fn is_covered(move: Move) -> Bool { move.seconds() <= year }

pub spec fn is_following(state: AxisState, position: F64, speed: F64, seconds: F64) -> Bool {
  state.position == position + speed * seconds
    and state.speed == speed
    and state.acceleration == 0.0
}

// What the planner finds in the way of turning one way to a target, if anything.
pub spec fn Planner.obstacle(self, start: Pointing, target: Pointing, turn: Turn) -> Obstacle? {
  batch = @batch_from(start)
  obstacle_to(batch, @sky, way_to(batch, turn, target))
}

// The way that a target gets from a start in one direction.
internal spec fn Planner.way(self, start: Pointing, target: Pointing, turn: Turn) -> Way {
  way_to(@batch_from(start), turn, target)
}

// Where a target is when a detour leaves its last waypoint.
internal spec fn Planner.target_at(self, from: Waypoint, target: Pointing) -> Pointing {
  drifted(target, F64(from.tick) / @mount.ticks_per_second)
}

// Rule 1, in part: an axis's limits on acceleration.

// No tick asks for more acceleration than an axis has.
pub proof fn acceleration_is_limited(
  planner: Planner,
  start: Pointing,
  targets: [Pointing],
  at: Size,
  tick: Size,
) {
  require at < targets.size

  claim if planner.plan(start, targets) returns outcomes
      and outcomes[at] is :move(move)
      and tick <= move.ticks {
    move.at(tick).azimuth.acceleration.abs() <= planner.mount.azimuth.max_acceleration
      and move.at(tick).elevation.acceleration.abs() <= planner.mount.elevation.max_acceleration
  }

  move_is_gentle(planner, start, targets, at, tick)
}

// Rule 2, in part: the limits on position.

// A move ends inside the limits, however its row was checked. The proof covers targets that drift
// by up to a million degrees meanwhile.
pub proof fn moves_end_inside_limits(
  planner: Planner,
  start: Pointing,
  targets: [Pointing],
  at: Size,
) {
  require at < targets.size

  spec target = targets[at]
  spec cables = planner.mount.azimuth
  spec tilt = planner.mount.elevation

  claim if planner.plan(start, targets) returns outcomes
      and outcomes[at] is :move(move)
      and is_covered(move)
      and target.azimuth_speed.abs() * move.seconds() <= 1e6
      and target.elevation_speed.abs() * move.seconds() <= 1e6 {
    cables.low <= move.at(move.ticks).azimuth.position <= cables.high
      and tilt.low <= move.at(move.ticks).elevation.position <= tilt.high
  }

  move_stops_inside(planner, start, targets, at)
}

// Rule 4, in part: a move ends on its target.

// The setpoint is exactly on the target, at the winding that a way goes to, and moving with it.
pub spec fn is_on_end_of(way: Way, now: Setpoint, target: Pointing, seconds: F64) -> Bool {
  is_turns_from(way.azimuth.target, target.azimuth)
    and is_following(now.azimuth, way.azimuth.target, target.azimuth_speed, seconds)
    and is_following(now.elevation, target.elevation, target.elevation_speed, seconds)
}

// At its last tick a direct move is exactly on the target, and moving with it.
pub proof fn moves_end_on_target(planner: Planner, start: Pointing, targets: [Pointing], at: Size) {
  require at < targets.size

  spec target = targets[at]

  claim if planner.plan(start, targets) returns outcomes
      and outcomes[at] is :move(move)
      and move.route is none
      and is_covered(move) {
    is_on_end_of(planner.way(start, target, move.turn), move.at(move.ticks), target, move.seconds())
  }

  move_ends_right(planner, start, targets, at)
}

// At its last tick a detour is exactly on the target, which has been drifting since tick 0, and
// moving with it.
pub proof fn detours_end_on_target(
  planner: Planner,
  start: Pointing,
  targets: [Pointing],
  at: Size,
) {
  require at < targets.size

  claim if planner.plan(start, targets) returns outcomes
      and outcomes[at] is :move(move)
      and move.route is some(route)
      and is_covered(move) {
    (from, later) = (route.end.pointing(), planner.target_at(route.end, targets[at]))
    planner.last_leg(route.end, targets[at]) is :move(leg)
      and move.ticks == route.end.tick + leg.ticks
      and is_on_end_of(
        planner.way(from, later, leg.turn),
        move.at(move.ticks),
        later,
        leg.seconds(),
      )
  }

  move_ends_right(planner, start, targets, at)
}

// Rule 5: the quicker clear way, or the true reason that there's none.

// Its numbers are in range, and it's slower than both axes.
pub spec fn Planner.accepts(self, target: Pointing) -> Bool {
  target.azimuth.abs() <= 3600.0
    and target.elevation.abs() <= 3600.0
    and target.azimuth_speed.abs() < @mount.azimuth.max_speed
    and target.elevation_speed.abs() < @mount.elevation.max_speed
}

// Its ways are worked out. The others stay outside the elevation limits for too long to be met.
pub spec fn Planner.tries(self, start: Pointing, target: Pointing) -> Bool {
  @accepts(target) and @batch_from(start).may_reach(target)
}

// So a target that starts inside the elevation limits is always tried.
pub proof fn targets_in_range_are_tried(planner: Planner, start: Pointing, target: Pointing) {
  require planner.accepts(target)
  require planner.mount.elevation.low <= target.elevation <= planner.mount.elevation.high
  claim if planner.plan(start, [target]) returns _ { planner.tries(start, target) }
}

// A direct move takes a way that isn't closed, and no such way has fewer ticks.
pub proof fn moves_are_clear_and_quickest(
  planner: Planner,
  start: Pointing,
  targets: [Pointing],
  at: Size,
  turn: Turn,
) {
  require at < targets.size

  spec target = targets[at]

  claim if planner.plan(start, targets) returns outcomes
      and outcomes[at] is :move(move)
      and move.route is none {
    planner.tries(start, target) and planner.obstacle(start, target, move.turn) is none
  }

  claim if planner.plan(start, targets) returns outcomes
      and outcomes[at] is :move(move)
      and move.route is none
      and planner.obstacle(start, target, turn) is none {
    not (planner.way(start, target, turn).ticks < planner.way(start, target, move.turn).ticks)
  }
}

// A target that gets no detour is refused exactly when both of its ways are closed, and the reason
// says why.
pub proof fn refusals_are_true(planner: Planner, start: Pointing, targets: [Pointing], at: Size) {
  require at < targets.size

  spec target = targets[at]
  spec right = planner.obstacle(start, target, :clockwise)
  spec left = planner.obstacle(start, target, :counterclockwise)

  claim if planner.plan(start, targets) returns outcomes
      and planner.tries(start, target)
      and not is_detour(outcomes[at]) {
    (outcomes[at] is :refused(_)) == (right is not none and left is not none)
  }

  claim if planner.plan(start, targets) returns outcomes and outcomes[at] is :refused(why) {
    match why {
      :invalid_target => not (target.azimuth.abs() <= 3600.0
        and target.elevation.abs() <= 3600.0
        and target.azimuth_speed.is_finite()
        and target.elevation_speed.is_finite())
      :too_fast(:azimuth) => target.azimuth_speed.abs() >= planner.mount.azimuth.max_speed
      :too_fast(:elevation) => target.elevation_speed.abs() >= planner.mount.elevation.max_speed
      :elevation_limit => planner.accepts(target)
        and (not planner.tries(start, target)
          or (right is some(:elevation_limit) and left is some(:elevation_limit)))
      :obstructed(by) => right == by.clockwise and left == by.counterclockwise
    }
  }
}

// Rule 6: durations are rounded up to whole ticks.

pub spec fn is_first_tick_by(seconds: F64, tick: Int, ticks_per_second: F64) -> Bool {
  tick >= 0 and F64(tick - 1) / ticks_per_second < seconds <= F64(tick) / ticks_per_second
}

// It's the first tick by which both of a way's axes have met the target.
pub spec fn is_meeting_tick(way: Way, tick: Int, ticks_per_second: F64) -> Bool {
  meeting = max(way.azimuth.meeting_time(), way.elevation.meeting_time())
  is_first_tick_by(meeting, tick, ticks_per_second)
}

// A direct move ends its settling ticks after its meeting tick.
pub proof fn durations_are_rounded_up(
  planner: Planner,
  start: Pointing,
  targets: [Pointing],
  at: Size,
) {
  require at < targets.size

  claim if planner.plan(start, targets) returns outcomes
      and outcomes[at] is :move(move)
      and move.route is none
      and is_covered(move) {
    way = planner.way(start, targets[at], move.turn)
    is_meeting_tick(way, move.ticks - planner.settling_ticks, planner.mount.ticks_per_second)
  }

  move_ends_right(planner, start, targets, at)
}

// A leg to a waypoint ends at its meeting tick.
pub proof fn legs_are_rounded_up(
  mount: Mount,
  sky: [Zone],
  from: Pointing,
  first_tick: Size,
  leg: Leg,
) {
  require Batch(mount, from).is_usable(), is_clear_leg(mount, sky, from, first_tick, leg)

  spec ticks = leg.end.tick - first_tick

  claim if F64(ticks) / mount.ticks_per_second <= year {
    is_meeting_tick(leg_to(Batch(mount, from), leg.end.corner()), ticks, mount.ticks_per_second)
  }

  leg_ends_right(mount, sky, from, first_tick, leg)
}

// A detour's last leg ends its settling ticks after its meeting tick.
pub proof fn last_legs_are_rounded_up(
  planner: Planner,
  start: Pointing,
  targets: [Pointing],
  at: Size,
) {
  require at < targets.size

  claim if planner.plan(start, targets) returns outcomes
      and outcomes[at] is :move(move)
      and move.route is some(route)
      and is_covered(move) {
    (from, later) = (route.end.pointing(), planner.target_at(route.end, targets[at]))
    met = move.ticks - route.end.tick - planner.settling_ticks
    planner.last_leg(route.end, targets[at]) is :move(leg)
      and is_meeting_tick(planner.way(from, later, leg.turn), met, planner.mount.ticks_per_second)
  }

  move_ends_right(planner, start, targets, at)
}

// Rule 7: the other targets make no difference. `plan` itself claims one outcome for each.

// A target's outcome is the same, bit for bit, in any place of any batch.
pub proof fn others_make_no_difference(
  planner: Planner,
  start: Pointing,
  some_targets: [Pointing],
  other_targets: [Pointing],
) {
  claim if planner.plan(start, some_targets) returns these
      and planner.plan(start, other_targets) returns those {
    every i, one in some_targets {
      every j, other in other_targets {
        if identical(one, other) { identical(these[i], those[j]) }
      }
    }
  }
}

// Rule 8, in part: room to stop.

// Where an axis comes to rest, if it brakes from a state with no acceleration.
pub spec fn resting_place(axis: Axis, state: AxisState) -> F64 {
  state.position + braking_distance(Drive(axis), state.speed)
}

// From a move's last tick, both axes can brake to rest inside their limits.
pub proof fn moves_leave_room_to_stop(
  planner: Planner,
  start: Pointing,
  targets: [Pointing],
  at: Size,
) {
  require at < targets.size

  spec target = targets[at]
  spec cables = planner.mount.azimuth
  spec tilt = planner.mount.elevation

  claim if planner.plan(start, targets) returns outcomes
      and outcomes[at] is :move(move)
      and is_covered(move)
      and target.azimuth_speed.abs() * move.seconds() <= 1e6
      and target.elevation_speed.abs() * move.seconds() <= 1e6 {
    cables.low <= resting_place(cables, move.at(move.ticks).azimuth) <= cables.high
      and tilt.low <= resting_place(tilt, move.at(move.ticks).elevation) <= tilt.high
  }

  move_stops_inside(planner, start, targets, at)
}

// Rule 9, in part: a detour is made of direct moves. The laws for rules 1, 2, 4, 6, 8 and 12 cover
// detours too.

// A detour follows a route from the start whose legs aren't found closed. From that route's last
// tick, it gives the setpoints of the direct move from its last waypoint.
pub proof fn detours_are_made_of_moves(
  planner: Planner,
  start: Pointing,
  targets: [Pointing],
  at: Size,
  tick: Size,
) {
  require at < targets.size

  claim if planner.plan(start, targets) returns outcomes
      and outcomes[at] is :move(move)
      and move.route is some(route) {
    is_route(planner.mount, planner.sky, start, route.value)
      and planner.last_leg(route.end, targets[at]) is :move(leg)
      and move.ticks == route.end.tick + leg.ticks
      and (tick > leg.ticks or identical(move.at(route.end.tick + tick), leg.at(tick)))
  }
}

// At its last tick, a leg to a waypoint is exactly on it, and at rest.
pub proof fn legs_end_on_waypoints(
  mount: Mount,
  sky: [Zone],
  from: Pointing,
  first_tick: Size,
  leg: Leg,
) {
  require Batch(mount, from).is_usable(), is_clear_leg(mount, sky, from, first_tick, leg)

  spec seconds = F64(leg.end.tick - first_tick) / mount.ticks_per_second

  claim if seconds <= year {
    is_following(leg.azimuth.at(seconds), leg.end.azimuth, 0.0, seconds)
      and is_following(leg.elevation.at(seconds), leg.end.elevation, 0.0, seconds)
  }

  leg_ends_right(mount, sky, from, first_tick, leg)
}

// Rule 10: asking for detours costs nothing.

// With a clearance, a target keeps the outcome that it had without one, bit for bit, or else gets
// a detour in place of a refusal or of a move with more ticks.
pub proof fn detours_never_cost(
  mount: Mount,
  forbidden: [Patch],
  clearance: F64,
  settling_time: F64,
  start: Pointing,
  targets: [Pointing],
  at: Size,
) {
  require at < targets.size

  claim if Planner(mount, forbidden, none, settling_time) returns plain
      and Planner(mount, forbidden, clearance, settling_time) returns steering
      and plain.plan(start, targets) returns before
      and steering.plan(start, targets) returns after {
    not is_detour(before[at])
      and (identical(after[at], before[at])
        or (after[at] is :move(detour)
          and detour.route is not none
          and (before[at] is not :move(direct) or detour.ticks < direct.ticks)))
  }
}

// Rule 11: the quickest detour, where they're tried.

// Given a corner to go by, detours are tried exactly when the quicker of the ways that are inside
// the limits is found to enter forbidden sky. No other target gets one.
pub proof fn detours_are_for_blocked_moves(
  planner: Planner,
  start: Pointing,
  targets: [Pointing],
  at: Size,
) {
  require at < targets.size

  spec target = targets[at]

  claim planner.steers(start, target)
    == (not planner.corners.is_empty()
      and outcome_for(planner.batch_from(start), [], target) is :move(move)
      and planner.obstacle(start, target, move.turn) is some(:forbidden_sky(_)))

  claim if planner.plan(start, targets) returns outcomes and is_detour(outcomes[at]) {
    planner.steers(start, target)
  }
}

// The routes that are found are as quick as any clear one through the corners. That leaves out a
// start in forbidden sky, and legs of 2^53 ticks or more, which no mount's ranges allow.
pub proof fn no_route_is_missed(planner: Planner, start: Pointing, other: Route) {
  require check_start(planner.mount, start) succeeds
  require every zone in planner.sky { not zone.holds(start.azimuth, start.elevation) }
  require is_route(planner.mount, planner.sky, start, other)
  require every at, leg in other.legs {
    is_waypoint(planner.corners, start, leg.end.corner())
      and leg.end.tick < other.tick_after(at) + max_ticks
  }

  claim if planner.routes(start) returns routes {
    is_reached(routes, other.end.corner(), other.cost())
  }

  no_waypoint_is_buried(planner, start, other)
  unburied_routes_are_found(planner, start, other)
}

// Where detours are tried, none by a route that was found has fewer ticks than the outcome, or as
// many and fewer waypoints. So the target is refused only if there's none.
pub proof fn detours_are_quickest(
  planner: Planner,
  start: Pointing,
  targets: [Pointing],
  at: Size,
) {
  require at < targets.size

  spec target = targets[at]

  claim if planner.plan(start, targets) returns outcomes
      and planner.steers(start, target)
      and planner.routes(start) returns routes {
    every route in routes {
      if planner.last_leg(route.end, target) is :move(leg)
          and route.end.tick + leg.ticks <= 1 << 56 {
        outcomes[at] is :move(move)
          and (move.ticks < route.end.tick + leg.ticks
            or (move.ticks == route.end.tick + leg.ticks
              and (move.route is not some(own) or own.legs.size <= route.legs.size)))
      }
    }
  }
}

// Rule 12: a move ends settled.

// The setpoint is exactly on the target, give or take whole turns, and moving with it.
pub spec fn is_tracking(now: Setpoint, target: Pointing, seconds: F64) -> Bool {
  is_following(now.elevation, target.elevation, target.elevation_speed, seconds)
    and any wound: F64 {
      is_turns_from(wound, target.azimuth)
        and is_following(now.azimuth, wound, target.azimuth_speed, seconds)
    }
}

// A detour's target is reckoned from where it is at the last waypoint.
pub spec fn is_on_target(move: Move, tick: Int, target: Pointing, rate: F64) -> Bool {
  if not (0 <= tick <= move.ticks) { return false }
  route = move.route else return is_tracking(move.at(tick), target, F64(tick) / rate)
  later = drifted(target, F64(route.end.tick) / rate)
  tick >= route.end.tick and is_tracking(move.at(tick), later, F64(tick - route.end.tick) / rate)
}

// A move or a detour is on its target at every tick from one that's at least the builder's settling
// time before its end.
pub proof fn moves_end_settled(
  mount: Mount,
  forbidden: [Patch],
  clearance: F64?,
  settling_time: F64,
  start: Pointing,
  targets: [Pointing],
  at: Size,
  before_end: Size,
) {
  require at < targets.size

  spec rate = mount.ticks_per_second

  claim if Planner(mount, forbidden, clearance, settling_time) returns planner
      and planner.plan(start, targets) returns outcomes
      and outcomes[at] is :move(move)
      and is_covered(move) {
    F64(planner.settling_ticks) / rate >= settling_time
      and (before_end > planner.settling_ticks
        or is_on_target(move, move.ticks - before_end, targets[at], rate))
  }

  if Planner(mount, forbidden, clearance, settling_time) returns planner {
    move_settles(planner, start, targets, at, before_end)
  }
}
