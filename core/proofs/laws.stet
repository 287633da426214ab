// The lemmas that laws.stet cites about any move that `plan` returns. Each hands a direct move to
// direct_laws.stet, and a detour to detour_laws.stet.

part of planner

proof fn move_is_direct_or_detour(
  planner: Planner,
  start: Pointing,
  targets: [Pointing],
  at: Size,
) {
  require at < targets.size

  spec batch = planner.batch_from(start)
  claim if planner.plan(start, targets) returns outcomes and outcomes[at] is :move(move) {
    if move.route is none {
      batch.is_usable() and identical(outcome_for(batch, planner.sky, targets[at]), :move(move))
    } else {
      planner.is_detour_to(start, targets[at], move)
    }
  }
}

proof fn move_is_gentle(
  planner: Planner,
  start: Pointing,
  targets: [Pointing],
  at: Size,
  tick: Size,
) {
  require at < targets.size

  claim if planner.plan(start, targets) returns outcomes
      and outcomes[at] is :move(move)
      and tick <= move.ticks {
    move.at(tick).azimuth.acceleration.abs() <= planner.mount.azimuth.max_acceleration
      and move.at(tick).elevation.acceleration.abs() <= planner.mount.elevation.max_acceleration
  }

  move_is_direct_or_detour(planner, start, targets, at)
  if planner.plan(start, targets) returns outcomes and outcomes[at] is :move(move) {
    if move.route is none {
      move_is_from_way(planner.batch_from(start), planner.sky, targets[at])
      way_is_gentle(planner.mount, start, planner.way(start, targets[at], move.turn), tick)
    } else {
      detour_keeps_to_acceleration(planner, start, targets[at], move, tick)
    }
  }
}

proof fn move_ends_right(planner: Planner, start: Pointing, targets: [Pointing], at: Size) {
  require at < targets.size

  spec (batch, target) = (planner.batch_from(start), targets[at])
  claim if planner.plan(start, targets) returns outcomes
      and outcomes[at] is :move(move)
      and is_covered(move) {
    if move.route is some(route) {
      planner.last_leg_ends_right(route.end, target, move)
    } else {
      ends_right(batch, target, move)
    }
  }

  move_is_direct_or_detour(planner, start, targets, at)
  if planner.plan(start, targets) returns outcomes and outcomes[at] is :move(move) {
    if move.route is none {
      move_is_from_way(batch, planner.sky, target)
      last_tick_is_right(batch, move.turn, way_to(batch, move.turn, target), target)
    } else {
      detour_ends_right(planner, start, target, move)
    }
  }
}

proof fn move_stops_inside(planner: Planner, start: Pointing, targets: [Pointing], at: Size) {
  require at < targets.size

  spec (batch, target) = (planner.batch_from(start), targets[at])
  claim if planner.plan(start, targets) returns outcomes
      and outcomes[at] is :move(move)
      and is_covered(move)
      and target.azimuth_speed.abs() * move.seconds() <= 1e6
      and target.elevation_speed.abs() * move.seconds() <= 1e6 {
    stops_inside(batch.azimuth, move.at(move.ticks).azimuth)
      and stops_inside(batch.elevation, move.at(move.ticks).elevation)
  }

  move_is_direct_or_detour(planner, start, targets, at)
  if planner.plan(start, targets) returns outcomes and outcomes[at] is :move(move) {
    if move.route is none {
      move_is_from_way(batch, planner.sky, target)
      last_tick_is_inside(batch, move.turn, way_to(batch, move.turn, target), target)
    } else {
      detour_ends_inside(planner, start, target, move)
    }
  }
}

proof fn move_settles(
  planner: Planner,
  start: Pointing,
  targets: [Pointing],
  at: Size,
  before_end: Size,
) {
  require at < targets.size

  spec (batch, target) = (planner.batch_from(start), targets[at])
  claim if planner.plan(start, targets) returns outcomes
      and outcomes[at] is :move(move)
      and is_covered(move)
      and before_end <= planner.settling_ticks {
    is_on_target(move, move.ticks - before_end, target, planner.mount.ticks_per_second)
  }

  move_is_direct_or_detour(planner, start, targets, at)
  if planner.plan(start, targets) returns outcomes
      and outcomes[at] is :move(move)
      and before_end <= planner.settling_ticks {
    if move.route is none {
      move_is_from_way(batch, planner.sky, target)
      way_settles(batch, move.turn, way_to(batch, move.turn, target), target, before_end)
    } else {
      detour_settles(planner, start, target, move, before_end)
    }
  }
}
