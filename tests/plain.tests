// A slow, plain planner to compare with. It calls nothing in the package. It lists each axis's
// phases of constant jerk, finds them by bisection, and looks at the sky at every tick.

import slew {
  Axis, AxisState, Intrusion, Mount, Obstacle, Obstacles, Patch, Pointing, Refusal, Setpoint, Turn,
}

// Numbers that are this close are taken as equal, so that a tie in a scene of round numbers is
// broken as it would be without rounding.
pub const hair = 1e-10

// What NOTES.md says a move keeps from a patch, and from a limit at which it turns back.
const margin = 1e-9

data Phase { seconds: F64, jerk: F64 }
pub data Motion { start: AxisState, phases: List<Phase> }
pub data PlainMove { turn: Turn, ticks: Int, azimuth: Motion, elevation: Motion }
pub type PlainOutcome = move(PlainMove) | refused(Refusal)

fn advance(state: AxisState, jerk: F64, t: F64) -> AxisState {
  AxisState {
    position: state.position
      + state.speed * t
      + state.acceleration * t * t / 2.0
      + jerk * t * t * t / 6.0,
    speed: state.speed + state.acceleration * t + jerk * t * t / 2.0,
    acceleration: state.acceleration + jerk * t,
  }
}

fn Motion.seconds(self) -> F64 { @phases.sum(phase => phase.seconds) }

pub fn state_at(motion: Motion, time: F64) -> AxisState {
  var state = motion.start, left = time
  for phase in motion.phases {
    state = advance(state, phase.jerk, min(left, phase.seconds))
    left -= min(left, phase.seconds)
  }

  advance(state, 0.0, left)
}

fn ramp(axis: Axis, from: F64, to: F64) -> List<Phase> {
  change = (to - from).abs()
  jerk = axis.max_jerk.copysign(to - from)
  rise = min((change / axis.max_jerk).sqrt(), axis.max_acceleration / axis.max_jerk)
  hold = max(change / axis.max_acceleration - axis.max_acceleration / axis.max_jerk, 0.0)
  [
    Phase { seconds: rise, jerk },
    Phase { seconds: hold, jerk: 0.0 },
    Phase { seconds: rise, jerk: -jerk },
  ]
}

pub fn ramp_seconds(axis: Axis, change: F64) -> F64 {
  ramp(axis, 0.0, change).sum(phase => phase.seconds)
}

// An axis that isn't accelerating brakes to rest as quickly as it can, and stays there.
fn stop_from(axis: Axis, state: AxisState) -> Motion {
  Motion { start: AxisState { ..state, acceleration: 0.0 }, phases: ramp(axis, state.speed, 0.0) }
}

// Its ticks count from the move's last, up to the first at which both axes are at rest.
pub data Stop { ticks: Int, ticks_per_second: F64, azimuth: Motion, elevation: Motion }

pub fn Stop.new(mount: Mount, last: Setpoint) -> Stop {
  (azimuth, elevation) =
    (stop_from(mount.azimuth, last.azimuth), stop_from(mount.elevation, last.elevation))
  ticks = (max(azimuth.seconds(), elevation.seconds()) * mount.ticks_per_second).ceil()
  Stop {
    ticks: ticks.to_int() else panic("it's finite"),
    ticks_per_second: mount.ticks_per_second,
    azimuth,
    elevation,
  }
}

pub fn Stop.at(self, tick: Int) -> Setpoint {
  setpoint_at(@azimuth, @elevation, F64(tick) / @ticks_per_second)
}

fn setpoint_at(azimuth: Motion, elevation: Motion, time: F64) -> Setpoint {
  Setpoint { azimuth: state_at(azimuth, time), elevation: state_at(elevation, time) }
}

// The number between `yes` and `no` at which `holds` stops being true, or `no` if it never does.
pub fn bisect(yes: F64, no: F64, holds: fn(F64) -> Bool) -> F64 {
  var good = yes, bad = no
  for _ in 0..70 {
    middle = (good + bad) / 2.0
    if holds(middle) { good = middle } else { bad = middle }
  }

  bad
}

data Chase { axis: Axis, start: F64, start_speed: F64, target: F64, target_speed: F64 }

fn Chase.through(self, peak: F64, cruise: F64) -> Motion {
  Motion {
    start: AxisState { position: @start, speed: @start_speed, acceleration: 0.0 },
    phases: ramp(@axis, @start_speed, peak)
      + [Phase { seconds: cruise, jerk: 0.0 }]
      + ramp(@axis, peak, @target_speed),
  }
}

// How far beyond the target a motion ends.
fn Chase.miss(self, peak: F64, cruise: F64) -> F64 {
  motion = @through(peak, cruise)
  state_at(motion, motion.seconds()).position - (@target + @target_speed * motion.seconds())
}

fn Chase.falls_short(self) -> Bool { @miss(@target_speed, 0.0) <= hair }

fn Chase.quickest(self) -> Motion {
  if @miss(@target_speed, 0.0).abs() <= hair { return @through(@target_speed, 0.0) }

  sign = if @falls_short() { 1.0 } else { -1.0 }
  limit = sign * @axis.max_speed
  if sign * @miss(limit, 0.0) < 0.0 {
    return @through(limit, -@miss(limit, 0.0) / (limit - @target_speed))
  }

  least = sign * max(sign * @start_speed, sign * @target_speed)
  @through(bisect(least, limit, peak => sign * @miss(peak, 0.0) < 0.0), 0.0)
}

// The speed only rises or only falls in a phase, so the axis turns back at most once in each.
fn stays_inside(axis: Axis, motion: Motion, end_time: F64) -> Bool {
  var state = motion.start, positions: List<F64> = [state_at(motion, end_time).position]
  var heading = state.speed
  for phase in motion.phases {
    end = advance(state, phase.jerk, phase.seconds)
    if end.speed.abs() > hair {
      if end.speed * heading < 0.0 {
        turning =
          bisect(0.0, phase.seconds, t => advance(state, phase.jerk, t).speed * heading > 0.0)
        positions.push(advance(state, phase.jerk, turning).position + margin.copysign(heading))
      }

      heading = end.speed
    }

    state = end
    positions.push(state.position)
  }

  positions.all(position => axis.low - hair <= position <= axis.high + hair)
}

pub fn can_stop(axis: Axis, state: AxisState) -> Bool {
  stop = stop_from(axis, state)
  stays_inside(axis, stop, stop.seconds())
}

fn haversine(degrees: F64) -> F64 { (0.5 * degrees).to_radians().sin().powi(2) }

pub fn is_in(patch: Patch, azimuth: F64, elevation: F64) -> Bool {
  match patch {
    :circle(c) => {
      level = elevation.to_radians().cos() * c.elevation.to_radians().cos()
      haversine(elevation - c.elevation) + level * haversine(azimuth - c.azimuth)
        <= (haversine(c.radius).sqrt() + 0.5 * margin.to_radians()).powi(2)
    }
    :rectangle(r) => {
      width = r.to_azimuth - r.from_azimuth
      is_between = (azimuth - r.from_azimuth + margin).floor_mod(360.0)
        <= width.floor_mod(360.0) + 2.0 * margin
      (is_between or width.abs() >= 360.0 - hair) and r.low - margin <= elevation <= r.high + margin
    }
  }
}

// A way that's `late` takes a tick more if its duration is exactly a whole number of ticks, as it
// may when the planner's rounding puts its meeting just after that tick.
pub data Scene {
  mount: Mount,
  forbidden: List<Patch>,
  start: Pointing,
  settling_time: F64 = 0.0,
  late: List<Turn> = [],
}

pub fn settling_ticks(scene: Scene) -> Int {
  ticks = ((scene.settling_time - hair) * scene.mount.ticks_per_second).ceil()
  ticks.to_int() else panic("it's finite")
}

fn Scene.azimuth_chase(self, target: Pointing, turns: Int) -> Chase {
  Chase {
    axis: @mount.azimuth,
    start: @start.azimuth,
    start_speed: @start.azimuth_speed,
    target: target.azimuth + 360.0 * F64(turns),
    target_speed: target.azimuth_speed,
  }
}

// The move to the copy of a target that's a number of turns from the azimuth it was given with.
pub fn move_to(scene: Scene, target: Pointing, turns: Int) -> PlainMove {
  around = scene.azimuth_chase(target, turns)
  azimuth = around.quickest()
  elevation = Chase {
    axis: scene.mount.elevation,
    start: scene.start.elevation,
    start_speed: scene.start.elevation_speed,
    target: target.elevation,
    target_speed: target.elevation_speed,
  }.quickest()

  seconds = max(azimuth.seconds(), elevation.seconds())
  turn: Turn = if around.falls_short() { :clockwise } else { :counterclockwise }
  nudge = if scene.late.has(turn) and seconds > 0.0 { hair } else { -hair }
  met = ((seconds + nudge) * scene.mount.ticks_per_second).ceil().to_int() else panic("it's finite")
  PlainMove { turn, ticks: met + settling_ticks(scene), azimuth, elevation }
}

pub fn obstacle_to(scene: Scene, move: PlainMove) -> Obstacle? {
  if not scene.fits(scene.mount.elevation, move.elevation, move.ticks) { return :elevation_limit }
  if not scene.fits(scene.mount.azimuth, move.azimuth, move.ticks) { return :cable_limit }
  if scene.forbidden.is_empty() { return none }

  rate = scene.mount.ticks_per_second
  stop = Stop(scene.mount, setpoint_at(move.azimuth, move.elevation, F64(move.ticks) / rate))
  for tick in 0..=move.ticks + stop.ticks {
    now = if tick <= move.ticks {
      setpoint_at(move.azimuth, move.elevation, F64(tick) / rate)
    } else {
      stop.at(tick - move.ticks)
    }

    (azimuth, elevation) = (now.azimuth.position, now.elevation.position)
    if scene.forbidden.find_where(patch => is_in(patch, azimuth, elevation)) is some(patch) {
      return :forbidden_sky(Intrusion { patch, tick })
    }
  }

  none
}

// The move to the nearest copy of the target in a direction, or to a further one that fits the
// cables if the nearest passes the limit that it's turning away from.
fn Scene.way(self, target: Pointing, turns: Int, step: Int) -> PlainMove {
  cables = @mount.azimuth
  (low_only, high_only) =
    (Axis { ..cables, high: F64.infinity() }, Axis { ..cables, low: -F64.infinity() })
  (behind, ahead) = if step > 0 { (low_only, high_only) } else { (high_only, low_only) }

  nearest = move_to(self, target, turns)
  if @fits(behind, nearest.azimuth, nearest.ticks) { return nearest }

  var further_turns = turns
  loop {
    further_turns += step
    further = move_to(self, target, further_turns)
    if not @fits(ahead, further.azimuth, further.ticks) { return nearest }
    if @fits(behind, further.azimuth, further.ticks) { return further }
  }
}

fn Scene.fits(self, axis: Axis, motion: Motion, ticks: Int) -> Bool {
  end_time = F64(ticks) / @mount.ticks_per_second
  stays_inside(axis, motion, end_time) and can_stop(axis, state_at(motion, end_time))
}

// The target has to be valid, and slower than the mount.
pub fn plan(scene: Scene, target: Pointing) -> PlainOutcome {
  var turns = 0
  while scene.azimuth_chase(target, turns).falls_short() { turns -= 1 }
  while not scene.azimuth_chase(target, turns).falls_short() { turns += 1 }

  (right, left) = (scene.way(target, turns, 1), scene.way(target, turns - 1, -1))
  match (obstacle_to(scene, right), obstacle_to(scene, left)) {
    (none, none) => :move(
      if (left.ticks, left.azimuth.seconds() + hair) < (right.ticks, right.azimuth.seconds()) {
        left
      } else {
        right
      }
    )
    (none, some(_)) => :move(right)
    (some(_), none) => :move(left)
    (some(:elevation_limit), some(:elevation_limit)) => :refused(:elevation_limit)
    (some(clockwise), some(counterclockwise)) =>
      :refused(:obstructed(Obstacles { clockwise, counterclockwise }))
  }
}
