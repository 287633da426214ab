// Works out the two ways to each target, one for each turning direction, and holds them to the
// mount's limits.

import ./course { Course }
import ./mount { Axis, Mount, Pointing, full_turn, max_angle }
import ./move { Move, Obstacle, Refusal, Turn }
import ./profile { Drive, Span, greater }
import ./solve { Lane, Profiles, Row, braking_distance, lanes, solve }

pub type Way = open(Move) | closed(Obstacle)
pub data Ways { clockwise: Way, counterclockwise: Way }

// Both ways have the same elevation profile, so the one whose azimuth arrives first never takes
// more ticks. Comparing that also settles a tie in ticks in favor of the shorter turn.
pub fn Ways.quickest(self) -> read Move? {
  match @clockwise {
    :open(a) => if @counterclockwise is :open(b)
        and b.azimuth.profile().meeting_time() < a.azimuth.profile().meeting_time() {
      b
    } else {
      a
    }
    :closed(_) => if @counterclockwise is :open(b) { b } else { none }
  }
}

pub fn Ways.set(edit self, turn: Turn, way: Way) {
  match turn {
    :clockwise => @clockwise = way
    :counterclockwise => @counterclockwise = way
  }
}

// Why a target isn't worth solving for.
pub fn screen(mount: Mount, target: Pointing) -> Refusal? {
  has_angles = target.azimuth.abs() <= max_angle and target.elevation.abs() <= max_angle
  has_speeds = target.azimuth_speed.is_finite() and target.elevation_speed.is_finite()
  if not (has_angles and has_speeds) { return :invalid_target }
  if target.azimuth_speed.abs() >= mount.azimuth.max_speed { return :too_fast(:azimuth) }
  if target.elevation_speed.abs() >= mount.elevation.max_speed { return :too_fast(:elevation) }
  none
}

// Adds the ways to each target to `found`. The targets have to have passed `screen`.
pub fn add_ways(mount: Mount, start: Pointing, targets: [Pointing], edit found: List<Ways>) {
  for chunk in targets.chunks(lanes) {
    block = Block(mount, start, chunk)
    clockwise = block.attempt(:clockwise, 0)
    counterclockwise = block.attempt(:counterclockwise, 0)
    for k in 0..chunk.size {
      found.push(Ways {
        clockwise: block.way(:clockwise, clockwise, k),
        counterclockwise: block.way(:counterclockwise, counterclockwise, k),
      })
    }

    first = found.size - chunk.size
    block.try_further(:clockwise, clockwise, edit found[first..])
    block.try_further(:counterclockwise, counterclockwise, edit found[first..])
  }
}

// Up to a row of targets, with what both turning directions have in common.
type Block {
  mount: Mount,
  start: Pointing,
  azimuth_drive: Drive,
  elevation_drive: Drive,
  azimuth: Row,
  azimuth_speed: Row,
  elevation: Profiles,
}

fn Block.new(mount: Mount, start: Pointing, targets: [Pointing]) -> Block {
  require targets.size <= lanes

  // Spare lanes aim at a fixed point, and their answers are dropped.
  var azimuth = [0.0; lanes], azimuth_speed = [0.0; lanes]
  var elevation = [0.0; lanes], elevation_speed = [0.0; lanes]
  for k, target in targets {
    azimuth[k] = target.azimuth
    azimuth_speed[k] = target.azimuth_speed
    elevation[k] = target.elevation
    elevation_speed[k] = target.elevation_speed
  }

  elevation_drive = Drive(mount.elevation)
  Block {
    mount,
    start,
    azimuth_drive: Drive(mount.azimuth),
    elevation_drive,
    azimuth,
    azimuth_speed,
    elevation: solve(
      elevation_drive, start.elevation, start.elevation_speed, elevation, elevation_speed,
    ),
  }
}

// A way that passes the cable limit behind it may fit if it goes whole turns further. Its target
// may have drifted off that end, or the mount may be heading there, and brakes harder for a longer
// turn. If no further copy of the target fits, the nearest one's obstacle stands.
fn Block.try_further(self, turn: Turn, nearest: Attempt, edit found: [Ways]) {
  require found.size <= lanes

  var waiting: u64 = 0
  for k in 0..found.size {
    if nearest.overrun_behind[k] > 0.0 { waiting |= u64(1) << k }
  }

  var extra_turns = 0
  while waiting != 0 and F64(extra_turns) * full_turn <= @mount.azimuth.high - @mount.azimuth.low {
    extra_turns += 1
    further = @attempt(turn, extra_turns)
    for k, edit ways in found {
      bit = u64(1) << k
      if waiting & bit != 0 and further.cable_overrun[k] <= 0.0 {
        ways.set(turn, @way(turn, further, k))
        waiting &= ~bit
      }
    }
  }
}

// An overrun is how far an axis passes its limits, and is positive only if it does. The cable
// limit that's behind is the one that the mount is turning away from.
data Attempt {
  azimuth: Profiles,
  ticks: Row,
  overrun_behind: Row,
  cable_overrun: Row,
  elevation_overrun: Row,
}

simd fn Block.attempt(self, turn: Turn, extra_turns: Int) -> Attempt {
  // The quickest copies of a target are the two on either side of where braking would end up.
  is_clockwise = turn is :clockwise
  offset = F64(if is_clockwise { extra_turns } else { -1 - extra_turns })
  var goal = [0.0; lanes]
  for k in 0..lanes {
    braking = braking_distance(@azimuth_drive, @start.azimuth_speed - @azimuth_speed[k])
    turns = ((@start.azimuth + braking - @azimuth[k]) / full_turn).ceil()
    goal[k] = @azimuth[k] + full_turn * (turns + offset)
  }

  azimuth = solve(@azimuth_drive, @start.azimuth, @start.azimuth_speed, goal, @azimuth_speed)

  var ticks = [0.0; lanes], overrun_behind = [0.0; lanes]
  var cable_overrun = [0.0; lanes], elevation_overrun = [0.0; lanes]
  for k in 0..lanes {
    meeting_time = greater(azimuth.get(k).meeting_time(), @elevation.get(k).meeting_time())
    ticks[k] = ticks_for(meeting_time, @mount.ticks_per_second)
    end_time = ticks[k] / @mount.ticks_per_second
    span = azimuth.get(k).span(@azimuth_drive, end_time)
    overrun_behind[k] = if is_clockwise {
      @mount.azimuth.low - span.lowest
    } else {
      span.highest - @mount.azimuth.high
    }

    cable_overrun[k] = overrun(@mount.azimuth, span)
    elevation_overrun[k] =
      overrun(@mount.elevation, @elevation.get(k).span(@elevation_drive, end_time))
  }

  Attempt { azimuth, ticks, overrun_behind, cable_overrun, elevation_overrun }
}

fn Block.way(self, turn: Turn, attempt: Attempt, k: Lane) -> Way {
  if attempt.elevation_overrun[k] > 0.0 { return :closed(:elevation_limit) }
  if attempt.cable_overrun[k] > 0.0 { return :closed(:cable_limit) }

  :open(
    Move(
      turn,
      ticks: attempt.ticks[k].to_int(0, 1 << 53)
        else panic("a mount's ranges bound a move inside its limits"),
      ticks_per_second: @mount.ticks_per_second,
      azimuth: Course(attempt.azimuth.get(k), @azimuth_drive),
      elevation: Course(@elevation.get(k), @elevation_drive),
    )
  )
}

// The first tick whose time isn't before `seconds`. Multiplying and rounding up could be off by one
// either way, since the product is itself rounded.
inline fn ticks_for(seconds: F64, ticks_per_second: F64) -> F64 {
  nearest = (seconds * ticks_per_second).round_half_even()
  if nearest / ticks_per_second < seconds { nearest + 1.0 } else { nearest }
}

inline fn overrun(axis: Axis, span: Span) -> F64 {
  greater(axis.low - span.lowest, span.highest - axis.high)
}
