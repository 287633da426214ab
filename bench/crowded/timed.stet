// What the two programs in this folder share: a plan that's held to README.md's times.

import slew { Axis, Circle, Mount, Outcome, Patch, Planner, Pointing }

pub const mount = Mount {
  azimuth: Axis { low: -270.0, high: 270.0, max_speed: 4.0, max_acceleration: 2.0, max_jerk: 2.0 },
  elevation: Axis { low: 15.0, high: 89.0, max_speed: 2.0, max_acceleration: 1.0, max_jerk: 2.0 },
  ticks_per_second: 1000.0,
}

pub fn circle(azimuth: F64, elevation: F64, radius: F64) -> Patch {
  :circle(Circle { azimuth, elevation, radius })
}

pub fn sine(degrees: F64) -> F64 { degrees.to_radians().sin() }

// 10,000 still targets, all over the sky.
pub fn grid() -> List<Pointing> {
  List.filled_by(10_000, at => Pointing {
    azimuth: 3.6 * F64(at / 100) + 0.05,
    elevation: 15.25 + 0.7 * F64(at % 100),
  })
}

pub data TooSlow { limit: Duration }

// Other work can hold the cores for minutes on end, and a plan then takes up to four times as long.
const patience = 180s

// Logs how long the plan takes, and tries again until it's within the limit or patience runs out.
pub fn plan(name: Str, planner: Planner, start: Pointing, targets: [Pointing]) -> List<Outcome> {
  limit = if targets.size == 1 { 5s } else { 20s }
  deadline = Clock.monotonic() + patience
  while Clock.monotonic() < deadline {
    began = Clock.monotonic()
    outcomes = planner.plan(start, targets)
    taken = Clock.monotonic() - began
    Log.line("{name}: {taken.ms()} ms for a batch of {targets.size}")
    if taken <= limit { return outcomes }
  }

  fail TooSlow { limit }
}

pub fn describe(outcome: Outcome) -> Text {
  match outcome {
    :move(move) => {
      by = move.waypoints().map(at => {
        ", by ({at.azimuth.to_fixed(3)}, {at.elevation.to_fixed(3)}) at {at.tick}"
      })

      "{move.ticks} ticks {move.turn.name}{by.join("")}"
    }
    :refused(why) => "{why}"
  }
}

// The checksum covers each move's waypoints, and each refusal's reasons.
pub fn totals(outcomes: [Outcome]) -> Text {
  var moves = 0, ticks = 0, detours = 0, checksum: u32 = 0
  for outcome in outcomes {
    for byte in describe(outcome).bytes { checksum = checksum *% 31 +% u32(byte) }
    :move(move) = outcome else continue
    moves += 1
    ticks += move.ticks
    detours += Int(not move.waypoints().is_empty())
  }

  "{moves} moves of {ticks} ticks, {detours} detours, checksum {checksum}"
}
