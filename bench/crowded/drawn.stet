// Times detours in crowded skies that are drawn at random, and prints the answers. Give it a seed
// for each sky. The cables, the start, the clearance, the settling and the drift are drawn too.

import random { Rng }
import slew { Axis, Mount, Patch, Planner, Pointing, Rectangle }

import ./timed { circle, describe, grid, mount, sine, totals }

fn between(edit rng: Rng, low: F64, high: F64) -> F64 { low + (high - low) * rng.float() }

// Rolling and rough, it rises from the horizon or hangs from the zenith.
fn outline(edit rng: Rng, count: Size, is_roof: Bool) -> List<Patch> {
  (hills, phase) = (F64(1 + rng.below(6)), between(edit rng, 0.0, 360.0))
  (height, roughness) = (between(edit rng, 2.0, 8.0), 3.0 * rng.float().powi(3))
  var found = List<Patch>()
  for at in 0..count {
    (from_azimuth, to_azimuth) = (360.0 * F64(at) / F64(count), 360.0 * F64(at + 1) / F64(count))
    edge = 23.0 + height * sine(hills * from_azimuth + phase) + roughness * rng.float()
    (low, high) = if is_roof { (100.0 - edge, 90.0) } else { (0.0, edge) }
    found.push(:rectangle(Rectangle { from_azimuth, to_azimuth, low, high }))
  }

  found
}

// Overlapping circles along an arc. One that closes leaves clear sky that can't be reached.
fn arc(edit rng: Rng, degrees: F64, radius: F64) -> List<Patch> {
  (middle, phase) = (between(edit rng, 90.0, 130.0), between(edit rng, 0.0, 360.0))
  List.filled_by(1000, at => {
    angle = phase + degrees * F64(at) / 1000.0
    circle(middle + 35.0 * sine(angle), 45.0 + 18.0 * sine(angle + 90.0), radius)
  })
}

fn time_sky(seed: Size) {
  var rng = random.new(seed)
  sun = circle(50.0, 45.0, 10.0)
  (name, forbidden) = match seed % 4 {
    0 => ("skyline", [sun] + outline(edit rng, 3600, false))
    1 => ("track", arc(edit rng, 90.0, 20.0))
    2 => (
      "skyline and roof",
      [sun] + outline(edit rng, 1800, false) + outline(edit rng, 1800, true),
    )
    else => ("ring", arc(edit rng, 360.0, 6.0))
  }

  // Some surveys aren't in order, and some mounts have slip rings.
  var patches = copy forbidden
  if rng.chance(0.5) { rng.shuffle(edit patches) }
  reach = [200.0, 270.0, 3600.0][seed % 3]
  planner = Planner(
    Mount { ..mount, azimuth: Axis { ..mount.azimuth, low: -reach, high: reach } },
    patches,
    clearance: 0.05 * 100.0.pow(rng.float()),
    settling_time: [0.0, 30.0][rng.below(2)],
  )

  start = Pointing {
    azimuth: between(edit rng, -60.0, 0.0),
    elevation: between(edit rng, 36.0, 64.0),
  }

  drift = [0.0, 0.01, 1.0][rng.below(3)]
  var targets = grid()
  for edit target in targets {
    target.azimuth_speed = drift * between(edit rng, -1.0, 1.0)
    target.elevation_speed = drift * between(edit rng, -0.2, 0.2)
  }

  // A target that's refused has had every route tried, so none takes longer by itself.
  label = "{name} {seed}"
  outcomes = timed.plan(label, planner, start, targets)
  at = outcomes.find_where(outcome => outcome is :refused(:obstructed(_))) else panic("some are")
  Console.print(totals(outcomes))
  Console.print(describe(timed.plan(label, planner, start, [targets[at]])[0]))
}

fn main() {
  for arg in Env.args() {
    time_sky(Size.of(arg.to_int() else -1) else panic("a seed is a count"))
  }
}
