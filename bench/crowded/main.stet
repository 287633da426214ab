// Times detours in README.md's two crowded skies, and prints the answers. Give it `skyline` or
// `track`.

import slew { Patch, Planner, Pointing, Rectangle }

import ./timed { circle, describe, grid, mount, sine, totals }

const north = Pointing { azimuth: 0.0, elevation: 45.0 }

fn skyline() -> List<Patch> {
  [circle(50.0, 45.0, 10.0)] + List.filled_by(3600, at => {
    azimuth = 360.0 * F64(at) / 3600.0
    Patch.rectangle(Rectangle {
      from_azimuth: azimuth,
      to_azimuth: 360.0 * F64(at + 1) / 3600.0,
      low: 0.0,
      high: 22.0 + 6.0 * sine(3.0 * azimuth),
    })
  })
}

fn track() -> List<Patch> {
  List.filled_by(1000, at => {
    circle(90.0 + 50.0 * F64(at) / 1000.0, 30.0 + 25.0 * F64(at) / 1000.0, 20.0)
  })
}

fn time_sky(name: Str, forbidden: [Patch], cases: [(Pointing, F64, F64)]) {
  planner = Planner(mount, forbidden, clearance: 1.0)
  for (start, azimuth, elevation) in cases {
    Console.print(describe(timed.plan(name, planner, start, [Pointing { azimuth, elevation }])[0]))
  }

  Console.print(totals(timed.plan(name, planner, north, grid())))
}

fn main() {
  match Env.args() {
    ["skyline"] => time_sky("skyline", skyline(), [
      (north, 80.0, 50.0),
      (north, 60.0, 23.0),
      (north, 50.0, 45.0),
      (north, 30.0, 25.0),
      (Pointing { azimuth: -30.0, elevation: 20.0 }, 210.0, 20.0),
    ])
    ["track"] => time_sky("track", track(), [(north, 170.0, 40.0), (north, 115.0, 42.0)])
    else => panic("the sky is skyline or track")
  }
}
