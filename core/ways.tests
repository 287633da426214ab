import random

import ./mount { Axis }

test "a time on a tick takes that tick, and any later time takes the next" (count: u32) {
  rate = each(1000.0, 1024.0, 60.0, 0.3, 1e6, 1e-6)
  time = F64(count) / rate
  expect ticks_for(time, rate) == F64(count)
  expect ticks_for(time.nextafter(F64.infinity()), rate) == F64(count) + 1.0
  if count > 0 { expect ticks_for(time.nextafter(0.0), rate) == F64(count) }
}

fn small(edit rng: random.Rng, largest: F64) -> F64 {
  largest * [0.0, 1e-12.pow(rng.float()), rng.float()][rng.below(3)] * [1.0, -1.0][rng.below(2)]
}

fn any_axis(edit rng: random.Rng) -> Axis {
  rates = [0.0; 3].map(_ => 100.0 * 1e-4.pow(rng.float()))
  Axis {
    low: -60.0,
    high: 60.0,
    max_speed: rates[0],
    max_acceleration: rates[1],
    max_jerk: rates[2],
  }
}

fn any_goals(edit rng: random.Rng, axis: Axis) -> Goals {
  position = [axis.low, 0.0, axis.high][rng.below(3)] + small(edit rng, 50.0)
  Goals { position: [position; lanes], speed: [small(edit rng, 0.99 * axis.max_speed); lanes] }
}

test "rough bounds on the limits never disagree with the exact check" (seed: u32) {
  var rng = random.new(seed)
  for _ in 0..40 {
    mount = Mount {
      azimuth: any_axis(edit rng),
      elevation: any_axis(edit rng),
      ticks_per_second: 10.0,
    }

    batch = Batch(mount, Pointing {
      azimuth: small(edit rng, 60.0),
      elevation: small(edit rng, 60.0),
      azimuth_speed: small(edit rng, mount.azimuth.max_speed),
      elevation_speed: small(edit rng, mount.elevation.max_speed),
    })

    tilt = any_goals(edit rng, mount.elevation)
    elevation = solve(batch.elevation, [tilt])[0]
    azimuth = solve(batch.azimuth, [any_goals(edit rng, mount.azimuth)])[0]
    exact = check_exactly(batch, azimuth, elevation)
    expect check(batch, azimuth, elevation) == exact
    expect batch.elevation.may_reach(tilt.position[0], tilt.speed[0])
      or exact.past_elevation_limit == 255
  }
}
