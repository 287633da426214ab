// The planner against the plain one, in random scenes.

import random
import slew { AxisState, Planner, Pointing }

import ./plain { Scene }
import ./scenes { any_scene, any_targets }

fn is_close(a: AxisState, b: AxisState) -> Bool {
  a.position.is_near(b.position, 1e-8)
    and a.speed.is_near(b.speed, 1e-7)
    and a.acceleration.is_near(b.acceleration, 1e-6)
}

test "it gives the plain planner's moves and refusals" (seed: u32) {
  var rng = random.new(seed)
  scene = any_scene(edit rng)
  targets = any_targets(edit rng, scene, 20)
  outcomes = Planner(scene.mount, scene.forbidden).plan(scene.start, targets)
  for index, target in targets {
    match plain.plan(scene, target) {
      :refused(why) => expect outcomes[index] == :refused(why)
      :move(expected) => {
        :move(move) = outcomes[index] else panic("it refused {target}")
        expect (move.turn, move.ticks) == (expected.turn, expected.ticks)
        for part in 0..=16 {
          tick = move.ticks * part / 16
          time = F64(tick) / scene.mount.ticks_per_second
          expect is_close(move.at(tick).azimuth, plain.state_at(expected.azimuth, time))
          expect is_close(move.at(tick).elevation, plain.state_at(expected.elevation, time))
        }
      }
    }
  }
}

// This doesn't share the rule that picks two copies of a target, so it would notice a poor rule.
test "under an open sky, no other winding of the cables reaches a star sooner" (seed: u32) {
  var rng = random.new(seed)
  scene = Scene { ..any_scene(edit rng), forbidden: [] }
  for target in any_targets(edit rng, scene, 8) {
    star = Pointing { ..target, azimuth_speed: target.azimuth_speed / 100.0 }
    var clear = List<Int>()
    for turns in -4..=4 {
      move = plain.move_to(scene, star, turns)
      if plain.obstacle_to(scene, move) is none { clear.push(move.ticks) }
    }

    found = Planner(scene.mount).plan(scene.start, [star])[0]
    ticks = if found is :move(move) { some(Int(move.ticks)) } else { none }
    expect ticks == clear.min()
  }
}
