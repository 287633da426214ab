// The planner against the plain one, in random scenes.

import random
import slew { Axis, AxisState, Circle, Mount, Move, Outcome, Pointing, Rectangle, Turn }

import ./helpers { fixed, mount, move_of }
import ./plain { PlainOutcome, Scene }
import ./plain_detours { Trip, trip_at }
import ./round { round_clearance, round_scene, round_settling_time, round_targets }
import ./scenes {
  any_clearance, any_patch, any_scene, any_settling_time, any_targets, between, blocked_scene,
  cramped_scene, crowded_scene, fast_targets, log_between, planner_for,
}

fn is_close(a: AxisState, b: AxisState) -> Bool {
  a.position.is_near(b.position, 1e-8)
    and a.speed.is_near(b.speed, 1e-7)
    and a.acceleration.is_near(b.acceleration, 1e-6)
}

fn is_same_answer(found: Outcome, expected: PlainOutcome) -> Bool {
  match (found, expected) {
    (:move(a), :move(b)) => (a.turn, a.ticks) == (b.turn, b.ticks)
    (:refused(a), :refused(b)) => a == b
    else => false
  }
}

fn expect_same(scene: Scene, found: Outcome, plain_outcome: PlainOutcome) {
  expect is_same_answer(found, plain_outcome)
  (:move(move), :move(expected)) = (found, plain_outcome) else return
  for part in 0..=16 {
    tick = move.ticks * part / 16
    time = F64(tick) / scene.mount.ticks_per_second
    expect is_close(move.at(tick).azimuth, plain.state_at(expected.azimuth, time))
    expect is_close(move.at(tick).elevation, plain.state_at(expected.elevation, time))
  }
}

fn expect_plain(scene: Scene, targets: [Pointing]) {
  outcomes = planner_for(scene).plan(scene.start, targets)
  for index, target in targets {
    expect_same(scene, outcomes[index], plain.plan(scene, target))
  }
}

test "moves and refusals match the plain planner's in random scenes" (seed: u32) {
  var rng = random.new(seed)
  scene = any_scene(edit rng)
  expect_plain(scene, any_targets(edit rng, scene, 20))
}

// Rounding may add a tick to a duration that's exactly whole, and to no other (NOTES.md).
fn expect_plain_or_late(scene: Scene, targets: [Pointing]) {
  choices: List<List<Turn>> = [[:clockwise], [:counterclockwise], [:clockwise, :counterclockwise]]
  for index, found in planner_for(scene).plan(scene.start, targets) {
    var expected = plain.plan(scene, targets[index])
    for late in choices {
      if is_same_answer(found, expected) { break }
      expected = plain.plan(Scene { ..scene, late }, targets[index])
    }

    expect_same(scene, found, expected)
  }
}

test "moves match the plain planner's in round scenes, which are full of ties" (seed: u32) {
  var rng = random.new(seed)
  scene = round_scene(edit rng)
  expect_plain_or_late(scene, round_targets(edit rng, scene, 30))
}

test "moves match the plain planner's in a crowded sky, where a way meets many patches" {
  var rng = random.new(each(1, 2, 3, 4))
  var scene = any_scene(edit rng)
  scene.mount.ticks_per_second = 2.0
  for _ in 0..60 { scene.forbidden.push(any_patch(edit rng)) }

  // A start that's in a patch would make every answer the same.
  start = scene.start
  scene.forbidden.retain(patch => not plain.is_in(patch, start.azimuth, start.elevation))
  expect_plain(scene, any_targets(edit rng, scene, 80))
}

test "moves match the plain planner's at hundreds of ticks a second, in long steps" (seed: u32) {
  set_time_limit(120s)
  var rng = random.new(seed)
  var scene = any_scene(edit rng)
  scene.mount.ticks_per_second = log_between(edit rng, 100.0, 2000.0)
  expect_plain(scene, any_targets(edit rng, scene, 2))
}

test "moves from one real star to the next match the plain planner's at 1,000 ticks a second" {
  set_time_limit(120s)
  var rng = random.new(1)
  var scene = Scene {
    mount: Mount { ..mount, ticks_per_second: 1000.0 },
    forbidden: [
      :circle(Circle { azimuth: 20.0, elevation: 45.0, radius: 20.0 }),
      :circle(Circle { azimuth: 130.0, elevation: 62.0, radius: 5.0 }),
      :rectangle(Rectangle { from_azimuth: 160.0, to_azimuth: 175.0, low: 0.0, high: 35.0 }),
    ],
    start: Pointing { azimuth: 100.0, elevation: 50.0 },
  }

  for _ in 0..4 {
    var stars = List<Pointing>()
    for _ in 0..5 {
      (declination, hour_angle) = (between(edit rng, -90.0, 30.0), between(edit rng, -80.0, 80.0))
      stars.push(slew.star_target(-30.2, declination, hour_angle) else panic("it's a real star"))
    }

    expect_plain(scene, stars)
    for outcome in planner_for(scene).plan(scene.start, stars) {
      if outcome is :move(move) { scene.start = move.end() }
    }
  }
}

test "moves match the plain planner's for fast targets near limits and patches" (seed: u32) {
  var rng = random.new(seed)
  scene = cramped_scene(edit rng)
  expect_plain(scene, fast_targets(edit rng, scene, 20))
}

test "moves that settle match the plain planner's in random, cramped and round scenes" (seed: u32) {
  set_time_limit(120s)
  var rng = random.new(seed)
  scene = Scene { ..any_scene(edit rng), settling_time: any_settling_time(edit rng) }
  expect_plain(scene, any_targets(edit rng, scene, 10))

  cramped = Scene { ..cramped_scene(edit rng), settling_time: any_settling_time(edit rng) }
  expect_plain(cramped, fast_targets(edit rng, cramped, 10))

  round = Scene { ..round_scene(edit rng), settling_time: round_settling_time(edit rng) }
  expect_plain_or_late(round, round_targets(edit rng, round, 15))
}

// This tries every winding of the cables, so it would notice a poor rule for picking two of them.
fn expect_best_winding(scene: Scene, target: Pointing, most_turns: Int) {
  var clear = List<Int>()
  for turns in -most_turns..=most_turns {
    move = plain.move_to(scene, target, turns)
    if plain.obstacle_to(scene, move) is none { clear.push(move.ticks) }
  }

  found = planner_for(scene).plan(scene.start, [target])[0]
  ticks = if found is :move(move) { some(Int(move.ticks)) } else { none }
  expect ticks == clear.min()
}

test "under an open sky, no other winding of the cables reaches a star sooner" (seed: u32) {
  var rng = random.new(seed)
  scene = Scene { ..any_scene(edit rng), forbidden: [] }
  for target in any_targets(edit rng, scene, 8) {
    star = Pointing { ..target, azimuth_speed: target.azimuth_speed / 100.0 }
    expect_best_winding(scene, star, 4)
  }
}

test "no other winding reaches a fast target sooner, though it goes round many times" (seed: u32) {
  var rng = random.new(seed)
  var scene = Scene { ..any_scene(edit rng), forbidden: [] }

  // The target drifts toward the end of the cables that the mount starts near. The mount may need
  // most of them to get up to speed, or to follow the target until the elevation arrives.
  (reach, side) = (log_between(edit rng, 100.0, 3600.0), [1.0, -1.0][rng.below(2)])
  speed = scene.mount.azimuth.max_speed
  scene.mount.azimuth = Axis {
    ..scene.mount.azimuth,
    low: -reach,
    high: reach,
    max_acceleration: speed * speed / (reach * between(edit rng, 0.1, 4.0)),
  }

  scene.mount.elevation.max_speed = 30.0 * speed / (reach * between(edit rng, 0.1, 4.0))
  scene.start = Pointing { azimuth: side * reach * between(edit rng, 0.5, 1.0), elevation: 50.0 }
  target = Pointing {
    azimuth: between(edit rng, 0.0, 360.0),
    elevation: between(edit rng, 20.0, 80.0),
    azimuth_speed: side * speed * between(edit rng, 0.5, 0.99),
  }

  expect_best_winding(scene, target, 150)
}

test "no other winding is quicker for a target that goes round as the mount settles" (seed: u32) {
  var rng = random.new(seed)
  var scene = Scene { ..any_scene(edit rng), forbidden: [] }
  reach = log_between(edit rng, 100.0, 3600.0)
  scene.mount.azimuth = Axis { ..scene.mount.azimuth, low: -reach, high: reach }
  scene.start = Pointing { azimuth: reach * between(edit rng, -1.0, 1.0), elevation: 50.0 }

  // It drifts by up to the whole length of the cables.
  azimuth_speed = scene.mount.azimuth.max_speed * between(edit rng, -0.9, 0.9)
  scene.settling_time = min(between(edit rng, 0.0, 2.0) * reach / azimuth_speed.abs(), 600.0)
  target = Pointing { azimuth: between(edit rng, 0.0, 360.0), elevation: 40.0, azimuth_speed }
  expect_best_winding(scene, target, 60)
}

// Returns how many waypoints each move has.
fn expect_plain_detours(scene: Scene, clearance: F64, targets: [Pointing]) -> List<Int> {
  routes = plain_detours.routes_of(scene, clearance)
  var counts = List<Int>()
  for index, found in planner_for(scene, clearance).plan(scene.start, targets) {
    match plain_detours.plan(scene, routes, targets[index]) {
      :refused(why) => expect found == :refused(why)
      :trip(trip) => {
        expect_same_trip(scene, move_of(found), trip)
        counts.push(trip.route.waypoints.size)
      }
    }
  }

  counts
}

fn expect_same_trip(scene: Scene, move: Move, trip: Trip) {
  expect (move.turn, move.ticks) == (trip.turn, trip.ticks)
  expect move.waypoints().map(at => at.tick) == trip.route.waypoints.map(at => at.tick)
  for index, found in move.waypoints() {
    expect found.azimuth.is_near(trip.route.waypoints[index].azimuth, 1e-9)
    expect found.elevation.is_near(trip.route.waypoints[index].elevation, 1e-9)
  }

  for part in 0..=16 {
    tick = move.ticks * part / 16
    expected = trip_at(scene.mount, trip, tick)
    expect is_close(move.at(tick).azimuth, expected.azimuth)
    expect is_close(move.at(tick).elevation, expected.elevation)
  }
}

test "detours and refusals match the plain planner's among walls and circles" (seed: u32) {
  set_time_limit(120s)
  var rng = random.new(seed)
  scene = blocked_scene(edit rng)
  _ = expect_plain_detours(scene, any_clearance(edit rng), any_targets(edit rng, scene, 6))
}

test "detours match the plain planner's for fast targets near limits and patches" (seed: u32) {
  set_time_limit(120s)
  var rng = random.new(seed)
  scene = cramped_scene(edit rng)
  _ = expect_plain_detours(scene, any_clearance(edit rng), fast_targets(edit rng, scene, 6))
}

test "detours that settle after their last leg match the plain planner's" (seed: u32) {
  set_time_limit(120s)
  expect_plain_settling_detours(seed)
}

test "a detour that ends at the azimuth where it began is clockwise, as the plain planner's is" {
  expect_plain_settling_detours(282)
}

fn expect_plain_settling_detours(seed: u32) {
  var rng = random.new(seed)
  scene = Scene { ..blocked_scene(edit rng), settling_time: any_settling_time(edit rng) }
  _ = expect_plain_detours(scene, any_clearance(edit rng), any_targets(edit rng, scene, 4))

  cramped = Scene { ..cramped_scene(edit rng), settling_time: any_settling_time(edit rng) }
  _ = expect_plain_detours(cramped, any_clearance(edit rng), fast_targets(edit rng, cramped, 4))
}

test "detours match the plain planner's among patches that hide each other's corners" (seed: u32) {
  set_time_limit(120s)
  var rng = random.new(seed)
  scene = crowded_scene(edit rng)
  _ = expect_plain_detours(scene, any_clearance(edit rng), any_targets(edit rng, scene, 6))
}

test "the blocked scenes do call for detours, of one waypoint and of several" {
  set_time_limit(120s)
  var rng = random.new(1), counts = List<Int>()
  for _ in 0..30 {
    scene = blocked_scene(edit rng)
    counts.append(
      expect_plain_detours(scene, any_clearance(edit rng), any_targets(edit rng, scene, 10))
    )
  }

  expect counts.count(count => count > 0) >= 30 and counts.has(2) and counts.has(3)
}

fn plain_ticks(scene: Scene, clearance: F64, targets: [Pointing]) -> List<Int?> {
  routes = plain_detours.routes_of(scene, clearance)
  targets.map(target => {
    if plain_detours.plan(scene, routes, target) is :trip(trip) { some(trip.ticks) } else { none }
  })
}

// Each leg that's exactly a whole number of ticks may take one more. For a still target that's all
// that changes, so the total is from the plain planner's with no such ticks to that with them all.
test "a detour to a still target takes the plain planner's ticks in round scenes" (seed: u32) {
  set_time_limit(120s)
  var rng = random.new(seed)
  (scene, clearance) = (round_scene(edit rng), round_clearance(edit rng))
  targets = round_targets(edit rng, scene, 10).map(at => fixed(at.azimuth, at.elevation))
  fewest = plain_ticks(scene, clearance, targets)
  most = plain_ticks(Scene { ..scene, late: [:clockwise, :counterclockwise] }, clearance, targets)
  for index, found in planner_for(scene, clearance).plan(scene.start, targets) {
    if found is :move(move) {
      expect fewest[index] is some(low) and most[index] is some(high) and low <= move.ticks <= high
    } else {
      expect fewest[index] is none
    }
  }
}
