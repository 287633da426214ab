// Moves that meet forbidden sky.

import random
import slew { Mount, Outcome, Patch, Planner, Pointing, Turn }

import ./helpers { circle, enters, fixed, mount, move_of, north, obstructed, outcome, wall }
import ./scenes { between, log_between }

// Moves start due north, at an elevation of 45. They pass 6 degrees at tick 300, and then cruise at
// 25 ticks a degree.
fn plan(forbidden: [Patch], target: Pointing) -> Outcome {
  outcome(Planner(mount, forbidden), north, target)
}

test "a move goes the long way round if the short way is blocked" {
  move = move_of(plan([each(wall(40.0, 50.0, 60.0), circle(50.0, 48.0, 5.0))], fixed(100.0, 45.0)))
  expect (move.turn, move.ticks) == (Turn.counterclockwise, 6800)
}

test "a refusal says what's in the way in each direction" {
  expect plan([wall(40.0, 50.0, 60.0)], fixed(80.0, 45.0))
    == obstructed(enters(0, 1150), :cable_limit)

  refused = plan([wall(300.0, 310.0, 60.0), wall(40.0, 50.0, 60.0)], fixed(100.0, 45.0))
  expect refused == obstructed(enters(1, 1150), enters(0, 1400))
  expect refused is :refused(why)
    and "{why}"
      == "clockwise enters forbidden patch 1 at tick 1150, and counterclockwise enters forbidden patch 0 at tick 1400"
}

test "the first and last ticks are checked, and of overlapping patches the first is named" {
  at_start = obstructed(enters(1, 0), enters(1, 0))
  around_start: List<Patch> = [circle(0.0, 45.0, 1.0), wall(359.0, 1.0, 60.0)]
  expect plan(
    [wall(90.0, 91.0, 60.0)] + each(around_start, around_start.reversed()),
    fixed(100.0, 45.0),
  ) == at_start

  expect plan([wall(80.0, 81.0, 60.0)], fixed(80.0, 45.0))
    == obstructed(enters(0, 2300), :cable_limit)
  expect plan([circle(80.0, 45.0, 0.0)], fixed(80.0, 45.0))
    == obstructed(enters(0, 2300), :cable_limit)
  expect plan([circle(0.0, 45.0, 0.0)], fixed(0.0, 45.0)) == obstructed(enters(0, 0), :cable_limit)
}

test "a mount in a patch gets no move, but one with the patch shrunk leads out and no deeper" {
  // The mount is 3.54 degrees from the circle's center, and the short way to 100 goes through that.
  target = fixed(each(100.0, 260.0), 45.0)
  expect plan([circle(5.0, 45.0, 10.0)], target) == obstructed(enters(0, 0), enters(0, 0))
  expect move_of(plan([circle(5.0, 45.0, 3.5)], target)).turn == :counterclockwise
}

test "a rectangle is tested on the axes' angles, even at the zenith" {
  tall = wall(40.0, 50.0, 90.0)
  expect plan([tall], fixed(0.0, 90.0)) is :move(_)
  expect plan([circle(45.0, 90.0, 0.0)], fixed(0.0, 90.0)) is :refused(_)
}

test "the patch that's entered first is named, wherever it is in the list" {
  walls = List.filled_by(100, index => wall(79.0 - 0.5 * F64(index), 80.0, 60.0))
  expect plan(walls + walls, fixed(80.0, 45.0)) == obstructed(enters(99, 888), :cable_limit)
}

test "no tick is passed over, however thin the patch" {
  tick = each(300, 301, 1000, 1999)
  azimuth = 6.0 + F64(tick - 300) / 25.0
  patch = each(wall(azimuth, azimuth, 60.0), circle(azimuth, 45.0, 0.0))
  expect plan([patch], fixed(80.0, 45.0)) == obstructed(enters(0, tick), :cable_limit)
}

test "a move may skim a patch" {
  expect plan([circle(0.0, 90.0, 44.999999), circle(40.0, 35.0, 9.999999)], fixed(80.0, 45.0))
    is :move(_)

  roof = wall(0.0, 360.0, 44.999999)
  expect plan([roof], fixed(80.0, 45.0)) is :move(_)
}

test "a band whose ends are a turn apart goes all the way round, however they're rounded" {
  // As F64s, these differ by 359.99999999999994.
  band = wall(512.3, 152.3, 39.0)
  expect plan([band], fixed(80.0, 20.0)) == obstructed(enters(0, 300), :cable_limit)
}

fn forbids(patch: Patch, azimuth: F64) -> Bool {
  here = fixed((azimuth + 180.0).floor_mod(360.0) - 180.0, 45.0)
  Planner(mount, [patch]).plan(here, [here])[0] is :refused(_)
}

test "a rectangle covers the azimuths that were meant, however its ends were worked out" (
  seed: u32,
) {
  var rng = random.new(seed)
  for _ in 0..20 {
    end = between(edit rng, -1.0, 1.0) * [360.0, 3200.0][rng.below(2)]
    for band in [
      wall(end, end + 360.0, 60.0),
      wall(end + 360.0, end, 60.0),
      wall(end, end - 360.0, 60.0),
    ] {
      expect forbids(band, between(edit rng, 0.0, 360.0))
    }

    sliver = log_between(edit rng, 1e-6, 180.0)
    width = [sliver, 360.0 - sliver][rng.below(2)]
    for arc in [wall(end, end + width, 60.0), wall(end, end + width - 360.0, 60.0)] {
      expect forbids(arc, end + width * rng.float())
      expect not forbids(arc, end - (360.0 - width) * between(edit rng, 0.01, 0.99))
    }
  }
}

test "an axis that has arrived can still drift into a patch" {
  // The elevation follows the target down from the start, and reaches 44.9 after 10 seconds.
  start = Pointing { ..fixed(0.0, 45.0), elevation_speed: -0.01 }
  roof = wall(0.0, 360.0, 44.9)
  expect Planner(mount, [roof]).plan(start, [Pointing { ..start, azimuth: 100.0 }])
    == [obstructed(enters(0, 1000), enters(0, 1000))]
}

test "a move of millions of ticks is checked in a few steps" {
  planner = Planner(Mount { ..mount, ticks_per_second: 1e6 }, [
    wall(40.0, 50.0, 60.0),
    circle(200.0, 80.0, 5.0),
  ])
  expect move_of(planner.plan(fixed(0.0, 45.0), [fixed(100.0, 45.0)])[0]).ticks == 68_000_000
}
