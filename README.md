# slew
This package plans a telescope's moves, and says how soon it can be tracking each of thousands of drifting targets. You give it each axis's limits on speed, acceleration and jerk, the cable limits and the forbidden patches of sky. For each target it returns the quicker clear way round, as a move that a controller can follow tick by tick, or the reason that neither way is clear. It can also [steer around](#detours) forbidden sky, and end each move with time for the mount to [settle](#settling).

## Planning a batch of moves
Add the package to a Stet program with `stet add PATH/TO/THIS/FOLDER telescope/slew`, which takes about 4 seconds the first time. Make a `Planner` for your mount and its forbidden sky, and give `plan` the mount's state and a list of targets. Angles are in degrees, and times are in seconds.

To try this example, run `stet new DIR tool empty`, add the package in that folder, save the example as src/main.stet, and run `stet run src/main.stet`. The later examples on this page go at the end of its `main`.

```stet
import telescope/slew { Axis, Circle, Mount, Planner, Pointing }

const mount = Mount {
  azimuth: Axis { low: -270.0, high: 270.0, max_speed: 4.0, max_acceleration: 2.0, max_jerk: 2.0 },
  elevation: Axis { low: 15.0, high: 89.0, max_speed: 2.0, max_acceleration: 1.0, max_jerk: 2.0 },
  ticks_per_second: 1000.0,
}

fn main() {
  sun = Circle { azimuth: 50.0, elevation: 45.0, radius: 10.0 }
  planner = Planner(mount, [:circle(sun)])

  start = Pointing { azimuth: 0.0, elevation: 45.0 }
  targets = [
    Pointing { azimuth: 320.0, elevation: 60.0, azimuth_speed: 0.004, elevation_speed: -0.002 },
    Pointing { azimuth: 100.0, elevation: 45.0 },
    Pointing { azimuth: 80.0, elevation: 45.0 },
  ]

  for outcome in planner.plan(start, targets) {
    match outcome {
      :move(move) => Console.print("{move.ticks} ticks, {move.turn.name}")
      :refused(why) => Console.print("no move: {why}")
    }
  }
}
```
```text
12990 ticks, counterclockwise
68000 ticks, counterclockwise
no move: clockwise enters forbidden patch 0 at tick 10460, and counterclockwise overwinds the cables
```

| Call | What it does |
|-|-|
| `Planner(mount, forbidden)` | This checks the mount and the patches, which are `:circle`s and `:rectangle`s, and fails if one makes no sense. |
| `Planner(mount, forbidden, clearance: 1.0)` | This also asks for detours. It fails with `BadClearance` unless that's from 0.001 to 30 degrees. |
| `Planner(mount, forbidden, settling_time: 2.5)` | This has each move settle on its target, with a clearance or without. It fails with `BadSettlingTime` unless that's from 0 to 600 seconds. It's 0 if none is given. |
| `planner.plan(start, targets)` | This returns an outcome for each target, in order. The mount may already be moving. |
| `move.ticks`, `move.seconds()`, `move.turn` | These say how long the move takes, rounded up to a whole tick and with any settling, and which way it turns. |
| `move.at(tick)` | This gives each axis's position, speed and acceleration, for a tick from 0 to `move.ticks`. |
| `move.end()` | This gives the mount's state at the last tick, to plan the next move from. |
| `move.waypoints()` | This lists a detour's waypoints in order, each with its `azimuth`, `elevation` and `tick`. A direct move has none. |
| `slew.star_target(latitude, declination, hour_angle)` | This makes a target from a star's place, with no refraction or other correction. |

A refusal is `:invalid_target`, `:too_fast` with the axis, `:elevation_limit`, or `:obstructed` with what's in the way in each direction: a limit, or a patch and the tick at which the move or its stop would enter it.

demo/main.stet plans moves to some bright stars. You can build and run it with `stet build demo/main.stet -o tmp/demo && tmp/demo`.

## Before you move a real mount
- **Patches stay still, and the Sun doesn't, so add 0.25 degrees to its radius for each minute.** Count from the time for which you worked out its place, until the move, its settling and its stop are over, and for as long as the mount then stays there. Round up. So to keep 10 degrees from the Sun for 2 minutes, forbid 10.5. Check `move.seconds()` against the time that you allowed, and make a new `Planner` before that runs out.
- **Only plan again from a tick at which neither axis is accelerating.** A start has no acceleration, so `plan` can't tell if the mount has some, and the new move begins with none. From tick 1000 of the first move above, the azimuth's would jump from -2 to 0, which is 1,000 times its jerk limit. [Breaking off a move](#breaking-off-a-move) shows how to find a safe tick.
- **The limits allow nothing for an encoder's error, so park a little inside them.** A mount that's past a limit, or can't brake before one, gets no move until you [bring it back](#bringing-a-mount-back-inside-its-limits).
- **A mount that starts in forbidden sky gets no move.** To lead it out, make a second `Planner` with that patch shrunk until the mount is just outside it, and plan to a target that's clear of the whole patch. Then go back to the first planner. Leaving the patch out altogether works too, but then nothing keeps the move from going deeper into it.
- **A thin patch can be crossed between two ticks.** Forbidden sky is checked at every tick, including a move's first and last, and not between them. To be safe between ticks too, widen each patch on every side by as far as the mount can travel in one.
- **A clearance isn't a distance that's kept.** It only places a detour's waypoints, so a move may pass closer to a patch than that. To keep a distance, make the patch larger.
- **Use a circle to forbid the zenith.** A rectangle is tested on the axes' angles, even there. So the mount may point straight up at an azimuth that's outside a rectangle that reaches the zenith.
- **A move leaves [room to stop](#room-to-stop), but no time for tracking** beyond its own settling. A star at azimuth 269.9 may be met just before it reaches a cable limit at 270, so look at `move.end()` if you need to follow it for long.

## What's proved, and what's tested
**That a move stays clear of forbidden sky, inside the limits on the way, and within the speed and jerk limits is only tested.** The proofs cover how the planner chooses among ways, how it counts ticks, and how a move ends. They leave two gaps, which the rules below all share:
- A way is *found closed* if the planner's own check says that it passes a limit or enters a patch. That the check is right is only tested, so a planner that missed a patch, or found every way closed, would still meet these rules.
- The proofs use the planner's own formulas for meeting times, setpoints and braking. That those describe a real motion, which arrives with no jump, is only tested.

### Proved
These hold for calls that return. Most of them are in core/laws.stet, in the order of the rules in NOTES.md.

**Input and batches**
- `Planner` fails exactly when the mount, the clearance or the settling time is outside its range, or a patch fails its check. Which patches fail it is only tested. The planner keeps the mount as it was given.
- `plan` fails exactly when the start is outside the mount's limits on position or speed, whatever the targets are.
- Each target gets one outcome, in its own place, and it's the same bit for bit in any batch. That assumes that Stet's parallel loop gives a plain loop's result.
- A target is only called `:invalid_target` or `:too_fast` if it is.
- Every loop ends, and no index or sum can panic. `move.at` does panic for a tick that's outside the move. There are also three calls of `panic` that no test reaches: for a search that doesn't converge, a move of over 2^53 ticks, and an angle that isn't finite though it was checked.

**Choosing a way**
- A direct move takes a way that wasn't found closed. Of two such ways, it never takes the one with more ticks.
- A target that gets no detour is refused exactly when both ways are found closed, and the refusal says what was found in each. That covers valid targets that are slower than the mount and start inside the elevation limits.

**Detours**
- A target only gets a detour if there's a clearance, and the move that it would have with no patches is found to enter forbidden sky.
- A clearance never loses a target or costs a tick. The target keeps its outcome bit for bit, or gets a detour in place of a refusal or a slower move.
- A detour is a chain of legs that weren't found closed, each planned from where and when the last ended. Its last leg is the direct move from its last waypoint.
- Each waypoint is reached by the best such chain: the one with the fewest ticks, and then the fewest waypoints. The search skips corners that are inside a patch, and every leg to one is proved to be found closed. The rule leaves out chains that start at a place that's inside a patch. That none of those is clear is only tested. It also leaves out legs of 2^53 ticks or more, which are longer than a mount's ranges allow.
- Where detours are tried, none that follows one of those best chains beats the outcome, and the target is refused only if none gets to it.
- Waypoints are inside the limits. That they're at the patches' corners, with none left out, is only tested.

**Setpoints**
- The acceleration that `move.at` gives is never more than the axis has. That its positions and speeds agree with it is only tested.

**How a move or a detour ends,** if it takes up to a year
- The time to meet the target is rounded up to a whole tick, for each leg by itself. Then come the settling ticks, which are the fewest that last the settling time.
- From the tick at which it meets the target to its last, `move.at` is exactly on the target, give or take whole turns, and moving with it. For a detour, the target's drift is rounded once more, at the last waypoint. If its azimuth is past 3600 degrees by then, bringing it back by whole turns is only tested.
- A leg to a waypoint is planned to end exactly on it, at rest, and doesn't settle. That `move.at` gives that at the waypoint's tick, where the next leg starts, is only tested.
- At the last tick both axes are inside their limits, and have room to brake to rest inside them. That covers targets that drift by up to a million degrees. That `move.end()` gives that tick's state is only tested.

A program that adds the package proves some of this again, which takes about 35 seconds on four free cores the first time that it runs `stet prove`, and twice that on a busy machine. `stet prove deps` proves all of it there. slow/first_proof.sh runs and times both.

### Only tested
The tests are in tests/, the .tests files in core/, and the scripts in test/.
- **Only tests show that a way is found closed exactly when it really is.** So keeping inside the limits before the last tick, and clear of forbidden sky in the move, its settling and its stop, are only tested. So are the shortcuts: the rough bounds on the limits, refusing a target that's far outside the elevation limits without working out its ways, ruling out patches as not near, and passing over ticks.
  - Moves and refusals match those of a slow, plain planner that shares no code with this one, and looks at every tick of each move and stop. The scenes are random ones at up to 2,000 ticks a second, ones with fast targets near limits and patches, and ones of round numbers, where ways tie and moves end on a tick, a limit or a patch's edge. Each kind is tried with settling times too.
  - A patch that's planted so that one tick of a move or its stop just touches it is found, at up to a million ticks a second.
  - A stop that's worked out separately, from the last state of a returned move, stays inside the limits and in clear sky.
  - The rough bounds agree with the exact check.
- **The two ways go to the right turns of the cables.** Under an open sky no other winding is quicker, for stars or for fast targets that go round many times during the move.
- **A move starts from the mount's state, has no jump in it, and keeps to the limits on speed and jerk.** Every tick is checked in random and round scenes, with jerk taken from the positions. So are moves of a single ramp, and of a few F64 steps, at a limit. Mounts at the ends of the allowed ranges are checked at sample ticks.
- **A detour has the right waypoints and turn, `move.waypoints()` lists them, and ties beyond the count of waypoints go the right way.** Detours match the plain planner's, which tries legs between all waypoints until none improves, in random scenes of walls and circles, among patches that hide each other's corners, and for fast targets. In round scenes their ticks do, for still targets. Every tick of a detour gets the checks above, across its joins too.
- **No route is clear from a start that's inside a patch.** Starts are tried on both sides of the edges of circles and rectangles.
- **The meeting times are the shortest.** They match the plain planner's, and cases worked out by hand. That no other shape of motion would be quicker is a known result for a jerk-limited axis, and isn't checked here.
- The right way wins a tie in ticks.
- A whole night's totals are the same on one core as on all, and its totals with detours don't change (test/night.sh).
- **Detours take seconds in a crowded sky.** In the [skyline and the track](#crowded-skies), and in eight that are drawn at random, one target takes 5 seconds at most, and 10,000 take 20 at most on four cores. A busy machine takes longer, so a plan that misses its time is tried again for up to three minutes. The answers are those of a planner that swept every leg against every patch (test/crowded.sh, test/crowded_at_random.sh).
- **A first add takes 10 seconds at most on four free cores,** and so does the first build of this page's first example. Each starts with an empty cache, and gets the same three minutes of tries (test/first_add.sh). Adding takes a minute if a guard is left in the user's copy, as can happen after `stet prove --prune`, so test/added.sh fails and names the line if one is.
- The advice on the Sun's radius, breaking off a move and starting past a limit works in this page's cases (tests/advice.tests).
- `star_target` agrees with the same formulas worked by the standard functions, to 3e-13 degrees on the sky.

## Room to stop
A way is only clear if it would still be clear with a stop added to its end. In that stop, each axis brakes to rest from the move's last tick, as quickly as its acceleration and jerk allow, and stays there.
- The stop keeps inside the cable and elevation limits. It may end exactly on one, as far as rounding allows.
- It's clear of forbidden sky at every tick, until both axes are at rest. Its ticks count on from the move's, so a refusal may name a tick after the target would have been met.
- It isn't part of the returned move, and doesn't count in comparing the two ways.

With the mount above at azimuth 200, a target at 212 that drifts at 3 degrees a second could be met clockwise at 268.1. Stopping takes 3.75 degrees and the cables end at 270, so the move goes the other way round.

## Detours
Give the planner a clearance, and it steers around forbidden sky. This target would otherwise be refused:

```stet
steering = Planner(mount, [:circle(sun)], clearance: 1.0)
if steering.plan(start, [Pointing { azimuth: 80.0, elevation: 50.0 }])[0] is :move(move) {
  Console.print("{move.ticks} ticks, {move.turn.name}")
  for by in move.waypoints() {
    Console.print("by ({by.azimuth.to_fixed(3)}, {by.elevation}) at tick {by.tick}")
  }
}
```
```text
26001 ticks, clockwise
by (65.216, 56) at tick 19304
```

A detour is one move, which a controller follows like any other. Its ticks, seconds, setpoints and last state cover the whole of it. Its turn is counterclockwise if it ends at a lesser azimuth than it began, and otherwise clockwise.

**Waypoints** are the corners of each patch's box, widened by the clearance on all four sides, in the axes' angles.
- A rectangle is its own box. One that goes all the way round has none.
- A circle's box is the smallest that holds it. If the circle reaches the zenith or the nadir, the box is 90 degrees of azimuth, and the radius in elevation, to each side of its center.
- A corner beyond an elevation limit moves onto that limit. A corner counts at every winding that's inside the cable limits and within 360 degrees of the start's azimuth, ends included.

**Legs** go through as many waypoints as are needed, and each is held to the rules of a direct move. The mount comes to rest on each waypoint, at the earliest tick that such legs allow, and leaves at that same tick. The last leg goes either way round to the target, which has been drifting since tick 0, and needs room to stop.

**Detours are tried** only for a target that would get a move with no patches, if forbidden sky closes that move or its stop. If none is clear and nor is the other direct way, the refusal gives the reasons for the two direct ways. Otherwise these rules decide, in order, and they also pick the route to each waypoint:
1. The one with the fewest ticks wins.
2. Then the one with the fewest waypoints wins, so a direct way beats a detour.
3. Then the last waypoint that's reached soonest wins, then the one with the lesser azimuth, and then the lower one.
4. Between two last legs from one waypoint, the one whose azimuth arrives first wins, and then the clockwise one.

Detours have these limits:
- A route that needs other waypoints isn't found, and nor is one that waits or doesn't stop at a corner.
- Among thousands of patches, a plan with detours [takes seconds](#crowded-skies).
- A detour of more than 2^56 ticks isn't offered. That's over 2,000 years at a million ticks a second.

## Settling
A mount shakes for a few seconds after a slew. Give the planner a settling time, and when a move ends, the mount has been on the target, and moving with it, for at least that long. This plans the first example's first target again, with 2.5 seconds of settling:

```stet
settling = Planner(mount, [:circle(sun)], settling_time: 2.5)
if settling.plan(start, targets)[0] is :move(move) {
  Console.print("{move.ticks} ticks, {move.seconds()} seconds")
}
```
```text
15490 ticks, 15.49 seconds
```

- The settling time is rounded up to whole ticks, by itself. Here the mount meets the target at tick 12990, and follows it for 2500 more.
- Those ticks are part of the move, so its ticks, seconds, setpoints and last state cover them. Every move gets them, even one to a target that the mount is already tracking.
- They're held to the limits and the forbidden sky like any others, and the stop starts from the last of them. So a target that would drift past a limit or into a patch meanwhile is reached another way, or refused. Settling is never cut short to fit.
- A long settling time needs a larger circle for the Sun. With 600 seconds of settling and a radius of 10, the move to (50, 55.5) takes 615.5 seconds, and at latitude -30 it ends 9 degrees from the real Sun. A radius of 13 keeps 10 degrees for 12 minutes, and has that target refused.
- For detours too, write `Planner(mount, forbidden, clearance: 1.0, settling_time: 2.5)`. A detour settles once, on the target, and not at its waypoints.

## Breaking off a move
Look for the next tick at which neither axis is accelerating, keep to the old move until then, and start the new one there. A move's last tick is always such a tick, and so is each waypoint's. In a short move there may be no other.

```stet
:move(move) = planner.plan(start, targets)[0] else return

var tick = 1000
while move.at(tick).azimuth.acceleration != 0.0 or move.at(tick).elevation.acceleration != 0.0 {
  tick += 1
}

now = move.at(tick)
moving = Pointing {
  azimuth: now.azimuth.position,
  elevation: now.elevation.position,
  azimuth_speed: now.azimuth.speed,
  elevation_speed: now.elevation.speed,
}

Console.print("break off at tick {tick}, at ({moving.azimuth}, {moving.elevation})")
match planner.plan(moving, [Pointing { azimuth: 0.0, elevation: 70.0 }])[0] {
  :move(next) => Console.print("{next.ticks} ticks, {next.turn.name}")
  :refused(why) => Console.print("keep to the old move: {why}")
}
```
```text
break off at tick 3000, at (-6, 48.5)
12000 ticks, clockwise
```

That tick is the new move's tick 0, so give each target as it will be then. Leave enough ticks before it to plan in.

## Bringing a mount back inside its limits
From (0, 14.9999), the first example's plan fails with "the mount starts outside its elevation limits". From (0, 15), sinking at 0.0001 degrees a second, every target is refused, since the mount would pass the limit as it braked. The cable limits are as strict.

To bring the mount back:
1. Make a second `Planner`, with the same patches and no clearance. Widen that limit enough to hold the mount and let it brake, but no further than it can safely go.
2. Plan to a still target that's straight in from the limit, and well inside it. Use this planner for nothing else, since it only keeps to the wider limit.
3. Once that move is over, go back to the first planner, from that move's `end()`.

```stet
wider = Mount { ..mount, elevation: Axis { ..mount.elevation, low: 14.0 } }
parked = Pointing { azimuth: 0.0, elevation: 14.9999 }
inside = Pointing { azimuth: 0.0, elevation: 45.0 }
if Planner(wider, [:circle(sun)]).plan(parked, [inside])[0] is :move(back) {
  Console.print("{back.ticks} ticks")
}
```
```text
17501 ticks
```

An elevation limit can't be widened past 90 degrees, or a cable limit past 3600. There, have the controller hold the mount still on the limit, and plan from that setpoint.

## What it assumes
- Each axis goes as fast as its limits allow, and follows the target once it's there, so it has to stay inside its limits until the other arrives.
- Without a clearance, the planner compares just the two ways round. It doesn't steer around a patch, go a turn further to miss one, wait for a star to rise or ease onto a limit. So a target may be refused though some other move would be clear, and that's so with detours too.
- A target drifts at a steady speed on each axis. A real star's path bends, by a few arcseconds in a minute and by much more near the zenith. To take that out, pass the move's duration to `star_target` as `exact_after`, and plan again.
- A target that's past a limit only by rounding is past it. If the cables end at -75.1, a target at -75.1 is on the limit, but as F64s 284.9 is 3e-14 degrees past it, and is refused or met a turn away.
- A duration that's exactly a whole number of ticks may take one more, since never rounding down matters more. So may each leg of a detour, which is rounded up by itself. With azimuth speed 3, acceleration 1 and jerk 5, going from 0 to 30 takes 13.2 seconds, and gets 13201 ticks at 1,000 a second.
- The mount's azimuth counts how far the cables are wound. Cable limits and other azimuths have to be within 3600 degrees of 0, and elevation limits within 90. For a mount with slip rings, give wide limits and a start from 0 to 360.
- Limits on speed, acceleration and jerk can be from 1e-6 to 1e9, and ticks a second from 1e-6 to 1e6.

## How it works
`plan` shares a batch among all the cores, in groups of 448 targets. In a group, eight SIMD lanes each take one target and turning direction.
1. They find the meeting time: directly for a move that cruises at full speed, and by Newton's method for a shorter one (core/solve.stet, core/search.stet).
2. They add the settling ticks, and hold the whole move and its stop to the axis and cable limits, including where an axis turns back (core/ways.stet, core/limits.stet).
3. They rule out the patches that the move and its stop can't come near (core/near.stet).
4. They step along the quicker way and its stop toward each remaining patch, and along the other way only if that's blocked, passing over ticks that can't be in the patch (core/sweep.stet, core/pairs.stet, core/walk.stet, core/walkers.stet).

With a clearance, it then finds the targets whose moves were blocked. If there are any, it finds the quickest route to each waypoint, once for the batch, leaving out corners that are inside a patch (core/corners.stet, core/routes.stet). From the end of each route, it plans last legs (core/detours.stet). A leg is only held to the sky if it would be an improvement (core/improving.stet). Any patch that it enters rules it out, so the one that last blocked a leg to the same place is tried first (core/sieve.stet).

`star_target` is inlined, so that a simple loop over stars is vectorized.

## Speed
These times are from a Xeon with AVX-512, at 1,000 ticks a second. With only AVX2, plans take about a third longer. An outcome takes 192 bytes. Set `STET_CORES` to use fewer cores, which changes no result.

| Targets | Patches | One core | Four cores |
|-:|-:|-:|-:|
| 1 | 8 | 0.001 ms | 0.001 ms |
| 10,000 | 0 | 0.3 ms | 0.1 ms |
| 10,000 | 8 | 0.6 ms | 0.2 ms |
| 10,000 | 64 | 1.6 ms | 0.5 ms |
| 1,000,000 | 8 | 105 ms | 50 ms |

bench/main.stet prints those. bench/night.stet schedules a survey night of 1,000 batches, each of 10,000 stars, with 12 patches. That takes 0.6 s and 5 MB on four cores, or 1.1 s and 4 MB on one.

These times are with detours, on an EPYC with AVX-512. Finding the routes takes about 0.2 ms with 12 patches, however few targets need them.

| Targets | Patches | One core | Four cores |
|-:|-:|-:|-:|
| 10,000 | 8 | 6 ms | 2 ms |
| 10,000 | the survey night's 12 | 18 ms | 5 ms |
| 10,000 | 64 | 75 ms | 21 ms |
| 1,000,000 | 8 | 580 ms | 150 ms |

The survey night's times are the mean of its batches. To run it with a clearance of 1, give it the argument `1`.

A settling time of a few seconds adds nothing measurable to a plan of 10,000 targets among 8 patches. One of 600 seconds adds about a tenth to such a plan with detours.

### Crowded skies
These times are from the same EPYC, with the mount above and a clearance of 1. The skyline is the Sun and a horizon of 3,600 rectangles, and the track is 1,000 overlapping circles of radius 20. One target takes as long whether it gets a move or not. bench/crowded/main.stet prints these.

| Targets | Sky | One core | Four cores |
|-:|-|-:|-:|
| 1 | the skyline | 2.4 s | 1.2 s |
| 10,000 | the skyline | 4 s | 1.5 to 1.9 s |
| 1 | the track | 0.3 s | 0.2 s |
| 10,000 | the track | 1.1 s | 0.4 s |

Other skylines, roofs, tracks and rings of those sizes took up to 2 seconds for one target on four cores, and 6 for 10,000. With cables of 20 turns, they took up to 3 and 13.

The routes are found again in each call of `plan` in which a move is blocked, so put your targets in one batch. That takes time with the square of the patches, or faster, and **these skies are still slow,** even on four cores:

| Sky | One target | 10,000 targets |
|-|-:|-:|
| Thousands of scattered patches: 3,600 circles of radius 0.2 | 10 s | 13 s |
| The same, with cables of 20 turns | 27 s | 44 s |
| A maze: 3,600 slats that rise and hang in turn | 11 s | 11 s |
| Many more patches: 10,000 circles on the track | 14 s | 21 s |

A skyline of 7,200 rectangles takes 4 seconds, and 1,000 scattered circles take 1. To speed up a slow sky, cover groups of its patches with fewer, larger ones.
