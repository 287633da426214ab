# Reviews
Both bugs below have since been fixed, and README.md now says what to do about gaps 8, 9 and 11.

## 2027-01-09, at 3e5556b
One bug was found, in speed. No wrong answer, broken limit or panic was.

Unless a case says otherwise, the mount is README.md's, it starts at rest at (0, 45), and targets are still. The Sun is a circle of radius 10 at (50, 45).

### Bug: with a fine horizon mask and a clearance, one target takes minutes
- **Input.** The clearance is 1, and the only target is (80, 50). The patches are the Sun and a skyline of n rectangles. Rectangle i runs from azimuth a = 360i/n to 360(i + 1)/n, and from elevation 0 to 22 + 6 sin(3a), with a in degrees. A skyline that's surveyed every tenth of a degree has n = 3,600.
- **Right answer.** README.md's detour of 26001 ticks by (65.216, 56), in seconds at most. That move stays 17 degrees above the skyline. It takes under 0.01 s to plan with the Sun alone, and so does the refusal with all 3,600 rectangles and no clearance.
- **What it did.** It gave that detour after 0.7 s for n = 360, 3.3 s for 720, 19 s for 1,440 and **267 s for 3,600**, which is ten times as long as the move. README.md does warn that the time grows "with the square of the patches or faster", but the most that it names is 5 seconds.

### Known gaps that could hurt a user, for the owner to decide
README.md or NOTES.md names each of these, and each was tried.
1. **A move can cross a patch between ticks, with no warning.** At 1 tick a second, the move to (100, 45) goes through the very center of a circle of radius 1 at (48, 45). At 10, it goes through a wall from azimuth 48.1 to 48.3. `Planner` accepts patches that are too thin for its tick rate.
2. **A long settling time leaves the mount well off a real star.** `star_target(30.0, 20.0, -5.0)` is at elevation 79. Its move ends 5 arcseconds from the star with 2.5 seconds of settling, and 0.29 degrees from it with 600. For `(30.0, 27.0, -2.0)` that's 0.86 degrees. It takes a second plan with `exact_after` to mend, which the section on settling doesn't mention.
3. **A mount that the Sun has caught gets no move away from it.** From (36, 45), just inside the edge, (0, 45) is refused at tick 0, even with a clearance.
4. **A rising star is refused though it's up long before the mount gets there.** From (0, 15), the target (180, 14.95) rises at 0.003 degrees a second. It's inside the limits after 17 s and the turn takes 48 s, but "the move passes an elevation limit".
5. **The clearance isn't a distance that's kept.** With a clearance of 5, the move to (80, 55.001) passes 0.001 degrees from the Sun's patch.
6. **A rectangle that reaches the zenith doesn't forbid it.** With an elevation limit of 90 and the rectangle from azimuth 100 to 200 and elevation 80 to 90, (0, 90) gets a move.
7. **A move may end with no time left to expose.** The target (0, 15.04), which sets at 0.002 degrees a second, is met 2.5 s before it reaches the limit.

### What was tried
All of it went through a separate program that added the package and was built with `stet build`.
- Over a million targets in random and round scenes were compared with a new brute-force planner in C, which looks at every tick. They had moving starts, fast targets, patches over the poles, cables of half a turn to 20 turns, detours, settling and up to 300 ticks a second. The answers differed only in ties, by the extra tick that README.md allows, and in three round cases where that tick or rounding closed a way at a limit.
- The ticks of each of those moves were checked for the limits, speed, acceleration, jerk, jumps and forbidden sky.
- 30,000 scenes at 1,000 or a million ticks a second, with grazing patches and rates at the ends of their ranges, were run for panics and time. Only three were found to take over 2 s for one target. Each had an azimuth jerk of 1e-6 with an acceleration of 1e9, which no real mount has.
- `star_target` was compared with plain formulas for 200,000 stars, including at the poles and on the meridian.
- Also: an empty batch, invalid targets among good ones, a batch reversed and on one core, odd tick rates for settling, and a million targets with detours and 600 seconds of settling, which took 1 s.

## 2027-01-09, a second look, at a6b5215
The code is the same as above, and so are the cases' defaults. One more case of minutes of work was found. No wrong answer, broken limit or panic was.

### Bug: with 1,000 overlapping circles and a clearance, one target takes over two minutes
It may be the bug above again. But it has no skyline, and it's at a size for which README.md names a time, so try a fix on both.
- **Input.** The clearance is 1, and the only target is (170, 40). The only patches are n circles of radius 20 along a track, as a builder might lay them for the Sun, since patches stay still. Circle i, from 0, is at (90 + 50i/n, 30 + 25i/n).
- **Right answer.** The direct move of 50500 ticks, counterclockwise, in seconds at most. README.md says that "10,000 targets among 1,000 patches take about 5 seconds". The same move takes 0.0002 s to plan among 1,000 of these circles with no clearance.
- **What it did.** It gave that move after 2.8 s for n = 250, 20 s for 500 and **140 s for 1,000**.

README.md's time is about right for small, scattered circles. 10,000 targets among 1,000 of them took 6 s at a radius of 0.01, and 10 s at 0.5.

### More known gaps that could hurt a user, for the owner to decide
README.md or NOTES.md names the rule behind each of these, and each was tried.

8. **A long move can end inside the real Sun's radius.** With 600 seconds of settling, (50, 55.5) gets a move of 615.5 s. At latitude -30, a Sun that began at (50, 45) is by then 9.0 degrees from the mount, inside the 10 that were forbidden. Only NOTES.md says that a circle for the Sun needs room for its motion. README.md, whose examples all forbid the Sun, doesn't.
9. **Planning again during a ramp breaks the jerk limit, with no warning.** At tick 1000 of README.md's first move, the azimuth's acceleration is -2. A move that's planned from that tick's positions and speeds begins with 0, which over one tick is 1,000 times the jerk limit. A start can't state its acceleration, so `plan` can't refuse it.
10. **A move can go where there's no move back from, even with a clearance.** Add the rectangle from azimuth 30 to 70 and elevation 0 to 34.5, just under the Sun, and a clearance of 1. The target (50, 34.75) gets a move. From there (0, 45) is refused, as are 5,329 of 5,400 targets on a grid over the sky. Two moves do get back, by (0, 34.75), but the caller has to think of that. Without a clearance the Sun alone does it: (80, 60) gets a move, and from there (0, 45) is refused.
11. **A mount that's parked on a limit can get no move if its encoders are a little off.** From (0, 14.9999), `plan` fails. From (0, 15), sinking at 0.0001 degrees a second, even (0, 45) is refused, since "the move passes an elevation limit". README.md says how to lead a mount out of a patch, but not back inside its limits.

### What was tried
It went through separate programs that added the package, and kept to what the first review didn't do.
- **Ties between detours.** 50,000 still targets in round scenes, at about a tick a second or fewer, were compared with a new planner that follows the tie rules. 6,400 got detours, and 1,191 had a tie in ticks. Every duration, waypoint and winding matched, as did each detour's turn.
- **The same scene said another way.** 300,000 targets, at up to a million ticks a second, were mirrored in azimuth, mirrored in elevation, turned by up to 3,000 degrees, and given their patches twice in another order. None changed its ticks, its count of waypoints or whether it was refused.
- **One move after another.** In 519,000 moves, each planned from the last one's `move.end()`, often on a limit, no plan failed and no move began with a jump. The setpoint at each waypoint's tick was on it. Planning again to the same target from 144,000 ticks with no acceleration never lost it, or cost more than two ticks.
- **Planning twice with `exact_after`,** for over 70,000 stars. The second move ended within 0.001 arcseconds of the star with up to 2.5 seconds of settling. With 600, 14 ended over an arcsecond off, the worst by 25, and 17 were refused the second time.
- **Builds and callers.** Plain, `--dev` and `--no-avx512` builds printed the same outcomes and sample setpoints for 80,000 targets. Sixteen callers at once on one planner with detours got a lone caller's answers, 600 times over, in 38 MB. So did batches of sizes around a row and a group. README.md's examples print what it says, in a release too. JavaScript, Wasm and other processors weren't tried.
- **Size,** with 10,000 targets. 100,000 circles with no clearance took 0.2 s, and so did a maze whose detours have up to 261 waypoints. Moves that graze a circle at the zenith, at a million ticks a second, took 0.002 s.
