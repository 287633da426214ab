# Reviews

## 2027-01-09, at 3e5556b
One bug was found, in speed. No wrong answer, broken limit or panic was.

Unless a case says otherwise, the mount is README.md's, it starts at rest at (0, 45), and targets are still. The Sun is a circle of radius 10 at (50, 45).

### Bug: with a fine horizon mask and a clearance, one target takes minutes
- **Input.** The clearance is 1, and the only target is (80, 50). The patches are the Sun and a skyline of n rectangles. Rectangle i runs from azimuth a = 360i/n to 360(i + 1)/n, and from elevation 0 to 22 + 6 sin(3a), with a in degrees. A skyline that's surveyed every tenth of a degree has n = 3,600.
- **Right answer.** README.md's detour of 26001 ticks by (65.216, 56), in seconds at most. That move stays 17 degrees above the skyline. It takes under 0.01 s to plan with the Sun alone, and so does the refusal with all 3,600 rectangles and no clearance.
- **What it did.** It gave that detour after 0.7 s for n = 360, 3.3 s for 720, 19 s for 1,440 and **267 s for 3,600**, which is ten times as long as the move. README.md does warn that the time grows "with the square of the patches or faster", but the most that it names is 5 seconds.

### Known gaps that could hurt a user, for the owner to decide
README.md or NOTES.md names each of these, and each was tried.
1. **A move can cross a patch between ticks, with no warning.** At 1 tick a second, the move to (100, 45) goes through the very center of a circle of radius 1 at (48, 45). At 10, it goes through a wall from azimuth 48.1 to 48.3. `Planner` accepts patches that are too thin for its tick rate.
2. **A long settling time leaves the mount well off a real star.** `star_target(30.0, 20.0, -5.0)` is at elevation 79. Its move ends 5 arcseconds from the star with 2.5 seconds of settling, and 0.29 degrees from it with 600. For `(30.0, 27.0, -2.0)` that's 0.86 degrees. It takes a second plan with `exact_after` to mend, which the section on settling doesn't mention.
3. **A mount that the Sun has caught gets no move away from it.** From (36, 45), just inside the edge, (0, 45) is refused at tick 0, even with a clearance.
4. **A rising star is refused though it's up long before the mount gets there.** From (0, 15), the target (180, 14.95) rises at 0.003 degrees a second. It's inside the limits after 17 s and the turn takes 48 s, but "the move passes an elevation limit".
5. **The clearance isn't a distance that's kept.** With a clearance of 5, the move to (80, 55.001) passes 0.001 degrees from the Sun's patch.
6. **A rectangle that reaches the zenith doesn't forbid it.** With an elevation limit of 90 and the rectangle from azimuth 100 to 200 and elevation 80 to 90, (0, 90) gets a move.
7. **A move may end with no time left to expose.** The target (0, 15.04), which sets at 0.002 degrees a second, is met 2.5 s before it reaches the limit.

### What was tried
All of it went through a separate program that added the package and was built with `stet build`.
- Over a million targets in random and round scenes were compared with a new brute-force planner in C, which looks at every tick. They had moving starts, fast targets, patches over the poles, cables of half a turn to 20 turns, detours, settling and up to 300 ticks a second. The answers differed only in ties, by the extra tick that README.md allows, and in three round cases where that tick or rounding closed a way at a limit.
- The ticks of each of those moves were checked for the limits, speed, acceleration, jerk, jumps and forbidden sky.
- 30,000 scenes at 1,000 or a million ticks a second, with grazing patches and rates at the ends of their ranges, were run for panics and time. Only three were found to take over 2 s for one target. Each had an azimuth jerk of 1e-6 with an acceleration of 1e9, which no real mount has.
- `star_target` was compared with plain formulas for 200,000 stars, including at the poles and on the meridian.
- Also: an empty batch, invalid targets among good ones, a batch reversed and on one core, odd tick rates for settling, and a million targets with detours and 600 seconds of settling, which took 1 s.
