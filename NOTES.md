# Notes

## Open questions about the spec
The examples use the mount in README.md.

- **Should a mount that's in forbidden sky get a move that leads out?** It gets none, so one that has tracked into the Moon's circle is refused every target. The caller has to use a planner without that patch, which then doesn't stop it from going deeper.
- **Should a move steer around forbidden sky?** The spec has one lane for each target and turning direction, so the planner compares two moves, one each way round, in which each axis goes as fast as it can. It tries no detours and never waits. So "the quickest clear move" is the quicker clear one of those two, and a refusal means that neither is clear. It doesn't mean that no clear move exists:
  - A way never goes a turn further to miss a patch. From (-100, 30), with a circle of radius 5 at (260, 45), the target (259, 60) is reached the long way round, but (261, 60) is refused, though that way is clear too. Under the survey night's sky, that's about 4 in 1,000 obstructed targets.
  - The elevation doesn't wait for a star to rise, even if the azimuth takes longer. From (0, 20), a star at (170, 14.9) that rises at 0.004 degrees a second is refused, though it's up 20 seconds before the azimuth would arrive.
  - An axis doesn't brake harder than its quickest move does. A mount at elevation 17.49 that's falling at full speed is refused a target on the limit at 15, though it could stop above that and ease down.
- **How does a target drift?** At a steady speed on each axis. A real star's path bends a little during a move.
- **Which steps are checked?** Every controller tick, including the first and the last, and nothing between them. At 5 ticks a second, a move can cross a circle the size of the Sun's disk.
- **Should a target that's past a limit only by rounding count as on it?** It doesn't, since no limit is ever passed. If the cables end at -75.1, a target at -75.1 is on the limit, but as F64s 284.9 is 3e-14 degrees past it, and is refused or met a turn away. A move that would only just brake onto a limit can be refused in the same way. The alternative is to end up to 1e-12 degrees off the target.
- **Is the zenith in every rectangle that reaches it?** A rectangle is tested on the two axes' angles, so the mount may point straight up at an azimuth that's outside it. A circle has no such gap.
- **May a duration that's exactly a whole number of ticks take one more?** It does where rounding puts the computed meeting just after that tick, which is about 1 in 1,000 targets in scenes of round numbers. The planner can't tell that from a meeting that really is later, and never rounds down. The extra tick is checked like any other, so a target that passes a limit in it is refused.

## Rules that must always hold
1. The mount is never asked for more speed, acceleration or jerk than an axis has.
2. The cables are never overwound, and neither axis passes its limits, even for a moment.
3. The telescope never points at forbidden sky at any tick of a move.
4. A move starts from what the mount is doing, and ends on the target, moving with it.
5. I get the quicker way that's clear and leaves room to stop, and a refusal only if neither way is clear, with the true reason.
6. A duration is a whole number of ticks, rounded up and never down.
7. Every target gets exactly one result, and the other targets in the batch make no difference to it.
8. At the end of any move that I'm given, the mount can still stop without passing a limit or pointing at forbidden sky at any tick.

## Other rules
- Each way goes to the nearest copy of the target in its direction, counting from where the mount would be if it braked. If that move or its stop would pass the cable limit behind the mount, it goes to the first further copy that fits the cables, stop included, however many turns on that is.
- If both ways take the same number of ticks, the one whose azimuth arrives first wins, and then clockwise. Arrivals within 1e-14 of each other, as a fraction, are a tie.
- The axis that arrives first follows the target until the move ends, and has to stay inside its limits meanwhile.
- A target that the mount is already tracking takes 0 ticks. If their azimuths differ by rounding, as -0.1 and 359.9 do, it takes a move of a fraction of a millisecond, rounded up.
- A move of 0 ticks needs room to stop too.
- A closed way gets the first of these reasons that its move or its stop has: an elevation limit, the cables, and then the first tick in forbidden sky.
- A move may start exactly on a limit, and end on one unless its target is drifting past it. Where an axis turns back, it keeps 1e-9 degrees from one.
- A tick within 1e-9 degrees of a patch counts as in it. For a circle that margin grows with the radius, and is about 1e-7 at 179 degrees.
- The tick that a refusal names is only as exact as the positions, which are rounded by about 1e-12 degrees. That shows only if the mount moves less than that in a tick.
- Patches stay still, so a circle for the Sun needs room for its motion during a move.
- A rectangle goes all the way round if its azimuths are a turn or more apart, less 1e-9 degrees for rounding.
