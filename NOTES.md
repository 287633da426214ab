# Notes

## Open questions about the spec
- **Should a move steer around forbidden sky?** The spec has one lane for each target and turning direction, so the planner compares two moves, one each way round, in which each axis goes as fast as it can. It tries no detours and never waits. So "the quickest clear move" is the quicker clear one of those two, and a refusal means that neither is clear.
- **How does a target drift?** At a steady speed on each axis. A real star's path bends a little during a move.
- **Which steps are checked?** Every controller tick, including the first and the last.
- **May a duration that's exactly a whole number of ticks take one more?** It does where rounding puts the computed meeting just after that tick, which is about 1 in 1,000 targets in scenes of round numbers. The planner can't tell that from a meeting that really is later, and never rounds down. The extra tick is checked like any other, so a target that passes a limit in it is refused.

## Rules that must always hold
1. The mount is never asked for more speed, acceleration or jerk than an axis has.
2. The cables are never overwound, and neither axis passes its limits, even for a moment.
3. The telescope never points at forbidden sky at any tick of a move.
4. A move starts from what the mount is doing, and ends on the target, moving with it.
5. I get the quicker clear way round, and a refusal only if neither way is clear, with the true reason.
6. A duration is a whole number of ticks, rounded up and never down.
7. Every target gets exactly one result, and the other targets in the batch make no difference to it.

## Other rules
- Each way goes to the nearest copy of the target in its direction, counting from where the mount would be if it braked. If that would pass the cable limit behind the mount, it goes to the first further copy that fits the cables. It never goes further to miss a patch.
- If both ways take the same number of ticks, the one whose azimuth arrives first wins, and then clockwise. Arrivals within 1e-14 of each other, as a fraction, are a tie.
- The axis that arrives first follows the target until the move ends, and has to stay inside its limits meanwhile. How long the target can be tracked after the move isn't checked.
- A target that the mount is already tracking takes 0 ticks.
- A move may start or end exactly on a limit. Where an axis turns back, it keeps 1e-9 degrees from one.
- A tick within 1e-9 degrees of a patch counts as in it. For a circle that margin grows with the radius, and is about 1e-7 at 179 degrees.
- The tick that a refusal names is only as exact as the positions, which are rounded by about 1e-12 degrees. That shows only if the mount moves less than that in a tick.
- Patches stay still, so a circle for the Sun needs room for its motion during a move.
- A rectangle goes all the way round if its azimuths are a turn or more apart, less 1e-9 degrees for rounding.
- A rectangle is tested on the two axes' angles, even at the zenith.
- A mount that starts in forbidden sky gets no move, not even one that leads out.
