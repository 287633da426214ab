# Notes

## Open questions about the spec
None.

## Rules that must always hold
1. The mount is never asked for more speed, acceleration or jerk than an axis has.
2. The cables are never overwound, and neither axis passes its limits, even for a moment.
3. The telescope never points at forbidden sky at any tick of a move.
4. A move starts from what the mount is doing, and ends on the target, moving with it.
5. I get the quicker way that's clear and leaves room to stop, and a refusal only if neither way is clear, with the true reason. Where detours are tried, rule 11 applies instead.
6. A duration is a whole number of ticks, rounded up and never down.
7. Every target gets exactly one result, and the other targets in the batch make no difference to it.
8. At the end of any move that I'm given, the mount can still stop without passing a limit or pointing at forbidden sky at any tick.
9. A detour keeps every rule that a direct move keeps, from its first tick to the end of its stop, with no jump where legs join.
10. Asking for detours never loses me a target, and never costs me a tick.
11. Where detours are tried, I get the quickest that's clear of the detours and the other direct way, and a refusal only if none is.
12. When a move ends, the mount has been on the target, and moving with it, for at least the settling time.

## Other rules
- Room to stop is all that's required after a move. No time for tracking is, beyond the settling that's part of the move.
- A mount that starts in forbidden sky gets no move.
- Without a clearance, the planner compares just two ways, one each way round, in which each axis goes as fast as it can. It doesn't steer around a patch, go a turn further to miss one, wait for a star to rise or ease onto a limit.
- A target drifts at a steady speed on each axis.
- Forbidden sky is checked at every tick, including a move's first and last, and not between ticks.
- A target that's past a limit only by rounding is past it.
- A rectangle is tested on the axes' angles, even at the zenith.
- A duration that's exactly a whole number of ticks may take one more, since never rounding down matters more. The extra tick is checked like any other.
- Each way goes to the nearest copy of the target in its direction, counting from where the mount would be if it braked. If that move or its stop would pass the cable limit behind the mount, it goes to the first further copy that fits the cables, stop included, however many turns on that is.
- If both ways take the same number of ticks, the one whose azimuth arrives first wins, and then clockwise. Arrivals within 1e-14 of each other, as a fraction, are a tie.
- The axis that arrives first follows the target until the move ends, and has to stay inside its limits meanwhile.
- A target that the mount is already tracking is met at tick 0, so its move only settles. If their azimuths differ by rounding, as -0.1 and 359.9 do, meeting it takes a fraction of a millisecond, rounded up.
- A move of 0 ticks needs room to stop too.
- A closed way gets the first of these reasons that its move or its stop has: an elevation limit, the cables, and then the first tick in forbidden sky.
- A move may start exactly on a limit, and end on one unless its target is drifting past it. So may each leg of a detour. Where an axis turns back within a move or a leg, it keeps 1e-9 degrees from one.
- A tick within 1e-9 degrees of a patch counts as in it. For a circle that margin grows with the radius, and is about 1e-7 at 179 degrees.
- The tick that a refusal names is only as exact as the positions, which are rounded by about 1e-12 degrees. That shows only if the mount moves less than that in a tick.
- Patches stay still, so a circle for the Sun needs 0.25 degrees more radius for each minute until a move and its stop are over, settling included.
- A start is taken to have no acceleration. So a move may only be broken off, to plan again, at a tick at which neither axis is accelerating.
- A start that's outside a limit by any amount makes the plan fail, and one that can't brake inside it gets no move. It takes a planner with a wider limit to bring the mount back.
- With a clearance, among a skyline of 3,600 rectangles or 1,000 overlapping circles, one target takes 5 seconds at most, whether it gets a move or not. 10,000 take 20 at most on four cores.
- A rectangle goes all the way round if its azimuths are a turn or more apart, less 1e-9 degrees for rounding.
- A clearance from 0.001 to 30 degrees asks for detours. Any other makes the planner fail, with a reason of its own.
- A rectangle is its own box, and has none if it goes all the way round. A circle's box is the smallest that holds it, or if it reaches the zenith or the nadir, 90 degrees of azimuth and its radius in elevation to each side of its center.
- The waypoints are the corners of each box, widened by the clearance in the axes' angles. A corner beyond an elevation limit moves onto it. A corner counts at every winding that's inside the cable limits and within 360 degrees of the start's azimuth, ends included.
- Detours are tried for a target only if it would get a move with no patches, and forbidden sky closes that move or its stop.
- Each leg of a detour is a direct move. One to a waypoint ends at rest on it, at that winding, and the next starts at that tick. Each waypoint is reached at the earliest tick that such legs allow.
- The last leg is either of the two ways from the last waypoint to the target, which has been drifting since the detour began. It's the only leg that settles.
- Each leg is rounded up to a whole tick by itself, so each may take the one extra tick.
- A detour's end is only as exact as its target's drift, which is rounded to about 1e-16 of its size. That's 3e-10 degrees for a target that goes round 6,000 times meanwhile.
- In a tie in ticks, fewer waypoints win. Then the detour whose last waypoint is reached first wins, then the one where that has the lesser azimuth, and then the lower elevation. The same rule picks the route to each waypoint.
- If no detour is clear and neither direct way is, the refusal gives the reasons for the two direct ways.
- A detour's turn is counterclockwise if it ends at a lesser azimuth than it began, and otherwise clockwise.
- A detour of more than 2^56 ticks isn't offered, since a move can't count them. That's over 2,000 years at the highest tick rate.
- A settling time is from 0 to 600 seconds, with or without a clearance, and is 0 if none is given. Any other makes the planner fail, with a reason of its own.
- The settling time is rounded up to whole ticks, by itself. One that's exactly a whole number of ticks takes no more.
- From the tick at which it has met the target, the mount follows it for those ticks, and then the move ends. Every move gets them, and its ticks, seconds, setpoints and last state cover them.
- Those ticks are held to the limits and the forbidden sky like any others, and the stop starts from the last of them. So settling can change which way or detour a target gets, or have it refused. It's never cut short to fit.
