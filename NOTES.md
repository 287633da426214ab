# Notes

## Open questions about the spec
None.

## Rules that must always hold
1. The mount is never asked for more speed, acceleration or jerk than an axis has.
2. The cables are never overwound, and neither axis passes its limits, even for a moment.
3. The telescope never points at forbidden sky at any tick of a move.
4. A move starts from what the mount is doing, and ends on the target, moving with it.
5. I get the quicker way that's clear and leaves room to stop, and a refusal only if neither way is clear, with the true reason. Where detours are tried, rule 11 applies instead.
6. A duration is a whole number of ticks, rounded up and never down.
7. Every target gets exactly one result, and the other targets in the batch make no difference to it.
8. At the end of any move that I'm given, the mount can still stop without passing a limit or pointing at forbidden sky at any tick.
9. A detour keeps every rule that a direct move keeps, from its first tick to the end of its stop, with no jump where legs join.
10. Asking for detours never loses me a target, and never costs me a tick.
11. Where detours are tried, I get the quickest that's clear of the detours and the other direct way, and a refusal only if none is.
12. When a move ends, the mount has been on the target, and moving with it, for at least the settling time.
13. Adding the package to a program takes 10 seconds at most on four free cores, even on a machine that hasn't seen it before, and so does the first build of README.md's example.

## Other rules
- Each way goes to the nearest copy of the target in its direction, counting from where the mount would be if it braked. If that move or its stop would pass the cable limit behind the mount, it goes to the first further copy that fits the cables, stop included, however many turns on that is.
- If both ways take the same number of ticks, the one whose azimuth arrives first wins, and then clockwise. Arrivals within 1e-14 of each other, as a fraction, are a tie.
- A closed way gets the first of these reasons that its move or its stop has: an elevation limit, the cables, and then the first tick in forbidden sky.
- The extra tick that a move, or each leg of a detour, may take is checked like any other. A settling time that's exactly a whole number of ticks never takes one.
- A target that the mount is already tracking is met at tick 0, so its move only settles, and needs room to stop even if it has 0 ticks. If their azimuths differ by rounding, as -0.1 and 359.9 do, meeting it takes a fraction of a millisecond, rounded up.
- A move or a leg may start exactly on a limit, and end on one unless its target is drifting past it. Where an axis turns back within it, it keeps 1e-9 degrees from a limit.
- A tick within 1e-9 degrees of a patch counts as in it. For a circle that margin grows with the radius, and is about 1e-7 at 179 degrees.
- A rectangle goes all the way round if its azimuths are a turn or more apart, less 1e-9 degrees for rounding.
- The tick that a refusal names is only as exact as the positions, which are rounded by about 1e-12 degrees. That shows only if the mount moves less than that in a tick.
- A detour's end is only as exact as its target's drift, which is rounded to about 1e-16 of its size. That's 3e-10 degrees for a target that goes round 6,000 times meanwhile.
