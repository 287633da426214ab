#!/bin/sh
# Runs the whole survey night through a built program, on one core and on all of them, since tests
# run parallel loops in order. The totals are those of the planner before it was tuned, apart from
# the few outcomes that a stop changes, each of which the plain planner agreed with.
set -e
folder=$(mktemp -d)
trap 'rm -rf "$folder"' EXIT
stet build bench/night.stet -o "$folder/night"

cat > "$folder/expected" <<END
3591787 moves of 89822510595 ticks, 2590348 out of reach
3817865 obstructed, with checksum 119896485762
24509092 ticks read, with checksum 465811111.5
END

STET_CORES=1 "$folder/night" | diff "$folder/expected" -
"$folder/night" | diff "$folder/expected" -

# The same night with detours. One core gave these totals too, but takes too long to run here.
cat > "$folder/expected" <<END
6427824 moves of 211717476017 ticks, 2590728 out of reach
981448 obstructed, with checksum 30178733759
32049983 ticks read, with checksum 1594121535.3
END

"$folder/night" 1 | diff "$folder/expected" -
