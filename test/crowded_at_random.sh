#!/bin/sh
# Holds crowded skies that are drawn at random to the times in crowded.sh: rough skylines, roofs,
# curved tracks and closed rings. The answers are those of a planner that swept every leg against
# every patch.
set -e
folder=$(mktemp -d)
trap 'rm -rf "$folder"' EXIT
stet build bench/crowded/drawn.stet -o "$folder/drawn"
for seed in 0 1 2 3 4 5 6 7; do
  timeout 420 "$folder/drawn" $seed >> "$folder/found"
done

diff - "$folder/found" <<END
8655 moves of 494984913 ticks, 1013 detours, checksum 2682410824
clockwise enters forbidden patch 3102 at tick 12118, and counterclockwise overwinds the cables
8713 moves of 481473359 ticks, 70 detours, checksum 1567195761
clockwise enters forbidden patch 987 at tick 29113, and counterclockwise overwinds the cables
7457 moves of 425145520 ticks, 1376 detours, checksum 2198527330
clockwise enters forbidden patch 1 at tick 20114, and counterclockwise enters forbidden patch 1289 at tick 17981
8679 moves of 474341633 ticks, 145 detours, checksum 3337415837
clockwise enters forbidden patch 124 at tick 35188, and counterclockwise overwinds the cables
8390 moves of 506212537 ticks, 1576 detours, checksum 1087998201
clockwise enters forbidden patch 2738 at tick 9233, and counterclockwise overwinds the cables
8898 moves of 616925871 ticks, 1956 detours, checksum 2567427952
clockwise enters forbidden patch 349 at tick 40122, and counterclockwise enters forbidden patch 0 at tick 62746
7462 moves of 436952353 ticks, 1883 detours, checksum 1948403568
clockwise enters forbidden patch 1 at tick 9318, and counterclockwise overwinds the cables
8682 moves of 485585174 ticks, 238 detours, checksum 262241459
clockwise enters forbidden patch 450 at tick 23078, and counterclockwise overwinds the cables
END
