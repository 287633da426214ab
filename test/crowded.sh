#!/bin/sh
# Plans detours in README.md's two crowded skies, through a built program. That fails if one target
# takes over 5 seconds, or 10,000 take over 20, in every try for three minutes. The checksums are
# those of a planner that swept every leg against every patch.
set -e
folder=$(mktemp -d)
trap 'rm -rf "$folder"' EXIT
stet build bench/crowded/main.stet -o "$folder/crowded"
timeout 420 "$folder/crowded" skyline > "$folder/found"
timeout 420 "$folder/crowded" track >> "$folder/found"

diff - "$folder/found" <<END
26001 ticks clockwise, by (65.216, 56.000) at 19304
21001 ticks clockwise, by (34.784, 34.000) at 11697
clockwise enters forbidden patch 0 at tick 10460, and counterclockwise overwinds the cables
clockwise enters forbidden patch 299 at tick 9751, and counterclockwise overwinds the cables
42070 ticks counterclockwise, by (-101.400, 28.132) at 20850, by (-111.800, 25.780) at 26520, by (-123.800, 22.124) at 32520
8805 moves of 241097951 ticks, 1438 detours, checksum 1652801523
50500 ticks counterclockwise
clockwise enters forbidden patch 0 at tick 19024, and counterclockwise enters forbidden patch 999 at tick 50689
8295 moves of 216522998 ticks, 3 detours, checksum 2601240895
END
