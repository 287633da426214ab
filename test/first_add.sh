#!/bin/sh
# Takes a new user's first steps, on a machine that hasn't seen the package: adding it to an empty
# program, and building README.md's first example. Each starts with an empty cache, and has 10
# seconds. If adding is slow, see what added.sh says.
set -e
package=$PWD
folder=$(mktemp -d)
trap 'rm -rf "$folder"' EXIT
unset STET_CACHE
export XDG_CACHE_HOME="$folder/cache"

# Runs a stet command in a copy of the folder $1 that's named $2. Other work can hold the cores for
# minutes on end, so one that misses its time starts afresh, for up to three minutes.
quickly() {
  from=$folder/$1 to=$folder/$2
  shift 2
  deadline=$(($(date +%s) + 180))
  while [ "$(date +%s)" -lt $deadline ]; do
    rm -rf "$to" "$XDG_CACHE_HOME"
    cp -R "$from" "$to"
    began=$(date +%s) status=0
    (cd "$to" && timeout 10 stet "$@") || status=$?
    echo "stet $1: about $(($(date +%s) - began)) s"
    if [ $status -ne 124 ]; then return $status; fi
  done

  echo "stet $1 took over 10 seconds in every try"
  return 1
}

stet new "$folder/empty" tool empty > /dev/null
quickly empty added add "$package" telescope/slew

awk '/^```stet/ { on = 1; next } on && /^```/ { exit } on' README.md > "$folder/added/src/main.stet"
quickly added built build

"$folder/built/tmp/main" > "$folder/found"
diff - "$folder/found" <<END
12990 ticks, counterclockwise
68000 ticks, counterclockwise
no move: clockwise enters forbidden patch 0 at tick 10460, and counterclockwise overwinds the cables
END
