#!/bin/sh
# Proves README.md's first example as a new user would, with an empty cache, and then all of the
# package's claims in that program. It prints how long each takes, and README.md gives the first.
# Run it from the project's top.
set -e
package=$PWD
folder=$(mktemp -d)
trap 'rm -rf "$folder"' EXIT
unset STET_CACHE
export XDG_CACHE_HOME="$folder/cache"

timed() {
  began=$(date +%s)
  stet "$@"
  echo "stet $*: about $(($(date +%s) - began)) s"
}

stet new "$folder/program" tool empty > /dev/null
cd "$folder/program"
stet add "$package" telescope/slew
awk '/^```stet/ { on = 1; next } on && /^```/ { exit } on' "$package/README.md" > src/main.stet
timed prove
timed prove deps
