#!/bin/sh
# Adds the package to an empty program, and expects its user to be warned of no guard that could
# fail and no loop that may not end.
set -e
package=$PWD
folder=$(mktemp -d)
trap 'rm -rf "$folder"' EXIT
cd "$folder"
stet new . tool empty > /dev/null
report=$(stet add "$package" telescope/slew 2>&1)
echo "$report"
case $report in
  *"unproved guard"* | *"may not terminate"*) exit 1 ;;
  *'has 3 calls of `panic`'*) ;;
  *) exit 1 ;;
esac
