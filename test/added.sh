#!/bin/sh
# Adds the package to an empty program, and expects its user to be warned of no guard that could
# fail and no loop that may not end, and their copy to be left with none.
set -e
package=$PWD
folder=$(mktemp -d)
trap 'rm -rf "$folder"' EXIT
cd "$folder"
stet new . tool empty > /dev/null
report=$(stet add "$package" telescope/slew 2>&1)
echo "$report"
case $report in
  *"unproved guard"* | *"may not terminate"*) exit 1 ;;
  *'has 3 calls of `panic`'*) ;;
  *) exit 1 ;;
esac

# A guard that `stet check` proves in this project may still be left in a user's copy. To meet
# slew.stet's `must` lines, their first `stet add` then proves claims, which takes about a minute.
# To mend one, state the fact that it needs in a short invariant or claim, with a comment, so that
# `stet prove --prune` keeps it.
stet check -v deps/telescope.slew/slew.stet > listed
test "$(grep -c "It's an explicit panic" listed)" -eq 3
if grep -v "It's an explicit panic" listed | grep '^deps/'; then
  echo "What's listed above is left in a user's copy, and makes their first add slow."
  exit 1
fi
