#!/bin/sh
# Adds the package to a new project, and checks what its user is warned of.
set -eu

package=$PWD
scratch=$(mktemp -d)
trap 'rm -rf "$scratch"' EXIT
cd "$scratch"
stet new user tool empty >/dev/null
cd user
notice=$(stet add "$package" local/coverage 2>&1) || { echo "$notice"; exit 1; }
echo "$notice"

# These are the stack, in six recursions, and the count of handles. A call of panic, or a loop that
# may not end, would be in the same sentence.
echo "$notice" | grep -qF '`local/coverage` has 7 unproved guards that could panic.'
