#!/bin/sh
# Adds the package to a new project, and checks what its user is warned of and refused.
set -eu

package=$PWD
scratch=$(mktemp -d)
trap 'rm -rf "$scratch"' EXIT
cd "$scratch"
stet new user tool empty >/dev/null
cd user
notice=$(stet add "$package" local/coverage 2>&1) || { echo "$notice"; exit 1; }
echo "$notice"

# These are the stack, in six recursions, and the count of handles. A call of panic, or a loop that
# may not end, would be in the same sentence.
echo "$notice" | grep -qF '`local/coverage` has 7 unproved guards that could panic.'

# Whether a user's record that holds this type can be marked as JSON.
check_as_json() {
  cat >src/main.stet <<END
import json { Json }
import local/coverage { $1 }

data Saved is Json { items: List<$1> }

fn main() { Console.print(json.encode(Saved { items: [] })) }
END
  stet check 2>&1
}

for type in Span Run; do check_as_json $type; done
for type in Handle Demand Line; do
  if report=$(check_as_json $type); then echo "A $type can be written as JSON."; exit 1; fi
  echo "$report" | grep -F unmet-trait
done
