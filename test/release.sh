#!/bin/sh
# Proves and releases programs in a new project that has added the package. The claims that a
# program relies on are proved again there, and one that passes in the package can still fail.
set -eu

package=$PWD
scratch=$(mktemp -d)
trap 'rm -rf "$scratch"' EXIT
cd "$scratch"
stet new empty tool empty >/dev/null
(cd empty && stet add "$package" local/coverage)

# Releases the program on standard input, in a project of its own, and checks what it prints.
release() (
  name=$1 expected=$2
  cp -R empty "$name"
  cd "$name"
  cat >src/main.stet
  stet prove
  stet release
  printed=$(out/main)
  [ "$printed" = "$expected" ] || { echo "$name printed: $printed"; exit 1; }
)

# The first program under a heading of README.md.
example() {
  awk -v heading="## $1" '
    $0 == heading { is_under = 1 }
    is_code && /^```/ { exit }
    is_code { print }
    is_under && /^```stet/ { is_code = 1 }
  ' "$package/README.md"
}

example 'Planning a rota' | release rota '17..18 is short by 1
Cy, Ed
Ann, Bo, Di'

release bare_trim 0 <<'END'
import local/coverage { Demand, Line }

fn main() {
  var line = Line()
  Console.print("{line.trim(Demand([])).size}")
}
END
