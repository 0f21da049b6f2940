#!/bin/sh
# Proves and releases README.md's examples and the smallest program that trims, each in a new
# project. Run it from the package's folder. With nothing cached, it takes about a minute.
set -eu

package=$PWD
scratch=$(mktemp -d)
trap 'rm -rf "$scratch"' EXIT
cd "$scratch"
stet new empty tool empty >/dev/null
(cd empty && stet add "$package" local/coverage)

# Releases the program on standard input, in a project of its own, and checks what it prints.
release() (
  name=$1 expected=$2
  cp -R empty "$name"
  cd "$name"
  cat >src/main.stet
  stet prove
  stet release
  printed=$(out/main)
  [ "$printed" = "$expected" ] || { echo "$name printed: $printed"; exit 1; }
)

# The first program under a heading of README.md.
example() {
  awk -v heading="## $1" '
    $0 == heading { is_under = 1 }
    is_code && /^```/ { exit }
    is_code { print }
    is_under && /^```stet/ { is_code = 1 }
  ' "$package/README.md"
}

example 'Getting started' | release first '20
10
[0..5, 15..20]
[0..5]
1'

example 'Planning a rota' | release rota '17..18 is short by 1
Cy, Ed
Ann, Bo, Di'

example 'Sending and saving as JSON' | release saving '[{"span":{"start":17,"end":18},"depth":1}]'

release bare_trim 0 <<'END'
import local/coverage { Demand, Line }

fn main() {
  var line = Line()
  Console.print("{line.trim(Demand([])).size}")
}
END
