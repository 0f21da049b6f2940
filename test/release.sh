#!/bin/sh
# Proves and releases programs in a new project that has added the package. The claims that a
# program relies on are proved again there, and one that passes in the package can still fail.
set -eu

package=$PWD
scratch=$(mktemp -d)
trap 'rm -rf "$scratch"' EXIT
cd "$scratch"
stet new empty tool empty >/dev/null
(cd empty && stet add "$package" local/coverage)

# Releases the program on standard input, in a project of its own, and checks what it prints.
release() (
  name=$1 expected=$2
  cp -R empty "$name"
  cd "$name"
  cat >src/main.stet
  stet prove
  stet release
  printed=$(out/main)
  [ "$printed" = "$expected" ] || { echo "$name printed: $printed"; exit 1; }
)

# The first program under a heading of README.md.
example() {
  awk -v heading="## $1" '
    $0 == heading { is_under = 1 }
    is_code && /^```/ { exit }
    is_code { print }
    is_under && /^```stet/ { is_code = 1 }
  ' "$package/README.md"
}

example 'Planning a rota' | release rota '17..18 is short by 1
Cy, Ed
Ann, Bo, Di'

example 'Sending and saving as JSON' | release saving '[{"span":{"start":17,"end":18},"depth":1}]'

release bare_trim 0 <<'END'
import local/coverage { Demand, Line }

fn main() {
  var line = Line()
  Console.print("{line.trim(Demand([])).size}")
}
END

release every_call '0..24 24 false false
0..10 3 3
2 10 4
5..15
0..5 [0..5, 15..24]
[0..5] true
1
3 [20..24]
[15..20] true
true 0
1 1 10..20' <<'END'
import local/coverage { Demand, Line, Run, Span, whole_line }

fn main() {
  day = Span.checked(0, 24) else whole_line
  Console.print("{day} {day.length()} {day.is_empty()} {day.contains(24)}")

  var line = Line()
  early = line.add(Span(0, 10))
  late = line.add(Span(10, 20))
  middle = line.add(Span(5, 15))
  Console.print("{line.get(early) else day} {line.handles().size} {line.span_count()}")
  Console.print("{line.depth_at(7)} {line.covered_length(2)} {line.profile(day).size}")
  Console.print("{line.deepest()?.span else day}")
  Console.print("{line.next_thin(2, day) else day} {line.thin_stretches(2, day)}")
  Console.print("{line.exposed_by(early, 1)} {line.is_spare(middle, 1)}")
  Console.print("{line.individually_spare(1).size}")

  demand = Demand([Run { span: day, depth: 1 }])
  Console.print("{demand.profile().size} {line.shortfalls(demand).map(gap => gap.span)}")
  Console.print("{line.exposed_against(late, demand)} {line.is_spare_against(middle, demand)}")

  line.pin(middle)
  Console.print("{line.is_pinned(middle)} {line.withdraw_spares(1).size}")
  line.unpin(middle)
  Console.print("{line.trim(demand).size} {line.clear(Span(0, 12)).size} {line.withdraw(late)}")
}
END

# A call that the package gains has to join that program.
calls=$(sed -n 's/^pub fn [A-Za-z]*\.\([a-z_]*\)(.*/\1/p' \
  "$package/coverage.stet" "$package/demand.stet" "$package/span.stet" | grep -vx new)
for call in $calls; do
  grep -qF ".$call(" every_call/src/main.stet || { echo "No release calls $call."; exit 1; }
done
