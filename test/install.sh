#!/bin/sh
# Adds the package to a new project, checks what its user is warned of and refused, and releases a
# program there.
set -eu

package=$PWD
scratch=$(mktemp -d)
trap 'rm -rf "$scratch"' EXIT
cd "$scratch"
stet new user tool empty >/dev/null
cd user
notice=$(stet add "$package" local/coverage 2>&1) || { echo "$notice"; exit 1; }
echo "$notice"

# These are the stack, in six recursions, and the count of handles. A call of panic, or a loop that
# may not end, would be in the same sentence.
echo "$notice" | grep -qF '`local/coverage` has 7 unproved guards that could panic.'

# Whether a user's record that holds this type can be marked as JSON.
check_as_json() {
  cat >src/main.stet <<END
import json { Json }
import local/coverage { $1 }

data Saved is Json { items: List<$1> }

fn main() { Console.print(json.encode(Saved { items: [] })) }
END
  stet check 2>&1
}

for type in Span Run; do check_as_json $type; done
for type in Handle Demand Line; do
  if report=$(check_as_json $type); then echo "A $type can be written as JSON."; exit 1; fi
  echo "$report" | grep -F unmet-trait
done

# The claims that a program relies on are proved again in its own project, and one that passes in
# the package can still fail there. So this program makes every call.
cat >src/main.stet <<'END'
import local/coverage { Demand, Line, Run, Span, whole_line }

fn main() {
  day = Span.checked(0, 24) else whole_line
  Console.print("{day} {day.length()} {day.is_empty()} {day.contains(24)}")

  var line = Line()
  early = line.add(Span(0, 10))
  late = line.add(Span(10, 20))
  middle = line.add(Span(5, 15))
  Console.print("{line.get(early) else day} {line.handles().size} {line.span_count()}")
  Console.print("{line.depth_at(7)} {line.covered_length(2)} {line.profile(day).size}")
  Console.print("{line.deepest()?.span else day}")
  Console.print("{line.next_thin(2, day) else day} {line.thin_stretches(2, day)}")
  Console.print("{line.exposed_by(early, 1)} {line.is_spare(middle, 1)}")
  Console.print("{line.individually_spare(1).size}")

  demand = Demand([Run { span: day, depth: 1 }])
  Console.print("{demand.profile().size} {line.shortfalls(demand).map(gap => gap.span)}")
  Console.print("{line.exposed_against(late, demand)} {line.is_spare_against(middle, demand)}")

  line.pin(middle)
  Console.print("{line.is_pinned(middle)} {line.withdraw_spares(1).size}")
  line.unpin(middle)
  Console.print("{line.trim(demand).size} {line.clear(Span(0, 12)).size} {line.withdraw(late)}")
}
END

# A call that the package gains has to join that program. This reads every file that the user was
# given, except tree.stet, whose calls are only for the package itself.
calls=$(find deps/local.coverage -name '*.stet' ! -name tree.stet \
  -exec sed -n 's/^pub fn [A-Za-z]*\.\([a-z_]*\)(.*/\1/p' {} + | grep -vx new)
for call in $calls; do
  grep -qF ".$call(" src/main.stet || { echo "No release calls $call."; exit 1; }
done

stet prove
stet release
printed=$(out/main)
echo "$printed"
[ "$printed" = '0..24 24 false false
0..10 3 3
2 10 4
5..15
0..5 [0..5, 15..24]
[0..5] true
1
3 [20..24]
[15..20] true
true 0
1 1 10..20' ]
