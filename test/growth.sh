#!/bin/sh
# Checks how all of the work and memory grow, where the proofs only count the tree's branches.
# Stet counts both, so the figures are the same on any machine.
set -eu

# compare WORK MEMORY PARAMETER VALUES BODY
#
# Runs a function's body with each of two values for its parameter. The second may cost at most
# WORK times the work of the first, and MEMORY times its memory.
compare() {
  work=$1 memory=$2 parameter=$3 values=$4 body=$5
  echo "With $parameter = $values: $body"
  report=$(stet eval coverage.stet --cost --for 5m <<END
fn pile(count: Int, unit: Int = 1) -> Line {
  var line = Line()
  for i in 0..count { _ = line.add(Span(4 * i * unit, (4 * i + 13) * unit)) }
  line
}
fn targets(count: Int, unit: Int = 1, depth: Int = 2) -> Demand {
  Demand(List.filled_by(count, i => Run { span: Span(4 * i * unit, (4 * i + 3) * unit), depth }))
}
fn measured($parameter) {
  $body
}
measured(each($values))
END
  )
  echo "$report"
  echo "$report" | awk -v work="$work" -v memory="$memory" '
    /PANIC/ { panicked = 1 }
    $1 == "cost" { cases++; units[cases] = $4; bytes[cases] = $9 }
    END {
      exit panicked || cases != 2 || units[2] > work * units[1] || bytes[2] > memory * bytes[1]
    }
  ' || { echo "That's over $work times the work, or $memory times the memory."; exit 1; }
}

# With 16 times the spans, each path is a little longer too.
grows_with_count() { compare 24 16 'count: Int' '2000, 32000' "$1"; }

# The length of a span, a stretch or a window costs nothing, and nor does the size of a depth.
ignores_unit() { compare 1.1 1 'unit: Int' '1, 1000000000000' "$1"; }
ignores_depth() { compare 1 1 'depth: Int' '5, 1000000000000' "$1"; }

for call in 'handles()' 'individually_spare(1)' 'withdraw_spares(1)'; do
  grows_with_count "
    var line = pile(count)
    _ = line.$call"

  ignores_unit "
    var line = pile(2000, unit)
    _ = line.$call"
done

# Each of these is made once for every span, so it mustn't scan or copy the line.
for call in 'depth_at(span.start)' 'covered_length()' 'covered_length(4, span)' 'profile(span)' \
  'deepest()' 'next_thin(4, span)' 'thin_stretches(4, span)' \
  'exposed_by(Handle { serial, span }, 3)' 'is_spare(Handle { serial, span }, 1)'; do
  grows_with_count "
    line = pile(count)
    for serial, span in line.live { _ = line.$call }"
done

# A withdrawn span leaves nothing behind.
compare 16.5 1 'count: Int' '2000, 32000' "
  var line = Line()
  for i in 0..count { _ = line.withdraw(line.add(Span(i, i + 9))) }"

# Emptying a line shrinks its table only now and then.
grows_with_count "
  var line = pile(count)
  _ = line.withdraw_spares(0)"

for call in 'shortfalls(demand)' 'trim(demand)'; do
  grows_with_count "
    demand = targets(count)
    var line = pile(count)
    _ = line.$call"

  ignores_unit "
    demand = targets(2000, unit)
    var line = pile(2000, unit)
    _ = line.$call"

  ignores_depth "
    demand = targets(2000, depth: depth)
    var line = pile(2000)
    _ = line.$call"
done

# These mustn't scan or copy the line or the demand.
for call in 'demand.profile(span)' 'line.shortfalls(demand, span)' \
  'line.exposed_against(Handle { serial, span }, demand)' \
  'line.is_spare_against(Handle { serial, span }, demand)'; do
  grows_with_count "
    line = pile(count)
    demand = targets(count, depth: 4)
    for serial, span in line.live { _ = $call }"
done

# Where the line is deeper than all of a demand, even by 1, asking against it costs about as much as
# asking at one depth, however many of its runs the span crosses.
for count in 1 2000; do
  compare 1.5 1 'is_against: Bool' 'false, true' "
    var line = pile($count)
    demand = targets($count, depth: 3)
    long = List.filled_by(3, _ => line.add(Span(0, 4 * $count)))[0]
    for _ in 0..5000 {
      _ = if is_against { line.is_spare_against(long, demand) } else { line.is_spare(long, 3) }
    }"
done

# These clear half of the spans.
grows_with_count "
  var line = pile(count)
  _ = line.clear(Span(count, 3 * count))"

ignores_unit "
  var line = pile(2000, unit)
  _ = line.clear(Span(2000 * unit, 6000 * unit))"
