#!/bin/sh
# Checks how all of the work and memory grow, where the proofs only count the tree's branches.
# Stet counts both, so the figures are the same on any machine.
set -eu

# Runs a line for both choices of its `each`. The second may cost at most this many times the work
# of the first, and this many times its memory.
compare() {
  work=$1 memory=$2 line=$3
  report=$(stet eval coverage.stet --cost --for 5m <<END
fn pile(count: Int, unit: Int = 1) -> Line {
  var line = Line()
  for i in 0..count { _ = line.add(Span(4 * i * unit, (4 * i + 13) * unit)) }
  line
}
fn targets(count: Int, unit: Int = 1, depth: Int = 2) -> Demand {
  Demand(List.filled_by(count, i => Run { span: Span(4 * i * unit, (4 * i + 3) * unit), depth }))
}
$line
END
  )
  echo "$report"
  echo "$report" | awk -v work="$work" -v memory="$memory" '
    /PANIC/ { panicked = 1 }
    $1 == "cost" { cases++; units[cases] = $4; bytes[cases] = $9 }
    END { exit panicked || cases != 2 || units[2] > work * units[1] || bytes[2] > memory * bytes[1] }
  ' || { echo "That's over $work times the work, or $memory times the memory."; exit 1; }
}

for call in 'handles()' 'individually_spare(1)' 'withdraw_spares(1)'; do
  # With 16 times the spans, each path is a little longer too.
  compare 24 16 "pile(each(2000, 32000)).$call.size"

  # A span's length costs nothing.
  compare 1.1 1 "pile(2000, each(1, 1000000000000)).$call.size"
done

# Each of these is made once for every span, so it mustn't scan or copy the line.
for call in 'depth_at(span.start)' 'covered_length()' 'covered_length(4, span)' 'profile(span)' \
  'deepest()' 'next_thin(4, span)' 'thin_stretches(4, span)' \
  'exposed_by(Handle { serial, span }, 3)' 'is_spare(Handle { serial, span }, 1)'; do
  compare 24 16 "line = pile(each(2000, 32000)); for serial, span in line.live { line.$call }"
done

# A withdrawn span leaves nothing behind.
compare 16.5 1 'var line = Line(); for i in 0..each(2000, 32000) { line.withdraw(line.add(Span(i, i + 9))) }'

# Emptying a line shrinks its table only now and then.
compare 24 16 'pile(each(2000, 32000)).withdraw_spares(0).size'

for call in 'shortfalls(demand)' 'trim(demand)'; do
  compare 24 16 "count = each(2000, 32000); demand = targets(count); pile(count).$call.size"

  # Lengths cost nothing, and nor does the size of a depth.
  compare 1.1 1 "unit = each(1, 1000000000000); demand = targets(2000, unit); pile(2000, unit).$call.size"
  compare 1 1 "demand = targets(2000, 1, each(5, 1000000000000)); pile(2000).$call.size"
done

# These mustn't scan or copy the line or the demand.
for call in 'demand.profile(span)' 'line.shortfalls(demand, span)' \
  'line.exposed_against(Handle { serial, span }, demand)' \
  'line.is_spare_against(Handle { serial, span }, demand)'; do
  compare 24 16 "count = each(2000, 32000); line = pile(count); demand = targets(count, 1, 4); for serial, span in line.live { $call }"
done

# Where the line is deeper than all of a demand, even by 1, asking against it costs about as much as
# asking at one depth, however many of its runs the span crosses.
for count in 1 2000; do
  compare 1.5 1 "var line = pile($count); demand = targets($count, 1, 3); long = List.filled_by(3, _ => line.add(Span(0, 4 * $count)))[0]; is_against = each(false, true); for _ in 0..5000 { _ = if is_against { line.is_spare_against(long, demand) } else { line.is_spare(long, 3) } }"
done

# This clears half of the spans. The length of a span or of the window costs nothing.
compare 24 16 'count = each(2000, 32000); pile(count).clear(Span(count, 3 * count)).size'
compare 1.1 1 'unit = each(1, 1000000000000); pile(2000, unit).clear(Span(2000 * unit, 6000 * unit)).size'
