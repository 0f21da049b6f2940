// Questions about a line's depths.

part of coverage

// The number of live spans that contain a position.
pub fn Line.depth_at(self, position: Int) -> Depth {
  claim never panics except ["deep recursion"]
  claim branches_entered() <= @height()
  claim result == spans_over(@live, position)

  @depths.depth_at(position)
}

// The depths across a window, in order, as the longest possible runs. Bare stretches are runs of
// depth 0, so the runs fill the window.
pub fn Line.profile(self, window: Span = whole_line) -> List<Run> {
  claim never panics except ["deep recursion"]
  claim branches_entered() <= 2 * @height() + result.size
  claim spans.fill_window(result, 0, window)
  claim every run in result {
    every position in run.span.start..run.span.end { spans_over(@live, position) == run.depth }
  }

  var runs = List<Run>()
  @depths.list_runs(window, 0, edit runs)
  runs
}

// How many positions of a window are covered by at least this many spans.
pub fn Line.covered_length(self, at_least: Depth = 1, window: Span = whole_line) -> u64 {
  claim never panics except ["deep recursion"]
  claim branches_entered() <= 2 * @span_count()
  claim branches_entered()
    <= (2 + @depths.crossings(at_least - 1, window.start, window.end)) * @height()
  claim if at_least <= 1 { branches_entered() <= 2 * @height() }
  claim result == range_list(window.start, window.end)
    .count(position => spans_over(@live, position) >= at_least)

  proof tree.depths_bound_summary(@depths, @live.size)
  proof a_span_costs_at_most_two_branches(self)
  @depths.length_above(at_least - 1, window, 0)
}

// The first stretch of a window that has less than the required depth. It goes on until the depth
// recovers or the window ends.
pub fn Line.next_thin(self, required: Depth, window: Span) -> Span? {
  claim never panics except ["deep recursion"]
  claim branches_entered() <= 6 * @height()
  claim every position in window.start..(result?.start else window.end) {
    spans_over(@live, position) >= required
  }

  claim if result is some(thin) {
    window.start <= thin.start < thin.end <= window.end
      and (every position in thin.start..thin.end { spans_over(@live, position) < required })
      and (thin.end == window.end or spans_over(@live, thin.end) >= required)
  }

  @depths.first_stretch(:at_most, required - 1, window)
}

// All the stretches of a window that have less than the required depth, in order.
pub fn Line.thin_stretches(self, required: Depth, window: Span) -> List<Span> {
  claim never panics except ["deep recursion"]
  claim branches_entered() <= 6 * @height() * (result.size + 1)
  claim spans.are_apart_in(result, window)
  claim every position in window.start..window.end {
    spans.any_contains(result, position) == (spans_over(@live, position) < required)
  }

  @depths.stretches_at_most(required - 1, window)
}

// The deepest run of a window, or the first of them if there's a tie. Returns none if no span
// covers any of the window.
pub fn Line.deepest(self, window: Span = whole_line) -> Run? {
  claim never panics except ["deep recursion"]
  claim branches_entered() <= 8 * @height()
  claim every position in window.start..window.end {
    spans_over(@live, position) <= (result?.depth else 0)
  }

  claim if result is some(peak) {
    peak.depth > 0
      and window.start <= peak.span.start < peak.span.end <= window.end
      and (every position in window.start..peak.span.start {
        spans_over(@live, position) < peak.depth
      })
      and (every position in peak.span.start..peak.span.end {
        spans_over(@live, position) == peak.depth
      })
      and (peak.span.end == window.end or spans_over(@live, peak.span.end) < peak.depth)
  }

  depth = @depths.greatest_depth(0, window, 0)
  if depth == 0 { return none }
  span = @depths.first_stretch(:above, depth - 1, window) else never
  Run { span, depth }
}
