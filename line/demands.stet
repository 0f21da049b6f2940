// Questions about a line against a demand, where each position has its own required depth.

part of coverage

// Whether these runs are the shortfalls from a window's start as far as `up_to`.
spec fn Line.are_shortfalls(self, runs: [Run], demand: Demand, window: Span, up_to: Int) -> Bool {
  spans.are_longest_in(runs, window.start, up_to) and every position: Int {
    missing = demand.required(position) - spans_over(@live, position)
    spans.depth_in(runs, position)
      == if window.start <= position < up_to { max(missing, 0) } else { 0 }
  }
}

// Where a window has less depth than a demand requires, in order, as the longest possible runs.
// Each run's `depth` is how much is missing there.
pub fn Line.shortfalls(self, demand: Demand, window: Span = whole_line) -> List<Run> {
  claim never panics except ["deep recursion"]
  claim @are_shortfalls(result, demand, window, window.end)

  var found = List<Run>()
  needs = demand.profile(window)
  for index, need in needs {
    invariant @are_shortfalls(found, demand, window, needs.get(index)?.span.start else window.end)

    stretches = @thin_stretches(need.depth, need.span)
    proof spans.none_is_between(stretches, need.span)
    for at, thin in stretches {
      invariant @are_shortfalls(found, demand, window, stretches.get(at)?.start else need.span.end)

      runs = @profile(thin)
      for i, run in runs {
        invariant @are_shortfalls(found, demand, window, runs.get(i)?.span.start else thin.end)

        prove spans_over(@live, run.span.start) == run.depth and 0 <= run.depth < need.depth
        spans.append_run(edit found, Run { span: run.span, depth: need.depth - run.depth })
      }
    }
  }

  found
}

// Whether these are the stretches of a window that would be below the demand with one span fewer.
spec fn Line.are_exposed_stretches(self, stretches: [Span], demand: Demand, window: Span) -> Bool {
  spans.are_apart_in(stretches, window) and every position in window.start..window.end {
    spans.any_contains(stretches, position)
      == (spans_over(@live, position) - 1 < demand.required(position))
  }
}

// Like `exposed_by`, with each position's required depth taken from a demand.
pub fn Line.exposed_against(self, handle: Handle, demand: Demand) -> List<Span> fails NotLive {
  claim never panics except ["deep recursion"]
  claim succeeds == is_live(@live, handle)
  claim if succeeds { @are_exposed_stretches(result, demand, handle.span) }

  span = @get(handle) else fail NotLive {}
  var exposed = List<Span>()
  needs = demand.profile(span)
  for index, need in needs {
    invariant @are_exposed_stretches(exposed, demand, Span {
      ..span,
      end: needs.get(index)?.span.start else span.end,
    })

    stretches = @depths.stretches_at_most(need.depth, need.span)
    proof spans.none_is_between(stretches, need.span)
    for at, thin in stretches {
      invariant @are_exposed_stretches(exposed, demand, Span {
        ..span,
        end: stretches.get(at)?.start else need.span.end,
      })

      spans.append_span(edit exposed, thin)
    }
  }

  exposed
}

// Whether every position of a window is deeper than a demand requires anywhere.
spec fn Line.is_deeper_than_all(self, demand: Demand, window: Span) -> Bool {
  every position in window.start..window.end, anywhere: Int {
    spans_over(@live, position) > demand.required(anywhere)
  }
}

// Like `is_spare`, with each position's required depth taken from a demand.
pub fn Line.is_spare_against(self, handle: Handle, demand: Demand) -> Bool fails NotLive {
  claim never panics except ["deep recursion"]
  claim succeeds == is_live(@live, handle)
  claim if succeeds {
    result == every position in handle.span.start..handle.span.end {
      spans_over(@live, position) - 1 >= demand.required(position)
    }
  }

  // Where the line is deep enough for any of the demand, this costs what `is_spare` does.
  claim if @is_deeper_than_all(demand, handle.span) {
    branches_entered() <= 3 * @height() and Demand.profile never called
  }

  span = @get(handle) else fail NotLive {}
  if @depths.is_all_above(demand.greatest_depth(), span) { return true }

  needs = demand.profile(span)
  proof spans.runs_leave_no_gap(needs, span)
  needs.all(need => @depths.is_all_above(need.depth, need.span))
}
