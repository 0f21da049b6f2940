// Questions about a line against a demand, where each position has its own required depth.

part of coverage

// Whether these runs are the shortfalls from `start` up to `end`.
spec fn Line.lacks(self, demand: Demand, start: Int, end: Int, runs: [Run]) -> Bool {
  spans.are_longest_in(runs, start, end) and every position: Int {
    missing = demand.required(position) - spans_over(@live, position)
    spans.depth_in(runs, position) == if start <= position < end { max(missing, 0) } else { 0 }
  }
}

// Where a window has less depth than a demand requires, in order, as the longest possible runs.
// Each run's `depth` is how much is missing there.
pub fn Line.shortfalls(self, demand: Demand, window: Span = whole_line) -> List<Run> {
  claim never panics except ["deep recursion"]
  claim @lacks(demand, window.start, window.end, result)

  var found = List<Run>()
  needs = demand.profile(window)
  for index, need in needs {
    invariant @lacks(demand, window.start, needs.get(index)?.span.start else window.end, found)

    stretches = @thin_stretches(need.depth, need.span)
    proof spans.none_is_between(stretches, need.span)
    for at, thin in stretches {
      invariant @lacks(demand, window.start, stretches.get(at)?.start else need.span.end, found)

      runs = @profile(thin)
      for i, run in runs {
        invariant @lacks(demand, window.start, runs.get(i)?.span.start else thin.end, found)

        prove spans_over(@live, run.span.start) == run.depth and 0 <= run.depth < need.depth
        spans.append_run(edit found, Run { span: run.span, depth: need.depth - run.depth })
      }
    }
  }

  found
}

// Whether these are the stretches of a window that would be below the demand with one span fewer.
spec fn Line.would_lack(self, demand: Demand, window: Span, stretches: [Span]) -> Bool {
  spans.are_apart_in(stretches, window) and every position in window.start..window.end {
    spans.any_contains(stretches, position)
      == (spans_over(@live, position) - 1 < demand.required(position))
  }
}

// Like `exposed_by`, with each position's required depth taken from a demand.
pub fn Line.exposed_against(self, handle: Handle, demand: Demand) -> List<Span> fails NotLive {
  claim never panics except ["deep recursion"]
  claim fails == (@get(handle) is none)
  claim if succeeds { @would_lack(demand, handle.span, result) }

  span = @get(handle) else fail NotLive {}
  var exposed = List<Span>()
  needs = demand.profile(span)
  for index, need in needs {
    invariant @would_lack(
      demand,
      Span { ..span, end: needs.get(index)?.span.start else span.end },
      exposed,
    )

    stretches = @depths.stretches_at_most(need.depth, need.span)
    proof spans.none_is_between(stretches, need.span)
    for at, thin in stretches {
      invariant @would_lack(
        demand,
        Span { ..span, end: stretches.get(at)?.start else need.span.end },
        exposed,
      )

      spans.append_span(edit exposed, thin)
    }
  }

  exposed
}

// Whether every position of a window is deeper than a demand requires anywhere.
spec fn Line.is_deeper_than_all(self, demand: Demand, window: Span) -> Bool {
  every position in window.start..window.end, anywhere: Int {
    spans_over(@live, position) > demand.required(anywhere)
  }
}

// Like `is_spare`, with each position's required depth taken from a demand.
pub fn Line.is_spare_against(self, handle: Handle, demand: Demand) -> Bool fails NotLive {
  claim never panics except ["deep recursion"]
  claim fails == (@get(handle) is none)
  claim if succeeds {
    result == every position in handle.span.start..handle.span.end {
      spans_over(@live, position) - 1 >= demand.required(position)
    }
  }

  // Where the line is deep enough for any of the demand, this costs what `is_spare` does.
  claim if @is_deeper_than_all(demand, handle.span) {
    branches_entered() <= 3 * @height() and Demand.profile never called
  }

  span = @get(handle) else fail NotLive {}
  if @depths.is_all_above(demand.greatest_depth(), span) { return true }

  needs = demand.profile(span)
  proof spans.runs_leave_no_gap(needs, span)
  needs.all(need => @depths.is_all_above(need.depth, need.span))
}
