// A required depth for every position.

import ./span { Run, Span, append_run, whole_line }

// The runs fill the whole line, and are as long as possible. So two demands with the same depths
// have the same runs, whatever stretches they were made from.
pub type Demand { runs: List<Run> }

// Makes a demand from stretches in any order. Where they overlap, the greatest depth applies, and
// outside them all it's 0. Panics if a depth is negative.
pub fn Demand.new(stretches: [Run]) -> Demand {
  require every stretch in stretches { stretch.depth >= 0 }

  var in_order = copy stretches
  in_order.sort_by_int(stretch => stretch.span.start)
  Demand { runs: greatest_depths(in_order) }
}

// Sweeps along the line, over stretches that are in the order of their starts.
fn greatest_depths(stretches: [Run]) -> List<Run> {
  var runs = List<Run>(), started = Heap<Run>(), next = 0, position = whole_line.start
  while position < whole_line.end {
    while next < stretches.size and stretches[next].span.start <= position {
      started.push(stretches[next], is_deeper)
      next += 1
    }

    // A stretch that has ended does no harm in the heap until it's the deepest there.
    while started.peek() is some(deepest) and deepest.span.end <= position {
      started.pop(is_deeper)
    }

    deepest = started.peek() else Run { span: whole_line, depth: 0 }
    end = min(deepest.span.end, stretches.get(next)?.span.start else whole_line.end)
    append_run(edit runs, Run { span: Span(position, end), depth: deepest.depth })
    position = end
  }

  runs
}

fn is_deeper(a: Run, b: Run) -> Bool { a.depth > b.depth }

// The required depths across a window, in the same form as a line's profile.
pub fn Demand.profile(self, window: Span = whole_line) -> List<Run> {
  if window.is_empty() { return [] }
  @runs[@index_at(window.start)..@index_at(window.end - 1) + 1].map(run => Run {
    span: Span(max(run.span.start, window.start), min(run.span.end, window.end)),
    depth: run.depth,
  })
}

// The whole run that contains a position.
internal fn Demand.run_at(self, position: Int) -> Run { @runs[@index_at(position)] }

// Which of the runs contains a position.
fn Demand.index_at(self, position: Int) -> Int {
  @runs.partition_point(run => run.span.end <= position)
}
