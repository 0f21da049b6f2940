// A required depth for every position.

import ./span as spans { Run, Span, append_run, depth_in, fill_window, whole_line }

// The runs fill the whole line, and are as long as possible. So two demands with the same depths
// have the same runs, whatever stretches they were made from.
//
// The code only reads the depth of `deepest`. Its span is for the proofs: it names a position that
// really requires that depth, which the claim on the cost of `Line.is_spare_against` relies on.
pub type Demand { runs: List<Run>, deepest: Run }
  claim fill_window(@runs, 0, whole_line)
  claim every run in @runs { run.depth >= 0 }
  claim @runs.has(@deepest) and every run in @runs { run.depth <= @deepest.depth }

// What a demand means. The claims about it are all in terms of this.
pub spec fn Demand.required(self, position: Int) -> Int { depth_in(@runs, position) }

// Whether this is the greatest depth of the stretches over a position, or 0 if there are none.
spec fn is_greatest(stretches: [Run], position: Int, depth: Int) -> Bool {
  (every stretch in stretches {
    if stretch.span.start <= position < stretch.span.end { stretch.depth <= depth }
  })
    and (depth == 0 or any stretch in stretches {
      stretch.span.start <= position < stretch.span.end and stretch.depth == depth
    })
}

// Makes a demand from stretches in any order. Where they overlap, the greatest depth applies, and
// outside them all it's 0. Panics if a depth is negative.
pub fn Demand.new(stretches: [Run]) -> Demand {
  require every stretch in stretches { stretch.depth >= 0 }
  claim never panics
  claim every position: Int { is_greatest(stretches, position, result.required(position)) }

  var in_order = copy stretches
  in_order.sort_by_int(stretch => stretch.span.start)
  runs = merge_stretches(in_order)
  deepest = runs.max_by(run => run.depth) else never
  Demand { runs, deepest }
}

// Turns stretches that are in the order of their starts into runs, by sweeping along the line.
fn merge_stretches(stretches: [Run]) -> List<Run> {
  proved require every j in 0..stretches.size, i in 0..j {
    stretches[i].span.start <= stretches[j].span.start
  }

  proved require every stretch in stretches { stretch.depth >= 0 }
  claim fill_window(result, 0, whole_line)
  claim every run in result { run.depth >= 0 }
  claim every at: Int { is_greatest(stretches, at, depth_in(result, at)) }

  var runs = List<Run>(), started = Heap<Run>(), next = 0, position = whole_line.start
  while position < whole_line.end {
    decreases whole_line.end - position
    invariant fill_window(runs, 0, Span { start: whole_line.start, end: position })
    invariant every run in runs { run.depth >= 0 }
    invariant every at: Int {
      if at < position {
        is_greatest(stretches, at, depth_in(runs, at))
      } else {
        depth_in(runs, at) == 0
      }
    }

    while next < stretches.size and stretches[next].span.start <= position {
      started.push(stretches[next], is_deeper)
      next += 1
    }

    // A stretch that has ended does no harm in the heap until it's the deepest there.
    while started.peek() is some(deepest) and deepest.span.end <= position {
      invariant holds_started(started.items(), stretches, next, position)

      started.pop(is_deeper)
    }

    deepest = started.peek() else Run { span: whole_line, depth: 0 }
    end = min(deepest.span.end, stretches.get(next)?.span.start else whole_line.end)
    prove every at in position..end { is_greatest(stretches, at, deepest.depth) }
    append_run(edit runs, Run { span: Span(position, end), depth: deepest.depth })
    position = end
  }

  runs
}

// Whether a heap has only stretches that have started by a position, and has all of the first
// `count` stretches that haven't ended by then.
spec fn holds_started(heap: [Run], stretches: [Run], count: Int, position: Int) -> Bool {
  0 <= count <= stretches.size
    and is_heap(heap, is_deeper)
    and (every stretch in heap { stretches.has(stretch) and stretch.span.start <= position })
    and every i in 0..count { stretches[i].span.end <= position or heap.has(stretches[i]) }
}

fn is_deeper(a: Run, b: Run) -> Bool { a.depth > b.depth }

// The required depths across a window, in the same form as a line's profile.
pub fn Demand.profile(self, window: Span = whole_line) -> List<Run> {
  claim never panics
  claim fill_window(result, 0, window)
  claim every run in result { run.depth >= 0 }
  claim every run in result {
    every position in run.span.start..run.span.end { @required(position) == run.depth }
  }

  proof spans.runs_are_in_order(@runs, whole_line)
  proof spans.runs_give_their_depths(@runs, whole_line)
  if window.is_empty() { return [] }
  @runs[@index_at(window.start)..@index_at(window.end - 1) + 1].map(run => Run {
    span: Span(max(run.span.start, window.start), min(run.span.end, window.end)),
    depth: run.depth,
  })
}

// The greatest depth that's required anywhere.
internal fn Demand.greatest_depth(self) -> Int {
  claim every position: Int { @required(position) <= result }
  claim @required(@deepest.span.start) == result

  proof spans.runs_give_their_depths(@runs, whole_line)
  @deepest.depth
}

// The whole run that contains a position.
internal fn Demand.run_at(self, position: Int) -> Run {
  proved require position < whole_line.end
  claim result.span.contains(position)
  claim every at in result.span.start..result.span.end { @required(at) == result.depth }

  proof spans.runs_give_their_depths(@runs, whole_line)
  @runs[@index_at(position)]
}

// Which of the runs contains a position.
fn Demand.index_at(self, position: Int) -> Int {
  proved require position < whole_line.end
  claim 0 <= result < @runs.size and @runs[result].span.contains(position)

  @runs.partition_point(run => run.span.end <= position)
}
