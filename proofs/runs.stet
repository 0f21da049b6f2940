// Why a demand's runs have the depths of its stretches.

part of demand

// Whether a heap has only stretches that have started by a position, and has all of the first
// `count` stretches that haven't ended by then.
spec fn holds_started(heap: [Run], stretches: [Run], count: Int, position: Int) -> Bool {
  0 <= count <= stretches.size
    and is_heap(heap, is_deeper)
    and (every stretch in heap { stretches.has(stretch) and stretch.span.start <= position })
    and every i in 0..count { stretches[i].span.end <= position or heap.has(stretches[i]) }
}

proof fn runs_are_in_order(runs: [Run], window: Span) {
  require fill_window(runs, 0, window)

  claim every j in 0..runs.size, i in 0..j { runs[i].span.end <= runs[j].span.start }
}

proof fn runs_give_their_depths(runs: [Run], window: Span) {
  require fill_window(runs, 0, window)

  claim every run in runs {
    every position in run.span.start..run.span.end { depth_in(runs, position) == run.depth }
  }

  runs_are_in_order(runs, window)
  prove every i in 0..runs.size, position in runs[i].span.start..runs[i].span.end {
    depth_in(runs, position) == runs[i].depth
  } by {
    prove depth_in(runs[..i], position) == 0
    prove depth_in(runs[i + 1..], position) == 0
    prove runs == runs[..i] + [runs[i]] + runs[i + 1..]
  }
}
