// What follows for a whole list of spans or runs, when each is in order with the next.

part of span

pub proof fn runs_are_in_order(runs: [Run], window: Span) {
  require fill_window(runs, 0, window)

  claim every j in 0..runs.size, i in 0..j { runs[i].span.end <= runs[j].span.start }
}

pub proof fn runs_give_their_depths(runs: [Run], window: Span) {
  require fill_window(runs, 0, window)

  claim every run in runs {
    every position in run.span.start..run.span.end { depth_in(runs, position) == run.depth }
  }

  runs_are_in_order(runs, window)
}

pub proof fn runs_leave_no_gap(runs: [Run], window: Span) {
  require fill_window(runs, 0, window)

  claim every position in window.start..window.end {
    any run in runs { run.span.start <= position < run.span.end }
  }
}

pub proof fn none_is_between(spans: [Span], window: Span) {
  require are_apart_in(spans, window)

  claim every position in window.start..(spans.get(0)?.start else window.end) {
    not any_contains(spans, position)
  }

  claim every i in 0..spans.size, position in spans[i].end..(spans.get(i + 1)?.start
      else window.end) {
    not any_contains(spans, position)
  }

  prove every j in 0..spans.size, i in 0..j { spans[i].end < spans[j].start }
}
