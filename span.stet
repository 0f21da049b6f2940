// Ranges of positions.

part proofs/order

import json { Json }

// The positions from `start` up to `end`, which isn't included. So one span can end where the next
// starts without overlapping it.
pub data Span is Json { start: Int, end: Int } where start <= end

// Every position that a span can contain.
pub const whole_line = Span { start: Int.min_value(), end: Int.max_value() }

claim every span: Span {
  whole_line.start <= span.start and span.end <= whole_line.end
}

// Neighboring positions that all have the same depth.
pub data Run is Json { span: Span, depth: Int }

Span is Shown {
  fn text(self) -> Text { "{@start}..{@end}" }
}

// Panics if the ends are the wrong way round. For numbers from outside, use `Span.checked`.
pub fn Span.new(start: Int, end: Int) -> Span {
  require start <= end
  claim never panics
  claim result.start == start and result.end == end

  Span { start, end }
}

// Returns none if the ends are the wrong way round.
pub fn Span.checked(start: Int, end: Int) -> Span? {
  claim never panics
  claim (result is none) == (start > end)
  claim if result is some(span) { span.start == start and span.end == end }

  if start <= end { Span { start, end } } else { none }
}

pub fn Span.is_empty(self) -> Bool {
  claim never panics

  @start == @end
}

pub fn Span.contains(self, position: Int) -> Bool {
  claim never panics

  @start <= position < @end
}

// The number of positions. It's a u64, since the longest spans have more than an Int can count.
pub fn Span.length(self) -> u64 {
  claim never panics
  claim result == @end - @start

  u64(i128(@end) - i128(@start))
}

// Adds a span after the others, or lengthens the last if they touch.
pub fn append_span(edit spans: List<Span>, span: Span) {
  if spans.last() is some(last) and last.end == span.start {
    spans[spans.size - 1] = Span(last.start, span.end)
  } else {
    spans.push(span)
  }
}

// Adds a run after the others, or lengthens the last if they touch and have the same depth.
pub fn append_run(edit runs: List<Run>, run: Run) {
  claim every position: Int {
    depth_in(runs, position)
      == depth_in(old runs, position)
        + if run.span.start <= position < run.span.end { run.depth } else { 0 }
  }

  if runs.last() is some(last) and last.span.end == run.span.start and last.depth == run.depth {
    runs[runs.size - 1] = Run { span: Span(last.span.start, run.span.end), depth: run.depth }
  } else {
    runs.push(run)
  }
}

pub spec fn any_contains(spans: [Span], position: Int) -> Bool {
  any span in spans { span.start <= position < span.end }
}

// Whether these are parts of a window, in order, none of which is empty or touches the next.
pub spec fn are_apart_in(spans: [Span], window: Span) -> Bool {
  (every span in spans { window.start <= span.start < span.end <= window.end })
    and every i in 1..spans.size { spans[i - 1].end < spans[i].start }
}

// Whether the runs from index `from` on fill a window from end to end, with none that's empty or
// as deep as the next.
pub spec fn fill_window(runs: [Run], from: Int, window: Span) -> Bool {
  if window.start == window.end { return from == runs.size }
  0 <= from < runs.size
    and runs[from].span.start == window.start
    and runs[runs.size - 1].span.end == window.end
    and (every i in from..runs.size {
      window.start <= runs[i].span.start < runs[i].span.end <= window.end
    })
    and every i in from + 1..runs.size {
      runs[i - 1].span.end == runs[i].span.start and runs[i - 1].depth != runs[i].depth
    }
}

// The depth that some runs give a position, which is 0 if none of them contains it.
pub spec fn depth_in(runs: [Run], position: Int) -> Int {
  runs.sum(run => if run.span.start <= position < run.span.end { run.depth } else { 0 })
}

// Whether these are parts of start..end, in order, none of which is empty, has a depth of 0 or
// less, or could be joined to the next.
pub spec fn are_longest_in(runs: [Run], start: Int, end: Int) -> Bool {
  (every run in runs {
    start <= run.span.start < run.span.end <= end and run.depth > 0
  })
    and every i in 1..runs.size {
      runs[i - 1].span.end < runs[i].span.start
        or (runs[i - 1].span.end == runs[i].span.start and runs[i - 1].depth != runs[i].depth)
    }
}
