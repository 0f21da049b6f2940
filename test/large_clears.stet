// Clears windows on lines of a million spans, and prints how long each takes. It fails if an answer
// is wrong, or a call is far too slow.

import coverage { Handle, Line, Run, Span, whole_line }
import random
import ./harness { Timer, confirm }

const span_count = 1_000_000

// This allows for a slow machine. A call that read the line again for each span would take longer.
const timer = Timer { limit: 30s }

fn spans_in_order() {
  Console.print("spans in order")
  var line = Line()
  handles = List.filled_by(span_count, i => line.add(Span(i, i + 10)))
  cleared = timer.once("the middle half", () => line.clear(Span(250_000, 750_000)))
  confirm(cleared.size == 499_991 and cleared == handles[250_000..749_991], "the handles")

  bare = Span(250_009, 749_991)
  confirm(line.profile(bare) == [Run { span: bare, depth: 0 }], "the depth inside")
  confirm(line.depth_at(249_999) == 10 and line.depth_at(750_000) == 10, "the depth outside")
}

fn huge_spans_at_random_places() {
  Console.print("huge spans at random places")
  var rng = random.new(1), line = Line()
  for _ in 0..span_count {
    (a, b) = (rng.below(1 << 62), rng.below(1 << 62))
    _ = line.add(Span(min(a, b), max(a, b)))
  }

  confirm(timer.once("a small window", () => line.clear(Span(0, 9))).is_empty(), "the handles")

  // About half of the spans have both ends in the first 70% of their range.
  edge = (1 << 62) / 10 * 7
  outside = Span(edge, whole_line.end)
  before = line.profile(outside)
  cleared = timer.once("about half", () => line.clear(Span(0, edge)))
  confirm(cleared.size + line.span_count() == span_count, "the handles")
  confirm(line.profile(outside) == before, "the depth outside")

  left = line.handles()
  confirm(timer.once("the rest", () => line.clear(whole_line)) == left, "the handles")
  confirm(line.covered_length() == 0, "the depth inside")
}

fn main() {
  spans_in_order()
  huge_spans_at_random_places()
}
