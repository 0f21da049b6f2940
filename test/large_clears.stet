// Clears windows on lines of a million spans, and prints how long each takes. It fails if an answer
// is wrong, or a call is far too slow.

import coverage { Handle, Line, Run, Span, whole_line }
import random

const span_count = 1_000_000

// This allows for a slow machine. A call that read the line again for each span would take longer.
const limit = 30s

data WrongAnswer { about: Text }
data TooSlow { label: Text, took: Duration }

fn confirm(is_right: Bool, about: Str) {
  if not is_right { fail WrongAnswer { about } }
}

fn timed_clear(label: Str, edit line: Line, window: Span) -> List<Handle> {
  start = Clock.monotonic()
  cleared = line.clear(window)
  took = Clock.monotonic() - start
  Console.print("{label}: {cleared.size.with_commas()} spans in {took.ms().with_commas()} ms")
  if took > limit { fail TooSlow { label, took } }
  cleared
}

fn spans_in_order() {
  var line = Line()
  handles = List.filled_by(span_count, i => line.add(Span(i, i + 10)))
  cleared = timed_clear("in order, the middle half", edit line, Span(250_000, 750_000))
  confirm(cleared.size == 499_991 and cleared == handles[250_000..749_991], "the handles")

  bare = Span(250_009, 749_991)
  confirm(line.profile(bare) == [Run { span: bare, depth: 0 }], "the depth inside")
  confirm(line.depth_at(249_999) == 10 and line.depth_at(750_000) == 10, "the depth outside")
}

fn huge_spans_at_random_places() {
  var rng = random.new(1), line = Line()
  for _ in 0..span_count {
    (a, b) = (rng.below(1 << 62), rng.below(1 << 62))
    _ = line.add(Span(min(a, b), max(a, b)))
  }

  confirm(timed_clear("at random, a small window", edit line, Span(0, 9)).is_empty(), "the handles")

  // About half of the spans have both ends in the first 70% of their range.
  edge = (1 << 62) / 10 * 7
  outside = Span(edge, whole_line.end)
  before = line.profile(outside)
  cleared = timed_clear("at random, about half", edit line, Span(0, edge))
  confirm(cleared.size + line.span_count() == span_count, "the handles")
  confirm(line.profile(outside) == before, "the depth outside")

  left = line.handles()
  confirm(timed_clear("at random, the rest", edit line, whole_line) == left, "the handles")
  confirm(line.covered_length() == 0, "the depth inside")
}

fn main() {
  spans_in_order()
  huge_spans_at_random_places()
}
