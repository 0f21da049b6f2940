// Worked examples of clearing a window.

import coverage { Demand, Line, NotLive, Run, Span, whole_line }
import ./helpers { run }

test "clearing takes the spans inside a window, and leaves whole those that reach outside" {
  var line = Line()
  _ = line.add(Span(0, 10))
  (exact, inner) = (line.add(Span(10, 20)), line.add(Span(12, 15)))
  for span in [Span(5, 15), Span(18, 25), Span(20, 30)] { _ = line.add(span) }
  expect line.clear(Span(10, 20)) == [exact, inner]
  expect line.profile(Span(0, 30)) == [
    run(0, 5, 1),
    run(5, 10, 2),
    run(10, 15, 1),
    run(15, 18, 0),
    run(18, 20, 1),
    run(20, 25, 2),
    run(25, 30, 1),
  ]
  expect line.clear(Span(10, 20)).is_empty()
}

test "cleared handles come oldest first, and never find a span again" {
  var line = Line()
  added = [Span(7, 9), Span(1, 3), Span(7, 9), Span(4, 6)].map(span => line.add(span))
  expect line.clear(Span(0, 10)) == added
  expect line.span_count() == 0
  again = line.add(Span(7, 9))
  expect not added.has(again)
  for handle in added { expect line.withdraw(handle) fails NotLive {} }
}

test "clearing takes an empty span on either edge, even of an empty window" {
  var line = Line()
  (on_start, on_end) = (line.add(Span(5, 5)), line.add(Span(10, 10)))
  (beyond, long) = (line.add(Span(11, 11)), line.add(Span(0, 20)))
  expect line.clear(Span(5, 10)) == [on_start, on_end]
  expect line.clear(Span(11, 11)) == [beyond]
  expect line.handles() == [long]
}

test "clearing works at the ends of the line" {
  (least, greatest) = (Int.min_value(), Int.max_value())
  var line = Line()
  whole = line.add(whole_line)
  (at_end, middle) = (line.add(Span(greatest, greatest)), line.add(Span(-5, 5)))
  expect line.clear(Span(least + 1, greatest)) == [at_end, middle]
  expect line.clear(whole_line) == [whole]
  expect line.clear(whole_line).is_empty()
}

test "clearing may leave a shortfall, but not in an earlier copy" {
  demand = Demand([run(11, 14, 2)])
  var line = Line()
  added = [Span(8, 12), Span(12, 14), Span(11, 18)].map(span => line.add(span))
  expect line.shortfalls(demand).is_empty()
  saved = copy line
  expect line.clear(Span(12, 18)) == [added[1]]
  expect line.shortfalls(demand) == [run(12, 14, 1)]
  expect saved.handles() == added and saved.shortfalls(demand).is_empty()
}

test "clearing passes over a pinned span until it's unpinned" {
  span = Span(12, each(12, 15))
  var line = Line()
  (promised, twin) = (line.add(span), line.add(span))
  line.pin(promised)
  expect line.clear(Span(10, 20)) == [twin]
  expect line.clear(whole_line).is_empty()
  expect line.get(promised) == span and line.is_pinned(promised)
  line.unpin(promised)
  expect line.clear(Span(10, 20)) == [promised]
}

test "the few spans that outlast a large clearing keep their order and their pins" {
  var line = Line()
  added = List.filled_by(1000, i => line.add(Span(i, i + 10)))
  line.pin(added[900])
  line.pin(added[100])
  expect line.clear(whole_line) == added[..100] + added[101..900] + added[901..]

  newest = line.add(Span(0, 10))
  expect line.handles() == [added[100], added[900], newest]
  expect line.handles().map(handle => line.is_pinned(handle)) == [true, true, false]
  expect line.covered_length() == 30
  expect line.withdraw(added[0]) fails NotLive {}
}
