// Worked examples of sparing spans at one required depth.

import coverage { Demand, Line, NotLive, Span }
import ./helpers { line_of, run }

test "a withdrawal would expose what the other spans don't cover well enough" {
  var line = line_of([Span(2, 4), Span(3, 5), Span(8, 12)])
  long = line.add(Span(0, 10))
  expect line.exposed_by(long, 1) == [Span(0, 2), Span(5, 8)]
  expect line.exposed_by(long, 2) == [Span(0, 3), Span(4, 10)]
  expect not line.is_spare(long, 1) and line.is_spare(long, 0)
}

test "a span over a stretch that's already thin isn't spare" {
  var line = Line()
  only = line.add(Span(0, 10))
  required = each(2, Int.max_value())
  expect line.exposed_by(only, required) == [Span(0, 10)] and not line.is_spare(only, required)
}

test "two spans that touch can stand in for one, and it for either of them" {
  var line = Line()
  early = line.add(Span(0, 5))
  late = line.add(Span(5, 10))
  across = line.add(Span(0, 10))
  expect line.individually_spare(1) == [early, late, across]
}

test "twins are each spare, but only the older is withdrawn" {
  var line = Line()
  older = line.add(Span(0, 10))
  newer = line.add(Span(0, 10))
  expect line.individually_spare(1) == [older, newer]
  expect line.withdraw_spares(1) == [older]
  expect line.handles() == [newer] and line.covered_length() == 10
  expect line.is_spare(older, 1) fails NotLive {}
  expect line.exposed_by(older, 1) fails NotLive {}
}

test "an empty span is spare even at the greatest required depth" {
  var line = line_of([Span(0, 10)])
  empty = line.add(Span(5, 5))
  required = Int.max_value()
  demand = Demand([run(0, 10, required)])
  expect line.is_spare(empty, required) and line.exposed_by(empty, required).is_empty()
  expect line.is_spare_against(empty, demand) and line.exposed_against(empty, demand).is_empty()
  expect line.individually_spare(required) == [empty]
  expect line.withdraw_spares(required) == [empty]
}
