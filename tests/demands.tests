// Worked examples of demands, and of what a line does with them.

import coverage { Demand, Line, NotLive, Run, Span, whole_line }
import ./helpers { line_of, run }

fn busy_at_noon() -> Demand { Demand([run(8, 18, 1), run(11, 14, 3), run(13, 16, 2)]) }

test "where stretches overlap, the greatest depth applies" {
  expect busy_at_noon().profile(Span(6, 20))
    == [run(6, 8, 0), run(8, 11, 1), run(11, 14, 3), run(14, 16, 2), run(16, 18, 1), run(18, 20, 0)]
}

test "a demand with no stretches, or only empty ones, is 0 everywhere" {
  expect Demand([]).profile() == [Run { span: whole_line, depth: 0 }]
  expect Demand([run(4, 4, 9)]).profile() == [Run { span: whole_line, depth: 0 }]
}

test "a line's profile makes a demand that reads back the same" {
  profile = line_of([Span(0, 4), Span(2, 6), Span(9, 12)]).profile()
  expect Demand(profile).profile() == profile
}

test "shortfalls say where and by how much, and are cut at the window's edges" {
  line = line_of([Span(8, 12), Span(10, 13), Span(12, 17)])
  expect line.shortfalls(busy_at_noon())
    == [run(11, 13, 1), run(13, 14, 2), run(14, 16, 1), run(17, 18, 1)]
  expect line.shortfalls(busy_at_noon(), Span(12, 15))
    == [run(12, 13, 1), run(13, 14, 2), run(14, 15, 1)]
}

test "a shortfall goes on where the depth and the demand change together" {
  expect line_of([Span(5, 10)]).shortfalls(Demand([run(0, 5, 1), run(5, 10, 2)])) == [run(0, 10, 1)]
}

test "a bare line falls short of the greatest demand by all of it" {
  everything = Run { span: whole_line, depth: Int.max_value() }
  expect Line().shortfalls(Demand([everything])) == [everything]
}

test "a span is judged by each position's own required depth" {
  line = line_of([Span(0, 10), Span(0, 5)])
  long = line.handles()[0]
  light = Demand([run(0, 4, 1)])
  expect line.is_spare_against(long, light) and line.exposed_against(long, light).is_empty()
  heavy = Demand([run(0, 4, 1), run(6, 8, 1), run(8, 12, 2)])
  expect not line.is_spare_against(long, heavy)
  expect line.exposed_against(long, heavy) == [Span(6, 10)]
}

test "a span that isn't live can't be asked about against a demand" {
  var line = line_of([Span(0, 10), Span(0, 10)])
  gone = line.handles()[0]
  _ = line.withdraw(gone)
  expect line.is_spare_against(gone, busy_at_noon()) fails NotLive {}
  expect line.exposed_against(gone, busy_at_noon()) fails NotLive {}
}

test "a peak in the demand that only touches a span doesn't need it" {
  var line = line_of([Span(0, 10), Span(0, 10)])
  older = line.handles()[0]
  demand = Demand([run(0, 10, 1), run(10, 11, 50)])
  expect line.is_spare_against(older, demand) and line.exposed_against(older, demand).is_empty()
  expect line.shortfalls(demand) == [run(10, 11, 50)]
  expect line.shortfalls(demand, each(Span(0, 10), Span(10, 10))).is_empty()
  expect line.trim(demand) == [older]
}

test "a peak in the demand over a span's last position needs it" {
  var line = line_of([Span(0, 10), Span(0, 10)])
  older = line.handles()[0]
  demand = Demand([run(0, 10, 1), run(9, 11, 50)])
  expect not line.is_spare_against(older, demand)
  expect line.exposed_against(older, demand) == [Span(9, 10)]
  expect line.shortfalls(demand) == [run(9, 10, 48), run(10, 11, 50)]
  expect line.trim(demand).is_empty()
}
