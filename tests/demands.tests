// Worked examples of demands, and of what a line does with them.

import coverage { Demand, Line, Run, Span, whole_line }

fn run(start: Int, end: Int, depth: Int) -> Run { Run { span: Span(start, end), depth } }

fn line_of(ends: [(Int, Int)]) -> Line {
  var line = Line()
  for (start, end) in ends { _ = line.add(Span(start, end)) }
  line
}

fn busy_at_noon() -> Demand { Demand([run(8, 18, 1), run(11, 14, 3), run(13, 16, 2)]) }

test "where stretches overlap, the greatest depth applies" {
  expect busy_at_noon().profile(Span(6, 20))
    == [run(6, 8, 0), run(8, 11, 1), run(11, 14, 3), run(14, 16, 2), run(16, 18, 1), run(18, 20, 0)]
}

test "a demand with no stretches, or only empty ones, is 0 everywhere" {
  expect Demand([]).profile() == [Run { span: whole_line, depth: 0 }]
  expect Demand([run(4, 4, 9)]).profile() == [Run { span: whole_line, depth: 0 }]
}

test "a line's profile makes a demand that reads back the same" {
  profile = line_of([(0, 4), (2, 6), (9, 12)]).profile()
  expect Demand(profile).profile() == profile
}
