// Values that several tests build. This isn't a .tests file, so that test/'s programs can use it.

import coverage { Demand, Line, Run, Span }

pub fn run(start: Int, end: Int, depth: Int) -> Run { Run { span: Span(start, end), depth } }

pub fn line_of(spans: [Span]) -> Line {
  var line = Line()
  for span in spans { _ = line.add(span) }
  line
}

// README.md's rota: the shifts of Ann, Bo, Cy, Di and Ed, with Bo's pinned.
pub fn desk_rota() -> Line {
  var rota = line_of([Span(8, 14), Span(11, 13), Span(8, 11), Span(13, 17), Span(11, 15)])
  rota.pin(rota.handles()[1])
  rota
}

pub fn desk_demand() -> Demand { Demand([run(8, 18, 1), run(11, 14, 2)]) }
