// Worked examples of demands, and of what a line does with them.

import coverage { Demand, Line, NotLive, Run, Span, whole_line }
import ./helpers { desk_demand, desk_rota, line_of, run }

fn busy_at_noon() -> Demand { Demand([run(8, 18, 1), run(11, 14, 3), run(13, 16, 2)]) }

test "where stretches overlap, the greatest depth applies" {
  expect busy_at_noon().profile(Span(6, 20))
    == [run(6, 8, 0), run(8, 11, 1), run(11, 14, 3), run(14, 16, 2), run(16, 18, 1), run(18, 20, 0)]
}

test "a demand with no stretches, or only empty ones, is 0 everywhere" {
  expect Demand([]).profile() == [Run { span: whole_line, depth: 0 }]
  expect Demand([run(4, 4, 9)]).profile() == [Run { span: whole_line, depth: 0 }]
}

test "a line's profile makes a demand that reads back the same" {
  profile = line_of([Span(0, 4), Span(2, 6), Span(9, 12)]).profile()
  expect Demand(profile).profile() == profile
}

test "shortfalls say where and by how much, and are cut at the window's edges" {
  line = line_of([Span(8, 12), Span(10, 13), Span(12, 17)])
  expect line.shortfalls(busy_at_noon())
    == [run(11, 13, 1), run(13, 14, 2), run(14, 16, 1), run(17, 18, 1)]
  expect line.shortfalls(busy_at_noon(), Span(12, 15))
    == [run(12, 13, 1), run(13, 14, 2), run(14, 15, 1)]
}

test "a shortfall goes on where the depth and the demand change together" {
  expect line_of([Span(5, 10)]).shortfalls(Demand([run(0, 5, 1), run(5, 10, 2)])) == [run(0, 10, 1)]
}

test "a bare line falls short of the greatest demand by all of it" {
  everything = Run { span: whole_line, depth: Int.max_value() }
  expect Line().shortfalls(Demand([everything])) == [everything]
}

test "a span is judged by each position's own required depth" {
  line = line_of([Span(0, 10), Span(0, 5)])
  long = line.handles()[0]
  light = Demand([run(0, 4, 1)])
  expect line.is_spare_against(long, light) and line.exposed_against(long, light).is_empty()
  heavy = Demand([run(0, 4, 1), run(6, 8, 1), run(8, 12, 2)])
  expect not line.is_spare_against(long, heavy)
  expect line.exposed_against(long, heavy) == [Span(6, 10)]
}

test "a span that isn't live can't be asked about against a demand" {
  var line = line_of([Span(0, 10), Span(0, 10)])
  gone = line.handles()[0]
  _ = line.withdraw(gone)
  expect line.is_spare_against(gone, busy_at_noon()) fails NotLive {}
  expect line.exposed_against(gone, busy_at_noon()) fails NotLive {}
}

fn everywhere(depth: Int) -> Demand { Demand([Run { span: whole_line, depth }]) }

// Which spans trimming returns, when these are pinned. Both count from 0 for the oldest.
fn trimmed(take line: Line, demand: Demand, pins: [Int] = []) -> List<Int> {
  handles = line.handles()
  for index in pins { line.pin(handles[index]) }
  line.trim(demand).map(handle => handles.find(handle) else panic("it was live"))
}

test "one long span stays in place of many short ones" {
  var line = line_of([Span(8, 16)] + List.filled_by(8, i => Span(8 + i, 9 + i)))
  handles = line.handles()
  expect line.trim(everywhere(1)) == handles[1..]
  expect line.handles() == handles[..1]
  expect line.trim(everywhere(1)).is_empty()
}

test "pinned spans stay, and count toward the demand" {
  line = line_of([Span(0, 10), Span(0, 6), Span(6, 10)])
  expect trimmed(line, everywhere(1)) == [1, 2]
  expect trimmed(line, everywhere(1), [1, 2]) == [0]
  expect trimmed(line, Demand([]), [1]) == [0, 2]

  // Either of the others could go here, and the shorter stays.
  expect trimmed(line, everywhere(1), [1]) == [0]
}

test "a position that's already short keeps all the depth it had" {
  var line = line_of([Span(0, 5), Span(2, 6), Span(4, 10), Span(6, 9), Span(20, 30), Span(7, 7)])
  expect trimmed(line, everywhere(Int.max_value())) == [5]

  handles = line.handles()
  demand = Demand([run(0, 4, 3), run(4, 10, 1)])
  expect line.shortfalls(demand) == [run(0, 2, 2), run(2, 4, 1)]
  expect line.trim(demand) == handles[3..]
  expect line.shortfalls(demand) == [run(0, 2, 2), run(2, 4, 1)]
}

test "of unpinned spans with the same ends, older ones go first" {
  var line = line_of([Span(0, 10), Span(0, 10), Span(0, 10)])
  expect trimmed(line, everywhere(1)) == [0, 1]

  oldest = line.handles()[0]
  line.pin(oldest)
  expect line.is_spare_against(oldest, everywhere(1))
  expect trimmed(line, everywhere(1)) == [1, 2]
  line.pin(oldest)
  line.unpin(oldest)
  expect trimmed(line, everywhere(1)) == [0, 1]
}

test "an empty span stays only if it's pinned, even at an end of the line" {
  at = each(whole_line.start, 7, whole_line.end)
  expect trimmed(line_of([Span(at, at), Span(at, at)]), everywhere(1), [0]) == [1]
}

test "the README's rota keeps a promised shift that would otherwise go" {
  var rota = desk_rota()
  expect rota.shortfalls(desk_demand()) == [run(17, 18, 1)]
  expect trimmed(rota, desk_demand()) == [2, 4]
  rota.unpin(rota.handles()[1])
  expect trimmed(rota, desk_demand()) == [1, 2]
}
