// Worked examples of trimming a line to a demand.

import coverage { Demand, Line, Run, Span, whole_line }
import ./helpers { desk_demand, desk_rota, line_of, run }

fn everywhere(depth: Int) -> Demand { Demand([Run { span: whole_line, depth }]) }

// Which spans trimming returns, when these are pinned. Both count from 0 for the oldest.
fn trimmed(take line: Line, demand: Demand, pins: [Int] = []) -> List<Int> {
  handles = line.handles()
  for index in pins { line.pin(handles[index]) }
  line.trim(demand).map(handle => handles.find(handle) else panic("it was live"))
}

test "one long span stays in place of many short ones" {
  var line = line_of([Span(8, 16)] + List.filled_by(8, i => Span(8 + i, 9 + i)))
  handles = line.handles()
  expect line.trim(everywhere(1)) == handles[1..]
  expect line.handles() == handles[..1]
  expect line.trim(everywhere(1)).is_empty()
}

test "pinned spans stay, and count toward the demand" {
  line = line_of([Span(0, 10), Span(0, 6), Span(6, 10)])
  expect trimmed(line, everywhere(1)) == [1, 2]
  expect trimmed(line, everywhere(1), [1, 2]) == [0]
  expect trimmed(line, Demand([]), [1]) == [0, 2]

  // Either of the others could go here, and the shorter stays.
  expect trimmed(line, everywhere(1), [1]) == [0]
}

test "a position that's already short keeps all the depth it had" {
  var line = line_of([Span(0, 5), Span(2, 6), Span(4, 10), Span(6, 9), Span(20, 30), Span(7, 7)])
  expect trimmed(line, everywhere(Int.max_value())) == [5]

  handles = line.handles()
  demand = Demand([run(0, 4, 3), run(4, 10, 1)])
  expect line.shortfalls(demand) == [run(0, 2, 2), run(2, 4, 1)]
  expect line.trim(demand) == handles[3..]
  expect line.shortfalls(demand) == [run(0, 2, 2), run(2, 4, 1)]
}

test "of unpinned spans with the same ends, older ones go first" {
  var line = line_of([Span(0, 10), Span(0, 10), Span(0, 10)])
  expect trimmed(line, everywhere(1)) == [0, 1]

  oldest = line.handles()[0]
  line.pin(oldest)
  expect line.is_spare_against(oldest, everywhere(1))
  expect trimmed(line, everywhere(1)) == [1, 2]
  line.pin(oldest)
  line.unpin(oldest)
  expect trimmed(line, everywhere(1)) == [0, 1]
}

test "an empty span stays only if it's pinned, even at an end of the line" {
  at = each(whole_line.start, 7, whole_line.end)
  expect trimmed(line_of([Span(at, at), Span(at, at)]), everywhere(1), [0]) == [1]
}

test "the README's rota keeps a promised shift that would otherwise go" {
  var rota = desk_rota()
  expect rota.shortfalls(desk_demand()) == [run(17, 18, 1)]
  expect trimmed(rota, desk_demand()) == [2, 4]
  rota.unpin(rota.handles()[1])
  expect trimmed(rota, desk_demand()) == [1, 2]
}

test "the span that ends last stays, and then the shorter, even if it's older" {
  demand = Demand([run(0, 10, 1)])
  expect trimmed(line_of([Span(0, 6), Span(5, 10), Span(3, 12)]), demand) == [1]
  expect trimmed(line_of([Span(0, 6), Span(5, 10), Span(3, 10)]), demand) == [2]
}

test "trimming a copy leaves one span, where withdrawing the spares leaves eight" {
  var line = line_of([Span(8, 16)] + List.filled_by(8, i => Span(8 + i, 9 + i)))
  handles = line.handles()
  demand = Demand([run(8, 16, 1)])
  var trial = copy line
  expect trial.trim(demand) == handles[1..]
  expect line.span_count() == 9
  expect line.withdraw_spares(1) == handles[..1]
  expect line.trim(demand).is_empty()
}
