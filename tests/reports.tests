// Worked examples of the reports on a line's depths.

import coverage { Line, Run, Span, whole_line }
import ./helpers { line_of, run }

const lowest = Int.min_value()
const highest = Int.max_value()

test "depth counts the spans over a position" {
  line = line_of([Span(0, 4), Span(2, 6), Span(2, 3)])
  expect List.filled_by(8, i => Int(line.depth_at(i - 1))) == [0, 1, 1, 3, 2, 1, 1, 0]
}

test "a span can reach both ends of the line" {
  line = line_of([Span(lowest, highest)])
  expect line.depth_at(each(lowest, -1, 0, highest - 1)) == 1
  expect line.depth_at(highest) == 0
}

test "a profile fills its window, and has no break where spans touch" {
  line = line_of([Span(0, 5), Span(5, 9), Span(7, 8), Span(12, 20)])
  expect line.profile(Span(2, 14))
    == [run(2, 7, 1), run(7, 8, 2), run(8, 9, 1), run(9, 12, 0), run(12, 14, 1)]
  expect line.profile(Span(3, 3)).is_empty()
  expect Line().profile() == [Run { span: whole_line, depth: 0 }]
}

test "covered length counts each position once, however deep it is" {
  line = line_of([Span(0, 10), Span(5, 15), Span(8, 9), Span(15, 20)])
  expect line.covered_length() == 20
  expect [2, 3, 4, highest].map(depth => line.covered_length(depth)) == [5, 1, 0, 0]
  expect line.covered_length(2, Span(7, 100)) == 3
  expect line.covered_length(0, Span(7, 100)) == 93
}

test "the whole line can be counted" {
  line = line_of([Span(lowest, 1), Span(0, highest)])
  expect line.covered_length() == u64.max_value() and line.covered_length(2) == 1
  expect Line().covered_length() == 0 and Line().covered_length(0) == u64.max_value()
}

test "a thin stretch goes on through changes of depth, until the depth recovers" {
  line = line_of([Span(0, 4), Span(0, 6), Span(8, 20), Span(10, 15)])
  expect line.next_thin(2, Span(0, 20)) == Span(4, 10)
  expect line.next_thin(2, Span(5, 9)) == Span(5, 9)
  expect line.next_thin(2, Span(10, 15)) is none
  expect line.next_thin(1, Span(8, highest)) == Span(20, highest)
  expect line.thin_stretches(2, Span(0, 20)) == [Span(4, 10), Span(15, 20)]
  expect line.next_thin(0, whole_line) is none
}

test "spans that touch leave no gap" {
  expect line_of([Span(0, 5), Span(5, 9)]).next_thin(1, Span(0, 9)) is none
}

test "the deepest run is the first of those that tie, cut to the window" {
  line = line_of([Span(0, 20), Span(3, 5), Span(5, 7), Span(10, 18)])
  expect line.deepest() == run(3, 7, 2)
  expect line.deepest(Span(7, 12)) == run(10, 12, 2)
  expect line.deepest(Span(7, 10)) == run(7, 10, 1)
  expect line.deepest(each(Span(20, 30), Span(4, 4))) is none
  expect Line().deepest() is none
}

test "every search reaches the bottom of the highest possible tree" {
  var line = line_of(List.filled_by(63, bit => Span(0, 1 << bit)))
  bottom = Span(0, 1)
  expect line.depth_at(0) == 63 and line.covered_length(63) == 1
  expect line.profile(Span(0, 2)) == [run(0, 1, 63), run(1, 2, 62)]
  expect line.deepest(bottom) == run(0, 1, 63)
  expect line.next_thin(63, Span(0, 9)) == Span(1, 9)
  expect line.withdraw(line.handles()[0]) == bottom and line.depth_at(0) == 62
}
