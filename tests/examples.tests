// Worked examples, which see the package as its users do.

import coverage { Line, NotLive, Run, Span, whole_line }
import ./helpers { line_of, run }

const lowest = Int.min_value()
const highest = Int.max_value()

test "depth counts the spans over a position" {
  line = line_of([Span(0, 4), Span(2, 6), Span(2, 3)])
  expect List.filled_by(8, i => Int(line.depth_at(i - 1))) == [0, 1, 1, 3, 2, 1, 1, 0]
}

test "spans that touch don't overlap, and either can be withdrawn" {
  var line = Line()
  early = line.add(Span(0, 5))
  _ = line.add(Span(5, 9))
  expect line.depth_at(4) == 1 and line.depth_at(5) == 1
  expect line.withdraw(early) == Span(0, 5)
  expect line.depth_at(4) == 0 and line.depth_at(5) == 1
}

test "a withdrawn handle can't take its twin, or a later span" {
  var line = Line()
  gone = line.add(Span(0, 5))
  twin = line.add(Span(0, 5))
  _ = line.withdraw(gone)
  later = line.add(Span(0, 5))
  expect line.withdraw(gone) fails NotLive {}
  expect line.get(gone) is none and line.handles() == [twin, later] and line.depth_at(0) == 2
  expect "{NotLive {}}" == "that span isn't on the line"
}

test "an empty span is live, and covers nothing" {
  line = line_of([Span(3, 3)])
  expect line.span_count() == 1 and line.depth_at(3) == 0
}

test "a span can reach both ends of the line" {
  line = line_of([Span(lowest, highest)])
  expect line.depth_at(each(lowest, -1, 0, highest - 1)) == 1
  expect line.depth_at(highest) == 0
}

test "a copy of a line takes the same handles, and changes by itself" {
  var line = Line()
  handle = line.add(Span(0, 5))
  var trial = copy line
  _ = trial.withdraw(handle)
  expect trial.depth_at(0) == 0 and line.depth_at(0) == 1
}

test "a handle from another line doesn't find an unrelated span" {
  var monday = Line(), tuesday = line_of([Span(500, 600)])
  foreign = monday.add(Span(0, 10))
  expect tuesday.withdraw(foreign) fails NotLive {}
  expect tuesday.is_spare(foreign, 1) fails NotLive {}
  expect tuesday.exposed_by(foreign, 1) fails NotLive {}
  expect tuesday.get(foreign) is none and tuesday.covered_length() == 100
}

test "a handle whose add was rolled back doesn't find the next span" {
  var line = line_of([Span(0, 10)])
  saved = copy line
  undone = line.add(Span(20, 30))
  line = saved
  next = line.add(Span(70, 80))
  expect line.withdraw(undone) fails NotLive {}
  expect next != undone and line.get(next) == Span(70, 80)
}

test "lines that are given the same span in the same turn share its handle" {
  var monday = Line(), tuesday = Line()
  expect monday.add(Span(8, 16)) == tuesday.add(Span(8, 16))
}

test "a profile fills its window, and has no break where spans touch" {
  line = line_of([Span(0, 5), Span(5, 9), Span(7, 8), Span(12, 20)])
  expect line.profile(Span(2, 14))
    == [run(2, 7, 1), run(7, 8, 2), run(8, 9, 1), run(9, 12, 0), run(12, 14, 1)]
  expect line.profile(Span(3, 3)).is_empty()
  expect Line().profile() == [Run { span: whole_line, depth: 0 }]
}

test "covered length counts each position once, however deep it is" {
  line = line_of([Span(0, 10), Span(5, 15), Span(8, 9), Span(15, 20)])
  expect line.covered_length() == 20
  expect [2, 3, 4, highest].map(depth => line.covered_length(depth)) == [5, 1, 0, 0]
  expect line.covered_length(2, Span(7, 100)) == 3
  expect line.covered_length(0, Span(7, 100)) == 93
}

test "the whole line can be counted" {
  line = line_of([Span(lowest, 1), Span(0, highest)])
  expect line.covered_length() == u64.max_value() and line.covered_length(2) == 1
  expect Line().covered_length() == 0 and Line().covered_length(0) == u64.max_value()
}

test "a thin stretch goes on through changes of depth, until the depth recovers" {
  line = line_of([Span(0, 4), Span(0, 6), Span(8, 20), Span(10, 15)])
  expect line.next_thin(2, Span(0, 20)) == Span(4, 10)
  expect line.next_thin(2, Span(5, 9)) == Span(5, 9)
  expect line.next_thin(2, Span(10, 15)) is none
  expect line.next_thin(1, Span(8, highest)) == Span(20, highest)
  expect line.thin_stretches(2, Span(0, 20)) == [Span(4, 10), Span(15, 20)]
  expect line.next_thin(0, whole_line) is none
}

test "spans that touch leave no gap" {
  expect line_of([Span(0, 5), Span(5, 9)]).next_thin(1, Span(0, 9)) is none
}

test "the deepest run is the first of those that tie, cut to the window" {
  line = line_of([Span(0, 20), Span(3, 5), Span(5, 7), Span(10, 18)])
  expect line.deepest() == run(3, 7, 2)
  expect line.deepest(Span(7, 12)) == run(10, 12, 2)
  expect line.deepest(Span(7, 10)) == run(7, 10, 1)
  expect line.deepest(each(Span(20, 30), Span(4, 4))) is none
  expect Line().deepest() is none
}

test "a withdrawal would expose what the other spans don't cover well enough" {
  var line = line_of([Span(2, 4), Span(3, 5), Span(8, 12)])
  long = line.add(Span(0, 10))
  expect line.exposed_by(long, 1) == [Span(0, 2), Span(5, 8)]
  expect line.exposed_by(long, 2) == [Span(0, 3), Span(4, 10)]
  expect not line.is_spare(long, 1) and line.is_spare(long, 0)
}

test "a span over a stretch that's already thin isn't spare" {
  var line = Line()
  only = line.add(Span(0, 10))
  required = each(2, highest)
  expect line.exposed_by(only, required) == [Span(0, 10)] and not line.is_spare(only, required)
}

test "two spans that touch can stand in for one, and it for either of them" {
  var line = Line()
  early = line.add(Span(0, 5))
  late = line.add(Span(5, 10))
  across = line.add(Span(0, 10))
  expect line.individually_spare(1) == [early, late, across]
}

test "twins are each spare, but only the older is withdrawn" {
  var line = Line()
  older = line.add(Span(0, 10))
  newer = line.add(Span(0, 10))
  expect line.individually_spare(1) == [older, newer]
  expect line.withdraw_spares(1) == [older]
  expect line.handles() == [newer] and line.covered_length() == 10
  expect line.is_spare(older, 1) fails NotLive {}
  expect line.exposed_by(older, 1) fails NotLive {}
}

test "every search reaches the bottom of the highest possible tree" {
  var line = line_of(List.filled_by(63, bit => Span(0, 1 << bit)))
  bottom = Span(0, 1)
  expect line.depth_at(0) == 63 and line.covered_length(63) == 1
  expect line.profile(Span(0, 2)) == [run(0, 1, 63), run(1, 2, 62)]
  expect line.deepest(bottom) == run(0, 1, 63)
  expect line.next_thin(63, Span(0, 9)) == Span(1, 9)
  expect line.withdraw(line.handles()[0]) == bottom and line.depth_at(0) == 62
}
