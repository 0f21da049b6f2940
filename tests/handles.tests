// Worked examples of handles: on their own line, on another, and on a copy.

import coverage { Line, NotLive, Span }
import ./helpers { line_of }

test "spans that touch don't overlap, and either can be withdrawn" {
  var line = Line()
  early = line.add(Span(0, 5))
  _ = line.add(Span(5, 9))
  expect line.depth_at(4) == 1 and line.depth_at(5) == 1
  expect line.withdraw(early) == Span(0, 5)
  expect line.depth_at(4) == 0 and line.depth_at(5) == 1
}

test "an empty span is live, and covers nothing" {
  line = line_of([Span(3, 3)])
  expect line.span_count() == 1 and line.depth_at(3) == 0
}

test "a withdrawn handle can't take its twin, or a later span" {
  var line = Line()
  gone = line.add(Span(0, 5))
  twin = line.add(Span(0, 5))
  _ = line.withdraw(gone)
  later = line.add(Span(0, 5))
  expect line.withdraw(gone) fails NotLive {}
  expect line.get(gone) is none and line.handles() == [twin, later] and line.depth_at(0) == 2
  expect "{NotLive {}}" == "that span isn't on the line"
}

test "a handle from another line doesn't find an unrelated span" {
  var monday = Line(), tuesday = line_of([Span(500, 600)])
  foreign = monday.add(Span(0, 10))
  expect tuesday.withdraw(foreign) fails NotLive {}
  expect tuesday.is_spare(foreign, 1) fails NotLive {}
  expect tuesday.exposed_by(foreign, 1) fails NotLive {}
  expect tuesday.get(foreign) is none and tuesday.covered_length() == 100
}

test "a handle from elsewhere doesn't pin or unpin an unrelated span" {
  var line = Line(), other = Line()
  (foreign, own) = (other.add(Span(0, 10)), line.add(Span(500, 600)))
  expect line.pin(foreign) fails NotLive {}
  expect not line.is_pinned(own)
  line.pin(own)
  expect line.unpin(foreign) fails NotLive {}
  expect line.withdraw(foreign) fails NotLive {}
  expect line.is_pinned(foreign) fails NotLive {}
  expect line.is_pinned(own)
}

test "lines that are given the same span in the same turn share its handle" {
  var monday = Line(), tuesday = Line()
  expect monday.add(Span(8, 16)) == tuesday.add(Span(8, 16))
}

test "a copy of a line takes the same handles, and changes by itself" {
  var line = Line()
  handle = line.add(Span(0, 5))
  var trial = copy line
  _ = trial.withdraw(handle)
  expect trial.depth_at(0) == 0 and line.depth_at(0) == 1
}

test "a copy has its own pins" {
  var line = Line()
  (early, late) = (line.add(Span(0, 5)), line.add(Span(5, 9)))
  line.pin(early)
  var other = copy line
  other.unpin(early)
  other.pin(late)
  expect line.is_pinned(early) and not line.is_pinned(late)
  expect other.is_pinned(late) and not other.is_pinned(early)
}

test "a handle that was withdrawn before a copy was made fails on both lines" {
  var original = Line()
  gone = original.add(Span(9, 17))
  _ = original.withdraw(gone)
  var lines = [copy original, original]
  for edit line in lines {
    shift = line.add(Span(9, 17))
    line.pin(shift)
    expect line.withdraw(gone) fails NotLive {}
    expect line.handles() == [shift] and line.is_pinned(shift)
  }
}

test "a handle whose add was rolled back doesn't find the next span" {
  var line = line_of([Span(0, 10)])
  saved = copy line
  undone = line.add(Span(20, 30))
  line = saved
  next = line.add(Span(70, 80))
  expect line.withdraw(undone) fails NotLive {}
  expect next != undone and line.get(next) == Span(70, 80)
}

test "a copy is a line of its own, and knows nothing of handles given out since it was made" {
  var line = Line()
  saved = copy line
  stale = line.add(Span(9, 17))
  _ = line.withdraw(stale)
  line = saved
  shift = line.add(Span(9, 17))
  line.pin(shift)
  expect shift == stale
  expect line.withdraw(stale) == Span(9, 17)
}
