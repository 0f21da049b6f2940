// Worked examples of pins.

import coverage { Line, NotLive, Span }

test "pinning or unpinning twice is the same as once" {
  var line = Line()
  shift = line.add(Span(0, 10))
  expect not line.is_pinned(shift)
  for _ in 0..each(1, 2) { line.pin(shift) }
  expect line.is_pinned(shift)
  for _ in 0..each(1, 2) { line.unpin(shift) }
  expect not line.is_pinned(shift)
  line.pin(shift)
  expect line.is_pinned(shift)
}

test "a pinned span is still called spare, but isn't withdrawn with the spares" {
  var line = Line()
  triplets = List.filled_by(3, _ => line.add(Span(0, 10)))
  line.pin(triplets[0])
  expect line.is_spare(triplets[0], 1) and line.individually_spare(1) == triplets
  expect line.withdraw_spares(1) == triplets[1..]
  expect line.withdraw_spares(0).is_empty()
}

test "a pinned span can be withdrawn by its handle, and its pin goes too" {
  var line = Line()
  shift = line.add(Span(0, 10))
  line.pin(shift)
  saved = copy line
  expect line.withdraw(shift) == Span(0, 10)
  expect line.pin(shift) fails NotLive {}
  expect line.unpin(shift) fails NotLive {}
  expect line.is_pinned(shift) fails NotLive {}
  again = line.add(Span(0, 10))
  expect not line.is_pinned(again)
  expect saved.get(shift) == Span(0, 10) and saved.is_pinned(shift)
}

test "a copy has its own pins" {
  var line = Line()
  (early, late) = (line.add(Span(0, 5)), line.add(Span(5, 9)))
  line.pin(early)
  var other = copy line
  other.unpin(early)
  other.pin(late)
  expect line.is_pinned(early) and not line.is_pinned(late)
  expect other.is_pinned(late) and not other.is_pinned(early)
}

test "a handle from elsewhere doesn't pin or unpin an unrelated span" {
  var line = Line(), other = Line()
  (foreign, own) = (other.add(Span(0, 10)), line.add(Span(500, 600)))
  expect line.pin(foreign) fails NotLive {}
  expect not line.is_pinned(own)
  line.pin(own)
  expect line.unpin(foreign) fails NotLive {}
  expect line.withdraw(foreign) fails NotLive {}
  expect line.is_pinned(foreign) fails NotLive {}
  expect line.is_pinned(own)
}

test "a handle that was withdrawn before a copy was made fails on both lines" {
  var original = Line()
  gone = original.add(Span(9, 17))
  _ = original.withdraw(gone)
  var lines = [copy original, original]
  for edit line in lines {
    shift = line.add(Span(9, 17))
    line.pin(shift)
    expect line.withdraw(gone) fails NotLive {}
    expect line.handles() == [shift] and line.is_pinned(shift)
  }
}

test "a copy is a line of its own, and knows nothing of handles given out since it was made" {
  var line = Line()
  saved = copy line
  stale = line.add(Span(9, 17))
  _ = line.withdraw(stale)
  line = saved
  shift = line.add(Span(9, 17))
  line.pin(shift)
  expect shift == stale
  expect line.withdraw(stale) == Span(9, 17)
}
