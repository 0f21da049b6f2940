// Worked examples of pins.

import coverage { Line, NotLive, Span }

test "pinning or unpinning twice is the same as once" {
  var line = Line()
  shift = line.add(Span(0, 10))
  expect not line.is_pinned(shift)
  for _ in 0..each(1, 2) { line.pin(shift) }
  expect line.is_pinned(shift)
  for _ in 0..each(1, 2) { line.unpin(shift) }
  expect not line.is_pinned(shift)
  line.pin(shift)
  expect line.is_pinned(shift)
}

test "a pinned span is still called spare, but isn't withdrawn with the spares" {
  var line = Line()
  triplets = List.filled_by(3, _ => line.add(Span(0, 10)))
  line.pin(triplets[0])
  expect line.is_spare(triplets[0], 1) and line.individually_spare(1) == triplets
  expect line.withdraw_spares(1) == triplets[1..]
  expect line.withdraw_spares(0).is_empty()
}

test "a pinned span can be withdrawn by its handle, and its pin goes too" {
  var line = Line()
  shift = line.add(Span(0, 10))
  line.pin(shift)
  saved = copy line
  expect line.withdraw(shift) == Span(0, 10)
  expect line.pin(shift) fails NotLive {}
  expect line.unpin(shift) fails NotLive {}
  expect line.is_pinned(shift) fails NotLive {}
  again = line.add(Span(0, 10))
  expect not line.is_pinned(again)
  expect saved.get(shift) == Span(0, 10) and saved.is_pinned(shift)
}
