test "a span has its start but not its end" {
  span = Span(-1, 2)
  expect [-2, -1, 0, 1, 2].filter(position => span.contains(position)) == [-1, 0, 1]
  expect span.length() == 3 and not span.is_empty()
  expect "{span}" == "-1..2"
}

test "an empty span has no positions" {
  expect Span(4, 4).is_empty() and Span(4, 4).length() == 0 and not Span(4, 4).contains(4)
}

test "ends that are the wrong way round are refused" {
  expect Span.checked(5, 4) is none
  expect Span.checked(4, 4) == Span(4, 4) and Span.checked(4, 5) == Span(4, 5)
}

expect whole_line.length() == u64.max_value()
