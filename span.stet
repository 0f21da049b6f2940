// Ranges of positions.

// The positions from `start` up to `end`, which isn't included. So one span can end where the next
// starts without overlapping it.
pub data Span { start: Int, end: Int } where start <= end

// Every position that a span can contain.
pub const whole_line = Span { start: Int.min_value(), end: Int.max_value() }

// Neighboring positions that all have the same depth.
pub data Run { span: Span, depth: Int }

Span is Shown {
  fn text(self) -> Text { "{@start}..{@end}" }
}

// Panics if the ends are the wrong way round. For numbers from outside, use `Span.checked`.
pub fn Span.new(start: Int, end: Int) -> Span {
  require start <= end

  Span { start, end }
}

// Returns none if the ends are the wrong way round.
pub fn Span.checked(start: Int, end: Int) -> Span? {
  if start <= end { Span { start, end } } else { none }
}

pub fn Span.is_empty(self) -> Bool { @start == @end }

pub fn Span.contains(self, position: Int) -> Bool { @start <= position < @end }

// The number of positions. It's a u64, since the longest spans have more than an Int can count.
pub fn Span.length(self) -> u64 { u64(i128(@end) - i128(@start)) }
