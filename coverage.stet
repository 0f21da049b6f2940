// A huge line of positions that counts how many spans cover each one.

pub module

import ./span as spans

// The positions from `start` up to `end`, which isn't included. Make one with `Span(start, end)`.
pub type Span = spans.Span
