// Which spans a line can do without, when every position requires the same depth.

part of coverage

// Whether a span is live, and the others give each of its positions the required depth.
spec fn can_spare(live: SpansBySerial, handle: Handle, required: Int) -> Bool {
  span = handle.span
  is_live(live, handle)
    and every position in span.start..span.end { spans_over(live, position) - 1 >= required }
}

// The stretches of a span that would have less than the required depth if it were withdrawn,
// including any that are too thin already. There are none exactly when the span is spare.
pub fn Line.exposed_by(self, handle: Handle, required: Depth) -> List<Span> fails NotLive {
  claim never panics except ["deep recursion"]
  claim if succeeds { branches_entered() <= 6 * @height() * (result.size + 1) }
  claim succeeds == is_live(@live, handle)
  claim if succeeds {
    spans.are_apart_in(result, handle.span)
      and every position in handle.span.start..handle.span.end {
        spans.any_contains(result, position) == (spans_over(@live, position) - 1 < required)
      }
  }

  span = @get(handle) else fail NotLive {}
  @depths.stretches_at_most(required, span)
}

// Whether every position of a span would have the required depth without it.
pub fn Line.is_spare(self, handle: Handle, required: Depth) -> Bool fails NotLive {
  claim never panics except ["deep recursion"]
  claim branches_entered() <= 3 * @height()
  claim succeeds == is_live(@live, handle)
  claim if succeeds { result == can_spare(@live, handle, required) }

  span = @get(handle) else fail NotLive {}
  @depths.is_all_above(required, span)
}

// The spans that are each spare while all the others stay, oldest first. Two of them may be spare
// only because of each other, so to withdraw more than one, use `withdraw_spares` or `trim`.
pub fn Line.individually_spare(self, required: Depth) -> List<Handle> {
  claim never panics except ["deep recursion"]
  claim branches_entered() <= 3 * @height() * @span_count()
  claim every handle: Handle { result.has(handle) == can_spare(@live, handle, required) }
  claim are_oldest_first(result)

  handles = @handles()
  var spare = List<Handle>()
  for index, handle in handles {
    invariant branches_entered() <= 3 * @height() * index

    // The list has just the spare spans among those so far.
    invariant every other: Handle {
      spare.has(other) == (handles[..index].has(other) and can_spare(@live, other, required))
    }

    if @depths.is_all_above(required, handle.span) { spare.push(handle) }
  }

  spare
}

// Whether a span would be needed somewhere, even if those in `gone` that are newer were put back.
spec fn is_needed_despite_newer(
  live: SpansBySerial,
  kept: Handle,
  required: Int,
  gone: [Handle],
) -> Bool {
  any position in kept.span.start..kept.span.end {
    spans_over(live, position) - 1 + newer_over(gone, kept, position) < required
  }
}

// The cost of asking whether a span is spare, and then withdrawing it.
const max_branches_to_ask_and_withdraw = 3 * max_height + max_branches_to_withdraw

// Goes through the unpinned spans, oldest first, and withdraws each that's spare when its turn
// comes. Returns their handles. Any spare span that's left is pinned, though another order might
// leave fewer.
pub fn Line.withdraw_spares(edit self, required: Depth) -> List<Handle> {
  claim never panics except ["deep recursion"]
  claim branches_entered() <= max_branches_to_ask_and_withdraw * (old self).span_count()

  // No position becomes too thin, and one that already was loses nothing.
  claim every position: Int {
    spans_over(@live, position) >= min(required, spans_over(old @live, position))
  }

  claim every handle: Handle {
    @has_pinned(handle) or not can_spare(@live, handle, required)
  }

  claim has_lost_only(@live, old @live, result)
  claim are_oldest_first(result)

  // A span never stays just because newer ones went.
  claim every kept: Handle {
    if is_live(@live, kept) and not @has_pinned(kept) {
      is_needed_despite_newer(@live, kept, required, result)
    }
  }

  handles = @handles()
  var withdrawn = List<Handle>()
  for index, handle in handles {
    invariant branches_entered() <= max_branches_to_ask_and_withdraw * index
    invariant has_lost_only(@live, old @live, withdrawn)
    invariant are_oldest_first(withdrawn)
    invariant @has_same_pins(old self)
    invariant every later in handles[index..] { is_live(@live, later) }
    invariant every gone in withdrawn {
      index == handles.size or gone.serial < handles[index].serial
    }

    invariant every earlier in handles[..index] {
      @has_pinned(earlier) or not can_spare(@live, earlier, required)
    }

    invariant every kept in handles[..index] {
      if is_live(@live, kept) and not @has_pinned(kept) {
        is_needed_despite_newer(@live, kept, required, withdrawn)
      }
    }

    invariant every position: Int {
      spans_over(@live, position) >= min(required, spans_over(old @live, position))
    }

    proof no_path_has_more_than_64_branches(self)
    if not @pinned.has(handle.serial) and @depths.is_all_above(required, handle.span) {
      _ = @withdraw(handle) catch _ { never }
      withdrawn.push(handle)
    }
  }

  withdrawn
}
