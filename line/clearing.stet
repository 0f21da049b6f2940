// Clearing the spans that lie inside a window.

part of coverage

// Withdraws the unpinned spans that lie inside a window, including empty ones on its edges, and
// returns their handles, oldest first. A span that reaches outside the window stays whole.
pub fn Line.clear(edit self, window: Span) -> List<Handle> {
  claim never panics except ["deep recursion"]
  claim branches_entered() <= max_branches_to_withdraw * result.size
  claim every handle: Handle {
    is_inside = window.start <= handle.span.start and handle.span.end <= window.end
    result.has(handle)
      == (is_inside and is_live(old @live, handle) and not (old self).has_pinned(handle))
  }

  claim has_lost_only(@live, old @live, result)
  claim are_oldest_first(result)

  // No depth outside the window changes.
  claim every position: Int {
    window.start <= position < window.end
      or spans_over(@live, position) == spans_over(old @live, position)
  }

  cleared =
    @handles().filter(handle => lies_inside(handle.span, window) and not @pinned.has(handle.serial))
  @withdraw_each(cleared)
  cleared
}

fn lies_inside(span: Span, window: Span) -> Bool {
  window.start <= span.start and span.end <= window.end
}
