// How much of a tree a search has to read.

part of tree

// The steps that it takes to follow those of a window's edges that cut through this subtree. That's
// two for each branch on the way, since a search calls both sides.
pub spec fn Tree.edge_work(self, window: Span) -> Int {
  if window.is_empty() { return 0 }
  start = if window.start > @summary().first { 2 * @height() } else { 0 }
  end = if window.end <= @summary().last { 2 * @height() } else { 0 }
  start + end
}
