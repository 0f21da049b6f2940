// How much of a tree a search has to read.

part of tree

// How many times a call has gone into a branch. Each recursion asks one of these three which way to
// go, once at each branch, so a new one has to do so too, or be added here.
pub spec fn branches_entered() -> Int {
  goes_left.calls.size + Branch.has_on_left.calls.size + Branch.divide.calls.size
}

// The most branches that lie on the way to those of a window's edges that cut through this subtree.
pub spec fn Tree.edge_work(self, window: Span) -> Int {
  if window.is_empty() { return 0 }
  start = if window.start > @summary().first { @height() } else { 0 }
  end = if window.end <= @summary().last { @height() } else { 0 }
  start + end
}

// How many times the depth passes from one side of `level` to the other, inside from..to.
pub spec fn Tree.crossings(self, level: Int, from: Int, to: Int) -> Int {
  range_list(from + 1, to)
    .count(position => (@depth(position - 1) > level) != (@depth(position) > level))
}

// A count follows the window's edges, and a path to each crossing.
pub spec fn Tree.counting_work(self, level: Int, window: Span) -> Int {
  @edge_work(window) + @height() * @crossings(level, window.start, window.end)
}

proof fn no_crossing_keeps_side(tree: Tree, level: Int, from: Int, to: Int, position: Int) {
  require from <= position < to, tree.crossings(level, from, to) == 0
  decreases position - from

  claim (tree.depth(position) > level) == (tree.depth(from) > level)

  if position > from {
    no_crossing_keeps_side(tree, level, from, to, position - 1)
    prove range_list(from + 1, to)[position - from - 1] == position
  }
}

proof fn crossings_agree(tree: Tree, side: Tree, base: Int, level: Int, from: Int, to: Int) {
  require every position in from..to { tree.depth(position) == base + side.depth(position) }

  claim tree.crossings(level, from, to) == side.crossings(level - base, from, to)
}

// A branch has all the crossings of its two sides.
proof fn crossings_divide(tree: Tree, level: Int, from: Int, middle: Int, to: Int) {
  require tree.is_sound(), from <= middle <= to
  require tree is :branch(branch) and middle == max(from, min(to, branch.right.summary().first))

  claim tree is :branch(sides)
    and tree.crossings(level, from, to)
      >= sides.left.crossings(level, from, middle)
        + sides.right.crossings(level - sides.left.summary().change, middle, to)

  if tree is :branch(Branch { left, right, .. }) {
    crossings_agree(tree, left, 0, level, from, middle)
    crossings_agree(tree, right, left.summary().change, level, middle, to)
  }
}

// A subtree with depths on both sides of a level has a crossing, which pays for going into it.
proof fn mixed_subtree_crosses(tree: Tree, level: Int, from: Int, to: Int) {
  require tree.is_sound(), tree.summary().lowest <= level < tree.summary().highest

  claim if from <= tree.summary().first and tree.summary().last < to {
    tree.crossings(level, from, to) > 0
  }

  if from <= tree.summary().first
      and tree.summary().last < to
      and tree.crossings(level, from, to) == 0 {
    no_crossing_keeps_side(tree, level, from, to, tree.peak())
    no_crossing_keeps_side(tree, level, from, to, tree.trough())
  }
}

proof fn crossings_pay_for_branch(tree: Tree, level: Int, window: Span, before: Span, after: Span) {
  require tree.is_sound(), tree.summary().lowest <= level < tree.summary().highest
  require tree.summary().first <= window.start < window.end
  require tree is :branch(branch) and branch.divide(window) == (before, after)

  claim tree is :branch(sides)
    and tree.counting_work(level, window)
      > sides.left.counting_work(level, before)
        + sides.right.counting_work(level - sides.left.summary().change, after)

  crossings_divide(tree, level, window.start, before.end, window.end)
  mixed_subtree_crosses(tree, level, window.start, window.end)
  if tree is :branch(Branch { left, right, .. }) {
    on_left = left.crossings(level, before.start, before.end)
    on_right = right.crossings(level - left.summary().change, after.start, after.end)
    prove left.height() * on_left + right.height() * on_right
      <= (tree.height() - 1) * tree.crossings(level, window.start, window.end)
  }
}
