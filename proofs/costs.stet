// How much of a tree a search has to read.

part of tree

// The steps that it takes to follow those of a window's edges that cut through this subtree. That's
// two for each branch on the way, since a search calls both sides.
pub spec fn Tree.edge_work(self, window: Span) -> Int {
  if window.is_empty() { return 0 }
  start = if window.start > @summary().first { 2 * @height() } else { 0 }
  end = if window.end <= @summary().last { 2 * @height() } else { 0 }
  start + end
}

// How many times the depth passes from one side of `level` to the other, inside from..to.
pub spec fn Tree.crossings(self, level: Int, from: Int, to: Int) -> Int {
  range_list(from + 1, to)
    .count(position => (@depth(position - 1) > level) != (@depth(position) > level))
}

proof fn no_crossing_keeps_side(tree: Tree, level: Int, from: Int, to: Int, position: Int) {
  require from <= position < to, tree.crossings(level, from, to) == 0
  decreases position - from

  claim (tree.depth(position) > level) == (tree.depth(from) > level)

  if position > from {
    no_crossing_keeps_side(tree, level, from, to, position - 1)
    prove range_list(from + 1, to)[position - from - 1] == position
  }
}

proof fn crossings_agree(tree: Tree, side: Tree, base: Int, level: Int, from: Int, to: Int) {
  require every position in from..to { tree.depth(position) == base + side.depth(position) }

  claim tree.crossings(level, from, to) == side.crossings(level - base, from, to)
}

// A branch has all the crossings of its two sides.
proof fn crossings_divide(tree: Tree, level: Int, from: Int, middle: Int, to: Int) {
  require tree.is_sound(), from <= middle <= to
  require tree is :branch(branch) and middle == max(from, min(to, branch.right.summary().first))

  claim tree is :branch(sides)
    and tree.crossings(level, from, to)
      >= sides.left.crossings(level, from, middle)
        + sides.right.crossings(level - sides.left.summary().change, middle, to)

  if tree is :branch(Branch { left, right, .. }) {
    crossings_agree(tree, left, 0, level, from, middle)
    crossings_agree(tree, right, left.summary().change, level, middle, to)
  }
}

// A subtree with depths on both sides of a level has a crossing, which pays for going into it.
proof fn mixed_subtree_crosses(tree: Tree, level: Int, from: Int, to: Int) {
  require tree.is_sound(), tree.summary().lowest <= level < tree.summary().highest

  claim if from <= tree.summary().first and tree.summary().last < to {
    tree.crossings(level, from, to) > 0
  }

  if from <= tree.summary().first
      and tree.summary().last < to
      and tree.crossings(level, from, to) == 0 {
    no_crossing_keeps_side(tree, level, from, to, tree.peak())
    no_crossing_keeps_side(tree, level, from, to, tree.trough())
  }
}
