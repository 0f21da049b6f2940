// Why a length that's put together from summaries equals a count of the positions, one at a time.

part of tree

pub spec fn Tree.count_above(self, level: Int, from: Int, to: Int) -> Int {
  range_list(from, to).count(position => @depth(position) > level)
}

proof fn count_splits(tree: Tree, level: Int, from: Int, middle: Int, to: Int) {
  require from <= middle <= to

  claim tree.count_above(level, from, to)
    == tree.count_above(level, from, middle) + tree.count_above(level, middle, to)
}

proof fn count_of_all_or_none(tree: Tree, level: Int, from: Int, to: Int) {
  require from <= to

  claim if every position in from..to { tree.depth(position) > level } {
    tree.count_above(level, from, to) == to - from
  }

  claim if every position in from..to { tree.depth(position) <= level } {
    tree.count_above(level, from, to) == 0
  }
}

proof fn counts_agree(tree: Tree, side: Tree, base: Int, level: Int, from: Int, to: Int) {
  require every position in from..to { tree.depth(position) == base + side.depth(position) }

  claim tree.count_above(level, from, to) == side.count_above(level - base, from, to)
}

// A branch's count is that of its left side up to `middle`, and of its right side from there.
proof fn count_divides(tree: Tree, level: Int, from: Int, middle: Int, to: Int) {
  require tree.is_sound(), from <= middle <= to
  require tree is :branch(branch) and middle == max(from, min(to, branch.right.summary().first))

  claim tree is :branch(sides)
    and tree.count_above(level, from, to)
      == sides.left.count_above(level, from, middle)
        + sides.right.count_above(level - sides.left.summary().change, middle, to)

  if tree is :branch(Branch { left, right, .. }) {
    counts_agree(tree, left, 0, level, from, middle)
    counts_agree(tree, right, left.summary().change, level, middle, to)
  }
}

proof fn summary_counts_length(tree: Tree, level: Int) {
  require tree.is_sound(), level <= tree.summary().lowest

  claim tree.count_above(level, tree.summary().first, tree.summary().last)
    == tree.summary().stated_above(level)

  (first, last) = (tree.summary().first, tree.summary().last)
  if tree is :branch(branch) {
    (left, right) = (branch.left.summary(), branch.right.summary())
    count_divides(tree, level, first, right.first, last)
    count_splits(branch.left, level, first, left.last, right.first)
    count_of_all_or_none(branch.left, level, left.last, right.first)
    summary_counts_length(branch.left, level)
    summary_counts_length(branch.right, level - left.change)
  }
}
