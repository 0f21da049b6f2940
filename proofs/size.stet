// Why a tree has nodes only where the depth changes, and is never more than 64 branches high.

part of tree

// The position of each leaf, from left to right.
pub spec fn Tree.leaves(self) -> [Int] {
  match self {
    :leaf(step) => [step.position]
    :branch(branch) => branch.left.leaves() + branch.right.leaves()
  }
}

// A leaf is kept inside its parent, so this is all that a tree allocates.
pub spec fn Tree.branch_count(self) -> Int {
  claim result >= 0 and result == @leaves().size - 1

  match self {
    :leaf(_) => 0
    :branch(branch) => 1 + branch.left.branch_count() + branch.right.branch_count()
  }
}

pub proof fn leaves_are_in_order(tree: Tree) {
  require tree.is_sound()

  claim every position in tree.leaves() { tree.summary().first <= position <= tree.summary().last }
  claim every j in 0..tree.leaves().size, i in 0..j { tree.leaves()[i] < tree.leaves()[j] }

  if tree is :branch(branch) {
    leaves_are_in_order(branch.left)
    leaves_are_in_order(branch.right)
  }
}

pub proof fn leaf_changes_depth(tree: Tree, position: Int) {
  require tree.is_sound(), not tree.is_needless(), position != whole_line.start

  claim tree.leaves().has(position) == (tree.depth(position) != tree.depth(position - 1))

  if tree is :branch(branch) {
    leaf_changes_depth(branch.left, position)
    leaf_changes_depth(branch.right, position)
  }
}

// The number of branches on the longest path.
pub spec fn Tree.height(self) -> Int {
  claim result >= 0

  match self {
    :leaf(_) => 0
    :branch(branch) => 1 + max(branch.left.height(), branch.right.height())
  }
}

// How many bits are left after the leading ones that all of a tree's steps share.
spec fn Tree.free_bits(self) -> Int { 64 - shared_bits(@summary().first, @summary().last) }

proof fn sides_have_fewer_free_bits(tree: Tree) {
  require tree.is_sound()

  about tree.free_bits()
  claim if tree is :branch(branch) {
    branch.left.free_bits() < tree.free_bits() and branch.right.free_bits() < tree.free_bits()
  }

  if tree is :branch(branch) {
    (left, right) = (branch.left.summary(), branch.right.summary())
    inner_steps_share_more(left.first, left.last, right.first, right.last)
  }
}

pub proof fn height_is_at_most_64(tree: Tree) {
  require tree.is_sound()

  claim tree.height() <= tree.free_bits() <= 64

  if tree is :branch(branch) {
    height_is_at_most_64(branch.left)
    height_is_at_most_64(branch.right)
  }
}
