// What a tree means, and what its summaries say about that.

part of tree

// The depth at a position is the sum of the steps at or before it.
pub spec fn Tree.depth(self, position: Int) -> Int {
  match self {
    :leaf(step) => if step.position <= position { step.change } else { 0 }
    :branch(branch) => branch.left.depth(position) + branch.right.depth(position)
  }
}

// Whether this is a sound tree for the whole line.
pub spec fn Tree.is_whole(self) -> Bool { @is_sound() and @summary().first == whole_line.start }

// Whether this subtree can be asked about a window, when the depth just before it is `base`.
pub spec fn Tree.answers_for(self, window: Span, base: Int) -> Bool {
  @is_sound() and @fits_on(base) and (window.is_empty() or window.start >= @summary().first)
}

spec fn Side.holds(self, depth: Int, level: Int) -> Bool { (depth > level) == (self is :above) }

// Whether it's a trie with no needless step, and its summaries are up to date.
spec fn Tree.is_sound(self) -> Bool {
  claim if result { @summary().is_consistent() }

  :branch(branch) = self else return true
  (left, right) = (branch.left.summary(), branch.right.summary())
  branch.left.is_sound()
    and branch.right.is_sound()
    and not branch.left.is_needless()
    and not branch.right.is_needless()
    and are_siblings(left.first, left.last, right.first, right.last)
    and branch.summary.describes(left, right)
}

spec fn Summary.is_consistent(self) -> Bool {
  @lowest <= @change <= @highest and @above_lowest <= @last - @first
}

spec fn Summary.describes(self, left: Summary, right: Summary) -> Bool {
  @first == left.first
    and @last == right.last
    and @change == left.change + right.change
    and @lowest == min(left.lowest, left.change + right.lowest)
    and @highest == max(left.highest, left.change + right.highest)
    and @above_lowest
      == left.stated_above(@lowest)
        + right.stated_above(@lowest - left.change)
        + if left.change > @lowest { right.first - left.last } else { 0 }
}

spec fn Summary.stated_above(self, level: Int) -> Int {
  if level < @lowest { @last - @first } else { @above_lowest }
}

proof fn summary_bounds_depth(tree: Tree, position: Int) {
  require tree.is_sound()

  about tree.depth(position)
  claim if position < tree.summary().first {
    tree.depth(position) == 0
  } else {
    tree.summary().lowest <= tree.depth(position) <= tree.summary().highest
  }

  claim if position >= tree.summary().last { tree.depth(position) == tree.summary().change }

  if tree is :branch(branch) {
    summary_bounds_depth(branch.left, position)
    summary_bounds_depth(branch.right, position)
  }
}

proof fn first_step_changes_depth(tree: Tree) {
  require tree.is_sound(), not tree.is_needless(), tree.summary().first != whole_line.start

  claim tree.depth(tree.summary().first) != 0

  if tree is :branch(branch) { first_step_changes_depth(branch.left) }
}

// A position at which a tree is as deep as its summary says that it gets.
spec fn Tree.peak(self) -> Int {
  claim if @is_sound() {
    @summary().first <= result <= @summary().last and @depth(result) == @summary().highest
  }

  match self {
    :leaf(step) => step.position
    :branch(branch) if branch.left.summary().highest == branch.summary.highest => branch.left.peak()
    :branch(branch) => branch.right.peak()
  }
}

// A position at which a tree is as shallow as its summary says that it gets.
spec fn Tree.trough(self) -> Int {
  claim if @is_sound() {
    @summary().first <= result <= @summary().last and @depth(result) == @summary().lowest
  }

  match self {
    :leaf(step) => step.position
    :branch(branch) if branch.left.summary().lowest == branch.summary.lowest => branch.left.trough()
    :branch(branch) => branch.right.trough()
  }
}

pub proof fn depths_bound_summary(tree: Tree, most: Int) {
  require tree.is_sound(), every position: Int { 0 <= tree.depth(position) <= most }

  claim 0 <= tree.summary().lowest and tree.summary().highest <= most

  prove tree.depth(tree.trough()) >= 0 and tree.depth(tree.peak()) <= most
}
