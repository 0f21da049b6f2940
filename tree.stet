// The depth of every position, kept as the steps at which it changes.
//
// The steps are the leaves of a binary trie on the bits of their positions, which has a branch only
// where two of them part. So it's never more than 64 branches high, needs no balancing, and has
// the same shape whatever order it was built in.
//
// A subtree knows nothing of the steps to its left, and counts depth from 0. That's why a span of
// any length changes just two paths.

part proofs/costs, proofs/depths, proofs/lengths, proofs/overflow, proofs/shape, proofs/size

import ./span { Run, Span, any_contains, are_apart_in, fill_window, whole_line }

pub type Tree = leaf(Step) | branch(Box<Branch>)

// From this position on, the depth is greater by `change`.
type Step { position: Int, change: Int }

type Branch { summary: Summary, left: Tree, right: Tree }

// What a search needs to know of a subtree in order to skip it.
type Summary {
  first: Int,         // The position of its first step.
  last: Int,          // The position of its last step.
  change: Int,        // The depth after its last step.
  lowest: Int,        // The least depth after any of its steps.
  highest: Int,       // The greatest.
  above_lowest: u64,  // How many positions in first..last are deeper than `lowest`.
}

// The step at the start of the line is always there, so every position has one at or before it.
pub fn Tree.new() -> Tree { :leaf(Step { position: whole_line.start, change: 0 }) }

fn Tree.summary(self) -> Summary {
  match self {
    :leaf(Step { position, change }) => Summary {
      first: position,
      last: position,
      change,
      lowest: change,
      highest: change,
      above_lowest: 0,
    }
    :branch(branch) => branch.summary
  }
}

fn summarize(left: Summary, right: Summary) -> Summary {
  proved require can_summarize(left, right)

  lowest = min(left.lowest, left.change + right.lowest)
  between: u64 = if left.change > lowest { Span(left.last, right.first).length() } else { 0 }
  Summary {
    first: left.first,
    last: right.last,
    change: left.change + right.change,
    lowest,
    highest: max(left.highest, left.change + right.highest),
    above_lowest: left.length_above(lowest) + between + right.length_above(lowest - left.change),
  }
}

// How many positions in first..last are deeper than `level`.
fn Summary.length_above(self, level: Int) -> u64 {
  require level <= @lowest
  proved require @first <= @last

  if level == @lowest { @above_lowest } else { Span(@first, @last).length() }
}

fn join(take left: Tree, take right: Tree) -> Tree {
  proved require can_summarize(left.summary(), right.summary())

  :branch(Box.of(Branch { summary: summarize(left.summary(), right.summary()), left, right }))
}

// Changes the depth of every position in a span.
pub fn Tree.deepen(edit self, span: Span, change: Int) {
  proved require @is_whole() and change != 0 and @has_room_for(2 * change)
  claim branches_entered() <= 2 * (old self).height() + 1
  claim @is_whole()
  claim every position: Int {
    @depth(position)
      == (old self).depth(position) + if span.contains(position) { change } else { 0 }
  }

  if span.is_empty() { return }
  @add_step(Step { position: span.start, change })
  @add_step(Step { position: span.end, change: -change })
}

fn Tree.add_step(edit self, step: Step) {
  proved require @is_sound() and not @is_needless() and step.change != 0
  proved require @has_room_for(step.change)
  claim branches_entered() <= (old self).height()
  claim @height() <= (old self).height() + 1
  claim @is_sound()
  claim @summary().has_moved_by(step.change, (old self).summary())
  claim @summary().first >= min((old self).summary().first, step.position)
  claim @summary().last <= max((old self).summary().last, step.position)
  claim if (old self).summary().first == whole_line.start { @summary().first == whole_line.start }
  claim every position: Int {
    @depth(position)
      == (old self).depth(position) + if step.position <= position { step.change } else { 0 }
  }

  summary = @summary()
  proof new_branch_fits(step.position, summary)
  if branches_off(step.position, summary) {
    rest = replace(edit self, Tree.new())
    self = if step.position < summary.first {
      join(:leaf(step), rest)
    } else {
      join(rest, :leaf(step))
    }

    return
  }

  match edit self {
    :leaf(existing) => existing.change += step.change
    :branch(branch) => {
      (left, right) = (branch.left.summary(), branch.right.summary())
      proof chosen_side_fits(step.position, left.first, left.last, right.first, right.last)
      if goes_left(step.position, left.last, right.first) {
        branch.left.add_step(step)
        proof narrower_sides_fit(
          min(left.first, step.position),
          max(left.last, step.position),
          right.first,
          right.last,
          branch.left.summary(),
          right,
        )
      } else {
        branch.right.add_step(step)
        proof narrower_sides_fit(
          left.first,
          left.last,
          min(right.first, step.position),
          max(right.last, step.position),
          left,
          branch.right.summary(),
        )
      }

      if branch.left.is_needless() {
        self = replace(edit branch.right, Tree.new())
      } else if branch.right.is_needless() {
        self = replace(edit branch.left, Tree.new())
      } else {
        branch.summary = summarize(branch.left.summary(), branch.right.summary())
      }
    }
  }
}

fn Tree.is_needless(self) -> Bool {
  self is :leaf(step) and step.change == 0 and step.position != whole_line.start
}

// Whether a position lacks the leading bits that all of a subtree's steps share.
fn branches_off(position: Int, subtree: Summary) -> Bool {
  shared_bits(position, subtree.first) < shared_bits(subtree.first, subtree.last)
}

fn goes_left(position: Int, left_last: Int, right_first: Int) -> Bool {
  shared_bits(position, left_last) > shared_bits(position, right_first)
}

fn shared_bits(a: Int, b: Int) -> Int { (u64.wrap(a) ^ u64.wrap(b)).leading_zeros() }

pub fn Tree.depth_at(self, position: Int) -> Int {
  proved require @is_sound() and position >= @summary().first
  claim result == @depth(position)
  claim branches_entered() <= @height()

  match self {
    :leaf(step) => step.change
    :branch(branch) => if branch.has_on_left(position) {
      branch.left.depth_at(position)
    } else {
      branch.left.summary().change + branch.right.depth_at(position)
    }
  }
}

fn Branch.has_on_left(self, position: Int) -> Bool { position < @right.summary().first }

// Divides a window between the two subtrees. Either part may be empty.
fn Branch.divide(self, window: Span) -> (Span, Span) {
  middle = @right.summary().first.clamp(window.start, window.end)
  (Span(window.start, middle), Span(middle, window.end))
}

// Adds the runs of a window to `runs`, in order. Here and below, `base` is the depth just before
// this subtree, and a window that isn't empty starts at or after the subtree's first step.
pub fn Tree.list_runs(self, window: Span, base: Int, edit runs: List<Run>) {
  proved require @answers_for(window, base)
  claim branches_entered()
    <= if window.is_empty() { 0 } else { @edge_work(window) + runs.size - old runs.size - 1 }
  claim (old runs).is_prefix_of(runs) and fill_window(runs, old runs.size, window)
  claim every i in (old runs.size)..runs.size {
    every position in runs[i].span.start..runs[i].span.end {
      runs[i].depth == base + @depth(position)
    }
  }

  if window.is_empty() { return }
  match self {
    :leaf(step) => runs.push(Run { span: window, depth: base + step.change })
    :branch(branch) => {
      (before, after) = branch.divide(window)
      branch.left.list_runs(before, base, edit runs)
      spec seam = runs.size
      prove if not before.is_empty() {
        runs[seam - 1].depth == base + branch.left.depth(before.end - 1)
      }

      branch.right.list_runs(after, base + branch.left.summary().change, edit runs)
      proof first_step_changes_depth(branch.right)
    }
  }
}

// How many positions of a window are deeper than `level`.
pub fn Tree.length_above(self, level: Int, window: Span, base: Int) -> u64 {
  proved require @answers_for(window, base)
  claim result == @count_above(level - base, window.start, window.end)
  claim branches_entered() <= @branch_count()
  claim branches_entered() <= @counting_work(level - base, window)
  claim if base + @summary().lowest >= level { branches_entered() <= @edge_work(window) }

  if window.is_empty() { return 0 }
  summary = @summary()
  if base + summary.highest <= level { return 0 }
  if base + summary.lowest > level { return window.length() }

  // No depth is below 0, so when `level` is 0, no subtree inside the window gets past this.
  if base + summary.lowest == level
      and window.start == summary.first
      and window.end >= summary.last {
    proof summary_counts_length(self, level - base)
    proof count_splits(self, level - base, window.start, summary.last, window.end)
    tail: u64 = if base + summary.change > level {
      Span(summary.last, window.end).length()
    } else {
      0
    }

    return summary.above_lowest + tail
  }

  :branch(branch) = self else never  // A leaf has only one depth, so it was answered above.
  (before, after) = branch.divide(window)
  proof count_divides(self, level - base, window.start, before.end, window.end)
  proof crossings_pay_for_branch(self, level - base, window, before, after)
  branch.left.length_above(level, before, base)
    + branch.right.length_above(level, after, base + branch.left.summary().change)
}

// The depths on one side of a level.
pub type Side = at_most | above

fn Side.has(self, depth: Int, level: Int) -> Bool {
  match self {
    :at_most => depth <= level
    :above => depth > level
  }
}

table Side.opposite(self) -> Side {
  :at_most => :above
  :above   => :at_most
}

// The first position of a window whose depth is on this side of `level`, or else the window's end.
fn Tree.find_or_end(self, side: Side, level: Int, window: Span, base: Int) -> Int {
  proved require @answers_for(window, base)
  claim branches_entered() <= @edge_work(window) + if result < window.end { @height() } else { 0 }
  claim window.start <= result <= window.end
  claim every position in window.start..result { not side.holds(base + @depth(position), level) }
  claim result == window.end or side.holds(base + @depth(result), level)

  if window.is_empty() { return window.end }
  summary = @summary()
  has_lowest = side.has(base + summary.lowest, level)
  has_highest = side.has(base + summary.highest, level)
  if not has_lowest and not has_highest { return window.end }
  if has_lowest and has_highest { return window.start }

  :branch(branch) = self else never  // A leaf has only one depth, so it was answered above.
  (before, after) = branch.divide(window)

  // A subtree that has such a depth, and is wholly in the window, isn't searched in vain.
  prove side.holds(base + @depth(@peak()), level) or side.holds(base + @depth(@trough()), level)
  found = branch.left.find_or_end(side, level, before, base)
  if found < before.end { return found }
  branch.right.find_or_end(side, level, after, base + branch.left.summary().change)
}

// Whether every position of a window is deeper than `level`.
pub fn Tree.is_all_above(self, level: Int, window: Span) -> Bool {
  proved require @is_whole()
  claim branches_entered() <= 3 * @height()
  claim result == every position in window.start..window.end { @depth(position) > level }

  @find_or_end(:at_most, level, window, 0) == window.end
}

// The first stretch of a window whose depths are on this side of `level`, as far as it goes.
pub fn Tree.first_stretch(self, side: Side, level: Int, window: Span) -> Span? {
  proved require @is_whole()
  claim branches_entered() <= 6 * @height()
  claim if result is some(found) { window.start <= found.start < found.end <= window.end }

  start = @find_or_end(side, level, window, 0)
  if start == window.end { return none }
  Span(start, @find_or_end(side.opposite(), level, Span(start, window.end), 0))
}

// All the stretches of a window that are no deeper than `level`, in order.
pub fn Tree.stretches_at_most(self, level: Int, window: Span) -> List<Span> {
  proved require @is_whole()
  claim terminates
  claim branches_entered() <= 6 * @height() * (result.size + 1)
  claim are_apart_in(result, window)
  claim every position in window.start..window.end {
    any_contains(result, position) == (@depth(position) <= level)
  }

  var stretches = List<Span>(), rest = window
  while @first_stretch(:at_most, level, rest) is some(stretch) {
    decreases rest.end - rest.start
    invariant branches_entered() <= 6 * @height() * stretches.size
    invariant every earlier in stretches { earlier.end <= rest.start }
    invariant stretches.is_empty() or rest.is_empty() or @depth(rest.start) > level
    invariant every position in window.start..rest.start {
      any_contains(stretches, position) == (@depth(position) <= level)
    }

    stretches.push(stretch)
    rest = skip_to(rest, stretch.end)
  }

  stretches
}

// What's left of a window from a later position on. Its `require` shows that the loop above ends,
// even to a user's build that doesn't prove the claims. Without it, `stet add` warns of that loop.
fn skip_to(window: Span, position: Int) -> Span {
  require window.start < position <= window.end

  Span(position, window.end)
}

// The greatest depth in a window, or `so_far` if none is greater.
pub fn Tree.greatest_depth(self, so_far: Int, window: Span, base: Int) -> Int {
  proved require @answers_for(window, base)
  claim branches_entered() <= @edge_work(window)
  claim result >= so_far
  claim every position in window.start..window.end { base + @depth(position) <= result }
  claim result == so_far
    or any position in window.start..window.end { base + @depth(position) == result }

  prove @depth(@peak()) == @summary().highest
  summary = @summary()
  if window.is_empty() or base + summary.highest <= so_far { return so_far }
  if window.start == summary.first and window.end > summary.last { return base + summary.highest }

  :branch(branch) = self else return base + summary.highest
  (before, after) = branch.divide(window)
  on_left = branch.left.greatest_depth(so_far, before, base)
  branch.right.greatest_depth(on_left, after, base + branch.left.summary().change)
}
