import random

fn Tree.positions(self) -> List<Int> {
  match self {
    :leaf(step) => [step.position]
    :branch(branch) => branch.left.positions() + branch.right.positions()
  }
}

fn Tree.measured_height(self) -> Int {
  match self {
    :leaf(_) => 0
    :branch(branch) => 1 + max(branch.left.measured_height(), branch.right.measured_height())
  }
}

fn spans_between(ends: [(Int, Int)]) -> List<Span> {
  ends.map(((a, b)) => Span(min(a, b), max(a, b)))
}

fn tree_of(spans: [Span]) -> Tree {
  var tree = Tree.new()
  for span in spans { tree.deepen(span, 1) }
  tree
}

test "steps are in order, and only where ends fall" (ends: List<(Int, Int)>) {
  positions = tree_of(spans_between(ends)).positions()
  expect positions[0] == whole_line.start
  for i in 1..positions.size {
    expect positions[i - 1] < positions[i]
    expect ends.any(((a, b)) => positions[i] == a or positions[i] == b)
  }
}

test "the depth at each end counts the spans there" (ends: List<(Int, Int)>) {
  spans = spans_between(ends)
  tree = tree_of(spans)
  for (a, b) in ends {
    for position in [a, b] {
      expect tree.depth_at(position) == spans.count(span => span.start <= position < span.end)
    }
  }
}

test "spans that touch need no step between them" {
  expect tree_of([Span(0, 5), Span(5, 9)]) == tree_of([Span(0, 9)])
}

test "a tree shows no trace of its history" (kept: List<(Int, Int)>, gone: List<(Int, Int)>) {
  var tree = tree_of(spans_between(gone) + spans_between(kept))
  for span in spans_between(gone) { tree.deepen(span, -1) }
  expect tree == tree_of(spans_between(kept).reversed())
}

test "spans that are added in order make a low tree" {
  expect tree_of(List.filled_by(512, i => Span(2 * i, 2 * i + 1))).measured_height() == 11
}

test "spans at random places make a low tree" {
  var rng = random.new(each(1, 2, 3))
  ends = List.filled_by(512, _ => (rng.below(1 << 62), rng.below(1 << 62)))
  expect tree_of(spans_between(ends)).measured_height() <= 16
}

test "ends that part at every bit make a tree of 64 levels" {
  expect tree_of(List.filled_by(63, bit => Span(0, 1 << bit))).measured_height() == 64
}
