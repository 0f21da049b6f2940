// Where a Line's tree has nodes, how many and how deep. These hold whatever the line's history.

part of coverage

// Apart from the one at the start of the line, every leaf is at an end of a live span.
pub proof fn nodes_are_only_at_live_ends(line: Line, position: Int) {
  require line.depths.leaves().has(position), position != whole_line.start

  claim any span in line.live.values() { span.start == position or span.end == position }

  tree.leaf_changes_depth(line.depths, position)

  // The depth changes at a leaf, so some span has just one of the two positions there.
  prove spans_over(line.live, position) != spans_over(line.live, position - 1)
}

pub proof fn a_span_costs_at_most_two_branches(line: Line) {
  claim line.depths.branch_count() <= 2 * line.span_count()

  live = line.live.values()
  ends = [whole_line.start] + live.map(span => span.start) + live.map(span => span.end)
  tree.leaves_are_in_order(line.depths)
  prove every position in line.depths.leaves() { ends.has(position) } by {
    if position != whole_line.start { nodes_are_only_at_live_ends(line, position) }
  }

  pigeonhole(line.depths.leaves(), position => position, ends)
}

pub proof fn no_path_has_more_than_64_branches(line: Line) {
  claim line.depths.height() <= 64

  tree.height_is_at_most_64(line.depths)
}
