// Why the bits of a position send it to the right place in the order of the steps.

part of tree

// Whether steps from `a` to `b` and steps from `c` to `d` can be the two sides of a branch: they're
// in order, and the sides part at an earlier bit than any two steps on one side do.
spec fn are_siblings(a: Int, b: Int, c: Int, d: Int) -> Bool {
  Int.min_value() <= a <= b < c <= d <= Int.max_value()
    and shared_bits(b, c) < min(shared_bits(a, b), shared_bits(c, d))
}

// Two positions part at the earlier of the bits where each parts from a position between them.
proof fn parts_in_order(low: Int, middle: Int, high: Int) {
  require Int.min_value() <= low <= middle <= high <= Int.max_value()

  claim shared_bits(low, high) == min(shared_bits(low, middle), shared_bits(middle, high))
  claim low == high or shared_bits(low, middle) != shared_bits(middle, high) by bits

  prove shared_bits(low, high) <= shared_bits(low, middle) by bits
  prove shared_bits(low, high) <= shared_bits(middle, high) by bits
  prove shared_bits(low, high) >= shared_bits(low, middle)
    or shared_bits(low, high) >= shared_bits(middle, high) by bits
}

// A step that branches off belongs beside the subtree. One that stays in a leaf is at its position.
proof fn new_branch_fits(position: Int, subtree: Summary) {
  require Int.min_value() <= position <= Int.max_value(), subtree.first <= subtree.last

  claim if branches_off(position, subtree) {
    are_siblings(position, position, subtree.first, subtree.last)
      or are_siblings(subtree.first, subtree.last, position, position)
  } else {
    subtree.first < subtree.last or position == subtree.first
  }

  (first, last) = (subtree.first, subtree.last)
  prove shared_bits(position, position) == 64 by bits
  parts_in_order(min(position, first), position.clamp(first, last), max(position, last))
}

// A step that stays in a branch can join the side that it's sent to.
proof fn chosen_side_fits(position: Int, a: Int, b: Int, c: Int, d: Int) {
  require Int.min_value() <= position <= Int.max_value()
  require are_siblings(a, b, c, d), shared_bits(position, a) >= shared_bits(a, d)

  claim if goes_left(position, b, c) {
    are_siblings(min(a, position), max(b, position), c, d)
  } else {
    are_siblings(a, b, min(c, position), max(d, position))
  }

  parts_in_order(a, b, c)
  parts_in_order(a, c, d)
  parts_in_order(min(position, a), position.clamp(a, b), max(position, b))
  parts_in_order(min(position, b), position.clamp(b, c), max(position, c))
  parts_in_order(min(position, c), position.clamp(c, d), max(position, d))
}

// Steps that lie within a range share at least the bits that its ends do.
proof fn inner_steps_share_more(low: Int, first: Int, last: Int, high: Int) {
  require Int.min_value() <= low <= first <= last <= high <= Int.max_value()

  claim shared_bits(first, last) >= shared_bits(low, high)

  parts_in_order(low, first, last)
  parts_in_order(low, last, high)
}

// Either side of a branch may lose steps.
proof fn narrower_sides_fit(a: Int, b: Int, c: Int, d: Int, left: Summary, right: Summary) {
  require are_siblings(a, b, c, d)
  require a <= left.first <= left.last <= b, c <= right.first <= right.last <= d

  claim are_siblings(left.first, left.last, right.first, right.last)

  inner_steps_share_more(a, left.first, left.last, b)
  inner_steps_share_more(c, right.first, right.last, d)
  inner_steps_share_more(left.last, b, c, right.first)
}
