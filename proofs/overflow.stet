// What keeps the sums of depths and of lengths from overflowing.

part of tree

spec fn Tree.fits_on(self, base: Int) -> Bool {
  Int.min_value() <= base + @summary().lowest and base + @summary().highest <= Int.max_value()
}

// The least and the greatest depth, counting the 0 before the first step. A subtree counts from a
// depth of its own, but these are never further apart in it than in its parent.
spec fn Summary.floor(self) -> Int { min(@lowest, 0) }

spec fn Summary.ceiling(self) -> Int { max(@highest, 0) }

// Whether every subtree's depths would still be Ints after a step of this size.
pub spec fn Tree.has_room_for(self, change: Int) -> Bool {
  @summary().ceiling() - @summary().floor() + max(change, -change) <= Int.max_value()
}

// What one more step can do to a summary.
spec fn Summary.has_moved_by(self, change: Int, before: Summary) -> Bool {
  @change == before.change + change
    and @floor() >= before.floor() + min(change, 0)
    and @ceiling() <= before.ceiling() + max(change, 0)
}

spec fn can_summarize(left: Summary, right: Summary) -> Bool {
  floor = min(left.floor(), left.change + right.floor())
  ceiling = max(left.ceiling(), left.change + right.ceiling())
  left.is_consistent()
    and right.is_consistent()
    and left.last <= right.first
    and ceiling - floor <= Int.max_value()
}
