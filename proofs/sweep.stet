// What a sweep's heaps hold, and why it can skip the positions that it does.

part of fewest

// Whether the heaps agree with the candidates that the sweep has reached.
//
// The `is_heap` of `kept_ends` has to be here, and not in `are_kept_ends`. A spec function's Ints
// have no limit, and `is_earlier` is ordinary code, so it may only be given the real heap's items.
// Otherwise a program that trims can't be released, though the proof passes in this package.
// `are_reserves` can have its own, since a Reserve's fields are ordinary Ints even in a proof.
spec fn Sweep.tracks(self, choice: [Candidate]) -> Bool {
  are_by_start(choice)
    and @started <= choice.size
    and (every i in 0..@started { choice[i].span.start <= @position })
    and is_heap(@kept_ends.items(), is_earlier)
    and are_kept_ends(@kept_ends.items(), choice[..@started], @position)
    and are_reserves(@reserves.items(), choice[..@started])
}

spec fn are_kept_ends(ends: [Int], started: [Candidate], position: Int) -> Bool {
  every at in position..whole_line.end + 1 {
    ends.count(end => end > at) == started.count(one => one.is_kept and one.span.end > at)
  }
}

spec fn are_reserves(reserves: [Reserve], started: [Candidate]) -> Bool {
  is_heap(reserves, is_preferred)
    and (every reserve in reserves {
      0 <= reserve.index < started.size and started[reserve.index].span.end == reserve.end
    })
    and every i in 0..started.size {
      reserves.count(reserve => reserve.index == i) == Int(not started[i].is_kept)
    }
}

spec fn Sweep.has_all_starts(self, choice: [Candidate]) -> Bool {
  every i in @started..choice.size { choice[i].span.start > @position }
}

spec fn Sweep.has_no_past_ends(self) -> Bool {
  every end in @kept_ends.items() { end > @position }
}

spec fn Sweep.is_current(self, choice: [Candidate]) -> Bool {
  @tracks(choice) and @has_all_starts(choice) and @has_no_past_ends()
}

// Until a span starts or a kept one ends, the kept spans are as deep as the heap of their ends.
proof fn ends_count_the_kept(sweep: Sweep, choice: [Candidate], at: Int) {
  require sweep.tracks(choice), sweep.position <= at <= whole_line.end
  require every i in sweep.started..choice.size { choice[i].span.start > at }
  require every end in sweep.kept_ends.items() { end > at }

  claim kept_over(choice, at) == sweep.kept_ends.size

  prove sweep.kept_ends.items().count(end => end > at) == sweep.kept_ends.size
}

proof fn free_spans_are_reserves(sweep: Sweep, choice: [Candidate]) {
  require sweep.tracks(choice)

  claim every i in 0..sweep.started {
    choice[i].is_kept or any reserve in sweep.reserves.items() {
      reserve.index == i and reserve.end == choice[i].span.end
    }
  }
}

proof fn first_reserve_is_the_best(sweep: Sweep, choice: [Candidate]) {
  require sweep.is_current(choice), sweep.reserves.size > 0

  spec best = sweep.reserves.items()[0]
  claim kept_over(choice, sweep.position) == sweep.kept_ends.size
  claim 0 <= best.index < sweep.started and not choice[best.index].is_kept
  claim every index, other in choice {
    if is_free_at(other, sweep.position) {
      other.span.end < best.end or (other.span.end == best.end and index <= best.index)
    }
  }

  ends_count_the_kept(sweep, choice, sweep.position)
}

proof fn met_until_next_change(sweep: Sweep, choice: List<Candidate>, demand: Demand, need: Run) {
  // A proof's lists have no limit, and this one is passed to `next_change`, which is ordinary code.
  // The proof passes here without the bound, but then a program that trims can't be released.
  require choice.size <= Size.max_items()
  require sweep.is_current(choice), need.span.contains(sweep.position)
  require every at in need.span.start..need.span.end { demand.required(at) == need.depth }
  require sweep.kept_ends.size >= need.depth
    or every reserve in sweep.reserves.items() { reserve.end <= sweep.position }

  claim every at in sweep.position..min(need.span.end, sweep.next_change(choice)) {
    meets(choice, demand, at)
  }

  free_spans_are_reserves(sweep, choice)
  prove every at in sweep.position..min(need.span.end, sweep.next_change(choice)) {
    meets(choice, demand, at)
  } by {
    ends_count_the_kept(sweep, choice, at)
  }
}
