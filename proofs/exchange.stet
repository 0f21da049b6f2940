// Why keeping the span that goes on furthest never leads to more spans in all.

part of fewest

spec fn meets_before(choice: [Candidate], demand: Demand, end: Int) -> Bool {
  every position in whole_line.start..end { meets(choice, demand, position) }
}

// Whether a choice can still be finished with as few spans as an earlier one could.
spec fn is_as_good(choice: [Candidate], earlier: [Candidate], demand: Demand) -> Bool {
  every limit: Int {
    if can_finish(earlier, demand, limit) { can_finish(choice, demand, limit) }
  }
}

spec fn marked(choice: [Candidate], index: Int, is_kept: Bool) -> [Candidate] {
  require 0 <= index < choice.size

  choice.with_item_at(index, Candidate { ..choice[index], is_kept })
}

spec fn is_free_at(candidate: Candidate, position: Int) -> Bool {
  not candidate.is_kept and candidate.span.start <= position < candidate.span.end
}

// Whether this is the first position that falls short, and `best` goes on furthest of the spans
// that could help there.
spec fn is_next(choice: [Candidate], demand: Demand, position: Int, best: Int) -> Bool {
  meets_before(choice, demand, position)
    and kept_over(choice, position) < demand.required(position)
    and 0 <= best < choice.size
    and is_free_at(choice[best], position)
    and every other in choice {
      if is_free_at(other, position) { other.span.end <= choice[best].span.end }
    }
}

pub proof fn keeping_more_is_deeper(more: [Candidate], choice: [Candidate], position: Int) {
  require extends(more, choice)

  claim all_over(more, position) == all_over(choice, position)
  claim kept_over(more, position) >= kept_over(choice, position)
}

proof fn keeping_more_counts_more(more: [Candidate], choice: [Candidate]) {
  about extends(more, choice)
  claim if extends(more, choice) { kept_count(more) >= kept_count(choice) }
}

// A rival that gets past the position with some other span can swap that one for `best`.
proof fn rival_can_swap(
  rival: List<Candidate>,
  choice: [Candidate],
  demand: Demand,
  limit: Int,
  position: Int,
  best: Int,
  other: Int,
) {
  require finishes(rival, choice, demand, limit), is_next(choice, demand, position, best)
  require 0 <= other < choice.size, is_free_at(choice[other], position)
  require rival[other].is_kept, not rival[best].is_kept

  claim can_finish(marked(choice, best, true), demand, limit)

  swapped = marked(marked(rival, other, false), best, true)
  prove extends(swapped, choice)
  prove every at: Int { meets(swapped, demand, at) } by {
    keeping_more_is_deeper(swapped, choice, at)
    keeping_more_is_deeper(rival, choice, at)
    prove at < position or kept_over(swapped, at) >= kept_over(rival, at)
  }

  // It has as many spans as the rival, and `best` is one of them.
  prove finishes(swapped, marked(choice, best, true), demand, limit)
}

proof fn rival_can_keep_best(
  rival: List<Candidate>,
  choice: [Candidate],
  demand: Demand,
  limit: Int,
  position: Int,
  best: Int,
) {
  require finishes(rival, choice, demand, limit), is_next(choice, demand, position, best)

  claim can_finish(marked(choice, best, true), demand, limit)

  if rival[best].is_kept {
    // The rival will do as it is.
    prove finishes(rival, marked(choice, best, true), demand, limit)
  } else {
    // The rival has the same spans, so it needs the same depth at the position.
    keeping_more_is_deeper(rival, choice, position)

    // The rival is deeper at the position, so it keeps some span there that `choice` doesn't.
    prove kept_over(choice, position) < kept_over(rival, position)

    // That's the span to swap.
    prove any other in 0..choice.size {
      rival[other].is_kept and is_free_at(choice[other], position)
    }

    prove every other in 0..choice.size {
      if rival[other].is_kept and is_free_at(choice[other], position) {
        can_finish(marked(choice, best, true), demand, limit)
      }
    } by {
      rival_can_swap(rival, choice, demand, limit, position, best, other)
    }
  }
}

proof fn furthest_is_safe(choice: [Candidate], demand: Demand, position: Int, best: Int) {
  require is_next(choice, demand, position, best)

  claim is_as_good(marked(choice, best, true), choice, demand)

  prove every limit: Int, rival: Choice {
    if finishes(rival.candidates, choice, demand, limit) {
      can_finish(marked(choice, best, true), demand, limit)
    }
  } by {
    rival_can_keep_best(rival.candidates, choice, demand, limit, position, best)
  }
}
