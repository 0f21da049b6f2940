// Why the best choice among a list of candidates is the best choice of a line's spans.

part of coverage

// Whether these are the live spans, once each, and just the pinned ones are kept.
spec fn Line.is_listed_in(self, given: [Candidate]) -> Bool {
  are_spans_of(given, @live) and every one in given { one.is_kept == @pinned.has(one.serial) }
}

spec fn are_spans_of(candidates: [Candidate], live: SpansBySerial) -> Bool {
  candidates.all_distinct(one => one.serial)
    and (every one in candidates { live.get(one.serial) == one.span })
    and every serial, _ in live {
      any one in candidates { one.serial == serial }
    }
}

proof fn same_spans_count_the_same(candidates: [Candidate], live: SpansBySerial) {
  require are_spans_of(candidates, live)

  claim candidates.size == live.size
  claim every position: Int {
    fewest.all_over(candidates, position) == spans_over(live, position)
  }

  listed = candidates.map(one => (one.serial, one.span))
  stored = live.entry_list().map(entry => (entry.key, entry.value))
  prove is_permutation(listed, stored)
  prove every position: Int {
    fewest.all_over(candidates, position) == spans_over(live, position)
  } by {
    prove listed.count(pair => pair.1.start <= position < pair.1.end)
      == stored.count(pair => pair.1.start <= position < pair.1.end)
  }
}

// A choice and the spans that it keeps have the same size and the same depths.
proof fn choice_matches(line: Line, given: [Candidate], choice: [Candidate], left: SpansBySerial) {
  require line.is_listed_in(given), fewest.extends(choice, given)
  require every handle: Handle {
    if is_live(left, handle) { is_live(line.live, handle) }
  }

  require every one in choice { one.is_kept == is_live(left, handle_of(one)) }

  claim fewest.kept_count(choice) == left.size
  claim every position: Int {
    fewest.kept_over(choice, position) == spans_over(left, position)
  }

  claim every position: Int {
    fewest.all_over(choice, position) == spans_over(line.live, position)
  }

  same_spans_count_the_same(choice, line.live)
  kept = choice.filter(one => one.is_kept)
  prove every serial, span in left {
    any one in kept { one.serial == serial }
  } by {
    prove is_live(line.live, Handle { serial, span })
  }

  same_spans_count_the_same(kept, left)
}

proof fn any_trimming_is_a_choice(
  line: Line,
  given: List<Candidate>,
  left: SpansBySerial,
  demand: Demand,
) {
  require line.is_listed_in(given), line.could_leave(left, demand)

  claim fewest.can_finish(given, demand, left.size)

  rival = given.map(one => Candidate { ..one, is_kept: is_live(left, handle_of(one)) })
  choice_matches(line, given, rival, left)

  // Keeping just the spans that are left is one way to finish.
  prove fewest.finishes(rival, given, demand, left.size)
}

proof fn kept_candidates_are_the_fewest(
  line: Line,
  given: List<Candidate>,
  choice: [Candidate],
  left: SpansBySerial,
  demand: Demand,
) {
  require line.is_listed_in(given), fewest.extends(choice, given)
  require every position: Int { fewest.meets(choice, demand, position) }
  require every limit: Int {
    if fewest.can_finish(given, demand, limit) { fewest.kept_count(choice) <= limit }
  }

  require has_lost_only(left, line.live, choice.filter(one => not one.is_kept).map(handle_of))

  claim line.could_leave(left, demand)
  claim every other: SpansBySerial {
    if line.could_leave(other, demand) { other.size >= left.size }
  }

  choice_matches(line, given, choice, left)
  prove every other: SpansBySerial {
    if line.could_leave(other, demand) { other.size >= left.size }
  } by {
    any_trimming_is_a_choice(line, given, other, demand)
  }
}

spec fn are_ties_oldest_first(given: [Candidate]) -> Bool {
  every j in 0..given.size, i in 0..j {
    if given[i].span.start == given[j].span.start { given[i].serial < given[j].serial }
  }
}

proof fn older_twins_went_first(was: Line, given: [Candidate], choice: [Candidate], now: Line) {
  require was.is_listed_in(given), are_ties_oldest_first(given)
  require fewest.extends(choice, given), fewest.favors_later_twins(choice, given)
  require has_lost_only(now.live, was.live, choice.filter(one => not one.is_kept).map(handle_of))
  require now.has_same_pins(was)

  claim every one in choice { one.is_kept or now.has_no_older_twin(handle_of(one)) }

  prove every serial, span in now.live {
    any i in 0..given.size {
      given[i].serial == serial
        and given[i].span == span
        and choice[i].is_kept
        and given[i].is_kept == now.pinned.has(serial)
    }
  } by {
    prove is_live(was.live, Handle { serial, span })
    prove now.has_pinned(Handle { serial, span }) == was.has_pinned(Handle { serial, span })
  }
}
