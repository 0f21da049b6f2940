// Trimming a line to the fewest spans that a demand needs. fewest.stet chooses them.

part of coverage

// Whether `left` has only spans of this line, including every pinned one, and gives each position
// its demand, or all the depth that it has here if that's less.
spec fn Line.could_leave(self, left: SpansBySerial, demand: Demand) -> Bool {
  (every handle: Handle {
    if is_live(left, handle) { is_live(@live, handle) } else { not @has_pinned(handle) }
  })
    and every position: Int {
      spans_over(left, position) >= min(demand.required(position), spans_over(@live, position))
    }
}

// Whether every unpinned span with the same ends as this one is newer.
spec fn Line.has_no_older_twin(self, gone: Handle) -> Bool {
  every serial, span in @live {
    span != gone.span or @pinned.has(serial) or serial > gone.serial
  }
}

// Withdraws as many unpinned spans as possible, and returns their handles, oldest first. Every
// position keeps its demand, or all the depth it had if that was less.
pub fn Line.trim(edit self, demand: Demand) -> List<Handle> {
  claim never panics except ["deep recursion"]
  claim (old self).could_leave(@live, demand)
  claim every other: SpansBySerial {
    if (old self).could_leave(other, demand) { other.size >= @span_count() }
  }

  claim has_lost_only(@live, old @live, result)
  claim are_oldest_first(result)
  claim every gone in result { @has_no_older_twin(gone) }

  var candidates = @candidates()
  spec given = candidates
  fewest.keep_fewest(edit candidates, demand)
  var unneeded = candidates.filter(candidate => not candidate.is_kept).map(handle_of)

  // They're in order along the line, which is quicker on a large tree than oldest first.
  @withdraw_each(unneeded)
  proof kept_candidates_are_the_fewest(old self, given, candidates, @live, demand)
  proof older_twins_went_first(old self, given, candidates, self)
  unneeded.sort_by_int(handle => handle.serial)
  unneeded
}

// The live spans in the order of their starts, and then oldest first. The pinned ones are kept.
fn Line.candidates(self) -> List<Candidate> {
  claim fewest.are_by_start(result) and @is_listed_in(result)
  claim are_ties_oldest_first(result)

  var candidates = @handles().map(handle => Candidate {
    serial: handle.serial,
    span: handle.span,
    is_kept: @pinned.has(handle.serial),
  })

  candidates.sort_by_int(candidate => candidate.span.start)
  candidates
}

fn handle_of(candidate: Candidate) -> Handle {
  Handle { serial: candidate.serial, span: candidate.span }
}
