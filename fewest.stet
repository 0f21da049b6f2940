// Chooses the fewest spans that meet a demand, or come as near to it as all of them would.
//
// It sweeps along the line, and wherever the kept spans fall short, it keeps the one that goes on
// furthest from there. No other would do better, since everything to the left is already met.

part proofs/exchange, proofs/sweep

import ./demand { Demand }
import ./span { Run, Span, whole_line }

pub data Candidate { serial: Int, span: Span, is_kept: Bool }

pub spec fn kept_count(choice: [Candidate]) -> Int { choice.count(one => one.is_kept) }

pub spec fn kept_over(choice: [Candidate], position: Int) -> Int {
  choice.count(one => one.is_kept and one.span.start <= position < one.span.end)
}

pub spec fn all_over(choice: [Candidate], position: Int) -> Int {
  choice.count(one => one.span.start <= position < one.span.end)
}

// Whether the kept spans give a position its demand, or else all the depth that there is.
pub spec fn meets(choice: [Candidate], demand: Demand, position: Int) -> Bool {
  kept_over(choice, position) >= min(demand.required(position), all_over(choice, position))
}

// Whether `more` has the same spans as `choice`, and keeps all that it does.
pub spec fn extends(more: [Candidate], choice: [Candidate]) -> Bool {
  more.size == choice.size and every i in 0..choice.size {
    more[i].serial == choice[i].serial
      and more[i].span == choice[i].span
      and (more[i].is_kept or not choice[i].is_kept)
  }
}

// An `any` over this covers the lists that proofs build. One over a List only covers those that are
// short enough for a program to hold. An importer's release depends on this: with a List, the proof
// passes in this package, but fails in a program that trims. test/install.sh would catch that.
pub spec data Choice { candidates: List<Candidate> }

// Whether some way of keeping more spans meets the demand everywhere, with at most `limit` in all.
pub spec fn can_finish(choice: [Candidate], demand: Demand, limit: Int) -> Bool {
  any more: Choice { finishes(more.candidates, choice, demand, limit) }
}

pub spec fn finishes(more: [Candidate], choice: [Candidate], demand: Demand, limit: Int) -> Bool {
  extends(more, choice)
    and kept_count(more) <= limit
    and every position: Int { meets(more, demand, position) }
}

// Whether each span that has come to be kept has all the later ones with the same ends kept too.
pub spec fn favors_later_twins(choice: [Candidate], given: [Candidate]) -> Bool {
  choice.size == given.size and every j in 0..given.size, i in 0..j {
    if given[i].span == given[j].span and choice[i].is_kept and not given[i].is_kept {
      choice[j].is_kept
    }
  }
}

pub spec fn are_by_start(choice: [Candidate]) -> Bool {
  every j in 0..choice.size, i in 0..j { choice[i].span.start <= choice[j].span.start }
}

// A candidate that has started, and isn't kept so far.
type Reserve { end: Int, index: Int }

fn is_preferred(a: Reserve, b: Reserve) -> Bool {
  a.end > b.end or (a.end == b.end and a.index > b.index)
}

fn is_earlier(a: Int, b: Int) -> Bool { a < b }

type Sweep {
  position: Int = whole_line.start,
  started: Size = 0,              // How many of the candidates the sweep has reached.
  kept_ends: Heap<Int> = Heap(),  // Where each kept span over the position ends.
  reserves: Heap<Reserve> = Heap(),
}

// Marks as few more candidates as possible as kept. They have to be in the order of their starts.
// Of those with the same end, it keeps the later ones in the list.
pub fn keep_fewest(edit candidates: List<Candidate>, demand: Demand) {
  proved require are_by_start(candidates)
  claim extends(candidates, old candidates)
  claim favors_later_twins(candidates, old candidates)
  claim every position: Int { meets(candidates, demand, position) }
  claim every limit: Int {
    if can_finish(old candidates, demand, limit) { kept_count(candidates) <= limit }
  }

  var sweep = Sweep {}
  while sweep.position < whole_line.end {
    decreases whole_line.end - sweep.position

    // The sweep only keeps more spans, and its heaps agree with those that it has reached.
    invariant extends(candidates, old candidates) and sweep.tracks(candidates)

    // Everything to the left is met.
    invariant meets_before(candidates, demand, sweep.position)

    // Some choice with the fewest spans has all that have been kept so far.
    invariant is_as_good(candidates, old candidates, demand)

    position = sweep.position
    sweep.take_in_starts(candidates)
    sweep.drop_ends(proof_only(candidates))
    need = demand.run_at(position)
    sweep.keep_up_to(need.depth, edit candidates, proof_only(demand))
    proof met_until_next_change(sweep, candidates, demand, need)
    sweep.position = advance(position, min(need.span.end, sweep.next_change(candidates)))
  }
}

// Its `require` shows that the sweep ends, even to a user's build that doesn't prove the claims.
fn advance(from: Int, to: Int) -> Int {
  require from < to

  to
}

fn Sweep.take_in_starts(edit self, candidates: [Candidate]) {
  proved require @tracks(candidates)
  claim @tracks(candidates) and @has_all_starts(candidates)

  while candidates.get(@started) is some(next) and next.span.start <= @position {
    if next.is_kept {
      @kept_ends.push(next.span.end, is_earlier)
    } else {
      @reserves.push(Reserve { end: next.span.end, index: @started }, is_preferred)
    }

    @started += 1
  }
}

fn Sweep.drop_ends(edit self, candidates: ProofOnly<List<Candidate>>) {
  proved require @tracks(candidates)
  claim @tracks(candidates) and @has_no_past_ends()

  while @kept_ends.peek() is some(end) and end <= @position { @kept_ends.pop(is_earlier) }
}

// Keeps more spans until the position has the required depth, or no other span covers it.
fn Sweep.keep_up_to(
  edit self,
  required: Int,
  edit candidates: List<Candidate>,
  demand: ProofOnly<Demand>,
) {
  proved require @is_current(candidates) and required == demand.required(@position)
  proved require meets_before(candidates, demand, @position)
  claim @is_current(candidates) and extends(candidates, old candidates)
  claim meets_before(candidates, demand, @position)
  claim @kept_ends.size >= required
    or every reserve in @reserves.items() { reserve.end <= @position }
  claim is_as_good(candidates, old candidates, demand)
  claim favors_later_twins(candidates, old candidates)

  while @kept_ends.size < required and @reserves.peek() is some(best) and best.end > @position {
    invariant @is_current(candidates) and extends(candidates, old candidates)
    invariant meets_before(candidates, demand, @position)
    invariant is_as_good(candidates, old candidates, demand)
    invariant favors_later_twins(candidates, old candidates)

    proof first_reserve_is_the_best(self, candidates)
    proof furthest_is_safe(candidates, demand, @position, best.index)
    candidates[best.index].is_kept = true
    @kept_ends.push(best.end, is_earlier)
    @reserves.pop(is_preferred)
  }
}

// The next position at which a span starts or a kept one ends.
fn Sweep.next_change(self, candidates: [Candidate]) -> Int {
  next_start = candidates.get(@started)?.span.start else whole_line.end
  min(next_start, @kept_ends.peek() else whole_line.end)
}
