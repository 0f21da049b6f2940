// Chooses the fewest spans that meet a demand, or come as near to it as all of them would.
//
// It sweeps along the line, and wherever the kept spans fall short, it keeps the one that goes on
// furthest from there. No other would do better, since everything to the left is already met.

import ./demand { Demand }
import ./span { Span, whole_line }

pub data Candidate { serial: Int, span: Span, is_kept: Bool }

// A candidate that has started, and isn't kept so far.
type Reserve { end: Int, index: Int }

fn is_preferred(a: Reserve, b: Reserve) -> Bool {
  a.end > b.end or (a.end == b.end and a.index > b.index)
}

fn is_earlier(a: Int, b: Int) -> Bool { a < b }

type Sweep {
  position: Int = whole_line.start,
  started: Size = 0,              // How many of the candidates the sweep has reached.
  kept_ends: Heap<Int> = Heap(),  // Where each kept span over the position ends.
  reserves: Heap<Reserve> = Heap(),
}

// Marks as few more candidates as possible as kept. They have to be in the order of their starts.
// Of those with the same end, it keeps the later ones in the list.
pub fn keep_fewest(edit candidates: List<Candidate>, demand: Demand) {
  var sweep = Sweep {}
  while sweep.position < whole_line.end {
    sweep.take_in_starts(candidates)
    sweep.drop_ends()
    need = demand.run_at(sweep.position)
    sweep.keep_up_to(need.depth, edit candidates)
    sweep.position = min(need.span.end, sweep.next_change(candidates))
  }
}

fn Sweep.take_in_starts(edit self, candidates: [Candidate]) {
  while candidates.get(@started) is some(next) and next.span.start <= @position {
    if next.is_kept {
      @kept_ends.push(next.span.end, is_earlier)
    } else {
      @reserves.push(Reserve { end: next.span.end, index: @started }, is_preferred)
    }

    @started += 1
  }
}

fn Sweep.drop_ends(edit self) {
  while @kept_ends.peek() is some(end) and end <= @position { @kept_ends.pop(is_earlier) }
}

// Keeps more spans until the position has the required depth, or no other span covers it.
fn Sweep.keep_up_to(edit self, required: Int, edit candidates: List<Candidate>) {
  while @kept_ends.size < required and @reserves.peek() is some(best) and best.end > @position {
    candidates[best.index].is_kept = true
    @kept_ends.push(best.end, is_earlier)
    @reserves.pop(is_preferred)
  }
}

// The next position at which a span starts or a kept one ends.
fn Sweep.next_change(self, candidates: [Candidate]) -> Int {
  next_start = candidates.get(@started)?.span.start else whole_line.end
  min(next_start, @kept_ends.peek() else whole_line.end)
}
