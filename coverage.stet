// A huge line of positions that counts how many spans cover each one.

pub module

// The calls below also claim not to panic in std. They leave out "deep recursion", which goes no
// further than one path of the tree.
must only panic explicitly
must terminate

part proofs/candidates, proofs/ends

import ./demand as demands
import ./fewest { Candidate }
import ./span as spans
import ./tree { Tree, branches_entered }

// The positions from `start` up to `end`, which isn't included. Make one with `Span(start, end)`.
pub type Span = spans.Span

// Neighboring positions that all have the same depth: `Run { span, depth }`.
pub type Run = spans.Run

// Every position that a span can contain, which is each Int but the greatest.
pub const whole_line: Span = spans.whole_line

// A number of spans over a position.
pub type Depth = Int where it >= 0

// A required depth for every position. Make one with `Demand(stretches)`, from a list of Runs.
pub type Demand = demands.Demand

// Refers to a span that was added to a Line, there and in later copies of it. Every line counts its
// serials from 0, so a handle holds its span too, or it could find an unrelated one elsewhere.
pub type Handle { serial: Int, span: Span }

Handle is Equal

// The handle's span isn't on the line, usually because it has been withdrawn.
pub data NotLive {}

NotLive is Shown {
  fn text(self) -> Text { "that span isn't on the line" }
}

type SpansBySerial = Map<Int, Span>

pub type Line {
  live: SpansBySerial,
  pinned: Set<Int>,  // The serials of the live spans that are pinned.
  peak_size: Size,   // The most spans that `live` has held since it last gave up its spare room.
  depths: Tree,
  next_serial: Int,
}
  claim @depths.is_whole()
  claim every position: Int { @depths.depth(position) == spans_over(@live, position) }
  claim every serial, _ in @live { serial < @next_serial }
  claim every serial in @pinned { @live.has(serial) }
  claim every method except [add] { @next_serial == old @next_serial }
  // A withdrawn handle never refers to a span again.
  claim every method {
    every handle: Handle {
      if (old self).has_withdrawn(handle) { @has_withdrawn(handle) }
    }
  }
  // A pinned span stays live and pinned, and no other gains a pin. The three calls that are left
  // out claim the same of every handle but the one that they're given.
  claim every method except [pin, unpin, withdraw] {
    every handle: Handle { @has_pinned(handle) == (old self).has_pinned(handle) }
  }

spec fn Line.has_pinned(self, handle: Handle) -> Bool {
  is_live(@live, handle) and @pinned.has(handle.serial)
}

spec fn Line.has_withdrawn(self, handle: Handle) -> Bool {
  handle.serial < @next_serial and not is_live(@live, handle)
}

spec fn is_live(live: SpansBySerial, handle: Handle) -> Bool {
  live.get(handle.serial) == handle.span
}

// What depth means. The claims below are all in terms of this.
spec fn spans_over(live: SpansBySerial, position: Int) -> Int {
  live.values().count(span => span.start <= position < span.end)
}

// Whether a span is live, and the others give each of its positions the required depth.
spec fn can_spare(live: SpansBySerial, handle: Handle, required: Int) -> Bool {
  span = handle.span
  is_live(live, handle)
    and every position in span.start..span.end { spans_over(live, position) - 1 >= required }
}

// Whether a span would be needed somewhere, even if those in `gone` that are newer were put back.
spec fn is_needed_despite_newer(
  live: SpansBySerial,
  kept: Handle,
  required: Int,
  gone: [Handle],
) -> Bool {
  any position in kept.span.start..kept.span.end {
    spans_over(live, position) - 1 + newer_over(gone, kept, position) < required
  }
}

spec fn newer_over(handles: [Handle], than: Handle, position: Int) -> Int {
  handles.count(
    handle => handle.serial > than.serial and handle.span.start <= position < handle.span.end
  )
}

// Whether these spans were live and have gone, and the rest are as they were.
spec fn has_lost_only(now: SpansBySerial, was: SpansBySerial, gone: [Handle]) -> Bool {
  every handle: Handle {
    if gone.has(handle) {
      is_live(was, handle) and not is_live(now, handle)
    } else {
      is_live(now, handle) == is_live(was, handle)
    }
  }
}

// Whether these handles are in the order that their spans were added in, with none repeated.
spec fn are_oldest_first(handles: [Handle]) -> Bool {
  every j in 0..handles.size, i in 0..j { handles[i].serial < handles[j].serial }
}

// The number of branches on the tree's longest path, which is never more than 64.
spec fn Line.height(self) -> Int { @depths.height() }

pub fn Line.new() -> Line {
  claim never panics
  claim result.span_count() == 0 and result.next_serial == 0

  Line { live: Map(), pinned: Set(), peak_size: 0, depths: Tree.new(), next_serial: 0 }
}

// Adds a span, and returns a handle that this line has never returned before.
pub fn Line.add(edit self, span: Span) -> Handle {
  claim never panics except [count_up, "deep recursion"]
  claim result.serial == old @next_serial and @next_serial == result.serial + 1
  claim branches_entered() <= 2 * (old self).height() + 1
  claim (old self).get(result) is none and @get(result) == span
  claim every other: Handle { other == result or @get(other) == (old self).get(other) }
  claim every earlier, _ in old @live { earlier < result.serial }

  proof tree.depths_bound_summary(@depths, @live.size)
  handle = Handle { serial: @next_serial, span }
  count_up(edit @next_serial)
  @live[handle.serial] = span
  @peak_size = max(@peak_size, @live.size)
  @depths.deepen(span, 1)
  handle
}

// This overflows after 2^63 adds. It's a function so that `add` can allow that panic and no other.
fn count_up(edit serial: Int) { serial += 1 }

// Takes a span off the line, even if it's pinned, and returns it.
pub fn Line.withdraw(edit self, handle: Handle) -> Span fails NotLive {
  claim never panics except ["deep recursion"]
  claim branches_entered() <= 2 * (old self).height() + 1
  claim fails == ((old self).get(handle) is none)
  claim if succeeds {
    (old self).get(handle) == result and @get(handle) is none
  } else {
    identical(self, old self)
  }

  claim every other: Handle { other == handle or @get(other) == (old self).get(other) }
  claim every other: Handle {
    other == handle or @has_pinned(other) == (old self).has_pinned(other)
  }

  proof tree.depths_bound_summary(@depths, @live.size)
  span = @get(handle) else fail NotLive {}
  @live.swap_remove(handle.serial)
  @pinned.swap_remove(handle.serial)
  @depths.deepen(span, -1)

  // A Map never shrinks by itself. Shrinking visits every span, so it waits until most have gone.
  if @live.size < @peak_size / 4 {
    @live.shrink_to_fit()
    @pinned.shrink_to_fit()
    @peak_size = @live.size
  }

  span
}

// Keeps a span on the line until it's unpinned, or withdrawn by its own handle.
pub fn Line.pin(edit self, handle: Handle) fails NotLive {
  claim never panics
  claim fails == (@get(handle) is none)
  claim succeeds == @has_pinned(handle)
  claim identical(self, Line { ..old self, pinned: @pinned })
  claim every other: Handle {
    other == handle or @has_pinned(other) == (old self).has_pinned(other)
  }

  if @get(handle) is none { fail NotLive {} }
  @pinned.add(handle.serial)
}

// Takes away a span's pin, if it has one.
pub fn Line.unpin(edit self, handle: Handle) fails NotLive {
  claim never panics
  claim fails == (@get(handle) is none)
  claim not @has_pinned(handle)
  claim identical(self, Line { ..old self, pinned: @pinned })
  claim every other: Handle {
    other == handle or @has_pinned(other) == (old self).has_pinned(other)
  }

  if @get(handle) is none { fail NotLive {} }
  @pinned.swap_remove(handle.serial)
}

pub fn Line.is_pinned(self, handle: Handle) -> Bool fails NotLive {
  claim never panics
  claim fails == (@get(handle) is none)
  claim if succeeds { result == @has_pinned(handle) }

  if @get(handle) is none { fail NotLive {} }
  @pinned.has(handle.serial)
}

// The number of live spans.
pub fn Line.span_count(self) -> Size { @live.size }

// Returns none if the span isn't on the line.
pub fn Line.get(self, handle: Handle) -> Span? {
  claim never panics
  claim if is_live(@live, handle) { result == handle.span } else { result is none }

  if @live.get(handle.serial) == handle.span { handle.span } else { none }
}

// The handles of the live spans, oldest first.
pub fn Line.handles(self) -> List<Handle> {
  claim never panics
  claim every handle: Handle { result.has(handle) == (@get(handle) is not none) }
  claim are_oldest_first(result) and result.size == @span_count()

  var handles = @live.map((serial, span) => Handle { serial, span })
  handles.sort_by_int(handle => handle.serial)
  handles
}

// The number of live spans that contain a position.
pub fn Line.depth_at(self, position: Int) -> Depth {
  claim never panics except ["deep recursion"]
  claim branches_entered() <= @height()
  claim result == spans_over(@live, position)

  @depths.depth_at(position)
}

// The depths across a window, in order, as the longest possible runs. Bare stretches are runs of
// depth 0, so the runs fill the window.
pub fn Line.profile(self, window: Span = whole_line) -> List<Run> {
  claim never panics except ["deep recursion"]
  claim branches_entered() <= 2 * @height() + result.size
  claim spans.fill_window(result, 0, window)
  claim every run in result {
    every position in run.span.start..run.span.end { spans_over(@live, position) == run.depth }
  }

  var runs = List<Run>()
  @depths.list_runs(window, 0, edit runs)
  runs
}

// How many positions of a window are covered by at least this many spans.
pub fn Line.covered_length(self, at_least: Depth = 1, window: Span = whole_line) -> u64 {
  claim never panics except ["deep recursion"]
  claim branches_entered() <= 2 * @span_count()
  claim branches_entered()
    <= (2 + @depths.crossings(at_least - 1, window.start, window.end)) * @height()
  claim if at_least <= 1 { branches_entered() <= 2 * @height() }
  claim result == range_list(window.start, window.end)
    .count(position => spans_over(@live, position) >= at_least)

  proof tree.depths_bound_summary(@depths, @live.size)
  proof a_span_costs_at_most_two_branches(self)
  @depths.length_above(at_least - 1, window, 0)
}

// The first stretch of a window that has less than the required depth. It goes on until the depth
// recovers or the window ends.
pub fn Line.next_thin(self, required: Depth, window: Span) -> Span? {
  claim never panics except ["deep recursion"]
  claim branches_entered() <= 6 * @height()
  claim every position in window.start..(result?.start else window.end) {
    spans_over(@live, position) >= required
  }

  claim if result is some(thin) {
    window.start <= thin.start < thin.end <= window.end
      and (every position in thin.start..thin.end { spans_over(@live, position) < required })
      and (thin.end == window.end or spans_over(@live, thin.end) >= required)
  }

  @depths.first_stretch(:at_most, required - 1, window)
}

// All the stretches of a window that have less than the required depth, in order.
pub fn Line.thin_stretches(self, required: Depth, window: Span) -> List<Span> {
  claim never panics except ["deep recursion"]
  claim branches_entered() <= 6 * @height() * (result.size + 1)
  claim spans.are_apart_in(result, window)
  claim every position in window.start..window.end {
    spans.any_contains(result, position) == (spans_over(@live, position) < required)
  }

  @depths.stretches_at_most(required - 1, window)
}

// The deepest run of a window, or the first of them if there's a tie. Returns none if no span
// covers any of the window.
pub fn Line.deepest(self, window: Span = whole_line) -> Run? {
  claim never panics except ["deep recursion"]
  claim branches_entered() <= 8 * @height()
  claim every position in window.start..window.end {
    spans_over(@live, position) <= (result?.depth else 0)
  }

  claim if result is some(peak) {
    peak.depth > 0
      and window.start <= peak.span.start < peak.span.end <= window.end
      and (every position in window.start..peak.span.start {
        spans_over(@live, position) < peak.depth
      })
      and (every position in peak.span.start..peak.span.end {
        spans_over(@live, position) == peak.depth
      })
      and (peak.span.end == window.end or spans_over(@live, peak.span.end) < peak.depth)
  }

  depth = @depths.greatest_depth(0, window, 0)
  if depth == 0 { return none }
  span = @depths.first_stretch(:above, depth - 1, window) else never
  Run { span, depth }
}

// The stretches of a span that would have less than the required depth if it were withdrawn,
// including any that are too thin already. There are none exactly when the span is spare.
pub fn Line.exposed_by(self, handle: Handle, required: Depth) -> List<Span> fails NotLive {
  claim never panics except ["deep recursion"]
  claim if succeeds { branches_entered() <= 6 * @height() * (result.size + 1) }
  claim fails == (@get(handle) is none)
  claim if succeeds and @get(handle) is some(own) {
    spans.are_apart_in(result, own) and every position in own.start..own.end {
      spans.any_contains(result, position) == (spans_over(@live, position) - 1 < required)
    }
  }

  span = @get(handle) else fail NotLive {}
  @depths.stretches_at_most(required, span)
}

// Whether every position of a span would have the required depth without it.
pub fn Line.is_spare(self, handle: Handle, required: Depth) -> Bool fails NotLive {
  claim never panics except ["deep recursion"]
  claim branches_entered() <= 3 * @height()
  claim fails == (@get(handle) is none)
  claim if succeeds { result == can_spare(@live, handle, required) }

  span = @get(handle) else fail NotLive {}
  @depths.is_all_above(required, span)
}

// The spans that are each spare while all the others stay, oldest first. Two of them may be spare
// only because of each other, so to withdraw more than one, use `withdraw_spares` or `trim`.
pub fn Line.individually_spare(self, required: Depth) -> List<Handle> {
  claim never panics except ["deep recursion"]
  claim branches_entered() <= 3 * @height() * @span_count()
  claim every handle: Handle { result.has(handle) == can_spare(@live, handle, required) }
  claim are_oldest_first(result)

  handles = @handles()
  var spare = List<Handle>()
  for index, handle in handles {
    invariant branches_entered() <= 3 * @height() * index
    invariant every other: Handle {
      spare.has(other) == (handles[..index].has(other) and can_spare(@live, other, required))
    }

    if @depths.is_all_above(required, handle.span) { spare.push(handle) }
  }

  spare
}

// Goes through the unpinned spans, oldest first, and withdraws each that's spare when its turn
// comes. Returns their handles. Any spare span that's left is pinned, though another order might
// leave fewer.
pub fn Line.withdraw_spares(edit self, required: Depth) -> List<Handle> {
  claim never panics except ["deep recursion"]

  // A withdrawal can make the tree higher, by parting ends that touched, so this allows for 64.
  claim branches_entered() <= (5 * 64 + 1) * (old self).span_count()

  // No position becomes too thin, and one that already was loses nothing.
  claim every position: Int {
    spans_over(@live, position) >= min(required, spans_over(old @live, position))
  }

  claim every handle: Handle {
    @has_pinned(handle) or not can_spare(@live, handle, required)
  }

  claim has_lost_only(@live, old @live, result)
  claim are_oldest_first(result)

  // A span never stays just because newer ones went.
  claim every kept: Handle {
    if is_live(@live, kept) and not @has_pinned(kept) {
      is_needed_despite_newer(@live, kept, required, result)
    }
  }

  handles = @handles()
  var withdrawn = List<Handle>()
  for index, handle in handles {
    invariant branches_entered() <= (5 * 64 + 1) * index
    invariant has_lost_only(@live, old @live, withdrawn)
    invariant are_oldest_first(withdrawn)
    invariant every other: Handle { @has_pinned(other) == (old self).has_pinned(other) }
    invariant every later in handles[index..] { is_live(@live, later) }
    invariant every gone in withdrawn {
      index == handles.size or gone.serial < handles[index].serial
    }

    invariant every earlier in handles[..index] {
      @has_pinned(earlier) or not can_spare(@live, earlier, required)
    }

    invariant every kept in handles[..index] {
      if is_live(@live, kept) and not @has_pinned(kept) {
        is_needed_despite_newer(@live, kept, required, withdrawn)
      }
    }

    invariant every position: Int {
      spans_over(@live, position) >= min(required, spans_over(old @live, position))
    }

    proof no_path_has_more_than_64_branches(self)
    if not @pinned.has(handle.serial) and @depths.is_all_above(required, handle.span) {
      _ = @withdraw(handle) catch _ { never }
      withdrawn.push(handle)
    }
  }

  withdrawn
}

// Whether these runs are the shortfalls from `start` up to `end`.
spec fn Line.lacks(self, demand: Demand, start: Int, end: Int, runs: [Run]) -> Bool {
  spans.are_longest_in(runs, start, end) and every position: Int {
    missing = demand.required(position) - spans_over(@live, position)
    spans.depth_in(runs, position) == if start <= position < end { max(missing, 0) } else { 0 }
  }
}

// Whether these are the stretches of a window that would be below the demand with one span fewer.
spec fn Line.would_lack(self, demand: Demand, window: Span, stretches: [Span]) -> Bool {
  spans.are_apart_in(stretches, window) and every position in window.start..window.end {
    spans.any_contains(stretches, position)
      == (spans_over(@live, position) - 1 < demand.required(position))
  }
}

// Where a window has less depth than a demand requires, in order, as the longest possible runs.
// Each run's `depth` is how much is missing there.
pub fn Line.shortfalls(self, demand: Demand, window: Span = whole_line) -> List<Run> {
  claim never panics except ["deep recursion"]
  claim @lacks(demand, window.start, window.end, result)

  var found = List<Run>()
  needs = demand.profile(window)
  for index, need in needs {
    invariant @lacks(demand, window.start, needs.get(index)?.span.start else window.end, found)

    stretches = @thin_stretches(need.depth, need.span)
    proof spans.none_is_between(stretches, need.span)
    for at, thin in stretches {
      invariant @lacks(demand, window.start, stretches.get(at)?.start else need.span.end, found)

      runs = @profile(thin)
      for i, run in runs {
        invariant @lacks(demand, window.start, runs.get(i)?.span.start else thin.end, found)

        prove spans_over(@live, run.span.start) == run.depth and 0 <= run.depth < need.depth
        spans.append_run(edit found, Run { span: run.span, depth: need.depth - run.depth })
      }
    }
  }

  found
}

// Like `exposed_by`, with each position's required depth taken from a demand.
pub fn Line.exposed_against(self, handle: Handle, demand: Demand) -> List<Span> fails NotLive {
  claim never panics except ["deep recursion"]
  claim fails == (@get(handle) is none)
  claim if succeeds { @would_lack(demand, handle.span, result) }

  span = @get(handle) else fail NotLive {}
  var exposed = List<Span>()
  needs = demand.profile(span)
  for index, need in needs {
    invariant @would_lack(
      demand,
      Span { ..span, end: needs.get(index)?.span.start else span.end },
      exposed,
    )

    stretches = @depths.stretches_at_most(need.depth, need.span)
    proof spans.none_is_between(stretches, need.span)
    for at, thin in stretches {
      invariant @would_lack(
        demand,
        Span { ..span, end: stretches.get(at)?.start else need.span.end },
        exposed,
      )

      spans.append_span(edit exposed, thin)
    }
  }

  exposed
}

// Whether every position of a window is deeper than a demand requires anywhere.
spec fn Line.is_deeper_than_all(self, demand: Demand, window: Span) -> Bool {
  every position in window.start..window.end, anywhere: Int {
    spans_over(@live, position) > demand.required(anywhere)
  }
}

// Like `is_spare`, with each position's required depth taken from a demand.
pub fn Line.is_spare_against(self, handle: Handle, demand: Demand) -> Bool fails NotLive {
  claim never panics except ["deep recursion"]
  claim fails == (@get(handle) is none)
  claim if succeeds {
    result == every position in handle.span.start..handle.span.end {
      spans_over(@live, position) - 1 >= demand.required(position)
    }
  }

  // Where the line is deep enough for any of the demand, this costs what `is_spare` does.
  claim if @is_deeper_than_all(demand, handle.span) {
    branches_entered() <= 3 * @height() and Demand.profile never called
  }

  span = @get(handle) else fail NotLive {}
  if @depths.is_all_above(demand.greatest_depth(), span) { return true }

  needs = demand.profile(span)
  proof spans.runs_leave_no_gap(needs, span)
  needs.all(need => @depths.is_all_above(need.depth, need.span))
}

// Whether `left` has only spans of this line, including every pinned one, and gives each position
// its demand, or all the depth that it has here if that's less.
spec fn Line.could_leave(self, left: SpansBySerial, demand: Demand) -> Bool {
  (every handle: Handle {
    if is_live(left, handle) { is_live(@live, handle) } else { not @has_pinned(handle) }
  })
    and every position: Int {
      spans_over(left, position) >= min(demand.required(position), spans_over(@live, position))
    }
}

// Whether every unpinned span with the same ends as this one is newer.
spec fn Line.has_no_older_twin(self, gone: Handle) -> Bool {
  every serial, span in @live {
    span != gone.span or @pinned.has(serial) or serial > gone.serial
  }
}

// Withdraws as many unpinned spans as possible, and returns their handles, oldest first. Every
// position keeps its demand, or all the depth it had if that was less.
pub fn Line.trim(edit self, demand: Demand) -> List<Handle> {
  claim never panics except ["deep recursion"]
  claim (old self).could_leave(@live, demand)
  claim every other: SpansBySerial {
    if (old self).could_leave(other, demand) { other.size >= @span_count() }
  }

  claim has_lost_only(@live, old @live, result)
  claim are_oldest_first(result)
  claim every gone in result { @has_no_older_twin(gone) }

  var candidates = @candidates()
  spec given = candidates
  fewest.keep_fewest(edit candidates, demand)
  var unneeded = candidates.filter(candidate => not candidate.is_kept).map(handle_of)

  // They're in order along the line, which is quicker on a large tree than oldest first.
  @withdraw_each(unneeded)
  proof kept_candidates_are_the_fewest(old self, given, candidates, @live, demand)
  proof older_twins_went_first(old self, given, candidates, self)
  unneeded.sort_by_int(handle => handle.serial)
  unneeded
}

// Withdraws the unpinned spans that lie inside a window, including empty ones on its edges, and
// returns their handles, oldest first. A span that reaches outside the window stays whole.
pub fn Line.clear(edit self, window: Span) -> List<Handle> {
  claim never panics except ["deep recursion"]
  claim branches_entered() <= (2 * 64 + 1) * result.size
  claim every handle: Handle {
    is_inside = window.start <= handle.span.start and handle.span.end <= window.end
    result.has(handle)
      == (is_inside and is_live(old @live, handle) and not (old self).has_pinned(handle))
  }

  claim has_lost_only(@live, old @live, result)
  claim are_oldest_first(result)

  // No depth outside the window changes.
  claim every position: Int {
    window.start <= position < window.end
      or spans_over(@live, position) == spans_over(old @live, position)
  }

  cleared =
    @handles().filter(handle => lies_inside(handle.span, window) and not @pinned.has(handle.serial))
  @withdraw_each(cleared)
  cleared
}

fn lies_inside(span: Span, window: Span) -> Bool {
  window.start <= span.start and span.end <= window.end
}

spec fn handles_over(handles: [Handle], position: Int) -> Int {
  handles.count(handle => handle.span.start <= position < handle.span.end)
}

fn Line.withdraw_each(edit self, handles: [Handle]) {
  proved require handles.all_distinct(handle => handle.serial)
  proved require every handle in handles { is_live(@live, handle) and not @has_pinned(handle) }
  claim branches_entered() <= (2 * 64 + 1) * handles.size
  claim has_lost_only(@live, old @live, handles)
  claim every position: Int {
    spans_over(@live, position) == spans_over(old @live, position) - handles_over(handles, position)
  }

  for index, handle in handles {
    invariant branches_entered() <= (2 * 64 + 1) * index
    invariant has_lost_only(@live, old @live, handles[..index])
    invariant every other: Handle { @has_pinned(other) == (old self).has_pinned(other) }
    invariant every position: Int {
      spans_over(@live, position)
        == spans_over(old @live, position) - handles_over(handles[..index], position)
    }

    proof no_path_has_more_than_64_branches(self)
    _ = @withdraw(handle) catch _ { never }
  }
}

// The live spans in the order of their starts, and then oldest first. The pinned ones are kept.
fn Line.candidates(self) -> List<Candidate> {
  claim fewest.are_by_start(result) and @is_listed_in(result)
  claim are_ties_oldest_first(result)

  var candidates = @handles().map(handle => Candidate {
    serial: handle.serial,
    span: handle.span,
    is_kept: @pinned.has(handle.serial),
  })

  candidates.sort_by_int(candidate => candidate.span.start)
  candidates
}

fn handle_of(candidate: Candidate) -> Handle {
  Handle { serial: candidate.serial, span: candidate.span }
}
