// A huge line of positions that counts how many spans cover each one.
//
// This file has the types, the rules that every call keeps, and the calls that add, find and
// withdraw spans by handle. Each other subject has a part of its own in line/.

pub module

// The calls also claim not to panic in std. They leave out "deep recursion", which goes no
// further than one path of the tree.
must only panic explicitly
must terminate

part line/pins, line/reports, line/sparing, line/demands, line/trimming, line/clearing
part proofs/candidates, proofs/ends

import ./demand as demands
import ./fewest { Candidate }
import ./span as spans
import ./tree { Tree, branches_entered }

// The positions from `start` up to `end`, which isn't included. Make one with `Span(start, end)`.
pub type Span = spans.Span

// Neighboring positions that all have the same depth: `Run { span, depth }`.
pub type Run = spans.Run

// Every position that a span can contain, which is each Int but the greatest.
pub const whole_line: Span = spans.whole_line

// A number of spans over a position.
pub type Depth = Int where it >= 0

// A required depth for every position. Make one with `Demand(stretches)`, from a list of Runs.
pub type Demand = demands.Demand

// Refers to a span that was added to a Line, there and in later copies of it. Every line counts its
// serials from 0, so a handle holds its span too, or it could find an unrelated one elsewhere.
pub type Handle { serial: Int, span: Span }

Handle is Equal

// The handle's span isn't on the line, usually because it has been withdrawn.
pub data NotLive {}

NotLive is Shown {
  fn text(self) -> Text { "that span isn't on the line" }
}

type SpansBySerial = Map<Int, Span>

pub type Line {
  live: SpansBySerial,
  pinned: Set<Int>,  // The serials of the live spans that are pinned.
  peak_size: Size,   // The most spans that `live` has held since it last gave up its spare room.
  depths: Tree,
  next_serial: Int,
}
  claim @depths.is_whole()
  claim every position: Int { @depths.depth(position) == spans_over(@live, position) }
  claim every serial, _ in @live { serial < @next_serial }
  claim every serial in @pinned { @live.has(serial) }
  claim every method except [add] { @next_serial == old @next_serial }
  // A withdrawn handle never refers to a span again.
  claim every method {
    every handle: Handle {
      if (old self).has_withdrawn(handle) { @has_withdrawn(handle) }
    }
  }
  // A pinned span stays live and pinned, and no other gains a pin. The three calls that are left
  // out claim the same of every handle but the one that they're given.
  claim every method except [pin, unpin, withdraw] { @has_same_pins(old self) }

// What depth means. The calls' claims are all in terms of this.
spec fn spans_over(live: SpansBySerial, position: Int) -> Int {
  live.values().count(span => span.start <= position < span.end)
}

// The number of branches on the tree's longest path.
spec fn Line.height(self) -> Int { @depths.height() }

// A path has at most one branch for each bit of a position, as proofs/ends.stet shows.
const max_height = 64

pub fn Line.new() -> Line {
  claim never panics
  claim result.span_count() == 0 and result.next_serial == 0

  Line { live: Map(), pinned: Set(), peak_size: 0, depths: Tree.new(), next_serial: 0 }
}

// What it means for a handle's span to be on a line.
spec fn is_live(live: SpansBySerial, handle: Handle) -> Bool {
  live.get(handle.serial) == handle.span
}

spec fn Line.has_withdrawn(self, handle: Handle) -> Bool {
  handle.serial < @next_serial and not is_live(@live, handle)
}

// Whether no span has come or gone, unless it's this handle's.
spec fn Line.has_same_spans_except(self, handle: Handle, was: Line) -> Bool {
  every other: Handle {
    other == handle or is_live(@live, other) == is_live(was.live, other)
  }
}

// The number of live spans.
pub fn Line.span_count(self) -> Size { @live.size }

// Returns none if the span isn't on the line.
pub fn Line.get(self, handle: Handle) -> Span? {
  claim never panics
  claim if is_live(@live, handle) { result == handle.span } else { result is none }

  if @live.get(handle.serial) == handle.span { handle.span } else { none }
}

// Whether these handles are in the order that their spans were added in, with none repeated.
spec fn are_oldest_first(handles: [Handle]) -> Bool {
  every j in 0..handles.size, i in 0..j { handles[i].serial < handles[j].serial }
}

// The handles of the live spans, oldest first.
pub fn Line.handles(self) -> List<Handle> {
  claim never panics
  claim every handle: Handle { result.has(handle) == is_live(@live, handle) }
  claim are_oldest_first(result) and result.size == @span_count()

  var handles = @live.map((serial, span) => Handle { serial, span })
  handles.sort_by_int(handle => handle.serial)
  handles
}

// Adds a span, and returns a handle that this line has never returned before.
pub fn Line.add(edit self, span: Span) -> Handle {
  claim never panics except [count_up, "deep recursion"]
  claim result.serial == old @next_serial and @next_serial == result.serial + 1
  claim branches_entered() <= 2 * (old self).height() + 1
  claim result.span == span and is_live(@live, result) and not is_live(old @live, result)
  claim @has_same_spans_except(result, old self)
  claim every earlier, _ in old @live { earlier < result.serial }

  proof tree.depths_bound_summary(@depths, @live.size)
  handle = Handle { serial: @next_serial, span }
  count_up(edit @next_serial)
  @live[handle.serial] = span
  @peak_size = max(@peak_size, @live.size)
  @depths.deepen(span, 1)
  handle
}

// This overflows after 2^63 adds. It's a function so that `add` can allow that panic and no other.
fn count_up(edit serial: Int) { serial += 1 }

// Takes a span off the line, even if it's pinned, and returns it.
pub fn Line.withdraw(edit self, handle: Handle) -> Span fails NotLive {
  claim never panics except ["deep recursion"]
  claim branches_entered() <= 2 * (old self).height() + 1
  claim succeeds == is_live(old @live, handle)
  claim if succeeds {
    result == handle.span and not is_live(@live, handle)
  } else {
    identical(self, old self)
  }

  claim @has_same_spans_except(handle, old self)
  claim @has_same_pins_except(handle, old self)

  proof tree.depths_bound_summary(@depths, @live.size)
  span = @get(handle) else fail NotLive {}
  @live.swap_remove(handle.serial)
  @pinned.swap_remove(handle.serial)
  @depths.deepen(span, -1)

  // A Map never shrinks by itself. Shrinking visits every span, so it waits until most have gone.
  if @live.size < @peak_size / 4 {
    @live.shrink_to_fit()
    @pinned.shrink_to_fit()
    @peak_size = @live.size
  }

  span
}

// Whether these spans were live and have gone, and the rest are as they were.
spec fn has_lost_only(now: SpansBySerial, was: SpansBySerial, gone: [Handle]) -> Bool {
  every handle: Handle {
    if gone.has(handle) {
      is_live(was, handle) and not is_live(now, handle)
    } else {
      is_live(now, handle) == is_live(was, handle)
    }
  }
}

// How many of these handles' spans contain a position.
spec fn handles_over(handles: [Handle], position: Int) -> Int {
  handles.count(handle => handle.span.start <= position < handle.span.end)
}

// The same count, of just those that are newer than a given handle.
spec fn newer_over(handles: [Handle], than: Handle, position: Int) -> Int {
  handles.count(
    handle => handle.serial > than.serial and handle.span.start <= position < handle.span.end
  )
}

// A withdrawal can make the tree higher, by parting ends that touched. So a call that makes several
// has to allow for the greatest height in each.
const max_branches_to_withdraw = 2 * max_height + 1

// Withdraws the spans that `trim` or `clear` has chosen.
fn Line.withdraw_each(edit self, handles: [Handle]) {
  proved require handles.all_distinct(handle => handle.serial)
  proved require every handle in handles { is_live(@live, handle) and not @has_pinned(handle) }
  claim branches_entered() <= max_branches_to_withdraw * handles.size
  claim has_lost_only(@live, old @live, handles)
  claim every position: Int {
    spans_over(@live, position) == spans_over(old @live, position) - handles_over(handles, position)
  }

  for index, handle in handles {
    invariant branches_entered() <= max_branches_to_withdraw * index

    // Only the spans so far have gone, so the next is still live.
    invariant has_lost_only(@live, old @live, handles[..index])

    // None of them was pinned.
    invariant @has_same_pins(old self)

    // Each took 1 from the depth of its own positions.
    invariant every position: Int {
      spans_over(@live, position)
        == spans_over(old @live, position) - handles_over(handles[..index], position)
    }

    proof no_path_has_more_than_64_branches(self)
    _ = @withdraw(handle) catch _ { never }
  }
}
