// A caller's mistakes, which have to be stopped and not answered.

import coverage { Demand, Line, Run, Span, whole_line }
import json
import runtime
import sim
import tasks

// The kind of check that made `work` panic, or none if it finished.
fn stopped_by(work: concurrent fn()) -> Text? {
  sim.allow_panics(1)
  tasks.isolated(work) catch _ { return runtime.last_stop()?.kind }
  none
}

test "a span can't be made with its ends the wrong way round" {
  (start, end) = each((5, 4), (0, -1), (whole_line.end, whole_line.start))
  expect stopped_by(() => _ = Span(start, end)) == "Requires"
}

test "a span can't be written out with its ends the wrong way round" {
  end = each(4, whole_line.start)
  expect stopped_by(() => _ = Span { start: 5, end }) == "Where"
}

test "a span's end can't be moved back past its start" {
  end = each(4, whole_line.start)
  stop = stopped_by(() => {
    var span = Span(5, 9), line = Line()
    span.end = end
    _ = line.add(span)
  })

  expect stop == "Where"
}

// The calls that take a required depth.
type Call =
  | covered_length
  | next_thin
  | thin_stretches
  | exposed_by
  | is_spare
  | individually_spare
  | withdraw_spares

fn Call.make(self, required: Int) {
  var line = Line()
  handle = line.add(Span(0, 10))
  match self {
    :covered_length => _ = line.covered_length(required)
    :next_thin => _ = line.next_thin(required, whole_line)
    :thin_stretches => _ = line.thin_stretches(required, whole_line)
    :exposed_by => expect line.exposed_by(handle, required) succeeds
    :is_spare => expect line.is_spare(handle, required) succeeds
    :individually_spare => _ = line.individually_spare(required)
    :withdraw_spares => _ = line.withdraw_spares(required)
  }
}

test "every call stops at a negative required depth" {
  (call, required) = (each(Call.all), each(-1, Int.min_value()))
  expect stopped_by(() => call.make(required)) == "Where"
}

test "every call takes the least and the greatest required depth" {
  each(Call.all).make(each(0, Int.max_value()))
}

test "a demand stops at a negative depth, even in a stretch that's empty or hidden" {
  stretch = Run { span: Span(5, each(5, 8, 20)), depth: each(-1, Int.min_value()) }
  expect stopped_by(() => _ = Demand([Run { span: Span(0, 10), depth: 2 }, stretch])) == "Requires"
}

test "a run with a negative depth can be read from JSON, but a demand stops at it" {
  stretch = json.decode<Run>(`{"span":{"start":5,"end":8},"depth":-1}`)
  expect stretch.depth == -1
  expect stopped_by(() => _ = Demand([stretch])) == "Requires"
}
