// Meets demands of 200,000 stretches with a million spans, and prints how long each call takes. It
// fails if an answer is wrong, or a call is far too slow.

import coverage { Demand, Line, Run, Span }
import random
import ./harness { Timer, confirm }
import /tests/helpers { line_of, run }

const span_count = 1_000_000
const stretch_count = 200_000

// This allows for a slow machine. A call that paired each span with each stretch would take longer.
const timer = Timer { limit: 30s }

data Outcome { shortfalls: List<Run>, left: List<Span> }

fn exercise(name: Str, spans: [Span], stretches: [Run]) -> Outcome {
  Console.print(name)
  var line = line_of(spans)
  demand = timer.once("Demand", () => Demand(stretches))
  shortfalls = timer.once("shortfalls", () => line.shortfalls(demand))
  gone = timer.once("trim", () => line.trim(demand))
  confirm(gone.size + line.span_count() == spans.size, "trim")
  confirm(line.shortfalls(demand) == shortfalls, "trim")
  Outcome { shortfalls, left: line.handles().filter_map(handle => line.get(handle)) }
}

fn spans_across_many_stretches() {
  spans = List.filled_by(span_count, i => Span(i, i + span_count))
  light = List.filled_by(stretch_count, j => run(10 * j, 10 * j + 5, 2))
  met = exercise("each span crosses half of the stretches", spans, light)
  confirm(met.shortfalls == [run(0, 1, 1)], "shortfalls")
  confirm(met.left.size == 4 and met.left[..2] == spans[..2], "trim")

  heavy = light.map(stretch => Run { ..stretch, depth: Int.max_value() })
  unmet = exercise("the same, at the greatest depth", spans, heavy)
  confirm(unmet.shortfalls.size == 5 * stretch_count, "shortfalls")
  confirm(unmet.left == spans, "trim")
}

fn sparing_long_spans() {
  Console.print("asking about spans that each cross half of the stretches")
  var line = Line()
  handles = List.filled_by(span_count, i => line.add(Span(i, i + span_count)))
  light = List.filled_by(stretch_count, j => run(10 * j, 10 * j + 5, 2))

  // Every span covers 999,999.
  needs_all = Demand(light + [run(999_999, 1_000_000, 1_000_000)])
  confirm(not line.is_spare_against(handles[500_000], needs_all), "is_spare_against")
  needs_all_but_one = Demand(light + [run(999_999, 1_000_000, 999_999)])
  confirm(line.is_spare_against(handles[500_000], needs_all_but_one), "is_spare_against")

  demand = Demand(light)
  needed = handles[..2]
  timer.for_each("is_spare_against", handles, handle => {
    confirm(line.is_spare_against(handle, demand) != needed.has(handle), "is_spare_against")
  })
}

fn nested_stretches() {
  outcome = exercise(
    "all the stretches overlap, and so do all the spans",
    List.filled_by(span_count, i => Span(-i, i + 1)),
    List.filled_by(stretch_count, j => run(-j, j + 1, 2 * (stretch_count - j))),
  )

  confirm(outcome.shortfalls.is_empty(), "shortfalls")
  confirm(outcome.left.size == 2 * stretch_count, "trim")
}

fn huge_span(edit rng: random.Rng) -> Span { Span(-1 - rng.below(1 << 62), rng.below(1 << 62)) }

fn random_places() {
  var rng = random.new(1)
  spans = List.filled_by(span_count, _ => huge_span(edit rng))
  stretches =
    List.filled_by(stretch_count, _ => Run { span: huge_span(edit rng), depth: rng.below(100_000) })
  _ = exercise("huge spans and stretches at random places", spans, stretches)
}

fn main() {
  spans_across_many_stretches()
  sparing_long_spans()
  nested_stretches()
  random_places()
}
