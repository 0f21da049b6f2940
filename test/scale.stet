// Piles many spans on a line, checks its reports against a sweep over their sorted ends, and prints
// how long each call takes. It fails if one is far too slow. An argument sets the number of spans.

import coverage { Handle, Line, Span, whole_line }
import random
import ./harness { Timer, confirm }

// The number of positions at each depth, from 0 to the greatest.
fn lengths_by_depth(spans: [Span]) -> List<u64> {
  var ends = spans.map(span => (span.start, 1)) + spans.map(span => (span.end, -1))
  ends.sort_by_int(end => end.0)
  ends.push((whole_line.end, 0))

  var lengths = List<u64>(), position = whole_line.start, depth = 0
  for (next, change) in ends {
    if next > position {
      lengths.grow_to(depth + 1, 0)
      lengths[depth] += u64(i128(next) - i128(position))
    }

    position = next
    depth += change
  }

  lengths
}

fn exercise(name: Str, spans: [Span]) {
  Console.print("{spans.size} {name}")
  start = Clock.monotonic()
  lengths = lengths_by_depth(spans)

  // The limit goes by the sweep, so that it suits any machine. A call for each span takes as long
  // as about 20 sweeps in all, and would take thousands if each call read the whole tree.
  timer = Timer { limit: (Clock.monotonic() - start) * 300 + 2s }
  greatest = lengths.size - 1
  required = greatest.ceil_div(2)

  var line = Line(), handles = List<Handle>()
  handles.reserve(spans.size)
  timer.for_each("add", spans, span => handles.push(line.add(span)))
  confirm(line.deepest()?.depth == greatest, "deepest")
  confirm(line.covered_length() == lengths[1..].sum(), "covered_length")

  covered = timer.once("covered_length({required})", () => line.covered_length(required))
  confirm(covered == lengths[required..].sum(), "covered_length")
  thin = timer.once("thin_stretches", () => line.thin_stretches(required, whole_line))
  confirm(thin.sum(span => span.length()) == lengths[..required].sum(), "thin_stretches")

  var profiled = List.filled(lengths.size, u64(0))
  for run in timer.once("profile", () => line.profile()) {
    profiled[run.depth] += run.span.length()
  }

  confirm(profiled == lengths, "profile")

  timer.for_each("covered_length(1, span)", spans, span => {
    confirm(line.covered_length(1, span) == span.length(), "covered_length")
  })

  timer.for_each("covered_length(1, from a span on)", spans, span => {
    onward = Span(span.start, whole_line.end)
    confirm(line.covered_length(1, onward) >= span.length(), "covered_length")
  })

  timer.for_each("deepest(span)", spans, span => {
    confirm(line.deepest(span) is some(run) and span.contains(run.span.start), "deepest")
  })

  timer.for_each("next_thin(1, span)", spans, span => {
    confirm(line.next_thin(1, span) is none, "next_thin")
  })

  var spare = List<Handle>()
  timer.for_each("exposed_by", handles, handle => {
    if line.exposed_by(handle, 1).is_empty() { spare.push(handle) }
  })

  listed = timer.once("individually_spare", () => line.individually_spare(1))
  confirm(listed == spare, "individually_spare")

  _ = timer.once("withdraw_spares", () => line.withdraw_spares(required))
  confirm(line.thin_stretches(required, whole_line) == thin, "withdraw_spares")

  left = line.handles()
  timer.for_each("withdraw", left, handle => _ = line.withdraw(handle))
  confirm(line.profile() == Line().profile(), "withdraw")
}

fn main() -> u8 {
  argument: Int? = if Env.args() is [word, ..] { word.to_int() } else { 50_000 }
  count = argument else 0
  if count < 1 {
    Log.line("the number of spans has to be a whole number above 0")
    return 2
  }

  var rng = random.new(1)
  exercise("reads, about 30 deep", List.filled_by(count, _ => {
    start = rng.below(5 * count)
    Span(start, start + 150)
  }))

  exercise("huge spans", List.filled_by(count, _ => {
    start = rng.below(1 << 62) - (1 << 62)
    Span(start, start + 1 + rng.below(1 << 62))
  }))

  exercise("nested spans", List.filled_by(count, i => Span(-i, i + 1)))
  exercise("separate spans", List.filled_by(count, i => Span(3 * i, 3 * i + 2)))
  0
}
