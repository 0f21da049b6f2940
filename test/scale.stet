// Piles many spans on a line, checks its reports against a sweep over their sorted ends, and prints
// how long each call takes. An argument sets the number of spans.

import coverage { Line, Span, whole_line }
import random

data WrongAnswer { call: Text }

fn confirm(is_right: Bool, call: Str) {
  if not is_right { fail WrongAnswer { call } }
}

fn timed<T, E>(label: Str, calls: Int, work: fn() -> T fails E) -> T fails E {
  start = Clock.monotonic()
  answer = work()
  Console.print(
    "  {label}: {((Clock.monotonic() - start).micros() * 1000 / calls).with_commas()} ns a call"
  )
  answer
}

// The number of positions at each depth, from 0 to the greatest.
fn lengths_by_depth(spans: [Span]) -> List<u64> {
  var ends = spans.map(span => (span.start, 1)) + spans.map(span => (span.end, -1))
  ends.sort_by_int(end => end.0)
  ends.push((whole_line.end, 0))

  var lengths = List<u64>(), position = whole_line.start, depth = 0
  for (next, change) in ends {
    if next > position {
      lengths.grow_to(depth + 1, 0)
      lengths[depth] += u64(i128(next) - i128(position))
    }

    position = next
    depth += change
  }

  lengths
}

fn exercise(name: Str, spans: [Span]) {
  Console.print("{spans.size} {name}")
  lengths = lengths_by_depth(spans)
  greatest = lengths.size - 1
  required = greatest.ceil_div(2)

  var line = Line()
  handles = timed("add", spans.size, () => spans.map(span => line.add(span)))
  confirm(line.deepest()?.depth == greatest, "deepest")
  confirm(line.covered_length() == lengths[1..].sum(), "covered_length")

  covered = timed("covered_length({required})", 1, () => line.covered_length(required))
  confirm(covered == lengths[required..].sum(), "covered_length")
  thin = timed("thin_stretches", 1, () => line.thin_stretches(required, whole_line))
  confirm(thin.sum(span => span.length()) == lengths[..required].sum(), "thin_stretches")

  var profiled = List.filled(lengths.size, u64(0))
  for run in timed("profile", 1, () => line.profile()) { profiled[run.depth] += run.span.length() }
  confirm(profiled == lengths, "profile")

  timed(
    "covered_length(1, span)",
    spans.size,
    () => for span in spans {
      confirm(line.covered_length(1, span) == span.length(), "covered_length")
    },
  )
  timed(
    "deepest(span)",
    spans.size,
    () => for span in spans {
      confirm(line.deepest(span) is some(run) and span.contains(run.span.start), "deepest")
    },
  )
  timed(
    "next_thin(1, span)",
    spans.size,
    () => for span in spans { confirm(line.next_thin(1, span) is none, "next_thin") },
  )

  spare = timed(
    "exposed_by",
    spans.size,
    () => handles.filter(handle => line.exposed_by(handle, 1).is_empty()),
  )
  listed = timed("individually_spare", 1, () => line.individually_spare(1))
  confirm(listed == spare, "individually_spare")

  _ = timed("withdraw_spares", 1, () => line.withdraw_spares(required))
  confirm(line.thin_stretches(required, whole_line) == thin, "withdraw_spares")

  left = line.handles()
  timed("withdraw", left.size, () => for handle in left { _ = line.withdraw(handle) })
  confirm(line.profile() == Line().profile(), "withdraw")
}

fn main() -> u8 {
  argument: Int? = if Env.args() is [word, ..] { word.to_int() } else { 50_000 }
  count = argument else 0
  if count < 1 {
    Log.line("the number of spans has to be a whole number above 0")
    return 2
  }

  var rng = random.new(1)
  exercise("reads, about 30 deep", List.filled_by(count, _ => {
    start = rng.below(5 * count)
    Span(start, start + 150)
  }))

  exercise("huge spans", List.filled_by(count, _ => {
    start = rng.below(1 << 62) - (1 << 62)
    Span(start, start + 1 + rng.below(1 << 62))
  }))

  exercise("nested spans", List.filled_by(count, i => Span(-i, i + 1)))
  exercise("separate spans", List.filled_by(count, i => Span(3 * i, 3 * i + 2)))
  0
}
