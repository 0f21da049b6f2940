// What the large tests share: failing at a wrong answer, and timing calls against a limit.

pub data WrongAnswer { about: Text }
pub data TooSlow { label: Text, took: Duration, limit: Duration }

pub fn confirm(is_right: Bool, about: Str) {
  if not is_right { fail WrongAnswer { about } }
}

// Each thing that's timed gets the whole limit.
pub data Timer { limit: Duration }

// Does some work, and prints how long it took.
pub fn Timer.once<T, E>(self, label: Str, work: fn() -> T fails E) -> T fails E | TooSlow {
  start = Clock.monotonic()
  answer = work()
  Console.print("  {label}: {@time_since(start, label).micros().with_commas()} µs")
  answer
}

// Makes a call for each item, and prints their average time. The limit is on all of them together.
pub fn Timer.for_each<T, E>(self, label: Str, items: [T], call: fn(T) fails E) fails E | TooSlow {
  start = Clock.monotonic()
  var took = 0s

  // Slow calls could take an hour in all, so this looks at the time as it goes. It does so between
  // batches, since reading the clock costs as much as a quick call.
  for batch in items.chunks(1000) {
    for item in batch { call(item) }
    took = @time_since(start, label)
  }

  Console.print("  {label}: {(took.micros() * 1000 / items.size).with_commas()} ns a call")
}

// Fails if the time is over the limit.
fn Timer.time_since(self, start: MonotonicTime, label: Str) -> Duration {
  took = Clock.monotonic() - start
  if took > @limit { fail TooSlow { label, took, limit: @limit } }
  took
}
