// How much memory a line holds, as the runtime counts it.

import coverage { Line, Span }
import runtime
import tasks

fn bytes_left() -> Int {
  runtime.read(:memory_left) else panic("this task has a memory limit")
}

// The memory that's still in use when `make` has returned its line.
fn bytes_held(make: concurrent fn() -> Line) -> Int {
  tasks.isolated(limits: tasks.Limits { memory: 1 << 28 }, () => {
    before = bytes_left()
    line = make()
    (before - bytes_left(), line)
  }).0
}

fn pile(count: Int) -> Line {
  var line = Line()
  for i in 0..count { _ = line.add(Span(4 * i, 4 * i + 13)) }
  line
}

test "a line that's emptied gives its memory back" {
  emptied = bytes_held(() => {
    var line = pile(5000)
    _ = line.withdraw_spares(0)
    line
  })

  expect bytes_held(() => pile(5000)) > 100_000
  expect emptied <= 1024
}
