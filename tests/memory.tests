// How much memory a line holds, as the runtime counts it.

import coverage { Handle, Line, Span, whole_line }
import runtime
import tasks

fn bytes_left() -> Int {
  runtime.read(:memory_left) else panic("this task has a memory limit")
}

// The memory that's still in use when `make` has returned its line.
fn bytes_held(make: concurrent fn() -> Line) -> Int {
  tasks.isolated(limits: tasks.Limits { memory: 1 << 28 }, () => {
    before = bytes_left()
    line = make()
    (before - bytes_left(), line)
  }).0
}

// Pins have a table of their own, which shrinks when that of the spans does.
fn most_bytes_for(span_count: Int, has_had_pins: Bool = false) -> Int {
  1024 + span_count * if has_had_pins { 950 } else { 600 }
}

fn pile(count: Int) -> Line {
  var line = Line()
  for i in 0..count { _ = line.add(Span(4 * i, 4 * i + 13)) }
  line
}

test "a line that's emptied gives its memory back" {
  emptied = bytes_held(() => {
    var line = pile(5000)
    _ = line.withdraw_spares(0)
    line
  })

  expect bytes_held(() => pile(5000)) > 100_000
  expect emptied <= most_bytes_for(0)
}

test "a line that's cleared gives its memory back" {
  cleared = bytes_held(() => {
    var line = pile(5000)
    _ = line.clear(whole_line)
    line
  })

  expect cleared <= most_bytes_for(0)
}

type Count = Int where 0 <= it <= 1000

type Wave =
  | add(Count)
  | keep_oldest(u8)
  | keep_newest(u8)
  | withdraw_spares(u8)
  | clear_up_to(Count)
  | use_a_copy
  | pin_all

fn Wave.apply(self, edit line: Line) {
  handles = line.handles()
  match self {
    :add(count) => for i in 0..count { _ = line.add(Span(i, i + count)) }
    :keep_oldest(kept) => withdraw_each(edit line, handles.last_items(max(handles.size - kept, 0)))
    :keep_newest(kept) => withdraw_each(edit line, handles.first_items(max(handles.size - kept, 0)))
    :withdraw_spares(required) => _ = line.withdraw_spares(required)
    :clear_up_to(end) => _ = line.clear(Span(0, end))
    :use_a_copy => line = copy line
    :pin_all => pin_all(edit line)
  }
}

fn withdraw_each(edit line: Line, handles: [Handle]) {
  for handle in handles { expect line.withdraw(handle) succeeds }
}

fn pin_all(edit line: Line) {
  for handle in line.handles() { expect line.pin(handle) succeeds }
}

fn line_after(waves: [Wave]) -> Line {
  var line = Line()
  for wave in waves { wave.apply(edit line) }
  line
}

test "a line's memory goes by its live spans, whatever it held before" (waves: List<Wave>) {
  expect bytes_held(() => line_after(waves))
    <= most_bytes_for(line_after(waves).span_count(), waves.has(:pin_all))
}

test "a line whose table has just grown stays within its limit all the way down" {
  (count, is_pinned) = (each(17, 65, 257, 513), each(false, true))
  for kept in 0..=count {
    held = bytes_held(() => {
      var line = pile(count)
      if is_pinned { pin_all(edit line) }
      withdraw_each(edit line, line.handles()[kept..])
      line
    })

    expect held <= most_bytes_for(kept, is_pinned)
  }
}
