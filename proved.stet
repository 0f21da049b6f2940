// Laws about several calls, stated as a user of the package would see them. This file is only here
// for its proofs.

import json
import ./coverage { Depth, Handle, Line, Run, Span }

// Withdrawing a span exactly undoes adding it.
pub fn add_then_withdraw(edit line: Line, span: Span) -> Span {
  claim succeeds and result == span
  claim every handle: Handle { line.get(handle) == (old line).get(handle) }
  claim every position: Int { line.depth_at(position) == (old line).depth_at(position) }

  handle = line.add(span)
  line.withdraw(handle)
}

// A handle never finds a different span from the one that it was made for, on any line at all.
pub fn add_then_look_elsewhere(edit line: Line, span: Span, elsewhere: Line) -> Span? {
  claim result is none or result == span

  elsewhere.get(line.add(span))
}

// Spans that touch cover each position once between them, with no overlap and no gap.
pub fn add_touching(edit line: Line, early: Span, late: Span) {
  require early.end == late.start

  claim every position: Int {
    line.depth_at(position)
      == (old line).depth_at(position) + Int(early.start <= position < late.end)
  }

  _ = line.add(early)
  _ = line.add(late)
}

// A span is called spare exactly when really withdrawing it leaves the required depth.
pub fn ask_then_withdraw(edit line: Line, handle: Handle, required: Depth) -> Bool {
  claim if (old line).get(handle) is some(span) {
    succeeds
      and result == every position in span.start..span.end { line.depth_at(position) >= required }
  }

  was_spare = line.is_spare(handle, required)
  _ = line.withdraw(handle)
  was_spare
}

// A span or a run that's written as JSON reads back equal.
pub proof fn write_then_read(span: Span, run: Run) {
  claim json.try_decode<Span>(json.encode(span)) == span
  claim json.try_decode<Run>(json.encode(run)) == run
}

// No text reads as a reversed span, by itself or in a run.
pub proof fn read_any_text(text: Str) {
  claim if json.try_decode<Span>(text) is some(span) { span.start <= span.end }
  claim if json.try_decode<Run>(text) is some(run) { run.span.start <= run.span.end }
}
