// Pins, which keep a span from being spared, trimmed or cleared away.

part of coverage

spec fn Line.has_pinned(self, handle: Handle) -> Bool {
  is_live(@live, handle) and @pinned.has(handle.serial)
}

// Whether no pin has changed.
spec fn Line.has_same_pins(self, was: Line) -> Bool {
  every handle: Handle { @has_pinned(handle) == was.has_pinned(handle) }
}

// Whether no pin has changed, unless it's this handle's.
spec fn Line.has_same_pins_except(self, handle: Handle, was: Line) -> Bool {
  every other: Handle {
    other == handle or @has_pinned(other) == was.has_pinned(other)
  }
}

// Keeps a span on the line until it's unpinned, or withdrawn by its own handle.
pub fn Line.pin(edit self, handle: Handle) fails NotLive {
  claim never panics
  claim succeeds == is_live(@live, handle)
  claim succeeds == @has_pinned(handle)
  claim identical(self, Line { ..old self, pinned: @pinned })
  claim @has_same_pins_except(handle, old self)

  if @get(handle) is none { fail NotLive {} }
  @pinned.add(handle.serial)
}

// Takes away a span's pin, if it has one.
pub fn Line.unpin(edit self, handle: Handle) fails NotLive {
  claim never panics
  claim succeeds == is_live(@live, handle)
  claim not @has_pinned(handle)
  claim identical(self, Line { ..old self, pinned: @pinned })
  claim @has_same_pins_except(handle, old self)

  if @get(handle) is none { fail NotLive {} }
  @pinned.swap_remove(handle.serial)
}

pub fn Line.is_pinned(self, handle: Handle) -> Bool fails NotLive {
  claim never panics
  claim succeeds == is_live(@live, handle)
  claim if succeeds { result == @has_pinned(handle) }

  if @get(handle) is none { fail NotLive {} }
  @pinned.has(handle.serial)
}
