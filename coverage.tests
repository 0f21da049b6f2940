// What a Line keeps, which its users can't see.

// With so few positions, spans often share an end, or cancel each other's.
type End = Int where -4 <= it <= 4
type Required = Int where 1 <= it <= 3
type Change = add(End, End) | withdraw(u8) | withdraw_spares(Required) | clear(End, End)

fn Line.apply(edit self, change: Change) {
  match change {
    :add(a, b) => _ = @add(Span(min(a, b), max(a, b)))
    :withdraw(pick) => if @span_count() > 0 { _ = @withdraw(@handles()[Int(pick) % @span_count()]) }
    :withdraw_spares(required) => _ = @withdraw_spares(required)
    :clear(a, b) => _ = @clear(Span(min(a, b), max(a, b)))
  }
}

test "a line's tree is that of its live spans alone" (
  pile: List<(End, End)>,
  changes: List<Change>,
) {
  var line = Line()
  for change in pile.map(((a, b)) => Change.add(a, b)) + changes {
    line.apply(change)
    var fresh = Tree.new()
    for _, span in line.live { fresh.deepen(span, 1) }
    expect line.depths == fresh
  }

  _ = line.withdraw_spares(0)
  expect line.depths == Tree.new()
}
