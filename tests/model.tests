// Compares a Line with a plain list of spans, whose depths are counted afresh for every question.
//
// Every span and window starts and ends at one of a few marks, so they often touch and tie. The
// positions between two neighboring marks are a cell, and always share a depth.

import coverage { Demand, Handle, Line, NotLive, Run, Span }

type Mark = Int where 0 <= it <= 11
type Spacing = adjacent | uneven | extreme

fn Spacing.marks(self) -> List<Int> {
  (low, high) = (Int.min_value(), Int.max_value())
  match self {
    :adjacent => List.filled_by(12, i => i - 4)
    :uneven => [-900, -65, -64, 3, 7, 8, 100, 127, 128, 1000, 4097, 1 << 40]
    :extreme => [
      low,
      low + 1,
      low + 2,
      low / 2,
      -1,
      0,
      1,
      1 << 32,
      1 << 62,
      high - 2,
      high - 1,
      high,
    ]
  }
}

type Model { marks: List<Int>, live: List<(Handle, Span)> = [], pins: List<Handle> = [] }

fn Model.span(self, a: Int, b: Int) -> Span { Span(@marks[min(a, b)], @marks[max(a, b)]) }

fn Model.has(self, handle: Handle) -> Bool { @live.any(entry => entry.0 == handle) }

fn Model.depth_at(self, position: Int) -> Int {
  @live.count(((_, span)) => span.start <= position < span.end)
}

fn Model.without(self, handle: Handle) -> Model {
  Model { ..self, live: @live.filter(entry => entry.0 != handle) }
}

// These three make a call on both the line and the model, and check how the line's call ends.
fn Model.check_withdraw(edit self, edit line: Line, handle: Handle) {
  if @live.find_where(entry => entry.0 == handle) is some(index) {
    expect line.withdraw(handle) == @live.remove(index).1
  } else {
    expect line.withdraw(handle) fails NotLive {}
  }
}

fn Model.check_pin(edit self, edit line: Line, handle: Handle) {
  if @has(handle) {
    expect line.pin(handle) succeeds
    @pins.push(handle)
  } else {
    expect line.pin(handle) fails NotLive {}
  }
}

fn Model.check_unpin(edit self, edit line: Line, handle: Handle) {
  if @has(handle) {
    expect line.unpin(handle) succeeds
    @pins.retain(pinned => pinned != handle)
  } else {
    expect line.unpin(handle) fails NotLive {}
  }
}

// Chooses among all the handles so far, whether or not they're still live.
type Pick = u8

fn picked(issued: [Handle], pick: Pick) -> Handle? {
  if issued.is_empty() { none } else { issued[Int(pick) % issued.size] }
}

type Change = add(Mark, Mark) | withdraw(Pick) | pin(Pick) | unpin(Pick)

// The line starts with a pile of spans, since changes alone would leave it nearly empty.
type History { spacing: Spacing, pile: List<(Mark, Mark)>, changes: List<Change> }

fn History.replay(self) -> (Line, Model) {
  var line = Line(), model = Model { marks: @spacing.marks() }, issued = List<Handle>()
  for change in @pile.map(((a, b)) => Change.add(a, b)) + @changes {
    match change {
      :add(a, b) => {
        handle = line.add(model.span(a, b))
        expect not issued.has(handle)
        issued.push(handle)
        model.live.push((handle, model.span(a, b)))
      }
      :withdraw(pick) => if picked(issued, pick) is some(handle) {
        model.check_withdraw(edit line, handle)
      }
      :pin(pick) => if picked(issued, pick) is some(handle) { model.check_pin(edit line, handle) }
      :unpin(pick) => if picked(issued, pick) is some(handle) {
        model.check_unpin(edit line, handle)
      }
    }
  }

  (line, model)
}

test "the pins match the model" (history: History) {
  (line, model) = history.replay()
  for (handle, _) in model.live { expect line.is_pinned(handle) == model.pins.has(handle) }
}

test "the live spans and their depths match the model" (history: History, anywhere: Int) {
  (line, model) = history.replay()
  expect line.span_count() == model.live.size
  expect line.handles() == model.live.map(entry => entry.0)
  for (handle, span) in model.live { expect line.get(handle) == span }
  for position in model.marks + model.marks[1..].map(mark => mark - 1) + [anywhere] {
    expect line.depth_at(position) == model.depth_at(position)
  }
}

fn Model.windows(self) -> List<Span> {
  var windows = List<Span>()
  for end in 0..@marks.size {
    for start in 0..=end { windows.push(@span(start, end)) }
  }

  windows
}

fn Model.cells(self, window: Span) -> List<Run> {
  marks = @marks.filter(mark => window.start <= mark <= window.end)
  List.filled_by(marks.size - 1, i => Run {
    span: Span(marks[i], marks[i + 1]),
    depth: @depth_at(marks[i]),
  })
}

// Joins the cells that touch and have the same depth.
fn merged(cells: [Run]) -> List<Run> {
  var runs = List<Run>()
  for cell in cells {
    if runs.last() is some(last) and last.span.end == cell.span.start and last.depth == cell.depth {
      runs[runs.size - 1].span.end = cell.span.end
    } else {
      runs.push(cell)
    }
  }

  runs
}

test "every window's profile matches the model" (history: History) {
  (line, model) = history.replay()
  for window in model.windows() { expect line.profile(window) == merged(model.cells(window)) }
}

// The required depths at which some answer can change.
fn Model.depths_to_try(self) -> Set<Int> {
  var depths = Set.of([0, 1, Int.max_value()])
  for mark in @marks {
    depth = @depth_at(mark)
    depths.extend([max(depth - 1, 0), depth, depth + 1])
  }

  depths
}

test "every covered length matches the model" (history: History) {
  (line, model) = history.replay()
  depths = model.depths_to_try()
  for window in model.windows() {
    cells = model.cells(window)
    for at_least in depths {
      var length: i128 = 0
      for cell in cells {
        if cell.depth >= at_least { length += i128(cell.span.end) - i128(cell.span.start) }
      }

      expect i128(line.covered_length(at_least, window)) == length
    }
  }
}

fn thin_stretches(cells: [Run], required: Int) -> List<Span> {
  thin = cells.filter(cell => cell.depth < required)
  merged(thin.map(cell => Run { ..cell, depth: 0 })).map(run => run.span)
}

test "every thin stretch matches the model" (history: History) {
  (line, model) = history.replay()
  depths = model.depths_to_try()
  for window in model.windows() {
    cells = model.cells(window)
    for required in depths {
      expected = thin_stretches(cells, required)
      expect line.thin_stretches(required, window) == expected
      expect line.next_thin(required, window) == expected.first()
    }
  }
}

test "every window's deepest run matches the model" (history: History) {
  (line, model) = history.replay()
  for window in model.windows() {
    runs = merged(model.cells(window))
    expect line.deepest(window)
      == runs.first_where(run => run.depth > 0 and runs.all(other => other.depth <= run.depth))
  }
}

// Really takes the span away, and looks at what's left.
fn Model.exposed_by(self, handle: Handle, span: Span, required: Int) -> List<Span> {
  thin_stretches(@without(handle).cells(span), required)
}

test "what each withdrawal would expose matches the model" (history: History) {
  (line, model) = history.replay()
  for required in model.depths_to_try() {
    var spare = List<Handle>()
    for (handle, span) in model.live {
      exposed = model.exposed_by(handle, span, required)
      expect line.exposed_by(handle, required) == exposed
      expect line.is_spare(handle, required) == exposed.is_empty()
      if exposed.is_empty() { spare.push(handle) }
    }

    expect line.individually_spare(required) == spare
  }
}

test "withdrawing the spares matches the model, and makes nothing thin" (history: History) {
  (line, model) = history.replay()
  for required in model.depths_to_try() {
    var spared = copy line, left = copy model, withdrawn = List<Handle>()
    for (handle, span) in model.live {
      if not model.pins.has(handle) and left.exposed_by(handle, span, required).is_empty() {
        left.live.retain(entry => entry.0 != handle)
        withdrawn.push(handle)
      }
    }

    expect spared.withdraw_spares(required) == withdrawn
    expect spared.individually_spare(required).all(handle => model.pins.has(handle))
    for mark in model.marks {
      expect spared.depth_at(mark) == left.depth_at(mark)
      expect spared.depth_at(mark) >= min(required, model.depth_at(mark))
    }
  }
}

test "clearing each window matches the model, and changes no depth outside it" (history: History) {
  (line, model) = history.replay()
  for window in model.windows() {
    var cleared = copy line, left = Model { marks: model.marks }, withdrawn = List<Handle>()
    for (handle, span) in model.live {
      if span.start < window.start or span.end > window.end or model.pins.has(handle) {
        left.live.push((handle, span))
      } else {
        withdrawn.push(handle)
      }
    }

    expect cleared.clear(window) == withdrawn
    expect cleared.handles() == left.live.map(entry => entry.0)
    for (handle, _) in left.live { expect cleared.is_pinned(handle) == model.pins.has(handle) }
    for mark in model.marks {
      expect cleared.depth_at(mark) == left.depth_at(mark)
      expect window.start <= mark < window.end or cleared.depth_at(mark) == model.depth_at(mark)
    }
  }
}

// One of a demand's stretches. A level of 5 stands for the greatest depth.
type Level = Int where 0 <= it <= 5
type Need { from: Mark, to: Mark, level: Level }

fn Model.stretches(self, needs: [Need]) -> List<Run> {
  needs.map(need => Run {
    span: @span(need.from, need.to),
    depth: if need.level == 5 { Int.max_value() } else { need.level },
  })
}

fn required_at(stretches: [Run], position: Int) -> Int {
  over = stretches.filter(stretch => stretch.span.start <= position < stretch.span.end)
  over.map(stretch => stretch.depth).max() else 0
}

test "a demand reads back over every window as the model does" (
  spacing: Spacing,
  needs: List<Need>,
) {
  model = Model { marks: spacing.marks() }
  stretches = model.stretches(needs)
  demand = Demand(stretches)
  for window in model.windows() {
    cells = model.cells(window)
      .map(cell => Run { ..cell, depth: required_at(stretches, cell.span.start) })
    expect demand.profile(window) == merged(cells)
  }
}

// The cells that are below the demand, each with the depth that it lacks.
fn Model.short_cells(self, stretches: [Run], window: Span) -> List<Run> {
  @cells(window)
    .map(cell => Run { ..cell, depth: required_at(stretches, cell.span.start) - cell.depth })
    .filter(cell => cell.depth > 0)
}

test "every window's shortfalls match the model" (history: History, needs: List<Need>) {
  (line, model) = history.replay()
  stretches = model.stretches(needs)
  demand = Demand(stretches)
  for window in model.windows() {
    expect line.shortfalls(demand, window) == merged(model.short_cells(stretches, window))
  }
}

test "what's exposed against a demand matches the model" (history: History, needs: List<Need>) {
  (line, model) = history.replay()
  stretches = model.stretches(needs)
  demand = Demand(stretches)
  for (handle, span) in model.live {
    short = model.without(handle).short_cells(stretches, span)
    exposed = merged(short.map(cell => Run { ..cell, depth: 0 })).map(run => run.span)
    expect line.exposed_against(handle, demand) == exposed
    expect line.is_spare_against(handle, demand) == exposed.is_empty()
  }
}

// Just one of six draws pins a shift, so that most are free to go. A Bool would pin half of them.
type PinDraw = Int where 0 <= it <= 5
type Shift { from: Mark, to: Mark, pin_draw: PinDraw }

fn Shift.is_pinned(self) -> Bool { @pin_draw == 1 }

// So few spans that every choice among them can be tried.
type Rota = List<Shift> where it.size <= 9

// Adds the shifts to a line, with their pins, and returns the model of those shifts.
fn staff(edit line: Line, spacing: Spacing, rota: [Shift]) -> Model {
  var model = Model { marks: spacing.marks() }
  for shift in rota {
    span = model.span(shift.from, shift.to)
    handle = line.add(span)
    model.live.push((handle, span))
    if shift.is_pinned() {
      line.pin(handle)
      model.pins.push(handle)
    }
  }

  model
}

// Whether what's left has every pinned span, and makes no shortfall and worsens none.
fn Model.allows(self, left: Model, stretches: [Run]) -> Bool {
  @live.all(((handle, _)) => left.has(handle) or not @pins.has(handle))
    and @marks.all(
      mark => left.depth_at(mark) >= min(required_at(stretches, mark), @depth_at(mark))
    )
}

// Trims a line, checks all but the number of spans that stay, and returns the model of those.
fn Model.check_trim(self, take line: Line, stretches: [Run]) -> Model {
  demand = Demand(stretches)
  shortfalls = line.shortfalls(demand)
  gone = line.trim(demand)
  left = Model { ..self, live: @live.filter(entry => not gone.has(entry.0)) }
  expect gone == @live.map(entry => entry.0).filter(handle => gone.has(handle))
  expect line.handles() == left.live.map(entry => entry.0)
  expect @allows(left, stretches) and line.shortfalls(demand) == shortfalls
  for mark in @marks { expect line.depth_at(mark) == left.depth_at(mark) }
  for (handle, _) in left.live { expect line.is_pinned(handle) == @pins.has(handle) }
  for index, (older, span) in @live {
    if left.has(older) and not @pins.has(older) {
      expect not @live[index..].any(((newer, ends)) => ends == span and gone.has(newer))
    }
  }

  expect line.trim(demand).is_empty()
  left
}

test "trimming keeps the pins and the demand, after any history" (
  history: History,
  needs: List<Need>,
) {
  (line, model) = history.replay()
  _ = model.check_trim(line, model.stretches(needs))
}

test "no choice leaves fewer spans than trimming does" (
  spacing: Spacing,
  rota: Rota,
  needs: List<Need>,
) {
  var line = Line()
  model = staff(edit line, spacing, rota)

  // Many stretches together tend to need every span.
  stretches = model.stretches(needs.first_items(each(1, 3, needs.size)))
  fewest = model.check_trim(line, stretches).live.size
  for choice in 0..1 << rota.size {
    var left = Model { marks: model.marks }
    for index, entry in model.live {
      if (choice >> index) & 1 == 1 { left.live.push(entry) }
    }

    expect left.live.size >= fewest or not model.allows(left, stretches)
  }
}

test "a tie doesn't depend on spans that have gone, or on how the demand was written" (
  history: History,
  rota: List<Shift>,
  needs: List<Need>,
) {
  var fresh = Line(), used = history.replay().0
  earlier = used.handles()
  model = staff(edit fresh, history.spacing, rota)
  twin = staff(edit used, history.spacing, rota)
  for handle in earlier { _ = used.withdraw(handle) }

  stretches = model.stretches(needs.first_items(each(1, 3, needs.size)))
  by_cell = model.cells(model.span(0, 11))
    .map(cell => Run { ..cell, depth: required_at(stretches, cell.span.start) })
  gone = fresh.trim(Demand(stretches))
  twin_gone = used.trim(Demand(by_cell.reversed()))
  expect model.live.map(entry => gone.has(entry.0))
    == twin.live.map(entry => twin_gone.has(entry.0))
}
