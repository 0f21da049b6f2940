# coverage
This Stet package counts how many spans cover each position on a huge line of integers. The spans might be tests over lines of code, reads over a genome, or shifts over a day. You add and withdraw them, and ask how much is covered, where the pile is deepest or too thin, and which spans can be spared.

## Getting started
In your project, run `stet add DIR local/coverage`, where DIR is this folder. Then put this in src/main.stet:

```stet
import local/coverage { Line, Span }

fn main() {
  var line = Line()
  early = line.add(Span(0, 10))
  _ = line.add(Span(10, 20))  // This touches the first span, but doesn't overlap it.
  middle = line.add(Span(5, 15))

  Console.print("{line.covered_length()}")                // 20
  Console.print("{line.covered_length(2)}")               // 10
  Console.print("{line.thin_stretches(2, Span(0, 20))}")  // [0..5, 15..20]
  Console.print("{line.exposed_by(early, 1)}")            // [0..5]

  if line.is_spare(middle, 1) { _ = line.withdraw(middle) }
  Console.print("{line.depth_at(7)}")  // 1
}
```

A *span* includes its start but not its end. Adding one returns a *handle*, and the span is *live* until it's withdrawn. The *depth* at a position is the number of live spans that contain it.

A span's ends can be any Ints, and may be equal. **Reversed ends cause a panic, and so does a negative required depth.** For numbers from outside, use `Span.checked`, and check the depths yourself.

## Planning a rota
A *demand* gives each position its own required depth. You make one from *runs*, each a span with a depth, in any order. Where they overlap, the greatest depth applies, and outside them all it's 0. A demand can be used with any line.

Here a desk needs one person from 8:00 to 18:00, and two around noon. Bo has been promised a shift, so it's *pinned*. The program finds the hours that are short, and trims the rota to the fewest shifts that will do.

```stet
import local/coverage { Demand, Handle, Line, Run, Span }

fn main() {
  demand = Demand([Run { span: Span(8, 18), depth: 1 }, Run { span: Span(11, 14), depth: 2 }])

  var rota = Line(), names = Map<Handle, Text>()
  offers = [("Ann", 8, 14), ("Bo", 11, 13), ("Cy", 8, 11), ("Di", 13, 17), ("Ed", 11, 15)]
  for (name, start, end) in offers {
    shift = rota.add(Span(start, end))
    names[shift] = name
    if name == "Bo" { rota.pin(shift) }
  }

  // Nobody has offered the last hour.
  for gap in rota.shortfalls(demand) {
    Console.print("{gap.span} is short by {gap.depth}")  // 17..18 is short by 1
  }

  released = rota.trim(demand)
  Console.print(released.map(shift => names[shift]).join(", "))        // Cy, Ed
  Console.print(rota.handles().map(shift => names[shift]).join(", "))  // Ann, Bo, Di
}
```

demo/main.stet is a longer program, which plans a help desk's shifts.

## Calls
These are the calls on a `Line`. Arguments in brackets are optional. A *window* is a Span to look in, and an optional one defaults to `whole_line`. Every list of handles is oldest first.

| Call | What it does |
|-|-|
| `add(span)` | Adds a span, and returns its `Handle`, which can be a Map's key. |
| `withdraw(handle)` | Takes the span off, and returns it. |
| `get(handle)`, `handles()`, `span_count()` | Find, list and count the live spans. |
| `pin(handle)`, `unpin(handle)`, `is_pinned(handle)` | Set, remove and read a span's pin. |
| `depth_at(position)` | Returns the depth at a position. |
| `covered_length([at_least = 1], [window])` | Counts the positions that are at least that deep, as a u64. |
| `profile([window])` | Divides the window into its longest runs of one depth. A Demand has this call too. |
| `deepest([window])` | Returns the first of the deepest runs, or none if the window is bare. |
| `next_thin(required, window)` | Returns the first stretch that has less than the required depth, if any. |
| `thin_stretches(required, window)` | Lists all of those stretches. |
| `exposed_by(handle, required)` | Lists the stretches of a span that would be too thin without it, even if they already are. |
| `is_spare(handle, required)` | Says whether all of a span has the required depth without it. |
| `individually_spare(required)` | Lists the spans that are spare while all the others stay. |
| `withdraw_spares(required)` | Withdraws each unpinned span, oldest first, that's still spare in its turn, and returns their handles. |
| `shortfalls(demand, [window])` | Lists the longest runs that are below the demand by one amount. Each run's `depth` is that amount. |
| `exposed_against(handle, demand)`, `is_spare_against(handle, demand)` | Work like `exposed_by` and `is_spare`, with each position's own required depth. |
| `trim(demand)` | Withdraws as many unpinned spans as possible, and returns their handles. Every position keeps its demand, or all the depth it had if that was less. |
| `clear(window)` | Withdraws the unpinned spans that lie inside the window, and returns their handles. It may leave the window thin or bare. |

### Sparing and trimming
**To drop several spans, use `trim` or `withdraw_spares`,** since two may be spare only because of each other. `withdraw_spares` may leave far more spans than `trim` would. To see what either would do, call it on a copy of the line.

Of unpinned spans with the same ends, `trim` takes older ones first. Other ties depend only on the demand's depths and on the live spans, their order and their pins.

### Clearing
A span lies inside a window if it starts at or after the window's start, and ends at or before its end. So `clear` takes an empty span on either edge, even of an empty window. A span that reaches outside stays whole.

### Pins
**Only `withdraw` takes a pinned span off the line.** Even `clear` leaves it, so unpin any that should go. A pin changes no depth or report, so a pinned span may still be called spare.

### Handles and copies
If a handle's span isn't on the line, `get` returns none, and every other call that takes the handle fails with `NotLive`.

A copy starts with the original's spans, handles and pins, and is then a line of its own. A handle that was withdrawn before the copy was made fails on both lines.

**Use a handle only on the line that made it, and on later copies.** A handle holds its span's ends, and how many spans its line had been given before. So two lines that are given the same span in the same turn return equal handles, even as a Map's keys, and either handle withdraws the span from either line, pinned or not. If you go back to a copy, throw away every handle given out since that copy was made, even those that you've withdrawn.

## Sending and saving as JSON
A Span is written as `{"start":17,"end":18}`, and a Run as `{"span":{"start":17,"end":18},"depth":1}`, alone or inside your own records. Reading a span whose ends are reversed, missing or not integers fails with a `json.Error`. A run's negative depth is read as it is, so check it before it reaches `Demand`.

JavaScript's `JSON.parse` rounds ends beyond 2⁵³, such as those of `whole_line`, so give `profile` a window before you send its runs there.

Handles, demands and lines have no written form. Save a demand as its runs, and a line as its spans, oldest first, with their pins. Adding those again, in that order, gives the handles to use from then on.

```stet
import json { Json }
import local/coverage { Demand, Line, Run, Span }

data Shift { span: Span, is_pinned: Bool }

// With this `where`, a negative depth fails as it's read, and never reaches `Demand`.
data Plan is Json { shifts: List<Shift>, stretches: List<Run> }
  where every stretch in stretches { stretch.depth >= 0 }

fn save(line: Line, demand: Demand) -> Text {
  shifts = line.handles().map(handle => Shift {
    span: line.get(handle) else panic("it's live"),
    is_pinned: line.is_pinned(handle),
  })

  json.encode(Plan { shifts, stretches: demand.profile() })
}

fn load(saved: Str) -> (Line, Demand) {
  plan = json.decode<Plan>(saved)
  var line = Line()
  for shift in plan.shifts {
    handle = line.add(shift.span)
    if shift.is_pinned { line.pin(handle) }
  }

  (line, Demand(plan.stretches))
}

fn main() {
  var line = Line()
  line.pin(line.add(Span(8, 17)))
  saved = save(line, Demand([Run { span: Span(8, 18), depth: 1 }]))

  (restored, demand) = load(saved)
  gaps = restored.shortfalls(demand)
  Console.print(json.encode(gaps))  // [{"span":{"start":17,"end":18},"depth":1}]
}
```

## Cost
Time and memory go by the number of live spans and of a demand's runs. The length of a span or a window costs nothing, and nor does the size of a required depth.

### What each call costs
The depths are kept in a tree, whose height *h* is about log₂ n for n spans with ends that are spread out, and is never more than 64.

| Call | The most branches of the tree that it enters |
|-|-|
| `depth_at` | h |
| `add`, `withdraw` | 2h + 1 |
| `is_spare` | 3h |
| `is_spare_against`, where the line is deeper all along the span than the demand is anywhere | 3h |
| `next_thin` | 6h |
| `deepest` | 8h |
| `covered_length(1)` | 2h |
| `covered_length` at any depth | 2h, and h for each place in the window where the profile crosses that depth, but never more than 2 for each live span |
| `profile` | 2h, and 1 for each run |
| `thin_stretches`, and `exposed_by` of a live span | 6h, and 6h for each stretch |
| `individually_spare` | 3h for each live span |
| `withdraw_spares` | 321 for each live span, which is 5h + 1 at the greatest h |
| `clear` | 129 for each span that it withdraws, which is 2h + 1 at the greatest h |

The table isn't a limit on time, since it leaves out copies, sorts, lookups and this other work:
- **`clear` lists and sorts all the live spans,** however small the window is.
- Making a demand sorts its runs. A question against it follows a few of the tree's paths for each run in the window, and for each stretch that it finds.
- **Outside the case in the table, `is_spare_against` pays for each of the demand's runs under the span,** which is a few milliseconds for 200,000 runs. So one high peak in a demand, even far away, can make it slow to ask about many long spans.
- `trim` sorts the live spans, sweeps once over them and the demand, and withdraws those that it didn't keep.
- Now and then an `add` or a `withdraw` resizes the table of spans. That visits them all, but adds only a constant to the average call.

### Memory
A line gives memory back as its spans are withdrawn. It holds at most 1 KB plus 600 bytes for each live span, or 950 bytes for each if it has had pins.

### Measured times
The programs in test/ gave these times for a million spans. **They're for native builds only.** JavaScript can be far slower: a clear that took under 3 s natively took 57 s as a script.

| Work | Time |
|-|-|
| One `add`, `withdraw` or `deepest` | 0.3 µs with the spans in order, and 3 to 4 µs at random places |
| The whole `profile` | 0.2 s |
| Making a demand from 200,000 runs | up to 0.05 s |
| `shortfalls` against that demand | up to 0.2 s |
| `is_spare_against` for every span, nearly all in its fast case | 0.3 s in all |
| `trim` | 0.5 s in order, and 3.5 s at random places |
| Clearing half of the spans | 0.1 s in order, and 2 s at random places |
| Clearing a window that has none | 0.02 s |

## What's proved
These hold for any spans, windows and order of calls:
- A Span has the ends that it was given, `Span.checked` refuses just those that are reversed, and `whole_line` takes in every span.
- The depth at a position is the number of live spans that contain it. Spans that touch have no overlap and no gap.
- Withdrawing a span removes it and no other, and leaves the depths as if it had never been added. Its handle never finds a span on that line again.
- On any line at all, a handle finds either nothing or a span with the ends that it was made for.
- A demand requires, at each position, the greatest depth that it was given there, or 0.
- Covered lengths, profiles, the deepest run, shortfalls, and thin and exposed stretches are just what the table of calls says.
- A span is called spare exactly when all its positions would have the required depth, or their demand, once it was withdrawn.
- `withdraw_spares` makes no position too thin, takes nothing from one that already was, and leaves no spare span that isn't pinned. No span stays just because newer ones went.
- `trim` makes no shortfall and worsens none, and no choice of spans that does likewise and keeps the pinned ones leaves fewer. It keeps the rule above for spans with the same ends.
- `clear` withdraws every unpinned span that lies inside the window and no other, and changes no depth outside it.
- Those three calls return the handles of just the spans that they withdrew. Every list of handles is oldest first, with none repeated.
- A pinned span leaves the line only when it's withdrawn by its own handle, or one that's equal to it. Spans start unpinned, and `pin` and `unpin` change nothing but that one span's pin.
- A span or a run that's written as JSON reads back equal, and no text reads as a reversed span.
- Apart from one leaf at the start of the line, the tree has leaves only where the ends of live spans fall. It has at most two branches for each live span, and at most 64 on a path. Each call in the table of branches keeps to its limit.
- Every call ends, and no valid one in the table of calls panics or overflows.

The proofs assume that memory and the stack don't run out, and that a line is given fewer than 2⁶³ spans in its life. `stet add` reports 7 unproved guards for this: one is on that count, and six are on the stack, in recursions that go no deeper than the tree. A branch counts as entered when the code calls one of three functions to choose a side there (proofs/costs.stet).

## What's only tested
- A program that adds the package can be proved and released. test/install.sh tries one that makes every call, and slow/release.sh, which is run by hand, tries the examples above.
- The checks at run time stop reversed spans and negative required depths.
- JSON has the form shown above, ends that are missing or not integers are refused, and handles, demands and lines can't be written.
- The default arguments are right, and so is the printed form of a Span or a `NotLive`.
- Ties in `trim` don't depend on spans that have gone, or on how the demand was written.
- The stack is enough for a tree of the greatest height.
- The rest of "Cost" holds: the usual height, the memory in bytes, and the work that the table of branches leaves out. The tests fail if a call is far too slow, but the times were measured by hand.

The tests also compare every call with a plain list of spans, trimming with every choice among up to nine spans, and large piles with a sweep over their sorted ends.
