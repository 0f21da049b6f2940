# coverage
A huge line of integer positions that counts how many spans cover each one: tests over lines of code, reads over a genome, or shifts over a day. Add and withdraw spans by handle, and ask how much is covered, where the pile is deepest or too thin, and which spans can be spared. Given a demand that varies along the line, it finds the shortfalls, and trims the pile to the fewest spans that will do.

Add it to a Stet project with `stet add DIR local/coverage`, where DIR is this folder. Then:

```stet
import local/coverage { Line, Span }

fn main() {
  var line = Line()
  early = line.add(Span(0, 10))
  _ = line.add(Span(10, 20))  // This touches the first span, but doesn't overlap it.
  middle = line.add(Span(5, 15))

  Console.print("{line.covered_length()}")                // 20
  Console.print("{line.covered_length(2)}")               // 10
  Console.print("{line.thin_stretches(2, Span(0, 20))}")  // [0..5, 15..20]
  Console.print("{line.exposed_by(early, 1)}")            // [0..5]

  if line.is_spare(middle, 1) { _ = line.withdraw(middle) }
  Console.print("{line.depth_at(7)}")  // 1
}
```
demo/main.stet is a longer program, which plans a help desk's shifts.

## Planning a rota
A desk needs one person from 8:00 to 18:00, and two around noon. Bo has been promised a shift.

```stet
import local/coverage { Demand, Handle, Line, Run, Span }

fn main() {
  demand = Demand([Run { span: Span(8, 18), depth: 1 }, Run { span: Span(11, 14), depth: 2 }])

  var rota = Line(), names = Map<Handle, Text>()
  offers = [("Ann", 8, 14), ("Bo", 11, 13), ("Cy", 8, 11), ("Di", 13, 17), ("Ed", 11, 15)]
  for (name, start, end) in offers {
    shift = rota.add(Span(start, end))
    names[shift] = name
    if name == "Bo" { rota.pin(shift) }
  }

  // Nobody has offered the last hour.
  for gap in rota.shortfalls(demand) {
    Console.print("{gap.span} is short by {gap.depth}")  // 17..18 is short by 1
  }

  released = rota.trim(demand)
  Console.print(released.map(shift => names[shift]).join(", "))        // Cy, Ed
  Console.print(rota.handles().map(shift => names[shift]).join(", "))  // Ann, Bo, Di
}
```

## Calls
`Span(start, end)` includes its start but not its end. The ends can be any Ints, and may be equal. It panics if they're the wrong way round, so use `Span.checked` for numbers from outside. A *window* is a Span to look in, and one in brackets defaults to `whole_line`.

| Call | What it does |
|-|-|
| `add(span)` | Adds a span, and returns its `Handle`, which can be a Map's key. |
| `withdraw(handle)` | Takes the span off, and returns it. |
| `get(handle)`, `handles()`, `span_count()` | Give the live spans. Handles are listed oldest first. |
| `depth_at(position)` | Counts the live spans over a position. |
| `covered_length([at_least = 1], [window])` | Counts the positions that are at least that deep, as a u64. |
| `profile([window])` | Divides the window into its longest runs of one depth, each a `Run { span, depth }`. |
| `deepest([window])` | Returns the first of the deepest runs, or none if the window is bare. |
| `next_thin(required, window)` | Returns the first stretch that has less than the required depth, if any. |
| `thin_stretches(required, window)` | Lists all of those stretches. |
| `exposed_by(handle, required)` | Lists the stretches of a span that would be too thin without it, even if they already are. |
| `is_spare(handle, required)` | Says whether all of a span has the required depth without it. |
| `individually_spare(required)` | Lists the spans that are spare while all the others stay. |
| `withdraw_spares(required)` | Withdraws each unpinned span, oldest first, that's still spare in its turn, and returns their handles. |
| `pin(handle)`, `unpin(handle)`, `is_pinned(handle)` | Set, clear and read a span's pin. Only `withdraw` takes a pinned span off the line. |
| `shortfalls(demand, [window])` | Lists the longest runs that are below the demand by one amount. Each run's `depth` is that amount. |
| `exposed_against(handle, demand)`, `is_spare_against(handle, demand)` | Are `exposed_by` and `is_spare`, with each position's own required depth. |
| `trim(demand)` | Withdraws as many unpinned spans as possible, and returns their handles. Every position keeps its demand, or all the depth it had if that was less. |
| `clear(window)` | Withdraws the unpinned spans that lie inside the window, and returns their handles, oldest first. It may leave the window thin or bare. |

`Demand(stretches)` takes a list of Runs in any order. Where they overlap, the greatest depth applies, and outside them all it's 0. A demand belongs to no line, and `demand.profile([window])` reads it back in the form of a line's profile.

- **To drop several spans, use `trim` or `withdraw_spares`,** since two may be spare only because of each other. `trim` leaves the fewest possible. `withdraw_spares` goes by age, and may leave far more. To see what either would do, call it on a copy of the line.
- Of unpinned spans with the same ends, `trim` takes older ones first. Other ties depend only on the demand's depths and on the live spans, their order and their pins.
- A span lies inside a window if it starts at or after the window's start, and ends at or before its end. So `clear` takes an empty span on either edge, even of an empty window. It leaves a span that reaches outside whole. **It leaves pinned spans too,** so unpin any that should go.
- A pin changes no depth or report, so a pinned span may still be called spare. A copy of a line takes the pins along, and then has its own.
- Apart from `get`, each call that takes a handle fails with `NotLive` if the handle's span isn't on the line, as when it has been withdrawn.
- A handle is for the line that made it, and later copies. It holds its span's ends, and how many spans that line had been given before. So another line refuses it, unless that line was given the same span in the same turn. Then the two handles are equal, even as a Map's keys.
- Each copy is a line of its own. **If you go back to a copy, throw away every handle given out since that copy was made,** even those that you've withdrawn. The copy can give out an equal handle, and then the old one would withdraw the new span, pinned or not. A handle that was withdrawn before the copy was made fails on both lines.

## Sending and saving as JSON
A Span is written as `{"start":17,"end":18}`, and a Run as `{"span":{"start":17,"end":18},"depth":1}`, alone or inside your own records. Reading a span whose ends are reversed, missing or not integers fails with a `json.Error`. A run's negative depth is read as it is, and `Demand` panics at it, so check the depths of runs from outside. JavaScript's `JSON.parse` rounds ends beyond 2⁵³, such as those of `whole_line`, so give `profile` a window before you send its runs there.

Handles, demands and lines have no written form. Save a demand as its runs, and a line as its spans, oldest first, with their pins. Adding those again, in that order, gives the handles to use from then on.

```stet
import json { Json }
import local/coverage { Demand, Line, Run, Span }

data Shift { span: Span, is_pinned: Bool }

// With this `where`, a negative depth fails as it's read, and never reaches `Demand`.
data Plan is Json { shifts: List<Shift>, stretches: List<Run> }
  where every stretch in stretches { stretch.depth >= 0 }

fn save(line: Line, demand: Demand) -> Text {
  shifts = line.handles().map(handle => Shift {
    span: line.get(handle) else panic("it's live"),
    is_pinned: line.is_pinned(handle),
  })

  json.encode(Plan { shifts, stretches: demand.profile() })
}

fn load(saved: Str) -> (Line, Demand) {
  plan = json.decode<Plan>(saved)
  var line = Line()
  for shift in plan.shifts {
    handle = line.add(shift.span)
    if shift.is_pinned { line.pin(handle) }
  }

  (line, Demand(plan.stretches))
}

fn main() {
  var line = Line()
  line.pin(line.add(Span(8, 17)))
  saved = save(line, Demand([Run { span: Span(8, 18), depth: 1 }]))

  (restored, demand) = load(saved)
  gaps = restored.shortfalls(demand)
  Console.print(json.encode(gaps))  // [{"span":{"start":17,"end":18},"depth":1}]
}
```

## Cost
**The times here are for native builds only.** A program that's built as JavaScript can be far slower: a clear that took under 3 s natively took 57 s as a script.

The depths are kept in a trie with one branch for each position where the depth changes, so a span's length costs nothing. A path has about log₂ n branches if the ends are spread out, and never more than 64.

`add`, `withdraw`, `depth_at`, `deepest`, `next_thin`, `is_spare` and `covered_length(1)` each follow a few paths. At a greater depth, `covered_length` follows up to one for each place where the profile crosses that depth, and at worst reads the window's whole trie. Listing stretches or runs takes up to a few paths for each, and `individually_spare` and `withdraw_spares` visit every span.

A demand is a sorted list of runs, and making one sorts its stretches. A question against it finds the window's runs by binary search, and then follows a few paths for each of them and for each stretch that it finds. `trim` sorts the live spans, sweeps once over them and the demand, and withdraws those that it didn't keep. None of this depends on a length, or on the size of a required depth.

Where the line is deeper all along a span than the greatest depth that the demand requires anywhere, `is_spare_against` costs about as much as `is_spare`. **Elsewhere it also pays for each of the demand's runs under the span,** which is a few milliseconds for 200,000 runs. So one high peak in a demand, even far away, can make it slow to ask about many long spans.

`clear` lists and sorts all the live spans, however small the window is, and then follows a few paths for each that it withdraws. The window's length costs nothing.

A line gives memory back as its spans are withdrawn. Now and then an `add` or a `withdraw` resizes the table of spans, which visits them all, but adds only a constant to the average call.

With a million spans at random places, `add`, `withdraw` and `deepest` took 3 to 4 µs, and the whole profile 0.2 s. With the spans in order, those three took 0.3 µs. The program that times them, test/scale.stet, peaked at about 360 MB.

In test/large_demands.stet, making a demand of 200,000 stretches took up to 0.05 s, and listing the shortfalls of a million spans up to 0.2 s. Trimming them took about 0.5 s if they were added in order, and 3.5 s if they were at random places. Asking `is_spare_against` about each of a million long spans, all but four of them where the line was deeper than the whole demand, took 0.3 s in all.

In test/large_clears.stet, clearing half of a million spans took about 0.1 s if they were added in order, and 2 s if they were at random places. Clearing a window that had none of them took 0.02 s.

## What's proved
For any spans, windows and order of calls:
- A Span has the ends that it was given, `Span.checked` refuses just those that are the wrong way round, and `whole_line` takes in every span.
- A span or a run that's written as JSON reads back equal, and no text reads as a reversed span.
- The depth at a position is the number of live spans that contain it. Spans that touch have no overlap and no gap.
- Withdrawing a span removes it and no other, and leaves the depths as if it had never been added. Its handle never finds a span on that line again.
- On any line at all, a handle finds either nothing or a span with the ends that it was made for.
- A span is called spare exactly when all its positions would have the required depth once it was withdrawn.
- `withdraw_spares` makes no position too thin, takes nothing from one that already was, and leaves no spare span that isn't pinned. The handles that it returns are those of the spans that it withdrew. Older spans go first, so no span stays just because newer ones went.
- Covered lengths, profiles, the deepest run, and thin and exposed stretches are just what the table says, given those depths.
- A demand requires, at each position, the greatest depth of its stretches there, or 0, and its profile gives those depths.
- Shortfalls, and what's exposed or spare against a demand, are just what the table says, given the depth and the demand at each position.
- `trim` makes no shortfall and worsens none, and no choice of spans that does likewise and keeps the pinned ones leaves fewer. The handles that it returns are those of the spans that it withdrew. Of unpinned spans with the same ends, older ones go first.
- `clear` withdraws every unpinned span that lies inside the window and no other, and changes no depth outside the window. The handles that it returns are those of the spans that it withdrew.
- A pinned span leaves the line only when it's withdrawn by its own handle. Spans start unpinned, and `pin` and `unpin` change nothing but that one span's pin.
- Every list of handles is oldest first, with none repeated.
- Apart from one leaf at the start of the line, the trie has leaves only where the ends of live spans fall. It has at most two branches for each live span, and at most 64 on a path.
- Every call ends, and no valid one in the table of calls panics or overflows, within the limits below.
- Each call below goes into at most this many of the trie's branches, where *h* is the number of branches on the trie's longest path.

| Call | Branches |
|-|-|
| `depth_at` | h |
| `add`, `withdraw` | 2h + 1 |
| `is_spare` | 3h |
| `is_spare_against`, where the line is deeper all along the span than any of the demand | 3h |
| `next_thin` | 6h |
| `deepest` | 8h |
| `covered_length(1)` | 2h |
| `covered_length` at any depth | 2h, and h for each place in the window where the profile crosses that depth, but never more than 2 for each live span |
| `profile` | 2h, and 1 for each run |
| `thin_stretches`, and `exposed_by` of a live span | 6h, and 6h for each stretch |
| `individually_spare` | 3h for each live span |
| `withdraw_spares` | 321 for each live span, which is 5h + 1 at the greatest h |
| `clear` | 129 for each span that it withdraws, which is 2h + 1 at the greatest h |

### Where the proofs stop
- The rules about handles don't keep two lines apart. If both were given the same span in the same turn, either handle withdraws it from either line, even if it's pinned. A line and its copy are two lines.
- They assume that memory and the stack don't run out, and that a line is given fewer than 2⁶³ spans in its life. `stet add` reports 7 unproved guards for this: one is on that count, and six are on the stack, in recursions that go no deeper than the trie.
- The table counts only branches, so it isn't a limit on time. Other work, such as a copy, a sort or a lookup in a Map, isn't counted, and `clear` reads every live span even if it withdraws none. A branch counts when the code calls one of three functions to choose a side there (proofs/costs.stet).

### Checked at run time
A span whose ends are the wrong way round, or a negative required depth, stops the caller with a panic. Tests try reversed spans, and a negative depth in every call that takes one and in a demand's stretches.

### Only tested
- That a program that adds the package can be proved and released. test/install.sh does both for a program that makes every call, and slow/release.sh, which is run by hand, for the rota and JSON examples above.
- The names and order of the fields in JSON, that ends which are missing or not integers are refused, and that handles, demands and lines can't be written.
- The default arguments, and printing a Span or a `NotLive`.
- That the stack is enough for a trie of the greatest height.
- The work that the table of branches leaves out, and a line's memory in bytes. test/growth.sh checks that work and memory for each span stay about the same with 16 times as many spans, and that adding, sparing and clearing far longer ones costs no more. tests/memory.tests checks that a line holds at most 1 KB plus 600 bytes for each live span, however many it had before. If it has had pins, that's 950 bytes for each.
- The cost of making a demand, asking about one, and trimming, apart from the one row in the table of branches. test/growth.sh checks how it grows, that a small question doesn't read the whole line or demand, and that in that row's case `is_spare_against` does about as much work as `is_spare`.
- That where several choices leave equally few spans, the one that `trim` makes doesn't depend on spans that have gone, or on how the demand was written.
- That a path has about log₂ n branches if the ends are spread out.
- Real time. test/scale.stet, test/large_demands.stet and test/large_clears.stet fail if a call is far too slow, but the figures under Cost were measured by hand.

The tests also compare every call with a plain list of spans, trimming with every choice among up to nine spans, and large piles with a sweep over their sorted ends.
