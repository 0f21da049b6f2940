# coverage
A huge line of integer positions that counts how many spans cover each one: tests over lines of code, reads over a genome, or shifts over a day. Add and withdraw spans by handle, and ask how much is covered, where the pile is deepest or too thin, and which spans can be spared.

Add it to a Stet project with `stet add DIR local/coverage`, where DIR is this folder. Then:

```stet
import local/coverage { Line, Span }

fn main() {
  var line = Line()
  early = line.add(Span(0, 10))
  _ = line.add(Span(10, 20))  // This touches the first span, but doesn't overlap it.
  middle = line.add(Span(5, 15))

  Console.print("{line.covered_length()}")                // 20
  Console.print("{line.covered_length(2)}")               // 10
  Console.print("{line.thin_stretches(2, Span(0, 20))}")  // [0..5, 15..20]
  Console.print("{line.exposed_by(early, 1)}")            // [0..5]

  if line.is_spare(middle, 1) { _ = line.withdraw(middle) }
  Console.print("{line.depth_at(7)}")  // 1
}
```
demo/main.stet is a longer program, which plans a help desk's shifts.

## Calls
`Span(start, end)` includes its start but not its end. The ends can be any Ints, and may be equal. It panics if they're the wrong way round, so use `Span.checked` for numbers from outside. A *window* is a Span to look in, and one in brackets defaults to `whole_line`.

| Call | What it does |
|-|-|
| `add(span)` | Adds a span, and returns its `Handle`, which can be a Map's key. |
| `withdraw(handle)` | Takes the span off, and returns it. |
| `get(handle)`, `handles()`, `span_count()` | Give the live spans. Handles are listed oldest first. |
| `depth_at(position)` | Counts the live spans over a position. |
| `covered_length([at_least = 1], [window])` | Counts the positions that are at least that deep, as a u64. |
| `profile([window])` | Divides the window into its longest runs of one depth, each a `Run { span, depth }`. |
| `deepest([window])` | Returns the first of the deepest runs, or none if the window is bare. |
| `next_thin(required, window)` | Returns the first stretch that has less than the required depth, if any. |
| `thin_stretches(required, window)` | Lists all of those stretches. |
| `exposed_by(handle, required)` | Lists the stretches of a span that would be too thin without it, even if they already are. |
| `is_spare(handle, required)` | Says whether all of a span has the required depth without it. |
| `individually_spare(required)` | Lists the spans that are spare while all the others stay. |
| `withdraw_spares(required)` | Withdraws each span, oldest first, that's still spare in its turn, and returns their handles. |

- **To drop several spans, use `withdraw_spares`,** since two may be spare only because of each other. It leaves none that's spare, but not always the fewest possible. To see what it would do, call it on a copy of the line.
- `withdraw`, `exposed_by` and `is_spare` fail with `NotLive` if the handle's span isn't on the line, as when it has been withdrawn.
- A handle is for the line that made it, and later copies. It holds its span's ends, and how many spans that line had been given before. So another line refuses it, unless that line was given the same span in the same turn. Then the two handles are equal, even as a Map's keys.

## Cost
The depths are kept in a trie with one branch for each position where the depth changes, so a span's length costs nothing. A path has about log₂ n branches if the ends are spread out, and never more than 64.

`add`, `withdraw`, `depth_at`, `deepest`, `next_thin`, `is_spare` and `covered_length(1)` each follow a few paths. At a greater depth, `covered_length` follows up to one for each place where the profile crosses that depth, and at worst reads the window's whole trie. Listing stretches or runs takes up to a few paths for each, and the last two calls visit every span.

A line gives memory back as its spans are withdrawn. Now and then an `add` or a `withdraw` resizes the table of spans, which visits them all, but adds only a constant to the average call.

With a million spans at random places, `add`, `withdraw` and `deepest` took 3 to 4 µs, and the whole profile 0.2 s. With the spans in order, those three took 0.3 µs. The program that times them, test/scale.stet, peaked at about 360 MB.

## What's proved
For any spans, windows and order of calls:
- A Span has the ends that it was given, `Span.checked` refuses just those that are the wrong way round, and `whole_line` takes in every span.
- The depth at a position is the number of live spans that contain it. Spans that touch have no overlap and no gap.
- Withdrawing a span removes it and no other, and leaves the depths as if it had never been added. Its handle never finds a span again.
- On any line at all, a handle finds either nothing or a span with the ends that it was made for.
- A span is called spare exactly when all its positions would have the required depth once it was withdrawn.
- `withdraw_spares` makes no position too thin, takes nothing from one that already was, and leaves no spare span. The handles that it returns are those of the spans that it withdrew. Older spans go first: each span that stays would be needed even if the newer ones that went were put back.
- Covered lengths, profiles, the deepest run, and thin and exposed stretches are just what the table says, given those depths.
- Every list of handles is oldest first, with none repeated.
- Apart from one leaf at the start of the line, the trie has leaves only where the ends of live spans fall. It has at most two branches for each live span, and at most 64 on a path.
- Every call ends, and no valid one in the table of calls panics or overflows, within the limits below.
- A call goes into at most this many of the trie's branches, where *h* is the number on its longest path.

| Call | Branches |
|-|-|
| `depth_at` | h |
| `add`, `withdraw` | 2h + 1 |
| `is_spare` | 3h |
| `next_thin` | 6h |
| `deepest` | 8h |
| `covered_length(1)` | 2h |
| `covered_length` at any depth | 2h, and h for each place in the window where the profile crosses that depth, but never more than 2 for each live span |
| `profile` | 2h, and 1 for each run |
| `thin_stretches`, and `exposed_by` of a live span | 6h, and 6h for each stretch |
| `individually_spare` | 3h for each live span |
| `withdraw_spares` | 321 for each live span, which is 5h + 1 at the greatest h |

### Where the proofs stop
- They assume that memory and the stack don't run out, and that a line is given fewer than 2⁶³ spans in its life. `stet add` reports 7 unproved guards for this: one is on that count, and six are on the stack, in recursions that go no deeper than the trie.
- Branches are counted by the calls of the three functions that choose a way at one (proofs/costs.stet). Other work, such as a copy, a sort or a lookup in a Map, isn't counted.

### Checked at run time
A span whose ends are the wrong way round, or a negative required depth, stops the caller with a panic. Tests try both, and the second on every call that takes a depth.

### Only tested
- The default arguments, and printing a Span or a `NotLive`.
- That the stack is enough for a trie of the greatest height.
- That other work, and a line's memory in bytes. test/growth.sh checks that work and memory for each span stay about the same with 16 times as many spans, and that adding and sparing far longer ones costs no more. tests/memory.tests checks that a line holds at most 1 KB, and 600 bytes for each live span, however many it had before.
- That a path has about log₂ n branches if the ends are spread out.
- Real time. test/scale.stet fails if a call is far too slow, but the figures under Cost were measured by hand.

The tests also compare every call with a plain list of spans, and large piles with a sweep over their sorted ends.
