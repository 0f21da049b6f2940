# Reviews

## 2027-01-07, of fdfb4e5
One bug was found. No call gave a wrong answer.

### Bug: a program that calls `trim` can't be released
**Input.** With stet 20270105-b000e3838, run `stet new user tool empty`, and in that project `stet add DIR local/coverage`, where DIR is a clean clone of this one. Put README.md's "Planning a rota" example in src/main.stet, unchanged, and run `stet release`. This smaller program does the same:

```stet
import local/coverage { Demand, Line }

fn main() {
  var line = Line()
  Console.print("{line.trim(Demand([])).size}")
}
```

**Right answer.** The release is built. SPEC.md asks for "a package that other programs import", these are README.md's own steps and example, and the user's program has no claims of its own.

**What happened.** It exits with 1 and builds nothing:

```
release: FAILED: 4 claims aren't proved (deps/local.coverage/fewest.stet:119, deps/local.coverage/proofs/candidates.stet:74, deps/local.coverage/proofs/exchange.stet:88 and 1 more).
```

The fourth is at proofs/sweep.stet:84. The user's `stet prove` fails on the same four, and a second release fails too. `stet add` gives no sign of it, `stet prove deps` passes, and `stet build` makes a program that prints the right answers, so a user may only find out when they ship. The example releases once its two lines that use `released` are taken out, and so does a program that makes every call in README.md's table except `trim`.

### For the owner to decide
README.md allows each of these, but they could hurt a user.
- **Should `clear` leave a pinned span without saying so?** With 8..16 pinned, clearing 0..24 returns an empty list, just as on a bare day, and the depth at 10 is still 1. The ticket says to withdraw the spans inside, and an earlier one says that a pinned span leaves only by its handle. It's the open question in NOTES.md.
- **Should a handle work again after a line is restored from a copy?** Copy a line, add 9..17 for Ann and withdraw it, go back to the copy, and add and pin 9..17 for Bo. Ann's old handle now equals Bo's, and withdraws his pinned shift. Likewise Monday's first 8..16 withdraws Tuesday's, even if that's pinned. You settled that two lines may share a handle, but that was before pins, and didn't mention undo.
- **Is it enough that each `clear` reads the whole line?** The ticket allows it, but clearing 1,000 small windows on a million spans took 21 s, as when a folder of source files is deleted.
- **Is it enough that `is_spare_against` pays for every run of the demand under the span?** With a million spans from i to i + 1,000,000, and a demand of 2 from 10j to 10j + 5 for 200,000 values of j, asking about 1,000 spans took 3 s. At that rate, asking about them all would take some 50 minutes, where `is_spare` took 0.08 s for all, and `trim` 0.5 s.

### What was tried
All of it was through programs that import the package, in separate projects.
- About 600,000 random calls in 4,000 histories agreed with a separate model in Python. They took in every call, with many ties, empty spans and windows, ends at the least and greatest Int and around powers of two, required depths of 0 and the greatest Int, pins, withdrawn handles, and copies that went separate ways. Trimming followed the tie rule in NOTES.md, and a full search found no smaller choice in 6,414 trims.
- A million spans in each of nine shapes, among them equal, nested, touching, empty, in reverse order and random, were added, trimmed, spared, replaced at random and cleared. No step took over 6 s. Three million rounds of withdrawing, adding and pinning, at each of ten steady sizes, took under 1.5 s.
- README.md's two examples and the ticket's case 6 gave their stated answers.
- Reversed spans and negative depths stopped a built program, and `clear()` with no window didn't compile.
- Each thing that README.md calls proved was read against its claims. `stet prove --list-claims` calls many of them weak, saying for instance that `depth_at` could return 0 and `clear` could do nothing. Both slips were tried in a copy, and the prover refused both, as it did a loop that never ends.

## 2027-01-07, a second review, of 2c5b99d
No new bug was found, and no call gave a wrong answer. The bug above is still there: a program that calls `trim` fails `stet release` on the same four claims.

### For the owner to decide
These could hurt a user, though README.md promises nothing about the first two, and allows the third.
- **Does "seconds at most" apply to a program that's built as JavaScript?** Built by `stet build --js` and run in node 22, test/large_clears.stet and test/large_demands.stet both stop with their own `TooSlow`. On a million spans at random places, clearing half took 42 s and trimming 52 s, where native builds took 2.5 s and 2.6 s. With positions below 250 million, as on a chromosome, that clear still took 19 s. The tickets' own large cases, whose spans are in order, took 1.2 s and 5.8 s.
- **Should a user be able to save a line, or send its answers as JSON?** `is Json` doesn't compile on a user's record that holds a `Span`, a `Handle`, a `Demand` or a `Line`, and the user can't add it to `Span` themselves. Spans can be copied into a type of the user's own, but a handle can't be printed or written as bytes either. So a service that keeps a rota needs ids of its own, and has to rebuild the line, with its order and pins, after a restart.
- **Is it enough that `covered_length` is only sure to be quick at a depth of 1?** With a million reads of 150 to 449 positions, at random among ten million, `covered_length(30)` took 41 ms a call, where a million calls at depth 1 took 15 ms in all. At that rate, asking after each of 10,000 more reads would take 7 minutes.

### What was tried
This looked where the first review didn't, again through programs that import the package.
- **Other builds.** 300 random histories printed the same 10 MB of answers as a native program, under `stet run`, as JavaScript and as Wasm. They had pins, restored copies, and ends around every power of two and at the least and greatest Int. Without `trim`, a release agreed too. A library that wraps the package for JavaScript or Wasm gave exact lengths above 2⁵³, and refused reversed and fractional ends.
- **Stricter importers.** Twenty programs, each trying one call on a line of one span, were released under `must only panic explicitly` and `must terminate`. Only the one for `trim` failed. A user's own claims about `is_spare` and `clear` were proved. README.md's first example is refused under `must not panic`, for guards in the package that aren't proved.
- **Misuse.** Nine ways to give a reversed span or a negative depth, such as editing a run that `profile` returned, were all stopped in a release and in JavaScript. Forging or editing a handle, and reaching the pins, the tree or a private call, didn't compile.
- **Time.** Eight shapes of a million spans, among them nanosecond times, starts 2⁴² apart, a very tall trie and orders that are hard to sort, each got a demand of a million stretches, a Map keyed by every handle, and `deepest` and `exposed_by` for every span. No step took 5 s. With all of them pinned, `trim`, `clear` and `withdraw_spares` took nothing. With a tenth pinned, trimming changed no shortfall, and trimming again took nothing.
- **Several tasks.** Eight tasks added, pinned, trimmed and cleared on one line in `shared_state`, with changes that failed halfway. Its span count and profile came out right. Each change there copies the line, which took 70 ms with a million spans.
