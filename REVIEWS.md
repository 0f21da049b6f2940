# Reviews

## 2027-01-07, of fdfb4e5
One bug was found. No call gave a wrong answer.

### Bug: a program that calls `trim` can't be released
**Input.** With stet 20270105-b000e3838, run `stet new user tool empty`, and in that project `stet add DIR local/coverage`, where DIR is a clean clone of this one. Put README.md's "Planning a rota" example in src/main.stet, unchanged, and run `stet release`. This smaller program does the same:

```stet
import local/coverage { Demand, Line }

fn main() {
  var line = Line()
  Console.print("{line.trim(Demand([])).size}")
}
```

**Right answer.** The release is built. SPEC.md asks for "a package that other programs import", these are README.md's own steps and example, and the user's program has no claims of its own.

**What happened.** It exits with 1 and builds nothing:

```
release: FAILED: 4 claims aren't proved (deps/local.coverage/fewest.stet:119, deps/local.coverage/proofs/candidates.stet:74, deps/local.coverage/proofs/exchange.stet:88 and 1 more).
```

The fourth is at proofs/sweep.stet:84. The user's `stet prove` fails on the same four, and a second release fails too. `stet add` gives no sign of it, `stet prove deps` passes, and `stet build` makes a program that prints the right answers, so a user may only find out when they ship. The example releases once its two lines that use `released` are taken out, and so does a program that makes every call in README.md's table except `trim`.

### For the owner to decide
README.md allows each of these, but they could hurt a user.
- **Should `clear` leave a pinned span without saying so?** With 8..16 pinned, clearing 0..24 returns an empty list, just as on a bare day, and the depth at 10 is still 1. The ticket says to withdraw the spans inside, and an earlier one says that a pinned span leaves only by its handle. It's the open question in NOTES.md.
- **Should a handle work again after a line is restored from a copy?** Copy a line, add 9..17 for Ann and withdraw it, go back to the copy, and add and pin 9..17 for Bo. Ann's old handle now equals Bo's, and withdraws his pinned shift. Likewise Monday's first 8..16 withdraws Tuesday's, even if that's pinned. You settled that two lines may share a handle, but that was before pins, and didn't mention undo.
- **Is it enough that each `clear` reads the whole line?** The ticket allows it, but clearing 1,000 small windows on a million spans took 21 s, as when a folder of source files is deleted.
- **Is it enough that `is_spare_against` pays for every run of the demand under the span?** With a million spans from i to i + 1,000,000, and a demand of 2 from 10j to 10j + 5 for 200,000 values of j, asking about 1,000 spans took 3 s. At that rate, asking about them all would take some 50 minutes, where `is_spare` took 0.08 s for all, and `trim` 0.5 s.

### What was tried
All of it was through programs that import the package, in separate projects.
- About 600,000 random calls in 4,000 histories agreed with a separate model in Python. They took in every call, with many ties, empty spans and windows, ends at the least and greatest Int and around powers of two, required depths of 0 and the greatest Int, pins, withdrawn handles, and copies that went separate ways. Trimming followed the tie rule in NOTES.md, and a full search found no smaller choice in 6,414 trims.
- A million spans in each of nine shapes, among them equal, nested, touching, empty, in reverse order and random, were added, trimmed, spared, replaced at random and cleared. No step took over 6 s. Three million rounds of withdrawing, adding and pinning, at each of ten steady sizes, took under 1.5 s.
- README.md's two examples and the ticket's case 6 gave their stated answers.
- Reversed spans and negative depths stopped a built program, and `clear()` with no window didn't compile.
- Each thing that README.md calls proved was read against its claims. `stet prove --list-claims` calls many of them weak, saying for instance that `depth_at` could return 0 and `clear` could do nothing. Both slips were tried in a copy, and the prover refused both, as it did a loop that never ends.
