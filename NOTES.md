# Notes

## Rules that must always hold
1. The depth at a position is the number of live spans that contain it. Spans that merely touch
   don't overlap, and leave no gap between them.
2. Withdrawing a span exactly undoes adding it, and its handle never withdraws anything from that
   line again. The promise is about one line, and each copy is a line of its own, which knows only
   what happened before it was made. On no line does a handle find a span with other ends than its
   own.
3. A span is called spare only if every position in it keeps the required depth without it.
4. Every answer agrees with the depth, and with any demand, at each position: no thin position is
   missed, and none is counted twice.
5. Trimming never makes a shortfall or worsens one, and no choice that does likewise and keeps the
   pinned spans leaves fewer.
6. Clearing never withdraws a span that reaches outside the window, so no depth outside it changes.
   It returns exactly the handles of the spans that it withdrew, oldest first.
7. A pinned span leaves the line only when it's withdrawn by its own handle.
8. Time and memory depend on the number of live spans, and not on their lengths or on those that
   have gone: the tree has nodes only where the ends of live spans fall, apart from one leaf at the
   start of the line. With a demand they depend on the number of its stretches too, and never on
   their lengths or the size of a required depth.
9. Every valid call ends without a panic. A reversed span or a negative required depth is stopped,
   and never answered.
10. A span or a run that's written as JSON reads back equal, and no text reads as a reversed span.
11. A new program that adds the package can be proved and released at the first try, whichever of
    its calls it makes.

## Other rules
- The greatest Int can end a span, so it's never inside one, and its depth and demand are 0.
- An empty span gets a handle, covers nothing, and is always spare. Unless it's pinned, trimming
  takes it.
- Adding the same span twice gives two handles, and counts twice.
- At a required depth of 0, every position is covered, none is thin, and every span is spare.
- Runs and stretches are cut at the edges of the window, even if their depth goes on beyond it.
- A demand's stretch with a negative depth is stopped even if it's empty, or a deeper one hides it.
- Trimming goes from left to right, and at each position that needs another span it keeps the one
  that ends last. Of two that end together, it keeps the shorter.
- Reading JSON takes 1.0 as the integer 1, but refuses 1e2. Fields may come in any order, and
  unknown ones are skipped, unless the caller reads strictly.
