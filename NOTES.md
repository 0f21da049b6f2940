# Notes

## Open questions
None.

## Rules that must always hold
1. The depth at a position is the number of live spans that contain it.
2. Spans that merely touch don't overlap, and leave no gap between them.
3. Withdrawing a span exactly undoes adding it, and its handle never withdraws anything from that
   line again. The promise is about one line, and each copy is a line of its own, which knows only
   what happened before it was made. On no line does a handle find a span with other ends than its
   own.
4. A span is called spare only if every position in it keeps the required depth without it.
5. Every report agrees with the depths: no thin position is missed, and none is counted twice.
6. Time and memory depend on the number of live spans, and not on their lengths or on those that
   have gone: the tree has nodes only where the ends of live spans fall, apart from one leaf at the
   start of the line. With a demand they depend on the number of its stretches too, and never on
   their lengths or the size of a required depth.
7. Every valid call ends without a panic. A reversed span or a negative required depth is stopped,
   and never answered.
8. Trimming never makes a shortfall or worsens one, and no choice that does likewise and keeps the
   pinned spans leaves fewer.
9. A pinned span leaves the line only when it's withdrawn by its own handle.
10. Every answer against a demand agrees with the depth and the demand at each position.
11. Clearing never withdraws a span that reaches outside the window, so no depth outside the window
    changes.
12. The handles that clearing returns are exactly those of the spans that it withdrew, oldest first.
13. A new program that adds the package can be proved and released at the first try, whichever of
    its calls it makes.
14. A span or a run that's written as JSON reads back equal, and no text reads as a reversed span.

## Other rules
- The greatest Int can end a span, so it's never inside one, and its depth and demand are 0.
- An empty span gets a handle, covers nothing, and is always spare. Unless it's pinned, trimming
  takes it, and so does clearing a window that has it within or on either edge, even an empty window.
- Adding the same span twice gives two handles, and counts twice.
- At a required depth of 0, every position is covered, none is thin, and every span is spare.
- Runs and stretches are cut at the edges of the window, even if their depth goes on beyond it.
- A demand's stretch with a negative depth is stopped even if it's empty, or a deeper one hides it.
- Trimming goes from left to right, and at each position that needs another span it keeps the one
  that ends last. A tie goes to the shorter span, and then to the newer. So of unpinned spans with
  the same ends, older ones go first, and nothing depends on spans that have gone or on how a demand
  was written.
- Reading JSON takes 1.0 as the integer 1, but refuses 1e2. Fields may come in any order, and
  unknown ones are skipped, unless the caller reads strictly.
