# Notes

## Open questions
- **Should every line refuse every other line's handles?** Here two lines whose nth spans have the
  same ends give equal handles for them, so Monday's first shift can withdraw Tuesday's if the hours
  match. To refuse that, `Line()` would need an id from its caller, or the Random port.
- **Does a withdrawal "expose" a position that's already too thin?** Here it does. Otherwise the
  last span over an understaffed stretch would expose nothing, and would look safe to withdraw.
- **Are "the spans that can be spared" spare one at a time, or all together?** The spec defines one
  at a time, so two twins are both listed although only one can go. `withdraw_spares` is there for
  those who want to drop several.
- **Is a "depth profile" by position or by depth?** Here it's by position: the stretches of a
  window, in order, each with its depth. `covered_length` gives the totals by depth.

## Rules that must always hold
1. The depth at a position is the number of live spans that contain it.
2. Spans that merely touch don't overlap, and leave no gap between them.
3. Withdrawing a span exactly undoes adding it, and its handle never withdraws anything again. On no
   line does a handle find a span with other ends than its own.
4. A span is called spare only if every position in it keeps the required depth without it.
5. Every report agrees with the depths: no thin position is missed, and none is counted twice.
6. Time and memory depend on the number of live spans, and not on their lengths or on those that
   have gone: the tree has nodes only where the ends of live spans fall, apart from one leaf at the
   start of the line.
7. Every valid call ends without a panic. A reversed span or a negative required depth is stopped,
   and never answered.

## Other rules
- The greatest Int can end a span, so it's never inside one, and its depth is always 0.
- An empty span gets a handle, covers nothing, and is always spare.
- Adding the same span twice gives two handles, and counts twice.
- At a required depth of 0, every position is covered, none is thin, and every span is spare.
- Runs and stretches are cut at the edges of the window, even if their depth goes on beyond it.
