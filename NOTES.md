# Notes

## Open questions about the spec
- **What does a caller get when the point budget runs out?** The spec only says that it's reported.
  `outlines` fails and returns nothing, since a coarse outline would be mistaken for a good one.
- **How does a stroke fade?** The spec gives no formula. It fades exponentially, as README.md says.
- **Does "combing" include swirls?** It's taken to, so a swirl never changes the outlines' number or
  order either.

## Rules that must always hold
1. Every point shows exactly one of the inks that I supplied, or the bare bath.
2. I get one outline for each drop, in the order that I dropped them, however I comb or swirl.
3. Undoing an action puts the ink back where it was, apart from rounding.
4. No edge of an outline has a measured error above my tolerance.
5. I never get more points than my budget, and I'm told if it wasn't enough.
6. Painting the outlines in order gives the same picture as asking for each point's ink, except
   close to an edge.
