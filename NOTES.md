# Notes

## Open questions about the spec
- **What does a caller get when the point budget runs out?** The spec only says that it's reported.
  `outlines` fails and returns nothing, since a coarse outline would be mistaken for a good one.
- **How does a stroke fade?** The spec gives no formula. It fades exponentially, as README.md says.
- **Does "combing" include swirls?** It's taken to, so a swirl never changes the outlines' number or
  order either.
- **Should `outlines` fail when strokes magnify rounding beyond the tolerance?** It doesn't. The
  finest tolerance only counts the steepest stroke, since the product of them all would refuse
  ordinary patterns. Strokes that stretch the same ink in turn multiply, and that usually uses up
  the budget. But if later strokes take the stretch back, a wrong outline can be returned, even far
  above the finest tolerance. Four crossing strokes with a pull of 1,000 reaches, and then their
  reverses, left a drop of radius 1 out by 0.08 at a tolerance of 0.01. Eight of 100 reaches left it
  out by 4. `ink_at` is rounded in the same way. The alternative is to estimate the rounding along
  each edge and fail there. That would slow all tracing, and the finest tolerance couldn't be known
  beforehand.
- **Is the tolerance a bound on the whole edge?** The spec only speaks of the measured error, so it
  isn't. README.md says how much more has been seen between the measured places. The alternative is
  to split at a fraction of the tolerance, which takes more points and is still no strict bound.

## Rules that must always hold
1. Every point shows exactly one of the inks that I supplied, or the bare bath.
2. I get one outline for each drop, in the order that I dropped them, however I comb or swirl.
3. Undoing an action puts the ink back where it was, apart from rounding.
4. No edge of an outline has a measured error above my tolerance.
5. I never get more points than my budget, and I'm told if it wasn't enough.
6. Painting the outlines in order gives the same picture as asking for each point's ink, except
   close to an edge.

## Other rules
- A point that's exactly on a drop's rim has that drop's ink.
- Whatever is at a drop's very center is carried to the rim, on the side toward +x.
- An outline that passes through a later drop's center, or within rounding of it, follows that
  drop's rim on one side or the other. The picture is the same either way.
- A point with a NaN or an infinite coordinate is bare.
- Coordinates run from -1e50 to 1e50, lengths from 1e-50 to 1e50 and angles from -1e15 to 1e15, so
  that the arithmetic can't overflow. A swirl's radius and a comb's pull may be 0, and a single
  tooth's spacing is ignored.
- The finest tolerance is 1e-12 of the pattern's extent from the origin, times the steepness of its
  steepest stroke. The failure gives the number. An action's extent is its distance from the origin
  plus its radius or its pull. A comb's steepness is 1 + `pull` / `reach`, and a swirl's is
  1 + |`angle`| × (1 + `radius` / `reach`).
- Every turn of a spiral and every tooth that crosses an outline is traced, however coarse the
  tolerance, so a swirl of very many turns or a comb of very many teeth can use up the budget.
- An outline's points run from the x axis toward y, and its first point isn't repeated at the end.
- Indexes, in failures and in `origin`, count all the actions from 0, and not just the drops.
