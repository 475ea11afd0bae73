# Notes

## Open questions about the spec
None.

## Rules that must always hold
1. Every point shows exactly one of the inks that I supplied, or the bare bath.
2. I get one outline for each drop, in the order that I dropped them, however I comb, wave the
   comb or swirl, and whatever sheet I name.
3. Undoing an action puts the ink back where it was, apart from rounding. So does following a
   stroke with its reverse, whatever its wave.
4. No edge of an outline has a measured error above my tolerance.
5. I never get more points than my budget, and I'm told if it wasn't enough.
6. Painting the outlines in order gives the same picture as asking for each point's ink, except
   close to an edge, or off the sheet if I named one.
7. Ink that's under a tooth stays on that tooth's path.
8. No point that I get for a sheet lies off it, not even by rounding.
9. No edge has zero length, in an outline that has four or more different points.

## Other rules
- When the budget runs out, `outlines` fails and returns nothing, since a coarse outline would be
  mistaken for a good one.
- With a sheet, the budget has to cover the outlines both before and after they're cut, since a cut
  can add points. The failure names the first drop at which either total is too large.
- A point that rounding repeats is taken out, and doesn't count toward the budget. But `outlines`
  also runs out of points if there are more such repeats than the whole budget, so that it always
  ends.
- An untrimmed outline with fewer than four different points may repeat one, so that it has four.
- A drop that misses the sheet keeps its place in the list, as an outline with no points. One that
  only touches the border keeps the points that touch, so an outline can have just one or two.
- If the fill needs some joins to take the longer way along the border, it's those that add the
  least length. Trimming keeps the number of times that an outline winds around each point of the
  sheet.
- It's the traced polygon that's cut, so ink that reaches onto the sheet by less than the tolerance
  may give no points. An edge along the border has no measured error.
- A sheet's corners have the limits of coordinates. Its width and height needn't be lengths, and can
  be anything above 0.
- A stroke fades exponentially, by the formulas in README.md.
- The tolerance bounds the error at the measured places, and not along the whole edge.
- A stroke that's taken back, as README.md describes, doesn't count toward the finest tolerance, and
  its teeth and turns aren't traced. It and its reverse keep their indexes, and a `carry` that
  starts between them is moved by the reverse.
- The finest tolerance only counts the steepest stroke, since the product of them all would refuse
  ordinary patterns.
- A point that's exactly on a drop's rim has that drop's ink.
- Whatever is at a drop's very center is carried to the rim, on the side toward +x.
- An outline that passes through a later drop's center, or within rounding of it, follows that
  drop's rim on one side or the other. The picture is the same either way.
- A point with a NaN or an infinite coordinate is bare.
- Coordinates run from -1e50 to 1e50, lengths from 1e-50 to 1e50 and angles from -1e15 to 1e15, so
  that the arithmetic can't overflow. A wave's sway and wavelength are lengths, and its phase is an
  angle. A swirl's radius, a comb's pull and a wave's sway may be 0, and a single tooth's spacing is
  ignored.
- A comb with a sway or a pull of 0 gives exactly the answers that it would with no wave, including
  the finest tolerance. Its wavelength and phase still have to be within the limits.
- The finest tolerance is 1e-12 of the pattern's extent from the origin, times the steepness of its
  steepest stroke. The failure gives the number. An action's extent is its distance from the origin
  plus its radius or its pull. A comb's steepness is 1 + `pull` / `reach`, and a swirl's is
  1 + |`angle`| × (1 + `radius` / `reach`).
- A wave adds its sway to its comb's extent, and multiplies its steepness by 1 + s + s² / 256. Here s
  is its steepest slope: 2π × `sway` / `wavelength`, or 4 × `sway` / `wavelength` for a zigzag.
- Every turn of a spiral and every tooth that crosses an outline is traced, however coarse the
  tolerance, so a swirl of very many turns or a comb of very many teeth can use up the budget.
- Every wave that could show in an outline is traced, even if only a later action makes it show.
  Waves that stay far below the tolerance aren't, unless their teeth weave across the outline.
- An outline's points run from the x axis toward y, and its last point joins its first.
- Indexes, in failures and in `origin`, count all the actions from 0, and not just the drops.
- A drop's bad radius and a swirl's are both refused as `:radius`, with the same message.
- A new version may add a case or a field to a type, so a program that lists all of a type's parts
  may have to add it. Other programs keep working unedited.
