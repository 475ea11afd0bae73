# Notes

## Open questions about the spec
None.

## Rules that must always hold
1. Every point shows exactly one of the inks that I supplied, or the bare bath.
2. I get one outline for each drop, in the order that I dropped them, however I comb, wave the
   comb or swirl, and whatever sheet I name.
3. Undoing an action puts the ink back where it was, apart from rounding. So does following a
   stroke with its reverse, whatever its wave.
4. No edge of an outline has a measured error above my tolerance.
5. I never get more points than my budget, and I'm told if it wasn't enough.
6. Painting the outlines in order gives the same picture as asking for each point's ink, except
   close to an edge, or off the sheet if I named one.
7. Ink that's under a tooth stays on that tooth's path.
8. No point that I get for a sheet lies off it, not even by rounding.
9. No edge has zero length, in an outline that has four or more different points.

## Other rules
### Actions
- A drop's bad radius and a swirl's are both refused as `:radius`, with the same message.
- A comb with a sway or a pull of 0 gives exactly the answers that it would with no wave, including
  the finest tolerance. Its wavelength and phase still have to be within the limits.
- Indexes, in failures and in `origin`, count all the actions from 0, and not just the drops.
- A stroke that's taken back and its reverse keep their indexes, and a `carry` that starts between
  them is moved by the reverse. Their teeth and turns aren't traced.

### Points
- A point that's exactly on a drop's rim has that drop's ink.
- Whatever is at a drop's very center is carried to the rim, on the side toward +x.
- A point with a NaN or an infinite coordinate is bare.

### Outlines
- The budget limits three totals, each by itself: the outlines' points before they're trimmed, their
  points afterward, since a cut can add some, and the repeated points that were taken out, so that
  tracing always ends. `outlines` fails at the first drop that takes any total over the budget. It
  then returns nothing, since a coarse outline would be mistaken for a good one.
- The finest tolerance is 1e-12 of the largest extent of any action, times the steepness of the
  steepest one. Only that one counts, since the product of them all would refuse ordinary patterns.
  A stroke that's taken back doesn't count at all, and nor does its reverse.

  | Action | Extent | Steepness |
  |-|-|-|
  | A drop | The distance from the origin to `center`, plus `radius` | 1 |
  | A swirl | The same | 1 + \|`angle`\| × (1 + `radius` / `reach`) |
  | A straight comb | The distance from the origin to `through`, plus the length of `pull` | 1 + the length of `pull` / `reach` |
  | A wavy comb | The straight comb's, plus `sway` | The straight comb's × (1 + s + s² / 256) |

  Here s is the wave's steepest slope: 2π × `sway` / `wavelength`, or 4 × `sway` / `wavelength` for
  a zigzag.
- Every turn of a spiral and every tooth that crosses an outline is traced, however coarse the
  tolerance. So is every wave that could show in an outline, even if only a later action makes it
  show. Waves that stay far below the tolerance aren't, unless their teeth weave across the outline.
- An outline's points run from the x axis toward y, and its last point joins its first.
- An untrimmed outline with fewer than four different points may repeat one, so that it has four.
- An outline that passes through a later drop's center, or within rounding of it, follows that
  drop's rim on one side or the other. The picture is the same either way.

### Sheets
- It's the traced polygon that's cut, so ink that reaches onto the sheet by less than the tolerance
  may give no points. A drop that only touches the border keeps the points that touch, so an outline
  can have just one or two. An edge along the border has no measured error.
- Trimming keeps the number of times that an outline winds around each point of the sheet. If that
  needs some joins to take the longer way along the border, it's those that add the least length.

### Versions
- A new version may add a case or a field to a type, so a program that lists all of a type's parts
  may have to add it. Other programs keep working unedited.
