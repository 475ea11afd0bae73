# Reviews

## 2027-01-09, at 84649c1
I found one bug, which is slowness. I found no panic, and no wrong answer that NOTES.md doesn't
already allow.

### What I tried
All but the demo's runs went through a separate program that imports the package.
- 180,000 sheets on random patterns, many with sides exactly through an outline's points or on the
  drops' grid. No point was off its sheet, those inside were kept in order, the filled area was the
  same at a random spot, a shape that missed had no points, and one that covered it had four.
- 33,000 random patterns with drops, combs, waves and swirls, at 20,000 places on each rim. The
  worst error was 1.03 tolerances.
- The demo's three SVGs, filled in, against its PPMs. They differ only within 0.24 of an edge, at a
  tolerance of 0.25. README.md's three examples run.
- Ties, for points and time: 1,000 drops on one spot, grids, rows and rings of drops, one stroke
  repeated hundreds of times, and a swirl along a rim.
- One argument changed at a time: the tolerance, the wavelength and the number of strokes.
- The finest tolerance as its message prints it, for 200 patterns. None was refused as too fine.

### Bug: a hundred strokes with short waves take minutes to trace
- **Input:** a 900 by 600 page of drops, and then a slightly trembling stylus, drawn up and down it.
  - For i in `0..100`, a drop of radius 40 at (45 + 90 × (i % 10), 30 + 60 × (i / 10)).
  - Then for i in `0..100`, a single tooth through (9 × i, 0), with a reach of 20, a pull of (0, 10)
    for even i and (0, -10) for odd, and `Wave { shape: :smooth, sway: 0.3, wavelength: 3 }`.
  - `outlines(0.25)`.
- **Right answer:** the outlines in a few seconds. They have only 26,664 points. The same strokes
  take 0.12 s with no wave (7,335 points), and `ink_at` does all 540,000 pixels of the wavy pattern
  in 8 s.
- **What it did:** it took 139 s. A coarser tolerance is no way out, since 1 takes 136 s. A sway of
  1 and a wavelength of 10 take 23 s, and a sway of 5 and a wavelength of 40 take 2.6 s.
- README.md warns of faint, short waves, but its figures are too low. It says that 1,000 other wavy
  strokes across one drop take "up to 1 s". Take a drop of radius 100 at (0, 0), and 1,000 teeth
  through (-90 + 0.18 × i, 0), with a reach of 5 and pulls of (0, 5) and (0, -5) in turn. At a
  tolerance of 0.1, a smooth wave with a sway of 2 and a wavelength of 20 takes 25 s, for 2,273
  points. With no wave it takes 0.4 s.

### For the owner to decide
These follow from what NOTES.md says, so I don't count them as bugs, but each could hurt a user.
1. **A cutter or a pen would follow the lines that join a shape's pieces,** and those are common. In
   the demo's bouquet, 74 of the 120 outlines have them, and they add up to about eight laps of the
   page. They can also go far from the shape. Drop a radius of 1 at (10, 0), and add
   `Swirl { center: point(0, 0), radius: 10, angle: 19, reach: 0.3 }`. On the sheet (-5, -3) to
   (11, 3), at a tolerance of 0.01, all the ink is beyond x = 9, but the outline visits each corner
   at x = -5 eight times.
2. **Steep strokes that are taken back give a wrong outline, with no failure,** and they needn't be
   as steep as NOTES.md's examples. Drop a radius of 1 at (0, 0). Draw a single tooth with a reach
   of 1 twice around a square of side 30: through (0, 0) with a pull of (30, 0), through (30, 0)
   with (0, 30), and so on. Then draw the eight reverses, last first. At a tolerance of 0.01, the
   circle is out by 0.064. Once around a square of side 1,000, it's out by 0.97.
3. **A row of drops, each on the last one's rim, can use up the budget if it runs toward +x.** Take
   250 drops of radius 10 at (10 × i, 0), at a tolerance of 0.1. That fails with `:out_of_points`,
   while the same row at (0, 10 × i) takes 20,201 points. A spacing of 10.001 takes 17,462, but one
   of 9.999 runs out too, so either count can be defended.

## 2027-01-09, at bdaac18
A second review, which looked where the first didn't. I found one small bug, and no panic or wrong
picture. The code hasn't changed, so the first review's findings are still open.

### What I tried
Everything went through separate programs that import the package.
- About 65,000 traced patterns, with 20,000 places on each rim checked against `carry`, and the
  painted outlines against `ink_at`. They had sizes that differ by up to a million times, 20 to 80
  actions, faint ripples under fine strokes, huge drops on small ones, or whole numbers throughout.
  The worst error was 1.05 tolerances. Another 16,000 ran out of the small budgets that I gave them.
- 9,900 extreme sheets against a cut in exact fractions: one float wide, 1e-9 wide, or with sides at
  1e50. The areas agreed, and no point was off its sheet.
- Inks of eight types, among them an optional, a NaN, a list and a borrowed text. An ink of none is
  told apart from the bare bath, and `stet release` passes on that program.
- One pattern moved up to 1e9 from the origin, pulls down to 5e-324, points out to 1.7e308, an empty
  bath, and up to 10,000 drops, which take 37 s.
- Known answers: a wavy stroke drawn back and forth up to 80 times, and strokes cut into small steps.

### Bug (small): an outline can repeat its first point at the end
- **Input:** these three actions, and `outlines(0.1)` or `outlines(0.01)`. The swirl turns the first
  drop's rim onto the spot where the second lands.
  - `Drop { center: point(-1, 0), radius: 4, ink: 0 }`
  - `Swirl { center: point(2, 0), angle: pi, reach: 1, radius: 1 }`
  - `Drop { center: point(1, 0), radius: 5, ink: 1 }`
- **Right answer:** a last point that differs from the first. NOTES.md says that an outline's "first
  point isn't repeated at the end".
- **What it did:** the first outline starts and ends with exactly (1, 5.000000000000001), so its
  closing edge has no length. The picture is right, but a caller that takes each edge's direction
  would divide by zero. It's rare: I saw it in one of 54,000 outlines of whole-number patterns, and
  in none from 111,000 shorter patterns.

### For the owner to decide
README.md names both gaps, so I don't count them as bugs, but each could hurt a user.
1. **Outlines often cross themselves.** README.md says that outlines which lie close together may
   cross, and that's true of the two sides of one thin shape as well. In the demo's bouquet, 83 of
   the 120 trimmed outlines cross themselves, in 2,844 places, not counting edges along the border.
   In its other two patterns, 15 and 13 do. A fill looks right, but a cutter would cut through the
   shape, and a program that needs simple polygons may refuse them.
2. **Strokes that are given in small steps take minutes,** as they might if a program records a drag.
   Take the demo's bouquet, and replace each of its five combs with n copies that have 1/n of the
   pull. That's the same pattern, and `outlines(0.25)` gives 273,015 points each time. It takes 2 s
   for n = 1, 12 s for 10, 39 s for 30 and 178 s for 100. That fits README.md's rule for the cost,
   but its example, 0.1 s for 1,000 strokes across one drop, wouldn't lead a user to expect it.
