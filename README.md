# marbling
This is a Stet package that makes marbled paper patterns. A marbler drops inks onto a bath, and then
draws combs and a stylus through them. Here you list those drops and strokes as values, and the
package gives you either an outline for each drop, to fill as a polygon, or the ink at any one
point, to color a pixel. The ink can be any type, such as a color, a name or an index.

## Your first pattern
In your project's folder, run this command, where DIR is the folder that holds this file:

    stet add DIR local/marbling

Save this program as main.stet, and run it with `stet run main.stet`.

```stet
import local/marbling { Bath, Comb, Drop, Swirl, point }

fn main() {
  bath = Bath<Text>.of([
    :drop(Drop { center: point(0, 0), radius: 40, ink: "navy" }),
    :drop(Drop { center: point(0, 0), radius: 30, ink: "gold" }),
    :comb(Comb { through: point(0, 0), pull: point(0, 25), reach: 3, teeth: 5, spacing: 20 }),
    :swirl(Swirl { center: point(30, 0), angle: 3, reach: 15 }),
  ])

  Console.print(bath.ink_at(point(0, 0)) else "bare")

  // Paint these in order, each over the last.
  for outline in bath.outlines(tolerance: 0.1) {
    Console.print("{outline.ink}: {outline.points.size} points")
  }
}
```

It prints the ink at the center, and then the size of each outline:

```text
gold
navy: 323 points
gold: 202 points
```

To see a picture, build the demo from this folder. It marbles a whole sheet, either as an SVG from
the outlines or as a PPM image, pixel by pixel.

    stet build demo/main.stet -o tmp/demo
    tmp/demo svg > tmp/sheet.svg
    tmp/demo ppm > tmp/sheet.ppm

## Calls
| Call | What it does |
|-|-|
| `Bath.of(actions)` | It makes a bath from a list of actions, which are taken in order. |
| `bath.outlines(tolerance, max_points = 1_000_000, sheet = none)` | It returns a polygon for each drop, with a copy of its ink. They come oldest first, which is the order to paint them in. |
| `bath.ink_at(point)` | It returns the ink at a point, or none for the bare bath. It finds that by undoing the actions from last to first. |
| `bath.origin(point)` | It returns which drop a point came from and where it landed, which lets you shade or texture a drop. |
| `bath.carry(point, first = 0)` | It returns where a point ends up after the actions from index `first` on. It panics if `first` is more than the number of actions. |

The `tolerance` is how far an outline may stray from the drop's true edge, so a smaller one gives
more points. `max_points` is the budget of points for all the outlines together.

`Bath.of` fails with a `BadAction` if a number can't be used, such as a NaN or a drop's radius of 0.
The failure names the action and the field. `outlines` can fail in three ways, and checks for them
in this order:
- `:bad_sheet` means that a sheet has a coordinate that's out of range, or that its width or its
  height isn't above 0.
- `:tolerance_too_fine` means that rounding wouldn't allow that tolerance. It holds the finest one
  that's allowed.
- `:out_of_points` means that the outlines don't fit the budget. It holds the index of the first
  drop that doesn't fit.

## Actions
The bath has no edges, and lengths are in whatever unit you choose. Combs and swirls are both called
strokes.

| Action | What it does |
|-|-|
| `Drop { center, radius, ink }` | It opens a disc of ink. What was at distance d from the center moves out to √(d² + radius²). |
| `Comb { through, pull, reach, teeth = 1, spacing = 0, wave = none }` | It draws a row of teeth, centered on `through`, across the whole bath. Ink under a tooth moves by `pull`, and other ink by a share of that. |
| `Swirl { center, angle, reach, radius = 0 }` | It draws a stylus around a circle. At distance d from the circle, ink turns by `angle` × e^(−d / reach) radians, from the x axis toward y. |

At a distance d beyond a comb's outermost tooth, ink moves by `pull` × e^(−d / reach). Between two
teeth, their pulls blend. At a distance d from one of them, and so `spacing` − d from the other, ink
moves by:

    pull × (e^(−d / reach) + e^(−(spacing − d) / reach)) / (1 + e^(−spacing / reach))

For example, with a pull of 3, a reach of 1 and a spacing of 2, the ink midway between two teeth
moves by 1.944.

### Waves
Give a comb a `Wave { shape, sway, wavelength, phase = 0 }`, and it swings from side to side as it's
drawn, without turning. At a distance d from `through` in the direction of the pull, a `:smooth`
wave has swung it by `sway` × sin(2π × d / `wavelength` + `phase`). A positive swing is a quarter
turn from the pull, from the x axis toward y. A `:zigzag` joins the same crests with straight lines.

A point's offset is its sideways position, less the swing there. Ink advances as far as the straight
comb would move it at that offset, and keeps its offset, so it swings with the teeth.

### Taking strokes back
A comb's or a swirl's `reversed()` is the stroke that undoes it. Use that for a wavy comb too, since
the phase has to be negated as well as the pull.

To take your last strokes back, draw the `reversed()` of each, last first. Every call then skips
both the strokes and their reverses, so the ink is exactly where it was, however steep they were.
This needs each stroke's exact reverse, with nothing between the two but other strokes that were
taken back.

### Two traditional patterns
Serpentine and bouquet both start from nonpareil, in which drops are raked into bands and then
feathered with a fine comb. This program makes both.

```stet
import local/marbling { Action, Bath, Comb, Drop, Wave, point }
import math { pi }

fn main() {
  var nonpareil = List<Action<Text>>()
  for i in 0..24 {
    center = point(F64(i % 6), F64(i / 6)) * 180.0
    nonpareil.push(:drop(Drop { center, radius: 85, ink: "navy" }))
    nonpareil.push(:drop(Drop { center, radius: 50, ink: "gold" }))
  }

  rake = Comb { through: point(0, 300), pull: point(260, 0), reach: 40, teeth: 9, spacing: 160 }
  fine = Comb { through: point(450, 0), pull: point(0, 55), reach: 9, teeth: 41, spacing: 45 }
  nonpareil += [:comb(rake), :comb(Comb { ..rake.reversed(), through: point(0, 380) }), :comb(fine)]

  // Serpentine: one wavy stroke along the fine comb's columns. A long reach makes them all snake.
  snaking = Wave { shape: :smooth, sway: 30, wavelength: 300 }
  snake = Comb { ..fine, pull: point(0, 120), reach: 120, teeth: 15, spacing: 90, wave: snaking }
  serpentine = Bath.of(nonpareil + [:comb(snake)])

  // Bouquet: two strokes that sway by a quarter of their spacing. The second has its teeth midway
  // between the first's, and the opposite phase.
  wave = Wave { shape: :smooth, sway: 45, wavelength: 300 }
  first = Comb { ..fine, pull: point(0, 110), reach: 20, teeth: 9, spacing: 180, wave }
  second = Comb { ..first, through: first.through + point(90, 0), wave: Wave { ..wave, phase: pi } }
  bouquet = Bath.of(nonpareil + [:comb(first), :comb(second)])

  for bath in [serpentine, bouquet] { Console.print("{bath.outlines(0.25).size} outlines") }
}
```

```text
48 outlines
48 outlines
```

The demo draws either pattern, in either form:

    tmp/demo svg serpentine > tmp/serpentine.svg
    tmp/demo ppm bouquet > tmp/bouquet.ppm

## Your sheet of paper
To trim the outlines to your paper, name a `Sheet` by its least corner and its greatest. The demo
does this for its SVG.

```stet
import local/marbling { Bath, Drop, Sheet, point }

fn main() {
  bath = Bath<Text>.of([
    :drop(Drop { center: point(0, 100), radius: 40, ink: "navy" }),    // Half of this is cut off.
    :drop(Drop { center: point(400, 100), radius: 30, ink: "gold" }),  // This misses the sheet.
  ])

  a4 = Sheet { least: point(0, 0), greatest: point(210, 297) }
  for outline in bath.outlines(tolerance: 0.1, sheet: a4) {
    Console.print("{outline.ink}: {outline.points.size} points")
  }
}
```

```text
navy: 33 points
gold: 0 points
```

Each shape is cut down to the part that's on the sheet, border included, and runs straight along the
border where it was cut. A sheet moves no ink, and there's still one outline for each drop. If the
drop misses the sheet, its outline has no points.

If a shape is cut into pieces, they're joined by lines along the border. From where the shape leaves
the sheet to where it comes back, its outline takes the shorter way, unless the fill needs the
longer.

## How accurate an outline is
Each edge of an outline stands in for a piece of the drop's true edge. The package carries points of
that piece through all the later actions, and measures how far they end up from the edge. It does
that in three kinds of place:
- It measures at six evenly spaced places.
- It measures at each sharp corner between those. A tooth, a stylus or a zigzag's turn leaves one
  where it crosses the piece.
- It measures where the piece may just graze one of those paths.

If any of those errors is over the tolerance, the edge is split in two, and each half is measured in
the same way. It's also split if a tooth, a drop or a turn of a spiral could have slipped between
the places. An edge only spans whole waves if their ripple ends up far below the tolerance.

## Limits
### Numbers
- Coordinates run from -1e50 to 1e50, lengths from 1e-50 to 1e50 and angles from -1e15 to 1e15, so
  that the arithmetic can't overflow. A wave's sway and wavelength are lengths, and its phase is an
  angle. A swirl's radius, a comb's pull and a wave's sway may be 0, and a single tooth's spacing is
  ignored. A sheet's width and height can be anything above 0.
- Each pattern has a finest tolerance, which is about 1e-12 of its extent from the origin. Steep
  strokes and steep waves raise it, by the formula in NOTES.md.

### Shapes
- **The tolerance only bounds the error where it's measured.** Between those places the error can be
  a little more. The tests allow 1.2 times the tolerance, and outlines that lie closer together than
  that may cross.
- **A very thin shape's outline can cross itself,** for the same reason. That's common in a heavily
  combed pattern, such as the demo's bouquet. A fill still looks right, but a cutter would cut
  through the shape, and a program that needs simple polygons may refuse it.
- **A pen or a cutter would follow the joins along a sheet's border.** They add nothing to a fill,
  but they're edges like any other, and they can run far from the ink.
- **A pile of steep strokes can leave a spike, and you aren't told.** Each stroke can magnify
  rounding by about its pull over its reach. The spike can appear once those multiply to some 1e11
  on one spot, as they do for eight crossing strokes of 30 reaches or four of 1,000. Taking the
  strokes back is the only guard against that. If you undo them in another way, such as in half
  steps or after a drop, they're all worked out.

### The budget
- **A long row of drops, each on the last one's rim, can use up the budget.** At a tolerance of 0.1,
  250 drops of radius 10 that are 10 apart run out of points if the row runs toward +x. If they're
  10.001 apart, they take only 17,462 points.
- **A swirl of very many turns or a comb of very many teeth can use it up too,** however coarse the
  tolerance is.
- **A sheet doesn't save any of it.** The whole of each drop is still traced, so `max_points` has to
  cover the outlines both before and after they're cut.

### Time
`ink_at` takes time in proportion to the number of actions, and `outlines` to that times the number
of points and corners.
- **The time can grow with the square of the strokes that cross one edge,** since each leaves a
  corner wherever a tooth crosses an outline.
- **Many zigzags make the slowest pattern of all.** A zigzag also leaves corners at its turns, even
  in ink that's far from its teeth.
- **A stroke that's given in many small steps costs as much as that many strokes.** With each of its
  combs in 100 steps, the bouquet has the same points and takes a hundred times as long, which is
  minutes. So if you record a drag, join its steps into as few strokes as you can.

These times are from optimized builds, on one core of a server, and have varied by a factor of two
from day to day.

| Pattern | Points | Time |
|-|-:|-:|
| The demo's 125 actions: `ink_at` for 540,000 pixels | | 0.7 s |
| Its outlines at a tolerance of 0.25, trimmed | 69,000 | 0.5 s |
| Its bouquet, untrimmed | 273,000 | 1.5 s |
| A page of 100 drops under 100 straight strokes, at 0.25 | 7,300 | 0.1 s |
| The same, with a smooth wave: a sway of 0.3 and a wavelength of 3 | 27,000 | 3 s |
| The same, with a zigzag | 27,000 | 13 s |
| 1,000 straight strokes across one drop of radius 100, at 0.1 | 2,100 | 0.4 s |
| The same, with a smooth wave: a sway of 2 and a wavelength of 20 | 2,300 | 2 s |
| The same, with a zigzag | 2,400 | 15 s |
| The same, with a short zigzag: a sway of 0.3 and a wavelength of 3 | 3,500 | 60 s |
| The same, with a smooth wave that's too faint to show, and shorter than an edge | 2,100 | 4 s |

## What's proved
`stet prove` shows that these rules hold for any actions, with Int or the demo's colors as the ink.
They take as given the arithmetic that moves a point, rounding and all, so they don't say that the
picture is right.
- `Bath.of` accepts the actions exactly when all their numbers are within the limits above.
  Otherwise it names the first bad action, and a field of it that's out of range.
- A comb's reverse is accepted just when the comb is. A comb with a sway of 0 is the very same
  stroke as one with no wave.
- `ink_at` undoes the actions from last to first, and gives the ink of the first drop that the point
  falls in. It gives the bare bath only if there's no such drop. `origin` gives that drop, and the
  point's place in it.
- The only actions that are skipped are a stroke and its reverse, with just other such pairs between
  them.
- When `outlines` succeeds, there's exactly one outline for each drop, with its ink, in the order
  they were dropped. No comb, wave, swirl or sheet changes their number or order, though it can use
  up the budget.
- With no sheet, each outline has at least four points. Every edge, including the one that closes
  the outline, is within the tolerance where it's measured: at six places, and at the corners and
  ripples that were found.
- With or without a sheet, no two points in a row are the same, counting the last and the first,
  unless the outline has fewer than four different points.
- With a sheet, no point lies off it, even by rounding. Each point of the untrimmed outline that's
  on the sheet is kept, and any new point is exactly on the border. An outline whose points are all
  on the sheet comes back exactly as it was.
- A sheet is refused just when a coordinate is out of range or its width or height isn't above 0,
  whatever the tolerance. Any other sheet leaves the finest tolerance as it is.
- You never get more than `max_points` points, and the points that you get don't depend on it.
- `outlines` fails only for a bad sheet, a tolerance below the finest, or outlines that have more
  than `max_points` points before or after they're trimmed. Points that rounding repeated are taken
  out and don't count, unless there are more than `max_points` of those alone. `:tolerance_too_fine`
  gives the least tolerance that isn't too fine, and `:out_of_points` names the first drop that
  doesn't fit.
- `ink_at` and `outlines` always end, given the time and memory, and never panic.

## What's only tested
The geometry isn't proved. `stet test --scripts` tries it with worked examples, hard cases, and
random patterns against a plain version, which is in tests/model.tests. The tests check these
things:
- One action takes a point where the formulas say, however far off it is, and undoing it puts the
  point back. Nothing overflows within the limits.
- A wavy comb's reverse puts the ink back, and ink under a tooth stays on its path.
- Strokes that are taken back are always skipped, and so leave the ink exactly in place.
- Every wave that shows is traced, and a far-off stroke's waves don't use the budget.
- Smooth waves leave few corners in ink that their teeth pass by, however many strokes there are,
  and hundreds of them are traced in seconds.
- The pieces that are measured lie on the drop's true edge, their corners are found, and nothing
  slips between the measured places. The proofs say nothing of how many points an outline needs, or
  of the error between those places.
- The true edge stays within 1.2 tolerances of the outline, even at the finest tolerance. That's no
  strict bound, as the longer searches in the table below show, and a pile of steep strokes can add
  more.
- Painting the outlines gives `ink_at`'s picture, and trimmed outlines give it on the sheet.
- Trimming adds the right points on the border, so that a shape keeps all of its area that's on the
  sheet. Its points stay in order, and a shape that misses the sheet has no points, even if it curls
  around it.
- A trimmed outline runs no further along the border than its fill needs.
- The finest tolerance is the number that NOTES.md describes.

| Random patterns | How many were tried | The worst error, in tolerances |
|-|-:|-:|
| Without waves | 500,000 | 1.09 |
| The same, with strokes whose pulls nearly cancel | 500,000 | 1.38 |
| With waves | 50,000 | 1.04 |
| The same, with strokes whose pulls nearly cancel | 30,000 | 1.12 |
