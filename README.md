# marbling
Paper marbling, as a package for Stet. List your drops, combs and swirls, and get back each drop's
outline, or the ink at any one point. The ink can be any type: a color, a name or an index.

Add it to a project with `stet add DIR local/marbling`, where DIR is this folder.

```stet
import local/marbling { Bath, Comb, Drop, Swirl, point }

fn main() {
  bath = Bath<Text>.of([
    :drop(Drop { center: point(0, 0), radius: 40, ink: "navy" }),
    :drop(Drop { center: point(0, 0), radius: 30, ink: "gold" }),
    :comb(Comb { through: point(0, 0), pull: point(0, 25), reach: 3, teeth: 5, spacing: 20 }),
    :swirl(Swirl { center: point(30, 0), angle: 3, reach: 15 }),
  ])

  Console.print(bath.ink_at(point(0, 0)) else "bare")  // gold

  // Paint these in order, each over the last.
  for outline in bath.outlines(tolerance: 0.1) {
    Console.print("{outline.ink}: {outline.points.size} points")
  }
}
```

demo/main.stet marbles a whole sheet, once from the outlines and once pixel by pixel:

    stet build demo/main.stet -o tmp/demo
    tmp/demo svg > tmp/sheet.svg
    tmp/demo ppm > tmp/sheet.ppm

## Actions
The bath has no edges, and lengths are in whatever unit you choose.

| Action | What it does |
|-|-|
| `Drop { center, radius, ink }` | Opens a disc of ink. What was at distance d from the center moves out to √(d² + radius²). |
| `Comb { through, pull, reach, teeth = 1, spacing, wave = none }` | Draws a row of teeth, centered on `through`, across the bath. Ink under a tooth moves by `pull`. At distance d outside the comb it moves by `pull` × e^(−d / reach), and between two teeth their pulls blend. |
| `Swirl { center, angle, reach, radius = 0 }` | Draws a stylus around a circle. At distance d from the circle, ink turns by `angle` × e^(−d / reach) radians, from the x axis toward y. |

A Comb's or a Swirl's `reversed()` is the stroke that undoes it.

### Taking strokes back
Draw the `reversed()` of your last strokes, last first, and every call skips both the strokes and
their reverses. So the ink is exactly where it was, however steep they were.

**That's the only guard against a pile of steep strokes.** It needs each stroke's exact reverse,
with nothing between the two but other strokes that were taken back. If you undo a pile in another
way, such as in half steps or after a drop, it's all worked out, and each stroke can magnify
rounding by about its pull over its reach. Once those multiply to some 1e11 on one spot, as for
eight crossing strokes of 30 reaches or four of 1,000, an outline can have a spike, and you aren't
told.

## Waves
Give a comb a `Wave { shape, sway, wavelength, phase = 0 }`, and it swings from side to side as it's
drawn, without turning. At a distance d from `through` in the direction of the pull, a `:smooth` wave
has swung it by `sway` × sin(2π × d / `wavelength` + `phase`). A positive swing is a quarter turn
from the pull, from the x axis toward y. A `:zigzag` joins the same crests with straight lines.

A point's offset is its sideways position, less the swing there. Ink advances as far as the straight
comb would move it at that offset, and keeps its offset, so it swings with the teeth. To run back
along the same paths, use `reversed()`, since the phase has to be negated as well as the pull.

### Serpentine and bouquet
Both start from nonpareil: drops that are raked into bands, and then feathered with a fine comb.

```stet
import local/marbling { Action, Bath, Comb, Drop, Wave, point }
import math { pi }

fn main() {
  var nonpareil = List<Action<Text>>()
  for i in 0..24 {
    center = point(F64(i % 6), F64(i / 6)) * 180.0
    nonpareil.push(:drop(Drop { center, radius: 85, ink: "navy" }))
    nonpareil.push(:drop(Drop { center, radius: 50, ink: "gold" }))
  }

  rake = Comb { through: point(0, 300), pull: point(260, 0), reach: 40, teeth: 9, spacing: 160 }
  fine = Comb { through: point(450, 0), pull: point(0, 55), reach: 9, teeth: 41, spacing: 45 }
  nonpareil += [:comb(rake), :comb(Comb { ..rake.reversed(), through: point(0, 380) }), :comb(fine)]

  // Serpentine: one wavy stroke along the fine comb's columns. A long reach makes them all snake.
  snaking = Wave { shape: :smooth, sway: 30, wavelength: 300 }
  snake = Comb { ..fine, pull: point(0, 120), reach: 120, teeth: 15, spacing: 90, wave: snaking }
  serpentine = Bath.of(nonpareil + [:comb(snake)])

  // Bouquet: two strokes that sway by a quarter of their spacing. The second has its teeth midway
  // between the first's, and the opposite phase.
  wave = Wave { shape: :smooth, sway: 45, wavelength: 300 }
  first = Comb { ..fine, pull: point(0, 110), reach: 20, teeth: 9, spacing: 180, wave }
  second = Comb { ..first, through: first.through + point(90, 0), wave: Wave { ..wave, phase: pi } }
  bouquet = Bath.of(nonpareil + [:comb(first), :comb(second)])

  for bath in [serpentine, bouquet] { Console.print("{bath.outlines(0.25).size} outlines") }
}
```

The demo draws either one, in either form:

    tmp/demo svg serpentine > tmp/serpentine.svg
    tmp/demo ppm bouquet > tmp/bouquet.ppm

## Your sheet of paper
The bath is endless. To trim the outlines to your paper, name a `Sheet` by its least corner and its
greatest:

```stet
import local/marbling { Bath, Drop, Sheet, point }

fn main() {
  bath = Bath<Text>.of([
    :drop(Drop { center: point(0, 100), radius: 40, ink: "navy" }),    // Half of this is cut off.
    :drop(Drop { center: point(400, 100), radius: 30, ink: "gold" }),  // This misses the sheet.
  ])

  a4 = Sheet { least: point(0, 0), greatest: point(210, 297) }
  for outline in bath.outlines(tolerance: 0.1, sheet: a4) {
    Console.print("{outline.ink}: {outline.points.size} points")  // Gold has 0.
  }
}
```

Each shape is cut down to the part that's on the sheet, border included, and runs straight along the
border where it was cut. There's still one outline for each drop: it has no points if it misses the
sheet, and if it's cut into pieces, they're joined by lines along the border. From where a shape
leaves the sheet to where it comes back, its outline takes the shorter way, unless the fill needs
the longer. A sheet moves no ink, and the whole of each drop is still traced, so `max_points` has to
cover the outlines both before and after they're cut. The demo's SVG is trimmed to its page.

## Calls
| Call | What it does |
|-|-|
| `Bath.of(actions)` | Makes a bath. It fails with a `BadAction` that names the action and field if a number can't be used, such as a NaN or a drop's radius of 0. |
| `ink_at(point)` | Returns the ink there, or none for the bare bath. It undoes the actions from last to first. |
| `outlines(tolerance, max_points = 1_000_000, sheet = none)` | Returns a polygon for each drop, oldest first, with a copy of its ink. It fails with `:out_of_points` if they need more than `max_points` in all, and with `:tolerance_too_fine` if rounding wouldn't allow that tolerance. Before either, it fails with `:bad_sheet` unless a sheet's coordinates are from -1e50 to 1e50, and its width and height are above 0. |
| `origin(point)` | Returns which drop a point came from and where it landed, which lets you shade or texture a drop. |
| `carry(point, first = 0)` | Returns where a point ends up after the actions from index `first` on. It panics if `first` is more than the number of actions. |

An edge's error is measured after the last action, at six places along it, at each corner that a
tooth, a stylus or a zigzag's turn left between them, and where it may just graze one. The edge is
split if any is over the tolerance, or if a tooth, a drop or a turn of a spiral could have slipped
between them. It only spans whole waves if their ripple ends up far below the tolerance. Between
those places the error can be a little more: the tests allow 1.2 times the tolerance. Outlines that
lie closer together than that may cross. Steep strokes that are piled on one spot can magnify
rounding by much more, unless they're taken back. NOTES.md gives the finest tolerance, which a steep
wave raises. A swirl of very many turns or a comb of very many teeth can use up the budget.

## Time
`ink_at` takes time in proportion to the number of actions, and `outlines` to that times the number
of points and corners. A stroke leaves a corner wherever a tooth crosses an outline, so the time can
grow with the square of the strokes that cross one edge. A zigzag also leaves corners at its turns,
even in ink that's far from its teeth, which makes many zigzags the slowest pattern of all.

These are from one core of a server, whose times vary by a third from run to run.

| Pattern | Points | Time |
|-|-:|-:|
| The demo's 125 actions: `ink_at` for 540,000 pixels | | 1 s |
| Its outlines at a tolerance of 0.25, trimmed | 69,000 | 1 s |
| Its bouquet, untrimmed | 273,000 | 3 s |
| A page of 100 drops under 100 straight strokes, at 0.25 | 7,300 | 0.3 s |
| The same, with a smooth wave: a sway of 0.3 and a wavelength of 3 | 27,000 | 10 s |
| The same, with a zigzag | 27,000 | 25 s |
| 1,000 straight strokes across one drop of radius 100, at 0.1 | 2,100 | 0.8 s |
| The same, with a smooth wave: a sway of 2 and a wavelength of 20 | 2,300 | 5 s |
| The same, with a zigzag | 2,400 | 30 s |
| The same, with a short zigzag: a sway of 0.3 and a wavelength of 3 | 3,500 | 110 s |
| The same, with a smooth wave that's too faint to show, and shorter than an edge | 2,100 | 16 s |

**A stroke that's given in many small steps costs as much as that many strokes.** With each of its
combs in 100 steps, the bouquet has the same points and takes a hundred times as long, or some five
minutes. So if you record a drag, join its steps into as few strokes as you can.

## What's proved
These hold for any actions, with Int or the demo's colors as the ink. They take as given the
arithmetic that moves a point, rounding and all, so they don't say that the picture is right.
- `Bath.of` accepts the actions exactly when all their numbers are within the limits in NOTES.md.
  Otherwise it names the first bad action, and a field of it that's out of range.
- A comb's reverse is accepted just when the comb is. A comb with a sway of 0 is the very same
  stroke as one with no wave.
- `ink_at` undoes the actions from last to first, and gives the ink of the first drop that the point
  falls in. It gives the bare bath only if there's no such drop. `origin` gives that drop, and the
  point's place in it.
- The only actions that are skipped are a stroke and its reverse, with just other such pairs between
  them.
- When `outlines` succeeds, there's exactly one outline for each drop, with its ink, in the order
  they were dropped. No comb, wave, swirl or sheet changes their number or order, though it can use
  up the budget.
- With no sheet, each outline has at least four points. Every edge, including the one that closes
  the outline, is within the tolerance where it's measured: at six places, and at the corners that
  were found.
- With or without a sheet, no two points in a row are the same, counting the last and the first,
  unless the outline has fewer than four different points.
- With a sheet, no point lies off it, even by rounding. Each point of the untrimmed outline that's
  on the sheet is kept, and any new point is exactly on the border. An outline whose points are all
  on the sheet comes back exactly as it was.
- A sheet is refused just when a coordinate is out of range or its width or height isn't above 0,
  whatever the tolerance. Any other sheet leaves the finest tolerance as it is.
- You never get more than `max_points` points, and the points that you get don't depend on it.
- `outlines` fails only for a bad sheet, a tolerance below the finest, or outlines that have more
  than `max_points` points before or after they're trimmed. Points that rounding repeated are taken
  out and don't count, unless there are more than `max_points` of those alone. `:tolerance_too_fine`
  gives the least tolerance that isn't too fine, and `:out_of_points` names the first drop that
  doesn't fit.
- `ink_at` and `outlines` always end, given the time and memory, and never panic.

## What's only tested
The geometry is tested with worked examples, hard cases, and random patterns against a plain version
(tests/model.tests).
- Where one action takes a point, however far off it is, that undoing it puts the point back, and
  that nothing overflows within the limits.
- That a wavy comb's reverse puts the ink back, and that ink under a tooth stays on its path.
- That strokes which are taken back are always skipped, and so leave the ink exactly in place.
- That every wave which shows is traced, and that a far-off stroke's waves don't use the budget.
- That smooth waves leave few corners in ink that their teeth pass by, however many strokes there
  are, and that hundreds of them are traced in seconds (test/short_waves.stet).
- That the pieces which are measured lie on the drop's true edge, that their corners are found, and
  that nothing slips between the samples. So the proofs say nothing of how many points an outline
  needs, or of the error between the measured places.
- That the true edge stays within 1.2 tolerances of the outline, even at the finest tolerance.
  That's no strict bound. The worst of half a million random patterns was 1.09, and of as many with
  strokes that nearly cancel, 1.38. With waves, it was 1.04 in 50,000, and 1.12 in 30,000 that
  nearly cancel. Rounding can add more, in a pile of steep strokes.
- That painting the outlines gives `ink_at`'s picture, and that trimmed ones give it on the sheet.
- That trimming adds the right points on the border, so that a shape keeps all of its area that's on
  the sheet. Also that its points stay in order, and that a shape which misses the sheet has no
  points, even if it curls around it.
- That a trimmed outline runs no further along the border than its fill needs.
- That the finest tolerance is the number that NOTES.md describes.
