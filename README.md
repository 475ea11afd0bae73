# marbling
Paper marbling, as a package for Stet. List your drops, combs and swirls, and get back each drop's
outline, or the ink at any one point. The ink can be any type: a color, a name or an index.

Add it to a project with `stet add DIR local/marbling`, where DIR is this folder.

```stet
import local/marbling { Bath, Comb, Drop, Swirl, point }

fn main() {
  bath = Bath<Text>.of([
    :drop(Drop { center: point(0, 0), radius: 40, ink: "navy" }),
    :drop(Drop { center: point(0, 0), radius: 30, ink: "gold" }),
    :comb(Comb { through: point(0, 0), pull: point(0, 25), reach: 3, teeth: 5, spacing: 20 }),
    :swirl(Swirl { center: point(30, 0), angle: 3, reach: 15 }),
  ])

  Console.print(bath.ink_at(point(0, 0)) else "bare")  // gold

  // Paint these in order, each over the last.
  for outline in bath.outlines(tolerance: 0.1) {
    Console.print("{outline.ink}: {outline.points.size} points")
  }
}
```

demo/main.stet marbles a whole sheet, once from the outlines and once pixel by pixel:

    stet build demo/main.stet -o tmp/demo
    tmp/demo svg > tmp/sheet.svg
    tmp/demo ppm > tmp/sheet.ppm

## Actions
The bath has no edges, and lengths are in whatever unit you choose.

| Action | What it does |
|-|-|
| `Drop { center, radius, ink }` | Opens a disc of ink. What was at distance d from the center moves out to √(d² + radius²). |
| `Comb { through, pull, reach, teeth = 1, spacing }` | Draws a row of teeth, centered on `through`, across the bath. Ink under a tooth moves by `pull`. At distance d outside the comb it moves by `pull` × e^(−d / reach), and between two teeth their pulls blend. |
| `Swirl { center, angle, reach, radius = 0 }` | Draws a stylus around a circle. At distance d from the circle, ink turns by `angle` × e^(−d / reach) radians, from the x axis toward y. |

A Comb's or a Swirl's `reversed()` is the stroke that undoes it.

## Calls
| Call | What it does |
|-|-|
| `Bath.of(actions)` | Makes a bath. It fails with a `BadAction` that names the action and field if a number can't be used, such as a NaN or a drop's radius of 0. |
| `ink_at(point)` | Returns the ink there, or none for the bare bath. It undoes the actions from last to first. |
| `outlines(tolerance, max_points = 1_000_000)` | Returns a polygon for each drop, oldest first, with a copy of its ink. It fails with `:out_of_points` if they need more than `max_points` in all, and with `:tolerance_too_fine` if rounding wouldn't allow that tolerance. |
| `origin(point)` | Returns which drop a point came from and where it landed, which lets you shade or texture a drop. |
| `carry(point, first = 0)` | Returns where a point ends up after the actions from index `first` on. |

An edge's error is measured after the last action, at six places along it and at each corner that a
tooth or a stylus left between them. The edge is split if any is over the tolerance, or if a tooth, a
drop or a turn of a spiral could have slipped between them. Between those places the error can be a
little more: the tests allow 1.2 times the tolerance. Outlines that lie closer together than that may
cross.

`ink_at` takes time in proportion to the number of actions, and `outlines` to that times the number
of points. The demo has 125 actions, and takes under a second for its 119,000 points or its 540,000
pixels.

## What's proved
For any actions, with Int or the demo's colors as the ink:
- `ink_at` always answers, either with an ink that was dropped or with the bare bath. If the last
  action is a drop, every point of its disc has its ink.
- When `outlines` succeeds, there's exactly one outline for each drop, with its ink, in the order
  they were dropped, and each has at least four points. So adding a comb or a swirl never changes
  their number or order (proved.stet), though it can use up the budget.
- `outlines` never returns more than `max_points` points. It always ends, and never panics.

## What's checked or only tested
- That each edge's measured error is within the tolerance is checked on every call, as the edge is
  added.
- All of the geometry is only tested: where the ink goes, that undoing puts it back, that the
  outlines stay close to the true edges, and that painting them gives `ink_at`'s picture. The tests
  use worked examples, hard cases, and random patterns against a plain version (tests/model.tests).
- It's only tested that `outlines` succeeds when the budget is enough, and which numbers are
  refused.
