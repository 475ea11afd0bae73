// Checks that the outlines paint the picture that `ink_at` gives, on the patterns that make it
// hard.

import marbling { Action, Bath, Outline, Point, point }
import math { pi }
import ./helpers { drop }
import ./polygons { area, distance_to_edge, painted_ink, perimeter }

const tolerance = 0.01

fn is_painted_right(bath: Bath<Int>, outlines: [Outline<Int>], at: Point) -> Bool {
  painted_ink(outlines, at) == bath.ink_at(at)
    or outlines.any(outline => distance_to_edge(outline.points, at) <= tolerance)
}

// Tries a grid over the square that reaches `half_side` from the origin.
fn is_all_painted_right(actions: [Action<Int>], half_side: F64) -> Bool {
  bath = Bath.of(actions)
  outlines = bath.outlines(tolerance)
  steps = List.filled_by(41, i => (F64(i) / 20.0 - 1.0) * half_side)
  steps.all(x => steps.all(y => is_painted_right(bath, outlines, point(x, y))))
}

test "a drop can land on an outline, or a hair to either side" {
  miss = each(0.0, 1e-16, 1e-14, 1e-12, 3e-12, 1e-11, 1e-9, 1e-6) * each(1.0, -1.0)
  center = each(point(1, 0), point(0.6, 0.8)) * (1.0 + miss)
  actions = [drop(0, 0, 1, 0), drop(center.x, center.y, 1, 1)]
  expect is_all_painted_right(actions, 2.5)

  // The first outline follows the new rim, on one side or the other.
  first = Bath.of(actions).outlines(tolerance)[0].points
  expect [pi, 2.0 * pi].any(whole => area(first).is_near(whole, tolerance * perimeter(first)))
}

test "drops can be laid on a grid that's as fine as their radius" {
  actions = List.filled_by(16, i => drop(F64(i % 4) - 1.5, F64(i / 4) - 1.5, 1, i))
  expect is_all_painted_right(actions, 5)
}

test "the first of a long row of drops is stretched around all the others" {
  count = 150
  actions = List.filled_by(count, i => drop(0.3 * F64(i), 0.4 * F64(i), 1, i))
  first = Bath.of(actions).outlines(0.05)[0].points
  expect area(first).is_near(F64(count) * pi, 0.05 * perimeter(first))
}
