// Checks that the outlines paint the picture that `ink_at` gives, on the patterns that make it
// hard.

import marbling { Action, Bath, Comb, Outline, Point, Swirl, point }
import math { pi }
import random
import ./helpers { drop, leeway, stylus }
import ./model { any_actions, any_point, between, from_polar, moved_by_all, straight_or_waved }
import ./polygons { area, distance_to_edge, painted_ink, perimeter, point_count }

const tolerance = 0.01

fn is_painted_right(bath: Bath<Int>, outlines: [Outline<Int>], at: Point) -> Bool {
  painted_ink(outlines, at) == bath.ink_at(at)
    or outlines.any(outline => distance_to_edge(outline.points, at) <= tolerance)
}

// Tries a grid over the square that reaches `half_side` from the origin.
fn is_all_painted_right(actions: [Action<Int>], half_side: F64) -> Bool {
  bath = Bath.of(actions)
  outlines = bath.outlines(tolerance)
  steps = List.filled_by(41, i => (F64(i) / 20.0 - 1.0) * half_side)
  steps.all(x => steps.all(y => is_painted_right(bath, outlines, point(x, y))))
}

test "a drop can land on an outline, or a hair to either side" {
  miss = each(0.0, 1e-16, 1e-14, 1e-12, 3e-12, 1e-11, 1e-9, 1e-6) * each(1.0, -1.0)
  center = each(point(1, 0), point(0.6, 0.8)) * (1.0 + miss)
  actions = [drop(0, 0, 1, 0), drop(center.x, center.y, 1, 1)]
  expect is_all_painted_right(actions, 2.5)

  // The first outline follows the new rim, on one side or the other.
  first = Bath.of(actions).outlines(tolerance)[0].points
  expect [pi, 2.0 * pi].any(whole => area(first).is_near(whole, tolerance * perimeter(first)))
}

test "drops can be laid on a grid that's as fine as their radius" {
  actions = List.filled_by(16, i => drop(F64(i % 4) - 1.5, F64(i / 4) - 1.5, 1, i))
  expect is_all_painted_right(actions, 5)
}

test "three drops that each land on the last one's rim need only a few hundred points" {
  actions = [drop(0, 0, 1, 0), drop(1, 0, 1, 1), drop(1, -1, 1, 2)]
  expect Bath.of(actions).outlines(tolerance, max_points: 500) succeeds
  expect is_all_painted_right(actions, 3)
}

test "the first of a long row of drops is stretched around all the others" {
  count = 150
  actions = List.filled_by(count, i => drop(0.3 * F64(i), 0.4 * F64(i), 1, i))
  first = Bath.of(actions).outlines(0.05)[0].points
  expect area(first).is_near(F64(count) * pi, 0.05 * perimeter(first))
}

test "a row of 250 drops, each on the last one's rim, fits the default budget" {
  set_time_limit(120s)
  expect Bath.of(List.filled_by(250, i => drop(0, 10.0 * F64(i), 10, i))).outlines(0.1).size == 250
}

fn first_outline(actions: [Action<Int>]) -> List<Point> {
  Bath.of(actions).outlines(tolerance)[0].points
}

test "a very fine stylus draws its needle out to the tip" {
  x = F64(each(1..20)) / 21.0
  outline = first_outline([drop(0, 0, 1, 0), stylus(x, 2, 1e-6)])
  expect distance_to_edge(outline, point(x, (1.0 - x * x).sqrt() + 2.0)) <= leeway * tolerance
}

test "every tooth of a fine comb leaves its mark" {
  comb = Comb { through: point(0, 0), pull: point(0, 1), reach: 1e-4, teeth: 39, spacing: 0.05 }
  outline = first_outline([drop(0, 0, 1, 0), :comb(comb)])
  for tooth in -19..=19 {
    x = F64(tooth) * 0.05
    expect distance_to_edge(outline, point(x, (1.0 - x * x).sqrt() + 1.0)) <= leeway * tolerance
  }
}

test "a very fine swirl draws its needle out to the tip" {
  // Its circle crosses the rim at (0.5, sqrt(0.75)), a third of a turn around from the x axis.
  swirl = Swirl { center: point(1, 0), radius: 1, angle: -pi / 2.0, reach: 1e-6 }
  outline = first_outline([drop(0, 0, 1, 0), :swirl(swirl)])
  expect distance_to_edge(outline, from_polar(point(1, 0), 1, pi / 6.0)) <= leeway * tolerance
}

test "a tooth that's finer than the gap between floats doesn't use up the budget" {
  // These carry the drop far beyond the pattern's extent, where floats are further apart.
  lifts = List.filled(each(0, 500), stylus(0, 1, 1e9))
  fine = Comb {
    through: point(0, 0.3),
    pull: point(1e-25, 0),
    reach: 1e-30,
    teeth: 999,
    spacing: 2,
  }

  outline = first_outline([drop(0, 0, 1, 0)] + lifts + [:comb(fine)])
  expect area(outline).is_near(pi, tolerance * perimeter(outline))
}

test "a fine tooth doesn't use up the budget after many strokes have carried a drop far away" {
  lifts = List.filled(20_000, stylus(0.01, 1, 1e9))
  fine = Comb {
    through: point(0, 0.0003),
    pull: point(1e-25, 0),
    reach: 1e-30,
    teeth: 99_999,
    spacing: 1,
  }

  bath = Bath.of([drop(0, 0, 0.001, 0)] + lifts + [:comb(fine)])
  outline = bath.outlines(1e-5, max_points: 500)[0].points
  expect outline.all(at => (at - point(0, 20_000)).length().is_near(0.001, 1e-5))
}

test "a drop that would fit between two samples still dents the outline" {
  speck = from_polar(point(0, 0), 1.00001, 0.3)
  actions = [drop(0, 0, 1, 0), drop(speck.x, speck.y, 1e-4, 1)]
  dent = from_polar(point(0, 0), 0.9999, 0.3)
  expect distance_to_edge(first_outline(actions), dent) <= 2e-5
}

test "a stroke of no length adds no points" {
  idle = Comb { through: point(0, 0), pull: point(0, 0), reach: 1e-4, teeth: 99, spacing: 0.01 }
  expect first_outline([drop(0, 0, 1, 0), :comb(idle)]) == first_outline([drop(0, 0, 1, 0)])
}

test "a fine stroke is noticed, however many actions come before it" {
  outward = from_polar(point(0, 0), 1, 0.3)
  near_miss = Comb { through: outward * (1.0 + 1e-8), pull: outward.perpendicular(), reach: 1e-8 }
  idle = List.filled(each(5, 300), stylus(0, 0, 1))
  expect first_outline([drop(0, 0, 1, 0)] + idle + [:comb(near_miss)])
    == first_outline([drop(0, 0, 1, 0), :comb(near_miss)])
}

test "the whole of each rim ends up close to its outline" (seed: u64) {
  var rng = random.new(seed)
  actions = straight_or_waved(seed, any_actions(edit rng))
  for outline in Bath.of(actions).outlines(tolerance) {
    :drop(drop) = actions[outline.ink] else panic("an ink is its drop's index")
    for _ in 0..50 {
      start = from_polar(drop.center, drop.radius, between(edit rng, 0, 2.0 * pi))
      end = moved_by_all(actions[outline.ink + 1..], start)
      expect distance_to_edge(outline.points, end) <= leeway * tolerance
    }
  }
}

test "the outlines of any pattern paint its picture" (seed: u64) {
  var rng = random.new(seed)
  bath = Bath.of(straight_or_waved(seed, any_actions(edit rng)))
  outlines = bath.outlines(tolerance)
  for _ in 0..100 {
    expect is_painted_right(bath, outlines, any_point(edit rng) * 1.3)
  }
}

// Returns drops that each land on the last one's rim, a quarter turn to the left or right.
fn square_walk(edit rng: random.Rng, count: Size) -> List<Action<Int>> {
  var at = any_point(edit rng), actions = List<Action<Int>>()
  var step = if rng.below(2) == 0 {
    point(1, 0)
  } else {
    from_polar(point(0, 0), 1, between(edit rng, 0, 7))
  }

  for ink in 0..count {
    actions.push(drop(at.x, at.y, 1, ink))
    at += step
    step = step.perpendicular() * F64(2 * rng.below(2) - 1)
  }

  actions
}

test "drops that meet exactly need about as many points as ones that just miss" (seed: u64) {
  var rng = random.new(seed)
  on_grid = List.filled_by(5, ink => drop(F64(rng.below(3)), F64(rng.below(3)), 1, ink))
  exact = each(on_grid, square_walk(edit rng, 5))
  shaken = exact.map(action => {
    :drop(disc) = action else panic("there are only drops")
    center = disc.center + from_polar(point(0, 0), 1e-4, between(edit rng, 0, 7))
    drop(center.x, center.y, 1, disc.ink)
  })

  usual = point_count(Bath.of(shaken).outlines(tolerance))
  expect Bath.of(exact).outlines(tolerance, max_points: 3 * usual) succeeds
}
