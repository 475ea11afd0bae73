import marbling { Action, Bath, Comb, OutlineError, Sheet, Swirl, point }
import math { pi }
import random
import ./helpers { drop, stylus }
import ./model {
  any_actions, any_point, any_stroke, between, from_polar, moved_by_all, straight_or_waved,
}
import ./polygons { Edge, area, edges_of, has_edge_of_no_length, perimeter, point_count }

test "a bath with no drops has no outlines, and needs no points" {
  expect Bath.of([stylus(0, 1, 1)]).outlines(0.01, max_points: 0).is_empty()
}

test "a lone drop is a circle, with as few points as halving allows" {
  (tolerance, count) = each((F64.infinity(), 4), (0.1, 16), (0.01, 32), (0.001, 128))
  points = Bath.of([drop(3, 4, 2, 7)]).outlines(tolerance)[0].points
  expect points.size == count
  expect points.all(at => (at - point(3, 4)).length().is_near(2, 1e-12))
  expect area(points) > 0.0
}

// Returns the largest of the six errors that are measured on an edge, whose ends began at these
// bearings on a rim of radius 1 around the origin.
fn measured_error(strokes: [Action<Int>], first: F64, last: F64) -> F64 {
  points = List.filled_by(8, i => {
    moved_by_all(strokes, from_polar(point(0, 0), 1, first + (last - first) * F64(i) / 7.0))
  })

  var worst = 0.0
  for i, at in points {
    worst = max(worst, (at - points[0].mix(points[7], F64(i) / 7.0)).length())
  }

  worst
}

test "an edge is split if its measured error is a hair over the tolerance, and not if it's under" {
  count = each(4, 16, 256)
  error = measured_error([], 0, 2.0 * pi / F64(count))
  bath = Bath.of([drop(0, 0, 1, 7)])
  expect bath.outlines(error * 1.000001)[0].points.size == count
  expect bath.outlines(error * 0.999999)[0].points.size == 2 * count
}

test "no edge has a measured error above the tolerance" (seed: u64) {
  var rng = random.new(seed)
  strokes = straight_or_waved(seed, List.filled_by(2, _ => any_stroke(edit rng)))
  tolerance = between(edit rng, 0.003, 0.1)
  points = Bath.of([drop(0, 0, 1, 7)] + strokes).outlines(tolerance)[0].points

  // Undoing the strokes shows where on the rim each point began.
  stirred = Bath.of(strokes)
  starts = points.map(at => stirred.origin(at).point)
  var bearing = 0.0
  for Edge { start, end } in edges_of(starts) {
    arc = start.cross(end).atan2(start.dot(end))
    expect arc > 0.0
    expect measured_error(strokes, bearing, bearing + arc) <= tolerance + 1e-9
    bearing += arc
  }

  expect bearing.is_near(2.0 * pi, 1e-9)
}

test "an outline grows by the area of a drop inside it, and keeps its area otherwise" {
  bath = Bath.of([drop(0, 0, 1, 0), drop(0.3, 0, 2, 1), drop(5, 1, 1, 2), stylus(0.2, 2, 0.3)])
  for outline in bath.outlines(1e-4) {
    expected = [5.0 * pi, 4.0 * pi, pi][outline.ink]
    expect area(outline.points).is_near(expected, 1e-4 * perimeter(outline.points))
  }
}

test "points are added where the outline is stretched, and not elsewhere" {
  plain = Bath.of([drop(0, 0, 1, 7)]).outlines(0.001)[0].points
  combed = Bath.of([drop(0, 0, 1, 7), stylus(0.7, 2, 0.05)]).outlines(0.001)[0].points
  expect combed.count(at => at.x < 0.0) == plain.count(at => at.x < 0.0)
  expect combed.count(at => at.x > 0.4) > 3 * plain.count(at => at.x > 0.4)
}

test "drops of the same ink keep their own outlines" {
  bath = Bath.of([drop(0, 0, 1, 7), drop(0, 0, 1, 7), stylus(0, 1, 1), drop(0, 0, 1, 2)])
  expect bath.outlines(0.01).map(outline => outline.ink) == [7, 7, 2]
}

test "a stroke, wherever it comes, leaves the outlines' number and order alone" (seed: u64) {
  var rng = random.new(seed)
  var actions = any_actions(edit rng, 5)
  inks = actions.filter_map(action => if action is :drop(drop) { drop.ink } else { none })
  actions.insert(rng.below(6), any_stroke(edit rng))
  bath = Bath.of(straight_or_waved(seed, actions))
  expect bath.outlines(0.05).map(outline => outline.ink) == inks
}

test "a budget that's just enough changes nothing, and one point fewer is reported" {
  bath = Bath.of([drop(0, 0, 1, 0), stylus(0.2, 1, 0.1), drop(3, 0, 1, 1)])
  outlines = bath.outlines(0.01)
  needed = point_count(outlines)
  expect bath.outlines(0.01, max_points: needed) == outlines
  expect bath.outlines(0.01, max_points: needed - 1) fails :out_of_points(2)
  expect bath.outlines(
    0.01,
    max_points: each(0, 3, outlines[0].points.size - 1),
  ) fails :out_of_points(0)
}

test "a tolerance that can't be met is refused" {
  expect Bath.of([drop(0, 0, 1, 7)])
    .outlines(each(1e-13, 0.0, -1.0, F64.nan())) fails :tolerance_too_fine(_)

  // Out here, floats are further apart than the tolerance.
  expect Bath.of([drop(1e15, 0, 1, 7)]).outlines(0.01) fails :tolerance_too_fine(_)
}

test "a drop that's smaller than the gap between floats still has an outline" {
  outlines = Bath.of([drop(1, 1, 1e-30, 7)]).outlines(0.01)
  expect outlines[0].points == List.filled(4, point(1, 1))
}

// The swirl turns the first drop's rim onto the spot where the second lands.
const landing_on_a_turned_rim: List<Action<Int>> = [
  drop(-1, 0, 4, 0),
  :swirl(Swirl { center: point(2, 0), radius: 1, angle: pi, reach: 1 }),
  drop(1, 0, 5, 1),
]

test "an outline doesn't repeat its first point where a drop lands on it" {
  bath = Bath.of(landing_on_a_turned_rim)
  [first, second] = bath.outlines(each(0.1, 0.01)) else panic("there are two drops")
  expect not has_edge_of_no_length(first.points) and not has_edge_of_no_length(second.points)
  expect area(bath.outlines(0.01)[1].points).is_near(78.54, 0.4)
}

test "a repeated point that's taken out doesn't count toward the budget" {
  bath = Bath.of(landing_on_a_turned_rim)
  outlines = bath.outlines(0.1)
  expect bath.outlines(0.1, max_points: point_count(outlines)) == outlines
  expect bath.outlines(0.1, max_points: point_count(outlines) - 1) fails :out_of_points(2)
}

// A swirl turns a point of the first drop's rim to within rounding of the second's center. The rim
// is split down to single floats there, and the second drop squeezes those together.
fn landing_on_any_rim(edit rng: random.Rng) -> Bath<Int> {
  (center, radius) = (any_point(edit rng).map(F64.round), F64(1 + rng.below(5)))
  on_rim = center + from_polar(point(0, 0), radius, pi / 2.0 * F64(rng.below(4))).map(F64.round)
  pivot = on_rim + any_point(edit rng).map(F64.round)
  angle = pi / 2.0 * F64(1 + rng.below(4))
  swirl = Swirl { center: pivot, radius: (on_rim - pivot).length(), angle, reach: 1 }
  landing = Bath<Int>.of([:swirl(swirl)]).carry(on_rim).map(F64.round)
  Bath.of([
    drop(center.x, center.y, radius, 0),
    :swirl(swirl),
    drop(landing.x, landing.y, F64(1 + rng.below(9)), 1),
  ])
}

test "no edge has zero length, wherever a drop lands on a rim" (seed: u64) {
  var rng = random.new(seed)
  sheet: Sheet? = each(none, Sheet { least: point(-7, -7), greatest: point(7, 7) })
  for _ in 0..10 {
    for outline in landing_on_any_rim(edit rng).outlines(0.1, sheet: sheet) {
      expect outline.points.size == 1 or not has_edge_of_no_length(outline.points)
    }
  }
}

fn pattern_at_scale(unit: F64) -> Bath<Int> {
  Bath.of([
    drop(0, 0, unit, 0),
    drop(unit, 0, unit, 1),
    :comb(Comb {
      through: point(0, 0),
      pull: point(unit, unit),
      reach: unit / 8.0,
      teeth: 3,
      spacing: unit,
    }),
    :swirl(Swirl { center: point(0, unit), angle: 2, reach: unit, radius: unit }),
  ])
}

// Scaling by a power of 2 doesn't change how anything is rounded.
test "the largest and smallest units give the same pattern" {
  unit = F64(2).powi(each(-160, 160))
  scaled = pattern_at_scale(unit).outlines(0.01 * unit)
  for i, outline in pattern_at_scale(1).outlines(0.01) {
    expect scaled[i].points == outline.points.map(at => at * unit)
  }
}

test "a failure says what to change" {
  expect "{OutlineError.out_of_points(3)}"
    == "ran out of points on action 3's outline: raise max_points or the tolerance"
  expect "{OutlineError.tolerance_too_fine(0.5)}"
    == "the tolerance has to be at least 0.5 for these actions"
}
