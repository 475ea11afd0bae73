// Outlines that are trimmed to a sheet of paper.

import marbling { Action, Bath, Comb, OutlineError, Point, Sheet, Swirl, point }
import math { pi }
import random
import ./helpers { drop, leeway }
import ./model { any_actions, any_point, between, straight_or_waved }
import ./polygons { Edge, area, distance_to_edge, edges_of, painted_ink, perimeter, point_count }

const navy = 0
const gold = 1
const disc = drop(0, 0, 10, navy)

fn sheet_of(least_x: F64, least_y: F64, greatest_x: F64, greatest_y: F64) -> Sheet {
  Sheet { least: point(least_x, least_y), greatest: point(greatest_x, greatest_y) }
}

fn shapes(actions: [Action<Int>], sheet: Sheet?) -> List<List<Point>> {
  Bath.of(actions).outlines(0.01, sheet: sheet).map(outline => outline.points)
}

fn least_x(polygon: [Point]) -> F64? { polygon.map(at => at.x).min() }

test "a shape that's wholly on the sheet is unchanged, even if it touches the border" {
  half = each(10.0, 20.0, 1e50)
  expect shapes([disc], sheet_of(-half, -half, half, half)) == shapes([disc], none)
}

test "a speck that's on the sheet keeps all four of its points" {
  expect shapes([drop(1, 1, 1e-30, navy)], sheet_of(0, 0, 1, 1)) == [List.filled(4, point(1, 1))]
}

test "one side cuts a disc in half, however far off the others are" {
  far = each(20.0, 1e50)
  half = shapes([disc], sheet_of(0, -far, far, far))[0]
  expect area(half).is_near(157.08, 0.4)
  expect least_x(half) == 0.0
  for at in [point(0, -10), point(10, 0), point(0, 10), point(0, 0)] {
    expect distance_to_edge(half, at) <= 0.012
  }
}

test "two sides cut out a quarter, which has the sheet's corner" {
  (x, y) = (each(0.0, -20.0), each(0.0, -20.0))
  quarter = shapes([disc], sheet_of(x, y, x + 20.0, y + 20.0))[0]
  expect area(quarter).is_near(78.54, 0.2)
  expect quarter.has(point(0, 0))
  expect quarter.all(at => quarter.count(other => other == at) == 1)
}

test "a tip that's combed off the sheet is cut, and its ink stays where it is" {
  actions = [disc, :comb(Comb { through: point(0, 0), pull: point(15, 0), reach: 2 })]
  shape = shapes(actions, sheet_of(-20, -20, 20, 20))[0]
  expect shape.map(at => at.x).max() == 20.0

  [start, end] = shape.filter(at => at.x == 20.0) else panic("a cut has two ends")
  expect min(start.y, end.y).is_near(-0.804, 0.02) and max(start.y, end.y).is_near(0.804, 0.02)
  expect distance_to_edge(shape, point(20, 0)) < 1e-12
  expect Bath.of(actions).ink_at(point(22, 0)) == navy
}

test "each of two nested drops is cut" {
  both = shapes([disc, drop(0, 0, 6, gold)], sheet_of(3, -20, 20, 20))
  expect area(both[0]).is_near(144.44, 0.4) and area(both[1]).is_near(22.11, 0.2)
  expect both.map(shape => least_x(shape)) == [3.0, 3.0]
}

test "a shape that covers the sheet becomes its four corners, however small it is" {
  side = each(1.0, 1e-50, 5e-324)
  shape = shapes([disc], sheet_of(0, 0, side, side))[0]
  expect shape.map(at => (at.x, at.y)).sorted()
    == [(0.0, 0.0), (0.0, side), (side, 0.0), (side, side)]
}

test "a drop that misses the sheet keeps its place, with no points" {
  bath = Bath.of([drop(100, 0, 1, 5), disc, drop(0, -100, 1, 7)])
  outlines = bath.outlines(0.01, sheet: sheet_of(-20, -20, 20, 20))
  expect outlines.map(outline => (outline.ink, outline.points.is_empty()))
    == [(5, true), (navy, false), (7, true)]
}

// Draws a drop out into a tail that winds around the origin, between 9 and 11 away from it.
fn coil(turns: F64) -> List<Action<Int>> {
  swirl = Swirl { center: point(0, 0), radius: 10, angle: 2.0 * pi * turns, reach: 0.3 }
  [drop(10, 0, 1, navy), :swirl(swirl)]
}

test "a shape that curls around the sheet without touching it has no points" {
  turns = each(0.3, 0.6, 0.9, 1.5, 7.2) * each(1.0, -1.0)
  expect shapes(coil(turns), sheet_of(-5, -5, 5, 5))[0].is_empty()
}

test "what's cut off leaves no trace along the border, wherever it went" {
  turns = each(0.3, 0.6, 0.9) * each(1.0, -1.0)
  shape = shapes(coil(turns), sheet_of(-5, -3, 9.2, 3))[0]
  expect area(shape) > 0.0
  expect shape.all(at => at.x > 8.4)
}

test "a shape that's cut into pieces is one outline, joined along the border" {
  teeth = Comb { through: point(0, 0), pull: point(15, 0), reach: 0.5, teeth: 2, spacing: 10 }
  tips = shapes([disc, :comb(teeth)], sheet_of(15, -20, 30, 20))[0]
  upper = shapes([disc, :comb(teeth)], sheet_of(15, 0, 30, 20))[0]
  expect tips.count(at => at.x == 15.0) == 4
  expect area(tips).is_near(2.0 * area(upper), 0.01 * perimeter(upper))
}

test "a coil's pieces are joined the short way, and not by laps of the sheet" {
  swirl = Swirl { center: point(0, 0), radius: 10, angle: 19, reach: 0.3 }
  [shape] = shapes([drop(10, 0, 1, navy), :swirl(swirl)], sheet_of(-5, -3, 11, 3))
    else panic("there's one drop")

  expect shape.all(at => at.x > 9.0)
  expect area(shape).is_near(0.197, 0.001)

  var along_border = 0.0
  for Edge { start, end } in edges_of(shape) {
    if start.x == 11.0 == end.x or (start.y == end.y and start.y.abs() == 3.0) {
      along_border += (end - start).length()
    }
  }

  expect along_border < 75.0
}

test "a join takes the longer way if the fill needs it" {
  shape = shapes([disc], sheet_of(-5, -5, 9, 5))[0]
  expect shape.has(point(-5, 5)) and shape.has(point(-5, -5))
  expect area(shape).is_near(139.79, 0.05)
}

test "a shape that only touches the border keeps the point that touches" {
  sheet = each(sheet_of(10, -20, 20, 20), sheet_of(10, 0, 20, 20), sheet_of(10, -20, 20, 0))
  expect shapes([disc], sheet) == [[point(10, 0)]]
}

test "ink that reaches onto the sheet by less than the tolerance can give no points" {
  (bath, sheet) = (Bath.of([disc]), sheet_of(6, 6, 20, 20))
  expect bath.outlines(5, sheet: sheet).map(outline => outline.points.size) == [0]
  expect bath.ink_at(point(6.5, 6.5)) == navy

  [shape] = shapes([disc], sheet) else panic("there's one drop")
  expect shape.has(point(6, 6)) and area(shape).is_near(2.19, 0.02)
}

test "a bad sheet is refused before the tolerance or the budget is looked at" {
  beyond = F64.from_bits(F64(1e50).bits() + 1)
  sheet = each(
    sheet_of(0, 0, 0, 5),
    sheet_of(0, 0, 5, 0),
    sheet_of(5, 0, 0, 5),
    sheet_of(0, 5, 5, 0),
    sheet_of(5, 5, 0, 0),
    sheet_of(0, 0, 2e50, 5),
    sheet_of(0, 0, 5, beyond),
    sheet_of(-beyond, 0, 5, 5),
    sheet_of(0, -F64.infinity(), 5, 5),
    sheet_of(F64.nan(), 0, 5, 5),
    sheet_of(0, 0, 5, F64.nan()),
  )

  bath = each(Bath.of([disc]), Bath<Int>.of([]))
  expect bath.outlines(each(0.01, 0.0), each(0, 1000), sheet) fails :bad_sheet
}

test "a bad sheet's message says what a sheet needs" {
  expect "{OutlineError.bad_sheet}"
    == "a sheet needs corners with coordinates from -1e50 to 1e50, and a width and height above 0"
}

test "a sheet doesn't change the finest tolerance" {
  sheet: Sheet? = each(none, sheet_of(0, 0, 20, 20), sheet_of(-1e50, -1e50, 1e50, 1e50))
  expect Bath.of([disc]).outlines(0, sheet: sheet) fails :tolerance_too_fine(finest)
    and finest == 10.0 * 1e-12
}

test "the points that a cut adds have to fit the budget" {
  // At this tolerance the drop is a diamond, and the sheet cuts off all four of its tips.
  bath = Bath.of([:comb(Comb { through: point(0, 0), pull: point(0, 1), reach: 1 }), disc])
  sheet = sheet_of(-8, -8, 8, 8)
  expect point_count(bath.outlines(5, max_points: 4)) == 4
  expect point_count(bath.outlines(5, max_points: 8, sheet: sheet)) == 8
  expect bath.outlines(5, max_points: each(4..8), sheet: sheet) fails :out_of_points(1)
}

test "points that one cut adds don't take room from tracing a drop that's cut away" {
  bath = Bath.of([disc, drop(1000, 0, 1, gold)])
  sheet = sheet_of(-8, -8, 8, 8)
  expect bath.outlines(5, max_points: 8, sheet: sheet).map(outline => outline.points.size) == [8, 0]
}

test "the budget still limits tracing, even of drops that miss the sheet" {
  bath = Bath.of([disc, drop(0, 0, 6, gold)])
  (needed, sheet) = (point_count(bath.outlines(0.01)), sheet_of(50, 50, 60, 60))
  expect point_count(bath.outlines(0.01, needed, sheet)) == 0
  expect bath.outlines(0.01, needed - 1, sheet) fails :out_of_points(1)
}

test "the trimmed outlines of any pattern paint its picture on the sheet" (seed: u64) {
  var rng = random.new(seed)
  bath = Bath.of(straight_or_waved(seed, any_actions(edit rng)))
  least = any_point(edit rng) - point(1, 1)
  greatest = least + any_point(edit rng).abs() + point(1, 1)
  whole = bath.outlines(0.01)
  trimmed = bath.outlines(0.01, sheet: Sheet { least, greatest })
  expect trimmed.map(outline => outline.ink) == whole.map(outline => outline.ink)
  expect trimmed.all(outline => outline.points.all(at => at.max(least).min(greatest) == at))
  for _ in 0..100 {
    at = point(between(edit rng, least.x, greatest.x), between(edit rng, least.y, greatest.y))
    expect painted_ink(trimmed, at) == bath.ink_at(at)
      or whole.any(outline => distance_to_edge(outline.points, at) <= leeway * 0.01)
  }
}
