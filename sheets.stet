// Cuts a polygon down to a sheet of paper, along one side of the sheet at a time.

import vectors { vec2 }
import ./actions { Point, is_position }

// A rectangle with its sides along the axes. Its border counts as on it.
pub data Sheet { least: Point, greatest: Point }

pub fn Sheet.is_usable(self) -> Bool {
  is_position(@least)
    and is_position(@greatest)
    and @least.x < @greatest.x
    and @least.y < @greatest.y
}

// Returns the part of a polygon that's on the sheet. If that's in several pieces, they're joined by
// edges that run along the border and back.
pub fn Sheet.trim(self, take polygon: List<Point>) -> List<Point> {
  if polygon.all(at => Side.all.all(side => @is_inside(side, at))) { return polygon }

  var points = polygon
  for side in Side.all { points = @cut(side, points) }

  // A point that was already on the border is also found as a crossing.
  points.dedup()
  if points.size > 1 and points.last() == points.first() { _ = points.pop() }
  points
}

type Side = least_x | greatest_x | least_y | greatest_y

fn Sheet.is_inside(self, side: Side, at: Point) -> Bool {
  match side {
    :least_x => at.x >= @least.x
    :greatest_x => at.x <= @greatest.x
    :least_y => at.y >= @least.y
    :greatest_y => at.y <= @greatest.y
  }
}

// Replaces each stretch of a polygon that's beyond one side with a straight edge along that side.
fn Sheet.cut(self, side: Side, polygon: [Point]) -> List<Point> {
  var points = List<Point>()
  for i, start in polygon {
    end = polygon[(i + 1) % polygon.size]
    if @is_inside(side, start) {
      points.push(start)
      if not @is_inside(side, end) { points.push(@crossing(side, start, end)) }
    } else if @is_inside(side, end) {
      points.push(@crossing(side, end, start))
    }
  }

  points
}

// Returns where an edge crosses the line that a side lies on.
fn Sheet.crossing(self, side: Side, inside: Point, outside: Point) -> Point {
  match side {
    :least_x => at_x(@least.x, inside, outside)
    :greatest_x => at_x(@greatest.x, inside, outside)
    :least_y => transposed(at_x(@least.y, transposed(inside), transposed(outside)))
    :greatest_y => transposed(at_x(@greatest.y, transposed(inside), transposed(outside)))
  }
}

// Returns the point of an edge that has exactly this x.
fn at_x(x: F64, start: Point, end: Point) -> Point {
  y = start.mix(end, (x - start.x) / (end.x - start.x)).y

  // Rounding could put it beyond the edge's end, and so across a side that has already been cut.
  vec2(x, y.max_ignoring_nan(min(start.y, end.y)).min_ignoring_nan(max(start.y, end.y)))
}

fn transposed(at: Point) -> Point { vec2(at.y, at.x) }
