// Trims a polygon to a sheet of paper. This file cuts it along one side of the sheet at a time, and
// joins.stet then joins the pieces.

part joins, borders

import vectors { vec2 }
import ./actions { Point, coordinates_fit, is_position }
import ./repeats { has_no_repeats, without_repeats }

// A rectangle with its sides along the axes. Its border counts as on it.
pub data Sheet { least: Point, greatest: Point }

pub spec fn Sheet.holds(self, at: Point) -> Bool {
  @least.x <= at.x <= @greatest.x and @least.y <= at.y <= @greatest.y
}

pub spec fn Sheet.is_in_line_with_a_side(self, at: Point) -> Bool {
  at.x == @least.x or at.x == @greatest.x or at.y == @least.y or at.y == @greatest.y
}

internal fn Sheet.is_usable(self) -> Bool {
  claim result
    == (coordinates_fit(@least)
      and coordinates_fit(@greatest)
      and @greatest.x - @least.x > 0.0
      and @greatest.y - @least.y > 0.0)

  is_position(@least)
    and is_position(@greatest)
    and @least.x < @greatest.x
    and @least.y < @greatest.y
}

// Returns the part of a polygon that's on the sheet. If that's in several pieces, they're joined by
// edges that run along the border.
internal fn Sheet.trim(self, take polygon: List<Point>) -> List<Point> {
  require @is_usable()

  claim never panics
  claim terminates
  claim every at in result { @holds(at) }
  claim identical(result, old polygon) or result.size <= 1 or has_no_repeats(result)
  claim if every at in old polygon { @holds(at) } { identical(result, old polygon) }

  // No point that's on the sheet is lost, and any new one is exactly on the border.
  claim every at in old polygon {
    if @holds(at) { result.has(at) }
  }

  claim every at in result { (old polygon).has(at) or @is_in_line_with_a_side(at) }

  if polygon.all(at => Side.all.all(side => @is_inside(side, at))) { return polygon }

  var vertices = polygon.map(at => Vertex { at, is_original: true })
  for side in Side.all {
    invariant every at in polygon {
      if @holds(at) { vertices.has(Vertex { at, is_original: true }) }
    }

    vertices = @cut(side, vertices)
  }

  without_repeats(@rejoin(vertices))
}

// A point of a polygon that's being cut, and whether it was there before any cut.
data Vertex { at: Point, is_original: Bool = false }

type Side = least_x | greatest_x | least_y | greatest_y

fn Sheet.is_inside(self, side: Side, at: Point) -> Bool {
  match side {
    :least_x => at.x >= @least.x
    :greatest_x => at.x <= @greatest.x
    :least_y => at.y >= @least.y
    :greatest_y => at.y <= @greatest.y
  }
}

// Replaces each stretch of a polygon that's beyond one side with a straight edge along that side.
fn Sheet.cut(self, side: Side, polygon: [Vertex]) -> List<Vertex> {
  require @is_usable()

  claim every other: Side {
    if other == side or every vertex in polygon { @is_inside(other, vertex.at) } {
      every vertex in result { @is_inside(other, vertex.at) }
    }
  }

  claim every vertex in polygon {
    if @holds(vertex.at) { result.has(vertex) }
  }

  claim every vertex in result {
    @is_in_line_with_a_side(vertex.at) or any original in polygon { identical(original, vertex) }
  }

  var vertices = List<Vertex>()
  for i, vertex in polygon {
    (start, end) = (vertex.at, after(polygon, i).at)
    if @is_inside(side, start) {
      vertices.push(vertex)
      if not @is_inside(side, end) { vertices.push(Vertex { at: @crossing(side, start, end) }) }
    } else if @is_inside(side, end) {
      vertices.push(Vertex { at: @crossing(side, end, start) })
    }
  }

  vertices
}

// Returns where an edge crosses the line that a side lies on.
fn Sheet.crossing(self, side: Side, inside: Point, outside: Point) -> Point {
  match side {
    :least_x => at_x(@least.x, inside, outside)
    :greatest_x => at_x(@greatest.x, inside, outside)
    :least_y => transposed(at_x(@least.y, transposed(inside), transposed(outside)))
    :greatest_y => transposed(at_x(@greatest.y, transposed(inside), transposed(outside)))
  }
}

// Returns the point of an edge that has exactly this x.
fn at_x(x: F64, start: Point, end: Point) -> Point {
  y = start.mix(end, (x - start.x) / (end.x - start.x)).y

  // Rounding could put it beyond the edge's end, and so across a side that has already been cut.
  vec2(x, y.max_ignoring_nan(min(start.y, end.y)).min_ignoring_nan(max(start.y, end.y)))
}

fn transposed(at: Point) -> Point { vec2(at.y, at.x) }
