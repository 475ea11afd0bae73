// Cuts a polygon down to a sheet of paper, along one side of the sheet at a time.

import vectors { vec2 }
import ./actions { Point, coordinates_fit, is_position }

// A rectangle with its sides along the axes. Its border counts as on it.
pub data Sheet { least: Point, greatest: Point }

pub spec fn Sheet.holds(self, at: Point) -> Bool {
  @least.x <= at.x <= @greatest.x and @least.y <= at.y <= @greatest.y
}

pub spec fn Sheet.is_in_line_with_a_side(self, at: Point) -> Bool {
  at.x == @least.x or at.x == @greatest.x or at.y == @least.y or at.y == @greatest.y
}

internal fn Sheet.is_usable(self) -> Bool {
  claim result
    == (coordinates_fit(@least)
      and coordinates_fit(@greatest)
      and @greatest.x - @least.x > 0.0
      and @greatest.y - @least.y > 0.0)

  is_position(@least)
    and is_position(@greatest)
    and @least.x < @greatest.x
    and @least.y < @greatest.y
}

// Returns the part of a polygon that's on the sheet. If that's in several pieces, they're joined by
// edges that run along the border and back.
internal fn Sheet.trim(self, take polygon: List<Point>) -> List<Point> {
  require @is_usable()

  claim never panics
  claim terminates
  claim every at in result { @holds(at) }
  claim if every at in old polygon { @holds(at) } { identical(result, old polygon) }

  // No point that's on the sheet is lost, and any new one is exactly on the border.
  claim every at in old polygon {
    if @holds(at) { result.has(at) }
  }

  claim every at in result { (old polygon).has(at) or @is_in_line_with_a_side(at) }

  if polygon.all(at => Side.all.all(side => @is_inside(side, at))) { return polygon }

  // A corner that's one of the polygon's own points is never a stray.
  corners = [@least, vec2(@greatest.x, @least.y), @greatest, vec2(@least.x, @greatest.y)]
  added_corners = corners.filter(corner => not polygon.has(corner))

  var points = polygon
  for side in Side.all { points = @cut(side, points) }
  without_strays(points, added_corners)
}

type Side = least_x | greatest_x | least_y | greatest_y

fn Sheet.is_inside(self, side: Side, at: Point) -> Bool {
  match side {
    :least_x => at.x >= @least.x
    :greatest_x => at.x <= @greatest.x
    :least_y => at.y >= @least.y
    :greatest_y => at.y <= @greatest.y
  }
}

// Replaces each stretch of a polygon that's beyond one side with a straight edge along that side.
fn Sheet.cut(self, side: Side, polygon: [Point]) -> List<Point> {
  require @is_usable()

  claim every other: Side {
    if other == side or every at in polygon { @is_inside(other, at) } {
      every at in result { @is_inside(other, at) }
    }
  }

  claim every at in polygon {
    if @holds(at) { result.has(at) }
  }

  claim every at in result {
    @is_in_line_with_a_side(at) or any original in polygon { identical(original, at) }
  }

  var points = List<Point>()
  for i, start in polygon {
    end = polygon[(i + 1) % polygon.size]
    if @is_inside(side, start) {
      points.push(start)
      if not @is_inside(side, end) { points.push(@crossing(side, start, end)) }
    } else if @is_inside(side, end) {
      points.push(@crossing(side, end, start))
    }
  }

  points
}

// Returns where an edge crosses the line that a side lies on.
fn Sheet.crossing(self, side: Side, inside: Point, outside: Point) -> Point {
  match side {
    :least_x => at_x(@least.x, inside, outside)
    :greatest_x => at_x(@greatest.x, inside, outside)
    :least_y => transposed(at_x(@least.y, transposed(inside), transposed(outside)))
    :greatest_y => transposed(at_x(@greatest.y, transposed(inside), transposed(outside)))
  }
}

// Returns the point of an edge that has exactly this x.
fn at_x(x: F64, start: Point, end: Point) -> Point {
  y = start.mix(end, (x - start.x) / (end.x - start.x)).y

  // Rounding could put it beyond the edge's end, and so across a side that has already been cut.
  vec2(x, y.max_ignoring_nan(min(start.y, end.y)).min_ignoring_nan(max(start.y, end.y)))
}

fn transposed(at: Point) -> Point { vec2(at.y, at.x) }

// Cutting flattens what's off the sheet onto its border. So where a polygon curled around the
// outside, it now runs out to a corner and back, perhaps by way of others. This takes those corners
// out, and any point that's repeated, as one is if it was on the border already.
fn without_strays(polygon: [Point], corners: [Point]) -> List<Point> {
  claim every at in result {
    any original in polygon { identical(original, at) }
  }

  claim every at in polygon {
    if at == at and not corners.has(at) { result.has(at) }
  }

  var kept = List<Point>()
  for next in polygon {
    while kept is [.., before, last] and is_stray(before, last, next, corners) { _ = kept.pop() }
    if kept.last() != next { kept.push(next) }
  }

  // Any that remain are where the last point joins the first.
  var start = 0, end = kept.size
  while start < end {
    ring = kept[start..end]
    (first, last) = (ring[0], ring[ring.size - 1])
    if ring.size > 1 and (last == first or is_stray(ring[ring.size - 2], last, first, corners)) {
      end -= 1
    } else if is_stray(last, first, ring[1 % ring.size], corners) {
      start += 1
    } else {
      break
    }
  }

  copy kept[start..end]
}

// Whether a polygon reaches one of these corners along a side, and leaves along the same side.
fn is_stray(before: Point, at: Point, after: Point, corners: [Point]) -> Bool {
  corners.has(at) and (before.x == at.x == after.x or before.y == at.y == after.y)
}
