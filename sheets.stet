// Cuts a polygon down to a sheet of paper, along one side of the sheet at a time.

import vectors { vec2 }
import ./actions { Point, coordinates_fit, is_position }
import ./repeats { has_no_repeats, without_repeats }

// A rectangle with its sides along the axes. Its border counts as on it.
pub data Sheet { least: Point, greatest: Point }

pub spec fn Sheet.holds(self, at: Point) -> Bool {
  @least.x <= at.x <= @greatest.x and @least.y <= at.y <= @greatest.y
}

pub spec fn Sheet.is_in_line_with_a_side(self, at: Point) -> Bool {
  at.x == @least.x or at.x == @greatest.x or at.y == @least.y or at.y == @greatest.y
}

spec fn Sheet.is_corner(self, at: Point) -> Bool {
  (at.x == @least.x or at.x == @greatest.x) and (at.y == @least.y or at.y == @greatest.y)
}

internal fn Sheet.is_usable(self) -> Bool {
  claim result
    == (coordinates_fit(@least)
      and coordinates_fit(@greatest)
      and @greatest.x - @least.x > 0.0
      and @greatest.y - @least.y > 0.0)

  is_position(@least)
    and is_position(@greatest)
    and @least.x < @greatest.x
    and @least.y < @greatest.y
}

// Returns the part of a polygon that's on the sheet. If that's in several pieces, they're joined by
// edges that run along the border.
internal fn Sheet.trim(self, take polygon: List<Point>) -> List<Point> {
  require @is_usable()

  claim never panics
  claim terminates
  claim every at in result { @holds(at) }
  claim identical(result, old polygon) or result.size <= 1 or has_no_repeats(result)
  claim if every at in old polygon { @holds(at) } { identical(result, old polygon) }

  // No point that's on the sheet is lost, and any new one is exactly on the border.
  claim every at in old polygon {
    if @holds(at) { result.has(at) }
  }

  claim every at in result { (old polygon).has(at) or @is_in_line_with_a_side(at) }

  if polygon.all(at => Side.all.all(side => @is_inside(side, at))) { return polygon }

  var vertices = polygon.map(at => Vertex { at, is_original: true })
  for side in Side.all {
    invariant every at in polygon {
      if @holds(at) { vertices.has(Vertex { at, is_original: true }) }
    }

    vertices = @cut(side, vertices)
  }

  without_repeats(@rejoin(vertices))
}

// A point of a polygon that's being cut, and whether it was there before any cut.
data Vertex { at: Point, is_original: Bool = false }

type Side = least_x | greatest_x | least_y | greatest_y

fn Sheet.is_inside(self, side: Side, at: Point) -> Bool {
  match side {
    :least_x => at.x >= @least.x
    :greatest_x => at.x <= @greatest.x
    :least_y => at.y >= @least.y
    :greatest_y => at.y <= @greatest.y
  }
}

// Replaces each stretch of a polygon that's beyond one side with a straight edge along that side.
fn Sheet.cut(self, side: Side, polygon: [Vertex]) -> List<Vertex> {
  require @is_usable()

  claim every other: Side {
    if other == side or every vertex in polygon { @is_inside(other, vertex.at) } {
      every vertex in result { @is_inside(other, vertex.at) }
    }
  }

  claim every vertex in polygon {
    if @holds(vertex.at) { result.has(vertex) }
  }

  claim every vertex in result {
    @is_in_line_with_a_side(vertex.at) or any original in polygon { identical(original, vertex) }
  }

  var vertices = List<Vertex>()
  for i, vertex in polygon {
    (start, end) = (vertex.at, polygon[(i + 1) % polygon.size].at)
    if @is_inside(side, start) {
      vertices.push(vertex)
      if not @is_inside(side, end) { vertices.push(Vertex { at: @crossing(side, start, end) }) }
    } else if @is_inside(side, end) {
      vertices.push(Vertex { at: @crossing(side, end, start) })
    }
  }

  vertices
}

// Returns where an edge crosses the line that a side lies on.
fn Sheet.crossing(self, side: Side, inside: Point, outside: Point) -> Point {
  match side {
    :least_x => at_x(@least.x, inside, outside)
    :greatest_x => at_x(@greatest.x, inside, outside)
    :least_y => transposed(at_x(@least.y, transposed(inside), transposed(outside)))
    :greatest_y => transposed(at_x(@greatest.y, transposed(inside), transposed(outside)))
  }
}

// Returns the point of an edge that has exactly this x.
fn at_x(x: F64, start: Point, end: Point) -> Point {
  y = start.mix(end, (x - start.x) / (end.x - start.x)).y

  // Rounding could put it beyond the edge's end, and so across a side that has already been cut.
  vec2(x, y.max_ignoring_nan(min(start.y, end.y)).min_ignoring_nan(max(start.y, end.y)))
}

fn transposed(at: Point) -> Point { vec2(at.y, at.x) }

// A point that stays in the outline. If it starts a join, the way to the next is along the border.
data Stop { at: Point, starts_join: Bool }

// Cutting flattens what's off the sheet onto its border, where it still wanders as it did outside.
// This replaces each such stretch with a join, and makes the joins as short as the fill allows.
fn Sheet.rejoin(self, vertices: [Vertex]) -> List<Point> {
  require @is_usable()

  claim every at in result {
    @is_corner(at) or any vertex in vertices { identical(vertex.at, at) }
  }

  claim every vertex in vertices {
    if vertex.is_original {
      any at in result { identical(vertex.at, at) }
    }
  }

  var stops = List<Stop>(), passed = 0
  for i, vertex in vertices {
    invariant -2 * i <= passed <= 2 * i
    invariant every stop in stops {
      any earlier in vertices { identical(earlier.at, stop.at) }
    }

    invariant every earlier in vertices[..i] {
      if earlier.is_original {
        any stop in stops { identical(earlier.at, stop.at) }
      }
    }

    before = vertices[(i + vertices.size - 1) % vertices.size]
    after = vertices[(i + 1) % vertices.size]
    starts_join = @is_flattened(vertex, after)
    if starts_join { passed += @corners_passed(vertex.at, after.at) }
    if vertex.is_original or not starts_join or not @is_flattened(before, vertex) {
      stops.push(Stop { at: vertex.at, starts_join })
    }
  }

  // A polygon that never comes onto the sheet may still enclose it.
  if stops.is_empty() and passed != 0 { stops.push(Stop { at: @least, starts_join: true }) }

  ways = @shortest_ways(stops, passed)
  var points = List<Point>()
  for i, stop in stops {
    invariant every done in stops[..i] {
      any at in points { identical(done.at, at) }
    }

    points.push(stop.at)
    points.append(@corners_on(stop.at, ways[i]))
  }

  points
}

// Whether an edge runs along a side, and isn't one of the polygon's own.
fn Sheet.is_flattened(self, start: Vertex, end: Vertex) -> Bool {
  (a, b) = (start.at, end.at)
  not (start.is_original and end.is_original)
    and ((a.x == b.x and (a.x == @least.x or a.x == @greatest.x))
      or (a.y == b.y and (a.y == @least.y or a.y == @greatest.y)))
}

// Returns the way from each stop to the next. A way is the number of corners that it passes, which
// is negative if it runs from the y axis toward x. The fill stays the same as long as they add up
// to `passed`, so it doesn't depend on how their lengths are rounded.
fn Sheet.shortest_ways(self, stops: [Stop], passed: Int) -> List<Int> {
  require -(1 << 50) <= passed <= 1 << 50

  claim result.size == stops.size
  claim every way in result { -(1 << 53) <= way <= 1 << 53 }

  var ways = List.filled(stops.size, 0), joins = List<Join>(), owed = passed
  for index, stop in stops {
    invariant joins.size <= index and every join in joins { join.index < index }

    if not stop.starts_join { continue }
    (start, end) = (stop.at, stops[(index + 1) % stops.size].at)
    forward = (@last_corner(end) - @last_corner(start)).floor_mod(4)
    way = if @detour(start, end, forward, lap: -4) < 0.0 { forward - 4 } else { forward }
    ways[index] = way
    owed -= way
    joins.push(Join { index, start, end, way })
  }

  // What's still owed is whole laps, which go to the joins that they lengthen least. A second lap
  // costs the same on any of them.
  joins.sort_by(join => @detour(join.start, join.end, join.way, lap: owed.clamp(-4, 4)))
  for done, join in joins {
    invariant every way in ways { -4 - 4 * done <= way <= 4 + 4 * done }

    lap = owed.clamp(-4, 4)
    ways[join.index] += lap
    owed -= lap
  }

  if joins.first() is some(join) { ways[join.index] += owed }
  ways
}

// A way that goes no more than once around the sheet.
type ShortWay = Int where -4 <= it <= 4

// `index` is that of the stop which starts it.
data Join { index: Size, start: Point, end: Point, way: ShortWay }

// Returns how much longer a way gets if a lap is added to it.
fn Sheet.detour(self, start: Point, end: Point, way: ShortWay, lap: ShortWay) -> F64 {
  @length_of(start, way + lap, end) - @length_of(start, way, end)
}

fn Sheet.length_of(self, start: Point, way: Int, end: Point) -> F64 {
  var length = 0.0, last = start
  for next in @corners_on(start, way) + [end] {
    length += (next - last).max_abs_component()
    last = next
  }

  length
}

// Returns the corners that a way passes, in order.
fn Sheet.corners_on(self, start: Point, way: Int) -> List<Point> {
  claim if @is_usable() {
    every at in result { @is_corner(at) }
  }

  corners = [@least, vec2(@greatest.x, @least.y), @greatest, vec2(@least.x, @greatest.y)]
  behind = @last_corner(start)
  List.filled_by(way.abs(), i => {
    corners[(if way > 0 { behind + 1 + i } else { behind - i }).floor_mod(4)]
  })
}

// Returns the way that an edge along one side takes.
fn Sheet.corners_passed(self, start: Point, end: Point) -> Int {
  (@last_corner(end) - @last_corner(start) + 1).floor_mod(4) - 1
}

// Returns the corner that a point of the border is at or has last passed. They're counted from the
// least, and from the x axis toward y.
fn Sheet.last_corner(self, at: Point) -> Int {
  if at.y == @least.y and at.x < @greatest.x { return 0 }
  if at.x == @greatest.x and at.y < @greatest.y { return 1 }
  if at.y == @greatest.y and at.x > @least.x { 2 } else { 3 }
}
