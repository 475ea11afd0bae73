// Plain geometry, for judging outlines.

import marbling { Outline, Point }

pub fn point_count(outlines: [Outline<Int>]) -> Int { outlines.sum(outline => outline.points.size) }

// It's positive if the points run from the x axis toward y.
pub fn area(polygon: [Point]) -> F64 {
  var twice = 0.0
  for i, start in polygon { twice += start.cross(polygon[(i + 1) % polygon.size]) }
  twice / 2.0
}

pub fn perimeter(polygon: [Point]) -> F64 {
  var length = 0.0
  for i, start in polygon { length += (polygon[(i + 1) % polygon.size] - start).length() }
  length
}

pub fn has_edge_of_no_length(polygon: [Point]) -> Bool {
  for i, start in polygon {
    if start == polygon[(i + 1) % polygon.size] { return true }
  }

  false
}

pub fn distance_to_edge(polygon: [Point], at: Point) -> F64 {
  var least = F64.infinity()
  for i in 0..polygon.size { least = min(least, distance_to_one_edge(polygon, i, at)) }
  least
}

// Edge i starts at point i, and the count goes on around the polygon.
pub fn distance_to_one_edge(polygon: [Point], i: Int, at: Point) -> F64 {
  start = polygon[i % polygon.size]
  edge = polygon[(i + 1) % polygon.size] - start
  along = (at - start).dot(edge)
  fraction = if along <= 0.0 { 0.0 } else { min(along / edge.length_squared(), 1.0) }
  (start + edge * fraction - at).length()
}

// Returns the ink that shows at a point once the outlines have been painted in order.
pub fn painted_ink(outlines: [Outline<Int>], at: Point) -> Int? {
  outlines.last_where(outline => encloses(outline.points, at))?.ink
}

fn encloses(polygon: [Point], at: Point) -> Bool {
  var is_inside = false
  for i, start in polygon {
    end = polygon[(i + 1) % polygon.size]
    if (start.y > at.y) == (end.y > at.y) { continue }
    if start.mix(end, (at.y - start.y) / (end.y - start.y)).x > at.x { is_inside = not is_inside }
  }

  is_inside
}
