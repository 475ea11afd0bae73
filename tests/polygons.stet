// Plain geometry, for judging outlines. It's a .stet file so that the scripts in test/ can import
// it too. The package's own code mustn't, or one slip would change both it and its checks.

import marbling { Outline, Point }

pub fn point_count(outlines: [Outline<Int>]) -> Int { outlines.sum(outline => outline.points.size) }

pub data Edge { start: Point, end: Point }

// Edge i starts at point i, and the last one ends at the first point.
pub fn edges_of(polygon: [Point]) -> List<Edge> {
  List.filled_by(polygon.size, i => Edge {
    start: polygon[i],
    end: polygon[(i + 1) % polygon.size],
  })
}

pub fn Edge.length(self) -> F64 { (@end - @start).length() }

pub fn Edge.distance_to(self, at: Point) -> F64 {
  step = @end - @start
  along = (at - @start).dot(step)
  fraction = if along <= 0.0 { 0.0 } else { min(along / step.length_squared(), 1.0) }
  (@start + step * fraction - at).length()
}

pub fn distance_to_edge(polygon: [Point], at: Point) -> F64 {
  var least = F64.infinity()
  for edge in edges_of(polygon) { least = min(least, edge.distance_to(at)) }
  least
}

// It's positive if the points run from the x axis toward y.
pub fn area(polygon: [Point]) -> F64 {
  edges_of(polygon).sum(edge => edge.start.cross(edge.end)) / 2.0
}

pub fn perimeter(polygon: [Point]) -> F64 { edges_of(polygon).sum(edge => edge.length()) }

pub fn has_edge_of_no_length(polygon: [Point]) -> Bool {
  edges_of(polygon).any(edge => edge.start == edge.end)
}

// Returns the ink that shows at a point once the outlines have been painted in order.
pub fn painted_ink(outlines: [Outline<Int>], at: Point) -> Int? {
  outlines.last_where(outline => encloses(outline.points, at))?.ink
}

fn encloses(polygon: [Point], at: Point) -> Bool {
  var is_inside = false
  for Edge { start, end } in edges_of(polygon) {
    if (start.y > at.y) == (end.y > at.y) { continue }
    if start.mix(end, (at.y - start.y) / (end.y - start.y)).x > at.x { is_inside = not is_inside }
  }

  is_inside
}
