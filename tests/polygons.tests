// Plain geometry, for judging outlines.

import marbling { Outline, Point }

pub fn point_count(outlines: [Outline<Int>]) -> Int { outlines.sum(outline => outline.points.size) }

// It's positive if the points run from the x axis toward y.
pub fn area(polygon: [Point]) -> F64 {
  var twice = 0.0
  for i, start in polygon { twice += start.cross(polygon[(i + 1) % polygon.size]) }
  twice / 2.0
}

pub fn perimeter(polygon: [Point]) -> F64 {
  var length = 0.0
  for i, start in polygon { length += (polygon[(i + 1) % polygon.size] - start).length() }
  length
}
