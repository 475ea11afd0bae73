// Takes the edges of no length out of a polygon.

import ./actions { Point }

// Keeps one of each run of equal points, counting the last point as just before the first.
pub fn without_repeats(polygon: [Point]) -> List<Point> {
  claim every at in result {
    any original in polygon { identical(original, at) }
  }

  claim every at in polygon {
    if at == at { result.has(at) }
  }

  var points = List<Point>()
  for at in polygon {
    if points.last() != at { points.push(at) }
  }

  if points is [first, .., last] and last == first { _ = points.pop() }
  points
}
