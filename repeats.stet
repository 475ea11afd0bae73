// Takes the edges of no length out of a polygon.

import ./actions { Point }

// Whether no two points in a row are the same, counting the last and the first.
pub spec fn has_no_repeats(polygon: [Point]) -> Bool {
  every i, at in polygon { at != polygon[if i + 1 == polygon.size { 0 } else { i + 1 }] }
}

// Keeps one of each run of equal points, counting the last point as just before the first.
pub fn without_repeats(polygon: [Point]) -> List<Point> {
  claim every at in result {
    any original in polygon { identical(original, at) }
  }

  claim every at in polygon {
    if at == at { result.has(at) }
  }

  var points = List<Point>()
  for at in polygon {
    if points.last() != at { points.push(at) }
  }

  if points is [first, .., last] and last == first { _ = points.pop() }
  points
}
