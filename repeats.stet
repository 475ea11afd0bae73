// Takes the edges of no length out of a polygon.

import ./actions { Point }

// Whether no two points in a row are the same, counting the last and the first.
pub spec fn has_no_repeats(polygon: [Point]) -> Bool {
  every i, at in polygon { at != after(polygon, i) }
}

// Keeps one of each run of equal points, counting the last point as just before the first.
pub fn without_repeats(polygon: [Point]) -> List<Point> {
  claim result.size <= 1 or has_no_repeats(result)
  claim max(polygon.deduped().size - 1, min(polygon.size, 1)) <= result.size <= polygon.size
  claim has_only_edges_of(result, polygon)
  claim every at in result {
    any original in polygon { identical(original, at) }
  }

  claim every at in polygon {
    if at == at { result.has(at) }
  }

  var points = copy polygon
  points.dedup()
  proof dedup_keeps_edges(polygon)
  if points is [first, .., last] and last == first { _ = points.pop() }
  points
}

// Takes out the repeats, and then pads the polygon with its first point until it has four, as even
// a speck of ink does.
pub fn without_repeats_padded(polygon: [Point]) -> List<Point> {
  require polygon.size >= 4

  claim result.size == 4 or has_no_repeats(result)
  claim max(polygon.deduped().size - 1, 4) <= result.size <= polygon.size
  claim has_only_edges_of(result, polygon)

  var points = without_repeats(polygon)
  points.grow_to(4, points[0])
  points
}

// Whether each edge of one polygon is an edge of another, if it has any length.
pub spec fn has_only_edges_of(polygon: [Point], other: [Point]) -> Bool {
  every i, start in polygon {
    is_same(start, after(polygon, i)) or any j, original in other {
      is_same(start, original) and is_same(after(polygon, i), after(other, j))
    }
  }
}

spec fn after(polygon: [Point], i: Int) -> Point {
  require 0 <= i < polygon.size

  polygon[if i + 1 == polygon.size { 0 } else { i + 1 }]
}

// A zero is the same as its negative, and a NaN as itself.
spec fn is_same(a: Point, b: Point) -> Bool { a == b or identical(a, b) }

proof fn dedup_keeps_edges(line: [Point]) {
  decreases line.size

  spec kept = line.deduped()

  claim line.size == 0 or identical(kept[0], line[0])
  claim every i in 0..kept.size - 1 {
    any j in 0..line.size - 1 {
      is_same(kept[i], line[j]) and is_same(kept[i + 1], line[j + 1])
    }
  }

  if line.size > 0 { dedup_keeps_edges(line[..line.size - 1]) }
}

// More points never leave fewer, once the repeats are taken out.
pub proof fn dedup_only_grows(line: [Point], count: Int) {
  require 0 <= count <= line.size
  decreases line.size

  claim line[..count].deduped().size <= line.deduped().size

  if count < line.size { dedup_only_grows(line[..line.size - 1], count) }
}
