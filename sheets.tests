// Tries random polygons, which may cross themselves, against a plain version that cuts nothing: it
// asks of single points whether they're on the sheet, and how often the polygon winds around them.

import random

// Half of the trials are on a grid, so that points, edges, sides and corners often meet exactly.
fn any_point(edit rng: random.Rng, half_side: F64, is_on_grid: Bool) -> Point {
  at = vec2(rng.float() - 0.5, rng.float() - 0.5) * (2.0 * half_side)
  if is_on_grid { at.map(F64.round) } else { at }
}

fn any_trial(edit rng: random.Rng) -> (Sheet, List<Point>) {
  is_on_grid = rng.below(2) == 0
  least = any_point(edit rng, 2, is_on_grid)
  greatest = least + any_point(edit rng, 2, is_on_grid).abs() + vec2(1.0, 1.0)
  count = 4 + rng.below(12)
  (Sheet { least, greatest }, List.filled_by(count, _ => any_point(edit rng, 7, is_on_grid)))
}

fn is_on(sheet: Sheet, at: Point) -> Bool {
  sheet.least.x <= at.x <= sheet.greatest.x and sheet.least.y <= at.y <= sheet.greatest.y
}

fn corners_of(sheet: Sheet) -> List<Point> {
  (least, greatest) = (sheet.least, sheet.greatest)
  [least, vec2(greatest.x, least.y), greatest, vec2(least.x, greatest.y)]
}

fn edges_of(polygon: [Point]) -> List<(Point, Point)> {
  List.filled_by(polygon.size, i => (polygon[i], polygon[(i + 1) % polygon.size]))
}

fn turns_around(polygon: [Point], at: Point) -> F64 {
  var angle = 0.0
  for (start, end) in edges_of(polygon) {
    angle += (start - at).cross(end - at).atan2((start - at).dot(end - at))
  }

  (angle / F64(360).to_radians()).round()
}

fn is_near_an_edge(polygon: [Point], at: Point) -> Bool {
  edges_of(polygon).any(((start, end)) => {
    along = (at - start).dot(end - start) / max((end - start).length_squared(), 1e-300)
    (start.mix(end, along.clamp(0, 1)) - at).length() < 1e-9
  })
}

test "a trimmed polygon winds around each point of the sheet as it did before" (seed: u64) {
  var rng = random.new(seed)
  for _ in 0..30 {
    (sheet, polygon) = any_trial(edit rng)
    trimmed = sheet.trim(polygon)
    for _ in 0..20 {
      at = sheet.least + (sheet.greatest - sheet.least).times(vec2(rng.float(), rng.float()))
      expect turns_around(trimmed, at) == turns_around(polygon, at) or is_near_an_edge(polygon, at)
    }
  }
}

test "each trimmed edge is part of an old one, or runs exactly along the border" (seed: u64) {
  var rng = random.new(seed)
  for _ in 0..30 {
    (sheet, polygon) = any_trial(edit rng)
    for (start, end) in edges_of(sheet.trim(polygon)) {
      expect is_on(sheet, start)
      expect is_near_an_edge(polygon, start) or corners_of(sheet).has(start)
      expect is_near_an_edge(polygon, start.mix(end, 0.5))
        or corners_of(sheet).any(at => start.x == at.x == end.x or start.y == at.y == end.y)
    }
  }
}

test "a trimmed polygon repeats no point, and never turns back at an added corner" (seed: u64) {
  var rng = random.new(seed)
  for _ in 0..30 {
    (sheet, polygon) = any_trial(edit rng)
    trimmed = sheet.trim(polygon)
    if polygon.all(at => is_on(sheet, at)) { continue }
    for i, (before, at) in edges_of(trimmed) {
      expect before != at or trimmed.size == 1
      if corners_of(sheet).has(at) and not polygon.has(at) {
        expect (at - before).cross(trimmed[(i + 2) % trimmed.size] - at) != 0.0
          or is_near_an_edge(polygon, at)
      }
    }
  }
}

test "a polygon that wanders around the sheet leaves nothing, unless it encloses it" (seed: u64) {
  var rng = random.new(seed)
  sheet = Sheet { least: vec2(-1.0, -1.0), greatest: vec2(1.0, 1.0) }
  for _ in 0..30 {
    // No step is long enough to cut across the sheet.
    var bearing = F64(rng.below(360)), polygon = List<Point>()
    first = bearing
    while polygon.size < 30 or (bearing - first).to_radians().cos() < 0.5 {
      polygon.push(vec2(bearing.to_radians().cos(), bearing.to_radians().sin()) * 3.0)
      bearing += F64(rng.below(201) - 100)
    }

    polygon.push(vec2(bearing.to_radians().cos(), bearing.to_radians().sin()) * 3.0)
    turns = turns_around(polygon, vec2(0.0, 0.0))
    trimmed = sheet.trim(polygon)
    expect F64(trimmed.size) == 4.0 * turns.abs()
    expect turns_around(trimmed, vec2(0.0, 0.0)) == turns
  }
}

test "rounding can't put a cut point beyond its edge's end" {
  (start, end) = (vec2(1.0, -1e10), vec2(-1e-30, 0.1))
  expect start.mix(end, 1.0).y > end.y
  expect at_x(0, start, end) == vec2(0.0, 0.1)
}
