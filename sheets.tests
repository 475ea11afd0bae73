// Tries random polygons, which may cross themselves, against a plain version that cuts nothing: it
// asks of single points whether they're on the sheet, and how often the polygon winds around them.

import random
import ./tests/polygons { Edge, distance_to_edge, edges_of, perimeter }

// The square is centered on the origin.
fn any_point_in_square(edit rng: random.Rng, half_side: F64, is_on_grid: Bool) -> Point {
  at = vec2(rng.float() - 0.5, rng.float() - 0.5) * (2.0 * half_side)
  if is_on_grid { at.map(F64.round) } else { at }
}

// Half of the trials are on a grid, so that points, edges, sides and corners often meet exactly.
fn any_trial(edit rng: random.Rng) -> (Sheet, List<Point>) {
  is_on_grid = rng.below(2) == 0
  least = any_point_in_square(edit rng, 2, is_on_grid)
  greatest = least + any_point_in_square(edit rng, 2, is_on_grid).abs() + vec2(1.0, 1.0)
  count = 4 + rng.below(12)
  (
    Sheet { least, greatest },
    List.filled_by(count, _ => any_point_in_square(edit rng, 7, is_on_grid)),
  )
}

fn is_on(sheet: Sheet, at: Point) -> Bool {
  sheet.least.x <= at.x <= sheet.greatest.x and sheet.least.y <= at.y <= sheet.greatest.y
}

fn corners_of(sheet: Sheet) -> List<Point> {
  (least, greatest) = (sheet.least, sheet.greatest)
  [least, vec2(greatest.x, least.y), greatest, vec2(least.x, greatest.y)]
}

fn turns_around(polygon: [Point], at: Point) -> F64 {
  var angle = 0.0
  for Edge { start, end } in edges_of(polygon) {
    angle += (start - at).cross(end - at).atan2((start - at).dot(end - at))
  }

  (angle / F64(360).to_radians()).round()
}

fn is_near_an_edge(polygon: [Point], at: Point) -> Bool { distance_to_edge(polygon, at) < 1e-9 }

test "a trimmed polygon winds around each point of the sheet as it did before" (seed: u64) {
  var rng = random.new(seed)
  for _ in 0..30 {
    (sheet, polygon) = any_trial(edit rng)
    trimmed = sheet.trim(polygon)
    for _ in 0..20 {
      at = sheet.least + (sheet.greatest - sheet.least).times(vec2(rng.float(), rng.float()))
      expect turns_around(trimmed, at) == turns_around(polygon, at) or is_near_an_edge(polygon, at)
    }
  }
}

test "each trimmed edge is part of an old one, or runs exactly along the border" (seed: u64) {
  var rng = random.new(seed)
  for _ in 0..30 {
    (sheet, polygon) = any_trial(edit rng)
    for Edge { start, end } in edges_of(sheet.trim(polygon)) {
      expect is_on(sheet, start)
      expect is_near_an_edge(polygon, start) or corners_of(sheet).has(start)
      expect is_near_an_edge(polygon, start.mix(end, 0.5))
        or corners_of(sheet).any(at => start.x == at.x == end.x or start.y == at.y == end.y)
    }
  }
}

test "a trimmed polygon repeats no point, and never turns back at an added corner" (seed: u64) {
  var rng = random.new(seed)
  for _ in 0..30 {
    (sheet, polygon) = any_trial(edit rng)
    trimmed = sheet.trim(polygon)
    if polygon.all(at => is_on(sheet, at)) { continue }
    for i, Edge { start: before, end: at } in edges_of(trimmed) {
      expect before != at or trimmed.size == 1
      if corners_of(sheet).has(at) and not polygon.has(at) {
        expect (at - before).cross(trimmed[(i + 2) % trimmed.size] - at) != 0.0
          or is_near_an_edge(polygon, at)
      }
    }
  }
}

test "a polygon that wanders around the sheet leaves nothing, unless it encloses it" (seed: u64) {
  var rng = random.new(seed)
  sheet = Sheet { least: vec2(-1.0, -1.0), greatest: vec2(1.0, 1.0) }
  for _ in 0..30 {
    // No step is long enough to cut across the sheet.
    var bearing = F64(rng.below(360)), polygon = List<Point>()
    first = bearing
    while polygon.size < 30 or (bearing - first).to_radians().cos() < 0.5 {
      polygon.push(vec2(bearing.to_radians().cos(), bearing.to_radians().sin()) * 3.0)
      bearing += F64(rng.below(201) - 100)
    }

    polygon.push(vec2(bearing.to_radians().cos(), bearing.to_radians().sin()) * 3.0)
    turns = turns_around(polygon, vec2(0.0, 0.0))
    trimmed = sheet.trim(polygon)
    expect F64(trimmed.size) == 4.0 * turns.abs()
    expect turns_around(trimmed, vec2(0.0, 0.0)) == turns
  }
}

test "rounding can't put a cut point beyond its edge's end" {
  (start, end) = (vec2(1.0, -1e10), vec2(-1e-30, 0.1))
  expect start.mix(end, 1.0).y > end.y
  expect at_x(0, start, end) == vec2(0.0, 0.1)
}

// Returns the fractions of the way along an edge at which it comes onto a sheet and leaves it.
fn part_on(sheet: Sheet, start: Point, end: Point) -> (F64, F64)? {
  var first = 0.0, last = 1.0
  for axis in 0..2 {
    (from, step) = (start.component(axis), (end - start).component(axis))
    (low, high) = (sheet.least.component(axis), sheet.greatest.component(axis))
    first = max(first, min((low - from) / step, (high - from) / step))
    last = min(last, max((low - from) / step, (high - from) / step))
  }

  if first <= last { (first, last) } else { none }
}

// How far it is along the border from the least corner, going from the x axis toward y.
fn place_on_border(sheet: Sheet, at: Point) -> F64 {
  (size, offset) = (sheet.greatest - sheet.least, at - sheet.least)
  is_below_diagonal = offset.cross(size) >= 0.0
  if is_below_diagonal {
    offset.x + offset.y
  } else {
    2.0 * (size.x + size.y) - offset.x - offset.y
  }
}

fn angle_between(start: Point, end: Point) -> F64 { start.cross(end).atan2(start.dot(end)) }

// The length of the shortest outline that has a polygon's parts on the sheet in order, and its
// fill.
fn least_length(sheet: Sheet, polygon: [Point]) -> F64 {
  lap = 2.0 * (sheet.greatest - sheet.least).dot(vec2(1.0, 1.0))
  parts = edges_of(polygon).filter_map(edge => {
    Edge { start, end } = edge
    (first, last) = try part_on(sheet, start, end)
    (start.mix(end, first), start.mix(end, last), is_on(sheet, end))
  })

  // Going the shorter way turns less than half a turn around the middle.
  middle = sheet.least.mix(sheet.greatest, 0.5)
  var length = 0.0, angle = 0.0, joins = List<F64>()
  for i, (start, end, stays_on) in parts {
    length += (end - start).length()
    angle += angle_between(start - middle, end - middle)
    if stays_on { continue }

    next = parts[(i + 1) % parts.size].0
    way = place_on_border(sheet, next) - place_on_border(sheet, end)
    joins.push(way - lap * (way / lap).round())
    angle += angle_between(end - middle, next - middle)
  }

  // Each lap that the fill still needs goes wherever it adds least.
  laps = turns_around(polygon, middle) - (angle / F64(360).to_radians()).round()
  if joins.is_empty() { joins.push(0) }
  for _ in 0..laps.abs().to_int_clamped(0, 99) {
    more = lap.copysign(laps)
    best = joins.find_min_by(way => (way + more).abs() - way.abs()) else panic("there's a join")
    joins[best] += more
  }

  length + joins.sum(way => way.abs())
}

test "a trimmed polygon is no longer than its points and its fill need" (seed: u64) {
  var rng = random.new(seed)
  for _ in 0..30 {
    (sheet, polygon) = any_trial(edit rng)

    // The plain version's sheet is a hair larger and lopsided, so that no edge on the grid runs
    // exactly through its middle or a corner.
    larger = Sheet {
      least: sheet.least - vec2(1e-9, 2.3e-9),
      greatest: sheet.greatest + vec2(1.7e-9, 3.449e-9),
    }

    expect perimeter(sheet.trim(polygon)) <= least_length(larger, polygon) + 1e-4
  }
}

test "a polygon's points that are on the sheet stay in order" (seed: u64) {
  var rng = random.new(seed)
  for _ in 0..30 {
    (sheet, polygon) = any_trial(edit rng)
    trimmed = sheet.trim(polygon)

    // The last may have become one with the first.
    ring = trimmed + trimmed.first_items(1)
    var place = 0
    for at in polygon.filter(at => is_on(sheet, at)) {
      place += ring[place..].find(at) else panic("a point is out of order")
    }
  }
}
