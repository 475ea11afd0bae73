// Joins the pieces of a polygon that has been cut. Cutting flattens what's off the sheet onto its
// border, where it still wanders as it did outside. Each such stretch is replaced by a join, which
// takes the shorter way. Then the joins are given any laps that the fill needs.

part of sheets

// A point that stays in the outline. If it starts a join, the way to the next is along the border.
data Stop { at: Point, starts_join: Bool }

fn Sheet.rejoin(self, vertices: [Vertex]) -> List<Point> {
  require @is_usable()

  claim every at in result {
    @is_corner(at) or any vertex in vertices { identical(vertex.at, at) }
  }

  claim every vertex in vertices {
    if vertex.is_original {
      any at in result { identical(vertex.at, at) }
    }
  }

  var stops = @stops(vertices)
  flattened_way = @flattened_way(vertices)

  // A polygon that never comes onto the sheet may still enclose it.
  if stops.is_empty() and flattened_way != 0 { stops.push(Stop { at: @least, starts_join: true }) }

  // The fill stays the same as long as the joins' ways add up to those of the flattened stretches.
  // They're whole numbers, so that doesn't depend on how lengths are rounded.
  ways = @shorter_ways(stops)
  missing = flattened_way - ways.sum(way => Int(way))
  one_lap = if missing < 0 { -lap } else { lap }
  laps = @share_laps(stops, ways, one_lap, count: missing.abs() / lap)

  var points = List<Point>()
  for i, stop in stops {
    invariant every done in stops[..i] {
      any at in points { identical(done.at, at) }
    }

    points.push(stop.at)
    if stop.starts_join {
      points.append(@corners_on(stop.at, ways[i] + laps[i] * one_lap))
    }
  }

  points
}

// Leaves out the vertices that a cut added in the middle of a flattened stretch.
fn Sheet.stops(self, vertices: [Vertex]) -> List<Stop> {
  claim every stop in result {
    any vertex in vertices { identical(vertex.at, stop.at) }
  }

  claim every vertex in vertices {
    if vertex.is_original {
      any stop in result { identical(vertex.at, stop.at) }
    }
  }

  var stops = List<Stop>()
  for i, vertex in vertices {
    starts_join = @is_flattened(vertex, after(vertices, i))
    if vertex.is_original or not starts_join or not @is_flattened(before(vertices, i), vertex) {
      stops.push(Stop { at: vertex.at, starts_join })
    }
  }

  stops
}

// Whether an edge runs along a side, and isn't one of the polygon's own.
fn Sheet.is_flattened(self, start: Vertex, end: Vertex) -> Bool {
  (a, b) = (start.at, end.at)
  not (start.is_original and end.is_original)
    and ((a.x == b.x and (a.x == @least.x or a.x == @greatest.x))
      or (a.y == b.y and (a.y == @least.y or a.y == @greatest.y)))
}

// Adds up the ways that the flattened edges take.
fn Sheet.flattened_way(self, vertices: [Vertex]) -> Int {
  // This shows that the sums which are made from it can't overflow.
  claim result.abs() <= lap * vertices.size

  var total = 0
  for i, start in vertices {
    end = after(vertices, i)
    if @is_flattened(start, end) { total += @way_along_a_side(start.at, end.at) }
  }

  total
}

// Returns the shorter way from each stop to the next, or 0 if it doesn't start a join.
fn Sheet.shorter_ways(self, stops: [Stop]) -> List<ShortWay> {
  List.filled_by(stops.size, i => {
    if stops[i].starts_join { @shorter_way(stops[i].at, after(stops, i).at) } else { 0 }
  })
}

// Shares `count` laps among the joins that they lengthen least, and returns how many each stop got.
fn Sheet.share_laps(
  self,
  stops: [Stop],
  ways: [ShortWay],
  one_lap: ShortWay,
  count: Size,
) -> List<Size> {
  require ways.size == stops.size

  claim result.size == stops.size

  var laps = List.filled(stops.size, Size(0))
  if count == 0 { return laps }

  var detours = List<(F64, Size)>()  // What a lap adds to each join, and the index of its stop.
  for i, stop in stops {
    if not stop.starts_join { continue }
    detours.push((@detour(stop.at, after(stops, i).at, ways[i], added: one_lap), i))
  }

  detours.sort_by(((length, _)) => length)
  for (_, i) in detours.first_items(count) { laps[i] = 1 }

  // A second lap costs the same on any of them, so the first takes all that are left.
  if detours.first() is some((_, i)) and count > detours.size { laps[i] = 1 + count - detours.size }
  laps
}

// A polygon's last item is just before its first.
inline fn after<T: Plain>(ring: [T], i: Size) -> T {
  ring[if i + 1 == ring.size { 0 } else { i + 1 }]
}

inline fn before<T: Plain>(ring: [T], i: Size) -> T {
  ring[if i == 0 { ring.size - 1 } else { i - 1 }]
}
