import vectors { vec2 }

fn along_x(xs: [F64]) -> List<Point> { xs.map(x => vec2(x, 0.0)) }

test "only points that are in a row count as repeats, and the last is just before the first" {
  expect without_repeats(along_x([0, -0.0, 1, 2, 2, 2, 1, 3, 0, 0])) == along_x([0, 1, 2, 1, 3])
}

test "a polygon with fewer than four different points keeps four" {
  expect without_repeats_padded(along_x([1, 1, 2, 2, 3, 1])) == along_x([1, 2, 3, 1])
  expect without_repeats_padded(along_x([1, 1, 1, 1, 1])) == along_x([1, 1, 1, 1])
}
