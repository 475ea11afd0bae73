fn one_drop() -> Bath<Color> {
  Bath.of([:drop(Drop { center: point(0, 0), radius: 1, ink: navy })])
}

test "the SVG has a polygon in each drop's color" {
  expect svg(one_drop()).text().contains("<polygon fill='#183153' points='1.00,0.00 0.71,0.71 ")
}

test "the PPM has a pixel for each point, and paper where the bath is bare" {
  (header, pixels) = ppm(one_drop()).cut('\n')
  expect header.utf8() == "P6 900 600 255"
  expect (try pixels).size == 3 * width * height
  expect (try pixels)[..6] == [24, 49, 83, 244, 234, 213]
}

test "the demo's pattern is one that a bath accepts" { expect Bath.of(pattern()) succeeds }
