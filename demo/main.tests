fn one_drop() -> Bath<Color> {
  Bath.of([:drop(Drop { center: point(0, 0), radius: 1, ink: navy })])
}

test "the SVG has a polygon in each drop's color" {
  expect svg(one_drop()).text().contains("<polygon fill='#183153' points='1.00,0.00 0.71,0.71 ")
}

test "the SVG is trimmed to the page, and a drop that misses it has no points" {
  expect svg(one_drop()).text().contains(" 0.00,1.00 0.00,0.00'/>")

  missed = Bath<Color>.of([:drop(Drop { center: point(902, 300), radius: 1, ink: navy })])
  expect svg(missed).text().contains("points=''")
}

test "the PPM has a pixel for each point, and paper where the bath is bare" {
  (header, pixels) = ppm(one_drop()).cut('\n')
  expect header.utf8() == "P6 900 600 255"
  expect (try pixels).size == 3 * width * height
  expect (try pixels)[..6] == [24, 49, 83, 244, 234, 213]
}

test "each of the demo's patterns is one that a bath accepts" {
  expect Bath.of(nonpareil() + each(curls(), serpentine(), bouquet())) succeeds
}

test "a bouquet's two strokes carry neighboring teeth's ink to where their paths touch" {
  [:comb(first), :comb(second)] = bouquet() else panic("a bouquet is two strokes")
  for (comb, x) in [(first, 450.0), (second, 360.0)] {
    quarter_wave = Bath<Color>.of([:comb(Comb { ..comb, pull: point(0, 75) })])
    expect (quarter_wave.carry(point(x, 0)) - point(405, 75)).length() < 1e-9
  }
}
