// How far apart samples may be near a stroke, before its shape could slip between them.

import ./actions { Drop }

// Whether samples that run along the x axis from `start` to `end` are too far apart.
fn could_slip(action: Action<Int>, start: F64, end: F64) -> Bool {
  samples = Samples.of(fraction => vec2(start + (end - start) * fraction, 0.0))
  var details = Details {}
  not Deformation.of(action).check_and_add_corners(samples, edit details)
}

// Whether the first sample can be `limit` from the middle one, which is at x, and no further.
fn has_limit(action: Action<Int>, x: F64, limit: F64) -> Bool {
  (less, more) = (0.99 * limit, 1.01 * limit)
  not could_slip(action, x - less, x + 0.75 * less)
    and could_slip(action, x - more, x + 0.75 * more)
}

fn comb(reach: F64, teeth: Int, spacing: F64) -> Action<Int> {
  :comb(Comb { through: vec2(0.0, 0.0), pull: vec2(0.0, 1.0), reach, teeth, spacing })
}

test "at a tooth, samples stay within its reach, and within half of the spacing" {
  expect has_limit(comb(reach: 0.1, teeth: 1, spacing: 0), x: 0, limit: 0.1)
  expect has_limit(comb(reach: 0.1, teeth: 3, spacing: 4), x: 4, limit: 0.1)
  expect has_limit(comb(reach: 9, teeth: 3, spacing: 4), x: 4, limit: 2)
}

test "away from the teeth, samples come no more than halfway to the nearest" {
  expect has_limit(comb(reach: 0.1, teeth: 3, spacing: 4), x: each(-3.0, 1.0, 5.0), limit: 0.5)
}

test "samples stay within a swirl's reach, or come no more than halfway to its circle" {
  swirl: Action<Int> = :swirl(Swirl { center: vec2(0.0, 0.0), angle: 1, reach: 0.1, radius: 5 })
  expect has_limit(swirl, x: 5, limit: 0.1)
  expect has_limit(swirl, x: each(3.0, 7.0), limit: 1)
}

test "samples come no more than halfway to a drop's center" {
  expect has_limit(:drop(Drop { center: vec2(1.0, 0.0), radius: 1, ink: 0 }), x: 4, limit: 1.5)
}

fn wavy(pull: Point, reach: F64, sway: F64, wavelength: F64) -> Action<Int> {
  wave = Wave { shape: :zigzag, sway, wavelength }
  :comb(Comb { through: vec2(0.0, 0.0), pull, reach, wave })
}

test "along a wavy tooth, samples stay within a quarter of a wave, and a reach of offset" {
  expect has_limit(wavy(vec2(1e-9, 0.0), reach: 2, sway: 1, wavelength: 8), x: 0, limit: 2)
  expect has_limit(wavy(vec2(1e-9, 0.0), reach: 0.1, sway: 1, wavelength: 8), x: 0, limit: 0.2)
}

test "samples that skip waves come no more than halfway to the strip that a tooth sweeps" {
  expect has_limit(wavy(vec2(0.0, 1.0), reach: 1, sway: 3, wavelength: 1e-6), x: 4, limit: 0.5)
}

test "a zigzag creases a short line at its tooth, and where the ink starts or ends on a turn" {
  // There's a crest at x = 2, and all the ink near it advances by a half.
  zigzag = Deformation.of(wavy(vec2(0.5, 0.0), reach: 1e9, sway: 1, wavelength: 8))
  (x, is_creased) = each((0.0, true), (1.0, false), (1.5, true), (1.75, false), (2.0, true))
  expect zigzag.creases(vec2(x - 0.01, 0.0), vec2(x + 0.01, 0.0)) == is_creased
}
