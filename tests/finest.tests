// The finest tolerance: what it is, that it's accepted, and that the outlines really meet it.

import marbling { Action, Bath, Comb, Drop, Point, Swirl, Wave, WaveShape, point }
import math { pi }
import random
import ./helpers { drop, stylus }
import ./model { any_actions, any_stroke, any_wave, between, from_polar, straight_or_waved }
import ./true_edges { stray_point }

// Returns the number that a refusal gives.
fn finest(actions: [Action<Int>]) -> F64 {
  _ = Bath.of(actions).outlines(-1) catch :tolerance_too_fine(least) { return least }
  panic("a negative tolerance is always refused")
}

fn has_finest(actions: [Action<Int>], extent: F64, steepness: F64) -> Bool {
  (finest(actions) / (1e-12 * extent * steepness)).is_near(1, 1e-12)
}

const comb = Comb { through: point(30, -40), pull: point(-6, 8), reach: 0.5 }
const swirl = Swirl { center: point(-12, 5), angle: -3, reach: 0.25, radius: 2 }

test "the finest tolerance is 1e-12 of an action's extent, times its steepness" {
  expect has_finest([drop(3, -4, 2, 0)], extent: 5 + 2, steepness: 1)
  expect has_finest([:comb(comb)], extent: 50 + 10, steepness: 1 + 20)
  expect has_finest([:swirl(swirl)], extent: 13 + 2, steepness: 1 + 3 * (1 + 8))
  expect finest([]) == 0.0
}

test "a wave adds its sway to a comb's extent, and its slope to the steepness" {
  (shape, slope) = each((WaveShape.smooth, 32.0 * pi), (WaveShape.zigzag, 64.0))
  wavy = Comb { ..comb, wave: Wave { shape, sway: 8, wavelength: 0.5 } }
  steepness = 21.0 * (1.0 + slope + slope * slope / 256.0)
  expect has_finest([:comb(wavy)], extent: 50 + 10 + 8, steepness: steepness)
}

test "the furthest action and the steepest one count, wherever they are in the list" {
  var actions: List<Action<Int>> = [drop(0, 0, 1, 0), :comb(comb), :swirl(swirl), drop(0, 1, 1, 1)]
  actions.swap(each(0..4), each(0..4))
  expect has_finest(actions, extent: 60, steepness: 28)
}

test "the number that's reported is accepted, and the float below it isn't" (seed: u64) {
  var rng = random.new(seed)
  actions = any_actions(edit rng)
  least = finest(actions)
  bath = Bath.of(actions)
  expect bath.outlines(least, max_points: 0) fails :out_of_points(0)
  expect bath.outlines(F64.from_bits(least.bits() - 1)) fails :tolerance_too_fine(least)
}

// Near the origin, the finest tolerance takes millions of points. This moves a pattern out to where
// it's about `tolerance`, and so where rounding matters after a few hundred.
fn moved_out(actions: [Action<Int>], tolerance: F64) -> List<Action<Int>> {
  trial = point(6e8, 8e8)
  shifted(actions, trial * (tolerance / finest(shifted(actions, trial))))
}

fn shifted(actions: [Action<Int>], offset: Point) -> List<Action<Int>> {
  actions.map(action => match action {
    :drop(disc) => :drop(Drop { ..disc, center: disc.center + offset })
    :comb(row) => :comb(Comb { ..row, through: row.through + offset })
    :swirl(curl) => :swirl(Swirl { ..curl, center: curl.center + offset })
  })
}

test "the finest tolerance is met by a lone drop, and by a needle" {
  actions = moved_out([drop(0, 0, 1, 0), stylus(0.3, each(0.0, 2.0), each(1.0, 1e-3, 1e-7))], 0.01)
  expect stray_point(actions, finest(actions)) is none
}

test "the finest tolerance is met where a drop lands beside an outline" {
  miss = each(0.1, 1e-3, 1e-5) * each(1.0, -1.0)
  actions = moved_out([drop(0, 0, 1, 0), drop(0.6, 0.8 + miss, 1, 1)], 0.01)
  expect stray_point(actions, finest(actions)) is none
}

// This was 4.3 tolerances out, when a short span lost its corner before the combs magnified it.
test "the finest tolerance is met where steep combs stretch a swirl's corner" {
  actions = [
    drop(0, 0, 10, 0),
    :swirl(Swirl {
      center: point(13.971781015396118, 11.374855756759644),
      angle: 3.2767861972264356,
      reach: 0.2706630576847491,
      radius: 9.858478215601476,
    }),
    :comb(Comb {
      through: point(8.973034739494324, -0.7408077716827393),
      pull: point(-18.59137352160578, -13.650411980028466),
      reach: 2.0631569784132235,
      teeth: 4,
      spacing: 0.5580504044519436,
    }),
    :comb(Comb {
      through: point(1.949043869972229, -5.916934013366699),
      pull: point(-8.215510877080302, -19.06586679791733),
      reach: 0.5256197871392985,
      teeth: 6,
      spacing: 5.995076350382595,
    }),
  ]

  far_out = moved_out(actions, 0.18)
  expect stray_point(far_out, finest(far_out)) is none
}

test "the finest tolerance is met where a stylus stretches the tip of a needle" {
  // Either stroke takes the rim's point at (0.6, 0.8) up to where y is 1.8.
  quarter_turn = Swirl { center: point(-0.4, 0.8), angle: pi / 2.0, reach: 0.02, radius: 1 }
  needle = each(stylus(0.6, 1, 0.01), :swirl(quarter_turn))
  across = Comb { through: point(0, 1.802), pull: point(2, 0), reach: 0.02 }
  actions = moved_out([drop(0, 0, 1, 0), needle, :comb(across)], each(0.01, 0.013, 0.017))
  expect stray_point(actions, finest(actions)) is none
}

test "the finest tolerance is met where a drop lands just inside an outline" {
  center = from_polar(point(0, 0), 0.997, 0.1)
  actions = moved_out([drop(0, 0, 1, 0), drop(center.x, center.y, 5, 1)], 0.3)
  expect stray_point(actions, finest(actions)) is none
}

test "the finest tolerance is met where two strokes stretch a drop that's smaller than it" {
  first = Comb { through: point(-100, 100), pull: point(2e4, 2e4), reach: 1000 }
  reached = Bath<Int>.of([:comb(first)]).carry(point(0, 0))
  second = Comb { through: reached + point(100, 100), pull: point(2e4, -2e4), reach: 1000 }
  actions = moved_out([drop(0, 0, 1, 0), :comb(first), :comb(second)], 50)
  expect stray_point(actions, finest(actions)) is none
}

test "the finest tolerance is met, whatever the strokes" (seed: u64) {
  var rng = random.new(seed)
  strokes = [any_stroke(edit rng), any_stroke(edit rng), any_stroke(edit rng)]
  actions = moved_out([drop(0, 0, 1.5, 0)] + straight_or_waved(seed, strokes), 0.03)
  expect stray_point(actions, finest(actions)) is none
}

// This was over 5 tolerances out, when the steepness left out the square of the slope.
test "the finest tolerance is met, however steep a wave is" (seed: u64) {
  var rng = random.new(seed)
  slope = F64(10).pow(between(edit rng, 0, 6))

  // These stretch a unit drop over about one wave.
  wave = Wave { ..any_wave(edit rng), sway: slope * slope / 5.0, wavelength: slope }
  pull = from_polar(point(0, 0), slope, between(edit rng, 0, 7))
  steep = Comb { through: point(0, 0), pull, reach: slope, wave }
  actions = moved_out([drop(0, 0, 1, 0), :comb(steep)], wave.sway / 100.0)
  expect stray_point(actions, finest(actions)) is none
}

// Returns a steep stroke, in any direction, that passes within its reach of a point.
fn stretching(edit rng: random.Rng, at: Point) -> Action<Int> {
  reach = between(edit rng, 7, 10).exp()
  outward = from_polar(point(0, 0), reach, between(edit rng, 0, 7))
  through = at + outward * between(edit rng, 0.1, 0.5)
  if rng.below(2) == 0 {
    return :swirl(Swirl { center: through + outward, angle: 40, reach, radius: reach })
  }

  :comb(Comb { through, pull: outward.perpendicular() * 80.0, reach })
}

// Floats are some 5,000 times closer together than the grain, so they can still show these rims.
test "the finest tolerance is met by a drop of about a grain, whatever magnifies it" (seed: u64) {
  var rng = random.new(seed)
  grain = between(edit rng, 0.1, 3)
  first = stretching(edit rng, point(0, 0))
  second = stretching(edit rng, Bath.of([first]).carry(point(0, 0)))
  miss = grain * between(edit rng, 0.02, 0.2) * F64(2 * rng.below(2) - 1)
  center = from_polar(point(0, 0), 1.0 + miss, between(edit rng, 0, 7))
  later: List<Action<Int>> = each([first, second], [drop(center.x, center.y, 10, 1)])
  actions = shifted([drop(0, 0, 1, 0)] + later, point(6e11, 8e11) * grain)
  expect stray_point(actions, finest(actions)) is none
}
