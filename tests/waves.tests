// Where a wavy comb takes the ink.

import marbling { BadAction, Bath, Comb, Field, Point, Wave, WaveShape, point }
import math { pi }
import random
import ./helpers { drop, is_near }
import ./model { any_point, any_wave, between, from_polar, on_path }

const wave = Wave { shape: :smooth, sway: 5, wavelength: 40 }
const stroke = Comb { through: point(0, 0), pull: point(10, 0), reach: 2, wave }

fn carries(comb: Comb, start: Point, end: Point) -> Bool {
  is_near(Bath<Int>.of([:comb(comb)]).carry(start), end, 1e-6)
}

test "ink swings with a tooth, and advances by what its offset gives" {
  expect carries(stroke, point(0, 0), point(10, 5))
  expect carries(stroke, point(10, 5), point(20, 0))
  expect carries(stroke, point(0, 2), point(3.678794, 4.731179))

  zigzag = Comb { ..stroke, wave: Wave { ..wave, shape: :zigzag } }
  expect carries(zigzag, point(5, 2.5), point(15, 2.5))
  expect carries(zigzag, point(0, -2), point(3.678794, -0.160603))
}

test "the whole row of teeth swings together" {
  fork = Comb { ..stroke, teeth: 2, spacing: 6 }
  expect carries(fork, point(0, 3), point(10, 8))
  expect carries(fork, point(0, -3), point(10, 2))
  expect carries(fork, point(0, 0), point(4.250960, 3.096062))
}

test "a wave starts from the through point at its phase, and its reverse retraces it" {
  (shape, x) = each((WaveShape.smooth, 1.041505), (WaveShape.zigzag, 1.410425))
  cresting = Wave { ..wave, shape, phase: pi / 2.0 }
  upward = Comb { ..stroke, through: point(1, 2), pull: point(0, 10), wave: cresting }
  (start, end) = each((point(-4, 2), point(1, 12)), (point(1, 2), point(x, 2.820850)))
  expect carries(upward, start, end)
  expect carries(upward.reversed(), end, start)
}

test "a drop is found where a wavy stroke took it" {
  bath = Bath.of([drop(0, 0, 1, 7), :comb(stroke)])
  expect bath.ink_at(point(10, 5)) == 7
  expect bath.origin(point(10, 5)).drop == 0
  expect is_near(bath.origin(point(10, 5)).point, point(0, 0))
  expect bath.ink_at(each(point(10, 0), point(0, 0))) is none
}

test "a wave with a bad number is refused, even if it has no sway" {
  sway = each(5.0, 0.0)
  (bad, field): (Wave, Field) = each(
    (Wave { ..wave, sway: -1 }, :sway),
    (Wave { ..wave, sway: F64.nan() }, :sway),
    (Wave { ..wave, sway, wavelength: 0 }, :wavelength),
    (Wave { ..wave, sway, phase: F64.nan() }, :phase),
    (Wave { ..wave, sway, phase: 2e15 }, :phase),
  )

  _ = Bath.of([drop(0, 0, 1, 7), :comb(Comb { ..stroke, wave: bad })]) catch e {
    expect e == BadAction { index: 1, field }
    return
  }

  panic("the wave was accepted")
}

test "a sway of 0 gives exactly the straight comb's answers" {
  still = Wave { shape: each(WaveShape.all), sway: 0, wavelength: each(40.0, 1e-50), phase: 1 }
  wavy = Bath.of([drop(0, 0, 10, 7), :comb(Comb { ..stroke, wave: still })])
  straight = Bath.of([drop(0, 0, 10, 7), :comb(Comb { ..stroke, wave: none })])
  expect wavy.outlines(0.01) == straight.outlines(0.01)
  expect wavy.carry(point(3, 4)) == straight.carry(point(3, 4))
  expect wavy.origin(point(3, 4)) == straight.origin(point(3, 4))
}

test "a wavy stroke of no length moves nothing" {
  idle = Comb { ..stroke, pull: point(0, 0) }
  expect Bath<Int>.of([:comb(idle)]).carry(point(3, 4)) == point(3, 4)
  expect Bath.of([drop(0, 0, 10, 7), :comb(idle)]).outlines(0.01)
    == Bath.of([drop(0, 0, 10, 7)]).outlines(0.01)
}

test "the largest phase gives the same path as what's left of it after whole turns" {
  shape = each(WaveShape.all)
  huge = Comb { ..stroke, wave: Wave { ..wave, shape, phase: 1e15 } }
  small = Comb { ..stroke, wave: Wave { ..wave, shape, phase: 2.1096981170701126 } }
  expect carries(huge, on_path(small, 3, 0), on_path(small, 13, 0))
}

test "a wave keeps its shape however many waves away its through point is" {
  far = Comb { ..stroke, through: point(40.0 * F64(2).powi(each(40, 70)), 0) }
  expect carries(far, on_path(stroke, 3.3, 0), on_path(stroke, 13.3, 0))
}

fn any_wavy_comb(edit rng: random.Rng) -> Comb {
  Comb {
    through: any_point(edit rng),
    pull: from_polar(point(0, 0), between(edit rng, 0.01, 9), between(edit rng, 0, 7)),
    reach: between(edit rng, -3, 1).exp(),
    teeth: 1 + rng.below(6),
    spacing: between(edit rng, 0.1, 2),
    wave: any_wave(edit rng),
  }
}

test "ink under a tooth stays on its path, and advances by the whole pull" (seed: u64) {
  var rng = random.new(seed)
  comb = any_wavy_comb(edit rng)
  bath = Bath<Int>.of([:comb(comb)])
  for tooth in 0..comb.teeth {
    offset = (F64(tooth) - F64(comb.teeth - 1) / 2.0) * comb.spacing
    along = between(edit rng, -20, 20)
    end = bath.carry(on_path(comb, along, offset))
    expect is_near(end, on_path(comb, along + comb.pull.length(), offset), 1e-9)
  }
}

test "a wavy stroke's reverse puts the ink back, whatever its phase" (seed: u64) {
  var rng = random.new(seed)
  phase = between(edit rng, -1, 1) * F64(10).powi(rng.below(16))
  comb = Comb { ..any_wavy_comb(edit rng), wave: Wave { ..any_wave(edit rng), phase } }
  start = any_point(edit rng)

  // In one bath, neither would be worked out.
  (there, back) = (Bath<Int>.of([:comb(comb)]), Bath<Int>.of([:comb(comb.reversed())]))
  expect is_near(back.carry(there.carry(start)), start, 1e-9)
  expect comb.reversed().reversed() == comb
}
