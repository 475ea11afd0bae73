// The spans that an outline is made of.

import random
import ./actions { Action, Comb, Drop, Swirl, Wave, WaveShape }

// None of these is taken back, even if it's followed by its reverse.
fn standing(deformations: [Deformation]) -> List<Move> {
  deformations.map(deformation => Move { deformation })
}

const some_actions: List<Action<Int>> = [
  :drop(Drop { center: vec2(1.0, 0.0), radius: 1, ink: 0 }),
  :comb(Comb { through: vec2(0.0, 0.0), pull: vec2(1.0, 1.0), reach: 1e-30, teeth: 9, spacing: 1 }),
  :swirl(Swirl { center: vec2(0.0, 1.0), angle: 1, reach: 1, radius: 1 }),
]

// If one could be left with actions ahead of it, it might be halved until the budget ran out.
test "a span with no float between its ends is always moved on, wherever it is" (seed: u64) {
  var rng = random.new(seed)
  deformations = List.filled_by(3, _ => Deformation.of(some_actions[rng.below(3)]))
  start = vec2(rng.float() - 0.5, rng.float() - 0.5) * F64(10).powi(rng.below(60) - 20)
  end = start.map(x => x.nextafter(F64.infinity()))
  span = Tracer(standing(deformations), 1).advance(Span { start, end, stage: 0, pivot: none })
  expect span.stage == 3 or (span.at(0.5) != span.start and span.at(0.5) != span.end)
}

test "moving a span on changes its shape by no more than rounding does" (seed: u64) {
  var rng = random.new(seed)
  (center, reach) = (vec2(1.0, 0.0), F64(10).pow(-6.0 * rng.float()))
  wave = Wave { shape: each(WaveShape.all), sway: reach / 100.0, wavelength: reach / 100.0 }
  deformation = Deformation.of<Int>(
    each(
      :drop(Drop { center, radius: reach, ink: 0 }),
      :comb(Comb { through: center, pull: vec2(0.0, reach), reach }),
      :comb(Comb { through: center, pull: vec2(0.0, reach), reach, wave }),
      :swirl(Swirl { center, angle: 1000, reach }),
    )
  )

  start = center + vec2(rng.float(), rng.float()) * reach
  end = start + vec2(rng.float(), rng.float()) * F64(10).pow(-4.0 - 8.0 * rng.float())
  line = Span { start, end, stage: 0, pivot: none }
  span = Tracer(standing([deformation]), 1).advance(line)
  if span.stage == 0 { return }

  // An arc is the same arc, however its points are spread along it.
  (found, expected) = (span.at(0.5), deformation.apply(line.at(0.5)))
  error = if span.pivot is some(pivot) {
    ((found - pivot).length() - (expected - pivot).length()).abs()
  } else {
    (found - expected).length()
  }

  expect error <= 1e-14 * deformation.steepness()
}

test "an arc whose ends are at different distances from its pivot runs evenly between them" {
  arc = Span { start: vec2(3.0, 1.0), end: vec2(1.0, 5.0), stage: 0, pivot: vec2(1.0, 1.0) }
  (fraction, expected) = each(
    (0.0, arc.start),
    (1.0 / 3.0, vec2(1.0 + F64(3).sqrt() * 4.0 / 3.0, 1.0 + 4.0 / 3.0)),
    (1.0, arc.end),
  )
  expect (arc.at(fraction) - expected).length() < 1e-12
}

// Its samples are whole waves apart, so nothing about them gives the waves away.
test "a span is only an edge if the waves that it skips are too small to show" (seed: u64) {
  var rng = random.new(seed)
  sway = F64(10).pow(-2.0 - 7.0 * rng.float())
  wave = Wave { shape: each(WaveShape.all), sway, wavelength: 0.1, phase: 7.0 * rng.float() }
  reach = F64(10).pow(-4.0 * rng.float())
  through = vec2(0.0, sway + 15.0 * reach * rng.float())

  // A stroke that runs beside the span magnifies its ripples a thousand times.
  beside = Comb { through: vec2(0.0, -1e-3), pull: vec2(each(0.0, 3.0), 0.0), reach: 1e-3 }
  combs = [Comb { through, pull: vec2(0.05, 0.0), reach, wave }, beside]
  deformations = combs.map(comb => Deformation.of<Int>(:comb(comb)))
  span = Span { start: vec2(0.0, 0.0), end: vec2(0.7, 0.0), stage: 0, pivot: none }
  curve = Tracer(standing(deformations), 1).carry(span) else return

  var worst = 0.0
  for step in 0..100 {
    fraction = F64(step) / 100.0
    end = deformations[1].apply(deformations[0].apply(span.at(fraction)))
    worst = max(worst, (end - curve.samples.first().mix(curve.samples.get(7), fraction)).length())
  }

  // Any less than this is rounding. README.md allows 1.2 tolerances between the measured places.
  if worst > 1e-12 { expect not curve.is_straight(worst / 1.2) }
}

test "a skipped wave that reaches a later tooth is measured with all of that tooth's pull" {
  wave = Wave { shape: :zigzag, sway: 0.00576087, wavelength: 0.1, phase: 0.722397 }
  wavy = Comb { through: vec2(0.0, 0.00646237), pull: vec2(0.05, 0.0), reach: 0.00421275, wave }
  beside = Comb { through: vec2(0.0, -1e-3), pull: vec2(3.0, 0.0), reach: 1e-3 }
  span = Span { start: vec2(0.0, 0.0), end: vec2(0.7, 0.0), stage: 0, pivot: none }

  // The true edge strays by 2.68.
  expect worst_error([wavy, beside], span) >= 2.68
}

// Each of a span's corners goes through every later action, so tracing would take time in
// proportion to the square of the strokes if they all left some. A zigzag isn't tried, since its
// turns run right across the bath.
test "strokes that pass a span by leave it few corners, however many there are" (seed: u64) {
  var rng = random.new(seed)
  strokes = List.filled_by(1 + rng.below(200), _ => {
    bearing = 7.0 * rng.float()
    aside = vec2(bearing.cos(), bearing.sin())
    wavelength = F64(10).pow(1.0 - 5.0 * rng.float())
    wave = Wave { shape: :smooth, sway: wavelength * rng.float() / 10.0, wavelength }
    comb = Comb {
      through: aside * (15.0 + 10.0 * rng.float()),
      pull: aside.perpendicular(),
      reach: 1,
    }

    Deformation.of<Int>(match rng.below(4) {
      0 => :comb(comb)
      1 => :swirl(Swirl { center: comb.through, angle: 1, reach: 1, radius: 1 })
      else => :comb(Comb { ..comb, wave })
    })
  })

  span = Span { start: vec2(0.0, 0.0), end: vec2(rng.float(), rng.float()), stage: 0, pivot: none }
  expect Tracer(standing(strokes), 1).carry(span) is some(curve)
    and corners_and_crests(curve).size <= 32
}

// Returns each of them, with its fraction of the way along the curve.
fn corners_and_crests(curve: Curve) -> List<(Point, F64)> {
  var places = curve.details.corners.map(corner => (corner.point, corner.fraction))
  ripples = curve.details.ripples else return places
  for i in 0..sample_count {
    places += ripples.crests(i).map(crest => (crest, F64(i) / 7.0))
  }

  places
}

// Returns the furthest that a span's corners and crests end up from its edge.
fn worst_error(combs: [Comb], span: Span) -> F64 {
  deformations = combs.map(comb => Deformation.of<Int>(:comb(comb)))
  curve =
    Tracer(standing(deformations), 1).carry(span) else panic("the strokes are too broad to slip by")
  (start, end) = (curve.samples.first(), curve.samples.get(7))
  corners_and_crests(curve).map(((at, fraction)) => (at - start.mix(end, fraction)).length()).max()
    else 0.0
}

test "no stroke's ripple is lost among the others, however they're stretched" (seed: u64) {
  var rng = random.new(seed)
  combs = List.filled_by(12, _ => {
    bearing = 7.0 * rng.float()
    forward = vec2(bearing.cos(), bearing.sin())

    // It shears all the ink near the span evenly, by up to 3.
    comb = Comb {
      through: forward.perpendicular() * 1e12,
      pull: forward * 8e12 * rng.float(),
      reach: 1e12,
    }

    wave = Wave { shape: :smooth, sway: F64(10).pow(-2.0 * rng.float()), wavelength: 1e-3 }
    if rng.below(3) == 0 { comb } else { Comb { ..comb, wave } }
  })

  span = Span { start: vec2(0.0, 0.0), end: vec2(1e3, 0.0), stage: 0, pivot: none }
  together = worst_error(combs, span)
  for i, comb in combs {
    var alone = combs.map(other => Comb { ..other, wave: none })
    alone[i] = comb

    // An ellipse reaches up to √2 times as far as its arms.
    expect worst_error(alone, span) <= 1.5 * together
  }
}
