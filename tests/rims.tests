// The corners, needles and spirals that an outline could miss between its samples.

import marbling { Action, Bath, Comb, Point, Swirl, point }
import math { pi }
import random
import ./helpers { drop, leeway, stylus }
import ./model { any_stroke, between, from_polar, moved_by_all, straight_or_waved }
import ./polygons { distance_to_edge, edges_of }
import ./true_edges { ends_near_outline, stray_point }

// This was 1.71 tolerances out when only the evenly spaced samples were measured.
test "a corner between two samples isn't cut off where a swirl's bend hides it" {
  actions = [
    drop(0, 0, 10, 0),
    :swirl(Swirl {
      center: point(1.8644, -12.9515),
      angle: -3.0744,
      reach: 0.3669,
      radius: 7.4854,
    }),
    :comb(Comb {
      through: point(-2.3426, 4.2869),
      pull: point(5.2962, 24.2545),
      reach: 5.6986,
      teeth: 3,
      spacing: 2.0181,
    }),
  ]

  tip = moved_by_all(actions[1..], from_polar(point(0, 0), 10, 1.474605))
  expect distance_to_edge(Bath.of(actions).outlines(0.05)[0].points, tip) <= 0.05
  expect stray_point(actions, 0.05) is none
}

const hair = 1e-3

// The offsets and strengths of three strokes, whose pulls add up to nearly nothing everywhere but
// on the middle one's line.
const needle_strokes: List<(F64, F64)> = [(-hair, 1.0), (0.0, -2.0), (hair, 1.0)]

test "a needle that's left by combs which nearly cancel is drawn out to its tip" {
  teeth = each(1, 2, 3)
  tooth = each(0..teeth)
  x = each(0.1, 0.33, 0.8)
  middle = x + (F64(teeth - 1) / 2.0 - F64(tooth)) * 3.0

  var actions: List<Action<Int>> = [drop(0, 0, 1, 0)]
  for (offset, strength) in needle_strokes {
    through = point(middle + offset, 0)
    actions.push(:comb(Comb {
      through,
      pull: point(0, strength * 100.0),
      reach: 1,
      teeth,
      spacing: 3,
    }))
  }

  tip = moved_by_all(actions[1..], point(x, (1.0 - x * x).sqrt()))
  expect tip.length() < 0.95
  expect distance_to_edge(Bath.of(actions).outlines(0.01)[0].points, tip) <= leeway * 0.01
}

test "a needle that's left by swirls which nearly cancel is drawn out to its tip" {
  // The rim enters the swirls' circle at one of these, and leaves it at the other.
  bearing = each(0.4, 1.1, 2.0) * each(1.0, -1.0)
  center = point(2, 0)
  start = from_polar(point(0, 0), 1, bearing)

  var actions: List<Action<Int>> = [drop(0, 0, 1, 0)]
  for (offset, strength) in needle_strokes {
    radius = (start - center).length() + offset
    actions.push(:swirl(Swirl { center, angle: strength * 50.0, reach: 1, radius }))
  }

  tip = moved_by_all(actions[1..], start)
  expect (tip.length() - 1.0).abs() > 0.05
  expect distance_to_edge(Bath.of(actions).outlines(0.01)[0].points, tip) <= leeway * 0.01
}

// Returns combs that cancel except within `gap` of a line, and shift what's on it by about
// `needle`.
fn needle_along(through: Point, needle: Point, gap: F64) -> List<Action<Int>> {
  List.filled_by(3, i => :comb(Comb {
    through: through + needle.perpendicular() / needle.length() * gap * F64(i - 1),
    pull: needle * (needle_strokes[i].1 / (-2.0 * gap)),
    reach: 1,
  }))
}

test "a needle is drawn out of a rim that grazes a tooth between two samples" {
  start = from_polar(point(0, 0), 1, 0.314)
  along = from_polar(point(0, 0), 1, 0.3).perpendicular()
  expect ends_near_outline(needle_along(start, along, 5e-5), start, 0.1)
}

test "a needle is drawn out of a corner that pokes across a tooth between two samples" {
  x = F64(each(1..9)) / 10.0
  start = from_polar(point(0, 0), 1, (x + 5e-5).acos())
  first = [stylus(x, 1, 0.1)]
  strokes = first + needle_along(moved_by_all(first, start), point(0.5, 0), 2e-4)
  expect ends_near_outline(strokes, start, 0.05)
}

test "a needle that's shorter than the tolerance is still caught by a fine tooth" {
  outward = from_polar(point(0, 0), 1, 0.3)
  start = from_polar(point(0, 0), 1, 0.3002)
  first = needle_along(outward, outward * 0.02, hair)
  fine = Comb { through: moved_by_all(first, start), pull: outward.perpendicular(), reach: 1e-6 }
  expect ends_near_outline(first + [:comb(fine)], start, 0.1)
}

// It never crosses the rim, so there's no corner to give it away.
test "a fine stroke that just misses a rim still draws a needle out of it" {
  reach = 1e-8
  outward = from_polar(point(0, 0), 1, F64(each(1..10)) * 0.17)
  comb = Comb { through: outward * (1.0 + reach), pull: outward.perpendicular(), reach }
  stroke: Action<Int> = each(
    :comb(comb),
    :comb(Comb { ..comb, through: outward * (4.0 + reach), teeth: 3, spacing: 3 }),
    :swirl(Swirl { center: outward * (3.0 + reach), angle: 0.5, reach, radius: 2 }),
  )

  tip = moved_by_all([stroke], outward)
  expect tip.length() > 1.05
  outline = Bath.of([drop(0, 0, 1, 0), stroke]).outlines(0.01)[0].points
  expect distance_to_edge(outline, tip) <= leeway * 0.01
}

// The pulls of such teeth blend into a shallow ripple, which a few samples could all miss.
test "teeth that are closer together than their reach each leave their ripple" {
  spacing = F64(each(5..12)) / 100.0
  comb = Comb { through: point(0, 0), pull: point(0, 3), reach: 0.4, teeth: 99, spacing }
  actions = [drop(0, 0, 1, 0), :comb(comb)]
  expect stray_point(actions, spacing * spacing) is none

  // Even where the ripple is within the tolerance, no edge reaches across three teeth.
  outline = Bath.of(actions).outlines(F64.infinity())[0].points
  for edge in edges_of(outline) { expect (edge.end.x - edge.start.x).abs() < 2.0 * spacing }
}

// This was 2.6 tolerances out, since the samples of one span were each a whole turn from the next.
test "a tight spiral doesn't pass for a straight edge" {
  vortex = Swirl {
    center: point(-0.2679, 0.17785),
    angle: 22548.6 * each(1.0, -1.0),
    reach: 30.8526,
  }

  expect stray_point([drop(0, 0, 0.30675, 0), :swirl(vortex)], 0.0347) is none
}

test "every turn of a spiral is traced, however coarse the tolerance" {
  // The drop reaches from 1 to 3 away from the vortex, and both of its sides are wound up.
  angle = each(500.0, -2000.0)
  turns = 2.0 * angle.abs() * (F64(-0.1).exp() - F64(-0.3).exp()) / (2.0 * pi)
  bath = Bath.of([drop(2, 0, 1, 0), :swirl(Swirl { center: point(0, 0), angle, reach: 10 })])
  expect F64(bath.outlines(F64.infinity())[0].points.size) >= turns
}

test "a swirl that runs along a rim leaves no corners in it" {
  along = Swirl { center: point(0, 0), angle: 1, reach: 1e-4, radius: 1 }
  expect Bath.of([drop(0, 0, 1, 0), :swirl(along)]).outlines(0.01)[0].points.size == 32
}

test "no part of a rim strays from its outline, whatever the strokes" (seed: u64) {
  var rng = random.new(seed)
  actions = [drop(0, 0, 1.5, 0), any_stroke(edit rng), any_stroke(edit rng), any_stroke(edit rng)]
  expect stray_point(straight_or_waved(seed, actions), between(edit rng, 0.01, 0.05)) is none
}

// Returns swirls that cancel except within `gap` of a circle, and turn what's on it by about
// `angle`.
fn needle_around(center: Point, through: Point, angle: F64, gap: F64) -> List<Action<Int>> {
  reach = 0.02  // A longer one needs larger angles, and so many more turns to be traced.
  List.filled_by(3, i => :swirl(Swirl {
    center,
    angle: angle * reach * needle_strokes[i].1 / (-2.0 * gap),
    reach,
    radius: (through - center).length() + gap * F64(i - 1),
  }))
}

test "a needle is drawn out of any edge that reaches a stroke's path, however barely" (seed: u64) {
  var rng = random.new(seed)
  bearing = between(edit rng, 0, 7)
  outward = from_polar(point(0, 0), 1, bearing)

  // What reaches furthest that way is the smooth rim, a corner, or the tip of a thin needle.
  reach = between(edit rng, -4, 0).exp()
  corner = Comb { through: outward, pull: outward * between(edit rng, 0.01, 0.5), reach }
  first: List<Action<Int>> = each([], [:comb(corner)], needle_along(outward, outward * 0.02, hair))

  // The path runs across that, through a point of the edge that's just beside it.
  start = from_polar(point(0, 0), 1, bearing + between(edit rng, -9, -4).exp())
  at = moved_by_all(first, start)
  depth = (moved_by_all(first, outward) - at).dot(outward)
  gap = max(depth * between(edit rng, 0.1, 1), 1e-5)
  var strokes = each(
    needle_along(at, outward.perpendicular(), gap),
    needle_around(at + outward * 2.0, at, 0.5, gap),
    needle_around(at - outward * 3.0, at, 0.3, gap),
  )

  rng.shuffle(edit strokes)
  expect ends_near_outline(first + strokes, start, between(edit rng, 0.03, 0.1))
}
