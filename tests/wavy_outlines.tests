// The outlines that a wavy comb leaves.

import marbling { Action, Bath, Comb, Point, Wave, WaveShape, point }
import math { pi }
import random
import ./helpers { drop, leeway, stylus }
import ./model { between, from_polar, moved_by_all }
import ./polygons { area, distance_to_edge, perimeter }
import ./true_edges { ends_near_outline, stray_point }

test "a drop is traced through forty waves, keeps its area, and can run out of points" {
  wave = Wave { shape: each(WaveShape.all), sway: 1, wavelength: 1 }
  comb = Comb { through: point(0, 0), pull: point(40, 0), reach: 2, wave }
  actions = [drop(0, 0, 10, 7), :comb(comb)]
  [outline] = Bath.of(actions).outlines(0.01) else panic("there's one drop")
  expect area(outline.points).is_near(100.0 * pi, 0.001 * perimeter(outline.points))
  expect stray_point(actions, 0.01) is none
  expect Bath.of(actions).outlines(0.01, max_points: 50) fails :out_of_points(0)
}

// A unit drop has 32 edges at a tolerance of 0.01. The first runs up from the x axis.
const edge_angle = pi / 16.0
const first_edge = from_polar(point(0, 0), 1, edge_angle) - point(1, 0)

fn is_first_edge_outlined(strokes: [Action<Int>]) -> Bool {
  outline = Bath.of([drop(0, 0, 1, 0)] + strokes).outlines(0.01)[0].points
  starts = List.filled_by(101, i => from_polar(point(0, 0), 1, edge_angle * F64(i) / 101.0))
  starts.all(start => distance_to_edge(outline, moved_by_all(strokes, start)) <= leeway * 0.01)
}

test "waves are traced where an edge's samples start whole waves apart" {
  waves = each(1.0, 7.0, 14.0)
  wave = Wave { shape: each(WaveShape.all), sway: 0.015, wavelength: first_edge.length() / waves }
  comb = Comb { through: point(1, 0), pull: first_edge / waves / 2.0, reach: 1e6, wave }
  expect is_first_edge_outlined([:comb(comb)])
}

test "waves are traced where an edge's samples end whole waves apart" {
  // The stroke runs across the edge, and shears it by ten times its length.
  wavelength = 10.0 * first_edge.length() / 7.0
  wave = Wave { shape: each(WaveShape.all), sway: 0.03, wavelength, phase: pi / 2.0 }
  pull = first_edge.perpendicular() * 1e5
  comb = Comb { through: point(1, 0), pull, reach: pull.length() / 10.0, wave }
  expect is_first_edge_outlined([:comb(comb)])
}

// Three of these, a hair apart, cancel everywhere but on the middle one's path.
test "a needle that's left on a wavy tooth's path is drawn out to its tip" {
  bearing = each(0.4, 1.1, 2.0)
  wave = Wave { shape: each(WaveShape.all), sway: 1, wavelength: 30 }
  start = from_polar(point(0, 0), 1, bearing)
  strokes = [(-1e-3, -100.0), (0.0, 200.0), (1e-3, -100.0)].map(((offset, pull)) => {
    Action<Int>.comb(Comb {
      through: start + point(offset, 0),
      pull: point(0, pull),
      reach: 1,
      wave,
    })
  })

  expect moved_by_all(strokes, start).length() > 1.05
  expect ends_near_outline(strokes, start, 0.01)
}

// Returns zigzags that cancel, except in the ink that starts or ends within a hair of a turn. The
// ink at `start` is `lead` short of one, and is carried a tenth of a wave.
fn needle_at_turn(start: Point, forward: Point, lead: F64, hair: F64) -> List<Action<Int>> {
  var strokes = List<Action<Int>>()
  for (offset, strength) in [(-hair, 1.0), (0.0, -2.0), (hair, 1.0)] {
    phase = (pi / 2.0).copysign(strength)
    wave = Wave { shape: :zigzag, sway: 10.0 * strength.abs() / hair, wavelength: 100, phase }
    comb = Comb { through: start + forward * (lead + offset), pull: forward * 10.0, reach: 1e30 }
    strokes.push(:comb(Comb { ..comb, wave }))
    strokes.push(:comb(comb.reversed()))
  }

  strokes
}

test "a corner is measured in ink that starts on a zigzag's turn, or ends on one" {
  bearing = each(0.9, 1.3, 2.0)
  start = from_polar(point(0, 0), 1, bearing)
  strokes = needle_at_turn(start, point(1, 0), lead: each(0.0, 10.0), hair: 1e-3)
  expect (moved_by_all(strokes, start).length() - 1.0).abs() > 0.1
  expect ends_near_outline(strokes, start, 0.01)
}

test "a corner is measured in a rim that only grazes a zigzag's turn" {
  start = from_polar(point(0, 0), 1, 0.3)
  outward = from_polar(point(0, 0), 1, 0.28)
  strokes = needle_at_turn(start, outward, lead: each(0.0, 10.0), hair: 5e-4)
  expect moved_by_all(strokes, start).length() > 1.2
  expect ends_near_outline(strokes, start, 0.1)
}

// Whether a stroke leaves a drop of radius 10 with no more than twice its points.
fn spends_little(comb: Comb) -> Bool {
  alone = Bath.of([drop(0, 0, 10, 7)]).outlines(0.01)[0].points.size
  Bath.of([drop(0, 0, 10, 7), :comb(comb)]).outlines(0.01)[0].points.size <= 2 * alone
}

test "a stroke that's too far off to move an outline spends no points on its waves" {
  (y, sway) = each((100.0, 1.0), (30.0, 1.0), (100.0, 65.0))
  wave = Wave { shape: each(WaveShape.all), sway, wavelength: sway * each(0.001, 0.03, 1.0) }
  expect spends_little(Comb { through: point(0, y), pull: point(5, 0), reach: 1, wave })
}

test "a stroke whose teeth pass far to each side spends no points on its waves" {
  wave = Wave { shape: each(WaveShape.all), sway: 1, wavelength: 0.001 }
  fork = Comb { through: point(0, 0), pull: point(3, 4), reach: 1, teeth: 2, spacing: 80, wave }
  expect spends_little(fork)
}

test "a stroke whose sway is far too slight to show spends no points on its waves" {
  wave = Wave { shape: each(WaveShape.all), sway: each(1e-7, 1e-50), wavelength: 1e-7 }
  through = point(0, each(3.0, 10.0))
  expect spends_little(Comb { through, pull: point(1, 0), reach: 2, wave })
}

test "faint waves are traced where a later stroke makes them show" {
  // These ripple the rim by a fiftieth of the tolerance, and the stylus magnifies that 200 times.
  wave = Wave { shape: each(WaveShape.all), sway: 1e-5, wavelength: edge_angle / 256.0 / 7.0 }
  faint = Comb { through: point(0, 0), pull: point(0, wave.wavelength / 2.0), reach: 1e6, wave }
  strokes: List<Action<Int>> = [:comb(faint), stylus(1.0001, 0.05, 1e-4)]
  expect stray_point([drop(0, 0, 1, 0)] + strokes, 0.001) is none
}

test "waves are traced wherever they show, however far off or slight they are" (seed: u64) {
  var rng = random.new(seed)
  wavelength = first_edge.length() / F64(1 + rng.below(21))
  wave = Wave { shape: each(WaveShape.all), sway: between(edit rng, -8, -2).exp(), wavelength }
  reach = between(edit rng, -4, 0).exp()
  outward = from_polar(point(0, 0), 1, edge_angle / 2.0)
  through = outward * (1.0 + wave.sway + reach * between(edit rng, 0, 8))
  comb = Comb { through, pull: first_edge, reach, wave }
  expect is_first_edge_outlined([:comb(comb)])
}

test "a far-off wave spends no points between drops that land on each other's rims" {
  wave = Wave { shape: each(WaveShape.all), sway: 1, wavelength: 0.001 }
  far: Action<Int> = :comb(Comb { through: point(0, 100), pull: point(5, 0), reach: 1, wave })
  actions = [drop(0, 0, 1, 0), far, drop(1, 0, 1, 1), far, drop(1, -1, 1, 2)]
  expect Bath.of(actions).outlines(0.01, max_points: 500) succeeds
}
