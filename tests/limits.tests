// The limits on an action's numbers, at their very edges.

import marbling { Action, BadAction, Bath, Comb, Field, Point, Swirl, Wave, WaveShape, point }
import ./helpers { drop, refusal }

const comb = Comb { through: point(0, 0), pull: point(0, 1), reach: 1, teeth: 2, spacing: 1 }
const swirl = Swirl { center: point(0, 0), angle: 1, reach: 1, radius: 1 }
const wave = Wave { shape: :smooth, sway: 1, wavelength: 1 }

fn further_from_zero(x: F64) -> F64 { F64.from_bits(x.bits() + 1) }

fn nearer_to_zero(x: F64) -> F64 { F64.from_bits(x.bits() - 1) }

// Each field that holds a length, and an action that has this one there.
fn with_length(length: F64) -> List<(Field, Action<Int>)> {
  [
    (:radius, drop(0, 0, length, 0)),
    (:reach, :comb(Comb { ..comb, reach: length })),
    (:spacing, :comb(Comb { ..comb, spacing: length })),
    (:sway, :comb(Comb { ..comb, wave: Wave { ..wave, sway: length } })),
    (:wavelength, :comb(Comb { ..comb, wave: Wave { ..wave, wavelength: length } })),
    (:reach, :swirl(Swirl { ..swirl, reach: length })),
    (:radius, :swirl(Swirl { ..swirl, radius: length })),
  ]
}

fn with_coordinates(at: Point) -> List<(Field, Action<Int>)> {
  [
    (:center, drop(at.x, at.y, 1, 0)),
    (:through, :comb(Comb { ..comb, through: at })),
    (:pull, :comb(Comb { ..comb, pull: at })),
    (:center, :swirl(Swirl { ..swirl, center: at })),
  ]
}

test "a length can be 1e-50 or 1e50, and not one float beyond" {
  (edge, beyond) = each((1e-50, nearer_to_zero(1e-50)), (1e50, further_from_zero(1e50)))
  for (_, action) in with_length(edge) { expect refusal(action) is none }
  for (field, action) in with_length(beyond) { expect refusal(action) == field }
}

test "a coordinate can be -1e50 or 1e50, and not one float beyond" {
  axis = each(point(1, 0), point(0, 1)) * each(1.0, -1.0)
  for (_, action) in with_coordinates(axis * 1e50) { expect refusal(action) is none }
  for (field, action) in with_coordinates(axis * further_from_zero(1e50)) {
    expect refusal(action) == field
  }
}

test "an angle can be -1e15 or 1e15, and not one float beyond" {
  angle = each(1e15, -1e15)
  expect refusal(:swirl(Swirl { ..swirl, angle })) is none
  expect refusal(:swirl(Swirl { ..swirl, angle: further_from_zero(angle) })) == :angle
}

test "a phase has the limits of an angle" {
  phase = each(1e15, -1e15)
  expect refusal(:comb(Comb { ..comb, wave: Wave { ..wave, phase } })) is none

  beyond = Wave { ..wave, phase: further_from_zero(phase) }
  expect refusal(:comb(Comb { ..comb, wave: beyond })) == :phase
}

test "a refusal names the field, and gives the limits that are enforced" {
  expect Field.all.map(field => "{BadAction { index: 2, field }}") == [
    "action 2's center needs coordinates from -1e50 to 1e50",
    "action 2's radius needs a length from 1e-50 to 1e50, or 0 for a swirl",
    "action 2's through needs coordinates from -1e50 to 1e50",
    "action 2's pull needs coordinates from -1e50 to 1e50",
    "action 2's reach needs a length from 1e-50 to 1e50",
    "action 2's teeth needs a count of at least 1",
    "action 2's spacing needs a length from 1e-50 to 1e50",
    "action 2's angle needs a number from -1e15 to 1e15",
    "action 2's sway needs a length from 1e-50 to 1e50, or 0",
    "action 2's wavelength needs a length from 1e-50 to 1e50",
    "action 2's phase needs a number from -1e15 to 1e15",
  ]
}

test "a single tooth's spacing is ignored" {
  spacing = each(F64.nan(), F64.infinity(), -1.0, 1e-300)
  odd = Bath.of([drop(0, 0, 1, 0), :comb(Comb { ..comb, teeth: 1, spacing })])
  plain = Bath.of([drop(0, 0, 1, 0), :comb(Comb { ..comb, teeth: 1, spacing: 0 })])
  expect odd.outlines(0.01) == plain.outlines(0.01)
}

test "of two bad actions, the first is reported" {
  actions = [drop(0, 0, 1, 0), :comb(Comb { ..comb, teeth: -1 }), drop(0, 0, 0, 1)]
  expect Bath.of(actions) fails BadAction { index: 1, field: :teeth }
}

fn extreme_waves() -> List<Wave> {
  var waves = List<Wave>()
  for shape in WaveShape.all {
    for sway in [1e-50, 1e50] {
      for wavelength in [1e-50, 1e50] { waves.push(Wave { shape, sway, wavelength, phase: 1e15 }) }
    }
  }

  waves
}

// Every way to put an action's numbers at their limits, in and around one place.
fn extreme_actions(at: Point) -> List<Action<Int>> {
  var actions = List<Action<Int>>()
  for length in [1e-50, 1e50] {
    actions.push(drop(at.x, at.y, length, 0))
    for reach in [1e-50, 1e50] {
      for pull in [point(0, 0), point(5e-324, 5e-324), point(1e50, -1e50)] {
        for teeth in [1, 2, Int.max_value()] {
          straight = Comb { through: at, pull, reach, teeth, spacing: length }
          actions.push(:comb(straight))
          for extreme in extreme_waves() { actions.push(:comb(Comb { ..straight, wave: extreme })) }
        }
      }

      for radius in [0.0, length] {
        actions.push(:swirl(Swirl { center: at, angle: -1e15, reach, radius }))
      }
    }
  }

  actions
}

const extreme_points = [
  point(0, 0),
  point(1e-105, 0),
  point(1e-100, 0),
  point(0, 1e-50),
  point(-1e50, 1e50),
]

test "nothing overflows within the limits" {
  start = each(extreme_points)
  for action in extreme_actions(each(point(0, 0), point(1e50, -1e50))) {
    bath = Bath.of([action, action])
    expect bath.carry(start).is_finite()
    expect bath.origin(start).point.is_finite()
  }
}

test "an outline is finite within the limits, or else its budget runs out" {
  radius = each(1e-50, 1e50)
  for action in extreme_actions(each(point(0, 0), point(1e50, -1e50))) {
    bath = Bath.of([drop(0, 0, radius, 0), action])
    outlines = bath.outlines(F64.infinity(), max_points: 1000) catch :out_of_points(_) { continue }
    expect outlines.all(outline => outline.points.all(at => at.is_finite()))
  }
}

test "a point that isn't finite is bare after any action" {
  bad = each(F64.nan(), F64.infinity(), -F64.infinity())
  at = each(point(bad, 0), point(0, bad), point(bad, bad))
  for action in extreme_actions(point(0, 0)) {
    expect Bath.of([drop(0, 0, 1e50, 0), action]).ink_at(at) is none
  }
}
