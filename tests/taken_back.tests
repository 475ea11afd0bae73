// Strokes that are taken back, by drawing their reverses from last to first.

import marbling { Action, Bath, Comb, Origin, Point, Swirl, Wave, point }
import random
import ./helpers { drop, is_near, stylus }
import ./model {
  any_actions, any_point, any_stroke, between, from_polar, moved_by_all, straight_or_waved,
}

const unit_drop = drop(0, 0, 1, 7)

fn and_back(strokes: [Action<Int>]) -> List<Action<Int>> {
  strokes + strokes.reversed().map(stroke => match stroke {
    :comb(comb) => Action<Int>.comb(comb.reversed())
    :swirl(swirl) => :swirl(swirl.reversed())
    :drop(_) => panic("a drop has no reverse")
  })
}

// One tooth, drawn around a square.
fn laps(count: Size, side: F64) -> List<Action<Int>> {
  corners = [point(0, 0), point(side, 0), point(side, side), point(0, side)]
  List.filled_by(4 * count, i => {
    :comb(Comb { through: corners[i % 4], pull: corners[(i + 1) % 4] - corners[i % 4], reach: 1 })
  })
}

fn is_unit_circle(outline: [Point]) -> Bool { outline.all(at => at.length().is_near(1, 0.012)) }

test "laps of a square that are taken back leave a drop round" {
  (count, side) = each((2, 30.0), (1, 1000.0), (1, 30.0), (2, 10.0))
  expect is_unit_circle(Bath.of([unit_drop] + and_back(laps(count, side))).outlines(0.01)[0].points)
}

test "strokes that are taken back don't raise the finest tolerance" {
  bath = Bath.of([unit_drop] + and_back(laps(3, 1e20)))
  expect is_unit_circle(bath.outlines(0.01)[0].points)
  expect bath.outlines(0) fails :tolerance_too_fine(finest) and finest == 1e-12
}

test "a reverse takes a stroke back whatever the numbers that a comb ignores" {
  actions = and_back(laps(1, 1000))
  unswayed = Wave { shape: :smooth, sway: 0, wavelength: 1 }
  reverses = actions[4..].map(action => {
    :comb(comb) = action else panic("a lap has only combs")
    Action<Int>.comb(Comb { ..comb, spacing: F64.nan(), wave: unswayed })
  })

  expect is_unit_circle(Bath.of([unit_drop] + actions[..4] + reverses).outlines(0.01)[0].points)
}

// Each stroke passes close by where the others have taken this point, and so magnifies their
// rounding there.
fn steep_pile(edit rng: random.Rng, start: Point) -> List<Action<Int>> {
  var strokes = List<Action<Int>>()
  for _ in 0..4 + rng.below(6) {
    aside = from_polar(point(0, 0), 1, between(edit rng, 0, 7))
    through = Bath.of(strokes).carry(start) + aside * between(edit rng, 0, 0.5)
    pull = between(edit rng, 3, 6).exp()
    strokes.push(
      if rng.below(4) == 0 {
        :swirl(Swirl { center: through + aside * pull, angle: 1, reach: 1, radius: pull })
      } else {
        :comb(Comb { through, pull: aside.perpendicular() * pull, reach: 1 })
      }
    )
  }

  strokes
}

test "any strokes that are taken back leave a drop round, however steep" (seed: u64) {
  var rng = random.new(seed)
  on_rim = from_polar(point(0, 0), 1, between(edit rng, 0, 7))
  strokes = straight_or_waved(seed, steep_pile(edit rng, on_rim))
  bath = Bath.of([unit_drop] + and_back(strokes))
  expect is_unit_circle(bath.outlines(0.01)[0].points)
  expect bath.ink_at(on_rim * 0.999999) == 7 and bath.ink_at(on_rim * 1.000001) is none
}

test "strokes that are taken back, anywhere in a pattern, leave all its ink in place" (seed: u64) {
  var rng = random.new(seed)
  plain = any_actions(edit rng)
  start = any_point(edit rng)

  // The second pile may land in the first, before that has been taken back.
  var actions = plain
  for _ in 0..2 {
    at = rng.below(actions.size + 1)
    pile = steep_pile(edit rng, Bath.of(actions[..at]).carry(start))
    actions = actions[..at] + and_back(pile) + actions[at..]
  }

  end = Bath.of(plain).carry(start)
  expect Bath.of(actions).carry(start) == end
  expect Bath.of(actions).origin(end).point == Bath.of(plain).origin(end).point
  expect Bath.of(actions).ink_at(end) == Bath.of(plain).ink_at(end)
}

test "strokes and reverses, in any order, move ink as the plain version does" (seed: u64) {
  var rng = random.new(seed)
  strokes = straight_or_waved(seed, [any_stroke(edit rng), any_stroke(edit rng)])
  choices = and_back(strokes) + [drop(0.3, 0.4, 1, 7)]
  actions = List.filled_by(7, _ => choices[rng.below(choices.size)])
  start = point(between(edit rng, -2, 2), between(edit rng, -2, 2))
  bath = Bath.of(actions)
  for first in 0..=actions.size {
    expect is_near(bath.carry(start, first), moved_by_all(actions[first..], start), 1e-7)
  }
}

const up = stylus(0, 3, 1)
const down = stylus(0, -3, 1)
const disc = drop(0, 0, 2, 7)

test "strokes that are taken back keep their indexes" {
  bath = Bath.of([up, down, disc])
  expect bath.origin(point(1, 0)) == Origin { drop: 2, point: point(1, 0) }
  expect bath.outlines(0.01, max_points: 3) fails :out_of_points(2)
}

test "a carry that starts between a stroke and its reverse is moved by the reverse" {
  (first, y) = each((0, 5.0), (1, 2.0), (2, 5.0))
  expect Bath.of([up, down]).carry(point(0, 5), first) == point(0, y)
}

test "a stroke that's taken back and drawn again counts once" {
  bath = Bath.of([disc, up, down, up])
  expect bath.outlines(0.01) == Bath.of([disc, up]).outlines(0.01)
  expect bath.ink_at(point(0, 4.9)) == 7 and bath.ink_at(point(0, 5.1)) is none
}

test "a stroke raises the finest tolerance if it's undone in half steps, or after a drop" {
  half_down = stylus(0, -1.5, 1)
  (actions, expected): (List<Action<Int>>, F64) = each(
    ([disc, up, down], 2e-12),
    ([disc, up, half_down, half_down], 1.2e-11),
    ([disc, up, drop(0, 0, 1, 8), down], 1.2e-11),
  )

  expect Bath.of(actions).outlines(0) fails :tolerance_too_fine(finest) and finest == expected
}
