// A plain version of the bath, which shares no arithmetic with the package, and patterns to try.

import marbling { Action, Bath, Comb, Drop, Point, Swirl, Wave, WaveShape, point }
import math { pi }
import random
import ./helpers { is_near }

// Where one action takes a point.
pub fn moved(action: Action<Int>, start: Point) -> Point {
  match action {
    :drop(drop) => {
      (distance, bearing) = polar(start, drop.center)
      from_polar(drop.center, distance.hypot(drop.radius), bearing)
    }
    :comb(comb) => {
      (along, offset) = along_and_offset(comb, start)
      share = share_of_pull(comb, offset)
      drift = swing(comb, along + comb.pull.length() * share) - swing(comb, along)
      from_polar(start + comb.pull * share, drift, heading(comb) + pi / 2.0)
    }
    :swirl(swirl) => {
      (distance, bearing) = polar(start, swirl.center)
      turn = swirl.angle / ((distance - swirl.radius).abs() / swirl.reach).exp()
      from_polar(swirl.center, distance, bearing + turn)
    }
  }
}

pub fn moved_by_all(actions: [Action<Int>], start: Point) -> Point {
  var at = start
  for action in actions { at = moved(action, at) }
  at
}

fn heading(comb: Comb) -> F64 { comb.pull.y.atan2(comb.pull.x) }

fn along_and_offset(comb: Comb, at: Point) -> (F64, F64) {
  (distance, bearing) = polar(at, comb.through)
  along = distance * (bearing - heading(comb)).cos()
  (along, distance * (bearing - heading(comb)).sin() - swing(comb, along))
}

// Where the part of a comb that's at this offset is, once it has been drawn this far.
pub fn on_path(comb: Comb, along: F64, offset: F64) -> Point {
  middle = from_polar(comb.through, along, heading(comb))
  from_polar(middle, offset + swing(comb, along), heading(comb) + pi / 2.0)
}

fn swing(comb: Comb, along: F64) -> F64 {
  wave = comb.wave else return 0.0
  angle = 2.0 * pi * along / wave.wavelength + wave.phase
  match wave.shape {
    :smooth => wave.sway * angle.sin()

    // It falls evenly with the angle from the nearest crest.
    :zigzag => wave.sway * (1.0 - angle.cos().atan2(angle.sin()).abs() / (pi / 2.0))
  }
}

// Between two teeth, the ink hangs like a chain.
fn share_of_pull(comb: Comb, side: F64) -> F64 {
  teeth = List.filled_by(comb.teeth, i => (F64(i) - F64(comb.teeth - 1) / 2.0) * comb.spacing)
  next = teeth.find_where(tooth => tooth > side)
    else return ((teeth[comb.teeth - 1] - side) / comb.reach).exp()

  if next == 0 { return ((side - teeth[0]) / comb.reach).exp() }
  middle = (teeth[next - 1] + teeth[next]) / 2.0
  ((side - middle) / comb.reach).cosh() / (comb.spacing / 2.0 / comb.reach).cosh()
}

fn polar(at: Point, center: Point) -> (F64, F64) {
  (x, y) = (at.x - center.x, at.y - center.y)
  (x.hypot(y), y.atan2(x))
}

pub fn from_polar(center: Point, distance: F64, bearing: F64) -> Point {
  point(center.x + distance * bearing.cos(), center.y + distance * bearing.sin())
}

pub fn between(edit rng: random.Rng, low: F64, high: F64) -> F64 {
  low + rng.float() * (high - low)
}

// Half of these are on a coarse grid, so that centers, rims and teeth often meet exactly.
pub fn any_point(edit rng: random.Rng) -> Point {
  at = point(between(edit rng, -2, 2), between(edit rng, -2, 2))
  if rng.below(2) == 0 { at.map(F64.round) } else { at }
}

pub fn any_stroke(edit rng: random.Rng) -> Action<Int> {
  at = any_point(edit rng)
  reach = between(edit rng, -3, 0).exp()
  if rng.below(3) == 0 {
    return :swirl(Swirl {
      center: at,
      angle: between(edit rng, -3, 3),
      reach,
      radius: F64(rng.below(3)),
    })
  }

  :comb(Comb {
    through: at,
    pull: any_point(edit rng) / 2.0,
    reach,
    teeth: 1 + rng.below(6),
    spacing: F64(1 + rng.below(4)) / 4.0,
  })
}

// Each drop's ink is its index in the list.
pub fn any_actions(edit rng: random.Rng, count: Size = 7) -> List<Action<Int>> {
  var actions = List<Action<Int>>()
  for index in 0..count {
    if index == 0 or rng.below(2) == 0 {
      radius = F64(1 + rng.below(4)) / 4.0
      actions.push(:drop(Drop { center: any_point(edit rng), radius, ink: index }))
    } else {
      actions.push(any_stroke(edit rng))
    }
  }

  actions
}

// Half of these have their turns and zeros on the grid too.
pub fn any_wave(edit rng: random.Rng) -> Wave {
  shape = WaveShape.all[rng.below(2)]
  if rng.below(2) == 0 {
    (sway, wavelength) = (F64(1 + rng.below(2)) / 4.0, F64(1 + rng.below(4)))
    return Wave { shape, sway, wavelength, phase: F64(rng.below(4)) * pi / 2.0 }
  }

  wavelength = between(edit rng, -1.5, 2).exp()
  sway = wavelength * between(edit rng, -5, -0.5).exp()
  Wave { shape, sway, wavelength, phase: between(edit rng, -7, 7) }
}

// Gives a wave to most of the combs.
pub fn waved(edit rng: random.Rng, actions: [Action<Int>]) -> List<Action<Int>> {
  actions.map(action => match action {
    :comb(comb) if rng.below(4) > 0 => :comb(Comb { ..comb, wave: any_wave(edit rng) })
    else => action
  })
}

// Runs the test that calls it on these actions as they are, and again with waves.
pub fn straight_or_waved(seed: u64, actions: [Action<Int>]) -> List<Action<Int>> {
  var rng = random.new(~seed)
  each(copy actions, waved(edit rng, actions))
}

test "ink is found wherever the plain version carries it" (seed: u64) {
  var rng = random.new(seed)
  actions = straight_or_waved(seed, any_actions(edit rng))
  bath = Bath.of(actions)
  for index, action in actions {
    :drop(drop) = action else continue
    distance = drop.radius * between(edit rng, 0.01, 0.99)
    start = from_polar(drop.center, distance, between(edit rng, 0, 7))
    end = moved_by_all(actions[index + 1..], start)
    expect is_near(bath.carry(start, first: index + 1), end, 1e-8)
    expect bath.ink_at(end) == index
    expect is_near(bath.origin(end).point, start, 1e-8)
  }
}

test "the bare bath is found wherever the plain version carries it" (seed: u64) {
  var rng = random.new(seed)
  actions = straight_or_waved(seed, any_actions(edit rng))
  bath = Bath.of(actions)
  start = point(between(edit rng, -3, 3), between(edit rng, -3, 3))
  end = moved_by_all(actions, start)
  expect bath.ink_at(end) is none
  expect is_near(bath.origin(end).point, start, 1e-8)
}

// From so far off, any action just slides the ink that's near the origin, all by the same amount.
test "an action moves ink by just what it should, however far off it is" (seed: u64) {
  var rng = random.new(seed)
  distance = F64(10).pow(between(edit rng, 12, 35))
  toward = from_polar(point(0, 0), 1, between(edit rng, 0, 7))
  (center, sideways) = (toward * distance, toward.perpendicular())
  length = F64(10).pow(between(edit rng, -20, 0))
  (action, shift): (Action<Int>, Point) = each(
    (:drop(Drop { center, radius: (2.0 * distance * length).sqrt(), ink: 0 }), -toward * length),
    (:comb(Comb { through: center, pull: sideways * length, reach: 1e50 }), sideways * length),
    (:swirl(Swirl { center, angle: length / distance, reach: 1e50 }), -sideways * length),
  )

  bath = Bath.of([action])
  start = any_point(edit rng)
  expect is_near(bath.carry(start), start + shift, 1e-10)
  expect is_near(bath.origin(start).point, start - shift, 1e-10)
}
