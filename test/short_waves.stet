// Traces patterns that have many wavy strokes, and checks both the outlines and the time they take.

import hint
import marbling { Action, Bath, Comb, Drop, Point, Wave, point }
import math { tau }
import ../tests/polygons { edges_of }

// Strokes that go up and down in turn, from left to right.
fn up_and_down(first: Comb, count: Size, step: F64) -> List<Action<Int>> {
  List.filled_by(count, i => :comb(Comb {
    ..first,
    through: first.through + point(step * F64(i), 0),
    pull: if i % 2 == 0 { first.pull } else { -first.pull },
  }))
}

fn trembling_page() -> Bath<Int> {
  drops: List<Action<Int>> = List.filled_by(100, ink => {
    center = point(F64(45 + 90 * (ink % 10)), F64(30 + 60 * (ink / 10)))
    :drop(Drop { center, radius: 40, ink })
  })

  wave = Wave { shape: :smooth, sway: 0.3, wavelength: 3 }
  first = Comb { through: point(0, 0), pull: point(0, 10), reach: 20, wave }
  Bath.of(drops + up_and_down(first, count: 100, step: 9))
}

fn hatched_drop() -> Bath<Int> {
  drop = Action<Int>.drop(Drop { center: point(0, 0), radius: 100, ink: 0 })
  wave = Wave { shape: :smooth, sway: 2, wavelength: 20 }
  first = Comb { through: point(-90, 0), pull: point(0, 5), reach: 5, wave }
  Bath.of([drop] + up_and_down(first, count: 1000, step: 0.18))
}

// Each rim is followed at this many places for each point of its outline.
const places_per_point = 10

// Tracing may take this many times as long as following them, which allows for the machine's speed.
// It usually takes about 2.
const time_allowed = 12

// If this were inlined, several points would be carried at once, and the time that tracing is
// compared with would depend on the width of the machine's vectors.
fn follow(bath: Bath<Int>, start: Point, first: Size) -> Point {
  hint.no_inline()
  bath.carry(start, first)
}

// The drops come first, and each one's ink is its index.
fn check(bath: Bath<Int>, tolerance: F64, drops: Size) {
  began = Clock.monotonic()
  outlines = bath.outlines(tolerance)
  traced = Clock.monotonic()
  if outlines.size != drops { panic("each drop has one outline") }

  rims = outlines.map(outline => {
    :drop(drop) = bath.actions[outline.ink] else panic("an ink is its drop's index")
    count = places_per_point * outline.points.size
    List.filled_by(count, i => {
      bearing = tau * F64(i) / F64(count)
      follow(bath, drop.center + point(bearing.cos(), bearing.sin()) * drop.radius, outline.ink + 1)
    })
  })

  (tracing, following) = (traced - began, Clock.monotonic() - traced)
  Console.print("tracing took {tracing}, and following the rims took {following}")
  if tracing > following * time_allowed { panic("tracing is too slow") }

  for i, rim in rims {
    edges = edges_of(outlines[i].points)
    if not rim.all(at => edges.any(edge => edge.distance_to(at) <= 1.2 * tolerance)) {
      panic("a drop's true edge strays from its outline")
    }
  }
}

fn main() {
  check(trembling_page(), tolerance: 0.25, drops: 100)
  check(hatched_drop(), tolerance: 0.1, drops: 1)
}
