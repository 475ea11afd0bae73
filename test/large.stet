// Traces a pattern of 400,000 points, and some that use up the default budget of a million. It also
// trims one that nearly does.

import marbling {
  Action, Bath, Comb, Drop, OutlineError, Point, Sheet, Swirl, Wave, WaveShape, point,
}
import random
import ../tests/polygons { area, point_count }

fn sprinkled(count: Size) -> List<Action<Int>> {
  var rng = random.new(1), actions = List<Action<Int>>()
  for ink in 0..count {
    actions.push(:drop(Drop { center: point(rng.float(), rng.float()) * 1000.0, radius: 30, ink }))
  }

  actions
}

fn trace_many_drops() {
  comb = Comb { through: point(500, 0), pull: point(0, 80), reach: 8, teeth: 60, spacing: 30 }
  outlines = Bath.of(sprinkled(100) + [:comb(comb)]).outlines(0.0002)
  if outlines.map(outline => outline.ink) != List.filled_by(100, i => i) {
    panic("an outline is out of place")
  }

  Console.print("100 drops took {point_count(outlines)} points")
}

// This drop is wound around the origin thousands of times, so a sheet there has as many laps
// to lose.
fn trim_a_long_coil() {
  bath = Bath<Int>.of([
    :drop(Drop { center: point(10, 0), radius: 1, ink: 0 }),
    :swirl(Swirl { center: point(0, 0), radius: 10, angle: 150_000, reach: 0.3 }),
  ])

  whole = bath.outlines(1)[0].points
  inner = bath.outlines(1, sheet: Sheet { least: point(-5, -5), greatest: point(5, 5) })[0].points
  if not inner.is_empty() { panic("the coil misses this sheet") }

  half = bath.outlines(1, sheet: Sheet { least: point(0, -20), greatest: point(20, 20) })[0].points
  if half.filter(at => at.x != 0.0) != whole.filter(at => at.x > 0.0) {
    panic("the points on the sheet should be kept, in order, and no others")
  }

  // The coil crosses the middle of this sheet, so its inner strands have their shorter way on one
  // side and its outer ones on the other. The fill needs thousands of them to take the longer.
  band = bath.outlines(1, sheet: Sheet { least: point(0, -3), greatest: point(20, 3) })[0].points
  tight = bath.outlines(1, sheet: Sheet { least: point(5, -3), greatest: point(11, 3) })[0].points
  if not area(band).is_near(area(tight), 1e-6) { panic("these sheets hold the same ink") }

  Console.print("a coil of {whole.size} points was trimmed to {half.size}")
}

// Stirring with two vortices in turn makes an outline's length grow exponentially.
fn run_out_of_points() {
  var actions = sprinkled(1)
  for turn in 0..20 {
    actions.push(:swirl(Swirl {
      center: point(F64(400 + turn % 2 * 200), 500),
      angle: 12,
      reach: 400,
    }))
  }

  expect_to_run_out(actions)
}

// Each side of this drop is crossed by some sixty million waves.
fn run_out_on_waves(shape: WaveShape) {
  wave = Wave { shape, sway: 1, wavelength: 1 }
  expect_to_run_out([
    :drop(Drop { center: point(0, 0), radius: 3e7, ink: 0 }),
    :comb(Comb { through: point(0, 0), pull: point(0.5, 0), reach: 1e8, wave }),
  ])
}

fn expect_to_run_out(actions: [Action<Int>]) {
  _ = Bath.of(actions).outlines(0.1) catch e {
    if e is not OutlineError.out_of_points(0) { fail e }
    return
  }

  panic("the budget should have run out")
}

fn main() {
  trace_many_drops()
  trim_a_long_coil()
  run_out_of_points()
  for shape in WaveShape.all { run_out_on_waves(shape) }
}
