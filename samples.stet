// A few points along a curve, laid out so that vector instructions can move them all at once.

import vectors { vec2 }
import ./actions { Point }

// A curve is sampled at its two ends and at evenly spaced places between them.
pub const sample_count = 8

pub type Samples { xs: [F64; sample_count], ys: [F64; sample_count] }

// `point_at` is given each sample's fraction of the way along.
pub inline fn Samples.of(point_at: fn(F64) -> Point) -> Samples {
  var samples = Samples { xs: [0.0; sample_count], ys: [0.0; sample_count] }
  for i in 0..sample_count { samples.set(i, point_at(fraction_of(i))) }
  samples
}

pub inline fn Samples.first(self) -> Point { @get(0) }

pub inline fn Samples.middle(self) -> Point { @get(sample_count / 2) }

pub inline fn Samples.move_each(edit self, move: fn(Point) -> Point) {
  for i in 0..sample_count { @set(i, move(@get(i))) }
}

pub inline fn Samples.map(self, move: fn(Point) -> Point) -> Samples {
  var moved = Samples { xs: [0.0; sample_count], ys: [0.0; sample_count] }
  for i in 0..sample_count { moved.set(i, move(@get(i))) }
  moved
}

// Samples only stay in vector registers if they're never set one at a time, or lent to a call that
// isn't inlined. So the loop that carries them starts with one of these copies, and lends others.
// Without that, drops take a fifth longer.
pub inline fn Samples.fresh_copy(self) -> Samples { @map(point => point) }

// This tests them all, since stopping early would take a branch for each.
pub inline fn Samples.any(self, matches: fn(Point) -> Bool) -> Bool {
  var count = 0
  for i in 0..sample_count { count += Int(matches(@get(i))) }
  count > 0
}

pub type Lane = Int where 0 <= it < sample_count

// Returns how far along the curve a sample is, from exactly 0 to exactly 1.
pub inline fn fraction_of(i: Lane) -> F64 { F64(i) / F64(sample_count - 1) }

pub inline fn Samples.get(self, i: Lane) -> Point { vec2(@xs[i], @ys[i]) }

pub inline fn Samples.set(edit self, i: Lane, point: Point) {
  @xs[i] = point.x
  @ys[i] = point.y
}
