// A comb that swings as it's drawn. A point's offset is how far it is along the row of teeth, less
// the swing at its place in the stroke. Ink advances as far as a straight comb would move it at
// that offset. It keeps the offset, so the same advance can be found again and taken off.

part of deformations

pub type Weave {
  shear: Shear,  // The same comb, drawn straight.
  wave: Wave,
  forward: Point,  // A unit vector along the pull.
  length: F64,     // The pull's.
  lead: F64,       // How far through a wave the comb is as it passes the origin, in wavelengths.
}

fn Weave.of(comb: Comb, wave: Wave) -> Weave {
  length = comb.pull.x.hypot(comb.pull.y)
  forward = comb.pull / length

  // Whole waves are taken off first, or a large phase or a far-off `through` would round away a
  // point's place in the wave. The sine and cosine do that exactly, where dividing by tau wouldn't.
  phase = wave.phase.sin().atan2(wave.phase.cos()) / tau
  lead = phase - wrapped(comb.through.dot(forward) / wave.wavelength)
  Weave { shear: Shear.of(comb), wave, forward, length, lead }
}

inline fn Weave.apply(self, point: Point) -> Point { @draw(point, @length) }

fn Weave.undo(self, point: Point) -> Point { @draw(point, -@length) }

// Returns where the ink at a point goes if the comb is drawn forward by this much.
inline fn Weave.draw(self, point: Point, pull: F64) -> Point {
  cycles = @cycles(point)
  swing = @swing(cycles)
  advance = pull * @shear.share_of_pull(@shear.side(point) - swing)
  drift = @swing(cycles + advance / @wave.wavelength) - swing
  point + (@forward * advance + @shear.sideways * drift)
}

// Returns a point's place along the stroke, in wavelengths. Each whole number starts a wave.
inline fn Weave.cycles(self, point: Point) -> F64 { point.dot(@forward) / @wave.wavelength + @lead }

inline fn Weave.swing(self, cycles: F64) -> F64 {
  within = wrapped(cycles)
  match @wave.shape {
    :smooth => @wave.sway * (tau * within).sin()
    :zigzag => @wave.sway * 4.0 * min(within.abs(), 0.5 - within.abs()).copysign(within)
  }
}

// Takes off the nearest whole number.
inline fn wrapped(cycles: F64) -> F64 { cycles - cycles.round_half_even() }
