// How each action moves the ink that's already on the bath, and how to undo that. All of them keep
// areas as they are. This file only chooses among the four kinds, and each has a file of its own.
//
// Each works out a shift and adds it to the point. Rebuilding the point from an action's center
// would round it as coarsely as that center, however far off that is and however little it moves.

part spreads, shears, weaves, twists

import math { pi, tau }
import vectors { vec2 }
import ./actions { Action, Comb, Point, Swirl, Wave }
import ./curves { Corner, Curve }
import ./samples { Samples, sample_count }

// An action without its ink, and with whatever can be worked out ahead of time.
pub type Deformation = spread(Spread) | shear(Shear) | weave(Weave) | twist(Twist)

pub fn Deformation.of<Ink>(action: Action<Ink>) -> Deformation {
  match action {
    :drop(drop) => :spread(Spread { center: drop.center, radius: drop.radius })
    :comb(comb) if comb.wave is some(wave) and wave.sway != 0.0 and comb.pull != vec2(0.0, 0.0) =>
      :weave(Weave.of(comb, wave))
    :comb(comb) => :shear(Shear.of(comb))
    :swirl(swirl) => :twist(Twist.of(swirl))
  }
}

// Returns where the ink at a point goes.
pub fn Deformation.apply(self, point: Point) -> Point {
  match self {
    :spread(spread) => spread.apply(point)
    :shear(shear) => shear.apply(point)
    :weave(weave) => weave.apply(point)
    :twist(twist) => twist.apply(point)
  }
}

// Does what `apply` does to each of a curve's points, to the last bit.
pub inline fn Deformation.apply_to_each(self, edit curve: Curve) {
  claim every i in 0..sample_count {
    identical(curve.samples.get(i), @apply((old curve).samples.get(i)))
  }

  match self {
    :spread(spread) => curve.move_each(point => spread.apply(point))
    :shear(shear) => curve.move_each(point => shear.apply(point))
    :weave(weave) => curve.move_each(point => weave.apply(point))
    :twist(twist) => curve.move_each(point => twist.apply(point))
  }
}

// Returns where the ink at a point came from, or none if this action put it there.
pub fn Deformation.undo(self, point: Point) -> Point? {
  match self {
    :spread(spread) => spread.undo(point)
    :shear(shear) => shear.undo(point)
    :weave(weave) => weave.undo(point)
    :twist(twist) => twist.undo(point)
  }
}

// Whether samples along a curve are so far apart that this could bend the curve between two of
// them, and barely move either. A fine tooth, a small drop or a tight spiral can do that. A caller
// that has no weaves can leave their code out, here and in `add_corners`.
pub inline fn Deformation.could_slip_between(
  self,
  samples: Samples,
  has_weaves: Bool = true,
) -> Bool {
  match self {
    :spread(spread) => spread.could_slip_between(samples)
    :shear(shear) => shear.could_slip_between(samples)
    :weave(weave) => has_weaves and weave.could_slip_between(samples)
    :twist(twist) => twist.could_slip_between(samples)
  }
}

// A stroke leaves a sharp corner wherever a tooth or the stylus crosses a curve. Its tip can be
// much further from an edge than the samples beside it are, so it has to be measured too.
pub inline fn Deformation.add_corners(self, edit curve: Curve, has_weaves: Bool) {
  match self {
    :spread(_) => {}
    :shear(shear) => shear.add_corners(edit curve)
    :weave(weave) => if has_weaves { weave.add_corners(edit curve) }
    :twist(twist) => twist.add_corners(edit curve)
  }
}

// Whether this leaves a corner in a short line, or could bend it by more than `least`.
pub fn Deformation.distorts(self, start: Point, end: Point, least: F64) -> Bool {
  if self is :weave(weave)
      and weave.is_faint(min(weave.clearance(start), weave.clearance(end)), least) {
    return Deformation.shear(weave.shear).bends_or_creases(start, end, least)
  }

  @bends_or_creases(start, end, least)
}

inline fn Deformation.bends_or_creases(self, start: Point, end: Point, least: F64) -> Bool {
  length = (end - start).length()
  length * length > least * @tightest_bend() or @creases(start, end)
}

fn Deformation.creases(self, start: Point, end: Point) -> Bool {
  match self {
    :spread(_) => false
    :shear(shear) => shear.crossing(start, end) is not none
    :weave(weave) => weave.creases(start, end)
    :twist(twist) => twist.crossing(start, end) is not none
  }
}

// Returns about the least radius of the bends that this makes, not counting its corners or how far
// it stretches them.
fn Deformation.tightest_bend(self) -> F64 {
  match self {
    :spread(spread) => spread.radius
    :shear(shear) => shear.finest_detail
    :weave(weave) => weave.tightest_bend()
    :twist(twist) => twist.tightest_bend()
  }
}

// Returns about how large the coordinates get as this is worked out, which sets how coarsely
// they're rounded.
pub fn Deformation.extent(self) -> F64 {
  match self {
    :spread(spread) => spread.extent()
    :shear(shear) => shear.extent()
    :weave(weave) => weave.extent()
    :twist(twist) => twist.extent()
  }
}

// Returns about the most that a stroke can magnify a small error.
pub fn Deformation.steepness(self) -> F64 {
  match self {
    :spread(_) => 1.0
    :shear(shear) => shear.steepness()
    :weave(weave) => weave.steepness()
    :twist(twist) => twist.steepness()
  }
}
