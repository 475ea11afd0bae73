// How each action moves the ink that's already on the bath, and how to undo that. All of them keep
// areas as they are. This file only chooses among the four kinds, and each has a file of its own.
//
// Each works out a shift and adds it to the point. Rebuilding the point from an action's center
// would round it as coarsely as that center, however far off that is and however little it moves.

part spreads, shears, weaves, twists

import math { pi, tau }
import vectors { vec2 }
import ./actions { Action, Comb, Point, Swirl, Wave }
import ./curves { Corner, Details }
import ./samples { Samples, sample_count }

// An action without its ink, and with whatever can be worked out ahead of time.
pub type Deformation = spread(Spread) | shear(Shear) | weave(Weave) | twist(Twist)

pub fn Deformation.of<Ink>(action: Action<Ink>) -> Deformation {
  match action {
    :drop(drop) => :spread(Spread { center: drop.center, radius: drop.radius })
    :comb(comb) if comb.wave is some(wave) and wave.sway != 0.0 and comb.pull != vec2(0.0, 0.0) =>
      :weave(Weave.of(comb, wave))
    :comb(comb) => :shear(Shear.of(comb))
    :swirl(swirl) => :twist(Twist.of(swirl))
  }
}

// Returns where the ink at a point goes.
pub fn Deformation.apply(self, point: Point) -> Point {
  match self {
    :spread(spread) => spread.apply(point)
    :shear(shear) => shear.apply(point)
    :weave(weave) => weave.apply(point)
    :twist(twist) => twist.apply(point)
  }
}

// Looks at a curve just before it's moved. Returns false if its samples are so far apart that this
// could bend it between two of them, and barely move either. A fine tooth, a small drop or a tight
// spiral can do that.
//
// Otherwise it adds the sharp corners that a stroke leaves wherever a tooth or the stylus crosses
// the curve. A corner's tip can be much further from an edge than the samples beside it are, so it
// has to be measured too.
pub inline fn Deformation.check_and_add_corners(
  self,
  samples: Samples,
  edit details: Details,
) -> Bool {
  match self {
    :spread(spread) => if spread.could_slip_between(samples) { return false }
    :shear(shear) => {
      if shear.could_slip_between(samples) { return false }
      shear.add_corners(samples, edit details)
    }
    :weave(weave) => return weave.check_and_add_corners(samples.fresh_copy(), edit details)
    :twist(twist) => {
      if twist.could_slip_between(samples) { return false }
      twist.add_corners(samples, edit details)
    }
  }

  true
}

// Does what `apply` does to each sample, to the last bit.
pub inline fn Deformation.apply_to_each(self, edit samples: Samples) {
  claim every i in 0..sample_count { identical(samples.get(i), @apply((old samples).get(i))) }

  match self {
    :spread(spread) => samples.move_each(point => spread.apply(point))
    :shear(shear) => samples.move_each(point => shear.apply(point))
    :weave(weave) => weave.for_its_shape(() => samples.move_each(point => weave.apply(point)))
    :twist(twist) => samples.move_each(point => twist.apply(point))
  }
}

// The same, for each corner and crest.
pub simd fn Deformation.apply_to_details(self, edit details: Details) {
  match self {
    :spread(spread) => details.move_each(point => spread.apply(point))
    :shear(shear) => details.move_each(point => shear.apply(point))
    :weave(weave) => weave.for_its_shape(() => details.move_each(point => weave.apply(point)))
    :twist(twist) => details.move_each(point => twist.apply(point))
  }
}

// Returns where the ink at a point came from, or none if this action put it there.
pub fn Deformation.undo(self, point: Point) -> Point? {
  match self {
    :spread(spread) => spread.undo(point)
    :shear(shear) => shear.undo(point)
    :weave(weave) => weave.undo(point)
    :twist(twist) => twist.undo(point)
  }
}

// Whether this leaves a corner in a short line, or could bend it by more than `least`.
pub fn Deformation.distorts(self, start: Point, end: Point, least: F64) -> Bool {
  if self is :weave(weave)
      and weave.is_faint(min(weave.clearance(start), weave.clearance(end)), least) {
    return Deformation.shear(weave.shear).bends_or_creases(start, end, least)
  }

  @bends_or_creases(start, end, least)
}

inline fn Deformation.bends_or_creases(self, start: Point, end: Point, least: F64) -> Bool {
  length = (end - start).length()
  length * length > least * @tightest_bend() or @creases(start, end)
}

fn Deformation.creases(self, start: Point, end: Point) -> Bool {
  match self {
    :spread(_) => false
    :shear(shear) => shear.crossing(start, end) is not none
    :weave(weave) => weave.creases(start, end)
    :twist(twist) => twist.crossing(start, end) is not none
  }
}

// Returns about the least radius of the bends that this makes, not counting its corners or how far
// it stretches them.
fn Deformation.tightest_bend(self) -> F64 {
  match self {
    :spread(spread) => spread.radius
    :shear(shear) => shear.finest_detail
    :weave(weave) => weave.tightest_bend()
    :twist(twist) => twist.tightest_bend()
  }
}

// Returns about how large the coordinates get as this is worked out, which sets how coarsely
// they're rounded.
pub fn Deformation.extent(self) -> F64 {
  match self {
    :spread(spread) => spread.extent()
    :shear(shear) => shear.extent()
    :weave(weave) => weave.extent()
    :twist(twist) => twist.extent()
  }
}

// Returns about the most that a stroke can magnify a small error.
pub fn Deformation.steepness(self) -> F64 {
  match self {
    :spread(_) => 1.0
    :shear(shear) => shear.steepness()
    :weave(weave) => weave.steepness()
    :twist(twist) => twist.steepness()
  }
}
