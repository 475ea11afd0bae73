// How each action moves the ink that's already on the bath, and how to undo that. All of them keep
// areas as they are.
//
// Each works out a shift and adds it to the point. Rebuilding the point from an action's center
// would round it as coarsely as that center, however far off that is and however little it moves.

part weaves

import math { pi, tau }
import vectors { vec2 }
import ./actions { Action, Comb, Point, Swirl, Wave }
import ./samples { Corner, Samples, sample_count }

// An action without its ink, and with whatever can be worked out ahead of time.
pub type Deformation =
  | spread(Spread)
  | shear(Shear)
  | weave(Weave)
  | twist(Swirl)
  | canceled(Size)  // A stroke that's taken back, or its reverse. This is the other one's index.

pub fn Deformation.of<Ink>(action: Action<Ink>) -> Deformation {
  match action {
    :drop(drop) => :spread(Spread { center: drop.center, radius: drop.radius })
    :comb(comb) if comb.wave is some(wave) and wave.sway != 0.0 and comb.pull != vec2(0.0, 0.0) =>
      :weave(Weave.of(comb, wave))
    :comb(comb) => :shear(Shear.of(comb))
    :swirl(swirl) => :twist(swirl)
  }
}

// Returns a deformation for each action. A stroke and the reverse that takes it back both move
// nothing. Working them out would only add rounding, which the reverses of a pile of steep strokes
// can magnify without limit.
pub fn deformations_of<Ink>(actions: [Action<Ink>]) -> List<Deformation> {
  claim stand_for(result, actions)

  var deformations = List<Deformation>()
  var standing = List<Size>()  // The indexes of those that aren't canceled, in order.
  for index, action in actions {
    invariant stand_for(deformations, actions[..index])
    invariant every i, at in standing {
      at < index
        and deformations[at] is not :canceled(_)
        and every before in standing[..i] { before < at }
    }

    invariant every at in 0..index { deformations[at] is :canceled(_) or standing.has(at) }

    if standing.last() is some(earlier) and takes_back(action, actions[earlier]) {
      _ = standing.pop()
      deformations[earlier] = :canceled(index)
      deformations.push(:canceled(earlier))
    } else {
      standing.push(index)
      deformations.push(Deformation.of(action))
    }
  }

  deformations
}

// Deformations are compared, since they leave out the numbers that a comb ignores.
fn takes_back<Ink>(later: Action<Ink>, earlier: Action<Ink>) -> Bool {
  match earlier {
    :drop(_) => false
    :comb(comb) => Deformation.of(later) == Deformation.of<Int>(:comb(comb.reversed()))
    :swirl(swirl) => Deformation.of(later) == :twist(swirl.reversed())
  }
}

// Whether each action has its own deformation, unless it's one of a stroke and its reverse that
// have only other such pairs between them.
pub spec fn stand_for<Ink>(deformations: [Deformation], actions: [Action<Ink>]) -> Bool {
  deformations.size == actions.size and every index, deformation in deformations {
    if deformation is :canceled(other) {
      (first, last) = (min(index, other), max(index, other))
      first < last < actions.size
        and deformations[other] is :canceled(back)
        and back == index
        and takes_back(actions[last], actions[first])
        and every between in first + 1..last {
          deformations[between] is :canceled(inner) and first < inner < last
        }
    } else {
      identical(deformation, Deformation.of(actions[index]))
    }
  }
}

// Returns where the ink at a point goes.
pub fn Deformation.apply(self, point: Point) -> Point {
  match self {
    :spread(spread) => spread.apply(point)
    :shear(shear) => point + shear.shift(point)
    :weave(weave) => weave.apply(point)
    :twist(swirl) => twist(swirl, point)
    :canceled(_) => point
  }
}

// Where a point ends up after all the deformations from index `first` on.
pub spec fn carried(deformations: [Deformation], first: Int, point: Point) -> Point {
  decreases deformations.size - first

  if not (0 <= first < deformations.size) { return point }
  carried(deformations, first + 1, deformations[first].apply(point))
}

// Does what `apply` does to each sample, to the last bit.
pub inline fn Deformation.apply_to_each(self, edit samples: Samples) {
  claim every i in 0..sample_count { identical(samples.get(i), @apply((old samples).get(i))) }

  match self {
    :spread(spread) => samples.move_each(point => spread.apply(point))
    :shear(shear) => samples.move_each(point => point + shear.shift(point))
    :weave(weave) => samples.move_each(point => weave.apply(point))
    :twist(swirl) => samples.move_each(point => twist(swirl, point))
    :canceled(_) => {}
  }
}

// Returns where the ink at a point came from, or none if this action put it there.
pub fn Deformation.undo(self, point: Point) -> Point? {
  match self {
    :spread(spread) => spread.undo(point)
    :shear(shear) => point - shear.shift(point)
    :weave(weave) => weave.undo(point)
    :twist(swirl) => twist(swirl.reversed(), point)
    :canceled(_) => point
  }
}

// Whether samples along a curve are so far apart that this could bend the curve between two of
// them, and barely move either. A fine tooth, a small drop or a tight spiral can do that. A caller
// that has no weaves can leave their code out, here and in `add_corners`.
pub inline fn Deformation.could_slip_between(
  self,
  samples: Samples,
  has_weaves: Bool = true,
) -> Bool {
  middle = samples.middle()
  match self {
    :spread(spread) => {
      limit = (middle - spread.center).length_squared() / 4.0
      samples.any(sample => (sample - middle).length_squared() > limit)
    }
    :shear(shear) => shear.could_slip_between(samples)
    :weave(weave) => has_weaves and weave.could_slip_between(samples)
    :twist(swirl) => {
      distance = (middle - swirl.center).length()
      limit = max(swirl.reach, (distance - swirl.radius).abs() / 2.0)

      // Samples that are turned whole turns apart can land in a straight row. Their turns are slow
      // to work out, and within this distance they can't differ by even half a turn.
      safe = min(limit, pi * swirl.reach / swirl.angle.abs())
      if not strays_radially(samples, swirl.center, safe) { return false }

      angle = turn(swirl, middle)
      strays_radially(samples, swirl.center, limit)
        or samples.any(sample => (turn(swirl, sample) - angle).abs() > pi)
    }
    :canceled(_) => false
  }
}

// Whether any sample is this much nearer to a center, or further from it, than the middle one.
inline fn strays_radially(samples: Samples, center: Point, limit: F64) -> Bool {
  distance = (samples.middle() - center).length()
  samples.any(sample => ((sample - center).length() - distance).abs() > limit)
}

// A stroke leaves a sharp corner wherever a tooth or the stylus crosses a curve. Its tip can be
// much further from an edge than the samples beside it are, so it has to be measured too.
pub inline fn Deformation.add_corners(
  self,
  samples: Samples,
  edit corners: List<Corner>,
  has_weaves: Bool,
) {
  match self {
    :spread(_) | :canceled(_) => {}
    :shear(shear) => shear.add_corners(samples, edit corners)
    :weave(weave) => if has_weaves { weave.add_corners(samples, edit corners) }
    :twist(swirl) => samples.add_corners(
      edit corners,
      (start, end) => crossing(swirl, start, end),
      (sample, _) => nearest_on_path(swirl, sample),
    )
  }
}

// Whether this leaves a corner in a short line, or could bend it by more than `least`.
pub fn Deformation.distorts(self, start: Point, end: Point, least: F64) -> Bool {
  if self is :weave(weave)
      and weave.is_faint(min(weave.clearance(start), weave.clearance(end)), least) {
    return Deformation.shear(weave.shear).bends_or_creases(start, end, least)
  }

  @bends_or_creases(start, end, least)
}

inline fn Deformation.bends_or_creases(self, start: Point, end: Point, least: F64) -> Bool {
  length = (end - start).length()
  length * length > least * @tightest_bend() or @creases(start, end)
}

fn Deformation.creases(self, start: Point, end: Point) -> Bool {
  match self {
    :spread(_) | :canceled(_) => false
    :shear(shear) => shear.crossing(start, end) is not none
    :weave(weave) => weave.creases(start, end)
    :twist(swirl) => crossing(swirl, start, end) is not none
  }
}

// Returns about the least radius of the bends that this makes, not counting its corners or how far
// it stretches them.
fn Deformation.tightest_bend(self) -> F64 {
  match self {
    :spread(spread) => spread.radius
    :shear(shear) => shear.finest_detail
    :weave(weave) => weave.tightest_bend()
    :twist(swirl) => swirl.reach / (1.0 + swirl.angle.abs())
    :canceled(_) => F64.infinity()
  }
}

// Returns about how large the coordinates get as this is worked out, which sets how coarsely
// they're rounded.
pub fn Deformation.extent(self) -> F64 {
  match self {
    :spread(spread) => spread.center.length() + spread.radius
    :shear(shear) => shear.through.length() + shear.pull.length()
    :weave(weave) => weave.shear.through.length() + weave.length + weave.wave.sway
    :twist(swirl) => swirl.center.length() + swirl.radius
    :canceled(_) => 0.0
  }
}

// Returns about the most that a stroke can magnify a small error.
pub fn Deformation.steepness(self) -> F64 {
  match self {
    :spread(_) | :canceled(_) => 1.0
    :shear(shear) => 1.0 + shear.pull.length() / shear.reach
    :weave(weave) => weave.steepness()
    :twist(swirl) => 1.0 + swirl.angle.abs() * (1.0 + swirl.radius / swirl.reach)
  }
}

// A drop opens a disc, and each circle around it grows by the disc's area.
pub data Spread { center: Point, radius: F64 }

// Any nearer to a drop's center than this, and dividing by the squared distance could overflow.
const least_distance_squared = 1e-200

inline fn Spread.apply(self, point: Point) -> Point {
  offset = point - @center
  distance_squared = offset.length_squared()

  // The center has no outward direction, and any point of the rim would do.
  if distance_squared < least_distance_squared { return @center + vec2(@radius, 0.0) }
  point + offset * widening(distance_squared, @radius * @radius)
}

fn Spread.undo(self, point: Point) -> Point? {
  offset = point - @center
  distance_squared = offset.length_squared()
  if distance_squared <= @radius * @radius { return none }
  point + offset * widening(distance_squared, -@radius * @radius)
}

// Returns the share by which a distance grows when this is added to its square. That's
// sqrt(1 + added / squared) - 1, in a form that keeps its digits when it's tiny.
inline fn widening(squared: F64, added: F64) -> F64 {
  added / (squared + (squared * (squared + added)).sqrt())
}

// A comb slides each line that's parallel to its stroke along itself. A point stays as far from the
// teeth as it was, which is why the same shift can be found again and taken off.
pub type Shear {
  through: Point,
  pull: Point,
  sideways: Point,  // A unit vector along the row of teeth.
  reach: F64,
  spacing: F64,
  half_width: F64,     // From the middle of the comb to its outermost teeth.
  phase: F64,          // From the middle to the nearest tooth, in spacings. It's 0 or a half.
  overlap: F64,        // What's left of one tooth's pull at the next.
  finest_detail: F64,  // The reach, or half of the spacing if that's less.
}

fn Shear.of(comb: Comb) -> Shear {
  // A stroke of no length has no direction, and every point counts as being on its middle line.
  length = comb.pull.x.hypot(comb.pull.y)
  sideways = if length > 0.0 { comb.pull.perpendicular() / length } else { vec2(0.0, 0.0) }
  spacing = if comb.teeth > 1 { comb.spacing } else { 0.0 }

  Shear {
    through: comb.through,
    pull: comb.pull,
    sideways,
    reach: comb.reach,
    spacing,
    half_width: (F64(comb.teeth) - 1.0) * spacing / 2.0,
    phase: if comb.teeth % 2 == 0 { 0.5 } else { 0.0 },
    overlap: (-spacing / comb.reach).exp(),
    finest_detail: if comb.teeth > 1 { min(comb.reach, spacing / 2.0) } else { comb.reach },
  }
}

inline fn Shear.shift(self, point: Point) -> Point { @pull * @share_of_pull(@side(point)) }

// Between two teeth, both pull. Their sum is scaled so that a tooth moves ink by exactly `pull`.
inline fn Shear.share_of_pull(self, side: F64) -> F64 {
  distance = @distance_to_tooth(side)
  nearest = (-distance / @reach).exp()
  if side.abs() >= @half_width { return nearest }

  other = ((distance - @spacing) / @reach).exp()
  (nearest + other) / (1.0 + @overlap)
}

// Returns how far a point is along the row of teeth, from its middle.
inline fn Shear.side(self, point: Point) -> F64 { (point - @through).dot(@sideways) }

inline fn Shear.distance_to_tooth(self, side: F64) -> F64 {
  if side.abs() >= @half_width { return side.abs() - @half_width }
  spacings = side / @spacing - @phase
  (spacings - spacings.round_half_even()).abs() * @spacing
}

inline fn Shear.could_slip_between(self, samples: Samples) -> Bool {
  side = @side(samples.middle())
  limit = max(@finest_detail, @distance_to_tooth(side) / 2.0)
  samples.any(sample => (@side(sample) - side).abs() > limit)
}

inline fn Shear.add_corners(self, samples: Samples, edit corners: List<Corner>) {
  samples.add_corners(
    edit corners,
    (start, end) => @crossing(start, end),
    (sample, _) => @nearest_on_path(sample),
  )
}

// Returns the fraction of the way along a line at which a tooth crosses it, if one does. The line
// is too short for two, or they could have slipped between the samples.
inline fn Shear.crossing(self, start: Point, end: Point) -> F64? {
  (first, last) = (@side(start), @side(end))
  tooth = @nearest_tooth((first + last) / 2.0)
  if (first < tooth) == (last < tooth) { return none }
  (tooth - first) / (last - first)
}

inline fn Shear.nearest_on_path(self, point: Point) -> Point {
  side = @side(point)
  point + @sideways * (@nearest_tooth(side) - side)
}

inline fn Shear.nearest_tooth(self, side: F64) -> F64 {
  if side.abs() >= @half_width { return side.clamp(-@half_width, @half_width) }
  ((side / @spacing - @phase).round_half_even() + @phase) * @spacing
}

// A swirl turns each circle around its center as a whole, so a point stays as far from the stylus
// as it was.
inline fn twist(swirl: Swirl, point: Point) -> Point {
  // The shift is a chord of the point's circle, which leans in from the tangent by half the turn.
  half = turn(swirl, point) / 2.0
  (cos, sin) = (half.cos(), half.sin())
  point + (point - swirl.center).perpendicular().rotate(vec2(cos, sin)) * (2.0 * sin)
}

// Returns the angle through which a swirl turns the ink at a point.
inline fn turn(swirl: Swirl, point: Point) -> F64 {
  swirl.angle * (-((point - swirl.center).length() - swirl.radius).abs() / swirl.reach).exp()
}

// Returns the fraction of the way along a line at which it enters or leaves a swirl's circle, if
// just one of its ends is inside.
inline fn crossing(swirl: Swirl, start: Point, end: Point) -> F64? {
  (offset, line) = (start - swirl.center, end - start)
  excess = offset.length_squared() - swirl.radius * swirl.radius
  ends_inside = (end - swirl.center).length_squared() < swirl.radius * swirl.radius
  if (excess < 0.0) == ends_inside { return none }

  // This solves |offset + line * fraction| = radius. Rounding could put that just past an end.
  outward = offset.dot(line)
  root = max(outward * outward - line.length_squared() * excess, 0.0).sqrt()
  (((if ends_inside { -root } else { root }) - outward) / line.length_squared()).clamp(0.0, 1.0)
}

inline fn nearest_on_path(swirl: Swirl, point: Point) -> Point {
  outward = (point - swirl.center).normalize() else vec2(1.0, 0.0)
  swirl.center + outward * swirl.radius
}
