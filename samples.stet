// A few points along a curve, laid out so that vector instructions can move them all at once.

import vectors { vec2 }
import ./actions { Point }

// A curve is sampled at its two ends and at evenly spaced places between them.
pub const sample_count = 8

pub type Samples { xs: [F64; sample_count], ys: [F64; sample_count] }

// `point_at` is given each sample's fraction of the way along, from exactly 0 to exactly 1.
pub inline fn Samples.of(point_at: fn(F64) -> Point) -> Samples {
  var samples = Samples { xs: [0.0; sample_count], ys: [0.0; sample_count] }
  for i in 0..sample_count { samples.set(i, point_at(fraction(i))) }
  samples
}

pub inline fn Samples.first(self) -> Point { @get(0) }

pub inline fn Samples.middle(self) -> Point { @get(sample_count / 2) }

pub inline fn Samples.move_each(edit self, move: fn(Point) -> Point) {
  for i in 0..sample_count { @set(i, move(@get(i))) }
}

pub inline fn Samples.map(self, move: fn(Point) -> Point) -> Samples {
  var moved = self
  moved.move_each(move)
  moved
}

// This tests them all, since stopping early would take a branch for each.
pub inline fn Samples.any(self, matches: fn(Point) -> Bool) -> Bool {
  var count = 0
  for i in 0..sample_count { count += Int(matches(@get(i))) }
  count > 0
}

// A sharp bend or a ripple's crest that's between two samples, and its fraction of the way along
// the whole curve.
pub data Corner { point: Point, fraction: F64 }

// Adds two corners for each sample, which are this far from it each way.
pub fn Samples.add_to_each_side(self, edit corners: List<Corner>, offset: Point) {
  for i in 0..sample_count {
    corners.push(Corner { point: @get(i) + offset, fraction: fraction(i) })
    corners.push(Corner { point: @get(i) - offset, fraction: fraction(i) })
  }
}

// `crossing` is given two nearby points, and says how far from one to the other a stroke's path is.
// `grazed` is given a sample and a point just across the path from it, which the curve may reach.
// It returns the place that would show that best.
pub inline fn Samples.add_corners(
  self,
  edit corners: List<Corner>,
  crossing: fn(Point, Point) -> F64?,
  grazed: fn(Point, Point) -> Point,
) {
  // Reading the samples one at a time in the loop below would make all tracing a tenth slower.
  var points = [vec2(0.0, 0.0); sample_count]
  for i in 0..sample_count { points[i] = @get(i) }

  earlier = corners.size
  for i in 1..sample_count {
    share = crossing(points[i - 1], points[i]) else continue
    corners.push(Corner {
      point: points[i - 1].mix(points[i], share),
      fraction: fraction(i - 1) + share * fraction(1),
    })
  }

  // One is enough to show what the stroke does there. Adding one for each earlier corner would
  // multiply them whenever a stroke is repeated.
  if corners.size == earlier and graze(points, corners, crossing, grazed) is some(corner) {
    corners.push(corner)
  }
}

// A curve can poke across a stroke's path and back between two samples. Returns a place at the path
// that it could reach, if there is one.
inline fn graze(
  points: [Point; sample_count],
  corners: [Corner],
  crossing: fn(Point, Point) -> F64?,
  grazed: fn(Point, Point) -> Point,
) -> Corner? {
  // A bend takes a curve no further beyond a sample than this, even if it's a sharp one.
  for i in 0..sample_count {
    inner = i.clamp(1, sample_count - 2)
    bulge = points[inner] * 2.0 - points[inner - 1] - points[inner + 1]
    if crossing(points[i], points[i] + bulge) is not none {
      return Corner { point: grazed(points[i], points[i] + bulge), fraction: fraction(i) }
    }
  }

  // A needle can be too thin to bend the row of samples at all.
  for tip in corners {
    foot = points[(tip.fraction / fraction(1)).round().to_int_clamped(0, sample_count - 1)]
    share = crossing(foot, tip.point) else continue
    return Corner { ..tip, point: foot.mix(tip.point, share) }
  }

  none
}

// All the places at which a piece of an outline is measured.
pub data Curve { samples: Samples, corners: List<Corner> }

// Whether a straight edge can stand in for the curve.
pub fn Curve.is_straight(self, tolerance: F64) -> Bool {
  claim result == @is_within(tolerance)

  for i in 1..sample_count - 1 {
    if not @samples.edge_passes(@samples.get(i), fraction(i), tolerance) { return false }
  }

  @corners.all(corner => @samples.edge_passes(corner.point, corner.fraction, tolerance))
}

// Whether every measured error is within the tolerance, for an edge between the curve's two ends.
pub spec fn Curve.is_within(self, tolerance: F64) -> Bool {
  (start, end) = (@samples.get(0), @samples.get(7))
  (every i in 1..=6 {
    is_close(@samples.get(i), start.mix(end, F64(i) / 7.0), tolerance)
  })
    and every corner in @corners {
      is_close(corner.point, start.mix(end, corner.fraction), tolerance)
    }
}

pub spec fn is_close(a: Point, b: Point, tolerance: F64) -> Bool {
  (a - b).length_squared() <= tolerance * tolerance
}

// A point is compared with the place that's as far along the edge, and not with the nearest.
// Otherwise the tip of a thin spike could be cut off, since the samples on both of its sides lie
// close to the edge.
inline fn Samples.edge_passes(self, point: Point, along: F64, tolerance: F64) -> Bool {
  error = point - @first().mix(@get(sample_count - 1), along)
  error.length_squared() <= tolerance * tolerance
}

pub type Lane = Int where 0 <= it < sample_count

inline fn fraction(i: Lane) -> F64 { F64(i) / F64(sample_count - 1) }

pub inline fn Samples.get(self, i: Lane) -> Point { vec2(@xs[i], @ys[i]) }

inline fn Samples.set(edit self, i: Lane, point: Point) {
  @xs[i] = point.x
  @ys[i] = point.y
}
