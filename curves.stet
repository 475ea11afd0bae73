// The places at which a piece of an outline is measured: its samples, the corners that strokes
// leave between them, and the crests of any waves that they skip. This finds the corners, and says
// whether a straight edge passes close to all those places.

import vectors { vec2 }
import ./actions { Point }
import ./ripples { Ripples }
import ./samples { Samples, fraction_of, sample_count }

pub data Curve { samples: Samples, details: Details }

// What a curve's samples miss. It's a value of its own while the curve is carried, so that the
// samples can stay in registers.
pub data Details {
  corners: List<Corner> = [],  // Oldest first.
  ripples: Box<Ripples>? = none,
  corners_before_ripples: Size = 0,
}

// A sharp bend between two samples, or a place where there may be one, and its fraction of the way
// along the whole curve.
pub data Corner { point: Point, fraction: F64 }

pub inline fn Details.is_empty(self) -> Bool { @corners.is_empty() and @ripples is none }

pub inline fn Details.move_each(edit self, move: fn(Point) -> Point) {
  for edit corner in @corners { corner.point = move(corner.point) }
  if edit @ripples is some(ripples) { ripples.move_each(move) }
}

// Returns the least that `measure` gives at any corner or crest.
pub inline fn Details.least(self, measure: fn(Point) -> F64) -> F64 {
  var least = F64.infinity()
  for corner in @corners { least = min(least, measure(corner.point)) }
  ripples = @ripples else return least
  for i in 0..sample_count {
    for crest in ripples.crests(i) { least = min(least, measure(crest)) }
  }

  least
}

// Allows for a ripple that reaches this far each way from every sample.
pub fn Details.add_ripple(edit self, samples: Samples, forward: Point, sideways: Point) {
  if edit @ripples is some(ripples) { return ripples.add(samples, forward, sideways) }
  @ripples = Box.of(Ripples.of(samples, forward, sideways))
  @corners_before_ripples = @corners.size
}

// `crossing` is given two nearby points, and says how far from one to the other a stroke's path is.
// `grazed` is given a sample and a point just across the path from it, which the curve may reach.
// It returns the place that would show that best.
pub inline fn Details.add_corners(
  edit self,
  samples: Samples,
  crossing: fn(Point, Point) -> F64?,
  grazed: fn(Point, Point) -> Point,
) {
  // Reading the samples one at a time in the loop below would make all tracing a tenth slower.
  var points = [vec2(0.0, 0.0); sample_count]
  for i in 0..sample_count { points[i] = samples.get(i) }

  earlier = @corners.size
  for i in 1..sample_count {
    share = crossing(points[i - 1], points[i]) else continue
    @corners.push(Corner {
      point: points[i - 1].mix(points[i], share),
      fraction: fraction_of(i - 1) + share * fraction_of(1),
    })
  }

  if @corners.size > earlier { return }

  // A curve can also poke across the path and back between two samples. One place that it could
  // reach is enough to show what the stroke does there, so the oldest is taken. Adding one for each
  // earlier corner would multiply them whenever a stroke is repeated.
  older = @corners.first_items(@corners_before_ripples)
  graze = graze_by_bulge(points, crossing, grazed)
    else graze_by_needle(points, older, crossing)
    else @graze_by_crest(points, crossing, grazed)
    else graze_by_needle(points, @corners[older.size..], crossing)

  if graze is some(corner) { @corners.push(corner) }
}

// A bend takes a curve no further beyond a sample than its bulge, even if it's a sharp one.
inline fn graze_by_bulge(
  points: [Point; sample_count],
  crossing: fn(Point, Point) -> F64?,
  grazed: fn(Point, Point) -> Point,
) -> Corner? {
  for i in 0..sample_count {
    inner = i.clamp(1, sample_count - 2)
    bulge = points[inner] * 2.0 - points[inner - 1] - points[inner + 1]
    if crossing(points[i], points[i] + bulge) is not none {
      return Corner { point: grazed(points[i], points[i] + bulge), fraction: fraction_of(i) }
    }
  }

  none
}

// A needle can be too thin to bend the row of samples at all.
inline fn graze_by_needle(
  points: [Point; sample_count],
  tips: [Corner],
  crossing: fn(Point, Point) -> F64?,
) -> Corner? {
  for tip in tips {
    foot = points[(tip.fraction / fraction_of(1)).round().to_int_clamped(0, sample_count - 1)]
    share = crossing(foot, tip.point) else continue
    return Corner { point: foot.mix(tip.point, share), fraction: tip.fraction }
  }

  none
}

// A crest is much further out than its ripple, and that could hide some of the stroke's pull. So
// the graze is measured beside the sample, and not on the way out to the crest.
inline fn Details.graze_by_crest(
  self,
  points: [Point; sample_count],
  crossing: fn(Point, Point) -> F64?,
  grazed: fn(Point, Point) -> Point,
) -> Corner? {
  ripples = try @ripples
  for i in 0..sample_count {
    sample = points[i]
    for crest in ripples.crests(i) {
      share = crossing(sample, crest) else continue
      return Corner { point: grazed(sample, sample.mix(crest, share)), fraction: fraction_of(i) }
    }
  }

  none
}

// Whether a straight edge can stand in for the curve.
pub fn Curve.is_straight(self, tolerance: F64) -> Bool {
  claim result == @is_within(tolerance)

  for i in 1..sample_count - 1 {
    if not @edge_passes(@samples.get(i), fraction_of(i), tolerance) { return false }
  }

  if @details.ripples is some(ripples) {
    for i in 0..sample_count {
      if not ripples.crests(i).all(crest => @edge_passes(crest, fraction_of(i), tolerance)) {
        return false
      }
    }
  }

  @details.corners.all(corner => @edge_passes(corner.point, corner.fraction, tolerance))
}

// Whether every measured error is within the tolerance, for an edge between the curve's two ends.
pub spec fn Curve.is_within(self, tolerance: F64) -> Bool {
  (start, end) = (@samples.get(0), @samples.get(7))
  (every i in 1..=6 {
    is_close(@samples.get(i), start.mix(end, F64(i) / 7.0), tolerance)
  }) and @has_corners_and_crests_within(start, end, tolerance)
}

// Whether each corner and each crest is close to the place that's as far along an edge.
pub spec fn Curve.has_corners_and_crests_within(
  self,
  start: Point,
  end: Point,
  tolerance: F64,
) -> Bool {
  (every corner in @details.corners {
    is_close(corner.point, start.mix(end, corner.fraction), tolerance)
  })
    and every i in 0..=7 {
      if @details.ripples is some(ripples) {
        every crest in ripples.crests(i) {
          is_close(crest, start.mix(end, F64(i) / 7.0), tolerance)
        }
      }
    }
}

pub spec fn is_close(a: Point, b: Point, tolerance: F64) -> Bool {
  (a - b).length_squared() <= tolerance * tolerance
}

// A point is compared with the place that's as far along the edge, and not with the nearest.
// Otherwise the tip of a thin spike could be cut off, since the samples on both of its sides lie
// close to the edge.
inline fn Curve.edge_passes(self, point: Point, along: F64, tolerance: F64) -> Bool {
  error = point - @samples.first().mix(@samples.get(sample_count - 1), along)
  error.length_squared() <= tolerance * tolerance
}
