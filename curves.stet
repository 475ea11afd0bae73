// The places at which a piece of an outline is measured: its samples, and the corners that strokes
// leave between them. This finds the corners, and says whether a straight edge passes them all.

import vectors { vec2 }
import ./actions { Point }
import ./samples { Samples, fraction_of, sample_count }

pub data Curve { samples: Samples, corners: List<Corner> = [] }

// A sharp bend between two samples, or a ripple's crest beside one, and its fraction of the way
// along the whole curve.
pub data Corner { point: Point, fraction: F64, is_crest: Bool = false }

pub inline fn Curve.move_each(edit self, move: fn(Point) -> Point) {
  @samples.move_each(move)
  for edit corner in @corners { corner.point = move(corner.point) }
}

// Allows for a ripple that reaches this far each way from every sample.
//
// All of a curve's ripples share four crests for each sample, since every corner has to go through
// every later action. They're the ends of two arms that span an ellipse around it, which is widened
// to hold each ripple. Actions take a small ellipse to another, so it goes on holding them all.
pub fn Curve.add_ripple(edit self, forward: Point, sideways: Point) {
  first = @corners.find_where(corner => corner.is_crest) else @corners.size
  if @corners.size < first + 4 * sample_count {  // This is the first ripple.
    for i in 0..sample_count {
      for offset in [forward, -forward, sideways, -sideways] {
        point = @samples.get(i) + offset
        @corners.push(Corner { point, fraction: fraction_of(i), is_crest: true })
      }
    }

    return
  }

  for i in 0..sample_count {
    sample = @samples.get(i)
    edit crests = @corners[first + 4 * i..first + 4 * i + 4]
    arms = (arm(sample, crests[0], crests[1]), arm(sample, crests[2], crests[3]))
    (a, b) = widened(widened(arms, forward), sideways)
    if (a, b) == arms { continue }
    for k, offset in [a, -a, b, -b] { crests[k].point = sample + offset }
  }
}

// A tooth that ran between two opposite crests leaves them lopsided, and the further one counts.
fn arm(sample: Point, crest: Corner, opposite: Corner) -> Point {
  longer(crest.point - sample, opposite.point - sample)
}

fn longer(a: Point, b: Point) -> Point {
  if a.length_squared() >= b.length_squared() { a } else { b }
}

// Stretches the ellipse a * cos(t) + b * sin(t) toward a point, until it holds it.
fn widened(arms: (Point, Point), at: Point) -> (Point, Point) {
  (a, b) = arms

  // The point is a * shares.x + b * shares.y, divided by a.cross(b).
  shares = vec2(at.cross(b), a.cross(at))
  size = shares.length()
  if size == 0.0 { return (longer(a, at), b) }  // They're all in one line.
  if size <= a.cross(b).abs() { arms } else { (at, (b * shares.x - a * shares.y) / size) }
}

// `crossing` is given two nearby points, and says how far from one to the other a stroke's path is.
// `grazed` is given a sample and a point just across the path from it, which the curve may reach.
// It returns the place that would show that best.
pub inline fn Curve.add_corners(
  edit self,
  crossing: fn(Point, Point) -> F64?,
  grazed: fn(Point, Point) -> Point,
) {
  // Reading the samples one at a time in the loop below would make all tracing a tenth slower.
  var points = [vec2(0.0, 0.0); sample_count]
  for i in 0..sample_count { points[i] = @samples.get(i) }

  earlier = @corners.size
  for i in 1..sample_count {
    share = crossing(points[i - 1], points[i]) else continue
    @corners.push(Corner {
      point: points[i - 1].mix(points[i], share),
      fraction: fraction_of(i - 1) + share * fraction_of(1),
    })
  }

  // One is enough to show what the stroke does there. Adding one for each earlier corner would
  // multiply them whenever a stroke is repeated.
  if @corners.size == earlier and graze(points, @corners, crossing, grazed) is some(corner) {
    @corners.push(corner)
  }
}

// A curve can poke across a stroke's path and back between two samples. Returns a place at the path
// that it could reach, if there is one.
inline fn graze(
  points: [Point; sample_count],
  corners: [Corner],
  crossing: fn(Point, Point) -> F64?,
  grazed: fn(Point, Point) -> Point,
) -> Corner? {
  // A bend takes a curve no further beyond a sample than this, even if it's a sharp one.
  for i in 0..sample_count {
    inner = i.clamp(1, sample_count - 2)
    bulge = points[inner] * 2.0 - points[inner - 1] - points[inner + 1]
    if crossing(points[i], points[i] + bulge) is not none {
      return Corner { point: grazed(points[i], points[i] + bulge), fraction: fraction_of(i) }
    }
  }

  // A needle can be too thin to bend the row of samples at all.
  for tip in corners {
    foot = points[(tip.fraction / fraction_of(1)).round().to_int_clamped(0, sample_count - 1)]
    share = crossing(foot, tip.point) else continue
    reached = foot.mix(tip.point, share)

    // A crest is much further out than its ripple, and that could hide some of the stroke's pull.
    point = if tip.is_crest { grazed(foot, reached) } else { reached }
    return Corner { point, fraction: tip.fraction }
  }

  none
}

// Whether a straight edge can stand in for the curve.
pub fn Curve.is_straight(self, tolerance: F64) -> Bool {
  claim result == @is_within(tolerance)

  for i in 1..sample_count - 1 {
    if not @edge_passes(@samples.get(i), fraction_of(i), tolerance) { return false }
  }

  @corners.all(corner => @edge_passes(corner.point, corner.fraction, tolerance))
}

// Whether every measured error is within the tolerance, for an edge between the curve's two ends.
pub spec fn Curve.is_within(self, tolerance: F64) -> Bool {
  (start, end) = (@samples.get(0), @samples.get(7))
  (every i in 1..=6 {
    is_close(@samples.get(i), start.mix(end, F64(i) / 7.0), tolerance)
  })
    and every corner in @corners {
      is_close(corner.point, start.mix(end, corner.fraction), tolerance)
    }
}

pub spec fn is_close(a: Point, b: Point, tolerance: F64) -> Bool {
  (a - b).length_squared() <= tolerance * tolerance
}

// A point is compared with the place that's as far along the edge, and not with the nearest.
// Otherwise the tip of a thin spike could be cut off, since the samples on both of its sides lie
// close to the edge.
inline fn Curve.edge_passes(self, point: Point, along: F64, tolerance: F64) -> Bool {
  error = point - @samples.first().mix(@samples.get(sample_count - 1), along)
  error.length_squared() <= tolerance * tolerance
}
