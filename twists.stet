// A swirl turns each circle around its center as a whole, so a point stays as far from the stylus
// as it was.

part of deformations

pub type Twist { center: Point, angle: F64, reach: F64, radius: F64 }

fn Twist.of(swirl: Swirl) -> Twist {
  Twist { center: swirl.center, angle: swirl.angle, reach: swirl.reach, radius: swirl.radius }
}

inline fn Twist.apply(self, point: Point) -> Point {
  // The shift is a chord of the point's circle, which leans in from the tangent by half the angle.
  half = @angle_at(point) / 2.0
  (cos, sin) = (half.cos(), half.sin())
  point + (point - @center).perpendicular().rotate(vec2(cos, sin)) * (2.0 * sin)
}

inline fn Twist.undo(self, point: Point) -> Point { Twist { ..self, angle: -@angle }.apply(point) }

// Returns the angle through which the ink at a point is carried.
inline fn Twist.angle_at(self, point: Point) -> F64 {
  @angle * (-((point - @center).length() - @radius).abs() / @reach).exp()
}

inline fn Twist.could_slip_between(self, samples: Samples) -> Bool {
  middle = samples.middle()
  distance = (middle - @center).length()
  limit = max(@reach, (distance - @radius).abs() / 2.0)

  // Samples whose angles are whole circles apart can land in a straight row. The angles are slow to
  // work out, and within this distance they can't differ by even half a circle.
  safe = min(limit, pi * @reach / @angle.abs())
  if not @strays_radially(samples, safe) { return false }

  angle = @angle_at(middle)
  @strays_radially(samples, limit) or samples.any(sample => (@angle_at(sample) - angle).abs() > pi)
}

// Whether any sample is this much nearer to the center, or further from it, than the middle one.
inline fn Twist.strays_radially(self, samples: Samples, limit: F64) -> Bool {
  distance = (samples.middle() - @center).length()
  samples.any(sample => ((sample - @center).length() - distance).abs() > limit)
}

inline fn Twist.add_corners(self, samples: Samples, edit details: Details) {
  details.add_corners(
    samples,
    (start, end) => @crossing(start, end),
    (sample, _) => @nearest_on_path(sample),
  )
}

// Returns the fraction of the way along a line at which it enters or leaves the stylus's circle, if
// just one of its ends is inside.
inline fn Twist.crossing(self, start: Point, end: Point) -> F64? {
  (offset, line) = (start - @center, end - start)
  excess = offset.length_squared() - @radius * @radius
  ends_inside = (end - @center).length_squared() < @radius * @radius
  if (excess < 0.0) == ends_inside { return none }

  // This solves |offset + line * fraction| = radius. Rounding could put that just past an end.
  outward = offset.dot(line)
  root = max(outward * outward - line.length_squared() * excess, 0.0).sqrt()
  (((if ends_inside { -root } else { root }) - outward) / line.length_squared()).clamp(0.0, 1.0)
}

inline fn Twist.nearest_on_path(self, point: Point) -> Point {
  outward = (point - @center).normalize() else vec2(1.0, 0.0)
  @center + outward * @radius
}

fn Twist.tightest_bend(self) -> F64 { @reach / (1.0 + @angle.abs()) }

fn Twist.extent(self) -> F64 { @center.length() + @radius }

fn Twist.steepness(self) -> F64 { 1.0 + @angle.abs() * (1.0 + @radius / @reach) }
