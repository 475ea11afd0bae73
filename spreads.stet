// A drop opens a disc, and each circle around it grows by the disc's area.

part of deformations

pub data Spread { center: Point, radius: F64 }

// Any nearer to a drop's center than this, and dividing by the squared distance could overflow.
const least_distance_squared = 1e-200

inline fn Spread.apply(self, point: Point) -> Point {
  offset = point - @center
  distance_squared = offset.length_squared()

  // The center has no outward direction, and any point of the rim would do.
  if distance_squared < least_distance_squared { return @center + vec2(@radius, 0.0) }
  point + offset * widening(distance_squared, @radius * @radius)
}

fn Spread.undo(self, point: Point) -> Point? {
  offset = point - @center
  distance_squared = offset.length_squared()
  if distance_squared <= @radius * @radius { return none }
  point + offset * widening(distance_squared, -@radius * @radius)
}

// Returns the share by which a distance grows when this is added to its square. That's
// sqrt(1 + added / squared) - 1, in a form that keeps its digits when it's tiny.
inline fn widening(squared: F64, added: F64) -> F64 {
  added / (squared + (squared * (squared + added)).sqrt())
}

inline fn Spread.could_slip_between(self, samples: Samples) -> Bool {
  middle = samples.middle()
  limit = (middle - @center).length_squared() / 4.0
  samples.any(sample => (sample - middle).length_squared() > limit)
}

fn Spread.extent(self) -> F64 { @center.length() + @radius }
