// A comb slides each line that's parallel to its stroke along itself. A point stays as far from the
// teeth as it was, which is why the same shift can be found again and taken off.

part of deformations

pub type Shear {
  through: Point,
  pull: Point,
  sideways: Point,  // A unit vector along the row of teeth.
  reach: F64,
  spacing: F64,
  half_width: F64,     // From the middle of the comb to its outermost teeth.
  phase: F64,          // From the middle to the nearest tooth, in spacings. It's 0 or a half.
  overlap: F64,        // What's left of one tooth's pull at the next.
  finest_detail: F64,  // The reach, or half of the spacing if that's less.
}

fn Shear.of(comb: Comb) -> Shear {
  // A stroke of no length has no direction, and every point counts as being on its middle line.
  length = comb.pull.x.hypot(comb.pull.y)
  sideways = if length > 0.0 { comb.pull.perpendicular() / length } else { vec2(0.0, 0.0) }
  spacing = if comb.teeth > 1 { comb.spacing } else { 0.0 }

  Shear {
    through: comb.through,
    pull: comb.pull,
    sideways,
    reach: comb.reach,
    spacing,
    half_width: (F64(comb.teeth) - 1.0) * spacing / 2.0,
    phase: if comb.teeth % 2 == 0 { 0.5 } else { 0.0 },
    overlap: (-spacing / comb.reach).exp(),
    finest_detail: if comb.teeth > 1 { min(comb.reach, spacing / 2.0) } else { comb.reach },
  }
}

inline fn Shear.apply(self, point: Point) -> Point { point + @shift(point) }

inline fn Shear.undo(self, point: Point) -> Point { point - @shift(point) }

inline fn Shear.shift(self, point: Point) -> Point { @pull * @share_of_pull(@side(point)) }

// Between two teeth, both pull. Their sum is scaled so that a tooth moves ink by exactly `pull`.
inline fn Shear.share_of_pull(self, side: F64) -> F64 {
  distance = @distance_to_tooth(side)
  nearest = (-distance / @reach).exp()
  if side.abs() >= @half_width { return nearest }

  other = ((distance - @spacing) / @reach).exp()
  (nearest + other) / (1.0 + @overlap)
}

// Returns how far a point is along the row of teeth, from its middle.
inline fn Shear.side(self, point: Point) -> F64 { (point - @through).dot(@sideways) }

inline fn Shear.distance_to_tooth(self, side: F64) -> F64 {
  if side.abs() >= @half_width { return side.abs() - @half_width }
  spacings = side / @spacing - @phase
  (spacings - spacings.round_half_even()).abs() * @spacing
}

inline fn Shear.could_slip_between(self, samples: Samples) -> Bool {
  side = @side(samples.middle())
  limit = max(@finest_detail, @distance_to_tooth(side) / 2.0)
  samples.any(sample => (@side(sample) - side).abs() > limit)
}

inline fn Shear.add_corners(self, samples: Samples, edit details: Details) {
  details.add_corners(
    samples,
    (start, end) => @crossing(start, end),
    (sample, _) => @nearest_on_path(sample),
  )
}

// Returns the fraction of the way along a line at which a tooth crosses it, if one does. The line
// is too short for two, or they could have slipped between the samples.
inline fn Shear.crossing(self, start: Point, end: Point) -> F64? {
  (first, last) = (@side(start), @side(end))
  tooth = @nearest_tooth((first + last) / 2.0)
  if (first < tooth) == (last < tooth) { return none }
  (tooth - first) / (last - first)
}

inline fn Shear.nearest_on_path(self, point: Point) -> Point {
  side = @side(point)
  point + @sideways * (@nearest_tooth(side) - side)
}

inline fn Shear.nearest_tooth(self, side: F64) -> F64 {
  if side.abs() >= @half_width { return side.clamp(-@half_width, @half_width) }
  ((side / @spacing - @phase).round_half_even() + @phase) * @spacing
}

fn Shear.extent(self) -> F64 { @through.length() + @pull.length() }

fn Shear.steepness(self) -> F64 { 1.0 + @pull.length() / @reach }
