// A comb that swings as it's drawn. A point's offset is how far it is along the row of teeth, less
// the swing at its place in the stroke. Ink advances as far as a straight comb would move it at
// that offset. It keeps the offset, so the same advance can be found again and taken off.

part of deformations

pub type Weave {
  shear: Shear,  // The same comb, drawn straight.
  wave: Wave,
  forward: Point,  // A unit vector along the pull.
  length: F64,     // The pull's.
  lead: F64,       // How far through a wave the comb is as it passes the origin, in wavelengths.
}

fn Weave.of(comb: Comb, wave: Wave) -> Weave {
  length = comb.pull.x.hypot(comb.pull.y)
  forward = comb.pull / length

  // Whole waves are taken off first, or a large phase or a far-off `through` would round away a
  // point's place in the wave. The sine and cosine do that exactly, where dividing by tau wouldn't.
  phase = wave.phase.sin().atan2(wave.phase.cos()) / tau
  lead = phase - wrapped(comb.through.dot(forward) / wave.wavelength)
  Weave { shear: Shear.of(comb), wave, forward, length, lead }
}

inline fn Weave.apply(self, point: Point) -> Point { @draw(point, @length) }

fn Weave.undo(self, point: Point) -> Point { @draw(point, -@length) }

// Returns where the ink at a point goes if the comb is drawn forward by this much.
inline fn Weave.draw(self, point: Point, pull: F64) -> Point {
  cycles = @cycles(point)
  swing = @swing(cycles)
  advance = pull * @shear.share_of_pull(@shear.side(point) - swing)
  drift = @swing(cycles + advance / @wave.wavelength) - swing
  point + (@forward * advance + @shear.sideways * drift)
}

// Returns a point's place along the stroke, in wavelengths. Each whole number starts a wave.
inline fn Weave.cycles(self, point: Point) -> F64 { point.dot(@forward) / @wave.wavelength + @lead }

inline fn Weave.swing(self, cycles: F64) -> F64 {
  within = wrapped(cycles)
  match @wave.shape {
    :smooth => @wave.sway * (tau * within).sin()
    :zigzag => @wave.sway * 4.0 * min(within.abs(), 0.5 - within.abs()).copysign(within)
  }
}

// Takes off the nearest whole number.
inline fn wrapped(cycles: F64) -> F64 { cycles - cycles.round_half_even() }

// Does a weave's share of `Deformation.check_and_add_corners`. That's a lot of code, so it's kept
// out of the loop that carries the samples.
simd fn Weave.check_and_add_corners(self, samples: Samples, edit details: Details) -> Bool {
  if @could_slip_between(samples) { return false }
  @add_corners(samples, edit details)
  true
}

// Compiles some work once for each shape. A loop that has to test the shape isn't vectorized.
inline fn Weave.for_its_shape<T>(self, work: fn() -> T) -> T {
  match @wave.shape {
    :smooth => work()
    :zigzag => work()
  }
}

// Waves only ripple what the straight comb would do if the samples are well clear of the strip that
// a tooth sweeps, or if the sway is slight. Samples may then skip them, as `add_corners` allows
// for.
fn Weave.could_slip_between(self, samples: Samples) -> Bool {
  middle = samples.middle()
  limit = max(@shear.finest_detail - ripple_margin * @wave.sway, @clearance(middle) / 2.0)
  samples.any(sample => (sample - middle).dot(@shear.sideways).abs() >= limit)
    and not @is_followed_by(samples)
}

// Returns how far a point is from the nearest strip that a tooth sweeps. It's negative inside one.
inline fn Weave.clearance(self, point: Point) -> F64 {
  @shear.distance_to_tooth(@shear.side(point)) - @wave.sway
}

// Returns about how much the shift of ink with this clearance can vary over a wave, forward and
// sideways.
fn Weave.ripple(self, clearance: F64) -> (F64, F64) {
  advance = @length * (-max(clearance, 0.0) / @shear.reach).exp()
  width = 2.0 * @wave.sway
  (advance * min(width / @shear.reach, 1.0), min(advance * @slope(), width))
}

// Whether the ripple at this clearance is lost in rounding, so that the comb may as well be
// straight.
fn Weave.is_faint(self, clearance: F64, rounding: F64) -> Bool {
  (forward, sideways) = @ripple(clearance)
  forward + sideways <= rounding
}

// A ripple that's skipped counts as this many times its size, since it adds to the edge's own error
// and to other strokes' ripples.
const ripple_margin = 16.0

// Returns the steepest slope of a tooth's path.
fn Weave.slope(self) -> F64 {
  match @wave.shape {
    :smooth => tau * @wave.sway / @wave.wavelength
    :zigzag => 4.0 * @wave.sway / @wave.wavelength
  }
}

fn Weave.extent(self) -> F64 { @shear.through.length() + @length + @wave.sway }

// An error along the stroke changes the offset by the slope, and the advance that follows from that
// is swung by the slope again. The finest tolerance's margin covers that second factor up to 256.
fn Weave.steepness(self) -> F64 {
  slope = @slope()
  (1.0 + @length / @shear.reach) * (1.0 + slope + slope * slope / 256.0)
}

fn Weave.tightest_bend(self) -> F64 {
  radian = @wave.wavelength / tau / (1.0 + @length / @shear.reach)
  min(@shear.finest_detail, radian) / (1.0 + @slope())
}

// Whether samples are close enough together to show each tooth, and each wave that their ink starts
// or ends on. Samples that are whole waves apart would land in a straight row.
fn Weave.is_followed_by(self, samples: Samples) -> Bool {
  @is_in_half_a_wave(samples)
    and not @shear.could_slip_between(@each_straightened(samples))
    and @is_in_half_a_wave(@for_its_shape(() => samples.map(point => @apply(point))))
}

inline fn Weave.is_in_half_a_wave(self, samples: Samples) -> Bool {
  middle = samples.middle()
  not samples.any(sample => (sample - middle).dot(@forward).abs() > @wave.wavelength / 4.0)
}

// Takes the swing off a point, which turns each tooth's path into the straight comb's.
inline fn Weave.straightened(self, point: Point) -> Point { point - @swing_at(point) }

inline fn Weave.each_straightened(self, samples: Samples) -> Samples {
  @for_its_shape(() => samples.map(point => @straightened(point)))
}

inline fn Weave.swing_at(self, point: Point) -> Point { @shear.sideways * @swing(@cycles(point)) }

// Where the samples skip waves, the crests are the furthest that a ripple could take the curve.
// They go through the later actions too, so the waves are traced just if they'd show in the end.
fn Weave.add_corners(self, samples: Samples, edit details: Details) {
  var clearance = details.least(point => @clearance(point))
  for i in 0..sample_count { clearance = min(clearance, @clearance(samples.get(i))) }

  if @is_faint(clearance, F64.epsilon() * samples.middle().length()) {
    @shear.add_corners(samples, edit details)
  } else if @is_followed_by(samples) {
    @add_sharp_corners(samples, edit details)
  } else {
    @shear.add_corners(samples, edit details)
    (forward, sideways) = @ripple(clearance)
    details.add_ripple(
      samples,
      @forward * (forward * ripple_margin),
      @shear.sideways * (sideways * ripple_margin),
    )
  }
}

// A zigzag leaves a corner in ink that starts on one of its turns, and in ink that ends on one.
fn Weave.add_sharp_corners(self, samples: Samples, edit details: Details) {
  if @wave.shape is :smooth { return @add_tooth_corners(samples, edit details) }

  // A turn does nothing to the ink that stops short of it, so a graze is measured beyond it.
  details.add_corners(samples, (a, b) => @starting_turn(a, b), (_, beyond) => beyond)
  @add_tooth_corners(samples, edit details)
  details.add_corners(samples, (a, b) => @ending_turn(a, b), (_, beyond) => beyond)
}

simd fn Weave.add_tooth_corners(self, samples: Samples, edit details: Details) {
  var straight = copy details
  straight.move_each(point => @straightened(point))
  @shear.add_corners(@each_straightened(samples), edit straight)
  for corner in straight.corners[details.corners.size..] {
    details.corners.push(Corner { ..corner, point: corner.point + @swing_at(corner.point) })
  }
}

fn Weave.creases(self, start: Point, end: Point) -> Bool {
  if @shear.crossing(@straightened(start), @straightened(end)) is not none { return true }
  @wave.shape is :zigzag and (@starting_turn(start, end) else @ending_turn(start, end)) is not none
}

// Returns the fraction of the way along a line at which it's level with a crest or a trough, if it
// is. The line is too short for two.
fn Weave.starting_turn(self, start: Point, end: Point) -> F64? {
  (first, last) = (@cycles(start), @cycles(end))
  nearest = nearest_turn((first + last) / 2.0)
  if (first < nearest) == (last < nearest) { return none }
  (nearest - first) / (last - first)
}

// The same, for where the line's ink ends up. It's stretched unevenly, so this has to search.
fn Weave.ending_turn(self, start: Point, end: Point) -> F64? {
  (first, last) = (@cycles(@apply(start)), @cycles(@apply(end)))
  nearest = nearest_turn((first + last) / 2.0)
  if (first < nearest) == (last < nearest) { return none }

  var share = 0.0, step = 0.5
  for _ in 0..turn_search_steps {
    cycles = @cycles(@apply(start.mix(end, share + step)))
    if (cycles < nearest) == (first < nearest) { share += step }
    step /= 2.0
  }

  share
}

// This finds a turn to within a billionth of the gap between two samples.
const turn_search_steps = 30

// Crests and troughs are a quarter and three quarters of the way through each wave.
inline fn nearest_turn(cycles: F64) -> F64 { (2.0 * cycles).floor() / 2.0 + 0.25 }
