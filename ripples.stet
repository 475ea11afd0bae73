// How far the waves that a curve's samples skip could take it from each sample.
//
// All of a curve's ripples share one ellipse around each sample, since whatever is measured has to
// go through every later action. It's widened to hold each ripple. Actions take a small ellipse to
// another, so it goes on holding them all.

import vectors { vec2 }
import ./actions { Point }
import ./samples { Lane, Samples, sample_count }

// Two arms span each ellipse, from the sample at its center.
pub type Ripples { a: Arms, b: Arms }

// One arm of each sample's ellipse. It's followed both ways, to a crest on each side of the sample.
data Arms { crests: Samples, opposites: Samples }

// Starts with one ripple, which reaches this far each way from every sample.
pub fn Ripples.of(samples: Samples, forward: Point, sideways: Point) -> Ripples {
  Ripples { a: Arms.of(samples, forward), b: Arms.of(samples, sideways) }
}

// Makes room for another.
pub fn Ripples.add(edit self, samples: Samples, forward: Point, sideways: Point) {
  for i in 0..sample_count {
    sample = samples.get(i)
    arms = (@a.get(i, sample), @b.get(i, sample))
    (a, b) = widened(widened(arms, forward), sideways)
    if (a, b) == arms { continue }
    @a.set(i, sample, a)
    @b.set(i, sample, b)
  }
}

// Returns the ends of the arms around one sample.
pub inline fn Ripples.crests(self, i: Lane) -> [Point; 4] {
  [@a.crests.get(i), @a.opposites.get(i), @b.crests.get(i), @b.opposites.get(i)]
}

pub inline fn Ripples.move_each(edit self, move: fn(Point) -> Point) {
  @a.crests.move_each(move)
  @a.opposites.move_each(move)
  @b.crests.move_each(move)
  @b.opposites.move_each(move)
}

fn Arms.of(samples: Samples, arm: Point) -> Arms {
  Arms {
    crests: samples.map(sample => sample + arm),
    opposites: samples.map(sample => sample - arm),
  }
}

// A tooth that ran between two opposite crests leaves them lopsided, and the further one counts.
fn Arms.get(self, i: Lane, sample: Point) -> Point {
  longer(@crests.get(i) - sample, @opposites.get(i) - sample)
}

fn Arms.set(edit self, i: Lane, sample: Point, arm: Point) {
  @crests.set(i, sample + arm)
  @opposites.set(i, sample - arm)
}

fn longer(a: Point, b: Point) -> Point {
  if a.length_squared() >= b.length_squared() { a } else { b }
}

// Stretches the ellipse a * cos(t) + b * sin(t) toward a point, until it holds it.
fn widened(arms: (Point, Point), at: Point) -> (Point, Point) {
  (a, b) = arms

  // The point is a * shares.x + b * shares.y, divided by a.cross(b).
  shares = vec2(at.cross(b), a.cross(at))
  size = shares.length()
  if size == 0.0 { return (longer(a, at), b) }  // They're all in one line.
  if size <= a.cross(b).abs() { arms } else { (at, (b * shares.x - a * shares.y) / size) }
}
