// How each action moves the ink that's already on the bath, and how to undo that. All of them keep
// areas as they are.

import vectors { vec2 }
import ./actions { Action, Point }

// An action without its ink, and with whatever can be worked out ahead of time.
pub type Deformation = spread(Spread)

pub fn Deformation.of<Ink>(action: Action<Ink>) -> Deformation {
  match action {
    :drop(drop) => :spread(Spread { center: drop.center, radius: drop.radius })
  }
}

// Returns where the ink at a point goes.
pub fn Deformation.apply(self, point: Point) -> Point {
  match self {
    :spread(spread) => spread.apply(point)
  }
}

// Returns where the ink at a point came from, or none if this action put it there.
pub fn Deformation.undo(self, point: Point) -> Point? {
  match self {
    :spread(spread) => spread.undo(point)
  }
}

// A drop opens a disc, and each circle around it grows by the disc's area.
pub data Spread { center: Point, radius: F64 }

// Any nearer to a drop's center than this, and dividing by the squared distance could overflow.
const least_distance_squared = 1e-200

fn Spread.apply(self, point: Point) -> Point {
  offset = point - @center
  distance_squared = offset.length_squared()

  // The center has no outward direction, and any point of the rim would do.
  if distance_squared < least_distance_squared { return @center + vec2(@radius, 0.0) }
  @center + offset * (1.0 + @radius * @radius / distance_squared).sqrt()
}

fn Spread.undo(self, point: Point) -> Point? {
  offset = point - @center
  distance_squared = offset.length_squared()
  if distance_squared <= @radius * @radius { return none }
  @center + offset * (1.0 - @radius * @radius / distance_squared).sqrt()
}
