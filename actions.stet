// The actions that a marbler can take, as plain values, and the numbers that they may hold.

import vectors { Vec2 }

// A place on the bath, or a distance and a direction. Use any unit, as long as it's the same one.
pub type Point = Vec2<F64>

pub type Action<Ink> = drop(Drop<Ink>)

// A disc of new ink. It pushes all earlier ink outward, and covers none of it.
pub data Drop<Ink> { center: Point, radius: F64, ink: Ink }

// The field of an action that holds a number which can't be used.
pub table Field | needs: Str {
  center        | "coordinates from -1e50 to 1e50"
  radius        | "a length from 1e-50 to 1e50"
}

// Lengths are squared and then divided by each other. Within these limits that can't overflow.
const longest = 1e50
const shortest = 1e-50

// Returns the first field that's out of range, or none if the action can be used.
pub fn Action.bad_field(self) -> Field? {
  match self {
    :drop(drop) => {
      if not is_position(drop.center) { return :center }
      if not is_length(drop.radius) { return :radius }
    }
  }

  none
}

fn is_position(point: Point) -> Bool { point.x.abs() <= longest and point.y.abs() <= longest }

fn is_length(length: F64) -> Bool { shortest <= length <= longest }
