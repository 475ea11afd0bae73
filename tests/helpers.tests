import marbling { Action, Bath, Comb, Drop, Field, Point, point }

// The error is only measured at a few places on each edge, so it can be a little more between them.
// This is how many tolerances README.md allows for that.
pub const leeway = 1.2

pub fn drop(x: F64, y: F64, radius: F64, ink: Int) -> Action<Int> {
  :drop(Drop { center: point(x, y), radius, ink })
}

// A single tooth that's drawn upward along a line where x is constant.
pub fn stylus(x: F64, pull: F64, reach: F64) -> Action<Int> {
  :comb(Comb { through: point(x, 0), pull: point(0, pull), reach })
}

pub fn is_near(a: Point, b: Point, distance: F64 = 1e-12) -> Bool { (a - b).length() <= distance }

// Returns the field for which a bath refuses an action, if it does.
pub fn refusal(action: Action<Int>) -> Field? {
  _ = Bath.of([action]) catch e { return e.field }
  none
}
