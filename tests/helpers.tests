import marbling { Action, Drop, Point, point }

pub fn drop(x: F64, y: F64, radius: F64, ink: Int) -> Action<Int> {
  :drop(Drop { center: point(x, y), radius, ink })
}

pub fn is_near(a: Point, b: Point, distance: F64 = 1e-12) -> Bool { (a - b).length() <= distance }
