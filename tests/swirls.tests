import marbling { Bath, Point, Swirl, point }
import math { pi }
import ./helpers { drop, is_near, refusal }

// Its turn is halved for each unit of distance from the circle.
const ring = Swirl { center: point(1, 1), radius: 2, angle: pi, reach: 1.0 / F64(2).ln() }

fn swirled(swirl: Swirl, start: Point) -> Point { Bath<Int>.of([:swirl(swirl)]).carry(start) }

test "a swirl turns its circle by the whole angle, and the ink on either side by less" {
  expect is_near(swirled(ring, point(3, 1)), point(-1, 1))
  expect is_near(swirled(ring, point(4, 1)), point(1, 4))
  expect is_near(swirled(ring, point(2, 1)), point(1, 2))
}

test "a vortex fades from its center, which stays where it is" {
  vortex = Swirl { ..ring, radius: 0 }
  expect swirled(vortex, point(1, 1)) == point(1, 1)
  expect is_near(swirled(vortex, point(2, 1)), point(1, 2))
}

test "a swirl carries a drop around" {
  bath = Bath.of([drop(4, 1, 0.1, 7), :swirl(ring)])
  expect bath.ink_at(point(1, 4)) == 7
  expect bath.ink_at(point(4, 1)) is none
}

test "a swirl that's very far off leaves the picture as it was" {
  bath = Bath.of([drop(0, 0, 1, 7), :swirl(Swirl { ..ring, center: point(1e20, 1e20) })])
  expect bath.ink_at(point(0.7, 0.7)) == 7
  expect bath.ink_at(each(point(0.71, 0.71), point(5000, 70))) is none
}

test "the reversed swirl puts the ink back" (x: i8, y: i8, angle: i8) {
  swirl = Swirl { ..ring, angle: F64(angle) / 8.0 }
  start = point(F64(x), F64(y)) / 16.0
  expect is_near(swirled(swirl.reversed(), swirled(swirl, start)), start)
}

test "a swirl with a bad number is refused" {
  expect refusal(:swirl(Swirl { ..ring, center: point(F64.nan(), 0) })) == :center
  expect refusal(:swirl(Swirl { ..ring, angle: each(F64.nan(), -1e16) })) == :angle
  expect refusal(:swirl(Swirl { ..ring, reach: 0 })) == :reach
  expect refusal(:swirl(Swirl { ..ring, radius: each(F64.nan(), -1.0) })) == :radius
}
