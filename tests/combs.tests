import marbling { Bath, Comb, Point, point }
import ./helpers { drop, is_near, refusal, stylus }

const rake = Comb { through: point(1, 0), pull: point(0, 3), reach: 0.5, teeth: 4, spacing: 2 }

fn combed(comb: Comb, start: Point) -> Point { Bath<Int>.of([:comb(comb)]).carry(start) }

// How far an upward stroke moves the ink at x.
fn lift(comb: Comb, x: F64) -> F64 { combed(comb, point(x, 0)).y }

test "a tooth's pull fades by a factor of e for each reach, on both sides" {
  bath = Bath.of([stylus(1, 3, 0.5)])
  x = each(0.0, 2.0)
  expect is_near(bath.carry(point(1, 7)), point(1, 10))
  expect is_near(bath.carry(point(x, 7)), point(x, 7.406005849709838))
}

test "the teeth are centered on the comb, and each moves ink by the whole pull" {
  expect lift(rake, each(-2.0, 0.0, 2.0, 4.0)).is_near(3, 1e-12)
  expect lift(Comb { ..rake, teeth: 3 }, each(-1.0, 1.0, 3.0)).is_near(3, 1e-12)
  expect lift(rake, each(-3.0, 5.0)).is_near(0.406005849709838, 1e-12)
}

test "two teeth's pulls blend between them, and only the nearer pulls outside them" {
  fork = Comb { through: point(0, 0), pull: point(0, 3), reach: 1, teeth: 2, spacing: 2 }
  (x, y) = each((0.0, 1.944163), (0.5, 2.192288), (1.0, 3.0), (2.0, 1.103638))
  expect is_near(combed(fork, point(x, 0)), point(x, y), 1e-6)
}

test "the shift falls all the way from a tooth to the middle of the gap" {
  comb = Comb { ..rake, reach: each(0.05, 0.5, 50.0) }
  for step in 0..100 {
    expect 0.0 < lift(comb, F64(step + 1) / 100.0) < lift(comb, F64(step) / 100.0)
  }
}

test "a comb can have as many teeth as an Int can count" {
  wide = Comb { ..rake, teeth: Int.max_value() - 1 }
  expect lift(wide, 0.3) == lift(rake, 0.3)
}

test "a comb can be drawn in any direction" {
  slanted = Comb { through: point(0, 0), pull: point(3, -4), reach: 1, teeth: 2, spacing: 10 }
  expect is_near(combed(slanted, point(4, 3)), point(7, -1))
}

test "a stroke of no length moves nothing" {
  expect combed(Comb { ..rake, pull: point(0, 0) }, point(2, 5)) == point(2, 5)
}

test "a stylus draws ink out into the bare bath, and the bath in behind it" {
  bath = Bath.of([drop(0, 0, 1, 7), stylus(0, 1, 0.05)])
  expect bath.ink_at(point(0, 1.9)) == 7
  expect bath.ink_at(point(0, -0.5)) is none
  expect bath.ink_at(point(0.5, -0.5)) == 7
}

test "the reversed stroke puts the ink back" (x: i8, y: i8, pull_x: i8, pull_y: i8) {
  comb = Comb { ..rake, pull: point(F64(pull_x), F64(pull_y)) / 16.0 }
  start = point(F64(x), F64(y)) / 16.0
  expect is_near(combed(comb.reversed(), combed(comb, start)), start)
}

test "a comb with a bad number is refused" {
  expect refusal(:comb(Comb { ..rake, through: point(F64.nan(), 0) })) == :through
  expect refusal(:comb(Comb { ..rake, pull: point(0, F64.infinity()) })) == :pull
  expect refusal(:comb(Comb { ..rake, reach: 0 })) == :reach
  expect refusal(:comb(Comb { ..rake, teeth: 0 })) == :teeth
  expect refusal(:comb(Comb { ..rake, spacing: 0 })) == :spacing
}
