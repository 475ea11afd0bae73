import marbling { BadAction, Bath, Drop, Origin, point }
import ./helpers { drop, is_near }

test "a bath with no drops is bare" { expect Bath<Int>.of([]).ink_at(point(0, 0)) is none }

test "a drop fills its disc, up to and including the rim" {
  bath = Bath.of([drop(1, 2, 5, 7)])
  expect bath.ink_at(each(point(1, 2), point(-3, 2), point(4, 6))) == 7
  expect bath.ink_at(point(4, 6.001)) is none
}

test "a drop pushes earlier ink outward" {
  bath = Bath.of([drop(0, 0, 3, 1), drop(0, 0, 4, 2)])
  expect bath.ink_at(point(3.99, 0)) == 2
  expect bath.ink_at(point(0, each(4.01, 4.99))) == 1
  expect bath.ink_at(point(-5.01, 0)) is none
  expect is_near(bath.carry(point(0, 3), first: 1), point(0, 5))
}

test "a point's origin is where its ink landed" {
  bath = Bath.of([drop(0, 0, 4, 1), drop(0, 0, 3, 2)])
  expect bath.origin(point(1, 1)) == Origin { drop: 1, point: point(1, 1) }
  expect bath.origin(point(0, 3.75)).drop == 0
  expect is_near(bath.origin(point(0, 3.75)).point, point(0, 2.25))
  expect bath.origin(point(13, 0)).drop is none
  expect is_near(bath.origin(point(13, 0)).point, point(12, 0))
}

test "what's at a drop's very center ends up on its rim" {
  bath = Bath.of([drop(0, 0, 2, 1)])
  expect is_near(bath.carry(point(each(0.0, 1e-170, 1e-90), 0)), point(2, 0))
}

test "a point that's far off, or isn't a number, is bare" {
  bath = Bath.of([drop(0, 0, 1e50, 1)])
  expect bath.ink_at(point(each(1e300, F64.infinity(), F64.nan()), 0)) is none
}

test "a drop that's very far off leaves the picture as it was" {
  bath = Bath.of([drop(0, 0, 1, 1), drop(1e20, 0, 1, 2)])
  expect bath.ink_at(point(0.99, 0)) == 1
  expect bath.ink_at(point(each(1.01, 5000.0), 0)) is none
}

test "a drop with a bad number is refused, and the failure says which" {
  bad = each(F64.nan(), F64.infinity(), -1e51)
  expect Bath.of([drop(0, bad, 1, 1)]) fails BadAction { index: 0, field: :center }
  expect Bath.of([drop(0, 0, 1, 1), drop(0, 0, each(bad, 0.0, -1.0), 2)]) fails BadAction {
    index: 1,
    field: :radius,
  }
}

expect "{BadAction { index: 3, field: :radius }}"
  == "action 3's radius needs a length from 1e-50 to 1e50, or 0 for a swirl"

unique type Pigment { name: Text }

test "ink can be borrowed, or impossible to copy" {
  label = "deep {"navy"}"
  borrowed = Bath<Str>.of([:drop(Drop { center: point(0, 0), radius: 1, ink: label[5..] })])
  expect borrowed.ink_at(point(0, 0)) == "navy"

  ink = Pigment { name: "ochre" }
  owned = Bath<Pigment>.of([:drop(Drop { center: point(0, 0), radius: 1, ink })])
  expect owned.ink_at(point(0, 0))?.name == "ochre"
}

test "an ink of none can be told from the bare bath" {
  bath = Bath<Int?>.of([:drop(Drop { center: point(0, 0), radius: 1, ink: none })])
  expect bath.ink_at(point(0, 0)) is some(none)
  expect bath.ink_at(point(2, 0)) is none
  expect bath.outlines(0.01) is [outline] and outline.ink is none
}
