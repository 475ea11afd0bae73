// Marbled ink patterns. List drops, combs and swirls, make a Bath of them, and ask it for the ink
// at any point. The ink can be any type of yours.

pub module

import vectors { vec2 }
import ./actions
import ./deformations { Deformation }

pub type Point = actions.Point
pub type Action<Ink> = actions.Action<Ink>
pub type Drop<Ink> = actions.Drop<Ink>
pub type Comb = actions.Comb
pub type Swirl = actions.Swirl
pub type Field = actions.Field

pub fn point(x: F64, y: F64) -> Point { vec2(x, y) }

// An endless bath, and all that has been done to it, from first to last.
pub type Bath<Ink> {
  pub readonly actions: List<Action<Ink>>,
  deformations: List<Deformation>,  // There's one for each action.
}

// The action at this index of the list has a number that's out of range.
pub data BadAction { index: Size, field: Field }

BadAction is Shown {
  fn text(self) -> Text { "action {@index}'s {@field.name} needs {@field.needs}" }
}

// Takes the actions in order, starting from a bare bath.
pub fn Bath.of(take list: List<Action<Ink>>) -> Bath<Ink> fails BadAction {
  for index, action in list {
    if action.bad_field() is some(field) { fail BadAction { index, field } }
  }

  deformations = list.map(action => Deformation.of(action))
  Bath { actions: list, deformations }
}

// Returns the ink at a point, or none where the bath is bare.
pub fn Bath.ink_at(self, at: Point) -> read Ink? {
  index = try @origin(at).drop
  :drop(drop) = @actions[index] else panic("only a drop can't be undone")
  drop.ink
}

// Where something that floats on the bath began. `drop` is the index of the action that dropped it,
// and `point` is where it landed. For the bare bath, they're none and where it was at the start.
pub data Origin { drop: Size?, point: Point }

// Follows a point back, by undoing the actions from last to first until it's inside a drop.
pub fn Bath.origin(self, at: Point) -> Origin {
  var earlier = at
  for index, deformation in reverse @deformations {
    earlier = deformation.undo(earlier) else return Origin { drop: index, point: earlier }
  }

  Origin { drop: none, point: earlier }
}

// Follows a point forward through the actions from index `first` on, and returns where it ends up.
pub fn Bath.carry(self, start: Point, first: Size = 0) -> Point {
  require first <= @actions.size

  var later = start
  for deformation in @deformations[first..] { later = deformation.apply(later) }
  later
}
