// Marbled ink patterns. List drops, combs and swirls, make a Bath of them, and ask it for the ink
// at any point or for each drop's outline. The ink can be any type of yours.

pub module

must only panic explicitly

part specs

import vectors { vec2 }
import ./actions
import ./budgets { Budget }
import ./deformations { Deformation }
import ./moves { Move, carried, moves_of, stand_for }
import ./repeats { has_no_repeats, has_only_edges_of, without_repeats_padded }
import ./sheets
import ./tracing { Tracer }

pub type Point = actions.Point
pub type Action<Ink> = actions.Action<Ink>
pub type Drop<Ink> = actions.Drop<Ink>
pub type Comb = actions.Comb
pub type Wave = actions.Wave
pub type WaveShape = actions.WaveShape
pub type Swirl = actions.Swirl
pub type Field = actions.Field
pub type Sheet = sheets.Sheet

pub fn point(x: F64, y: F64) -> Point { vec2(x, y) }

// An endless bath, and all that has been done to it, from first to last.
pub type Bath<Ink> {
  pub readonly actions: List<Action<Ink>>,
  moves: List<Move>,  // There's one for each action.
}
  claim @moves.size == @actions.size
  claim stand_for(@moves, @actions)

// The action at this index of the list has a number that's out of range.
pub data BadAction { index: Size, field: Field }

BadAction is Shown {
  fn text(self) -> Text { "action {@index}'s {@field.name} needs {@field.needs}" }
}

// Takes the actions in order, starting from a bare bath.
pub fn Bath.of(take list: List<Action<Ink>>) -> Bath<Ink> fails BadAction {
  claim succeeds == every action in old list { action.is_usable() }
  claim if succeeds { identical(result.actions, old list) }

  // A failure names the first action that can't be used, and a field of it that's out of range.
  claim if fails BadAction { index, field } {
    index < (old list).size
      and not (old list)[index].is_in_range(field)
      and every action in (old list)[..index] { action.is_usable() }
  }

  for index, action in list {
    if action.bad_field() is some(field) { fail BadAction { index, field } }
  }

  moves = moves_of(list)
  Bath { actions: list, moves }
}

// Returns the ink at a point, or none where the bath is bare.
pub fn Bath.ink_at(self, at: Point) -> read Ink? {
  // There's always an answer, and any ink in it is one that was dropped.
  claim never panics
  claim terminates
  claim if result is some(ink) {
    any action in @actions { action is :drop(drop) and identical(drop.ink, ink) }
  }

  // It's the ink of the drop that undoing the actions arrives at, and is bare only if there's none.
  claim match @undone(@actions.size, at).drop {
    some(index) =>
      @actions[index] is :drop(drop) and result is some(ink) and identical(ink, drop.ink)
    none => result is none
  }

  // Nothing shows through a drop that has just landed.
  claim if @actions.last() is some(:drop(drop))
      and (at - drop.center).length_squared() <= drop.radius * drop.radius {
    result is some(ink) and identical(ink, drop.ink)
  }

  index = try @origin(at).drop
  :drop(drop) = @actions[index] else panic("only a drop can't be undone")
  drop.ink
}

// Where something that floats on the bath began. `drop` is the index of the action that dropped it,
// and `point` is where it landed. For the bare bath, they're none and where it was at the start.
pub data Origin { drop: Size?, point: Point }

// Follows a point back, by undoing the actions from last to first until it's inside a drop.
pub fn Bath.origin(self, at: Point) -> Origin {
  claim identical(result, @undone(@actions.size, at))
  claim if result.drop is some(index) { index < @actions.size and @actions[index] is :drop(_) }
  claim if @moves.last() is some(newest) and newest.deformation.undo(at) is none {
    result.drop == @moves.size - 1
  }

  var earlier = at
  for index, move in reverse @moves {
    invariant identical(@undone(index, earlier), @undone(@actions.size, at))

    if move.is_taken_back() { continue }
    earlier = move.deformation.undo(earlier) else return Origin { drop: index, point: earlier }
  }

  Origin { drop: none, point: earlier }
}

// Follows a point forward through the actions from index `first` on, and returns where it ends up.
pub fn Bath.carry(self, start: Point, first: Size = 0) -> Point {
  require first <= @actions.size

  claim identical(result, carried(@moves_from(first), first, start))

  var later = start
  for move in @moves[first..] {
    // A reverse isn't skipped if the point missed the stroke that it takes back.
    if move.partner is some(other) and other >= first { continue }
    later = move.deformation.apply(later)
  }

  later
}

// The edge of one drop, as a polygon whose last point joins its first. Later drops may lie inside
// it.
pub data Outline<Ink> { ink: Ink, points: List<Point> }

pub type OutlineError =
  | out_of_points(Size)      // The budget ran out on the drop at this index of the list of actions.
  | tolerance_too_fine(F64)  // This is the least that rounding allows for these actions.
  | bad_sheet

OutlineError is Shown {
  fn text(self) -> Text {
    match self {
      :out_of_points(index) =>
        "ran out of points on action {index}'s outline: raise max_points or the tolerance"
      :tolerance_too_fine(finest) => "the tolerance has to be at least {finest} for these actions"
      :bad_sheet =>
        "a sheet needs corners with coordinates from -1e50 to 1e50, and a width and height above 0"
    }
  }
}

// Returns an outline for each drop, oldest first, which is the order to paint them in. An edge is
// split until its measured error is within `tolerance`. `max_points` is for all the outlines
// together. With a `sheet`, each is cut down to the part that's on it, which may have no points.
pub fn Bath.outlines<Ink: Copy>(
  self,
  tolerance: F64,
  max_points: Size = 1_000_000,
  sheet: Sheet? = none,
) -> List<Outline<Ink>> fails OutlineError {
  claim never panics
  claim terminates
  claim if succeeds {
    identical(result.map(outline => outline.ink), dropped_inks(@actions))
  }

  claim if succeeds { result.sum(outline => outline.points.size) <= max_points }
  claim if succeeds and sheet is none {
    every outline in result { outline.points.size >= 4 }
  }

  // No edge has zero length, in an outline that has four or more different points.
  claim if succeeds {
    every outline in result { outline.points.size <= 4 or has_no_repeats(outline.points) }
  }

  // No edge has a measured error above the tolerance.
  claim if succeeds and sheet is none {
    every index in 0..@actions.size { @is_outlined(index, result, tolerance) }
  }

  // A sheet only trims those same outlines, and no point lies off it.
  claim if succeeds {
    every index, action in @actions {
      if action is :drop(_) {
        result.get(dropped_inks(@actions[..index]).size) is some(outline)
          and identical(outline.points, @shape(index, tolerance, sheet))
      }
    }
  }

  claim if succeeds and sheet is some(paper) {
    every outline in result {
      every at in outline.points { paper.holds(at) }
    }
  }

  // It only fails if the sheet is bad, the tolerance is too fine or the budget is too small, and it
  // says which.
  spec is_bad_sheet = sheet is some(paper) and not paper.is_usable()
  spec least = tracing.finest_tolerance(@moves)
  spec needed = @budget_needed(@actions.size, tolerance, sheet)
  spec kept = @points_kept(@actions.size, tolerance, sheet)

  claim succeeds == (not is_bad_sheet and tolerance >= least and needed <= max_points)
  claim if succeeds { result.sum(outline => outline.points.size) == kept }
  claim (fails :bad_sheet) == is_bad_sheet
  claim if not is_bad_sheet and not (tolerance >= least) {
    fails :tolerance_too_fine(given) and identical(given, least)
  }

  claim if fails :tolerance_too_fine(_) { not (tolerance >= least) }

  // The drops before the one that it names all fit in the budget, and that one doesn't.
  claim if fails :out_of_points(index) {
    @actions.get(index) is some(:drop(_))
      and @budget_needed(index, tolerance, sheet) <= max_points
      and max_points < @budget_needed(index + 1, tolerance, sheet)
  }

  if sheet is some(paper) and not paper.is_usable() { fail :bad_sheet }

  finest = tracing.finest_tolerance(@moves)
  if not (tolerance >= finest) { fail :tolerance_too_fine(finest) }

  tracer = Tracer(@moves, tolerance)
  var outlines = List<Outline<Ink>>(), budget = Budget.of(max_points)
  for index, action in @actions {
    invariant @leaves(budget, max_points, index, tolerance, sheet)
    invariant budget.points_to_keep == max_points - outlines.sum(outline => outline.points.size)
    invariant outlines.size == dropped_inks(@actions[..index]).size
    invariant if sheet is none {
      every earlier in 0..index { @is_outlined(earlier, outlines, tolerance) }
    }

    :drop(drop) = action else continue
    proof @totals_only_grow(index, tolerance, sheet)
    (whole, repeats) =
      tracer.trace(index, drop.center, drop.radius, budget) else fail :out_of_points(index)

    traced = whole.size
    points = if sheet is some(paper) { paper.trim(whole) } else { whole }
    prove identical(points, @shape(index, tolerance, sheet))
    prove traced == @shape(index, tolerance, none).size
    budget = budget.after(traced, points.size, repeats) else fail :out_of_points(index)
    outlines.push(Outline { ink: drop.ink, points })
  }

  outlines
}
