// Pairs each stroke with the reverse that takes it back, so that both can be skipped. Working them
// out would only add rounding, which the reverses of a pile of steep strokes can magnify without
// limit.

import ./actions { Action, Point }
import ./deformations { Deformation }

// One of a bath's actions. A stroke that's taken back and its reverse each have the other's index
// as their partner.
pub data Move { deformation: Deformation, partner: Size? = none }

// Whether this is either a stroke that's taken back, or its reverse.
pub inline fn Move.is_taken_back(self) -> Bool { @partner is not none }

// Returns a move for each action.
pub fn moves_of<Ink>(actions: [Action<Ink>]) -> List<Move> {
  claim stand_for(result, actions)

  var moves = List<Move>()
  var standing = List<Size>()  // The indexes of those that aren't taken back, in order.
  for index, action in actions {
    invariant stand_for(moves, actions[..index])
    invariant every i, at in standing {
      at < index and moves[at].partner is none and every before in standing[..i] { before < at }
    }

    invariant every at in 0..index { moves[at].partner is not none or standing.has(at) }

    deformation = Deformation.of(action)
    if standing.last() is some(earlier) and takes_back(deformation, actions[earlier]) {
      _ = standing.pop()
      moves[earlier].partner = index
      moves.push(Move { deformation, partner: earlier })
    } else {
      standing.push(index)
      moves.push(Move { deformation })
    }
  }

  moves
}

// Deformations are compared, since they leave out the numbers that a comb ignores.
fn takes_back<Ink>(later: Deformation, earlier: Action<Ink>) -> Bool {
  match earlier {
    :drop(_) => false
    :comb(comb) => later == Deformation.of<Int>(:comb(comb.reversed()))
    :swirl(swirl) => later == Deformation.of<Int>(:swirl(swirl.reversed()))
  }
}

// Whether each action has its own deformation, and the only partners are a stroke and its reverse
// that have just other such pairs between them.
pub spec fn stand_for<Ink>(moves: [Move], actions: [Action<Ink>]) -> Bool {
  moves.size == actions.size
    and (every index, move in moves { identical(move.deformation, Deformation.of(actions[index])) })
    and every index, move in moves {
      if move.partner is some(other) {
        (first, last) = (min(index, other), max(index, other))
        first < last < actions.size
          and moves[other].partner == index
          and takes_back(Deformation.of(actions[last]), actions[first])
          and every between in first + 1..last {
            moves[between].partner is some(inner) and first < inner < last
          }
      }
    }
}

// Where a point ends up after the moves from index `first` on, apart from those that are taken
// back.
pub spec fn carried(moves: [Move], first: Int, point: Point) -> Point {
  decreases moves.size - first

  if not (0 <= first < moves.size) { return point }
  if moves[first].partner is not none { return carried(moves, first + 1, point) }
  carried(moves, first + 1, moves[first].deformation.apply(point))
}
