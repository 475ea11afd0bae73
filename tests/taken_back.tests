// Strokes that are taken back, by drawing their reverses from last to first.

import marbling { Action, Bath, Comb, Point, point }
import ./helpers { drop }

const unit_drop = drop(0, 0, 1, 7)

fn and_back(strokes: [Action<Int>]) -> List<Action<Int>> {
  strokes + strokes.reversed().map(stroke => match stroke {
    :comb(comb) => Action<Int>.comb(comb.reversed())
    :swirl(swirl) => :swirl(swirl.reversed())
    :drop(_) => panic("a drop has no reverse")
  })
}

// One tooth, drawn around a square.
fn laps(count: Size, side: F64) -> List<Action<Int>> {
  corners = [point(0, 0), point(side, 0), point(side, side), point(0, side)]
  List.filled_by(4 * count, i => {
    :comb(Comb { through: corners[i % 4], pull: corners[(i + 1) % 4] - corners[i % 4], reach: 1 })
  })
}

fn is_unit_circle(outline: [Point]) -> Bool { outline.all(at => at.length().is_near(1, 0.012)) }

test "laps of a square that are taken back leave a drop round" {
  (count, side) = each((2, 30.0), (1, 1000.0), (1, 30.0), (2, 10.0))
  expect is_unit_circle(Bath.of([unit_drop] + and_back(laps(count, side))).outlines(0.01)[0].points)
}
