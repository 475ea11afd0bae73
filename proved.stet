// Laws about several calls. This file is only here for its proofs, and users can't import it.

import ./marbling { Action, Bath }

// Adding a comb or a swirl anywhere in the list leaves the outlines' number and order as they were.
pub proof fn a_stroke_keeps_the_outlines(
  plain: Bath<Int>,
  combed: Bath<Int>,
  at: Size,
  stroke: Action<Int>,
  tolerance: F64,
  max_points: Size,
) {
  require stroke is not :drop(_), at <= plain.actions.size
  require identical(combed.actions, plain.actions[..at] + [stroke] + plain.actions[at..])

  claim if inks_of(plain, tolerance, max_points) is some(before)
      and inks_of(combed, tolerance, max_points) is some(after) {
    after == before
  }
}

// Returns the ink of each outline, or none if there are no outlines to be had.
fn inks_of(bath: Bath<Int>, tolerance: F64, max_points: Size) -> List<Int>? {
  outlines = bath.outlines(tolerance, max_points) catch _ { return none }
  outlines.map(outline => outline.ink)
}
