// Laws about several calls. This file is only here for its proofs, and users can't import it.

import ./deformations { Deformation }
import ./marbling { Action, Bath, Comb, Sheet }

// Adding a comb or a swirl anywhere in the list leaves the outlines' number and order as they were.
pub proof fn a_stroke_keeps_the_outlines(
  plain: Bath<Int>,
  combed: Bath<Int>,
  at: Size,
  stroke: Action<Int>,
  tolerance: F64,
  max_points: Size,
) {
  require stroke is not :drop(_), at <= plain.actions.size
  require identical(combed.actions, plain.actions[..at] + [stroke] + plain.actions[at..])

  claim if inks_of(plain, tolerance, max_points) is some(before)
      and inks_of(combed, tolerance, max_points) is some(after) {
    after == before
  }
}

// A bath accepts a comb's reverse just when it accepts the comb, whatever its wave.
pub proof fn a_comb_can_be_reversed(comb: Comb) {
  claim (Action<Int>.comb(comb.reversed()).bad_field() is none)
    == (Action<Int>.comb(comb).bad_field() is none)
}

// A bath works only from the deformations, so such a comb gives exactly the straight one's answers.
pub proof fn no_sway_is_no_wave(comb: Comb) {
  require comb.wave is some(wave) and wave.sway == 0.0

  claim identical(
    Deformation.of<Int>(:comb(comb)),
    Deformation.of<Int>(:comb(Comb { ..comb, wave: none })),
  )
}

// If some budget is enough, another is too just when it covers the points that were returned, and
// is no less than the repeats that were taken out of them.
pub proof fn a_budget_is_enough_if_the_points_fit(
  bath: Bath<Int>,
  tolerance: F64,
  ample: Size,
  budget: Size,
) {
  claim if bath.outlines(tolerance, ample) returns outlines {
    (inks_of(bath, tolerance, budget) is not none)
      == (outlines.sum(outline => outline.points.size) <= budget
        and bath.repeats_removed(bath.actions.size, tolerance) <= budget)
  }
}

// The number that a refusal gives is the least tolerance that isn't refused, whatever the budget.
pub proof fn the_finest_tolerance_is_accepted(
  bath: Bath<Int>,
  refused: F64,
  retry: F64,
  budget: Size,
  new_budget: Size,
) {
  claim if finest_of(bath, refused, budget) is some(finest) {
    (finest_of(bath, retry, new_budget) is none) == (retry >= finest)
  }
}

// A sheet doesn't change the number that a refusal gives.
pub proof fn a_sheet_keeps_the_finest_tolerance(
  bath: Bath<Int>,
  tolerance: F64,
  budget: Size,
  sheet: Sheet,
) {
  require sheet.is_usable()

  claim identical(finest_of(bath, tolerance, budget, sheet), finest_of(bath, tolerance, budget))
}

// Returns the number that's given if the tolerance is refused.
fn finest_of(bath: Bath<Int>, tolerance: F64, max_points: Size, sheet: Sheet? = none) -> F64? {
  _ = bath.outlines(tolerance, max_points, sheet) catch e {
    if e is :tolerance_too_fine(finest) { return finest }
  }

  none
}

// Returns the ink of each outline, or none if there are no outlines to be had.
fn inks_of(bath: Bath<Int>, tolerance: F64, max_points: Size) -> List<Int>? {
  outlines = bath.outlines(tolerance, max_points) catch _ { return none }
  outlines.map(outline => outline.ink)
}
