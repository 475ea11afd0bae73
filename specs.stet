// The terms in which marbling.stet states its claims. None of this runs.

part of marbling

// Where the ink that was at a point after the first `count` actions came from.
pub spec fn Bath.undone(self, count: Size, at: Point) -> Origin {
  if not (0 < count <= @actions.size) { return Origin { drop: none, point: at } }
  newest = @actions[count - 1]
  if newest is :drop(drop) and (at - drop.center).length_squared() <= drop.radius * drop.radius {
    return Origin { drop: count - 1, point: at }
  }

  if @moves[count - 1].partner is not none { return @undone(count - 1, at) }
  @undone(count - 1, Deformation.of(newest).undo(at) else at)
}

// A reverse does move a point that missed the stroke which it takes back.
spec fn Bath.moves_from(self, first: Size) -> [Move] {
  @moves.map(move => if move.partner is some(other) and other < first {
    Move { ..move, partner: none }
  } else {
    move
  })
}

// Whether the action at this index, if it's a drop, has an outline that's within the tolerance.
pub spec fn Bath.is_outlined<Ink: Copy>(
  self,
  index: Int,
  outlines: [Outline<Ink>],
  tolerance: F64,
) -> Bool {
  some(:drop(drop)) = @actions.get(index) else return true
  outline = outlines.get(dropped_inks(@actions[..index]).size) else return false
  tracer = Tracer(@moves, tolerance)
  traced = tracer.polygon(index, drop.center, drop.radius)
  tracer.is_accurate(traced, tracer.edges(index, drop.center, drop.radius))
    and has_only_edges_of(outline.points, traced)
}

// How many points the untrimmed outlines of the first `count` actions have, whatever the budget.
pub spec fn Bath.points_traced(self, count: Int, tolerance: F64) -> Int {
  range_list(0, count).sum(index => @shape(index, tolerance, none).size)
}

// How many they have once they're trimmed.
pub spec fn Bath.points_kept(self, count: Int, tolerance: F64, sheet: Sheet?) -> Int {
  claim if sheet is none { result == @points_traced(count, tolerance) }

  range_list(0, count).sum(index => @shape(index, tolerance, sheet).size)
}

// How many repeated points are taken out of them.
pub spec fn Bath.repeats_removed(self, count: Int, tolerance: F64) -> Int {
  range_list(0, count).sum(index => if @actions.get(index) is some(:drop(drop)) {
    Tracer(@moves, tolerance).edges(index, drop.center, drop.radius).size
      - @shape(index, tolerance, none).size
  } else {
    0
  })
}

// The least budget that's enough for them.
pub spec fn Bath.budget_needed(self, count: Int, tolerance: F64, sheet: Sheet?) -> Int {
  points = max(@points_traced(count, tolerance), @points_kept(count, tolerance, sheet))
  max(points, @repeats_removed(count, tolerance))
}

// Whether this budget is what they leave of `max_points`.
spec fn Bath.leaves(
  self,
  budget: Budget,
  max_points: Size,
  count: Int,
  tolerance: F64,
  sheet: Sheet?,
) -> Bool {
  budget.points_to_trace == max_points - @points_traced(count, tolerance)
    and budget.points_to_keep == max_points - @points_kept(count, tolerance, sheet)
    and budget.repeats_to_remove == max_points - @repeats_removed(count, tolerance)
}

// The points that the action at this index gives, whatever the budget.
pub spec fn Bath.shape(self, index: Int, tolerance: F64, sheet: Sheet?) -> [Point] {
  some(:drop(drop)) = @actions.get(index) else return []
  traced = Tracer(@moves, tolerance).polygon(index, drop.center, drop.radius)

  // No list that a program holds can be longer than this.
  if traced.size > 1 << 48 { return traced }
  whole = without_repeats_padded(traced)
  if sheet is some(paper) and paper.is_usable() { paper.trim(whole) } else { whole }
}

// The drops' inks, in order.
pub spec fn dropped_inks<Ink: Copy>(list: [Action<Ink>]) -> [Ink] {
  list.filter_map(action => if action is :drop(drop) { drop.ink } else { none })
}

// Each action adds its own share to the totals, and later ones can't take any away.
proof fn Bath.totals_only_grow(self, index: Size, tolerance: F64, sheet: Sheet?) {
  require index < @actions.size

  claim @points_traced(index + 1, tolerance)
    == @points_traced(index, tolerance) + @shape(index, tolerance, none).size
  claim @points_kept(index + 1, tolerance, sheet)
    == @points_kept(index, tolerance, sheet) + @shape(index, tolerance, sheet).size
  claim if @actions[index] is :drop(drop) {
    @repeats_removed(index + 1, tolerance) + @shape(index, tolerance, none).size
      == @repeats_removed(index, tolerance)
        + Tracer(@moves, tolerance).edges(index, drop.center, drop.radius).size
  }

  claim @budget_needed(index + 1, tolerance, sheet)
    <= @budget_needed(@actions.size, tolerance, sheet)
}

// These are older names, which other programs' claims may still use.
pub spec fn Bath.points_needed(self, count: Int, tolerance: F64) -> Int {
  @points_traced(count, tolerance)
}

pub spec fn Bath.repeats_dropped(self, count: Int, tolerance: F64) -> Int {
  @repeats_removed(count, tolerance)
}
