// The limit that `max_points` puts on a bath's outlines.

// What's left for each of three totals, none of which may go over `max_points`.
pub data Budget {
  points_to_trace: Size,    // The outlines' points before they're trimmed.
  points_to_keep: Size,     // Their points afterward. A cut can add points as well as remove them.
  repeats_to_remove: Size,  // These don't count as points, but with no limit tracing might not end.
}

pub fn Budget.of(max_points: Size) -> Budget {
  Budget { points_to_trace: max_points, points_to_keep: max_points, repeats_to_remove: max_points }
}

// Each edge that's traced gives either a point or a repeat.
pub fn Budget.most_edges(self) -> Int { @points_to_trace + @repeats_to_remove }

// Returns what's left after one more outline, or none if it doesn't fit.
pub fn Budget.after(self, traced: Size, kept: Size, repeats: Size) -> Budget? {
  Budget {
    points_to_trace: try Size.of(@points_to_trace - traced),
    points_to_keep: try Size.of(@points_to_keep - kept),
    repeats_to_remove: try Size.of(@repeats_to_remove - repeats),
  }
}
