// Turns a drop's rim into a polygon. Each point is carried from the rim through all the later
// actions, so errors don't build up from one action to the next.

import vectors { vec2 }
import ./actions { Point }
import ./budgets { Budget }
import ./curves { Curve, Details, is_close }
import ./deformations { Deformation }
import ./moves { Move, carried }
import ./repeats { dedup_only_grows, without_repeats_padded }
import ./samples { Samples, sample_count }

pub type Tracer {
  moves: [Move],
  tolerance: F64,
  grain: F64,  // The pattern's extent times `grain_per_extent`.
}

pub fn Tracer.new(moves: [Move], tolerance: F64) -> Tracer {
  claim identical(result.moves, moves) and identical(result.tolerance, tolerance)

  Tracer { moves, tolerance, grain: grain_of(moves) }
}

// Returns the least tolerance that rounding allows, with a margin for strokes that magnify one
// another.
pub fn finest_tolerance(moves: [Move]) -> F64 {
  grain_of(moves) * max(largest(moves, Deformation.steepness), 1.0)
}

// This is a few thousand times the gap between floats.
const grain_per_extent = 1e-12

fn grain_of(moves: [Move]) -> F64 { largest(moves, Deformation.extent) * grain_per_extent }

// Strokes that are taken back don't count, and if nothing else is left the answer is 0.
fn largest(moves: [Move], measure: fn(Deformation) -> F64) -> F64 {
  var most = 0.0
  for move in moves {
    if not move.is_taken_back() { most = max(most, measure(move.deformation)) }
  }

  most
}

// Returns the outline of the drop at this index, and how many points that rounding repeated were
// taken out of it. It gives up once those are sure not to fit the budget.
pub fn Tracer.trace(
  self,
  index: Size,
  center: Point,
  radius: F64,
  budget: Budget,
) -> (List<Point>, Size)? {
  require index < @moves.size

  spec edges = @edges(index, center, radius)
  spec polygon = @polygon(index, center, radius)

  claim if result is none {
    edges.size > budget.most_edges() or polygon.deduped().size - 1 > budget.points_to_trace
  }

  claim if result is not none { edges.size <= min(budget.most_edges(), Size.max_items()) }
  claim if result is not none { @is_accurate(polygon, edges) }
  claim if result is some((outline, repeats)) {
    identical(outline, without_repeats_padded(polygon))
      and outline.size >= 4
      and outline.size + repeats == edges.size
  }

  most_edges = budget.most_edges()
  var points = List<Point>(), different = 0  // `different` counts a run of equal points once.

  // The last of these is the next along the outline. Each will add at least one point.
  var pending = quarters(index + 1, center, radius).reversed()

  while pending.size > 0 {
    invariant points.size + pending.size >= 4 and points.size <= most_edges
    invariant different == points.deduped().size
    invariant every waiting in pending { waiting.stage <= @moves.size }
    invariant points.size <= edges.size
    invariant identical(edges[points.size..], @refined(pending, any_budget - points.size))
    invariant every i, point in points {
      identical(point, @start_of(edges[i])) and @is_edge(edges[i])
    }

    decreases (most_edges - points.size, most_edges + 1 - pending.size)

    if points.size + pending.size > most_edges { return none }

    // The last point may yet turn out to repeat the first.
    if different - 1 > budget.points_to_trace {
      prove identical(points, polygon[..points.size])
      proof dedup_only_grows(polygon, points.size)
      return none
    }

    span = @advance(pending.remove(pending.size - 1))
    if @carry(span) is some(curve) and curve.is_straight(@tolerance) {
      if points.last() != curve.samples.first() { different += 1 }
      points.push(curve.samples.first())
    } else {
      middle = span.at(0.5)
      pending.push(Span { ..span, start: middle })
      pending.push(Span { ..span, end: middle })
    }
  }

  prove every span in edges { @stands_in(@start_of(span), @end_of(span), span) } by {
    @edge_stands_in(span)
  }

  prove identical(points, polygon)
  outline = without_repeats_padded(points)
  repeats = points.size - outline.size
  (outline, repeats)
}

// A piece of an outline, as it was just before the action at index `stage`. It's the short arc
// around `pivot` from `start` to `end`, or a straight line if there's no pivot.
type Span { start: Point, end: Point, stage: Size, pivot: Point? }

fn quarters(stage: Size, center: Point, radius: F64) -> List<Span> {
  corners = [vec2(radius, 0.0), vec2(0.0, radius), vec2(-radius, 0.0), vec2(0.0, -radius)]
  List.filled_by(4, i => Span {
    start: center + corners[i],
    end: center + corners[(i + 1) % 4],
    stage,
    pivot: center,
  })
}

// Returns the point that's a fraction of the way along.
fn Span.at(self, fraction: F64) -> Point {
  pivot = @pivot else return @start.mix(@end, fraction)
  (first, last) = (@start - pivot, @end - pivot)
  if first.length() == 0.0 { return @start.mix(@end, fraction) }  // The radius was rounded away.
  angle = first.cross(last).atan2(first.dot(last)) * fraction

  // After `advance`, the ends can be at slightly different distances from the pivot.
  growth = 1.0 + (last.length() / first.length() - 1.0) * fraction
  pivot + first.rotate(vec2(angle.cos(), angle.sin())) * growth
}

// A straight line's is infinite.
fn Span.radius(self) -> F64 {
  if @pivot is some(pivot) { (@start - pivot).length() } else { F64.infinity() }
}

// The ends are kept exactly, so that neighboring spans meet however much they're stretched.
fn Span.samples(self) -> Samples {
  claim identical(result.get(0), @start) and identical(result.get(7), @end)
  claim every i in 1..=6 { identical(result.get(i), @at(F64(i) / 7.0)) }

  Samples.of(fraction => if fraction == 0.0 {
    @start
  } else if fraction == 1.0 {
    @end
  } else {
    @at(fraction)
  })
}

// Halving a span on its own rim can run out of floats. A row of drops stretches a speck of the
// first one around all the rest, and a drop that lands right on an outline opens one point into
// half a circle. Well before the floats run out, that magnifies their rounding into a jitter, which
// would be traced too. So a span is moved on through the actions for as long as its two ends say
// all there is to say about it, and is described afresh there. After a drop, it's an arc around it.
fn Tracer.advance(self, short: Span) -> Span {
  require short.stage <= @moves.size

  claim result.stage <= @moves.size
  claim identical(@start_of(result), @start_of(short))
    and identical(@end_of(result), @end_of(short))

  var span = short
  for move in @moves[short.stage..] {
    // This is some twenty floats, even where many strokes have carried the span beyond the extent.
    least = max(@grain, span.start.length() * grain_per_extent) / 256.0

    // Describing a longer span afresh mustn't cut off a corner, or flatten a bend by more than
    // rounding does, since later actions could magnify the loss.
    length = (span.end - span.start).length()
    if length > least and length * length > least * span.radius() { break }

    // A stroke leaves the span a straight line even if it's skipped. Keeping an arc here would be
    // as accurate, but would change some outlines' points.
    if move.is_taken_back() {
      span = Span { ..span, stage: span.stage + 1, pivot: none }
      continue
    }

    if length > least and move.deformation.distorts(span.start, span.end, least) { break }

    span = Span {
      start: move.deformation.apply(span.start),
      end: move.deformation.apply(span.end),
      stage: span.stage + 1,
      pivot: if move.deformation is :spread(spread) { spread.center } else { none },
    }
  }

  span
}

// Returns where a span's samples and details are after the last action, or none if the samples are
// too far apart to show what happened to it.
simd fn Tracer.carry(self, span: Span) -> Curve? {
  require span.stage <= @moves.size

  claim if result is some(curve) {
    every i in 0..sample_count {
      identical(curve.samples.get(i), carried(@moves, span.stage, span.samples().get(i)))
    }
  }

  // With no moves left, copying the samples would make the newest drop a tenth slower to trace.
  if span.stage == @moves.size {
    return Curve { samples: span.samples(), details: Details {} }
  }

  var samples = span.samples().fresh_copy(), details = Details {}
  for done, move in @moves[span.stage..] {
    invariant every i in 0..sample_count {
      identical(
        carried(@moves, span.stage + done, samples.get(i)),
        carried(@moves, span.stage, span.samples().get(i)),
      )
    }

    if move.is_taken_back() { continue }
    if not move.deformation.check_and_add_corners(samples, edit details) { return none }
    move.deformation.apply_to_each(edit samples)
    if not details.is_empty() { move.deformation.apply_to_details(edit details) }
  }

  Curve { samples, details }
}

// Where a span's ends are after the last action.
spec fn Tracer.start_of(self, span: Span) -> Point { carried(@moves, span.stage, span.start) }

spec fn Tracer.end_of(self, span: Span) -> Point { carried(@moves, span.stage, span.end) }

// No budget is larger than this, even with its repeats.
const any_budget = 1 << 57

// The spans that become the edges of a drop's outline, whatever the budget.
pub spec fn Tracer.edges(self, index: Size, center: Point, radius: F64) -> [Span] {
  require index < @moves.size

  claim result.size >= 4
  claim @are_joined(result) and identical(@end_of(result[result.size - 1]), @start_of(result[0]))

  @refined(quarters(index + 1, center, radius).reversed(), any_budget)
}

// The points of a drop's outline, whatever the budget.
pub spec fn Tracer.polygon(self, index: Size, center: Point, radius: F64) -> [Point] {
  require index < @moves.size

  @edges(index, center, radius).map(span => @start_of(span))
}

// Takes the spans from last to first, and halves each only until it can be an edge. It gives up
// once there are more than `room`.
spec fn Tracer.refined(self, pending: [Span], room: Int) -> [Span] {
  require every span in pending { span.stage <= @moves.size }
  decreases (room, room + 1 - pending.size)

  claim result.size >= pending.size
  claim if pending.size == 0 {
    result.size == 0
  } else {
    identical(@start_of(result[0]), @start_of(pending[pending.size - 1]))
      and identical(@end_of(result[result.size - 1]), @end_of(pending[0]))
  }

  claim if every i in 1..pending.size {
    identical(@end_of(pending[i]), @start_of(pending[i - 1]))
  } {
    @are_joined(result)
  }

  if pending.size == 0 or pending.size > room { return pending.reversed() }
  rest = pending[..pending.size - 1]
  span = @advance(pending[pending.size - 1])
  if @is_edge(span) { return [span] + @refined(rest, room - 1) }

  middle = span.at(0.5)
  @refined(rest + [Span { ..span, start: middle }, Span { ..span, end: middle }], room)
}

spec fn Tracer.is_edge(self, span: Span) -> Bool {
  span.stage <= @moves.size and @carry(span) is some(curve) and curve.is_within(@tolerance)
}

spec fn Tracer.are_joined(self, spans: [Span]) -> Bool {
  every i in 1..spans.size { identical(@end_of(spans[i - 1]), @start_of(spans[i])) }
}

// Whether each edge of a polygon, including the one that closes it, can stand in for its span.
pub spec fn Tracer.is_accurate(self, polygon: [Point], spans: [Span]) -> Bool {
  polygon.size == spans.size and every i, span in spans {
    @stands_in(polygon[i], polygon[if i + 1 == polygon.size { 0 } else { i + 1 }], span)
  }
}

// Whether an edge joins a span's ends, and passes within the tolerance of where the actions take
// six evenly spaced points of the span, and of the corners and crests that were found between
// those.
spec fn Tracer.stands_in(self, start: Point, end: Point, span: Span) -> Bool {
  identical(start, @start_of(span))
    and identical(end, @end_of(span))
    and (every i in 1..=6 {
      is_close(
        carried(@moves, span.stage, span.at(F64(i) / 7.0)),
        start.mix(end, F64(i) / 7.0),
        @tolerance,
      )
    })
    and span.stage <= @moves.size
    and @carry(span) is some(curve)
    and curve.has_corners_and_crests_within(start, end, @tolerance)
}

proof fn Tracer.edge_stands_in(self, span: Span) {
  require @is_edge(span)

  claim @stands_in(@start_of(span), @end_of(span), span)
}
