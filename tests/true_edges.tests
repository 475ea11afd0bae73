// Compares an outline with its drop's true edge, as the plain version carries it.

import marbling { Action, Bath, Point }
import math { pi }
import ./helpers { drop, leeway }
import ./model { from_polar, moved_by_all }
import ./polygons { Edge, distance_to_edge, edges_of }

// Returns a place on the first drop's true edge that's too far from its outline, if there is one.
// It follows the whole edge, in steps that are too short to jump over a spike.
pub fn stray_point(actions: [Action<Int>], tolerance: F64) -> Point? {
  :drop(first) = actions[0] else panic("the pattern starts with a drop")
  outline = Bath.of(actions).outlines(tolerance)[0].points

  edges = edges_of(outline)
  var bearing = 0.0, step = 0.0, edge = 0, last = outline[0]
  while bearing < 2.0 * pi {
    at = moved_by_all(actions[1..], from_polar(first.center, first.radius, bearing + step))
    if (at - last).length() > tolerance / 2.0 and step > 1e-14 {
      step /= 2.0
      continue
    }

    edge = nearby_edge(edges, edge, at, leeway * tolerance) else return at
    (bearing, last) = (bearing + step, at)
    step = (step * 1.1).clamp(1e-14, 0.005)
  }

  none
}

// It's nearly always the edge that was found last time, or the next.
fn nearby_edge(edges: [Edge], from: Int, at: Point, limit: F64) -> Int? {
  for count in 0..edges.size {
    index = (from + count) % edges.size
    if edges[index].distance_to(at) <= limit { return index }
  }

  none
}

// Whether a point of the unit circle ends up near its outline. A needle that's this thin could fall
// between the steps of `stray_point`.
pub fn ends_near_outline(strokes: [Action<Int>], start: Point, tolerance: F64) -> Bool {
  outline = Bath.of([drop(0, 0, 1, 0)] + strokes).outlines(tolerance)[0].points
  distance_to_edge(outline, moved_by_all(strokes, start)) <= leeway * tolerance
}
