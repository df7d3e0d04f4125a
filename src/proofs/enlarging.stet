// An outline that winds at least as often as a proper one, everywhere, has all of that one within
// it.
//
// The hard part is a place on the smaller outline itself. Unless it's on the larger one too,
// there's room for a step that passes over no edge of that. A step to the left goes inside the
// smaller outline, where both windings are at least 1.
import /src/geometry { Edge, Point }
import /src/plane {
  Place, Segment, Spot, edge_of, edges_of, is_on, is_on_outline, is_proper, is_within, winding,
}
import ./clashes { only_joints_are_shared }
import ./inside { winds_once_or_not }
import ./left_side { has_length, is_inner, once_left_of_edge }
import ./segments {
  boxes_meet, dot, keeps_order, magnified, magnifying_keeps_sides, meet, product_sign, rescaled,
  side_is_between, size_of, times,
}
import ./windings {
  finer_winding, moving_freely, moving_over, one_if, passes_only_what_it_meets, passing,
  ties_go_left,
}

pub spec fn winds_no_less(smaller: [Point], larger: [Point]) -> Bool {
  every place: Place {
    winding(edges_of(smaller), place) <= winding(edges_of(larger), place)
  }
}

// A move from the spot, on a map that's magnified by `factor`. A large factor makes it short.
spec fn step(spot: Spot, way: Spot, factor: Int) -> Segment {
  from = times(spot, factor)
  Segment { from, to: Spot { x: from.x + way.x, y: from.y + way.y } }
}

// Any factor above this keeps a step clear of the segment, unless it starts there.
spec fn factor_for(segment: Segment, way: Spot) -> Int {
  size_of(way.x) + size_of(way.y) + size_of(drift(segment, way))
}

// How much `side` changes when a spot moves this way.
spec fn drift(segment: Segment, way: Spot) -> Int {
  (segment.to.x - segment.from.x) * way.y - (segment.to.y - segment.from.y) * way.x
}

spec fn factor_for_all(edges: [Edge], scale: Int, way: Spot) -> Int {
  opaque

  claim result > 1
  claim every edge in edges { result > factor_for(Segment.of(edge, scale), way) }

  last = edges.last() else return 2
  max(
    factor_for_all(edges[..edges.size - 1], scale, way),
    factor_for(Segment.of(last, scale), way) + 1,
  )
}

proof fn keeps_a_lead(a: Int, b: Int, factor: Int) {
  require factor > 0
  claim if a < b { a * factor + factor <= b * factor }
  claim if a > b { a * factor >= b * factor + factor }
}

proof fn step_keeps_clear(segment: Segment, spot: Spot, way: Spot, factor: Int) {
  require not segment.has(spot), factor > factor_for(segment, way)
  claim not meet(magnified(segment, factor), step(spot, way, factor))

  large = magnified(segment, factor)
  move = step(spot, way, factor)
  if segment.side(spot) != 0 {
    step_stays_on_its_side(segment, spot, way, factor)

    // Both of the segment's ends are on its line, so the step has neither.
    if move.has(large.from) { side_is_between(move, large.from, large) }
    if move.has(large.to) { side_is_between(move, large.to, large) }
  } else if meet(large, move) {
    // The spot is in line, but outside the segment's box, and the step is too short to get there.
    boxes_meet(large, move)
    keeps_a_lead(spot.x, segment.from.x, factor)
    keeps_a_lead(spot.x, segment.to.x, factor)
    keeps_a_lead(spot.y, segment.from.y, factor)
    keeps_a_lead(spot.y, segment.to.y, factor)
  }
}

proof fn step_stays_on_its_side(segment: Segment, spot: Spot, way: Spot, factor: Int) {
  require segment.side(spot) != 0, factor > size_of(drift(segment, way))

  spec first = magnified(segment, factor).side(step(spot, way, factor).from)
  spec last = magnified(segment, factor).side(step(spot, way, factor).to)
  claim (first > 0 and last > 0) or (first < 0 and last < 0)

  magnifying_keeps_sides(segment, spot, factor)
  prove last == factor * (segment.side(spot) * factor + drift(segment, way))
}

// A short step from a place that's off an outline stays off it, and keeps the winding.
proof fn step_changes_nothing(outline: [Point], place: Place, way: Spot, factor: Int) {
  require outline.size > 0, not is_on_outline(outline, place)
  require factor >= factor_for_all(edges_of(outline), place.scale, way)

  spec end = Place { spot: step(place.spot, way, factor).to, scale: place.scale * factor }
  claim not is_on_outline(outline, end)
  claim winding(edges_of(outline), end) == winding(edges_of(outline), place)

  move = step(place.spot, way, factor)
  prove every i in 0..outline.size {
    not meet(Segment.of(edge_of(outline, i), end.scale), move)
  } by {
    step_keeps_clear(Segment.of(edge_of(outline, i), place.scale), place.spot, way, factor)
  }

  moving_freely(outline, end.scale, move)
  finer_winding(edges_of(outline), place, factor)
}

spec fn leftward(segment: Segment) -> Spot {
  Spot { x: segment.from.y - segment.to.y, y: segment.to.x - segment.from.x }
}

proof fn passes_to_the_left(segment: Segment, spot: Spot, factor: Int) {
  require is_inner(segment, spot), factor > 0
  claim passing(magnified(segment, factor), step(spot, leftward(segment), factor))
    == 1 - one_if(ties_go_left(magnified(segment, factor)))

  large = magnified(segment, factor)
  move = step(spot, leftward(segment), factor)
  length = dot(segment.from, segment.to, segment.to)
  segments.has_a_length(segment.from, segment.to)
  magnifying_keeps_sides(segment, spot, factor)
  prove large.side(move.to) - large.side(move.from) == factor * length
  prove move.side(large.from) - move.side(large.to) == factor * length
  product_sign(factor, length)
  keeps_order(segment.from.x, spot.x, factor)
  keeps_order(segment.from.y, spot.y, factor)
  side_is_between(large, move.from, move)
}

proof fn steps_inside(outline: [Point], i: Int, place: Place, factor: Int) {
  require is_proper(outline), 0 <= i < outline.size

  spec edge = Segment.of(edge_of(outline, i), place.scale)

  require is_inner(edge, place.spot),
    factor >= factor_for_all(edges_of(outline), place.scale, leftward(edge))

  spec move = step(place.spot, leftward(edge), factor)
  claim winding(edges_of(outline), Place { spot: move.to, scale: place.scale * factor }) == 1

  prove every j in 0..outline.size {
    if j != i {
      passing(Segment.of(edge_of(outline, j), place.scale * factor), move) == 0
    }
  } by {
    other = edge_of(outline, j)
    only_joints_are_shared(outline, i, j, place)
    step_keeps_clear(Segment.of(other, place.scale), place.spot, leftward(edge), factor)
    passes_only_what_it_meets(Segment.of(other, place.scale * factor), move)
  }

  moving_over(outline, place.scale * factor, move, i)
  passes_to_the_left(edge, place.spot, factor)
  left_side.magnifying_keeps_ties(edge, factor)
  finer_winding(edges_of(outline), place, factor)
  once_left_of_edge(outline, i, place)
}

proof fn keeps_inner_place(smaller: [Point], larger: [Point], i: Int, place: Place) {
  require is_proper(smaller), larger.size > 0, winds_no_less(smaller, larger), 0 <= i < smaller.size

  spec edge = Segment.of(edge_of(smaller, i), place.scale)

  require is_inner(edge, place.spot), not is_on_outline(larger, place)

  claim winding(edges_of(larger), place) > 0

  way = leftward(edge)
  factor = max(
    factor_for_all(edges_of(smaller), place.scale, way),
    factor_for_all(edges_of(larger), place.scale, way),
  )
  steps_inside(smaller, i, place, factor)
  step_changes_nothing(larger, place, way, factor)
}

// From either end of a segment, a step toward the other ends between them.
proof fn steps_off_the_end(segment: Segment, start: Spot, goal: Spot, factor: Int) {
  require segment.from != segment.to, factor > 1
  require (start == segment.from and goal == segment.to)
    or (start == segment.to and goal == segment.from)

  spec end = step(start, Spot { x: goal.x - start.x, y: goal.y - start.y }, factor).to
  claim is_inner(magnified(segment, factor), end)
}

proof fn keeps_edge(smaller: [Point], larger: [Point], i: Int, place: Place) {
  require is_proper(smaller), larger.size > 0, winds_no_less(smaller, larger), 0 <= i < smaller.size
  require is_on(edge_of(smaller, i), place), not is_on_outline(larger, place)
  claim winding(edges_of(larger), place) > 0

  edge = Segment.of(edge_of(smaller, i), place.scale)

  // From a corner, first take a short step along the edge.
  if is_inner(edge, place.spot) {
    keeps_inner_place(smaller, larger, i, place)
  } else {
    goal = if place.spot == edge.from { edge.to } else { edge.from }
    way = Spot { x: goal.x - place.spot.x, y: goal.y - place.spot.y }
    factor = factor_for_all(edges_of(larger), place.scale, way)
    has_length(smaller, i, place.scale)
    steps_off_the_end(edge, place.spot, goal, factor)
    rescaled(edge_of(smaller, i), place.scale, factor)
    step_changes_nothing(larger, place, way, factor)
    keeps_inner_place(smaller, larger, i, Place {
      spot: step(place.spot, way, factor).to,
      scale: place.scale * factor,
    })
  }
}

pub proof fn keeps_all_within(smaller: [Point], larger: [Point]) {
  require is_proper(smaller), larger.size > 0, winds_no_less(smaller, larger)
  claim every place: Place {
    if is_within(smaller, place) { is_within(larger, place) }
  } by {
    winds_once_or_not(smaller, place)
    prove every i in 0..smaller.size {
      if is_on(edge_of(smaller, i), place) and not is_on_outline(larger, place) {
        winding(edges_of(larger), place) > 0
      }
    } by {
      keeps_edge(smaller, larger, i, place)
    }
  }
}
