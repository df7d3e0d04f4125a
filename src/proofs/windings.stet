// How an outline's winding changes as a place moves in a straight line: by one for each edge that
// it passes over, and otherwise not at all.
import /src/geometry { Edge, Point }
import /src/plane { Place, Segment, Spot, edge_of, edges_of, is_on, winding }
import ./segments {
  magnified, magnifying_keeps_sides, meet, product_sign, rescaled, sign, sign_of, times,
}

// Whether a spot on the segment's line counts as being to its left, by the rule for ties.
pub spec fn ties_go_left(segment: Segment) -> Bool {
  segment.to.y < segment.from.y
    or (segment.to.y == segment.from.y and segment.to.x > segment.from.x)
}

pub spec fn one_if(condition: Bool) -> Int {
  if condition { 1 } else { 0 }
}

pub spec fn is_left(edge: Segment, spot: Spot) -> Bool {
  edge.side(spot) > 0 or (edge.side(spot) == 0 and ties_go_left(edge))
}

// Here it's the move that's shifted to settle a tie, so ties go the other way.
pub spec fn is_left_of_move(move: Segment, corner: Spot) -> Bool {
  move.side(corner) > 0 or (move.side(corner) == 0 and not ties_go_left(move))
}

// 1 if the move passes over the edge from its right to its left, and -1 for the other way.
pub spec fn passing(edge: Segment, move: Segment) -> Int {
  if is_left_of_move(move, edge.from) == is_left_of_move(move, edge.to) { return 0 }
  one_if(is_left(edge, move.to)) - one_if(is_left(edge, move.from))
}

// 1 if the ray sweeps north over the corner during the move, and -1 if it sweeps south.
spec fn sweep(move: Segment, corner: Spot) -> Int {
  if move.from.y < corner.y <= move.to.y and move.side(corner) < 0 { return 1 }
  if move.to.y < corner.y <= move.from.y and move.side(corner) > 0 { return -1 }
  0
}

// An edge's crossing only changes if the move passes over it, or the ray sweeps over an end of it.
proof fn crossing_changes(edge: Segment, move: Segment) {
  claim edge.crossing(move.to) - edge.crossing(move.from)
    == passing(edge, move) + sweep(move, edge.from) - sweep(move, edge.to)

  side_signs(edge, move)
  side_signs(move, edge)
}

// What the four ends' latitudes allow of the sides that they lie on.
proof fn side_signs(a: Segment, b: Segment) {
  spec rise = b.to.y - b.from.y
  claim a.side(b.to) - a.side(b.from) == b.side(a.from) - b.side(a.to)
  claim can_add_up(
    sign_of(a.side(b.from), rise),
    sign_of(b.side(a.to), a.from.y - b.from.y),
    sign_of(b.side(a.from), b.from.y - a.to.y),
  )
  claim can_add_up(
    sign_of(a.side(b.to), rise),
    sign_of(b.side(a.to), a.from.y - b.to.y),
    sign_of(b.side(a.from), b.to.y - a.to.y),
  )
  claim if rise == 0 {
    sign(b.side(a.from)) == sign_of(b.to.x - b.from.x, a.from.y - b.from.y)
      and sign(b.side(a.to)) == sign_of(b.to.x - b.from.x, a.to.y - b.from.y)
      and sign(a.side(b.from) - a.side(b.to)) == sign_of(b.to.x - b.from.x, a.to.y - a.from.y)
  }

  signs_add_up(
    a.side(b.from),
    rise,
    b.side(a.to),
    a.from.y - b.from.y,
    b.side(a.from),
    b.from.y - a.to.y,
  )
  signs_add_up(a.side(b.to), rise, b.side(a.to), a.from.y - b.to.y, b.side(a.from), b.to.y - a.to.y)
  if rise == 0 { product_sign(b.to.x - b.from.x, a.from.y - b.from.y) }
}

// Whether a number with the first sign can be the sum of two with the others.
spec fn can_add_up(total: Int, a: Int, b: Int) -> Bool {
  (a > 0 and b < 0) or (a < 0 and b > 0) or total == sign(a + b)
}

proof fn signs_add_up(a: Int, b: Int, c: Int, d: Int, e: Int, f: Int) {
  require a * b == c * d + e * f
  claim can_add_up(sign_of(a, b), sign_of(c, d), sign_of(e, f))
}

pub proof fn passes_only_what_it_meets(edge: Segment, move: Segment) {
  require not meet(edge, move)
  claim passing(edge, move) == 0

  if passing(edge, move) != 0 {
    if edge.side(move.from) == 0 { segments.has_where_line_crosses(edge, move.from, move) }
    if edge.side(move.to) == 0 { segments.has_where_line_crosses(edge, move.to, move) }
    if move.side(edge.from) == 0 { segments.has_where_line_crosses(move, edge.from, edge) }
    if move.side(edge.to) == 0 { segments.has_where_line_crosses(move, edge.to, edge) }
  }
}

// The sweeps cancel around an outline, since each corner ends one edge and starts another.
proof fn changes_along(path: [Edge], scale: Int, move: Segment, only: Int) {
  require scale > 0, path.size > 0, every i in 1..path.size { path[i - 1].to == path[i].from }
  require every i in 0..path.size { i == only or passing(Segment.of(path[i], scale), move) == 0 }
  claim winding(path, Place { spot: move.to, scale })
      - winding(path, Place { spot: move.from, scale })
    == (if 0 <= only < path.size { passing(Segment.of(path[only], scale), move) } else { 0 })
      + sweep(move, Spot.of(path[0].from, scale))
      - sweep(move, Spot.of(path[path.size - 1].to, scale))

  crossing_changes(Segment.of(path[path.size - 1], scale), move)
  if path.size > 1 { changes_along(path[..path.size - 1], scale, move, only) }
}

// The move passes over one edge at most.
pub proof fn moving_over(outline: [Point], scale: Int, move: Segment, only: Int) {
  require scale > 0, 0 <= only < outline.size
  require every i in 0..outline.size {
    i == only or passing(Segment.of(edge_of(outline, i), scale), move) == 0
  }

  claim winding(edges_of(outline), Place { spot: move.to, scale })
    == winding(edges_of(outline), Place { spot: move.from, scale })
      + passing(Segment.of(edge_of(outline, only), scale), move)

  changes_along(edges_of(outline), scale, move, only)
}

pub proof fn moving_freely(outline: [Point], scale: Int, move: Segment) {
  require scale > 0, outline.size > 0
  require every i in 0..outline.size { not meet(Segment.of(edge_of(outline, i), scale), move) }
  claim winding(edges_of(outline), Place { spot: move.to, scale })
    == winding(edges_of(outline), Place { spot: move.from, scale })

  prove every i in 0..outline.size {
    passing(Segment.of(edge_of(outline, i), scale), move) == 0
  } by {
    passes_only_what_it_meets(Segment.of(edge_of(outline, i), scale), move)
  }

  moving_over(outline, scale, move, 0)
}

// 1 if the segment goes north across the spot's latitude, -1 if it goes south, and otherwise 0.
pub spec fn rise(segment: Segment, spot: Spot) -> Int {
  one_if(segment.to.y > spot.y) - one_if(segment.from.y > spot.y)
}

pub proof fn crossing_from_aside(segment: Segment, spot: Spot) {
  claim if spot.x < min(segment.from.x, segment.to.x) {
    segment.crossing(spot) == rise(segment, spot)
  }

  claim if spot.x > max(segment.from.x, segment.to.x) { segment.crossing(spot) == 0 }
}

// From the west of all the edges, those that go north and those that go south pair up.
pub proof fn rises_add_up(path: [Edge], place: Place) {
  require path.size > 0, every i in 1..path.size { path[i - 1].to == path[i].from }
  require every edge in path {
    Segment.of(edge, place.scale).crossing(place.spot)
      == rise(Segment.of(edge, place.scale), place.spot)
  }

  claim winding(path, place) == rise(
    Segment.of(Edge { from: path[0].from, to: path[path.size - 1].to }, place.scale),
    place.spot,
  )

  if path.size > 1 { rises_add_up(path[..path.size - 1], place) }
}

pub proof fn left_turn_winds_forward(a: Spot, b: Spot, c: Spot, spot: Spot) {
  spec ab = Segment { from: a, to: b }
  spec bc = Segment { from: b, to: c }
  spec ca = Segment { from: c, to: a }

  require ab.side(c) >= 0

  claim ab.crossing(spot) + bc.crossing(spot) + ca.crossing(spot) >= 0

  signs_add_up(
    ab.side(spot),
    spot.y - c.y,
    bc.side(spot),
    a.y - spot.y,
    ca.side(spot),
    b.y - spot.y,
  )
}

// The same position, on a map that's magnified further.
pub spec fn finer(place: Place, factor: Int) -> Place {
  require factor > 0

  Place { spot: times(place.spot, factor), scale: place.scale * factor }
}

pub proof fn finer_edge(edge: Edge, place: Place, factor: Int) {
  require factor > 0

  spec fine = finer(place, factor)
  claim is_on(edge, fine) == is_on(edge, place)
  claim Segment.of(edge, fine.scale).crossing(fine.spot)
    == Segment.of(edge, place.scale).crossing(place.spot)

  segment = Segment.of(edge, place.scale)
  rescaled(edge, place.scale, factor)
  magnifying_keeps_sides(segment, place.spot, factor)
}

pub proof fn finer_winding(edges: [Edge], place: Place, factor: Int) {
  require factor > 0
  claim winding(edges, finer(place, factor)) == winding(edges, place)

  if edges.size > 0 {
    finer_edge(edges[edges.size - 1], place, factor)
    finer_winding(edges[..edges.size - 1], place, factor)
  }
}
