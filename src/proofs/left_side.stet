// A proper outline winds exactly once around the ground just to the left of its edges.
//
// Somebody who walks on that ground never passes over an edge, since the outline is simple, so the
// winding there never changes. At the top corner it's plainly 1.
import /src/geometry { Point }
import /src/plane {
  Place, Segment, Spot, after, before, edge_of, edges_of, is_on, is_proper, is_simple, is_top,
  winding,
}
import ./clashes { only_joints_are_shared }
import ./segments {
  has_its_parts, magnified, magnifying_keeps_sides, meet, meeting, mix, rescaled, side_is_between,
  sign_of,
}
import ./windings {
  finer_winding, moving_over, one_if, passes_only_what_it_meets, passing, ties_go_left,
}

// Whether the rule for ties puts the corner between two edges on the outline's left.
spec fn corner_goes_left(incoming: Segment, outgoing: Segment) -> Bool {
  if incoming.side(outgoing.to) > 0 { return ties_go_left(incoming) and ties_go_left(outgoing) }
  ties_go_left(incoming) or ties_go_left(outgoing)
}

// The winding just to the left of a corner.
spec fn left_of_corner(outline: [Point], i: Int, scale: Int) -> Int {
  require 0 <= i < outline.size, scale > 0

  incoming = Segment.of(edge_of(outline, before(outline, i)), scale)
  outgoing = Segment.of(edge_of(outline, i), scale)
  winding(edges_of(outline), Place { spot: outgoing.from, scale })
    + 1
    - one_if(corner_goes_left(incoming, outgoing))
}

// The winding just to the left of a place on an edge.
pub spec fn left_of_edge(outline: [Point], i: Int, place: Place) -> Int {
  require 0 <= i < outline.size

  winding(edges_of(outline), place)
    + 1
    - one_if(ties_go_left(Segment.of(edge_of(outline, i), place.scale)))
}

pub spec fn is_inner(segment: Segment, spot: Spot) -> Bool {
  segment.has(spot) and spot != segment.from and spot != segment.to
}

spec fn is_corner(incoming: Segment, outgoing: Segment) -> Bool {
  incoming.to == outgoing.from and not incoming.has(outgoing.to) and not outgoing.has(incoming.from)
}

proof fn simple_corner(outline: [Point], i: Int, scale: Int) {
  require is_simple(outline), 0 <= i < outline.size, scale > 0

  spec incoming = Segment.of(edge_of(outline, before(outline, i)), scale)
  spec outgoing = Segment.of(edge_of(outline, i), scale)
  claim is_corner(incoming, outgoing)

  has_length(outline, i, scale)
  has_length(outline, before(outline, i), scale)
  only_joints_are_shared(outline, before(outline, i), i, Place { spot: outgoing.to, scale })
  only_joints_are_shared(outline, before(outline, i), i, Place { spot: incoming.from, scale })
  prove outgoing.has(outgoing.to) and incoming.has(incoming.from)
}

pub proof fn has_length(outline: [Point], i: Int, scale: Int) {
  require is_simple(outline), 0 <= i < outline.size, scale > 0

  spec edge = edge_of(outline, i)
  claim outline.size >= 3 and Spot.of(edge.from, scale) != Spot.of(edge.to, scale)
}

// Two edges that are in line at a corner head the same way.
proof fn straight_on(incoming: Segment, outgoing: Segment) {
  require is_corner(incoming, outgoing), incoming.side(outgoing.to) == 0
  claim ties_go_left(incoming) == ties_go_left(outgoing)

  same_slope(incoming, outgoing)
}

proof fn same_slope(a: Segment, b: Segment) {
  require a.side(b.from) == a.side(b.to)
  claim sign_of(a.to.x - a.from.x, b.to.y - b.from.y)
    == sign_of(a.to.y - a.from.y, b.to.x - b.from.x)
}

// A part of a segment, from one of its ends, heads straight toward the other.
proof fn heads_along(segment: Segment, spot: Spot) {
  require is_inner(segment, spot)
  claim ties_go_left(Segment { from: segment.from, to: spot }) == ties_go_left(segment)
  claim ties_go_left(Segment { from: segment.to, to: spot }) != ties_go_left(segment)
}

proof fn leaving_a_corner(incoming: Segment, outgoing: Segment, spot: Spot) {
  require is_corner(incoming, outgoing), is_inner(outgoing, spot)

  spec move = Segment { from: outgoing.from, to: spot }
  claim passing(outgoing, move) == 0
  claim passing(incoming, move)
    == one_if(ties_go_left(outgoing)) - one_if(corner_goes_left(incoming, outgoing))

  heads_along(outgoing, spot)
  side_is_between(outgoing, spot, incoming)
  if incoming.side(outgoing.to) == 0 { straight_on(incoming, outgoing) }
}

proof fn backing_out_of_a_corner(incoming: Segment, outgoing: Segment, spot: Spot) {
  require is_corner(incoming, outgoing), is_inner(incoming, spot)

  spec move = Segment { from: incoming.to, to: spot }
  claim passing(incoming, move) == 0
  claim passing(outgoing, move)
    == one_if(ties_go_left(incoming)) - one_if(corner_goes_left(incoming, outgoing))

  heads_along(incoming, spot)
  side_is_between(incoming, spot, outgoing)
  if incoming.side(outgoing.to) == 0 { straight_on(incoming, outgoing) }
}

// A move along an edge only meets another edge at one of its own corners.
proof fn along_an_edge(outline: [Point], scale: Int, i: Int, move: Segment, j: Int) {
  require is_simple(outline), scale > 0, 0 <= i < outline.size, 0 <= j < outline.size, i != j

  spec edge = Segment.of(edge_of(outline, i), scale)
  spec other = Segment.of(edge_of(outline, j), scale)

  require edge.has(move.from), edge.has(move.to)

  claim passing(other, move) == 0
    or (j == after(outline, i) and move.has(edge.to))
    or (j == before(outline, i) and move.has(edge.from))

  if meet(other, move) {
    Place { spot, scale: factor } = meeting(other, move)
    rescaled(edge_of(outline, i), scale, factor)
    rescaled(edge_of(outline, j), scale, factor)
    magnifying_keeps_sides(edge, move.from, factor)
    magnifying_keeps_sides(edge, move.to, factor)
    has_its_parts(magnified(edge, factor), magnified(move, factor), spot)
    only_joints_are_shared(outline, i, j, Place { spot, scale: scale * factor })
    magnifying_keeps_sides(move, edge.from, factor)
    magnifying_keeps_sides(move, edge.to, factor)
  } else {
    passes_only_what_it_meets(other, move)
  }
}

proof fn same_as_first_corner(outline: [Point], i: Int, place: Place) {
  require is_simple(outline), 0 <= i < outline.size

  spec edge = Segment.of(edge_of(outline, i), place.scale)

  require is_inner(edge, place.spot)

  claim left_of_edge(outline, i, place) == left_of_corner(outline, i, place.scale)

  neighbour = before(outline, i)
  move = Segment { from: edge.from, to: place.spot }
  simple_corner(outline, i, place.scale)
  leaving_a_corner(Segment.of(edge_of(outline, neighbour), place.scale), edge, place.spot)
  prove every j in 0..outline.size {
    if j != i and j != neighbour {
      passing(Segment.of(edge_of(outline, j), place.scale), move) == 0
    }
  } by {
    along_an_edge(outline, place.scale, i, move, j)
  }

  moving_over(outline, place.scale, move, neighbour)
}

proof fn same_as_last_corner(outline: [Point], i: Int, place: Place) {
  require is_simple(outline), 0 <= i < outline.size

  spec edge = Segment.of(edge_of(outline, i), place.scale)

  require is_inner(edge, place.spot)

  claim left_of_edge(outline, i, place) == left_of_corner(outline, after(outline, i), place.scale)

  neighbour = after(outline, i)
  move = Segment { from: edge.to, to: place.spot }
  simple_corner(outline, neighbour, place.scale)
  backing_out_of_a_corner(edge, Segment.of(edge_of(outline, neighbour), place.scale), place.spot)
  prove every j in 0..outline.size {
    if j != i and j != neighbour {
      passing(Segment.of(edge_of(outline, j), place.scale), move) == 0
    }
  } by {
    along_an_edge(outline, place.scale, i, move, j)
  }

  moving_over(outline, place.scale, move, neighbour)
}

proof fn any_scale_will_do(outline: [Point], i: Int, scale: Int) {
  require 0 <= i < outline.size, scale > 0
  claim left_of_corner(outline, i, scale) == left_of_corner(outline, i, 1)

  incoming = Segment.of(edge_of(outline, before(outline, i)), 1)
  outgoing = Segment.of(edge_of(outline, i), 1)
  finer_winding(edges_of(outline), Place.of(outline[i]), scale)
  magnifying_keeps_sides(incoming, outgoing.to, scale)
  magnifying_keeps_ties(incoming, scale)
  magnifying_keeps_ties(outgoing, scale)
}

pub proof fn magnifying_keeps_ties(segment: Segment, factor: Int) {
  require factor > 0
  claim ties_go_left(magnified(segment, factor)) == ties_go_left(segment)
}

proof fn same_all_around(outline: [Point], i: Int) {
  require is_simple(outline), 0 <= i < outline.size
  claim left_of_corner(outline, i, 1) == left_of_corner(outline, 0, 1)

  if i > 0 {
    edge = Segment.of(edge_of(outline, i - 1), 1)
    middle = Place { spot: mix(edge.from, 1, edge.to, 1), scale: 2 }
    same_as_first_corner(outline, i - 1, middle)
    same_as_last_corner(outline, i - 1, middle)
    any_scale_will_do(outline, i - 1, 2)
    any_scale_will_do(outline, i, 2)
    same_all_around(outline, i - 1)
  }
}

proof fn once_left_of_corner(outline: [Point], i: Int, scale: Int) {
  require is_proper(outline), 0 <= i < outline.size, scale > 0
  claim left_of_corner(outline, i, scale) == 1

  any_scale_will_do(outline, i, scale)
  same_all_around(outline, i)
  prove every top in 0..outline.size {
    if is_top(outline, top)
        and Segment.of(edge_of(outline, before(outline, top)), 1)
            .side(Spot.of(outline[after(outline, top)], 1))
          > 0 {
      left_of_corner(outline, 0, 1) == 1
    }
  } by {
    same_all_around(outline, top)
    prove every edge in edges_of(outline) {
      Segment.of(edge, 1).crossing(Spot.of(outline[top], 1)) == 0
    }

    prove winding(edges_of(outline), Place.of(outline[top])) == 0
  }
}

pub proof fn once_left_of_edge(outline: [Point], i: Int, place: Place) {
  require is_proper(outline), 0 <= i < outline.size, is_on(edge_of(outline, i), place)
  claim 0 <= winding(edges_of(outline), place) <= 1
  claim if is_inner(Segment.of(edge_of(outline, i), place.scale), place.spot) {
    left_of_edge(outline, i, place) == 1
  }

  once_left_of_corner(outline, i, place.scale)
  once_left_of_corner(outline, after(outline, i), place.scale)
  if is_inner(Segment.of(edge_of(outline, i), place.scale), place.spot) {
    same_as_first_corner(outline, i, place)
  }
}
