// The map as the claims see it. None of this runs, and it calls none of the program's geometry, so
// a slip there can't change what the rules mean.
//
// Edges cross and come closest between whole millimetres. So the claims magnify the map by a
// `scale`, which may be any positive number, and that brings every fraction onto a whole `Spot`.
import ./geometry { Edge, Point }

pub spec data Spot { x: Int, y: Int }
pub spec data Segment { from: Spot, to: Spot }

// A position that's `spot / scale` millimetres from the origin.
pub spec data Place { spot: Spot, scale: Int } where scale > 0

pub spec fn Place.of(point: Point) -> Place { Place { spot: Spot.of(point, 1), scale: 1 } }

pub spec fn Spot.of(point: Point, scale: Int) -> Spot {
  Spot { x: point.x * scale, y: point.y * scale }
}

pub spec fn Segment.of(edge: Edge, scale: Int) -> Segment {
  Segment { from: Spot.of(edge.from, scale), to: Spot.of(edge.to, scale) }
}

// This is positive if the spot is to the left of the segment's line, and 0 if it's on that line.
pub spec fn Segment.side(self, spot: Spot) -> Int {
  (@to.x - @from.x) * (spot.y - @from.y) - (@to.y - @from.y) * (spot.x - @from.x)
}

pub spec fn is_between(a: Int, value: Int, b: Int) -> Bool { a <= value <= b or b <= value <= a }

pub spec fn Segment.has(self, spot: Spot) -> Bool {
  @side(spot) == 0 and is_between(@from.x, spot.x, @to.x) and is_between(@from.y, spot.y, @to.y)
}

pub spec fn is_on(edge: Edge, place: Place) -> Bool {
  Segment.of(edge, place.scale).has(place.spot)
}

// The number of the corner after this one. An outline's last corner is joined to its first.
pub spec fn after(outline: [Point], corner: Int) -> Int {
  if corner + 1 < outline.size { corner + 1 } else { 0 }
}

pub spec fn before(outline: [Point], corner: Int) -> Int {
  if corner > 0 { corner - 1 } else { outline.size - 1 }
}

pub spec fn edge_of(outline: [Point], corner: Int) -> Edge {
  require 0 <= corner < outline.size

  Edge { from: outline[corner], to: outline[after(outline, corner)] }
}

// The outline never crosses or touches itself: all that two of its edges may share is the corner
// at which one follows the other.
pub spec fn is_simple(outline: [Point]) -> Bool {
  opaque

  outline.size >= 3 and every i in 0..outline.size {
    outline[i] != outline[after(outline, i)] and every j in 0..outline.size {
      every place: Place {
        if i != j and is_on(edge_of(outline, i), place) and is_on(edge_of(outline, j), place) {
          is_joint(outline, i, j, place) or is_joint(outline, j, i, place)
        }
      }
    }
  }
}

pub spec fn is_joint(outline: [Point], first: Int, second: Int, place: Place) -> Bool {
  require 0 <= second < outline.size

  second == after(outline, first) and place.spot == Spot.of(outline[second], place.scale)
}

pub spec fn edges_of(outline: [Point]) -> [Edge] {
  opaque

  claim result.size == outline.size
  claim every i in 0..outline.size { result[i] == edge_of(outline, i) }

  if outline.size == 0 { return [] }
  range_list(0, outline.size).map(i => edge_of(outline, i.clamp(0, outline.size - 1)))
}

// 1 if the segment goes north across the ray that runs east from the spot, -1 if it goes south
// across it, and otherwise 0. A tie is settled as if the spot were a little to the east, and by
// much less to the north.
pub spec fn Segment.crossing(self, spot: Spot) -> Int {
  if @from.y <= spot.y < @to.y and @side(spot) > 0 { return 1 }
  if @to.y <= spot.y < @from.y and @side(spot) < 0 { return -1 }
  0
}

// How many times the edges go counterclockwise around the place.
pub spec fn winding(edges: [Edge], place: Place) -> Int {
  edges.sum(edge => Segment.of(edge, place.scale).crossing(place.spot))
}

pub spec fn is_on_outline(outline: [Point], place: Place) -> Bool {
  any i in 0..outline.size { is_on(edge_of(outline, i), place) }
}

// Whether the place is on the outline or inside it, whichever way the outline runs.
pub spec fn is_within(outline: [Point], place: Place) -> Bool {
  is_on_outline(outline, place) or winding(edges_of(outline), place) != 0
}

pub spec fn enclose_the_same(a: [Point], b: [Point]) -> Bool {
  every place: Place { is_within(a, place) == is_within(b, place) }
}

// Whether the corner is the furthest north, and the furthest west of any that tie.
pub spec fn is_top(outline: [Point], corner: Int) -> Bool {
  require 0 <= corner < outline.size

  top = outline[corner]
  every other in outline { other.y < top.y or (other.y == top.y and other.x >= top.x) }
}

// A simple outline runs counterclockwise if it turns left at its top.
pub spec fn is_counterclockwise(outline: [Point]) -> Bool {
  any i in 0..outline.size {
    incoming = Segment.of(edge_of(outline, before(outline, i)), 1)
    is_top(outline, i) and incoming.side(Spot.of(outline[after(outline, i)], 1)) > 0
  }
}

// What FORMAT.md promises the aircraft of every outline.
pub spec fn is_proper(outline: [Point]) -> Bool {
  opaque

  is_simple(outline) and is_counterclockwise(outline)
}

pub spec fn square_distance(a: Spot, b: Spot) -> Int {
  (b.x - a.x) * (b.x - a.x) + (b.y - a.y) * (b.y - a.y)
}

// Whether the spots are at most half the width apart.
pub spec fn is_near(a: Spot, b: Spot, width: Int) -> Bool {
  4 * square_distance(a, b) <= width * width
}

// Whether the place is within half the width of some spot on the edge.
pub spec fn is_in_band(edge: Edge, width: Int, place: Place) -> Bool {
  any spot: Spot {
    Segment.of(edge, place.scale).has(spot) and is_near(spot, place.spot, width * place.scale)
  }
}

pub spec fn leg_of(route: [Point], i: Int) -> Edge {
  require 0 <= i < route.size - 1

  Edge { from: route[i], to: route[i + 1] }
}

// Whether some place within the outline is at most half the width from the route.
pub spec fn share_ground(route: [Point], width: Int, outline: [Point]) -> Bool {
  opaque

  any place: Place {
    is_within(outline, place)
      and any i in 0..route.size - 1 { is_in_band(leg_of(route, i), width, place) }
  }
}

// Whether the places are at most this far apart.
pub spec fn are_within(distance: Int, a: Place, b: Place) -> Bool {
  is_near(
    Spot { x: a.spot.x * b.scale, y: a.spot.y * b.scale },
    Spot { x: b.spot.x * a.scale, y: b.spot.y * a.scale },
    2 * distance * a.scale * b.scale,
  )
}

pub spec fn is_near_edge(edge: Edge, distance: Int, place: Place) -> Bool {
  opaque

  any other: Place { is_on(edge, other) and are_within(distance, other, place) }
}

// Whether the place is within the outline, or at most this far from it.
pub spec fn is_near_outline(outline: [Point], distance: Int, place: Place) -> Bool {
  is_within(outline, place) or any edge in edges_of(outline) { is_near_edge(edge, distance, place) }
}
