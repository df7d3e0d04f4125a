// The map as the claims see it. None of this runs, and it calls none of the program's geometry, so
// a slip there can't change what the rules mean.
//
// Edges cross and come closest between whole millimetres. So the claims magnify the map by a
// `scale`, which may be any positive number, and that brings every fraction onto a whole `Spot`.
import ./geometry { Edge, Point }

pub spec data Spot { x: Int, y: Int }
pub spec data Segment { from: Spot, to: Spot }

// A position that's `spot / scale` millimetres from the origin.
pub spec data Place { spot: Spot, scale: Int } where scale > 0

pub spec fn Spot.of(point: Point, scale: Int) -> Spot {
  Spot { x: point.x * scale, y: point.y * scale }
}

pub spec fn Segment.of(edge: Edge, scale: Int) -> Segment {
  Segment { from: Spot.of(edge.from, scale), to: Spot.of(edge.to, scale) }
}

// This is positive if the spot is to the left of the segment's line, and 0 if it's on that line.
pub spec fn Segment.side(self, spot: Spot) -> Int {
  (@to.x - @from.x) * (spot.y - @from.y) - (@to.y - @from.y) * (spot.x - @from.x)
}

pub spec fn is_between(a: Int, value: Int, b: Int) -> Bool { a <= value <= b or b <= value <= a }

pub spec fn Segment.has(self, spot: Spot) -> Bool {
  @side(spot) == 0 and is_between(@from.x, spot.x, @to.x) and is_between(@from.y, spot.y, @to.y)
}

pub spec fn is_on(edge: Edge, place: Place) -> Bool {
  Segment.of(edge, place.scale).has(place.spot)
}
