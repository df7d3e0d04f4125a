// A proper outline winds once around its inside, and not at all around the rest. So the program,
// which only looks for a positive winding, misses nothing.
//
// From any place, go due west to the nearest edge. That leaves the winding as it was, and on an
// edge it's known to be 0 or 1.
import /src/geometry { Edge, Point }
import /src/plane { Place, Segment, Spot, edges_of, is_proper, winding }
import ./left_side { once_left_of_edge }
import ./segments {
  has_where_line_crosses, keeps_order, magnified, product_sign, rescaled, size_of,
}
import ./windings { rise, rises_add_up }

// Whether the segment crosses the spot's latitude, at the spot or to its west.
spec fn is_west(segment: Segment, spot: Spot) -> Bool {
  rise(segment, spot) != 0 and segment.crossing(spot) == 0
}

// It does so `gap / height` to the west.
spec fn height(segment: Segment) -> Int { size_of(segment.to.y - segment.from.y) }

spec fn gap(segment: Segment, spot: Spot) -> Int {
  if segment.to.y > segment.from.y { -segment.side(spot) } else { segment.side(spot) }
}

spec fn is_as_near(a: Segment, b: Segment, spot: Spot) -> Bool {
  gap(a, spot) * height(b) <= gap(b, spot) * height(a)
}

// Returns the number of the nearest edge to the west, or -1 if there's none.
spec fn nearest_west(edges: [Edge], scale: Int, spot: Spot) -> Int {
  opaque

  claim -1 <= result < edges.size
  claim if result >= 0 { is_west(Segment.of(edges[result], scale), spot) }
  claim every edge in edges {
    if is_west(Segment.of(edge, scale), spot) {
      result >= 0 and is_as_near(Segment.of(edges[result], scale), Segment.of(edge, scale), spot)
    }
  }

  if edges.size == 0 { return -1 }
  last = edges.size - 1
  best = nearest_west(edges[..last], scale, spot)
  new = Segment.of(edges[last], scale)
  if not is_west(new, spot) { return best }
  if best < 0 { return last }
  earlier = Segment.of(edges[best], scale)
  if is_as_near(earlier, new, spot) { return best }
  prove every edge in edges[..last] {
    if is_west(Segment.of(edge, scale), spot) { is_as_near(new, Segment.of(edge, scale), spot) }
  } by {
    other = Segment.of(edge, scale)
    ratios_in_order(
      gap(new, spot),
      height(new),
      gap(earlier, spot),
      height(earlier),
      gap(other, spot),
      height(other),
    )
  }

  last
}

proof fn ratios_in_order(a: Int, per_a: Int, b: Int, per_b: Int, c: Int, per_c: Int) {
  require per_a > 0, per_b > 0, per_c > 0, a * per_b <= b * per_a, b * per_c <= c * per_b
  claim a * per_c <= c * per_a
}

// Where the way west ends, on a map that's magnified by the segment's height.
spec fn landing(segment: Segment, spot: Spot) -> Spot {
  Spot { x: spot.x * height(segment) - gap(segment, spot), y: spot.y * height(segment) }
}

proof fn side_of_landing(nearest: Segment, other: Segment, spot: Spot) {
  spec factor = height(nearest)
  claim magnified(other, factor).side(landing(nearest, spot))
    == factor * (factor * other.side(spot) + (other.to.y - other.from.y) * gap(nearest, spot))
}

proof fn lands_on_it(nearest: Segment, spot: Spot) {
  require is_west(nearest, spot)
  claim magnified(nearest, height(nearest)).has(landing(nearest, spot))

  end = landing(nearest, spot)
  prove magnified(nearest, height(nearest)).side(end) == 0

  keeps_order(nearest.to.y, spot.y, height(nearest))
  latitude = Segment { from: end, to: Spot { x: end.x + 1, y: end.y } }
  has_where_line_crosses(magnified(nearest, height(nearest)), end, latitude)
}

proof fn landing_keeps_crossing(nearest: Segment, other: Segment, spot: Spot) {
  require is_west(nearest, spot), not is_west(other, spot) or is_as_near(nearest, other, spot)
  claim magnified(other, height(nearest)).crossing(landing(nearest, spot)) == other.crossing(spot)

  factor = height(nearest)
  side_of_landing(nearest, other, spot)
  keeps_order(other.from.y, spot.y, factor)
  keeps_order(other.to.y, spot.y, factor)
  product_sign(factor, factor * other.side(spot) + (other.to.y - other.from.y) * gap(nearest, spot))
  product_sign(factor, other.side(spot))
  product_sign(other.to.y - other.from.y, gap(nearest, spot))
  cases other.to.y > other.from.y
}

pub proof fn winds_once_or_not(outline: [Point], place: Place) {
  require is_proper(outline)
  claim 0 <= winding(edges_of(outline), place) <= 1

  edges = edges_of(outline)
  Place { spot, scale } = place
  i = nearest_west(edges, scale, spot)
  if i < 0 {
    if edges.size > 0 { rises_add_up(edges, place) }
  } else {
    nearest = Segment.of(edges[i], scale)
    end = Place { spot: landing(nearest, spot), scale: scale * height(nearest) }
    lands_on_it(nearest, spot)
    once_left_of_edge(outline, i, end)
    prove every edge in edges {
      Segment.of(edge, end.scale).crossing(end.spot) == Segment.of(edge, scale).crossing(spot)
    } by {
      rescaled(edge, scale, height(nearest))
      landing_keeps_crossing(nearest, Segment.of(edge, scale), spot)
    }
  }
}
