// A corridor shares ground with an outline just when it reaches an edge, or starts inside.
import /src/geometry { Edge, Point }
import /src/plane {
  Place, Segment, Spot, edge_of, edges_of, is_between, is_in_band, is_near, is_on, is_within,
  leg_of, share_ground, winding,
}
import ./bands { magnifying_keeps_nearness, reaches, reaches_by, wider_band_reaches }
import ./segments {
  has_its_parts, magnified, magnifying_keeps_sides, meet, meeting, rescaled, size_of,
}
import ./windings { finer_winding, moving_freely }

pub spec fn reaches_outline(route: [Point], width: Int, outline: [Point]) -> Bool {
  any i in 0..route.size - 1 {
    any j in 0..outline.size { reaches(leg_of(route, i), width, edge_of(outline, j)) }
  }
}

// An edge that meets a move which stays in the band is reached.
proof fn blocks_the_way_out(leg: Edge, width: Int, edge: Edge, scale: Int, move: Segment) {
  require scale > 0,
    Segment.of(leg, scale).has(move.from),
    is_near(move.from, move.to, width * scale)
  require meet(Segment.of(edge, scale), move)
  claim reaches(leg, width, edge)

  Place { spot, scale: factor } = meeting(Segment.of(edge, scale), move)
  large = magnified(move, factor)
  rescaled(edge, scale, factor)
  magnifying_keeps_sides(Segment.of(leg, scale), move.from, factor)
  magnifying_keeps_nearness(move.from, move.to, width * scale, factor)
  nearer_on_the_way(large, spot, width * scale * factor)
  reaches_by(leg, width, edge, large.from, Place { spot, scale: scale * factor })
}

proof fn nearer_on_the_way(move: Segment, spot: Spot, width: Int) {
  require move.has(spot), is_near(move.from, move.to, width)
  claim is_near(move.from, spot, width)
}

proof fn blocks_the_way_along(leg: Edge, width: Int, edge: Edge, scale: Int, move: Segment) {
  require scale > 0, Segment.of(leg, scale).has(move.from), Segment.of(leg, scale).has(move.to)
  require meet(Segment.of(edge, scale), move)
  claim reaches(leg, width, edge)

  Place { spot, scale: factor } = meeting(Segment.of(edge, scale), move)
  rescaled(leg, scale, factor)
  magnifying_keeps_sides(Segment.of(leg, scale), move.from, factor)
  magnifying_keeps_sides(Segment.of(leg, scale), move.to, factor)
  has_its_parts(Segment.of(leg, scale * factor), magnified(move, factor), spot)
  reaches_by(leg, width, edge, spot, Place { spot, scale: scale * factor })
}

proof fn near_itself(spot: Spot, width: Int) { claim is_near(spot, spot, width) }

// A band that reaches no edge has one winding all over.
proof fn same_winding_in_band(leg: Edge, width: Int, outline: [Point], on: Spot, place: Place) {
  require outline.size > 0,
    every j in 0..outline.size { not reaches(leg, width, edge_of(outline, j)) }
  require Segment.of(leg, place.scale).has(on), is_near(on, place.spot, width * place.scale)
  claim winding(edges_of(outline), place) == winding(edges_of(outline), Place.of(leg.from))

  scale = place.scale
  along = Segment { from: Spot.of(leg.from, scale), to: on }
  out = Segment { from: on, to: place.spot }
  prove every j in 0..outline.size { not meet(Segment.of(edge_of(outline, j), scale), along) } by {
    blocks_the_way_along(leg, width, edge_of(outline, j), scale, along)
  }

  prove every j in 0..outline.size { not meet(Segment.of(edge_of(outline, j), scale), out) } by {
    blocks_the_way_out(leg, width, edge_of(outline, j), scale, out)
  }

  moving_freely(outline, scale, along)
  moving_freely(outline, scale, out)
  finer_winding(edges_of(outline), Place.of(leg.from), scale)
}

proof fn same_winding_on_route(route: [Point], width: Int, outline: [Point], i: Int) {
  require outline.size > 0, not reaches_outline(route, width, outline), 0 <= i < route.size
  claim winding(edges_of(outline), Place.of(route[i]))
    == winding(edges_of(outline), Place.of(route[0]))

  if i > 0 {
    end = Place.of(route[i])
    same_winding_in_band(leg_of(route, i - 1), width, outline, end.spot, end)
    same_winding_on_route(route, width, outline, i - 1)
  }
}

proof fn starts_inside(route: [Point], width: Int, outline: [Point], i: Int, place: Place) {
  require outline.size > 0, not reaches_outline(route, width, outline), 0 <= i < route.size - 1
  require is_within(outline, place), is_in_band(leg_of(route, i), width, place)
  claim winding(edges_of(outline), Place.of(route[0])) != 0

  leg = leg_of(route, i)
  same_winding_on_route(route, width, outline, i)
  prove every on: Spot {
    if Segment.of(leg, place.scale).has(on) and is_near(on, place.spot, width * place.scale) {
      winding(edges_of(outline), Place.of(leg.from)) != 0
    }
  } by {
    same_winding_in_band(leg, width, outline, on, place)
  }
}

pub proof fn when_ground_is_shared(route: [Point], width: Int, outline: [Point]) {
  require route.size >= 2, outline.size > 0

  spec is_start_inside = winding(edges_of(outline), Place.of(route[0])) != 0
  claim share_ground(route, width, outline)
    == (is_start_inside or reaches_outline(route, width, outline))

  unfold share_ground(route, width, outline)
  if is_start_inside {
    start = Place.of(route[0])
    near_itself(start.spot, width)
  } else if not reaches_outline(route, width, outline) {
    prove every place: Place {
      every i in 0..route.size - 1 {
        not (is_within(outline, place) and is_in_band(leg_of(route, i), width, place))
      }
    } by {
      starts_inside(route, width, outline, i, place)
    }
  }
}

pub proof fn wider_band_shares_ground(route: [Point], width: Int, wider: Int, outline: [Point]) {
  require route.size >= 2, outline.size > 0, 0 <= width <= wider
  claim if share_ground(route, width, outline) { share_ground(route, wider, outline) }

  when_ground_is_shared(route, width, outline)
  when_ground_is_shared(route, wider, outline)
  prove every i in 0..route.size - 1 {
    every j in 0..outline.size {
      if reaches(leg_of(route, i), width, edge_of(outline, j)) {
        reaches(leg_of(route, i), wider, edge_of(outline, j))
      }
    }
  } by {
    wider_band_reaches(leg_of(route, i), width, wider, edge_of(outline, j))
  }
}

// A band only reaches an edge whose box is within the width of its own.
pub proof fn boxes_are_near(leg: Edge, width: Int, edge: Edge) {
  require width >= 0

  spec are_near = ranges_are_near(leg.from.x, leg.to.x, width, edge.from.x, edge.to.x)
    and ranges_are_near(leg.from.y, leg.to.y, width, edge.from.y, edge.to.y)
  claim if reaches(leg, width, edge) { are_near }

  prove every place: Place {
    every on: Spot {
      if is_on(edge, place)
          and Segment.of(leg, place.scale).has(on)
          and is_near(on, place.spot, width * place.scale) {
        are_near
      }
    }
  } by {
    near_on_each_axis(on, place.spot, width * place.scale)
    near_in_ranges(
      leg.from.x, leg.to.x, width, edge.from.x, edge.to.x, on.x, place.spot.x, place.scale,
    )
    near_in_ranges(
      leg.from.y, leg.to.y, width, edge.from.y, edge.to.y, on.y, place.spot.y, place.scale,
    )
  }
}

pub spec fn ranges_are_near(a: Int, b: Int, width: Int, c: Int, d: Int) -> Bool {
  max(a, b) + width >= min(c, d) and max(c, d) + width >= min(a, b)
}

proof fn near_on_each_axis(a: Spot, b: Spot, width: Int) {
  require is_near(a, b, width), width >= 0
  claim size_of(b.x - a.x) <= width and size_of(b.y - a.y) <= width
}

proof fn near_in_ranges(
  a: Int,
  b: Int,
  width: Int,
  c: Int,
  d: Int,
  first: Int,
  second: Int,
  scale: Int,
) {
  require scale > 0, size_of(second - first) <= width * scale
  require is_between(a * scale, first, b * scale), is_between(c * scale, second, d * scale)
  claim ranges_are_near(a, b, width, c, d)
}
