// Approved flight corridors, and how near to one an area may grow.
import ./airspace { Area, Heights, Hours, Minute, Name, is_during, minutes_per_day, share_a_minute }
import ./bounds_tree { BoundsTree }
import ./geometry { Bounds, Coordinate, Distance, Edge, Point, metre }
import ./plane { Place, edge_of, is_proper, leg_of, share_ground }
import ./proofs/bands
import ./proofs/inside
import ./proofs/routes

// How much nearer to the route an area may come, if it already reaches into the corridor.
pub const leeway = 2 * metre

pub type Route = List<Point> where it.size >= 2

// A corridor takes in all that's within half its width of its route.
pub data Corridor { name: Name, route: Route, width: Distance, heights: Heights, hours: Hours }

pub fn Corridor.legs(self) -> List<Edge> {
  claim result.size == @route.size - 1
  claim every i, leg in result { leg == leg_of(@route, i) }

  List.filled_by(@route.size - 1, i => Edge { from: @route[i], to: @route[i + 1] })
}

// Whether the corridor and the area share a position and a height, whatever their hours.
pub spec fn Corridor.overlaps(self, area: Area) -> Bool {
  share_ground(@route, @width, area.outline) and any height: Coordinate {
    @heights.floor <= height <= @heights.ceiling
      and area.heights.floor <= height <= area.heights.ceiling
  }
}

pub spec fn is_open(corridor: Corridor, areas: [Area], minute: Minute) -> Bool {
  is_during(corridor.hours, minute) and every area in areas {
    not (corridor.overlaps(area) and is_during(area.hours, minute))
  }
}

pub spec fn Corridor.is_ever_active_with(self, area: Area) -> Bool {
  any minute in 0..minutes_per_day { is_during(@hours, minute) and is_during(area.hours, minute) }
}

// Whether some place within the area is at most half of this width from the route, on the map. With
// a width of 0, that place is on the route.
spec fn Corridor.has_within(self, width: Int, area: Area) -> Bool {
  share_ground(@route, width, area.outline)
}

// Whether each of the corridor's heights that the packed area has, it would have by rounding alone.
spec fn Corridor.keeps_free_heights(self, original: Area, packed: Area) -> Bool {
  every height: Coordinate {
    if @heights.has(height) and packed.heights.has(height) {
      original.heights.rounded_outward().has(height)
    }
  }
}

// A packed area is only in the corridor if the source's was. It's then only on the route if the
// source's was, and leaves the route the heights that it had. It's at most 2 m nearer to the route.
pub spec fn Corridor.is_spared(self, original: Area, packed: Area) -> Bool {
  if @is_ever_active_with(original) and @overlaps(packed) {
    @overlaps(original)
      and if @has_within(0, packed) {
        @has_within(0, original) and @keeps_free_heights(original, packed)
      }
      and every width in 0..=@width {
        if @has_within(width, packed) { @has_within(width + 2 * 2000, original) }
      }
  }
}

pub fn Corridor.touches(self, area: Area) -> Bool {
  claim if is_proper(area.outline) { result == @overlaps(area) }

  proof routes.when_ground_is_shared(@route, @width, area.outline)
  proof if is_proper(area.outline) { inside.winds_once_or_not(area.outline, Place.of(@route[0])) }
  @heights.meets(area.heights) and @starts_in_or_reaches(area.outline)
}

fn Corridor.starts_in_or_reaches(self, outline: [Point]) -> Bool {
  require outline.size > 0
  claim result
    == (plane.winding(plane.edges_of(outline), Place.of(@route[0])) > 0
      or routes.reaches_outline(@route, @width, outline))

  // The boxes only save time, since they rule out nothing that the band would meet.
  spec box = Bounds.around(outline)
  prove every i in 0..@route.size - 1 {
    every j in 0..outline.size {
      leg = leg_of(@route, i)
      edge = edge_of(outline, j)
      if bands.reaches(leg, @width, edge) {
        edge.bounds().meets(leg.bounds().widened(@width))
          and leg.bounds().meets(box.widened(@width))
      }
    }
  } by {
    routes.boxes_are_near(leg_of(@route, i), @width, edge_of(outline, j))
  }

  proof geometry.covers_only_within(outline, box, @route[0])
  surroundings = Bounds.around(outline).widened(@width)
  if not surroundings.meets(Bounds.around(@route)) { return false }

  // A route that keeps clear of the edges is all inside or all outside.
  if geometry.surrounds(outline, @route[0]) { return true }
  edges = geometry.edges(outline)
  @legs().any(leg => {
    reach = leg.bounds().widened(@width)
    leg.bounds().meets(surroundings)
      and edges.any(edge => edge.bounds().meets(reach) and leg.band_meets(@width, edge))
  })
}

// Returns the least width at which the corridor would still touch an area that it touches. That's
// twice their distance on the map, rounded up, so it's 0 just if the area is on the route.
pub fn Corridor.narrowest_band(self, area: Area) -> Distance {
  claim result <= @width
  claim if is_proper(area.outline) and @overlaps(area) {
    @has_within(result, area) and (result == 0 or not @has_within(result - 1, area))
  }

  proof if is_proper(area.outline) { inside.winds_once_or_not(area.outline, Place.of(@route[0])) }
  proof routes.when_ground_is_shared(@route, 0, area.outline)
  if geometry.surrounds(area.outline, @route[0]) { return 0 }
  edges = geometry.edges(area.outline)
  tree = BoundsTree.of(edges.map(edge => some(edge.bounds())))
  legs = @legs()
  var narrowest = @width
  for i, leg in legs {
    invariant every j in 0..i {
      every width in 0..narrowest { not reaches_any(legs[j], width, edges) }
    }

    narrowest = narrowest_band_along(leg, narrowest, edges_near(leg, narrowest, edges, tree))
  }

  proof routes.when_ground_is_shared(@route, narrowest - 1, area.outline)
  narrowest
}

// Leaves out edges that the leg's band can't reach at any width below the limit.
fn edges_near(leg: Edge, limit: Distance, edges: [Edge], tree: BoundsTree) -> List<Edge> {
  proved require tree.items() == edges.map(edge => some(edge.bounds()))
  claim every width in 0..limit {
    reaches_any(leg, width, result) == reaches_any(leg, width, edges)
  }

  prove every width in 0..limit {
    every edge in edges {
      if bands.reaches(leg, width, edge) { edge.bounds().meets(leg.bounds().widened(limit)) }
    }
  } by {
    routes.boxes_are_near(leg, width, edge)
  }

  tree.meeting(leg.bounds().widened(limit)).map(i => edges[i])
}

// Returns the least width at which the leg's band meets an edge, or the limit if that's less.
fn narrowest_band_along(leg: Edge, limit: Distance, edges: [Edge]) -> Distance {
  claim result == limit or (result < limit and reaches_any(leg, result, edges))
  claim every width in 0..result { not reaches_any(leg, width, edges) }

  if limit == 0 or not band_meets_any(leg, limit - 1, edges) { return limit }
  var low = 0, high = limit - 1
  while low < high {
    // The answer is always from `low` to `high`.
    invariant 0 <= low <= high < limit and reaches_any(leg, high, edges)
    invariant every width in 0..low { not reaches_any(leg, width, edges) }

    middle = (low + high) / 2
    if band_meets_any(leg, middle, edges) { high = middle } else { low = middle + 1 }
  }

  low
}

fn band_meets_any(leg: Edge, width: Distance, edges: [Edge]) -> Bool {
  claim result == reaches_any(leg, width, edges)
  claim result or every narrower in 0..=width { not reaches_any(leg, narrower, edges) }

  edges.any(edge => leg.band_meets(width, edge))
}

spec fn reaches_any(leg: Edge, width: Int, edges: [Edge]) -> Bool {
  any edge in edges { bands.reaches(leg, width, edge) }
}

// Whether the area may be packed like this, as far as this corridor is concerned.
pub fn Corridor.allows(self, original: Area, packed: Area) -> Bool {
  proved require is_proper(original.outline), is_proper(packed.outline)
  claim result == @is_spared(original, packed)

  if not (@touches(packed) and share_a_minute(@hours, original.hours)) { return true }
  if not @touches(original) { return false }
  before = @narrowest_band(original)
  after = @narrowest_band(packed)

  // Each of these widths says just which bands touch that area.
  proof @has_within_from(before, original)
  proof @has_within_from(after, packed)
  if after > 0 { return after >= before - 2 * leeway }
  before == 0 and not @loses_heights(original.heights, packed.heights)
}

// Whether an area's packed heights take any of the corridor's that rounding alone wouldn't.
pub fn Corridor.loses_heights(self, original: Heights, packed: Heights) -> Bool {
  claim result == any height: Coordinate {
    @heights.has(height) and packed.has(height) and not original.rounded_outward().has(height)
  }

  rounded = original.rounded_outward()
  lowest = max(@heights.floor, packed.floor)
  highest = min(@heights.ceiling, packed.ceiling)
  lowest <= highest and not (rounded.has(lowest) and rounded.has(highest))
}

// A band touches an area from one width on.
proof fn Corridor.has_within_from(self, least: Int, area: Area) {
  require least >= 0, @has_within(least, area), least == 0 or not @has_within(least - 1, area)
  claim every width: Int {
    if width >= 0 { @has_within(width, area) == (width >= least) }
  }

  prove every width: Int {
    if width >= 0 { @has_within(width, area) == (width >= least) }
  } by {
    if width >= least {
      routes.wider_band_shares_ground(@route, least, width, area.outline)
    }
  }
}
