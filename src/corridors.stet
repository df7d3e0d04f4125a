// Approved flight corridors, and how near to one an area may grow.
import ./airspace { Area, Heights, Hours, Minute, Name, is_during, minutes_per_day, share_a_minute }
import ./bounds_tree { BoundsTree }
import ./geometry { Bounds, Coordinate, Distance, Edge, Point, metre }
import ./plane { Place, edge_of, is_proper, leg_of, share_ground }
import ./proofs/bands
import ./proofs/inside
import ./proofs/routes

// How much nearer to the route an area may come, if it already reaches into the corridor.
pub const leeway = 2 * metre

pub type Route = List<Point> where it.size >= 2

// A corridor takes in all that's within half its width of its route.
pub data Corridor { name: Name, route: Route, width: Distance, heights: Heights, hours: Hours }

pub fn Corridor.legs(self) -> List<Edge> {
  claim result.size == @route.size - 1
  claim every i, leg in result { leg == leg_of(@route, i) }

  List.filled_by(@route.size - 1, i => Edge { from: @route[i], to: @route[i + 1] })
}

// Whether the corridor and the area share a position and a height, whatever their hours.
pub spec fn Corridor.overlaps(self, area: Area) -> Bool {
  share_ground(@route, @width, area.outline) and any height: Coordinate {
    @heights.floor <= height <= @heights.ceiling
      and area.heights.floor <= height <= area.heights.ceiling
  }
}

pub spec fn is_open(corridor: Corridor, areas: [Area], minute: Minute) -> Bool {
  is_during(corridor.hours, minute) and every area in areas {
    not (corridor.overlaps(area) and is_during(area.hours, minute))
  }
}

pub spec fn Corridor.is_ever_active_with(self, area: Area) -> Bool {
  any minute in 0..minutes_per_day { is_during(@hours, minute) and is_during(area.hours, minute) }
}

// Whether some place within the area is at most half of this width from the route, on the map. With
// a width of 0, that place is on the route.
spec fn Corridor.has_within(self, width: Int, area: Area) -> Bool {
  share_ground(@route, width, area.outline)
}

// A packed area is only in the corridor if the source's was. It's then only on the route if the
// source's was, and it's at most 2 m nearer to the route.
pub spec fn Corridor.is_spared(self, original: Area, packed: Area) -> Bool {
  if @is_ever_active_with(original) and @overlaps(packed) {
    @overlaps(original)
      and (@has_within(0, original) or not @has_within(0, packed))
      and every width in 0..=@width {
        if @has_within(width, packed) { @has_within(width + 2 * 2000, original) }
      }
  }
}

pub fn Corridor.touches(self, area: Area) -> Bool {
  claim if is_proper(area.outline) { result == @overlaps(area) }

  proof routes.when_ground_is_shared(@route, @width, area.outline)
  proof if is_proper(area.outline) { inside.winds_once_or_not(area.outline, Place.of(@route[0])) }
  @heights.meets(area.heights) and @starts_in_or_reaches(area.outline)
}

fn Corridor.starts_in_or_reaches(self, outline: [Point]) -> Bool {
  require outline.size > 0
  claim result
    == (plane.winding(plane.edges_of(outline), Place.of(@route[0])) > 0
      or routes.reaches_outline(@route, @width, outline))

  // The boxes only save time, since they rule out nothing that the band would meet.
  spec box = Bounds.around(outline)
  prove every i in 0..@route.size - 1 {
    every j in 0..outline.size {
      leg = leg_of(@route, i)
      edge = edge_of(outline, j)
      if bands.reaches(leg, @width, edge) {
        edge.bounds().meets(leg.bounds().widened(@width))
          and leg.bounds().meets(box.widened(@width))
      }
    }
  } by {
    routes.boxes_are_near(leg_of(@route, i), @width, edge_of(outline, j))
  }

  proof geometry.covers_only_within(outline, box, @route[0])
  surroundings = Bounds.around(outline).widened(@width)
  if not surroundings.meets(Bounds.around(@route)) { return false }

  // A route that keeps clear of the edges is all inside or all outside.
  if geometry.surrounds(outline, @route[0]) { return true }
  edges = geometry.edges(outline)
  @legs().any(leg => {
    reach = leg.bounds().widened(@width)
    leg.bounds().meets(surroundings)
      and edges.any(edge => edge.bounds().meets(reach) and leg.band_meets(@width, edge))
  })
}

// Returns the least width at which the corridor would still touch an area that it touches. That's
// twice their distance on the map, rounded up, so it's 0 just if the area is on the route.
pub fn Corridor.narrowest_band(self, area: Area) -> Distance {
  claim if is_proper(area.outline) and @overlaps(area) {
    result <= @width and every width in 0..=@width { @has_within(width, area) == (width >= result) }
  }

  if geometry.surrounds(area.outline, @route[0]) { return 0 }
  edges = geometry.edges(area.outline)
  tree = BoundsTree.of(edges.map(edge => some(edge.bounds())))
  var narrowest = @width
  for leg in @legs() {
    if narrowest == 0 or not band_meets_any(leg, narrowest - 1, edges, tree) { continue }
    var low = 0
    while low < narrowest {
      middle = (low + narrowest) / 2
      if band_meets_any(leg, middle, edges, tree) { narrowest = middle } else { low = middle + 1 }
    }
  }

  narrowest
}

fn band_meets_any(leg: Edge, width: Distance, edges: [Edge], tree: BoundsTree) -> Bool {
  proved require tree.items() == edges.map(edge => some(edge.bounds()))
  claim result == any edge in edges { bands.reaches(leg, width, edge) }

  tree.find(leg.bounds().widened(width), i => leg.band_meets(width, edges[i])) is not none
}

// Whether the area may be packed like this, as far as this corridor is concerned.
pub fn Corridor.allows(self, original: Area, packed: Area) -> Bool {
  proved require is_proper(original.outline), is_proper(packed.outline)
  claim result == @is_spared(original, packed)

  if not (@touches(packed) and share_a_minute(@hours, original.hours)) { return true }
  if not @touches(original) { return false }
  before = @narrowest_band(original)
  after = @narrowest_band(packed)
  before == 0 or (after > 0 and after >= before - 2 * leeway)
}
