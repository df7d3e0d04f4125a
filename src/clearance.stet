// Tells the search quickly whether a piece of ground may become restricted.
import ./airspace { Area, Heights, Name, share_a_minute }
import ./bounds_tree { BoundsTree }
import ./corridors { Corridor, leeway }
import ./geometry { Bounds, Distance, Edge, Point, turn }
import ./grid { Vector }
import ./growth { Triangle }

pub type Clearance {
  corridors: List<Corridor>,
  // For each corridor, the areas that are in it in the source.
  intruders: List<Map<Name, Intruder>>,
  legs: List<Leg>,
  leg_tree: BoundsTree,
}

data Leg { edge: Edge, corridor: Size, is_first: Bool }
data Intruder { narrowest_band: Distance, heights: Heights }

// An area that touches a corridor in the source, in some minute when both are active.
pub data Intrusion { area: Name, corridor: Name, is_on_route: Bool }

pub fn Clearance.of(all: [Corridor], source_areas: [Area]) -> Clearance {
  var legs = List<Leg>()
  for corridor in 0..all.size {
    for i, edge in all[corridor].legs() { legs.push(Leg { edge, corridor, is_first: i == 0 }) }
  }

  var clearance = Clearance {
    corridors: all,
    intruders: all.map(_ => Map()),
    leg_tree: BoundsTree.of(
      legs.map(leg => some(leg.edge.bounds().widened(all[leg.corridor].width)))
    ),
    legs,
  }

  for area in source_areas {
    for corridor in clearance.too_near(area.outline, area) {
      narrowest_band = all[corridor].narrowest_band(area)
      clearance.intruders[corridor][area.name] = Intruder { narrowest_band, heights: area.heights }
    }
  }

  clearance
}

// Returns the corridors that would rule out this outline for one of the source's areas.
pub fn Clearance.closed_by(self, outline: [Point], area: Area) -> List<Name> {
  @too_near(outline, area).map(corridor => @corridors[corridor].name)
}

// The same, for ground that's added to an area.
pub fn Clearance.closed_by_adding(self, triangles: [Triangle], area: Area) -> Set<Name> {
  var names = Set<Name>()
  for triangle in triangles {
    names.extend(@closed_by([triangle.a, triangle.b, triangle.c], area))
  }

  names
}

pub fn Clearance.allows_adding(self, triangles: [Triangle], area: Area) -> Bool {
  triangles.all(triangle => @closed_by_adding([triangle], area).is_empty())
}

// Returns the legs near the triangle, of the corridors that adding it would close.
pub fn Clearance.legs_in_the_way(self, triangle: Triangle, area: Area) -> List<Edge> {
  closed = @closed_by_adding([triangle], area)
  var edges = List<Edge>()
  @leg_tree.for_each(Bounds.around([triangle.a, triangle.b, triangle.c]), i => {
    if closed.has(@corridors[@legs[i].corridor].name) { edges.push(@legs[i].edge) }
  })

  edges
}

// Returns the legs that the area has to spare, within about half its width of the outline's box.
pub fn Clearance.legs_near(self, outline: [Point], area: Area) -> List<Edge> {
  bounds = Bounds.around(outline)
  reach = max(bounds.east - bounds.west, bounds.north - bounds.south) / 2
  @leg_tree.meeting(bounds.widened(reach))
    .map(i => @legs[i])
    .filter(leg => @width_to_spare(leg.corridor, area) is not none)
    .filter(leg => share_a_minute(@corridors[leg.corridor].hours, area.hours))
    .map(leg => leg.edge)
}

// Returns them in the source's order of corridors, and then of areas.
pub fn Clearance.intrusions(self) -> List<Intrusion> {
  var all = List<Intrusion>()
  for i, corridor in @corridors {
    for area, intruder in @intruders[i] {
      is_on_route = intruder.narrowest_band == 0
      all.push(Intrusion { area, corridor: corridor.name, is_on_route })
    }
  }

  all
}

// Returns the width of the band along the corridor's route that the area mustn't touch while both
// are active. It's none if the area may go anywhere.
fn Clearance.width_to_spare(self, corridor: Size, area: Area) -> Distance? {
  if not @corridors[corridor].heights.meets(area.heights) { return none }
  intruder = @intruders[corridor].get(area.name) else return @corridors[corridor].width

  // An area may stay on a route, but only at the heights that it had there.
  if intruder.narrowest_band == 0 {
    return if @corridors[corridor].loses_heights(intruder.heights, area.heights) { 0 } else { none }
  }

  // The area may use all its leeway, so the band ends just short of that.
  max(intruder.narrowest_band - 2 * leeway - 1, 0)
}

fn Clearance.too_near(self, outline: [Point], area: Area) -> List<Size> {
  bounds = Bounds.around(outline)
  var touched = Set<Size>(), near = List<Int>()
  @leg_tree.for_each(bounds, i => {
    leg = @legs[i]
    if @width_to_spare(leg.corridor, area) is none { return }
    near.push(i)
    if leg.is_first and bounds.has(leg.edge.from) and geometry.surrounds(outline, leg.edge.from) {
      touched.add(leg.corridor)
    }
  })

  if near.is_empty() { return [] }
  for edge in geometry.edges(outline) {
    // A few legs are quicker to go through than the tree is.
    if near.size <= 16 {
      for i in near { @note_touch(@legs[i], edge, area, edit touched) }
    } else {
      @leg_tree.for_each(edge.bounds(), i => @note_touch(@legs[i], edge, area, edit touched))
    }
  }

  touched.keys().filter(corridor => share_a_minute(@corridors[corridor].hours, area.hours)).sorted()
}

fn Clearance.note_touch(self, leg: Leg, edge: Edge, area: Area, edit touched: Set<Size>) {
  if touched.has(leg.corridor) { return }
  width = @width_to_spare(leg.corridor, area) else return
  if band_meets(leg.edge, width, edge) { touched.add(leg.corridor) }
}

// The exact test is slow, so floats settle the plain cases. They're out by far less than the
// millimetre that they're given.
fn band_meets(leg: Edge, width: Distance, edge: Edge) -> Bool {
  if not leg.bounds().widened(width / 2).meets(edge.bounds()) { return false }
  reach = F64(width) / 2.0
  from = turn(leg.from, leg.to, edge.from)
  to = turn(leg.from, leg.to, edge.to)
  aside = F64(max(min(from, to), -max(from, to)))
  if aside > (reach + 1.0) * Vector.along(leg).length() { return false }
  grid.way_to(leg, edge.to).length() < reach - 1.0 or leg.band_meets(width, edge)
}
