// Tells the search quickly whether a piece of ground may become restricted.
import ./airspace { Area, Heights, Hours, Name, is_active, minutes_per_day }
import ./bounds_tree { BoundsTree }
import ./corridors { Corridor }
import ./geometry { Bounds, Edge, Point }
import ./growth { Triangle }

pub type Clearance {
  corridors: List<Corridor>,
  open_minutes: List<List<Bool>>,  // when each corridor is open in the source
  legs: List<Leg>,
  leg_tree: BoundsTree,
}

data Leg { edge: Edge, corridor: Size, is_first: Bool }

pub fn Clearance.of(all: [Corridor], source_areas: [Area]) -> Clearance {
  var legs = List<Leg>()
  for corridor in 0..all.size {
    for i, edge in all[corridor].legs() { legs.push(Leg { edge, corridor, is_first: i == 0 }) }
  }

  var clearance = Clearance {
    corridors: all,
    open_minutes: all.map(
      corridor => List.filled_by(minutes_per_day, minute => is_active(corridor.hours, minute))
    ),
    leg_tree: BoundsTree.of(
      legs.map(leg => some(leg.edge.bounds().widened(all[leg.corridor].width)))
    ),
    legs,
  }

  for area in source_areas {
    for corridor in clearance.touched_by(area.outline, area.heights) {
      for minute in 0..minutes_per_day {
        if is_active(area.hours, minute) { clearance.open_minutes[corridor][minute] = false }
      }
    }
  }

  clearance
}

// Returns the corridors that the source leaves open at some time when this would close them.
pub fn Clearance.closed_by(self, outline: [Point], heights: Heights, hours: Hours) -> List<Name> {
  @touched_by(outline, heights)
    .filter(corridor => any minute in 0..minutes_per_day {
      @open_minutes[corridor][minute] and is_active(hours, minute)
    })
    .map(corridor => @corridors[corridor].name)
}

// The same, for ground that's added to an area.
pub fn Clearance.closed_by_adding(self, triangles: [Triangle], area: Area) -> Set<Name> {
  var names = Set<Name>()
  for triangle in triangles {
    names.extend(@closed_by([triangle.a, triangle.b, triangle.c], area.heights, area.hours))
  }

  names
}

pub fn Clearance.allows_adding(self, triangles: [Triangle], area: Area) -> Bool {
  triangles.all(triangle => @closed_by_adding([triangle], area).is_empty())
}

// Returns the legs near the triangle, of the corridors that adding it would close.
pub fn Clearance.legs_in_the_way(self, triangle: Triangle, area: Area) -> List<Edge> {
  closed = @closed_by_adding([triangle], area)
  var edges = List<Edge>()
  @leg_tree.for_each(Bounds.around([triangle.a, triangle.b, triangle.c]), i => {
    if closed.has(@corridors[@legs[i].corridor].name) { edges.push(@legs[i].edge) }
  })

  edges
}

// Returns the corridors that the source closes for some or all of their hours.
pub fn Clearance.already_closed(self) -> List<Name> {
  var names = List<Name>()
  for i, corridor in @corridors {
    is_cut_short = any minute in 0..minutes_per_day {
      is_active(corridor.hours, minute) and not @open_minutes[i][minute]
    }

    if is_cut_short { names.push(corridor.name) }
  }

  names
}

fn Clearance.touched_by(self, outline: [Point], heights: Heights) -> List<Size> {
  bounds = Bounds.around(outline)
  var touched = Set<Size>(), is_any_near = false
  @leg_tree.for_each(bounds, i => {
    leg = @legs[i]
    if not @corridors[leg.corridor].heights.meets(heights) { return }
    is_any_near = true
    if leg.is_first and bounds.has(leg.edge.from) and geometry.surrounds(outline, leg.edge.from) {
      touched.add(leg.corridor)
    }
  })

  if not is_any_near { return [] }
  for edge in geometry.edges(outline) {
    @leg_tree.for_each(edge.bounds(), i => {
      leg = @legs[i]
      corridor = @corridors[leg.corridor]
      if touched.has(leg.corridor) or not corridor.heights.meets(heights) { return }
      if leg.edge.band_meets(corridor.width, edge) { touched.add(leg.corridor) }
    })
  }

  touched.keys().sorted()
}
