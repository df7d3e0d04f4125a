// Tells the search quickly where one area may grow. It gives the answers of `Corridor.allows`,
// which is slower, and which has the last word before a file is written.
import bitset { BitSet }
import ./airspace { Area, Heights, Name }
import ./corridor_map { CorridorId, CorridorMap, active_minutes }
import ./corridors { leeway }
import ./geometry { Bounds, Distance, Edge, Point }
import ./growth { Triangle }

pub type Clearance {
  map: Frozen<CorridorMap>,
  area: Name,
  minutes: BitSet,
  source_heights: Heights,
  packed_heights: Heights,
  // The corridors that the area is in, in the source, and the narrowest band of each that touches
  // it.
  entered: Map<CorridorId, Distance>,
}

// An area that touches a corridor in the source, in some minute when both are active.
pub data Intrusion { area: Name, corridor: Name, is_on_route: Bool }

// Takes one of the source's areas, and the heights that it will have in the file.
pub fn Clearance.new(
  take map: Frozen<CorridorMap>,
  area: Area,
  packed_heights: Heights,
) -> Clearance {
  minutes = active_minutes(area.hours)
  touched = map.touched_by(area.outline, corridor => {
    if map.shares(corridor, area.heights, minutes) { map.corridors[corridor].width } else { none }
  })

  entered = Map.of(touched, corridor => (corridor, map.corridors[corridor].narrowest_band(area)))
  Clearance { map, area: area.name, minutes, source_heights: area.heights, packed_heights, entered }
}

// Returns the width of the band along the corridor's route that the area mustn't touch. It's none
// if the area may go anywhere. Every answer below goes by this alone.
fn Clearance.width_to_spare(self, id: CorridorId) -> Distance? {
  if not @map.shares(id, @packed_heights, @minutes) { return none }
  corridor = @map.corridors[id]
  narrowest_band = @entered.get(id) else return corridor.width

  // An area may stay on a route, but only at the heights that it had there.
  if narrowest_band == 0 {
    return if corridor.loses_heights(@source_heights, @packed_heights) { 0 } else { none }
  }

  // The area may use all its leeway, so the band ends just short of that.
  max(narrowest_band - 2 * leeway - 1, 0)
}

fn Clearance.too_near(self, outline: [Point]) -> List<CorridorId> {
  @map.touched_by(outline, corridor => @width_to_spare(corridor))
}

// Returns the corridors that would rule out this outline.
pub fn Clearance.closed_by(self, outline: [Point]) -> List<Name> {
  @too_near(outline).map(corridor => @map.corridors[corridor].name)
}

// The same, for ground that's added to the area.
pub fn Clearance.closed_by_adding(self, triangles: [Triangle]) -> Set<Name> {
  var names = Set<Name>()
  for triangle in triangles { names.extend(@closed_by(corners(triangle))) }
  names
}

pub fn Clearance.allows_adding(self, triangles: [Triangle]) -> Bool {
  triangles.all(triangle => @too_near(corners(triangle)).is_empty())
}

fn corners(triangle: Triangle) -> [Point; 3] { [triangle.a, triangle.b, triangle.c] }

// Returns the legs near the triangle, of the corridors that adding it would close.
pub fn Clearance.legs_in_the_way(self, triangle: Triangle) -> List<Edge> {
  closed = @too_near(corners(triangle))
  @map.legs_near(Bounds.around(corners(triangle)))
    .filter(leg => closed.has(leg.corridor))
    .map(leg => leg.edge)
}

// Returns the legs that the area has to spare, within about half its width of the outline's box.
pub fn Clearance.legs_near(self, outline: [Point]) -> List<Edge> {
  bounds = Bounds.around(outline)
  reach = max(bounds.east - bounds.west, bounds.north - bounds.south) / 2
  @map.legs_near(bounds.widened(reach))
    .filter(leg => @width_to_spare(leg.corridor) is not none)
    .map(leg => leg.edge)
}

// Takes each area's clearance, and answers in the source's order of corridors, and then of areas.
pub fn intrusions(all: [Clearance]) -> List<Intrusion> {
  var found = List<(CorridorId, Intrusion)>()
  for clearance in all {
    for id, narrowest_band in clearance.entered {
      corridor = clearance.map.corridors[id].name
      found.push(
        (id, Intrusion { area: clearance.area, corridor, is_on_route: narrowest_band == 0 })
      )
    }
  }

  found.sorted_by(((id, _)) => id).map(((_, intrusion)) => intrusion)
}
