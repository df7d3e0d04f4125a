// Finds quickly which corridors an outline touches. clearance.stet says which of them matter.
import bitset { BitSet }
import ./airspace { Heights, Hours, Window, minutes_per_day }
import ./bounds_tree { BoundsTree }
import ./corridors { Corridor }
import ./geometry { Bounds, Distance, Edge, Point, turn }
import ./grid { Vector }

// A corridor's place in the source's list.
pub type CorridorId = Size

pub type CorridorMap {
  pub readonly corridors: List<Corridor>,
  minutes: List<Frozen<BitSet>>,  // for each corridor, when it's active
  legs: List<RouteLeg>,
  leg_tree: BoundsTree,
}

pub data RouteLeg { edge: Edge, corridor: CorridorId, is_first: Bool }

pub fn CorridorMap.of(all: [Corridor]) -> CorridorMap {
  var legs = List<RouteLeg>()
  for corridor in 0..all.size {
    for i, edge in all[corridor].legs() { legs.push(RouteLeg { edge, corridor, is_first: i == 0 }) }
  }

  // Most corridors have the same hours, and those share one set.
  var sets = Map<Hours, Frozen<BitSet>>()
  minutes = all.map(corridor => {
    sets.get_or_insert_by(corridor.hours, () => Frozen.of(active_minutes(corridor.hours)))
  })

  CorridorMap {
    corridors: all,
    minutes,
    leg_tree: BoundsTree.of(
      legs.map(leg => some(leg.edge.bounds().widened(all[leg.corridor].width)))
    ),
    legs,
  }
}

// Two of these sets are quick to compare, however many windows they came from.
pub fn active_minutes(hours: [Window]) -> BitSet {
  var minutes = BitSet.new()
  for window in hours {
    if window.from < window.until {
      _ = minutes.add_range(window.from, window.until)
    } else {
      _ = minutes.add_range(window.from, minutes_per_day)
      _ = minutes.add_range(0, window.until)
    }
  }

  minutes
}

// Whether the corridor has any of these heights, and is active in any of these minutes.
pub fn CorridorMap.shares(self, corridor: CorridorId, heights: Heights, minutes: BitSet) -> Bool {
  @corridors[corridor].heights.meets(heights) and minutes.has_any(@minutes[corridor].value)
}

// Returns the legs whose corridors may reach the bounds.
pub fn CorridorMap.legs_near(self, bounds: Bounds) -> List<RouteLeg> {
  @leg_tree.meeting(bounds).map(i => @legs[i])
}

// Returns, in order, the corridors whose bands the outline touches. `band_width` gives the width of
// the band along a corridor's route, which is at most its own, or none to leave that corridor out.
pub fn CorridorMap.touched_by(
  self,
  outline: [Point],
  band_width: fn(CorridorId) -> Distance?,
) -> List<CorridorId> {
  bounds = Bounds.around(outline)
  var touched = Set<CorridorId>(), near = List<Int>()
  @leg_tree.for_each(bounds, i => {
    leg = @legs[i]
    if band_width(leg.corridor) is none { return }
    near.push(i)
    if leg.is_first and bounds.has(leg.edge.from) and geometry.surrounds(outline, leg.edge.from) {
      touched.add(leg.corridor)
    }
  })

  if near.is_empty() { return [] }
  for edge in geometry.edges(outline) {
    // A few legs are quicker to go through than the tree is.
    if near.size <= 16 {
      for i in near { note_touch(@legs[i], edge, band_width, edit touched) }
    } else {
      @leg_tree.for_each(edge.bounds(), i => note_touch(@legs[i], edge, band_width, edit touched))
    }
  }

  touched.keys().sorted()
}

fn note_touch(
  leg: RouteLeg,
  edge: Edge,
  band_width: fn(CorridorId) -> Distance?,
  edit touched: Set<CorridorId>,
) {
  if touched.has(leg.corridor) { return }
  width = band_width(leg.corridor) else return
  if band_meets(leg.edge, width, edge) { touched.add(leg.corridor) }
}

// The exact test is slow, so floats settle the plain cases. They're out by far less than the
// millimetre that they're given.
fn band_meets(leg: Edge, width: Distance, edge: Edge) -> Bool {
  if not leg.bounds().widened(width / 2).meets(edge.bounds()) { return false }
  reach = F64(width) / 2.0
  from = turn(leg.from, leg.to, edge.from)
  to = turn(leg.from, leg.to, edge.to)
  aside = F64(max(min(from, to), -max(from, to)))
  if aside > (reach + 1.0) * Vector.along(leg).length() { return false }
  grid.way_to(leg, edge.to).length() < reach - 1.0 or leg.band_meets(width, edge)
}
