// Approved flight corridors, and what it means for one to be open.
import ./airspace { Area, Heights, Hours, Minute, Name, is_active, minutes_per_day }
import ./geometry { Bounds, Distance, Edge, Point }

pub type Route = List<Point> where it.size >= 2

// A corridor takes in all that's within half its width of its route.
pub data Corridor { name: Name, route: Route, width: Distance, heights: Heights, hours: Hours }

pub fn Corridor.legs(self) -> List<Edge> {
  List.filled_by(@route.size - 1, i => Edge { from: @route[i], to: @route[i + 1] })
}

// Whether the corridor and the area share a position and a height, whatever their hours.
pub fn Corridor.touches(self, area: Area) -> Bool {
  if not @heights.meets(area.heights) { return false }
  surroundings = Bounds.around(area.outline).widened(@width)
  if not surroundings.meets(Bounds.around(@route)) { return false }

  // A route that keeps clear of the edges is all inside or all outside.
  if geometry.surrounds(area.outline, @route[0]) { return true }
  edges = geometry.edges(area.outline)
  @legs().any(leg => {
    reach = leg.bounds().widened(@width)
    leg.bounds().meets(surroundings)
      and edges.any(edge => edge.bounds().meets(reach) and leg.band_meets(@width, edge))
  })
}

pub spec fn is_open(corridor: Corridor, areas: [Area], minute: Minute) -> Bool {
  is_active(corridor.hours, minute) and every area in areas {
    not (corridor.touches(area) and is_active(area.hours, minute))
  }
}

// Whether the corridor is open among the areas `after` whenever it's open among those `before`.
pub fn Corridor.stays_open(self, before: [Area], after: [Area]) -> Bool {
  claim result == every minute in 0..minutes_per_day {
    if is_open(self, before, minute) { is_open(self, after, minute) }
  }

  closed_after = @closed_minutes(after)
  if not closed_after.has(true) { return true }
  closed_before = @closed_minutes(before)
  every minute in 0..minutes_per_day {
    closed_before[minute] or not (closed_after[minute] and is_active(@hours, minute))
  }
}

// Says for each minute of the day whether an active area touches the corridor.
fn Corridor.closed_minutes(self, areas: [Area]) -> List<Bool> {
  claim result.size == minutes_per_day
  claim every minute in 0..minutes_per_day {
    result[minute] == any area in areas { @touches(area) and is_active(area.hours, minute) }
  }

  touching = areas.filter(area => @touches(area))
  List.filled_by(minutes_per_day, minute => touching.any(area => is_active(area.hours, minute)))
}
