// Shapes that the tests of several modules share.
import ./airspace { Area, Heights, Hours, Window }
import ./corridors { Corridor }
import ./geometry { Point, metre }

// Returns the point at these coordinates, in metres.
pub fn at(x: Int, y: Int) -> Point { Point { x: x * metre, y: y * metre } }

pub fn in_metres(corners: [(Int, Int)]) -> List<Point> { corners.map(((x, y)) => at(x, y)) }

pub fn rectangle(west: Int, south: Int, east: Int, north: Int) -> List<Point> {
  [at(west, south), at(east, south), at(east, north), at(west, north)]
}

pub fn heights(floor: Int, ceiling: Int) -> Heights {
  Heights { floor: floor * metre, ceiling: ceiling * metre }
}

// Reads windows that have spaces between them.
pub fn hours(windows: Str) -> Hours {
  windows.words().map(word => Window.read(word) else panic("a test's window is valid"))
}

// Returns an area that's active all day, from the ground to 100 m.
pub fn area(name: Str, take outline: List<Point>) -> Area {
  Area { name, outline, heights: heights(0, 100), hours: [airspace.all_day] }
}

// Returns a corridor with the same heights and hours as `area` gives.
pub fn corridor(name: Str, route: [(Int, Int)], width: Int) -> Corridor {
  Corridor {
    name,
    route: in_metres(route),
    width: width * metre,
    heights: heights(0, 100),
    hours: [airspace.all_day],
  }
}
