// Suggests points with whole coordinates. It works in floats, since a suggestion only becomes a
// corner after exact tests.
import ./geometry { Coordinate, Edge, Point, metre, turn }

// A place or a direction, in millimetres.
pub data Vector { x: F64, y: F64 }

pub fn Vector.of(point: Point) -> Vector { Vector { x: F64(point.x), y: F64(point.y) } }

pub fn Vector.along(edge: Edge) -> Vector {
  Vector { x: F64(edge.to.x - edge.from.x), y: F64(edge.to.y - edge.from.y) }
}

pub fn Vector.moved(self, direction: Vector, times: F64) -> Vector {
  Vector { x: @x + direction.x * times, y: @y + direction.y * times }
}

pub fn Vector.dot(self, other: Vector) -> F64 { @x * other.x + @y * other.y }
pub fn Vector.length(self) -> F64 { (@x * @x + @y * @y).sqrt() }

// Returns the shortest way from the point to the edge.
pub fn way_to(edge: Edge, point: Point) -> Vector {
  along = Vector.along(edge)
  to_start = Vector.along(Edge { from: point, to: edge.from })
  if edge.from == edge.to { return to_start }
  times = -(to_start.x * along.x + to_start.y * along.y) / (along.length() * along.length())
  to_start.moved(along, times.clamp(0.0, 1.0))
}

// Returns the direction at a right angle to the edge, on its right, with a length of 1.
fn outward(edge: Edge) -> Vector {
  along = Vector.along(edge)
  Vector { x: along.y / along.length(), y: -along.x / along.length() }
}

// Rounds down to a multiple of `step`. It's none if the place is off the map.
pub fn Vector.rounded_down(self, step: Int) -> Point? {
  x = try (@x / F64(step)).floor().to_int(-geometry.max_coordinate, geometry.max_coordinate)
  y = try (@y / F64(step)).floor().to_int(-geometry.max_coordinate, geometry.max_coordinate)
  point_at(x * step, y * step)
}

fn point_at(x: Int, y: Int) -> Point? { Point { x: try Coordinate.of(x), y: try Coordinate.of(y) } }

// Returns the corners of the square metre that the place is in, counterclockwise.
pub fn cell_corners(place: Vector) -> List<Point> {
  Point { x, y } = place.rounded_down(metre) else return []
  [(x, y), (x + metre, y), (x + metre, y + metre), (x, y + metre)].filter_map(
    ((east, north)) => point_at(east, north)
  )
}

// Returns the sixteen points that are nearest to the place's square metre.
pub fn around(place: Vector) -> List<Point> {
  Point { x, y } = place.rounded_down(metre) else return []
  var points = List<Point>()
  for east in -1..=2 {
    for north in -1..=2 {
      if point_at(x + east * metre, y + north * metre) is some(point) { points.push(point) }
    }
  }

  points
}

// Returns points that are on or to the right of both edges' lines, near the apex where those meet.
pub fn outside_both(first: Edge, second: Edge, apex: Vector) -> List<Point> {
  var points = around(apex)

  // A narrow wedge may have none nearby. But it's sure to have one where its middle is half a
  // cell's diagonal from both sides, so look there, and at a few places on the way.
  middle = outward(first).moved(outward(second), 1.0)
  var times = 1.42 * F64(metre) / (middle.length() * middle.length())
  for _ in 0..4 {
    if times * middle.length() < 1.5 * F64(metre) { break }
    for point in cell_corners(apex.moved(middle, times)) { points.push_unique(point) }
    times /= 2.0
  }

  points.retain(
    point => turn(first.from, first.to, point) <= 0 and turn(second.from, second.to, point) <= 0
  )
  points
}

// Returns points near where the two edges would meet, if they were extended.
pub fn meeting_points(incoming: Edge, outgoing: Edge) -> List<Point> {
  if incoming.bend_to(outgoing) > 0 { crossing_points(incoming, outgoing) } else { [] }
}

// Returns points near where the edges' lines cross, on the outer side of both.
pub fn crossing_points(incoming: Edge, outgoing: Edge) -> List<Point> {
  require incoming.bend_to(outgoing) != 0

  bend = incoming.bend_to(outgoing)
  times = F64(turn(outgoing.from, outgoing.to, incoming.to)) / F64(bend)
  outside_both(incoming, outgoing, Vector.of(incoming.to).moved(Vector.along(incoming), times))
}

// Returns an edge whose middle is the point, and which has the direction squarely on its right.
pub fn line_across(point: Point, direction: Vector) -> Edge? {
  // A kilometre is long enough to keep the line's direction when its ends are rounded.
  across = Vector { x: -direction.y, y: direction.x }
  times = F64(1000 * metre) / direction.length()
  from = try Vector.of(point).moved(across, -times).rounded_down(1)
  Edge { from, to: try Vector.of(point).moved(across, times).rounded_down(1) }
}
