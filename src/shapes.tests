// Shapes that the tests of several modules share.
import ./geometry { Point, metre }

// Returns the point at these coordinates, in metres.
pub fn at(x: Int, y: Int) -> Point { Point { x: x * metre, y: y * metre } }

pub fn in_metres(corners: [(Int, Int)]) -> List<Point> { corners.map(((x, y)) => at(x, y)) }

pub fn rectangle(west: Int, south: Int, east: Int, north: Int) -> List<Point> {
  [at(west, south), at(east, south), at(east, north), at(west, north)]
}
