// Exact geometry on a flat map. Every length is a whole number of millimetres, so nothing rounds.
import big { Integer }
import ./plane { Place, Segment, is_on }
import ./proofs/bands
import ./proofs/segments
import ./proofs/windings

pub const metre = 1000

// A million kilometres, which in metres still fits the aircraft's 32-bit numbers.
pub const max_coordinate = 1_000_000_000_000

pub type Coordinate = Int where -max_coordinate <= it <= max_coordinate
pub type Distance = Int where 0 <= it <= max_coordinate

// x runs east, and y north.
pub data Point { x: Coordinate, y: Coordinate }
pub data Edge { from: Point, to: Point }
pub data Bounds { west: Coordinate, south: Coordinate, east: Coordinate, north: Coordinate }

pub Point is Ordered
pub Edge is Ordered

// Whether both coordinates are whole metres.
pub fn Point.is_whole(self) -> Bool { @x % metre == 0 and @y % metre == 0 }

// Returns twice the area of the triangle. That's positive if a, b, c turn left, and negative if
// they turn right.
pub fn turn(a: Point, b: Point, c: Point) -> i128 {
  i128(b.x - a.x) * (c.y - a.y) - i128(b.y - a.y) * (c.x - a.x)
}

// Returns the dot product of the vectors from `origin` to a and to b.
pub fn dot(origin: Point, a: Point, b: Point) -> i128 {
  i128(a.x - origin.x) * (b.x - origin.x) + i128(a.y - origin.y) * (b.y - origin.y)
}

// Returns -1, 0 or 1, as the vector (x, y) is shorter than the length, as long, or longer.
pub fn compare_length(x: i128, y: i128, length: i128) -> Int {
  require length >= 0
  claim result == segments.sign(x * x + y * y - length * length)

  if x.abs() > length or y.abs() > length { return 1 }
  if x.abs() < length - y.abs() { return -1 }
  if length <= Int.max_value() { return Int((x * x + y * y - length * length).sign()) }
  big_square(x).add(big_square(y)).compare(big_square(length))
}

fn big_square(n: i128) -> Integer {
  claim result.value() == n * n

  wide = Integer.from_i128(n)
  wide.mul(wide)
}

pub fn Bounds.around(points: [Point]) -> Bounds {
  require points.size > 0
  claim every point in points { result.has(point) }

  var bounds = Edge { from: points[0], to: points[0] }.bounds()
  for point in points {
    bounds = bounds.union(Edge { from: point, to: point }.bounds())
  }

  bounds
}

pub fn Bounds.has(self, point: Point) -> Bool {
  @west <= point.x <= @east and @south <= point.y <= @north
}

pub fn Bounds.meets(self, other: Bounds) -> Bool {
  @west <= other.east and other.west <= @east and @south <= other.north and other.south <= @north
}

pub fn Bounds.union(self, other: Bounds) -> Bounds {
  Bounds {
    west: min(@west, other.west),
    south: min(@south, other.south),
    east: max(@east, other.east),
    north: max(@north, other.north),
  }
}

// Moves every side out by the distance, as far as there are coordinates.
pub fn Bounds.widened(self, distance: Distance) -> Bounds {
  Bounds {
    west: max(@west - distance, -max_coordinate),
    south: max(@south - distance, -max_coordinate),
    east: min(@east + distance, max_coordinate),
    north: min(@north + distance, max_coordinate),
  }
}

pub fn Edge.bounds(self) -> Bounds {
  Bounds {
    west: min(@from.x, @to.x),
    south: min(@from.y, @to.y),
    east: max(@from.x, @to.x),
    north: max(@from.y, @to.y),
  }
}

pub fn Edge.reversed(self) -> Edge { Edge { from: @to, to: @from } }

// Returns the cross product of the edges' directions, which is positive if the other heads further
// left.
pub fn Edge.bend_to(self, other: Edge) -> i128 {
  turn(@from, @to, other.to) - turn(@from, @to, other.from)
}

pub fn Edge.has(self, point: Point) -> Bool {
  claim result == is_on(self, Place.of(point))

  @bounds().has(point) and turn(@from, @to, point) == 0
}

// Whether the edges have any point in common.
pub fn Edge.meets(self, other: Edge) -> Bool {
  claim result == any place: Place { is_on(self, place) and is_on(other, place) }

  proof segments.edges_meet(self, other)
  (@separates(other) and other.separates(self))
    or @has(other.from)
    or @has(other.to)
    or other.has(@from)
    or other.has(@to)
}

// Whether the other edge's ends are on opposite sides of this one's line.
pub fn Edge.separates(self, other: Edge) -> Bool {
  claim result == segments.separates(Segment.of(self, 1), Segment.of(other, 1))

  turn(@from, @to, other.from).sign() * turn(@from, @to, other.to).sign() < 0
}

// Whether the other edge touches a band of this width, with round ends, that's centred on this one.
pub fn Edge.band_meets(self, width: Distance, other: Edge) -> Bool {
  claim result == any place: Place { is_on(other, place) and plane.is_in_band(self, width, place) }

  proof bands.band_meets_what_it_reaches(self, width, other)
  proof segments.edges_meet(self, other)
  @meets(other)
    or @band_has(width, other.from)
    or @band_has(width, other.to)
    or other.band_has(width, @from)
    or other.band_has(width, @to)
}

fn Edge.band_has(self, width: Distance, point: Point) -> Bool {
  claim result == bands.band_has(Segment.of(self, 1), width, plane.Spot.of(point, 1))

  limit = i128(width) * width
  if dot(@from, @to, point) <= 0 { return 4 * dot(point, @from, @from) <= limit }
  if dot(@to, @from, point) <= 0 { return 4 * dot(point, @to, @to) <= limit }

  // This is the square of twice the distance. Rounding it up can't take it past a whole number.
  offset = 2 * turn(@from, @to, point)
  square = offset.mul_div(offset, dot(@from, @to, @to), :ceiling)
    else panic("the edge has a length, and the square of a distance fits")
  proof bands.rounding_up_is_exact(turn(@from, @to, point), dot(@from, @to, @to), square, width)
  square <= limit
}

// Whether two edges of one outline have more in common than the corner that joins them.
pub fn Edge.clashes(self, other: Edge) -> Bool {
  claim if result { @bounds().meets(other.bounds()) }

  proof if @meets(other) {
    segments.boxes_meet(Segment.of(self, 1), Segment.of(other, 1))
  }

  if @to == other.from { return doubles_back(@from, @to, other.to) }
  if other.to == @from { return doubles_back(other.from, @from, @to) }
  @meets(other)
}

fn doubles_back(a: Point, b: Point, c: Point) -> Bool { turn(a, b, c) == 0 and dot(b, a, c) >= 0 }

// Returns 1 if the edge goes north across the ray that runs east from the point, -1 if it goes
// south across it, and otherwise 0.
pub fn Edge.crossing(self, point: Point) -> Int {
  claim result == Segment.of(self, 1).crossing(plane.Spot.of(point, 1))

  if @from.y <= point.y < @to.y and turn(@from, @to, point) > 0 { return 1 }
  if @to.y <= point.y < @from.y and turn(@from, @to, point) < 0 { return -1 }
  0
}

// An outline is a list of corners, whose last is joined to its first.
pub fn edges(outline: [Point]) -> List<Edge> {
  claim result == plane.edges_of(outline)

  List.filled_by(outline.size, i => Edge { from: outline[i], to: outline[(i + 1) % outline.size] })
}

// Returns twice the area, in square millimetres. It's negative if the outline runs clockwise.
pub fn double_area(outline: [Point]) -> i128 {
  var total = i128(0)
  for i in 2..outline.size { total += turn(outline[0], outline[i - 1], outline[i]) }
  total
}

// Whether the outline winds counterclockwise around the point. One on an edge may go either way.
pub fn surrounds(outline: [Point], point: Point) -> Bool {
  claim result == (plane.winding(plane.edges_of(outline), Place.of(point)) > 0)

  edges(outline).sum(edge => edge.crossing(point)) > 0
}

// Whether the point is inside a counterclockwise outline, or on its edge.
pub fn covers(outline: [Point], point: Point) -> Bool {
  claim result
    == (plane.winding(plane.edges_of(outline), Place.of(point)) > 0
      or plane.is_on_outline(outline, Place.of(point)))

  surrounds(outline, point) or edges(outline).any(edge => edge.has(point))
}

// An outline covers nothing outside a box that has all its corners.
pub proof fn covers_only_within(outline: [Point], bounds: Bounds, point: Point) {
  require every corner in outline { bounds.has(corner) }
  claim if covers(outline, point) { bounds.has(point) }

  all = plane.edges_of(outline)
  spot = plane.Spot.of(point, 1)
  if point.x < bounds.west and outline.size > 0 {
    prove every edge in all {
      Segment.of(edge, 1).crossing(spot) == windings.rise(Segment.of(edge, 1), spot)
    } by {
      windings.crossing_from_aside(Segment.of(edge, 1), spot)
    }

    windings.rises_add_up(all, Place.of(point))
  } else if not bounds.has(point) {
    prove every edge in all { Segment.of(edge, 1).crossing(spot) == 0 } by {
      windings.crossing_from_aside(Segment.of(edge, 1), spot)
    }
  }
}
