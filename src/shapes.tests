// Shapes that the tests of several modules share.
import math { tau }
import random
import ./airspace { Area, Heights, Hours, Window }
import ./clearance { Clearance }
import ./corridor_map { CorridorMap }
import ./corridors { Corridor }
import ./flights { Flight, Waypoint }
import ./geometry { Point, metre }
import ./source { Source }

// A square metre, as `double_area` and the cost of a change measure it.
pub const square_metre = 2 * metre * metre

// Returns the point at these coordinates, in metres.
pub fn at(x: Int, y: Int) -> Point { Point { x: x * metre, y: y * metre } }

pub fn in_metres(corners: [(Int, Int)]) -> List<Point> { corners.map(((x, y)) => at(x, y)) }

pub fn in_millimetres(corners: [(Int, Int)]) -> List<Point> {
  corners.map(((x, y)) => Point { x, y })
}

pub fn rectangle(west: Int, south: Int, east: Int, north: Int) -> List<Point> {
  [at(west, south), at(east, south), at(east, north), at(west, north)]
}

pub fn polar(metres: F64, angle: F64) -> Point {
  Point {
    x: (1000.0 * metres * angle.cos()).round().to_int() else panic("it's in range"),
    y: (1000.0 * metres * angle.sin()).round().to_int() else panic("it's in range"),
  }
}

// Turns the points counterclockwise about the origin.
pub fn turned(points: [Point], angle: F64) -> List<Point> {
  points.map(point => {
    (x, y) = (F64(point.x) / 1000.0, F64(point.y) / 1000.0)
    polar((x * x + y * y).sqrt(), y.atan2(x) + angle)
  })
}

pub fn moved_east(points: [Point], metres: Int) -> List<Point> {
  points.map(point => Point { ..point, x: point.x + metres * metre })
}

// This crosses itself. Its area is positive, but it runs clockwise around (115, 100).
pub const looped = in_metres([(0, 0), (120, 120), (120, 80), (0, 200)])

pub fn heights(floor: Int, ceiling: Int) -> Heights {
  Heights { floor: floor * metre, ceiling: ceiling * metre }
}

// Reads windows that have spaces between them.
pub fn hours(windows: Str) -> Hours {
  windows.words().map(word => Window.read(word) else panic("a test's window is valid"))
}

// Returns an area that's active all day, from the ground to 100 m.
pub fn area(name: Str, take outline: List<Point>) -> Area {
  Area { name, outline, heights: heights(0, 100), hours: [airspace.all_day] }
}

// Returns a corridor with the same heights and hours as `area` gives. The width is in metres.
pub fn corridor_along(name: Str, take route: List<Point>, width: Int) -> Corridor {
  Corridor {
    name,
    route,
    width: width * metre,
    heights: heights(0, 100),
    hours: [airspace.all_day],
  }
}

// The same, for a route that's written in metres.
pub fn corridor(name: Str, route: [(Int, Int)], width: Int) -> Corridor {
  corridor_along(name, in_metres(route), width)
}

// Returns a corridor all around the square from 0 to 100, with a metre to spare.
pub fn ring_road(name: Str) -> Corridor {
  corridor(name, [(-2, -2), (102, -2), (102, 102), (-2, 102), (-2, -2)], 2)
}

// Returns the clearance of an area whose heights stay as they are.
pub fn clearance_of(original: Area, all: [Corridor]) -> Clearance {
  Clearance(Frozen.of(CorridorMap.of(all)), original, original.heights)
}

// Takes east, north and height in metres, and then seconds.
pub fn waypoint(written: (Int, Int, Int, Int)) -> Waypoint {
  (east, north, height, time) = written
  Waypoint { position: at(east, north), height: height * metre, time }
}

// Returns a flight with no drift.
pub fn flight(depart: Str, waypoints: [(Int, Int, Int, Int)]) -> Flight {
  time = airspace.parse_time(depart) else panic("a test's time is valid")
  Flight { name: "F", depart: time, drift: 0, waypoints: waypoints.map(waypoint) }
}

// The random shapes below lie within `reach` millimetres of the origin, along each axis.
pub fn random_point(edit rng: random.Rng, reach: Int) -> Point {
  Point { x: rng.below(2 * reach + 1) - reach, y: rng.below(2 * reach + 1) - reach }
}

// Grows an outline by putting random corners into random edges, which makes spikes, slits and bays.
// Its coordinates are multiples of `step`, so a large step gives it corners that are in line.
pub fn random_outline(edit rng: random.Rng, reach: Int, step: Int, tries: Int) -> List<Point> {
  var outline =
    [Point { x: 0, y: 0 }, Point { x: step, y: 0 }, Point { x: 0, y: step }].map(point => point)
  for _ in 0..tries {
    point = random_point(edit rng, reach / step)
    var longer = copy outline
    longer.insert(rng.below(outline.size), Point { x: point.x * step, y: point.y * step })
    if is_simple(longer) { outline = longer }
  }

  if geometry.double_area(outline) < 0 { outline.reverse() }
  outline
}

pub fn random_area(edit rng: random.Rng, name: Str, reach: Int) -> Area {
  step = max(reach / [8, 64, 100_000][rng.below(3)], 1)
  centre = random_point(edit rng, reach / 2)
  outline = random_outline(edit rng, reach / 2, step, rng.below(60))
  Area {
    name,
    outline: outline.map(point => Point { x: centre.x + point.x, y: centre.y + point.y }),
    heights: random_heights(edit rng),
    hours: random_hours(edit rng),
  }
}

pub fn random_corridor(edit rng: random.Rng, name: Str, reach: Int) -> Corridor {
  centre = random_point(edit rng, reach * 3 / 4)
  route = List.filled_by(2 + rng.below(3), _ => random_point(edit rng, reach / 4))
  Corridor {
    name,
    route: route.map(point => Point { x: centre.x + point.x, y: centre.y + point.y }),
    width: rng.below(reach / 20 + 1),
    heights: random_heights(edit rng),
    hours: random_hours(edit rng),
  }
}

// Returns areas that overlap each other and the corridors, as chance has it.
pub fn random_source(edit rng: random.Rng) -> Source {
  reach = [5_000, 50_000, 10_000_000][rng.below(3)]
  Source {
    areas: List.filled_by(3, i => random_area(edit rng, "A{i}", reach)),
    corridors: List.filled_by(rng.below(4), i => random_corridor(edit rng, "C{i}", reach)),
  }
}

// Returns a source whose corridors are so wide that areas often reach into them.
pub fn random_grazed_source(edit rng: random.Rng) -> Source {
  reach = [10_000, 50_000, 1_000_000][rng.below(3)]
  Source {
    areas: List.filled_by(3, i => random_area(edit rng, "A{i}", reach)),
    corridors: List.filled_by(3, i => Corridor {
      ..random_corridor(edit rng, "C{i}", reach),
      width: rng.below(reach),
    }),
  }
}

// Returns round areas, most of them inside a corridor with four or five straight sides. Such an
// area often has to be squared up before it can lose a corner.
pub fn random_boxed_source(edit rng: random.Rng) -> Source {
  var source = Source { areas: [], corridors: [] }
  for i in 0..3 {
    radius = 100.0 + 900.0 * rng.float()
    outline = regular_outline(7 + rng.below(6), radius, tau * rng.float())
    source.areas.push(area("A{i}", moved_east(outline, 10_000 * i)))
    if rng.below(4) == 0 { continue }

    sides = 4 + rng.below(2)
    spare = radius * (0.03 + 0.2 * rng.float())
    box = regular_outline(sides, (radius + spare) / (tau / F64(2 * sides)).cos(), tau * rng.float())
    route = moved_east(box + [box[0]], 10_000 * i)
    source.corridors.push(corridor_along("C{i}", route, 2))
  }

  source
}

fn regular_outline(corners: Int, radius: F64, angle: F64) -> List<Point> {
  List.filled_by(corners, i => polar(radius, angle + tau * F64(i) / F64(corners)))
}

fn random_heights(edit rng: random.Rng) -> Heights {
  floor = 500 * rng.below(6)
  Heights { floor, ceiling: floor + 500 * rng.below(12) }
}

fn random_hours(edit rng: random.Rng) -> Hours {
  choices = ["00:00-24:00", "06:00-12:00", "08:00-09:00 12:00-18:00", "18:00-06:01"]
  hours(choices[rng.below(choices.size)])
}

// Whether the outline has no repeated corner, and never crosses or touches itself.
pub fn is_simple(outline: [Point]) -> Bool {
  edges = geometry.edges(outline)
  Set.of(outline).size == outline.size and every i in 0..edges.size {
    every j in 0..i { not edges[i].clashes(edges[j]) }
  }
}
