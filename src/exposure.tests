import random
import ./airspace { Heights }
import ./corridors { Corridor }
import ./flights { Waypoint }
import ./shapes { rectangle }

fn leg(from: (Int, Int, Int, Int), to: (Int, Int, Int, Int)) -> Leg {
  Leg { from: shapes.waypoint(from), to: shapes.waypoint(to) }
}

fn exposed_seconds(outline: [Point], flown: Leg, drift: Distance) -> List<Int> {
  obstacle = Obstacle.of(shapes.area("A", outline))
  seconds = List.filled_by(flown.to.time + 2, second => second)
  seconds.filter(second => obstacle.exposes(flown, drift, second, second + 1))
}

const square = rectangle(0, 0, 10, 10)

test "an edge counts from the instant that it's reached, to the instant that it's left" {
  expect exposed_seconds(square, leg((-10, 5, 0, 0), (30, 5, 0, 4)), 0) == [1, 2]
  expect exposed_seconds(square, leg((-10, 5, 0, 0), (30, 5, 0, 4)), 1) == [0, 1, 2]
  expect exposed_seconds(square, leg((-10, -3, 0, 0), (30, -3, 0, 4)), 3000) == [1, 2]
  expect exposed_seconds(square, leg((-10, -3, 0, 0), (30, -3, 0, 4)), 2999) == []
}

test "a drone's drift is a true distance, so it's round at a corner" {
  // This comes within 5 m of (10, 10) at (13, 14), and nowhere else.
  tangent = leg((21, 8, 0, 0), (5, 20, 0, 4))
  expect exposed_seconds(square, tangent, 5000) == [2]
  expect exposed_seconds(square, tangent, 4999) == []
}

test "the position and the height have to be in the area at the same instant" {
  expect exposed_seconds(square, leg((-1, 5, 99, 0), (2, 5, 102, 1)), 0) == [0]
  expect exposed_seconds(square, leg((-1, 5, 99, 0), (2, 5, 103, 1)), 0) == []
  expect exposed_seconds(square, leg((5, 5, 300, 0), (5, 5, -300, 6)), 0) == [2, 3]
}

test "a near miss is clear, even across the whole map" {
  far = 1_000_000_000
  triangle = shapes.in_metres([(-far, -far), (far, -far), (far, far - 1)])
  obstacle = Obstacle.of(shapes.area("A", triangle))
  flown = leg((-far, -far, -far, 0), (far, far, far, 86_400))

  // It's level with the area's floor half way along, where it's 353.55 mm from the long side.
  expect obstacle.exposes(flown, 354, 0, 86_401) and not obstacle.exposes(flown, 353, 0, 86_401)
  expect not obstacle.exposes(flown, 354, 0, 43_200)
}

// The model cuts a leg into this many steps, so that whole heights and seconds fall on whole steps.
// In so small a world, a drone that's exposed before a second ends is so a whole step before.
const steps = 600_000_000

// Finds the steps that are within the heights and times, and asks if a corridor along them touches
// the area, on a map that's magnified by the number of steps.
fn model(area: Area, flown: Leg, drift: Int, from: Int, until: Int) -> Bool {
  Leg { from: a, to: b } = flown
  var first = max((from - a.time) * steps / (b.time - a.time), 0)
  var last = min((until - a.time) * steps / (b.time - a.time) - 1, steps)
  if a.height != b.height {
    at_floor = (area.heights.floor - a.height) * steps / (b.height - a.height)
    at_ceiling = (area.heights.ceiling - a.height) * steps / (b.height - a.height)
    first = max(first, min(at_floor, at_ceiling))
    last = min(last, max(at_floor, at_ceiling))
  } else if not area.heights.has(a.height) {
    return false
  }

  if last < first { return false }
  route = [first, last].map(step => Point {
    x: a.position.x * (steps - step) + b.position.x * step,
    y: a.position.y * (steps - step) + b.position.y * step,
  })

  width = 2 * drift * steps
  corridor = Corridor { name: "C", route, width, heights: area.heights, hours: area.hours }
  corridor.touches(Area { ..area, outline: magnified(area.outline, steps) })
}

fn magnified(points: [Point], factor: Int) -> List<Point> {
  points.map(point => Point { x: point.x * factor, y: point.y * factor })
}

fn Waypoint.magnified(self, factor: Int) -> Waypoint {
  Waypoint { ..self, position: magnified([@position], factor)[0], height: @height * factor }
}

test "exposure agrees with a model, in a small world and in a huge copy of it" (seed: u64) {
  var rng = random.new(seed)
  outline = shapes.random_outline(edit rng, 4, 1, rng.below(12))
  area = Area {
    ..shapes.area("A", outline),
    heights: Heights { floor: 1, ceiling: 1 + rng.below(4) },
  }

  zoom = 124_999_999_999
  huge = Obstacle.of(Area {
    ..area,
    outline: magnified(outline, zoom),
    heights: Heights { floor: zoom, ceiling: area.heights.ceiling * zoom },
  })

  for _ in 0..20 {
    start = Waypoint { position: shapes.random_point(edit rng, 8), height: rng.below(6), time: 1 }
    position = if rng.below(6) == 0 { start.position } else { shapes.random_point(edit rng, 8) }
    end = Waypoint { position, height: rng.below(6), time: 2 + rng.below(6) }
    flown = Leg { from: start, to: end }
    far_flown = Leg { from: start.magnified(zoom), to: end.magnified(zoom) }
    drift = [0, 0, 1, 2, 5][rng.below(5)]
    for from in 0..=end.time {
      for until in [from + 1, from + 3] {
        expected = model(area, flown, drift, from, until)
        expect Obstacle.of(area).exposes(flown, drift, from, until) == expected
        expect huge.exposes(far_flown, drift * zoom, from, until) == expected
        expect huge.may_expose(far_flown, drift * zoom) or not expected
      }
    }
  }
}
