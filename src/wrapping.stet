// Finds a small convex outline with just a few corners around another, clear of the corridors. It
// chooses all the sides at once, where taking off a corner at a time can leave no cheap way on.
import math { tau }
import ./clearance { Clearance }
import ./geometry { Edge, Point, turn }
import ./grid { Vector }
import ./growth { Triangle }
import ./outlines
import ./ring { Ring }

// Sides are tried in this many directions, besides the outline's own and the corridors'.
const compass_points = 32

// Wrapping is for outlines of up to this many corners. With more, reductions do about as well.
const max_corners = 5

// What's wrapped is the ring as it was at this size, which is quick and loses little.
const rough_size = 32

// An outline, and the triangles that it adds to the one that it was put around.
pub data Wrap { outline: List<Point>, added: List<Triangle> }

// An earlier outline of a ring, which is kept to be wrapped.
pub type Rough {
  outline: List<Point>,
  pub readonly double_area: i128,
  pub readonly added_count: Size,  // how many triangles the ring had grown by
  wrapper: Wrapper? = none,        // made when it's first needed
}

// Returns none if the ring still has too many corners.
pub fn Rough.of(ring: Ring) -> Rough? {
  if ring.size > rough_size { return none }
  Rough { outline: ring.outline(), double_area: ring.double_area, added_count: ring.added.size }
}

// Returns the smallest wrap that's found with just this many corners, if they're few enough.
pub fn Rough.wrap(edit self, corners: Int, clearance: Clearance) -> Wrap? {
  if corners > max_corners { return none }
  if @wrapper is none { @wrapper = Wrapper(@outline, clearance) }
  wrapper = try @wrapper
  wrapper.smallest(corners, clearance)
}

// A line that has all of the hull on its left, and starts at the hull's corner number `touch`.
data Side { touch: Size, line: Edge }

// The ways to put sides around an outline. They serve for any number of corners.
type Wrapper {
  hull: List<Edge>,
  notches: List<Triangle>,  // what the hull adds to the outline
  sides: List<Side>,        // in counterclockwise order
  costs: List<List<F64>>,   // as `corner_costs` gives them
}

fn Wrapper.new(outline: [Point], clearance: Clearance) -> Wrapper {
  filled = fill_notches(outline)
  hull = filled.outline()
  sides = sides_around(hull, clearance.legs_near(hull))
  costs = corner_costs(sides, clearance)
  Wrapper { hull: geometry.edges(hull), notches: filled.added, sides, costs }
}

// Returns the smallest outline that the sides make with just this many corners.
fn Wrapper.smallest(self, corners: Int, clearance: Clearance) -> Wrap? {
  chosen = try cheapest_round(@costs, corners)
  var outline = List<Point>(), added = @notches
  for i, number in chosen {
    side = @sides[number]
    next = @sides[chosen[(i + 1) % corners]]
    corner = try corner_points(side, next)
      .first_where(point => clearance.allows_adding([cap(side, point, next)]))

    outline.push(corner)
    for past in 0..(next.touch - side.touch).floor_mod(@hull.size) {
      edge = @hull[(side.touch + past) % @hull.size]
      added.push(Triangle { a: edge.from, b: corner, c: edge.to })
    }
  }

  // The corners have been rounded outward, so each edge may pass just outside the hull.
  for i, edge in geometry.edges(outline) {
    added.push(Triangle {
      a: edge.from,
      b: edge.to,
      c: @sides[chosen[(i + 1) % corners]].line.from,
    })
  }

  // The sides were chosen in floats, so nothing is taken on trust.
  is_sound = added.all(triangle => triangle.double_area() >= 0)
    and outlines.find_clash(outline) is none
    and clearance.closed_by(outline).is_empty()
  if is_sound { Wrap { outline, added } } else { none }
}

fn fill_notches(outline: [Point]) -> Ring {
  var ring = Ring.of(outline), size = 0
  while size != ring.size {
    size = ring.size
    for slot in ring.slots() {
      fill = ring.change(slot, 1, []) else continue
      if ring.find_clash(fill) is none { ring.apply(fill) }
    }
  }

  ring
}

// Returns sides along the hull, beside the legs and all around the compass, in order.
fn sides_around(hull: [Point], legs: [Edge]) -> List<Side> {
  ways =
    hull.filter_map(corner => legs.map(leg => grid.way_to(leg, corner)).min_by(way => way.length()))
  edges = geometry.edges(hull)
  compass = List.filled_by(compass_points, i => {
    angle = tau * F64(i) / F64(compass_points)
    Vector { x: angle.cos(), y: angle.sin() }
  })

  var sides = List.filled_by(hull.size, touch => Side { touch, line: edges[touch] })
  for way in ways + compass {
    touch = hull.find_max_by(corner => Vector.along(Edge { from: hull[0], to: corner }).dot(way))
      else panic("the hull has corners")
    if grid.line_across(hull[touch], way) is some(line) {
      sides.push(Side { touch, line: Edge { from: hull[touch], to: line.to } })
    }
  }

  sides.sort_by(heading)
  sides.dedup_by(heading)
  sides
}

// This is rounded, so that only one is kept of sides that are all but parallel.
fn heading(side: Side) -> F64 {
  along = Vector.along(side.line)
  (along.y.atan2(along.x) * 1e5).round()
}

// For each side, returns what it costs to go on to the next, to the one after that, and so on for
// as long as their corner is clear. The costs around an outline add up to twice its area.
fn corner_costs(sides: [Side], clearance: Clearance) -> List<List<F64>> {
  var costs = List<List<F64>>(), last = 0
  for i, side in sides {
    // A corner was clear for the side before, and is only nearer to the hull for this one.
    last = max(last, i)
    loop {
      next = sides[(last + 1) % sides.size]
      point = corner_points(side, next).first() else break
      if not clearance.allows_adding([cap(side, point, next)]) { break }
      last += 1
    }

    costs.push(List.filled_by(last - i, step => {
      swept(sides[0].line.from, side.line, sides[(i + 1 + step) % sides.size].line)
    }))
  }

  costs
}

// Returns twice the area between a point of the hull and the path from one line's start, by way of
// where the lines meet, to the other's.
fn swept(origin: Point, line: Edge, next: Edge) -> F64 {
  times = F64(turn(next.from, next.to, line.from)) / F64(line.bend_to(next))
  F64(turn(origin, line.from, next.from)) + times * F64(turn(line.from, line.to, next.from))
}

// Returns whole points near where the sides meet, the nearest first.
fn corner_points(side: Side, next: Side) -> List<Point> {
  grid.meeting_points(side.line, next.line)
    .sorted_by(point => side.distance_to(point) + next.distance_to(point))
}

fn Side.distance_to(self, point: Point) -> F64 {
  F64(turn(@line.from, @line.to, point).abs()) / Vector.along(@line).length()
}

// This holds all that the corner adds to the hull.
fn cap(side: Side, corner: Point, next: Side) -> Triangle {
  Triangle { a: side.line.from, b: corner, c: next.line.from }
}

// Returns the sides that go once around for the least, in just so many steps.
fn cheapest_round(costs: [List<F64>], steps: Int) -> List<Int>? {
  count = costs.size
  var best: List<Int>? = none, least = F64.infinity()

  // Every round has one of the sides that any given side can go on to.
  tightest = try costs.find_min_by(onward => onward.size)
  for start in tightest + 1..=tightest + costs[tightest].size {
    // `totals` has the least that it costs to get so many sides past the start.
    var totals = List.filled(count + 1, F64.infinity()), came_from = List<List<Int>>()
    totals[0] = 0.0
    for _ in 0..steps {
      var next = List.filled(count + 1, F64.infinity()), from = List.filled(count + 1, 0)
      for at in 0..count {
        if totals[at] >= least { continue }
        for skipped, cost in costs[(start + at) % count].first_items(count - at) {
          to = at + 1 + skipped
          if totals[at] + cost < next[to] {
            next[to] = totals[at] + cost
            from[to] = at
          }
        }
      }

      totals = next
      came_from.push(from)
    }

    if totals[count] >= least { continue }
    least = totals[count]
    var round = List<Int>(), at = count
    for from in reverse came_from {
      at = from[at]
      round.insert(0, (start + at) % count)
    }

    best = round
  }

  best
}
