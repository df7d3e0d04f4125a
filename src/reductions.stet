// The ways to give an outline one corner fewer, by enlarging it.
import ./geometry { Edge, Point, metre, turn }
import ./grid { Vector }
import ./growth { Triangle }
import ./ring { Change, Ring, Slot }

// A reduction replaces up to this many corners.
pub const max_replaced = 3

// Whether a notch may be filled in part. That adds less, but tends to leave longer spikes.
pub type Filling = in_part | whole

// Returns the reductions whose first replaced corner is the one given, cheapest first.
pub fn starting_at(ring: Ring, slot: Slot, filling: Filling = :in_part) -> List<Change> {
  // The outline runs from a through u, v and w to b.
  a = ring.point(ring.previous(slot))
  Edge { from: u, to: v } = ring.edge(slot)
  Edge { from: w, to: b } = ring.edge(ring.next(ring.next(slot)))
  incoming = Edge { from: a, to: u }
  outgoing = Edge { from: v, to: w }

  // Each proposal has a point fewer than the corners that it replaces.
  var proposals = List<List<Point>>()
  if turn(a, u, v) <= 0 {
    // Fill the notch at u. Or narrow a bay's flat end to a point, which may spare a corridor in it.
    proposals.push([])
    if turn(u, v, w) < 0 {
      middle = Vector.of(u).moved(Vector.along(Edge { from: u, to: v }), 0.5)
      for point in grid.cell_corners(middle) { proposals.push([point]) }
    }
  } else if turn(u, v, w) > 0 {
    for point in grid.meeting_points(incoming, outgoing) { proposals.push([point]) }
    if turn(v, w, b) > 0 {
      proposals.append(edges_through(v, 1.0, incoming, Edge { from: w, to: b }))
    }
  }

  // At a step, one edge can be extended until it runs into the other.
  if filling is :in_part and (runs_into(outgoing, a, u) or runs_into(incoming, w, v)) {
    for point in grid.crossing_points(incoming, outgoing) { proposals.push([point]) }
  }

  proposals
    .filter_map(points => ring.change(slot, points.size + 1, points))
    .sorted_by(change => change.cost)
}

// Returns what can be done instead, if a corridor stops one of the corner's reductions, cheapest
// first. These also depend on the corner two before it.
pub fn stopping_short(ring: Ring, slot: Slot, is_clear: fn(Triangle) -> Bool) -> List<Change> {
  [ring.previous(slot), slot]
    .flat_map(first => turning_about_next(ring, first, is_clear))
    .sorted_by(change => change.cost)
}

// Puts two points in place of u, v and w. The edge on one side of them is extended until it's about
// to reach a corridor, and a new edge runs from there through v, to the line of the other.
fn turning_about_next(ring: Ring, slot: Slot, is_clear: fn(Triangle) -> Bool) -> List<Change> {
  incoming = ring.edge(ring.previous(slot))
  Edge { from: u, to: v } = ring.edge(slot)
  outgoing = ring.edge(ring.next(ring.next(slot)))
  w = outgoing.from
  if turn(incoming.from, u, v) <= 0 or turn(u, v, w) <= 0 or turn(v, w, outgoing.to) <= 0 {
    return []
  }

  var proposals = List<List<Point>>()
  firsts = last_clear(incoming, v, outgoing, point => is_clear(Triangle { a: u, b: point, c: v }))
  for first in firsts {
    for second in grid.meeting_points(Edge { from: first, to: v }, outgoing) {
      proposals.push([first, second])
    }
  }

  seconds = last_clear(outgoing.reversed(), v, incoming.reversed(), point => {
    is_clear(Triangle { a: v, b: point, c: w })
  })

  for second in seconds {
    for first in grid.meeting_points(incoming, Edge { from: v, to: second }) {
      proposals.push([first, second])
    }
  }

  proposals.filter_map(points => ring.change(slot, 3, points))
}

// Extends the edge, for a new one through the corner that ends on the other's line. Returns whole
// points near the furthest place that's clear and of any use.
fn last_clear(edge: Edge, corner: Point, other: Edge, is_clear: fn(Point) -> Bool) -> List<Point> {
  inward = turn(edge.from, edge.to, corner).sign()
  var low = 0.0, high = useful_extension(edge, corner, other) else return []
  if high <= 0.0 { return [] }

  // If it's clear all the way, rounding may be all that took the reduction into a corridor.
  if beside(edge, inward, high) is some(point) and is_clear(point) { low = high }

  along = Vector.along(edge)
  while (high - low) * along.length() > F64(metre / 2) {
    middle = (low + high) / 2.0
    is_reached = beside(edge, inward, middle) is some(point) and is_clear(point)
    if is_reached { low = middle } else { high = middle }
  }

  grid.around(Vector.of(edge.to).moved(along, low))
    .filter(point => inward * turn(edge.from, edge.to, point) <= 0 and is_clear(point))
}

// Returns how many times its length the edge would be extended, with no corridor near. That's until
// the new edge ends where the other starts, or has the corner at its middle. In a hook, it does
// neither.
fn useful_extension(edge: Edge, corner: Point, other: Edge) -> F64? {
  inward = turn(edge.from, edge.to, corner).sign()
  var limits = List<F64>()
  last = Edge { from: corner, to: other.from }
  if inward * edge.bend_to(last) > 0 {
    limits.push(F64(turn(last.from, last.to, edge.to)) / F64(edge.bend_to(last)))
  }

  if inward * edge.bend_to(other) < 0 {
    rise = turn(other.from, other.to, edge.to) - 2 * turn(other.from, other.to, corner)
    limits.push(F64(rise) / F64(edge.bend_to(other)))
  }

  limits.min_by(limit => limit)
}

// Returns a whole point that's on the edge's line or just outside it, so many lengths past its end.
fn beside(edge: Edge, inward: i128, times: F64) -> Point? {
  grid.cell_corners(Vector.of(edge.to).moved(Vector.along(edge), times))
    .filter(point => inward * turn(edge.from, edge.to, point) <= 0)
    .min_by(point => turn(edge.from, edge.to, point).abs())
}

// Returns dearer ways to make a triangle of four corners, cheapest first. These triangles are long
// and low, so they may fit between corridors.
pub fn long_triangles(ring: Ring) -> List<Change> {
  if ring.size != 4 { return [] }
  var changes = List<Change>()
  for slot in ring.slots() {
    incoming = ring.edge(ring.previous(slot))
    corner = ring.point(ring.next(slot))
    outgoing = ring.edge(ring.next(ring.next(slot)))
    for slant in [2.0, 4.0, 8.0, 16.0, 0.5, 0.25, 0.125, 0.0625] {
      edges = edges_through(corner, slant, incoming, outgoing)
      changes.append(edges.filter_map(points => ring.change(slot, 3, points)))
    }
  }

  changes.sorted_by(change => change.cost)
}

// Returns the ways to swing one of a corner's edges outward, until it lies squarely across the
// given direction. That saves no corner. But if a corridor is that way, the edge then runs beside
// it, and later reductions can extend the edge without reaching it.
pub fn squaring_up(ring: Ring, slot: Slot, direction: Vector) -> List<Change> {
  corner = ring.point(slot)
  before = ring.previous(slot)
  after = ring.next(slot)

  Edge { from, to } = grid.line_across(corner, direction) else return []
  behind = grid.meeting_points(ring.edge(ring.previous(before)), Edge { from: corner, to })
    .filter_map(point => ring.change(before, 1, [point]))
  ahead = grid.meeting_points(Edge { from, to: corner }, ring.edge(after))
    .filter_map(point => ring.change(after, 1, [point]))
  (behind + ahead).sorted_by(change => change.cost)
}

// Whether the edge's line passes between the points, with the first on its outer side.
fn runs_into(edge: Edge, outer: Point, inner: Point) -> Bool {
  turn(edge.from, edge.to, outer) < 0 and turn(edge.from, edge.to, inner) > 0
}

// Two edges that spread apart never meet, so this extends them to the ends of a new edge through
// the corner between them. That's the only way to make a triangle of a rectangle. The new edge is
// `slant` times as long before the corner as after it, and adds the least area if that's 1.
fn edges_through(corner: Point, slant: F64, incoming: Edge, outgoing: Edge) -> List<List<Point>> {
  bend = incoming.bend_to(outgoing)
  if bend >= 0 { return [] }

  // The new edge starts `1 + slant` times as far from the outgoing line as the corner is.
  rise = F64(turn(outgoing.from, outgoing.to, incoming.to))
    - (1.0 + slant) * F64(turn(outgoing.from, outgoing.to, corner))
  start = Vector.of(incoming.to).moved(Vector.along(incoming), rise / F64(bend))
  end = Vector.of(corner).moved(Vector.of(corner).moved(start, -1.0), 1.0 / slant)
  from = start.rounded_down(1) else return []
  to = end.rounded_down(1) else return []

  var edges = List<List<Point>>()
  for first in grid.outside_both(incoming, Edge { from, to }, start) {
    for second in grid.outside_both(Edge { from, to }, outgoing, end) {
      edges.push([first, second])
    }
  }

  edges
}
