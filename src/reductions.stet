// The ways to give an outline one corner fewer, by enlarging it.
import ./geometry { Edge, Point, metre, turn }
import ./grid { Vector }
import ./ring { Change, Ring, Slot }

// A reduction replaces up to this many corners.
pub const max_replaced = 3

// Whether a notch may be filled in part. That adds less, but tends to leave longer spikes.
pub type Filling = in_part | whole

// Returns the reductions whose first replaced corner is the one given, cheapest first.
pub fn starting_at(ring: Ring, slot: Slot, filling: Filling = :in_part) -> List<Change> {
  // The outline runs from a through u, v and w to b.
  a = ring.point(ring.previous(slot))
  Edge { from: u, to: v } = ring.edge(slot)
  Edge { from: w, to: b } = ring.edge(ring.next(ring.next(slot)))
  incoming = Edge { from: a, to: u }
  outgoing = Edge { from: v, to: w }

  // Each proposal has a point fewer than the corners that it replaces.
  var proposals = List<List<Point>>()
  if turn(a, u, v) <= 0 {
    // Fill the notch at u. Or narrow a bay's flat end to a point, which may spare a corridor in it.
    proposals.push([])
    if turn(u, v, w) < 0 {
      middle = Vector.of(u).moved(Vector.along(Edge { from: u, to: v }), 0.5)
      for point in grid.cell_corners(middle) { proposals.push([point]) }
    }
  } else if turn(u, v, w) > 0 {
    for point in meeting_points(incoming, outgoing) { proposals.push([point]) }
    if turn(v, w, b) > 0 {
      proposals.append(edges_through(v, 1.0, incoming, Edge { from: w, to: b }))
    }
  }

  // At a step, one edge can be extended until it runs into the other.
  if filling is :in_part and (runs_into(outgoing, a, u) or runs_into(incoming, w, v)) {
    for point in crossing_points(incoming, outgoing) { proposals.push([point]) }
  }

  proposals
    .filter_map(points => ring.change(slot, points.size + 1, points))
    .sorted_by(change => change.cost)
}

// Returns dearer ways to make a triangle of four corners, cheapest first. These triangles are long
// and low, so they may fit between corridors.
pub fn long_triangles(ring: Ring) -> List<Change> {
  if ring.size != 4 { return [] }
  var changes = List<Change>()
  for slot in ring.slots() {
    incoming = ring.edge(ring.previous(slot))
    corner = ring.point(ring.next(slot))
    outgoing = ring.edge(ring.next(ring.next(slot)))
    for slant in [2.0, 4.0, 8.0, 16.0, 0.5, 0.25, 0.125, 0.0625] {
      edges = edges_through(corner, slant, incoming, outgoing)
      changes.append(edges.filter_map(points => ring.change(slot, 3, points)))
    }
  }

  changes.sorted_by(change => change.cost)
}

// Returns the ways to swing one of a corner's edges outward, until it lies squarely across the
// given direction. That saves no corner. But if a corridor is that way, the edge then runs beside
// it, and later reductions can extend the edge without reaching it.
pub fn squaring_up(ring: Ring, slot: Slot, direction: Vector) -> List<Change> {
  corner = ring.point(slot)
  before = ring.previous(slot)
  after = ring.next(slot)

  // A kilometre is long enough to keep the line's direction when its ends are rounded.
  across = Vector { x: -direction.y, y: direction.x }
  times = F64(1000 * metre) / direction.length()
  from = Vector.of(corner).moved(across, -times).rounded_down(1) else return []
  to = Vector.of(corner).moved(across, times).rounded_down(1) else return []

  behind = meeting_points(ring.edge(ring.previous(before)), Edge { from: corner, to })
    .filter_map(point => ring.change(before, 1, [point]))
  ahead = meeting_points(Edge { from, to: corner }, ring.edge(after))
    .filter_map(point => ring.change(after, 1, [point]))
  (behind + ahead).sorted_by(change => change.cost)
}

// Returns points near where the two edges would meet, if they were extended.
fn meeting_points(incoming: Edge, outgoing: Edge) -> List<Point> {
  if incoming.bend_to(outgoing) > 0 { crossing_points(incoming, outgoing) } else { [] }
}

// Whether the edge's line passes between the points, with the first on its outer side.
fn runs_into(edge: Edge, outer: Point, inner: Point) -> Bool {
  turn(edge.from, edge.to, outer) < 0 and turn(edge.from, edge.to, inner) > 0
}

// Returns points near where the edges' lines cross, on the outer side of both.
fn crossing_points(incoming: Edge, outgoing: Edge) -> List<Point> {
  require incoming.bend_to(outgoing) != 0

  bend = incoming.bend_to(outgoing)
  times = F64(turn(outgoing.from, outgoing.to, incoming.to)) / F64(bend)
  grid.outside_both(incoming, outgoing, Vector.of(incoming.to).moved(Vector.along(incoming), times))
}

// Two edges that spread apart never meet, so this extends them to the ends of a new edge through
// the corner between them. That's the only way to make a triangle of a rectangle. The new edge is
// `slant` times as long before the corner as after it, and adds the least area if that's 1.
fn edges_through(corner: Point, slant: F64, incoming: Edge, outgoing: Edge) -> List<List<Point>> {
  bend = incoming.bend_to(outgoing)
  if bend >= 0 { return [] }

  // The new edge starts `1 + slant` times as far from the outgoing line as the corner is.
  rise = F64(turn(outgoing.from, outgoing.to, incoming.to))
    - (1.0 + slant) * F64(turn(outgoing.from, outgoing.to, corner))
  start = Vector.of(incoming.to).moved(Vector.along(incoming), rise / F64(bend))
  end = Vector.of(corner).moved(Vector.of(corner).moved(start, -1.0), 1.0 / slant)
  from = start.rounded_down(1) else return []
  to = end.rounded_down(1) else return []

  var edges = List<List<Point>>()
  for first in grid.outside_both(incoming, Edge { from, to }, start) {
    for second in grid.outside_both(Edge { from, to }, outgoing, end) {
      edges.push([first, second])
    }
  }

  edges
}
