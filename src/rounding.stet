// Moves an outline's corners outward to whole metres, without closing a corridor.
import ./airspace { Name }
import ./bays { Bay, BayFinder }
import ./clearance { Clearance }
import ./geometry { Edge, Point, metre, turn }
import ./grid { Vector }
import ./ring { Change, Ring, Slot, max_split }
import ./vetoes { Vetoes, first_allowed_noting }

pub data WouldClose { corridors: List<Name> }
data MayShutGate {}

// How far an edge may move, when the aim is the least reach. It's a square metre's diagonal, in
// millimetres. If two gateposts each move no further, a gate of 3 m stays open between them.
const max_reach = 1414.3

// This is twice the area of a bay that's too small to be what's left of a yard behind a gate.
const max_pocket = 2 * 4 * metre * metre

// The cheapest place for one gatepost may leave no room for the other. So before a bay is given up,
// this starts over and keeps close to the source, though that takes more corners.
pub fn round_outward(outline: [Point], clearance: Clearance) -> Ring {
  round_for_least_area(outline, clearance) catch MayShutGate(_) {
    round_for_least_reach(outline, clearance)
  }
}

// Puts each corner where that adds the least ground. It fails with MayShutGate if a corner needs
// more than a pocket filled. A bay behind a slit doesn't count, since nothing would save it.
fn round_for_least_area(outline: [Point], clearance: Clearance) -> Ring {
  var rounder = Rounder(outline, clearance, cheapest_change)
  for slot in rounder.corners_left() {
    var in_doubt = i128(0)
    loop {
      var vetoes = rounder.round_corner(slot) else break
      bay = rounder.bay_to_fill(slot, vetoes)
      fill = bay.next_fill(rounder.ring, clearance, edit vetoes) else fail MayShutGate {}
      if not fill.is_behind_slit { in_doubt += fill.change.cost }
      if in_doubt > max_pocket { fail MayShutGate {} }
      rounder.ring.apply(fill.change)
    }
  }

  rounder.ring
}

// Puts each corner where the outline moves the least, and fills whatever it then has to.
fn round_for_least_reach(outline: [Point], clearance: Clearance) -> Ring {
  var rounder = Rounder(outline, clearance, nearest_change)
  for slot in rounder.corners_left() {
    loop {
      var vetoes = rounder.round_corner(slot) else break
      bay = rounder.bay_to_fill(slot, vetoes)
      fill =
        bay.next_fill(rounder.ring, clearance, edit vetoes) else fail would_close(vetoes, clearance)
      rounder.ring.apply(fill.change)
    }
  }

  rounder.ring
}

// Picks the change that makes a corner whole, or drops it.
type Aim = fn(Ring, Slot, Clearance, edit Vetoes) -> Change?

// An outline that's being rounded.
type Rounder { ring: Ring, clearance: read Clearance, aim: Aim, bays: BayFinder }

// Rounds the corners that have room. One that's hemmed in often comes free once the others are
// done, so it waits for them.
fn Rounder.new(outline: [Point], clearance: Clearance, take aim: Aim) -> Rounder {
  var ring = Ring.of(outline)
  slots = ring.slots()
  for slot in slots { _ = round_corner(edit ring, slot, clearance, aim) }
  bays = BayFinder(outline, slots, ring)
  Rounder { ring, clearance, aim, bays }
}

fn Rounder.corners_left(self) -> List<Slot> {
  @ring.slots().filter(slot => not @ring.point(slot).is_whole())
}

fn Rounder.round_corner(edit self, slot: Slot) -> Vetoes? {
  round_corner(edit @ring, slot, @clearance, @aim)
}

// A corner that still has no room is at a gap that's too narrow for whole metres, so the bay behind
// it has to go. It may have such a gap on each side. But if no edge is in its way, corridors are.
fn Rounder.bay_to_fill(edit self, slot: Slot, vetoes: Vetoes) -> Bay {
  edge = vetoes.edges.first() else fail would_close(vetoes, @clearance)
  @bays.between(slot, edge, @ring)
}

fn would_close(vetoes: Vetoes, clearance: Clearance) -> WouldClose {
  WouldClose { corridors: clearance.closed_by_adding(vetoes.closing).keys() }
}

// Returns what's in the corner's way, or none if it's now whole or gone.
fn round_corner(edit ring: Ring, slot: Slot, clearance: Clearance, aim: Aim) -> Vetoes? {
  if not ring.has(slot) or ring.point(slot).is_whole() { return none }
  var vetoes = Vetoes {}
  ring.apply(aim(ring, slot, clearance, edit vetoes) else return vetoes)
  none
}

fn cheapest_change(ring: Ring, slot: Slot, clearance: Clearance, edit vetoes: Vetoes) -> Change? {
  first_allowed_noting(by_cost(moves(ring, slot)), ring, clearance, edit vetoes)
    else first_allowed_noting(by_cost(splits(ring, slot)), ring, clearance, edit vetoes)
}

fn nearest_change(ring: Ring, slot: Slot, clearance: Clearance, edit vetoes: Vetoes) -> Change? {
  near = first_allowed_noting(near_changes(ring, slot), ring, clearance, edit vetoes)
  if near is not none { return near }

  // The corner may go further to get around a corridor, but not to get around the outline.
  if vetoes.edges.is_empty() { cheapest_change(ring, slot, clearance, edit vetoes) } else { none }
}

fn by_cost(changes: [Change]) -> List<Change> { changes.sorted_by(change => change.cost) }

// Returns the corner's changes that are within reach, the nearest first. A notch that's too narrow
// for any of those can always be filled.
fn near_changes(ring: Ring, slot: Slot) -> List<Change> {
  var near = List<(F64, Change)>()
  for change in take (moves(ring, slot) + splits(ring, slot)) {
    distance = reach(ring.edge(ring.previous(slot)), ring.edge(slot), change.points)
    if distance <= max_reach or change.points.is_empty() { near.push((distance, change)) }
  }

  near.sorted_by(((distance, change)) => (distance, change.cost)).map(((_, change)) => change)
}

// Returns how far the two edges move, at most, if the points replace the corner between them.
fn reach(incoming: Edge, outgoing: Edge, points: [Point]) -> F64 {
  // To drop a corner is to move it to one of its neighbours, which may have yet to move itself.
  if points.is_empty() {
    return min(reach_by_way_of(incoming.from, outgoing), reach_by_way_of(outgoing.to, incoming))
  }

  var furthest = 0.0
  for point in points {
    for edge in [incoming, outgoing] { furthest = max(furthest, grid.way_to(edge, point).length()) }
  }

  furthest
}

fn reach_by_way_of(neighbour: Point, edge: Edge) -> F64 {
  grid.way_to(edge, neighbour).length() + if neighbour.is_whole() { 0.0 } else { max_reach }
}

// Returns the ways to move the corner to one whole point, or to drop it.
fn moves(ring: Ring, slot: Slot) -> List<Change> {
  incoming = ring.edge(ring.previous(slot))
  outgoing = ring.edge(slot)
  place = Vector.of(outgoing.from)

  // The nearest point may be far off at a sharp corner. A notch has to go there, but a spike would
  // get much longer, so it's split instead.
  is_notch = turn(incoming.from, incoming.to, outgoing.to) <= 0
  points = if is_notch { grid.outside_both(incoming, outgoing, place) } else { grid.around(place) }
  ring.fillings(slot) + points.filter_map(point => ring.change(slot, 1, [point]))
}

// Returns the ways to go around the corner, along the sides of its square metre.
fn splits(ring: Ring, slot: Slot) -> List<Change> {
  cell = grid.cell_corners(Vector.of(ring.point(slot)))
  var changes = List<Change>()
  for first in 0..cell.size {
    for count in 2..=max_split {
      points = List.filled_by(count, i => cell[(first + i) % cell.size])
      if ring.change(slot, 1, points) is some(change) { changes.push(change) }
    }
  }

  changes
}
