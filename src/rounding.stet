// Moves an outline's corners outward to whole metres, without closing a corridor.
import ./airspace { Name }
import ./clearance { Clearance }
import ./geometry { Edge, Point, metre, turn }
import ./grid { Vector }
import ./ring { Change, Ring, Slot, max_split }
import ./vetoes { Vetoes, first_allowed_noting }

pub data WouldClose { corridors: List<Name> }

// Whether each corner goes where that adds the least ground, or where the outline moves the least.
type Aim = least_area | least_reach

// A square metre's diagonal, in millimetres. If two gateposts each move no further, a gate of 3 m
// stays open between them.
const max_reach = 1414.3

// This is twice the area of a bay that's too small to be what's left of a yard behind a gate.
const max_pocket = 2 * 4 * metre * metre

// The cheapest place for one gatepost may leave no room for the other. So before a bay is given up,
// this starts over and keeps close to the source, though that takes more corners.
pub fn round_outward(outline: [Point], clearance: Clearance) -> Ring {
  round_for(:least_area, outline, clearance)
    else round_for(:least_reach, outline, clearance)
    else panic("only the first aim gives up")
}

// Returns none if it aims for the least area, and would have to fill more than a pocket. A bay
// that's behind a slit in the source doesn't count, since starting over wouldn't save it.
fn round_for(aim: Aim, outline: [Point], clearance: Clearance) -> Ring? {
  var ring = Ring.of(outline)
  slots = ring.slots()

  // A corner that's hemmed in often comes free once the others are done, so it waits for them.
  for slot in slots { _ = round_corner(edit ring, slot, aim, clearance) }

  // This is measured now, since rounding makes a thin wall many times its size.
  double_area = geometry.double_area(ring.outline())

  // What's left is at a gap that's too narrow for whole metres, so the bay behind it has to go. A
  // corner may have such a gap on each side.
  for slot in slots {
    var facing: Slot? = none, is_ahead = false, is_slit = false, in_doubt = i128(0)
    loop {
      var vetoes = round_corner(edit ring, slot, aim, clearance) else break
      edge = vetoes.edges.first() else fail would_close(vetoes, clearance)
      if facing != edge {
        is_ahead = is_bay_ahead(ring, slot, edge, double_area)
        is_slit = is_slit_between(ring.point(slot), source_of(ring, edge, slots, outline))
      }

      facing = edge

      // If the bay has nothing left to fill, something else hems the corner in, on either side.
      bay_end = if is_ahead { ring.next(edge) } else { edge }
      in_bay = nearest_fill(ring, slot, bay_end, is_ahead, clearance, edit vetoes)
      change = in_bay else cheaper_fill(ring, slot, clearance, edit vetoes) else {
        if aim is :least_area { return none }
        fail would_close(vetoes, clearance)
      }

      if in_bay is none or not is_slit { in_doubt += change.cost }
      if aim is :least_area and in_doubt > max_pocket { return none }
      ring.apply(change)
    }
  }

  ring
}

fn would_close(vetoes: Vetoes, clearance: Clearance) -> WouldClose {
  WouldClose { corridors: clearance.closed_by_adding(vetoes.closing).keys() }
}

// Returns the source's edges that one of the ring's stands for. `slots` are those of its corners.
fn source_of(ring: Ring, edge: Slot, slots: [Slot], outline: [Point]) -> List<Edge> {
  first = slots.partition_point(slot => slot <= edge) - 1
  last = slots.partition_point(slot => slot <= ring.next(edge)) - 1
  List.filled_by(max((last - first).floor_mod(outline.size), 1), i => Edge {
    from: outline[(first + i) % outline.size],
    to: outline[(first + i + 1) % outline.size],
  })
}

fn is_slit_between(corner: Point, facing: [Edge]) -> Bool {
  facing.any(edge => grid.way_to(edge, corner).length() < max_reach)
}

// Returns none if the corner is now whole or gone.
fn round_corner(edit ring: Ring, slot: Slot, aim: Aim, clearance: Clearance) -> Vetoes? {
  if not ring.has(slot) or ring.point(slot).is_whole() { return none }
  var vetoes = Vetoes {}
  if aim is :least_reach {
    if first_allowed_noting(near_changes(ring, slot), ring, clearance, edit vetoes) is some(near) {
      ring.apply(near)
      return none
    }

    // It may go further to get around a corridor, but not to get around the outline.
    if not vetoes.edges.is_empty() { return vetoes }
  }

  change = first_allowed_noting(by_cost(moves(ring, slot)), ring, clearance, edit vetoes)
    else first_allowed_noting(by_cost(splits(ring, slot)), ring, clearance, edit vetoes)
    else return vetoes
  ring.apply(change)
  none
}

fn by_cost(changes: [Change]) -> List<Change> { changes.sorted_by(change => change.cost) }

// Returns the corner's changes that are within reach, the nearest first. A notch that's too narrow
// for any of those can always be filled.
fn near_changes(ring: Ring, slot: Slot) -> List<Change> {
  var near = List<(F64, Change)>()
  for change in take (moves(ring, slot) + splits(ring, slot)) {
    distance = reach(ring.edge(ring.previous(slot)), ring.edge(slot), change.points)
    if distance <= max_reach or change.points.is_empty() { near.push((distance, change)) }
  }

  near.sorted_by(((distance, change)) => (distance, change.cost)).map(((_, change)) => change)
}

// Returns how far the two edges move, at most, if the points replace the corner between them.
fn reach(incoming: Edge, outgoing: Edge, points: [Point]) -> F64 {
  // To drop a corner is to move it to one of its neighbours, which may have yet to move itself.
  if points.is_empty() {
    return min(reach_by_way_of(incoming.from, outgoing), reach_by_way_of(outgoing.to, incoming))
  }

  var furthest = 0.0
  for point in points {
    for edge in [incoming, outgoing] { furthest = max(furthest, grid.way_to(edge, point).length()) }
  }

  furthest
}

fn reach_by_way_of(neighbour: Point, edge: Edge) -> F64 {
  grid.way_to(edge, neighbour).length() + if neighbour.is_whole() { 0.0 } else { max_reach }
}

// Returns the ways to move the corner to one whole point, or to drop it.
fn moves(ring: Ring, slot: Slot) -> List<Change> {
  incoming = ring.edge(ring.previous(slot))
  outgoing = ring.edge(slot)
  place = Vector.of(outgoing.from)

  // The nearest point may be far off at a sharp corner. A notch has to go there, but a spike would
  // get much longer, so it's split instead.
  is_notch = turn(incoming.from, incoming.to, outgoing.to) <= 0
  points = if is_notch { grid.outside_both(incoming, outgoing, place) } else { grid.around(place) }
  fill(ring, slot) + points.filter_map(point => ring.change(slot, 1, [point]))
}

// Returns the ways to go around the corner, along the sides of its square metre.
fn splits(ring: Ring, slot: Slot) -> List<Change> {
  cell = grid.cell_corners(Vector.of(ring.point(slot)))
  var changes = List<Change>()
  for first in 0..cell.size {
    for count in 2..=max_split {
      points = List.filled_by(count, i => cell[(first + i) % cell.size])
      if ring.change(slot, 1, points) is some(change) { changes.push(change) }
    }
  }

  changes
}

fn fill(ring: Ring, slot: Slot) -> List<Change> {
  if ring.change(slot, 1, []) is some(change) { [change] } else { [] }
}

// Two stretches of the outline join a corner to an edge that faces it. One goes around most of the
// area, and the other is the bay between them. Only the shorter one has to be measured.
fn is_bay_ahead(ring: Ring, slot: Slot, edge: Slot, double_area: i128) -> Bool {
  var ahead: List<Point> = [ring.point(slot)], behind: List<Point> = [ring.point(slot)]
  var front = slot, back = slot
  loop {
    front = ring.next(front)
    ahead.push(ring.point(front))
    if front == edge { return geometry.double_area(ahead) < double_area / 2 }
    back = ring.previous(back)
    behind.push(ring.point(back))
    if back == ring.next(edge) { return -geometry.double_area(behind) >= double_area / 2 }
  }
}

// An outline that isn't convex has a notch that can be filled, unless corridors are in the way.
fn cheaper_fill(ring: Ring, slot: Slot, clearance: Clearance, edit vetoes: Vetoes) -> Change? {
  [true, false]
    .filter_map(is_ahead => nearest_fill(ring, slot, slot, is_ahead, clearance, edit vetoes))
    .min_by(change => change.cost)
}

// Walks along the outline as far as `last`, to the first notch that may be filled.
fn nearest_fill(
  ring: Ring,
  from: Slot,
  last: Slot,
  is_ahead: Bool,
  clearance: Clearance,
  edit vetoes: Vetoes,
) -> Change? {
  var slot = from
  loop {
    slot = if is_ahead { ring.next(slot) } else { ring.previous(slot) }
    change = first_allowed_noting(fill(ring, slot), ring, clearance, edit vetoes)
    if change is not none or slot == last { return change }
  }
}
