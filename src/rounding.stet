// Moves an outline's corners outward to whole metres, without closing a corridor.
import ./airspace { Area, Name }
import ./clearance { Clearance }
import ./geometry { Point, turn }
import ./grid { Vector }
import ./ring { Change, Ring, Slot, max_split }

pub data WouldClose { corridors: List<Name> }

// What stood in the way of a corner's changes. `edge` only counts those that no corridor stopped.
data Obstacles { corridors: Set<Name> = Set(), edge: Slot? = none }

pub fn round_outward(area: Area, clearance: Clearance) -> Ring {
  var ring = Ring.of(area.outline)
  slots = ring.slots()

  // A corner that's hemmed in often comes free once the others are done, so it waits for them.
  for slot in slots { _ = round_corner(edit ring, slot, area, clearance) }

  for slot in slots {
    var obstacles = round_corner(edit ring, slot, area, clearance) else continue
    edge = obstacles.edge else fail WouldClose { corridors: obstacles.corridors.keys() }

    // The corner is at a gap that's too narrow for whole metres, so the bay behind it has to go.
    is_ahead = is_bay_ahead(ring, slot, edge)
    loop {
      fill_nearest_notch(edit ring, slot, is_ahead, area, clearance, edit obstacles)
      obstacles = round_corner(edit ring, slot, area, clearance) else break
      if obstacles.edge is none { fail WouldClose { corridors: obstacles.corridors.keys() } }
    }
  }

  ring
}

// Returns none if the corner is now whole or gone.
fn round_corner(edit ring: Ring, slot: Slot, area: Area, clearance: Clearance) -> Obstacles? {
  if not ring.has(slot) or ring.point(slot).is_whole() { return none }
  var obstacles = Obstacles {}
  if apply_cheapest(edit ring, moves(ring, slot), area, clearance, edit obstacles) { return none }
  if apply_cheapest(edit ring, splits(ring, slot), area, clearance, edit obstacles) { return none }
  obstacles
}

// Returns false if none of the changes is allowed.
fn apply_cheapest(
  edit ring: Ring,
  take changes: List<Change>,
  area: Area,
  clearance: Clearance,
  edit obstacles: Obstacles,
) -> Bool {
  for change in changes.sorted_by(each_change => each_change.cost) {
    closed = clearance.closed_by_adding(change.triangles, area)
    if not closed.is_empty() {
      obstacles.corridors.add_all(closed)
    } else if ring.find_obstacle(change) is some(edge) {
      obstacles.edge = obstacles.edge else edge
    } else {
      ring.apply(change)
      return true
    }
  }

  false
}

// Returns the ways to move the corner to one whole point, or to drop it.
fn moves(ring: Ring, slot: Slot) -> List<Change> {
  incoming = ring.edge(ring.previous(slot))
  outgoing = ring.edge(slot)
  place = Vector.of(outgoing.from)

  // The nearest point may be far off at a sharp corner. A notch has to go there, but a spike would
  // get much longer, so it's split instead.
  is_notch = turn(incoming.from, incoming.to, outgoing.to) <= 0
  points = if is_notch { grid.outside_both(incoming, outgoing, place) } else { grid.around(place) }
  fill(ring, slot) + points.filter_map(point => ring.change(slot, 1, [point]))
}

// Returns the ways to go around the corner, along the sides of its square metre.
fn splits(ring: Ring, slot: Slot) -> List<Change> {
  cell = grid.cell_corners(Vector.of(ring.point(slot)))
  var changes = List<Change>()
  for first in 0..cell.size {
    for count in 2..=max_split {
      points = List.filled_by(count, i => cell[(first + i) % cell.size])
      if ring.change(slot, 1, points) is some(change) { changes.push(change) }
    }
  }

  changes
}

fn fill(ring: Ring, slot: Slot) -> List<Change> {
  if ring.change(slot, 1, []) is some(change) { [change] } else { [] }
}

// Two stretches of the outline join a corner to an edge that faces it, and the one that runs
// clockwise is the bay between them. Only the shorter one has to be measured.
fn is_bay_ahead(ring: Ring, slot: Slot, edge: Slot) -> Bool {
  var ahead: List<Point> = [ring.point(slot)], behind: List<Point> = [ring.point(slot)]
  var front = slot, back = slot
  loop {
    front = ring.next(front)
    ahead.push(ring.point(front))
    if front == edge { return geometry.double_area(ahead) <= 0 }
    back = ring.previous(back)
    behind.push(ring.point(back))
    if back == ring.next(edge) { return geometry.double_area(behind) < 0 }
  }
}

// An outline that isn't convex has a notch that can be filled, unless corridors are in the way.
fn fill_nearest_notch(
  edit ring: Ring,
  from: Slot,
  is_ahead: Bool,
  area: Area,
  clearance: Clearance,
  edit obstacles: Obstacles,
) {
  var slot = from
  for _ in 1..ring.size {
    slot = if is_ahead { ring.next(slot) } else { ring.previous(slot) }
    if apply_cheapest(edit ring, fill(ring, slot), area, clearance, edit obstacles) { return }
  }

  fail WouldClose { corridors: obstacles.corridors.keys() }
}
