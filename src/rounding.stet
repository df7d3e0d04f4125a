// Moves an outline's corners outward to whole metres, without closing a corridor.
import ./airspace { Area, Name }
import ./clearance { Clearance }
import ./geometry { Point, turn }
import ./grid { Vector }
import ./ring { Change, Ring, Slot, max_split }

pub data WouldClose { corridors: List<Name> }

// What stood in the way of a corner's changes. `edge` only counts those that no corridor stopped.
data Obstacles { corridors: Set<Name> = Set(), edge: Slot? = none }

pub fn round_outward(area: Area, clearance: Clearance) -> Ring {
  var ring = Ring.of(area.outline)
  slots = ring.slots()
  double_area = geometry.double_area(area.outline)

  // A corner that's hemmed in often comes free once the others are done, so it waits for them.
  for slot in slots { _ = round_corner(edit ring, slot, area, clearance) }

  // What's left is at a gap that's too narrow for whole metres, so the bay behind it has to go. A
  // corner may have such a gap on each side.
  for slot in slots {
    var facing: Slot? = none, is_ahead = false
    loop {
      var obstacles = round_corner(edit ring, slot, area, clearance) else break
      edge = obstacles.edge else fail WouldClose { corridors: obstacles.corridors.keys() }
      if facing != edge { is_ahead = is_bay_ahead(ring, slot, edge, double_area) }
      facing = edge

      // If the bay has nothing left to fill, something else hems the corner in, on either side.
      bay_end = if is_ahead { ring.next(edge) } else { edge }
      change = nearest_fill(ring, slot, bay_end, is_ahead, area, clearance, edit obstacles)
        else cheaper_fill(ring, slot, area, clearance, edit obstacles)
      ring.apply(change)
    }
  }

  ring
}

// Returns none if the corner is now whole or gone.
fn round_corner(edit ring: Ring, slot: Slot, area: Area, clearance: Clearance) -> Obstacles? {
  if not ring.has(slot) or ring.point(slot).is_whole() { return none }
  var obstacles = Obstacles {}
  change = cheapest_allowed(ring, moves(ring, slot), area, clearance, edit obstacles)
    else cheapest_allowed(ring, splits(ring, slot), area, clearance, edit obstacles)
    else return obstacles
  ring.apply(change)
  none
}

fn cheapest_allowed(
  ring: Ring,
  take changes: List<Change>,
  area: Area,
  clearance: Clearance,
  edit obstacles: Obstacles,
) -> Change? {
  for change in changes.sorted_by(each_change => each_change.cost) {
    closed = clearance.closed_by_adding(change.triangles, area)
    if not closed.is_empty() {
      obstacles.corridors.add_all(closed)
    } else if ring.find_obstacle(change) is some(edge) {
      obstacles.edge = obstacles.edge else edge
    } else {
      return change
    }
  }

  none
}

// Returns the ways to move the corner to one whole point, or to drop it.
fn moves(ring: Ring, slot: Slot) -> List<Change> {
  incoming = ring.edge(ring.previous(slot))
  outgoing = ring.edge(slot)
  place = Vector.of(outgoing.from)

  // The nearest point may be far off at a sharp corner. A notch has to go there, but a spike would
  // get much longer, so it's split instead.
  is_notch = turn(incoming.from, incoming.to, outgoing.to) <= 0
  points = if is_notch { grid.outside_both(incoming, outgoing, place) } else { grid.around(place) }
  fill(ring, slot) + points.filter_map(point => ring.change(slot, 1, [point]))
}

// Returns the ways to go around the corner, along the sides of its square metre.
fn splits(ring: Ring, slot: Slot) -> List<Change> {
  cell = grid.cell_corners(Vector.of(ring.point(slot)))
  var changes = List<Change>()
  for first in 0..cell.size {
    for count in 2..=max_split {
      points = List.filled_by(count, i => cell[(first + i) % cell.size])
      if ring.change(slot, 1, points) is some(change) { changes.push(change) }
    }
  }

  changes
}

fn fill(ring: Ring, slot: Slot) -> List<Change> {
  if ring.change(slot, 1, []) is some(change) { [change] } else { [] }
}

// Two stretches of the outline join a corner to an edge that faces it. One goes around most of the
// area, and the other is the bay between them. Only the shorter one has to be measured.
fn is_bay_ahead(ring: Ring, slot: Slot, edge: Slot, double_area: i128) -> Bool {
  var ahead: List<Point> = [ring.point(slot)], behind: List<Point> = [ring.point(slot)]
  var front = slot, back = slot
  loop {
    front = ring.next(front)
    ahead.push(ring.point(front))
    if front == edge { return geometry.double_area(ahead) < double_area / 2 }
    back = ring.previous(back)
    behind.push(ring.point(back))
    if back == ring.next(edge) { return -geometry.double_area(behind) >= double_area / 2 }
  }
}

// An outline that isn't convex has a notch that can be filled, unless corridors are in the way.
fn cheaper_fill(
  ring: Ring,
  slot: Slot,
  area: Area,
  clearance: Clearance,
  edit obstacles: Obstacles,
) -> Change {
  [true, false]
      .filter_map(
        is_ahead => nearest_fill(ring, slot, slot, is_ahead, area, clearance, edit obstacles)
      )
      .min_by(change => change.cost)
    else fail WouldClose { corridors: obstacles.corridors.keys() }
}

// Walks along the outline as far as `last`, to the first notch that may be filled.
fn nearest_fill(
  ring: Ring,
  from: Slot,
  last: Slot,
  is_ahead: Bool,
  area: Area,
  clearance: Clearance,
  edit obstacles: Obstacles,
) -> Change? {
  var slot = from
  loop {
    slot = if is_ahead { ring.next(slot) } else { ring.previous(slot) }
    change = cheapest_allowed(ring, fill(ring, slot), area, clearance, edit obstacles)
    if change is not none or slot == last { return change }
  }
}
