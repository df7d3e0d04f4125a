// Finds the bay behind a gap that's too narrow for whole metres, and the notches to fill in it.
import ./clearance { Clearance }
import ./geometry { Edge, Point }
import ./grid
import ./ring { Change, Ring, Slot }
import ./vetoes { Vetoes, first_allowed_noting }

// A slit is a gap in the source that's narrower than this, in millimetres. That's a square metre's
// diagonal, so no way of rounding can be counted on to keep one open.
const slit_width = 1414.3

// The stretch of the outline between a corner and an edge that faces it.
pub type Bay {
  corner: Slot,
  edge: Slot,
  is_ahead: Bool,  // whether it runs from the corner to the edge, and not the other way
  is_behind_slit: Bool,
}

// A notch to fill, and whether that's in a bay behind a slit.
pub data Fill { change: Change, is_behind_slit: Bool }

pub type BayFinder {
  source: [Point],
  slots: List<Slot>,  // of the source's corners
  double_area: i128,
  latest: Bay? = none,
}

// Takes the ring once the corners that have room are whole. That's what is measured, and not the
// source, since rounding makes a thin wall many times its size.
pub fn BayFinder.new(source: [Point], take slots: List<Slot>, ring: Ring) -> BayFinder {
  from source

  BayFinder { source, slots, double_area: ring.double_area }
}

// A bay is only judged once, and stays the same while it's being filled.
pub fn BayFinder.between(edit self, corner: Slot, edge: Slot, ring: Ring) -> Bay {
  if @latest is some(bay) and bay.corner == corner and bay.edge == edge { return bay }
  is_ahead = is_bay_ahead(ring, corner, edge, @double_area)
  is_behind_slit = @source_edges(edge, ring)
    .any(facing => grid.way_to(facing, ring.point(corner)).length() < slit_width)

  bay = Bay { corner, edge, is_ahead, is_behind_slit }
  @latest = bay
  bay
}

// Returns the source's edges that one of the ring's stands for.
fn BayFinder.source_edges(self, edge: Slot, ring: Ring) -> List<Edge> {
  first = @slots.partition_point(slot => slot <= edge) - 1
  last = @slots.partition_point(slot => slot <= ring.next(edge)) - 1
  List.filled_by(max((last - first).floor_mod(@source.size), 1), i => Edge {
    from: @source[(first + i) % @source.size],
    to: @source[(first + i + 1) % @source.size],
  })
}

// Two stretches of the outline join a corner to an edge that faces it. One goes around most of the
// area, and the other is the bay between them. Only the shorter one has to be measured.
fn is_bay_ahead(ring: Ring, slot: Slot, edge: Slot, double_area: i128) -> Bool {
  var ahead: List<Point> = [ring.point(slot)], behind: List<Point> = [ring.point(slot)]
  var front = slot, back = slot
  loop {
    front = ring.next(front)
    ahead.push(ring.point(front))
    if front == edge { return geometry.double_area(ahead) < double_area / 2 }
    back = ring.previous(back)
    behind.push(ring.point(back))
    if back == ring.next(edge) { return -geometry.double_area(behind) >= double_area / 2 }
  }
}

// Returns the bay's notch that's nearest to its corner, of those that may be filled.
pub fn Bay.next_fill(self, ring: Ring, clearance: Clearance, edit vetoes: Vetoes) -> Fill? {
  last = if @is_ahead { ring.next(@edge) } else { @edge }
  if nearest_fill(ring, @corner, last, @is_ahead, clearance, edit vetoes) is some(change) {
    return Fill { change, is_behind_slit: @is_behind_slit }
  }

  // If the bay has nothing left to fill, something else hems the corner in, on either side. An
  // outline that isn't convex has a notch that can be filled, unless corridors are in the way.
  cheaper = try [true, false]
    .filter_map(is_ahead => nearest_fill(ring, @corner, @corner, is_ahead, clearance, edit vetoes))
    .min_by(change => change.cost)
  Fill { change: cheaper, is_behind_slit: false }
}

// Walks along the outline as far as `last`, to the first notch that may be filled.
fn nearest_fill(
  ring: Ring,
  from: Slot,
  last: Slot,
  is_ahead: Bool,
  clearance: Clearance,
  edit vetoes: Vetoes,
) -> Change? {
  var slot = from
  loop {
    slot = if is_ahead { ring.next(slot) } else { ring.previous(slot) }
    change = first_allowed_noting(ring.fillings(slot), ring, clearance, edit vetoes)
    if change is not none or slot == last { return change }
  }
}
