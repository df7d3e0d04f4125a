// Gets past a dead end, by enlarging an outline so that its edges run beside the corridors.
import ./clearance { Clearance }
import ./grid
import ./reducer { Reducer }
import ./reductions
import ./ring { Change, Slot }
import ./vetoes { first_allowed }

// Goes twice around the outline, squaring it up with the corridors, and returns the first reduction
// that this frees. The ring is left enlarged even if there's none, so pass a copy.
pub fn square_up(edit reducer: Reducer, clearance: Clearance) -> Change? {
  var slot = reducer.cursor
  for _ in 0..2 * reducer.ring.size {
    if squaring_change(reducer, slot, clearance) is some(change) {
      reducer.apply(change)
      if reducer.next_change(clearance) is some(reduction) { return reduction }
    }

    slot = reducer.ring.next(slot)
  }

  none
}

// Squares a corner up with the nearest corridor that stops a reduction there.
fn squaring_change(reducer: Reducer, slot: Slot, clearance: Clearance) -> Change? {
  ring = reducer.ring
  direction = try [ring.previous(slot), slot]
    .filter_map(first => reducer.reductions_at(first).first())
    .flat_map(change => change.triangles)
    .flat_map(triangle => clearance.legs_in_the_way(triangle))
    .map(leg => grid.way_to(leg, ring.point(slot)))
    .min_by(way => way.length())

  first_allowed(reductions.squaring_up(ring, slot, direction), ring, clearance)
}
