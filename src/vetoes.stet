// Says which changes to a ring are allowed. One is vetoed if it would close a corridor, or make the
// outline cross or touch itself.
import ./clearance { Clearance }
import ./growth { Triangle }
import ./ring { Change, Ring, Slot }

// Why changes were passed over, in the order that they were tried.
pub data Vetoes {
  closing: List<Triangle> = [],  // the ground of the changes that would close a corridor
  edges: List<Slot> = [],        // for each of the others, an edge that it would cross or touch
}

// Returns the first change that's allowed, and adds to the vetoes for each one before it.
pub fn first_allowed_noting(
  changes: [Change],
  ring: Ring,
  clearance: Clearance,
  edit vetoes: Vetoes,
) -> Change? {
  for change in changes {
    if not clearance.allows_adding(change.triangles) {
      vetoes.closing.extend(change.triangles)
    } else if ring.find_clash(change) is some(edge) {
      vetoes.edges.push(edge)
    } else {
      return change
    }
  }

  none
}

// The same, for a caller that needn't know why.
pub fn first_allowed(changes: [Change], ring: Ring, clearance: Clearance) -> Change? {
  var vetoes = Vetoes {}
  first_allowed_noting(changes, ring, clearance, edit vetoes)
}
