// Whether an outline has one clear inside, and which way it runs around that.
import ./bounds_tree { BoundsTree }
import ./geometry { Edge, Point, turn }
import ./plane { is_simple }
import ./proofs/clashes

// Returns the first edge at which the outline crosses or touches itself.
pub fn find_clash(outline: [Point]) -> Edge? {
  claim if result is none and outline.size >= 3 { is_simple(outline) }

  edges = geometry.edges(outline)
  tree = BoundsTree.of(edges.map(edge => some(edge.bounds())))
  for i, edge in edges {
    invariant every j in 0..edges.size {
      every done in 0..min(i, j) { not edges[done].clashes(edges[j]) }
    }

    if tree.find(edge.bounds(), j => j > i and edge.clashes(edges[j])) is not none { return edge }
  }

  proof if outline.size >= 3 { clashes.simple_without_clashes(outline) }
  none
}

// The outline has to be simple. Then it runs the way that it turns at its top.
pub fn runs_counterclockwise(outline: [Point]) -> Bool {
  claim if result and is_simple(outline) { plane.is_proper(outline) }

  top = outline.find_min_by(corner => (-corner.y, corner.x)) else return false
  previous = outline[(top - 1).floor_mod(outline.size)]
  next = outline[(top + 1) % outline.size]
  turn(previous, outline[top], next) > 0
}
