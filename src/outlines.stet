// Whether an outline has one clear inside. The source's reader and the file's both ask.
import ./bounds_tree { BoundsTree }
import ./geometry { Edge, Point }

// Returns the first edge at which the outline crosses or touches itself.
pub fn find_clash(outline: [Point]) -> Edge? {
  edges = geometry.edges(outline)
  tree = BoundsTree.of(edges.map(edge => some(edge.bounds())))
  for i, edge in edges {
    if tree.find(edge.bounds(), j => j > i and edge.clashes(edges[j])) is not none { return edge }
  }

  none
}
