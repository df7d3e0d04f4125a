// Finds which of many boxes meet a given one. It's quick if neighbours in the list tend to be
// neighbours on the map, as the edges of an outline or a route are.
import ./geometry { Bounds }

// A binary tree in a list. Node n holds the bounds of nodes 2n and 2n + 1, and the items come last.
pub type BoundsTree { nodes: List<Bounds?>, item_count: Size }

// An item that's none is never found.
pub fn BoundsTree.of(items: [Bounds?]) -> BoundsTree {
  var tree = BoundsTree { nodes: List.filled(items.size, none), item_count: items.size }
  tree.nodes.extend(items)
  for node in reverse 1..max(items.size, 1) { tree.refresh(node) }
  tree
}

pub fn BoundsTree.set(edit self, item: Int, bounds: Bounds?) {
  var node = @item_count + item
  @nodes[node] = bounds
  while node > 1 {
    node /= 2
    @refresh(node)
  }
}

// Returns an item that meets the bounds and passes the test.
pub fn BoundsTree.find(self, bounds: Bounds, is_wanted: fn(Int) -> Bool) -> Int? {
  if @item_count == 0 { return none }
  var node = 1
  loop {
    if @nodes[node] is some(held) and held.meets(bounds) {
      if node < @item_count {
        node *= 2
        continue
      }

      if is_wanted(node - @item_count) { return node - @item_count }
    }

    // Climb out of the subtrees that are finished, and go on to the next.
    while node % 2 == 1 { node /= 2 }
    if node == 0 { return none }
    node += 1
  }
}

// Visits each item that meets the bounds.
pub fn BoundsTree.for_each(self, bounds: Bounds, visit: fn(Int)) {
  _ = @find(bounds, item => {
    visit(item)
    false
  })
}

fn BoundsTree.refresh(edit self, node: Int) {
  left = @nodes[2 * node]
  right = @nodes[2 * node + 1]
  @nodes[node] = if left is some(a) and right is some(b) { a.union(b) } else { left else right }
}
