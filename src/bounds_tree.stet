// Finds which of many boxes meet a given one. It's quick if neighbours in the list tend to be
// neighbours on the map, as the edges of an outline or a route are.
import ./geometry { Bounds }

// A binary tree in a list. Node n holds the bounds of nodes 2n and 2n + 1, and the items come last.
pub type BoundsTree { nodes: List<Bounds?>, item_count: Size }
  claim @nodes.size == 2 * @item_count
  claim every node in 2..@nodes.size { holds(@nodes[node / 2], @nodes[node]) }

pub spec fn BoundsTree.items(self) -> [Bounds?] { @nodes[@item_count..] }

// An item that's none is never found.
pub fn BoundsTree.of(items: [Bounds?]) -> BoundsTree {
  claim result.items() == items

  var nodes: List<Bounds?> = List.filled(items.size, none)
  nodes.extend(items)
  for parent in reverse 1..max(items.size, 1) { refresh(edit nodes, parent) }
  BoundsTree { nodes, item_count: items.size }
}

pub fn BoundsTree.set(edit self, item: Int, bounds: Bounds?) {
  require item >= 0

  var node = @item_count + item
  @nodes[node] = bounds
  while node > 1 {
    invariant every other in 2..@nodes.size {
      other == node or holds(@nodes[other / 2], @nodes[other])
    }

    node /= 2
    refresh(edit @nodes, node)
  }
}

// Returns an item that meets the bounds and passes the test.
pub fn BoundsTree.find(self, bounds: Bounds, is_wanted: fn(Int) -> Bool) -> Int? {
  claim if result is none {
    every item, held in @items() { not (reaches(held, bounds) and is_wanted(item)) }
  }

  if @item_count == 0 { return none }
  var node = 1
  prove every leaf in 1..@nodes.size { is_under(leaf, 1) }
  loop {
    invariant every leaf in @item_count..@nodes.size {
      if reaches(@nodes[leaf], bounds) and is_wanted(leaf - @item_count) {
        is_under(leaf, node) or is_after(leaf, node)
      }
    }

    prove every leaf in @item_count..@nodes.size {
      if is_under(leaf, node) {
        holds(@nodes[node], @nodes[leaf])
          and (leaf == node or is_under(leaf, 2 * node) or is_under(leaf, 2 * node + 1))
      }
    } by {
      @holds_all_under(leaf, node)
    }

    if @nodes[node] is some(held) and held.meets(bounds) {
      if node < @item_count {
        node *= 2
        continue
      }

      if is_wanted(node - @item_count) { return node - @item_count }
    }

    // Climb out of the subtrees that are finished, and go on to the next.
    while node % 2 == 1 {
      invariant every leaf in @item_count..@nodes.size {
        if reaches(@nodes[leaf], bounds) and is_wanted(leaf - @item_count) { is_after(leaf, node) }
      }

      node /= 2
    }

    if node == 0 { return none }
    node += 1
  }
}

// Visits each item that meets the bounds.
pub fn BoundsTree.for_each(self, bounds: Bounds, visit: fn(Int)) {
  _ = @find(bounds, item => {
    visit(item)
    false
  })
}

// Lists the items that meet the bounds. Unlike a visit, that can be used in a proof.
pub fn BoundsTree.meeting(self, bounds: Bounds) -> List<Int> {
  claim every item in result { 0 <= item < @items().size }
  claim every item, held in @items() {
    if reaches(held, bounds) { result.has(item) }
  }

  var found = List<Int>()
  prove every leaf in 1..@nodes.size { is_under(leaf, 1) }
  if @item_count > 0 { @gather(1, bounds, edit found) }
  found
}

fn BoundsTree.gather(self, node: Int, bounds: Bounds, edit found: List<Int>) {
  require 1 <= node < @nodes.size
  claim every item in found { (old found).has(item) or 0 <= item < @item_count }
  claim every item in old found { found.has(item) }
  claim every leaf in @item_count..@nodes.size {
    if is_under(leaf, node) and reaches(@nodes[leaf], bounds) { found.has(leaf - @item_count) }
  }

  prove every leaf in @item_count..@nodes.size {
    if is_under(leaf, node) {
      holds(@nodes[node], @nodes[leaf])
        and (leaf == node or is_under(leaf, 2 * node) or is_under(leaf, 2 * node + 1))
    }
  } by {
    @holds_all_under(leaf, node)
  }

  if not (@nodes[node] is some(held) and held.meets(bounds)) { return }
  if node >= @item_count {
    found.push(node - @item_count)
  } else {
    @gather(2 * node, bounds, edit found)
    @gather(2 * node + 1, bounds, edit found)
  }
}

fn refresh(edit nodes: List<Bounds?>, node: Int) {
  left = nodes[2 * node]
  right = nodes[2 * node + 1]
  nodes[node] = if left is some(a) and right is some(b) { a.union(b) } else { left else right }
}

pub spec fn reaches(item: Bounds?, bounds: Bounds) -> Bool {
  item is some(held) and held.meets(bounds)
}

spec fn holds(outer: Bounds?, inner: Bounds?) -> Bool {
  if inner is some(small) { outer is some(large) and large.union(small) == large } else { true }
}

// Whether the leaf is in the node's subtree.
spec fn is_under(leaf: Int, node: Int) -> Bool {
  claim if result { leaf >= node }

  leaf == node or (leaf > node and leaf > 1 and is_under(leaf / 2, node))
}

// Whether the search comes to the leaf after it has finished the node's subtree.
spec fn is_after(leaf: Int, node: Int) -> Bool {
  node > 1 and ((node % 2 == 0 and is_under(leaf, node + 1)) or is_after(leaf, node / 2))
}

proof fn BoundsTree.holds_all_under(self, leaf: Int, node: Int) {
  require 1 <= node, leaf < @nodes.size, is_under(leaf, node)
  claim holds(@nodes[node], @nodes[leaf])
  claim leaf == node or is_under(leaf, 2 * node) or is_under(leaf, 2 * node + 1)

  if leaf != node { @holds_all_under(leaf / 2, node) }
}
