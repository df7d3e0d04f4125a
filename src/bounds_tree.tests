import ./geometry { Edge }

test "the tree finds what a scan finds, after any edits" (
  diagonals: List<Edge?>,
  edits: List<(u8, Edge?)>,
  query: Edge,
) {
  var items = diagonals.map(diagonal => diagonal?.bounds())
  var tree = BoundsTree.of(items)
  for (position, diagonal) in edits {
    if items.is_empty() { break }
    item = Int(position) % items.size
    items[item] = diagonal?.bounds()
    tree.set(item, items[item])
  }

  var found = List<Int>(), expected = List<Int>()
  tree.for_each(query.bounds(), item => found.push(item))
  for item, bounds in items {
    if bounds is some(held) and held.meets(query.bounds()) { expected.push(item) }
  }

  expect found.sorted() == expected
  expect tree.meeting(query.bounds()).sorted() == expected
}
