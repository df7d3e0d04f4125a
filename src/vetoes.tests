import ./shapes { at, clearance_of, corridor, in_metres }

test "a change is passed over if it would close a corridor, or touch the outline" {
  hook = in_metres([(0, 0), (9, 0), (9, 2), (2, 2), (2, 4), (9, 4), (9, 6), (0, 6)])
  ring = Ring.of(hook)
  clearance = clearance_of(shapes.area("A", hook), [corridor("East", [(20, -9), (20, 9)], 2)])
  changes = [at(19, 3), at(9, 4), at(9, 3)].filter_map(point => ring.change(2, 1, [point]))

  var vetoes = Vetoes {}
  expect first_allowed_noting(changes, ring, clearance, edit vetoes)?.points == [at(9, 3)]
  expect vetoes.closing == changes[0].triangles
  expect vetoes.edges is [edge] and ring.edge(edge).has(at(9, 4))
  expect first_allowed(changes[..2], ring, clearance) is none
}
