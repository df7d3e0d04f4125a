import ./shapes { at, in_metres, rectangle }

// Returns the cheapest reduction's new points, and the square metres that it adds.
fn cheapest(outline: [Point], slot: Slot) -> (List<Point>, Int)? {
  change = try starting_at(Ring.of(outline), slot).first()
  (change.points, Int(change.cost / shapes.square_metre))
}

test "a notch is filled, and a corner that's in line goes for nothing" {
  outline = in_metres([(0, 0), (5, 0), (10, 0), (10, 10), (5, 8), (0, 10)])
  expect cheapest(outline, 4) == ([], 10)
  expect cheapest(outline, 1) == ([], 0)
}

test "a cut corner is made whole" {
  expect cheapest(in_metres([(0, 0), (10, 0), (10, 6), (6, 10), (0, 10)]), 2) == ([at(10, 10)], 8)
}

test "a rectangle becomes a triangle of twice the area" {
  expect cheapest(rectangle(0, 0, 30, 10), 1) == ([at(60, 0), at(0, 20)], 300)
}

test "a bay can be narrowed to a point" {
  bay = in_metres([(0, 0), (30, 0), (30, 30), (20, 30), (20, 10), (10, 10), (10, 30), (0, 30)])
  expect starting_at(Ring.of(bay), 4).any(change => change.points == [at(15, 10)])
}

test "a triangle stays as it is" {
  expect cheapest(in_metres([(0, 0), (9, 0), (0, 9)]), each(0..3)) is none
}

fn is_south_of_21(triangle: Triangle) -> Bool {
  [triangle.a, triangle.b, triangle.c].all(point => point.y < 21 * metre)
}

test "an edge is extended only as far as is clear, whichever way it runs" {
  ring = Ring.of(in_metres([(0, 0), (10, 10), (each(-4, 4), 20), (-10, 10)]))
  changes = stopping_short(ring, 1, is_south_of_21)
  expect changes.first_where(change => change.triangles.all(is_south_of_21))?.points
    == [at(20, 20), at(-20, 20)]
}

// The three corners from (20, 0) on turn through more than a full circle between them.
test "the edges of a hook aren't extended" {
  hook = in_metres([(0, 0), (20, 0), (10, 18), (5, 2), (12, 3), (11, 2), (4, 1), (4, 30), (0, 30)])
  expect stopping_short(Ring.of(hook), each(0..9), is_south_of_21) succeeds
}
