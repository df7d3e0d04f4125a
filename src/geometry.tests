import ./shapes { at, in_metres, rectangle }

// With so few points, generated edges often touch, overlap or have no length.
type Small = Int where 0 <= it <= 3

// Where two such edges cross, they do so at a fraction of the way along whose denominator is at
// most
// 18. So this model tries every one of those fractions.
fn share_a_point(a: Point, b: Point, c: Point, d: Point) -> Bool {
  for parts in 1..=18 {
    for s in 0..=parts {
      for t in 0..=parts {
        same_x = a.x * parts + (b.x - a.x) * s == c.x * parts + (d.x - c.x) * t
        same_y = a.y * parts + (b.y - a.y) * s == c.y * parts + (d.y - c.y) * t
        if same_x and same_y { return true }
      }
    }
  }

  false
}

test "edges meet when they share a point" (ends: [(Small, Small); 4]) {
  a = at(ends[0].0, ends[0].1)
  b = at(ends[1].0, ends[1].1)
  c = at(ends[2].0, ends[2].1)
  d = at(ends[3].0, ends[3].1)
  expect Edge { from: a, to: b }.meets(Edge { from: c, to: d }) == share_a_point(a, b, c, d)
}

test "joined edges clash only if one doubles back along the other" {
  first = Edge { from: at(0, 0), to: at(4, 0) }
  expect not first.clashes(Edge { from: at(4, 0), to: at(9, 0) })
  expect not first.clashes(Edge { from: at(4, 1), to: at(0, 0) })
  expect first.clashes(Edge { from: at(4, 0), to: at(3, 0) })
  expect first.clashes(Edge { from: at(9, 0), to: at(0, 0) })
  expect first.clashes(Edge { from: at(4, 4), to: at(4, 0) })
}

test "an outline covers its inside, its edges and its corners" {
  ell = in_metres([(0, 0), (4, 0), (4, 2), (2, 2), (2, 4), (0, 4)])
  x = each(-1..=5)
  y = each(-1..=5)
  expect covers(ell, at(x, y)) == (0 <= x <= 4 and 0 <= y <= 4 and (x <= 2 or y <= 2))
}

test "a millimetre counts, even on the largest outline" {
  far = max_coordinate
  half = [Point { x: -far, y: -far }, Point { x: far, y: -far }, Point { x: far, y: far }]
  expect covers(half, Point { x: 7, y: 7 })
  expect not covers(half, Point { x: 7, y: 8 })
}

test "an area's sign is its direction" {
  expect double_area(rectangle(1, 1, 4, 3)) == 6 * shapes.square_metre
  expect double_area(rectangle(1, 1, 4, 3).reversed()) == -6 * shapes.square_metre
}

test "lengths are compared exactly, however large they are" {
  unit: i128 = each(1, 1000, i128(Int.max_value() / 5), i128(Int.max_value()) * 1_000_000_000_000)
  expect compare_length(3 * unit, -4 * unit, 5 * unit) == 0
  expect compare_length(3 * unit, -4 * unit, 5 * unit + 1) == -1
  expect compare_length(-3 * unit - 1, 4 * unit, 5 * unit) == 1
  expect compare_length(0, unit, unit) == 0 and compare_length(1, unit, unit) == 1
}
