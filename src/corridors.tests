import ./shapes { area, corridor, heights, hours, rectangle }

test "a corridor reaches exactly half its width" {
  square = area("A", rectangle(0, 0, 100, 100))

  // Each of these routes comes within 5 m: beside an edge, end on, round a corner and past a
  // corner.
  near = corridor(
    "C",
    each<List<(Int, Int)>>(
      [(-5, -50), (-5, 500)],
      [(50, 900), (50, 105)],
      [(103, 104), (200, 200)],
      [(900, 900), (63, 134), (143, 74)],
    ),
    10,
  )

  expect near.touches(square)
  expect not Corridor { ..near, width: 9_999 }.touches(square)
  expect Corridor { ..near, width: each(10_000, 10_001, 900_000) }.narrowest_band(square) == 10_000
}

test "a corridor touches an area that it's inside, crosses or swallows" {
  square = area("A", rectangle(0, 0, 100, 100))
  expect corridor("C", [(40, 40), (60, 60)], 2).touches(square)
  expect corridor("C", [(-40, 40), (160, 60)], 0).touches(square)
  expect corridor("C", [(-900, -9), (900, -9)], 1000).touches(square)
}

test "the narrowest band is rounded up, and only has no width if the area is on the route" {
  square = area("A", rectangle(0, 0, 100, 100))
  expect corridor("C", [(101, 101), (200, 200)], 9).narrowest_band(square) == 2829
  expect corridor("C", [(40, 40), (60, 60)], 200).narrowest_band(square) == 0
  expect corridor("C", [(900, 900), (200, 0), (0, 200)], 9).narrowest_band(square) == 0

  // This misses a corner by a thousandth of a millimetre.
  route = shapes.in_millimetres([(-1, 100_000), (1000, 100_001)])
  expect shapes.corridor_along("C", route, 9).narrowest_band(square) == 1
}

test "a corridor may pass over an area" {
  square = area("A", rectangle(0, 0, 100, 100))
  across = corridor("C", [(-40, 40), (160, 60)], 2)
  expect Corridor { ..across, heights: Heights { floor: 100_000, ceiling: 200_000 } }.touches(
    square
  )
  expect not Corridor { ..across, heights: Heights { floor: 100_001, ceiling: 200_000 } }.touches(
    square
  )
}

test "the longest and widest corridor is exact too" {
  far = 1_000_000_000
  wide = corridor("C", [(-far, -far), (far, -far)], far)
  expect wide.touches(area("A", rectangle(0, -far / 2, 1, far)))
  expect not wide.touches(area("A", rectangle(0, 1 - far / 2, 1, far)))
  expect wide.narrowest_band(area("A", rectangle(0, -1 - far / 2, 1, far))) == (far - 2) * 1000
}

// The area reaches this many millimetres north of a route that runs along the x axis.
fn north_of_route(gap: Int) -> Area {
  area("A", shapes.in_millimetres([(0, gap), (9000, gap), (0, 90_000)]))
}

test "a clear area has to stay clear, unless it's never active with the corridor" {
  road = Corridor { ..corridor("C", [(0, 0), (100, 0)], 20), hours: hours("06:00-18:00") }
  harmless = Area { ..north_of_route(10_001), hours: hours("18:00-06:00") }
  harmful = Area { ..harmless, hours: hours(each("09:00-10:00", "18:00-06:01", "17:59-06:00")) }
  expect road.allows(harmless, Area { ..north_of_route(-5000), hours: harmless.hours })
  expect road.allows(harmful, harmful)
  expect not road.allows(harmful, Area { ..north_of_route(10_000), hours: harmful.hours })
  expect not road.allows(Area { ..north_of_route(0), heights: heights(-9, -1) }, north_of_route(0))
}

test "an area that reaches in may come 2 m nearer, but not onto the route" {
  road = corridor("C", [(0, 0), (100, 0)], 20)
  expect road.allows(north_of_route(10_000), north_of_route(8000))
  expect not road.allows(north_of_route(10_000), north_of_route(7999))
  expect road.allows(north_of_route(2000), north_of_route(1))
  expect not road.allows(north_of_route(each(1, 2000)), north_of_route(0))
  expect road.allows(north_of_route(0), north_of_route(-5000))
}
