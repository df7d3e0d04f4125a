import ./corridors { Corridor }
import ./shapes { at, corridor, heights, hours, in_metres, rectangle }

const square = shapes.area("A", rectangle(0, 0, 4, 4))
const house = shapes.area("A", in_metres([(0, 0), (4, 0), (4, 4), (2, 6), (0, 4)]))
const roof: List<Triangle> = [Triangle { a: at(4, 4), b: at(2, 6), c: at(0, 4) }]

// Checks a file of these areas, whose source is the square.
fn accepts(packed: [Area], aircraft: Aircraft = Aircraft {}, all: [Corridor] = []) -> Bool {
  passes(Source { areas: [square], corridors: all }, aircraft, packed_file.encode(packed), [roof])
}

test "a file that just meets the limits and just misses a corridor passes" {
  expect accepts([house], Aircraft { max_corners: 5, max_bytes: 84 }, [
    corridor("C", [(-9, 8), (9, 8)], 3),
  ])
}

test "a file doesn't pass if it breaks a limit or closes a corridor" {
  expect not accepts([house], Aircraft { max_corners: 4 })
  expect not accepts([house], Aircraft { max_bytes: 83 })
  expect not accepts([house], all: [corridor("C", [(-9, 8), (9, 8)], 4)])
}

test "a file doesn't pass if an area grows onto the route of a corridor that it only reached into" {
  // The square reaches into both corridors, and the roof is 2 m high.
  expect accepts([house], all: [corridor("C", [(-9, 8), (9, 8)], 8)])
  expect not accepts([house], all: [corridor("C", [(-9, 6), (9, 6)], 8)])
}

test "a file doesn't pass if it has lost any of a restriction" {
  expect not accepts([])
  expect not accepts([Area { ..house, name: "B" }])
  expect not accepts([Area { ..house, heights: each(heights(1, 100), heights(0, 99)) }])
  expect not accepts([Area { ..house, hours: hours("00:00-23:59") }])
  expect not accepts([Area { ..house, outline: house.outline[1..] }])
}

test "a file doesn't pass if its heights have grown by a whole metre" {
  expect not accepts([Area { ..house, heights: each(heights(-1, 100), heights(0, 101)) }])
}

test "a file doesn't pass if an outline has only grown, but now touches itself" {
  // A horn grows from the east side, and its tip rests on the roof's ridge.
  horned = in_metres([(0, 0), (4, 0), (9, 6), (2, 6), (6, 5), (4, 4), (2, 6), (0, 4)])
  horn: List<Triangle> = [
    Triangle { a: at(4, 0), b: at(6, 5), c: at(4, 4) },
    Triangle { a: at(4, 0), b: at(9, 6), c: at(6, 5) },
    Triangle { a: at(9, 6), b: at(2, 6), c: at(6, 5) },
  ]

  expect growth.is_grown_by(square.outline, roof + horn, horned)
  bytes = packed_file.encode([shapes.area("A", horned)])
  expect not passes(Source { areas: [square], corridors: [] }, Aircraft {}, bytes, [roof + horn])
}

// Such an outline winds -1 times around its inside, so filling that in counts as growth.
test "a file doesn't pass if its growth cancels a clockwise source out" {
  inside_out = shapes.area("A", in_metres([(0, 0), (0, 4), (4, 0)]))
  elsewhere = shapes.area("A", in_metres([(10, 0), (14, 0), (10, 4)]))
  added: List<Triangle> = [
    Triangle { a: at(0, 0), b: at(4, 0), c: at(0, 4) },
    Triangle { a: at(10, 0), b: at(14, 0), c: at(10, 4) },
  ]

  expect growth.is_grown_by(inside_out.outline, added, elsewhere.outline)
  source = Source { areas: [inside_out], corridors: [] }
  expect not passes(source, Aircraft {}, packed_file.encode([elsewhere]), [added])
}

test "with a height margin, only a file that has all of it, and no more, passes" {
  aircraft = Aircraft { height_margin: 29_500 }
  expect accepts([Area { ..house, heights: heights(-30, 130) }], aircraft)
  wrong =
    each(house.heights, heights(-29, 130), heights(-30, 129), heights(-31, 130), heights(-30, 131))
  expect not accepts([Area { ..house, heights: wrong }], aircraft)
}

test "a file doesn't pass if its height margin takes more of a route that the area was on" {
  tall = Area { ..house, heights: heights(-30, 130) }
  road = corridor("C", [(-9, 2), (9, 2)], 1)
  aircraft = Aircraft { height_margin: 30_000 }
  expect accepts([tall], aircraft, [road])
  expect not accepts([tall], aircraft, [
    Corridor { ..road, heights: each(heights(100, 200), heights(-1, 50)) },
  ])
}

test "a file doesn't pass if its height margin closes a corridor" {
  tall = Area { ..house, heights: heights(-30, 130) }
  road = corridor("C", [(-9, 2), (9, 2)], 1)
  aircraft = Aircraft { height_margin: 30_000 }
  expect accepts([tall], aircraft, [Corridor { ..road, heights: heights(131, 200) }])
  expect not accepts([tall], aircraft, [Corridor { ..road, heights: heights(130, 200) }])
}
