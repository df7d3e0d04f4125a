// Rules 1 and 2: what a height margin adds to each area, and what it does near corridors.
import random
import ./airspace { Area, Heights, Name, share_a_minute }
import ./corridors { Corridor }
import ./geometry { Distance, max_coordinate, metre }
import ./packer { Refusal, Trouble, pack }
import ./safety { Aircraft }
import ./shapes { area, corridor, heights, rectangle }
import ./source { Source }

const square = area("A", rectangle(0, 0, 100, 100))

// Returns the heights that are read back from the file.
fn stored(original: Heights, height_margin: Distance) -> Heights {
  source = Source { areas: [Area { ..square, heights: original }], corridors: [] }
  areas = safety.read_back(pack(source, Aircraft { height_margin }).bytes) else panic("it's sound")
  areas[0].heights
}

test "the heights are the nearest whole metres that take in the height margin" (
  original: Heights,
  height_margin: Distance,
) {
  Heights { floor, ceiling } = stored(original, height_margin)
  expect floor % metre == 0 and ceiling % metre == 0
  expect floor <= original.floor - height_margin or floor == -max_coordinate
  expect ceiling >= original.ceiling + height_margin or ceiling == max_coordinate
  expect floor + metre > original.floor - height_margin
    and ceiling - metre < original.ceiling + height_margin
}

test "the height margin comes before the rounding, and stops at the last height" {
  expect stored(Heights { floor: 500, ceiling: 1500 }, 500) == heights(0, 2)
  expect stored(Heights { floor: 500, ceiling: 1500 }, 501) == heights(-1, 3)
  expect stored(heights(0, 0), 1) == heights(-1, 1)

  far = 1_000_000_000
  expect stored(heights(far, far), max_coordinate) == heights(0, far)
  expect stored(heights(-1, 1), max_coordinate) == heights(-far, far)
}

// Each of these is 30 m from the square's heights.
fn above_or_below(road: Corridor) -> Corridor {
  Corridor { ..road, heights: each(heights(130, 200), heights(-90, -30)) }
}

test "an area is refused if its height margin would touch a corridor that it was clear of" {
  // One route crosses the square, and the other's corridor only reaches its edge.
  north = each(50, 101)
  road = above_or_below(corridor("C", [(-900, north), (900, north)], 2))
  source = Source { areas: [square], corridors: [road] }
  expect pack(source, Aircraft { height_margin: 29_000 }).intrusions.is_empty()
  expect pack(source, Aircraft {
    height_margin: each(29_001, 30_000, max_coordinate),
  }) fails Refusal.unfit_areas([Trouble { area: "A", reason: :heights_close(["C"]) }])
}

test "a height margin may reach a corridor that's never active with the area" {
  by_day = Area { ..square, hours: shapes.hours("06:00-18:00") }
  road = above_or_below(corridor("C", [(-900, 50), (900, 50)], 2))
  by_night = Corridor { ..road, hours: shapes.hours("18:00-06:00") }
  packed =
    pack(Source { areas: [by_day], corridors: [by_night] }, Aircraft { height_margin: 30_000 })
  expect packed.areas == [Area { ..by_day, heights: heights(-30, 130) }]
}

test "an outline can't grow over a corridor at the heights that the height margin adds" {
  source = Source { areas: [square], corridors: [above_or_below(shapes.ring_road("C"))] }
  expect pack(source, Aircraft { max_corners: 3, height_margin: 29_000 }) succeeds
  expect pack(source, Aircraft { max_corners: 4, height_margin: 30_000 }) succeeds
  expect pack(source, Aircraft { max_corners: 3, height_margin: 30_000 }) fails Refusal.unfit_areas(
    [Trouble { area: "A", reason: :stuck(4, ["C"]) }]
  )
}

test "whatever the height margin, a random source keeps its corridors and its warnings" (
  seed: u32,
) {
  var rng = random.new(seed)
  source = shapes.random_grazed_source(edit rng)
  aircraft = Aircraft { max_corners: 4 + rng.below(30), height_margin: rng.below(3 * metre) }
  packed = pack(source, aircraft) catch _ { return }
  var touching = List<(Name, Name)>()
  for road in source.corridors {
    for i, original in source.areas {
      if not share_a_minute(road.hours, original.hours) { continue }
      expect road.touches(packed.areas[i]) == road.touches(original)
      if road.touches(original) { touching.push((road.name, original.name)) }
    }
  }

  expect packed.intrusions.map(intrusion => (intrusion.corridor, intrusion.area)) == touching
}

// The random heights are all multiples of half a metre, so this tries one in every gap too.
fn loses_a_height(road: Corridor, before: Heights, after: Heights) -> Bool {
  any h in road.heights.floor..=road.heights.ceiling by 250 { after.has(h) and not before.has(h) }
}

fn closed_by_heights(source: Source, height_margin: Distance) -> List<Name> {
  _ = pack(source, Aircraft { height_margin }) catch refusal {
    if refusal.troubles()[0].reason is :heights_close(names) { return names }
  }

  []
}

test "a height margin is refused just if it would touch a clear corridor, or take a route's height" (
  seed: u32,
) {
  var rng = random.new(seed)
  source = shapes.random_grazed_source(edit rng)
  height_margin = rng.below(3 * metre)
  for original in source.areas {
    plain = stored(original.heights, 0)
    tall = Area { ..original, heights: stored(original.heights, height_margin) }
    closed = source.corridors.filter(road => {
      if not (share_a_minute(road.hours, original.hours) and road.touches(tall)) { return false }
      is_on_route = Corridor { ..road, width: 0 }.touches(tall)
      not road.touches(original) or (is_on_route and loses_a_height(road, plain, tall.heights))
    })

    expect closed_by_heights(Source { ..source, areas: [original] }, height_margin)
      == closed.map(road => road.name)
  }
}
