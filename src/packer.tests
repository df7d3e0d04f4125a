import math { tau }
import random
import ./airspace { Fix, Heights }
import ./corridors { Corridor }
import ./geometry { Point }
import ./shapes { area, corridor, in_metres, in_millimetres, polar, rectangle, ring_road }

fn notched(name: Str, depth: Int) -> Area {
  area(name, in_metres([(0, 0), (100, 0), (100, 100), (50, 100 - depth), (0, 100)]))
}

fn corner_counts(source: Source, aircraft: Aircraft) -> List<Int> {
  pack(source, aircraft).areas.map(packed => packed.outline.size)
}

test "bytes are saved where that adds the least, and only as many as needed" {
  source = Source { areas: [notched("A", 30), notched("B", 10), notched("C", 20)], corridors: [] }
  expect pack(source, Aircraft { max_bytes: 232 }).areas == source.areas
  expect corner_counts(source, Aircraft { max_bytes: each(231, 224) }) == [5, 4, 5]
  expect corner_counts(source, Aircraft { max_bytes: 223 }) == [5, 4, 4]
  expect corner_counts(source, Aircraft { max_bytes: 184 }) == [3, 3, 3]
  expect corner_counts(source, Aircraft { max_corners: 4 }) == [4, 4, 4]
}

// Returns what an area looks like with `most` corners, then with one fewer, and so on for as long
// as it fits. The byte limit has no part in this.
fn stages(original: Area, most: Int, map: Frozen<CorridorMap>) -> List<Area> {
  var all = List<Area>(), max_corners = most
  while max_corners >= 3 {
    draft = fit_corner_limit(original, Aircraft { max_corners }, map) catch _ { break }
    all.push(Area { ..draft.area, outline: draft.outline() })
    max_corners = draft.corner_count() - 1
  }

  all
}

// Rule 5, done the plain way: measure every area's next stage, and take the one that adds the
// least.
fn check_every_byte_limit(source: Source, max_corners: Int) {
  map = Frozen.of(CorridorMap.of(source.corridors))
  var left = source.areas.map(original => stages(original, max_corners, map))
  if left.any(each_area => each_area.is_empty()) { return }

  loop {
    expected = left.map(each_area => each_area[0])
    size = packed_file.encode(expected).size
    for max_bytes in [size, size + corner_size - 1] {
      expect pack(source, Aircraft { max_corners, max_bytes }).areas == expected
    }

    var costs = List<(i128, Int)>()
    for i, each_area in left {
      [now, next, ..] = each_area else continue
      costs.push((geometry.double_area(next.outline) - geometry.double_area(now.outline), i))
    }

    (_, cheapest) = costs.min() else {
      expect pack(source, Aircraft { max_corners, max_bytes: size - 1 }) fails Refusal.too_large(
        size, _,
      )
      return
    }

    left[cheapest].remove(0)
  }
}

test "each byte limit takes the cheapest changes, and no more than it needs" (seed: u32) {
  var rng = random.new(seed)
  check_every_byte_limit(shapes.random_source(edit rng), 4 + rng.below(4))
}

test "each byte limit takes the cheapest changes, among areas that corridors hem in" (seed: u32) {
  var rng = random.new(seed)
  check_every_byte_limit(shapes.random_boxed_source(edit rng), 8)
}

// In each of these, an area only becomes a triangle by starting over.
test "each byte limit takes the cheapest changes, even when they lead to a dead end" {
  var rng = random.new(each(68, 71, 81, 155))
  check_every_byte_limit(shapes.random_source(edit rng), 5)
}

// The first area was once squared up with its corridor, in vain, and kept the added ground.
test "an area that keeps all its corners isn't enlarged" {
  keeps = area("Keeps", in_metres([(10, 0), (100, 20), (20, 100), (0, 60)]))
  loses = area("Loses", in_metres([(1020, 10), (1080, 0), (1100, 70), (1030, 100), (1000, 70)]))
  road = corridor("West", [(-5, -5), (105, -5), (105, 105), (-5, 105), (-5, -5)], 2)
  roads = [road, Corridor { ..road, name: "East", route: shapes.moved_east(road.route, 1000) }]
  packed = pack(Source { areas: [keeps, loses], corridors: roads }, Aircraft { max_bytes: 150 })
  expect packed.areas[0] == keeps and packed.areas[1].outline.size == 4
}

test "an empty source makes an empty file" {
  expect pack(Source { areas: [], corridors: [] }, Aircraft { max_bytes: 10 }).bytes.size == 10
}

test "every area that breaks a rule by itself is named" {
  low = Area {
    ..area("Low", rectangle(-9, 0, 9, 9)),
    heights: Heights { floor: -9000, ceiling: -1 },
  }

  close = area("Close", in_millimetres([(20_000, -3001), (25_000, -9000), (30_000, -3001)]))
  fine = area("Fine", rectangle(500, 0, 509, 9))
  source = Source {
    areas: [notched("Ringed", 10), fine, low, close],
    corridors: [ring_road("Ring road")],
  }

  expect pack(source, Aircraft { max_corners: 3 }) fails Refusal.unfit_areas([
    Trouble { area: "Ringed", reason: :stuck(4, ["Ring road"]) },
    Trouble { area: "Low", reason: :heights_close(["Ring road"]) },
    Trouble { area: "Close", reason: :outline_closes(["Ring road"]) },
  ])
}

test "if the bytes run out, the areas that hold them are named" {
  source = Source {
    areas: [area("Far", rectangle(500, 0, 509, 9)), notched("Ringed", 10)],
    corridors: [ring_road("Ring road")],
  }

  expect corner_counts(source, Aircraft { max_bytes: 141 }) == [3, 4]
  expect pack(source, Aircraft { max_bytes: 140 }) fails Refusal.too_large(141, [
    Trouble { area: "Ringed", reason: :stuck(4, ["Ring road"]) },
  ])
  expect pack(source, Aircraft { max_bytes: 132 }) fails Refusal.too_large(133, [
    Trouble { area: "Ringed", reason: :no_room(63) },
  ])
}

test "an area may grow over a corridor at another height, or in other hours" {
  by_day = Area { ..notched("A", 10), hours: shapes.hours("06:00-18:00") }
  above = Corridor { ..ring_road("Ring road"), heights: shapes.heights(101, 200) }
  by_night = Corridor { ..ring_road("Ring road"), hours: shapes.hours("18:00-06:00") }
  source = Source { areas: [by_day], corridors: [each(above, by_night)] }
  expect corner_counts(source, Aircraft { max_corners: 3 }) == [3]
}

// `pack` panics if its last check fails, so this shows that the search satisfies it. It also judges
// the outlines, and the source's own edges, without that check. refusals.tests has more on
// refusals.
test "a random source is packed safely, or refused because of a corridor" (seed: u32) {
  var rng = random.new(seed)
  source = shapes.random_source(edit rng)
  aircraft = Aircraft { max_corners: 3 + rng.below(30), max_bytes: 200 + rng.below(500) }
  packed = pack(source, aircraft) catch refusal {
    troubles = refusal.troubles()
    expect not troubles.is_empty() and troubles.all(trouble => blames_a_corridor(trouble.reason))
    return
  }

  expect safety.read_back(packed.bytes) == packed.areas
  for i, original in source.areas {
    expect shapes.is_simple(packed.areas[i].outline)
    for point in points_on_edges(original.outline) {
      fix = Fix {
        position: point,
        height: original.heights.ceiling,
        minute: original.hours[0].from,
      }

      expect original.restricts(fix) and packed.areas[i].restricts(fix)
    }
  }
}

fn blames_a_corridor(reason: Reason) -> Bool {
  match reason {
    :heights_close(names) | :outline_closes(names) | :stuck(_, names) => not names.is_empty()
    :no_room(_) => false
  }
}

// Returns each corner, and a point of whole millimetres that's about half way along each edge.
fn points_on_edges(outline: [Point]) -> List<Point> {
  var points = copy outline
  for edge in geometry.edges(outline) {
    Point { x, y } = edge.from
    steps = (edge.to.x - x).abs().gcd((edge.to.y - y).abs())
    points.push(Point {
      x: x + (edge.to.x - x) / steps * (steps / 2),
      y: y + (edge.to.y - y) / steps * (steps / 2),
    })
  }

  points
}

test "a round area fits in a square of corridors, at any angle" {
  angle = 0.2 * F64(each(0..8))
  circle = area("A", List.filled_by(100, i => polar(1000.0, tau * F64(i) / 100.0)))
  route = List.filled_by(5, i => polar(1600.0, angle + tau * F64(i) / 4.0))
  source = Source { areas: [circle], corridors: [shapes.corridor_along("Square", route, 2)] }
  expect corner_counts(source, each(Aircraft { max_corners: 4 }, Aircraft { max_bytes: 76 })) == [4]
}

test "an area as large as the map is packed, but can't grow" {
  far = 1_000_000_000
  source = Source { areas: [area("All", rectangle(-far, -far, far, far))], corridors: [] }
  expect pack(source, Aircraft {}).areas == source.areas
  expect pack(source, Aircraft { max_corners: 3 }) fails Refusal.unfit_areas([
    Trouble { area: "All", reason: :stuck(4, []) },
  ])
}
