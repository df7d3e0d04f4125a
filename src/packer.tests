import math { tau }
import random
import ./airspace { Fix, Heights }
import ./corridors { Corridor }
import ./geometry { Point }
import ./shapes { area, corridor, in_metres, in_millimetres, rectangle }

fn notched(name: Str, depth: Int) -> Area {
  area(name, in_metres([(0, 0), (100, 0), (100, 100), (50, 100 - depth), (0, 100)]))
}

// A corridor all around the square from 0 to 100, with a metre to spare.
fn ring_road() -> Corridor {
  corridor("Ring road", [(-2, -2), (102, -2), (102, 102), (-2, 102), (-2, -2)], 2)
}

fn corner_counts(source: Source, limits: Limits) -> List<Int> {
  pack(source, limits).areas.map(packed => packed.outline.size)
}

test "bytes are saved where that adds the least, and only as many as needed" {
  source = Source { areas: [notched("A", 30), notched("B", 10), notched("C", 20)], corridors: [] }
  expect pack(source, Limits { max_bytes: 232 }).areas == source.areas
  expect corner_counts(source, Limits { max_bytes: each(231, 224) }) == [5, 4, 5]
  expect corner_counts(source, Limits { max_bytes: 223 }) == [5, 4, 4]
  expect corner_counts(source, Limits { max_bytes: 184 }) == [3, 3, 3]
  expect corner_counts(source, Limits { max_corners: 4 }) == [4, 4, 4]
}

test "an empty source makes an empty file" {
  expect pack(Source { areas: [], corridors: [] }, Limits { max_bytes: 10 }).bytes.size == 10
}

test "every area that breaks a rule by itself is named" {
  low = Area {
    ..area("Low", rectangle(-9, 0, 9, 9)),
    heights: Heights { floor: -9000, ceiling: -1 },
  }

  close = area("Close", in_millimetres([(20_000, -3001), (25_000, -9000), (30_000, -3001)]))
  fine = area("Fine", rectangle(500, 0, 509, 9))
  source = Source { areas: [notched("Ringed", 10), fine, low, close], corridors: [ring_road()] }
  expect pack(source, Limits { max_corners: 3 }) fails Refusal.unfit_areas([
    Trouble { area: "Ringed", reason: :stuck(4, ["Ring road"]) },
    Trouble { area: "Low", reason: :heights_close(["Ring road"]) },
    Trouble { area: "Close", reason: :outline_closes(["Ring road"]) },
  ])
}

test "if the bytes run out, the areas that hold them are named" {
  source = Source {
    areas: [area("Far", rectangle(500, 0, 509, 9)), notched("Ringed", 10)],
    corridors: [ring_road()],
  }

  expect corner_counts(source, Limits { max_bytes: 141 }) == [3, 4]
  expect pack(source, Limits { max_bytes: 140 }) fails Refusal.too_large(141, [
    Trouble { area: "Ringed", reason: :stuck(4, ["Ring road"]) },
  ])
  expect pack(source, Limits { max_bytes: 132 }) fails Refusal.too_large(133, [
    Trouble { area: "Ringed", reason: :no_room(63) },
  ])
}

test "an area may grow over a corridor at another height, or in other hours" {
  by_day = Area { ..notched("A", 10), hours: shapes.hours("06:00-18:00") }
  above = Corridor { ..ring_road(), heights: shapes.heights(101, 200) }
  by_night = Corridor { ..ring_road(), hours: shapes.hours("18:00-06:00") }
  source = Source { areas: [by_day], corridors: [each(above, by_night)] }
  expect corner_counts(source, Limits { max_corners: 3 }) == [3]
}

// `pack` panics if its last check fails. This adds what that check leaves out: the source's own
// edges, and that the outlines are simple.
test "a random source is packed safely, or refused because of a corridor" (seed: u32) {
  var rng = random.new(seed)
  reach = [5_000, 50_000, 10_000_000][rng.below(3)]
  source = Source {
    areas: List.filled_by(3, i => shapes.random_area(edit rng, "A{i}", reach)),
    corridors: List.filled_by(rng.below(4), i => shapes.random_corridor(edit rng, "C{i}", reach)),
  }

  limits = Limits { max_corners: 3 + rng.below(30), max_bytes: 200 + rng.below(500) }
  packed = pack(source, limits) catch refusal {
    troubles = match refusal {
      :unfit_areas(some_areas) | :too_large(_, some_areas) => some_areas
    }

    expect not troubles.is_empty() and troubles.all(trouble => blames_a_corridor(trouble.reason))
    return
  }

  expect safety.read_back(packed.bytes) == packed.areas
  for i, original in source.areas {
    expect shapes.is_simple(packed.areas[i].outline)
    for point in points_on_edges(original.outline) {
      fix = Fix {
        position: point,
        height: original.heights.ceiling,
        minute: original.hours[0].from,
      }

      expect original.restricts(fix) and packed.areas[i].restricts(fix)
    }
  }
}

fn blames_a_corridor(reason: Reason) -> Bool {
  match reason {
    :heights_close(names) | :outline_closes(names) | :stuck(_, names) => not names.is_empty()
    :no_room(_) => false
  }
}

// Returns each corner, and a point of whole millimetres that's about half way along each edge.
fn points_on_edges(outline: [Point]) -> List<Point> {
  var points = copy outline
  for edge in geometry.edges(outline) {
    Point { x, y } = edge.from
    steps = (edge.to.x - x).abs().gcd((edge.to.y - y).abs())
    points.push(Point {
      x: x + (edge.to.x - x) / steps * (steps / 2),
      y: y + (edge.to.y - y) / steps * (steps / 2),
    })
  }

  points
}

test "a round area fits in a square of corridors, at any angle" {
  angle = 0.2 * F64(each(0..8))
  circle = area("A", List.filled_by(100, i => polar(1000.0, tau * F64(i) / 100.0)))
  route = List.filled_by(5, i => polar(1600.0, angle + tau * F64(i) / 4.0))
  source = Source { areas: [circle], corridors: [Corridor { ..ring_road(), route }] }
  expect corner_counts(source, each(Limits { max_corners: 4 }, Limits { max_bytes: 76 })) == [4]
}

fn polar(metres: F64, angle: F64) -> Point {
  Point {
    x: (1000.0 * metres * angle.cos()).round().to_int() else panic("it's in range"),
    y: (1000.0 * metres * angle.sin()).round().to_int() else panic("it's in range"),
  }
}

test "an area as large as the map is packed, but can't grow" {
  far = 1_000_000_000
  source = Source { areas: [area("All", rectangle(-far, -far, far, far))], corridors: [] }
  expect pack(source, Limits {}).areas == source.areas
  expect pack(source, Limits { max_corners: 3 }) fails Refusal.unfit_areas([
    Trouble { area: "All", reason: :stuck(4, []) },
  ])
}
