// Rule 4: which sources are refused, and which areas and corridors get the blame.
import random
import ./airspace { Area, Heights, Name }
import ./corridors { Corridor }
import ./geometry { Point, metre }
import ./packed_file
import ./packer { Reason, Refusal, Trouble, pack }
import ./safety { Aircraft }
import ./shapes { area, corridor, corridor_along, in_metres, in_millimetres, moved_east, rectangle }
import ./source { Source }

// An area and its corridors, whose fate is known. The first five can be triangles.
type Plot =
  | open
  | road_above
  | road_by_night
  | road_already_crossed
  | road_on_one_side
  | ringed
  | ringed_and_grazed
  | between_two_roads
  | under_a_road
  | beside_a_road

type Plots = List<Plot> where it.size <= 6

fn Plot.area(self, name: Str) -> Area {
  square = area(name, rectangle(0, 0, 100, 100))
  match self {
    :road_by_night => Area { ..square, hours: shapes.hours("06:00-18:00") }
    :under_a_road => Area {
      ..area(name, in_metres([(-9, 0), (9, 0), (0, 9)])),
      heights: Heights { floor: -9000, ceiling: -1 },
    }
    :beside_a_road =>
      area(name, in_millimetres([(20_000, -3001), (25_000, -9000), (30_000, -3001)]))
    else => square
  }
}

fn Plot.corridors(self, name: Str) -> List<Corridor> {
  road = shapes.ring_road("{name} road")
  match self {
    :open => []
    :road_above => [Corridor { ..road, heights: shapes.heights(101, 200) }]
    :road_by_night => [Corridor { ..road, hours: shapes.hours("18:00-06:00") }]
    :road_already_crossed => [Corridor { ..road, route: [shapes.at(0, 0)] + road.route }]
    :road_on_one_side => [Corridor { ..road, route: road.route[..2] }]
    :ringed_and_grazed => [Corridor { ..road, width: 4 * metre }]
    :between_two_roads => [
      Corridor { ..road, name: "{name} lane", route: road.route[..3] },
      Corridor { ..road, route: road.route[2..] },
    ]

    // The flyover is just as near, but is never in the way.
    :ringed | :under_a_road | :beside_a_road => [
      Corridor { ..road, name: "{name} flyover", heights: shapes.heights(101, 200) },
      road,
    ]
  }
}

fn Plot.reason(self, name: Str) -> Reason? {
  match self {
    :open | :road_above | :road_by_night | :road_already_crossed | :road_on_one_side => none
    :ringed | :ringed_and_grazed => :stuck(4, ["{name} road"])
    :between_two_roads => :stuck(4, ["{name} lane", "{name} road"])
    :under_a_road => :heights_close(["{name} road"])
    :beside_a_road => :outline_closes(["{name} road"])
  }
}

// Lays the plots out far apart, and returns the source and what's wrong with it.
fn lay_out(plots: [Plot]) -> (Source, List<Trouble>) {
  var source = Source { areas: [], corridors: [] }, troubles = List<Trouble>()
  for i, plot in plots {
    name = "P{i}"
    placed = plot.area(name)
    source.areas.push(Area { ..placed, outline: moved_east(placed.outline, 10_000 * i) })
    for road in plot.corridors(name) {
      source.corridors.insert(0, Corridor { ..road, route: moved_east(road.route, 10_000 * i) })
    }

    if plot.reason(name) is some(reason) { troubles.push(Trouble { area: name, reason }) }
  }

  (source, troubles)
}

// Returns the size of a file in which every area is a triangle.
fn least_size(areas: [Area]) -> Int {
  packed_file.encode(areas.map(original => Area {
    ..area(original.name, in_metres([(0, 0), (1, 0), (0, 1)])),
    hours: original.hours,
  })).size
}

test "the corner limit names just the areas and corridors that are to blame" (plots: Plots) {
  (source, troubles) = lay_out(plots)
  if troubles.is_empty() {
    expect pack(source, Aircraft { max_corners: 3 }) succeeds
  } else {
    expect pack(source, Aircraft { max_corners: 3 }) fails Refusal.unfit_areas(troubles)
  }
}

test "the byte limit names just what's to blame, and accepts the size that it names" (
  plots: Plots,
) {
  (source, troubles) = lay_out(plots.filter(plot => plot is not :under_a_road | :beside_a_road))
  least = least_size(source.areas)
  size = least + 8 * troubles.size
  expect pack(source, Aircraft { max_bytes: size }).bytes.size == size
  if troubles.is_empty() { return }
  aircraft = Aircraft { max_bytes: each(least, size - 1) }
  expect pack(source, aircraft) fails Refusal.too_large(size, troubles)
}

type NameSize = Int where 1 <= it <= 255
type NameSizes = List<NameSize> where 1 <= it.size <= 6

test "if even triangles don't fit, no fewer areas could go" (sizes: NameSizes, room: u16) {
  areas = List.filled_by(sizes.size, i => area("{i}".repeat(sizes[i]), rectangle(0, 0, 9, 9)))
  max_bytes = 10 + Int(room) % (least_size(areas) - 10)
  _ = pack(Source { areas, corridors: [] }, Aircraft { max_bytes }) catch refusal {
    gone = refusal.troubles().map(trouble => trouble.area)
    expect refusal is :too_large(bytes, _) and bytes == least_size(areas)
    expect pack(
      Source { areas: areas.filter(each_area => not gone.has(each_area.name)), corridors: [] },
      Aircraft { max_bytes },
    ) succeeds

    for choice in 0..1 << areas.size {
      var kept = List<Area>()
      for i, each_area in areas {
        if (choice >> i) & 1 == 1 { kept.push(each_area) }
      }

      expect least_size(kept) > max_bytes or areas.size - kept.size >= gone.size
    }

    return
  }

  panic("it's refused")
}

// Returns the corridors that don't allow this change to an area.
fn closed_by(original: Area, changed: Area, source: Source) -> List<Name> {
  source.corridors.filter(road => not road.allows(original, changed)).map(road => road.name)
}

test "a random source's refusal blames only corridors that the area could close" (seed: u32) {
  var rng = random.new(seed)
  source = shapes.random_source(edit rng)
  troubles = troubles_of(source, Aircraft { max_corners: 3 })
  for original in source.areas {
    raised = Area { ..original, heights: original.heights.rounded_outward() }
    closed_by_heights = closed_by(original, raised, source)
    at_risk = closed_by(
      original,
      Area { ..raised, outline: rectangle(-99_999, -99_999, 99_999, 99_999) },
      source,
    )
    match troubles.first_where(trouble => trouble.area == original.name)?.reason {
      none => expect closed_by_heights.is_empty()
      some(:heights_close(names)) => expect not names.is_empty() and names == closed_by_heights
      some(:outline_closes(names)) | some(:stuck(_, names)) => {
        expect closed_by_heights.is_empty()
        expect not names.is_empty() and names.all(name => at_risk.has(name))
      }
      some(:no_room(_)) => panic("the bytes aren't limited")
    }
  }
}

fn troubles_of(source: Source, aircraft: Aircraft) -> List<Trouble> {
  _ = pack(source, aircraft) catch refusal { return refusal.troubles() }
  []
}

test "a source that needs no change is packed as it is, wherever the corridors run" (seed: u32) {
  var rng = random.new(seed)
  areas = List.filled_by(3, i => area("A{i}", shapes.random_outline(edit rng, 20_000, metre, 30)))
  corridors = List.filled_by(4, i => shapes.random_corridor(edit rng, "C{i}", 50_000))
  aircraft = Aircraft {
    max_corners: areas.map(each_area => each_area.outline.size).max() else panic("there are three"),
    max_bytes: packed_file.encode(areas).size,
  }

  expect pack(Source { areas, corridors }, aircraft).areas == areas
}

// The triangle (0, 0), (300, 0), (0, 150) holds the square, and misses both.
test "a square between two corridors becomes a triangle" {
  corridors = [
    corridor("South", [(-9000, -5), (9000, -5)], 2),
    corridor("North", [(-9000, 160), (9000, 160)], 2),
  ]

  source = Source { areas: [area("A", rectangle(0, 0, 100, 100))], corridors }
  expect pack(source, each(Aircraft { max_corners: 3 }, Aircraft { max_bytes: 68 })) succeeds
}

// A known triangle holds the area, and corridors run beside its base and past its apex.
test "a parallelogram fits between corridors, in at most twice the area that's needed" (seed: u32) {
  var rng = random.new(seed)
  along = shapes.at(20 + rng.below(30), rng.below(21) - 10)
  across = shapes.at(rng.below(21) - 10, 20 + rng.below(30))
  length = 5 + rng.below(50)
  height = 10 + rng.below(50)

  // The apex is at least a tenth higher than the area. One of these units is 13 m or more.
  apex = height + height.ceil_div(10) + rng.below(height)
  sign = [1, -1][rng.below(2)]
  outline = [(0, 0), (length, 0), (length, height), (0, height)]
  roads = [-1, apex + 1].map(y => {
    corridor_along("C{y}", skewed([(-9000, y), (9000, y)], along, across, sign), 2)
  })

  source = Source { areas: [area("A", skewed(outline, along, across, sign))], corridors: roads }
  found = pack(source, Aircraft { max_corners: 3 }).areas[0].outline
  base = (length * apex).ceil_div(apex - height)
  known = skewed([(0, 0), (base, 0), (0, apex)], along, across, sign)
  expect geometry.double_area(found) <= 2 * geometry.double_area(known)
}

fn skewed(points: [(Int, Int)], along: Point, across: Point, sign: Int) -> List<Point> {
  points.map(((x, y)) => Point {
    x: sign * (x * along.x + y * across.x),
    y: sign * (x * along.y + y * across.y),
  })
}

// The search may refuse a source that could fit, so no rule says that these have to. This is a
// record of how well it does. For each seed, a digit says how many corners the source needs beyond
// three for each area, and a dash that it can't be rounded. Lower a digit if the search improves.
const scattered_record =
  "00001000010---01200300010000000000000---0-200020000010001-0010000001000010000000"
    + "000000-01-1-11-00-00000003001111010001-0-000000040000000000200-000-000230000000-"

const boxed_record = "354325364603245333235523512366363341345441504335266234544153262335333361"

fn check_record(source: Source, digit: u8) {
  extra_corners = digit.to_digit(10) else return
  expect pack(source, Aircraft { max_bytes: least_size(source.areas) + 8 * extra_corners }) succeeds
}

test "random sources that have fitted still do" {
  seed = each(0..scattered_record.size)
  var rng = random.new(seed)
  check_record(shapes.random_source(edit rng), scattered_record[seed])
}

test "hemmed-in sources that have fitted still do" {
  seed = each(0..boxed_record.size)
  var rng = random.new(seed)
  check_record(shapes.random_boxed_source(edit rng), boxed_record[seed])
}
