// Rule 5 beside corridors: what an area gains when they rule out its cheapest changes.
import math { tau }
import random
import ./geometry { Bounds, Point, double_area, metre }
import ./packer { pack }
import ./safety { Aircraft }
import ./shapes { area, corridor_along, in_metres, polar, rectangle, square_metre, turned }
import ./source { Source }

// Returns a source with one area, and a corridor that's 60 m wide along each route.
fn site(outline: [Point], routes: [List<Point>], angle: F64 = 0.0) -> Source {
  Source {
    areas: [area("A", turned(outline, angle))],
    corridors: List.filled_by(
      routes.size,
      i => corridor_along("C{i}", turned(routes[i], angle), 60),
    ),
  }
}

fn gain(source: Source, max_corners: Int) -> i128 {
  packed = pack(source, Aircraft { max_corners }).areas[0]
  double_area(packed.outline) - double_area(source.areas[0].outline)
}

test "an octagon by two corridors gains at most twice what its bounding square would" {
  east_half = in_metres([(566, -566), (800, 0), (566, 566), (0, 800)])
  octagon = east_half + east_half.map(corner => Point { x: -corner.x, y: -corner.y })
  routes = [in_metres([(-3000, -900), (3000, -900)]), in_metres([(-1000, -3000), (-1000, 3000)])]
  expect gain(site(octagon, routes, 0.1 * F64(each(0..63))), 4) <= 2 * 748_800 * square_metre
}

// Returns a round or rough outline that reaches up to a kilometre from the origin.
fn random_site(edit rng: random.Rng) -> List<Point> {
  corners = 5 + rng.below(30)
  roughness = 0.2 * F64(rng.below(3))
  List.filled_by(corners, i => {
    polar(1000.0 * (1.0 - roughness * rng.float()), tau * F64(i) / F64(corners))
  })
}

// Returns a straight route on that side of the outline, whose corridor is 5 to 300 m from it.
fn passing_by(edit rng: random.Rng, outline: [Point], side: F64) -> List<Point> {
  east = Bounds.around(turned(outline, -side)).east / metre + 36 + rng.below(295)
  turned(in_metres([(east, -5000), (east, 5000)]), side)
}

fn box_area(outline: [Point]) -> i128 {
  box = Bounds.around(outline)
  2 * i128(box.east - box.west) * (box.north - box.south)
}

// The box fits beside both corridors, and a triangle of twice its area fits beside either.
test "at any angle, an area gains at most twice what a shape that plainly fits would" (seed: u32) {
  var rng = random.new(seed)
  outline = random_site(edit rng)
  routes = [0.0, tau / 4.0].map(side => passing_by(edit rng, outline, side))
  angle = tau * rng.float()
  expect gain(site(outline, routes, angle), 4) <= 2 * (box_area(outline) - double_area(outline))
  expect gain(site(outline, routes[..1], angle), 3)
    <= 2 * (2 * box_area(outline) - double_area(outline))
}

// Whatever fits inside the ring fits without it too, so a refusal counts as a miss.
test "forbidding more seldom halves what an area gains" {
  max_corners = each(3, 4, 5)
  var rng = random.new(max_corners), misses = 0
  ring = rectangle(-5000, -5000, 5000, 5000)
  for _ in 0..200 {
    outline = random_site(edit rng)
    routes = List.filled_by(1 + rng.below(3), _ => passing_by(edit rng, outline, tau * rng.float()))
    ringed = gain(site(outline, routes + [ring + [ring[0]]]), max_corners) catch _ { continue }
    is_good = (gain(site(outline, routes), max_corners) < 2 * ringed) catch _ { false }
    if not is_good { misses += 1 }
  }

  expect misses <= 1
}

// The camp's northern peak can go, by extending its sides to an edge that runs beside a corridor.
// Its southern tip may have a bay with another corridor in it, so it can't be made convex.
test "a corner that's cheap beside a corridor goes before another area's dearer one" (seed: u32) {
  var rng = random.new(seed)
  peak = 150 + rng.below(600)
  rise = 10 + rng.below(90)
  var outline = in_metres([(900, 900), (peak, 900 + rise), (0, 900)])
  north = 900 + rise + 34 + rng.below(20)
  var routes = [in_metres([(-5000, north), (5000, north)])].map(route => route)
  if each(false, true) {
    outline.extend(in_metres([(300, 300), (450, 600), (600, 300)]))
    routes.push(in_metres([(450, 500), (450, -5000)]))
  } else {
    outline.push(shapes.at(450, 0))
  }

  // Rounding adds less than 2 m all around, and the farm's notch holds more than that too.
  dearer = 450 * rise + rise * rise / 2 + 7000
  depth = dearer.ceil_div(1000)
  farm = in_metres([(0, 0), (1000, depth), (2000, 0), (1000, 3000)])
  var source = site(outline, routes, tau * rng.float())
  source.areas.push(area("Farm", shapes.moved_east(farm, 90_000)))

  all = pack(source, Aircraft {})
  max_bytes = all.bytes.size - 8 * (all.areas[0].outline.size - outline.size + 1)
  expect pack(source, Aircraft { max_bytes }).areas[1] == source.areas[1]
}

// The cheapest changes lead to a corner that costs 75 km², and no convex outline is clear.
test "an area with a corridor in its bay starts over before it takes a wasteful change" {
  north = in_metres([(200, 0), (700, 700), (0, 880), (-680, 680)])
  south = in_metres([(-990, 0), (-640, -640), (0, -900), (700, -700)])
  routes = [[(700, 0), (5000, 0)], [(-870, 3090), (-1430, -2880)], [(-2890, -1320), (3080, -780)]]
  source = site(north + south, routes.map(route => in_metres(route)))
  expect gain(source, 5) <= 900_000 * square_metre
}

// The convex outline that's found here is kilometres long.
test "a small area in the angle between two corridors starts over before it takes a wasteful wrap" {
  outline = shapes.in_millimetres([
    (501_225, 9268),
    (483_592, 4801),
    (485_334, -3146),
    (492_360, -15_339),
    (494_120, -16_060),
    (498_742, -16_289),
    (504_763, -12_019),
  ])

  south = shapes.in_millimetres([(492_879, -74_415), (573_306, 14_644)])
  east = shapes.in_millimetres([(553_266, -45_117), (514_199, 68_346)])
  expect gain(site(outline, [south, east]), 3) <= 1300 * square_metre
}
