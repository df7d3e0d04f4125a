import random
import ./airspace { Area }
import ./corridors { Corridor }
import ./geometry { double_area, metre }
import ./growth
import ./shapes { corridor, in_metres, is_simple, rectangle }

fn wrapped(outline: [Point], corners: Int, all: [Corridor] = []) -> Wrap? {
  clearance = shapes.clearance_of(shapes.area("A", copy outline), all)
  Wrapper(outline, clearance).smallest(corners, clearance)
}

const notched = in_metres([(0, 0), (50, 10), (100, 0), (100, 100), (0, 100)])

test "a notch is filled, unless a corridor is in it" {
  expect wrapped(notched, 4)?.outline.sorted() == rectangle(0, 0, 100, 100).sorted()
  expect wrapped(notched, 4, [corridor("C", [(50, 5), (50, -900)], 2)]) is none
}

test "a triangle lies along the corridor that it has to keep clear of" {
  kite = in_metres([(0, 900), (450, 0), (900, 900), (600, 950)])
  wrap = wrapped(kite, 3, [corridor("C", [(-5000, 981), (5000, 981)], 60)])
  expect wrap?.outline.sorted() == in_metres([(-25, 950), (450, 0), (925, 950)])
}

test "any wrap is whole, simple and clear, and has grown by just its triangles" (seed: u32) {
  var rng = random.new(seed)
  reach = each(10, 1000, 500_000_000) * metre
  outline = shapes.random_outline(edit rng, reach, metre, 40)
  area = shapes.area("A", outline)
  all = List.filled_by(rng.below(3), i => Corridor {
    ..shapes.random_corridor(edit rng, "C{i}", 2 * reach),
    heights: area.heights,
  })

  corners = 3 + rng.below(3)
  wrap = wrapped(outline, corners, all) else return
  expect wrap.outline.size == corners and wrap.outline.all(corner => corner.is_whole())
  expect is_simple(wrap.outline) and double_area(wrap.outline) > 0
  expect growth.is_grown_by(outline, wrap.added, wrap.outline)
  expect all.all(road => road.allows(area, Area { ..area, outline: wrap.outline }))
}
