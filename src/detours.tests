// Rule 5 beside corridors: what an area gains when they rule out its cheapest changes.
import ./corridors { Corridor }
import ./geometry { Point, double_area }
import ./packer { pack }
import ./safety { Limits }
import ./shapes { area, corridor, in_metres, turned }
import ./source { Source }

const square_metre = 2_000_000  // as `double_area` measures it

// Returns a source with one area, and a corridor that's 60 m wide along each route.
fn site(outline: [Point], routes: [List<Point>], angle: F64 = 0.0) -> Source {
  Source {
    areas: [area("A", turned(outline, angle))],
    corridors: List.filled_by(routes.size, i => Corridor {
      ..corridor("C{i}", [(0, 0), (1, 0)], 60),
      route: turned(routes[i], angle),
    }),
  }
}

fn gain(source: Source, max_corners: Int) -> i128 {
  packed = pack(source, Limits { max_corners }).areas[0]
  double_area(packed.outline) - double_area(source.areas[0].outline)
}

test "an octagon by two corridors gains at most twice what its bounding square would" {
  east_half = in_metres([(566, -566), (800, 0), (566, 566), (0, 800)])
  octagon = east_half + east_half.map(corner => Point { x: -corner.x, y: -corner.y })
  routes = [in_metres([(-3000, -900), (3000, -900)]), in_metres([(-1000, -3000), (-1000, 3000)])]
  expect gain(site(octagon, routes, 0.1 * F64(each(0..63))), 4) <= 2 * 748_800 * square_metre
}
