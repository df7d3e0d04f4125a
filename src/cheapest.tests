// Rule 5: what it costs to lose a corner, judged without the program's own list of changes.
import ./geometry { Point, double_area }
import ./packer { pack }
import ./safety { Limits }
import ./shapes { area, in_metres }
import ./source { Source }

fn without_one_corner(outline: [Point]) -> List<Point> {
  source = Source { areas: [area("A", copy outline)], corridors: [] }
  pack(source, Limits { max_corners: outline.size - 1 }).areas[0].outline
}

test "a small step beside a long edge costs little" {
  stepped = in_metres([(-9000, 0), (0, 0), (0, -10), (900, -910), (900, 5000), (-9000, 5000)])
  mirrored = stepped.map(corner => Point { ..corner, x: -corner.x }).reversed()
  outline = each(stepped, mirrored)
  expect double_area(without_one_corner(outline)) - double_area(outline) == 50 * 2_000_000
}
