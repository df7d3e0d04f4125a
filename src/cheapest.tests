// Rule 5: what it costs to lose a corner, judged without the program's own list of changes.
import random
import ./geometry { Edge, Point, double_area, metre, turn }
import ./packer { pack }
import ./safety { Aircraft }
import ./shapes { area, in_metres }
import ./source { Source }

fn without_one_corner(outline: [Point]) -> List<Point> {
  source = Source { areas: [area("A", copy outline)], corridors: [] }
  pack(source, Aircraft { max_corners: outline.size - 1 }).areas[0].outline
}

test "a small step beside a long edge costs little" {
  stepped = in_metres([(-9000, 0), (0, 0), (0, -10), (900, -910), (900, 5000), (-9000, 5000)])
  mirrored = stepped.map(corner => Point { ..corner, x: -corner.x }).reversed()
  outline = each(stepped, mirrored)
  expect double_area(without_one_corner(outline)) - double_area(outline) == 50 * shapes.square_metre
}

const kilometre = 1000 * metre

// Returns the least area of any outline that holds this one, and has one point of the kilometre
// grid in place of two of its corners.
fn least_on_the_grid(outline: [Point]) -> i128? {
  var best: i128? = none
  for first in 0..outline.size {
    kept = List.filled_by(outline.size - 2, i => outline[(first + 2 + i) % outline.size])
    for x in -12..=12 {
      for y in -12..=12 {
        point = Point { x: x * kilometre, y: y * kilometre }
        changed = kept + [point]
        size = double_area(changed)
        if size < double_area(outline) or (best is some(least) and size >= least) { continue }
        if shapes.is_simple(changed) and holds(changed, point, outline) { best = size }
      }
    }
  }

  best
}

// An old edge can only leave the new outline by crossing it, or at the new corner or its own ends.
fn holds(changed: [Point], new_corner: Point, outline: [Point]) -> Bool {
  geometry.edges(outline).all(edge => {
    stop = if edge.has(new_corner) { new_corner } else { edge.from }
    not geometry.edges(changed).any(other => separates(edge, other) and separates(other, edge))
      and geometry.covers(changed, halfway(edge.from, stop))
      and geometry.covers(changed, halfway(stop, edge.to))
  })
}

fn separates(line: Edge, other: Edge) -> Bool {
  turn(line.from, line.to, other.from).sign() * turn(line.from, line.to, other.to).sign() < 0
}

fn halfway(a: Point, b: Point) -> Point { Point { x: (a.x + b.x) / 2, y: (a.y + b.y) / 2 } }

// Areas on the grid differ by half a square kilometre or more, and rounding a corner to whole
// metres adds far less than that.
test "no point on a coarse grid could replace two corners for less" (seed: u32) {
  var rng = random.new(seed)
  outline = shapes.random_outline(edit rng, 6 * kilometre, kilometre, 4 + rng.below(20))
  least = least_on_the_grid(outline) else return
  expect double_area(without_one_corner(outline)) < least + i128(kilometre) * kilometre
}
