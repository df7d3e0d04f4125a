import random
import ./shapes

test "even a very narrow wedge has a point" (seed: u32) {
  var rng = random.new(seed)
  apex = shapes.random_point(edit rng, 10_000_000_000)
  arm = shapes.random_point(edit rng, 1_000_000)
  gap = shapes.random_point(edit rng, each(1_000, 1_000_000))
  first = Edge { from: Point { x: apex.x + arm.x, y: apex.y + arm.y }, to: apex }
  second = Edge { from: apex, to: Point { x: first.from.x + gap.x, y: first.from.y + gap.y } }

  // If the edges are all but in line, the nearest point may be off the map.
  if turn(first.from, apex, second.to).abs() < 10_000_000 { return }
  points = outside_both(first, second, Vector.of(apex))
  expect not points.is_empty() and points.all(point => point.is_whole())
}
