import random
import ./shapes { at }

// Any two edges of this small grid cross at a multiple of 1/840 of the way along both.
const steps = 840

// Walks around the outline, and says whether it ever comes back to a place before the end.
fn visits_a_place_twice(outline: [Point]) -> Bool {
  var seen = Set<(Int, Int)>()
  for i, from in outline {
    to = outline[(i + 1) % outline.size]
    for step in 0..steps {
      seen.add((from.x * (steps - step) + to.x * step, from.y * (steps - step) + to.y * step))
    }
  }

  seen.size < steps * outline.size
}

type Small = Int where 0 <= it <= 2
type Corners = List<(Small, Small)> where 3 <= it.size <= 7

test "an outline clashes if a walk around it visits a place twice" (corners: Corners) {
  outline = corners.map(((x, y)) => at(x, y))
  expect (find_clash(outline) is not none) == visits_a_place_twice(outline)
}

test "an outline runs counterclockwise if its area is positive" (seed: u32) {
  var rng = random.new(seed)
  outline = shapes.random_outline(edit rng, each(2, 1000), 1, 20)
  expect geometry.double_area(outline) > 0
  expect runs_counterclockwise(outline) and not runs_counterclockwise(outline.reversed())
}
