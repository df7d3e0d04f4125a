import random
import ./shapes { at, in_metres, is_simple, random_outline, random_point }

test "a notch can be filled, but a corner can't be cut" {
  var ring = Ring.of(in_metres([(0, 0), (4, 0), (4, 4), (2, 3), (0, 4)]))
  expect ring.change(1, 1, []) is none

  fill = ring.change(3, 1, []) else panic("that's a notch")
  expect fill.cost == 2 * shapes.square_metre
  ring.apply(fill)
  expect ring.outline() == shapes.rectangle(0, 0, 4, 4)
}

test "a change can't reach across the outline" {
  hook = Ring.of(in_metres([(0, 0), (9, 0), (9, 2), (2, 2), (2, 4), (9, 4), (9, 6), (0, 6)]))
  expect hook.find_clash(hook.change(2, 1, [at(9, 3)]) else panic("that's outward")) is none
  expect hook.find_clash(hook.change(2, 1, [at(9, 4)]) else panic("that's outward")) is not none
}

test "whatever changes are tried, the outline stays simple and grows by their cost" (seed: u32) {
  var rng = random.new(seed)
  source = random_outline(edit rng, 6000, 1000, 20)
  var ring = Ring.of(source)
  for _ in 0..200 {
    count = 1 + rng.below(3)
    points = List.filled_by(rng.below(count + 1), _ => random_point(edit rng, 9))
    first = ring.slots()[rng.below(ring.size)]
    change = ring.change(first, count, points.map(point => at(point.x, point.y))) else continue
    if ring.find_clash(change) is not none { continue }

    area_before = geometry.double_area(ring.outline())
    ring.apply(change)
    expect is_simple(ring.outline()) and ring.size == ring.outline().size
    expect geometry.double_area(ring.outline()) == area_before + change.cost
    expect ring.double_area == area_before + change.cost
  }

  expect growth.is_grown_by(source, ring.added, ring.outline())
}
