import random
import ./shapes { random_area, random_corridor }

test "the quick answers are those of the plain rule" (seed: u32) {
  var rng = random.new(seed)
  areas = List.filled_by(2, i => random_area(edit rng, "A{i}", 100_000))
  all = List.filled_by(rng.below(6), i => random_corridor(edit rng, "C{i}", 100_000))
  new = random_area(edit rng, "New", 100_000)

  clearance = Clearance.of(all, areas)
  expect clearance.closed_by(new.outline, new.heights, new.hours)
    == all.filter(corridor => not corridor.stays_open(areas, [new])).map(corridor => corridor.name)
  expect clearance.already_closed()
    == all.filter(corridor => not corridor.stays_open([], areas)).map(corridor => corridor.name)
}
