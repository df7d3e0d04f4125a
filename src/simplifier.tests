import random
import ./shapes { clearance_of, random_boxed_source }

test "a quote changes nothing until it's accepted, and then adds just what it said" (seed: u32) {
  var rng = random.new(seed)
  source = random_boxed_source(edit rng)
  area = source.areas[0]
  clearance = clearance_of(area, source.corridors)
  var simplifier = Simplifier(area, clearance, rounding.round_outward(area.outline, clearance))
  loop {
    before = simplifier.outline()
    found = simplifier.quote()
    expect simplifier.outline() == before
    quote = found else break

    simplifier.accept(quote)
    after = simplifier.outline()
    expect after.size == before.size - 1
    expect geometry.double_area(after) == geometry.double_area(before) + quote.cost
    expect growth.is_grown_by(area.outline, simplifier.added(), after)
  }

  // C0 runs around this area. A long spike may reach its neighbours' corridors too.
  expect simplifier.corner_count() == 3 or simplifier.corridors_in_the_way().has("C0")
}
