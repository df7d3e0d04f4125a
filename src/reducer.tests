import math { tau }
import random
import ./growth
import ./rounding
import ./shapes { clearance_of, corridor, in_metres, is_simple, random_area, random_corridor }
import ./geometry

// Returns what the first of the changes that's allowed adds, judged by the outline that it leaves.
fn first_cost(changes: [Change], ring: Ring, clearance: Clearance) -> i128? {
  for change in changes {
    var changed = copy ring
    changed.apply(change)
    outline = changed.outline()
    if is_simple(outline) and clearance.closed_by(outline).is_empty() {
      return geometry.double_area(outline) - geometry.double_area(ring.outline())
    }
  }

  none
}

// The plain way: try every reduction of every corner. Returns the least cost, and what it would be
// if stopping short never cost less than the reduction that was stopped, as by luck in rounding it
// can. The search only finds those when it comes to that reduction.
fn least_costs(ring: Ring, clearance: Clearance) -> (i128?, i128?) {
  var costs = List<(i128, i128)>()
  for slot in ring.slots() {
    changes = reductions.starting_at(ring, slot)
    cheapest = changes.first() else continue
    if first_cost(changes, ring, clearance) is some(cost) { costs.push((cost, cost)) }
    if clearance.allows_adding(cheapest.triangles) { continue }
    shorter = reductions.stopping_short(ring, slot, triangle => clearance.allows_adding([triangle]))
    if first_cost(shorter, ring, clearance) is some(cost) {
      costs.push((cost, max(cost, cheapest.cost)))
    }
  }

  (costs.map(pair => pair.0).min(), costs.map(pair => pair.1).min())
}

test "each change is the cheapest that's allowed" (seed: u32) {
  var rng = random.new(seed)
  reach = [20_000, 1_000_000][rng.below(2)]
  area = random_area(edit rng, "A", reach)
  clearance = clearance_of(area, List.filled_by(6, i => random_corridor(edit rng, "C{i}", reach)))
  var reducer = Reducer(rounding.round_outward(area.outline, clearance) catch _ { return })
  loop {
    costs = least_costs(reducer.ring, clearance)
    next = reducer.next_change(clearance) else {
      expect costs == (none, none)
      break
    }

    expect costs is (some(least), some(most)) and least <= next.cost <= most
    reducer.apply(next)
  }
}

test "with no corridor near, any outline becomes a triangle" (seed: u32) {
  var rng = random.new(seed)
  area = random_area(edit rng, "A", each(500, 3_000, 20_000, 100_000_000))
  clearance = clearance_of(area, [])
  var reducer = Reducer(rounding.round_outward(area.outline, clearance))
  loop { reducer.apply(reducer.next_change(clearance) else break) }

  expect reducer.ring.size == 3
  expect growth.is_grown_by(area.outline, reducer.ring.added, reducer.ring.outline())
}

test "a dearer notch is filled if a corridor is in the cheap one" {
  area = shapes.area("A", in_metres([(0, 0), (50, 20), (100, 0), (100, 100), (50, 90), (0, 100)]))
  open_sky = clearance_of(area, [])
  busy = clearance_of(area, [corridor("C", [(50, 95), (50, 200)], 2)])
  var free = Reducer(Ring.of(area.outline)), hemmed_in = copy free
  expect free.next_change(open_sky)?.cost == 500 * shapes.square_metre
  expect hemmed_in.next_change(busy)?.cost == 1000 * shapes.square_metre
  expect hemmed_in.corridors_in_the_way(busy) == ["C"]
}

test "compacting changes no answer" (seed: u32) {
  var rng = random.new(seed)
  outline = List.filled_by(300, i => {
    shapes.polar(1000.0 - 300.0 * rng.float(), tau * F64(i) / 300.0)
  })

  area = shapes.area("A", outline)
  all = List.filled_by(6, i => random_corridor(edit rng, "C{i}", 2_000_000))
  clearance = clearance_of(area, all)
  var loose = Reducer(rounding.round_outward(outline, clearance) catch _ { return })
  var compacted = copy loose
  while loose.next_change(clearance) is some(change) {
    loose.apply(change)
    compacted.apply(compacted.next_change(clearance) else panic("it has the same change"))
    compacted.compact()
    expect compacted.ring.outline() == loose.ring.outline()
    expect compacted.ring.point(compacted.cursor) == loose.ring.point(loose.cursor)
    expect compacted.is_hindered == loose.is_hindered
  }

  expect compacted.next_change(clearance) is none and compacted.ring.added == loose.ring.added
  expect compacted.ring.slot_count() <= max_slots_per_corner * compacted.ring.size
}
