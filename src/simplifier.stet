// Takes corners off one area, always by the allowed reduction that adds the least ground.
import ./airspace { Area, Name }
import ./clearance { Clearance }
import ./geometry { Point }
import ./grid
import ./growth { Triangle }
import ./reductions
import ./ring { Change, Ring, Slot }

pub type Simplifier {
  pub readonly area: Area,  // as it was before its outline became the ring
  pub readonly ring: Ring,
  offers: Heap<Offer> = Heap(),
  versions: List<Int>,  // for each slot, the version of its offer that's up to date
  waiting: Map<Slot, List<Slot>> = Map(),  // for an edge, the corners whose reductions it stopped
  cursor: Slot,  // a corner beside the latest change
  checkpoint: Checkpoint? = none,  // set while the ring is squared up for a quote
}

// The ring as it was, and how many triangles it had grown by.
data Checkpoint { outline: List<Point>, added_count: Size }

// The next reduction. Its cost includes any squaring up that it needed.
pub data Quote { change: Change, cost: i128 }

// The cheapest of a corner's reductions that hasn't been ruled out. `rank` is its place among them.
data Offer { cost: i128, slot: Slot, version: Int, rank: Size }

fn goes_first(a: Offer, b: Offer) -> Bool { (a.cost, a.slot) < (b.cost, b.slot) }

pub fn Simplifier.new(take area: Area, take ring: Ring) -> Simplifier {
  var simplifier = Simplifier {
    area,
    versions: List.filled(ring.slot_count(), 0),
    cursor: ring.slots()[0],
    ring,
  }

  for slot in simplifier.ring.slots() { simplifier.renew_offer(slot) }
  simplifier
}

// Returns the cheapest reduction that keeps the outline simple and closes no corridor.
pub fn Simplifier.next_change(edit self, clearance: Clearance) -> Change? {
  loop {
    offer = copy try @offers.peek()
    if not @ring.has(offer.slot) or offer.version != @versions[offer.slot] {
      @offers.pop(goes_first)
      continue
    }

    changes = reductions.starting_at(@ring, offer.slot)
    change = changes[offer.rank]
    if clearance.allows_adding(change.triangles, @area) {
      edge = @ring.find_obstacle(change) else return change
      @waiting.get_or_insert(edge, []).push(offer.slot)
    }

    @offers.pop(goes_first)
    if changes.get(offer.rank + 1) is some(dearer) {
      @offers.push(Offer { ..offer, cost: dearer.cost, rank: offer.rank + 1 }, goes_first)
    }
  }
}

// This is the last resort when `next_change` finds nothing. It goes twice around the outline,
// squaring it up with the corridors, and stops as soon as that allows a reduction.
pub fn Simplifier.force_change(edit self, clearance: Clearance) -> Change? {
  var slot = @cursor
  for _ in 0..2 * @ring.size {
    if @squaring_up(slot, clearance) is some(change) {
      @apply(change)
      if @next_change(clearance) is some(reduction) { return reduction }
    }

    slot = @ring.next(slot)
  }

  none
}

// Says what losing one more corner would cost. `outline` and `added` stay as they are unless the
// quote is accepted, so no area is squared up for a corner that it then keeps.
pub fn Simplifier.quote(edit self, clearance: Clearance) -> Quote? {
  require @checkpoint is none

  if @next_change(clearance) is some(change) { return Quote { change, cost: change.cost } }
  added_count = @ring.added.size
  @checkpoint = Checkpoint { outline: @ring.outline(), added_count }
  change = try @force_change(clearance)
  squaring_cost = @ring.added[added_count..].sum(triangle => triangle.double_area())
  Quote { change, cost: squaring_cost + change.cost }
}

pub fn Simplifier.accept(edit self, quote: Quote) {
  @apply(quote.change)
  @checkpoint = none
}

pub fn Simplifier.outline(self) -> List<Point> { @checkpoint?.outline else @ring.outline() }

// Returns the triangles that the area has grown by.
pub fn Simplifier.added(self) -> [Triangle] {
  @ring.added[..@checkpoint?.added_count else @ring.added.size]
}

// Squares a corner up with the nearest corridor that stops a reduction there.
fn Simplifier.squaring_up(self, slot: Slot, clearance: Clearance) -> Change? {
  direction = try [@ring.previous(slot), slot]
    .filter_map(first => reductions.starting_at(@ring, first).first())
    .flat_map(change => change.triangles)
    .flat_map(triangle => clearance.legs_in_the_way(triangle, @area))
    .map(leg => grid.way_to(leg, @ring.point(slot)))
    .min_by(way => way.length())

  reductions.squaring_up(@ring, slot, direction).first_where(change => {
    clearance.allows_adding(change.triangles, @area) and @ring.find_obstacle(change) is none
  })
}

// Makes the change that `next_change` or `force_change` has just returned.
pub fn Simplifier.apply(edit self, change: Change) {
  var affected = Set<Slot>()
  for edge in @ring.replaced_edges(change) {
    if @waiting.swap_remove(edge) is some(slots) { affected.extend(slots) }
  }

  @ring.apply(change)
  @cursor = change.end

  // A corner's reductions depend on the one before it, and on the few that follow.
  var slot = change.start
  for _ in 1..reductions.max_replaced { slot = @ring.previous(slot) }
  for _ in 0..=reductions.max_replaced + change.points.size {
    affected.add(slot)
    slot = @ring.next(slot)
  }

  for corner in affected {
    if @ring.has(corner) { @renew_offer(corner) }
  }
}

fn Simplifier.renew_offer(edit self, slot: Slot) {
  @versions[slot] += 1
  changes = reductions.starting_at(@ring, slot)
  cheapest = changes.first() else return
  @offers.push(Offer { cost: cheapest.cost, slot, version: @versions[slot], rank: 0 }, goes_first)
}

// Returns the corridors that rule out any of the reductions that are left.
pub fn Simplifier.corridors_in_the_way(self, clearance: Clearance) -> List<Name> {
  var names = Set<Name>()
  for slot in @ring.slots() {
    for change in reductions.starting_at(@ring, slot) {
      names.add_all(clearance.closed_by_adding(change.triangles, @area))
    }
  }

  names.keys().sorted()
}
