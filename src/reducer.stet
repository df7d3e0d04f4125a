// Keeps a queue of a ring's reductions, to find the allowed one that adds the least ground.
import ./airspace { Name }
import ./clearance { Clearance }
import ./geometry { Point }
import ./growth { Triangle }
import ./reductions { Filling }
import ./ring { Change, Ring, Slot }
import ./vetoes { Vetoes, first_allowed_noting }

// With fewer slots than this for each corner, compacting a ring costs more than it saves.
const max_slots_per_corner = 64

pub type Reducer {
  pub readonly ring: Ring,
  pub readonly style: Style,
  pub readonly is_hindered: Bool = false,  // whether a corridor has ever stopped the cheapest one
  pub readonly cursor: Slot = 0,           // a corner beside the latest change
  offers: Heap<Offer> = Heap(),
  versions: List<Int> = [],  // for each slot, the version of its offer that's up to date
  waiting: Map<Slot, List<Slot>> = Map(),  // for an edge, the corners to try again when it goes
}

// Which reductions may be used. Each style has fewer than the one before, so it tends to add more,
// but to leave more room.
pub table Style | stops_short: Bool | filling: Filling {
  closest       | true              | :in_part
  plain         | false             | :in_part
  blunt         | false             | :whole
}

// What the cheapest of a corner's reductions costs, of those that haven't been ruled out.
data Offer { cost: i128, slot: Slot, version: Int }

fn goes_first(a: Offer, b: Offer) -> Bool { (a.cost, a.slot) < (b.cost, b.slot) }

pub fn Reducer.new(take ring: Ring, style: Style = :closest) -> Reducer {
  var reducer = Reducer { ring, style }
  reducer.offer_every_corner()
  reducer
}

fn Reducer.offer_every_corner(edit self) {
  slots = @ring.slots()
  @cursor = slots[0]
  @offers = Heap()
  @versions = List.filled(@ring.slot_count(), 0)
  @waiting = Map()
  for slot in slots { @renew_offer(slot) }
}

fn Reducer.renew_offer(edit self, slot: Slot) {
  @versions[slot] += 1
  changes = @reductions_at(slot)
  cheapest = changes.first() else return
  @offers.push(Offer { cost: cheapest.cost, slot, version: @versions[slot] }, goes_first)
}

pub fn Reducer.reductions_at(self, slot: Slot) -> List<Change> {
  reductions.starting_at(@ring, slot, @style.filling)
}

// Returns the cheapest reduction that's allowed. This changes the queue, but not the ring.
pub fn Reducer.next_change(edit self, clearance: Clearance) -> Change? {
  loop {
    offer = copy try @offers.peek()
    if not @ring.has(offer.slot) or offer.version != @versions[offer.slot] {
      @offers.pop(goes_first)
      continue
    }

    change = @cheapest_at(offer.slot, clearance)
    if change is some(found) and found.cost <= offer.cost { return change }
    @offers.pop(goes_first)
    if change is some(dearer) {
      @offers.push(Offer { ..offer, cost: dearer.cost }, goes_first)
    }
  }
}

fn Reducer.cheapest_at(edit self, slot: Slot, clearance: Clearance) -> Change? {
  changes = @reductions_at(slot)
  cheapest = try changes.first()
  found = @pick(slot, changes, clearance)
  if found?.cost == cheapest.cost or clearance.allows_adding(cheapest.triangles) { return found }

  @is_hindered = true
  if not @style.stops_short { return found }
  @waiting.get_or_insert(@ring.previous(@ring.previous(slot)), []).push(slot)
  shorter = reductions.stopping_short(@ring, slot, triangle => clearance.allows_adding([triangle]))
  short = @pick(slot, shorter, clearance) else return found
  if found is some(change) and change.cost <= short.cost { found } else { short }
}

// Picks the first change that's allowed. The corner waits for any edge that stops an earlier one.
fn Reducer.pick(edit self, slot: Slot, changes: [Change], clearance: Clearance) -> Change? {
  var vetoes = Vetoes {}
  change = first_allowed_noting(changes, @ring, clearance, edit vetoes)
  for edge in vetoes.edges { @waiting.get_or_insert(edge, []).push(slot) }
  change
}

// The change has to be an allowed one, that was made for the ring as it is now.
pub fn Reducer.apply(edit self, change: Change) {
  var affected = Set<Slot>()
  for edge in @ring.replaced_edges(change) {
    if @waiting.swap_remove(edge) is some(slots) { affected.extend(slots) }
  }

  @ring.apply(change)
  @cursor = change.end

  // A corner's reductions depend on the one before it, and on the few that follow.
  var slot = change.start
  for _ in 1..reductions.max_replaced { slot = @ring.previous(slot) }
  for _ in 0..=reductions.max_replaced + change.points.size {
    affected.add(slot)
    slot = @ring.next(slot)
  }

  for corner in affected {
    if @ring.has(corner) { @renew_offer(corner) }
  }
}

// Gives the ring a whole new outline, as `Ring.regrow` does.
pub fn Reducer.regrow(edit self, kept: Size, triangles: [Triangle], outline: [Point]) {
  @ring.regrow(kept, triangles, outline)
  @offer_every_corner()
}

// Renumbers the slots if most are empty, so that a reducer is cheap to copy however large it began.
// That changes no answer, since the corners keep their order, and the queue only saves time.
pub fn Reducer.compact(edit self) {
  if @ring.slot_count() <= max_slots_per_corner * @ring.size { return }
  cursor = @ring.slots().find(@cursor) else panic("the cursor is at a corner")
  @regrow(@ring.added.size, [], @ring.outline())
  @cursor = cursor
}

// Returns the corridors that rule out any of the reductions that are left.
pub fn Reducer.corridors_in_the_way(self, clearance: Clearance) -> List<Name> {
  var names = Set<Name>()
  for slot in @ring.slots() {
    for change in @reductions_at(slot) {
      names.add_all(clearance.closed_by_adding(change.triangles))
    }
  }

  names.keys().sorted()
}
