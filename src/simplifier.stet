// Takes corners off one area, always by the allowed reduction that adds the least ground.
import ./airspace { Area, Name }
import ./clearance { Clearance }
import ./geometry { Point }
import ./grid
import ./growth { Triangle }
import ./reductions { Filling }
import ./ring { Change, Ring, Slot }
import ./rounding
import ./vetoes { Vetoes, first_allowed, first_allowed_noting }
import ./wrapping { Wrap, Wrapper }

// Wrapping is for outlines of up to this many corners. With more, reductions do about as well.
const max_wrapped = 5

// What's wrapped is the ring as it was at this size, which is quick and loses little.
const rough_size = 32

pub type Simplifier {
  pub readonly area: Area,  // as it was before its outline became the ring
  pub readonly clearance: Clearance,
  pub readonly ring: Ring,
  style: Style,
  is_hindered: Bool = false,  // whether a corridor has ever stopped the cheapest reduction
  rough: Rough? = none,
  offers: Heap<Offer> = Heap(),
  versions: List<Int>,  // for each slot, the version of its offer that's up to date
  waiting: Map<Slot, List<Slot>> = Map(),  // for an edge, the corners to try again when it goes
  cursor: Slot,  // a corner beside the latest change
  checkpoint: Checkpoint? = none,  // set while the ring has been changed for a quote
}
  claim every method { @area == old @area }

// The ring as it was, and the triangles that it had grown by.
data Checkpoint { outline: List<Point>, added: List<Triangle> }

// A way to lose the next corner. Its cost includes any squaring up or starting over that it needed.
pub data Quote { step: Step, cost: i128 }
pub type Step = change(Change) | wrap(Wrap)

// An earlier outline, and how many of the ring's triangles it had grown by.
data Rough { outline: List<Point>, added_count: Size, wrapper: Wrapper? = none }

// Which reductions a search may use. Each style has fewer than the one before, so it tends to add
// more, but to leave more room.
pub table Style | stops_short: Bool | filling: Filling {
  closest       | true              | :in_part
  plain         | false             | :in_part
  blunt         | false             | :whole
}

// What the cheapest of a corner's reductions costs, of those that haven't been ruled out.
data Offer { cost: i128, slot: Slot, version: Int }

fn goes_first(a: Offer, b: Offer) -> Bool { (a.cost, a.slot) < (b.cost, b.slot) }

pub fn Simplifier.new(
  take area: Area,
  take clearance: Clearance,
  take ring: Ring,
  style: Style = :closest,
) -> Simplifier {
  var simplifier = Simplifier {
    area,
    clearance,
    style,
    versions: List.filled(ring.slot_count(), 0),
    cursor: ring.slots()[0],
    ring,
  }

  for slot in simplifier.ring.slots() { simplifier.renew_offer(slot) }
  simplifier.keep_rough_outline()
  simplifier
}

// Returns the cheapest reduction that keeps the outline simple and closes no corridor.
pub fn Simplifier.next_change(edit self) -> Change? {
  loop {
    offer = copy try @offers.peek()
    if not @ring.has(offer.slot) or offer.version != @versions[offer.slot] {
      @offers.pop(goes_first)
      continue
    }

    change = @cheapest_at(offer.slot)
    if change is some(found) and found.cost <= offer.cost { return change }
    @offers.pop(goes_first)
    if change is some(dearer) {
      @offers.push(Offer { ..offer, cost: dearer.cost }, goes_first)
    }
  }
}

fn Simplifier.cheapest_at(edit self, slot: Slot) -> Change? {
  changes = @reductions_at(slot)
  cheapest = try changes.first()
  found = @pick(slot, changes)
  if found?.cost == cheapest.cost or @clearance.allows_adding(cheapest.triangles) { return found }

  @is_hindered = true
  if not @style.stops_short { return found }
  @waiting.get_or_insert(@ring.previous(@ring.previous(slot)), []).push(slot)
  shorter = reductions.stopping_short(@ring, slot, triangle => @clearance.allows_adding([triangle]))
  short = @pick(slot, shorter) else return found
  if found is some(change) and change.cost <= short.cost { found } else { short }
}

// Picks the first change that's allowed. The corner waits for any edge that stops an earlier one.
fn Simplifier.pick(edit self, slot: Slot, changes: [Change]) -> Change? {
  var vetoes = Vetoes {}
  change = first_allowed_noting(changes, @ring, @clearance, edit vetoes)
  for edge in vetoes.edges { @waiting.get_or_insert(edge, []).push(slot) }
  change
}

fn Simplifier.reductions_at(self, slot: Slot) -> List<Change> {
  reductions.starting_at(@ring, slot, @style.filling)
}

// This is the last resort when `next_change` finds nothing. It may change the ring, but not its
// number of corners.
pub fn Simplifier.force_change(edit self) -> Change? { @get_past_corridors() else @start_over() }

// Squares the outline up or makes a long triangle of it, whichever adds less.
fn Simplifier.get_past_corridors(edit self) -> Change? {
  long = first_allowed(reductions.long_triangles(@ring), @ring, @clearance) else return @square_up()
  var squared = copy self
  change = squared.square_up() else return long
  if squared.area_after(change) > @area_after(long) { return long }
  @take_over(squared)
  change
}

fn Simplifier.area_after(self, change: Change) -> i128 {
  geometry.double_area(@ring.outline()) + change.cost
}

// Carries on from where another search of the same area has got to.
fn Simplifier.take_over(edit self, take other: Simplifier) {
  self = Simplifier { ..other, area: @area, checkpoint: @checkpoint }
}

// Goes twice around the outline, squaring it up with the corridors, and stops as soon as that
// allows a reduction.
fn Simplifier.square_up(edit self) -> Change? {
  var slot = @cursor
  for _ in 0..2 * @ring.size {
    if @squaring_up(slot) is some(change) {
      @apply(change)
      if @next_change() is some(reduction) { return reduction }
    }

    slot = @ring.next(slot)
  }

  none
}

// Cheap changes can lead to a dead end. So this simplifies the area afresh, in the next style,
// and takes that outline if it can lose the corner, and its area then beats any that's given.
fn Simplifier.start_over(edit self, to_beat: i128? = none) -> Change? {
  style = try Style.all.get(Int(@style) + 1)
  ring = rounding.round_outward(@area.outline, @clearance) catch _ {
    panic("it was rounded before")
  }

  var fresh = Simplifier(@area, @clearance, ring, style)
  loop {
    change = try (fresh.next_change() else fresh.force_change())
    if fresh.ring.size == @ring.size {
      if to_beat is some(most) and fresh.area_after(change) >= most { return none }
      @take_over(fresh)
      return change
    }

    fresh.apply(change)
  }
}

// Says what losing one more corner would cost. `outline` and `added` stay as they are unless the
// quote is accepted, so no area is changed for a corner that it then keeps.
pub fn Simplifier.quote(edit self) -> Quote? {
  require @checkpoint is none

  if @ring.size == 3 { return none }
  best = @cheapest_step()
  if best is some(quote) and not @is_wasteful(quote) { return best }
  outline = @ring.outline()
  area_before = geometry.double_area(outline)
  @checkpoint = Checkpoint { outline, added: @ring.added }
  change = match best {
    some(wasteful) => @start_over(area_before + wasteful.cost) else return best
    none => try @force_change()
  }

  Quote { step: :change(change), cost: @area_after(change) - area_before }
}

fn Simplifier.cheapest_step(edit self) -> Quote? {
  next = @next_change().map(change => Quote { step: :change(change), cost: change.cost })
  wrap = @wrapped() else return next
  cost = geometry.double_area(wrap.outline) - geometry.double_area(@ring.outline())
  if next is some(quote) and quote.cost <= cost { next } else { Quote { step: :wrap(wrap), cost } }
}

// A step that would double the area, with corridors about, is nearly as bad as a dead end.
fn Simplifier.is_wasteful(self, quote: Quote) -> Bool {
  @is_hindered and @rough is some(rough) and quote.cost > geometry.double_area(rough.outline)
}

pub fn Simplifier.accept(edit self, quote: Quote) {
  match quote.step {
    :change(change) => @apply(change)
    :wrap(wrap) => @apply_wrap(wrap)
  }

  @checkpoint = none
}

// Once a corridor has been in the way, the corners that are left may be badly placed for losing
// another. So this goes back to the rough outline, and puts the new sides around that.
fn Simplifier.wrapped(edit self) -> Wrap? {
  if not @is_hindered or @ring.size - 1 > max_wrapped { return none }
  edit rough = @rough else return none
  if rough.wrapper is none { rough.wrapper = Wrapper(rough.outline, @clearance) }
  wrapper = try rough.wrapper
  wrapper.smallest(@ring.size - 1, @clearance)
}

fn Simplifier.apply_wrap(edit self, wrap: Wrap) {
  rough = @rough.take() else panic("only the rough outline is wrapped")
  @ring.regrow(rough.added_count, wrap.added, wrap.outline)
  @take_over(Simplifier {
    ..Simplifier(@area, @clearance, @ring, @style),
    is_hindered: true,
    rough,
  })
}

fn Simplifier.keep_rough_outline(edit self) {
  if @rough is none and @ring.size <= rough_size {
    @rough = Rough { outline: @ring.outline(), added_count: @ring.added.size }
  }
}

pub fn Simplifier.outline(self) -> List<Point> { @checkpoint?.outline else @ring.outline() }

// Returns the triangles that the area has grown by.
pub fn Simplifier.added(self) -> [Triangle] {
  if @checkpoint is some(checkpoint) { checkpoint.added } else { @ring.added }
}

// Squares a corner up with the nearest corridor that stops a reduction there.
fn Simplifier.squaring_up(self, slot: Slot) -> Change? {
  direction = try [@ring.previous(slot), slot]
    .filter_map(first => @reductions_at(first).first())
    .flat_map(change => change.triangles)
    .flat_map(triangle => @clearance.legs_in_the_way(triangle))
    .map(leg => grid.way_to(leg, @ring.point(slot)))
    .min_by(way => way.length())

  first_allowed(reductions.squaring_up(@ring, slot, direction), @ring, @clearance)
}

// Makes the change that `next_change` or `force_change` has just returned.
pub fn Simplifier.apply(edit self, change: Change) {
  var affected = Set<Slot>()
  for edge in @ring.replaced_edges(change) {
    if @waiting.swap_remove(edge) is some(slots) { affected.extend(slots) }
  }

  @ring.apply(change)
  @cursor = change.end
  @keep_rough_outline()

  // A corner's reductions depend on the one before it, and on the few that follow.
  var slot = change.start
  for _ in 1..reductions.max_replaced { slot = @ring.previous(slot) }
  for _ in 0..=reductions.max_replaced + change.points.size {
    affected.add(slot)
    slot = @ring.next(slot)
  }

  for corner in affected {
    if @ring.has(corner) { @renew_offer(corner) }
  }
}

fn Simplifier.renew_offer(edit self, slot: Slot) {
  @versions[slot] += 1
  changes = @reductions_at(slot)
  cheapest = changes.first() else return
  @offers.push(Offer { cost: cheapest.cost, slot, version: @versions[slot] }, goes_first)
}

// Returns the corridors that rule out any of the reductions that are left.
pub fn Simplifier.corridors_in_the_way(self) -> List<Name> {
  var names = Set<Name>()
  for slot in @ring.slots() {
    for change in @reductions_at(slot) {
      names.add_all(@clearance.closed_by_adding(change.triangles))
    }
  }

  names.keys().sorted()
}
