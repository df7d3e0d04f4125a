// Takes corners off one area, always by the allowed reduction that adds the least ground.
import ./airspace { Area, Name }
import ./clearance { Clearance }
import ./geometry { Point }
import ./grid
import ./growth { Triangle }
import ./reducer { Reducer, Style }
import ./reductions
import ./ring { Change, Ring, Slot }
import ./rounding
import ./vetoes { first_allowed }
import ./wrapping { Rough, Wrap }

pub type Simplifier {
  pub readonly area: Area,  // as it was before its outline became the ring
  pub readonly clearance: Clearance,
  reducer: Reducer,
  rough: Rough? = none,
  checkpoint: Checkpoint? = none,  // set while the ring has been changed for a quote
}
  claim every method { @area == old @area }

// The ring as it was, and the triangles that it had grown by.
data Checkpoint { outline: List<Point>, added: List<Triangle> }

// A way to lose the next corner. Its cost includes any squaring up or starting over that it needed.
pub data Quote { step: Step, cost: i128 }
pub type Step = change(Change) | wrap(Wrap)

pub fn Simplifier.new(
  take area: Area,
  take clearance: Clearance,
  take ring: Ring,
  style: Style = :closest,
) -> Simplifier {
  var simplifier = Simplifier { area, clearance, reducer: Reducer(ring, style) }
  simplifier.keep_rough_outline()
  simplifier
}

// This is the last resort when `next_change` finds nothing. It may change the ring, but not its
// number of corners.
fn Simplifier.force_change(edit self) -> Change? { @get_past_corridors() else @start_over() }

// Squares the outline up or makes a long triangle of it, whichever adds less.
fn Simplifier.get_past_corridors(edit self) -> Change? {
  long = first_allowed(reductions.long_triangles(@reducer.ring), @reducer.ring, @clearance)
    else return @square_up()
  var squared = copy self
  change = squared.square_up() else return long
  if squared.area_after(change) > @area_after(long) { return long }
  @take_over(squared)
  change
}

fn Simplifier.area_after(self, change: Change) -> i128 { @reducer.ring.double_area + change.cost }

// Carries on from where another search of the same area has got to.
fn Simplifier.take_over(edit self, take other: Simplifier) {
  self = Simplifier { ..other, area: @area, checkpoint: @checkpoint }
}

// Goes twice around the outline, squaring it up with the corridors, and stops as soon as that
// allows a reduction.
fn Simplifier.square_up(edit self) -> Change? {
  var slot = @reducer.cursor
  for _ in 0..2 * @reducer.ring.size {
    if @squaring_up(slot) is some(change) {
      @apply(change)
      if @reducer.next_change(@clearance) is some(reduction) { return reduction }
    }

    slot = @reducer.ring.next(slot)
  }

  none
}

// Cheap changes can lead to a dead end. So this simplifies the area afresh, in the next style,
// and takes that outline if it can lose the corner, and its area then beats any that's given.
fn Simplifier.start_over(edit self, to_beat: i128? = none) -> Change? {
  style = try Style.all.get(Int(@reducer.style) + 1)
  ring = rounding.round_outward(@area.outline, @clearance) catch _ {
    panic("it was rounded before")
  }

  var fresh = Simplifier(@area, @clearance, ring, style)
  loop {
    change = try (fresh.reducer.next_change(@clearance) else fresh.force_change())
    if fresh.reducer.ring.size == @reducer.ring.size {
      if to_beat is some(most) and fresh.area_after(change) >= most { return none }
      @take_over(fresh)
      return change
    }

    fresh.apply(change)
  }
}

// Says what losing one more corner would cost. `outline` and `added` stay as they are unless the
// quote is accepted, so no area is changed for a corner that it then keeps.
pub fn Simplifier.quote(edit self) -> Quote? {
  require @checkpoint is none

  if @reducer.ring.size == 3 { return none }
  best = @cheapest_step()
  if best is some(quote) and not @is_wasteful(quote) { return best }
  outline = @reducer.ring.outline()
  area_before = geometry.double_area(outline)
  @checkpoint = Checkpoint { outline, added: @reducer.ring.added }
  change = match best {
    some(wasteful) => @start_over(area_before + wasteful.cost) else return best
    none => try @force_change()
  }

  Quote { step: :change(change), cost: @area_after(change) - area_before }
}

fn Simplifier.cheapest_step(edit self) -> Quote? {
  next = @reducer.next_change(@clearance)
    .map(change => Quote { step: :change(change), cost: change.cost })
  wrap = @wrapped() else return next
  cost = geometry.double_area(wrap.outline) - @reducer.ring.double_area
  if next is some(quote) and quote.cost <= cost { next } else { Quote { step: :wrap(wrap), cost } }
}

// A step that would double the area, with corridors about, is nearly as bad as a dead end.
fn Simplifier.is_wasteful(self, quote: Quote) -> Bool {
  @reducer.is_hindered and @rough is some(rough) and quote.cost > rough.double_area
}

pub fn Simplifier.accept(edit self, quote: Quote) {
  match quote.step {
    :change(change) => @apply(change)
    :wrap(wrap) => @apply_wrap(wrap)
  }

  @checkpoint = none
}

// Once a corridor has been in the way, the corners that are left may be badly placed for losing
// another. So this goes back to the rough outline, and puts the new sides around that.
fn Simplifier.wrapped(edit self) -> Wrap? {
  if not @reducer.is_hindered { return none }
  corners = @corner_count() - 1
  edit rough = @rough else return none
  rough.wrap(corners, @clearance)
}

fn Simplifier.apply_wrap(edit self, wrap: Wrap) {
  rough = @rough else panic("only the rough outline is wrapped")
  @reducer.regrow(rough.added_count, wrap.added, wrap.outline)
}

fn Simplifier.keep_rough_outline(edit self) {
  if @rough is none { @rough = Rough.of(@reducer.ring) }
}

pub fn Simplifier.outline(self) -> List<Point> { @checkpoint?.outline else @reducer.ring.outline() }

// Returns the triangles that the area has grown by.
pub fn Simplifier.added(self) -> [Triangle] {
  if @checkpoint is some(checkpoint) { checkpoint.added } else { @reducer.ring.added }
}

// Squares a corner up with the nearest corridor that stops a reduction there.
fn Simplifier.squaring_up(self, slot: Slot) -> Change? {
  direction = try [@reducer.ring.previous(slot), slot]
    .filter_map(first => @reducer.reductions_at(first).first())
    .flat_map(change => change.triangles)
    .flat_map(triangle => @clearance.legs_in_the_way(triangle))
    .map(leg => grid.way_to(leg, @reducer.ring.point(slot)))
    .min_by(way => way.length())

  first_allowed(reductions.squaring_up(@reducer.ring, slot, direction), @reducer.ring, @clearance)
}

fn Simplifier.apply(edit self, change: Change) {
  @reducer.apply(change)
  @keep_rough_outline()
}

pub fn Simplifier.corner_count(self) -> Int { @reducer.ring.size }

pub fn Simplifier.corridors_in_the_way(self) -> List<Name> {
  @reducer.corridors_in_the_way(@clearance)
}
