// Takes corners off one area, one at a time. `quote` finds a way to lose the next, and `accept`
// takes it. The ways are tried in this order:
//
// 1. A reduction (reducer.stet) or a wrap (wrapping.stet), whichever adds less. If that's wasteful,
//    starting over is tried too.
// 2. Squaring up (squaring.stet) or a long triangle, whichever adds less.
// 3. Starting over, in a style that leaves more room.
import ./airspace { Area, Name }
import ./clearance { Clearance }
import ./geometry { Point }
import ./growth { Triangle }
import ./reducer { Reducer, Style }
import ./reductions
import ./ring { Change, Ring }
import ./rounding
import ./squaring
import ./vetoes { first_allowed }
import ./wrapping { Rough, Wrap }

pub type Simplifier {
  pub readonly area: Area,  // with the source's outline
  pub readonly clearance: Clearance,
  reducer: Reducer,
  rough: Rough?,
  dead_end: Reducer? = none,  // as far as squaring up got, if it failed to free the next corner
}
  claim every method { @area == old @area }

// A way to lose the next corner. Its cost is twice all the area that it adds.
pub type Quote { step: Step, pub readonly cost: i128 }

// Squaring up and starting over each work on a reducer of their own, which then takes over.
type Step = reduce(Change) | wrap(Wrap) | square_up(Reducer, Change) | start_over(Reducer, Rough?)

// The ring is the area's outline, rounded.
pub fn Simplifier.new(
  take area: Area,
  take clearance: Clearance,
  take ring: Ring,
  style: Style = :closest,
) -> Simplifier {
  Simplifier { area, clearance, rough: Rough.of(ring), reducer: Reducer(ring, style) }
}

pub fn Simplifier.corner_count(self) -> Int { @reducer.ring.size }
pub fn Simplifier.outline(self) -> List<Point> { @reducer.ring.outline() }

// Returns the triangles that the area has grown by.
pub fn Simplifier.added(self) -> [Triangle] { @reducer.ring.added }

// This leaves the ring alone, so no area is enlarged for a corner that it then keeps.
pub fn Simplifier.quote(edit self) -> Quote? {
  claim @reducer.ring == old @reducer.ring

  if @corner_count() == 3 { return none }
  best = cheaper(@reduction(), @wrap()) else return @way_out()
  if @is_wasteful(best) { cheaper(best, @fresh_start()) } else { best }
}

// The quote has to be the latest one.
pub fn Simplifier.accept(edit self, take quote: Quote) {
  match take quote.step {
    :reduce(change) => @reducer.apply(change)
    :wrap(wrap) => {
      rough = @rough else panic("only the rough outline is wrapped")
      @reducer.regrow(rough.added_count, wrap.added, wrap.outline)
    }
    :square_up(squared, change) => {
      @reducer = squared
      @reducer.apply(change)
    }
    :start_over(fresh, rough) => {
      @reducer = fresh
      @rough = rough
    }
  }

  @dead_end = none
  @reducer.compact()
  if @rough is none { @rough = Rough.of(@reducer.ring) }
}

// Says why there was no quote. These corridors stop a reduction even after squaring up.
pub fn Simplifier.corridors_in_the_way(self) -> List<Name> {
  dead_end = @dead_end else panic("only a dead end leaves an area with no quote")
  dead_end.corridors_in_the_way(@clearance)
}

// The first wins a tie.
fn cheaper(take first: Quote?, take second: Quote?) -> Quote? {
  if first is some(a) and second is some(b) and b.cost < a.cost {
    second
  } else {
    first else second
  }
}

fn Simplifier.quote_for(self, take step: Step, double_area_after: i128) -> Quote {
  Quote { step, cost: double_area_after - @reducer.ring.double_area }
}

fn Simplifier.reduction(edit self) -> Quote? {
  change = try @reducer.next_change(@clearance)
  Quote { cost: change.cost, step: :reduce(change) }
}

// Once a corridor has been in the way, the corners that are left may be badly placed for losing
// another. So this goes back to the rough outline, and puts the new sides around that.
fn Simplifier.wrap(edit self) -> Quote? {
  if not @reducer.is_hindered { return none }
  corners = @corner_count() - 1
  edit rough = @rough else return none
  wrap = try rough.wrap(corners, @clearance)
  double_area = geometry.double_area(wrap.outline)
  @quote_for(:wrap(wrap), double_area)
}

// A step that would double the area, with corridors about, is nearly as bad as a dead end.
fn Simplifier.is_wasteful(self, quote: Quote) -> Bool {
  @reducer.is_hindered and @rough is some(rough) and quote.cost > rough.double_area
}

// This is for a dead end, where no reduction is allowed.
fn Simplifier.way_out(edit self) -> Quote? {
  cheaper(@squared_up(), @long_triangle()) else @fresh_start()
}

fn Simplifier.squared_up(edit self) -> Quote? {
  var squared = copy @reducer
  change = squaring.square_up(edit squared, @clearance) else {
    @dead_end = squared
    return none
  }

  double_area = squared.ring.double_area + change.cost
  @quote_for(:square_up(squared, change), double_area)
}

fn Simplifier.long_triangle(self) -> Quote? {
  change = try first_allowed(reductions.long_triangles(@reducer.ring), @reducer.ring, @clearance)
  Quote { cost: change.cost, step: :reduce(change) }
}

// Cheap changes can lead to a dead end. So this simplifies the area afresh, in the next style and
// with no wraps, until it has a corner fewer than it has now.
fn Simplifier.fresh_start(self) -> Quote? {
  style = try Style.all.get(Int(@reducer.style) + 1)
  ring = rounding.round_outward(@area.outline, @clearance) catch _ {
    panic("it was rounded before")
  }

  var fresh = Simplifier(@area, @clearance, ring, style)
  while fresh.corner_count() >= @corner_count() {
    fresh.accept(try (fresh.reduction() else fresh.way_out()))
  }

  double_area = fresh.reducer.ring.double_area
  @quote_for(:start_over(take fresh.reducer, take fresh.rough), double_area)
}
