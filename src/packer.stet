// Fits a source into the limits, or says which areas keep it from fitting.
import ./airspace { Area, Name }
import ./clearance { Clearance, Intrusion }
import ./corridor_map { CorridorMap }
import ./packed_file { corner_size, empty_size, overhead }
import ./rounding
import ./safety { Aircraft, is_safe_file }
import ./simplifier { Quote, Simplifier }
import ./source { Source, has_simple_outlines }

pub data Packed { bytes: List<u8>, areas: List<Area>, intrusions: List<Intrusion> }

pub type Refusal =
  | unfit_areas(List<Trouble>)            // these break a rule by themselves
  | too_large(bytes: Int, List<Trouble>)  // this is as small as the file was made

pub data Trouble { area: Name, reason: Reason }

pub type Reason =
  | heights_close(corridors: List<Name>)
  | outline_closes(corridors: List<Name>)
  | stuck(corners: Int, corridors: List<Name>)
  | no_room(bytes: Int)

pub fn Refusal.troubles(self) -> [Trouble] {
  match self {
    :unfit_areas(troubles) | :too_large(_, troubles) => troubles
  }
}

spec fn names_some(troubles: [Trouble], areas: [Area]) -> Bool {
  troubles.size > 0 and every trouble in troubles {
    any area in areas { area.name == trouble.area }
  }
}

pub fn pack(source: Source, aircraft: Aircraft) -> Packed {
  proved require has_simple_outlines(source.areas)
  claim if succeeds { is_safe_file(source, aircraft, result.bytes) }

  // A refusal always names some of the source's areas, and nothing else.
  claim if fails refusal { names_some(refusal.troubles(), source.areas) }

  require_room_for_triangles(source.areas, aircraft)
  map = Frozen.of(CorridorMap.of(source.corridors))

  var drafts = List<Simplifier>(), troubles = List<Trouble>()
  for i, area in source.areas {
    invariant if troubles.is_empty() {
      drafts.size == i and every j in 0..i { is_draft_of(drafts[j], source.areas[j]) }
    }

    invariant troubles.is_empty() or names_some(troubles, source.areas)

    drafts.push(fit_corner_limit(area, aircraft, map) catch reason {
      troubles.push(Trouble { area: area.name, reason })
      continue
    })
  }

  if not troubles.is_empty() { fail Refusal.unfit_areas(troubles) }
  fit_byte_limit(edit drafts, aircraft)
  size = file_size(drafts)
  if size > aircraft.max_bytes { fail Refusal.too_large(size, stuck_areas(drafts)) }

  areas = drafts.map(draft => Area { ..draft.area, outline: draft.outline() })
  intrusions = clearance.intrusions(drafts.map(draft => draft.clearance))
  bytes = packed_file.encode(areas)

  // This is the last use of the drafts, so their memory is free for the check, which needs as much.
  if not safety.passes(source, aircraft, bytes, drafts.map(draft => copy draft.added())) {
    panic("the packed file failed its last check")
  }

  Packed { bytes, areas, intrusions }
}

// If even triangles wouldn't fit, this names the fewest areas that would have to go.
fn require_room_for_triangles(areas: [Area], aircraft: Aircraft) {
  claim fails == (empty_size + areas.sum(triangle_size) > aircraft.max_bytes)
  claim if fails refusal { names_some(refusal.troubles(), areas) }

  least = empty_size + areas.sum(triangle_size)
  if least <= aircraft.max_bytes { return }

  var troubles = List<Trouble>(), left = least
  for area in reverse areas.sorted_by(triangle_size) {
    if left <= aircraft.max_bytes { break }
    troubles.push(Trouble { area: area.name, reason: :no_room(triangle_size(area)) })
    left -= triangle_size(area)
  }

  fail Refusal.too_large(least, troubles)
}

fn triangle_size(area: Area) -> Int { overhead(area) + 3 * corner_size }

// Gives an area its height margin, rounds it, and simplifies it until it has few enough corners.
fn fit_corner_limit(original: Area, aircraft: Aircraft, map: Frozen<CorridorMap>) -> Simplifier {
  claim if succeeds { is_draft_of(result, original) }

  heights = original.heights.widened(aircraft.height_margin).rounded_outward()
  area = Area { ..original, heights }
  clearance = Clearance(map, original, heights)
  closed = clearance.closed_by(area.outline)
  if not closed.is_empty() { fail Reason.heights_close(closed) }

  ring = rounding.round_outward(area.outline, clearance) catch e {
    fail Reason.outline_closes(e.corridors)
  }

  var draft = Simplifier(area, clearance, ring)
  while draft.corner_count() > aircraft.max_corners {
    quote = draft.quote() else fail why_stuck(draft)
    draft.accept(quote)
  }

  draft
}

spec fn is_draft_of(draft: Simplifier, original: Area) -> Bool {
  draft.area.name == original.name and draft.area.hours == original.hours
}

fn file_size(drafts: [Simplifier]) -> Int {
  empty_size + drafts.sum(draft => overhead(draft.area) + corner_size * draft.corner_count())
}

data Bid { draft: Size, quote: Quote }

fn is_cheaper(a: Bid, b: Bid) -> Bool { (a.quote.cost, a.draft) < (b.quote.cost, b.draft) }

// Every quote saves one corner's bytes, so this takes the cheapest of any area's each time, until
// the file fits or there are none left.
fn fit_byte_limit(edit drafts: List<Simplifier>, aircraft: Aircraft) {
  claim drafts.size == old drafts.size
  claim every i in 0..drafts.size { drafts[i].area == (old drafts)[i].area }

  var size = file_size(drafts)
  if size <= aircraft.max_bytes { return }

  var bids = Heap<Bid>()
  for draft in 0..drafts.size {
    if drafts[draft].quote() is some(quote) { bids.push(Bid { draft, quote }, is_cheaper) }
  }

  while size > aircraft.max_bytes {
    bid = bids.pop(is_cheaper) else return
    drafts[bid.draft].accept(bid.quote)
    size -= corner_size
    if drafts[bid.draft].quote() is some(quote) {
      bids.push(Bid { draft: bid.draft, quote }, is_cheaper)
    }
  }
}

fn stuck_areas(drafts: [Simplifier]) -> List<Trouble> {
  claim result.map(trouble => trouble.area)
    == drafts.filter(draft => draft.corner_count() > 3).map(draft => draft.area.name)

  drafts
    .filter(draft => draft.corner_count() > 3)
    .map(draft => Trouble { area: draft.area.name, reason: why_stuck(draft) })
}

fn why_stuck(draft: Simplifier) -> Reason {
  :stuck(draft.corner_count(), draft.corridors_in_the_way())
}
