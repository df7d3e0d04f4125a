// Fits a source into the limits, or says which areas keep it from fitting.
import ./airspace { Area, Name }
import ./clearance { Clearance }
import ./packed_file { corner_size, empty_size, overhead }
import ./ring { Change }
import ./rounding
import ./safety { Limits, is_safe_file }
import ./simplifier { Simplifier }
import ./source { Source }

pub data Packed {
  bytes: List<u8>,
  areas: List<Area>,
  already_closed: List<Name>,  // corridors that the source itself closes, for some of their hours
}

pub type Refusal =
  | unfit_areas(List<Trouble>)            // these break a rule by themselves
  | too_large(bytes: Int, List<Trouble>)  // this is as small as the file would get

pub data Trouble { area: Name, reason: Reason }

pub type Reason =
  | heights_close(corridors: List<Name>)
  | outline_closes(corridors: List<Name>)
  | stuck(corners: Int, corridors: List<Name>)
  | no_room(bytes: Int)

pub fn pack(source: Source, limits: Limits) -> Packed {
  claim if succeeds { is_safe_file(source, limits, result.bytes) }

  require_room_for_triangles(source.areas, limits)
  clearance = Clearance.of(source.corridors, source.areas)

  var drafts = List<Simplifier>(), troubles = List<Trouble>()
  for area in source.areas {
    drafts.push(fit_corner_limit(area, limits, clearance) catch reason {
      troubles.push(Trouble { area: area.name, reason })
      continue
    })
  }

  if not troubles.is_empty() { fail Refusal.unfit_areas(troubles) }
  fit_byte_limit(edit drafts, limits, clearance)

  areas = drafts.map(draft => Area { ..draft.area, outline: draft.ring.outline() })
  bytes = packed_file.encode(areas)
  if not safety.passes(source, limits, bytes, drafts.map(draft => draft.ring.added)) {
    panic("the packed file failed its last check")
  }

  Packed { bytes, areas, already_closed: clearance.already_closed() }
}

// If even triangles wouldn't fit, this names the fewest areas that would have to go.
fn require_room_for_triangles(areas: [Area], limits: Limits) {
  least = empty_size + areas.sum(triangle_size)
  if least <= limits.max_bytes { return }

  var troubles = List<Trouble>(), left = least
  for area in reverse areas.sorted_by(triangle_size) {
    if left <= limits.max_bytes { break }
    troubles.push(Trouble { area: area.name, reason: :no_room(triangle_size(area)) })
    left -= triangle_size(area)
  }

  fail Refusal.too_large(least, troubles)
}

fn triangle_size(area: Area) -> Int { overhead(area) + 3 * corner_size }

// Rounds an area, and simplifies it until it has few enough corners.
fn fit_corner_limit(original: Area, limits: Limits, clearance: Clearance) -> Simplifier {
  area = Area { ..original, heights: original.heights.rounded_outward() }
  closed = clearance.closed_by(area.outline, area.heights, area.hours)
  if not closed.is_empty() { fail Reason.heights_close(closed) }

  ring = rounding.round_outward(area, clearance) catch e { fail Reason.outline_closes(e.corridors) }
  var draft = Simplifier(area, ring)
  while draft.ring.size > limits.max_corners {
    change = draft.next_change(clearance)
      else draft.force_change(clearance)
      else fail why_stuck(draft, clearance)
    draft.apply(change)
  }

  draft
}

data Bid { draft: Size, change: Change }

fn is_cheaper(a: Bid, b: Bid) -> Bool { (a.change.cost, a.draft) < (b.change.cost, b.draft) }

// Every change saves one corner's bytes, so this takes the cheapest of any area's each time.
fn fit_byte_limit(edit drafts: List<Simplifier>, limits: Limits, clearance: Clearance) {
  var size = empty_size + drafts.sum(draft => overhead(draft.area) + corner_size * draft.ring.size)
  var bids = Heap<Bid>()
  for draft in 0..drafts.size {
    if drafts[draft].next_change(clearance) is some(change) {
      bids.push(Bid { draft, change }, is_cheaper)
    }
  }

  // Once there are no bids, the areas are forced in turn, each for as long as that works.
  var forced = 0
  while size > limits.max_bytes {
    while bids.is_empty() and forced < drafts.size {
      match drafts[forced].force_change(clearance) {
        some(change) => bids.push(Bid { draft: forced, change }, is_cheaper)
        none => forced += 1
      }
    }

    bid = bids.pop(is_cheaper) else fail Refusal.too_large(size, stuck_areas(drafts, clearance))
    drafts[bid.draft].apply(bid.change)
    size -= corner_size
    if drafts[bid.draft].next_change(clearance) is some(change) {
      bids.push(Bid { draft: bid.draft, change }, is_cheaper)
    }
  }
}

fn stuck_areas(drafts: [Simplifier], clearance: Clearance) -> List<Trouble> {
  drafts.filter_map(draft => {
    if draft.ring.size == 3 { return none }
    Trouble { area: draft.area.name, reason: why_stuck(draft, clearance) }
  })
}

fn why_stuck(draft: Simplifier, clearance: Clearance) -> Reason {
  :stuck(draft.ring.size, draft.corridors_in_the_way(clearance))
}
