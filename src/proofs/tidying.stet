// Dropping repeated corners, or turning an outline around, doesn't change what's within it.
//
// These are easier to see of a trail, which is an outline without its last edge.
import /src/geometry { Edge, Point }
import /src/plane {
  Place, Segment, edge_of, edges_of, enclose_the_same, is_on, is_on_outline, is_within, winding,
}

spec fn crossing(from: Point, to: Point, place: Place) -> Int {
  Segment.of(Edge { from, to }, place.scale).crossing(place.spot)
}

spec fn trail_winding(trail: [Point], place: Place) -> Int {
  last = trail.size - 1
  if last < 1 { return 0 }
  trail_winding(trail[..last], place) + crossing(trail[last - 1], trail[last], place)
}

spec fn is_on_trail(trail: [Point], place: Place) -> Bool {
  last = trail.size - 1
  if last < 0 { return false }
  is_on_trail(trail[..last], place)
    or is_on(Edge { from: trail[max(last - 1, 0)], to: trail[last] }, place)
}

proof fn either_way(a: Point, b: Point, place: Place) {
  claim crossing(a, b, place) == -crossing(b, a, place)
  claim is_on(Edge { from: a, to: b }, place) == is_on(Edge { from: b, to: a }, place)
  claim if is_on(Edge { from: a, to: a }, place) { is_on(Edge { from: a, to: b }, place) }
}

proof fn trail_so_far(outline: [Point], count: Int, place: Place) {
  require 0 <= count < outline.size
  claim trail_winding(outline[..count + 1], place) == winding(edges_of(outline)[..count], place)
  claim is_on_trail(outline[..count + 1], place)
    == (is_on(Edge { from: outline[0], to: outline[0] }, place)
      or any i in 0..count { is_on(edge_of(outline, i), place) })

  if count > 0 { trail_so_far(outline, count - 1, place) }
}

proof fn as_a_trail(outline: [Point], place: Place) {
  require outline.size > 0

  spec last = outline[outline.size - 1]
  claim winding(edges_of(outline), place)
    == trail_winding(outline, place) + crossing(last, outline[0], place)
  claim is_on_outline(outline, place)
    == (is_on_trail(outline, place) or is_on(Edge { from: last, to: outline[0] }, place))

  trail_so_far(outline, outline.size - 1, place)
}

proof fn trail_without_repeats(trail: [Point], place: Place) {
  require trail.size > 0

  spec kept = trail.deduped()
  claim kept[0] == trail[0] and kept[kept.size - 1] == trail[trail.size - 1]
  claim trail_winding(kept, place) == trail_winding(trail, place)
  claim is_on_trail(kept, place) == is_on_trail(trail, place)

  if trail.size > 1 { trail_without_repeats(trail[..trail.size - 1], place) }
}

proof fn has_its_end(trail: [Point], place: Place) {
  require trail.size > 0

  spec end = trail[trail.size - 1]
  claim if is_on(Edge { from: end, to: end }, place) { is_on_trail(trail, place) }
}

pub proof fn without_repeats(outline: [Point]) {
  claim enclose_the_same(outline, outline.deduped())

  if outline.size > 0 {
    prove every place: Place {
      is_within(outline, place) == is_within(outline.deduped(), place)
    } by {
      trail_without_repeats(outline, place)
      as_a_trail(outline, place)
      as_a_trail(outline.deduped(), place)
    }
  }
}

pub proof fn without_closing_corner(outline: [Point]) {
  require outline.size > 1, outline[0] == outline[outline.size - 1]

  spec shorter = outline[..outline.size - 1]
  claim enclose_the_same(outline, shorter)

  prove every place: Place { is_within(outline, place) == is_within(shorter, place) } by {
    as_a_trail(outline, place)
    as_a_trail(shorter, place)
  }
}

// The first corners of a trail that's turned around are the last ones of the trail.
proof fn trail_backward(trail: [Point], count: Int, place: Place) {
  require 0 < count <= trail.size

  spec done = trail.reversed()[..count]
  spec left = trail[..trail.size - count + 1]
  claim trail_winding(left, place) - trail_winding(done, place) == trail_winding(trail, place)
  claim (is_on_trail(left, place) or is_on_trail(done, place)) == is_on_trail(trail, place)

  if count > 1 {
    trail_backward(trail, count - 1, place)
    either_way(trail[trail.size - count], trail[trail.size - count + 1], place)
  }
}

pub proof fn turned_around(outline: [Point]) {
  require outline.size > 0
  claim enclose_the_same(outline, outline.reversed())

  prove every place: Place {
    is_within(outline, place) == is_within(outline.reversed(), place)
  } by {
    trail_backward(outline, outline.size, place)
    has_its_end(outline.reversed(), place)
    as_a_trail(outline, place)
    as_a_trail(outline.reversed(), place)
  }
}
