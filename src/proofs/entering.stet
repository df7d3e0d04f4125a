// A drone that keeps away from an outline's edges is inside it for a whole span, or not at all.
import /src/flights { Instant }
import /src/geometry { Edge, Point }
import /src/plane {
  Place, Segment, Spot, are_within, edge_of, edges_of, is_near_edge, is_near_outline, is_on,
  winding,
}
import /src/spans { Span }
import ./instants { in_order, lead }
import ./drifting { near_by, nears }
import ./segments { magnified, meet, meeting, mix, rescaled, times, weights }
import ./windings { finer_winding, moving_freely }
import ./shortcuts

// The way from one instant's place to another's, on a map that's magnified by both their scales.
spec fn move(path: Edge, a: Instant, b: Instant) -> Segment {
  Segment { from: times(a.place(path).spot, b.scale()), to: times(b.place(path).spot, a.scale()) }
}

// The instant that mixes the ends of that move with these weights.
spec fn blend(a: Instant, s: Int, b: Instant, t: Int) -> Instant {
  require s >= 0, t >= 0, s + t > 0

  Instant {
    behind: a.behind * b.scale() * s + b.behind * a.scale() * t,
    ahead: a.ahead * b.scale() * s + b.ahead * a.scale() * t,
  }
}

proof fn blend_is_between(path: Edge, a: Instant, s: Int, b: Instant, t: Int) {
  require s >= 0, t >= 0, s + t > 0, lead(b, a) >= 0

  spec middle = blend(a, s, b, t)
  claim lead(middle, a) >= 0 and lead(b, middle) >= 0
  claim middle.scale() == a.scale() * b.scale() * (s + t)
  claim middle.place(path).spot == mix(move(path, a, b).from, s, move(path, a, b).to, t)

  prove lead(middle, a) == lead(b, a) * a.scale() * t
  prove lead(b, middle) == lead(b, a) * b.scale() * s
}

proof fn same_place_is_within(drift: Int, a: Place, b: Place) {
  require times(a.spot, b.scale) == times(b.spot, a.scale)
  claim are_within(drift, a, b)
}

proof fn same_place(move: Segment, scale: Int, factor: Int, spot: Spot, s: Int, t: Int) {
  spec large = magnified(move, factor)

  require times(spot, s + t) == mix(large.from, s, large.to, t)

  claim times(spot, scale * (s + t)) == times(mix(move.from, s, move.to, t), scale * factor)
}

proof fn nears_what_it_meets(path: Edge, drift: Int, edge: Edge, span: Span, instant: Instant) {
  spec start = span.start.instant()
  spec scale = start.scale() * instant.scale()
  spec way = move(path, start, instant)

  require span.has(instant), meet(Segment.of(edge, scale), way)

  claim nears(path, drift, edge, span)

  Place { spot, scale: factor } = meeting(Segment.of(edge, scale), way)
  (s, t) = weights(magnified(way, factor), spot)
  middle = blend(start, s, instant, t)
  blend_is_between(path, start, s, instant, t)
  in_order(middle, instant, span.end.instant())
  on = Place { spot, scale: scale * factor }
  rescaled(edge, scale, factor)
  same_place(way, scale, factor, spot, s, t)
  same_place_is_within(drift, on, middle.place(path))
  near_by(edge, drift, on, middle.place(path))
  prove span.has(middle)
}

proof fn same_winding(path: Edge, drift: Int, outline: [Point], span: Span, instant: Instant) {
  require outline.size > 0, span.has(instant)
  require every edge in edges_of(outline) { not nears(path, drift, edge, span) }

  spec start = span.start.instant()
  claim winding(edges_of(outline), instant.place(path))
    == winding(edges_of(outline), start.place(path))

  scale = start.scale() * instant.scale()
  way = move(path, start, instant)
  prove every i in 0..outline.size { not meet(Segment.of(edge_of(outline, i), scale), way) } by {
    if meet(Segment.of(edge_of(outline, i), scale), way) {
      nears_what_it_meets(path, drift, edges_of(outline)[i], span, instant)
    }
  }

  moving_freely(outline, scale, way)
  finer_winding(edges_of(outline), start.place(path), instant.scale())
  finer_winding(edges_of(outline), instant.place(path), start.scale())
}

proof fn on_edge_is_near(edge: Edge, drift: Int, place: Place) {
  claim if is_on(edge, place) { is_near_edge(edge, drift, place) }
}

pub spec fn nears_outline(path: Edge, drift: Int, outline: [Point], span: Span) -> Bool {
  any instant: Instant {
    span.has(instant) and is_near_outline(outline, drift, instant.place(path))
  }
}

pub proof fn starts_inside_or_nears_an_edge(path: Edge, drift: Int, outline: [Point], span: Span) {
  require outline.size > 0, span.has_start()

  spec starts_inside = winding(edges_of(outline), span.start.instant().place(path)) != 0
  spec nears_an_edge = any edge in edges_of(outline) { nears(path, drift, edge, span) }
  claim nears_outline(path, drift, outline, span) == (starts_inside or nears_an_edge)

  if not (starts_inside or nears_an_edge) {
    prove every instant: Instant {
      if span.has(instant) { not is_near_outline(outline, drift, instant.place(path)) }
    } by {
      same_winding(path, drift, outline, span, instant)
      prove every i in 0..outline.size { not is_on(edge_of(outline, i), instant.place(path)) } by {
        on_edge_is_near(edges_of(outline)[i], drift, instant.place(path))
      }
    }
  }
}

// The program compares whole northings, and works out a side from the path's ends.
pub proof fn crossing_when_rounded(path: Edge, edge: Edge, instant: Instant, rounded: Point) {
  require shortcuts.rounds_to(instant.place(path), rounded)

  spec large = Segment.of(edge, instant.scale())
  spec spot = instant.place(path).spot
  spec side = instant.mix(
    Segment.of(edge, 1).side(Spot.of(path.from, 1)),
    Segment.of(edge, 1).side(Spot.of(path.to, 1)),
  )
  claim segments.sign(large.side(spot)) == segments.sign(side)
  claim (large.from.y <= spot.y) == (edge.from.y <= rounded.y)
  claim (large.to.y <= spot.y) == (edge.to.y <= rounded.y)

  prove large.side(spot) == instant.scale() * side
}
