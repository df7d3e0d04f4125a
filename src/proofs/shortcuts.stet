// The quick tests only pass over edges and areas that the drone keeps away from.
import /src/flights { Instant }
import /src/geometry { Bounds, Distance, Edge, Point }
import /src/plane {
  Place, Segment, Spot, are_within, edges_of, is_between, is_near_edge, is_near_outline, is_on,
  winding,
}
import /src/spans { Span }
import ./entering { nears_outline }
import ./instants { signs_along }
import ./drifting { nears }
import ./segments { keeps_order, size_of }
import ./windings { crossing_from_aside, rise, rises_add_up }
import ./bands

pub spec fn is_in_range(low: Int, value: Int, high: Int, scale: Int) -> Bool {
  low * scale <= value <= high * scale
}

// Whether the place is in the box, once that's widened by the drift.
pub spec fn is_in_box(box: Bounds, drift: Int, place: Place) -> Bool {
  is_in_range(box.west - drift, place.spot.x, box.east + drift, place.scale)
    and is_in_range(box.south - drift, place.spot.y, box.north + drift, place.scale)
}

proof fn within_on_each_axis(drift: Int, a: Place, b: Place) {
  require drift >= 0, are_within(drift, a, b)
  claim size_of(b.spot.x * a.scale - a.spot.x * b.scale) <= drift * a.scale * b.scale
  claim size_of(b.spot.y * a.scale - a.spot.y * b.scale) <= drift * a.scale * b.scale

  within_on_both(
    b.spot.x * a.scale - a.spot.x * b.scale,
    b.spot.y * a.scale - a.spot.y * b.scale,
    drift * a.scale * b.scale,
  )
}

proof fn within_on_both(x: Int, y: Int, length: Int) {
  require length >= 0, x * x + y * y <= length * length
  claim size_of(x) <= length and size_of(y) <= length
}

proof fn near_range(low: Int, high: Int, drift: Int, a: Int, a_scale: Int, b: Int, b_scale: Int) {
  require a_scale > 0, b_scale > 0, is_in_range(low, a, high, a_scale)
  require size_of(b * a_scale - a * b_scale) <= drift * a_scale * b_scale
  claim is_in_range(low - drift, b, high + drift, b_scale)
}

proof fn box_has_edge(box: Bounds, edge: Edge, place: Place) {
  require box.has(edge.from), box.has(edge.to), is_on(edge, place)
  claim is_in_box(box, 0, place)
}

proof fn near_edge_is_in_box(box: Bounds, edge: Edge, drift: Int, place: Place) {
  require drift >= 0, box.has(edge.from), box.has(edge.to)
  claim if is_near_edge(edge, drift, place) { is_in_box(box, drift, place) }

  prove every on: Place {
    if is_on(edge, on) and are_within(drift, on, place) { is_in_box(box, drift, place) }
  } by {
    box_has_edge(box, edge, on)
    within_on_each_axis(drift, on, place)
    near_range(box.west, box.east, drift, on.spot.x, on.scale, place.spot.x, place.scale)
    near_range(box.south, box.north, drift, on.spot.y, on.scale, place.spot.y, place.scale)
  }
}

proof fn box_has_corner(box: Bounds, corner: Point, scale: Int) {
  require box.has(corner), scale > 0
  claim is_in_box(box, 0, Place { spot: Spot.of(corner, scale), scale })
}

proof fn no_winding_outside(box: Bounds, outline: [Point], place: Place) {
  require outline.size > 0,
    every corner in outline { box.has(corner) },
    not is_in_box(box, 0, place)
  claim winding(edges_of(outline), place) == 0

  Place { spot, scale } = place
  is_west = spot.x < box.west * scale
  prove every edge in edges_of(outline) {
    Segment.of(edge, scale).crossing(spot)
      == if is_west { rise(Segment.of(edge, scale), spot) } else { 0 }
  } by {
    box_has_corner(box, edge.to, scale)
    crossing_from_aside(Segment.of(edge, scale), spot)
  }

  if is_west { rises_add_up(edges_of(outline), place) }
}

pub proof fn near_outline_is_in_box(box: Bounds, outline: [Point], drift: Int, place: Place) {
  require drift >= 0, outline.size > 0, every corner in outline { box.has(corner) }
  claim if is_near_outline(outline, drift, place) { is_in_box(box, drift, place) }

  if not is_in_box(box, drift, place) {
    no_winding_outside(box, outline, place)
    prove every edge in edges_of(outline) {
      not is_on(edge, place) and not is_near_edge(edge, drift, place)
    } by {
      near_edge_is_in_box(box, edge, drift, place)
    }
  }
}

// Whether the point is the place, rounded down to the millimetre.
pub spec fn rounds_to(place: Place, point: Point) -> Bool {
  point.x * place.scale <= place.spot.x < (point.x + 1) * place.scale
    and point.y * place.scale <= place.spot.y < (point.y + 1) * place.scale
}

// A steadily changing coordinate stays between its values at the span's ends.
proof fn reaches_range(
  first: Int,
  last: Int,
  span: Span,
  start: Int,
  end: Int,
  instant: Instant,
  low: Int,
  high: Int,
) {
  spec (a, b) = (span.start.instant(), span.end.instant())

  require span.has(instant), is_in_range(low, instant.mix(first, last), high, instant.scale())
  require start * a.scale() <= a.mix(first, last) < (start + 1) * a.scale()
  require end * b.scale() <= b.mix(first, last) < (end + 1) * b.scale()

  claim low <= max(start, end) and min(start, end) <= high

  signs_along(first - low, last - low, a, instant, b)
  signs_along(high - first, high - last, a, instant, b)
  prove instant.mix(first - low, last - low) >= 0 and instant.mix(high - first, high - last) >= 0
  prove a.mix(first - low, last - low) >= 0 or b.mix(first - low, last - low) >= 0
  prove a.mix(high - first, high - last) >= 0 or b.mix(high - first, high - last) >= 0
  keeps_order(low, start + 1, a.scale())
  keeps_order(high, start, a.scale())
  keeps_order(high, end, b.scale())
}

// `ends` has the span's ends, rounded down.
pub proof fn boxes_meet(
  box: Bounds,
  drift: Distance,
  path: Edge,
  span: Span,
  ends: Edge,
  instant: Instant,
) {
  require rounds_to(span.start.instant().place(path), ends.from),
    rounds_to(span.end.instant().place(path), ends.to)
  require span.has(instant), is_in_box(box, drift, instant.place(path))
  claim box.meets(ends.bounds().widened(drift))

  reaches_range(
    path.from.x,
    path.to.x,
    span,
    ends.from.x,
    ends.to.x,
    instant,
    box.west - drift,
    box.east + drift,
  )
  reaches_range(
    path.from.y,
    path.to.y,
    span,
    ends.from.y,
    ends.to.y,
    instant,
    box.south - drift,
    box.north + drift,
  )
}

// No corner within the drift of the path is further to its side than this.
pub spec fn side_limit(path: Edge, drift: Int) -> Int {
  drift * (size_of(path.to.x - path.from.x) + size_of(path.to.y - path.from.y))
}

pub spec fn is_wide(path: Edge, drift: Int, edge: Edge) -> Bool {
  first = Segment.of(path, 1).side(Spot.of(edge.from, 1))
  last = Segment.of(path, 1).side(Spot.of(edge.to, 1))
  min(first, last) > side_limit(path, drift) or max(first, last) < -side_limit(path, drift)
}

// Like `side`, and multiplied by the place's scale.
spec fn lean(path: Edge, place: Place) -> Int {
  (path.to.x - path.from.x) * (place.spot.y - path.from.y * place.scale)
    - (path.to.y - path.from.y) * (place.spot.x - path.from.x * place.scale)
}

proof fn near_path_leans_little(path: Edge, drift: Int, on: Place, instant: Instant) {
  require drift >= 0, are_within(drift, on, instant.place(path))
  claim size_of(lean(path, on)) <= side_limit(path, drift) * on.scale

  Place { spot, scale } = instant.place(path)
  within_on_each_axis(drift, on, instant.place(path))
  (east, north) = (path.to.x - path.from.x, path.to.y - path.from.y)
  x = spot.x * on.scale - on.spot.x * scale
  y = spot.y * on.scale - on.spot.y * scale
  prove lean(path, on) * scale == north * x + east * -y
  bands.weighted_size(north, x, east, -y, drift * on.scale * scale)
  keeps_order(lean(path, on), side_limit(path, drift) * on.scale, scale)
}

proof fn leans_between_ends(path: Edge, edge: Edge, on: Place) {
  require is_on(edge, on)

  spec first = Segment.of(path, 1).side(Spot.of(edge.from, 1))
  spec last = Segment.of(path, 1).side(Spot.of(edge.to, 1))
  claim is_between(first * on.scale, lean(path, on), last * on.scale)

  line = Segment.of(path, on.scale)
  segment = Segment.of(edge, on.scale)
  segments.side_is_between(segment, on.spot, line)
  prove line.side(on.spot) == lean(path, on) * on.scale
  prove line.side(segment.from) == first * on.scale * on.scale
  prove line.side(segment.to) == last * on.scale * on.scale
  keeps_order(first * on.scale, lean(path, on), on.scale)
  keeps_order(last * on.scale, lean(path, on), on.scale)
}

proof fn wide_is_not_near(path: Edge, drift: Int, edge: Edge, instant: Instant) {
  require drift >= 0, is_wide(path, drift, edge)
  claim not is_near_edge(edge, drift, instant.place(path))

  prove every on: Place {
    not (is_on(edge, on) and are_within(drift, on, instant.place(path)))
  } by {
    if is_on(edge, on) and are_within(drift, on, instant.place(path)) {
      near_path_leans_little(path, drift, on, instant)
      leans_between_ends(path, edge, on)
      outside_limit(
        Segment.of(path, 1).side(Spot.of(edge.from, 1)),
        side_limit(path, drift),
        on.scale,
      )
      outside_limit(
        Segment.of(path, 1).side(Spot.of(edge.to, 1)),
        side_limit(path, drift),
        on.scale,
      )
    }
  }
}

proof fn outside_limit(side: Int, limit: Int, scale: Int) {
  require scale > 0
  claim if side > limit { side * scale > limit * scale }
  claim if side < -limit { side * scale < -(limit * scale) }
}

pub proof fn outline_is_in_surroundings(
  box: Bounds,
  outline: [Point],
  drift: Distance,
  path: Edge,
  span: Span,
  ends: Edge,
) {
  require outline.size > 0, every corner in outline { box.has(corner) }
  require rounds_to(span.start.instant().place(path), ends.from),
    rounds_to(span.end.instant().place(path), ends.to)
  claim if nears_outline(path, drift, outline, span) { box.meets(ends.bounds().widened(drift)) }

  prove every instant: Instant {
    if span.has(instant) and is_near_outline(outline, drift, instant.place(path)) {
      box.meets(ends.bounds().widened(drift))
    }
  } by {
    near_outline_is_in_box(box, outline, drift, instant.place(path))
    boxes_meet(box, drift, path, span, ends, instant)
  }
}

pub proof fn edge_is_not_passed_over(
  edge: Edge,
  drift: Distance,
  path: Edge,
  span: Span,
  ends: Edge,
) {
  require rounds_to(span.start.instant().place(path), ends.from),
    rounds_to(span.end.instant().place(path), ends.to)

  spec is_tried =
    edge.bounds().meets(ends.bounds().widened(drift)) and not is_wide(path, drift, edge)
  claim if nears(path, drift, edge, span) { is_tried }

  prove every instant: Instant {
    if span.has(instant) and is_near_edge(edge, drift, instant.place(path)) { is_tried }
  } by {
    near_edge_is_in_box(edge.bounds(), edge, drift, instant.place(path))
    boxes_meet(edge.bounds(), drift, path, span, ends, instant)
    if is_wide(path, drift, edge) { wide_is_not_near(path, drift, edge, instant) }
  }
}
