// What's within the drift of an edge is two discs and a strip, so a drone comes that near just when
// the program finds it in one of them.
import /src/flights { Instant }
import /src/geometry { Edge, Point }
import /src/plane {
  Place, Segment, Spot, are_within, is_near, is_near_edge, is_on, square_distance,
}
import /src/spans { Span }
import ./bands { band_has, band_has_if_near, fits_across, magnifying_keeps_band, nearest }
import ./discs { disc, level_is_overshoot, overshoot }
import ./gauges { Gauge }
import ./segments { dot, magnified, magnifying_keeps_sides, product_sign, sign, times }
import ./strips { is_in_strip, past, strip }

pub spec fn nears(path: Edge, drift: Int, edge: Edge, span: Span) -> Bool {
  any instant: Instant {
    span.has(instant) and is_near_edge(edge, drift, instant.place(path))
  }
}

pub proof fn near_by(edge: Edge, drift: Int, on: Place, place: Place) {
  require is_on(edge, on), are_within(drift, on, place)
  claim is_near_edge(edge, drift, place)
}

proof fn band_has_if_within(edge: Edge, drift: Int, on: Place, place: Place) {
  require is_on(edge, on), are_within(drift, on, place)
  claim band_has(Segment.of(edge, place.scale), 2 * drift * place.scale, place.spot)

  segment = Segment.of(edge, place.scale)
  width = 2 * drift * place.scale
  magnifying_keeps_sides(Segment.of(edge, on.scale), on.spot, place.scale)
  prove magnified(Segment.of(edge, on.scale), place.scale) == magnified(segment, on.scale)
  band_has_if_near(
    magnified(segment, on.scale),
    width * on.scale,
    times(on.spot, place.scale),
    times(place.spot, on.scale),
  )
  magnifying_keeps_band(segment, width, place.spot, on.scale)
}

proof fn near_is_in_band(edge: Edge, drift: Int, place: Place) {
  spec segment = Segment.of(edge, place.scale)
  spec width = 2 * drift * place.scale
  claim is_near_edge(edge, drift, place) == band_has(segment, width, place.spot)

  prove every on: Place {
    if is_on(edge, on) and are_within(drift, on, place) { band_has(segment, width, place.spot) }
  } by {
    band_has_if_within(edge, drift, on, place)
  }

  if band_has(segment, width, place.spot) {
    found = nearest(segment, width, place.spot)
    bands.magnifying_keeps_nearness(
      found.spot,
      times(place.spot, found.scale),
      width * found.scale,
      place.scale,
    )
    near_by(edge, drift, Place { spot: found.spot, scale: place.scale * found.scale }, place)
  }
}

proof fn near_end_is_in_disc(path: Edge, drift: Int, corner: Point, instant: Instant) {
  spec (spot, scale) = (instant.place(path).spot, instant.scale())
  spec line = Segment.of(path, 1)
  claim is_near(Spot.of(corner, scale), spot, 2 * drift * scale)
    == (disc(line, drift, Spot.of(corner, 1)).level(instant) <= 0)

  prove 4 * square_distance(Spot.of(corner, scale), spot)
      - (2 * drift * scale) * (2 * drift * scale)
    == 4 * overshoot(line, drift, Spot.of(corner, 1), instant)
  level_is_overshoot(line, drift, Spot.of(corner, 1), instant)
}

proof fn same_past(path: Edge, end: Point, other: Point, instant: Instant) {
  spec (spot, scale) = (instant.place(path).spot, instant.scale())
  spec large = dot(Spot.of(end, scale), Spot.of(other, scale), spot)
  spec small = past(Segment.of(path, 1), Spot.of(end, 1), Spot.of(other, 1), instant)
  claim sign(large) == sign(small)

  prove large == scale * small
  product_sign(scale, small)
}

proof fn fits_across_strip(path: Edge, drift: Int, edge: Edge, instant: Instant) {
  spec (spot, scale) = (instant.place(path).spot, instant.scale())
  spec segment = Segment.of(edge, scale)
  spec length = dot(segment.from, segment.to, segment.to)
  spec gauge = strip(Segment.of(path, 1), drift, Segment.of(edge, 1))
  claim fits_across(segment.side(spot), length, 2 * drift * scale) == (gauge.level(instant) <= 0)

  fits_as_gauge(segment.side(spot), length, drift, gauge, instant)
}

proof fn fits_as_gauge(side: Int, length: Int, drift: Int, gauge: Gauge, instant: Instant) {
  spec scale = instant.scale()

  require side == scale * gauge.at(instant), drift * drift * length == scale * scale * gauge.limit

  claim fits_across(side, length, 2 * drift * scale) == (gauge.level(instant) <= 0)
}

proof fn near_is_in_a_part(path: Edge, drift: Int, edge: Edge, instant: Instant) {
  spec line = Segment.of(path, 1)
  claim is_near_edge(edge, drift, instant.place(path))
    == (is_in_strip(line, drift, Segment.of(edge, 1), instant)
      or disc(line, drift, Spot.of(edge.from, 1)).level(instant) <= 0
      or disc(line, drift, Spot.of(edge.to, 1)).level(instant) <= 0)

  Place { spot, scale } = instant.place(path)
  segment = Segment.of(edge, scale)
  near_is_in_band(edge, drift, instant.place(path))
  near_end_is_in_disc(path, drift, edge.from, instant)
  near_end_is_in_disc(path, drift, edge.to, instant)
  same_past(path, edge.from, edge.to, instant)
  same_past(path, edge.to, edge.from, instant)
  fits_across_strip(path, drift, edge, instant)
  band_has_ends(segment, 2 * drift * scale, spot)
}

proof fn band_has_ends(segment: Segment, width: Int, spot: Spot) {
  claim if is_near(segment.from, spot, width) or is_near(segment.to, spot, width) {
    band_has(segment, width, spot)
  }

  // A segment has both its ends.
  if is_near(segment.from, spot, width) { band_has_if_near(segment, width, segment.from, spot) }
  if is_near(segment.to, spot, width) { band_has_if_near(segment, width, segment.to, spot) }
}

pub proof fn nears_by_parts(path: Edge, drift: Int, edge: Edge, span: Span) {
  require span.has_start()

  spec line = Segment.of(path, 1)
  spec side = Segment.of(edge, 1)
  spec first = disc(line, drift, side.from)
  spec last = disc(line, drift, side.to)
  spec is_found = strips.enters(line, drift, side, span) or first.dips(span) or last.dips(span)
  claim nears(path, drift, edge, span) == is_found

  prove every instant: Instant {
    if span.has(instant) and is_near_edge(edge, drift, instant.place(path)) { is_found }
  } by {
    near_is_in_a_part(path, drift, edge, instant)
    if first.level(instant) <= 0 {
      first.dip_is_found(span, instant)
    } else if last.level(instant) <= 0 {
      last.dip_is_found(span, instant)
    } else {
      strips.entry_is_found(line, drift, side, span, instant)
    }
  }

  if is_found {
    instant = if first.dips(span) {
      first.witness(span)
    } else if last.dips(span) {
      last.witness(span)
    } else {
      strips.witness(line, drift, side, span)
    }

    near_is_in_a_part(path, drift, edge, instant)
  }
}
