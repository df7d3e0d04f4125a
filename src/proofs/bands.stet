// Two segments come within half a width of each other just when they meet, or an end of one is that
// near the other.
import /src/geometry { Edge }
import /src/plane { Place, Segment, Spot, is_between, is_in_band, is_near, is_on, square_distance }
import ./segments {
  dot, has_mix, has_where_line_crosses, keeps_order, magnified, magnifying_keeps_meeting, meet,
  meet_if_shared, meeting, mix, separates, side_is_between, size_of, times,
}

// The usual test, which measures to an end of the segment or else square on to it.
pub spec fn band_has(segment: Segment, width: Int, spot: Spot) -> Bool {
  Segment { from, to } = segment
  if dot(from, to, spot) <= 0 { return is_near(from, spot, width) }
  if dot(to, from, spot) <= 0 { return is_near(to, spot, width) }
  fits_across(segment.side(spot), dot(from, to, to), width)
}

// A spot's distance from a line is its `side`, divided by the root of the square length.
pub spec fn fits_across(side: Int, square_length: Int, width: Int) -> Bool {
  opaque

  4 * side * side <= width * width * square_length
}

pub proof fn rounding_up_is_exact(side: Int, square_length: Int, rounded: Int, width: Int) {
  require square_length > 0,
    (rounded - 1) * square_length < 4 * side * side <= rounded * square_length
  claim fits_across(side, square_length, width) == (rounded <= width * width)
}

pub spec fn band_meets(a: Segment, width: Int, b: Segment) -> Bool {
  meet(a, b)
    or band_has(a, width, b.from)
    or band_has(a, width, b.to)
    or band_has(b, width, a.from)
    or band_has(b, width, a.to)
}

// Returns a spot of the segment that's near enough, and how much the map is magnified for it.
pub spec fn nearest(segment: Segment, width: Int, spot: Spot) -> Place {
  opaque

  require band_has(segment, width, spot)
  claim magnified(segment, result.scale).has(result.spot)
  claim is_near(result.spot, times(spot, result.scale), width * result.scale)

  Segment { from, to } = segment
  if dot(from, to, spot) <= 0 { return Place { spot: from, scale: 1 } }
  if dot(to, from, spot) <= 0 { return Place { spot: to, scale: 1 } }
  proof foot_is_near(segment, width, spot)
  proof has_mix(segment, from, dot(to, from, spot), to, dot(from, to, spot))
  Place {
    spot: mix(from, dot(to, from, spot), to, dot(from, to, spot)),
    scale: dot(to, from, spot) + dot(from, to, spot),
  }
}

proof fn foot_is_near(segment: Segment, width: Int, spot: Spot) {
  spec s = dot(segment.to, segment.from, spot)
  spec t = dot(segment.from, segment.to, spot)

  require s + t > 0,
    4 * segment.side(spot) * segment.side(spot)
      <= width * width * dot(segment.from, segment.to, segment.to)

  claim is_near(mix(segment.from, s, segment.to, t), times(spot, s + t), width * (s + t))

  foot = mix(segment.from, s, segment.to, t)
  Segment { from, to } = segment
  square_on(
    foot,
    times(spot, s + t),
    segment.side(spot),
    from.y - to.y,
    to.x - from.x,
    s + t,
    width,
  )
}

proof fn square_on(foot: Spot, spot: Spot, side: Int, x: Int, y: Int, length: Int, width: Int) {
  require spot.x - foot.x == side * x, spot.y - foot.y == side * y, length == x * x + y * y
  require length > 0, 4 * side * side <= width * width * length
  claim is_near(foot, spot, width * length)
}

// No spot of a segment is nearer than the end that the other spot lies beyond.
proof fn end_is_nearest(segment: Segment, on: Spot, spot: Spot) {
  require segment.has(on), dot(segment.from, segment.to, spot) <= 0
  claim square_distance(segment.from, spot) <= square_distance(on, spot)

  Segment { from, to } = segment
  across = Segment { from, to: Spot { x: from.x + spot.y - from.y, y: from.y - spot.x + from.x } }
  side_is_between(segment, on, across)
}

proof fn foot_is_nearest(segment: Segment, width: Int, on: Spot, spot: Spot) {
  require segment.side(on) == 0, is_near(on, spot, width)

  spec length = dot(segment.from, segment.to, segment.to)
  claim 4 * segment.side(spot) * segment.side(spot) <= width * width * length

  Segment { from, to } = segment
  across = segment.side(spot) - segment.side(on)
  along = dot(from, to, spot) - dot(from, to, on)
  prove across * across + along * along == square_distance(on, spot) * length
}

pub proof fn band_has_if_near(segment: Segment, width: Int, on: Spot, spot: Spot) {
  require segment.has(on), is_near(on, spot, width)
  claim band_has(segment, width, spot)

  // The spot lies beyond one end, beyond the other, or beside the segment.
  if dot(segment.from, segment.to, spot) <= 0 {
    end_is_nearest(segment, on, spot)
  } else if dot(segment.to, segment.from, spot) <= 0 {
    end_is_nearest(Segment { from: segment.to, to: segment.from }, on, spot)
  } else {
    foot_is_nearest(segment, width, on, spot)
  }
}

pub proof fn magnifying_keeps_nearness(a: Spot, b: Spot, width: Int, factor: Int) {
  require factor > 0
  claim is_near(times(a, factor), times(b, factor), width * factor) == is_near(a, b, width)
}

pub proof fn magnifying_keeps_band(segment: Segment, width: Int, spot: Spot, factor: Int) {
  require factor > 0
  claim band_has(magnified(segment, factor), width * factor, times(spot, factor))
    == band_has(segment, width, spot)

  Segment { from, to } = segment
  magnifying_keeps_nearness(from, spot, width, factor)
  magnifying_keeps_nearness(to, spot, width, factor)
  large = magnified(segment, factor)
  square = factor * factor
  prove dot(large.from, large.to, times(spot, factor)) == dot(from, to, spot) * square
  prove dot(large.to, large.from, times(spot, factor)) == dot(to, from, spot) * square
  keeps_order(dot(from, to, spot), 0, square)
  keeps_order(dot(to, from, spot), 0, square)
  same_ratio(
    segment.side(spot),
    dot(from, to, to),
    large.side(times(spot, factor)),
    dot(large.from, large.to, large.to),
    width,
    factor,
  )
}

proof fn same_ratio(
  side: Int,
  length: Int,
  large_side: Int,
  large_length: Int,
  width: Int,
  factor: Int,
) {
  require factor > 0,
    large_side == side * (factor * factor),
    large_length == length * (factor * factor)
  claim fits_across(large_side, large_length, width * factor) == fits_across(side, length, width)
}

// The spot is near a mix of two spots of the segment, if the way there is no longer than `way`.
proof fn band_has_if_short(
  segment: Segment,
  width: Int,
  a: Spot,
  s: Int,
  b: Spot,
  t: Int,
  spot: Spot,
  way: Spot,
  part: Int,
  whole: Int,
) {
  require segment.has(a), segment.has(b), s >= 0, t >= 0, s + t > 0, whole > 0
  require is_near(Spot { x: 0, y: 0 }, way, width), size_of(part) <= whole * (s + t)
  require (spot.x * (s + t) - mix(a, s, b, t).x) * whole == way.x * part
  require (spot.y * (s + t) - mix(a, s, b, t).y) * whole == way.y * part
  claim band_has(segment, width, spot)

  on = mix(a, s, b, t)
  no_longer(spot.x * (s + t) - on.x, whole, way.x, part, s + t)
  no_longer(spot.y * (s + t) - on.y, whole, way.y, part, s + t)
  magnifying_keeps_nearness(Spot { x: 0, y: 0 }, way, width, s + t)
  band_has_if_near(magnified(segment, s + t), width * (s + t), on, times(spot, s + t))
  magnifying_keeps_band(segment, width, spot, s + t)
}

proof fn no_longer(length: Int, whole: Int, way: Int, part: Int, factor: Int) {
  require whole > 0, length * whole == way * part, size_of(part) <= whole * factor
  claim length * length <= way * factor * way * factor

  mul_monotonic(part * part, whole * factor * whole * factor, way * way)
}

// `a` has `on`, which is near `spot` of `b`. Follow `b` from there to its end that's no further
// from a's line, and measure to `a` in the same direction as before. That's never longer. Either it
// gets to the end of `b`, or to an end of `a` first.
proof fn slides_to_an_end(a: Segment, width: Int, b: Segment, on: Spot, spot: Spot, end: Spot) {
  require a.has(on), b.has(spot), b.has(end), is_near(on, spot, width)
  require a.side(spot) > 0, size_of(a.side(end)) <= a.side(spot)
  claim band_has(a, width, end) or band_has(b, width, a.from) or band_has(b, width, a.to)

  link = Segment { from: on, to: spot }
  way = Spot { x: spot.x - on.x, y: spot.y - on.y }
  side_is_between(a, on, link)
  if link.side(end) > link.side(a.from) {
    passes_an_end(a, width, b, link, end, a.from)
  } else if link.side(end) < link.side(a.to) {
    passes_an_end(a, width, b, link, end, a.to)
  } else {
    s = link.side(end) - link.side(a.to)
    t = link.side(a.from) - link.side(end)
    band_has_if_short(a, width, a.from, s, a.to, t, end, way, a.side(end), 1)
  }
}

proof fn passes_an_end(a: Segment, width: Int, b: Segment, link: Segment, end: Spot, corner: Spot) {
  spec whole = a.side(link.to) - a.side(link.from)

  require a.side(link.from) == 0, a.side(corner) == 0, whole > 0, size_of(a.side(end)) <= whole
  require b.has(link.to), b.has(end), is_near(link.from, link.to, width)
  require is_between(0, link.side(corner), link.side(end)), link.side(corner) != link.side(end)

  claim band_has(b, width, corner)

  way = Spot { x: link.from.x - link.to.x, y: link.from.y - link.to.y }
  u = link.side(end) - link.side(corner)
  v = link.side(corner)
  rise = u * (a.side(link.to) - a.side(corner)) + v * (a.side(end) - a.side(corner))
  s = size_of(u)
  t = size_of(v)
  part = if u > 0 { rise } else { -rise }
  prove size_of(part) <= whole * (s + t) by {
    weighted_size(u, a.side(link.to) - a.side(corner), v, a.side(end) - a.side(corner), whole)
  }

  if u > 0 {
    band_has_if_short(b, width, link.to, u, end, v, corner, way, rise, whole)
  } else {
    band_has_if_short(b, width, link.to, -u, end, -v, corner, way, -rise, whole)
  }
}

pub proof fn weighted_size(u: Int, a: Int, v: Int, b: Int, limit: Int) {
  require size_of(a) <= limit, size_of(b) <= limit
  claim size_of(u * a + v * b) <= limit * (size_of(u) + size_of(v))
}

// A spot that's in line with a segment is on it, or is nearest to an end.
proof fn in_line(a: Segment, width: Int, b: Segment, on: Spot, spot: Spot) {
  require a.has(on), b.has(spot), is_near(on, spot, width), a.side(spot) == 0
  claim band_meets(a, width, b)

  Segment { from, to } = a
  band_has_if_near(a, width, on, spot)
  if dot(from, to, spot) <= 0 {
    band_has_if_near(b, width, spot, from)
  } else if dot(to, from, spot) <= 0 {
    band_has_if_near(b, width, spot, to)
  } else {
    across = Segment {
      from: spot,
      to: Spot { x: spot.x + to.y - from.y, y: spot.y - to.x + from.x },
    }

    has_where_line_crosses(a, spot, across)
    meet_if_shared(a, b, spot)
  }
}

proof fn when_on_one_side(a: Segment, width: Int, b: Segment, on: Spot, spot: Spot) {
  require a.has(on), b.has(spot), is_near(on, spot, width), not separates(a, b)
  claim band_meets(a, width, b)

  side_is_between(b, spot, a)
  end = if size_of(a.side(b.from)) <= size_of(a.side(b.to)) { b.from } else { b.to }
  if a.side(spot) == 0 {
    in_line(a, width, b, on, spot)
  } else if a.side(spot) > 0 {
    slides_to_an_end(a, width, b, on, spot, end)
  } else {
    backward = Segment { from: a.to, to: a.from }
    same_band_backward(a, width, end)
    slides_to_an_end(backward, width, b, on, spot, end)
  }
}

proof fn same_band_backward(segment: Segment, width: Int, spot: Spot) {
  spec backward = Segment { from: segment.to, to: segment.from }
  claim backward.side(spot) == -segment.side(spot)
  claim band_has(backward, width, spot) == band_has(segment, width, spot)
}

proof fn band_meets_if_near(a: Segment, width: Int, b: Segment, on: Spot, spot: Spot, factor: Int) {
  require factor > 0,
    magnified(a, factor).has(on),
    magnified(b, factor).has(spot),
    is_near(on, spot, width * factor)
  claim band_meets(a, width, b)

  large_a = magnified(a, factor)
  large_b = magnified(b, factor)
  prove band_meets(large_a, width * factor, large_b) by {
    // Unless they cross, one of them keeps to one side of the other's line.
    if not separates(large_a, large_b) {
      when_on_one_side(large_a, width * factor, large_b, on, spot)
    } else if not separates(large_b, large_a) {
      when_on_one_side(large_b, width * factor, large_a, spot, on)
    }
  }

  magnifying_keeps_meeting(a, b, factor)
  magnifying_keeps_band(a, width, b.from, factor)
  magnifying_keeps_band(a, width, b.to, factor)
  magnifying_keeps_band(b, width, a.from, factor)
  magnifying_keeps_band(b, width, a.to, factor)
}

pub spec fn reaches(leg: Edge, width: Int, edge: Edge) -> Bool {
  any place: Place { is_on(edge, place) and is_in_band(leg, width, place) }
}

pub proof fn reaches_by(leg: Edge, width: Int, edge: Edge, on: Spot, place: Place) {
  require Segment.of(leg, place.scale).has(on),
    is_on(edge, place),
    is_near(on, place.spot, width * place.scale)
  claim reaches(leg, width, edge)
}

pub proof fn wider_band_reaches(leg: Edge, width: Int, wider: Int, edge: Edge) {
  require 0 <= width <= wider
  claim if reaches(leg, width, edge) { reaches(leg, wider, edge) }
}

proof fn reaches_at_an_end(a: Edge, width: Int, b: Edge, end: Spot) {
  require end == Spot.of(b.from, 1) or end == Spot.of(b.to, 1),
    band_has(Segment.of(a, 1), width, end)
  claim reaches(a, width, b) and reaches(b, width, a)

  found = nearest(Segment.of(a, 1), width, end)
  other = Place { spot: times(end, found.scale), scale: found.scale }
  prove is_on(a, found) and is_on(b, other)

  // The same two spots serve in both directions.
  reaches_by(a, width, b, found.spot, other)
  reaches_by(b, width, a, other.spot, found)
}

pub proof fn band_meets_what_it_reaches(leg: Edge, width: Int, edge: Edge) {
  spec a = Segment.of(leg, 1)
  spec b = Segment.of(edge, 1)
  claim band_meets(a, width, b) == reaches(leg, width, edge)

  prove every place: Place {
    every on: Spot {
      if is_on(edge, place)
          and Segment.of(leg, place.scale).has(on)
          and is_near(on, place.spot, width * place.scale) {
        band_meets(a, width, b)
      }
    }
  } by {
    band_meets_if_near(a, width, b, on, place.spot, place.scale)
  }

  if meet(a, b) {
    reaches_by(leg, width, edge, meeting(a, b).spot, meeting(a, b))
  }

  // Any of the four ends may be the near one.
  if band_has(a, width, b.from) { reaches_at_an_end(leg, width, edge, b.from) }
  if band_has(a, width, b.to) { reaches_at_an_end(leg, width, edge, b.to) }
  if band_has(b, width, a.from) { reaches_at_an_end(edge, width, leg, a.from) }
  if band_has(b, width, a.to) { reaches_at_an_end(edge, width, leg, a.to) }
}
