// When a drone is within its drift of an edge, measured square on to it.
import /src/flights { Instant }
import /src/plane { Segment, Spot }
import /src/spans { Span }
import ./discs { disc, level_is_overshoot, overshoot }
import ./gauges { Gauge, has_near_end, near_end, positive_near_end }
import ./instants { lead, zero_of }
import ./segments { dot, has_a_length, product_sign, separates, size_of }

// It measures how far the drone is to the left of the edge's line.
pub spec fn strip(path: Segment, drift: Int, edge: Segment) -> Gauge {
  Gauge {
    first: edge.side(path.from),
    last: edge.side(path.to),
    limit: drift * drift * dot(edge.from, edge.to, edge.to),
  }
}

// This is positive if the drone is past one end of an edge, in the direction of the other.
pub spec fn past(path: Segment, end: Spot, other: Spot, instant: Instant) -> Int {
  instant.mix(dot(end, other, path.from), dot(end, other, path.to))
}

pub spec fn is_beside(path: Segment, edge: Segment, instant: Instant) -> Bool {
  past(path, edge.from, edge.to, instant) > 0 and past(path, edge.to, edge.from, instant) > 0
}

pub spec fn is_in_strip(path: Segment, drift: Int, edge: Segment, instant: Instant) -> Bool {
  is_beside(path, edge, instant) and strip(path, drift, edge).level(instant) <= 0
}

// The program's test.
pub spec fn enters(path: Segment, drift: Int, edge: Segment, span: Span) -> Bool {
  gauge = strip(path, drift, edge)
  at_end = gauge.level(span.end.instant())
  (separates(path, edge) and gauge.changes_sign(span))
    or is_in_strip(path, drift, edge, span.start.instant())
    or (is_beside(path, edge, span.end.instant())
      and (at_end < 0 or (at_end == 0 and span.has_end)))
}

pub proof fn pasts_add_up(path: Segment, edge: Segment, instant: Instant) {
  spec total = past(path, edge.from, edge.to, instant) + past(path, edge.to, edge.from, instant)
  claim if edge.from == edge.to { total == 0 } else { total > 0 }

  has_a_length(edge.from, edge.to)
}

// The path crosses the edge's line between its ends just if those are on opposite sides of it.
proof fn crosses_beside(path: Segment, edge: Segment, instant: Instant) {
  require instant.mix(edge.side(path.from), edge.side(path.to)) == 0,
    edge.side(path.from) != edge.side(path.to)
  claim is_beside(path, edge, instant) == separates(path, edge)

  a = past(path, edge.from, edge.to, instant)
  b = past(path, edge.to, edge.from, instant)
  pasts_add_up(path, edge, instant)

  // The drone is on the path's line, and it's this mix of the edge's ends.
  prove path.side(edge.to) * a + path.side(edge.from) * b == 0
  balances(path.side(edge.to), a, path.side(edge.from), b)
}

proof fn balances(x: Int, a: Int, y: Int, b: Int) {
  require x * a + y * b == 0, a + b > 0, x != y
  claim (a > 0 and b > 0) == ((x < 0 and y > 0) or (x > 0 and y < 0))
}

// Returns an instant of the span at which the drone is in the strip.
pub spec fn witness(path: Segment, drift: Int, edge: Segment, span: Span) -> Instant {
  opaque

  require span.has_start(), enters(path, drift, edge, span)
  claim span.has(result) and is_in_strip(path, drift, edge, result)

  gauge = strip(path, drift, edge)
  start = span.start.instant()
  if is_in_strip(path, drift, edge, start) { return start }
  if separates(path, edge) and gauge.changes_sign(span) {
    proof gauge.zero_is_inside(span)
    proof crosses_beside(path, edge, zero_of(gauge.first, gauge.last))
    proof has_a_length(edge.from, edge.to)
    prove gauge.limit >= 0
    return zero_of(gauge.first, gauge.last)
  }

  if span.has_end { return span.end.instant() }
  Segment { from, to } = edge
  weight = gauge.enough_weight(span)
    + size_of(past(path, from, to, start))
    + size_of(past(path, to, from, start))
    + 1
  proof has_near_end(span, weight)
  proof gauge.dips_near_end(span, weight)
  proof positive_near_end(dot(from, to, path.from), dot(from, to, path.to), span, weight)
  proof positive_near_end(dot(to, from, path.from), dot(to, from, path.to), span, weight)
  near_end(span, weight)
}

// Level with an end of the edge, the strip is as wide as that end's disc.
proof fn meets_disc(path: Segment, drift: Int, edge: Segment, instant: Instant) {
  require edge.from != edge.to, past(path, edge.from, edge.to, instant) == 0
  claim disc(path, drift, edge.from).level(instant) == strip(path, drift, edge).level(instant)

  length = dot(edge.from, edge.to, edge.to)
  along = past(path, edge.from, edge.to, instant)
  prove length * overshoot(path, drift, edge.from, instant)
    == strip(path, drift, edge).excess(instant) + along * along
  product_sign(length, overshoot(path, drift, edge.from, instant))
  level_is_overshoot(path, drift, edge.from, instant)
}

proof fn same_strip_backward(path: Segment, drift: Int, edge: Segment, instant: Instant) {
  spec backward = strip(path, drift, Segment { from: edge.to, to: edge.from })
  claim backward.level(instant) == strip(path, drift, edge).level(instant)
}

// A drone that leaves by an end of the strip is then in that end's disc.
proof fn leaves_by_disc(
  path: Segment,
  drift: Int,
  edge: Segment,
  span: Span,
  end: Spot,
  other: Spot,
  inside: Instant,
  outside: Instant,
) {
  spec gauge = strip(path, drift, edge)

  require (end == edge.from and other == edge.to) or (end == edge.to and other == edge.from)
  require span.has_start(), gauge.dips_at(span, inside), gauge.dips_at(span, outside)
  require edge.from != edge.to,
    past(path, end, other, inside) > 0,
    past(path, end, other, outside) <= 0

  claim disc(path, drift, end).dips(span)

  first = dot(end, other, path.from)
  last = dot(end, other, path.to)
  instants.zero_is_between(first, last, inside, outside)
  exit = zero_of(first, last)
  if lead(exit, inside) > 0 {
    gauge.dips_between(span, inside, exit, outside)
  } else {
    gauge.dips_between(span, outside, exit, inside)
  }

  meets_disc(path, drift, Segment { from: end, to: other }, exit)
  same_strip_backward(path, drift, edge, exit)
  disc(path, drift, end).dip_is_found(span, exit)
}

pub proof fn entry_is_found(
  path: Segment,
  drift: Int,
  edge: Segment,
  span: Span,
  instant: Instant,
) {
  require span.has_start(), span.has(instant), is_in_strip(path, drift, edge, instant)
  claim enters(path, drift, edge, span)
    or disc(path, drift, edge.from).dips(span)
    or disc(path, drift, edge.to).dips(span)

  gauge = strip(path, drift, edge)
  lowest = gauge.lowest(span, instant)
  if past(path, edge.from, edge.to, lowest) <= 0 {
    leaves_by_disc(path, drift, edge, span, edge.from, edge.to, instant, lowest)
  } else if past(path, edge.to, edge.from, lowest) <= 0 {
    leaves_by_disc(path, drift, edge, span, edge.to, edge.from, instant, lowest)
  } else if lowest != span.start.instant() and lowest != span.end.instant() {
    crosses_beside(path, edge, lowest)
  }
}
