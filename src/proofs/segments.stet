// Facts about one or two segments. The prover multiplies out and follows signs, so most proofs here
// need at most the right identity.
import /src/geometry { Edge }
import /src/plane { Place, Segment, Spot, is_between, is_on }

pub spec fn times(spot: Spot, factor: Int) -> Spot {
  Spot { x: spot.x * factor, y: spot.y * factor }
}

pub spec fn magnified(segment: Segment, factor: Int) -> Segment {
  Segment { from: times(segment.from, factor), to: times(segment.to, factor) }
}

// The weighted mean of two spots, on a map that's magnified by the sum of the weights.
pub spec fn mix(a: Spot, weight_a: Int, b: Spot, weight_b: Int) -> Spot {
  Spot { x: a.x * weight_a + b.x * weight_b, y: a.y * weight_a + b.y * weight_b }
}

pub spec fn dot(origin: Spot, a: Spot, b: Spot) -> Int {
  (a.x - origin.x) * (b.x - origin.x) + (a.y - origin.y) * (b.y - origin.y)
}

pub spec fn sign(n: Int) -> Int {
  if n > 0 { 1 } else if n < 0 { -1 } else { 0 }
}

pub spec fn size_of(n: Int) -> Int {
  if n < 0 { -n } else { n }
}

// The sign of a product, which the prover can follow without multiplying.
pub spec fn sign_of(a: Int, b: Int) -> Int {
  if a > 0 { sign(b) } else if a < 0 { -sign(b) } else { 0 }
}

pub proof fn product_sign(a: Int, b: Int) { claim sign(a * b) == sign_of(a, b) }

pub proof fn keeps_order(a: Int, b: Int, factor: Int) {
  require factor > 0
  claim sign(a * factor - b * factor) == sign(a - b)
}

pub proof fn has_a_length(a: Spot, b: Spot) {
  claim if a == b { dot(a, b, b) == 0 } else { dot(a, b, b) > 0 }
}

pub proof fn rescaled(edge: Edge, scale: Int, factor: Int) {
  claim magnified(Segment.of(edge, scale), factor) == Segment.of(edge, scale * factor)
}

pub proof fn magnifying_keeps_sides(segment: Segment, spot: Spot, factor: Int) {
  require factor > 0

  spec large = magnified(segment, factor)
  claim sign(large.side(times(spot, factor))) == sign(segment.side(spot))
  claim large.has(times(spot, factor)) == segment.has(spot)
}

// A segment has everything between two of its spots.
pub proof fn has_mix(segment: Segment, a: Spot, weight_a: Int, b: Spot, weight_b: Int) {
  require segment.has(a), segment.has(b), weight_a >= 0, weight_b >= 0

  spec total = weight_a + weight_b
  claim magnified(segment, total).has(mix(a, weight_a, b, weight_b))
}

// Returns the weights that mix a segment's ends into one of its spots.
pub spec fn weights(segment: Segment, spot: Spot) -> (Int, Int) {
  opaque

  require segment.has(spot)
  claim result.0 >= 0 and result.1 >= 0 and result.0 + result.1 > 0
  claim times(spot, result.0 + result.1) == mix(segment.from, result.0, segment.to, result.1)
  claim spot == segment.to or result.0 > 0
  claim spot == segment.from or result.1 > 0

  Segment { from, to } = segment
  if from.x < to.x { return (to.x - spot.x, spot.x - from.x) }
  if from.x > to.x { return (spot.x - to.x, from.x - spot.x) }
  if from.y < to.y { return (to.y - spot.y, spot.y - from.y) }
  if from.y > to.y { return (spot.y - to.y, from.y - spot.y) }
  (1, 1)
}

// A spot of a segment lies on the side of a line that the segment's ends allow.
pub proof fn side_is_between(segment: Segment, spot: Spot, line: Segment) {
  require segment.has(spot)

  spec first = line.side(segment.from)
  spec last = line.side(segment.to)
  spec middle = line.side(spot)
  claim is_between(first, middle, last)
  claim if first != last and middle == first { spot == segment.from }
  claim if first != last and middle == last { spot == segment.to }

  (s, t) = weights(segment, spot)
  prove s * (middle - first) == t * (last - middle)
}

pub proof fn has_its_parts(segment: Segment, part: Segment, spot: Spot) {
  require segment.has(part.from), segment.has(part.to), part.has(spot)
  claim segment.has(spot)

  side_is_between(part, spot, segment)
}

pub spec fn separates(line: Segment, other: Segment) -> Bool {
  (line.side(other.from) < 0 and line.side(other.to) > 0)
    or (line.side(other.from) > 0 and line.side(other.to) < 0)
}

// The usual test. The next lemmas show that it's true just when the segments share a spot.
pub spec fn meet(a: Segment, b: Segment) -> Bool {
  (separates(a, b) and separates(b, a))
    or a.has(b.from)
    or a.has(b.to)
    or b.has(a.from)
    or b.has(a.to)
}

pub proof fn meet_if_shared(a: Segment, b: Segment, spot: Spot) {
  require a.has(spot), b.has(spot)
  claim meet(a, b)

  side_is_between(a, spot, b)
  side_is_between(b, spot, a)
  prove a.side(b.from) - a.side(b.to) == b.side(a.to) - b.side(a.from)
  if a.side(b.from) == a.side(b.to) {
    // All four ends are in line.
    prove b.side(a.from) == 0 and b.side(a.to) == 0 and a.side(b.from) == 0 and a.side(b.to) == 0

    // Their ranges overlap, so one of them has an end of the other.
    has_by_one_axis(a, b.from)
    has_by_one_axis(a, b.to)
    has_by_one_axis(b, a.from)
    has_by_one_axis(b, a.to)
  }
}

// On a segment's line, one coordinate settles whether a spot is between its ends.
pub proof fn has_by_one_axis(segment: Segment, spot: Spot) {
  require segment.side(spot) == 0

  spec from = segment.from
  spec to = segment.to
  claim if from.x != to.x and is_between(from.x, spot.x, to.x) { segment.has(spot) }
  claim if from.x == to.x and from.y != to.y { spot.x == from.x }
}

// A segment that reaches across a line has the spot where the two lines cross.
pub proof fn has_where_line_crosses(segment: Segment, spot: Spot, line: Segment) {
  spec first = line.side(segment.from)
  spec last = line.side(segment.to)

  require segment.side(spot) == 0, line.side(spot) == 0, first != last, is_between(first, 0, last)

  claim segment.has(spot)

  Segment { from, to } = segment
  prove first * (to.x - spot.x) - last * (from.x - spot.x)
    == line.side(spot) * (to.x - from.x) - segment.side(spot) * (line.to.x - line.from.x)
  prove first * (to.y - spot.y) - last * (from.y - spot.y)
    == line.side(spot) * (to.y - from.y) - segment.side(spot) * (line.to.y - line.from.y)
  product_sign(last, from.y - spot.y)
}

// Returns a spot that the segments share, and how much they have to be magnified for it.
pub spec fn meeting(a: Segment, b: Segment) -> Place {
  opaque

  require meet(a, b)
  claim magnified(a, result.scale).has(result.spot) and magnified(b, result.scale).has(result.spot)

  if a.has(b.from) { return Place { spot: b.from, scale: 1 } }
  if a.has(b.to) { return Place { spot: b.to, scale: 1 } }
  if b.has(a.from) { return Place { spot: a.from, scale: 1 } }
  if b.has(a.to) { return Place { spot: a.to, scale: 1 } }
  s = size_of(a.side(b.to))
  t = size_of(a.side(b.from))
  u = size_of(b.side(a.to))
  v = size_of(b.side(a.from))
  proof lines_cross(a, b)
  proof has_mix(b, b.from, s, b.to, t)
  proof has_mix(a, a.from, u, a.to, v)
  prove s + t == u + v and mix(b.from, s, b.to, t) == mix(a.from, u, a.to, v) by {
    cases a.side(b.to) > 0
  }

  Place { spot: mix(b.from, s, b.to, t), scale: s + t }
}

pub proof fn boxes_meet(a: Segment, b: Segment) {
  require meet(a, b)
  claim max(a.from.x, a.to.x) >= min(b.from.x, b.to.x)
    and max(b.from.x, b.to.x) >= min(a.from.x, a.to.x)
  claim max(a.from.y, a.to.y) >= min(b.from.y, b.to.y)
    and max(b.from.y, b.to.y) >= min(a.from.y, a.to.y)

  shared = meeting(a, b)

  // Both boxes have the shared spot.
  ranges_meet(a.from.x, a.to.x, b.from.x, b.to.x, shared.spot.x, shared.scale)
  ranges_meet(a.from.y, a.to.y, b.from.y, b.to.y, shared.spot.y, shared.scale)
}

proof fn ranges_meet(a: Int, b: Int, c: Int, d: Int, value: Int, scale: Int) {
  require scale > 0,
    is_between(a * scale, value, b * scale),
    is_between(c * scale, value, d * scale)
  claim max(a, b) >= min(c, d) and max(c, d) >= min(a, b)
}

// Where two lines cross can be worked out along either of them.
pub proof fn lines_cross(a: Segment, b: Segment) {
  claim a.side(b.to) - a.side(b.from) == b.side(a.from) - b.side(a.to)
  claim mix(b.from, a.side(b.to), b.to, -a.side(b.from))
    == mix(a.from, -b.side(a.to), a.to, b.side(a.from))
}

pub proof fn magnifying_keeps_meeting(a: Segment, b: Segment, factor: Int) {
  require factor > 0
  claim meet(magnified(a, factor), magnified(b, factor)) == meet(a, b)

  magnifying_keeps_sides(a, b.from, factor)
  magnifying_keeps_sides(a, b.to, factor)
  magnifying_keeps_sides(b, a.from, factor)
  magnifying_keeps_sides(b, a.to, factor)
}

pub proof fn edges_meet(a: Edge, b: Edge) {
  claim meet(Segment.of(a, 1), Segment.of(b, 1))
    == any place: Place { is_on(a, place) and is_on(b, place) }

  if meet(Segment.of(a, 1), Segment.of(b, 1)) {
    shared = meeting(Segment.of(a, 1), Segment.of(b, 1))
    prove is_on(a, shared) and is_on(b, shared)
  }

  prove every place: Place {
    if is_on(a, place) and is_on(b, place) { meet(Segment.of(a, 1), Segment.of(b, 1)) }
  } by {
    meet_if_shared(Segment.of(a, place.scale), Segment.of(b, place.scale), place.spot)
    magnifying_keeps_meeting(Segment.of(a, 1), Segment.of(b, 1), place.scale)
  }
}
