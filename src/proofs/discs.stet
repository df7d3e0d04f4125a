// When a drone is within its drift of a corner.
import /src/flights { Instant }
import /src/plane { Segment, Spot, square_distance }
import /src/spans { Span }
import ./gauges { Gauge }
import ./segments { dot, has_a_length, sign }

// This is positive if the drone is further than the drift from the corner.
pub spec fn overshoot(path: Segment, drift: Int, corner: Spot, instant: Instant) -> Int {
  x = instant.mix(path.from.x - corner.x, path.to.x - corner.x)
  y = instant.mix(path.from.y - corner.y, path.to.y - corner.y)
  x * x + y * y - (drift * instant.scale()) * (drift * instant.scale())
}

// It measures how far the drone has gone past the corner, along the path.
pub spec fn disc(path: Segment, drift: Int, corner: Spot) -> Gauge {
  Segment { from, to } = path
  limit = if from == to {
    drift * drift - square_distance(from, corner)
  } else {
    drift * drift * dot(from, to, to) - path.side(corner) * path.side(corner)
  }

  Gauge { first: -dot(from, to, corner), last: dot(to, from, corner), limit }
}

pub proof fn level_is_overshoot(path: Segment, drift: Int, corner: Spot, instant: Instant) {
  spec gauge = disc(path, drift, corner)
  claim gauge.level(instant) == sign(overshoot(path, drift, corner, instant))

  if path.from == path.to {
    prove gauge.excess(instant) == overshoot(path, drift, corner, instant)
  } else {
    length = dot(path.from, path.to, path.to)
    has_a_length(path.from, path.to)
    prove gauge.excess(instant) == length * overshoot(path, drift, corner, instant)
  }
}

// The drone never moves backward along its path.
pub proof fn passes_forward(path: Segment, drift: Int, corner: Spot, span: Span) {
  require span.has_start()

  spec gauge = disc(path, drift, corner)
  claim gauge.changes_sign(span)
    == (gauge.at(span.start.instant()) < 0 < gauge.at(span.end.instant()))
  claim if gauge.changes_sign(span) { path.from != path.to }

  gauge.follows_trend(span.start.instant(), span.end.instant())
}
