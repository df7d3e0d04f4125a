import ./flights { Waypoint }
import ./shapes

// A leg from 10 to 22 seconds, between two heights in metres.
fn climb(first: Int, last: Int) -> Leg {
  Leg {
    from: Waypoint { position: shapes.at(0, 0), height: first * 1000, time: 10 },
    to: Waypoint { position: shapes.at(0, 0), height: last * 1000, time: 22 },
  }
}

// Whether the span has the point that's this many 120ths of the way along its leg.
fn Span.has_step(self, step: Int) -> Bool {
  to_end = @end.behind * 120 - step * @end.scale()
  step * @start.scale() >= @start.behind * 120 and (to_end > 0 or (to_end == 0 and @has_end))
}

type Level = Int where 0 <= it <= 5
type Time = Int where 8 <= it <= 24

test "a span has just the instants that are within the heights and the times" (
  levels: [Level; 4],
  from: Time,
  until: Time,
) {
  [first, last, a, b] = levels
  span = Span.of(climb(first, last), shapes.heights(min(a, b), max(a, b)), from, until)
  steps = List.filled_by(121, step => step).filter(step => {
    height = first * 120 + (last - first) * step
    min(a, b) * 120 <= height <= max(a, b) * 120 and from * 10 <= 100 + step < until * 10
  })

  expect (span is none) == steps.is_empty()
  if span is some(found) {
    for step in 0..=120 { expect found.has_step(step) == steps.has(step) }
  }
}

test "a drone that only touches the ceiling is there for one instant" {
  arrival = Mark { behind: 60_000, ahead: 0 }
  span = Span.of(climb(260, 200), shapes.heights(0, 200), 22, 23)
  expect span?.start == arrival and span?.has_end == true
  expect Span.of(climb(260, 200), shapes.heights(0, 200), 0, 22) is none
}
