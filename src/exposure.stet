// Whether a drone is ever over an area or within its drift of it, and within its heights, during
// part of a leg. Hours play no part here. Nothing is sampled or rounded.
import ./airspace { Area }
import ./flights { Instant, Leg }
import ./geometry { Bounds, Coordinate, Distance, Edge, Point, compare_length, dot, turn }
import ./plane { Segment, Spot }
import ./proofs/discs
import ./proofs/entering
import ./proofs/gauges { Gauge }
import ./proofs/drifting
import ./proofs/seconds
import ./proofs/segments { sign }
import ./proofs/shortcuts
import ./proofs/strips
import ./spans { Mark, Span, TimeLimit }

// An area, with what every flight needs to know of its outline.
pub type Obstacle { pub readonly area: Area, bounds: Bounds, edges: List<Edge> }
  claim every corner in @area.outline { @bounds.has(corner) }
  claim @edges == plane.edges_of(@area.outline)

// The part of a leg's path that's flown during a span.
type Stretch { path: Edge, span: Span, drift: Distance }
  claim @span.has_start()

pub fn Obstacle.of(area: Area) -> Obstacle {
  claim result.area == area

  Obstacle { area, bounds: Bounds.around(area.outline), edges: geometry.edges(area.outline) }
}

pub spec fn areas_of(obstacles: [Obstacle]) -> [Area] { obstacles.map(obstacle => obstacle.area) }

// A quick test, which rules out most legs.
pub fn Obstacle.may_expose(self, leg: Leg, drift: Distance) -> Bool {
  claim every second: Int { result or not leg.is_exposed_in(@area, drift, second) }

  spec is_near = @bounds.meets(leg.path().bounds().widened(drift))
  prove every instant: Instant { is_near or not leg.is_exposed(@area, drift, instant) } by {
    shortcuts.near_outline_is_in_box(@bounds, @area.outline, drift, instant.place(leg.path()))
    if leg.is_exposed(@area, drift, instant) {
      shortcuts.boxes_meet(@bounds, drift, leg.path(), spans.whole_leg, leg.path(), instant)
    }
  }

  @bounds.meets(leg.path().bounds().widened(drift))
}

// Whether the drone is exposed to the area at `from` seconds or later, and before `until`.
pub fn Obstacle.exposes(
  self,
  leg: Leg,
  drift: Distance,
  from: TimeLimit,
  until: TimeLimit,
) -> Bool {
  claim result == any second in from..until { leg.is_exposed_in(@area, drift, second) }

  proof seconds.exposed_in_some_second(leg, @area, drift, from, until)
  span = Span.of(leg, @area.heights, from, until) else return false
  @is_neared_by(Stretch { path: leg.path(), span, drift })
}

fn Obstacle.is_neared_by(self, stretch: Stretch) -> Bool {
  claim result == entering.nears_outline(stretch.path, stretch.drift, @area.outline, stretch.span)

  Stretch { path, span, drift } = stretch
  ends = Edge { from: rounded_down(path, span.start), to: rounded_down(path, span.end) }
  surroundings = ends.bounds().widened(drift)
  proof shortcuts.outline_is_in_surroundings(@bounds, @area.outline, drift, path, span, ends)
  if not @bounds.meets(surroundings) { return false }

  // A drone that keeps away from the edges is inside all the time, or not at all.
  proof entering.starts_inside_or_nears_an_edge(path, drift, @area.outline, span)
  prove every edge in @edges {
    if drifting.nears(path, drift, edge, span) {
      edge.bounds().meets(surroundings) and not shortcuts.is_wide(path, drift, edge)
    }
  } by {
    shortcuts.edge_is_not_passed_over(edge, drift, path, span, ends)
  }

  stretch.winding(@edges, ends.from) != 0 or @edges.any(edge => {
    edge.bounds().meets(surroundings) and not stretch.is_wide_of(edge) and stretch.nears(edge)
  })
}

// Returns the position at the mark, rounded down to the millimetre.
fn rounded_down(path: Edge, mark: Mark) -> Point {
  claim shortcuts.rounds_to(mark.instant().place(path), result)

  Point {
    x: Coordinate(mark.mix(path.from.x, path.to.x).floor_div(mark.scale())),
    y: Coordinate(mark.mix(path.from.y, path.to.y).floor_div(mark.scale())),
  }
}

// Returns how often the edges wind around the stretch's start, which rounds down to `start`.
fn Stretch.winding(self, edges: [Edge], start: Point) -> Int {
  proved require shortcuts.rounds_to(@span.start.instant().place(@path), start)
  claim result == plane.winding(edges, @span.start.instant().place(@path))

  edges.sum(edge => @crossing(edge, start))
}

fn Stretch.crossing(self, edge: Edge, start: Point) -> Int {
  spec place = @span.start.instant().place(@path)
  claim if shortcuts.rounds_to(place, start) {
    result == Segment.of(edge, place.scale).crossing(place.spot)
  }

  proof if shortcuts.rounds_to(place, start) {
    entering.crossing_when_rounded(@path, edge, @span.start.instant(), start)
  }

  if edge.from.y <= start.y < edge.to.y and @side(edge, @span.start) > 0 { return 1 }
  if edge.to.y <= start.y < edge.from.y and @side(edge, @span.start) < 0 { return -1 }
  0
}

// Like `turn`, for the position at a mark. It's multiplied by the mark's scale.
fn Stretch.side(self, edge: Edge, mark: Mark) -> i128 {
  claim result == @strip(edge).at(mark.instant())

  mark.mix(turn(edge.from, edge.to, @path.from), turn(edge.from, edge.to, @path.to))
}

// A quick test for an edge that's all on one side of the path's line, and well beyond the drift.
fn Stretch.is_wide_of(self, edge: Edge) -> Bool {
  claim result == shortcuts.is_wide(@path, @drift, edge)

  Edge { from, to } = @path
  limit = i128(@drift) * ((to.x - from.x).abs() + (to.y - from.y).abs())
  first = turn(from, to, edge.from)
  last = turn(from, to, edge.to)
  min(first, last) > limit or max(first, last) < -limit
}

// What's within the drift of an edge is a disc at each end, and a strip between them.
fn Stretch.nears(self, edge: Edge) -> Bool {
  claim result == drifting.nears(@path, @drift, edge, @span)

  proof drifting.nears_by_parts(@path, @drift, edge, @span)
  @enters_strip(edge) or @enters_disc(edge.from) or @enters_disc(edge.to)
}

// The drone is nearest to the corner at an end of the stretch, or where it passes it.
fn Stretch.enters_disc(self, corner: Point) -> Bool {
  claim result == @disc(corner).dips(@span)

  @compare_to_disc(corner, @span.start) <= 0
    or @counts_at_end(@compare_to_disc(corner, @span.end))
    or @passes_close_to(corner)
}

// This may miss a drone that's in the strip and that also enters one of the edge's discs.
fn Stretch.enters_strip(self, edge: Edge) -> Bool {
  claim result == strips.enters(Segment.of(@path, 1), @drift, Segment.of(edge, 1), @span)

  @crosses(edge)
    or @compare_to_strip(edge, @span.start) <= 0
    or @counts_at_end(@compare_to_strip(edge, @span.end))
}

// If the end is left out, just touching there doesn't count. But a drone that's any nearer there
// was near enough a moment before.
fn Stretch.counts_at_end(self, comparison: Int) -> Bool {
  comparison < 0 or (comparison == 0 and @span.has_end)
}

// Returns -1, 0 or 1, as the distance from the corner is less than the drift, the same, or more.
fn Stretch.compare_to_disc(self, corner: Point, mark: Mark) -> Int {
  claim result == @disc(corner).level(mark.instant())

  proof discs.level_is_overshoot(Segment.of(@path, 1), @drift, Spot.of(corner, 1), mark.instant())
  x = mark.mix(@path.from.x - corner.x, @path.to.x - corner.x)
  y = mark.mix(@path.from.y - corner.y, @path.to.y - corner.y)
  limit = i128(@drift) * mark.scale()
  prove x * x + y * y - limit * limit
    == discs.overshoot(Segment.of(@path, 1), @drift, Spot.of(corner, 1), mark.instant())
  compare_length(x, y, limit)
}

// The same for the distance square on to the edge. It's 1 unless that falls between its ends.
fn Stretch.compare_to_strip(self, edge: Edge, mark: Mark) -> Int {
  claim result
    == if strips.is_beside(Segment.of(@path, 1), Segment.of(edge, 1), mark.instant()) {
      @strip(edge).level(mark.instant())
    } else {
      1
    }

  Edge { from, to } = edge
  is_beside = mark.mix(dot(from, to, @path.from), dot(from, to, @path.to)) > 0
    and mark.mix(dot(to, from, @path.from), dot(to, from, @path.to)) > 0
  if not is_beside { return 1 }
  side = @side(edge, mark)
  limit = i128(@drift) * mark.scale()
  prove side * side - limit * limit * dot(from, to, to) == @strip(edge).excess(mark.instant())
  compare_to_line(edge, side, limit)
}

// Compares the distance from a line with the limit. `side` is that distance times the line's
// length.
fn compare_to_line(line: Edge, side: i128, limit: i128) -> Int {
  claim result == sign(side * side - limit * limit * dot(line.from, line.to, line.to))

  -compare_length(limit * (line.to.x - line.from.x), limit * (line.to.y - line.from.y), side.abs())
}

// Whether the corner is ahead at the start and behind at the end, and is within the drift of the
// path's line.
fn Stretch.passes_close_to(self, corner: Point) -> Bool {
  claim result == (@disc(corner).changes_sign(@span) and @disc(corner).limit >= 0)

  proof discs.passes_forward(Segment.of(@path, 1), @drift, Spot.of(corner, 1), @span)
  Edge { from, to } = @path
  first = -dot(from, to, corner)
  last = dot(to, from, corner)
  prove @span.start.mix(first, last) == @disc(corner).at(@span.start.instant())
  prove @span.end.mix(first, last) == @disc(corner).at(@span.end.instant())
  prove if from != to {
    @disc(corner).limit
      == @drift * @drift * dot(from, to, to) - turn(from, to, corner) * turn(from, to, corner)
  }

  @span.start.mix(first, last) < 0 < @span.end.mix(first, last)
    and compare_to_line(@path, turn(from, to, corner), @drift) <= 0
}

// Whether the stretch and the edge cross, and not at an end of either.
fn Stretch.crosses(self, edge: Edge) -> Bool {
  claim result
    == (segments.separates(Segment.of(@path, 1), Segment.of(edge, 1))
      and @strip(edge).changes_sign(@span))

  @path.separates(edge) and @side(edge, @span.start).sign() * @side(edge, @span.end).sign() < 0
}

spec fn Stretch.disc(self, corner: Point) -> Gauge {
  discs.disc(Segment.of(@path, 1), @drift, Spot.of(corner, 1))
}

spec fn Stretch.strip(self, edge: Edge) -> Gauge {
  strips.strip(Segment.of(@path, 1), @drift, Segment.of(edge, 1))
}
