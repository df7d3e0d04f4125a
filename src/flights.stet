// A drone's planned flight, and what it means to be blocked.
import ./airspace { Area, Heights, Minute, Name, is_during, minutes_per_day }
import ./geometry { Coordinate, Distance, Edge, Point }
import ./plane { Place, Spot, is_near_outline }

pub const max_seconds = 60 * minutes_per_day

// Whole seconds since departure.
pub type Second = Int where 0 <= it <= max_seconds

pub data Waypoint { position: Point, height: Coordinate, time: Second }

pub type Waypoints = List<Waypoint>
  where it.size >= 2, it[0].time == 0, every i in 1..it.size { it[i - 1].time < it[i].time }

// `drift` is how far the drone may stray from its path on the map. Users know it as the "margin".
pub data Flight { name: Name, depart: Minute, drift: Distance, waypoints: Waypoints }

// On a leg, position and height change steadily.
pub data Leg { from: Waypoint, to: Waypoint } where from.time < to.time

pub fn Flight.legs(self) -> List<Leg> {
  claim result.size == @waypoints.size - 1
  claim every i, leg in result { leg == @leg(i) }

  List.filled_by(@waypoints.size - 1, i => Leg { from: @waypoints[i], to: @waypoints[i + 1] })
}

// The leg as it looks on the map.
pub fn Leg.path(self) -> Edge { Edge { from: @from.position, to: @to.position } }

// How the claims name an instant of a leg: it divides the leg in the ratio of `behind` to `ahead`.
// These numbers have no limit, so that covers every fraction of a second, and both waypoints.
pub spec data Instant { behind: Int, ahead: Int } where behind >= 0, ahead >= 0, behind + ahead > 0

pub spec fn Instant.scale(self) -> Int { @behind + @ahead }

// The value, times the instant's scale, of what changes steadily from `first` to `last`.
pub spec fn Instant.mix(self, first: Int, last: Int) -> Int { first * @ahead + last * @behind }

pub spec fn Instant.place(self, path: Edge) -> Place {
  spot = Spot { x: @mix(path.from.x, path.to.x), y: @mix(path.from.y, path.to.y) }
  Place { spot, scale: @scale() }
}

pub spec fn Leg.is_level_with(self, heights: Heights, instant: Instant) -> Bool {
  heights.floor * instant.scale()
    <= instant.mix(@from.height, @to.height)
    <= heights.ceiling * instant.scale()
}

// Whether the instant is `from` seconds after departure or later, and before `until`.
pub spec fn Leg.is_timed(self, from: Int, until: Int, instant: Instant) -> Bool {
  from * instant.scale() <= instant.mix(@from.time, @to.time) < until * instant.scale()
}

// Whether the area would block the drone at this instant, if it were active.
pub spec fn Leg.is_exposed(self, area: Area, drift: Int, instant: Instant) -> Bool {
  @is_level_with(area.heights, instant)
    and is_near_outline(area.outline, drift, instant.place(@path()))
}

// The same for any instant of one second, which includes its start and not its end.
pub spec fn Leg.is_exposed_in(self, area: Area, drift: Int, second: Int) -> Bool {
  opaque

  any instant: Instant {
    @is_timed(second, second + 1, instant) and @is_exposed(area, drift, instant)
  }
}

// Departures and hours are whole minutes, so an area is active for all of a second or none of it.
pub spec fn Leg.is_blocked_in(
  self,
  area: Area,
  drift: Int,
  depart: Minute,
  second: Second,
) -> Bool {
  is_during(area.hours, (depart + second / 60) % minutes_per_day)
    and @is_exposed_in(area, drift, second)
}

pub spec fn Flight.leg(self, i: Int) -> Leg {
  require 0 <= i < @waypoints.size - 1

  Leg { from: @waypoints[i], to: @waypoints[i + 1] }
}

pub spec fn Flight.is_blocked_in(self, area: Area, leg: Int, second: Second) -> Bool {
  0 <= leg < @waypoints.size - 1 and @leg(leg).is_blocked_in(area, @drift, @depart, second)
}

pub spec fn Flight.is_blocked_by(self, area: Area) -> Bool {
  any leg in 0..@waypoints.size - 1 {
    any second in 0..=max_seconds { @is_blocked_in(area, leg, second) }
  }
}

pub spec fn Flight.is_clear(self, areas: [Area]) -> Bool {
  every area in areas { not @is_blocked_by(area) }
}

// The same flight, leaving some minutes later.
pub spec fn Flight.delayed(self, minutes: Size) -> Flight {
  Flight { ..self, depart: (@depart + minutes) % minutes_per_day }
}
