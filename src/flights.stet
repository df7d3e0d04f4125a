// A drone's planned flight.
import ./airspace { Minute, Name, minutes_per_day }
import ./geometry { Coordinate, Distance, Edge, Point }

pub const max_seconds = 60 * minutes_per_day

// Whole seconds since departure.
pub type Second = Int where 0 <= it <= max_seconds

pub data Waypoint { position: Point, height: Coordinate, time: Second }

pub type Waypoints = List<Waypoint>
  where it.size >= 2, it[0].time == 0, every i in 1..it.size { it[i - 1].time < it[i].time }

// The margin allows for drift on the map.
pub data Flight { name: Name, depart: Minute, margin: Distance, waypoints: Waypoints }

// On a leg, position and height change steadily.
pub data Leg { from: Waypoint, to: Waypoint } where from.time < to.time

pub fn Flight.legs(self) -> List<Leg> {
  List.filled_by(@waypoints.size - 1, i => Leg { from: @waypoints[i], to: @waypoints[i + 1] })
}

// The leg as it looks on the map.
pub fn Leg.path(self) -> Edge { Edge { from: @from.position, to: @to.position } }
