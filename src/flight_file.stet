// Reads the flights to check, from the JSON file that README.md describes.
import json { Json, RawJson }
import ./airspace { ClockTime, Name }
import ./flights { Flight, Second, Waypoint, Waypoints }
import ./geometry { Point }
import ./source { Invalid, Metres }

data WrittenFlights is Json { flights: List<WrittenFlight> }

// Waypoints are decoded later, so that any mistake in one can name its flight.
data WrittenFlight is Json {
  name: Name,
  depart: ClockTime,
  margin: Metres = 0,  // the rest of the program calls this `drift`
  waypoints: List<RawJson>,
}

type WrittenWaypoint = (Metres, Metres, Metres, Second)

pub fn parse(text: [u8]) -> List<Flight> {
  // No flight or waypoint is left out or changed.
  claim if succeeds {
    json.decode_strict<WrittenFlights>(text) returns written
      and result.size == written.flights.size
      and every i, flight in written.flights { flight.is_read_as(result[i]) }
  }

  written = json.decode_strict<WrittenFlights>(text) catch e { fail Invalid { message: "{e}" } }
  source.require_different("flights", written.flights.map(flight => flight.name))
  written.flights.map(flight => flight.checked())
}

spec fn WrittenFlight.is_read_as(self, flight: Flight) -> Bool {
  flight.name == @name
    and flight.depart == @depart.minute
    and flight.drift == @margin.units
    and flight.waypoints.size == @waypoints.size
    and every i, written in @waypoints { is_read_as(written, flight.waypoints[i]) }
}

spec fn is_read_as(written: RawJson, waypoint: Waypoint) -> Bool {
  written.decode<WrittenWaypoint>() returns (east, north, height, time)
    and waypoint.position.x == east.units
    and waypoint.position.y == north.units
    and waypoint.height == height.units
    and waypoint.time == time
}

fn WrittenFlight.checked(self) -> Flight {
  claim if succeeds { @is_read_as(result) }

  subject = "flight \"{@name}\""
  if @margin < 0 {
    fail Invalid { message: "{subject}: its margin is negative" }
  }

  waypoints = List.filled_by(@waypoints.size, i => read_waypoint(@waypoints[i]) catch e {
    fail Invalid { message: "{subject}: waypoint {i + 1}: {e}" }
  })

  Flight {
    name: @name,
    depart: @depart.minute,
    drift: @margin.units,
    waypoints: checked_times(subject, waypoints),
  }
}

fn read_waypoint(written: RawJson) -> Waypoint {
  claim if succeeds { is_read_as(written, result) }

  (east, north, height, time) = written.decode<WrittenWaypoint>()
  Waypoint { position: Point { x: east.units, y: north.units }, height: height.units, time }
}

fn checked_times(subject: Str, take waypoints: List<Waypoint>) -> Waypoints {
  if waypoints.size < 2 {
    fail Invalid { message: "{subject}: it needs two waypoints" }
  }

  if waypoints[0].time != 0 {
    fail Invalid { message: "{subject}: its first waypoint isn't at 0 seconds" }
  }

  for i in 1..waypoints.size {
    if waypoints[i].time <= waypoints[i - 1].time {
      fail Invalid { message: "{subject}: waypoint {i + 1} isn't later than the one before" }
    }
  }

  waypoints
}
