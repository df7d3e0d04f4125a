// Finds the shortest delay that would leave a flight clear.
//
// Delays are whole minutes, and so are an area's hours. So all that matters of a flight is which of
// its own minutes it's exposed to each area in, and each such minute rules out some delays.
import bitset { BitSet }
import ./airspace { Minute, Window, minutes_per_day }
import ./exposure { Obstacle }
import ./flights { Flight, Leg }
import ./geometry { Distance }

// In minutes.
pub type Delay = Int where 1 <= it < minutes_per_day

// Whole minutes since departure.
type FlightMinute = Int where 0 <= it <= minutes_per_day

// The delays that haven't been ruled out yet.
type Choices { depart: Minute, delays: BitSet }

pub fn shortest_clear(flight: Flight, obstacles: [Obstacle]) -> Delay? {
  var choices = Choices {
    depart: flight.depart,
    delays: BitSet.of(List.filled_by(minutes_per_day - 1, i => i + 1)),
  }

  legs = flight.legs()
  for obstacle in obstacles {
    for leg in legs {
      if obstacle.may_expose(leg, flight.margin) {
        choices.rule_out(obstacle, leg, flight.margin, leg.from.time / 60, leg.to.time / 60)
      }
    }

    if choices.delays.is_empty() { return none }
  }

  Delay(try choices.delays.first_from(0))
}

// Rules out the delays with which the area would block the leg, in any of these minutes. Minutes
// that could rule out nothing new are passed over, which keeps a crowded flight quick.
fn Choices.rule_out(
  edit self,
  obstacle: Obstacle,
  leg: Leg,
  margin: Distance,
  first: FlightMinute,
  last: FlightMinute,
) {
  require first <= last

  hours = obstacle.area.hours
  if hours.all(window => @delay_into(window, first, last) is none) { return }
  if not obstacle.exposes(leg, margin, 60 * first, 60 * (last + 1)) { return }
  if first == last {
    for window in hours {
      while @delay_into(window, first, last) is some(delay) { @delays.remove(delay) }
    }
  } else {
    middle = (first + last) / 2
    @rule_out(obstacle, leg, margin, first, middle)
    @rule_out(obstacle, leg, margin, middle + 1, last)
  }
}

// Returns a remaining delay that would put one of these minutes of the flight in the window.
fn Choices.delay_into(self, window: Window, first: FlightMinute, last: FlightMinute) -> Size? {
  require first <= last

  // Such delays follow on from this one, around the clock. So only the next that remains is tried.
  earliest = (window.from - @depart - last).floor_mod(minutes_per_day)
  delay = try (@delays.first_from(earliest) else @delays.first_from(0))
  if window.has_any(@depart + delay + first, @depart + delay + last) { delay } else { none }
}
