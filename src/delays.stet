// Finds the shortest delay that would leave a flight clear.
//
// Delays are whole minutes, and so are an area's hours. So all that matters of a flight is which of
// its own minutes it's exposed to each area in, and each such minute rules out some delays.
import bitset { BitSet }
import ./airspace { Minute, Window, is_during, minutes_per_day }
import ./exposure { Obstacle, areas_of }
import ./flights { Flight, Leg }
import ./geometry { Distance }
import ./proofs/waiting { is_opened, stops }

// In minutes.
pub type Delay = Int where 1 <= it < minutes_per_day

// Whole minutes since departure.
type FlightMinute = Int where 0 <= it <= minutes_per_day

// The delays that haven't been ruled out yet.
type Choices { depart: Minute, delays: BitSet }
  claim every delay: Int {
    if @delays.has(delay) { 1 <= delay < minutes_per_day }
  }

pub fn shortest_clear(flight: Flight, obstacles: [Obstacle]) -> Delay? {
  claim if result is some(delay) { flight.delayed(delay).is_clear(areas_of(obstacles)) }
  claim every delay in 1..(result else minutes_per_day) {
    not flight.delayed(delay).is_clear(areas_of(obstacles))
  }

  all: List<Size> = List.filled_by(minutes_per_day - 1, i => i + 1)
  prove every delay in 1..minutes_per_day { all[delay - 1] == delay }
  var choices = Choices { depart: flight.depart, delays: BitSet.of(all) }
  legs = flight.legs()
  for i, obstacle in obstacles {
    invariant every delay in 1..minutes_per_day {
      choices.delays.has(delay) == flight.delayed(delay).is_clear(areas_of(obstacles)[..i])
    }

    choices.rule_out_area(obstacle, flight, legs)
    if choices.delays.is_empty() { return none }
  }

  Delay(try choices.delays.first_from(0))
}

fn Choices.rule_out_area(edit self, obstacle: Obstacle, flight: Flight, legs: [Leg]) {
  proved require legs == flight.legs(), @depart == flight.depart
  claim every delay in 1..minutes_per_day {
    @delays.has(delay)
      == ((old @delays).has(delay) and not flight.delayed(delay).is_blocked_by(obstacle.area))
  } by {
    waiting.blocked_if_a_leg_is_stopped(flight, obstacle.area, delay)
  }

  for i, leg in legs {
    invariant every delay in 1..minutes_per_day {
      @delays.has(delay)
        == ((old @delays).has(delay) and every done in 0..i {
          not waiting.stops_leg(obstacle.area, flight.leg(done), flight.drift, @depart + delay)
        })
    }

    if obstacle.may_expose(leg, flight.drift) {
      @rule_out(obstacle, leg, flight.drift, leg.from.time / 60, leg.to.time / 60)
    }
  }
}

// Rules out the delays with which the area would block the leg, in any of these minutes. Minutes
// that could rule out nothing new are passed over, which keeps a crowded flight quick.
fn Choices.rule_out(
  edit self,
  obstacle: Obstacle,
  leg: Leg,
  drift: Distance,
  first: FlightMinute,
  last: FlightMinute,
) {
  require first <= last
  claim every delay in 1..minutes_per_day {
    @delays.has(delay)
      == ((old @delays).has(delay)
        and not stops(obstacle.area, leg, drift, @depart + delay, first, last))
  }

  hours = obstacle.area.hours
  if hours.all(window => @delay_into(window, first, last) is none) { return }
  if not obstacle.exposes(leg, drift, 60 * first, 60 * (last + 1)) { return }
  if first == last {
    @rule_out_minute(hours, first)
  } else {
    middle = (first + last) / 2
    @rule_out(obstacle, leg, drift, first, middle)
    @rule_out(obstacle, leg, drift, middle + 1, last)
  }
}

// Rules out the delays that would put this minute of the flight within the hours.
fn Choices.rule_out_minute(edit self, hours: [Window], minute: FlightMinute) {
  claim every delay in 1..minutes_per_day {
    @delays.has(delay)
      == ((old @delays).has(delay)
        and not is_during(hours, (@depart + delay + minute) % minutes_per_day))
  }

  for i, window in hours {
    invariant every delay in 1..minutes_per_day {
      @delays.has(delay)
        == ((old @delays).has(delay)
          and not is_during(hours[..i], (@depart + delay + minute) % minutes_per_day))
    }

    spec before = @delays
    while @delay_into(window, minute, minute) is some(delay) {
      invariant every other in 1..minutes_per_day {
        @delays.has(other) == before.has(other)
          or (before.has(other)
            and is_during([window], (@depart + other + minute) % minutes_per_day))
      }

      @delays.remove(delay)
    }
  }
}

// Returns a remaining delay that would put one of these minutes of the flight in the window.
fn Choices.delay_into(self, window: Window, first: FlightMinute, last: FlightMinute) -> Size? {
  require first <= last
  claim if result is some(delay) {
    @delays.has(delay) and is_opened(window, @depart + delay, first, last)
  }

  claim every delay in 1..minutes_per_day {
    if @delays.has(delay) and is_opened(window, @depart + delay, first, last) { result is not none }
  }

  // Such delays follow on from this one, around the clock. So only the next that remains is tried.
  earliest = (window.from - @depart - last).floor_mod(minutes_per_day)
  delay = try (@delays.first_from(earliest) else @delays.first_from(0))
  prove every other in 1..minutes_per_day {
    if @delays.has(other) and is_opened(window, @depart + other, first, last) {
      is_opened(window, @depart + delay, first, last)
    }
  } by {
    waiting.nearer_delay_opens(window, @depart, first, last, delay, other)
  }

  if window.has_any(@depart + delay + first, @depart + delay + last) { delay } else { none }
}
