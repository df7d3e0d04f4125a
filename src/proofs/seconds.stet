// Each instant of a leg lies in one whole second, so the searches only have to think in seconds.
import /src/airspace { Area }
import /src/flights { Flight, Instant, Leg, max_seconds }

pub spec fn second_of(leg: Leg, instant: Instant) -> Int {
  opaque

  claim leg.is_timed(result, result + 1, instant)

  instant.mix(leg.from.time, leg.to.time).floor_div(instant.scale())
}

pub proof fn exposed_in_some_second(leg: Leg, area: Area, drift: Int, from: Int, until: Int) {
  spec in_a_second = any second in from..until { leg.is_exposed_in(area, drift, second) }
  spec at_an_instant = any instant: Instant {
    leg.is_timed(from, until, instant) and leg.is_exposed(area, drift, instant)
  }

  claim in_a_second == at_an_instant

  prove every instant: Instant {
    if leg.is_timed(from, until, instant) and leg.is_exposed(area, drift, instant) { in_a_second }
  } by {
    prove leg.is_exposed_in(area, drift, second_of(leg, instant))
  }
}

pub proof fn exposed_only_on_leg(leg: Leg, area: Area, drift: Int) {
  claim every second: Int {
    if leg.is_exposed_in(area, drift, second) { leg.from.time <= second <= leg.to.time }
  }
}

proof fn times_rise(flight: Flight, early: Int, late: Int) {
  require 0 <= early <= late < flight.waypoints.size
  claim flight.waypoints[early].time <= flight.waypoints[late].time

  if early < late { times_rise(flight, early, late - 1) }
}

pub proof fn later_legs_are_later(flight: Flight, area: Area, leg: Int) {
  require 0 <= leg < flight.waypoints.size - 1
  claim every later in leg + 1..flight.waypoints.size - 1 {
    every second in 0..=max_seconds {
      if flight.is_blocked_in(area, later, second) { flight.leg(leg).to.time <= second }
    }
  } by {
    times_rise(flight, leg + 1, later)
    exposed_only_on_leg(flight.leg(later), area, flight.drift)
  }
}
