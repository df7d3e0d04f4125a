// Whether a delayed flight is blocked, in terms of its own minutes. `start` is when it leaves, and
// may count on into the next day.
import /src/airspace { Area, Window, is_during, minutes_per_day }
import /src/flights { Flight, Leg, max_seconds }
import ./seconds { exposed_only_on_leg }

// Whether the window has one of these minutes of the flight.
pub spec fn is_opened(window: Window, start: Int, first: Int, last: Int) -> Bool {
  any minute in first..=last {
    is_during([window], (start + minute).floor_mod(minutes_per_day))
  }
}

proof fn opened_at(window: Window, start: Int, first: Int, last: Int, minute: Int) {
  require first <= minute <= last, is_during([window], (start + minute).floor_mod(minutes_per_day))
  claim is_opened(window, start, first, last)
}

// How long it is since the window last opened, at the last of the minutes.
spec fn since_opening(window: Window, start: Int, last: Int) -> Int {
  (start + last - window.from).floor_mod(minutes_per_day)
}

proof fn opened_if_recent(window: Window, start: Int, first: Int, last: Int) {
  require first <= last

  spec length = (window.until - 1 - window.from).floor_mod(minutes_per_day)
  claim is_opened(window, start, first, last)
    == (since_opening(window, start, last) <= last - first + length)

  if since_opening(window, start, last) <= last - first + length {
    opened_at(window, start, first, last, max(first, last - since_opening(window, start, last)))
  }
}

pub proof fn nearer_delay_opens(
  window: Window,
  depart: Int,
  first: Int,
  last: Int,
  delay: Int,
  other: Int,
) {
  spec earliest = (window.from - depart - last).floor_mod(minutes_per_day)

  require first <= last, 0 <= delay < minutes_per_day, 0 <= other < minutes_per_day
  require earliest <= delay <= other or other < earliest <= delay or delay <= other < earliest
  require is_opened(window, depart + other, first, last)

  claim is_opened(window, depart + delay, first, last)

  opened_if_recent(window, depart + other, first, last)
}

// Whether the area blocks the leg in one of these minutes of the flight.
pub spec fn stops(area: Area, leg: Leg, drift: Int, start: Int, first: Int, last: Int) -> Bool {
  any second in 60 * first..60 * (last + 1) {
    is_during(area.hours, (start + second / 60).floor_mod(minutes_per_day))
      and leg.is_exposed_in(area, drift, second)
  }
}

pub spec fn stops_leg(area: Area, leg: Leg, drift: Int, start: Int) -> Bool {
  stops(area, leg, drift, start, leg.from.time / 60, leg.to.time / 60)
}

proof fn blocked_if_stopped(area: Area, leg: Leg, drift: Int, start: Int) {
  require start >= 0
  claim stops_leg(area, leg, drift, start) == any second in 0..=max_seconds {
    leg.is_blocked_in(area, drift, start % minutes_per_day, second)
  }

  exposed_only_on_leg(leg, area, drift)
}

pub proof fn blocked_if_a_leg_is_stopped(flight: Flight, area: Area, delay: Size) {
  claim flight.delayed(delay).is_blocked_by(area) == any i in 0..flight.waypoints.size - 1 {
    stops_leg(area, flight.leg(i), flight.drift, flight.depart + delay)
  }

  prove every i in 0..flight.waypoints.size - 1 {
    stops_leg(area, flight.leg(i), flight.drift, flight.depart + delay)
      == any second in 0..=max_seconds { flight.delayed(delay).is_blocked_in(area, i, second) }
  } by {
    blocked_if_stopped(area, flight.leg(i), flight.drift, flight.depart + delay)
  }
}
