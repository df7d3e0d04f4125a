// Gives each flight its verdict.
import parallel
import ./airspace { Area, Minute, minutes_per_day }
import ./blocks { Block }
import ./delays
import ./exposure { Obstacle, areas_of }
import ./flights { Flight, Instant, max_seconds }
import ./geometry { Coordinate }
import ./proofs/seconds

// A blocked flight has a next clear departure, unless none is clear.
pub type Verdict = clear | blocked(blocks: List<Block>, next: Minute?)

spec fn Verdict.is_right(self, flight: Flight, areas: [Area]) -> Bool {
  opaque

  match self {
    :clear => flight.is_clear(areas)
    :blocked(found, next) => not flight.is_clear(areas)
      and blocks.are_all(found, flight, areas)
      and is_next_clear(next, flight, areas)
  }
}

spec fn is_next_clear(next: Minute?, flight: Flight, areas: [Area]) -> Bool {
  wait = if next is some(depart) {
    (depart - flight.depart).floor_mod(minutes_per_day)
  } else {
    minutes_per_day
  }

  (if next is some(depart) { Flight { ..flight, depart }.is_clear(areas) } else { true })
    and every shorter in 1..wait { not flight.delayed(shorter).is_clear(areas) }
}

pub spec fn are_right(verdicts: [Verdict], flights: [Flight], areas: [Area]) -> Bool {
  verdicts.size == flights.size
    and every i, flight in flights { verdicts[i].is_right(flight, areas) }
}

pub fn check(flights: [Flight], areas: [Area]) -> List<Verdict> {
  claim are_right(result, flights, areas)

  obstacles = areas.map(area => Obstacle.of(area))
  parallel.map(flights, flight => judge(flight, obstacles))
}

fn judge(flight: Flight, obstacles: [Obstacle]) -> Verdict {
  claim result.is_right(flight, areas_of(obstacles))

  found = blocks.find(flight, obstacles)
  if found.is_empty() { return :clear }
  delay = delays.shortest_clear(flight, obstacles) else return :blocked(found, none)
  :blocked(found, (flight.depart + delay) % minutes_per_day)
}

// Put as `query` would: wherever a clear flight is, at any instant, no area restricts it.
pub proof fn clear_is_never_restricted(
  flight: Flight,
  areas: [Area],
  leg: Int,
  instant: Instant,
  height: Coordinate,
  minute: Size,
) {
  require Verdict.clear.is_right(flight, areas), 0 <= leg < flight.waypoints.size - 1

  spec flown = flight.leg(leg)

  require instant.mix(flown.from.height, flown.to.height) == height * instant.scale()
  require flown.is_timed(60 * minute, 60 * (minute + 1), instant)

  claim every area in areas {
    not area.is_restricted(
      instant.place(flown.path()),
      height,
      (flight.depart + minute) % minutes_per_day,
    )
  } by {
    seconds.exposed_in_some_second(flown, area, flight.drift, 60 * minute, 60 * (minute + 1))
    seconds.exposed_only_on_leg(flown, area, flight.drift)
    prove every second in 0..=max_seconds { not flight.is_blocked_in(area, leg, second) }
  }
}
