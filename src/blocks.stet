// Finds the areas that block a flight, and when each first does.
import ./airspace { Area, Minute, Name }
import ./exposure { Obstacle, areas_of }
import ./flights { Flight, Leg, Second, max_seconds }
import ./geometry { Distance }
import ./proofs/seconds

// The time is rounded down, and legs count from 0.
pub data Block { area: Name, time: Second, leg: Size }

// The area blocks the flight then, and in no earlier second, and on no earlier leg.
pub spec fn Block.is_first(self, flight: Flight, area: Area) -> Bool {
  opaque

  @area == area.name
    and flight.is_blocked_in(area, @leg, @time)
    and every leg in 0..flight.waypoints.size - 1 {
      every second in 0..=max_seconds {
        if flight.is_blocked_in(area, leg, second) { @leg <= leg and @time <= second }
      }
    }
}

// There's a block for each area that blocks the flight, and for no other.
pub spec fn are_all(blocks: [Block], flight: Flight, areas: [Area]) -> Bool {
  every block in blocks {
    any area in areas { block.is_first(flight, area) }
  }
    and every area in areas {
      if flight.is_blocked_by(area) {
        any block in blocks { block.is_first(flight, area) }
      }
    }
}

// Returns them in order of time, and then in the file's order.
pub fn find(flight: Flight, obstacles: [Obstacle]) -> List<Block> {
  claim result.is_empty() == flight.is_clear(areas_of(obstacles))
  claim are_all(result, flight, areas_of(obstacles))

  legs = flight.legs()
  var found = List<Block>()
  for i, obstacle in obstacles {
    invariant are_all(found, flight, areas_of(obstacles)[..i])

    if first_block(flight, legs, obstacle) is some(block) { found.push(block) }
  }

  found.sorted_by(block => block.time)
}

fn first_block(flight: Flight, legs: [Leg], obstacle: Obstacle) -> Block? {
  proved require legs == flight.legs()
  claim (result is not none) == flight.is_blocked_by(obstacle.area)
  claim if result is some(block) { block.is_first(flight, obstacle.area) }

  for i, leg in legs {
    invariant every done in 0..i {
      every second in 0..=max_seconds { not flight.is_blocked_in(obstacle.area, done, second) }
    }

    proof seconds.exposed_only_on_leg(leg, obstacle.area, flight.drift)
    proof seconds.later_legs_are_later(flight, obstacle.area, i)
    if not obstacle.may_expose(leg, flight.drift) { continue }
    time = first_second(obstacle, leg, flight.drift, flight.depart, leg.from.time, leg.to.time)
    if time is some(found) {
      return Block { area: obstacle.area.name, time: found, leg: i }
    }
  }

  none
}

// Returns the first of these seconds in which the area blocks the leg. An area's hours only change
// on a whole minute, so it's active for all of a second or for none of it.
fn first_second(
  obstacle: Obstacle,
  leg: Leg,
  drift: Distance,
  depart: Minute,
  first: Second,
  last: Second,
) -> Second? {
  require first <= last
  claim if result is some(found) {
    first <= found <= last and leg.is_blocked_in(obstacle.area, drift, depart, found)
  }

  claim every second in first..=last {
    if leg.is_blocked_in(obstacle.area, drift, depart, second) {
      result is some(found) and found <= second
    }
  }

  is_ever_active =
    obstacle.area.hours.any(window => window.has_any(depart + first / 60, depart + last / 60))
  if not (is_ever_active and obstacle.exposes(leg, drift, first, last + 1)) { return none }
  if first == last { return first }
  middle = (first + last) / 2
  first_second(obstacle, leg, drift, depart, first, middle)
    else first_second(obstacle, leg, drift, depart, middle + 1, last)
}
