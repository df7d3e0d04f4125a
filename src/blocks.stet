// Finds the areas that block a flight, and when each first does.
import ./airspace { Minute, Name }
import ./exposure { Obstacle }
import ./flights { Flight, Leg, Second }
import ./geometry { Distance }

// The time is rounded down, and legs count from 0.
pub data Block { area: Name, time: Second, leg: Size }

// Returns them in order of time, and then in the file's order.
pub fn find(flight: Flight, obstacles: [Obstacle]) -> List<Block> {
  legs = flight.legs()
  obstacles
    .filter_map(obstacle => first_block(flight, legs, obstacle))
    .sorted_by(block => block.time)
}

fn first_block(flight: Flight, legs: [Leg], obstacle: Obstacle) -> Block? {
  for i, leg in legs {
    if not obstacle.may_expose(leg, flight.margin) { continue }
    time = first_second(obstacle, leg, flight.margin, flight.depart, leg.from.time, leg.to.time)
    if time is some(found) {
      return Block { area: obstacle.area.name, time: found, leg: i }
    }
  }

  none
}

// Returns the first of these seconds in which the area blocks the leg. An area's hours only change
// on a whole minute, so it's active for all of a second or for none of it.
fn first_second(
  obstacle: Obstacle,
  leg: Leg,
  margin: Distance,
  depart: Minute,
  first: Second,
  last: Second,
) -> Second? {
  require first <= last

  is_ever_active =
    obstacle.area.hours.any(window => window.has_any(depart + first / 60, depart + last / 60))
  if not (is_ever_active and obstacle.exposes(leg, margin, first, last + 1)) { return none }
  if first == last { return first }
  middle = (first + last) / 2
  first_second(obstacle, leg, margin, depart, first, middle)
    else first_second(obstacle, leg, margin, depart, middle + 1, last)
}
