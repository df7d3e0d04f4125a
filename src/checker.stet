// Gives each flight its verdict.
import parallel
import ./airspace { Area, Minute, minutes_per_day }
import ./blocks { Block }
import ./delays
import ./exposure { Obstacle }
import ./flights { Flight }

// A blocked flight has a next clear departure, unless none is clear.
pub type Verdict = clear | blocked(blocks: List<Block>, next: Minute?)

pub fn check(flights: [Flight], areas: [Area]) -> List<Verdict> {
  obstacles = areas.map(area => Obstacle.of(area))
  parallel.map(flights, flight => judge(flight, obstacles))
}

fn judge(flight: Flight, obstacles: [Obstacle]) -> Verdict {
  found = blocks.find(flight, obstacles)
  if found.is_empty() { return :clear }
  delay = delays.shortest_clear(flight, obstacles) else return :blocked(found, none)
  :blocked(found, (flight.depart + delay) % minutes_per_day)
}
