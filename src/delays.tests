import random
import ./airspace { Area }
import ./blocks
import ./flights { Waypoint }
import ./shapes { flight, rectangle }

fn field(hours: Str) -> Obstacle {
  Obstacle.of(Area { ..shapes.area("A", rectangle(0, 0, 100, 100)), hours: shapes.hours(hours) })
}

fn hover(depart: Str, seconds: Int) -> Flight { flight(depart, [(5, 5, 5, 0), (5, 5, 5, seconds)]) }

test "a flight has to fit between the hours of every area, with its arrival" {
  areas = [field("08:00-09:00"), field("09:10-10:00")]
  expect shortest_clear(hover("08:30", 599), areas) == 30
  expect shortest_clear(hover("08:30", 600), areas) == 90
}

test "the delay is from a minute to a minute short of a day" {
  expect shortest_clear(hover("08:30", 59), [field("08:30-08:31")]) == 1
  expect shortest_clear(hover("08:30", 59), [field("08:30-08:29")]) == 1439
  expect shortest_clear(hover("08:30", 60), [field("08:30-08:29")]) is none
  expect shortest_clear(hover("08:30", 86_400), [field("03:00-03:01")]) is none
}

fn random_obstacle(edit rng: random.Rng) -> Obstacle {
  hours = List.filled_by(1 + rng.below(4), _ => {
    from = rng.below(minutes_per_day)
    Window { from, until: (from + 1 + rng.below([3, 60, 900][rng.below(3)])) % minutes_per_day }
  })

  Obstacle.of(Area { ..shapes.random_area(edit rng, "A", 10_000), hours })
}

fn random_flight(edit rng: random.Rng) -> Flight {
  var waypoints = List<Waypoint>(), time = 0
  for _ in 0..2 + rng.below(3) {
    position = shapes.random_point(edit rng, 10_000)
    waypoints.push(Waypoint { position, height: 500 * rng.below(8), time })
    time += [1 + rng.below(200), 60 * (1 + rng.below(9)), 1 + rng.below(28_800)][rng.below(3)]
  }

  Flight { name: "F", depart: rng.below(minutes_per_day), drift: 1000 * rng.below(3), waypoints }
}

test "the delay is the one that's found by trying each in turn" (seed: u64) {
  var rng = random.new(seed)
  obstacles = List.filled_by(6, _ => random_obstacle(edit rng))
  planned = random_flight(edit rng)
  expected = List.filled_by(minutes_per_day - 1, i => Delay(i + 1)).first_where(delay => {
    delayed = Flight { ..planned, depart: (planned.depart + delay) % minutes_per_day }
    blocks.find(delayed, obstacles).is_empty()
  })

  expect shortest_clear(planned, obstacles) == expected
}
