import ./airspace { Area }
import ./shapes { flight, rectangle }

// Returns an area that's 100 m wide, and runs east from `west`.
fn strip(name: Str, west: Int, hours: Str) -> Obstacle {
  area = shapes.area(name, rectangle(west, -50, west + 100, 50))
  Obstacle.of(Area { ..area, hours: shapes.hours(hours) })
}

// Flies east at 1 m a second, with a waypoint every 100 m.
fn eastward(depart: Str) -> Flight {
  flight(depart, [(0, 0, 0, 0), (100, 0, 0, 100), (200, 0, 0, 200), (300, 0, 0, 300)])
}

test "blocks are in order of time, and then in the file's order" {
  areas = [
    strip("C", 250, "00:00-24:00"),
    strip("B", 30, "00:00-24:00"),
    strip("A", 30, "00:00-24:00"),
  ]
  expect find(eastward("08:00"), areas) == [
    Block { area: "B", time: 30, leg: 0 },
    Block { area: "A", time: 30, leg: 0 },
    Block { area: "C", time: 250, leg: 2 },
  ]
}

test "a waypoint belongs to the earlier leg, and the rest of its second to the later" {
  area = strip("A", 100, "00:00-24:00")
  expect find(eastward("08:00"), [area]) == [Block { area: "A", time: 100, leg: 0 }]
  just_short = flight("08:00", [(0, 0, 0, 0), (99, 0, 0, 100), (900, 0, 0, 101)])
  expect find(just_short, [area]) == [Block { area: "A", time: 100, leg: 1 }]
}

test "hours include their first instant, and not their last" {
  // The drone is over these from 20 to 120 seconds, and from 120 to 220.
  expect find(eastward("05:58"), [strip("A", 20, "06:00-13:00")])
    == [Block { area: "A", time: 120, leg: 1 }]
  expect find(eastward("05:58"), [strip("A", 19, "06:00-13:00")]) == []
  expect find(eastward("12:58"), [strip("A", 120, "06:00-13:00")]) == []
  expect find(eastward("12:58"), [strip("A", 119, "06:00-13:00")])
    == [Block { area: "A", time: 119, leg: 1 }]
}

test "a flight can be blocked as it arrives, even a whole day later" {
  all_day = flight("23:59", [(0, 0, 0, 0), (500, 0, 0, 86_400)])
  expect find(all_day, [strip("A", 500, "23:59-00:00")])
    == [Block { area: "A", time: 86_400, leg: 0 }]
  expect find(all_day, [strip("A", 500, "00:00-23:59")]) == []
}
