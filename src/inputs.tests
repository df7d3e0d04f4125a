// What a user would write for the command to read. The tests that run main write all their sources
// and flights with these records, which can hold mistakes that the program's own types rule out.
import json { Json }

pub type Metres = Decimal(3)

pub data SourceJson is Json { areas: List<AreaJson>, corridors: List<CorridorJson> }

pub data AreaJson is Json {
  name: Text,
  outline: List<(Metres, Metres)>,
  floor: Metres = 0,
  ceiling: Metres = 300,
  hours: List<Text>? = none,
}

pub data CorridorJson is Json {
  name: Text,
  route: List<(Metres, Metres)>,
  width: Metres = 60,
  floor: Metres = 0,
  ceiling: Metres = 120,
  hours: List<Text>? = none,
}

pub data FlightsJson is Json { flights: List<FlightJson> }

pub data FlightJson is Json {
  name: Text,
  depart: Text,
  waypoints: List<(Metres, Metres, Metres, Int)>,
  margin: Metres? = none,
}

// The camp has a corridor in its bay, and the market closes another for part of the day.
pub const district = SourceJson {
  areas: [
    AreaJson {
      name: "Camp",
      outline: [(0, 0), (50, 10), (100, 0), (100, 100), (50, 60), (0, 100)],
      ceiling: 99.5,
    },
    AreaJson {
      name: "Market",
      outline: [(200.5, 0), (210, 0), (210, 10)],
      ceiling: 50,
      hours: ["06:00-09:00"],
    },
  ],
  corridors: [
    CorridorJson { name: "Clinic", route: [(50, 70), (50, 500)], width: 4 },
    CorridorJson { name: "East", route: [(208, 2), (209, 2)], width: 1, hours: ["05:00-07:00"] },
  ],
}

pub const square_camp = AreaJson { name: "Camp", outline: rectangle(0, 0, 1000, 1000) }

// Its southern notch adds less to fill than its northern one.
pub const notched_camp = AreaJson {
  name: "Camp",
  outline: [(0, 0), (500, 100), (1000, 0), (1000, 1000), (500, 850), (0, 1000)],
}

// This starts in the notched camp's southern notch.
pub const south = CorridorJson {
  name: "South",
  route: [(500, 20), (500, -6000)],
  width: 100,
  floor: 100,
  ceiling: 200,
}

// One side of this is on South's edge.
pub const quarry = AreaJson { name: "Quarry", outline: rectangle(550, -4200, 750, -4000) }

// South's route runs through this.
pub const market = AreaJson { name: "Market", outline: rectangle(300, -3200, 700, -3000) }

// This crosses the square camp, and its floor is the camp's ceiling.
pub const over = CorridorJson {
  name: "Over",
  route: [(-500, 500), (1500, 500)],
  floor: 300,
  ceiling: 350,
}

// This runs all around the square camp, and is 70 m clear of it.
pub const ring_road = CorridorJson {
  name: "Ring",
  route: [(-100, -100), (1100, -100), (1100, 1100), (-100, 1100), (-100, -100)],
}

// Takes the south-west corner, and then the north-east one.
pub fn rectangle(x0: Metres, y0: Metres, x1: Metres, y1: Metres) -> List<(Metres, Metres)> {
  [(x0, y0), (x1, y0), (x1, y1), (x0, y1)]
}

pub fn flight(
  name: Str,
  depart: Str,
  waypoints: [(Metres, Metres, Metres, Int)],
  margin: Metres? = none,
) -> FlightJson {
  FlightJson { name, depart, waypoints, margin }
}
