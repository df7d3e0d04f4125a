// What a user would write for the command to read. The tests that run main write all their sources
// and flights with these records, which can hold mistakes that the program's own types rule out.
import json { Json }

pub type Metres = Decimal(3)

pub data SourceJson is Json { areas: List<AreaJson>, corridors: List<CorridorJson> }

pub data AreaJson is Json {
  name: Text,
  outline: List<(Metres, Metres)>,
  floor: Metres = 0,
  ceiling: Metres = 300,
  hours: List<Text>? = none,
}

pub data CorridorJson is Json {
  name: Text,
  route: List<(Metres, Metres)>,
  width: Metres = 60,
  floor: Metres = 0,
  ceiling: Metres = 120,
  hours: List<Text>? = none,
}

// The camp has a corridor in its bay, and the market closes another for part of the day.
pub const district = SourceJson {
  areas: [
    AreaJson {
      name: "Camp",
      outline: [(0, 0), (50, 10), (100, 0), (100, 100), (50, 60), (0, 100)],
      ceiling: 99.5,
    },
    AreaJson {
      name: "Market",
      outline: [(200.5, 0), (210, 0), (210, 10)],
      ceiling: 50,
      hours: ["06:00-09:00"],
    },
  ],
  corridors: [
    CorridorJson { name: "Clinic", route: [(50, 70), (50, 500)], width: 4 },
    CorridorJson { name: "East", route: [(208, 2), (209, 2)], width: 1, hours: ["05:00-07:00"] },
  ],
}
