// `check`, as its user sees it.
import server/scenarios { run_command, write_file }
import ./inputs { AreaJson, FlightJson, flight, notched_camp, rectangle, south }
import ./main { blocked, printed, refused, run_check, run_pack, with_tool }

// This flies along South.
const plasma = flight("Plasma", "08:00", [(500, 20, 150, 0), (500, -6000, 150, 240)])

// The market's ceiling is rounded up to 200 m, and the camp's northern notch is filled.
fn with_packed_town(scene: fn()) {
  areas = [
    notched_camp,
    AreaJson {
      name: "Market",
      outline: rectangle(2000, 0, 2400, 400),
      ceiling: 199.5,
      hours: ["06:00-13:00"],
    },
    AreaJson { name: "School", outline: rectangle(3000, 0, 3010, 400), hours: ["12:00-15:00"] },
    AreaJson {
      name: "Range",
      outline: rectangle(5000, 0, 6000, 1000),
      floor: 100,
      hours: ["22:00-06:00"],
    },
  ]

  with_tool(() => {
    expect run_pack(areas, [south], "--max-corners 5") == printed([
      "Camp: 6 to 5 corners, 75000 m² added",
      "Market: 4 to 4 corners, 0 m² added",
      "School: 4 to 4 corners, 0 m² added",
      "Range: 4 to 4 corners, 0 m² added",
      "packed 4 areas in 299 of 65535 bytes, 75000 m² added",
    ])

    scene()
  })
}

test "flights that miss every area, however narrowly, are clear" with scenarios {
  flights = [
    FlightJson { ..plasma, margin: 50 },
    flight("Just above", "08:00", [(1500, 200, 200.001, 0), (2900, 200, 200.001, 56)]),
    flight("Over the top", "08:00", [(1900, 200, 100, 0), (2500, 200, 700.006, 30)]),
  ]

  with_packed_town(() => {
    expect run_check(flights) == printed([
      "Plasma: clear",
      "Just above: clear",
      "Over the top: clear",
      "checked 3 flights: 0 blocked",
    ])
  })
}

test "a blocked flight is told which areas block it, and when it could leave" with scenarios {
  flights = [
    flight("Blood 1", "12:30", [(1500, 200, 150, 0), (3500, 200, 150, 80)], margin: 20),
    flight("Blood 2", "11:00", [(1500, 200, 150, 0), (3500, 200, 150, 80)]),
    flight("Home", "12:30", [(3500, 600, 150, 0), (3500, 200, 150, 16), (1500, 200, 150, 86)]),
  ]

  with_packed_town(() => {
    expect run_check(flights) == blocked([
      "Blood 1: blocked",
      "  Market at 12:30:19, on leg 1",
      "  School at 12:30:59, on leg 1",
      "  next clear departure: 15:00",
      "Blood 2: blocked",
      "  Market at 11:00:20, on leg 1",
      "  next clear departure: 14:59",
      "Home: blocked",
      "  School at 12:30:33, on leg 2",
      "  Market at 12:30:54, on leg 2",
      "  next clear departure: 15:00",
      "checked 3 flights: 3 blocked",
    ])
  })
}

test "enlarged areas, ceilings, corners and the exact margin all block" with scenarios {
  flights = [
    flight("Notch", "08:00", [(500, 2000, 150, 0), (500, 950, 150, 42)]),
    flight("Ceiling", "08:00", [(2200, 200, 260, 0), (2200, 200, 200, 30), (2200, 200, 260, 60)]),
    flight("Corner", "08:00", [(1900, 300, 150, 0), (2100, 500, 150, 9)]),
    flight("Drift", "08:00", [(1570, 740, 150, 0), (1970, 440, 150, 20)], margin: 50),
    flight("Less drift", "08:00", [(1570, 740, 150, 0), (1970, 440, 150, 20)], margin: 49.999),
  ]

  with_packed_town(() => {
    expect run_check(flights) == blocked([
      "Notch: blocked",
      "  Camp at 08:00:40, on leg 1",
      "  no departure is clear",
      "Ceiling: blocked",
      "  Market at 08:00:30, on leg 1",
      "  next clear departure: 13:00",
      "Corner: blocked",
      "  Market at 08:00:04, on leg 1",
      "  next clear departure: 13:00",
      "Drift: blocked",
      "  Market at 08:00:20, on leg 1",
      "  next clear departure: 13:00",
      "Less drift: clear",
      "checked 5 flights: 4 blocked",
    ])
  })
}

test "hours start on their first instant, end before their last, and pass midnight" with scenarios {
  flights = [
    flight("Opens", "05:59", [(2200, 200, 150, 0), (2600, 200, 150, 120)]),
    flight("Closes", "12:59", [(1500, 200, 150, 0), (2200, 200, 150, 84)]),
    flight("Midnight", "23:59", [(3500, 500, 150, 0), (5500, 500, 150, 100)]),
    flight("Hover", "21:50", [(5500, 500, 150, 0), (5500, 500, 150, 900)]),
  ]

  with_packed_town(() => {
    expect run_check(flights) == blocked([
      "Opens: blocked",
      "  Market at 06:00:00, on leg 1",
      "  next clear departure: 13:00",
      "Closes: clear",
      "Midnight: blocked",
      "  Range at 00:00:15, on leg 1",
      "  next clear departure: 05:59",
      "Hover: blocked",
      "  Range at 22:00:00, on leg 1",
      "  next clear departure: 06:00",
      "checked 4 flights: 3 blocked",
    ])
  })
}

test "areas that block in the same second are in the file's order" with scenarios {
  flights = [flight("Tie", "12:00", [(2720, 900, 150, 0), (2720, 200, 150, 1)], margin: 400)]

  with_packed_town(() => {
    expect run_check(flights) == blocked([
      "Tie: blocked",
      "  Market at 12:00:00, on leg 1",
      "  School at 12:00:00, on leg 1",
      "  next clear departure: 15:00",
      "checked 1 flight: 1 blocked",
    ])
  })
}

test "the total counts no flights, or a thousand" with scenarios {
  with_packed_town(() => {
    expect run_check([]) == printed(["checked 0 flights: 0 blocked"])
    many = List.filled_by(1000, i => FlightJson { ..plasma, name: "F{i}" })
    expect run_check(many).stdout.ends_with("F999: clear\nchecked 1000 flights: 0 blocked\n")
  })
}

test "one bad flight, or a damaged file, leaves every flight unanswered" with scenarios {
  vaccine =
    flight("Vaccine", "08:00", [(0, -500, 150, 0), (100, -500, 150, 10), (200, -500, 150, 10)])
  with_packed_town(() => {
    expect run_check([plasma, vaccine])
      == refused(`flights: flight "Vaccine": waypoint 3 isn't later than the one before`)
    expect run_command("check air gone") == refused("gone: no such file or folder")

    write_file("cut", "ASP1 and then nothing of use\n")
    expect run_check([plasma], file: "cut") == refused("cut: it's damaged")
    expect run_check([], file: "cut") == refused("cut: it's damaged")
    expect run_check([plasma], file: "gone") == refused("gone: no such file or folder")
  })
}
