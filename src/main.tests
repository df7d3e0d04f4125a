// These tests run the real main on a simulated machine.
import codec
import json
import server/scenarios {
  CommandResult, check_all_or_nothing, check_concurrent, read_file, read_file_bytes, run_command,
  write_file,
}
import sha256
import ./airspace { Area }
import ./inputs { AreaJson, CorridorJson, FlightJson, FlightsJson, SourceJson, district, flight }
import ./shapes { in_metres, rectangle }

// Plays a scene on a machine that has the district's source, in the file "district".
pub fn with_tool(scene: fn()) {
  scenarios.run(main, autostart: false, files: [("district", json.encode(district))], scene)
}

// Writes the file "source", and packs it into "air".
pub fn run_pack(areas: [AreaJson], corridors: [CorridorJson], options: Str = "") -> CommandResult {
  write_file("source", json.encode(SourceJson { areas, corridors }))
  run_command("pack source --out air {options}")
}

// Writes the file "flights", and checks it.
pub fn run_check(flights: [FlightJson], file: Str = "air") -> CommandResult {
  write_file("flights", json.encode(FlightsJson { flights }))
  run_command("check {file} flights")
}

pub fn printed(lines: [Text]) -> CommandResult { CommandResult { stdout: lines.join("\n") + "\n" } }

// What `check` answers if any flight is blocked.
pub fn blocked(lines: [Text]) -> CommandResult { CommandResult { ..printed(lines), exit_code: 1 } }

// The heading of a refusal that isn't about bytes.
pub const no_way = "no way was found to pack these areas with every corridor kept open"

// What `pack` answers if a source doesn't fit.
pub fn no_fit(heading: Str, troubles: [Text]) -> CommandResult {
  lines = troubles.map(trouble => "  {trouble}\n").join("")
  CommandResult { exit_code: 1, stderr: "airpack: nothing was written: {heading}\n{lines}" }
}

// What any command answers to bad input.
pub fn refused(message: Str) -> CommandResult {
  CommandResult { exit_code: 2, stderr: "airpack: {message}\n" }
}

// Returns a packed file in which an airfield and a market overlap.
pub fn two_areas() -> List<u8> {
  market = shapes.area("Market", in_metres([(0, 0), (20, 0), (0, 20)]))
  packed_file.encode([
    shapes.area("Airfield", rectangle(-10, -10, 10, 10)),
    Area { ..market, hours: shapes.hours("06:00-09:00 22:00-01:00") },
  ])
}

// South starts in the camp's southern notch, which adds less to fill than the northern one.
const camp = `"name": "Camp", "floor": 0, "ceiling": 300,`
  + ` "outline": [[0, 0], [500, 100], [1000, 0], [1000, 1000], [500, 850], [0, 1000]]`

const south = `"name": "South", "floor": 100, "ceiling": 200,`
  + ` "route": [[500, 20], [500, -6000]], "width": 100`

// Packs areas and corridors that are given by their fields.
fn pack_fields(
  areas: [Text],
  corridors: [Text],
  max_corners: Int,
  options: Str = "",
) -> CommandResult {
  write_file("source", "\{\"areas\": [{objects(areas)}], \"corridors\": [{objects(corridors)}]}")
  run_command("pack source --out air --max-corners {max_corners} {options}")
}

fn objects(all: [Text]) -> Text { all.map(fields => "\{{fields}}").join(", ") }

fn during(window: Str, fields: Str) -> Text { "{fields}, \"hours\": [\"{window}\"]" }

test "whatever fails, the file is the old one or the new one" with scenarios {
  with_tool(() => {
    write_file("air", two_areas())
    check_all_or_nothing("pack district -o air", reads: ["query air 5 5 0 07:00"])
  })
}

table Concurrent | arguments: Str {
  exact          | "pack district -o air"
  rough          | "pack district -o air --max-corners 5"
  lookup         | "query air 50 5 0 07:00"
}

test "two commands at once act as if one ran after the other" (
  first: Concurrent,
  second: Concurrent,
) with scenarios {
  with_tool(() => {
    write_file("air", two_areas())
    check_concurrent(first.arguments, second.arguments)
  })
}

test "a height margin is in the file, so queries and flights go by it" with scenarios {
  market = `"name": "Market", "floor": 1400.5, "ceiling": 1850.6, "hours": ["06:00-13:00"],`
    + ` "outline": [[2000, 0], [2400, 0], [2400, 400], [2000, 400]]`
  far_south = south.replace("[500, 20]", "[500, -3000]")
  flights = [
    flight("Over", "12:00", [(-500, 500, 330.001, 0), (1500, 500, 330.001, 100)]),
    flight("Low", "12:00", [(-500, 500, 301, 0), (1500, 500, 301, 100)]),
    flight("Climb", "12:00", [(2200, 200, 1300, 0), (2200, 200, 1380, 80)]),
  ]

  with_tool(() => {
    expect pack_fields([camp, market], [far_south], 5, "--height-margin 30") == printed([
      "Camp: 6 to 5 corners, 50000 m² added",
      "Market: 4 to 4 corners, 0 m² added",
      "packed 2 areas in 158 of 65535 bytes, 50000 m² added",
    ])

    expect run_command("query air 500 500 330 12:00")
      == printed(["Camp: -30 to 330 m, 00:00-24:00"])
    expect run_check(flights) == blocked([
      "Over: clear",
      "Low: blocked",
      "  Camp at 12:00:25, on leg 1",
      "  no departure is clear",
      "Climb: blocked",
      "  Market at 12:01:10, on leg 1",
      "  next clear departure: 12:59",
      "checked 3 flights: 2 blocked",
    ])
  })
}

// Packs three areas that differ only in their heights and hours.
fn pack_stacked(margin: Str) -> CommandResult {
  square = `"outline": [[0, 0], [100, 0], [100, 100], [0, 100]]`
  areas = [
    during("06:00-13:00", `"name": "Market", "floor": 1400.5, "ceiling": 1850.6, ` + square),
    `"name": "School", "floor": 1400.4, "ceiling": 1850.5, ` + square,
    `"name": "Prison", "floor": -1000000000, "ceiling": 999999999.8, ` + square,
  ]

  pack_fields(areas, [], 255, "--height-margin {margin}")
}

test "heights are rounded once, after the margin, and stop at their limit" with scenarios {
  with_tool(() => {
    expect pack_stacked("0.5") == printed([
      "Market: 4 to 4 corners, 0 m² added",
      "School: 4 to 4 corners, 0 m² added",
      "Prison: 4 to 4 corners, 0 m² added",
      "packed 3 areas in 223 of 65535 bytes, 0 m² added",
    ])

    expect run_command("query air 50 50 1400 12:00") == printed([
      "Market: 1400 to 1852 m, 06:00-13:00",
      "School: 1399 to 1851 m, 00:00-24:00",
      "Prison: -1000000000 to 1000000000 m, 00:00-24:00",
    ])

    expect pack_stacked("1000000000").exit_code == 0
    expect run_command("query air 50 50 1400 12:00") == printed([
      "Market: -999998600 to 1000000000 m, 06:00-13:00",
      "School: -999998600 to 1000000000 m, 00:00-24:00",
      "Prison: -1000000000 to 1000000000 m, 00:00-24:00",
    ])
  })
}

test "a bad height margin is refused by name, and nothing is written" with scenarios {
  margin = each("-1", "-0.001", "0.0005", "1000000000.001", "9".repeat(30), "30m", "nan", "")
  with_tool(() => {
    answer = pack_stacked(margin)
    expect answer.exit_code == 2 and answer.stdout == ""
    expect answer.stderr.contains("--height-margin")
    expect read_file_bytes("air") is none
  })
}

test "a height margin that would close a corridor is refused" with scenarios {
  flyover = `"name": "Flyover", "floor": 330, "ceiling": 400,`
    + ` "route": [[-900, 500], [1900, 500]], "width": 100`

  with_tool(() => {
    write_file("air", "old")
    expect pack_fields([camp], [flyover], 6, "--height-margin 30") == CommandResult {
      exit_code: 1,
      stderr: """
        airpack: nothing was written: no way was found to pack these areas with every corridor kept open
          Camp: adding the 30 m height margin and rounding its heights would close corridor "Flyover"

        """,
    }

    expect read_file("air") == "old"
    expect pack_fields([camp], [flyover], 6, "--height-margin 29") == printed([
      "Camp: 6 to 6 corners, 0 m² added",
      "packed 1 area in 95 of 65535 bytes, 0 m² added",
    ])
  })
}

test "a height margin of 0 changes nothing" with scenarios {
  // This is of the file that was written before there was such an option.
  digest = "3486727f84feabc937403de6b90c98008c8c376aec01d1c1886f58a1733293e8"
  with_tool(() => {
    expect run_command("pack district -o zero --max-corners 5 --height-margin 0")
      == run_command("pack district -o air --max-corners 5")
    bytes = read_file_bytes(each("air", "zero")) else panic("it was written")
    expect codec.hex(sha256.sha256(bytes)) == digest
  })
}

test "the help describes the height margin" with scenarios {
  with_tool(() => {
    expect run_command("pack --help").stdout
      .contains("--height-margin METRES  added above and below each area (0 to 1000000000)")
  })
}

// Over crosses the camp, and its floor is the camp's ceiling.
const square_camp = `"name": "Camp", "floor": 0, "ceiling": 300,`
  + ` "outline": [[0, 0], [1000, 0], [1000, 1000], [0, 1000]]`

const over = `"name": "Over", "floor": 300, "ceiling": 350,`
  + ` "route": [[-500, 500], [1500, 500]], "width": 60`

fn expect_margin_closes_over(areas: [Text], corridors: [Text], margin: Str, name: Str) {
  write_file("air", "old")
  answer = pack_fields(areas, corridors, 255, "--height-margin {margin}")
  expect answer.exit_code == 1 and answer.stdout == "" and read_file("air") == "old"
  expect answer.stderr.lines()[1..] == [
    "  {name}: adding the {margin} m height margin and rounding its heights would close corridor \"Over\"",
  ]
}

test "a height margin can't take more of a route that an area is already on" with scenarios {
  approach = square_camp
    .replace("Camp", "Approach")
    .replace(`"floor": 0, "ceiling": 300`, `"floor": 340, "ceiling": 500`)

  with_tool(() => {
    expect_margin_closes_over([square_camp], [over], "50", "Camp")
    expect_margin_closes_over([approach], [over], "1", "Approach")
  })
}

test "a height margin may take what rounding would, and heights that no route loses"
    with scenarios {
  // The market already has all of South's heights, the quarry is off its route, and the range is
  // never active with it.
  areas = [
    square_camp.replace("300", "300.2"),
    `"name": "Market", "floor": 0, "ceiling": 300,`
      + ` "outline": [[300, -3200], [700, -3200], [700, -3000], [300, -3000]]`,
    `"name": "Quarry", "floor": 0, "ceiling": 150,`
      + ` "outline": [[540, -4200], [740, -4200], [740, -4000], [540, -4000]]`,
    `"name": "Range", "floor": 0, "ceiling": 150, "hours": ["22:00-06:00"],`
      + ` "outline": [[300, -5200], [700, -5200], [700, -5000], [300, -5000]]`,
    `"name": "Mast", "floor": 0, "ceiling": 300,`
      + ` "outline": [[-100, -100], [-99, -100], [-99, -99], [-100, -99]]`,
  ]

  corridors = [over, during("06:00-22:00", south.replace("[500, 20]", "[500, -2000]"))]
  with_tool(() => {
    expect pack_fields(areas, corridors, 255, "--height-margin 0.8") == printed([
      "Camp: 4 to 4 corners, 0 m² added",
      "Market: 4 to 4 corners, 0 m² added",
      "Quarry: 4 to 4 corners, 0 m² added",
      "Range: 4 to 4 corners, 0 m² added",
      "Mast: 4 to 4 corners, 0 m² added",
      `warning: area "Camp" is already on the route of corridor "Over"`,
      `warning: area "Market" is already on the route of corridor "South"`,
      `warning: area "Quarry" already reaches into corridor "South"`,
      "packed 5 areas in 360 of 65535 bytes, 0 m² added",
    ])

    expect_margin_closes_over(areas, corridors, "0.801", "Camp")
  })
}
