// `pack --height-margin`, as its user sees it.
import codec
import sha256
import server/scenarios { CommandResult, read_file, read_file_bytes, run_command, write_file }
import ./inputs {
  AreaJson, CorridorJson, flight, market, notched_camp, over, rectangle, south, square_camp,
}
import ./main { blocked, no_fit, no_way, printed, run_check, run_pack, with_tool }

// Packs three areas that differ only in their heights and hours.
fn pack_stacked(height_margin: Str) -> CommandResult {
  outline = rectangle(0, 0, 100, 100)
  areas = [
    AreaJson { name: "Market", outline, floor: 1400.5, ceiling: 1850.6, hours: ["06:00-13:00"] },
    AreaJson { name: "School", outline, floor: 1400.4, ceiling: 1850.5 },
    AreaJson { name: "Prison", outline, floor: -1_000_000_000, ceiling: 999_999_999.8 },
  ]

  run_pack(areas, [], "--height-margin {height_margin}")
}

// Expects a refusal that blames just this area and this corridor, and leaves the old file alone.
fn expect_closes(
  areas: [AreaJson],
  corridors: [CorridorJson],
  height_margin: Str,
  area: Str,
  corridor: Str,
) {
  write_file("air", "old")
  expect run_pack(areas, corridors, "--height-margin {height_margin}") == no_fit(no_way, [
    "{area}: adding the {height_margin} m height margin and rounding its heights"
      + " would close corridor \"{corridor}\"",
  ])

  expect read_file("air") == "old"
}

// The option

test "the help describes the height margin" with scenarios {
  with_tool(() => {
    expect run_command("pack --help").stdout
      .contains("--height-margin METRES  added above and below each area (0 to 1000000000)")
  })
}

test "a bad height margin is refused by name, and nothing is written" with scenarios {
  written = each("-1", "-0.001", "0.0005", "1000000000.001", "9".repeat(30), "30m", "nan", "")
  with_tool(() => {
    answer = pack_stacked(written)
    expect answer.exit_code == 2 and answer.stdout == ""
    expect answer.stderr.contains("--height-margin")
    expect read_file_bytes("air") is none
  })
}

// The heights in the file

test "a height margin of 0 changes nothing" with scenarios {
  // This is of the district's file with its heights only rounded.
  digest = "3486727f84feabc937403de6b90c98008c8c376aec01d1c1886f58a1733293e8"
  with_tool(() => {
    expect run_command("pack district -o zero --max-corners 5 --height-margin 0")
      == run_command("pack district -o air --max-corners 5")
    bytes = read_file_bytes(each("air", "zero")) else panic("it was written")
    expect codec.hex(sha256.sha256(bytes)) == digest
  })
}

test "a height margin is in the file, so queries and flights go by it" with scenarios {
  hill_market = AreaJson {
    name: "Market",
    outline: rectangle(2000, 0, 2400, 400),
    floor: 1400.5,
    ceiling: 1850.6,
    hours: ["06:00-13:00"],
  }

  far_south = CorridorJson { ..south, route: [(500, -3000), (500, -6000)] }
  flights = [
    flight("Over", "12:00", [(-500, 500, 330.001, 0), (1500, 500, 330.001, 100)]),
    flight("Low", "12:00", [(-500, 500, 301, 0), (1500, 500, 301, 100)]),
    flight("Climb", "12:00", [(2200, 200, 1300, 0), (2200, 200, 1380, 80)]),
  ]

  with_tool(() => {
    options = "--max-corners 5 --height-margin 30"
    expect run_pack([notched_camp, hill_market], [far_south], options) == printed([
      "Camp: 6 to 5 corners, 50000 m² added",
      "Market: 4 to 4 corners, 0 m² added",
      "packed 2 areas in 158 of 65535 bytes, 50000 m² added",
    ])

    expect run_command("query air 500 500 330 12:00")
      == printed(["Camp: -30 to 330 m, 00:00-24:00"])
    expect run_check(flights) == blocked([
      "Over: clear",
      "Low: blocked",
      "  Camp at 12:00:25, on leg 1",
      "  no departure is clear",
      "Climb: blocked",
      "  Market at 12:01:10, on leg 1",
      "  next clear departure: 12:59",
      "checked 3 flights: 2 blocked",
    ])
  })
}

test "heights are rounded once, after the margin, and stop at their limit" with scenarios {
  with_tool(() => {
    expect pack_stacked("0.5") == printed([
      "Market: 4 to 4 corners, 0 m² added",
      "School: 4 to 4 corners, 0 m² added",
      "Prison: 4 to 4 corners, 0 m² added",
      "packed 3 areas in 223 of 65535 bytes, 0 m² added",
    ])

    expect run_command("query air 50 50 1400 12:00") == printed([
      "Market: 1400 to 1852 m, 06:00-13:00",
      "School: 1399 to 1851 m, 00:00-24:00",
      "Prison: -1000000000 to 1000000000 m, 00:00-24:00",
    ])

    expect pack_stacked("1000000000").exit_code == 0
    expect run_command("query air 50 50 1400 12:00") == printed([
      "Market: -999998600 to 1000000000 m, 06:00-13:00",
      "School: -999998600 to 1000000000 m, 00:00-24:00",
      "Prison: -1000000000 to 1000000000 m, 00:00-24:00",
    ])
  })
}

// Corridors

test "a height margin that would close a corridor is refused" with scenarios {
  flyover = CorridorJson {
    name: "Flyover",
    route: [(-900, 500), (1900, 500)],
    width: 100,
    floor: 330,
    ceiling: 400,
  }

  with_tool(() => {
    expect_closes([notched_camp], [flyover], "30", area: "Camp", corridor: "Flyover")
    expect run_pack([notched_camp], [flyover], "--max-corners 6 --height-margin 29") == printed([
      "Camp: 6 to 6 corners, 0 m² added",
      "packed 1 area in 95 of 65535 bytes, 0 m² added",
    ])
  })
}

test "a height margin can't take more of a route that an area is already on" with scenarios {
  approach = AreaJson { ..square_camp, name: "Approach", floor: 340, ceiling: 500 }
  with_tool(() => {
    expect_closes([square_camp], [over], "50", area: "Camp", corridor: "Over")
    expect_closes([approach], [over], "1", area: "Approach", corridor: "Over")
  })
}

test "a height margin may take what rounding would, and heights that no route loses"
    with scenarios {
  // The market already has all of South's heights, the quarry is off its route, and the range is
  // never active with it.
  areas = [
    AreaJson { ..square_camp, ceiling: 300.2 },
    market,
    AreaJson { name: "Quarry", outline: rectangle(540, -4200, 740, -4000), ceiling: 150 },
    AreaJson {
      name: "Range",
      outline: rectangle(300, -5200, 700, -5000),
      ceiling: 150,
      hours: ["22:00-06:00"],
    },
    AreaJson { name: "Mast", outline: rectangle(-100, -100, -99, -99) },
  ]

  corridors = [
    over,
    CorridorJson { ..south, route: [(500, -2000), (500, -6000)], hours: ["06:00-22:00"] },
  ]

  with_tool(() => {
    expect run_pack(areas, corridors, "--height-margin 0.8") == printed([
      "Camp: 4 to 4 corners, 0 m² added",
      "Market: 4 to 4 corners, 0 m² added",
      "Quarry: 4 to 4 corners, 0 m² added",
      "Range: 4 to 4 corners, 0 m² added",
      "Mast: 4 to 4 corners, 0 m² added",
      `warning: area "Camp" is already on the route of corridor "Over"`,
      `warning: area "Market" is already on the route of corridor "South"`,
      `warning: area "Quarry" already reaches into corridor "South"`,
      "packed 5 areas in 360 of 65535 bytes, 0 m² added",
    ])

    expect_closes(areas, corridors, "0.801", area: "Camp", corridor: "Over")
  })
}
