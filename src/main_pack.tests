// `pack`, as its user sees it. main_height_margin.tests has the tests of `--height-margin`.
import json
import server/scenarios { read_file, read_file_bytes, run_command, write_file }
import ./inputs {
  AreaJson, CorridorJson, Metres, district, market, notched_camp, over, quarry, ring_road, south,
  square_camp,
}
import ./main { no_fit, no_way, printed, refused, run_pack, with_tool }

// South's route runs over this, and South's floor is its ceiling.
const town = AreaJson {
  name: "Town",
  outline: [(300, -3200), (700, -3200), (500, -3000)],
  ceiling: 100,
}

// What's packed

test "a source is packed, and then answers queries" with scenarios {
  with_tool(() => {
    expect run_command("pack district -o air --max-corners 5") == printed([
      "Camp: 6 to 5 corners, 500 m² added",
      "Market: 3 to 3 corners, 3 m² added",
      `warning: area "Market" is already on the route of corridor "East"`,
      "packed 2 areas in 150 of 65535 bytes, 503 m² added",
    ])

    expect run_command("query air 50 5 100 12:00") == printed(["Camp: 0 to 100 m, 00:00-24:00"])
    expect run_command("query air 50 70 100 12:00") == printed(["no restrictions"])
  })
}

test "repeated corners go, heights are rounded outward, and hours are kept" with scenarios {
  school = AreaJson {
    name: "School",
    outline: [(0, 0), (0, 100), (0, 100), (100, 100), (100, 0), (0, 0)],
    floor: -0.5,
    ceiling: 99.001,
    hours: ["07:00-12:00", "22:00-06:00"],
  }

  with_tool(() => {
    expect run_pack([school], []) == printed([
      "School: 4 to 4 corners, 0 m² added",
      "packed 1 area in 85 of 65535 bytes, 0 m² added",
    ])

    expect run_command("query air 100 100 -1 05:59")
      == printed(["School: -1 to 100 m, 07:00-12:00 22:00-06:00"])
  })
}

test "rounding leaves a yard open behind a gate of 2.6 m" with scenarios {
  camp = AreaJson {
    name: "Camp",
    outline: [
      (-1000, -1000),
      (1000, -1000),
      (1000, 1000),
      (2.8, 751.4),
      (500, 500),
      (500, -500),
      (-500, -500),
      (-500, 500),
      (0.4, 750.4),
      (-1000, 1000),
    ],
  }

  clinic = CorridorJson { name: "Clinic", route: [(-200, 0), (200, 0)] }
  corridors = each<List<CorridorJson>>([], [clinic])
  with_tool(() => {
    expect run_pack([camp], corridors) == printed([
      "Camp: 10 to 14 corners, 899 m² added",
      "packed 1 area in 159 of 65535 bytes, 899 m² added",
    ])

    expect run_command("query air 0 0 100 12:00") == printed(["no restrictions"])
  })
}

test "beside a corridor, a corner costs no more than it has to, and goes first" with scenarios {
  kite = AreaJson { name: "Camp", outline: [(0, 900), (450, 0), (900, 900), (600, 950)] }
  farm = AreaJson { name: "Farm", outline: inputs.rectangle(0, -9000, 1000, -8000) }
  north = CorridorJson { name: "North", route: [(-5000, 981), (5000, 981)] }
  with_tool(() => {
    expect run_pack([kite], [north], "--max-corners 3") == printed([
      "Camp: 4 to 3 corners, 23750 m² added",
      "packed 1 area in 71 of 65535 bytes, 23750 m² added",
    ])

    expect run_pack([kite, farm], [north], "--max-corners 255 --max-bytes 140") == printed([
      "Camp: 4 to 3 corners, 23750 m² added",
      "Farm: 4 to 4 corners, 0 m² added",
      "packed 2 areas in 140 of 140 bytes, 23750 m² added",
    ])
  })
}

// Areas that are already in a corridor

test "an area that touches a corridor doesn't let another grow over it" with scenarios {
  other = each(quarry, town)
  with_tool(() => {
    expect run_pack([notched_camp, other], [south], "--max-corners 5").exit_code == 0
    expect run_command("query air 500 20 150 12:00") == printed(["no restrictions"])
  })
}

test "an area that reaches into a corridor doesn't grow over its route" with scenarios {
  wide_south = CorridorJson { ..south, width: 240 }
  with_tool(() => {
    expect run_pack([notched_camp], [wide_south], "--max-corners 5").exit_code == 0
    expect run_command("query air 500 20 150 12:00") == printed(["no restrictions"])
  })
}

test "an area in a corridor grows toward the route by 2 m at most, unless it's on it"
    with scenarios {
  (notch_depth, route_start, width, added, how) = each(
    (100, -10, 240, 75_000, "already reaches into"),
    (1, -40, 100, 500, "already reaches into"),
    (100, 200, 100, 50_000, "is already on the route of"),
  )

  var camp = copy notched_camp, road = CorridorJson { ..south, width: Metres(width) }
  camp.outline[1] = (500, Metres(notch_depth))
  road.route[0] = (500, Metres(route_start))
  with_tool(() => {
    expect run_pack([camp], [road], "--max-corners 5") == printed([
      "Camp: 6 to 5 corners, {added} m² added",
      "warning: area \"Camp\" {how} corridor \"South\"",
      "packed 1 area in 87 of 65535 bytes, {added} m² added",
    ])
  })
}

test "a warning names each area that's in a corridor, and says if it's on the route"
    with scenarios {
  morning_market = AreaJson { ..market, hours: ["06:00-13:00"] }
  morning_south = CorridorJson { ..south, hours: ["06:00-13:00"] }
  with_tool(() => {
    expect run_pack([notched_camp, quarry], [south], "--max-corners 5") == printed([
      "Camp: 6 to 5 corners, 75000 m² added",
      "Quarry: 4 to 4 corners, 0 m² added",
      `warning: area "Quarry" already reaches into corridor "South"`,
      "packed 2 areas in 158 of 65535 bytes, 75000 m² added",
    ])

    areas = [notched_camp, quarry, morning_market]
    expect run_pack(areas, [morning_south], "--max-corners 5") == printed([
      "Camp: 6 to 5 corners, 75000 m² added",
      "Quarry: 4 to 4 corners, 0 m² added",
      "Market: 4 to 4 corners, 0 m² added",
      `warning: area "Quarry" already reaches into corridor "South"`,
      `warning: area "Market" is already on the route of corridor "South"`,
      "packed 3 areas in 229 of 65535 bytes, 75000 m² added",
    ])
  })
}

test "warnings are in the source's order of corridors, and then of areas" with scenarios {
  east = CorridorJson { ..south, name: "East" }
  with_tool(() => {
    expect run_pack([town, quarry], [south, east], "--max-corners 5").stdout.lines()[2..6] == [
      `warning: area "Town" is already on the route of corridor "South"`,
      `warning: area "Quarry" already reaches into corridor "South"`,
      `warning: area "Town" is already on the route of corridor "East"`,
      `warning: area "Quarry" already reaches into corridor "East"`,
    ]
  })
}

test "a corridor that's never active with an area doesn't limit it, or get a warning"
    with scenarios {
  by_night = [notched_camp, quarry].map(area => AreaJson { ..area, hours: ["22:00-06:00"] })
  by_day = CorridorJson { ..south, hours: ["06:00-22:00"] }
  with_tool(() => {
    expect run_pack(by_night, [by_day], "--max-corners 5") == printed([
      "Camp: 6 to 5 corners, 50000 m² added",
      "Quarry: 4 to 4 corners, 0 m² added",
      "packed 2 areas in 158 of 65535 bytes, 50000 m² added",
    ])
  })
}

// Sources that don't fit

test "what doesn't fit is named, and the old file is left alone" with scenarios {
  stuck = `Camp: no way was found to go below 4 corners that wouldn't close corridor "Clinic"`
  with_tool(() => {
    write_file("air", "old")
    expect run_command("pack district -o air --max-corners 3") == no_fit(no_way, [stuck])
    expect run_command("pack district -o air --max-bytes 141")
      == no_fit("the file won't go below 142 bytes, and the limit is 141", [stuck])
    expect run_command("pack district -o new --max-bytes 100")
      == no_fit("the file won't go below 134 bytes, and the limit is 100", [
        "Market: there's no room for its 63 bytes, even with every area a triangle",
      ])

    expect read_file("air") == "old" and read_file("new") is none
  })
}

test "an area that can't keep clear is refused, though another is on the route" with scenarios {
  with_tool(() => {
    expect run_pack([notched_camp, town], [south], "--max-corners 3") == no_fit(no_way, [
      `Camp: no way was found to go below 4 corners that wouldn't close corridor "South"`,
    ])

    expect read_file("air") is none
  })
}

test "a refusal says only that no way was found" with scenarios {
  farm = AreaJson { name: "Farm", outline: [(200, -130.001), (250, -190), (300, -130.001)] }
  with_tool(() => {
    expect run_pack([square_camp, farm], [ring_road], "--max-corners 3") == no_fit(no_way, [
      `Camp: no way was found to go below 4 corners that wouldn't close corridor "Ring"`,
      `Farm: no way was found to round its outline that wouldn't close corridor "Ring"`,
    ])
  })
}

test "if even triangles don't fit, the area with the most bytes is named" with scenarios {
  hospital = AreaJson { name: "District hospital", outline: inputs.rectangle(5000, 0, 6000, 1000) }
  with_tool(() => {
    expect run_pack([square_camp, hospital], [], "--max-bytes 144")
      == no_fit("the file won't go below 145 bytes, and the limit is 144", [
        "District hospital: there's no room for its 74 bytes, even with every area a triangle",
      ])

    expect read_file_bytes("air") is none
  })
}

test "if corridors keep a file too large, the refusal says how far the search got" with scenarios {
  with_tool(() => {
    expect run_pack([square_camp], [ring_road], "--max-bytes 78")
      == no_fit("the file won't go below 79 bytes, and the limit is 78", [
        `Camp: no way was found to go below 4 corners that wouldn't close corridor "Ring"`,
      ])

    expect read_file_bytes("air") is none
  })
}

test "an area is refused if rounding its heights would close a corridor" with scenarios {
  with_tool(() => {
    expect run_pack([AreaJson { ..square_camp, ceiling: 299.5 }], [over])
      == no_fit(no_way, [`Camp: rounding its heights would close corridor "Over"`])
    expect read_file_bytes("air") is none
  })
}

// Bad input

test "a bad source, limit or output is refused" with scenarios {
  with_tool(() => {
    var bad = copy district
    bad.areas[0].ceiling = -1
    write_file("bad", json.encode(bad))
    expect run_command("pack bad -o air")
      == refused(`bad: area "Camp": its floor is above its ceiling`)
    expect run_command("pack district -o ./district") == refused("--out would overwrite the source")
    expect run_command("pack district -o air --max-corners 2").exit_code == 2
    expect run_command("pack district -o air --max-bytes 65536").exit_code == 2
    expect run_command("pack district -o gone/air").exit_code == 3
    expect read_file("air") is none and read_file("district") == json.encode(district)
  })
}

test "an area whose outline crosses itself is refused" with scenarios {
  bow_tie = AreaJson { name: "Camp", outline: [(0, 0), (1000, 1000), (1000, 0), (0, 1000)] }
  with_tool(() => {
    expect run_pack([bow_tie], []) == refused(
      `source: area "Camp": its outline crosses or touches itself between [0, 0] and [1000, 1000]`
    )

    expect read_file_bytes("air") is none
  })
}

test "an area that's written in degrees is refused" with scenarios {
  airport = AreaJson {
    name: "Airport",
    outline: [(30.051, -1.951), (30.069, -1.951), (30.069, -1.969), (30.051, -1.969)],
  }

  with_tool(() => {
    expect run_pack([notched_camp, airport], []) == refused(
      `source: area "Airport": its outline looks like degrees, and has to be projected to metres`
    )

    expect read_file_bytes("air") is none
  })
}
