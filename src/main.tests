// Runs the real main on a simulated machine. This file has the helpers for that, and the tests that
// take more than one command. Each command's own tests are in main_pack.tests, main_query.tests,
// main_check.tests and main_height_margin.tests.
import json
import server/scenarios {
  CommandResult, check_all_or_nothing, check_concurrent, run_command, write_file,
}
import ./airspace { Area }
import ./inputs { AreaJson, CorridorJson, FlightJson, FlightsJson, SourceJson, district }
import ./shapes { in_metres, rectangle }

// Plays a scene on a machine that has the district's source, in the file "district".
pub fn with_tool(scene: fn()) {
  scenarios.run(main, autostart: false, files: [("district", json.encode(district))], scene)
}

// Writes the file "source", and packs it into "air".
pub fn run_pack(areas: [AreaJson], corridors: [CorridorJson], options: Str = "") -> CommandResult {
  write_file("source", json.encode(SourceJson { areas, corridors }))
  run_command("pack source --out air {options}")
}

// Writes the file "flights", and checks it.
pub fn run_check(flights: [FlightJson], file: Str = "air") -> CommandResult {
  write_file("flights", json.encode(FlightsJson { flights }))
  run_command("check {file} flights")
}

pub fn printed(lines: [Text]) -> CommandResult { CommandResult { stdout: lines.join("\n") + "\n" } }

// What `check` answers if any flight is blocked.
pub fn blocked(lines: [Text]) -> CommandResult { CommandResult { ..printed(lines), exit_code: 1 } }

// The heading of a refusal that isn't about bytes.
pub const no_way = "no way was found to pack these areas with every corridor kept open"

// What `pack` answers if a source doesn't fit.
pub fn no_fit(heading: Str, troubles: [Text]) -> CommandResult {
  lines = troubles.map(trouble => "  {trouble}\n").join("")
  CommandResult { exit_code: 1, stderr: "airpack: nothing was written: {heading}\n{lines}" }
}

// What any command answers to bad input.
pub fn refused(message: Str) -> CommandResult {
  CommandResult { exit_code: 2, stderr: "airpack: {message}\n" }
}

// Returns a packed file in which an airfield and a market overlap.
pub fn two_areas() -> List<u8> {
  market = shapes.area("Market", in_metres([(0, 0), (20, 0), (0, 20)]))
  packed_file.encode([
    shapes.area("Airfield", rectangle(-10, -10, 10, 10)),
    Area { ..market, hours: shapes.hours("06:00-09:00 22:00-01:00") },
  ])
}

table Concurrent | arguments: Str {
  exact          | "pack district -o air"
  rough          | "pack district -o air --max-corners 5"
  lookup         | "query air 50 5 0 07:00"
}

test "whatever fails, the file is the old one or the new one" with scenarios {
  with_tool(() => {
    write_file("air", two_areas())
    check_all_or_nothing("pack district -o air", reads: ["query air 5 5 0 07:00"])
  })
}

test "two commands at once act as if one ran after the other" (
  first: Concurrent,
  second: Concurrent,
) with scenarios {
  with_tool(() => {
    write_file("air", two_areas())
    check_concurrent(first.arguments, second.arguments)
  })
}
