// `query`, as its user sees it.
import server/scenarios { CommandResult, run_command, write_file }
import ./main { refused, two_areas, with_tool }
import ./packed_file
import ./shapes

test "a query lists what covers the position, height and time" with scenarios {
  airfield = "Airfield: 0 to 100 m, 00:00-24:00\n"
  market = "Market: 0 to 100 m, 06:00-09:00 22:00-01:00\n"
  with_tool(() => {
    write_file("air", two_areas())
    expect run_command("query air 10 10 100 00:59") == CommandResult { stdout: airfield + market }
    expect run_command("query air 10 10 100 01:00") == CommandResult { stdout: airfield }
    expect run_command("query air -0.001 5 0 06:00") == CommandResult { stdout: airfield }
    expect run_command("query air 15 5 0 06:00") == CommandResult { stdout: market }
    expect run_command("query air 15 5.001 0 06:00")
      == CommandResult { stdout: "no restrictions\n" }
    expect run_command("query air 5 5 100.001 06:00")
      == CommandResult { stdout: "no restrictions\n" }
  })
}

test "a query that can't be answered is refused" with scenarios {
  with_tool(() => {
    write_file("air", two_areas())
    write_file("cut", two_areas()[..50])
    write_file("text", "hello")
    write_file("looped", packed_file.encode([shapes.area("A", shapes.looped)]))
    expect run_command("query looped 115 100 0 12:00") == refused("looped: it's damaged")
    expect run_command("query cut 0 0 0 12:00") == refused("cut: it's damaged")
    expect run_command("query text 0 0 0 12:00") == refused("text: it isn't a packed airspace file")
    expect run_command("query gone 0 0 0 12:00") == refused("gone: no such file or folder")
    expect run_command("query air 0 0 0 24:00").exit_code == 2
    expect run_command("query air 0.0001 0 0 12:00").exit_code == 2
  })
}

test "a query doesn't read on past the size of any packed file" with scenarios {
  with_tool(() => {
    write_file("huge", List.filled(65_536, u8(0)))
    expect run_command("query huge 0 0 0 12:00") == refused("huge: it's too large")
  })
}
