// The command line. Only this module reads and writes files.
import cli
import io
import system
import ./airspace { Area, Fix, Minute }
import ./geometry { Point }
import ./packed_file
import ./source { Metres }

// Fits restricted areas into a delivery drone's memory.
type Command =
  | query(Query)  // list the restrictions that cover a position, height and time

data Query {
  file: cli.File,  // a packed file
  east: Metres,
  north: Metres,
  height: Metres,
  time: ClockTime,  // as in 14:30
}

Command is cli.Cli

Query is cli.Cli {
  file as "FILE", east as "EAST", north as "NORTH", height as "HEIGHT", time as "TIME"
}

data ClockTime { minute: Minute }

ClockTime is Shown, FromText {
  misfit = "must be a time from 00:00 to 23:59"

  fn text(self) -> Text { airspace.format_time(@minute) }

  fn read(text: Str) -> ClockTime? {
    ClockTime { minute: try Minute.of(try airspace.parse_time(text)) }
  }
}

// The ways that a run can fail. Each one holds the message for the user.
type Failure = bad_input(Text) | write_failed(Text)

fn query(options: Query) {
  bytes = io.read(options.file.path()) catch e { fail Failure.bad_input(e.unquoted()) }
  entries = packed_file.decode(bytes) catch e {
    fail Failure.bad_input("{options.file.text()}: {e.message}")
  }

  position = Point { x: options.east.units, y: options.north.units }
  fix = Fix { position, height: options.height.units, minute: options.time.minute }
  areas = packed_file.restrictions_at(entries, fix)
  print(if areas.is_empty() { "no restrictions\n" } else { areas.map(describe).join("") })
}

fn describe(area: Area) -> Text {
  floor = source.format_metres(area.heights.floor)
  ceiling = source.format_metres(area.heights.ceiling)
  hours = area.hours.map(window => "{window}").join(" ")
  "{area.name}: {floor} to {ceiling} m, {hours}\n"
}

fn print(text: Str) {
  io.write_stdout(text) catch e {
    fail Failure.write_failed("the output is incomplete: {e.text()}")
  }
}

fn run(command: Command) {
  match command {
    :query(options) => query(options)
  }
}

// Prints the message on standard error, with any control characters escaped, and returns the code.
fn report_error(exit_code: u8, message: Str) -> u8 {
  io.report(exit_code, "airpack: {system.unquoted_line(message)}")
}

fn main() -> u8 {
  command = cli.read<Command>("airpack") catch e { return cli.report(e) }
  run(command) catch failure {
    return match failure {
      :bad_input(message) => report_error(2, message)
      :write_failed(message) => report_error(3, message)
    }
  }

  0
}
