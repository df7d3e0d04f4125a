// The command line. Only this module reads and writes files.
import cli
import io
import system
import ./airspace { ClockTime, Fix }
import ./checker
import ./flight_file
import ./geometry { Point }
import ./packed_file { Entry }
import ./packer
import ./report
import ./safety { Aircraft, ByteLimit, CornerLimit }
import ./source { Metres }

// The only thing that's ever written is the --out of `pack`. What's written there is safe for all
// that its SOURCE holds, with the limits and the height margin that the command line gave.
claim before io.save(path, bytes) {
  any cli.read<Command>(_, _, _, _, _) returned :pack(options) {
    path == options.out.path() and any io.read(from, _) returned text {
      from == options.source.path() and any source.parse(parsed) returned input {
        aircraft = Aircraft {
          max_corners: options.max_corners,
          max_bytes: options.max_bytes,
          height_margin: options.height_margin.units,
        }

        parsed == text and safety.is_safe_file(input, aircraft, bytes)
      }
    }
  }
}

claim never uses files except [files.read, io.save]

// Fits restricted areas into a delivery drone's memory.
type Command =
  | pack(Pack)    // simplify a source's areas, and write the aircraft's file
  | query(Query)  // list the restrictions that cover a position, height and time
  | check(Check)  // say which flights are blocked, and when each could leave

data Pack {
  source: cli.File,                                    // areas and corridors, as JSON
  out: cli.File,                                       // the file to write
  max_corners: CornerLimit = packed_file.max_corners,  // for each area
  max_bytes: ByteLimit = packed_file.max_bytes,        // for the whole file
  height_margin: HeightMargin = 0,                     // added above and below each area
}

type HeightMargin = Decimal(3) where 0 <= it <= 1_000_000_000

data Query {
  file: cli.File,  // a packed file
  east: Metres,
  north: Metres,
  height: Metres,
  time: ClockTime,  // as in 14:30
}

data Check {
  file: cli.File,     // a packed file
  flights: cli.File,  // the flights, as JSON
}

Command is cli.Cli

Pack is cli.Cli {
  source as "SOURCE", out as "-o --out FILE", height_margin as "--height-margin METRES"
}

Check is cli.Cli { file as "FILE", flights as "FLIGHTS" }

Query is cli.Cli {
  file as "FILE", east as "EAST", north as "NORTH", height as "HEIGHT", time as "TIME"
}

// The ways that a run can fail. Each one holds the message for the user.
type Failure = no_fit(Text) | bad_input(Text) | write_failed(Text)

fn pack(options: Pack) {
  text = io.read(options.source.path()) catch e { fail Failure.bad_input(e.unquoted()) }
  is_same = io.is_same_file(options.source.path(), options.out.path()) catch e {
    fail Failure.write_failed(e.unquoted())
  }

  if is_same { fail Failure.bad_input("--out would overwrite the source") }
  input = source.parse(text) catch e {
    fail Failure.bad_input("{options.source.text()}: {e.message}")
  }

  aircraft = Aircraft {
    max_corners: options.max_corners,
    max_bytes: options.max_bytes,
    height_margin: options.height_margin.units,
  }

  packed = packer.pack(input, aircraft) catch why {
    fail Failure.no_fit(report.refusal(aircraft, why))
  }

  is_printed = io.is_same_file(options.out.path(), "/dev/stdout") catch e {
    fail Failure.write_failed(e.unquoted())
  }

  io.save(options.out.path(), packed.bytes) catch e { fail Failure.write_failed(e.unquoted()) }

  // The summary mustn't end up in the file.
  summary = report.summary(input, aircraft, packed)
  if is_printed { io.print_error(summary.trim_end()) } else { print(summary) }
}

fn query(options: Query) {
  // Nothing is printed unless FILE reads as a packed file, and then just what restricts the
  // position, height and time that were asked about.
  claim before io.write_stdout(text) {
    any io.read(from, _) returned bytes {
      position = Point { x: options.east.units, y: options.north.units }
      asked = Fix { position, height: options.height.units, minute: options.time.minute }
      from == options.file.path()
        and packed_file.decode(bytes) returns entries
        and text == report.restrictions(packed_file.restricting(entries, asked)).bytes
    }
  }

  // No file is read further than a packed one could go.
  claim before io.read(_, most) { most <= packed_file.max_bytes }

  entries = read_packed(options.file)
  position = Point { x: options.east.units, y: options.north.units }
  fix = Fix { position, height: options.height.units, minute: options.time.minute }
  print(report.restrictions(packed_file.restrictions_at(entries, fix)))
}

// Returns whether every flight is clear.
fn check(options: Check) -> Bool {
  // Nothing is printed unless FILE reads as a packed file and FLIGHTS as flights, and then just the
  // right verdicts on those flights, for all of that file's areas.
  claim before io.write_stdout(text) {
    any io.read(file, _) returned bytes {
      any io.read(from, _) returned written {
        file == options.file.path()
          and from == options.flights.path()
          and packed_file.decode(bytes) returns entries
          and flight_file.parse(written) returns flights
          and {
            areas = entries.map(entry => entry.area)
            verdicts = checker.check(flights, areas)
            checker.are_right(verdicts, flights, areas)
              and text == report.verdicts(flights, verdicts).bytes
          }
      }
    }
  }

  areas = read_packed(options.file).map(entry => entry.area)
  text = io.read(options.flights.path()) catch e { fail Failure.bad_input(e.unquoted()) }
  flights = flight_file.parse(text) catch e {
    fail Failure.bad_input("{options.flights.text()}: {e.message}")
  }

  verdicts = checker.check(flights, areas)
  print(report.verdicts(flights, verdicts))
  verdicts.all(verdict => verdict is :clear)
}

fn read_packed(file: cli.File) -> List<Entry> {
  bytes = io.read(file.path(), packed_file.max_bytes) catch e {
    fail Failure.bad_input(e.unquoted())
  }

  packed_file.decode(bytes) catch e { fail Failure.bad_input("{file.text()}: {e.message}") }
}

fn print(text: Str) {
  io.write_stdout(text) catch e {
    fail Failure.write_failed("the output is incomplete: {e.text()}")
  }
}

// Returns the exit code.
fn run(command: Command) -> u8 {
  match command {
    :pack(options) => pack(options)
    :query(options) => query(options)
    :check(options) => if not check(options) { return 1 }
  }

  0
}

// Prints the message on standard error, with any control characters escaped, and returns the code.
fn report_error(exit_code: u8, message: Str) -> u8 {
  io.report(exit_code, "airpack: {system.unquoted_line(message)}")
}

fn main() -> u8 {
  command = cli.read<Command>("airpack") catch e { return cli.report(e) }
  run(command) catch failure {
    match failure {
      :no_fit(lines) => {
        io.print_error("airpack: {lines.trim_end()}")
        1
      }
      :bad_input(message) => report_error(2, message)
      :write_failed(message) => report_error(3, message)
    }
  }
}
