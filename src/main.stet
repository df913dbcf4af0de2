// Reads the three files, and prints the report. Nothing else in the program reaches outside.
import cli
import io
import system
import ./causes_report
import ./clock { Seconds }
import ./findings { Findings }
import ./journeys
import ./layout
import ./records
import ./report
import ./sheet { Mistake }
import ./timetable
import ./tracking

type Limit = Duration where 0s <= it <= 8760h, "has to be between 0s and a year"

// Follows trains through track occupancy records, and shows who waited for which train.
data Options {
  layout: cli.File,       // CSV with the columns main, side, place, seconds and maybe crossover
  timetable: cli.File,    // CSV with the columns train, from, to, departs and maybe arrives
  records: cli.File,      // CSV with the columns time, section and state
  late: Limit = 1m,       // how late an arrival has to be for it to be traced
  max_delay: Limit = 2h,  // how late a train can leave its origin and still be named
  causes: Bool,           // rank the original causes of lateness, in place of the report
  minutes: Bool,          // with --causes, give each length of time in whole minutes
} where causes or not minutes, "--minutes is only for use with --causes"

Options is cli.Cli {
  layout as "LAYOUT", timetable as "TIMETABLE", records as "RECORDS"
}

data Failure { exit_code: u8, message: Text }

fn load<T: Owned>(file: cli.File, parse: fn(Str) -> T fails Mistake) -> T {
  text = io.read_text(file.path()) catch e { fail Failure { exit_code: 2, message: "{e}" } }
  parse(text) catch e {
    fail Failure { exit_code: 1, message: "{file.text()}, line {e.line}: {e.message}" }
  }
}

fn run(options: Options) {
  line = load(options.layout, text => layout.read(text))
  services = load(options.timetable, text => timetable.read(text, line))
  log = load(options.records, text => records.read(text, line))

  paths = tracking.follow(log.occupations, line)
  traffic = journeys.identify(paths, services, line, Seconds(options.max_delay.seconds()))
  findings = Findings(line, traffic, log)
  late = max(options.late.seconds(), 1)  // With --late 0s, a train that's on time still isn't late.
  text = if options.causes {
    causes_report.text(findings, late, if options.minutes { :minutes } else { :seconds })
  } else {
    report.text(findings, late)
  }

  io.with_stdout(print => print(text)) catch e {
    fail Failure { exit_code: 3, message: "the report is incomplete: {e.text()}" }
  }
}

fn main() -> u8 {
  options = cli.read<Options>("whowaited") catch e { return cli.report(e) }
  run(options) catch e {
    return io.report(e.exit_code, "whowaited: {system.unquoted_line(e.message)}")
  }

  0
}
