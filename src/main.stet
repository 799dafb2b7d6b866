// upkeep MISSION [--until DATE] [--lift-ahead]
import cli
import io
import parallel
import system
import time
import ./forecast { make_forecast }
import ./mission { Case, Invalid, Mission }
import ./report { report }

// Plans the burns that hold a low orbit in an altitude band, and forecasts when the fuel runs out
// and when the craft reenters, in thin, normal and dense air.
data Options {
  file: cli.FileOrDash,  // the mission, in JSON, or - for standard input
  until: time.Date?,     // stop as this day begins, in UTC (default: 100 years after the start)
  lift_ahead: Bool,      // top the orbit up before a forbidden period, and list the lifts that wait
}

Options is cli.Cli { file as "MISSION", until as "--until YYYY-MM-DD" }

const last_date = time.Date { year: 9999, month: 12, day: 31 }

fn run(options: Options) -> Text {
  source = io.reader_or_stdin(options.file.path()).read_all()
  plan = Mission { ..mission.parse(source), lifts_ahead: options.lift_ahead }
  start_date = time.date(Moment.from_seconds(plan.start))
  until = options.until else start_date.plus_months(100 * 12) else last_date
  if until <= start_date {
    fail Invalid { why: "--until must be after the start, {start_date}" }
  }

  end = until.start_of_day().seconds()
  report(plan, parallel.map(Case.all, case => make_forecast(plan, case, end)), until)
}

fn main() -> u8 {
  options = cli.read<Options>("upkeep") catch e { return cli.report(e) }
  output = run(options) catch e {
    return match e {
      Invalid(invalid) => io.report(1, "upkeep: {system.unquoted_line(invalid.why)}")
      io.Error(reason) => io.report(2, "upkeep: {reason}")
    }
  }

  io.with_stdout(add => add(output)) catch e { return io.report(3, "upkeep: output was lost: {e}") }

  0
}
