// The command line, the files and the exit codes.
import cli
import io
import time { Date }
import ./airports { Offsets }
import ./barcode { Pass }
import ./report
import ./saved_line
import ./sweep
import ./verdict { DaysKept, usual_days_kept }
import ./wallet

// Works out the years of boarding passes. PASSES has a barcode on each line. In SAVED, each follows
// the date that it was saved, as YYYY-MM-DD, and a comma. For either, - is standard input.
type Command =
  | resolve(passes: cli.FileOrDash, Resolve)  // date each pass, and say whether it's shown
  | sweep(passes: cli.FileOrDash, Sweep)      // list the passes that the old app wrongly hides
  | wallet(saved: cli.FileOrDash, Wallet)     // list saved passes once each, next flight first

data Resolve {
  airports: cli.File,  // CSV with the columns airport and offset, as in DEL,+05:30
  scanned: Date?,      // the scan date, as YYYY-MM-DD (default: today, in UTC)
}

data Sweep {
  airports: cli.File,  // CSV with the columns airport and offset, as in DEL,+05:30
  from: Date,          // the first scan date, as YYYY-MM-DD
  to: Date,            // the last scan date
} where from <= to, "--from is after --to"

data Wallet {
  airports: cli.File,                // CSV with the columns airport and offset, as in DEL,+05:30
  today: Date?,                      // today's date, as YYYY-MM-DD (default: today, in UTC)
  keep: DaysKept = usual_days_kept,  // days to show a pass after its last flight
}

Command is cli.Cli
Resolve is cli.Cli { scanned as "--scanned DATE" }
Sweep is cli.Cli { from as "--from DATE", to as "--to DATE" }
Wallet is cli.Cli { today as "--today DATE", keep as "--keep DAYS" }

const bad_barcode_code: u8 = 1
const bad_file_code: u8 = 2

type BadAirports { message: LogLine }

BadAirports is Shown {
  fn text(self) -> LogLine { @message }
}

fn read_offsets(file: cli.File) -> Offsets {
  text = io.read_text(file.path())
  airports.parse(text) catch e { fail BadAirports { message: "{file}: {e}" } }
}

// Handles each line that isn't blank, and returns the exit code. A damaged line doesn't stop the
// rest.
fn read_lines(
  edit input: io.Reader,
  handle: fn(Int, [u8]) fails barcode.Problem | saved_line.Problem | io.Error,
) -> u8 {
  var line_number = 0, exit_code: u8 = 0
  while input.read_line() is some(line) {
    line_number += 1
    if line.trim().is_empty() { continue }
    handle(line_number, line) catch e {
      message = match e {
        barcode.Problem(problem) => problem.message
        saved_line.Problem(problem) => problem.message
        io.Error(failure) => fail failure
      }

      exit_code = io.report(bad_barcode_code, "passdate: line {line_number}: {message}")
    }
  }

  exit_code
}

// Prints each pass's rows, and returns the exit code.
fn print_table(passes: cli.FileOrDash, header: Str, rows_for: fn(Int, Pass) -> Text) -> u8 {
  var input = io.reader_or_stdin(passes.path()), exit_code: u8 = 0
  io.with_stdout(print => {
    print(header)
    exit_code =
      read_lines(edit input, (number, line) => print(rows_for(number, barcode.parse(line))))
  })

  exit_code
}

fn run_resolve(passes: cli.FileOrDash, options: Resolve) -> u8 {
  offsets = read_offsets(options.airports)
  scanned = options.scanned else time.date(Clock.now())
  print_table(passes, report.resolve_header, (line_number, pass) => {
    report.resolve_row(line_number, pass, verdict.resolve(pass, offsets, scanned))
  })
}

fn run_sweep(passes: cli.FileOrDash, options: Sweep) -> u8 {
  offsets = read_offsets(options.airports)
  print_table(passes, report.sweep_header, (line_number, pass) => {
    spans = sweep.wrongly_hidden(pass, offsets, options.from, options.to)
    spans.map(span => report.sweep_row(line_number, pass, span)).join("")
  })
}

fn run_wallet(saved: cli.FileOrDash, options: Wallet) -> u8 {
  offsets = read_offsets(options.airports)
  today = options.today else time.date(Clock.now())
  var input = io.reader_or_stdin(saved.path()), lines = List<wallet.Line>()
  exit_code = read_lines(edit input, (number, line) => {
    lines.push(wallet.Line { number, scan: saved_line.parse(line) })
  })

  io.with_stdout(print => {
    print(report.wallet_header)
    for entry in wallet.list(lines, offsets, today, options.keep) {
      print(report.wallet_row(entry))
    }
  })

  exit_code
}

fn run(command: Command) -> u8 {
  match command {
    :resolve(passes, options) => run_resolve(passes, options)
    :sweep(passes, options) => run_sweep(passes, options)
    :wallet(saved, options) => run_wallet(saved, options)
  }
}

fn main() -> u8 {
  command = cli.read<Command>("passdate") catch e { return cli.report(e) }
  run(command) catch e { io.report(bad_file_code, "passdate: {e}") }
}
