// These tests run the real main on a simulated machine.
import random
import server/scenarios { CommandResult, run_command, write_file }
import ./barcode { Airport }
import ./helpers { Stop, airports_file, barcode_for, barcode_of, on, pass_for, shifted }
import ./wallet_model

const sample_passes: [u8] = embed "../samples/passes.txt"
const sample_airports: [u8] = embed "../samples/airports.csv"

// The machine has the files passes and airports, from samples/.
pub fn with_samples(scene: fn()) {
  scenarios.run(main, autostart: false, () => {
    write_file("passes", sample_passes)
    write_file("airports", sample_airports)
    scene()
  })
}

test "a bad file or date stops the command before it prints" with scenarios {
  with_samples(() => {
    write_file("twice", "airport,offset\nLHR,+00:00\nLHR,+01:00\n")
    expect run_command("resolve passes --airports twice")
      == CommandResult { exit_code: 2, stderr: "passdate: twice: \"LHR\" is listed twice\n" }
    write_file("unsigned", "airport,offset\nDEL,05:30\n")
    message = "the offset for DEL must be written like +05:30, from -12:00 to +14:00"
    expect run_command("sweep passes --airports unsigned --from 2027-01-01 --to 2027-01-01")
      == CommandResult { exit_code: 2, stderr: "passdate: unsigned: {message}\n" }
    expect run_command("resolve lost --airports airports")
      == CommandResult { exit_code: 2, stderr: "passdate: \"lost\": no such file or folder\n" }
    expect run_command("resolve passes --airports airports --scanned 2027-02-29").exit_code == 2
  })
}

test "swapping the two files doesn't print a passenger's name or booking code" with scenarios {
  with_samples(() => {
    stderr = "passdate: passes: \"airport: there's no column with this name, on line 1\"\n"
    expect run_command("resolve airports --airports passes")
      == CommandResult { exit_code: 2, stderr }
  })
}

type Origin = lhr | akl | hnl

fn Origin.airport(self) -> Airport { @name.upper_ascii() }

type DaysLater = Int where -2 <= it <= 300
type Hops = List<(Origin, DaysLater)> where 1 <= it.size <= 4
type Line = blank | damaged | trip(Hops, issued_before: DaysLater?)
type Lines = List<Line> where it.size <= 6

// The rows are proved, so this is about what isn't: that each line and option reaches them.
test "both commands print the rows of each pass, in order and under its line number" (
  lines: Lines,
  lhr: airports.Offset,
  akl: airports.Offset,
  days_early: DaysLater,
  days_swept: DaysLater,
) with scenarios {
  offsets: Offsets = Map.of_pairs([("LHR", lhr), ("AKL", akl)])
  from = day_after(-days_early)
  to = day_after(days_swept + 2 - days_early)
  var input = ""
  var stderr = ""
  var resolved: Text = report.resolve_header
  var swept: Text = report.sweep_header
  for index, line in lines {
    match line {
      :blank => input.add("\n")
      :damaged => {
        input.add("M1DOE\n")
        stderr.add("passdate: line {index + 1}: the barcode is cut short\n")
      }
      :trip(hops, issued_before) => {
        pass = pass_of(hops, issued_before)
        input.add("{barcode_for(pass)}\n")
        resolved.add(report.resolve_row(index + 1, pass, verdict.resolve(pass, offsets, from)))
        for span in sweep.wrongly_hidden(pass, offsets, from, to) {
          swept.add(report.sweep_row(index + 1, pass, span))
        }
      }
    }
  }

  exit_code: u8 = if lines.has(:damaged) { 1 } else { 0 }
  scenarios.run(main, autostart: false, () => {
    write_file("airports", airports_file(offsets))
    expect run_command("resolve - --airports airports --scanned {from}", input: input)
      == CommandResult { exit_code, stdout: resolved, stderr }
    expect run_command("sweep - --airports airports --from {from} --to {to}", input: input)
      == CommandResult { exit_code, stdout: swept, stderr }
  })
}

// Counts from shortly before the end of a leap year.
fn day_after(days: Int) -> Date { shifted(on("2028-12-29"), days) }

fn pass_of(hops: Hops, issued_before: DaysLater?) -> Pass {
  var days = 0, stops = List<Stop>()
  for (origin, days_later) in hops {
    days += days_later
    stops.push(Stop { origin: origin.airport(), date: day_after(days) })
  }

  pass_for(stops, issued_before.map(before => day_after(-before)))
}

type Letter = u8 where 'A' <= it <= 'Z'
data Traveler { name: [Letter; 8], booking_code: [Letter; 6] }
type Damage = intact | cut_at(u8) | changed(at: u8, to: Ascii)
type Ascii = u8 where it < 128
type Barcodes = List<(Hops, Damage)> where 1 <= it.size <= 3

fn passes_file(barcodes: Barcodes, traveler: Traveler) -> List<u8> {
  var file = List<u8>()
  for (hops, damage) in barcodes {
    var line = barcode_for(pass_of(hops, 1)).bytes
      .replace("DOE/JANE", traveler.name)
      .replace("ABC123", traveler.booking_code)
    match damage {
      :intact => {}
      :cut_at(at) => line.truncate(Int(at) % line.size)
      :changed(at, to) => line[Int(at) % line.size] = to
    }

    file.extend(line)
    file.push('\n')
  }

  file
}

test "nothing that's printed depends on who's flying, wherever the passes are given" (
  barcodes: Barcodes,
  one: Traveler,
  other: Traveler,
) with scenarios {
  with_samples(() => {
    for command in ["resolve --scanned 2028-12-29", "sweep --from 2028-12-29 --to 2028-12-31"] {
      for files in ["passes --airports airports", "airports --airports passes"] {
        write_file("passes", passes_file(barcodes, one))
        printed = run_command("{command} {files}")
        write_file("passes", passes_file(barcodes, other))
        expect run_command("{command} {files}") == printed
      }
    }
  })
}

// Each line gets its own seat, so that damage can't make two lines the same for just one traveler.
fn saved_file(barcodes: Barcodes, traveler: Traveler) -> List<u8> {
  var file = List<u8>()
  for index, drawn in barcodes {
    line = passes_file([drawn], traveler).replace("012A", "{index}{index}{index}A")
    file.extend(concat(["2028-12-29,", line, "2028-12-30,", line]))
  }

  file
}

test "nothing that a wallet prints depends on who's flying" (
  barcodes: Barcodes,
  one: Traveler,
  other: Traveler,
) with scenarios {
  with_samples(() => {
    for files in ["saved --airports airports", "airports --airports saved"] {
      write_file("saved", saved_file(barcodes, one))
      printed = run_command("wallet --today 2028-12-29 {files}")
      write_file("saved", saved_file(barcodes, other))
      expect run_command("wallet --today 2028-12-29 {files}") == printed
    }
  })
}

pub fn run_wallet_on(lines: [Str], today: Str, keep: Str? = none) -> CommandResult {
  option = if keep is some(days) { " --keep {days}" } else { "" }
  run_command(
    "wallet - --airports airports --today {today}{option}",
    input: lines.join("\n") + "\n",
  )
}

test "a bad file or date stops a wallet before it prints" with scenarios {
  with_samples(() => {
    line = "2026-12-19,M1DOE/JANE            EABC123 LHRJFKXY 0123 005Y012A0034 100"
    refusal = run_wallet_on([line], "2027-02-29")
    expect refusal.exit_code == 2 and refusal.stdout == "" and refusal.stderr.contains("--today")
    expect run_command("wallet lost --airports airports")
      == CommandResult { exit_code: 2, stderr: "passdate: \"lost\": no such file or folder\n" }
  })
}

// These reach other years often, and also land within a day or two of a flight.
type Seasons = Int where -5 <= it <= 5
type FewDays = Int where -3 <= it <= 3
data When { seasons: Seasons, days: FewDays }

fn When.date(self) -> Date { day_after(@seasons * 122 + @days) }

type Stops = List<(Origin, When)> where 1 <= it.size <= 3
data Ticket { stops: Stops, issued: When? }
type Tickets = List<Ticket> where 1 <= it.size <= 4
data Saving { ticket: u8, saved: When, is_padded: Bool }
type Savings = List<Saving> where it.size <= 12

fn Ticket.barcode(self) -> Text {
  stops = @stops.map(((origin, when)) => Stop { origin: origin.airport(), date: when.date() })
  barcode_for(pass_for(stops, @issued.map(when => when.date())))
}

fn saved_lines(tickets: Tickets, savings: Savings) -> List<Text> {
  savings.map(saving => {
    padding = if saving.is_padded { "  " } else { "" }
    "{saving.saved.date()},{tickets[Int(saving.ticket) % tickets.size].barcode()}{padding}"
  })
}

test "a wallet agrees with a plain model, as time passes and with its lines shuffled" (
  tickets: Tickets,
  savings: Savings,
  akl: airports.Offset,
  hnl: airports.Offset?,
  todays: [When; 2],
  keep: DaysKept,
  seed: u64,
) with scenarios {
  var offsets: Offsets = Map.of_pairs([("LHR", 0), ("AKL", akl)])
  if hnl is some(offset) { offsets["HNL"] = offset }
  var lines = saved_lines(tickets, savings), rng = random.new(seed)
  scenarios.run(main, autostart: false, () => {
    write_file("airports", airports_file(offsets))
    for today in todays {
      for (option, days) in [("", 2), (" --keep 0", 0), (" --keep {keep}", Int(keep))] {
        stdout = wallet_model.table_for(lines, offsets, today.date(), days)
        command = "wallet - --airports airports --today {today.date()}{option}"
        expect run_command(command, input: lines.join("\n")) == CommandResult { stdout }
      }

      rng.shuffle(edit lines)
    }
  })
}

// Each flight leaves some minutes after the one before. The first counts from a midnight in UTC.
type Minutes = Int where 0 <= it <= 3 * 24 * 60
type Departures = List<(Origin, Minutes)> where 1 <= it.size <= 9

// This begins with the times at which flights really leave, and not with the wallet's rules.
test "a wallet names each flight of a real trip on the UTC day that it leaves" (
  departures: Departures,
  offsets: [airports.Offset; 3],
  keep: DaysKept,
) with scenarios {
  var now = day_after(0).start_of_day(), stops = List<Stop>(), utc_days = List<Date>()
  for (origin, minutes) in departures {
    now += 1m * minutes
    stops.push(Stop { origin: origin.airport(), date: time.date(now + 1m * offsets[Int(origin)]) })
    utc_days.push(time.date(now))
  }

  pass = pass_for(stops, none)
  line = "{day_after(-7)},{barcode_for(pass)}"
  by_airport: Offsets = Map.of(Origin.all, origin => (origin.airport(), offsets[Int(origin)]))
  scenarios.run(main, autostart: false, () => {
    write_file("airports", airports_file(by_airport))
    for at, flight in pass.flights {
      row = run_wallet_on([line], "{utc_days[at]}", keep: "{keep}").stdout.lines()[1]
      expect named_flights(row).has("{flight.origin}-{flight.destination} {stops[at].date}")
    }
  })
}

// Pairs each flight in a row's next_flight with its date in next_date.
fn named_flights(row: Str) -> List<Text> {
  cells = row.split(',').list()
  routes = cells[6].words().list()
  dates = cells[7].words().list()
  List.filled_by(routes.size, at => "{routes[at]} {dates[at]}")
}
