// These tests run the real main on a simulated machine.
import random
import server/scenarios { CommandResult, run_command, write_file }
import ./barcode { Airport }
import ./helpers { Stop, airports_file, barcode_for, barcode_of, on, pass_for, shifted }
import ./wallet_model

const sample_passes: [u8] = embed "../samples/passes.txt"
const sample_saved: [u8] = embed "../samples/saved.txt"
const sample_airports: [u8] = embed "../samples/airports.csv"

// The machine has the files passes and airports, from samples/.
pub fn with_samples(scene: fn()) {
  scenarios.run(main, autostart: false, () => {
    write_file("passes", sample_passes)
    write_file("airports", sample_airports)
    scene()
  })
}

test "a bad file or date stops the command before it prints" with scenarios {
  with_samples(() => {
    write_file("twice", "airport,offset\nLHR,+00:00\nLHR,+01:00\n")
    expect run_command("resolve passes --airports twice")
      == CommandResult { exit_code: 2, stderr: "passdate: twice: \"LHR\" is listed twice\n" }
    write_file("unsigned", "airport,offset\nDEL,05:30\n")
    message = "the offset for DEL must be written like +05:30, from -12:00 to +14:00"
    expect run_command("sweep passes --airports unsigned --from 2027-01-01 --to 2027-01-01")
      == CommandResult { exit_code: 2, stderr: "passdate: unsigned: {message}\n" }
    expect run_command("resolve lost --airports airports")
      == CommandResult { exit_code: 2, stderr: "passdate: \"lost\": no such file or folder\n" }
    expect run_command("resolve passes --airports airports --scanned 2027-02-29").exit_code == 2
  })
}

test "swapping the two files doesn't print a passenger's name or booking code" with scenarios {
  with_samples(() => {
    stderr = "passdate: passes: \"airport: there's no column with this name, on line 1\"\n"
    expect run_command("resolve airports --airports passes")
      == CommandResult { exit_code: 2, stderr }
  })
}

type Origin = lhr | akl | hnl

fn Origin.airport(self) -> Airport { @name.upper_ascii() }

type DaysLater = Int where -2 <= it <= 300
type Hops = List<(Origin, DaysLater)> where 1 <= it.size <= 4
type Line = blank | damaged | trip(Hops, issued_before: DaysLater?)
type Lines = List<Line> where it.size <= 6

// The rows are proved, so this is about what isn't: that each line and option reaches them.
test "both commands print the rows of each pass, in order and under its line number" (
  lines: Lines,
  lhr: airports.Offset,
  akl: airports.Offset,
  days_early: DaysLater,
  days_swept: DaysLater,
) with scenarios {
  offsets: Offsets = Map.of_pairs([("LHR", lhr), ("AKL", akl)])
  from = day_after(-days_early)
  to = day_after(days_swept + 2 - days_early)
  var input = ""
  var stderr = ""
  var resolved: Text = report.resolve_header
  var swept: Text = report.sweep_header
  for index, line in lines {
    match line {
      :blank => input.add("\n")
      :damaged => {
        input.add("M1DOE\n")
        stderr.add("passdate: line {index + 1}: the barcode is cut short\n")
      }
      :trip(hops, issued_before) => {
        pass = pass_of(hops, issued_before)
        input.add("{barcode_for(pass)}\n")
        resolved.add(report.resolve_row(index + 1, pass, verdict.resolve(pass, offsets, from)))
        for span in sweep.wrongly_hidden(pass, offsets, from, to) {
          swept.add(report.sweep_row(index + 1, pass, span))
        }
      }
    }
  }

  exit_code: u8 = if lines.has(:damaged) { 1 } else { 0 }
  scenarios.run(main, autostart: false, () => {
    write_file("airports", airports_file(offsets))
    expect run_command("resolve - --airports airports --scanned {from}", input: input)
      == CommandResult { exit_code, stdout: resolved, stderr }
    expect run_command("sweep - --airports airports --from {from} --to {to}", input: input)
      == CommandResult { exit_code, stdout: swept, stderr }
  })
}

// Counts from shortly before the end of a leap year.
fn day_after(days: Int) -> Date { shifted(on("2028-12-29"), days) }

fn pass_of(hops: Hops, issued_before: DaysLater?) -> Pass {
  var days = 0, stops = List<Stop>()
  for (origin, days_later) in hops {
    days += days_later
    stops.push(Stop { origin: origin.airport(), date: day_after(days) })
  }

  pass_for(stops, issued_before.map(before => day_after(-before)))
}

type Letter = u8 where 'A' <= it <= 'Z'
data Traveler { name: [Letter; 8], booking_code: [Letter; 6] }
type Damage = intact | cut_at(u8) | changed(at: u8, to: Ascii)
type Ascii = u8 where it < 128
type Barcodes = List<(Hops, Damage)> where 1 <= it.size <= 3

fn passes_file(barcodes: Barcodes, traveler: Traveler) -> List<u8> {
  var file = List<u8>()
  for (hops, damage) in barcodes {
    var line = barcode_for(pass_of(hops, 1)).bytes
      .replace("DOE/JANE", traveler.name)
      .replace("ABC123", traveler.booking_code)
    match damage {
      :intact => {}
      :cut_at(at) => line.truncate(Int(at) % line.size)
      :changed(at, to) => line[Int(at) % line.size] = to
    }

    file.extend(line)
    file.push('\n')
  }

  file
}

test "nothing that's printed depends on who's flying, wherever the passes are given" (
  barcodes: Barcodes,
  one: Traveler,
  other: Traveler,
) with scenarios {
  with_samples(() => {
    for command in ["resolve --scanned 2028-12-29", "sweep --from 2028-12-29 --to 2028-12-31"] {
      for files in ["passes --airports airports", "airports --airports passes"] {
        write_file("passes", passes_file(barcodes, one))
        printed = run_command("{command} {files}")
        write_file("passes", passes_file(barcodes, other))
        expect run_command("{command} {files}") == printed
      }
    }
  })
}

// Each line gets its own seat, so that damage can't make two lines the same for just one traveler.
fn saved_file(barcodes: Barcodes, traveler: Traveler) -> List<u8> {
  var file = List<u8>()
  for index, drawn in barcodes {
    line = passes_file([drawn], traveler).replace("012A", "{index}{index}{index}A")
    file.extend(concat(["2028-12-29,", line, "2028-12-30,", line]))
  }

  file
}

test "nothing that a wallet prints depends on who's flying" (
  barcodes: Barcodes,
  one: Traveler,
  other: Traveler,
) with scenarios {
  with_samples(() => {
    for files in ["saved --airports airports", "airports --airports saved"] {
      write_file("saved", saved_file(barcodes, one))
      printed = run_command("wallet --today 2028-12-29 {files}")
      write_file("saved", saved_file(barcodes, other))
      expect run_command("wallet --today 2028-12-29 {files}") == printed
    }
  })
}

fn run_wallet_on(lines: [Str], today: Str, keep: Str? = none) -> CommandResult {
  option = if keep is some(days) { " --keep {days}" } else { "" }
  run_command(
    "wallet - --airports airports --today {today}{option}",
    input: lines.join("\n") + "\n",
  )
}

test "a wallet dates each pass from the day that it was saved" with scenarios {
  with_samples(() => {
    lines = [
      "2025-12-19,M1DOE/JANE            EABC123 LHRDELXY 0123 355Y012A0034 100",
      "2026-06-18,M1DOE/JANE            EABC123 DELLHRXY 0123 170Y012A0034 100",
      "2026-12-19,M1DOE/JANE            EABC123 JFKLHRXY 0123 020Y012A0034 100",
      "2026-12-19,M1DOE/JANE            EABC123 LHRJFKXY 0123 005Y012A0034 100",
      "2026-12-01,M1DOE/JANE            EABC123 JFKLHRXY 0123 340Y012A0034 100",
    ]
    stdout = """
      lines,flights,visible,status,dates,reason,next_flight,next_date
      4,LHR-JFK,yes,current,2027-01-05,,LHR-JFK,2027-01-05
      3,JFK-LHR,yes,current,2027-01-20,,JFK-LHR,2027-01-20
      5,JFK-LHR,no,expired,2026-12-06,,,
      2,DEL-LHR,no,expired,2026-06-19,,,
      1,LHR-DEL,no,expired,2025-12-21,,,

      """
    expect run_wallet_on(lines, "2026-12-20") == CommandResult { stdout }
  })
}

test "a wallet's next flight is the first that isn't gone" with scenarios {
  with_samples(() => {
    lines = [
      "2026-12-28,M1DOE/JANE            EABC123 LHRJFKXY 0123 363Y012A0034 100",
      "2026-12-28,M1DOE/JANE            EABC123 LHRJFKXY 0123 364Y012A0034 100",
      "2026-12-28,M1DOE/JANE            EABC123 LHRJFKXY 0123 365Y012A0034 100",
      "2026-12-28,M2DOE/JANE            EABC123 LHRDXBXY 0123 365Y012A0034 100ABC123 DXBDELXY 0123 001Y012A0034 100",
      "2026-12-28,M1DOE/JANE            EABC123 JFKLAXXY 0123 365Y012A0034 100",
      "2026-12-28,M2DOE/JANE            EABC123 JFKLHRXY 0123 365Y012A0034 100ABC123 LHRDELXY 0123 365Y012A0034 100",
      "2026-12-28,M2DOE/JANE            EABC123 AKLHNLXY 0123 001Y012A0034 100ABC123 HNLLAXXY 0123 365Y012A0034 100",
    ]
    stdout = """
      lines,flights,visible,status,dates,reason,next_flight,next_date
      5,JFK-LAX,yes,current,2026-12-31,,JFK-LAX,2026-12-31
      4,LHR-DXB DXB-DEL,yes,current,2026-12-31 2027-01-01,,DXB-DEL,2027-01-01
      7,AKL-HNL HNL-LAX,yes,current,2027-01-01 2026-12-31,,AKL-HNL HNL-LAX,2027-01-01 2026-12-31
      2,LHR-JFK,yes,current,2026-12-30,,,
      3,LHR-JFK,yes,current,2026-12-31,,,
      6,JFK-LHR LHR-DEL,yes,current,2026-12-31 2026-12-31,,,
      1,LHR-JFK,no,expired,2026-12-29,,,

      """
    expect run_wallet_on(lines, "2027-01-01") == CommandResult { stdout }
  })
}

test "a wallet names a connection on the day that it leaves" with scenarios {
  with_samples(() => {
    lines = [
      "2027-03-09,M2DOE/JANE            EABC123 JFKLHRXY 0123 069Y012A0034 100ABC123 LHRDELXY 0123 070Y012A0034 100",
      "2027-03-09,M2DOE/JANE            EABC123 JFKLHRXY 0123 069Y012A0034 100ABC123 LHRJFKXY 0123 079Y012A0034 100",
      "2027-03-09,M2DOE/JANE            EABC123 LHRDXBXY 0123 069Y012A0034 100ABC123 DXBDELXY 0123 070Y012A0034 100",
      "2027-03-09,M3DOE/JANE            EABC123 LHRDXBXY 0123 070Y012A0034 100ABC123 DXBDELXY 0123 070Y012A0034 100ABC123 DELLHRXY 0123 084Y012A0034 100",
      "2027-03-09,M1DOE/JANE            EABC123 JFKLAXXY 0123 069Y012A0034 100",
    ]
    stdout = """
      lines,flights,visible,status,dates,reason,next_flight,next_date
      1,JFK-LHR LHR-DEL,yes,current,2027-03-10 2027-03-11,,JFK-LHR LHR-DEL,2027-03-10 2027-03-11
      2,JFK-LHR LHR-JFK,yes,current,2027-03-10 2027-03-20,,JFK-LHR,2027-03-10
      5,JFK-LAX,yes,current,2027-03-10,,JFK-LAX,2027-03-10
      3,LHR-DXB DXB-DEL,yes,current,2027-03-10 2027-03-11,,DXB-DEL,2027-03-11
      4,LHR-DXB DXB-DEL DEL-LHR,yes,current,2027-03-11 2027-03-11 2027-03-25,,LHR-DXB DXB-DEL,2027-03-11 2027-03-11

      """
    expect run_wallet_on(lines, "2027-03-11") == CommandResult { stdout }
  })
}

test "tomorrow's flight is named only if its date, and each before it, begins today in UTC"
    with scenarios {
  with_samples(() => {
    lines = [
      "2027-03-09,M2DOE/JANE            EABC123 JFKLHRXY 0123 069Y012A0034 100ABC123 LHRDELXY 0123 070Y012A0034 100",
      "2027-03-09,M2DOE/JANE            EABC123 JFKLHRXY 0123 069Y012A0034 100ABC123 LHRJFKXY 0123 079Y012A0034 100",
      "2027-03-09,M2DOE/JANE            EABC123 LHRDXBXY 0123 069Y012A0034 100ABC123 DXBDELXY 0123 070Y012A0034 100",
      "2027-03-09,M3DOE/JANE            EABC123 LHRDXBXY 0123 070Y012A0034 100ABC123 DXBDELXY 0123 070Y012A0034 100ABC123 DELLHRXY 0123 084Y012A0034 100",
      "2027-03-09,M1DOE/JANE            EABC123 JFKLAXXY 0123 069Y012A0034 100",
    ]
    stdout = """
      lines,flights,visible,status,dates,reason,next_flight,next_date
      1,JFK-LHR LHR-DEL,yes,current,2027-03-10 2027-03-11,,JFK-LHR,2027-03-10
      2,JFK-LHR LHR-JFK,yes,current,2027-03-10 2027-03-20,,JFK-LHR,2027-03-10
      3,LHR-DXB DXB-DEL,yes,current,2027-03-10 2027-03-11,,LHR-DXB DXB-DEL,2027-03-10 2027-03-11
      5,JFK-LAX,yes,current,2027-03-10,,JFK-LAX,2027-03-10
      4,LHR-DXB DXB-DEL DEL-LHR,yes,current,2027-03-11 2027-03-11 2027-03-25,,LHR-DXB,2027-03-11

      """
    expect run_wallet_on(lines, "2027-03-10") == CommandResult { stdout }
  })
}

test "a wallet shows uncertain and undated passes, with any next flight" with scenarios {
  with_samples(() => {
    lines = [
      "2025-12-20,M1DOE/JANE            EABC123 LHRJFKXY 0123 355Y012A0034 100",
      "2026-12-20,M1DOE/JANE            EABC123 ZZZLHRXY 0123 005Y012A0034 100",
      "2024-12-20,M1DOE/JANE            EABC123 DELLHRXY 0123 170Y012A0034 100",
      "2026-12-20,M1DOE/JANE            EABC123 LHRDELXY 0123 170Y012A0034 100",
      "2026-12-20,M1DOE/JANE            EABC123 LHRJFKXY 0123 005Y012A0034 10B>6070WW6366",
      "2027-02-27,M1DOE/JANE            EABC123 JFKLHRXY 0123 200Y012A0034 10B>6070WW7058",
      "2026-12-20,M2DOE/JANE            EABC123 LHRDXBXY 0123 244Y012A0034 100ABC123 DXBLHRXY 0123 121Y012A0034 100",
    ]
    stdout = """
      lines,flights,visible,status,dates,reason,next_flight,next_date
      7,LHR-DXB DXB-LHR,yes,uncertain,2025-09-01 2026-05-01 or 2026-09-01 2027-05-01 or 2027-09-01 2028-04-30,,DXB-LHR,2027-05-01
      4,LHR-DEL,yes,uncertain,2026-06-19 or 2027-06-19,,LHR-DEL,2027-06-19
      6,JFK-LHR,yes,current,2027-07-19,,JFK-LHR,2027-07-19
      2,ZZZ-LHR,yes,undated,,no offset for ZZZ,,
      3,DEL-LHR,yes,uncertain,2024-06-18 or 2025-06-19,,,
      5,LHR-JFK,yes,undated,,the issue date doesn't exist,,
      1,LHR-JFK,no,expired,2025-12-21,,,

      """
    expect run_wallet_on(lines, "2027-03-01") == CommandResult { stdout }
  })
}

test "a wallet gives repeated scans one row" with scenarios {
  with_samples(() => {
    lines = [
      "2026-12-20,M1DOE/JANE            EABC123 DELLHRXY 0123 170Y012A0034 100",
      "2026-12-19,M1DOE/JANE            EABC123 LHRJFKXY 0123 005Y012A0034 148>6180WW6353BXY              2A1251234567890 0XY                         ",
      "2026-06-18,M1DOE/JANE            EABC123 DELLHRXY 0123 170Y012A0034 100",
      "2026-12-19,M1ROE/RICHARD         EABC123 LHRJFKXY 0123 005Y012A0034 148>6180WW6353BXY              2A1251234567890 0XY",
      "",
      "2026-12-20,M1DOE/JANE            EABC123 LHRJFKXY 0123 005Y012A0034 148>6180WW6353BXY              2A1251234567890 0XY\r",
      "2026-12-20,M1ROE/RICHARD         EABC123 DELLHRXY 0123 170Y012A0034 100",
    ]
    stdout = """
      lines,flights,visible,status,dates,reason,next_flight,next_date
      2 6,LHR-JFK,yes,current,2027-01-05,,LHR-JFK,2027-01-05
      4,LHR-JFK,yes,current,2027-01-05,,LHR-JFK,2027-01-05
      7,DEL-LHR,yes,uncertain,2026-06-19 or 2027-06-19,,DEL-LHR,2027-06-19
      1 3,DEL-LHR,no,expired,2026-06-19,,,

      """
    expect run_wallet_on(lines, "2026-12-20") == CommandResult { stdout }
  })
}

test "a wallet reads names with accents, and tells them apart" with scenarios {
  with_samples(() => {
    lines = [
      "2026-12-20,M3DOE/JANE            EABC123 JFKLHRXY 0123 170Y012A0034 100ABC123 LHRDXBXY 0123 171Y012A0034 100ABC123 DXBDELXY 0123 172Y012A0034 100",
      "2027-06-18,M2MÜLLER/JANE         EABC123 LHRDXBXY 0123 170Y012A0034 100ABC123 DXBDELXY 0123 170Y012A0034 100",
      "2027-06-19,M2MÜLLER/JANE         EABC123 LHRDXBXY 0123 170Y012A0034 100ABC123 DXBDELXY 0123 170Y012A0034 100",
      "2027-06-19,M2MÖLLER/JANE         EABC123 LHRDXBXY 0123 170Y012A0034 100ABC123 DXBDELXY 0123 170Y012A0034 100",
    ]
    stdout = """
      lines,flights,visible,status,dates,reason,next_flight,next_date
      1,JFK-LHR LHR-DXB DXB-DEL,yes,uncertain,2026-06-19 2026-06-20 2026-06-21 or 2027-06-19 2027-06-20 2027-06-21,,JFK-LHR LHR-DXB DXB-DEL,2027-06-19 2027-06-20 2027-06-21
      2 3,LHR-DXB DXB-DEL,no,expired,2027-06-19 2027-06-19,,,
      4,LHR-DXB DXB-DEL,no,expired,2027-06-19 2027-06-19,,,

      """
    expect run_wallet_on(lines, "2027-06-20", keep: "0") == CommandResult { stdout }
  })
}

test "a wallet pools readings that aren't shared, and leaves aside lines that have none"
    with scenarios {
  with_samples(() => {
    lines = [
      "2026-01-01,M1DOE/JANE            EABC123 LHRJFKXY 0123 272Y012A0034 100",
      "2026-09-27,M1DOE/JANE            EABC123 LHRJFKXY 0123 272Y012A0034 100",
      "2026-01-01,M1DOE/JANE            EABC123 DELLHRXY 0123 273Y012A0034 10B>6070WW6269",
      "2026-09-27,M1DOE/JANE            EABC123 DELLHRXY 0123 273Y012A0034 10B>6070WW6269",
      "2026-09-27,M1DOE/JANE            EABC123 ZZZLHRXY 0123 273Y012A0034 10B>6070WW6269",
      "2026-01-01,M1DOE/JANE            EABC123 ZZZLHRXY 0123 273Y012A0034 10B>6070WW6269",
      "2026-01-01,M1DOE/JANE            EABC123 LHRDXBXY 0123 272Y012A0034 100",
    ]
    stdout = """
      lines,flights,visible,status,dates,reason,next_flight,next_date
      1 2,LHR-JFK,yes,uncertain,2025-09-29 or 2026-09-29,,LHR-JFK,2026-09-29
      3 4,DEL-LHR,yes,current,2026-09-30,,DEL-LHR,2026-09-30
      5 6,ZZZ-LHR,yes,undated,,no offset for ZZZ,,
      7,LHR-DXB,no,expired,2025-09-29,,,

      """
    expect run_wallet_on(lines, "2026-09-28") == CommandResult { stdout }
  })
}

test "a wallet keeps an old pass in its own year, and takes a saved date after today"
    with scenarios {
  with_samples(() => {
    lines = [
      "2016-12-29,M1DOE/JANE            EABC123 LHRJFKXY 0123 366Y012A0034 10B>6070WW6364",
      "2024-12-30,M1DOE/JANE            EABC123 LHRDELXY 0123 366Y012A0034 100",
      "2027-01-10,M1DOE/JANE            EABC123 DXBDELXY 0123 002Y012A0034 100",
      "2026-12-29,M1DOE/JANE            EABC123 JFKLHRXY 0123 366Y012A0034 100",
    ]
    stdout = """
      lines,flights,visible,status,dates,reason,next_flight,next_date
      3,DXB-DEL,yes,current,2027-01-02,,DXB-DEL,2027-01-02
      4,JFK-LHR,yes,undated,,no plausible dates,,
      2,LHR-DEL,no,expired,2024-12-31,,,
      1,LHR-JFK,no,expired,2016-12-31,,,

      """
    expect run_wallet_on(lines, "2026-12-30") == CommandResult { stdout }
  })
}

test "a wallet gives the two wrong dates that the README warns of" with scenarios {
  with_samples(() => {
    lines = [
      "2028-07-17,{barcode_of([("LHRJFK", 200), ("JFKLHR", 105)])}",
      "2027-01-09,{barcode_of([("LHRJFK", 90)])}",
    ]
    expect run_wallet_on([lines[0]], "2028-07-18").stdout
      == "{report.wallet_header}1,LHR-JFK JFK-LHR,no,expired,2027-07-19 2028-04-14,,,\n"
    expect run_wallet_on([lines[1]], "2027-01-09").stdout
      == "{report.wallet_header}1,LHR-JFK,yes,current,2027-03-31,,LHR-JFK,2027-03-31\n"
  })
}

test "a wallet reports its damaged lines, and lists the rest" with scenarios {
  with_samples(() => {
    lines = [
      "M1DOE/JANE            EABC123 LHRJFKXY 0123 005Y012A0034 100",
      "2026-02-30,M1DOE/JANE            EABC123 LHRJFKXY 0123 005Y012A0034 100",
      "2026-12-19 M1DOE/JANE            EABC123 LHRJFKXY 0123 005Y012A0034 100",
      "2026-12-19,M1DOE/JANE            EABC123 LHRJFKXY 0123 005Y012A0034 100",
      "2026-12-19,M1DOE/JANE            EABC123 LHRJFKXY 0123 367Y012A0034 100",
      "2026-12-19,M1DOE/JANE            EABC123 LHRDELXY 0123 006Y012A0034 100\r2026-12-19,M1ROE/RICHARD         EABC123 JFKLHRXY 0123 020Y012A0034 100",
      "2026-12-19,",
    ]
    stdout = """
      lines,flights,visible,status,dates,reason,next_flight,next_date
      4,LHR-JFK,yes,current,2027-01-05,,LHR-JFK,2027-01-05

      """
    stderr = """
      passdate: line 1: the line doesn't begin with a saved date
      passdate: line 2: the line doesn't begin with a saved date
      passdate: line 3: the line doesn't begin with a saved date
      passdate: line 5: a flight's day isn't from 001 to 366
      passdate: line 6: the line holds more than one barcode
      passdate: line 7: the barcode is cut short

      """
    expect run_wallet_on(lines, "2026-12-20") == CommandResult { exit_code: 1, stdout, stderr }
  })
}

test "wallet lists the README's sample" with scenarios {
  with_samples(() => {
    write_file("saved", sample_saved)
    stdout = """
      lines,flights,visible,status,dates,reason,next_flight,next_date
      4,LHR-DXB DXB-DEL,yes,current,2026-12-31 2027-01-01,,DXB-DEL,2027-01-01
      2 5,LHR-JFK,yes,current,2027-01-05,,LHR-JFK,2027-01-05
      3,DEL-LHR,yes,uncertain,2026-06-19 or 2027-06-19,,DEL-LHR,2027-06-19
      6,JFK-LAX,yes,undated,,no plausible dates,,
      1,LHR-DEL,no,expired,2025-12-21,,,

      """
    expect run_command("wallet saved --airports airports --today 2027-01-01")
      == CommandResult { stdout }
  })
}

test "a wallet's today is the one in UTC unless it's given" with scenarios {
  with_samples(() => {
    today = time.date(Clock.now())
    yesterday = time.date(Clock.now() - 24h)
    input = [yesterday, today]
      .map(date => "{date},{barcode_of([("LHRJFK", date.day_of_year())])}\n")
      .join("")
    stdout = "{report.wallet_header}2,LHR-JFK,yes,current,{today},,LHR-JFK,{today}\n"
      + "1,LHR-JFK,yes,current,{yesterday},,,\n"
    expect run_command("wallet - --airports airports", input: input) == CommandResult { stdout }
  })
}

test "an empty wallet has just its header" with scenarios {
  with_samples(() => {
    expect run_command("wallet - --airports airports", input: each("", "\n  \r\n"))
      == CommandResult { stdout: report.wallet_header }
  })
}

test "a bad file or date stops a wallet before it prints" with scenarios {
  with_samples(() => {
    line = "2026-12-19,M1DOE/JANE            EABC123 LHRJFKXY 0123 005Y012A0034 100"
    refusal = run_wallet_on([line], "2027-02-29")
    expect refusal.exit_code == 2 and refusal.stdout == "" and refusal.stderr.contains("--today")
    expect run_command("wallet lost --airports airports")
      == CommandResult { exit_code: 2, stderr: "passdate: \"lost\": no such file or folder\n" }
  })
}

test "--keep 0 hides yesterday's pass" with scenarios {
  with_samples(() => {
    lines = [
      "2027-03-08,M1DOE/JANE            EABC123 DXBLHRXY 0123 068Y012A0034 100",
      "2027-03-09,M1DOE/JANE            EABC123 LHRDELXY 0123 069Y012A0034 100",
      "2027-03-10,M1DOE/JANE            EABC123 DELDXBXY 0123 070Y012A0034 100",
    ]
    stdout = """
      lines,flights,visible,status,dates,reason,next_flight,next_date
      3,DEL-DXB,yes,current,2027-03-11,,DEL-DXB,2027-03-11
      2,LHR-DEL,no,expired,2027-03-10,,,
      1,DXB-LHR,no,expired,2027-03-09,,,

      """
    expect run_wallet_on(lines, "2027-03-11", keep: "0") == CommandResult { stdout }
  })
}

test "a used pass that's still kept goes among the other visible ones" with scenarios {
  with_samples(() => {
    lines = [
      "2027-03-08,M1DOE/JANE            EABC123 JFKLHRXY 0123 068Y012A0034 100",
      "2027-03-09,M1DOE/JANE            EABC123 LHRDELXY 0123 069Y012A0034 100",
      "2027-03-31,M1DOE/JANE            EABC123 DELLHRXY 0123 091Y012A0034 100",
      "2027-04-08,M1DOE/JANE            EABC123 LHRJFKXY 0123 100Y012A0034 100",
    ]
    stdout = """
      lines,flights,visible,status,dates,reason,next_flight,next_date
      4,LHR-JFK,yes,current,2027-04-10,,LHR-JFK,2027-04-10
      2,LHR-DEL,yes,current,2027-03-10,,,
      3,DEL-LHR,yes,current,2027-04-01,,,
      1,JFK-LHR,no,expired,2027-03-09,,,

      """
    expect run_wallet_on(lines, "2027-04-09", keep: "30") == CommandResult { stdout }
  })
}

test "--keep counts from a pass's last flight" with scenarios {
  with_samples(() => {
    lines = [
      "2026-12-19,M2DOE/JANE            EABC123 LHRDXBXY 0123 354Y012A0034 100ABC123 DXBLHRXY 0123 365Y012A0034 100",
      "2026-12-19,M2DOE/JANE            EABC123 LHRDELXY 0123 354Y012A0034 100ABC123 DELLHRXY 0123 001Y012A0034 100",
    ]
    stdout = """
      lines,flights,visible,status,dates,reason,next_flight,next_date
      2,LHR-DEL DEL-LHR,yes,current,2026-12-20 2027-01-01,,,
      1,LHR-DXB DXB-LHR,no,expired,2026-12-20 2026-12-31,,,

      """
    expect run_wallet_on(lines, "2027-01-02", keep: "1") == CommandResult { stdout }
  })
}

test "--keep doesn't affect uncertain or undated passes" with scenarios {
  with_samples(() => {
    lines = [
      "2027-07-29,M1DOE/JANE            EABC123 LHRDXBXY 0123 211Y012A0034 100",
      "2026-12-20,M1DOE/JANE            EABC123 DELLHRXY 0123 170Y012A0034 100",
      "2027-01-04,M1DOE/JANE            EABC123 CDGLHRXY 0123 005Y012A0034 100",
    ]
    stdout = """
      lines,flights,visible,status,dates,reason,next_flight,next_date
      2,DEL-LHR,yes,uncertain,2026-06-19 or 2027-06-19,,,
      3,CDG-LHR,yes,undated,,no offset for CDG,,
      1,LHR-DXB,no,expired,2027-07-30,,,

      """
    expect run_wallet_on(lines, "2027-08-01", keep: "0") == CommandResult { stdout }
  })
}

test "--keep 365 counts days, and not a year" with scenarios {
  with_samples(() => {
    lines = [
      "2027-02-27,M1DOE/JANE            EABC123 LHRDXBXY 0123 059Y012A0034 100",
      "2027-02-28,M1DOE/JANE            EABC123 DXBLHRXY 0123 060Y012A0034 100",
      "2027-03-20,M1DOE/JANE            EABC123 DXBLHRXY 0123 060Y012A0034 100",
    ]
    stdout = """
      lines,flights,visible,status,dates,reason,next_flight,next_date
      2 3,DXB-LHR,yes,current,2027-03-01,,,
      1,LHR-DXB,no,expired,2027-02-28,,,

      """
    expect run_wallet_on(lines, "2028-02-29", keep: "365") == CommandResult { stdout }
  })
}

test "--keep 2 is the same as leaving it out" with scenarios {
  with_samples(() => {
    lines = [
      "2027-03-08,M1DOE/JANE            EABC123 DXBLHRXY 0123 068Y012A0034 100",
      "2027-03-09,M1DOE/JANE            EABC123 LHRDELXY 0123 069Y012A0034 100",
    ]
    stdout = """
      lines,flights,visible,status,dates,reason,next_flight,next_date
      2,LHR-DEL,yes,current,2027-03-10,,,
      1,DXB-LHR,no,expired,2027-03-09,,,

      """
    expect run_wallet_on(lines, "2027-03-12", keep: "2") == CommandResult { stdout }
    expect run_wallet_on(lines, "2027-03-12") == CommandResult { stdout }
  })
}

test "--keep 0 doesn't hide tonight's flight from New York when the day ends in UTC"
    with scenarios {
  with_samples(() => {
    lines = [
      "2027-03-09,M1DOE/JANE            EABC123 LHRJFKXY 0123 069Y012A0034 100",
      "2027-03-09,M1DOE/JANE            EABC123 JFKLAXXY 0123 069Y012A0034 100",
      "2027-03-09,M1DOE/JANE            EABC123 JFKLHRXY 0123 068Y012A0034 100",
    ]
    stdout = """
      lines,flights,visible,status,dates,reason,next_flight,next_date
      2,JFK-LAX,yes,current,2027-03-10,,JFK-LAX,2027-03-10
      1,LHR-JFK,no,expired,2027-03-10,,,
      3,JFK-LHR,no,expired,2027-03-09,,,

      """
    expect run_wallet_on(lines, "2027-03-11", keep: "0") == CommandResult { stdout }
  })
}

test "--keep takes only a whole number from 0 to 365" with scenarios {
  with_samples(() => {
    line = "2027-03-09,M1DOE/JANE            EABC123 LHRJFKXY 0123 069Y012A0034 100"
    for days in [
      "366", "1.5", "-1", "two", "2d", "1e2", "0x10", "1_0", "18446744073709551618", "",
    ] {
      refusal = run_wallet_on([line], "2027-03-11", keep: days)
      expect refusal.exit_code == 2 and refusal.stdout == "" and refusal.stderr.contains("--keep")
    }
  })
}

test "--keep may have a sign or leading zeros" with scenarios {
  with_samples(() => {
    line = "2027-03-09,M1DOE/JANE            EABC123 LHRJFKXY 0123 069Y012A0034 100"
    stdout = "{report.wallet_header}1,LHR-JFK,yes,current,2027-03-10,,,\n"
    expect run_wallet_on([line], "2027-03-20", keep: each("+10", "010")) == CommandResult { stdout }
  })
}

test "only wallet takes --keep, and its help shows it" with scenarios {
  with_samples(() => {
    expect run_command("wallet --help").stdout.contains("--keep DAYS")
    for command in ["resolve", "sweep --from 2027-01-01 --to 2027-01-01"] {
      refusal = run_command("{command} passes --airports airports --keep 2")
      expect refusal.exit_code == 2 and refusal.stdout == "" and refusal.stderr.contains("--keep")
    }
  })
}

// These reach other years often, and also land within a day or two of a flight.
type Seasons = Int where -5 <= it <= 5
type FewDays = Int where -3 <= it <= 3
data When { seasons: Seasons, days: FewDays }

fn When.date(self) -> Date { day_after(@seasons * 122 + @days) }

type Stops = List<(Origin, When)> where 1 <= it.size <= 3
data Ticket { stops: Stops, issued: When? }
type Tickets = List<Ticket> where 1 <= it.size <= 4
data Saving { ticket: u8, saved: When, is_padded: Bool }
type Savings = List<Saving> where it.size <= 12

fn Ticket.barcode(self) -> Text {
  stops = @stops.map(((origin, when)) => Stop { origin: origin.airport(), date: when.date() })
  barcode_for(pass_for(stops, @issued.map(when => when.date())))
}

fn saved_lines(tickets: Tickets, savings: Savings) -> List<Text> {
  savings.map(saving => {
    padding = if saving.is_padded { "  " } else { "" }
    "{saving.saved.date()},{tickets[Int(saving.ticket) % tickets.size].barcode()}{padding}"
  })
}

test "a wallet agrees with a plain model, as time passes and with its lines shuffled" (
  tickets: Tickets,
  savings: Savings,
  akl: airports.Offset,
  hnl: airports.Offset?,
  todays: [When; 2],
  keep: DaysKept,
  seed: u64,
) with scenarios {
  var offsets: Offsets = Map.of_pairs([("LHR", 0), ("AKL", akl)])
  if hnl is some(offset) { offsets["HNL"] = offset }
  var lines = saved_lines(tickets, savings), rng = random.new(seed)
  scenarios.run(main, autostart: false, () => {
    write_file("airports", airports_file(offsets))
    for today in todays {
      for (option, days) in [("", 2), (" --keep 0", 0), (" --keep {keep}", Int(keep))] {
        stdout = wallet_model.table_for(lines, offsets, today.date(), days)
        command = "wallet - --airports airports --today {today.date()}{option}"
        expect run_command(command, input: lines.join("\n")) == CommandResult { stdout }
      }

      rng.shuffle(edit lines)
    }
  })
}

// Each flight leaves some minutes after the one before. The first counts from a midnight in UTC.
type Minutes = Int where 0 <= it <= 3 * 24 * 60
type Departures = List<(Origin, Minutes)> where 1 <= it.size <= 9

// This begins with the times at which flights really leave, and not with the wallet's rules.
test "a wallet names each flight of a real trip on the UTC day that it leaves" (
  departures: Departures,
  offsets: [airports.Offset; 3],
  keep: DaysKept,
) with scenarios {
  var now = day_after(0).start_of_day(), stops = List<Stop>(), utc_days = List<Date>()
  for (origin, minutes) in departures {
    now += 1m * minutes
    stops.push(Stop { origin: origin.airport(), date: time.date(now + 1m * offsets[Int(origin)]) })
    utc_days.push(time.date(now))
  }

  pass = pass_for(stops, none)
  line = "{day_after(-7)},{barcode_for(pass)}"
  by_airport: Offsets = Map.of(Origin.all, origin => (origin.airport(), offsets[Int(origin)]))
  scenarios.run(main, autostart: false, () => {
    write_file("airports", airports_file(by_airport))
    for at, flight in pass.flights {
      row = run_wallet_on([line], "{utc_days[at]}", keep: "{keep}").stdout.lines()[1]
      expect named_flights(row).has("{flight.origin}-{flight.destination} {stops[at].date}")
    }
  })
}

// Pairs each flight in a row's next_flight with its date in next_date.
fn named_flights(row: Str) -> List<Text> {
  cells = row.split(',').list()
  routes = cells[6].words().list()
  dates = cells[7].words().list()
  List.filled_by(routes.size, at => "{routes[at]} {dates[at]}")
}
