// These tests run the real main on a simulated machine.
import server/scenarios { CommandResult, run_command, write_file }
import ./samples { barcode_of }

const sample_passes: [u8] = embed "../samples/passes.txt"
const sample_airports: [u8] = embed "../samples/airports.csv"

fn with_samples(scene: fn()) {
  scenarios.run(main, autostart: false, () => {
    write_file("passes", sample_passes)
    write_file("airports", sample_airports)
    scene()
  })
}

test "resolve dates each pass" with scenarios {
  with_samples(() => {
    stdout = """
      line,flights,visible,status,dates,reason
      1,LHR-JFK,yes,current,2027-01-05,
      2,LHR-DXB DXB-DEL,yes,current,2026-12-31 2027-01-01,
      3,AKL-HNL HNL-LAX,yes,current,2027-01-01 2026-12-31,
      4,JFK-LHR,no,expired,2026-12-06,
      5,DEL-LHR,yes,uncertain,2026-06-19 or 2027-06-19,
      6,DEL-LHR,no,expired,2026-06-19,
      7,LHR-DEL,yes,current,2027-01-20,
      8,JFK-LAX,yes,undated,,no plausible dates

      """
    expect run_command("resolve passes --airports airports --scanned 2026-12-20")
      == CommandResult { stdout }
  })
}

test "resolve prints why a pass is undated" with scenarios {
  with_samples(() => {
    barcodes = [
      barcode_of([("LHRJFK", 5)], "6357"),
      barcode_of([("LHRJFK", 5)], "6366"),
      barcode_of([("LHRSYD", 5), ("SYDAKL", 7)], "6356"),
      barcode_of([("LHRJFK", 300)], "6356"),
    ]
    stdout = """
      line,flights,visible,status,dates,reason
      1,LHR-JFK,yes,undated,,issued after the scan date
      2,LHR-JFK,yes,undated,,the issue date doesn't exist
      3,LHR-SYD SYD-AKL,yes,undated,,no offset for SYD
      4,LHR-JFK,yes,undated,,no plausible dates

      """
    expect run_command(
      "resolve - --airports airports --scanned 2026-12-20",
      input: barcodes.join("\n"),
    ) == CommandResult { stdout }
  })
}

test "the scan date is today unless it's given" with scenarios {
  with_samples(() => {
    today = time.date(Clock.now())
    input = barcode_of([("LHRJFK", today.day_of_year())])
    expect run_command("resolve - --airports airports", input: input)
      == CommandResult { stdout: "{report.resolve_header}1,LHR-JFK,yes,current,{today},\n" }
  })
}

test "a damaged barcode is reported, and the rest are still read" with scenarios {
  with_samples(() => {
    input = "\r\nM1DOE\r\n{barcode_of([("SYDJFK", 5)])}\r\n"
    expect run_command("resolve - --airports airports", input: input) == CommandResult {
      exit_code: 1,
      stdout: "{report.resolve_header}3,SYD-JFK,yes,undated,,no offset for SYD\n",
      stderr: "passdate: line 2: the barcode is cut short\n",
    }
  })
}

test "a bad file or date stops the command before it prints" with scenarios {
  with_samples(() => {
    write_file("twice", "airport,offset\nLHR,+00:00\nLHR,+01:00\n")
    expect run_command("resolve passes --airports twice")
      == CommandResult { exit_code: 2, stderr: "passdate: twice: \"LHR\" is listed twice\n" }
    expect run_command("resolve lost --airports airports")
      == CommandResult { exit_code: 2, stderr: "passdate: \"lost\": no such file or folder\n" }
    expect run_command("resolve passes --airports airports --scanned 2027-02-29").exit_code == 2
  })
}

test "sweep lists the passes that the old function wrongly hides" with scenarios {
  with_samples(() => {
    stdout = """
      line,flights,hidden_from,hidden_to,old_date,status,dates,reason
      1,LHR-JFK,2026-12-01,2026-12-31,2026-01-05,current,2027-01-05,
      2,LHR-DXB DXB-DEL,2026-12-01,2026-12-31,2026-01-01,current,2026-12-31 2027-01-01,
      5,DEL-LHR,2026-12-01,2026-12-31,2026-06-19,uncertain,2026-06-19 or 2027-06-19,
      7,LHR-DEL,2026-12-17,2026-12-31,2026-01-20,current,2027-01-20,

      """
    expect run_command("sweep passes --airports airports --from 2026-12-01 --to 2027-01-31")
      == CommandResult { stdout }
  })
}

test "sweep lists an undated pass for every reason but being issued later" with scenarios {
  with_samples(() => {
    barcodes = [
      barcode_of([("LHRJFK", 5)], "6357"),
      barcode_of([("LHRJFK", 5)], "6366"),
      barcode_of([("SYDAKL", 5)], "6356"),
      barcode_of([("LHRJFK", 300)], "6356"),
    ]
    stdout = """
      line,flights,hidden_from,hidden_to,old_date,status,dates,reason
      2,LHR-JFK,2026-12-19,2026-12-20,2026-01-05,undated,,the issue date doesn't exist
      3,SYD-AKL,2026-12-20,2026-12-20,2026-01-05,undated,,no offset for SYD
      4,LHR-JFK,2026-12-20,2026-12-20,2026-10-27,undated,,no plausible dates

      """
    command = "sweep - --airports airports --from 2026-12-19 --to 2026-12-20"
    expect run_command(command, input: barcodes.join("\n")) == CommandResult { stdout }
  })
}

test "a sweep can't run backward" with scenarios {
  with_samples(() => {
    refusal = run_command("sweep passes --airports airports --from 2027-01-02 --to 2027-01-01")
    expect refusal.exit_code == 2 and refusal.stderr.contains("--from is after --to")
  })
}
