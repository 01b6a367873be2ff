// The resolve command's rows and options.
import time
import server/scenarios { CommandResult, run_command }
import ../helpers { barcode_of }
import ../main { with_samples }
import ../report

test "resolve dates each pass" with scenarios {
  with_samples(() => {
    stdout = """
      line,flights,visible,status,dates,reason
      1,LHR-JFK,yes,current,2027-01-05,
      2,LHR-DXB DXB-DEL,yes,current,2026-12-31 2027-01-01,
      3,AKL-HNL HNL-LAX,yes,current,2027-01-01 2026-12-31,
      4,JFK-LHR,no,expired,2026-12-06,
      5,DEL-LHR,yes,uncertain,2026-06-19 or 2027-06-19,
      6,DEL-LHR,no,expired,2026-06-19,
      7,LHR-DEL,yes,current,2027-01-20,
      8,JFK-LAX,yes,undated,,no plausible dates

      """
    expect run_command("resolve passes --airports airports --scanned 2026-12-20")
      == CommandResult { stdout }
  })
}

test "resolve prints why a pass is undated" with scenarios {
  with_samples(() => {
    barcodes = [
      barcode_of([("LHRJFK", 5)], "6357"),
      barcode_of([("LHRJFK", 5)], "6366"),
      barcode_of([("LHRSYD", 5), ("SYDAKL", 7)], "6356"),
      barcode_of([("LHRJFK", 300)], "6356"),
    ]
    stdout = """
      line,flights,visible,status,dates,reason
      1,LHR-JFK,yes,undated,,issued after the scan date
      2,LHR-JFK,yes,undated,,the issue date doesn't exist
      3,LHR-SYD SYD-AKL,yes,undated,,no offset for SYD
      4,LHR-JFK,yes,undated,,no plausible dates

      """
    expect run_command(
      "resolve - --airports airports --scanned 2026-12-20",
      input: barcodes.join("\n"),
    ) == CommandResult { stdout }
  })
}

test "the scan date is today unless it's given" with scenarios {
  with_samples(() => {
    today = time.date(Clock.now())
    input = barcode_of([("LHRJFK", today.day_of_year())])
    expect run_command("resolve - --airports airports", input: input)
      == CommandResult { stdout: "{report.resolve_header}1,LHR-JFK,yes,current,{today},\n" }
  })
}
