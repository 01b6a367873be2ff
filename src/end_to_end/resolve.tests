// The resolve command's rows and options.
import time
import server/scenarios { CommandResult, run_command }
import ../helpers { barcode_of, world }
import ../main { with_airports, with_samples }
import ../report

test "resolve dates each pass" with scenarios {
  with_samples(() => {
    stdout = """
      line,flights,visible,status,dates,reason
      1,LHR-JFK,yes,current,2027-01-05,
      2,LHR-DXB DXB-DEL,yes,current,2026-12-31 2027-01-01,
      3,AKL-HNL HNL-LAX,yes,current,2027-01-01 2026-12-31,
      4,JFK-LHR,no,expired,2026-12-06,
      5,DEL-LHR,yes,uncertain,2026-06-19 or 2027-06-19,
      6,DEL-LHR,no,expired,2026-06-19,
      7,LHR-DEL,yes,current,2027-01-20,
      8,JFK-LAX,yes,undated,,no plausible dates

      """
    expect run_command("resolve passes --airports airports --scanned 2026-12-20")
      == CommandResult { stdout }
  })
}

test "resolve prints why a pass is undated" with scenarios {
  with_samples(() => {
    barcodes = [
      barcode_of([("LHRJFK", 5)], "6357"),
      barcode_of([("LHRJFK", 5)], "6366"),
      barcode_of([("LHRSYD", 5), ("SYDAKL", 7)], "6356"),
      barcode_of([("LHRJFK", 300)], "6356"),
    ]
    stdout = """
      line,flights,visible,status,dates,reason
      1,LHR-JFK,yes,undated,,issued after the scan date
      2,LHR-JFK,yes,undated,,the issue date doesn't exist
      3,LHR-SYD SYD-AKL,yes,undated,,no offset for SYD
      4,LHR-JFK,yes,undated,,no plausible dates

      """
    expect run_command(
      "resolve - --airports airports --scanned 2026-12-20",
      input: barcodes.join("\n"),
    ) == CommandResult { stdout }
  })
}

test "the scan date is today unless it's given" with scenarios {
  with_samples(() => {
    today = time.date(Clock.now())
    input = barcode_of([("LHRJFK", today.day_of_year())])
    expect run_command("resolve - --airports airports", input: input)
      == CommandResult { stdout: "{report.resolve_header}1,LHR-JFK,yes,current,{today},\n" }
  })
}

test "resolve dates flights over a leap year's end and the date line" with scenarios {
  var offsets = copy world
  offsets["CXI"] = 14 * 60
  offsets["PPG"] = -11 * 60
  with_airports(offsets, () => {
    lines = [
      "M1DOE/JANE            EABC123 LHRJFKXY 0123 366Y012A0034 100",
      "M2DOE/JANE            EABC123 AKLHNLXY 0123 001Y012A0034 100ABC123 HNLLAXXY 0123 366Y012A0034 100",
      "M2DOE/JANE            EABC123 CXIPPGXY 0123 001Y012A0034 100ABC123 PPGHNLXY 0123 365Y012A0034 100",
      "M2DOE/JANE            EABC123 AKLPPGXY 0123 001Y012A0034 100ABC123 PPGHNLXY 0123 365Y012A0034 100",
      "M1DOE/JANE            EABC123 LHRJFKXY 0123 060Y012A0034 100",
    ]
    stdout = """
      line,flights,visible,status,dates,reason
      1,LHR-JFK,yes,current,2028-12-31,
      2,AKL-HNL HNL-LAX,yes,current,2029-01-01 2028-12-31,
      3,CXI-PPG PPG-HNL,yes,current,2029-01-01 2028-12-30,
      4,AKL-PPG PPG-HNL,yes,undated,,no plausible dates
      5,LHR-JFK,yes,current,2029-03-01,

      """
    expect run_command(
      "resolve - --airports airports --scanned 2028-12-30",
      input: lines.join("\n"),
    ) == CommandResult { stdout }
  })
}

test "resolve changes its answer just past 270 days, and just past two" with scenarios {
  with_samples(() => {
    lines = [
      "M1DOE/JANE            EABC123 LHRJFKXY 0123 271Y012A0034 100",
      "M1DOE/JANE            EABC123 LHRJFKXY 0123 272Y012A0034 100",
      "M1DOE/JANE            EABC123 LHRJFKXY 0123 005Y012A0034 10B>6070WW7003",
      "M1DOE/JANE            EABC123 LHRJFKXY 0123 005Y012A0034 10B>6070WW7004",
      "M1DOE/JANE            EABC123 CDGJFKXY 0123 005Y012A0034 10B>6070WW7004",
      "M1DOE/JANE            EABC123 CDGJFKXY 0123 005Y012A0034 100",
      "M1DOE/JANE            EABC123 LHRJFKXY 0123 364Y012A0034 100",
      "M1DOE/JANE            EABC123 LHRJFKXY 0123 363Y012A0034 100",
    ]
    stdout = """
      line,flights,visible,status,dates,reason
      1,LHR-JFK,yes,uncertain,2026-09-28 or 2027-09-28,
      2,LHR-JFK,no,expired,2026-09-29,
      3,LHR-JFK,yes,current,2027-01-05,
      4,LHR-JFK,yes,undated,,issued after the scan date
      5,CDG-JFK,yes,undated,,issued after the scan date
      6,CDG-JFK,yes,undated,,no offset for CDG
      7,LHR-JFK,yes,current,2026-12-30,
      8,LHR-JFK,no,expired,2026-12-29,

      """
    expect run_command(
      "resolve - --airports airports --scanned 2027-01-01",
      input: lines.join("\n"),
    ) == CommandResult { stdout }
  })
}
