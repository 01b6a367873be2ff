// The sweep command's rows and options, with the real C function.
import server/scenarios { CommandResult, run_command }
import ../helpers { barcode_of }
import ../main { with_samples }

test "sweep lists the passes that the old function wrongly hides" with scenarios {
  with_samples(() => {
    stdout = """
      line,flights,hidden_from,hidden_to,old_date,status,dates,reason
      1,LHR-JFK,2026-12-01,2026-12-31,2026-01-05,current,2027-01-05,
      2,LHR-DXB DXB-DEL,2026-12-01,2026-12-31,2026-01-01,current,2026-12-31 2027-01-01,
      5,DEL-LHR,2026-12-01,2026-12-31,2026-06-19,uncertain,2026-06-19 or 2027-06-19,
      7,LHR-DEL,2026-12-17,2026-12-31,2026-01-20,current,2027-01-20,

      """
    expect run_command("sweep passes --airports airports --from 2026-12-01 --to 2027-01-31")
      == CommandResult { stdout }
  })
}

test "sweep lists an undated pass for every reason but being issued later" with scenarios {
  with_samples(() => {
    barcodes = [
      barcode_of([("LHRJFK", 5)], "6357"),
      barcode_of([("LHRJFK", 5)], "6366"),
      barcode_of([("SYDAKL", 5)], "6356"),
      barcode_of([("LHRJFK", 300)], "6356"),
    ]
    stdout = """
      line,flights,hidden_from,hidden_to,old_date,status,dates,reason
      2,LHR-JFK,2026-12-19,2026-12-20,2026-01-05,undated,,the issue date doesn't exist
      3,SYD-AKL,2026-12-20,2026-12-20,2026-01-05,undated,,no offset for SYD
      4,LHR-JFK,2026-12-20,2026-12-20,2026-10-27,undated,,no plausible dates

      """
    command = "sweep - --airports airports --from 2026-12-19 --to 2026-12-20"
    expect run_command(command, input: barcodes.join("\n")) == CommandResult { stdout }
  })
}

test "sweep reads trimmed passes and odd issue dates too" with scenarios {
  with_samples(() => {
    barcodes = [
      "M1DOE/JANE            EABC123 LHRJFKXY 0123 020Y012A0034 148>6180WW6353BXY              2A1251234567890 0XY",
      "M1DOE/JANE            EABC123 LHRJFKXY 0123 020Y012A0034 148>6180WW 353BXY              2A1251234567890 0XY",
    ]
    stdout = """
      line,flights,hidden_from,hidden_to,old_date,status,dates,reason
      1,LHR-JFK,2026-12-17,2026-12-31,2026-01-20,current,2027-01-20,
      2,LHR-JFK,2026-12-01,2026-12-31,2026-01-20,current,2027-01-20,

      """
    expect run_command(
      "sweep - --airports airports --from 2026-12-01 --to 2027-01-31",
      input: barcodes.join("\n"),
    ) == CommandResult { stdout }
  })
}

test "sweep reads an accent and a frequent flyer number too" with scenarios {
  with_samples(() => {
    lines = [
      "M1MÜLLER/JANE         EABC123 LHRJFKXY 0123 010Y012A0034 100",
      "M2DOE/JANE            EABCDEFGLHRDXBXY 0123 010Y012A0034 142>60B0WW6353BXY 2A12512345678900 XY XY M1234567         20KN0000000ABCDEFGDXBDELXY 0123 011Y012A0034 100",
    ]
    stdout = """
      line,flights,hidden_from,hidden_to,old_date,status,dates,reason
      1,LHR-JFK,2026-12-01,2026-12-31,2026-01-10,current,2027-01-10,
      2,LHR-DXB DXB-DEL,2026-12-17,2026-12-31,2026-01-11,current,2027-01-10 2027-01-11,

      """
    expect run_command(
      "sweep - --airports airports --from 2026-12-01 --to 2027-01-31",
      input: lines.join("\n"),
    ) == CommandResult { stdout }
  })
}

test "a sweep can't run backward" with scenarios {
  with_samples(() => {
    refusal = run_command("sweep passes --airports airports --from 2027-01-02 --to 2027-01-01")
    expect refusal.exit_code == 2 and refusal.stdout == ""
    expect refusal.stderr.contains("--from is after --to")
  })
}

test "sweep gives each run of dates a row, and goes on past a damaged line" with scenarios {
  with_samples(() => {
    lines = [
      "M1DOE/JANE            EABC123 LHRJFKXY 0123 005Y012A0034 100",
      "S1DOE/JANE            EABC123 LHRJFKXY 0123 005Y012A0034 100",
      "M1DOE/JANE            EABC123 CDGJFKXY 0123 005Y012A0034 10B>6070WW6360",
      "M1DOE/JANE            EABC123 DELLHRXY 0123 170Y012A0034 10B>6070WW6169",
    ]
    stdout = """
      line,flights,hidden_from,hidden_to,old_date,status,dates,reason
      1,LHR-JFK,2026-04-10,2026-10-02,2026-01-05,uncertain,2026-01-05 or 2027-01-05,
      1,LHR-JFK,2026-10-03,2026-12-31,2026-01-05,current,2027-01-05,
      3,CDG-JFK,2026-12-24,2026-12-31,2026-01-05,undated,,no offset for CDG
      3,CDG-JFK,2027-01-08,2027-01-31,2027-01-05,undated,,no offset for CDG

      """
    stderr = "passdate: line 2: a barcode begins with M and a count of flights from 1 to 9\n"
    expect run_command(
      "sweep - --airports airports --from 2026-01-01 --to 2027-01-31",
      input: lines.join("\n"),
    ) == CommandResult { exit_code: 1, stdout, stderr }
  })
}
