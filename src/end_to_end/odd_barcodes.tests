// What's printed for a barcode that's damaged or trimmed, or whose name has an accent.
import server/scenarios { CommandResult, run_command }
import ../helpers { barcode_of }
import ../main { with_samples }
import ../report

test "a damaged barcode is reported, and the rest are still read" with scenarios {
  with_samples(() => {
    input = "\r\nM1DOE\r\n{barcode_of([("SYDJFK", 5)])}\r\n"
    expect run_command("resolve - --airports airports", input: input) == CommandResult {
      exit_code: 1,
      stdout: "{report.resolve_header}3,SYD-JFK,yes,undated,,no offset for SYD\n",
      stderr: "passdate: line 2: the barcode is cut short\n",
    }
  })
}

test "a pass whose issue date can't be read is dated from its flights" with scenarios {
  with_samples(() => {
    barcodes = [
      "M1DOE/JANE            EABC123 LHRJFKXY 0123 005Y012A0034 10B>6070WW 353",
      "M1DOE/JANE            EABC123 LHRJFKXY 0123 005Y012A0034 10B>6070WW6000",
      "M1DOE/JANE            EABC123 LHRJFKXY 0123 005Y012A0034 10B>6070WW6367",
      "M1DOE/JANE            EABC123 DELLHRXY 0123 170Y012A0034 10B>6070WW 169",
      "M1DOE/JANE            EABC123 DELLHRXY 0123 170Y012A0034 10B<6070WW6169",
      "M1DOE/JANE            EABC123 DELLHRXY 0123 170Y012A0034 10B>6ZZ0WW6169",
      "M1DOE/JANE            EABC123 DELLHRXY 0123 170Y012A0034 10B>6180WW6169",
    ]
    stdout = """
      line,flights,visible,status,dates,reason
      1,LHR-JFK,yes,current,2027-01-05,
      2,LHR-JFK,yes,current,2027-01-05,
      3,LHR-JFK,yes,current,2027-01-05,
      4,DEL-LHR,yes,uncertain,2026-06-19 or 2027-06-19,
      5,DEL-LHR,yes,uncertain,2026-06-19 or 2027-06-19,
      6,DEL-LHR,yes,uncertain,2026-06-19 or 2027-06-19,
      7,DEL-LHR,yes,uncertain,2026-06-19 or 2027-06-19,

      """
    expect run_command(
      "resolve - --airports airports --scanned 2026-12-20",
      input: barcodes.join("\n"),
    ) == CommandResult { stdout }
  })
}

test "an impossible issue date, a bad flight and stray text are each still reported"
    with scenarios {
  with_samples(() => {
    barcodes = [
      "M1DOE/JANE            EABC123 LHRJFKXY 0123 005Y012A0034 10B>6070WW6366",
      "M1DOE/JANE            EABC123 LHRJFKXY 0123 367Y012A0034 100",
      "M1DOE/JANE            EABC123 LHRJFKXY 0123 005Y012A0034 10G",
      "M1DOE/JANE            EABC123 LHRJFKXY 0123 005Y012A0034 100ABC123 JFKLHRXY 0123 020Y012A0034 100",
    ]
    stdout = """
      line,flights,visible,status,dates,reason
      1,LHR-JFK,yes,undated,,the issue date doesn't exist

      """
    stderr = """
      passdate: line 2: a flight's day isn't from 001 to 366
      passdate: line 3: a section's size isn't two hex digits
      passdate: line 4: what follows the last flight isn't a signature

      """
    expect run_command(
      "resolve - --airports airports --scanned 2026-12-20",
      input: barcodes.join("\n"),
    ) == CommandResult { exit_code: 1, stdout, stderr }
  })
}

test "a pass whose trailing spaces were trimmed keeps its row" with scenarios {
  with_samples(() => {
    barcodes = [
      "M1DOE/JANE            EABC123 LHRJFKXY 0123 005Y012A0034 148>6180WW6353BXY              2A1251234567890 0XY",
      "M1DOE/JANE            EABC123 DELLHRXY 0123 170Y012A0034 148>6180WW6169BXY              2A1251234567890 0XY\r",
      "M1DOE/JANE            EABC123 DELLHRXY 0123 170Y012A0034 148>6180WW6169BXY              2A1251234567890 0XY                         ",
      "M2DOE/JANE            EABC123 LHRDXBXY 0123 365Y012A0034 148>6180WW6353BXY              2A1251234567890 0XY                         ABC123 DXBDELXY 0123 001Y012A0034 12C2A1251234567890 0XY",
      "M1DOE/JANE            EABC123 LHRJFKXY 0123 005Y012A0034 104",
    ]
    stdout = """
      line,flights,visible,status,dates,reason
      1,LHR-JFK,yes,current,2027-01-05,
      2,DEL-LHR,no,expired,2026-06-19,
      3,DEL-LHR,no,expired,2026-06-19,
      4,LHR-DXB DXB-DEL,yes,current,2026-12-31 2027-01-01,
      5,LHR-JFK,yes,current,2027-01-05,

      """
    expect run_command(
      "resolve - --airports airports --scanned 2026-12-20",
      input: barcodes.join("\n"),
    ) == CommandResult { stdout }
  })
}

test "a line is cut short unless it reaches its last section" with scenarios {
  with_samples(() => {
    barcodes = [
      "M2DOE/JANE            EABC123 LHRDXBXY 0123 365Y012A0034 148>6180WW6353BXY              2A1251234567890 0XY",
      "M1DOE/JANE            EABC123 LHRJFKXY 0123 005Y012A0034 10",
      "M1DOE/JANE            EABC123 DELLHRXY 0123 170Y012A0034 10B>6070WW61",
    ]
    stdout = """
      line,flights,visible,status,dates,reason
      3,DEL-LHR,yes,uncertain,2026-06-19 or 2027-06-19,

      """
    stderr = """
      passdate: line 1: the barcode is cut short
      passdate: line 2: the barcode is cut short

      """
    expect run_command(
      "resolve - --airports airports --scanned 2026-12-20",
      input: barcodes.join("\n"),
    ) == CommandResult { exit_code: 1, stdout, stderr }
  })
}

test "a name in UTF-8 may be padded by characters or by bytes" with scenarios {
  with_samples(() => {
    lines = [
      "M1MÜLLER/JANE         EABC123 LHRJFKXY 0123 010Y012A0034 100",
      "M1MÜLLER/JANE        EABC123 LHRJFKXY 0123 010Y012A0034 100",
      "M1NGUYỄN/THỊ          EABC123 DELLHRXY 0123 170Y012A0034 10B>6070WW7009",
      "M1GARCÍA MUÑOZ/MARÍA ÉEABC123 LHRJFKXY 0123 010Y012A0034 100",
      "M1MÜLLER/JANE         EABCDEFGLHRJFKXY 00123010Y012A0034 100",
    ]
    stdout = """
      line,flights,visible,status,dates,reason
      1,LHR-JFK,yes,current,2027-01-10,
      2,LHR-JFK,yes,current,2027-01-10,
      3,DEL-LHR,yes,current,2027-06-19,
      4,LHR-JFK,yes,current,2027-01-10,
      5,LHR-JFK,yes,current,2027-01-10,

      """
    expect run_command(
      "resolve - --airports airports --scanned 2027-01-09",
      input: lines.join("\n"),
    ) == CommandResult { stdout }
  })
}

// The first three have a digit for their cabin, which breaks the standard. README.md gives the
// third one's wrong row as a limit.
test "characters win when a barcode can be read both ways" with scenarios {
  with_samples(() => {
    lines = [
      "M2MÜLLER/JANE        EABC123 LHRJFKXYZ0123 0101012A0034 103E  ABC123 JFKLHRXY 0123 020Y012A0034 100",
      "M2MÜLLER/JANE        EABC123 LHRJFKXYZ0123 0101012A0034 103E  ABC123 JFKLHRXY 0123 020Y012A0034 100M1SUKARNO             EABC123 DELDXBXY 0123 009Y012A0034 100",
      "M1MÜLLER/JANE        EABC123 LHRJFKXYZ0123 0101012A0034 103E",
      "M1DOE/JANE            EÄBC123LHRJFKXY 0123 069Y012A0034 100",
    ]
    stdout = """
      line,flights,visible,status,dates,reason
      1,LHR-JFK JFK-LHR,yes,current,2027-01-10 2027-01-20,
      3,HRJ-FKX,yes,undated,,no offset for HRJ
      4,LHR-JFK,yes,current,2027-03-10,

      """
    stderr = "passdate: line 2: the line holds more than one barcode\n"
    expect run_command(
      "resolve - --airports airports --scanned 2027-01-09",
      input: lines.join("\n"),
    ) == CommandResult { exit_code: 1, stdout, stderr }
  })
}
