// What's printed for a line that holds two barcodes, or only seems to.
import server/scenarios { CommandResult, run_command }
import ../helpers { barcode_of }
import ../main { with_samples }
import ../report

test "a pass that shares a line with a signed one isn't silently dropped" with scenarios {
  with_samples(() => {
    // A scanner may end each barcode with a lone CR, and files may be joined with no line break.
    input =
      barcode_of([("LHRJFK", 5)]) + "^108GIWVC5EH" + each("\r", "") + barcode_of([("JFKLHR", 20)])
    expect run_command("resolve - --airports airports", input: input) == CommandResult {
      exit_code: 1,
      stdout: report.resolve_header,
      stderr: "passdate: line 1: the line holds more than one barcode\n",
    }
  })
}

test "a pass that fills another's cut-short section isn't silently dropped" with scenarios {
  with_samples(() => {
    input = "M1DOE/JANE            EABC123 LHRJFKXY 0123 005Y012A0034 148>6070WW6353\r"
      + "M1ROE/RICHARD         EDEF456 JFKLHRXY 0124 020Y012A0034 100\n"
      + "M1DOE/JANE            EABC123 LHRJFKXY 0123 005Y012A0034 100\n"
    expect run_command("resolve - --airports airports --scanned 2026-12-20", input: input)
      == CommandResult {
        exit_code: 1,
        stdout: "{report.resolve_header}2,LHR-JFK,yes,current,2027-01-05,\n",
        stderr: "passdate: line 1: the line holds more than one barcode\n",
      }
  })
}

test "a second barcode is noticed if either is trimmed or has an odd issue date" with scenarios {
  with_samples(() => {
    barcodes = [
      "M1DOE/JANE            EABC123 LHRJFKXY 0123 005Y012A0034 1FF>6070WW6353M1ROE/RICHARD         EDEF456 JFKLHRXY 0124 020Y012A0034 100",
      "M1DOE/JANE            EABC123 LHRJFKXY 0123 005Y012A0034 100^108GIWVC5EHM1DOE/JANE            EABC123 JFKLHRXY 0123 020Y012A0034 148>6180WW6353BXY              2A1251234567890 0XY",
      "M1DOE/JANE            EABC123 LHRJFKXY 0123 005Y012A0034 100^108GIWVC5EH\rM1DOE/JANE            EABC123 JFKLHRXY 0123 020Y012A0034 10B>6070WW6000",
    ]
    stdout = """
      line,flights,visible,status,dates,reason

      """
    stderr = """
      passdate: line 1: the line holds more than one barcode
      passdate: line 2: the line holds more than one barcode
      passdate: line 3: the line holds more than one barcode

      """
    expect run_command(
      "resolve - --airports airports --scanned 2026-12-20",
      input: barcodes.join("\n"),
    ) == CommandResult { exit_code: 1, stdout, stderr }
  })
}

test "a frequent flyer number doesn't make one pass count as two" with scenarios {
  with_samples(() => {
    lines = [
      "M2DOE/JANE            EABCDEFGLHRDXBXY 0123 010Y012A0034 142>60B0WW7008BXY 2A12512345678900 XY XY M1234567         20KN0000000ABCDEFGDXBDELXY 0123 011Y012A0034 100",
      "M2DOE/JANE            EABCDEFGLHRDXBXY 0123 010Y012A0034 141>60B0WW7008BXY 2A12512345678900 XY XY M1234567         20KN000000ABCDEFGDXBDELXY 0123 011Y012A0034 100",
      "M2DOE/JANE            EABCDEFGLHRDXBXY 0123 010Y012A0034 142>60B0WW7008BXY 2A12512345678900 XY XY M1234567         20KN0000000ABCDEFGDXBDELXY 0123 011Y012A0134 100",
    ]
    stdout = """
      line,flights,visible,status,dates,reason
      1,LHR-DXB DXB-DEL,yes,current,2027-01-10 2027-01-11,
      2,LHR-DXB DXB-DEL,yes,current,2027-01-10 2027-01-11,
      3,LHR-DXB DXB-DEL,yes,current,2027-01-10 2027-01-11,

      """
    expect run_command(
      "resolve - --airports airports --scanned 2027-01-09",
      input: lines.join("\n"),
    ) == CommandResult { stdout }
  })
}

test "a second barcode counts if it has a slash in its name or follows the last flight"
    with scenarios {
  with_samples(() => {
    lines = [
      "M1DOE/JANE            EABC123 LHRJFKXY 0123 010Y012A0034 1FF>600M1SUKARNO             EABC123 JFKLHRXY 0123 020Y012A0034 100",
      "M2DOE/JANE            EABC123 LHRJFKXY 0123 010Y012A0034 11B>600M1DOE/JANE            EABC123 JFKLHRXY 0123 020Y012A0034 100",
      "M1DOE/JANE            EABC123 LHRJFKXY 0123 010Y012A0034 100^108GIWVC5EHM1SUKARNO             EABC123 JFKLHRXY 0123 020Y012A0034 100",
    ]
    stderr = """
      passdate: line 1: the line holds more than one barcode
      passdate: line 2: the line holds more than one barcode
      passdate: line 3: the line holds more than one barcode

      """
    expect run_command(
      "resolve - --airports airports --scanned 2027-01-09",
      input: lines.join("\n"),
    ) == CommandResult { exit_code: 1, stdout: report.resolve_header, stderr }
  })
}

test "a second barcode is noticed if either has an accent in its name" with scenarios {
  with_samples(() => {
    lines = [
      "M1DOE/JANE            EABC123 LHRJFKXY 0123 010Y012A0034 100^108GIWVC5EH\rM1MÜLLER/JANE         EABC123 JFKLHRXY 0123 020Y012A0034 100",
      "M1MÜLLER/JANE        EABC123 LHRJFKXY 0123 010Y012A0034 100^108GIWVC5EHM1BJÖRK               EABC123 JFKLHRXY 0123 020Y012A0034 100",
      "M1MÜLLER/JANE         EABC123 LHRJFKXY 0123 010Y012A0034 100^108GIWVC5EHM1MÜLLER/JANE        EABC123 JFKLHRXY 0123 020Y012A0034 100",
    ]
    stderr = """
      passdate: line 1: the line holds more than one barcode
      passdate: line 2: the line holds more than one barcode
      passdate: line 3: the line holds more than one barcode

      """
    expect run_command(
      "resolve - --airports airports --scanned 2027-01-09",
      input: lines.join("\n"),
    ) == CommandResult { exit_code: 1, stdout: report.resolve_header, stderr }
  })
}
