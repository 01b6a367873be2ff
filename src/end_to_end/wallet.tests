// The wallet command's rows, messages and options, apart from --keep.
import time
import server/scenarios { CommandResult, run_command, write_file }
import ../helpers { barcode_of }
import ../main { run_wallet_on, with_samples }
import ../report

const sample_saved: [u8] = embed "../../samples/saved.txt"

test "a wallet dates each pass from the day that it was saved" with scenarios {
  with_samples(() => {
    lines = [
      "2025-12-19,M1DOE/JANE            EABC123 LHRDELXY 0123 355Y012A0034 100",
      "2026-06-18,M1DOE/JANE            EABC123 DELLHRXY 0123 170Y012A0034 100",
      "2026-12-19,M1DOE/JANE            EABC123 JFKLHRXY 0123 020Y012A0034 100",
      "2026-12-19,M1DOE/JANE            EABC123 LHRJFKXY 0123 005Y012A0034 100",
      "2026-12-01,M1DOE/JANE            EABC123 JFKLHRXY 0123 340Y012A0034 100",
    ]
    stdout = """
      lines,flights,visible,status,dates,reason,next_flight,next_date
      4,LHR-JFK,yes,current,2027-01-05,,LHR-JFK,2027-01-05
      3,JFK-LHR,yes,current,2027-01-20,,JFK-LHR,2027-01-20
      5,JFK-LHR,no,expired,2026-12-06,,,
      2,DEL-LHR,no,expired,2026-06-19,,,
      1,LHR-DEL,no,expired,2025-12-21,,,

      """
    expect run_wallet_on(lines, "2026-12-20") == CommandResult { stdout }
  })
}

test "a wallet's next flight is the first that isn't gone" with scenarios {
  with_samples(() => {
    lines = [
      "2026-12-28,M1DOE/JANE            EABC123 LHRJFKXY 0123 363Y012A0034 100",
      "2026-12-28,M1DOE/JANE            EABC123 LHRJFKXY 0123 364Y012A0034 100",
      "2026-12-28,M1DOE/JANE            EABC123 LHRJFKXY 0123 365Y012A0034 100",
      "2026-12-28,M2DOE/JANE            EABC123 LHRDXBXY 0123 365Y012A0034 100ABC123 DXBDELXY 0123 001Y012A0034 100",
      "2026-12-28,M1DOE/JANE            EABC123 JFKLAXXY 0123 365Y012A0034 100",
      "2026-12-28,M2DOE/JANE            EABC123 JFKLHRXY 0123 365Y012A0034 100ABC123 LHRDELXY 0123 365Y012A0034 100",
      "2026-12-28,M2DOE/JANE            EABC123 AKLHNLXY 0123 001Y012A0034 100ABC123 HNLLAXXY 0123 365Y012A0034 100",
    ]
    stdout = """
      lines,flights,visible,status,dates,reason,next_flight,next_date
      5,JFK-LAX,yes,current,2026-12-31,,JFK-LAX,2026-12-31
      4,LHR-DXB DXB-DEL,yes,current,2026-12-31 2027-01-01,,DXB-DEL,2027-01-01
      7,AKL-HNL HNL-LAX,yes,current,2027-01-01 2026-12-31,,AKL-HNL HNL-LAX,2027-01-01 2026-12-31
      2,LHR-JFK,yes,current,2026-12-30,,,
      3,LHR-JFK,yes,current,2026-12-31,,,
      6,JFK-LHR LHR-DEL,yes,current,2026-12-31 2026-12-31,,,
      1,LHR-JFK,no,expired,2026-12-29,,,

      """
    expect run_wallet_on(lines, "2027-01-01") == CommandResult { stdout }
  })
}

test "a wallet names a connection on the day that it leaves" with scenarios {
  with_samples(() => {
    lines = [
      "2027-03-09,M2DOE/JANE            EABC123 JFKLHRXY 0123 069Y012A0034 100ABC123 LHRDELXY 0123 070Y012A0034 100",
      "2027-03-09,M2DOE/JANE            EABC123 JFKLHRXY 0123 069Y012A0034 100ABC123 LHRJFKXY 0123 079Y012A0034 100",
      "2027-03-09,M2DOE/JANE            EABC123 LHRDXBXY 0123 069Y012A0034 100ABC123 DXBDELXY 0123 070Y012A0034 100",
      "2027-03-09,M3DOE/JANE            EABC123 LHRDXBXY 0123 070Y012A0034 100ABC123 DXBDELXY 0123 070Y012A0034 100ABC123 DELLHRXY 0123 084Y012A0034 100",
      "2027-03-09,M1DOE/JANE            EABC123 JFKLAXXY 0123 069Y012A0034 100",
    ]
    stdout = """
      lines,flights,visible,status,dates,reason,next_flight,next_date
      1,JFK-LHR LHR-DEL,yes,current,2027-03-10 2027-03-11,,JFK-LHR LHR-DEL,2027-03-10 2027-03-11
      2,JFK-LHR LHR-JFK,yes,current,2027-03-10 2027-03-20,,JFK-LHR,2027-03-10
      5,JFK-LAX,yes,current,2027-03-10,,JFK-LAX,2027-03-10
      3,LHR-DXB DXB-DEL,yes,current,2027-03-10 2027-03-11,,DXB-DEL,2027-03-11
      4,LHR-DXB DXB-DEL DEL-LHR,yes,current,2027-03-11 2027-03-11 2027-03-25,,LHR-DXB DXB-DEL,2027-03-11 2027-03-11

      """
    expect run_wallet_on(lines, "2027-03-11") == CommandResult { stdout }
  })
}

test "tomorrow's flight is named only if its date, and each before it, begins today in UTC"
    with scenarios {
  with_samples(() => {
    lines = [
      "2027-03-09,M2DOE/JANE            EABC123 JFKLHRXY 0123 069Y012A0034 100ABC123 LHRDELXY 0123 070Y012A0034 100",
      "2027-03-09,M2DOE/JANE            EABC123 JFKLHRXY 0123 069Y012A0034 100ABC123 LHRJFKXY 0123 079Y012A0034 100",
      "2027-03-09,M2DOE/JANE            EABC123 LHRDXBXY 0123 069Y012A0034 100ABC123 DXBDELXY 0123 070Y012A0034 100",
      "2027-03-09,M3DOE/JANE            EABC123 LHRDXBXY 0123 070Y012A0034 100ABC123 DXBDELXY 0123 070Y012A0034 100ABC123 DELLHRXY 0123 084Y012A0034 100",
      "2027-03-09,M1DOE/JANE            EABC123 JFKLAXXY 0123 069Y012A0034 100",
    ]
    stdout = """
      lines,flights,visible,status,dates,reason,next_flight,next_date
      1,JFK-LHR LHR-DEL,yes,current,2027-03-10 2027-03-11,,JFK-LHR,2027-03-10
      2,JFK-LHR LHR-JFK,yes,current,2027-03-10 2027-03-20,,JFK-LHR,2027-03-10
      3,LHR-DXB DXB-DEL,yes,current,2027-03-10 2027-03-11,,LHR-DXB DXB-DEL,2027-03-10 2027-03-11
      5,JFK-LAX,yes,current,2027-03-10,,JFK-LAX,2027-03-10
      4,LHR-DXB DXB-DEL DEL-LHR,yes,current,2027-03-11 2027-03-11 2027-03-25,,LHR-DXB,2027-03-11

      """
    expect run_wallet_on(lines, "2027-03-10") == CommandResult { stdout }
  })
}

test "a wallet shows uncertain and undated passes, with any next flight" with scenarios {
  with_samples(() => {
    lines = [
      "2025-12-20,M1DOE/JANE            EABC123 LHRJFKXY 0123 355Y012A0034 100",
      "2026-12-20,M1DOE/JANE            EABC123 ZZZLHRXY 0123 005Y012A0034 100",
      "2024-12-20,M1DOE/JANE            EABC123 DELLHRXY 0123 170Y012A0034 100",
      "2026-12-20,M1DOE/JANE            EABC123 LHRDELXY 0123 170Y012A0034 100",
      "2026-12-20,M1DOE/JANE            EABC123 LHRJFKXY 0123 005Y012A0034 10B>6070WW6366",
      "2027-02-27,M1DOE/JANE            EABC123 JFKLHRXY 0123 200Y012A0034 10B>6070WW7058",
      "2026-12-20,M2DOE/JANE            EABC123 LHRDXBXY 0123 244Y012A0034 100ABC123 DXBLHRXY 0123 121Y012A0034 100",
    ]
    stdout = """
      lines,flights,visible,status,dates,reason,next_flight,next_date
      7,LHR-DXB DXB-LHR,yes,uncertain,2025-09-01 2026-05-01 or 2026-09-01 2027-05-01 or 2027-09-01 2028-04-30,,DXB-LHR,2027-05-01
      4,LHR-DEL,yes,uncertain,2026-06-19 or 2027-06-19,,LHR-DEL,2027-06-19
      6,JFK-LHR,yes,current,2027-07-19,,JFK-LHR,2027-07-19
      2,ZZZ-LHR,yes,undated,,no offset for ZZZ,,
      3,DEL-LHR,yes,uncertain,2024-06-18 or 2025-06-19,,,
      5,LHR-JFK,yes,undated,,the issue date doesn't exist,,
      1,LHR-JFK,no,expired,2025-12-21,,,

      """
    expect run_wallet_on(lines, "2027-03-01") == CommandResult { stdout }
  })
}

test "a wallet gives repeated scans one row" with scenarios {
  with_samples(() => {
    lines = [
      "2026-12-20,M1DOE/JANE            EABC123 DELLHRXY 0123 170Y012A0034 100",
      "2026-12-19,M1DOE/JANE            EABC123 LHRJFKXY 0123 005Y012A0034 148>6180WW6353BXY              2A1251234567890 0XY                         ",
      "2026-06-18,M1DOE/JANE            EABC123 DELLHRXY 0123 170Y012A0034 100",
      "2026-12-19,M1ROE/RICHARD         EABC123 LHRJFKXY 0123 005Y012A0034 148>6180WW6353BXY              2A1251234567890 0XY",
      "",
      "2026-12-20,M1DOE/JANE            EABC123 LHRJFKXY 0123 005Y012A0034 148>6180WW6353BXY              2A1251234567890 0XY\r",
      "2026-12-20,M1ROE/RICHARD         EABC123 DELLHRXY 0123 170Y012A0034 100",
    ]
    stdout = """
      lines,flights,visible,status,dates,reason,next_flight,next_date
      2 6,LHR-JFK,yes,current,2027-01-05,,LHR-JFK,2027-01-05
      4,LHR-JFK,yes,current,2027-01-05,,LHR-JFK,2027-01-05
      7,DEL-LHR,yes,uncertain,2026-06-19 or 2027-06-19,,DEL-LHR,2027-06-19
      1 3,DEL-LHR,no,expired,2026-06-19,,,

      """
    expect run_wallet_on(lines, "2026-12-20") == CommandResult { stdout }
  })
}

test "a wallet reads names with accents, and tells them apart" with scenarios {
  with_samples(() => {
    lines = [
      "2026-12-20,M3DOE/JANE            EABC123 JFKLHRXY 0123 170Y012A0034 100ABC123 LHRDXBXY 0123 171Y012A0034 100ABC123 DXBDELXY 0123 172Y012A0034 100",
      "2027-06-18,M2MÜLLER/JANE         EABC123 LHRDXBXY 0123 170Y012A0034 100ABC123 DXBDELXY 0123 170Y012A0034 100",
      "2027-06-19,M2MÜLLER/JANE         EABC123 LHRDXBXY 0123 170Y012A0034 100ABC123 DXBDELXY 0123 170Y012A0034 100",
      "2027-06-19,M2MÖLLER/JANE         EABC123 LHRDXBXY 0123 170Y012A0034 100ABC123 DXBDELXY 0123 170Y012A0034 100",
    ]
    stdout = """
      lines,flights,visible,status,dates,reason,next_flight,next_date
      1,JFK-LHR LHR-DXB DXB-DEL,yes,uncertain,2026-06-19 2026-06-20 2026-06-21 or 2027-06-19 2027-06-20 2027-06-21,,JFK-LHR LHR-DXB DXB-DEL,2027-06-19 2027-06-20 2027-06-21
      2 3,LHR-DXB DXB-DEL,no,expired,2027-06-19 2027-06-19,,,
      4,LHR-DXB DXB-DEL,no,expired,2027-06-19 2027-06-19,,,

      """
    expect run_wallet_on(lines, "2027-06-20", keep: "0") == CommandResult { stdout }
  })
}

test "a wallet pools readings that aren't shared, and leaves aside lines that have none"
    with scenarios {
  with_samples(() => {
    lines = [
      "2026-01-01,M1DOE/JANE            EABC123 LHRJFKXY 0123 272Y012A0034 100",
      "2026-09-27,M1DOE/JANE            EABC123 LHRJFKXY 0123 272Y012A0034 100",
      "2026-01-01,M1DOE/JANE            EABC123 DELLHRXY 0123 273Y012A0034 10B>6070WW6269",
      "2026-09-27,M1DOE/JANE            EABC123 DELLHRXY 0123 273Y012A0034 10B>6070WW6269",
      "2026-09-27,M1DOE/JANE            EABC123 ZZZLHRXY 0123 273Y012A0034 10B>6070WW6269",
      "2026-01-01,M1DOE/JANE            EABC123 ZZZLHRXY 0123 273Y012A0034 10B>6070WW6269",
      "2026-01-01,M1DOE/JANE            EABC123 LHRDXBXY 0123 272Y012A0034 100",
    ]
    stdout = """
      lines,flights,visible,status,dates,reason,next_flight,next_date
      1 2,LHR-JFK,yes,uncertain,2025-09-29 or 2026-09-29,,LHR-JFK,2026-09-29
      3 4,DEL-LHR,yes,current,2026-09-30,,DEL-LHR,2026-09-30
      5 6,ZZZ-LHR,yes,undated,,no offset for ZZZ,,
      7,LHR-DXB,no,expired,2025-09-29,,,

      """
    expect run_wallet_on(lines, "2026-09-28") == CommandResult { stdout }
  })
}

test "a wallet keeps an old pass in its own year, and takes a saved date after today"
    with scenarios {
  with_samples(() => {
    lines = [
      "2016-12-29,M1DOE/JANE            EABC123 LHRJFKXY 0123 366Y012A0034 10B>6070WW6364",
      "2024-12-30,M1DOE/JANE            EABC123 LHRDELXY 0123 366Y012A0034 100",
      "2027-01-10,M1DOE/JANE            EABC123 DXBDELXY 0123 002Y012A0034 100",
      "2026-12-29,M1DOE/JANE            EABC123 JFKLHRXY 0123 366Y012A0034 100",
    ]
    stdout = """
      lines,flights,visible,status,dates,reason,next_flight,next_date
      3,DXB-DEL,yes,current,2027-01-02,,DXB-DEL,2027-01-02
      4,JFK-LHR,yes,undated,,no plausible dates,,
      2,LHR-DEL,no,expired,2024-12-31,,,
      1,LHR-JFK,no,expired,2016-12-31,,,

      """
    expect run_wallet_on(lines, "2026-12-30") == CommandResult { stdout }
  })
}

test "a wallet gives the two wrong dates that the README warns of" with scenarios {
  with_samples(() => {
    lines = [
      "2028-07-17,{barcode_of([("LHRJFK", 200), ("JFKLHR", 105)])}",
      "2027-01-09,{barcode_of([("LHRJFK", 90)])}",
    ]
    expect run_wallet_on([lines[0]], "2028-07-18").stdout
      == "{report.wallet_header}1,LHR-JFK JFK-LHR,no,expired,2027-07-19 2028-04-14,,,\n"
    expect run_wallet_on([lines[1]], "2027-01-09").stdout
      == "{report.wallet_header}1,LHR-JFK,yes,current,2027-03-31,,LHR-JFK,2027-03-31\n"
  })
}

test "a wallet reports its damaged lines, and lists the rest" with scenarios {
  with_samples(() => {
    lines = [
      "M1DOE/JANE            EABC123 LHRJFKXY 0123 005Y012A0034 100",
      "2026-02-30,M1DOE/JANE            EABC123 LHRJFKXY 0123 005Y012A0034 100",
      "2026-12-19 M1DOE/JANE            EABC123 LHRJFKXY 0123 005Y012A0034 100",
      "2026-12-19,M1DOE/JANE            EABC123 LHRJFKXY 0123 005Y012A0034 100",
      "2026-12-19,M1DOE/JANE            EABC123 LHRJFKXY 0123 367Y012A0034 100",
      "2026-12-19,M1DOE/JANE            EABC123 LHRDELXY 0123 006Y012A0034 100\r2026-12-19,M1ROE/RICHARD         EABC123 JFKLHRXY 0123 020Y012A0034 100",
      "2026-12-19,",
    ]
    stdout = """
      lines,flights,visible,status,dates,reason,next_flight,next_date
      4,LHR-JFK,yes,current,2027-01-05,,LHR-JFK,2027-01-05

      """
    stderr = """
      passdate: line 1: the line doesn't begin with a saved date
      passdate: line 2: the line doesn't begin with a saved date
      passdate: line 3: the line doesn't begin with a saved date
      passdate: line 5: a flight's day isn't from 001 to 366
      passdate: line 6: the line holds more than one barcode
      passdate: line 7: the barcode is cut short

      """
    expect run_wallet_on(lines, "2026-12-20") == CommandResult { exit_code: 1, stdout, stderr }
  })
}

test "wallet lists the README's sample" with scenarios {
  with_samples(() => {
    write_file("saved", sample_saved)
    stdout = """
      lines,flights,visible,status,dates,reason,next_flight,next_date
      4,LHR-DXB DXB-DEL,yes,current,2026-12-31 2027-01-01,,DXB-DEL,2027-01-01
      2 5,LHR-JFK,yes,current,2027-01-05,,LHR-JFK,2027-01-05
      3,DEL-LHR,yes,uncertain,2026-06-19 or 2027-06-19,,DEL-LHR,2027-06-19
      6,JFK-LAX,yes,undated,,no plausible dates,,
      1,LHR-DEL,no,expired,2025-12-21,,,

      """
    expect run_command("wallet saved --airports airports --today 2027-01-01")
      == CommandResult { stdout }
  })
}

test "a wallet's today is the one in UTC unless it's given" with scenarios {
  with_samples(() => {
    today = time.date(Clock.now())
    yesterday = time.date(Clock.now() - 24h)
    input = [yesterday, today]
      .map(date => "{date},{barcode_of([("LHRJFK", date.day_of_year())])}\n")
      .join("")
    stdout = "{report.wallet_header}2,LHR-JFK,yes,current,{today},,LHR-JFK,{today}\n"
      + "1,LHR-JFK,yes,current,{yesterday},,,\n"
    expect run_command("wallet - --airports airports", input: input) == CommandResult { stdout }
  })
}

test "an empty wallet has just its header" with scenarios {
  with_samples(() => {
    expect run_command("wallet - --airports airports", input: each("", "\n  \r\n"))
      == CommandResult { stdout: report.wallet_header }
  })
}

test "a trailing tab, another seat or a signature makes a separate pass" with scenarios {
  with_samples(() => {
    lines = [
      "2027-03-09,M1DOE/JANE            EABC123 LHRJFKXY 0123 069Y012A0034 100",
      "2027-03-09,M1DOE/JANE            EABC123 LHRJFKXY 0123 069Y012A0034 100\t",
      "2027-03-09,M1DOE/JANE            EABC123 LHRJFKXY 0123 069Y014C0034 100",
      "2027-03-09,M1DOE/JANE            EABC123 LHRJFKXY 0123 069Y012A0034 100^108GIWVC5EH",
      "2027-03-09,M1DOE/JANE            EABC123 LHRJFKXY 0123 069Y012A0034 100   ",
      "2027-03-09,M1DOE, JR/AL          EABC123 LHRJFKXY 0123 069Y012A0034 100",
      "2027-03-09,M1DOE/JANE            EABC123 LHRJFKXY 0123 068Y012A0034 100",
    ]
    stdout = """
      lines,flights,visible,status,dates,reason,next_flight,next_date
      1 5,LHR-JFK,yes,current,2027-03-10,,,
      2,LHR-JFK,yes,current,2027-03-10,,,
      3,LHR-JFK,yes,current,2027-03-10,,,
      4,LHR-JFK,yes,current,2027-03-10,,,
      6,LHR-JFK,yes,current,2027-03-10,,,
      7,LHR-JFK,no,expired,2027-03-09,,,

      """
    expect run_wallet_on(lines, "2027-03-17", keep: "+007") == CommandResult { stdout }
  })
}
