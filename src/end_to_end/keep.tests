// The wallet's --keep option.
import server/scenarios { CommandResult, run_command }
import ../main { run_wallet_on, with_samples }
import ../report

test "--keep 0 hides yesterday's pass" with scenarios {
  with_samples(() => {
    lines = [
      "2027-03-08,M1DOE/JANE            EABC123 DXBLHRXY 0123 068Y012A0034 100",
      "2027-03-09,M1DOE/JANE            EABC123 LHRDELXY 0123 069Y012A0034 100",
      "2027-03-10,M1DOE/JANE            EABC123 DELDXBXY 0123 070Y012A0034 100",
    ]
    stdout = """
      lines,flights,visible,status,dates,reason,next_flight,next_date
      3,DEL-DXB,yes,current,2027-03-11,,DEL-DXB,2027-03-11
      2,LHR-DEL,no,expired,2027-03-10,,,
      1,DXB-LHR,no,expired,2027-03-09,,,

      """
    expect run_wallet_on(lines, "2027-03-11", keep: "0") == CommandResult { stdout }
  })
}

test "a used pass that's still kept goes among the other visible ones" with scenarios {
  with_samples(() => {
    lines = [
      "2027-03-08,M1DOE/JANE            EABC123 JFKLHRXY 0123 068Y012A0034 100",
      "2027-03-09,M1DOE/JANE            EABC123 LHRDELXY 0123 069Y012A0034 100",
      "2027-03-31,M1DOE/JANE            EABC123 DELLHRXY 0123 091Y012A0034 100",
      "2027-04-08,M1DOE/JANE            EABC123 LHRJFKXY 0123 100Y012A0034 100",
    ]
    stdout = """
      lines,flights,visible,status,dates,reason,next_flight,next_date
      4,LHR-JFK,yes,current,2027-04-10,,LHR-JFK,2027-04-10
      2,LHR-DEL,yes,current,2027-03-10,,,
      3,DEL-LHR,yes,current,2027-04-01,,,
      1,JFK-LHR,no,expired,2027-03-09,,,

      """
    expect run_wallet_on(lines, "2027-04-09", keep: "30") == CommandResult { stdout }
  })
}

test "--keep counts from a pass's last flight" with scenarios {
  with_samples(() => {
    lines = [
      "2026-12-19,M2DOE/JANE            EABC123 LHRDXBXY 0123 354Y012A0034 100ABC123 DXBLHRXY 0123 365Y012A0034 100",
      "2026-12-19,M2DOE/JANE            EABC123 LHRDELXY 0123 354Y012A0034 100ABC123 DELLHRXY 0123 001Y012A0034 100",
    ]
    stdout = """
      lines,flights,visible,status,dates,reason,next_flight,next_date
      2,LHR-DEL DEL-LHR,yes,current,2026-12-20 2027-01-01,,,
      1,LHR-DXB DXB-LHR,no,expired,2026-12-20 2026-12-31,,,

      """
    expect run_wallet_on(lines, "2027-01-02", keep: "1") == CommandResult { stdout }
  })
}

test "--keep doesn't affect uncertain or undated passes" with scenarios {
  with_samples(() => {
    lines = [
      "2027-07-29,M1DOE/JANE            EABC123 LHRDXBXY 0123 211Y012A0034 100",
      "2026-12-20,M1DOE/JANE            EABC123 DELLHRXY 0123 170Y012A0034 100",
      "2027-01-04,M1DOE/JANE            EABC123 CDGLHRXY 0123 005Y012A0034 100",
    ]
    stdout = """
      lines,flights,visible,status,dates,reason,next_flight,next_date
      2,DEL-LHR,yes,uncertain,2026-06-19 or 2027-06-19,,,
      3,CDG-LHR,yes,undated,,no offset for CDG,,
      1,LHR-DXB,no,expired,2027-07-30,,,

      """
    expect run_wallet_on(lines, "2027-08-01", keep: "0") == CommandResult { stdout }
  })
}

test "--keep 365 counts days, and not a year" with scenarios {
  with_samples(() => {
    lines = [
      "2027-02-27,M1DOE/JANE            EABC123 LHRDXBXY 0123 059Y012A0034 100",
      "2027-02-28,M1DOE/JANE            EABC123 DXBLHRXY 0123 060Y012A0034 100",
      "2027-03-20,M1DOE/JANE            EABC123 DXBLHRXY 0123 060Y012A0034 100",
    ]
    stdout = """
      lines,flights,visible,status,dates,reason,next_flight,next_date
      2 3,DXB-LHR,yes,current,2027-03-01,,,
      1,LHR-DXB,no,expired,2027-02-28,,,

      """
    expect run_wallet_on(lines, "2028-02-29", keep: "365") == CommandResult { stdout }
  })
}

test "--keep 2 is the same as leaving it out" with scenarios {
  with_samples(() => {
    lines = [
      "2027-03-08,M1DOE/JANE            EABC123 DXBLHRXY 0123 068Y012A0034 100",
      "2027-03-09,M1DOE/JANE            EABC123 LHRDELXY 0123 069Y012A0034 100",
    ]
    stdout = """
      lines,flights,visible,status,dates,reason,next_flight,next_date
      2,LHR-DEL,yes,current,2027-03-10,,,
      1,DXB-LHR,no,expired,2027-03-09,,,

      """
    expect run_wallet_on(lines, "2027-03-12", keep: "2") == CommandResult { stdout }
    expect run_wallet_on(lines, "2027-03-12") == CommandResult { stdout }
  })
}

test "--keep 0 doesn't hide tonight's flight from New York when the day ends in UTC"
    with scenarios {
  with_samples(() => {
    lines = [
      "2027-03-09,M1DOE/JANE            EABC123 LHRJFKXY 0123 069Y012A0034 100",
      "2027-03-09,M1DOE/JANE            EABC123 JFKLAXXY 0123 069Y012A0034 100",
      "2027-03-09,M1DOE/JANE            EABC123 JFKLHRXY 0123 068Y012A0034 100",
    ]
    stdout = """
      lines,flights,visible,status,dates,reason,next_flight,next_date
      2,JFK-LAX,yes,current,2027-03-10,,JFK-LAX,2027-03-10
      1,LHR-JFK,no,expired,2027-03-10,,,
      3,JFK-LHR,no,expired,2027-03-09,,,

      """
    expect run_wallet_on(lines, "2027-03-11", keep: "0") == CommandResult { stdout }
  })
}

test "--keep takes only a whole number from 0 to 365" with scenarios {
  with_samples(() => {
    line = "2027-03-09,M1DOE/JANE            EABC123 LHRJFKXY 0123 069Y012A0034 100"
    for days in [
      "366", "1.5", "-1", "two", "2d", "1e2", "0x10", "1_0", "18446744073709551618", "",
    ] {
      refusal = run_wallet_on([line], "2027-03-11", keep: days)
      expect refusal.exit_code == 2 and refusal.stdout == "" and refusal.stderr.contains("--keep")
    }
  })
}

test "--keep may have a sign or leading zeros" with scenarios {
  with_samples(() => {
    line = "2027-03-09,M1DOE/JANE            EABC123 LHRJFKXY 0123 069Y012A0034 100"
    stdout = "{report.wallet_header}1,LHR-JFK,yes,current,2027-03-10,,,\n"
    expect run_wallet_on([line], "2027-03-20", keep: each("+10", "010")) == CommandResult { stdout }
  })
}

test "only wallet takes --keep, and its help shows it" with scenarios {
  with_samples(() => {
    expect run_command("wallet --help").stdout.contains("--keep DAYS")
    for command in ["resolve", "sweep --from 2027-01-01 --to 2027-01-01"] {
      refusal = run_command("{command} passes --airports airports --keep 2")
      expect refusal.exit_code == 2 and refusal.stdout == "" and refusal.stderr.contains("--keep")
    }
  })
}

test "--keep 0 hides a pass of several flights only once its last is gone" with scenarios {
  with_samples(() => {
    lines = [
      "2027-03-09,M1DOE/JANE            EABC123 LHRJFKXY 0123 069Y012A0034 100",
      "2027-03-09,M1DOE/JANE            EABC123 JFKLAXXY 0123 069Y012A0034 100",
      "2027-03-09,M1DOE/JANE            EABC123 JFKLHRXY 0123 068Y012A0034 100",
      "2027-03-09,M2DOE/JANE            EABC123 JFKLHRXY 0123 069Y012A0034 100ABC123 LHRDELXY 0123 069Y012A0034 100",
      "2027-03-09,M2DOE/JANE            EABC123 AKLHNLXY 0123 070Y012A0034 100ABC123 HNLLAXXY 0123 069Y012A0034 100",
    ]
    stdout = """
      lines,flights,visible,status,dates,reason,next_flight,next_date
      2,JFK-LAX,yes,current,2027-03-10,,JFK-LAX,2027-03-10
      5,AKL-HNL HNL-LAX,yes,current,2027-03-11 2027-03-10,,AKL-HNL HNL-LAX,2027-03-11 2027-03-10
      1,LHR-JFK,no,expired,2027-03-10,,,
      4,JFK-LHR LHR-DEL,no,expired,2027-03-10 2027-03-10,,,
      3,JFK-LHR,no,expired,2027-03-09,,,

      """
    expect run_wallet_on(lines, "2027-03-11", keep: "0") == CommandResult { stdout }
  })
}
