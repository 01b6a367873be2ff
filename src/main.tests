// Runs the real main on a simulated machine. These helpers serve the tests in end_to_end/, and the
// tests here are of what stops any command from starting.
import server/scenarios { CommandResult, run_command, write_file }
import ./helpers { airports_file }

const sample_passes: [u8] = embed "../samples/passes.txt"
const sample_airports: [u8] = embed "../samples/airports.csv"

// The machine has the files passes and airports, from samples/.
pub fn with_samples(scene: fn()) {
  scenarios.run(main, autostart: false, () => {
    write_file("passes", sample_passes)
    write_file("airports", sample_airports)
    scene()
  })
}

// The machine has just the file airports, with these offsets.
pub fn with_airports(offsets: Offsets, scene: fn()) {
  scenarios.run(main, autostart: false, () => {
    write_file("airports", airports_file(offsets))
    scene()
  })
}

pub fn run_wallet_on(lines: [Str], today: Str, keep: Str? = none) -> CommandResult {
  option = if keep is some(days) { " --keep {days}" } else { "" }
  run_command(
    "wallet - --airports airports --today {today}{option}",
    input: lines.join("\n") + "\n",
  )
}

test "a bad file or date stops resolve or sweep before it prints" with scenarios {
  with_samples(() => {
    write_file("twice", "airport,offset\nLHR,+00:00\nLHR,+01:00\n")
    expect run_command("resolve passes --airports twice")
      == CommandResult { exit_code: 2, stderr: "passdate: twice: \"LHR\" is listed twice\n" }
    write_file("unsigned", "airport,offset\nDEL,05:30\n")
    message = "the offset for DEL must be written like +05:30, from -12:00 to +14:00"
    expect run_command("sweep passes --airports unsigned --from 2027-01-01 --to 2027-01-01")
      == CommandResult { exit_code: 2, stderr: "passdate: unsigned: {message}\n" }
    expect run_command("resolve lost --airports airports")
      == CommandResult { exit_code: 2, stderr: "passdate: \"lost\": no such file or folder\n" }
    expect run_command("resolve passes --airports airports --scanned 2027-02-29").exit_code == 2
  })
}

test "a bad file or date stops a wallet before it prints" with scenarios {
  with_samples(() => {
    line = "2026-12-19,M1DOE/JANE            EABC123 LHRJFKXY 0123 005Y012A0034 100"
    refusal = run_wallet_on([line], "2027-02-29")
    expect refusal.exit_code == 2 and refusal.stdout == "" and refusal.stderr.contains("--today")
    expect run_command("wallet lost --airports airports")
      == CommandResult { exit_code: 2, stderr: "passdate: \"lost\": no such file or folder\n" }
  })
}
