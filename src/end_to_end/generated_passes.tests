// Runs resolve and sweep on generated passes.
import server/scenarios { CommandResult, run_command }
import ../airports { Offsets }
import ../helpers { barcode_for }
import ../main { with_airports }
import ../report
import ../sweep
import ../verdict
import ./trips { DaysLater, Hops, day_after, pass_of }

type Line = blank | damaged | trip(Hops, issued_before: DaysLater?)
type Lines = List<Line> where it.size <= 6

// The rows are proved, so this is about what isn't: that each line and option reaches them.
test "resolve and sweep print the rows of each pass, in order and under its line number" (
  lines: Lines,
  lhr: airports.Offset,
  akl: airports.Offset,
  days_early: DaysLater,
  days_swept: DaysLater,
) with scenarios {
  offsets: Offsets = Map.of_pairs([("LHR", lhr), ("AKL", akl)])
  from = day_after(-days_early)
  to = day_after(days_swept + 2 - days_early)
  var input = ""
  var stderr = ""
  var resolved: Text = report.resolve_header
  var swept: Text = report.sweep_header
  for index, line in lines {
    match line {
      :blank => input.add("\n")
      :damaged => {
        input.add("M1DOE\n")
        stderr.add("passdate: line {index + 1}: the barcode is cut short\n")
      }
      :trip(hops, issued_before) => {
        pass = pass_of(hops, issued_before)
        input.add("{barcode_for(pass)}\n")
        resolved.add(report.resolve_row(index + 1, pass, verdict.resolve(pass, offsets, from)))
        for span in sweep.wrongly_hidden(pass, offsets, from, to) {
          swept.add(report.sweep_row(index + 1, pass, span))
        }
      }
    }
  }

  exit_code: u8 = if lines.has(:damaged) { 1 } else { 0 }
  with_airports(offsets, () => {
    expect run_command("resolve - --airports airports --scanned {from}", input: input)
      == CommandResult { exit_code, stdout: resolved, stderr }
    expect run_command("sweep - --airports airports --from {from} --to {to}", input: input)
      == CommandResult { exit_code, stdout: swept, stderr }
  })
}
