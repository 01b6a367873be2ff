# Notes

## Rules that always hold
README.md says what a plausible reading and a next flight are.

**Dating a pass**
- Day 366 is never placed in a year that lacks it, and every date has the day number that's in the barcode.
- My flights are dated in the order that I fly them, once the airports' offsets are applied.
- My pass is hidden only if it has just one plausible reading, and that trip is over. With two or more it stays visible and is marked uncertain, and with none it stays visible too.
- A sweep lists every scan date on which the old function would wrongly hide my pass, and no other.

**Reading a barcode**
- Trimming a readable barcode's trailing spaces never changes its rows.
- A pass whose issue date can't be read gets just the answer that it would get with none, including the messages and the exit code.
- A readable barcode that follows a whole one on a line is never dropped in silence, whatever either name is and however it's counted. If it has a slash in its name, that holds whatever it follows.
- An accent in my name never changes my pass's flights or dates, whether the name is padded by characters or by bytes. The one exception is a barcode that breaks the standard, since characters win if its flights can be read both ways.

**In a wallet**
- As today moves on, my pass's dates never change, and once it's hidden it never comes back, unless I scan it again.
- A pass with a next flight is always visible, and never listed below one whose next flight is later or that has none.
- Every readable line is in exactly one row, and shuffling the lines changes nothing but line numbers and the order of ties.
- `--keep` never changes my pass's dates, and a larger one never hides a pass that a smaller one shows.
- If my pass is dated truly and isn't uncertain, each of its flights is named on the UTC day that it leaves.

**What's printed**
- A row says just what was decided about my pass, and an undated one gives a true reason.
- My name and booking code are never printed.

## Other rules
- A line ends in LF or CR LF. Blank lines are skipped, but count in line numbers.
- A barcode has 1 to 9 flights. A bad airport, flight day or size of a flight's own section is damage, and so is stray text after the last flight. The signature isn't checked.
- If a line holds a second barcode and the first can't be read, the message gives the first one's fault.
- An issue date can't be read if it isn't a digit and a day from 001 to 366, if the first flight's section doesn't begin with `>`, or if the inner size that leads to it isn't two hex digits or runs past the end that the section's own size gives.
- An airport may be listed only once, and its offset is from -12:00 to +14:00.
- Dates run from the year 0 to 9999, and a reading that leaves those years isn't plausible.
- A sweep judges each scan date afresh, so a pass with no issue date can be listed for each year in the range. It exits with 0 whether or not it lists any.
- A wallet's line may have no spaces around its saved date. A bad saved date is the fault given, whatever follows it. A date and a comma with nothing after them is a barcode that's cut short, and not a blank line.
- A damaged line of a wallet has no part in any pass's dates.
- The number after `--keep` may have a sign or leading zeros, so +7 and 007 are both 7.
