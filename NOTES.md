# Notes

## Open questions
- **Which count should win when a barcode's flights can be read both ways?** The ticket says characters, so I follow that. But rule 16 then fails for a name that's padded by bytes, if its flights can also be read out of place. `M1MÜLLER/JANE        EABC123 LHRJFKXYZ0123 0101012A0034 103E` gives HRJ-FKX. That takes a barcode that breaks the standard, as this one does with a digit for its cabin. Preferring bytes would instead break line 5 of the ticket's fourth case.

## Rules that always hold
1. Day 366 is never placed in a year that lacks it, and every date has the day number that's in the barcode.
2. My flights are dated in the order that I fly them, once the airports' offsets are applied.
3. If my pass has two plausible readings, it stays visible and is marked uncertain.
4. My pass is hidden only if it has just one plausible reading, and that trip is over. A pass that can't be dated stays visible.
5. A sweep lists every scan date on which the old function would wrongly hide my pass, and no other.
6. A printed row says just what was decided about my pass, and an undated one gives a true reason.
7. Trimming a readable barcode's trailing spaces never changes its rows.
8. A pass whose issue date can't be read gets just the answer that it would get with none.
9. A readable barcode that follows a whole one on a line is never dropped in silence, whatever its name. If it has a slash in its name, that holds whatever it follows.
10. In a wallet, as today moves on, my pass's dates never change, and once it's hidden it never comes back, unless I scan it again.
11. A pass with a next flight is always visible, and never listed below one whose next flight is later or that has none.
12. Every readable line of a wallet is in exactly one row, and shuffling the lines changes nothing but line numbers and the order of ties.
13. A larger `--keep` never hides a pass that a smaller one shows.
14. `--keep` never changes my pass's dates.
15. If my pass is dated truly and isn't uncertain, a wallet names each of its flights on the UTC day that it leaves.
16. An accent in my name never changes my pass's flights or dates, whether the name is padded by characters or by bytes. The open question has the one exception.

In a wallet, a pass's plausible readings are those that all its lines share, leaving aside lines that have none. If they share none, it has every reading that any of them has.

## Other rules
- The limit of "plausible" is 270 days: the furthest that a trip lies from its scan or issue date, and a flight from the one before.
- A readable issue date is always believed, even if the airline printed the wrong year, or the scan date alone would suggest another.
- An issue date that can't be read counts as absent, with no message and no effect on the exit code. It can't be read if it isn't a digit and a day from 001 to 366, if the first flight's section doesn't begin with `>`, or if the inner size that leads to it isn't two hex digits or runs past the end that the section's own size gives.
- A pass is undated if its issue date is day 366 of a year that lacks it, or is more than two days after the scan date.
- A pass is undated if any flight leaves an airport that has no offset. The last destination needs none. If its issue date is at fault too, that's the reason given.
- The new version is the judge of "wrongly hidden": a pass is wrongly hidden if the old function hides it and the new version shows it.
- The old function goes by the last flight, and keeps a pass for two days after it. `resolve` and `sweep` keep those two days, so that a sweep shows only mistakes about the year. A wallet keeps a pass for `--keep` days, from 0 to 365, and for two unless that's given.
- A sweep is fast enough as it is, asking the old function about each pass on each scan date.
- A sweep lists uncertain and undated passes too, but skips scan dates more than two days before the issue date. It exits with 0 whether or not it lists any.
- A sweep judges each scan date afresh, so a pass with no issue date can be listed for each year in the range.
- A barcode has 1 to 9 flights. A bad airport, flight day or size of a flight's own section is damage, and so is stray text after the last flight. Nothing that an extra section holds is, apart from a second barcode. The signature isn't checked.
- If a line ends inside the last flight's extra section, after the two digits of its size, the missing characters are read as spaces. An issue date that's there in full is still used. A line that ends any earlier is cut short.
- A line ends in LF or CR LF. If it holds a second barcode and the first can't be read, the message gives the first one's fault.
- A readable barcode that follows a whole one always counts as a second, by rule 9. That holds even with no slash in its name, where the whole line can be read with the first name counted in characters and a last flight that begins later.
- Blank lines are skipped, but count in line numbers. Passengers' names and booking codes are never printed.
- Each airport has one offset, whatever the season, and may be listed only once. An offset is written like +05:30, from -12:00 to +14:00.
- Dates run from the year 0 to 9999, and a reading that leaves those years isn't plausible.
- A wallet's line begins with exactly YYYY-MM-DD and a comma, with no spaces around them. If it doesn't, that's the fault given, whatever follows. A date and a comma with nothing after them is a barcode that's cut short, and not a blank line.
- Only trailing spaces are ignored when a wallet compares barcodes. A trailing tab, another seat or another signature makes a separate pass.
- A line that's saved after today counts like any other. A damaged line has no part in any pass's dates.
- The number after `--keep` may have a sign or leading zeros, so +7 and 007 are both 7.
