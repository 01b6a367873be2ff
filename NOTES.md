# Notes

## Open questions
- **Should a barcode with no slash in its name always be noticed on another's line?** It's missed in one place: where the first is cut off 23 characters before one of its later flights, so that the second's flights are read as the first's. A sound pass looks just like that if a field such as the frequent flyer number M1234 falls there, and I kept that pass's row.
- **What is plausible?** The spec doesn't say. I chose 270 days, about nine months, as the furthest that a trip lies from its scan or issue date, and a flight from the one before. It's generous because hiding a live pass is worse than showing a used one. But a pass with no issue date that's saved more than 270 days early is taken for the year before's, and may be hidden. So may any pass whose flight is 363 days or more after the one before or the issue date, since that can look like the same day or the two before. The old function shows some of these, such as day 272 scanned on 2027-01-01. Should they be uncertain instead? Many more ordinary passes would be too.
- **Should an issue date always be believed?** It is, so if an airline prints last year's digit, tomorrow's flight is dated a year ago and hidden. If it could be doubted, a pass that really is a year old would come back as uncertain.
- **Should a pass get a row if only its optional fields are damaged?** It's reported as damaged and gets none, as when its trailing spaces were trimmed, or its issue date has day 000 or no year digit. It could be dated from its flights alone, at the risk of trusting a bad scan.
- **What is "wrongly hidden"?** A barcode doesn't hold its true dates, so the new version is the judge: a pass is wrongly hidden if the old function hides it and the new version shows it. So a sweep never lists a pass that the new version hides too soon. And it can list one two or more calendar years before it was really issued, when it looks like an undated pass from ten years earlier.
- **What exactly does the app's function do?** Its source wasn't given, so legacy/ is written from the spec. I assumed that it goes by the last flight and keeps a pass for two days after it. The new version keeps those two days, so that a sweep shows only mistakes about the year.
- **Do offsets change with the season?** I assumed one offset for each airport. Offsets only settle the order of flights, where an hour seldom matters.

## Rules that always hold
1. Day 366 is never placed in a year that lacks it, and every date has the day number that's in the barcode.
2. My flights are dated in the order that I fly them, once the airports' offsets are applied.
3. If my pass has two plausible readings, it stays visible and is marked uncertain.
4. My pass is hidden only if it has just one plausible reading, and that trip is over. A pass that can't be dated stays visible.
5. A sweep lists every scan date on which the old function would wrongly hide my pass, and no other.
6. A printed row says just what was decided about my pass, and an undated one gives a true reason.

## Other rules
- An issue date is believed even if the scan date alone would suggest another year. One that's blank or 0000 counts as absent.
- A pass is undated if its issue date doesn't exist, or is more than two days after the scan date. But a day that no year has, such as 367, makes the barcode damaged.
- A pass is undated if any flight leaves an airport that has no offset. The last destination needs none. If its issue date is at fault too, that's the reason given.
- A sweep lists uncertain and undated passes too, but skips scan dates more than two days before the issue date. It exits with 0 whether or not it lists any.
- A sweep judges each scan date afresh, so a pass with no issue date can be listed for each year in the range.
- A barcode has 1 to 9 flights. It's damaged if it's shorter than it says, as it may be once trailing spaces are trimmed. Its signature isn't checked.
- A line ends in LF or CR LF. If a second readable barcode begins anywhere in it, even in an earlier flight's extra section, it's reported as damaged, and none of its passes gets a row. If the first barcode can't be read either, the message gives that fault.
- Blank lines are skipped, but count in line numbers. Passengers' names and booking codes are never printed.
- An offset is written like +05:30, from -12:00 to +14:00, and an airport may be listed only once.
- Dates run from the year 0 to 9999, and a reading that leaves those years isn't plausible.
