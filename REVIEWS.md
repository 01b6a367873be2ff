# Reviews

## 2027-01-09, at dacf38d
**No bug found.**

### What I tried
- **An independent model,** written from README.md, agreed with the built program on 45,000 passes for `resolve`, 75,000 wallet lines and 750 sweeps of 500 days. They had up to nine flights and offsets from -12:00 to +14:00, and lay at the edges of 2 and 270 days, New Year, leap days and 2100. `--keep` was 0, 1, 2, 30 or 365.
- **Text:** trimmed and padded lines, CR LF, a byte-order mark, names with commas, quotes or no slash, fields that begin like a barcode, two barcodes on a line, the same file twice, a file cut short, and the program's own output as its input.
- **Files and options:** about 25 odd airport tables, passes given as the airports (no name is printed), links, pipes, a folder, a full disk, closed output, other time zones, the years 0 and 9999, and odd values for `--keep` and the dates.
- **Size:** a wallet of 200,000 nine-flight lines took 3.2 s and 1.2 GB, and a 50 MB line 0.6 s. Sweeping 10,000 passes over a year took 12 s.

I had no barcode from a real airline.

### For the owner to decide
Each of these follows the written rules, so none counts as a bug, but each could hurt a user. I saw them all, with samples/airports.csv. A pass is for LHR-JFK with no issue date, unless it says otherwise.

**Still open**
1. **`--keep 0` departs from its ticket for airports behind UTC.** On 2027-03-11, a JFK-LHR pass for March 10 is still `current`, and is listed as the next flight. The ticket's count would hide it, but that would hide an evening flight before it leaves. This is the open question in NOTES.md, and I'd keep it as it is.
2. **`--keep 0` leaves no time for a delay.** A pass for March 10 is hidden from midnight in London, even if its 23:30 flight is still at the gate.
3. **A damaged second barcode can be lost without a word.** A signed barcode, a lone CR and the first 50 characters of another give one row, no message and exit code 0.
4. **A name with an accent costs the pass its row, if it's in UTF-8.** `MÜLLER/JANE`, padded to 20 characters, gives "an airport isn't three capital letters". In Latin-1 it's read. This matters if the app's scanner hands over UTF-8. Neither README.md nor NOTES.md says that fields are counted in bytes.

**Settled by earlier tickets,** and listed in case these examples change your mind. In 5 to 8, a pass that's still needed is hidden, and a sweep can't show it, since the new version is its judge.

5. **A wrong year in the issue date.** Day 010, scanned on 2027-01-09, is hidden as 2026-01-10 if its issue date is `6009`, and as 2020-01-10 if it's `0009`. An airline that always prints 0 for the year would have nearly all its passes hidden.
6. **Saved over 270 days early.** Day 272, scanned on 2027-01-01, is hidden as 2026-09-29. The old function shows it.
7. **A long trip that's saved that early, and again on the eve of the flight.** Days 272 and 107, saved on 2026-01-01 and 2026-09-28, are hidden in a wallet on 2026-09-29, the day of the first flight.
8. **A flight about a year after the issue date or the flight before.** Days 290 and 010, issued as `7009` and scanned on 2027-10-17, the day of the first flight, are hidden as 2026-10-17 and 2027-01-10.
9. **A second barcode with no slash in its name can lend its flight to the first.** This gives one row, `LHR-JFK DEL-DXB`, and exit code 0. And a sound pass is refused if its first section ends in `M1234567890     20K N/A`.

       M2DOE/JANE            EABC123 LHRJFKXY 0123 010Y012A0034 11B>600M1SUKARNO             EABC123 DELDXBXY 0123 020Y012A0034 100

10. **An uncertain pass never leaves a wallet.** Day 100, saved on 2026-12-20, is still shown on 2028-03-11 with `--keep 0`, when both its readings are long over.
11. **An issue date's year can be ten years out.** A pass issued as `8366`, on 2028-12-31, is listed by a sweep for most of 2026. One for day 010, issued as `7009` in 2027, is tomorrow's flight again if it's scanned on 2037-01-09.
