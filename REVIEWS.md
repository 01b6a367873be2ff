# Reviews

## 2027-01-09, at dacf38d
**No bug found.**

### What I tried
- **An independent model,** written from README.md, agreed with the built program on 45,000 passes for `resolve`, 75,000 wallet lines and 750 sweeps of 500 days. They had up to nine flights and offsets from -12:00 to +14:00, and lay at the edges of 2 and 270 days, New Year, leap days and 2100. `--keep` was 0, 1, 2, 30 or 365.
- **Text:** trimmed and padded lines, CR LF, a byte-order mark, names with commas, quotes or no slash, fields that begin like a barcode, two barcodes on a line, the same file twice, a file cut short, and the program's own output as its input.
- **Files and options:** about 25 odd airport tables, passes given as the airports (no name is printed), links, pipes, a folder, a full disk, closed output, other time zones, the years 0 and 9999, and odd values for `--keep` and the dates.
- **Size:** a wallet of 200,000 nine-flight lines took 3.2 s and 1.2 GB, and a 50 MB line 0.6 s. Sweeping 10,000 passes over a year took 12 s.

I had no barcode from a real airline.

### For the owner to decide
Each of these follows the written rules, so none counts as a bug, but each could hurt a user. I saw them all, with samples/airports.csv. A pass is for LHR-JFK with no issue date, unless it says otherwise.

**Still open**
1. **`--keep 0` departs from its ticket for airports behind UTC.** On 2027-03-11, a JFK-LHR pass for March 10 is still `current`, and is listed as the next flight. The ticket's count would hide it, but that would hide an evening flight before it leaves. This is the open question in NOTES.md, and I'd keep it as it is.
2. **`--keep 0` leaves no time for a delay.** A pass for March 10 is hidden from midnight in London, even if its 23:30 flight is still at the gate.
3. **A damaged second barcode can be lost without a word.** A signed barcode, a lone CR and the first 50 characters of another give one row, no message and exit code 0.
4. **A name with an accent costs the pass its row, if it's in UTF-8.** `MÜLLER/JANE`, padded to 20 characters, gives "an airport isn't three capital letters". In Latin-1 it's read. This matters if the app's scanner hands over UTF-8. Neither README.md nor NOTES.md says that fields are counted in bytes.

**Settled by earlier tickets,** and listed in case these examples change your mind. In 5 to 8, a pass that's still needed is hidden, and a sweep can't show it, since the new version is its judge.

5. **A wrong year in the issue date.** Day 010, scanned on 2027-01-09, is hidden as 2026-01-10 if its issue date is `6009`, and as 2020-01-10 if it's `0009`. An airline that always prints 0 for the year would have nearly all its passes hidden.
6. **Saved over 270 days early.** Day 272, scanned on 2027-01-01, is hidden as 2026-09-29. The old function shows it.
7. **A long trip that's saved that early, and again on the eve of the flight.** Days 272 and 107, saved on 2026-01-01 and 2026-09-28, are hidden in a wallet on 2026-09-29, the day of the first flight.
8. **A flight about a year after the issue date or the flight before.** Days 290 and 010, issued as `7009` and scanned on 2027-10-17, the day of the first flight, are hidden as 2026-10-17 and 2027-01-10.
9. **A second barcode with no slash in its name can lend its flight to the first.** This gives one row, `LHR-JFK DEL-DXB`, and exit code 0. And a sound pass is refused if its first section ends in `M1234567890     20K N/A`.

       M2DOE/JANE            EABC123 LHRJFKXY 0123 010Y012A0034 11B>600M1SUKARNO             EABC123 DELDXBXY 0123 020Y012A0034 100

10. **An uncertain pass never leaves a wallet.** Day 100, saved on 2026-12-20, is still shown on 2028-03-11 with `--keep 0`, when both its readings are long over.
11. **An issue date's year can be ten years out.** A pass issued as `8366`, on 2028-12-31, is listed by a sweep for most of 2026. One for day 010, issued as `7009` in 2027, is tomorrow's flight again if it's scanned on 2037-01-09.

## 2027-01-09, at 56d6b86
**One bug found,** which is rare. This review looked where the one above didn't.

### Bug: a sound pass is refused as two barcodes, though no slash is near
This is one pass, with every size right. It has the frequent flyer number `M1234567`, seven characters for the airline's own use, and a booking code that fills its seven places.

    M2DOE/JANE            EABCDEFGLHRDXBXY 0123 010Y012A0034 142>60B0WW7008BXY 2A12512345678900 XY XY M1234567         20KN0000000ABCDEFGDXBDELXY 0123 011Y012A0034 100

Give it to `resolve - --airports samples/airports.csv --scanned 2027-01-09`.

- **The right answer** is `1,LHR-DXB DXB-DEL,yes,current,2027-01-10 2027-01-11,` and exit code 0, which it gets if the number is `N1234567`. README.md says that a frequent flyer number isn't taken for a barcode, and its one exception needs a slash in the 23 characters before a later flight. There's none here. NOTES.md says that nothing in an extra section is damage, apart from a second barcode.
- **The program** prints no row, says "line 1: the line holds more than one barcode", and exits with 1. So do `sweep` and `wallet`. It also happens with six characters for the airline's use, but not with five, or with a six-letter booking code.
- **How often:** it refused 24 of 500,000 generated sound passes. With no seven-character booking codes or three-letter airlines, it still refused 3 of 1,000,000, which had random text for the airline's use. The generator favored fields that begin with M, so real passes should meet this less often.
- **The rules pull both ways.** NOTES.md also refuses a line if a readable barcode "begins anywhere in it". The text from `M1234567` to the end isn't readable alone, but it is without its last two characters. I count this as a bug because the line holds one pass, and the traveler loses it.

### What I tried
- **Full barcodes:** the 1,500,000 above, with up to four flights, every optional field, and signatures. Also every byte at every place in one barcode, all 17,576 airport codes, 14 other ways to write a saved date, and 18 airport tables, some with barcodes in them. No name was printed.
- **True trips:** 1,000,000 in a wallet, saved from 362 days early to 400 late, with up to 362 days between flights. Each wrong date falls under 6 or 8 above, or 13 or 14 below.
- **The C function's process:** killed, paused for 35 s, missing, and 40 sweeps at once. A killed one gave either the whole right answer or a message and exit code 101. Also the program behind a link, on the PATH, and with no environment.
- **Streams:** input a byte at a time, 200,000 lines with mixed LF and CR LF, non-blocking pipes, and a standard error that's slow, full or closed. No row was lost.

I had no barcode from a real airline either.

### For the owner to decide
These follow the written rules, and are numbered on from the list above, with the same airports and the same default pass.

12. **A connection after an overnight flight from America is never the next flight.** Take JFK-LHR on day 069 and LHR-DEL on day 070, saved on 2027-03-09. All through March 11, when the traveler changes planes in London, the wallet gives `JFK-LHR,2027-03-10` as next. On March 12 it gives none. The ticket's rule for "gone" asks for this, but it's an everyday trip, so I'd look at this one first.
13. **A return after exactly 271 days can be hidden on the day that the trip begins.** Take LHR-JFK on day 200 and JFK-LHR on day 105, saved on 2028-07-17, the eve of the first flight. It's hidden as 2027-07-19 and 2028-04-14, since 2028's leap day leaves only the year before's trip within 270 days. With day 104 or 106 it's shown. `resolve` does the same, and a sweep lists nothing. README.md's Limits warn only of gaps of 363 days or more.
14. **A used pass that's saved over 270 days late becomes a flight to come.** Day 090, flown on 2026-03-31 and saved on 2027-01-09 to claim miles, is `current` for 2027-03-31, and is the next flight. If it was also saved on 2026-03-30, the new scan turns it from hidden to uncertain for good. The Limits name only passes that are saved early.
15. **A wrong saved date is always believed.** If an app writes 1970-01-01 for a pass whose saved date it never kept, day 010 is hidden on 2027-01-09 as 1970-01-10, with no message. With the true issue date, `7009`, it's hidden as 1967-01-10.
16. **An undated pass never leaves a wallet,** as in 10. One from CDG, which the table lacks, saved on 2027-01-09, is still shown on 2030-01-09.
