// Runs a range of scan dates through the old version and the new one.
import time { Date }
import ./airports { Offsets }
import ./barcode { Pass }
import ./old_app { OldApp }
import ./verdict { Verdict }

// The old function hides a pass, having put its last flight on old_date, and the new one shows it.
pub data Mistake { old_date: Date, correction: Verdict }

// Scan dates in a row that have the same mistake. Both ends are included.
pub data Span { from: Date, to: Date, mistake: Mistake }

pub fn wrongly_hidden(pass: Pass, offsets: Offsets, from: Date, to: Date) -> List<Span> {
  var spans = List<Span>()
  for scanned in from.through(to) {
    mistake = mistake_on(pass, offsets, scanned) else continue
    if spans.last() is some(last) and last.mistake == mistake and last.to.plus_days(1) == scanned {
      spans[spans.size - 1].to = scanned
    } else {
      spans.push(Span { from: scanned, to: scanned, mistake })
    }
  }

  spans
}

fn mistake_on(pass: Pass, offsets: Offsets, scanned: Date) -> Mistake? {
  last_flight = pass.flights[pass.flights.size - 1]
  guess = OldApp.guess(u16(last_flight.day), scanned.start_of_day())
  if not guess.is_hidden { return none }
  correction = verdict.resolve(pass, offsets, scanned)
  if not correction.is_visible() { return none }

  // Nobody can scan a pass that doesn't exist yet.
  if correction is :undated(:issued_after_scan) { return none }
  Mistake { old_date: time.date(guess.flight), correction }
}
