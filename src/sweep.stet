// Runs a range of scan dates through the old version and the new one.
import time { Date, days_between }
import ./airports { Offsets }
import ./barcode { Pass }
import ./old_app { Guess, OldApp }
import ./plausible { is_issued_later }
import ./verdict { Verdict }

// The old function hides a pass, having put its last flight on old_date, and the new one shows it.
pub data Mistake { old_date: Date, correction: Verdict }

// Scan dates in a row that have the same mistake. Both ends are included.
pub data Span { from: Date, to: Date, mistake: Mistake }

// The claims hold whatever the old function answers.
pub fn wrongly_hidden(pass: Pass, offsets: Offsets, from: Date, to: Date) -> List<Span> {
  // It asks about the last flight, once for each scan date.
  claim before OldApp.guess(day, _) { day == pass.flights[pass.flights.size - 1].day }
  claim OldApp.guess.calls.size == max(days_between(from, to) + 1, 0)

  // A scan date is listed, with its mistake, if and only if the answer for it was one.
  claim every scanned: Date {
    if is_within(scanned, from, to) {
      any OldApp.guess(_, now) returned guess {
        now == scanned.start_of_day()
          and listed_on(result, scanned) == mistake_in(guess, pass, offsets, scanned)
      }
    }
  }

  claim every span in result {
    is_within(span.from, from, to) and is_within(span.to, from, to)
  }

  claim are_in_order(result)

  var spans = List<Span>()
  for at, scanned in from.through(to) {
    invariant OldApp.guess.calls.size == at and are_in_order(spans)
    invariant every span in spans {
      days_between(from, span.from) >= 0 and days_between(from, span.to) < at
    }

    invariant every earlier: Date {
      if 0 <= days_between(from, earlier) < at {
        any OldApp.guess(_, now) returned guess {
          now == earlier.start_of_day()
            and listed_on(spans, earlier) == mistake_in(guess, pass, offsets, earlier)
        }
      }
    }

    record(edit spans, scanned, mistake_on(pass, offsets, scanned))
  }

  spans
}

fn record(edit spans: List<Span>, scanned: Date, take found: Mistake?) {
  proved require are_in_order(spans), every span in spans { days_between(span.to, scanned) > 0 }
  claim are_in_order(spans)
  claim listed_on(spans, scanned) == old found
  claim every other: Date {
    if other != scanned { listed_on(spans, other) == listed_on(old spans, other) }
  }

  mistake = found else return
  if spans.last() is some(last) and last.mistake == mistake and last.to.plus_days(1) == scanned {
    spans[spans.size - 1].to = scanned
  } else {
    spans.push(Span { from: scanned, to: scanned, mistake })
  }
}

fn mistake_on(pass: Pass, offsets: Offsets, scanned: Date) -> Mistake? {
  claim any OldApp.guess(_, now) returned guess {
    now == scanned.start_of_day() and result == mistake_in(guess, pass, offsets, scanned)
  }

  last_flight = pass.flights[pass.flights.size - 1]
  guess = OldApp.guess(u16(last_flight.day), scanned.start_of_day())
  if not guess.is_hidden { return none }
  correction = verdict.resolve(pass, offsets, scanned)
  if not correction.is_visible() { return none }

  // Nobody can scan a pass that doesn't exist yet.
  if correction is :undated(:issued_after_scan) { return none }
  Mistake { old_date: time.date(guess.flight), correction }
}

// A guess is a mistake if it hides a pass that exists by then, and that the new version shows.
pub spec fn mistake_in(guess: Guess, pass: Pass, offsets: Offsets, scanned: Date) -> Mistake? {
  correction = verdict.resolve(pass, offsets, scanned)
  is_shown = correction is not :expired(_) and not is_issued_later(pass.issued, scanned)
  if guess.is_hidden and is_shown {
    Mistake { old_date: time.date(guess.flight), correction }
  } else {
    none
  }
}

// The mistake of the span that includes a scan date.
spec fn listed_on(spans: [Span], scanned: Date) -> Mistake? {
  claim if every span in spans { not is_within(scanned, span.from, span.to) } { result is none }

  last = try spans.last()
  if is_within(scanned, last.from, last.to) { return last.mistake }
  listed_on(spans[..spans.size - 1], scanned)
}

// Each span begins after the one before has ended, and no two could be joined into one.
spec fn are_in_order(spans: [Span]) -> Bool {
  every span in spans { days_between(span.from, span.to) >= 0 } and every at in 1..spans.size {
    days = days_between(spans[at - 1].to, spans[at].from)
    days > 1 or days == 1 and spans[at].mistake != spans[at - 1].mistake
  }
}

spec fn is_within(date: Date, first: Date, last: Date) -> Bool {
  first.day_number() <= date.day_number() <= last.day_number()
}
