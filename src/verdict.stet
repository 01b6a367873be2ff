// The new version: dates a pass, and decides whether it's shown.
import time { Date, days_between }
import ./airports { Offsets }
import ./barcode { Airport, Flight, IssueDate, Pass }
import ./calendar { date_in_year }
import ./readings { Anchor, Leg, Reading }

pub type Verdict = current(Reading) | expired(Reading) | uncertain(List<Reading>) | undated(Reason)

pub type Reason = no_offset(Airport) | no_such_issue_date | issued_after_scan | no_plausible_dates

// Two days outlast a long flight, in whatever time zone the pass is scanned.
const days_kept = 2

pub fn Verdict.is_visible(self) -> Bool {
  match self {
    :current(_) | :uncertain(_) | :undated(_) => true
    :expired(_) => false
  }
}

pub fn resolve(pass: Pass, offsets: Offsets, scanned: Date) -> Verdict {
  // The issue date comes first, since a sweep skips a pass that isn't issued, whatever else it
  // lacks.
  anchor = anchor_of(pass.issued, scanned) catch reason { return :undated(reason) }
  legs = legs_of(pass.flights, offsets) catch reason { return :undated(reason) }
  weigh(legs, anchor, scanned)
}

fn legs_of(flights: [Flight], offsets: Offsets) -> List<Leg> {
  var legs = List<Leg>()
  for flight in flights {
    offset = offsets.get(flight.origin) else fail Reason.no_offset(flight.origin)
    legs.push(Leg { day: flight.day, offset })
  }

  legs
}

fn anchor_of(issue_date: IssueDate?, scanned: Date) -> Anchor {
  issued = issue_date else return Anchor { event: :scan, date: scanned }

  // Next year counts, since it may have begun where the pass was issued. And if the phone's clock
  // is slow, a new pass mustn't be taken for one that's ten years old.
  next_year = scanned.year + 1
  year = next_year - (next_year - issued.year_digit).floor_mod(10)
  date = date_in_year(year, issued.day) else fail Reason.no_such_issue_date
  if days_between(scanned, date) > readings.max_days_back { fail Reason.issued_after_scan }
  Anchor { event: :issue, date }
}

fn weigh(legs: [Leg], anchor: Anchor, scanned: Date) -> Verdict {
  require legs.size > 0

  found = readings.find(legs, anchor)
  match found {
    [] => :undated(:no_plausible_dates)
    [dates] if days_between(dates[dates.size - 1], scanned) > days_kept => :expired(dates)
    [dates] => :current(dates)
    else => :uncertain(found)
  }
}
