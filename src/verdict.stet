// The new version: dates a pass, and decides whether it's shown.
import time { Date, days_between }
import ./airports { Offsets }
import ./barcode { Airport, Flight, IssueDate, Pass }
import ./calendar { date_in_year }
import ./plausible {
  are_earliest_first, has_offsets, is_anchor, is_impossible, is_issued_later, is_plausible,
  is_reading, with_offsets,
}
import ./readings { Anchor, Leg, Reading }

pub type Verdict = current(Reading) | expired(Reading) | uncertain(List<Reading>) | undated(Reason)

pub type Reason = no_offset(Airport) | no_such_issue_date | issued_after_scan | no_plausible_dates

// How long a pass is shown after its last flight.
pub type DaysKept = Int where 0 <= it <= 365

// Two days outlast a long flight, in whatever time zone the pass is scanned.
pub const usual_days_kept = 2

pub fn Verdict.is_visible(self) -> Bool {
  claim result == (self is not :expired(_))

  match self {
    :current(_) | :uncertain(_) | :undated(_) => true
    :expired(_) => false
  }
}

pub spec fn Verdict.offers(self, dates: Reading) -> Bool {
  match self {
    :current(only) | :expired(only) => dates == only
    :uncertain(found) => found.has(dates)
    :undated(_) => false
  }
}

pub fn Verdict.readings(self) -> List<Reading> {
  claim every dates: Reading { result.has(dates) == @offers(dates) }

  match self {
    :current(only) | :expired(only) => [only]
    :uncertain(found) => found
    :undated(_) => []
  }
}

pub fn resolve(pass: Pass, offsets: Offsets, scanned: Date) -> Verdict {
  claim never panics

  // It offers every plausible reading, and no other.
  claim every dates: Reading {
    result.offers(dates) == is_reading(dates, pass, offsets, scanned)
  }

  claim if result is :uncertain(found) { found.size >= 2 and found[0] != found[1] }
  claim if result is :uncertain(found) { are_earliest_first(found) }

  // With just one, the pass is kept until two days after its last flight.
  claim if result is :current(dates) { days_between(dates[dates.size - 1], scanned) <= 2 }
  claim if result is :expired(dates) { days_between(dates[dates.size - 1], scanned) > 2 }

  // With none, it gives the first of these reasons that's true, and otherwise :no_plausible_dates.
  spec is_too_early = is_issued_later(pass.issued, scanned)
  spec has_bad_issue_date = is_impossible(pass.issued, scanned)
  claim (result is :undated(:issued_after_scan)) == is_too_early
  claim (result is :undated(:no_such_issue_date)) == has_bad_issue_date
  claim (result is :undated(:no_offset(_)))
    == not (is_too_early or has_bad_issue_date or has_offsets(pass.flights, offsets))
  claim if result is :undated(:no_offset(airport)) {
    not offsets.has(airport) and any flight in pass.flights { flight.origin == airport }
  }

  // The issue date comes first, since a sweep skips a pass that isn't issued, whatever else it
  // lacks.
  anchor = anchor_of(pass.issued, scanned) catch reason { return :undated(reason) }
  legs = legs_of(pass.flights, offsets) catch reason { return :undated(reason) }
  weigh(legs, anchor, scanned)
}

fn legs_of(flights: [Flight], offsets: Offsets) -> List<Leg> {
  claim succeeds == has_offsets(flights, offsets)
  claim if succeeds { result == with_offsets(flights, offsets) }
  claim if fails reason {
    reason is :no_offset(airport)
      and not offsets.has(airport)
      and any flight in flights { flight.origin == airport }
  }

  var legs = List<Leg>()
  for flight in flights {
    offset = offsets.get(flight.origin) else fail Reason.no_offset(flight.origin)
    legs.push(Leg { day: flight.day, offset })
  }

  legs
}

fn anchor_of(issue_date: IssueDate?, scanned: Date) -> Anchor {
  claim every anchor: Anchor {
    is_anchor(anchor, issue_date, scanned) == (succeeds and result == anchor)
  }

  claim (fails :issued_after_scan) == is_issued_later(issue_date, scanned)
  claim (fails :no_such_issue_date) == is_impossible(issue_date, scanned)

  issued = issue_date else return Anchor { event: :scan, date: scanned }

  // Next year counts, since it may have begun where the pass was issued. And if the phone's clock
  // is slow, a new pass mustn't be taken for one that's ten years old.
  next_year = scanned.year + 1
  year = next_year - (next_year - issued.year_digit).floor_mod(10)
  date = date_in_year(year, issued.day) else fail Reason.no_such_issue_date
  if days_between(scanned, date) > readings.max_days_back { fail Reason.issued_after_scan }
  Anchor { event: :issue, date }
}

fn weigh(legs: [Leg], anchor: Anchor, scanned: Date) -> Verdict {
  require legs.size > 0
  claim every dates: Reading { result.offers(dates) == is_plausible(dates, legs, anchor) }
  claim if result is :uncertain(found) { are_earliest_first(found) }

  // Two days after its date, a flight is gone in every time zone, so there's no next one to look
  // for.
  of_readings(readings.find(legs, anchor), scanned, usual_days_kept, has_next_flight: false)
}

// The verdict on a pass that has just these readings. This is the whole rule for hiding a pass: it
// has one reading, no next flight, and a last flight that's more than `keep` days ago. A wallet's
// today is in UTC, so yesterday's flight may be yet to leave an airport that's behind it.
pub fn of_readings(
  take found: List<Reading>,
  today: Date,
  keep: DaysKept,
  has_next_flight: Bool,
) -> Verdict {
  match found {
    [] => :undated(:no_plausible_dates)
    [dates] if not has_next_flight and days_between(dates[dates.size - 1], today) > keep =>
      :expired(dates)
    [dates] => :current(dates)
    else => :uncertain(found)
  }
}
