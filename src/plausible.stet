// What makes a reading plausible, and how a pass's readings compare. The claims judge readings.stet
// and verdict.stet by these definitions, which share none of their code or constants.
import time { Date }
import ./airports { Offsets }
import ./barcode { Flight, IssueDate, Pass }
import ./calendar
import ./readings { Anchor, Leg, Reading }

pub spec fn is_reading(dates: [Date], pass: Pass, offsets: Offsets, scanned: Date) -> Bool {
  has_offsets(pass.flights, offsets) and any anchor: Anchor {
    is_anchor(anchor, pass.issued, scanned)
      and is_plausible(dates, with_offsets(pass.flights, offsets), anchor)
  }
}

pub spec fn has_offsets(flights: [Flight], offsets: Offsets) -> Bool {
  every flight in flights { offsets.has(flight.origin) }
}

// This means something only if has_offsets holds.
pub spec fn with_offsets(flights: [Flight], offsets: Offsets) -> [Leg] {
  flights.map(flight => Leg { day: flight.day, offset: offsets.get(flight.origin) else 0 })
}

// The issue date if the barcode has one, and otherwise the scan date.
pub spec fn is_anchor(anchor: Anchor, issue_date: IssueDate?, scanned: Date) -> Bool {
  issued = issue_date else return anchor.event is :scan and anchor.date == scanned
  anchor.event is :issue
    and is_issue_date(anchor.date, issued, scanned)
    and anchor.date.day_number() <= scanned.day_number() + 2
}

pub spec fn is_issue_date(date: Date, issued: IssueDate, scanned: Date) -> Bool {
  date.year % 10 == issued.year_digit
    and date.day_of_year() == issued.day
    and scanned.year - 8 <= date.year <= scanned.year + 1
}

// The pass doesn't exist yet on the scan date, in any time zone.
pub spec fn is_issued_later(issue_date: IssueDate?, scanned: Date) -> Bool {
  issue_date is some(issued) and any date: Date {
    is_issue_date(date, issued, scanned) and date.day_number() > scanned.day_number() + 2
  }
}

// The barcode gives an issue date that isn't on the calendar, such as day 366 of 2026.
pub spec fn is_impossible(issue_date: IssueDate?, scanned: Date) -> Bool {
  issue_date is some(issued) and every date: Date { not is_issue_date(date, issued, scanned) }
}

pub spec fn is_plausible(dates: [Date], legs: [Leg], anchor: Anchor) -> Bool {
  is_one_trip(dates, legs) and runs_in_order(dates, legs) and lies_near(dates, anchor)
}

// Each date has its flight's day number, and follows within 270 days of the one before.
pub spec fn is_one_trip(dates: [Date], legs: [Leg]) -> Bool {
  dates.size == legs.size
    and every at in 0..dates.size { dates[at].day_of_year() == legs[at].day }
    and every at in 1..dates.size { dates[at].day_number() - dates[at - 1].day_number() <= 270 }
}

// When a date begins at an airport, in minutes of UTC. It ends 1440 later.
pub spec fn midnight(date: Date, offset: Int) -> Int { date.day_number() * 1440 - offset }

// No flight's day is over by the time that an earlier flight's begins.
pub spec fn runs_in_order(dates: [Date], legs: [Leg]) -> Bool {
  dates.size == legs.size and every later in 0..dates.size {
    every earlier in 0..later {
      midnight(dates[earlier], legs[earlier].offset)
        < midnight(dates[later], legs[later].offset) + 1440
    }
  }
}

pub spec fn lies_near(dates: [Date], anchor: Anchor) -> Bool {
  days_before = if anchor.event is :issue { 2 } else { 270 }
  dates.size > 0
    and dates[0].day_number() <= anchor.date.day_number() + 270
    and dates[dates.size - 1].day_number() >= anchor.date.day_number() - days_before
}

pub spec fn are_earliest_first(found: [Reading]) -> Bool {
  every dates in found { dates.size > 0 } and every later in 0..found.size {
    every earlier in 0..later {
      found[earlier][0].day_number() < found[later][0].day_number()
    }
  }
}

// Two readings of the same flights are the same throughout, or else at least a year apart
// throughout.
pub proof fn readings_are_a_year_apart(one: [Date], other: [Date], legs: [Leg], at: Int) {
  require is_one_trip(one, legs), runs_in_order(one, legs), 0 <= at < legs.size
  require is_one_trip(other, legs), runs_in_order(other, legs)
  claim if one[0] == other[0] { one[at] == other[at] }
  claim if one[0].day_number() < other[0].day_number() {
    one[at].day_number() + 365 <= other[at].day_number()
  }

  calendar.day_recurs_yearly(one[at], other[at])
  if at > 0 { readings_are_a_year_apart(one, other, legs, at - 1) }
}
