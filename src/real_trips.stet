// The other claims take plausible.stet on trust. These begin with a trip that really happens, and
// so would fail if those definitions left one out. Times are in minutes of UTC.
import time { Date }
import ./airports { Offset, Offsets }
import ./barcode { Pass }
import ./calendar
import ./plausible {
  is_anchor, is_one_trip, is_plausible, is_reading, readings_are_a_year_apart, runs_in_order,
  with_offsets,
}
import ./readings { Anchor, Leg, Reading }
import ./verdict { resolve }

const hour = 60
const day = 24 * hour

// Something that happens at one instant, in a place where the calendar shows this date.
pub data Occasion { time: Int, offset: Offset, date: Date }

// `issue` is when the pass was printed. It's none if the barcode doesn't say.
pub data Trip { departures: List<Occasion>, issue: Occasion?, scan: Occasion }

pub spec fn has_its_date(occasion: Occasion) -> Bool {
  0 <= occasion.time + occasion.offset - occasion.date.day_number() * day < day
}

pub spec fn Trip.dates(self) -> [Date] { @departures.map(departure => departure.date) }

// The pass is this trip's. It's issued at most 268 days before the first flight, and no later than
// the last. It's scanned after that, or with no issue date, at most 268 days early.
pub spec fn Trip.is_real(self, pass: Pass, offsets: Offsets) -> Bool {
  1 <= @departures.size <= 9
    and @departures.size == pass.flights.size
    and every at, departure in @departures {
      has_its_date(departure)
        and departure.date.day_of_year() == pass.flights[at].day
        and offsets.get(pass.flights[at].origin) == departure.offset
    }
    and every at in 1..@departures.size {
      0 <= @departures[at].time - @departures[at - 1].time <= 268 * day
    }
    and has_its_date(@scan)
    and @scan.time <= @end() + 22 * hour
    and match @issue {
      none => pass.issued is none and @start() - 268 * day <= @scan.time
      some(issue) => has_its_date(issue)
        and pass.issued is some(issued)
        and issued.year_digit == issue.date.year % 10
        and issued.day == issue.date.day_of_year()
        and @start() - 268 * day <= issue.time <= min(@scan.time, @end())
    }
}

spec fn Trip.anchor(self) -> Anchor {
  match @issue {
    none => Anchor { event: :scan, date: @scan.date }
    some(issue) => Anchor { event: :issue, date: issue.date }
  }
}

spec fn Trip.start(self) -> Int {
  require @departures.size > 0

  @departures[0].time
}

spec fn Trip.end(self) -> Int {
  require @departures.size > 0

  @departures[@departures.size - 1].time
}

pub proof fn a_real_trip_is_shown_with_its_true_dates(
  trip: Trip,
  pass: Pass,
  offsets: Offsets,
  dates: Reading,
) {
  require trip.is_real(pass, offsets), dates == trip.dates()

  claim resolve(pass, offsets, trip.scan.date).offers(dates)
  claim resolve(pass, offsets, trip.scan.date).is_visible()

  true_dates_are_a_reading(trip, pass, offsets, dates)
}

// Being visible isn't enough for the spec's own case, a January trip that's saved in December.
pub proof fn a_trip_that_is_soon_gets_just_its_true_dates(
  trip: Trip,
  pass: Pass,
  offsets: Offsets,
  dates: Reading,
) {
  require trip.is_real(pass, offsets), dates == trip.dates()
  require match trip.issue {
    none => trip.scan.time - 92 * day <= trip.start() and trip.end() <= trip.scan.time + 92 * day
    some(issue) => issue.time <= trip.start() and trip.end() <= issue.time + 360 * day
  }

  claim resolve(pass, offsets, trip.scan.date) == :current(dates)

  true_dates_are_a_reading(trip, pass, offsets, dates)
  prove every other: Reading {
    if is_reading(other, pass, offsets, trip.scan.date) { other == dates }
  } by {
    anchor_is_unique(other, pass, offsets, trip.scan.date, trip.anchor())
    near_reading_is_unique(dates, other, with_offsets(pass.flights, offsets), trip.anchor())
  }

  spec judged = resolve(pass, offsets, trip.scan.date)
  prove if judged is :uncertain(found) { judged.offers(found[0]) and judged.offers(found[1]) }
  prove judged is not :uncertain(_)
}

proof fn anchor_is_unique(
  dates: [Date],
  pass: Pass,
  offsets: Offsets,
  scanned: Date,
  anchor: Anchor,
) {
  require is_reading(dates, pass, offsets, scanned), is_anchor(anchor, pass.issued, scanned)
  claim is_plausible(dates, with_offsets(pass.flights, offsets), anchor)
}

// Another reading would be a year earlier or later, and so too far from the anchor.
proof fn near_reading_is_unique(dates: [Date], other: [Date], legs: [Leg], anchor: Anchor) {
  require is_plausible(dates, legs, anchor), is_plausible(other, legs, anchor)
  require anchor.date.day_number() - dates[0].day_number() <= 94
  require dates[dates.size - 1].day_number() - anchor.date.day_number()
    <= if anchor.event is :issue { 362 } else { 94 }
  claim other == dates

  readings_are_a_year_apart(other, dates, legs, dates.size - 1)
  prove every at in 0..dates.size { other[at] == dates[at] } by {
    readings_are_a_year_apart(dates, other, legs, at)
  }
}

proof fn true_dates_are_a_reading(trip: Trip, pass: Pass, offsets: Offsets, dates: Reading) {
  require trip.is_real(pass, offsets), dates == trip.dates()
  claim is_anchor(trip.anchor(), pass.issued, trip.scan.date)
  claim is_plausible(dates, with_offsets(pass.flights, offsets), trip.anchor())
  claim is_reading(dates, pass, offsets, trip.scan.date)

  legs = with_offsets(pass.flights, offsets)
  prove every later in 0..dates.size {
    every earlier in 0..=later {
      0
        <= trip.departures[later].time - trip.departures[earlier].time
        <= (later - earlier) * 268 * day
    }
  }

  prove is_one_trip(dates, legs)
  prove runs_in_order(dates, legs)

  // Nine flights take under seven years, so the issue date's last digit still finds its year.
  calendar.eight_years_at_most(trip.anchor().date, trip.scan.date)
}
