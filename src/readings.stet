// Finds the plausible readings of a pass. A reading gives a date to each of its flights.
import time { Date, days_between }
import ./airports { Offset }
import ./calendar { DayOfYear, date_in_year, minutes_per_day }
import ./plausible { is_one_trip, is_plausible, lies_near, midnight, runs_in_order }

// The furthest that a trip lies from its anchor, or a flight from the one before. It's under a
// year, so the first flight's year settles the rest.
const max_days_apart = 270

// Clocks differ by up to 26 hours, so a later event can have a date that's two days earlier.
pub const max_days_back = 2

// A flight's day number, and the offset of the airport that it leaves.
pub data Leg { day: DayOfYear, offset: Offset }

pub type Reading = List<Date>

// What a trip has to be near. A pass may be scanned long after its trip, but isn't issued then.
pub table Event | max_days_after_trip: Int {
  scan          | max_days_apart
  issue         | max_days_back
}

pub data Anchor { event: Event, date: Date }

// Lists the earliest first.
pub fn find(legs: [Leg], anchor: Anchor) -> List<Reading> {
  require legs.size > 0
  claim every dates in result { is_plausible(dates, legs, anchor) }
  claim every dates: Reading {
    if is_plausible(dates, legs, anchor) { result.has(dates) }
  }

  claim every at in 1..result.size { result[at - 1][0].year < result[at][0].year }

  var found = List<Reading>()

  // The trip may end in the year before the anchor's, and pass a New Year between any two flights.
  prove every trip: Reading {
    if is_plausible(trip, legs, anchor) { -legs.size <= trip[0].year - anchor.date.year <= 1 }
  } by {
    first_year_is_near(trip, legs, anchor)
  }

  for year in anchor.date.year - legs.size..anchor.date.year + 2 {
    invariant every trip in found { is_plausible(trip, legs, anchor) and trip[0].year < year }
    invariant every trip: Reading {
      if is_plausible(trip, legs, anchor) and trip[0].year < year { found.has(trip) }
    }

    dates = starting_in(year, legs) else continue
    if is_near(dates, anchor) and is_in_order(legs, dates) { found.push(dates) }
  }

  found
}

fn starting_in(year: Int, legs: [Leg]) -> Reading? {
  require legs.size > 0
  claim if result is some(dates) { is_one_trip(dates, legs) and dates[0].year == year }
  claim every trip: Reading {
    if is_one_trip(trip, legs) and runs_in_order(trip, legs) and trip[0].year == year {
      result == trip
    }
  }

  var dates: Reading = [try date_in_year(year, legs[0].day)]
  for at in 1..legs.size {
    invariant dates.size == at and dates[0].year == year and is_one_trip(dates, legs[..at])
    invariant every trip: Reading {
      if is_one_trip(trip, legs) and runs_in_order(trip, legs) and trip[0].year == year {
        dates == trip[..at]
      }
    }

    dates.push(try following(dates[at - 1], legs[at].day))
  }

  dates
}

// Flying east over the date line on January 1 leads back into the year before.
fn following(previous: Date, day: DayOfYear) -> Date? {
  claim if result is some(date) { can_follow(date, previous, day) }
  claim every date: Date {
    if can_follow(date, previous, day) { result == date }
  }

  // Only these three years can hold a date that fits.
  prove every other: Date {
    if can_follow(other, previous, day) { -1 <= other.year - previous.year <= 1 }
  }

  for year in previous.year - 1..previous.year + 2 {
    // The years that were tried had none.
    invariant every other: Date {
      if can_follow(other, previous, day) { other.year >= year }
    }

    date = date_in_year(year, day) else continue
    if -max_days_back <= days_between(previous, date) <= max_days_apart {
      // A day number comes round only once a year, so the first date that fits is the only one.
      prove every other: Date {
        if can_follow(other, previous, day) { other == date }
      } by {
        // Any other would be at least 365 days from this one.
        calendar.day_recurs_yearly(date, other)
      }

      return date
    }
  }

  none
}

fn is_near(dates: [Date], anchor: Anchor) -> Bool {
  require dates.size > 0
  claim result == lies_near(dates, anchor)

  days_between(anchor.date, dates[0]) <= max_days_apart
    and days_between(dates[dates.size - 1], anchor.date) <= anchor.event.max_days_after_trip
}

// A flight may leave at any time on its local day, so that day has to end after every earlier
// flight's begins. Comparing neighbors alone would let a trip creep backward.
fn is_in_order(legs: [Leg], dates: [Date]) -> Bool {
  require legs.size == dates.size
  claim result == runs_in_order(dates, legs)

  var latest_start = Int.min_value()
  for at, leg in legs {
    invariant every i in 0..at { midnight(dates[i], legs[i].offset) <= latest_start }
    invariant latest_start == Int.min_value()
      or any i in 0..at { midnight(dates[i], legs[i].offset) == latest_start }

    start = dates[at].day_number() * minutes_per_day - leg.offset
    if start + minutes_per_day <= latest_start { return false }
    latest_start = max(latest_start, start)
  }

  true
}

spec fn can_follow(date: Date, previous: Date, day: Int) -> Bool {
  date.day_of_year() == day and -2 <= date.day_number() - previous.day_number() <= 270
}

proof fn first_year_is_near(dates: [Date], legs: [Leg], anchor: Anchor) {
  require is_plausible(dates, legs, anchor)
  claim -legs.size <= dates[0].year - anchor.date.year <= 1

  calendar.years_are_near(anchor.date, dates[0])
  calendar.years_are_near(dates[dates.size - 1], anchor.date)
  one_new_year_a_flight(dates, legs, dates.size - 1)
}

proof fn one_new_year_a_flight(dates: [Date], legs: [Leg], at: Int) {
  require is_one_trip(dates, legs), 0 <= at < dates.size
  claim dates[at].year <= dates[0].year + at

  if at > 0 {
    one_new_year_a_flight(dates, legs, at - 1)
    calendar.years_are_near(dates[at - 1], dates[at])
  }
}
