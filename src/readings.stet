// Finds the plausible readings of a pass. A reading gives a date to each of its flights.
import time { Date, days_between }
import ./airports { Offset }
import ./calendar { DayOfYear, date_in_year }

// The furthest that a trip lies from its anchor, or a flight from the one before. It's under a
// year, so the first flight's year settles the rest.
const max_days_apart = 270

// Clocks differ by up to 26 hours, so a later event can have a date that's two days earlier.
pub const max_days_back = 2

// A flight's day number, and the offset of the airport that it leaves.
pub data Leg { day: DayOfYear, offset: Offset }

pub type Reading = List<Date>

// What a trip has to be near. A pass may be scanned long after its trip, but isn't issued then.
pub table Event | max_days_after_trip: Int {
  scan          | max_days_apart
  issue         | max_days_back
}

pub data Anchor { event: Event, date: Date }

// Lists the earliest first.
pub fn find(legs: [Leg], anchor: Anchor) -> List<Reading> {
  require legs.size > 0

  var found = List<Reading>()

  // The trip may end in the year before the anchor's, and pass a New Year between any two flights.
  for year in anchor.date.year - legs.size..anchor.date.year + 2 {
    dates = starting_in(year, legs) else continue
    if is_near(dates, anchor) and is_in_order(legs, dates) { found.push(dates) }
  }

  found
}

fn starting_in(year: Int, legs: [Leg]) -> Reading? {
  require legs.size > 0

  var dates: Reading = [try date_in_year(year, legs[0].day)]
  for at in 1..legs.size { dates.push(try following(dates[at - 1], legs[at].day)) }

  dates
}

// Flying east over the date line on January 1 leads back into the year before.
fn following(previous: Date, day: DayOfYear) -> Date? {
  for year in previous.year - 1..previous.year + 2 {
    date = date_in_year(year, day) else continue
    if -max_days_back <= days_between(previous, date) <= max_days_apart { return date }
  }

  none
}

fn is_near(dates: [Date], anchor: Anchor) -> Bool {
  require dates.size > 0

  days_between(anchor.date, dates[0]) <= max_days_apart
    and days_between(dates[dates.size - 1], anchor.date) <= anchor.event.max_days_after_trip
}

const minutes_per_day = 24 * 60

// A flight may leave at any time on its local day, so that day has to end after every earlier
// flight's begins. Comparing neighbors alone would let a trip creep backward.
fn is_in_order(legs: [Leg], dates: [Date]) -> Bool {
  require legs.size == dates.size

  var latest_start = Int.min_value()
  for at, leg in legs {
    start = dates[at].day_number() * minutes_per_day - leg.offset
    if start + minutes_per_day <= latest_start { return false }
    latest_start = max(latest_start, start)
  }

  true
}
