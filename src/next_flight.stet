// Finds the flight that a pass is needed for next.
import time { Date }
import ./airports { Offsets }
import ./barcode { Flight }
import ./readings { Reading, minutes_per_day }
import ./wallet_rules { is_gone, is_next, is_soonest }

// `at` is the flight's position in the barcode.
pub data NextFlight { at: Size, date: Date }

// Each reading has its own next flight. This is the earliest, and on a tie the first in the
// barcode.
pub fn find(flights: [Flight], found: [Reading], offsets: Offsets, today: Date) -> NextFlight? {
  claim is_soonest(result, flights, found, offsets, today)

  found
    .filter_map(dates => in_reading(flights, dates, offsets, today))
    .min_by(next => (next.date.day_number(), next.at))
}

// A flight is gone once any later one is, so this looks back from the end of the trip.
pub fn in_reading(flights: [Flight], dates: [Date], offsets: Offsets, today: Date) -> NextFlight? {
  require dates.size == flights.size
  claim if result is some(next) {
    is_next(next.at, dates, flights, offsets, today) and next.date == dates[next.at]
  }

  claim if result is none {
    every at in 0..dates.size { is_gone(at, dates, flights, offsets, today) }
  }

  var at = dates.size
  while at > 0 and not has_ended(flights[at - 1], dates[at - 1], offsets, today) { at -= 1 }
  NextFlight { at, date: try dates.get(at) }
}

// Whether the flight's date has ended at its origin, by the start of today in UTC.
fn has_ended(flight: Flight, date: Date, offsets: Offsets, today: Date) -> Bool {
  offset = offsets.get(flight.origin) else panic("a pass with a reading has its origins' offsets")
  (date.day_number() + 1) * minutes_per_day - offset <= today.day_number() * minutes_per_day
}
