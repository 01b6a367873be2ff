// Finds the flight that a pass is needed for next, and the later ones that may leave today.
import time { Date }
import ./airports { Offsets }
import ./barcode { Flight }
import ./calendar { minutes_per_day }
import ./readings { Reading }
import ./wallet_rules { is_due, is_gone, is_next_in, is_soonest }

// `at` is the next flight's position in the barcode. The first date is that flight's, and the rest
// are those of the flights that follow it, for as long as they're due.
pub data NextFlight { at: Size, dates: List<Date> } where dates.size > 0

// Each reading has its own next flight. This is the earliest, and on a tie the first in the
// barcode.
pub fn find(flights: [Flight], found: [Reading], offsets: Offsets, today: Date) -> NextFlight? {
  claim is_soonest(result, flights, found, offsets, today)

  found
    .filter_map(dates => in_reading(flights, dates, offsets, today))
    .min_by(next => (next.dates[0].day_number(), next.at))
}

// A flight is gone once any later one is, so this looks back from the end of the trip.
fn in_reading(flights: [Flight], dates: [Date], offsets: Offsets, today: Date) -> NextFlight? {
  require dates.size == flights.size
  claim if result is some(next) { is_next_in(next, dates, flights, offsets, today) }
  claim if result is none {
    every at in 0..dates.size { is_gone(at, dates, flights, offsets, today) }
  }

  var at = dates.size
  while at > 0 and not has_ended(flights[at - 1], dates[at - 1], offsets, today) { at -= 1 }
  if at == dates.size { return none }

  // The next flight is named whether or not it's due.
  end = max(at + 1, count_due(flights, dates, offsets, today))
  NextFlight { at, dates: dates[at..end] }
}

// A flight is due only if every earlier one is, so those that are due come first.
fn count_due(flights: [Flight], dates: [Date], offsets: Offsets, today: Date) -> Size {
  require dates.size == flights.size
  claim result <= dates.size
  claim every at in 0..dates.size { is_due(at, dates, flights, offsets, today) == (at < result) }

  var due = 0
  while due < dates.size and begins_by(flights[due], dates[due], offsets, today) { due += 1 }
  due
}

// Whether the flight's date has ended at its origin, by the start of today in UTC.
fn has_ended(flight: Flight, date: Date, offsets: Offsets, today: Date) -> Bool {
  minutes_until(flight, date, offsets, today) <= -minutes_per_day
}

// Whether the flight's date begins at its origin before today ends in UTC.
fn begins_by(flight: Flight, date: Date, offsets: Offsets, today: Date) -> Bool {
  minutes_until(flight, date, offsets, today) < minutes_per_day
}

// From the start of today in UTC to the start of the flight's date at its origin.
fn minutes_until(flight: Flight, date: Date, offsets: Offsets, today: Date) -> Int {
  offset = offsets.get(flight.origin) else panic("a pass with a reading has its origins' offsets")
  (date.day_number() - today.day_number()) * minutes_per_day - offset
}
