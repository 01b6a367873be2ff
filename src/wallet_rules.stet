// The wallet's rules. The claims judge rescans.stet, next_flight.stet and wallet.stet by these
// definitions, which share none of their code or constants.
import time { Date }
import ./airports { Offsets }
import ./barcode { Flight, Pass }
import ./next_flight { NextFlight }
import ./plausible { is_reading, midnight, with_offsets }
import ./readings { Reading }
import ./real_trips

// A pass has the readings that its saved dates share, or if they share none, all of theirs.
pub spec fn is_saved_reading(dates: Reading, pass: Pass, offsets: Offsets, saved: [Date]) -> Bool {
  is_shared(dates, pass, offsets, saved)
    or is_offered(dates, pass, offsets, saved)
      and every other: Reading { not is_shared(other, pass, offsets, saved) }
}

pub spec fn is_offered(dates: Reading, pass: Pass, offsets: Offsets, saved: [Date]) -> Bool {
  any scanned in saved { is_reading(dates, pass, offsets, scanned) }
}

pub spec fn is_shared(dates: Reading, pass: Pass, offsets: Offsets, saved: [Date]) -> Bool {
  is_offered(dates, pass, offsets, saved) and not is_ruled_out(dates, pass, offsets, saved)
}

// A saved date rules out the readings that it lacks, unless it has none at all.
pub spec fn is_ruled_out(dates: Reading, pass: Pass, offsets: Offsets, saved: [Date]) -> Bool {
  any scanned in saved {
    not is_reading(dates, pass, offsets, scanned)
      and any other: Reading { is_reading(other, pass, offsets, scanned) }
  }
}

pub spec fn are_earliest_first(found: [Reading]) -> Bool {
  every dates in found { dates.size > 0 } and every later in 0..found.size {
    every earlier in 0..later {
      found[earlier][0].day_number() < found[later][0].day_number()
    }
  }
}

// Two readings of a pass that begin on the same date are the same, whenever it was saved.
pub proof fn first_date_settles_the_rest(
  one: Reading,
  other: Reading,
  pass: Pass,
  offsets: Offsets,
  saved: [Date],
) {
  require is_offered(one, pass, offsets, saved), is_offered(other, pass, offsets, saved)
  claim one.size == pass.flights.size and other.size == pass.flights.size
  claim if one[0].day_number() == other[0].day_number() { one == other }

  prove every at in 0..one.size {
    if one[0] == other[0] { one[at] == other[at] }
  } by {
    real_trips.readings_are_a_year_apart(one, other, with_offsets(pass.flights, offsets), at)
  }
}

// The flight's date, or a later flight's, has ended at its origin by the start of today in UTC.
pub spec fn is_gone(
  at: Int,
  dates: [Date],
  flights: [Flight],
  offsets: Offsets,
  today: Date,
) -> Bool {
  0 <= at and dates.size == flights.size and any later in at..dates.size {
    offset = offsets.get(flights[later].origin) else 0
    midnight(dates[later], offset) + 1440 <= midnight(today, 0)
  }
}

// It's the first flight of this reading that isn't gone.
pub spec fn is_next(
  at: Int,
  dates: [Date],
  flights: [Flight],
  offsets: Offsets,
  today: Date,
) -> Bool {
  0 <= at < dates.size
    and not is_gone(at, dates, flights, offsets, today)
    and every earlier in 0..at { is_gone(earlier, dates, flights, offsets, today) }
}

// It's one reading's next flight, and no other's has an earlier date, or the same date and an
// earlier place in the barcode. It's none only if every flight of every reading is gone.
pub spec fn is_soonest(
  next: NextFlight?,
  flights: [Flight],
  found: [Reading],
  offsets: Offsets,
  today: Date,
) -> Bool {
  chosen = next else return every dates in found {
    every at in 0..dates.size { is_gone(at, dates, flights, offsets, today) }
  }

  any dates in found {
    is_next(chosen.at, dates, flights, offsets, today) and dates[chosen.at] == chosen.date
  }
    and every dates in found {
      every at, date in dates {
        if is_next(at, dates, flights, offsets, today) {
          chosen.date.day_number() < date.day_number() or chosen.date == date and chosen.at <= at
        }
      }
    }
}
