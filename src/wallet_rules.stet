// The wallet's rules. The claims judge rescans.stet, next_flight.stet and wallet.stet by these
// definitions, which share none of their code or constants.
import time { Date, days_between }
import ./airports { Offsets }
import ./barcode { Flight, Pass }
import ./next_flight { NextFlight }
import ./plausible { are_earliest_first, is_reading, midnight, with_offsets }
import ./readings { Reading }
import ./saved_line { Identity }
import ./verdict { Verdict }
import ./wallet { Entry, Line }

pub spec fn is_verdict_for(
  judged: Verdict,
  pass: Pass,
  offsets: Offsets,
  saved: [Date],
  today: Date,
  keep: Int,
) -> Bool {
  every dates: Reading {
    judged.offers(dates) == is_saved_reading(dates, pass, offsets, saved)
  }
    and match judged {
      :current(dates) =>
        dates.size > 0 and not has_expired(dates, pass.flights, offsets, today, keep)
      :expired(dates) => has_expired(dates, pass.flights, offsets, today, keep)
      :uncertain(found) => found.size >= 2 and are_earliest_first(found)
      :undated(_) => any latest in saved {
        every other in saved { other <= latest }
          and judged == verdict.resolve(pass, offsets, latest)
      }
    }
}

// The last flight is gone, and was more than `keep` days ago.
spec fn has_expired(
  dates: [Date],
  flights: [Flight],
  offsets: Offsets,
  today: Date,
  keep: Int,
) -> Bool {
  dates.last() is some(last)
    and days_between(last, today) > keep
    and is_gone(dates.size - 1, dates, flights, offsets, today)
}

// A pass has the readings that its saved dates share, or if they share none, all of theirs.
pub spec fn is_saved_reading(dates: Reading, pass: Pass, offsets: Offsets, saved: [Date]) -> Bool {
  is_shared(dates, pass, offsets, saved)
    or is_offered(dates, pass, offsets, saved)
      and every other: Reading { not is_shared(other, pass, offsets, saved) }
}

pub spec fn is_offered(dates: Reading, pass: Pass, offsets: Offsets, saved: [Date]) -> Bool {
  any scanned in saved { is_reading(dates, pass, offsets, scanned) }
}

pub spec fn is_shared(dates: Reading, pass: Pass, offsets: Offsets, saved: [Date]) -> Bool {
  is_offered(dates, pass, offsets, saved) and not is_ruled_out(dates, pass, offsets, saved)
}

// A saved date rules out the readings that it lacks, unless it has none at all.
pub spec fn is_ruled_out(dates: Reading, pass: Pass, offsets: Offsets, saved: [Date]) -> Bool {
  any scanned in saved {
    not is_reading(dates, pass, offsets, scanned)
      and any other: Reading { is_reading(other, pass, offsets, scanned) }
  }
}

pub spec fn are_told_apart_by_first_date(one: Reading, other: Reading) -> Bool {
  one.size > 0
    and other.size > 0
    and if one[0].day_number() == other[0].day_number() { one == other }
}

// Two readings of a pass that begin on the same date are the same, whenever it was saved.
pub proof fn first_date_settles_the_rest(
  one: Reading,
  other: Reading,
  pass: Pass,
  offsets: Offsets,
  saved: [Date],
) {
  require is_offered(one, pass, offsets, saved), is_offered(other, pass, offsets, saved)
  claim are_told_apart_by_first_date(one, other)

  prove every at in 0..one.size {
    if one[0] == other[0] { one[at] == other[at] }
  } by {
    plausible.readings_are_a_year_apart(one, other, with_offsets(pass.flights, offsets), at)
  }
}

// The flight's date, or a later flight's, has ended at its origin by the start of today in UTC.
pub spec fn is_gone(
  at: Int,
  dates: [Date],
  flights: [Flight],
  offsets: Offsets,
  today: Date,
) -> Bool {
  0 <= at and dates.size == flights.size and any later in at..dates.size {
    offset = offsets.get(flights[later].origin) else 0
    midnight(dates[later], offset) + 1440 <= midnight(today, 0)
  }
}

// It's the first flight of this reading that isn't gone.
pub spec fn is_next(
  at: Int,
  dates: [Date],
  flights: [Flight],
  offsets: Offsets,
  today: Date,
) -> Bool {
  0 <= at < dates.size
    and not is_gone(at, dates, flights, offsets, today)
    and every earlier in 0..at { is_gone(earlier, dates, flights, offsets, today) }
}

// The flight's date, and every earlier flight's, begins at its origin before today ends in UTC.
pub spec fn is_due(
  at: Int,
  dates: [Date],
  flights: [Flight],
  offsets: Offsets,
  today: Date,
) -> Bool {
  0 <= at < dates.size and dates.size == flights.size and every earlier in 0..=at {
    offset = offsets.get(flights[earlier].origin) else 0
    midnight(dates[earlier], offset) < midnight(today, 0) + 1440
  }
}

// It gives this reading's next flight, and just the later ones that are due, with their dates.
pub spec fn is_next_in(
  next: NextFlight,
  dates: [Date],
  flights: [Flight],
  offsets: Offsets,
  today: Date,
) -> Bool {
  end = next.at + next.dates.size
  is_next(next.at, dates, flights, offsets, today)
    and end <= dates.size
    and next.dates == dates[next.at..end]
    and every later in next.at + 1..dates.size {
      is_due(later, dates, flights, offsets, today) == (later < end)
    }
}

// It's one reading's next flight, and no other's has an earlier date, or the same date and an
// earlier place in the barcode. It's none only if every flight of every reading is gone.
pub spec fn is_soonest(
  next: NextFlight?,
  flights: [Flight],
  found: [Reading],
  offsets: Offsets,
  today: Date,
) -> Bool {
  chosen = next else return every dates in found {
    every at in 0..dates.size { is_gone(at, dates, flights, offsets, today) }
  }

  any dates in found { is_next_in(chosen, dates, flights, offsets, today) }
    and every dates in found {
      every at, date in dates {
        if is_next(at, dates, flights, offsets, today) {
          chosen.dates[0].day_number() < date.day_number()
            or chosen.dates[0] == date and chosen.at <= at
        }
      }
    }
}

// Ties go by first line number.
pub spec fn may_precede(above: Entry, below: Entry) -> Bool {
  outranks(above, below)
    or not outranks(below, above) and above.line_numbers[0] <= below.line_numbers[0]
}

spec fn outranks(one: Entry, other: Entry) -> Bool {
  if one.next is some(next) {
    return other.next is none or other.next is some(rival) and next.dates[0] < rival.dates[0]
  }

  :expired(other_dates) = other.judged else return false
  :expired(dates) = one.judged else return other.next is none
  other.next is none
    and dates.last() is some(last)
    and other_dates.last() is some(other_last)
    and last > other_last
}

pub spec fn are_in_file_order(lines: [Line]) -> Bool {
  every later in 0..lines.size {
    every earlier in 0..later { lines[earlier].number < lines[later].number }
  }
}

pub spec fn lines_of(identity: Identity, lines: [Line]) -> [Line] {
  lines.filter(line => line.scan.identity == identity)
}

// The entry has these lines' numbers, and the verdict and next flight that their saved dates give.
pub spec fn is_entry_for(
  entry: Entry,
  group: [Line],
  offsets: Offsets,
  today: Date,
  keep: Int,
) -> Bool {
  group.size > 0
    and entry.line_numbers == group.map(line => line.number)
    and entry.pass == group[0].scan.pass
    and is_verdict_for(
      entry.judged,
      entry.pass,
      offsets,
      group.map(line => line.scan.saved),
      today,
      keep,
    )
    and is_soonest(entry.next, entry.pass.flights, entry.judged.readings(), offsets, today)
    and if entry.next is not none { entry.judged is not :expired(_) }
}

pub proof fn number_is_in_its_own_group(line: Line, identity: Identity, lines: [Line]) {
  require lines.has(line), are_in_file_order(lines)
  claim lines_of(identity, lines).map(member => member.number).has(line.number)
    == (line.scan.identity == identity)
}
