// The rules in NOTES.md, as claims about what `resolve` and a sweep tell their users.
import time { Date }
import ./airports { Offsets }
import ./barcode { Pass }
import ./calendar { is_leap_year }
import ./old_app { Guess }
import ./plausible { is_reading, midnight, runs_in_order, with_offsets }
import ./readings { Leg, Reading }
import ./report { resolve_row }
import ./sweep { mistake_in }
import ./verdict { resolve }

pub proof fn day_366_needs_a_leap_year(
  pass: Pass,
  offsets: Offsets,
  scanned: Date,
  dates: Reading,
) {
  require resolve(pass, offsets, scanned).offers(dates)

  claim dates.size == pass.flights.size
  claim every at, flight in pass.flights { dates[at].day_of_year() == flight.day }
  claim every at, flight in pass.flights {
    if flight.day == 366 {
      is_leap_year(dates[at].year) and dates[at].month == 12 and dates[at].day == 31
    }
  }
}

// A timetable in which each flight leaves as soon as its day has begun and the one before has left.
pub spec fn departure(dates: [Date], legs: [Leg], at: Int) -> Int {
  require 0 <= at < dates.size, dates.size == legs.size

  start = midnight(dates[at], legs[at].offset)
  if at == 0 { start } else { max(start, departure(dates, legs, at - 1)) }
}

// That timetable never goes back in time, and has each flight leave on its own local date.
pub proof fn flights_can_be_flown_in_order(
  pass: Pass,
  offsets: Offsets,
  scanned: Date,
  dates: Reading,
  at: Size,
) {
  require resolve(pass, offsets, scanned).offers(dates), at < dates.size

  spec legs = with_offsets(pass.flights, offsets)
  claim 0 <= departure(dates, legs, at) - midnight(dates[at], legs[at].offset) < 1440
  claim if at > 0 { departure(dates, legs, at - 1) <= departure(dates, legs, at) }

  leaves_before_day_ends(dates, legs, at, at)
}

proof fn leaves_before_day_ends(dates: [Date], legs: [Leg], earlier: Int, later: Int) {
  require runs_in_order(dates, legs), 0 <= earlier <= later < dates.size
  claim departure(dates, legs, earlier) < midnight(dates[later], legs[later].offset) + 1440

  if earlier > 0 { leaves_before_day_ends(dates, legs, earlier - 1, later) }
}

pub proof fn two_readings_stay_visible(
  pass: Pass,
  offsets: Offsets,
  scanned: Date,
  one: Reading,
  other: Reading,
) {
  require is_reading(one, pass, offsets, scanned), is_reading(other, pass, offsets, scanned)
  require one != other

  claim resolve(pass, offsets, scanned) is :uncertain(_)
  claim resolve(pass, offsets, scanned).is_visible()
}

// Over the date line, the last flight's date needn't be the latest, so this covers every flight.
pub proof fn a_flight_to_come_is_never_hidden(
  pass: Pass,
  offsets: Offsets,
  scanned: Date,
  dates: Reading,
) {
  require is_reading(dates, pass, offsets, scanned)
  require any date in dates { date.day_number() >= scanned.day_number() }

  claim resolve(pass, offsets, scanned).is_visible()

  prove resolve(pass, offsets, scanned).offers(dates)
  prove every date in dates { date.day_number() <= dates[dates.size - 1].day_number() + 2 }
}

pub proof fn a_pass_with_no_reading_stays_visible(pass: Pass, offsets: Offsets, scanned: Date) {
  require every dates: Reading { not is_reading(dates, pass, offsets, scanned) }

  claim resolve(pass, offsets, scanned).is_visible()
}

// A reader has only the row, whose third cell is `visible`.
pub proof fn a_flight_to_come_is_printed_as_visible(
  line_number: Int,
  pass: Pass,
  offsets: Offsets,
  scanned: Date,
  dates: Reading,
) {
  require is_reading(dates, pass, offsets, scanned)
  require any date in dates { date.day_number() >= scanned.day_number() }

  spec row = resolve_row(line_number, pass, resolve(pass, offsets, scanned))
  claim row[..row.size - 1].parts(',')[2] == "yes"

  a_flight_to_come_is_never_hidden(pass, offsets, scanned, dates)
}

// A sweep lists every mistake, so it can't miss a traveler who may be left without their pass.
pub proof fn hiding_a_flight_to_come_is_a_mistake(
  pass: Pass,
  offsets: Offsets,
  scanned: Date,
  dates: Reading,
  guess: Guess,
) {
  require is_reading(dates, pass, offsets, scanned), guess.is_hidden
  require any date in dates { date.day_number() >= scanned.day_number() }

  claim if resolve(pass, offsets, scanned) returns _ {
    mistake_in(guess, pass, offsets, scanned) is not none
  }

  a_flight_to_come_is_never_hidden(pass, offsets, scanned, dates)
}

// Nor does it blame the old function for hiding a trip that can only be over.
pub proof fn hiding_a_used_pass_is_no_mistake(
  pass: Pass,
  offsets: Offsets,
  scanned: Date,
  dates: Reading,
  guess: Guess,
) {
  require every other: Reading {
    is_reading(other, pass, offsets, scanned) == (other == dates)
  }

  require every date in dates { date.day_number() < scanned.day_number() - 2 }

  claim if resolve(pass, offsets, scanned) returns judged {
    judged is :expired(_) and mistake_in(guess, pass, offsets, scanned) is none
  }

  prove is_reading(dates, pass, offsets, scanned)
}
