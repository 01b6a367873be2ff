// The wallet's rules in NOTES.md, as claims about what it tells its users.
import time { Date, days_between }
import ./airports { Offsets }
import ./barcode { Pass }
import ./plausible { is_reading }
import ./readings { Reading }
import ./real_trips { Occasion, has_its_date }
import ./rescans { resolve }
import ./verdict { DaysKept, Verdict }
import ./wallet { Entry, Line }
import ./wallet_rules {
  is_due, is_gone, is_next_in, is_offered, is_ruled_out, is_saved_reading, is_soonest,
  is_verdict_for,
}

pub proof fn time_only_hides_a_pass(
  pass: Pass,
  offsets: Offsets,
  saved: [Date],
  today: Date,
  later: Date,
  keep: DaysKept,
) {
  require saved.size > 0, today <= later

  spec before = resolve(pass, offsets, saved, today, keep).judged
  spec after = resolve(pass, offsets, saved, later, keep).judged
  claim after == before or before is :current(dates) and after == :expired(dates)

  same_readings(before, after, pass, offsets, saved, saved, today, later, keep, keep)
}

// So a larger --keep never hides a pass that a smaller one shows, and neither changes its dates.
pub proof fn keeping_longer_only_shows_a_pass(
  pass: Pass,
  offsets: Offsets,
  saved: [Date],
  today: Date,
  fewer: DaysKept,
  more: DaysKept,
) {
  require saved.size > 0, fewer <= more

  spec shorter = resolve(pass, offsets, saved, today, fewer).judged
  spec longer = resolve(pass, offsets, saved, today, more).judged
  claim longer == shorter or shorter is :expired(dates) and longer == :current(dates)

  // The readings come from the saved dates alone, so only the status can differ.
  same_readings(shorter, longer, pass, offsets, saved, saved, today, today, fewer, more)
}

// A pass outstays its days only with --keep 0, for one day, after leaving an airport behind UTC.
pub proof fn a_used_pass_is_hidden_on_time(
  pass: Pass,
  offsets: Offsets,
  saved: [Date],
  today: Date,
  keep: DaysKept,
) {
  require saved.size > 0

  spec judged = resolve(pass, offsets, saved, today, keep).judged
  claim if judged is :expired(dates) { days_between(dates[dates.size - 1], today) > keep }
  claim if judged is :current(dates) {
    days_between(dates[dates.size - 1], today) <= keep
      or keep == 0
        and days_between(dates[dates.size - 1], today) == 1
        and offsets[pass.flights[dates.size - 1].origin] < 0
  }

  prove if judged is :current(dates) { is_offered(dates, pass, offsets, saved) }
}

// So shuffling a pass's lines, or repeating one, doesn't change its verdict.
pub proof fn only_the_set_of_saved_dates_matters(
  pass: Pass,
  offsets: Offsets,
  saved: [Date],
  shuffled: [Date],
  today: Date,
  keep: DaysKept,
) {
  require saved.size > 0
  require every date in saved { shuffled.has(date) }, every date in shuffled { saved.has(date) }

  claim resolve(pass, offsets, shuffled, today, keep).judged
    == resolve(pass, offsets, saved, today, keep).judged

  same_readings(
    resolve(pass, offsets, saved, today, keep).judged,
    resolve(pass, offsets, shuffled, today, keep).judged,
    pass,
    offsets,
    saved,
    shuffled,
    today,
    today,
    keep,
    keep,
  )
}

// If each scan offers my true dates, then scanning again can never cost me my pass.
pub proof fn scanning_again_never_hides_a_flight_to_come(
  pass: Pass,
  offsets: Offsets,
  saved: [Date],
  today: Date,
  keep: DaysKept,
  dates: Reading,
) {
  require saved.size > 0, every scanned in saved { is_reading(dates, pass, offsets, scanned) }

  // Over the date line, a flight that's gone can have today's date, so that alone needs two days.
  require any at in 0..dates.size { not is_gone(at, dates, pass.flights, offsets, today) }
    or keep >= 2 and any date in dates { date.day_number() >= today.day_number() }

  claim resolve(pass, offsets, saved, today, keep).judged.offers(dates)
  claim resolve(pass, offsets, saved, today, keep).judged.is_visible()

  prove is_reading(dates, pass, offsets, saved[0])
  prove is_saved_reading(dates, pass, offsets, saved)
}

pub proof fn the_next_flight_is_at_the_top(
  lines: [Line],
  offsets: Offsets,
  today: Date,
  keep: DaysKept,
) {
  spec entries = wallet.list(lines, offsets, today, keep)
  claim every at, entry in entries {
    if entry.next is some(next) {
      entry.judged.is_visible() and every above in entries[..at] {
        above.next is some(sooner) and sooner.dates[0] <= next.dates[0]
      }
    }
  }
}

// This begins with the times at which my flights really leave, and not with the wallet's rules.
pub proof fn each_flight_is_named_on_the_day_it_leaves(
  lines: [Line],
  offsets: Offsets,
  today: Date,
  keep: DaysKept,
  entry: Entry,
  departures: [Occasion],
  at: Int,
) {
  require wallet.list(lines, offsets, today, keep).has(entry)
  require is_dated_truly(entry, departures, offsets)
  require every later in 0..departures.size {
    every earlier in 0..later { departures[earlier].time <= departures[later].time }
  }

  require 0 <= at < departures.size and 0 <= departures[at].time - today.day_number() * 1440 < 1440

  claim entry.next is some(next) and next.dates.get(at - next.at) == departures[at].date

  spec flights = entry.pass.flights
  prove is_soonest(entry.next, flights, entry.judged.readings(), offsets, today)
  if entry.judged is :current(dates) | :expired(dates) {
    prove not is_gone(at, dates, flights, offsets, today)
    prove is_due(at, dates, flights, offsets, today)
    prove entry.next is some(next) and is_next_in(next, dates, flights, offsets, today)
  }
}

// The pass has just one reading, which has these departures' dates, and the table has their
// offsets.
spec fn is_dated_truly(entry: Entry, departures: [Occasion], offsets: Offsets) -> Bool {
  (:current(dates) | :expired(dates)) = entry.judged else return false
  dates.size == departures.size
    and entry.pass.flights.size == departures.size
    and every at, departure in departures {
      has_its_date(departure)
        and departure.date == dates[at]
        and offsets.get(entry.pass.flights[at].origin) == departure.offset
    }
}

proof fn same_readings(
  one: Verdict,
  other: Verdict,
  pass: Pass,
  offsets: Offsets,
  saved: [Date],
  shuffled: [Date],
  today: Date,
  later: Date,
  keep: DaysKept,
  other_keep: DaysKept,
) {
  require is_verdict_for(one, pass, offsets, saved, today, keep)
  require is_verdict_for(other, pass, offsets, shuffled, later, other_keep)
  require every date in saved { shuffled.has(date) }, every date in shuffled { saved.has(date) }
  claim match one {
    :current(dates) | :expired(dates) => other == :current(dates) or other == :expired(dates)
    :uncertain(_) | :undated(_) => other == one
  }

  prove every dates: Reading {
    is_offered(dates, pass, offsets, saved) == is_offered(dates, pass, offsets, shuffled)
  }

  prove every dates: Reading {
    is_ruled_out(dates, pass, offsets, saved) == is_ruled_out(dates, pass, offsets, shuffled)
  }

  prove every dates: Reading { one.offers(dates) == other.offers(dates) }
  prove if one is :uncertain(found) { other.offers(found[0]) and other.offers(found[1]) }
  prove if other is :uncertain(found) { one.offers(found[0]) and one.offers(found[1]) }

  if one is :uncertain(found) and other is :uncertain(also_found) {
    same_members_sorted(
      found,
      also_found,
      (a, b) => a.size > 0 and b.size > 0 and a[0].day_number() < b[0].day_number(),
    )
  }
}
