// Dates a pass from all the dates on which it was saved, and says where it stands today.
import time { Date }
import ./airports { Offsets }
import ./barcode { Pass }
import ./next_flight { NextFlight }
import ./plausible { are_earliest_first, is_reading }
import ./readings { Reading }
import ./verdict { DaysKept, Verdict }
import ./wallet_rules {
  are_told_apart_by_first_date, is_offered, is_ruled_out, is_saved_reading, is_shared, is_soonest,
  is_verdict_for,
}

pub data Standing { judged: Verdict, next: NextFlight? }

// The saved dates settle the readings. Today and keep only decide the next flight, and whether a
// pass with one reading has expired.
pub fn resolve(
  pass: Pass,
  offsets: Offsets,
  saved_dates: [Date],
  today: Date,
  keep: DaysKept,
) -> Standing {
  require saved_dates.size > 0
  claim never panics
  claim is_verdict_for(result.judged, pass, offsets, saved_dates, today, keep)
  claim is_soonest(result.next, pass.flights, result.judged.readings(), offsets, today)
  claim if result.next is not none { result.judged is not :expired(_) }

  found = saved_readings(pass, offsets, saved_dates)
  if found.is_empty() {
    latest = saved_dates.max() else panic("there's a saved date")
    return Standing { judged: verdict.resolve(pass, offsets, latest), next: none }
  }

  next = next_flight.find(pass.flights, found, offsets, today)
  judged = verdict.of_readings(found, today, keep, has_next_flight: next is not none)
  Standing { judged, next }
}

fn saved_readings(pass: Pass, offsets: Offsets, saved_dates: [Date]) -> List<Reading> {
  claim are_earliest_first(result)
  claim every dates: Reading {
    result.has(dates) == is_saved_reading(dates, pass, offsets, saved_dates)
  }

  claim if result.is_empty() {
    every dates: Reading { not is_offered(dates, pass, offsets, saved_dates) }
  }

  offers = offers_for(pass, offsets, saved_dates)
  if offers.is_empty() { return [] }

  spec pooled = offers.flat_map(offer => offer)
  prove every one in pooled {
    every other in pooled { are_told_apart_by_first_date(one, other) }
  } by {
    wallet_rules.first_date_settles_the_rest(one, other, pass, offsets, saved_dates)
  }

  // What the offers share is what no saved date rules out.
  prove every dates: Reading {
    is_shared(dates, pass, offsets, saved_dates) == every offer in offers { offer.has(dates) }
  }

  combine(offers)
}

// The readings that each saved date gives, leaving aside those that give none.
fn offers_for(pass: Pass, offsets: Offsets, saved_dates: [Date]) -> List<List<Reading>> {
  claim every found in result { found.size > 0 and are_earliest_first(found) }
  claim every dates: Reading {
    is_offered(dates, pass, offsets, saved_dates) == any found in result { found.has(dates) }
  }

  claim every dates: Reading {
    is_ruled_out(dates, pass, offsets, saved_dates) == any found in result { not found.has(dates) }
  }

  var offers = List<List<Reading>>()
  for saved in saved_dates {
    found = verdict.resolve(pass, offsets, saved).readings()
    prove if found.size > 0 { is_reading(found[0], pass, offsets, saved) }
    if not found.is_empty() { offers.push(found) }
  }

  offers
}

// The readings that all the offers share, or else all that any of them has. Earliest first.
fn combine(offers: [List<Reading>]) -> List<Reading> {
  require offers.size > 0
  proved require are_earliest_first(offers[0])
  spec all_readings = offers.flat_map(offer => offer)
  proved require every one in all_readings {
    every other in all_readings { are_told_apart_by_first_date(one, other) }
  }

  claim are_earliest_first(result)
  spec has_shared = any dates in offers[0] {
    every found in offers { found.has(dates) }
  }

  claim every dates: Reading {
    result.has(dates)
      == if has_shared {
        every found in offers { found.has(dates) }
      } else {
        any found in offers { found.has(dates) }
      }
  }

  shared = offers[0].filter(dates => offers.all(found => found.has(dates)))
  if not shared.is_empty() { return shared }

  var pooled = offers.flat_map(found => found)
  pooled.sort_by(dates => dates[0].day_number())
  pooled.dedup()
  pooled
}
