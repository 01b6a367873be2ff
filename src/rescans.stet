// Dates a pass from all the dates on which it was saved.
import time { Date }
import ./airports { Offsets }
import ./barcode { Pass }
import ./readings { Reading }
import ./verdict { Verdict }

// Today only decides whether a pass with one reading has expired.
pub fn resolve(pass: Pass, offsets: Offsets, saved_dates: [Date], today: Date) -> Verdict {
  require saved_dates.size > 0

  offers = saved_dates
    .map(saved => verdict.resolve(pass, offsets, saved).readings())
    .filter(found => not found.is_empty())
  if offers.is_empty() {
    latest = saved_dates.max() else panic("there's a saved date")
    return verdict.resolve(pass, offsets, latest)
  }

  verdict.of_readings(combine(offers), today)
}

// The readings that all the offers share, or else all that any of them has. Earliest first.
fn combine(offers: [List<Reading>]) -> List<Reading> {
  require offers.size > 0

  shared = offers[0].filter(dates => offers.all(found => found.has(dates)))
  if not shared.is_empty() { return shared }

  var pooled = offers.flat_map(found => found)
  pooled.sort()
  pooled.dedup()
  pooled
}
